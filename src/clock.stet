// Times on the farm's own clock, to the hour. There are no time zones or clock changes.

pub module

import time

pub const hours_per_day = 24

pub data Time { hours_since_1970: Int }

pub Time is Shown {
  fn text(self) -> Text {
    day = time.Date.from_day_number(@hours_since_1970.floor_div(hours_per_day))
    "{day} {@hours_since_1970.floor_mod(hours_per_day).zero_pad(2)}:00"
  }
}

pub Time is FromText {
  misfit = "must be a date and a whole hour, such as 2027-05-01 06:00"

  fn read(text: Str) -> Time? {
    (day_text, some(hour_text)) = text.cut(' ') else return none
    day = try time.Date.parse(day_text)
    hour = try (try hour_text.strip_suffix(":00")).parse_digits(10)
    if hour >= hours_per_day { return none }
    Time { hours_since_1970: day.day_number() * hours_per_day + hour }
  }
}

pub fn Time.plus(self, hours: Int) -> Time { Time { hours_since_1970: @hours_since_1970 + hours } }

pub fn Time.hours_after(self, other: Time) -> Int { @hours_since_1970 - other.hours_since_1970 }

// A time after the year 9999 can't be printed.
pub fn Time.is_on_calendar(self) -> Bool {
  time.DayNumber.of(@hours_since_1970.floor_div(hours_per_day)) is not none
}
