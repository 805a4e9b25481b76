fn at(text: Str) -> Time { Time.read(text) else panic("that's a time") }

test "hours carry over into the next day and month" {
  expect "{at("2028-02-28 18:00").plus(36)}" == "2028-03-01 06:00"
  expect at("2027-04-30 6:00").hours_after(at("2027-05-01 07:00")) == -25
  expect "{at("1969-12-31 23:00")}" == "1969-12-31 23:00"
}

test "only whole hours of real days are times" {
  text = each("2027-05-01", "2027-05-01 06:30", "2027-05-01 24:00", "2027-02-30 06:00", "")
  expect Time.read(text) is none
}

test "the calendar ends with the year 9999" {
  last = at("9999-12-31 23:00")
  expect last.is_on_calendar() and not last.plus(1).is_on_calendar()
}
