// When each gate is open, and how far. It's written as CSV, with a row for each opening.

pub module

import csv
import ./clock { Time }
import ./farm { Farm, Invalid }
import ./survey { CubicMetres, Flow }

// A gate is open for the hours `from..until`, and set to pass this many litres in each.
pub data Opening { gate: Size, from: Int, until: Int, litres_per_hour: Size }

// `settings[hour][gate]` is in litres per hour, and 0 where the gate is shut.
pub type Schedule { pub readonly settings: List<List<Size>> }

pub fn Schedule.all_shut(farm: Farm) -> Schedule {
  Schedule { settings: List.filled(farm.hours, List<Size>.filled(farm.gates.size, 0)) }
}

// The gates' settings for each shift.
internal type Course = List<List<Size>>

internal fn Schedule.of_course(farm: Farm, course: Course) -> Schedule {
  Schedule { settings: List.filled_by(farm.hours, hour => course[hour / farm.shift_hours]) }
}

pub spec fn Schedule.is_on_notches(self, farm: Farm) -> Bool {
  every settings in @settings { farm.can_be_set_to(settings) }
}

pub fn Schedule.add(edit self, farm: Farm, opening: Opening) fails Invalid {
  // The opening is made in full, or refused, and nothing else changes.
  claim if fails { self == old self }
  claim if succeeds { @is_opened(old self, opening, opening.until) }

  if @objection(farm, opening) is some(problem) {
    fail Invalid { message: "gate {farm.gates[opening.gate].name} {problem}" }
  }

  for hour in opening.from..opening.until {
    @settings[hour][opening.gate] = opening.litres_per_hour
  }
}

// Whether this is the schedule `before`, with an opening's hours up to `until` added.
spec fn Schedule.is_opened(self, before: Schedule, opening: Opening, until: Int) -> Bool {
  every hour: Int {
    every gate: Int {
      is_new = gate == opening.gate and opening.from <= hour < until
      @setting(hour, gate)
        == if is_new { opening.litres_per_hour } else { before.setting(hour, gate) }
    }
  }
}

fn Schedule.objection(self, farm: Farm, opening: Opening) -> Text? {
  capacity = farm.gates[opening.gate].capacity
  if opening.until <= opening.from {
    "has to open before it closes"
  } else if opening.from < 0 or opening.until > farm.hours {
    "can only be scheduled from {farm.start} to {farm.start.plus(farm.hours)}"
  } else if opening.litres_per_hour > capacity {
    "can't carry more than {cubic_metres(capacity)} m3/h"
  } else if @settings[opening.from..opening.until].any(gates => gates[opening.gate] > 0) {
    "is already open for some of that time"
  } else {
    none
  }
}

// Lists the openings in the order that they begin, with one for as long as a setting stays the
// same.
pub fn Schedule.openings(self) -> List<Opening> {
  // Following them sets each gate just as the schedule does.
  claim every opening in result { @agrees_with(opening) }
  claim every hour, gates in @settings {
    every gate, setting in gates {
      if setting > 0 { opens(result, gate, hour) }
    }
  }

  var openings = List<Opening>()
  for from, gates in @settings {
    for gate, setting in gates {
      if setting == 0 or (from > 0 and @settings[from - 1][gate] == setting) { continue }
      var until = from + 1
      while until < @settings.size and @settings[until][gate] == setting { until += 1 }

      openings.push(Opening { gate, from, until, litres_per_hour: setting })
    }
  }

  openings
}

spec fn Schedule.setting(self, hour: Int, gate: Int) -> Int {
  gates = @settings.get(hour) else return 0
  gates.get(gate) else 0
}

// Whether the gate has an opening's setting for all of its hours, and not for the hour after.
spec fn Schedule.agrees_with(self, opening: Opening) -> Bool {
  opening.litres_per_hour > 0
    and @setting(opening.until, opening.gate) != opening.litres_per_hour
    and every hour in opening.from..opening.until {
      @setting(hour, opening.gate) == opening.litres_per_hour
    }
}

spec fn opens(openings: [Opening], gate: Int, hour: Int) -> Bool {
  openings.any(opening => opening.gate == gate and opening.from <= hour < opening.until)
}

pub fn cubic_metres(litres: Int) -> Text {
  CubicMetres.units(litres).text().without_trailing_zeros()
}

// A blank flow means that the gate is fully open.
data Row { gate: Text, open: Time, close: Time, flow_m3h: Flow? }

Row is csv.Csv

pub fn parse(text: Str, farm: Farm) -> Schedule fails Invalid | csv.ParseError | csv.RecordError {
  var schedule = Schedule.all_shut(farm), reader = csv.named_reader(text, ',')
  reader.rename_columns(name => name.trim())

  // Otherwise a lone opening with no header would pass for an empty schedule, and so a safe one.
  if not ["gate", "open", "close", "flow_m3h"].all(column => reader.names.has(column)) {
    fail Invalid { message: "the first line must name the columns gate,open,close,flow_m3h" }
  }

  while reader.next() {
    row = reader.decode<Row>(csv.RecordOptions { trim_cells: true, unescape_formulas: true })
    schedule.add(farm, row.opening(farm)) catch e {
      fail Invalid { message: "line {reader.line}: {e.message}" }
    }
  }

  schedule
}

fn Row.opening(self, farm: Farm) -> Opening {
  gate = farm.gates.find_where(known => known.name == @gate)
    else fail Invalid { message: "there is no gate called {@gate}" }
  Opening {
    gate,
    from: @open.hours_after(farm.start),
    until: @close.hours_after(farm.start),
    litres_per_hour: if @flow_m3h is some(flow) { flow.units } else { farm.gates[gate].capacity },
  }
}

pub fn Schedule.to_csv(self, farm: Farm) -> Text {
  var writer = csv.Writer.for_people(',', line_ending: :lf)
  writer.write_header<Row>()
  for opening in @openings() { writer.write_row(opening.cells(farm)) }
  writer.take_text()
}

// The gate's name, its two times, and its flow in cubic metres per hour.
pub fn Opening.cells(self, farm: Farm) -> List<Text> {
  [
    farm.gates[@gate].name,
    "{farm.start.plus(@from)}",
    "{farm.start.plus(@until)}",
    cubic_metres(@litres_per_hour),
  ]
}
