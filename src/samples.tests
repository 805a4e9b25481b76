// Small farms for the tests. A field has 1,000 m² by default, so a millimetre is a cubic metre.
import ./clock { Time }
import ./farm { Farm }
import ./schedule { Opening, Schedule }
import ./survey { Depth, Field, Flow, Gate, Metres, Name, Source, Survey, Treatment }

// 2027-05-01 06:00
const start = Time { hours_since_1970: 502_542 }

pub fn paddy(
  name: Str,
  elevation_m: Metres,
  depth_mm: Depth = 50,
  overflows_to: Str = "drain",
  loss: survey.DailyLoss = 0,
  area_m2: survey.Area = 1000,
  target_mm: Depth = 50,
  overflow_mm: Depth = 100,
) -> Field {
  Field {
    name,
    elevation_m,
    area_m2,
    depth_mm,
    target_mm,
    overflow_mm,
    overflows_to,
    loss_mm_per_day: [loss],
  }
}

// `to` is a list of names with spaces between them.
pub fn sluice(name: Str, from: Str, to: Str, capacity_m3h: Flow = 100, sill_mm: Depth = 0) -> Gate {
  var names = List<Name>()
  for word in to.words() { names.push(word) }
  Gate { name, from, to: names, capacity_m3h, sill_mm }
}

pub fn notched(gate: Gate, notch_m3h: survey.Notch) -> Gate { Gate { ..gate, notch_m3h } }

pub fn sprayed(field: Str, from: Int, until: Int) -> Treatment {
  Treatment { field, chemical: "molinate", applied: start.plus(from), hold_hours: until - from }
}

// Its one source is "canal".
pub fn hillside(
  fields: [Field],
  gates: [Gate],
  treatments: [Treatment] = [],
  inflow: [Flow] = [100],
  days: Int = 1,
  canal_m: Metres = 20,
) -> Survey {
  canal = Source { name: "canal", elevation_m: canal_m, inflow_m3h: inflow }
  Survey { start, days, sources: [canal], fields, gates, treatments }
}

pub fn built(given: Survey) -> Farm {
  Farm.new(given) catch e { panic("a sample is valid: {e}") }
}

// Opens the gates for the first few hours, and then shuts them. `settings` has their litres per
// hour, from the top of the hill down. Any gate that it leaves out stays shut.
pub fn open_for(farm: Farm, hours: Int, settings: [Size]) -> Schedule {
  var opened = Schedule.all_shut(farm)
  for gate, litres_per_hour in settings {
    opened.add(farm, Opening { gate, from: 0, until: hours, litres_per_hour })
  }

  opened
}
