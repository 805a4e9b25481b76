// Finds the ways in which an hour lets treated water out of a field.
import ./farm { Farm, Place }
import ./flow
import ./ledger { Ledger }

// An open gate counts even if no flow is predicted, since a little more water would be enough.
pub type Cause =
  | open_gate(Size)  // a gate out of the field is open
  | backflow(Size)   // a gate into the field is open, with lower water on its other side
  | overflow

pub data Breach { field: Size, cause: Cause }

// Whether every field that water left during one of its holds has a breach.
pub spec fn names_every_leak(breaches: [Breach], farm: Farm, hour: Int, ledger: Ledger) -> Bool {
  every move in ledger.moves {
    if move.from is :field(at) and is_in_hold(farm, at, hour) { names(breaches, at) }
  }
}

spec fn names(breaches: [Breach], field: Size) -> Bool {
  breaches.any(breach => breach.field == field)
}

pub spec fn is_in_hold(farm: Farm, field: Size, hour: Int) -> Bool {
  field < farm.fields.size
    and any hold in farm.fields[field].holds { hold.from <= hour and hour < hold.until }
}

pub fn breaches(farm: Farm, hour: Int, settings: [Size], ledger: Ledger) -> List<Breach> {
  proved require every move in ledger.moves { flow.is_lawful(farm, settings, move) }

  claim names_every_leak(result, farm, hour, ledger)
  claim every breach in result { is_in_hold(farm, breach.field, hour) }

  overflows(farm, hour, ledger)
    + open_gates(farm, hour, settings)
    + backflows(farm, hour, settings, ledger)
}

fn held_field(farm: Farm, place: Place, hour: Int) -> Size? {
  if place is :field(at) and farm.fields[at].is_held(hour) { at } else { none }
}

fn overflows(farm: Farm, hour: Int, ledger: Ledger) -> List<Breach> {
  claim every breach in result { is_in_hold(farm, breach.field, hour) }
  claim every move in ledger.moves {
    if move.way is :spillway and move.from is :field(at) and is_in_hold(farm, at, hour) {
      names(result, at)
    }
  }

  var found = List<Breach>()
  for move in ledger.moves {
    if move.way is :spillway and held_field(farm, move.from, hour) is some(field) {
      found.push(Breach { field, cause: :overflow })
    }
  }

  found
}

fn open_gates(farm: Farm, hour: Int, settings: [Size]) -> List<Breach> {
  claim every breach in result { is_in_hold(farm, breach.field, hour) }
  claim every at, gate in farm.gates {
    if settings[at] > 0 and gate.from is :field(field) and is_in_hold(farm, field, hour) {
      names(result, field)
    }
  }

  var found = List<Breach>()
  for at, gate in farm.gates {
    if settings[at] > 0 and held_field(farm, gate.from, hour) is some(field) {
      found.push(Breach { field, cause: :open_gate(at) })
    }
  }

  found
}

// The simulator moves water through a gate in one direction only, but a real gate has no such
// valve.
fn backflows(farm: Farm, hour: Int, settings: [Size], ledger: Ledger) -> List<Breach> {
  claim every breach in result { is_in_hold(farm, breach.field, hour) }

  var found = List<Breach>()
  for at, gate in farm.gates {
    if settings[at] == 0 { continue }
    for outlet in gate.outlets {
      field = held_field(farm, outlet.to, hour) else continue
      if stands_above(farm, field, gate.from, ledger.opening)
          or stands_above(farm, field, gate.from, ledger.volumes) {
        found.push(Breach { field, cause: :backflow(at) })
      }
    }
  }

  found
}

// Whether a field has water whose surface is higher than the other place's.
fn stands_above(farm: Farm, at: Size, other: Place, volumes: [Size]) -> Bool {
  field = farm.fields[at]
  volumes[at] > 0 and match other {
    :source(source) => volumes[at] > field.litres_at(farm.sources[source].level_mm - field.floor_mm)
    :field(feeder) => flow.scaled_head(field, volumes[at], farm.fields[feeder], volumes[feeder]) > 0
    :drain => true
  }
}
