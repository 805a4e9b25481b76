// Finds the ways in which an hour lets treated water out of a field.

pub module

import ./farm { Farm, Place }
import ./flow
import ./gravity
import ./ledger { Ledger, Way }

// An open gate counts even if no flow is predicted, since a little more water would be enough.
pub type Cause =
  | open_gate(Size)  // a gate out of the field is open
  | backflow(Size)   // a gate into the field is open, with lower water or a dry source behind it
  | overflow

pub data Breach { field: Size, cause: Cause }

// `ledger` is that of the hour in which the breach happened.
internal fn Breach.litres_let_out(self, ledger: Ledger) -> Int {
  way: Way = match @cause {
    :open_gate(gate) => :gate(gate)
    :overflow => :spillway
    :backflow(_) => return 0  // It isn't simulated.
  }

  ledger.moves.sum(move => if move.from == :field(@field) and move.way == way {
    move.litres
  } else {
    0
  })
}

// Whether every field that water left during one of its holds has a breach.
pub spec fn names_every_leak(breaches: [Breach], farm: Farm, hour: Int, ledger: Ledger) -> Bool {
  every move in ledger.moves {
    if move.from is :field(at) and is_in_hold(farm, at, hour) { names(breaches, at) }
  }
}

spec fn names(breaches: [Breach], field: Size) -> Bool {
  breaches.any(breach => breach.field == field)
}

pub spec fn is_in_hold(farm: Farm, field: Size, hour: Int) -> Bool {
  field < farm.fields.size
    and any hold in farm.fields[field].holds { hold.from <= hour and hour < hold.until }
}

// Whether the breaches are all of those that happened, and no others.
pub spec fn is_exact(
  breaches: [Breach],
  farm: Farm,
  hour: Int,
  settings: [Size],
  ledger: Ledger,
) -> Bool {
  every breach: Breach {
    breaches.has(breach)
      == (is_in_hold(farm, breach.field, hour) and has_happened(breach, farm, settings, ledger))
  }
}

spec fn has_happened(breach: Breach, farm: Farm, settings: [Size], ledger: Ledger) -> Bool {
  here: Place = :field(breach.field)
  match breach.cause {
    :overflow => ledger.moves.any(move => move.way is :spillway and move.from == here)
    :open_gate(at) => is_open(farm, settings, at) and farm.gates[at].from == here
    :backflow(at) => is_open(farm, settings, at)
      and farm.gates[at].outlets.any(outlet => outlet.to == here)
      and (would_run_back(farm, breach.field, farm.gates[at].from, ledger.inflow, ledger.opening)
        or would_run_back(farm, breach.field, farm.gates[at].from, ledger.inflow, ledger.volumes))
  }
}

spec fn is_open(farm: Farm, settings: [Size], gate: Size) -> Bool {
  gate < farm.gates.size and gate < settings.size and settings[gate] > 0
}

spec fn would_run_back(
  farm: Farm,
  at: Size,
  supply: Place,
  inflow: [Size],
  volumes: [Size],
) -> Bool {
  opaque
  field = farm.fields.get(at) else return false
  litres = volumes.get(at) else return false
  litres > 0 and match supply {
    :source(source) => not (inflow.get(source) is some(arriving)
      and arriving > 0
      and gravity.is_at_or_below(field, litres, flow.height(farm, supply)))
    :field(other) => farm.fields.get(other) is some(feeder)
      and not gravity.is_no_higher(field, litres, feeder, volumes.get(other) else 0)
    :drain => true
  }
}

pub fn breaches(farm: Farm, hour: Int, settings: [Size], ledger: Ledger) -> List<Breach> {
  proved require every move in ledger.moves { flow.is_lawful(farm, settings, move) }

  claim names_every_leak(result, farm, hour, ledger)
  claim is_exact(result, farm, hour, settings, ledger)
  claim every breach in result { is_in_hold(farm, breach.field, hour) }

  overflows(farm, hour, ledger)
    + open_gates(farm, hour, settings)
    + backflows(farm, hour, settings, ledger)
}

fn held_field(farm: Farm, place: Place, hour: Int) -> Size? {
  if place is :field(at) and farm.fields[at].is_held(hour) { at } else { none }
}

fn overflows(farm: Farm, hour: Int, ledger: Ledger) -> List<Breach> {
  claim every breach in result { is_in_hold(farm, breach.field, hour) }
  claim every breach in result {
    breach.cause is :overflow and has_happened(breach, farm, [], ledger)
  }

  claim every move in ledger.moves {
    if move.way is :spillway and move.from is :field(at) and is_in_hold(farm, at, hour) {
      result.has(Breach { field: at, cause: :overflow })
    }
  }

  var found = List<Breach>()
  for move in ledger.moves {
    if move.way is :spillway and held_field(farm, move.from, hour) is some(field) {
      found.push(Breach { field, cause: :overflow })
    }
  }

  found
}

fn open_gates(farm: Farm, hour: Int, settings: [Size]) -> List<Breach> {
  claim every breach in result { is_in_hold(farm, breach.field, hour) }
  claim every breach in result {
    breach.cause is :open_gate(at)
      and is_open(farm, settings, at)
      and farm.gates[at].from == :field(breach.field)
  }

  claim every at, gate in farm.gates {
    if settings[at] > 0 and gate.from is :field(field) and is_in_hold(farm, field, hour) {
      result.has(Breach { field, cause: :open_gate(at) })
    }
  }

  var found = List<Breach>()
  for at, gate in farm.gates {
    if settings[at] > 0 and held_field(farm, gate.from, hour) is some(field) {
      found.push(Breach { field, cause: :open_gate(at) })
    }
  }

  found
}

// The simulator moves water through a gate in one direction only, but a real gate has no such
// valve.
fn backflows(farm: Farm, hour: Int, settings: [Size], ledger: Ledger) -> List<Breach> {
  claim every breach in result { is_in_hold(farm, breach.field, hour) }
  claim every breach in result { has_happened(breach, farm, settings, ledger) }
  claim every at, gate in farm.gates {
    every outlet in gate.outlets {
      if outlet.to is :field(field)
          and is_in_hold(farm, field, hour)
          and has_happened(Breach { field, cause: :backflow(at) }, farm, settings, ledger) {
        result.has(Breach { field, cause: :backflow(at) })
      }
    }
  }

  var found = List<Breach>()
  for at, gate in farm.gates {
    if settings[at] == 0 { continue }
    for outlet in gate.outlets {
      field = held_field(farm, outlet.to, hour) else continue
      if stands_above(farm, field, gate.from, ledger.inflow, ledger.opening)
          or stands_above(farm, field, gate.from, ledger.inflow, ledger.volumes) {
        found.push(Breach { field, cause: :backflow(at) })
      }
    }
  }

  found
}

// Whether a field has water whose surface is higher than the other place's. A source with no inflow
// has no surface, whereas a dry field still has its floor, where the gate lies.
fn stands_above(farm: Farm, at: Size, other: Place, inflow: [Size], volumes: [Size]) -> Bool {
  claim result == would_run_back(farm, at, other, inflow, volumes)

  field = farm.fields[at]
  volumes[at] > 0 and match other {
    :source(source) => inflow[source] == 0
      or volumes[at] > field.litres_at(farm.sources[source].level_mm - field.floor_mm)
    :field(feeder) =>
      gravity.scaled_head(field, volumes[at], farm.fields[feeder], volumes[feeder]) > 0
    :drain => true
  }
}
