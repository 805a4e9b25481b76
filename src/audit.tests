// Audits plans and schedules on random farms. The audit works from the survey as the user wrote it,
// so it also covers the conversion to a Farm, which the claims take for granted.
import random
import ./drawn { Kind, careless_schedule, random_survey }
import ./farm { Farm, Place }
import ./holds { Breach }
import ./ledger { Ledger, Way }
import ./model { Leak, Transfer, floor_mm, is_treated, surveyed }
import ./planner { Plan, Unmet }
import ./routes { Blocker }
import ./samples { built }
import ./schedule { Schedule }
import ./simulation { Forecast }
import ./survey { Survey }

fn brim_mm(given: Survey, name: Str) -> Int {
  surveyed(given, name)?.overflow_mm else panic("it's a field")
}

// Replays the moves on books of its own. Returns how many of them left a held field.
fn audit(given: Survey, farm: Farm, followed: Schedule, forecast: Forecast) -> Int {
  var water = Map.of(given.fields, field => ("{field.name}", field.depth_mm * field.area_m2))
  var leaks = 0
  for at, hour in forecast.hours {
    for source in given.sources {
      water[source.name] = source.inflow_m3h[at / 24 % source.inflow_m3h.size].units
    }

    for field in given.fields {
      loss = field.loss_mm_per_day[at / 24 % field.loss_mm_per_day.size]
      daily = (loss.units * field.area_m2 + 99) / 100
      edit held = water.get_or_insert(field.name, 0)
      held = max(held - (daily * (at % 24 + 1) / 24 - daily * (at % 24) / 24), 0)
    }

    var carried = List.filled(farm.gates.size, 0)
    for move in hour.ledger.moves {
      (from, to) = (farm.name(move.from), farm.name(move.to))
      water.get_or_insert(from, 0) -= move.litres
      water.get_or_insert(to, 0) += move.litres
      expect water.get_or_insert(from, 0) >= 0 and floor_mm(given, to) <= floor_mm(given, from)
      expect is_built(given, from, to, way_name(farm, move.way))
      if move.way is :gate(gate) { carried[gate] += move.litres }
      if is_treated(given, from, at) {
        expect hour.breaches.any(breach => farm.fields[breach.field].name == from)
        leaks += 1
      }
    }

    for gate, litres in carried {
      expect litres <= followed.settings[at][gate] <= farm.gates[gate].capacity
    }

    for number, field in farm.fields {
      expect water.get(field.name) == hour.ledger.volumes[number]
      expect hour.ledger.volumes[number] <= brim_mm(given, field.name) * field.area_m2
    }
  }

  expect forecast.balance().drained == water.get_or_insert("drain", 0)
  leaks
}

// Whether the survey has such a way from one place to another.
fn is_built(given: Survey, from: Str, to: Str, through: Str) -> Bool {
  if through == "spillway" { return surveyed(given, from)?.overflows_to == to }
  given.gates.any(gate => gate.name == through and gate.from == from and gate.to.has(to))
}

fn way_name(farm: Farm, way: Way) -> Str {
  if way is :gate(at) { farm.gates[at].name } else { "spillway" }
}

// Every move and breach has to be the one that the plain simulator works out, to the litre.
fn compare_with_model(given: Survey, farm: Farm, followed: Schedule, forecast: Forecast) {
  expected = model.simulate_plainly(given, drawn.by_name(farm, followed))
  expect forecast.hours.size == expected.size
  for at, hour in forecast.hours {
    expect expected[at].transfers == hour.ledger.moves.map(move => Transfer {
      from: farm.name(move.from),
      to: farm.name(move.to),
      through: way_name(farm, move.way),
      litres: move.litres,
    })

    expect expected[at].leaks == hour.breaches.map(breach => as_leak(farm, breach))
    for number, field in farm.fields {
      expect expected[at].water.get(field.name) == hour.ledger.volumes[number]
    }

    for number, source in farm.sources {
      expect expected[at].water.get(source.name) == hour.ledger.unused[number]
    }
  }
}

fn as_leak(farm: Farm, breach: Breach) -> Leak {
  field = farm.fields[breach.field].name
  match breach.cause {
    :open_gate(gate) => Leak { field, through: farm.gates[gate].name }
    :backflow(gate) => Leak { field, through: farm.gates[gate].name, is_backward: true }
    :overflow => Leak { field, through: "spillway" }
  }
}

fn audit_shortfalls(given: Survey, farm: Farm, plan: Plan) {
  for at, field in farm.fields {
    for hour in given.shift_hours..=48 by given.shift_hours {
      missing = field.target_mm * field.area_m2 - plan.forecast.hours[hour - 1].ledger.volumes[at]
      listed =
        plan.unmet.filter(unmet => unmet.shortfall.field == at and unmet.shortfall.hour == hour)
      expect listed.size == if F64(missing) / F64(field.area_m2) > 0.5 { 1 } else { 0 }
      for unmet in listed {
        expect unmet.shortfall.litres == missing and not unmet.blockers.is_empty()
        for blocker in unmet.blockers {
          if not is_borne_out(blocker, unmet, given, farm, plan) {
            panic("{blocker} isn't true of {unmet}")
          }
        }
      }
    }
  }
}

// Whether the forecast agrees with a blocker, give or take the litres that rounding leaves over.
fn is_borne_out(blocker: Blocker, unmet: Unmet, given: Survey, farm: Farm, plan: Plan) -> Bool {
  hours = List.filled_by(given.shift_hours, back => unmet.shortfall.hour - 1 - back)
  match blocker {
    :source_used_up(source) =>
      hours.any(hour => plan.forecast.hours[hour].ledger.unused[source] < 50)
    :gate_full(gate) => farm.gates[gate].capacity - plan.schedule.settings[hours[0]][gate] < 50
    :held_above(field) | :would_leak(_, field) =>
      hours.any(hour => is_treated(given, farm.fields[field].name, hour))
    :uphill(gate, field) =>
      floor_mm(given, farm.name(farm.gates[gate].from)) < floor_mm(given, farm.fields[field].name)
    :too_low(gate) => hours.any(hour => has_stalled(farm, gate, plan.forecast.hours[hour].ledger))
    :needed_by(field) =>
      plan.forecast.volumes_after(unmet.shortfall.hour)[field] < farm.fields[field].target() + 50
    :unconnected => not is_connected(given, farm, :field(unmet.shortfall.field))
  }
}

// Whether the water behind a gate is down to its sill, or to the surface of one of its outlets.
fn has_stalled(farm: Farm, at: Size, ledger: Ledger) -> Bool {
  gate = farm.gates[at]
  depth = if gate.from is :field(feeder) { farm.fields[feeder].brim_mm } else { 0 }
  brim = F64(farm.height_mm(gate.from) + depth)
  behind = min(surface_mm(farm, gate.from, ledger, at, -50), brim)
  if gate.from is :field(_) and behind <= F64(farm.height_mm(gate.from) + gate.sill_mm) {
    return true
  }

  gate.outlets.any(outlet => {
    not farm.is_uphill(gate.from, outlet.to)
      and behind <= surface_mm(farm, outlet.to, ledger, at, 50)
  })
}

// A place's surface just after a gate has run.
fn surface_mm(farm: Farm, place: Place, ledger: Ledger, gate: Size, extra_litres: Int) -> F64 {
  height = F64(farm.height_mm(place))
  :field(at) = place else return height
  var litres = ledger.opening[at] - ledger.lost[at] + extra_litres
  for move in ledger.moves {
    if not (move.way is :gate(earlier) and earlier <= gate) { continue }
    if move.to == place { litres += move.litres }
    if move.from == place { litres -= move.litres }
  }

  height + F64(litres) / F64(farm.fields[at].area_m2)
}

fn is_connected(given: Survey, farm: Farm, place: Place) -> Bool {
  var reached = Set.of(given.sources.map(source => "{source.name}"))
  for _ in given.fields {
    for gate in given.gates {
      for to in gate.to {
        if reached.has(gate.from) and floor_mm(given, to) <= floor_mm(given, gate.from) {
          reached.add(to)
        }
      }
    }
  }

  reached.has(farm.name(place))
}

// A longer search found these farms, on which it's hard to name the right blocker.
const awkward_seeds: List<Int> = [5441, 25_703, 26_740, 33_683, 46_011, 63_301, 63_449, 82_692]

fn audit_plan(seed: Int, kind: Kind) {
  var rng = random.new(seed)
  given = random_survey(edit rng, kind)
  farm = built(given)
  plan = planner.plan(farm)
  expect audit(given, farm, plan.schedule, plan.forecast) == 0
  compare_with_model(given, farm, plan.schedule, plan.forecast)
  if kind is :even { audit_shortfalls(given, farm, plan) }
  expect simulation.forecast(farm, schedule.parse(plan.schedule.to_csv(farm), farm))
    == plan.forecast
}

test "a plan keeps every rule, and explains every shortfall" {
  set_time_limit(120s)
  seeds = List.filled_by(2500, seed => Int(seed)) + awkward_seeds
  audit_plan(seeds[each(0..seeds.size)], :even)
}

test "a plan keeps every rule on a farm with uneven shares and brims" {
  set_time_limit(120s)
  audit_plan(each(0..1500), :uneven)
}

fn audit_careless(seed: Int, kind: Kind) {
  var rng = random.new(seed)
  given = random_survey(edit rng, kind)
  farm = built(given)
  careless = careless_schedule(edit rng, farm)
  forecast = simulation.forecast(farm, careless)
  if audit(given, farm, careless, forecast) > 0 { expect not forecast.keeps_holds() }
  compare_with_model(given, farm, careless, forecast)
}

test "a careless schedule is accounted for, and its leaks are reported" (seed: u32, kind: Kind) {
  audit_careless(seed, kind)
}

test "careless schedules on many uneven farms flow as the model says" {
  set_time_limit(120s)
  audit_careless(each(0..1000), :uneven)
}
