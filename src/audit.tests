// Audits plans and schedules on random farms. The audit works from the survey as the user wrote it,
// so it also covers the conversion to a Farm, which the claims take for granted.
import random
import ./blockers { audit_shortfalls }
import ./drawn { Kind, careless_schedule, notched_survey, random_survey, stormy_survey, wet_survey }
import ./fallback
import ./farm { Farm }
import ./holds { Breach }
import ./ledger { Way }
import ./model { Leak, Transfer, floor_mm, is_treated, surveyed, top_level_mm }
import ./planner
import ./samples { built }
import ./schedule { Schedule }
import ./simulation { Forecast }
import ./survey { Survey }
import ./unhindered

fn brim_mm(given: Survey, name: Str) -> Int {
  surveyed(given, name)?.overflow_mm else panic("it's a field")
}

// Replays the moves on books of its own. Returns how many of them left a held field.
fn audit(given: Survey, farm: Farm, followed: Schedule, forecast: Forecast) -> Int {
  var water = Map.of(given.fields, field => ("{field.name}", field.depth_mm * field.area_m2))
  var leaks = 0
  for at, hour in forecast.hours {
    for source in given.sources {
      water[source.name] = source.inflow_m3h[at / 24 % source.inflow_m3h.size].units
    }

    for field in given.fields {
      loss = field.loss_mm_per_day[at / 24 % field.loss_mm_per_day.size]
      daily = (loss.units * field.area_m2 + 99) / 100
      rain = given.rain_mm_per_day[at / 24 % given.rain_mm_per_day.size]
      fallen = (rain.units * field.area_m2 + 99) / 100
      edit held = water.get_or_insert(field.name, 0)
      held += fallen * (at % 24 + 1) / 24 - fallen * (at % 24) / 24
      held = max(held - (daily * (at % 24 + 1) / 24 - daily * (at % 24) / 24), 0)
    }

    var carried = List.filled(farm.gates.size, 0)
    for move in hour.ledger.moves {
      (from, to) = (farm.name(move.from), farm.name(move.to))
      water.get_or_insert(from, 0) -= move.litres
      water.get_or_insert(to, 0) += move.litres
      expect water.get_or_insert(from, 0) >= 0
      expect if move.way is :spillway {
        floor_mm(given, to) <= floor_mm(given, from)
      } else {
        floor_mm(given, to) < top_level_mm(given, from)
      }

      expect is_built(given, from, to, way_name(farm, move.way))
      if move.way is :gate(gate) { carried[gate] += move.litres }
      if is_treated(given, from, at) {
        expect hour.breaches.any(breach => farm.fields[breach.field].name == from)
        leaks += 1
      }
    }

    for gate, litres in carried {
      expect litres <= followed.settings[at][gate] <= farm.gates[gate].capacity
    }

    for number, field in farm.fields {
      expect water.get(field.name) == hour.ledger.volumes[number]
      expect hour.ledger.volumes[number] <= brim_mm(given, field.name) * field.area_m2
    }
  }

  expect forecast.balance().drained == water.get_or_insert("drain", 0)
  leaks
}

// Whether the survey has such a way from one place to another.
fn is_built(given: Survey, from: Str, to: Str, through: Str) -> Bool {
  if through == "spillway" { return surveyed(given, from)?.overflows_to == to }
  given.gates.any(gate => gate.name == through and gate.from == from and gate.to.has(to))
}

fn way_name(farm: Farm, way: Way) -> Str {
  if way is :gate(at) { farm.gates[at].name } else { "spillway" }
}

// The litres that took each way. A shared gate can feed an outlet in several moves.
fn totals(transfers: [Transfer]) -> Map<(Text, Text, Text), Int> {
  var found = Map<(Text, Text, Text), Int>()
  for each in transfers {
    found.get_or_insert((each.from, each.to, each.through), 0) += each.litres
  }

  found
}

// Every flow and breach has to be the one that the plain simulator works out, to the litre.
fn compare_with_model(given: Survey, farm: Farm, followed: Schedule, forecast: Forecast) {
  expected = model.simulate_plainly(given, drawn.by_name(farm, followed))
  expect forecast.hours.size == expected.size
  for at, hour in forecast.hours {
    expect totals(expected[at].transfers) == totals(hour.ledger.moves.map(move => Transfer {
      from: farm.name(move.from),
      to: farm.name(move.to),
      through: way_name(farm, move.way),
      litres: move.litres,
    }))

    expect expected[at].leaks == hour.breaches.map(breach => as_leak(farm, breach))
    for number, field in farm.fields {
      expect expected[at].water.get(field.name) == hour.ledger.volumes[number]
    }

    for number, source in farm.sources {
      expect expected[at].water.get(source.name) == hour.ledger.unused[number]
    }
  }
}

fn as_leak(farm: Farm, breach: Breach) -> Leak {
  field = farm.fields[breach.field].name
  match breach.cause {
    :open_gate(gate) => Leak { field, through: farm.gates[gate].name }
    :backflow(gate) => Leak { field, through: farm.gates[gate].name, is_backward: true }
    :overflow => Leak { field, through: "spillway" }
  }
}

// A longer search found these farms, on which it's hard to name the right blocker.
const awkward_seeds: List<Int> = [
  5441, 25_703, 26_740, 33_683, 46_011, 63_301, 63_449, 82_692, 3501, 7879, 36_334,
]

const awkward_uneven_seeds: List<Int> = [6527, 11_313, 11_802, 21_762, 32_717, 74_181]

fn audit_plan(seed: Int, kind: Kind) {
  var rng = random.new(seed)
  given = random_survey(edit rng, kind)
  farm = built(given)
  audit_planned(given, farm, planner.plan(farm), kind)
}

fn audit_planned(given: Survey, farm: Farm, plan: planner.Plan, kind: Kind) {
  expect audit(given, farm, plan.schedule, plan.forecast) == 0
  expect unhindered.flooded(given, drawn.by_name(farm, plan.schedule)).is_empty()
  compare_with_model(given, farm, plan.schedule, plan.forecast)
  audit_shortfalls(given, farm, plan, most_slack: if kind is :even { 50 } else { Int.max_value() })
  expect simulation.forecast(farm, schedule.parse(plan.schedule.to_csv(farm), farm))
    == plan.forecast
}

test "a plan keeps every rule, and explains every shortfall" {
  set_time_limit(120s)
  seeds = List.filled_by(2500, seed => Int(seed)) + awkward_seeds
  audit_plan(seeds[each(0..seeds.size)], :even)
}

test "a plan for uneven shares and brims keeps every rule, and explains every shortfall" {
  set_time_limit(120s)
  seeds = List.filled_by(1500, seed => Int(seed)) + awkward_uneven_seeds
  audit_plan(seeds[each(0..seeds.size)], :uneven)
}

test "a plan for floors within a brim of each other keeps every rule, and explains every shortfall" {
  set_time_limit(120s)
  audit_plan(each(0..1500), :stepped)
}

test "a plan for large shares keeps every rule, and explains every shortfall" {
  set_time_limit(120s)
  var rng = random.new(each(0..600))
  var given = random_survey(edit rng, :uneven)
  for edit gate in given.gates {
    gate.shares = List<survey.Share>.filled_by(gate.to.size, _ => 100 + rng.below(901))
  }

  farm = built(given)
  audit_planned(given, farm, planner.plan(farm), :uneven)
}

// What the plain simulators make of some settings. A plan has to be safe.
type Verdict =
  | leaks     // a hold is broken, whether or not the figures show it
  | too_deep  // a held field has less freeboard than the fallback promises
  | safe

fn verdict(given: Survey, settings: model.Settings) -> Verdict {
  hours = model.simulate_plainly(given, settings)
  if shows_leak(hours) or not unhindered.flooded(given, settings).is_empty() { return :leaks }
  promised = watertight_fallback(given) else return :safe
  for at, hour in hours {
    for field in given.fields {
      most = max(model.safe_litres(given, field), model.litres_in(promised[at].water, field.name))
      if is_treated(given, field.name, at) and model.litres_in(hour.water, field.name) > most {
        return :too_deep
      }
    }
  }

  :safe
}

fn shows_leak(hours: [model.Hour]) -> Bool { hours.any(hour => not hour.leaks.is_empty()) }

// Returns none if the fallback breaks a hold, and so promises nothing.
fn watertight_fallback(given: Survey) -> List<model.Hour>? {
  hours = model.simulate_plainly(given, model.only_outfalls(given))
  if shows_leak(hours) { none } else { hours }
}

fn audit_wet_plan(seed: Int, kind: Kind) {
  var rng = random.new(seed)
  given = wet_survey(edit rng, kind)
  farm = built(given)
  plan = planner.plan(farm) catch failure {
    expect watertight_fallback(given) is none and safe_days(given).is_empty()
    compare_with_model(
      given,
      farm,
      Schedule.of_course(farm, fallback.course(farm)),
      failure.fallback,
    )
    return
  }

  audit_planned(given, farm, plan, kind)
  expect verdict(given, drawn.by_name(farm, plan.schedule)) == :safe
}

test "a wet farm gets a plan that's as safe as the fallback, whenever that keeps every hold" {
  set_time_limit(120s)
  audit_wet_plan(each(0..500), each(Kind.all))
}

// Each number of days for which a wide-open start keeps the holds.
fn safe_days(given: Survey) -> List<Int> {
  List
    .filled_by(given.days, passed => passed + 1)
    .filter(days => verdict(given, model.wide_open_for(given, days)) != :leaks)
}

test "a storm only leaves no plan if it's never safe to begin with the gates wide open" {
  set_time_limit(120s)
  var rng = random.new(each(0..600))
  given = stormy_survey(edit rng)
  farm = built(given)
  plan = planner.plan(farm) catch _ {
    expect safe_days(given).is_empty()
    return
  }

  expect verdict(given, drawn.by_name(farm, plan.schedule)) == :safe
}

fn audit_notched_plan(seed: Int, kind: Kind) {
  var rng = random.new(seed)
  given = notched_survey(edit rng, kind)
  farm = built(given)
  smooth = Survey {
    ..given,
    gates: given.gates.map(gate => survey.Gate { ..gate, notch_m3h: none }),
  }

  exact = planner.plan(built(smooth)) catch _ {
    expect planner.plan(farm) fails planner.NoSafePlan { .. }
    return
  }

  plan = planner.plan(farm)
  settings = drawn.by_name(farm, plan.schedule)
  nearest = model.nearest_notches(given, drawn.by_name(farm, exact.schedule))
  expect verdict(given, settings) == :safe
  expect settings == nearest or verdict(given, nearest) != :safe
  for gate in given.gates {
    notch = gate.notch_m3h?.units else continue
    for hour in 0..farm.hours {
      litres = settings.get((gate.name, hour)) else continue
      expect litres % notch == 0 or litres == gate.capacity_m3h.units
    }
  }

  expect audit(given, farm, plan.schedule, plan.forecast) == 0
  expect schedule.parse(plan.schedule.to_csv(farm), farm) == plan.schedule
  audit_rounded_blockers(farm, plan, exact)
}

fn audit_rounded_blockers(farm: Farm, plan: planner.Plan, exact: planner.Plan) {
  for unmet in plan.unmet {
    (field, hour) = (unmet.shortfall.field, unmet.shortfall.hour)
    before =
      exact.unmet.filter(other => (other.shortfall.field, other.shortfall.hour) == (field, hour))
    fall = exact.forecast.volumes_after(hour)[field] - plan.forecast.volumes_after(hour)[field]
    var expected = before.flat_map(other => other.blockers)
    if before.is_empty() or F64(fall) / F64(farm.fields[field].area_m2) > 0.5 {
      expected.push(:notches)
    }

    expect unmet.blockers == expected and not expected.is_empty()
  }
}

test "a plan has the nearest notches whenever those are safe, and other notches if they aren't" {
  set_time_limit(120s)
  audit_notched_plan(each(0..600), each(Kind.all))
}

// A longer search found these farms.
test "a plan finds safe notches where rounding gates the other way isn't enough" {
  set_time_limit(120s)
  (seed, kind) = each<(Int, Kind)>(
    (3556, :even),
    (3626, :even),
    (811, :uneven),
    (2798, :uneven),
    (191, :stepped),
    (1347, :stepped),
    (2555, :stepped),
    (3382, :stepped),
    (3868, :stepped),
  )
  audit_notched_plan(seed, kind)
}

fn audit_careless(seed: Int, kind: Kind, is_wet: Bool = false) {
  var rng = random.new(seed)
  given = if is_wet { wet_survey(edit rng, kind) } else { random_survey(edit rng, kind) }
  farm = built(given)
  careless = careless_schedule(edit rng, farm)
  forecast = simulation.forecast(farm, careless)
  if audit(given, farm, careless, forecast) > 0 { expect not forecast.keeps_holds() }
  compare_with_model(given, farm, careless, forecast)
}

test "a careless schedule is accounted for, and its leaks are reported" (seed: u32, kind: Kind) {
  audit_careless(seed, kind)
}

test "careless schedules on many uneven and stepped farms flow as the model says" {
  set_time_limit(120s)
  audit_careless(each(0..1000), each(:uneven, :stepped))
}

test "careless schedules in the rain flow as the model says" {
  set_time_limit(120s)
  audit_careless(each(0..300), each(Kind.all), is_wet: true)
}

test "the fallback opens just the outfalls, in the shifts that no hold on their fields touches" {
  var rng = random.new(each(0..300))
  given = wet_survey(edit rng, :uneven)
  farm = built(given)
  expect drawn.by_name(farm, Schedule.of_course(farm, fallback.course(farm)))
    == model.only_outfalls(given)
}

// Each hour's leaks, by name.
fn leaks_of(given: Survey, settings: model.Settings) -> List<Set<Leak>> {
  farm = built(given)
  simulation.forecast(farm, drawn.by_position(farm, settings)).hours
    .map(hour => Set.of(hour.breaches.map(breach => as_leak(farm, breach))))
}

test "a source with no water protects a held field no better than one far below it" {
  set_time_limit(120s)
  var rng = random.new(each(0..300))
  var given = random_survey(edit rng, each(Kind.all))
  dry = rng.below(given.sources.size)
  given.sources[dry].inflow_m3h = [0]
  settings = drawn.by_name(built(given), careless_schedule(edit rng, built(given)))
  leaks = leaks_of(given, settings)

  given.sources[dry].elevation_m = -100
  expect leaks_of(given, settings) == leaks
}
