// Tries other settings for a shift that a plan leaves short, to see whether it had to.
import random
import ./blockers { Link, Path, is_from_source, is_usable, paths_to }
import ./drawn { Kind, branching_survey, notched_survey, pick, random_survey, thousandths }
import ./farm { Farm }
import ./flow
import ./planner { Plan, Unmet }
import ./samples { built, hillside, open_for, paddy, sluice }
import ./shortfalls { Shortfall }
import ./simulation { Water }
import ./survey { DailyLoss, DailyRain, Flow, Share, Survey }
import ./trial { Shift, Trial }

test "no field goes short of water that's sent where nobody needs it" {
  set_time_limit(120s)
  var rng = random.new(each(0..1500))
  farm = built(branching_survey(edit rng))
  plan = planner.plan(farm)
  for unmet in plan.unmet { expect wasteful_gate(farm, plan, unmet.shortfall) is none }
}

// Finds a gate that could be shut at no other field's cost, to give a short field over half a
// millimetre more.
fn wasteful_gate(farm: Farm, plan: Plan, short: Shortfall) -> Text? {
  shift = shift_of(farm, plan, short)
  planned = plan.schedule.settings[short.hour - 1]
  area_m2 = farm.fields[short.field].area_m2
  for path in paths_to(farm, short.field, [], area_m2.ceil_div(farm.shift_hours)) {
    if not is_usable(farm, path) { continue }
    unaided = opened(farm, shift, planned, path) else continue
    for at, gate in farm.gates {
      var settings = planned
      settings[at] = 0
      aided = opened(farm, shift, settings, path) else continue
      if deprives(farm, plan.forecast.volumes_after(short.hour), aided.volumes) { continue }
      if 2 * (aided.volumes[short.field] - unaided.volumes[short.field]) > area_m2 {
        return gate.name
      }
    }
  }

  none
}

test "a shortfall is only put down to a lack of water if more water would get somewhere" {
  set_time_limit(120s)
  var rng = random.new(each(0..750))
  var given = random_survey(edit rng, each(Kind.all))
  farm = built(given)
  plan = planner.plan(farm)
  for edit source in given.sources { source.inflow_m3h = [1_000_000] }
  ample = built(given)
  for unmet in plan.unmet {
    if only_lacks_water(unmet) { expect could_draw_more(ample, plan, unmet.shortfall) }
  }
}

// Whether a source has run out, and nothing is said to be wrong with the gates that it could feed.
fn only_lacks_water(unmet: Unmet) -> Bool {
  unmet.blockers.any(blocker => blocker is :source_used_up(_))
    and unmet.blockers.all(
      blocker => blocker is :source_used_up(_) | :uphill(_, _) | :held_above(_)
    )
}

// Whether some way to a short field could draw more from its source and break no hold, or first
// needs more water in a field that it passes through.
fn could_draw_more(farm: Farm, plan: Plan, short: Shortfall) -> Bool {
  shift = shift_of(farm, plan, short)
  planned = plan.schedule.settings[short.hour - 1]
  before = Trial.new(farm, shift, planned) catch _ { return false }
  paths_to(farm, short.field, [], 1).filter(path => is_from_source(farm, path)).any(path => {
    top = path[path.size - 1]
    intake = top.gate else panic("a source has no spillway")
    (is_usable(farm, path) and path.any(link => is_too_shallow(farm, link, before.volumes)))
      or (opened(farm, shift, planned, path) is some(after)
        and after.delivered(intake, top.to) > before.delivered(intake, top.to))
  })
}

// Whether a field could be raised, and has to be before water will take this link out of it.
fn is_too_shallow(farm: Farm, link: Link, volumes: [Size]) -> Bool {
  :field(at) = link.from else return false
  (high, low) = (farm.fields[at], farm.fields[link.to])
  volumes[at] < high.brim()
    and (not (link.gate is some(gate) and volumes[at] >= high.litres_at(farm.gates[gate].sill_mm))
      or flow.scaled_head(high, volumes[at], low, volumes[link.to]) <= 0)
}

fn shift_of(farm: Farm, plan: Plan, short: Shortfall) -> Shift {
  from = short.hour - farm.shift_hours
  opening = if from == 0 { Water.at_start(farm) } else { plan.forecast.hours[from - 1].water() }
  Shift { from, until: short.hour, opening }
}

// Opens a path's gates by a step, or as far as they go. Returns none if that breaks a hold.
fn opened(farm: Farm, shift: Shift, take settings: List<Size>, path: Path) -> Trial? {
  for link in path {
    gate = link.gate else continue
    settings[gate] = min(settings[gate] + link.step, farm.gates[gate].capacity)
  }

  Trial.new(farm, shift, settings) catch _ { none }
}

// Whether any field loses water that it needs.
fn deprives(farm: Farm, planned: [Size], other: [Size]) -> Bool {
  for at, field in farm.fields {
    if other[at] < min(planned[at], field.target()) { return true }
  }

  false
}

test "shares in the same proportion give the same plan" {
  set_time_limit(120s)
  var rng = random.new(each(0..300))
  var given = if rng.chance(0.3) {
    notched_survey(edit rng, :uneven)
  } else {
    random_survey(edit rng, :uneven)
  }

  expected = planned(given)
  for edit gate in given.gates {
    factor = 2 + rng.below(141)
    gate.shares = gate.shares.map(shares => shares.map(share => Share(share * factor)))
  }

  expect planned(given) == expected
}

fn planned(given: Survey) -> Plan? {
  planner.plan(built(given)) catch _ { none }
}

test "whatever its shares, a shared gate carries all that it can to fields that are short" {
  set_time_limit(120s)
  var rng = random.new(each(0..300))
  fields = List.filled_by(2 + rng.below(3), at => paddy("f{at}", 1, 0))
  (capacity, inflow) = (20 + rng.below(2000), 20 + rng.below(2000))
  var fork =
    sluice("fork", "canal", fields.map(field => field.name).join(" "), thousandths(capacity))
  fork.shares = List<Share>.filled_by(fields.size, _ => 1 + rng.below(1000))
  plan = planner.plan(built(hillside(fields, [fork], inflow: [thousandths(inflow)])))

  // Each outlet's share is rounded down to a whole litre.
  expect plan.forecast.balance().at_end >= 24 * (min(capacity, inflow) - fields.size)
}

// One field with its own gate, through dry spells and showers. It may have an outfall.
fn lone_field(edit rng: random.Rng) -> Survey {
  days = 3 + rng.below(12)
  field = survey.Field {
    ..paddy("f", 1, rng.below(101), loss: DailyLoss.units(rng.below(2500))),
    target_mm: 1 + rng.below(60),
    overflow_mm: pick(edit rng, [100, 150, 400]),
  }

  inflow =
    List<Flow>.filled_by(days, _ => thousandths(pick(edit rng, [0, 0, 0, 0, 300, 2000, 50_000])))
  intake = sluice("in", "canal", "f", thousandths(pick(edit rng, [1000, 3500, 50_000])))
  var given = hillside([field], [intake], inflow: inflow, days: days)
  given.shift_hours = pick(edit rng, [6, 12, 24])
  if rng.chance(0.3) { given.gates.push(sluice("out", "f", "drain", 1)) }
  if rng.chance(0.3) {
    given.rain_mm_per_day =
      List<DailyRain>.filled_by(days, _ => DailyRain.units(pick(edit rng, [0, 0, 0, 4000])))
  }

  given
}

test "a field that has a canal to itself is no shorter than with its gate always fully open" {
  set_time_limit(120s)
  var rng = random.new(each(0..1000))
  farm = built(lone_field(edit rng))
  fullest = simulation.forecast(farm, open_for(farm, farm.hours, [farm.gates[0].capacity]))
  for unmet in planner.plan(farm).unmet {
    Shortfall { hour, litres, .. } = unmet.shortfall
    unavoidable = max(farm.fields[0].target() - fullest.volumes_after(hour)[0], 0)
    expect 2 * (litres - unavoidable) <= farm.fields[0].area_m2
  }
}
