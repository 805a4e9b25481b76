// Tries other settings for a shift that a plan leaves short, to see whether it had to.
import random
import ./blockers { Link, Path, is_from_source, is_usable, paths_to }
import ./drawn { Kind, branching_survey, random_survey }
import ./farm { Farm }
import ./gravity
import ./planner { Plan, Unmet }
import ./samples { built }
import ./shortfalls { Shortfall }
import ./simulation { Water }
import ./trial { Shift, Trial }

test "no field goes short of water that's sent where nobody needs it" {
  set_time_limit(120s)
  var rng = random.new(each(0..1500))
  farm = built(branching_survey(edit rng))
  plan = planner.plan(farm)
  for unmet in plan.unmet { expect wasteful_gate(farm, plan, unmet.shortfall) is none }
}

// Finds a gate that could be shut at no other field's cost, to give a short field over half a
// millimetre more.
fn wasteful_gate(farm: Farm, plan: Plan, short: Shortfall) -> Text? {
  shift = shift_of(farm, plan, short)
  planned = plan.schedule.settings[short.hour - 1]
  area_m2 = farm.fields[short.field].area_m2
  for path in paths_to(farm, short.field, [], area_m2.ceil_div(farm.shift_hours)) {
    if not is_usable(farm, path) { continue }
    unaided = opened(farm, shift, planned, path) else continue
    for at, gate in farm.gates {
      var settings = planned
      settings[at] = 0
      aided = opened(farm, shift, settings, path) else continue
      if deprives(farm, plan.forecast.volumes_after(short.hour), aided.volumes) { continue }
      if 2 * (aided.volumes[short.field] - unaided.volumes[short.field]) > area_m2 {
        return gate.name
      }
    }
  }

  none
}

test "a shortfall is only put down to a lack of water if more water would get somewhere" {
  set_time_limit(120s)
  var rng = random.new(each(0..750))
  var given = random_survey(edit rng, each(Kind.all))
  farm = built(given)
  plan = planner.plan(farm)
  for edit source in given.sources { source.inflow_m3h = [1_000_000] }
  ample = built(given)
  for unmet in plan.unmet {
    if only_lacks_water(unmet) { expect could_draw_more(ample, plan, unmet.shortfall) }
  }
}

// Whether a source has run out, and nothing is said to be wrong with the gates that it could feed.
fn only_lacks_water(unmet: Unmet) -> Bool {
  unmet.blockers.any(blocker => blocker is :source_used_up(_))
    and unmet.blockers.all(
      blocker => blocker is :source_used_up(_) | :uphill(_, _) | :held_above(_)
    )
}

// Whether some way to a short field could draw more from its source and break no hold, or first
// needs more water in a field that it passes through.
fn could_draw_more(farm: Farm, plan: Plan, short: Shortfall) -> Bool {
  shift = shift_of(farm, plan, short)
  planned = plan.schedule.settings[short.hour - 1]
  before = Trial.new(farm, shift, planned) catch _ { return false }
  paths_to(farm, short.field, [], 1).filter(path => is_from_source(farm, path)).any(path => {
    top = path[path.size - 1]
    intake = top.gate else panic("a source has no spillway")
    (is_usable(farm, path) and path.any(link => is_too_shallow(farm, link, before.volumes)))
      or (opened(farm, shift, planned, path) is some(after)
        and after.delivered(intake, top.to) > before.delivered(intake, top.to))
  })
}

// Whether a field could be raised, and has to be before water will take this link out of it.
fn is_too_shallow(farm: Farm, link: Link, volumes: [Size]) -> Bool {
  :field(at) = link.from else return false
  (high, low) = (farm.fields[at], farm.fields[link.to])
  volumes[at] < high.brim()
    and (not (link.gate is some(gate) and volumes[at] >= high.litres_at(farm.gates[gate].sill_mm))
      or gravity.scaled_head(high, volumes[at], low, volumes[link.to]) <= 0)
}

fn shift_of(farm: Farm, plan: Plan, short: Shortfall) -> Shift {
  from = short.hour - farm.shift_hours
  opening = if from == 0 { Water.at_start(farm) } else { plan.forecast.hours[from - 1].water() }
  Shift { from, until: short.hour, opening }
}

// Opens a path's gates by a step, or as far as they go. Returns none if that breaks a hold.
fn opened(farm: Farm, shift: Shift, take settings: List<Size>, path: Path) -> Trial? {
  for link in path {
    gate = link.gate else continue
    settings[gate] = min(settings[gate] + link.step, farm.gates[gate].capacity)
  }

  Trial.new(farm, shift, settings) catch _ { none }
}

// Whether any field loses water that it needs.
fn deprives(farm: Farm, planned: [Size], other: [Size]) -> Bool {
  for at, field in farm.fields {
    if other[at] < min(planned[at], field.target()) { return true }
  }

  false
}
