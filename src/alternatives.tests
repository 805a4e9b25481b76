// Tries other settings for a shift that a plan leaves short, to see whether it had to.
import random
import ./blockers { Path, is_usable, paths_to }
import ./drawn { branching_survey }
import ./farm { Farm }
import ./planner { Plan }
import ./samples { built }
import ./shortfalls { Shortfall }
import ./trial { Shift, Trial }

test "no field goes short of water that's sent where nobody needs it" {
  set_time_limit(120s)
  var rng = random.new(each(0..1500))
  farm = built(branching_survey(edit rng))
  plan = planner.plan(farm)
  for unmet in plan.unmet { expect wasteful_gate(farm, plan, unmet.shortfall) is none }
}

// Finds a gate that could be shut at no other field's cost, to give a short field over half a
// millimetre more.
fn wasteful_gate(farm: Farm, plan: Plan, short: Shortfall) -> Text? {
  shift = shift_of(farm, plan, short)
  planned = plan.schedule.settings[short.hour - 1]
  area_m2 = farm.fields[short.field].area_m2
  for path in paths_to(farm, short.field, [], area_m2.ceil_div(farm.shift_hours)) {
    if not is_usable(farm, path) { continue }
    unaided = opened(farm, shift, planned, path) else continue
    for at, gate in farm.gates {
      var settings = planned
      settings[at] = 0
      aided = opened(farm, shift, settings, path) else continue
      if deprives(farm, plan.forecast.volumes_after(short.hour), aided.volumes) { continue }
      if 2 * (aided.volumes[short.field] - unaided.volumes[short.field]) > area_m2 {
        return gate.name
      }
    }
  }

  none
}

fn shift_of(farm: Farm, plan: Plan, short: Shortfall) -> Shift {
  from = short.hour - farm.shift_hours
  Shift { from, until: short.hour, opening: plan.forecast.volumes_after(from) }
}

// Opens a path's gates by a step. Returns none if one can't carry that, or it breaks a hold.
fn opened(farm: Farm, shift: Shift, take settings: List<Size>, path: Path) -> Trial? {
  for link in path {
    gate = link.gate else continue
    settings[gate] += link.step
    if settings[gate] > farm.gates[gate].capacity { return none }
  }

  Trial.new(farm, shift, settings) catch _ { none }
}

// Whether any field loses water that it needs.
fn deprives(farm: Farm, planned: [Size], other: [Size]) -> Bool {
  for at, field in farm.fields {
    if other[at] < min(planned[at], field.target()) { return true }
  }

  false
}
