// Works out the blockers that a plan gives for a short field: why a route that was tried didn't
// serve it, what else is in the way once a shift is settled, and what rounding cost it. The
// obstacles that need no trial to see are noted by the search in routes.stet.
import ./farm { Farm }
import ./holds { Breach }
import ./outlook { Outlook, Refusal }
import ./plans { Unmet }
import ./routes { Leg, Request, Route }
import ./shortfalls { Blocker, Shortfall }
import ./simulation { Water }
import ./supply { Supply, most_parts }
import ./trial { Trial }

// Why a route wasn't taken, and the leg that's at fault.
pub data Rejection { leg: Leg, blocker: Blocker }

// Names the gate of a route that would have harmed a held field.
pub fn for_refusal(farm: Farm, route: Route, refusal: Refusal) -> Rejection {
  match refusal {
    :leak(breach) => {
      leg = leaking_leg(farm, route, breach)
      Rejection { leg, blocker: :would_leak(leg.gate, breach.field) }
    }
    :no_room(field) => {
      leg = leaking_leg(farm, route, Breach { field, cause: :overflow })
      Rejection { leg, blocker: :room_kept(field) }
    }
  }
}

// Picks the gate to blame for a breach: the one that's breached, or a shared one that floods a
// neighbor. Failing those, it's the lowest one that could have had a part in it.
fn leaking_leg(farm: Farm, route: Route, breach: Breach) -> Leg {
  obvious = route.legs.first_where(leg => match breach.cause {
    :open_gate(gate) | :backflow(gate) => leg.gate == gate
    :overflow => farm.gates[leg.gate].outlets.any(
      outlet => outlet.to != :field(leg.to) and farm.spills_to(outlet.to, breach.field)
    )
  })

  obvious else route.legs.first_where(leg => may_cause(farm, leg.gate, breach)) else route.legs[0]
}

// Whether a gate sends water toward the held field, or lowers the water that it would run back to.
fn may_cause(farm: Farm, at: Size, breach: Breach) -> Bool {
  gate = farm.gates[at]
  gate.outlets.any(outlet => farm.spills_to(outlet.to, breach.field))
    or (breach.cause is :backflow(open)
      and gate.from is :field(_)
      and gate.from == farm.gates[open].from)
}

// Works out why a route that broke no hold still didn't help the field that's `short`.
pub fn for_no_help(
  supply: Supply,
  route: Route,
  short: Size,
  trial: Trial,
  deprived: Size?,
) -> Rejection {
  // If the water stopped on the way, it did so at the highest gate that didn't deliver.
  stalled = route.legs.last_where(leg => not supply.has_delivered(leg, trial))
  leg = stalled else route.legs[0]
  blocker: Blocker = if stalled is none and deprived is some(field) {
    if field == short { :no_gain(leg.gate) } else { :needed_by(field) }
  } else if supply.trial.settings[leg.gate] + leg.change > supply.farm.gates[leg.gate].capacity {
    :gate_full(leg.gate)
  } else if supply.farm.gates[leg.gate].from is :source(source) and trial.ran_out[source] {
    :source_used_up(source)
  } else {
    :too_low(leg.gate)
  }

  Rejection { leg, blocker }
}

// A search ends at a source that's used up, before any gate is tried. But the others may only have
// had that water because this field couldn't take it. So this adds what would block each such field
// on the same farm with `ample` inflow. The supply's aims are the targets.
pub fn add_blockers_past_sources(
  supply: Supply,
  ample: Outlook,
  edit blockers: List<List<Blocker>>,
) {
  // A gate that ran short could now carry enough to break a hold, and then there's nothing to try.
  trial = ample.attempt(supply.shift, supply.trial.settings) catch _ { return }
  supposed = Supply { ..supply, farm: ample.farm, outlook: ample, trial, relief: [] }
  for field, edit known in blockers {
    if not known.any(blocker => blocker is :source_used_up(_)) { continue }
    if trial.volumes[field] >= supply.aims[field] { continue }
    request = Request { field, parts_per_mm: most_parts(supply.farm, supply.shift) }
    :blocked(further) = supposed.portion(request) else continue
    for blocker in further {
      if blocker is not :unconnected { known.push_unique(blocker) }
    }
  }
}

// A field that's lowered for rain is short for that reason, even if no water could reach it anyway.
// So this names the held field in the shift that lowers it, and then while the room is still
// needed. The supply's aims are the targets, and `earlier` has the blockers of the shift before.
pub fn add_room_blockers(
  supply: Supply,
  earlier: [List<Blocker>],
  edit blockers: List<List<Blocker>>,
) {
  if supply.shift.from >= supply.outlook.ceilings.until() { return }
  for field, edit known in blockers {
    if supply.trial.volumes[field] >= supply.aims[field] or names_room(known) { continue }
    var held = lowered_for(supply, field)
    if held is none and earlier.get(field) is some(before) and names_room(before) {
      // The figures will do, since this only chooses the words for a shortfall.
      var refilled = copy supply.trial.volumes
      refilled[field] = supply.aims[field]
      held = supply.outlook.ceilings.too_deep(supply.shift.until - 1, refilled)
        else supply.outlook.lacks_room(supply.shift.until, Water.figures_only(refilled))
    }

    if held is some(at) { known.push(:room_kept(at)) }
  }
}

fn names_room(blockers: [Blocker]) -> Bool { blockers.any(blocker => blocker is :room_kept(_)) }

// Finds a held field that needs this field's gates to be open.
fn lowered_for(supply: Supply, field: Size) -> Size? {
  var settings = supply.trial.settings
  for at in supply.relief {
    if supply.farm.gates[at].from == :field(field) { settings[at] = 0 }
  }

  if settings == supply.trial.settings { return none }
  _ = supply.outlook.attempt(supply.shift, settings, supply.trial.volumes) catch refusal {
    return refusal.field()
  }

  none
}

// Says whether the notches are to blame. `before` is what the field lacked at that hour before the
// flows were rounded.
pub fn after_rounding(farm: Farm, shortfall: Shortfall, before: Unmet?) -> List<Blocker> {
  known = before else return [:notches]
  is_lower = 2 * (shortfall.litres - known.shortfall.litres) > farm.fields[shortfall.field].area_m2
  if is_lower { known.blockers + [:notches] } else { known.blockers }
}
