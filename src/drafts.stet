// Drafts a plan, one shift after another, with a few ways of stocking up and draining. It keeps the
// draft that leaves the fields least short.
import ./choice { Choice, Task }
import ./farm { Farm }
import ./outlook { Outlook }
import ./plans { Plan }
import ./reserves { Reserves }
import ./routes { Network }
import ./safe_course
import ./schedule { Opening, Schedule }
import ./shortcut
import ./shortfalls { Blocker }
import ./simulation { Water }
import ./trial { Shift }

pub fn best_plan(farm: Farm, outlook: Outlook) -> Plan {
  claim result.schedule.settings.size == farm.hours
  claim result.is_sound(farm)

  // The first draft looks no further than each shift. Its shortfalls show who should stock up.
  var best = draft(farm, outlook, reserves.just_targets(farm), may_drain: true), drains = true
  modest = reserves.foreseen(farm, best.forecast, :apart)
  generous = reserves.foreseen(farm, best.forecast, :together)

  // Stocking up can leave a held field no room for a shared gate's water, and draining can throw
  // away what a neighbor could have had later. So try both ways, and keep whichever is best.
  for may_drain in [true, false] {
    if best.unmet.is_empty() { break }
    other = draft(farm, outlook, modest, may_drain)
    if other.total_shortfall() < best.total_shortfall() {
      best = other
      drains = may_drain
    }

    if not farm.gates.any(gate => gate.only_drains()) { break }
  }

  // A field that's still short may have had too little water between two spells.
  if reserves.could_help(farm, best.forecast, modest, generous) {
    other = draft(farm, outlook, generous, drains)
    if other.total_shortfall() < best.total_shortfall() { best = other }
  }

  best
}

fn draft(farm: Farm, outlook: Outlook, wanted: Reserves, may_drain: Bool) -> Plan {
  claim result.is_sound(farm)

  network = Network.new(farm)
  ample_farm = farm.with_ample_inflow()
  var ahead = copy outlook
  targets = farm.fields.map(field => field.target())
  var schedule = Schedule.all_shut(farm), water = Water.at_start(farm)
  var blockers = List<List<List<Blocker>>>()  // by shift, and then by field
  var hides_floods = false
  for number in 0..farm.hours / farm.shift_hours {
    from = number * farm.shift_hours
    until = from + farm.shift_hours
    shift = Shift { from, until, opening: water }
    if safe_course.is_due_for_revision(ahead, shift) {
      ahead.course = safe_course.revised(ahead, network, shift, targets)
    }

    aims = wanted.map(by_shift => by_shift[number])
    task = Task { outlook: ahead, network, ample_farm, targets, aims, may_drain }
    earlier = blockers.last() else []

    // Few farms hide a flood, so shifts are planned by the figures first until one does.
    chosen = if hides_floods {
      task.choose(shift, earlier)
    } else {
      shortcut.figures_first(shift, search: each => task.choose(each, earlier), confirm: quick => {
        trial = ahead.attempt(shift, quick.trial.settings) catch _ {
          hides_floods = true
          return none
        }

        Choice { trial, blockers: quick.blockers }
      })
    }

    blockers.push(chosen.blockers)
    water = chosen.trial.water()
    for gate, litres_per_hour in chosen.trial.settings {
      schedule.add(farm, Opening { gate, from, until, litres_per_hour }) catch e {
        panic("a planned opening is valid: {e}")
      }
    }
  }

  plans.checked(farm, schedule, short => blockers[short.hour / farm.shift_hours - 1][short.field])
}
