// Plans the gate openings for a farm's whole period, one shift after another.

pub module

import ./allocation { Allocation }
import ./blame
import ./ceilings { Ceilings }
import ./fallback
import ./farm { Farm }
import ./freeboard
import ./holds
import ./outlook { Outlook }
import ./relief
import ./reserves { Aim, Reserves }
import ./rounding
import ./routes { Network }
import ./schedule { Course, Opening, Schedule }
import ./shortcut
import ./shortfalls { Blocker, Shortfall }
import ./simulation { Forecast, Water }
import ./trial { Shift, Trial }
import ./wide_open

pub data Plan { schedule: Schedule, forecast: Forecast, unmet: List<Unmet> }
pub data Unmet { shortfall: Shortfall, blockers: List<Blocker> }

// No schedule was found that keeps every hold. `fallback` is what comes of opening only the
// outfalls.
pub data NoSafePlan { fallback: Forecast }

pub NoSafePlan is Shown {
  fn text(self) -> LogLine { "No safe plan was found." }
}

pub fn plan(farm: Farm) -> Plan fails NoSafePlan {
  claim if succeeds {
    result.forecast == simulation.forecast(farm, result.schedule)
  }

  claim if succeeds {
    result.forecast.keeps_holds() and nothing_leaves_a_hold(farm, result.forecast)
  }

  claim if succeeds {
    result.unmet.map(unmet => unmet.shortfall) == shortfalls.find(farm, result.forecast)
  }

  claim if fallback.forecast(farm).keeps_holds() {
    succeeds and freeboard.keeps_as_well(farm, result.forecast, fallback.forecast(farm))
  }

  claim if succeeds and farm.has_notches() { result.schedule.is_on_notches(farm) }
  claim if not farm.has_notches() { rounded never called }

  if farm.has_notches() { rounded(farm) } else { unrounded(farm) }
}

// Plans as if there were no notches, and then sets the gates to theirs. The holds and the
// fallback's freeboard still come first.
fn rounded(farm: Farm) -> Plan fails NoSafePlan {
  claim if succeeds {
    result.schedule.settings.size == farm.hours and result.schedule.is_on_notches(farm)
  }

  claim if succeeds {
    result.forecast == simulation.forecast(farm, result.schedule)
      and result.forecast.keeps_holds()
      and nothing_leaves_a_hold(farm, result.forecast)
      and result.unmet.map(unmet => unmet.shortfall) == shortfalls.find(farm, result.forecast)
  }

  claim if fallback.forecast(farm).keeps_holds() {
    succeeds and freeboard.keeps_as_well(farm, result.forecast, fallback.forecast(farm))
  }

  least = fallback.forecast(farm)
  exact = unrounded(farm.without_notches()) catch _ { fail no_safe_plan(least) }
  course = rounding.on_notches(promised(farm, least), exact.schedule) else fail no_safe_plan(least)
  schedule = Schedule.of_course(farm, course)
  forecast = checked_forecast(farm, schedule)
  check_freeboard(farm, forecast, least)

  before = Map.of(exact.unmet, unmet => ((unmet.shortfall.field, unmet.shortfall.hour), unmet))
  unmet = shortfalls.find(farm, forecast).map(shortfall => Unmet {
    shortfall,
    blockers: rounded_blockers(farm, shortfall, before.get((shortfall.field, shortfall.hour))),
  })

  Plan { schedule, forecast, unmet }
}

fn no_safe_plan(least: Forecast) -> NoSafePlan {
  if least.keeps_holds() { panic("any gate can be set as the fallback has it") }
  NoSafePlan { fallback: least }
}

// What every plan has to keep to, given the fallback's forecast.
fn promised(farm: Farm, least: Forecast) -> Outlook {
  if least.keeps_holds() {
    Outlook.matching(farm, fallback.course(farm))
  } else {
    within_brims(farm)
  }
}

// `before` is what the field lacked at that hour before the flows were rounded.
fn rounded_blockers(farm: Farm, shortfall: Shortfall, before: Unmet?) -> List<Blocker> {
  known = before else return [:notches]
  is_lower = 2 * (shortfall.litres - known.shortfall.litres) > farm.fields[shortfall.field].area_m2
  if is_lower { known.blockers + [:notches] } else { known.blockers }
}

fn unrounded(farm: Farm) -> Plan fails NoSafePlan {
  claim if succeeds {
    result.forecast == simulation.forecast(farm, result.schedule)
      and result.forecast.keeps_holds()
      and nothing_leaves_a_hold(farm, result.forecast)
      and result.unmet.map(unmet => unmet.shortfall) == shortfalls.find(farm, result.forecast)
  }

  claim if fallback.forecast(farm).keeps_holds() {
    succeeds and freeboard.keeps_as_well(farm, result.forecast, fallback.forecast(farm))
  }

  if not farm.needs_room() {
    dry = best_draft(farm, Outlook.dry(farm))

    // Each hour has its settings, and is sound, so it ends within the brims.
    prove dry.forecast.hours.size == dry.schedule.settings.size
    prove every at, hour in dry.forecast.hours {
      simulation.is_sound(farm, at, dry.schedule.settings[at], hour)
    }

    proof freeboard.is_kept_by_brims(farm, dry.forecast)
    return dry
  }

  least = fallback.forecast(farm)
  outlook = safest_outlook(farm, least) else fail NoSafePlan { fallback: least }
  best = best_draft(farm, outlook)
  check_freeboard(farm, best.forecast, least)
  best
}

fn check_freeboard(farm: Farm, forecast: Forecast, least: Forecast) {
  if least.keeps_holds() and not freeboard.is_no_worse(farm, forecast, least) {
    panic("each shift kept to the ceilings")
  }
}

// Finds a course that keeps the holds, given the fallback's forecast, and then as much freeboard as
// it can.
fn safest_outlook(farm: Farm, least: Forecast) -> Outlook? {
  claim if least.keeps_holds() { result is not none }

  if least.keeps_holds() { return with_most_freeboard(farm, fallback.course(farm)) }
  brims = within_brims(farm)
  if brims.allows(brims.course, 0, Water.at_start(farm)) {
    with_most_freeboard(farm, brims.course)
  } else {
    none
  }
}

// Only asks that the holds are kept. Its course comes as close to that as can be found.
fn within_brims(farm: Farm) -> Outlook {
  brims = Outlook {
    farm,
    ceilings: Ceilings.new(farm, (at, _) => farm.fields[at].brim()),
    course: fallback.course(farm),
  }

  start = Shift.first(farm)
  var course = shortcut.figures_first(
    start,
    search: shift => relief.improved(brims, 0, shift.opening, _ => true),
    confirm: found => if brims.hides_a_flood(found, start) { none } else { found },
  )
  if not brims.allows(course, 0, start.opening) { course = wide_open.course(farm) else course }
  Outlook { ..brims, course }
}

fn with_most_freeboard(farm: Farm, course: Course) -> Outlook {
  start = Shift.first(farm)
  known = Outlook.matching(farm, course)
  ideal = Outlook { farm, ceilings: Ceilings.new(farm, (at, _) => farm.fields[at].safe()), course }
  Outlook.matching(farm, shortcut.relief_by_figures(ideal, 0, start.opening.shown, known, start))
}

fn best_draft(farm: Farm, outlook: Outlook) -> Plan {
  claim result.schedule.settings.size == farm.hours
  claim result.forecast == simulation.forecast(farm, result.schedule)
  claim result.forecast.keeps_holds() and nothing_leaves_a_hold(farm, result.forecast)
  claim result.unmet.map(unmet => unmet.shortfall) == shortfalls.find(farm, result.forecast)

  // The first draft looks no further than each shift. Its shortfalls show who should stock up.
  var best = draft(farm, outlook, reserves.just_targets(farm), may_drain: true), drains = true
  modest = reserves.foreseen(farm, best.forecast, :apart)
  generous = reserves.foreseen(farm, best.forecast, :together)

  // Stocking up can leave a held field no room for a shared gate's water, and draining can throw
  // away what a neighbor could have had later. So try both ways, and keep whichever is best.
  for may_drain in [true, false] {
    if best.unmet.is_empty() { break }
    other = draft(farm, outlook, modest, may_drain)
    if other.total_shortfall() < best.total_shortfall() {
      best = other
      drains = may_drain
    }

    if not farm.gates.any(gate => gate.only_drains()) { break }
  }

  // A field that's still short may have had too little water between two spells.
  if reserves.could_help(farm, best.forecast, modest, generous) {
    other = draft(farm, outlook, generous, drains)
    if other.total_shortfall() < best.total_shortfall() { best = other }
  }

  best
}

fn Plan.total_shortfall(self) -> i128 { @unmet.sum(unmet => i128(unmet.shortfall.litres)) }

fn draft(farm: Farm, outlook: Outlook, wanted: Reserves, may_drain: Bool) -> Plan {
  claim result.forecast == simulation.forecast(farm, result.schedule)
  claim result.forecast.keeps_holds() and nothing_leaves_a_hold(farm, result.forecast)
  claim result.unmet.map(unmet => unmet.shortfall) == shortfalls.find(farm, result.forecast)

  network = Network.new(farm)
  ample_farm = farm.with_ample_inflow()
  var ahead = copy outlook
  targets = farm.fields.map(field => field.target())
  var schedule = Schedule.all_shut(farm), water = Water.at_start(farm)
  var blockers = List<List<List<Blocker>>>()  // by shift, and then by field
  var hides_floods = false
  for number in 0..farm.hours / farm.shift_hours {
    from = number * farm.shift_hours
    until = from + farm.shift_hours
    shift = Shift { from, until, opening: water }
    if until < ahead.ceilings.until() and (from % 12 < farm.shift_hours) {
      ahead.course = revised(ahead, network, shift, targets)
    }

    aims = wanted.map(by_shift => by_shift[number])
    task = Task { outlook: ahead, network, ample_farm, targets, aims, may_drain }
    earlier = blockers.last() else []

    // Few farms hide a flood, so shifts are planned by the figures first until one does.
    choice = if hides_floods {
      task.choose(shift, earlier)
    } else {
      shortcut.figures_first(shift, search: each => task.choose(each, earlier), confirm: quick => {
        trial = ahead.attempt(shift, quick.trial.settings) catch _ {
          hides_floods = true
          return none
        }

        Choice { trial, blockers: quick.blockers }
      })
    }

    blockers.push(choice.blockers)
    water = choice.trial.water()
    for gate, litres_per_hour in choice.trial.settings {
      schedule.add(farm, Opening { gate, from, until, litres_per_hour }) catch e {
        panic("a planned opening is valid: {e}")
      }
    }
  }

  forecast = checked_forecast(farm, schedule)
  unmet = shortfalls.find(farm, forecast).map(shortfall => Unmet {
    shortfall,
    blockers: blockers[shortfall.hour / farm.shift_hours - 1][shortfall.field],
  })

  Plan { schedule, forecast, unmet }
}

// What one shift's settings have to serve, and keep to.
type Task {
  outlook: read Outlook,
  network: read Network,
  ample_farm: read Farm,
  targets: [Int],
  aims: [Aim],
  may_drain: Bool,
}

type Choice { trial: Trial, blockers: List<List<Blocker>> }

// `earlier` has the blockers of the shift before.
fn Task.choose(self, shift: Shift, earlier: [List<Blocker>]) -> Choice {
  quick = with_leeway(@outlook, shift, @aims)
  var allocation = Allocation.new(quick, @network, shift)
  var blockers = allocation.share_out(@targets, @aims, @may_drain)

  // The leeway is only an estimate, so this is its check.
  if @outlook.lacks_room(shift.until, allocation.trial.water()) is not none {
    allocation = Allocation.new(@outlook, @network, shift)
    blockers = allocation.share_out(@targets, @aims, @may_drain)
  }

  ample = Outlook { ..copy @outlook, farm: @ample_farm }
  blame.add_blockers_past_sources(allocation.supply(@targets), ample, edit blockers)
  blame.add_room_blockers(allocation.supply(@targets), earlier, edit blockers)
  Choice { trial: allocation.trial, blockers }
}

// The course only opens the gates that it has needed so far. So before water is withheld, this
// looks for gates that could let it out again in time. That's slow, and is done at most twice a
// day.
fn revised(outlook: Outlook, network: Network, shift: Shift, targets: [Int]) -> Course {
  near = Outlook { ..outlook, ceilings: outlook.ceilings.before(shift.until) }

  // This only estimates what the fields would take. Each change that's made for it is checked.
  var wish = Allocation.new(near, network, shift.figures_only())
  _ = wish.share_out(
    targets,
    targets.map(litres => Aim { least: litres, full: litres }),
    may_drain: true,
  )
  next = shift.until / outlook.farm.shift_hours
  shortcut.relief_by_figures(outlook, next, wish.trial.volumes, outlook, shift)
}

fn with_leeway(outlook: Outlook, shift: Shift, aims: [Aim]) -> Outlook {
  if shift.until >= outlook.ceilings.until() { return outlook }

  // A field may end the shift with all of its rain, and a portion may overshoot by a millimetre.
  wanted = List.filled_by(aims.size, at => {
    field = outlook.farm.fields[at]
    max(aims[at].full, shift.opening.shown[at] + field.rain(shift.from) * shift.hours())
      + field.litres_at(1)
  })

  Outlook { ..outlook, leeway: relief.leeway(outlook, shift.until / shift.hours(), wanted) }
}

// A finished plan goes through the same check as a handwritten schedule.
fn checked_forecast(farm: Farm, schedule: Schedule) -> Forecast {
  claim result == simulation.forecast(farm, schedule)
  claim result.keeps_holds() and nothing_leaves_a_hold(farm, result)

  forecast = simulation.forecast(farm, schedule)
  if not forecast.keeps_holds() { panic("each shift's settings kept the holds in their trial") }
  forecast
}

spec fn nothing_leaves_a_hold(farm: Farm, forecast: Forecast) -> Bool {
  every at, hour in forecast.hours {
    every move in hour.ledger.moves {
      if move.from is :field(field) { not holds.is_in_hold(farm, field, at) }
    }
  }
}
