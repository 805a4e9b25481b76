// Finds the course that the planner keeps in hand: settings that would keep every hold to the
// period's end, with as much freeboard as can be found, whatever becomes of the targets.
import ./allocation { Allocation }
import ./ceilings { Ceilings }
import ./fallback
import ./farm { Farm }
import ./outlook { Outlook }
import ./relief
import ./reserves { Aim }
import ./routes { Network }
import ./schedule { Course }
import ./shortcut
import ./simulation { Forecast, Water }
import ./trial { Shift }
import ./wide_open

// Finds a course that keeps the holds, given the fallback's forecast, and then as much freeboard as
// it can.
pub fn safest(farm: Farm, least: Forecast) -> Outlook? {
  claim if least.keeps_holds() { result is not none }

  if least.keeps_holds() { return with_most_freeboard(farm, fallback.course(farm)) }
  brims = within_brims(farm)
  if brims.allows(brims.course, 0, Water.at_start(farm)) {
    with_most_freeboard(farm, brims.course)
  } else {
    none
  }
}

// What every plan has to keep to, given the fallback's forecast.
pub fn promised(farm: Farm, least: Forecast) -> Outlook {
  if least.keeps_holds() {
    Outlook.matching(farm, fallback.course(farm))
  } else {
    within_brims(farm)
  }
}

// Only asks that the holds are kept. Its course comes as close to that as can be found.
fn within_brims(farm: Farm) -> Outlook {
  brims = Outlook {
    farm,
    ceilings: Ceilings.new(farm, (at, _) => farm.fields[at].brim()),
    course: fallback.course(farm),
  }

  start = Shift.first(farm)
  var course = shortcut.figures_first(
    start,
    search: shift => relief.improved(brims, 0, shift.opening, _ => true),
    confirm: found => if brims.hides_a_flood(found, start) { none } else { found },
  )
  if not brims.allows(course, 0, start.opening) { course = wide_open.course(farm) else course }
  Outlook { ..brims, course }
}

fn with_most_freeboard(farm: Farm, course: Course) -> Outlook {
  start = Shift.first(farm)
  known = Outlook.matching(farm, course)
  ideal = Outlook { farm, ceilings: Ceilings.new(farm, (at, _) => farm.fields[at].safe()), course }
  Outlook.matching(farm, shortcut.relief_by_figures(ideal, 0, start.opening.shown, known, start))
}

// Revising a course is slow, so it's only done once in this many hours, or once in a longer shift.
const hours_between_revisions = 12

// No revision can help once the last ceiling is within the shift.
pub fn is_due_for_revision(outlook: Outlook, shift: Shift) -> Bool {
  shift.until < outlook.ceilings.until() and shift.from % hours_between_revisions < shift.hours()
}

// The course only opens the gates that it has needed so far. So before water is withheld, this
// looks for gates that could let it out again in time.
pub fn revised(outlook: Outlook, network: Network, shift: Shift, targets: [Int]) -> Course {
  near = Outlook { ..outlook, ceilings: outlook.ceilings.before(shift.until) }

  // This only estimates what the fields would take. Each change that's made for it is checked.
  var wish = Allocation.new(near, network, shift.figures_only())
  _ = wish.share_out(
    targets,
    targets.map(litres => Aim { least: litres, full: litres }),
    may_drain: true,
  )
  next = shift.until / outlook.farm.shift_hours
  shortcut.relief_by_figures(outlook, next, wish.trial.volumes, outlook, shift)
}
