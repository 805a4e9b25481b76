// Looks ahead over the rest of the period. The planner always has a course in hand that would keep
// every hold and every ceiling to the end, and only accepts a shift that leaves this true. So it
// can't be cornered by later rain.
import ./ceilings { Ceilings }
import ./farm { Farm }
import ./harm
import ./holds { Breach }
import ./schedule { Course, Schedule }
import ./simulation { Water }
import ./trial { Shift, Trial }

// `leeway` is a shortcut: a field may rise to that many litres without a look ahead. It's only an
// estimate, so a shift that's planned with one has to be checked when it's finished.
pub data Outlook { farm: read Farm, ceilings: Ceilings, course: Course, leeway: List<Size> = [] }

// For a farm that needs no room, where nothing that one shift does can endanger another.
pub fn Outlook.dry(farm: Farm) -> Outlook {
  Outlook { farm, ceilings: Ceilings.empty(), course: [] }
}

// Holds a plan to the freeboard of a course that keeps every hold.
pub fn Outlook.matching(farm: Farm, take course: Course) -> Outlook {
  forecast = simulation.forecast(farm, Schedule.of_course(farm, course))
  Outlook { farm, ceilings: Ceilings.matching(farm, forecast), course }
}

pub type Refusal =
  | leak(Breach)          // a hold would be broken within the shift
  | no_room(field: Size)  // this held field would be too deep, or would leak in a later shift

pub fn Refusal.field(self) -> Size {
  match self {
    :leak(breach) => breach.field
    :no_room(field) => field
  }
}

// `before` has the volumes at the end of a trial that was accepted, if there is one.
pub fn Outlook.attempt(self, shift: Shift, take settings: List<Size>, before: [Size] = []) -> Trial
    fails Refusal {
  trial = Trial.new(@farm, shift, settings, @ceilings) catch breach { fail :leak(breach) }
  if trial.too_deep is some(field) { fail :no_room(field) }
  if @is_within_leeway(before, trial.volumes) { return trial }
  if @lacks_room(shift.until, trial.water()) is some(field) { fail :no_room(field) }
  trial
}

fn Outlook.is_within_leeway(self, before: [Size], after: [Size]) -> Bool {
  if @leeway.is_empty() or before.is_empty() { return false }
  for at, litres in after {
    if litres > max(before[at], @leeway[at]) { return false }
  }

  true
}

// Follows the course from an hour on, and finds the first held field to leak or pass its ceiling.
pub fn Outlook.lacks_room(self, from: Int, opening: Water) -> Size? {
  @endangered(@course, from, opening)
}

// Whether a course keeps every hold and ceiling from an hour on, and hides no flood.
pub fn Outlook.allows(self, course: Course, from: Int, opening: Water) -> Bool {
  require not opening.skips_floods()

  @endangered(course, from, opening) is none
}

// Whether a course looks safe by the figures, from a shift on, but isn't.
pub fn Outlook.hides_a_flood(self, course: Course, shift: Shift) -> Bool {
  @endangered(course, shift.from, shift.figures_only().opening) is none
    and not @allows(course, shift.from, shift.opening)
}

fn Outlook.endangered(self, course: Course, from: Int, opening: Water) -> Size? {
  if from >= @ceilings.until() { return none }
  var water = copy opening
  for at in from..@ceilings.until() {
    harms = harm.play_hour(@farm, @ceilings, at, edit water, course[at / @farm.shift_hours])
    if harms.first() is some(first) { return first.field() }
  }

  none
}
