// Searching for hidden floods makes a simulation several times slower, and few farms have any. So a
// search for a plan may go by the figures alone, in one of the two ways here. Each of them
// includes the check of its answer.
//
// Any other caller of `figures_only` says what checks its answer, or why nothing has to.
import ./outlook { Outlook }
import ./relief
import ./schedule { Course }
import ./simulation { Water }
import ./trial { Shift }

// Searches by the figures, and checks the answer afterward. `confirm` has to follow it from the
// shift's real water, and return none if it hides a flood. The search is then made again in full.
// A search that fails by the figures isn't made again.
//
// There's just the one search after the last hold, or inside a wider search that has already taken
// the shortcut. That one then has to check the answer.
pub fn figures_first<T: Owned, E>(
  shift: Shift,
  search: fn(Shift) -> T fails E,
  confirm: fn(T) -> T?,
) -> T {
  if shift.opening.flood_search is not :under_way(_) { return search(shift) }
  confirm(search(shift.figures_only())) else search(shift)
}

// Improves a course by the figures, and checks each change as it's made. The course is brought
// closer to the ceilings of `goal` from the shift `first` on, supposing that the fields then hold
// `volumes`. A change is only kept if `limits` allows it from the shift `now` on, floods and all.
pub fn relief_by_figures(
  goal: Outlook,
  first: Int,
  volumes: [Size],
  limits: Outlook,
  now: Shift,
) -> Course {
  relief.improved(
    goal,
    first,
    Water.figures_only(volumes),
    course => limits.allows(course, now.from, now.opening),
  )
}
