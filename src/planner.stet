// Plans the gate openings for a farm's whole period. It finds a course that's safe, drafts a plan
// that keeps to it, and then rounds that to any notches.

pub module

import ./blame
import ./drafts
import ./fallback
import ./farm { Farm }
import ./freeboard
import ./outlook { Outlook }
import ./plans
import ./rounding
import ./safe_course
import ./schedule { Schedule }
import ./simulation { Forecast }

// Callers of the library find these here, beside the function that returns them.
pub type Plan = plans.Plan
pub type Unmet = plans.Unmet

// No schedule was found that keeps every hold. `fallback` is what comes of opening only the
// outfalls.
pub data NoSafePlan { fallback: Forecast }

pub NoSafePlan is Shown {
  fn text(self) -> LogLine { "No safe plan was found." }
}

pub fn plan(farm: Farm) -> Plan fails NoSafePlan {
  claim if succeeds { result.is_sound(farm) }
  claim if fallback.forecast(farm).keeps_holds() {
    succeeds and freeboard.keeps_as_well(farm, result.forecast, fallback.forecast(farm))
  }

  claim if succeeds and farm.has_notches() { result.schedule.is_on_notches(farm) }
  claim if not farm.has_notches() { rounded never called }

  if farm.has_notches() { rounded(farm) } else { unrounded(farm) }
}

// Plans as if there were no notches, and then sets the gates to theirs. The holds and the
// fallback's freeboard still come first.
fn rounded(farm: Farm) -> Plan fails NoSafePlan {
  claim if succeeds {
    result.schedule.settings.size == farm.hours and result.schedule.is_on_notches(farm)
  }

  claim if succeeds { result.is_sound(farm) }
  claim if fallback.forecast(farm).keeps_holds() {
    succeeds and freeboard.keeps_as_well(farm, result.forecast, fallback.forecast(farm))
  }

  least = fallback.forecast(farm)
  exact = unrounded(farm.without_notches()) catch _ { fail no_safe_plan(least) }
  course = rounding.on_notches(safe_course.promised(farm, least), exact.schedule)
    else fail no_safe_plan(least)
  before = Map.of(exact.unmet, unmet => ((unmet.shortfall.field, unmet.shortfall.hour), unmet))
  on_notches = plans.checked(
    farm,
    Schedule.of_course(farm, course),
    short => blame.after_rounding(farm, short, before.get((short.field, short.hour))),
  )

  check_freeboard(farm, on_notches.forecast, least)
  on_notches
}

fn no_safe_plan(least: Forecast) -> NoSafePlan {
  if least.keeps_holds() { panic("any gate can be set as the fallback has it") }
  NoSafePlan { fallback: least }
}

fn unrounded(farm: Farm) -> Plan fails NoSafePlan {
  claim if succeeds { result.is_sound(farm) }
  claim if fallback.forecast(farm).keeps_holds() {
    succeeds and freeboard.keeps_as_well(farm, result.forecast, fallback.forecast(farm))
  }

  if not farm.needs_room() {
    dry = drafts.best_plan(farm, Outlook.dry(farm))

    // Each hour has its settings, and is sound, so it ends within the brims.
    prove dry.forecast.hours.size == dry.schedule.settings.size
    prove every at, hour in dry.forecast.hours {
      simulation.is_sound(farm, at, dry.schedule.settings[at], hour)
    }

    proof freeboard.is_kept_by_brims(farm, dry.forecast)
    return dry
  }

  least = fallback.forecast(farm)
  outlook = safe_course.safest(farm, least) else fail NoSafePlan { fallback: least }
  best = drafts.best_plan(farm, outlook)
  check_freeboard(farm, best.forecast, least)
  best
}

fn check_freeboard(farm: Farm, forecast: Forecast, least: Forecast) {
  if least.keeps_holds() and not freeboard.is_no_worse(farm, forecast, least) {
    panic("each shift kept to the ceilings")
  }
}
