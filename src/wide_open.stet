// Looks for a safe course that begins with every gate out of a field wide open. That finds those
// which need several gates at once, or need one shut again before the end, and so escape `relief`.
import ./clock { hours_per_day }
import ./fallback
import ./farm { Farm }
import ./freeboard
import ./outlook { Outlook }
import ./schedule { Course, Schedule }
import ./simulation { Water }
import ./trial { Shift, Trial }

// Of the numbers of days that keep the holds, this takes the fewest that keep the most freeboard.
pub fn course(farm: Farm) -> Course? {
  best = try safe_days(farm).min_by(days => lost_freeboard_mm(farm, open_for_days(farm, days)))
  without_needless_gates(farm, open_for_days(farm, best))
}

// The fallback, except that for the first `days` every other gate out of a field is fully open too.
// A gate stays shut in the shifts that a hold on its own field or an outlet touches.
fn open_for_days(farm: Farm, days: Int) -> Course {
  var opened = fallback.course(farm)
  for shift in 0..days * hours_per_day / farm.shift_hours {
    for at, gate in farm.gates {
      if gate.from is not :field(_) or farm.is_held_in_shift(gate.from, shift) { continue }
      if gate.outlets.any(outlet => farm.is_held_in_shift(outlet.to, shift)) { continue }
      opened[shift][at] = gate.capacity
    }
  }

  opened
}

fn safe_days(farm: Farm) -> List<Int> {
  count = farm.hours / hours_per_day
  (wide, least) = (open_for_days(farm, count), fallback.course(farm))
  var found = List<Int>(), opened = Water.at_start(farm)

  // Different starts often lead to the same water, which needn't be followed to the end again. So
  // this has the water that each day last began with, and the days of the start that led to it.
  var seen = List<(Water, Int)?>.filled(count, none)
  for days in 1..=count {
    opened = after_day(farm, wide, days - 1, opened) else break
    var water = opened, is_safe = true
    for day in days..count {
      if seen[day] is some((before, fewer)) and before == water {
        is_safe = found.has(fewer)
        break
      }

      seen[day] = (water, days)
      water = after_day(farm, least, day, water) else {
        is_safe = false
        break
      }
    }

    if is_safe { found.push(days) }
  }

  found
}

// Returns none if a hold is broken that day.
fn after_day(farm: Farm, followed: Course, day: Int, opening: Water) -> Water? {
  var water = copy opening
  for from in day * hours_per_day..(day + 1) * hours_per_day by farm.shift_hours {
    shift = Shift { from, until: from + farm.shift_hours, opening: water }
    trial = Trial.new(farm, shift, followed[from / farm.shift_hours]) catch _ { return none }
    water = trial.water()
  }

  water
}

fn lost_freeboard_mm(farm: Farm, followed: Course) -> Int {
  freeboard.peaks(farm, simulation.forecast(farm, Schedule.of_course(farm, followed))).sum(peak => {
    field = farm.fields[peak.field]
    field.brim_mm - field.safe_mm - peak.room_mm
  })
}

// A gate that's open for nothing can use up the freeboard of a field below it. So this shuts each
// that no held field is the worse without.
fn without_needless_gates(farm: Farm, take wide: Course) -> Course {
  var known = Outlook.matching(farm, wide)
  for at, gate in farm.gates {
    if gate.only_drains() or gate.from is :source(_) { continue }
    var narrower = known.course
    for edit settings in narrower { settings[at] = 0 }
    if known.allows(narrower, 0, Water.at_start(farm)) { known = Outlook.matching(farm, narrower) }
  }

  known.course
}
