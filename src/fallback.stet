// The schedule that every plan has to match for safety: it lets out all that it can by the
// outfalls.

pub module

import ./clock { hours_per_day }
import ./farm { Farm, Gate, Place }
import ./schedule { Course, Schedule }
import ./simulation { Forecast }

pub fn forecast(farm: Farm) -> Forecast {
  simulation.forecast(farm, Schedule.of_course(farm, course(farm)))
}

// The outfalls are fully open, and for the first `days` so is every other gate out of a field.
internal fn course(farm: Farm, days: Int = 0) -> Course {
  List.filled_by(farm.hours / farm.shift_hours, shift => {
    from = shift * farm.shift_hours
    farm.gates.map(gate => {
      is_wanted = gate.only_drains() or from < days * hours_per_day
      if is_wanted and may_open(farm, gate, from) { gate.capacity } else { 0 }
    })
  })
}

// Whether a gate draws from a field, and no hold on that or an outlet touches the shift that begins
// at `from`.
fn may_open(farm: Farm, gate: Gate, from: Int) -> Bool {
  gate.from is :field(_)
    and not is_touched(farm, gate.from, from)
    and not gate.outlets.any(outlet => is_touched(farm, outlet.to, from))
}

fn is_touched(farm: Farm, place: Place, from: Int) -> Bool {
  place is :field(at) and farm.fields[at].is_held_during(from, from + farm.shift_hours)
}
