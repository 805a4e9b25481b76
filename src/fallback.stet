// The schedule that every plan has to match for safety: it lets out all that it can by the
// outfalls.

pub module

import ./farm { Farm, Gate }
import ./schedule { Course, Schedule }
import ./simulation { Forecast }

pub fn forecast(farm: Farm) -> Forecast {
  simulation.forecast(farm, Schedule.of_course(farm, course(farm)))
}

internal fn course(farm: Farm) -> Course {
  List.filled_by(
    farm.hours / farm.shift_hours,
    shift => farm.gates.map(gate => setting(farm, gate, shift * farm.shift_hours)),
  )
}

// An outfall is fully open, unless a hold on its field touches the shift that begins at `from`.
fn setting(farm: Farm, gate: Gate, from: Int) -> Size {
  :field(at) = gate.from else return 0
  is_held = farm.fields[at].is_held_during(from, from + farm.shift_hours)
  if gate.only_drains() and not is_held { gate.capacity } else { 0 }
}
