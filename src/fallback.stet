// The schedule that every plan has to match for safety: it lets out all that it can by the
// outfalls.

pub module

import ./farm { Farm }
import ./schedule { Course, Schedule }
import ./simulation { Forecast }

pub fn forecast(farm: Farm) -> Forecast {
  simulation.forecast(farm, Schedule.of_course(farm, course(farm)))
}

// Each outfall is fully open, except in the shifts that its field's holds touch.
internal fn course(farm: Farm) -> Course {
  List.filled_by(farm.hours / farm.shift_hours, shift => {
    farm.gates.map(gate => {
      is_outfall = gate.from is :field(_) and gate.only_drains()
      if is_outfall and not farm.is_held_in_shift(gate.from, shift) { gate.capacity } else { 0 }
    })
  })
}
