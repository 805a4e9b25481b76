// Rounds planned flows to the gates' notches, one shift after another. What a gate is set short in
// one shift, or over, is made up in the next.
import ./farm { Farm }
import ./schedule { Course, Schedule }

pub fn nearest(farm: Farm, planned: Schedule) -> Course {
  var course: Course = [], owed = List.filled(farm.gates.size, 0)
  for from in 0..farm.hours by farm.shift_hours {
    var settings = List<Size>()
    for at, gate in farm.gates {
      owed[at] += planned.settings[from][at]
      settings.push(gate.setting_at(gate.position_nearest(owed[at])))
      owed[at] -= settings[at]
    }

    course.push(settings)
  }

  course
}
