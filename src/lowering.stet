// Works out how little has to be let out in one shift to keep room for rain. Whatever a later shift
// could still let out in time is left for then.
import ./farm { Farm }
import ./outlook { Outlook }
import ./trial { Shift, Trial }

pub fn least(outlook: Outlook, shift: Shift) -> Trial {
  farm = outlook.farm
  if accepted(outlook, shift, List<Size>.filled(farm.gates.size, 0)) is some(all_shut) {
    return all_shut
  }

  var trial = accepted(outlook, shift, outlook.course[shift.from / farm.shift_hours])
    else panic("each shift leaves the course safe for the next")

  // Every field gets back what it needs before any gets back its surplus.
  for at, gate in farm.gates {
    :field(field) = gate.from else continue
    most = max(farm.fields[field].target(), trial.volumes[field])
    turn_down(edit trial, at, (before, rate) => {
      var reduced = copy before.settings
      reduced[at] -= rate
      other = try accepted(outlook, shift, reduced, before.volumes)
      if other.volumes[field] <= most { other } else { none }
    })
  }

  for at in 0..farm.gates.size {
    turn_down(
      edit trial,
      at,
      (before, rate) => accepted(
        outlook,
        shift,
        held_back(farm, before.settings, at, rate),
        before.volumes,
      ),
    )
  }

  trial
}

fn accepted(
  outlook: Outlook,
  shift: Shift,
  take settings: List<Size>,
  before: [Size] = [],
) -> Trial? {
  outlook.attempt(shift, settings, before) catch _ { none }
}

// Finds the greatest rate that `without` can take off a gate's setting, and keeps that trial.
fn turn_down(edit trial: Trial, gate: Size, without: fn(Trial, Int) -> Trial?) {
  setting = trial.settings[gate]
  if setting == 0 { return }
  if without(trial, setting) is some(shut) {
    trial = shut
  } else if without(trial, 1) is not none {
    rate = setting.partition_point(taken => without(trial, taken + 1) is not none)
    trial = without(trial, rate) else panic("that rate was just tried")
  }
}

// Turns a gate down, along with the gates that were passing its water on.
fn held_back(farm: Farm, settings: [Size], first: Size, rate: Int) -> List<Size> {
  var reduced = copy settings, cuts: List<(Size, Int)> = [(first, rate)]
  reduced[first] -= rate
  while cuts.pop() is some((at, cut)) {
    for outlet in farm.gates[at].outlets {
      var missing = cut * outlet.share / farm.gates[at].total_shares()
      for next, gate in farm.gates {
        less = min(missing, reduced[next])
        if less == 0 or gate.from != outlet.to { continue }
        reduced[next] -= less
        missing -= less
        cuts.push((next, less))
      }
    }
  }

  reduced
}
