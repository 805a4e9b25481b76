// Rounds planned flows to the gates' notches, one shift after another. What a gate is set short in
// one shift, or over, is made up in the next. A gate only leaves its nearest setting if a held
// field would otherwise leak or pass its ceiling.
import ./outlook { Outlook }
import ./schedule { Course, Schedule }
import ./simulation

// Returns none if it finds no settings that keep the holds and the outlook's ceilings.
pub fn on_notches(outlook: Outlook, planned: Schedule) -> Course? {
  farm = outlook.farm
  start = Step { volumes: farm.start_volumes(), owed: List.filled(farm.gates.size, 0) }
  var rounding = Rounding { outlook, planned, start }
  for _ in 0..farm.hours / farm.shift_hours {
    rounding.add_nearest()
    rounding.round_other_way()
    if not rounding.is_safe() { return none }
  }

  rounding.steps.map(step => farm.settings_at(step.positions))
}

// The breaches by gates, and then the litres spilled or above a ceiling, hour by hour.
type Trouble = (Int, i128)

// The gates' positions in one shift, and how things stand once it's over. `owed` has each gate's
// planned flows so far, less its settings. `trouble` includes that of the shifts before.
type Step {
  positions: List<Size> = [],
  volumes: List<Size>,
  owed: List<Int>,
  trouble: Trouble = (0, 0),
}

// There's a step for each shift that has been rounded.
type Rounding { outlook: read Outlook, planned: read Schedule, start: Step, steps: List<Step> = [] }

fn Rounding.before(self, shift: Int) -> read Step {
  if shift == 0 { @start } else { @steps[shift - 1] }
}

fn Rounding.is_safe(self) -> Bool { trouble_of(@steps) == (0, 0) }
fn trouble_of(steps: [Step]) -> Trouble { steps[steps.size - 1].trouble }

fn Rounding.planned_flow(self, shift: Int, gate: Size) -> Size {
  @planned.settings[shift * @outlook.farm.shift_hours][gate]
}

fn Rounding.add_nearest(edit self) {
  shift = @steps.size
  var positions = List<Size>()
  for at, gate in @outlook.farm.gates {
    // Only a gate that gave way can be owed enough to open it when it was planned shut.
    flow = @planned_flow(shift, at)
    owed = if gate.has_notches() and flow > 0 { @before(shift).owed[at] } else { 0 }
    positions.push(gate.position_nearest(flow + owed))
  }

  @steps.push(@followed(@before(shift), shift, positions))
}

// The planned flows were safe, so any trouble comes of rounding. This takes each gate's latest
// rounding up, and its latest rounding down, and turns them the other way for as long as that
// helps.
fn Rounding.round_other_way(edit self) {
  while not @is_safe() {
    trouble = trouble_of(@steps)
    var tried = Set<(Size, Bool)>()
    for shift in reverse 0..@steps.size {
      for at, gate in @outlook.farm.gates {
        excess = gate.setting_at(@steps[shift].positions[at]) - @planned_flow(shift, at)
        if excess == 0 or not gate.has_notches() or tried.has((at, excess > 0)) { continue }
        tried.add((at, excess > 0))
        flow = @planned_flow(shift, at)
        @turn_while_it_helps(
          shift,
          at,
          if excess > 0 { flow / gate.notch } else { flow.ceil_div(gate.notch) },
        )
        if @is_safe() { return }
      }
    }

    if trouble_of(@steps) == trouble { return }
  }
}

// A gate that isn't carrying all of its setting may need several notches to make any difference.
fn Rounding.turn_while_it_helps(edit self, shift: Size, gate: Size, furthest: Size) {
  var notches = 1
  while not @is_safe() {
    now = @steps[shift].positions[gate]
    position = Int(furthest).clamp(now - notches, now + notches)
    steps = @turned(shift, gate, position)
    if trouble_of(steps) < trouble_of(@steps) {
      @adopt(steps)
      notches = 1
    } else {
      notches *= 2
    }

    if position == furthest { return }
  }
}

// Replaces as many of the latest steps.
fn Rounding.adopt(edit self, take steps: List<Step>) {
  @steps.truncate(@steps.size - steps.size)
  @steps.append(steps)
}

// The steps from a shift on, if one gate had another position in that shift.
fn Rounding.turned(self, shift: Size, gate: Size, position: Size) -> List<Step> {
  var positions = @steps[shift..].map(step => step.positions)
  positions[0][gate] = position
  @replayed(shift, positions)
}

fn Rounding.replayed(self, first: Size, positions: [List<Size>]) -> List<Step> {
  var steps = List<Step>()
  for passed, each in positions {
    steps.push(@followed(steps.last() else @before(first), first + passed, each))
  }

  steps
}

fn Rounding.followed(self, before: Step, shift: Int, take positions: List<Size>) -> Step {
  farm = @outlook.farm
  settings = farm.settings_at(positions)
  var step = Step { ..before, positions }
  for gate, setting in settings { step.owed[gate] += @planned_flow(shift, gate) - setting }

  for at in shift * farm.shift_hours..(shift + 1) * farm.shift_hours {
    hour = simulation.next_hour(farm, at, step.volumes, settings)
    step.volumes = hour.ledger.volumes
    step.trouble.0 += hour.breaches.count(breach => breach.cause is not :overflow)
    for move in hour.ledger.moves {
      if move.way is :spillway and move.from is :field(field) and farm.fields[field].is_held(at) {
        step.trouble.1 += move.litres
      }
    }

    for ceiling in @outlook.ceilings.after(at) {
      step.trouble.1 += max(step.volumes[ceiling.field] - ceiling.litres, 0)
    }
  }

  step
}
