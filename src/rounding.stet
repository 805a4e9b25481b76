// Rounds planned flows to the gates' notches, one shift after another. What a gate is set short in
// one shift, or over, is made up in the next. A gate only leaves its nearest setting if a held
// field would otherwise leak or pass its ceiling.
import ./harm { Trouble }
import ./outlook { Outlook }
import ./schedule { Course, Schedule }
import ./simulation { Water }

// Setting one gate back can clear the way for another, but later passes gain less and less.
const most_passes = 8

// Returns none if it finds no settings that keep the holds and the outlook's ceilings. It always
// finds some if the outlook's own course keeps them, and is on the notches.
pub fn on_notches(outlook: Outlook, planned: Schedule) -> Course? {
  claim if result is some(course) {
    every settings in course { outlook.farm.can_be_set_to(settings) }
  }

  farm = outlook.farm
  start = Step { water: Water.at_start(farm), owed: List.filled(farm.gates.size, 0) }
  var rounding = Rounding { outlook, planned, start }
  for _ in 0..farm.hours / farm.shift_hours {
    rounding.add_nearest()
    rounding.round_other_way()
    if not rounding.is_safe() { rounding.fall_back() }
    if not rounding.is_safe() { return none }
  }

  rounding.steps.map(step => farm.settings_at(step.positions))
}

// The gates' positions in one shift, and how things stand once it's over. `owed` has each gate's
// planned flows so far, less its settings. `trouble` includes that of the shifts before.
type Step {
  positions: List<Size> = [],
  water: Water,
  owed: List<Int>,
  trouble: Trouble = Trouble {},
}

// Another position for one gate in one shift.
type Turn { shift: Size, gate: Size, position: Size }

// There's a step for each shift that has been rounded.
type Rounding { outlook: read Outlook, planned: read Schedule, start: Step, steps: List<Step> = [] }

fn Rounding.before(self, shift: Int) -> read Step {
  if shift == 0 { @start } else { @steps[shift - 1] }
}

fn Rounding.is_safe(self) -> Bool { trouble_of(@steps).is_nil() }
fn trouble_of(steps: [Step]) -> Trouble { steps[steps.size - 1].trouble }

fn Rounding.planned_flow(self, shift: Int, gate: Size) -> Size {
  @planned.settings[shift * @outlook.farm.shift_hours][gate]
}

fn Rounding.add_nearest(edit self) {
  shift = @steps.size
  var positions = List<Size>()
  for at, gate in @outlook.farm.gates {
    // Only a gate that gave way can be owed enough to open it when it was planned shut.
    flow = @planned_flow(shift, at)
    owed = if gate.has_notches() and flow > 0 { @before(shift).owed[at] } else { 0 }
    positions.push(gate.position_nearest(flow + owed))
  }

  @steps.push(@followed(@before(shift), shift, positions))
}

// The planned flows were safe, so any trouble comes of rounding. This takes each gate's latest
// rounding up, and its latest rounding down, and turns them the other way for as long as that
// helps.
fn Rounding.round_other_way(edit self) {
  while not @is_safe() {
    trouble = trouble_of(@steps)
    var tried = Set<(Size, Bool)>()
    for shift in reverse 0..@steps.size {
      for at, gate in @outlook.farm.gates {
        flow = @planned_flow(shift, at)
        excess = gate.setting_at(@steps[shift].positions[at]) - flow
        if excess == 0 or not gate.has_notches() or tried.has((at, excess > 0)) { continue }
        tried.add((at, excess > 0))
        position = if excess > 0 { flow / gate.notch } else { flow.ceil_div(gate.notch) }
        @turn_if_it_helps(Turn { shift, gate: at, position })
        if @is_safe() { return }
      }
    }

    if trouble_of(@steps) == trouble { return }
  }
}

// Turns a gate by the fewest notches that help as much as the whole turn would.
fn Rounding.turn_if_it_helps(edit self, furthest: Turn) {
  least = trouble_of(@turned(furthest))
  if least >= trouble_of(@steps) { return }
  notches = @notches_to(furthest)
    .abs()
    .partition_point(fewer => trouble_of(@turned(@part_of(furthest, fewer))) > least)
  @adopt(@turned(@part_of(furthest, notches)))
}

// No one gate will do. So this follows the outlook's course for enough of the latest shifts to be
// safe, and then sets back what it can.
fn Rounding.fall_back(edit self) {
  gates = @outlook.farm.gates
  var count = 0
  while count < @steps.size {
    count = min(2 * count + 1, @steps.size)
    first = @steps.size - count
    positions = @outlook.course[first..@steps.size].map(
      settings => List.filled_by(gates.size, at => gates[at].position_nearest(settings[at]))
    )
    steps = @replayed(first, positions)
    if not trouble_of(steps).is_nil() { continue }

    var turns = List<Turn>()
    for shift in first..@steps.size {
      for gate, position in @steps[shift].positions { turns.push(Turn { shift, gate, position }) }
    }

    @adopt(steps)
    @turn_where_safe(first, turns)
    return
  }
}

// None of the turns is before the shift `first`.
fn Rounding.turn_where_safe(edit self, first: Size, take turns: List<Turn>) {
  // Gates close before others open, so that water is withheld rather than let in and drained.
  turns.sort_by(turn => @notches_to(turn) > 0)
  for _ in 0..most_passes {
    before = copy @steps[first..]
    for turn in turns { @turn_if_safe(turn) }
    if @steps[first..] != before { continue }

    for turn in turns {
      notches = @notches_to(turn)
        .abs()
        .partition_point(passed => trouble_of(@turned(@part_of(turn, passed + 1))).is_nil())
      @turn_if_safe(@part_of(turn, notches))
    }

    if @steps[first..] == before { return }
  }
}

fn Rounding.turn_if_safe(edit self, turn: Turn) {
  if @notches_to(turn) == 0 { return }
  steps = @turned(turn)
  if trouble_of(steps).is_nil() { @adopt(steps) }
}

// It's negative for a turn that closes the gate.
fn Rounding.notches_to(self, turn: Turn) -> Int {
  turn.position - @steps[turn.shift].positions[turn.gate]
}

// The same turn, but by at most this many notches.
fn Rounding.part_of(self, turn: Turn, notches: Int) -> Turn {
  now = @steps[turn.shift].positions[turn.gate]
  Turn { ..turn, position: Int(turn.position).clamp(now - notches, now + notches) }
}

// Replaces as many of the latest steps.
fn Rounding.adopt(edit self, take steps: List<Step>) {
  @steps.truncate(@steps.size - steps.size)
  @steps.append(steps)
}

// The steps that would come of a turn, from its shift on.
fn Rounding.turned(self, turn: Turn) -> List<Step> {
  var positions = @steps[turn.shift..].map(step => step.positions)
  positions[0][turn.gate] = turn.position
  @replayed(turn.shift, positions)
}

fn Rounding.replayed(self, first: Size, positions: [List<Size>]) -> List<Step> {
  var steps = List<Step>()
  for passed, each in positions {
    steps.push(@followed(steps.last() else @before(first), first + passed, each))
  }

  steps
}

fn Rounding.followed(self, before: Step, shift: Int, take positions: List<Size>) -> Step {
  farm = @outlook.farm
  settings = farm.settings_at(positions)
  var step = Step { ..before, positions }
  for gate, setting in settings { step.owed[gate] += @planned_flow(shift, gate) - setting }

  for at in shift * farm.shift_hours..(shift + 1) * farm.shift_hours {
    harms = harm.play_hour(farm, @outlook.ceilings, at, edit step.water, settings)
    for found in harms { step.trouble.add(found) }
  }

  step
}
