// Chooses the gate settings for one shift. It starts with every gate shut but those that make room
// for rain, and decides who gets each small portion of water, which fields are primed, and what's
// drained. supply.stet finds the way for each portion.
import ./farm { Farm }
import ./lowering
import ./outlook { Outlook }
import ./reserves { Aim }
import ./routes { Network, Request }
import ./shortfalls { Blocker }
import ./supply { Supply, most_parts }
import ./trial { Shift, Trial }

pub type Allocation {
  farm: read Farm,
  network: read Network,
  outlook: read Outlook,
  shift: Shift,
  pub readonly trial: Trial,
  relief: List<Size> = [],    // the gates that were opened to make room for rain
  primed: Set<Size> = Set(),  // the fields that were raised to pass water to another
}

pub fn Allocation.new(outlook: Outlook, network: Network, take shift: Shift) -> Allocation {
  trial = lowering.least(outlook, shift)
  relief = List.filled_by(trial.settings.size, at => Size(at)).filter(at => trial.settings[at] > 0)
  Allocation { farm: outlook.farm, network, outlook, shift, trial, relief }
}

// Serves every field's target before anyone's reserve. Returns what kept each field from its
// target.
pub fn Allocation.share_out(
  edit self,
  targets: [Int],
  with_reserves: [Aim],
  may_drain: Bool,
) -> List<List<Blocker>> {
  (least, full) = (with_reserves.map(aim => aim.least), with_reserves.map(aim => aim.full))
  var blockers = @fill(targets)
  loop {
    (settings, volumes) = (copy @trial.settings, copy @trial.volumes)
    if least != targets { _ = @fill(least) }
    if full != least { _ = @fill(full) }
    if may_drain { @drain_surplus(full) }
    if @trial.settings == settings { return blockers }

    // That may have cleared a way to a target, as when draining makes room below a shared gate.
    // Even if it changed no depth, the blockers have to be true of the new settings.
    is_settled = @trial.volumes == volumes
    missing = @missing(targets)
    blockers = @fill(targets)
    if is_settled or @missing(targets) == missing { return blockers }
  }
}

// The settings so far, as a start from which to bring fields toward their `aims`.
pub fn Allocation.supply(self, aims: [Int]) -> Supply {
  Supply {
    farm: @farm,
    network: @network,
    outlook: @outlook,
    shift: @shift,
    trial: @trial,
    aims,
    relief: @relief,
  }
}

fn Allocation.missing(self, aims: [Int]) -> List<Int> {
  List.filled_by(aims.size, at => max(aims[at] - @trial.volumes[at], 0))
}

// Lets out the surplus that nobody took.
fn Allocation.drain_surplus(edit self, aims: [Int]) {
  for at in 0..@farm.gates.size {
    gate = @farm.gates[at]
    :field(field) = gate.from else continue
    if not gate.only_drains() { continue }
    if @primed.has(field) { continue }  // Draining it would undo that.
    kept = max(aims[field], @farm.fields[field].litres_at(gate.sill_mm))
    surplus = @trial.volumes[field] + @trial.spilled[field] - kept
    var rate = min(surplus / @shift.hours(), gate.capacity - @trial.settings[at])
    while rate > 0 and not @open_further(at, rate, aims) { rate /= 2 }
  }
}

// Returns false, and changes nothing, if that would break a hold or deprive a field.
fn Allocation.open_further(edit self, gate: Size, rate: Int, aims: [Int]) -> Bool {
  var settings = @trial.settings
  settings[gate] += rate
  trial = @outlook.attempt(@shift, settings, @trial.volumes) catch _ { return false }
  if trial.deprives(@trial, aims) is not none { return false }
  @trial = trial
  true
}

// Brings each field toward its aim, in litres, always serving the one with the smallest fraction of
// it. Returns what blocked each field, which is nothing if it got there.
fn Allocation.fill(edit self, aims: [Int]) -> List<List<Blocker>> {
  // Water for one field can open a way to another that was blocked, so go round until nothing
  // changes. The blockers are then true of the final settings.
  loop {
    before = copy @trial.volumes
    var round = @serve_until_blocked(aims, :this_shift)

    // Nobody else can use what's left, so it may go to priming that will take several shifts.
    if round.took_back and @trial.volumes == before {
      round = @serve_until_blocked(aims, :any_time)
    }

    if @trial.volumes == before { return round.blockers }
  }
}

// How soon priming has to bring water to the field that it's for.
type Payoff =
  | this_shift  // others may need that water, so priming that doesn't pay off is taken back
  | any_time

type Round { blockers: List<List<Blocker>>, took_back: Bool }

fn Allocation.serve_until_blocked(edit self, aims: [Int], payoff: Payoff) -> Round {
  var blockers = List.filled(aims.size, List<Blocker>())
  var requests = List.filled_by(aims.size, field => Request { field, parts_per_mm: 1 })
  while @neediest(aims, blockers) is some(field) {
    blockers[field] = @take_turn(edit requests[field], aims, payoff)
  }

  Round { blockers, took_back: requests.any(request => not request.may_prime) }
}

// Serves a field until it gains some water, which may mean priming others first. Returns what
// blocked it, or nothing if it gained.
fn Allocation.take_turn(
  edit self,
  edit request: Request,
  aims: [Int],
  payoff: Payoff,
) -> List<Blocker> {
  volume = @trial.volumes[request.field]
  var blockers = List<Blocker>(), before_priming: (Allocation, Request)? = none
  var streak = 0
  while @trial.volumes[request.field] <= volume and blockers.is_empty() {
    // Priming can take thousands of portions, so the longer it goes on, the more are tried at once.
    stride = 1 + streak / 8
    match take @supply(aims).portion(Request { ..copy request, stride }) {
      :supplied(field, trial) => {
        if field != request.field {
          if before_priming is none { before_priming = (self, request) }
          @primed.add(field)
        }

        @trial = trial
        streak += 1
      }
      :blocked(obstacles) => if stride > 1 {
        streak = 0
      } else if request.parts_per_mm < most_parts(@farm, @shift) {
        request.parts_per_mm *= 4
      } else {
        blockers = obstacles
      }
    }
  }

  (earlier, asked) = take before_priming else return blockers
  if payoff is :any_time or (blockers.is_empty() and request == asked) { return blockers }

  // The field gained nothing, or only a smaller portion, which might have reached it anyway. The
  // priming is taken back unless it made the difference.
  var unprimed = earlier, direct = Request { ..asked, may_prime: false }
  obstacles = unprimed.take_turn(edit direct, aims, payoff)
  if blockers.is_empty() and not obstacles.is_empty() { return blockers }
  self = unprimed
  request = direct
  obstacles
}

fn Allocation.neediest(self, aims: [Int], blockers: [List<Blocker>]) -> Size? {
  volumes = @trial.volumes
  var neediest: Size? = none
  for at, aim in aims {
    if volumes[at] >= aim or not blockers[at].is_empty() { continue }
    if neediest is some(other) and i128(volumes[other]) * aim <= i128(volumes[at]) * aims[other] {
      continue
    }

    neediest = at
  }

  neediest
}
