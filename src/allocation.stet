// Chooses the gate settings for one shift. It starts with every gate shut but those that make room
// for rain, and hands out water a small portion at a time. A portion is kept only if the simulator
// shows that it breaks no hold, leaves that room, reaches its field, and takes nothing that another
// field needs.
import ./farm { Farm, Place }
import ./holds { Breach }
import ./lowering
import ./outlook { Outlook, Refusal }
import ./reserves { Aim }
import ./routes { Leg, Network, Request, Route, Search }
import ./shortcut
import ./shortfalls { Blocker }
import ./simulation
import ./trial { Shift, Trial }

pub type Allocation {
  farm: read Farm,
  network: read Network,
  outlook: read Outlook,
  shift: Shift,
  pub readonly trial: Trial,
  relief: List<Size> = [],    // the gates that were opened to make room for rain
  primed: Set<Size> = Set(),  // the fields that were raised to pass water to another
}

pub fn Allocation.new(outlook: Outlook, network: Network, take shift: Shift) -> Allocation {
  trial = lowering.least(outlook, shift)
  relief = List.filled_by(trial.settings.size, at => Size(at)).filter(at => trial.settings[at] > 0)
  Allocation { farm: outlook.farm, network, outlook, shift, trial, relief }
}

// Serves every field's target before anyone's reserve. Returns what kept each field from its
// target.
pub fn Allocation.share_out(
  edit self,
  targets: [Int],
  with_reserves: [Aim],
  may_drain: Bool,
) -> List<List<Blocker>> {
  (least, full) = (with_reserves.map(aim => aim.least), with_reserves.map(aim => aim.full))
  var blockers = @fill(targets)
  loop {
    (settings, volumes) = (copy @trial.settings, copy @trial.volumes)
    if least != targets { _ = @fill(least) }
    if full != least { _ = @fill(full) }
    if may_drain { @drain_surplus(full) }
    if @trial.settings == settings { return blockers }

    // That may have cleared a way to a target, as when draining makes room below a shared gate.
    // Even if it changed no depth, the blockers have to be true of the new settings.
    is_settled = @trial.volumes == volumes
    missing = @missing(targets)
    blockers = @fill(targets)
    if is_settled or @missing(targets) == missing { return blockers }
  }
}

// A search ends at a source that's used up, before any gate is tried. But the others may only have
// had that water because this field couldn't take it. So this adds what would block each such field
// on the same farm with ample inflow.
pub fn Allocation.add_hidden_blockers(
  self,
  ample: Outlook,
  targets: [Int],
  edit blockers: List<List<Blocker>>,
) {
  // A gate that ran short could now carry enough to break a hold, and then there's nothing to try.
  trial = ample.attempt(@shift, @trial.settings) catch _ { return }
  supposed = Allocation {
    farm: ample.farm,
    network: @network,
    outlook: ample,
    shift: @shift,
    trial,
  }

  for field, edit known in blockers {
    if not known.any(blocker => blocker is :source_used_up(_)) { continue }
    if trial.volumes[field] >= targets[field] { continue }
    request = Request { field, parts_per_mm: @most_parts() }
    :blocked(hidden) = supposed.supply(request, targets) else continue
    for blocker in hidden {
      if blocker is not :unconnected { known.push_unique(blocker) }
    }
  }
}

// A field that's lowered for rain is short for that reason, even if no water could reach it anyway.
// So this names the held field in the shift that lowers it, and then while the room is still
// needed. `earlier` has the blockers of the shift before.
pub fn Allocation.add_room_blockers(
  self,
  targets: [Int],
  earlier: [List<Blocker>],
  edit blockers: List<List<Blocker>>,
) {
  if @shift.from >= @outlook.ceilings.until() { return }
  for field, edit known in blockers {
    if @trial.volumes[field] >= targets[field] or names_room(known) { continue }
    var held = @lowered_for(field)
    if held is none and earlier.get(field) is some(before) and names_room(before) {
      // The figures will do, since this only chooses the words for a shortfall.
      var refilled = copy @trial.volumes
      refilled[field] = targets[field]
      held = @outlook.ceilings.too_deep(@shift.until - 1, refilled)
        else @outlook.lacks_room(@shift.until, simulation.Water.figures_only(refilled))
    }

    if held is some(at) { known.push(:room_kept(at)) }
  }
}

pub fn names_room(blockers: [Blocker]) -> Bool { blockers.any(blocker => blocker is :room_kept(_)) }

// Finds a held field that needs this field's gates to be open.
fn Allocation.lowered_for(self, field: Size) -> Size? {
  var settings = @trial.settings
  for at in @relief {
    if @farm.gates[at].from == :field(field) { settings[at] = 0 }
  }

  if settings == @trial.settings { return none }
  _ = @outlook.attempt(@shift, settings, @trial.volumes) catch refusal { return refusal.field() }
  none
}

fn Allocation.missing(self, aims: [Int]) -> List<Int> {
  List.filled_by(aims.size, at => max(aims[at] - @trial.volumes[at], 0))
}

// Lets out the surplus that nobody took.
fn Allocation.drain_surplus(edit self, aims: [Int]) {
  for at in 0..@farm.gates.size {
    gate = @farm.gates[at]
    :field(field) = gate.from else continue
    if not gate.only_drains() { continue }
    if @primed.has(field) { continue }  // Draining it would undo that.
    kept = max(aims[field], @farm.fields[field].litres_at(gate.sill_mm))
    surplus = @trial.volumes[field] + @trial.spilled[field] - kept
    var rate = min(surplus / @shift.hours(), gate.capacity - @trial.settings[at])
    while rate > 0 and not @open_further(at, rate, aims) { rate /= 2 }
  }
}

// Returns false, and changes nothing, if that would break a hold or deprive a field.
fn Allocation.open_further(edit self, gate: Size, rate: Int, aims: [Int]) -> Bool {
  var settings = @trial.settings
  settings[gate] += rate
  trial = @outlook.attempt(@shift, settings, @trial.volumes) catch _ { return false }
  if @deprived_by(trial, aims) is not none { return false }
  @trial = trial
  true
}

// Brings each field toward its aim, in litres, always serving the one with the smallest fraction of
// it. Returns what blocked each field, which is nothing if it got there.
fn Allocation.fill(edit self, aims: [Int]) -> List<List<Blocker>> {
  // Water for one field can open a way to another that was blocked, so go round until nothing
  // changes. The blockers are then true of the final settings.
  loop {
    before = copy @trial.volumes
    var round = @serve_until_blocked(aims, :needed)

    // Nobody else can use what's left, so it may go to priming that will take several shifts.
    if round.took_back and @trial.volumes == before { round = @serve_until_blocked(aims, :spare) }
    if @trial.volumes == before { return round.blockers }
  }
}

// Water that others may need is only spent on priming if that pays off within the shift.
type Water = needed | spare

type Round { blockers: List<List<Blocker>>, took_back: Bool }

fn Allocation.serve_until_blocked(edit self, aims: [Int], water: Water) -> Round {
  var blockers = List.filled(aims.size, List<Blocker>())
  var requests = List.filled_by(aims.size, field => Request { field, parts_per_mm: 1 })
  while @neediest(aims, blockers) is some(field) {
    blockers[field] = @take_turn(edit requests[field], aims, water)
  }

  Round { blockers, took_back: requests.any(request => not request.may_prime) }
}

// Serves a field until it gains some water, which may mean priming others first. Returns what
// blocked it, or nothing if it gained.
fn Allocation.take_turn(
  edit self,
  edit request: Request,
  aims: [Int],
  water: Water,
) -> List<Blocker> {
  volume = @trial.volumes[request.field]
  var blockers = List<Blocker>(), before_priming: (Allocation, Request)? = none
  var streak = 0
  while @trial.volumes[request.field] <= volume and blockers.is_empty() {
    // Priming can take thousands of portions, so the longer it goes on, the more are tried at once.
    stride = 1 + streak / 8
    match take @supply(Request { ..copy request, stride }, aims) {
      :supplied(field, trial) => {
        if field != request.field {
          if before_priming is none { before_priming = (self, request) }
          @primed.add(field)
        }

        @trial = trial
        streak += 1
      }
      :blocked(obstacles) => if stride > 1 {
        streak = 0
      } else if request.parts_per_mm < @most_parts() {
        request.parts_per_mm *= 4
      } else {
        blockers = obstacles
      }
    }
  }

  (earlier, asked) = take before_priming else return blockers
  if water is :spare or (blockers.is_empty() and request == asked) { return blockers }

  // The field gained nothing, or only a smaller portion, which might have reached it anyway. The
  // priming is taken back unless it made the difference.
  var unprimed = earlier, direct = Request { ..asked, may_prime: false }
  obstacles = unprimed.take_turn(edit direct, aims, water)
  if blockers.is_empty() and not obstacles.is_empty() { return blockers }
  self = unprimed
  request = direct
  obstacles
}

// A portion starts as a millimetre of depth. When it won't fit, it's divided into more parts, until
// one is just a litre an hour on any field that might have to be primed.
fn Allocation.most_parts(self) -> Int {
  widest = @farm.fields.map(field => field.area_m2).max() else panic("a field is being served")
  widest.ceil_div(@shift.hours())
}

fn Allocation.neediest(self, aims: [Int], blockers: [List<Blocker>]) -> Size? {
  volumes = @trial.volumes
  var neediest: Size? = none
  for at, aim in aims {
    if volumes[at] >= aim or not blockers[at].is_empty() { continue }
    if neediest is some(other) and i128(volumes[other]) * aim <= i128(volumes[at]) * aims[other] {
      continue
    }

    neediest = at
  }

  neediest
}

// The portion goes to the field that asked, or primes one on the way to it.
type Outcome = supplied(field: Size, Trial) | blocked(List<Blocker>)

// Tries one route after another, until one works or none is left.
fn Allocation.supply(self, take request: Request, aims: [Int]) -> Outcome {
  var blockers = List<Blocker>()
  loop {
    search = Search {
      farm: @farm,
      network: @network,
      shift: @shift,
      trial: @trial,
      aims,
      relief: @relief,
    }

    route = search.find(request, edit blockers) else break
    trial = @try_route(route, request.field, aims) catch rejection {
      is_worth_reporting = avoid(edit request, route, rejection)
      if is_worth_reporting and not route.diverts() { blockers.push_unique(rejection.blocker) }
      continue
    }

    return :supplied(route.field, trial)
  }

  if blockers.is_empty() { blockers.push(:unconnected) }
  :blocked(blockers)
}

type Rejection { leg: Leg, blocker: Blocker }

// Changes a request so that the next search finds another route. Returns whether the blocker is
// worth reporting.
fn avoid(edit request: Request, route: Route, rejection: Rejection) -> Bool {
  if route.donors.last() is some(donor)
      and (rejection.blocker is not :would_leak(_, _) | :room_kept(_)
        or not route.eased.is_empty()) {
    // The surplus may lie too low, or be feeding someone, so try fresh water from above.
    request.barred_donors.push(donor)
    return rejection.blocker is :needed_by(_)
  }

  if rejection.blocker is :too_low(gate) and not request.stalled.has(gate) {
    request.stalled.push(gate)
  } else {
    request.barred.push((rejection.leg.gate, rejection.leg.to))
  }

  true
}

fn Allocation.try_route(self, route: Route, short: Size, aims: [Int]) -> Trial {
  var settings = @trial.settings
  for leg in route.legs {
    settings[leg.gate] = min(settings[leg.gate] + leg.change, @farm.gates[leg.gate].capacity)
  }

  for (gate, rate) in route.eased { settings[gate] -= min(rate, settings[gate]) }

  // Most routes fail by the figures alone. For one that doesn't, the check is to try it in full.
  shortcut.figures_first(
    @shift,
    search: shift => @try_settings(shift, settings, route, short, aims),
    confirm: _ => none,
  )
}

fn Allocation.try_settings(
  self,
  shift: Shift,
  settings: [Size],
  route: Route,
  short: Size,
  aims: [Int],
) -> Trial {
  trial = @outlook.attempt(shift, copy settings, @trial.volumes) catch refusal {
    if refusal is :no_room(_) and @passed_through(settings, route.field, aims) is some(other) {
      return other
    }

    fail refused(@farm, route, refusal)
  }

  deprived = @deprived_by(trial, aims)
  if deprived is none and @is_progress(route, trial) { return trial }
  fail @rejection(route, short, trial, deprived)
}

// A shared gate can still feed the field that's `served`, if the others let their part out again.
fn Allocation.passed_through(self, settings: [Size], served: Size, aims: [Int]) -> Trial? {
  unaided = Trial.new(@farm, @shift, settings) catch _ { return none }
  var wider = copy settings
  for field, litres in unaided.volumes {
    var rate = (litres + unaided.spilled[field] - @trial.volumes[field] - @trial.spilled[field])
      / @shift.hours()
    if rate <= 0 or field == served or not @farm.spills_to_hold(:field(field), @shift.from) {
      continue
    }

    if @farm.fields[field].is_held_during(@shift.from, @shift.until) { continue }
    for at, gate in @farm.gates {
      if gate.from != :field(field) or not (gate.only_drains() or @relief.has(at)) { continue }
      more = min(rate, gate.capacity - wider[at])
      wider[at] += more
      rate -= more
    }
  }

  if wider == settings { return none }
  trial = @outlook.attempt(@shift, wider, @trial.volumes) catch _ { return none }
  if trial.volumes[served] > @trial.volumes[served] and @deprived_by(trial, aims) is none {
    trial
  } else {
    none
  }
}

fn Allocation.is_progress(self, route: Route, trial: Trial) -> Bool {
  if trial.volumes[route.field] > @trial.volumes[route.field] { return true }

  // A field that's level with a neighbor may not rise at first, as the new water only takes the
  // place of the neighbor's. This can't go on forever, as long as gates are only being opened.
  leg = route.legs[0]
  not route.diverts()
    and route.eased.is_empty()
    and @extra_delivered(leg, trial) >= leg.rate * @shift.hours()
}

fn Allocation.extra_delivered(self, leg: Leg, trial: Trial) -> Int {
  trial.delivered(leg.gate, leg.to) - @trial.delivered(leg.gate, leg.to)
}

// Works out why a route that broke no hold still didn't help the field that's `short`.
fn Allocation.rejection(
  self,
  route: Route,
  short: Size,
  trial: Trial,
  deprived: Size?,
) -> Rejection {
  // If the water stopped on the way, it did so at the highest gate that didn't deliver.
  stalled = route.legs.last_where(leg => @extra_delivered(leg, trial) < leg.rate * @shift.hours())
  leg = stalled else route.legs[0]
  blocker: Blocker = if stalled is none and deprived is some(field) {
    if field == short { :no_gain(leg.gate) } else { :needed_by(field) }
  } else if @trial.settings[leg.gate] + leg.change > @farm.gates[leg.gate].capacity {
    :gate_full(leg.gate)
  } else if @farm.gates[leg.gate].from is :source(source) and trial.ran_out[source] {
    :source_used_up(source)
  } else {
    :too_low(leg.gate)
  }

  Rejection { leg, blocker }
}

// Finds a field that a trial leaves below its aim, and worse off than it is now.
fn Allocation.deprived_by(self, trial: Trial, aims: [Int]) -> Size? {
  for at, aim in aims {
    if trial.volumes[at] < min(@trial.volumes[at], aim) { return at }
  }

  none
}

fn refused(farm: Farm, route: Route, refusal: Refusal) -> Rejection {
  match refusal {
    :leak(breach) => {
      leg = leaking_leg(farm, route, breach)
      Rejection { leg, blocker: :would_leak(leg.gate, breach.field) }
    }
    :no_room(field) => {
      leg = leaking_leg(farm, route, Breach { field, cause: :overflow })
      Rejection { leg, blocker: :room_kept(field) }
    }
  }
}

// Picks the gate to blame for a breach: the one that's breached, or a shared one that floods a
// neighbor. Failing those, it's the lowest one that could have had a part in it.
fn leaking_leg(farm: Farm, route: Route, breach: Breach) -> Leg {
  obvious = route.legs.first_where(leg => match breach.cause {
    :open_gate(gate) | :backflow(gate) => leg.gate == gate
    :overflow => farm.gates[leg.gate].outlets.any(
      outlet => outlet.to != :field(leg.to) and farm.spills_to(outlet.to, breach.field)
    )
  })

  obvious else route.legs.first_where(leg => may_cause(farm, leg.gate, breach)) else route.legs[0]
}

// Whether a gate sends water toward the held field, or lowers the water that it would run back to.
fn may_cause(farm: Farm, at: Size, breach: Breach) -> Bool {
  gate = farm.gates[at]
  gate.outlets.any(outlet => farm.spills_to(outlet.to, breach.field))
    or (breach.cause is :backflow(open)
      and gate.from is :field(_)
      and gate.from == farm.gates[open].from)
}
