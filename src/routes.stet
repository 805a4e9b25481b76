// Searches uphill from a field for a way to bring it more water. A route is only a proposal, which
// the planner then tries in the simulator.
import ./farm { Farm, Gate, Outlet, Place }
import ./gravity
import ./shortfalls { Blocker }
import ./trial { Shift, Trial }

// A change to one gate's setting, which should bring the field `to` this many more litres an hour.
pub data Leg { gate: Size, change: Int, to: Size, rate: Int }

// The legs are in order from `field` up to its supply. `donors` are the fields whose surplus it
// uses. `eased` has the gates that were lowering those fields, and the rate to take off each.
pub data Route {
  field: Size,
  legs: List<Leg> = [],
  donors: List<Size> = [],
  eased: List<(Size, Int)> = [],
}

pub fn Route.diverts(self) -> Bool { @legs.any(leg => leg.change < 0) }

pub data Request {
  field: Size,
  parts_per_mm: Int,  // the request is for one such part of depth
  may_prime: Bool = true,
  stride: Int = 1,  // how many such parts a field is primed by
  barred_donors: List<Size> = [],
  stalled: List<Size> = [],         // gates that need deeper water behind them
  barred: List<(Size, Size)> = [],  // each is a gate, and an outlet that it's not to be used for
}

pub type Network {
  inlets: List<List<Inlet>>,  // for each field, the gates that feed it
  spillers: List<List<Size>>,  // for each field, those that may be overflowed to feed it
  diversions: Map<Place, List<Diversion>>,  // by the place that they draw from
}

// An unshared gate that could be turned down, since the water that it carries has another way to
// go.
type Diversion { gate: Size, to: Size }

type Inlet { gate: Size, share: Int }

pub fn Network.new(farm: Farm) -> Network {
  var inlets = List.filled(farm.fields.size, List<Inlet>())
  for at, gate in farm.gates {
    for outlet in gate.outlets {
      :field(field) = outlet.to else continue
      inlets[field].push(Inlet { gate: at, share: outlet.share })
    }
  }

  // Flooding one field to feed another is only worth it if no gates can do the job.
  connected = connected_by_gates(farm)
  var spillers = List.filled(farm.fields.size, List<Size>())
  for at, field in farm.fields {
    :field(below) = field.spillway else continue
    if not connected.has(field.spillway) { spillers[below].push(at) }
  }

  Network { inlets, spillers, diversions: diversions(farm, inlets) }
}

// The places that a source's water can reach through gates alone, and how high it can stand in
// each. It gets onto a higher floor only if it can stand above that floor.
fn connected_by_gates(farm: Farm) -> Map<Place, Int> {
  var reached = Map<Place, Int>()
  for at, source in farm.sources { reached[:source(at)] = source.level_mm }
  loop {
    before = copy reached
    for gate in farm.gates {
      if gate.capacity == 0 { continue }
      behind_mm = reached.get(gate.from) else continue
      for outlet in gate.outlets {
        floor_mm = farm.height_mm(outlet.to)
        if floor_mm > farm.height_mm(gate.from) and floor_mm >= behind_mm { continue }
        level_mm = min(behind_mm, farm.top_level_mm(outlet.to))
        edit highest_mm = reached.get_or_insert(outlet.to, level_mm)
        highest_mm = max(highest_mm, level_mm)
      }
    }

    if reached == before { return reached }
  }
}

fn diversions(farm: Farm, inlets: [List<Inlet>]) -> Map<Place, List<Diversion>> {
  var found = Map<Place, List<Diversion>>()
  for at, gate in reverse farm.gates {
    [Outlet { to: :field(to), .. }] = gate.outlets else continue
    if inlets[to].size > 1 or found.has(:field(to)) {
      found.get_or_insert(gate.from, []).push(Diversion { gate: at, to })
    }
  }

  found
}

// Part of a route, which is complete once `place` has found `rate` more litres an hour. It's
// looking on behalf of `asked_by`.
type Need {
  place: Place,
  rate: Int,
  route: Route,
  approach: Approach = :direct,
  asked_by: Place? = none,
}

// Each place that a search has visited, and the one that it came there from.
type Trail { asked_by: Map<Place, Place?> = Map() }

// Whether the search passed through `waiting` on its way to `place`.
fn Trail.passed(self, waiting: Place, place: Place) -> Bool {
  if not @asked_by.has(waiting) { return false }
  var here = place
  while @asked_by.get(here) is some(some(below)) {
    if below == waiting { return true }
    here = below
  }

  false
}

// These are in order of preference.
type Approach =
  | direct
  | priming    // raise a field on the way, which is still too shallow to pass water on
  | diverting  // take over another field's supply, and find it a new one

// A shared gate multiplies what's needed, so this prefers the routes that send least astray.
fn is_more_promising(a: Need, b: Need) -> Bool {
  (Int(a.approach), a.rate, a.route.legs.size) < (Int(b.approach), b.rate, b.route.legs.size)
}

// `aims` has the litres that each field should end the shift with. Anything more is its surplus.
pub data Search {
  farm: read Farm,
  network: read Network,
  shift: read Shift,
  trial: read Trial,
  aims: [Int],
  relief: [Size] = [],  // the gates that were opened to make room for rain
}

// Adds each obstacle that it meets to `blockers`.
pub fn Search.find(self, request: Request, edit blockers: List<Blocker>) -> Route? {
  var needs = Heap<Need>(), trail = Trail {}
  needs.push(@portion(request.field, @aims[request.field], request), is_more_promising)
  while needs.pop(is_more_promising) is some(need) {
    if trail.asked_by.has(need.place) { continue }
    trail.asked_by[need.place] = need.asked_by

    if @is_met(need) { return need.route }

    var obstacles = List<Blocker>()
    for next in take @ways_to_meet(need, request, trail, edit obstacles) {
      if next.approach is :priming and not request.may_prime { continue }

      // Diverting water just to prime a field could go back and forth forever.
      if need.approach is :direct or next.approach == need.approach {
        needs.push(Need { ..next, asked_by: need.place }, is_more_promising)
      }
    }

    // What stops some other field from changing its supply would only confuse the report.
    if need.approach is :diverting { continue }
    for obstacle in obstacles { blockers.push_unique(obstacle) }
  }

  none
}

fn Search.is_met(self, need: Need) -> Bool {
  spare = if need.place is :source(source) { @trial.unused[source] } else { 0 }
  need.rate * @shift.hours() <= spare
}

fn Search.ways_to_meet(
  self,
  need: Need,
  request: Request,
  trail: Trail,
  edit obstacles: List<Blocker>,
) -> List<Need> {
  var ways = @diverted(need, request)
  match need.place {
    :source(source) => obstacles.push(:source_used_up(source))
    :field(field) => {
      for inlet in @network.inlets[field] {
        if request.barred.has((inlet.gate, field)) { continue }

        // Water that came from a waiting field would only go round in a circle, so whatever stops
        // it is no reason for the shortfall.
        if trail.passed(@farm.gates[inlet.gate].from, need.place) { continue }
        ways.push(@through_gate(need, field, inlet, request)) catch blocker {
          obstacles.push(blocker)
        }
      }

      for spiller in @network.spillers[field] {
        if trail.passed(:field(spiller), need.place) { continue }
        ways.push(@over_spillway(need, spiller, request)) catch blocker { obstacles.push(blocker) }
      }
    }
    :drain => panic("no gate draws from the drain")
  }

  ways
}

// A place can meet a need by sending less to some field, which then has that need instead.
fn Search.diverted(self, need: Need, request: Request) -> List<Need> {
  options = @network.diversions.get(need.place) else return []
  var ways = List<Need>()
  for Diversion { gate, to } in options {
    if @trial.last_flow[gate] < need.rate or request.barred.has((gate, to)) { continue }
    var below = Need { ..need, place: :field(to), approach: :diverting }
    below.route.legs.push(Leg { gate, change: -need.rate, to, rate: -need.rate })
    ways.push(below)
  }

  ways
}

// Follows a field's need up through one of its gates, or fails with what's in the way.
fn Search.through_gate(self, need: Need, field: Size, inlet: Inlet, request: Request) -> Need
    fails Blocker {
  gate = @farm.gates[inlet.gate]
  if @farm.is_uphill(gate.from, need.place) { fail :uphill(inlet.gate, field) }
  if gate.from is :field(feeder) and @is_held(feeder) { fail :held_above(feeder) }

  change = opening_for(gate, @trial.settings[inlet.gate], inlet.share, need.rate)
  rate = @drawn_by(inlet.gate, change)
  if @trial.last_flow[inlet.gate] + rate > gate.capacity { fail :gate_full(inlet.gate) }

  var above = Need { ..need, place: gate.from, rate }
  above.route.legs.push(Leg { gate: inlet.gate, change, to: field, rate: need.rate })
  :field(feeder) = gate.from else return above

  sill = @farm.fields[feeder].litres_at(gate.sill_mm)
  if @trial.volumes[feeder] < sill { return @priming(feeder, sill, request) }

  if request.stalled.has(inlet.gate) and @can_rise_above(feeder, field) {
    return @priming(feeder, @farm.fields[feeder].brim(), request)
  }

  // Water that has to be let out anyway might as well go to a field that needs it.
  for other in @relief {
    if other == inlet.gate or @farm.gates[other].from != gate.from { continue }
    taken = min(above.rate, @trial.settings[other])
    if taken == 0 or need.approach is not :direct or request.barred_donors.has(feeder) { continue }
    above.rate -= taken
    above.route.eased.push((other, taken))
    above.route.donors.push(feeder)
  }

  surplus = @trial.volumes[feeder] + @trial.spilled[feeder] - max(@aims[feeder], sill)
  if surplus >= @shift.hours() and not request.barred_donors.has(feeder) {
    above.rate -= min(above.rate, surplus / @shift.hours())
    above.route.donors.push(feeder)
  }

  above
}

// The least to add to a setting, for an outlet with this share to get `rate` more litres an hour.
fn opening_for(gate: Gate, setting: Int, share: Int, rate: Int) -> Int {
  shares = gate.total_shares()
  ((setting * share / shares + rate) * shares).ceil_div(share) - setting
}

// How much more a gate would draw if it were opened further. Its uphill outlets take no water.
fn Search.drawn_by(self, at: Size, change: Int) -> Int {
  (gate, setting) = (@farm.gates[at], @trial.settings[at])
  shares = gate.total_shares()
  gate.outlets.sum(outlet => if @farm.is_uphill(gate.from, outlet.to) {
    0
  } else {
    (setting + change) * outlet.share / shares - setting * outlet.share / shares
  })
}

fn Search.can_rise_above(self, feeder: Size, field: Size) -> Bool {
  high = @farm.fields[feeder]
  @trial.volumes[feeder] < high.brim()
    and gravity.scaled_head(high, high.brim(), @farm.fields[field], @trial.volumes[field]) > 0
}

fn Search.over_spillway(self, need: Need, spiller: Size, request: Request) -> Need fails Blocker {
  if @is_held(spiller) { fail :held_above(spiller) }
  brim = @farm.fields[spiller].brim()
  if @trial.volumes[spiller] < brim { return @priming(spiller, brim, request) }
  Need { ..need, place: :field(spiller) }
}

// Starts a route that would bring a field one portion closer to `volume`.
fn Search.portion(self, field: Size, volume: Int, request: Request) -> Need {
  litres =
    min(@farm.fields[field].area_m2.ceil_div(request.parts_per_mm), volume - @trial.volumes[field])
  Need { place: :field(field), rate: litres.ceil_div(@shift.hours()), route: Route { field } }
}

fn Search.priming(self, feeder: Size, volume: Int, request: Request) -> Need {
  one = @portion(feeder, volume, request)
  most = (volume - @trial.volumes[feeder]).ceil_div(@shift.hours())
  Need { ..one, rate: min(one.rate * request.stride, most), approach: :priming }
}

// Gates stay as they're set for a whole shift, so a hold in any part of it counts.
fn Search.is_held(self, field: Size) -> Bool {
  @farm.fields[field].is_held_during(@shift.from, @shift.until)
}
