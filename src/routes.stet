// Searches uphill from a field for a way to bring it more water. A route is only a proposal, which
// the planner then tries in the simulator.
import ./farm { Farm, Place }
import ./trial { Shift, Trial }

// Why a field can't have more water.
pub type Blocker =
  | source_used_up(source: Size)
  | gate_full(gate: Size)
  | held_above(field: Size)              // the water would have to leave this held field
  | would_leak(gate: Size, field: Size)  // the gate would let water out of this held field
  | uphill(gate: Size, field: Size)      // this outlet is above the gate's supply
  | too_low(gate: Size)                  // the water behind the gate doesn't stand high enough
  | unconnected

// A change to one gate's setting, which should bring the field `to` this many more litres an hour.
pub data Leg { gate: Size, change: Int, to: Size, rate: Int }

// The legs are in order from the field up to its supply. `donors` are the fields whose surplus it
// uses.
pub data Route { legs: List<Leg> = [], donors: List<Size> = [] }

pub data Request {
  field: Size,
  rate: Int,  // in litres per hour
  barred_donors: List<Size> = [],
  barred: List<(Size, Size)> = [],  // each is a gate, and an outlet that it's not to be used for
}

// For each field, the gates that feed it.
pub type Network { inlets: List<List<Inlet>> }

// `live_shares` leaves out the gate's uphill outlets, which take no water.
type Inlet { gate: Size, share: Int, live_shares: Int }

pub fn Network.new(farm: Farm) -> Network {
  var inlets = List.filled(farm.fields.size, List<Inlet>())
  for at, gate in farm.gates {
    live_shares = gate.outlets.sum(outlet => if farm.is_uphill(gate.from, outlet.to) {
      0
    } else {
      outlet.share
    })

    for outlet in gate.outlets {
      :field(field) = outlet.to else continue
      inlets[field].push(Inlet { gate: at, share: outlet.share, live_shares })
    }
  }

  Network { inlets }
}

// Part of a route, which is complete once `place` has found `rate` more litres an hour.
type Need { place: Place, rate: Int, route: Route }

// A shared gate multiplies what's needed, so this prefers the routes that send least astray.
fn is_more_promising(a: Need, b: Need) -> Bool {
  (a.rate, a.route.legs.size) < (b.rate, b.route.legs.size)
}

// `aims` has the litres that each field should end the shift with. Anything more is its surplus.
pub data Search {
  farm: read Farm,
  network: read Network,
  shift: read Shift,
  trial: read Trial,
  aims: [Int],
}

// Adds each obstacle that it meets to `blockers`.
pub fn Search.find(self, request: Request, edit blockers: List<Blocker>) -> Route? {
  var needs = Heap<Need>(), visited = Set<Place>()
  needs.push(
    Need { place: :field(request.field), rate: request.rate, route: Route {} },
    is_more_promising,
  )
  while needs.pop(is_more_promising) is some(need) {
    if visited.has(need.place) { continue }
    visited.add(need.place)

    match need.place {
      :source(source) => {
        if @trial.unused[source] >= need.rate * @shift.hours() { return need.route }
        blockers.push_unique(:source_used_up(source))
      }
      :field(field) => {
        if need.rate == 0 { return need.route }
        for inlet in @network.inlets[field] {
          if request.barred.has((inlet.gate, field)) { continue }
          above = @through_gate(need, field, inlet, request) catch blocker {
            blockers.push_unique(blocker)
            continue
          }

          needs.push(above, is_more_promising)
        }
      }
      :drain => panic("no gate draws from the drain")
    }
  }

  none
}

// Follows a field's need up through one of its gates, or fails with what's in the way.
fn Search.through_gate(self, need: Need, field: Size, inlet: Inlet, request: Request) -> Need
    fails Blocker {
  gate = @farm.gates[inlet.gate]
  if @farm.is_uphill(gate.from, need.place) { fail :uphill(inlet.gate, field) }
  if gate.from is :field(feeder) and @is_held(feeder) { fail :held_above(feeder) }

  per_share = need.rate.ceil_div(inlet.share)
  rate = per_share * inlet.live_shares
  if @trial.last_flow[inlet.gate] + rate > gate.capacity { fail :gate_full(inlet.gate) }

  var above = Need { place: gate.from, rate, route: need.route }
  change = per_share * gate.total_shares()
  above.route.legs.push(Leg { gate: inlet.gate, change, to: field, rate: need.rate })
  :field(feeder) = gate.from else return above

  sill = @farm.fields[feeder].litres_at(gate.sill_mm)
  surplus = @trial.volumes[feeder] + @trial.spilled[feeder] - max(@aims[feeder], sill)
  if surplus >= @shift.hours() and not request.barred_donors.has(feeder) {
    above.rate -= min(rate, surplus / @shift.hours())
    above.route.donors.push(feeder)
  }

  above
}

// Gates stay as they're set for a whole shift, so a hold in any part of it counts.
fn Search.is_held(self, field: Size) -> Bool {
  @farm.fields[field].holds.any(hold => hold.overlaps(@shift.from, @shift.until))
}
