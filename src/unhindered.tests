// A slow, plain model of water that doesn't wait for the next hour, written from README.md and
// NOTES.md. It goes round for as long as it takes, and shares no code with the real one.
import ./model { Settings, floor_mm, hourly_litres, is_treated, top_down, top_level_mm }
import ./survey { Survey }

// The fields from the top down, then the sources, and then the drain. Only a field has an area.
type Pond { name: Text, floor_mm: Int, top_mm: Int, area_m2: Int, litres: Int }

// `left` is what remains of an outlet's share of the hour's setting.
type Branch { to: Size, share: Int, left: Int, is_waited_for: Bool = true }
type Open { from: Size, sill_mm: Int, setting: Int, branches: List<Branch> }
type Hillside { ponds: List<Pond>, gates: List<Open> = [] }

// The litres in each field when an hour ends, from the top down, and the held ones that overflowed.
pub data Ending { litres: List<Int>, flooded: List<Text> }

// The held fields that overflow at any time, from the top down.
pub fn flooded(given: Survey, settings: Settings) -> List<Text> {
  names = endings(given, settings).flat_map(ending => ending.flooded)
  top_down(given).map(field => "{field.name}").filter(name => names.has(name))
}

// It stops after the last hour in which a field is held.
pub fn endings(given: Survey, settings: Settings) -> List<Ending> {
  fields = top_down(given)
  names = fields.map(field => "{field.name}") + given.sources.map(source => "{source.name}")
  var hillside = Hillside { ponds: (names + ["drain"]).map(name => pond(given, name)) }
  last_held = List
      .filled_by(given.days * 24, hour => hour)
      .find_last_where(hour => names.any(name => is_treated(given, name, hour)))
    else return []

  var found = List<Ending>()
  for hour in 0..=last_held {
    hillside.begin(given, fields, settings, hour)
    spilled = hillside.settle(fields)
    found.push(Ending {
      litres: hillside.ponds[..fields.size].map(pond => pond.litres),
      flooded: names.filter(name => spilled.has(name) and is_treated(given, name, hour)),
    })
  }

  found
}

fn pond(given: Survey, name: Str) -> Pond {
  field = model.surveyed(given, name)
  area_m2: Int = field?.area_m2 else 0
  Pond {
    name,
    floor_mm: floor_mm(given, name),
    top_mm: top_level_mm(given, name),
    area_m2,
    litres: area_m2 * (field?.depth_mm else 0),
  }
}

fn Hillside.find(self, name: Str) -> Size {
  @ponds.find_where(pond => pond.name == name) else panic("it's surveyed")
}

fn Hillside.begin(edit self, given: Survey, fields: [survey.Field], settings: Settings, hour: Int) {
  for at, field in fields {
    rain = hourly_litres(given.rain_mm_per_day, field, hour)
    loss = hourly_litres(field.loss_mm_per_day, field, hour)
    @ponds[at].litres = max(@ponds[at].litres + rain - loss, 0)
  }

  for at, source in given.sources {
    @ponds[fields.size + at].litres = source.inflow_m3h[hour / 24 % source.inflow_m3h.size].units
  }

  @gates.clear()
  for gate in given.gates.sorted_by(gate => -floor_mm(given, gate.from)) {
    setting = settings.get((gate.name, hour)) else continue
    shares = List.filled_by(gate.to.size, at => Int(gate.shares?.get(at) else 1))
    branches = List.filled_by(gate.to.size, at => Branch {
      to: @find(gate.to[at]),
      share: shares[at],
      left: setting * shares[at] / shares.sum(),
    })

    @gates.push(Open { from: @find(gate.from), sill_mm: gate.sill_mm, setting, branches })
  }
}

// Returns the fields that overflowed.
fn Hillside.settle(edit self, fields: [survey.Field]) -> Set<Text> {
  var spilled = Set<Text>()
  while @go_round() or @spill(fields, edit spilled) {}
  spilled
}

// Returns whether anything changed.
fn Hillside.go_round(edit self) -> Bool {
  var has_moved = false, waiting = List<Size>(), stuck = List<(Size, Size)>()
  for at in 0..@gates.size {
    if waiting.has(@gates[at].from) or @above_sill(@gates[at]) == 0 { continue }
    running =
      @gates[at].branches.map(branch => branch.left > 0 and @takes(@gates[at], branch, 1, 1))
    for number, branch in @gates[at].branches {
      if branch.left > 0 and branch.is_waited_for and not running[number] {
        stuck.push((at, number))
      }
    }

    if running.has(true) and not stuck.any(((gate, _)) => gate == at) {
      @run(at, running)
      has_moved = true
    }

    if @gates[at].branches.any(branch => branch.left > 0 and branch.is_waited_for) {
      if @above_sill(@gates[at]) > 0 { waiting.push(@gates[at].from) }
    }
  }

  if has_moved { return true }
  for (at, number) in stuck { @gates[at].branches[number].is_waited_for = false }
  not stuck.is_empty()
}

// The outlets run side by side until one stops, and then those that can get the next litre.
fn Hillside.run(edit self, at: Size, running: [Bool]) {
  gate = copy @gates[at]
  step = gate.setting.partition_point(less => {
    litres = gate.parts(running, less + 1)
    List
      .filled_by(litres.size, number => number)
      .all(n => litres[n] == 0 or @takes(gate, gate.branches[n], litres[n], litres.sum()))
  })

  (sure, next) = (gate.parts(running, step), gate.parts(running, step + 1))
  for number, litres in sure { @carry(at, number, litres) }
  for number, branch in gate.branches {
    if next[number] > sure[number] and @takes(gate, branch, 1, 1) { @carry(at, number, 1) }
  }
}

fn Open.parts(self, running: [Bool], litres: Int) -> List<Int> {
  shares = @branches.sum(branch => branch.share)
  List.filled_by(running.size, at => if running[at] {
    later =
      @setting * @branches[at].share / shares - min(litres, @setting) * @branches[at].share / shares
    max(@branches[at].left - later, 0)
  } else {
    0
  })
}

fn Hillside.carry(edit self, at: Size, number: Size, litres: Int) {
  edit branch = @gates[at].branches[number]
  branch.left -= litres
  @ponds[branch.to].litres += litres
  @ponds[@gates[at].from].litres -= litres
}

fn Hillside.above_sill(self, gate: Open) -> Int {
  max(@ponds[gate.from].litres - gate.sill_mm * @ponds[gate.from].area_m2, 0)
}

// Whether an outlet can have so many litres, of the `total` that leave by its gate.
fn Hillside.takes(self, gate: Open, branch: Branch, litres: Int, total: Int) -> Bool {
  (high, low) = (@ponds[gate.from], @ponds[branch.to])
  if total > @above_sill(gate) { return false }
  if low.area_m2 == 0 { return true }

  // A field that would spill stands at its brim, but takes no more from water that's level with it.
  behind = high.surface(min(high.litres - total, high.brimful()))
  ahead = low.litres + litres
  is_at_most(
    low.surface(if low.top_mm < high.top_mm { min(ahead, low.brimful()) } else { ahead }),
    behind,
  )
}

fn Pond.brimful(self) -> Int { (@top_mm - @floor_mm) * @area_m2 }

// A height in millimetres, as a numerator and a denominator.
fn Pond.surface(self, litres: Int) -> (i128, i128) {
  if @area_m2 == 0 { (@floor_mm, 1) } else { (@floor_mm * @area_m2 + litres, @area_m2) }
}

fn is_at_most(a: (i128, i128), b: (i128, i128)) -> Bool { a.0 * b.1 <= b.0 * a.1 }

// Returns whether any water spilled. What spills into a field is offered to its gates first.
fn Hillside.spill(edit self, fields: [survey.Field], edit spilled: Set<Text>) -> Bool {
  var fed = List<Size>()
  for at, field in fields {
    excess = @ponds[at].litres - @ponds[at].brimful()
    has_gate = @gates.any(gate => gate.from == at and gate.branches.any(branch => branch.left > 0))
    if excess <= 0 or (fed.has(at) and has_gate) { continue }
    below = @find(field.overflows_to)
    @ponds[at].litres -= excess
    @ponds[below].litres += excess
    fed.push(below)
    spilled.add(field.name)
  }

  not fed.is_empty()
}
