// Follows an hour's water as far as it can go, to find the floods that a forecast's figures show
// late or not at all. In those, each gate runs once an hour. Here the gates run round after round,
// until each has carried its setting or can carry no more.
//
// The rules that it shares with the figures are in gravity.stet. It differs from flow.stet in three
// ways, each because the water goes round again: an outlet that stops can start again (`due`), a
// field spills while the gates run (`carried`), and the books are bare numbers (`Passage`).

pub module

import ./farm { Farm, Gate, Place }
import ./gravity
import ./holds

// The litres in each field when an hour ends, and the held fields that overflowed in it.
pub data Onward { volumes: List<Size>, floods: List<Flood> }
pub data Flood { field: Size, litres: Int }

// Water can take very many rounds to settle on level ground, between fields of very different
// sizes.
const most_rounds = 100_000

pub fn run_hour(
  farm: Farm,
  hour: Int,
  volumes: [Size],
  settings: [Size],
  rounds: Size = most_rounds,
) -> Onward {
  claim every flood in result.floods { holds.is_in_hold(farm, flood.field, hour) }

  var passage = Passage.new(farm, hour, volumes, settings)
  passage.settle(rounds)

  var floods = List<Flood>()
  for field, litres in passage.spilled {
    if litres > 0 and farm.fields[field].is_held(hour) { floods.push(Flood { field, litres }) }
  }

  Onward { volumes: passage.volumes.map(litres => Size(litres)), floods }
}

// One outlet of an open gate, with what it has been `given` of its share of the setting, and what's
// `left`. Until it's found to be stuck, the gate's other outlets and the later gates from the same
// place wait for it. Otherwise they could use up the water while a small field was still passing
// its first fill on.
type Stream {
  from: Place,
  to: Place,
  share: Int,
  left: Int,
  given: Int = 0,
  is_waited_for: Bool = true,
}

// An open gate, which has the streams `first..until`.
type Open { gate: Size, setting: Size, shares: Int, first: Size, until: Size }

// What came of running each open gate once. `moves` has a stream and its litres, and `held_up` has
// the streams that were waited for and took nothing.
type Round { moves: List<(Size, Int)> = [], held_up: List<Size> = [] }

// How things stand partway through the hour, in litres. A Ledger won't do, since it would list the
// moves of every round, and `repeat` tries leaps that overdraw a field.
type Passage {
  farm: read Farm,
  volumes: List<Int>,
  unused: List<Int>,
  spilled: List<Int>,
  open: List<Open> = [],
  streams: List<Stream> = [],
}

fn Passage.new(farm: Farm, hour: Int, volumes: [Size], settings: [Size]) -> Passage {
  var passage = Passage {
    farm,
    volumes: List.filled_by(
      volumes.size,
      at => max(volumes[at] + farm.fields[at].rain(hour) - farm.fields[at].loss(hour), 0),
    ),
    unused: farm.sources.map(source => Int(source.inflow(hour))),
    spilled: List.filled(volumes.size, 0),
  }

  for at, setting in settings {
    if setting == 0 { continue }
    gate = farm.gates[at]
    (shares, first) = (gate.total_shares(), passage.streams.size)
    for outlet in gate.outlets {
      left = gravity.part_of(setting, outlet.share, shares)
      passage.streams.push(Stream { from: gate.from, to: outlet.to, share: outlet.share, left })
    }

    passage.open.push(Open { gate: at, setting, shares, first, until: passage.streams.size })
  }

  passage
}

// A field only spills once the gates are still, since one of them might yet take that water.
fn Passage.settle(edit self, rounds: Size) {
  var last = List<(Size, Int)>()
  for _ in 0..rounds {
    Round { moves, held_up } = take @go_round()
    if not moves.is_empty() {
      if moves == last { @repeat(moves) }
    } else if not held_up.is_empty() {
      for at in held_up { @streams[at].is_waited_for = false }
    } else if not @spill() {
      return
    }

    last = moves
  }

  @suppose_the_worst()
}

// Skips ahead, in ever longer leaps, for as long as a round would still make the same moves.
fn Passage.repeat(edit self, moves: [(Size, Int)]) {
  var times = 1
  loop {
    var ahead = copy self
    for (at, litres) in moves { ahead.carry(at, litres * times) }
    if ahead.go_round().moves != moves { return }
    self = ahead
    times *= 2
  }
}

// Gives each outlet the rest of its share, and takes it from nowhere. So a flood isn't missed for
// want of more rounds.
fn Passage.suppose_the_worst(edit self) {
  for edit stream in @streams {
    if stream.to is :field(at) { @volumes[at] += stream.left }
    stream.left = 0
  }

  _ = @spill()
}

// Returns whether any water was left for a gate to carry on.
fn Passage.spill(edit self) -> Bool {
  var has_gate = List.filled(@volumes.size, false), is_fed = List.filled(@volumes.size, false)
  for stream in @streams {
    if stream.left > 0 and stream.from is :field(at) { has_gate[at] = true }
  }

  var goes_on = false
  for at, field in @farm.fields {
    if is_fed[at] and has_gate[at] {
      goes_on = true
      continue
    }

    litres = @volumes[at] - field.brim()
    if litres <= 0 { continue }
    @volumes[at] -= litres
    @spilled[at] += litres
    if field.spillway is :field(below) {
      @volumes[below] += litres
      is_fed[below] = true
    }
  }

  goes_on
}

fn Passage.go_round(edit self) -> Round {
  var round = Round {}, waiting = List<Place>()
  for number in 0..@open.size {
    open = @open[number]
    gate = @farm.gates[open.gate]
    if @available(gate) <= 0 or waiting.has(gate.from) { continue }
    @run(open, edit round)
    is_unfinished =
      @streams[open.first..open.until].any(stream => stream.left > 0 and stream.is_waited_for)
    if is_unfinished and @available(gate) > 0 { waiting.push(gate.from) }
  }

  round
}

// The outlets that can take water run side by side, until one of them is about to stop.
fn Passage.run(edit self, open: Open, edit round: Round) {
  var running = List<Size>()
  known = round.held_up.size
  for at in open.first..open.until {
    stream = @streams[at]
    if stream.left <= 0 { continue }
    if @carried(stream, 1, 0) > 0 {
      running.push(at)
    } else if stream.is_waited_for {
      round.held_up.push(at)
    }
  }

  if running.is_empty() or round.held_up.size > known { return }
  if open.until == open.first + 1 { return @pour(open, open.first, open.setting, edit round) }

  step = if @all_keep_running(open, running, open.setting) {
    open.setting
  } else {
    open.setting.partition_point(less => @all_keep_running(open, running, less + 1))
  }

  // The odd litres go to the outlets in their order.
  odd = running.filter(at => @due(open, at, step + 1) > @due(open, at, step))
  for at in running { @pour(open, at, @due(open, at, step), edit round) }
  for at in odd { @pour(open, at, 1, edit round) }
}

// What a stream still lacks of its share of the setting's first so many litres. Unlike an outlet in
// the figures, it may have stopped in an earlier round and be behind, or have had an odd litre and
// be ahead. So this goes by what it has really carried.
fn Passage.due(self, open: Open, at: Size, litres: Int) -> Int {
  stream = @streams[at]
  max(gravity.part_of(litres, stream.share, open.shares) - stream.given, 0)
}

fn Passage.all_keep_running(self, open: Open, running: [Size], litres: Int) -> Bool {
  gravity.all_keep_running(
    running,
    @available(@farm.gates[open.gate]),
    due: at => @due(open, at, litres),
    takes: (at, part, drawn) => @carried(@streams[at], part, drawn),
  )
}

fn Passage.pour(edit self, open: Open, at: Size, most: Int, edit round: Round) {
  offered = min(min(most, @streams[at].left), @available(@farm.gates[open.gate]))
  litres = @carried(@streams[at], offered, 0)
  if litres <= 0 { return }
  @carry(at, litres)
  round.moves.push((at, litres))
}

fn Passage.carry(edit self, at: Size, litres: Int) {
  edit stream = @streams[at]
  stream.left -= litres
  stream.given += litres
  match stream.from {
    :source(source) => @unused[source] -= litres
    :field(field) => @volumes[field] -= litres
    :drain => panic("no gate draws from the drain")
  }

  if stream.to is :field(field) { @volumes[field] += litres }
}

fn Passage.available(self, gate: Gate) -> Int { gravity.available(@farm, gate, @volumes, @unused) }

// How much of `offered` would be carried, once `drawn` litres have left by other outlets. The
// figures let a full field rise until it stops the gate, which is how they can hide a flood. A real
// one spills and rises no higher, so here it also takes all the water that stands above its brim.
inline fn Passage.carried(self, stream: Stream, offered: Int, drawn: Int) -> Int {
  levelling = gravity.carried(@farm, @volumes, stream.from, stream.to, offered, drawn)
  if levelling == offered { return offered }
  top_level_mm = @farm.top_level_mm(stream.to)
  if top_level_mm >= @farm.top_level_mm(stream.from) { return levelling }
  :field(from) = stream.from else return offered
  above_brim = -gravity.room_below(top_level_mm, @farm.fields[from], @volumes[from] - drawn)
  max(levelling, min(offered, above_brim))
}
