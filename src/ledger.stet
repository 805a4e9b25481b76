// One hour's water accounts. Water can only be moved by writing it down here.

pub module

import ./farm { Place }

pub type Way = gate(Size) | spillway
pub data Move { from: Place, to: Place, way: Way, litres: Int }

// All of these are in litres, with one figure for each field or each source.
pub type Ledger {
  pub readonly opening: List<Size>,  // in each field when the hour began
  pub readonly rain: List<Size>,     // fallen on each field
  pub readonly lost: List<Size>,     // evaporated or seeped from each field
  pub readonly volumes: List<Size>,  // in each field now
  pub readonly inflow: List<Size>,   // offered by each source
  pub readonly unused: List<Size>,   // not taken from each source
  pub readonly moves: List<Move>,
}
  claim @lost.size == @opening.size and @volumes.size == @opening.size
  claim @rain.size == @opening.size and @unused.size == @inflow.size
  claim every move in @moves { move.litres > 0 and move.from is not :drain }

  // Each field's and each source's account balances, and so does the whole farm's.
  claim every at in 0..@opening.size {
    @volumes[at] == @opening[at] + @rain[at] - @lost[at] + gain(@moves, :field(at))
  }
  claim every at in 0..@inflow.size { @unused[at] == @inflow[at] + gain(@moves, :source(at)) }
  claim @opening.sum() + @inflow.sum() + @rain.sum()
    == @volumes.sum() + @lost.sum() + @unused.sum() + gain(@moves, :drain)

// What the moves bring to a place, less what they take from it.
pub spec fn gain(moves: [Move], place: Place) -> Int {
  moves.sum(
    move => (if move.to == place { move.litres } else { 0 })
      - (if move.from == place { move.litres } else { 0 })
  )
}

// The litres in a field once the hour's first `count` moves were made, or 0 for any other place.
pub spec fn Ledger.litres_after(self, count: Int, place: Place) -> Int {
  if place is :field(at) and at < @opening.size and 0 <= count <= @moves.size {
    @opening[at] + @rain[at] - @lost[at] + gain(@moves[..count], place)
  } else {
    0
  }
}

// Begins an hour by adding its rain and then taking its losses. A field can't lose more than it
// has.
pub fn Ledger.new(
  opening: [Size],
  take rain: List<Size>,
  losses: [Size],
  take inflow: List<Size>,
) -> Ledger {
  require rain.size == opening.size and losses.size == opening.size

  claim result.opening == opening and result.inflow == inflow and result.moves.is_empty()
  claim result.rain == rain
  claim every at in 0..opening.size { result.lost[at] == min(losses[at], opening[at] + rain[at]) }

  var lost = List<Size>(), volumes = List<Size>()
  for at, volume in opening {
    loss = min(losses[at], volume + rain[at])
    lost.push(loss)
    volumes.push(volume + rain[at] - loss)
  }

  Ledger { opening, rain, lost, volumes, inflow, unused: inflow, moves: [] }
}

pub fn Ledger.record(edit self, move: Move) {
  require move.litres > 0

  claim @moves == old @moves + [move]
  claim @opening == old @opening and @lost == old @lost and @inflow == old @inflow
  claim @rain == old @rain
  claim every at, litres in @volumes { @litres_after(@moves.size, :field(at)) == litres }
  claim every count in 0..@moves.size {
    every place: Place {
      @litres_after(count, place) == (old self).litres_after(count, place)
    }
  }

  match move.from {
    :source(at) => @unused[at] -= move.litres
    :field(at) => @volumes[at] -= move.litres
    :drain => panic("nothing draws from the drain")
  }

  match move.to {
    :source(_) => panic("nothing feeds a source")
    :field(at) => @volumes[at] += move.litres
    :drain => {}
  }

  @moves.push(move)
}

pub fn Ledger.drained(self) -> Int {
  claim result == gain(@moves, :drain)

  @moves.sum(move => if move.to is :drain { move.litres } else { 0 })
}
