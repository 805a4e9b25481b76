// Tries one set of gate settings for a whole shift. The planner learns what water does only from
// here, so it has no physics of its own that could disagree with the simulator's.
import ./ceilings { Ceilings }
import ./farm { Farm }
import ./harm
import ./ledger { Ledger, Move }
import ./simulation { FloodSearch, Water }

// The hours `from..until`, and the water in the fields when they begin.
pub data Shift { from: Int, until: Int, opening: Water }

pub fn Shift.first(farm: Farm) -> Shift {
  Shift { from: 0, until: farm.shift_hours, opening: Water.at_start(farm) }
}

pub fn Shift.hours(self) -> Int { @until - @from }

pub fn Shift.figures_only(self) -> Shift {
  Shift { from: @from, until: @until, opening: Water.figures_only(@opening.shown) }
}

// Settings that keep every hold, and what comes of them, in litres. They've only been searched for
// hidden floods if the shift's water was.
pub type Trial {
  pub readonly settings: List<Size>,
  pub readonly volumes: List<Size>,     // in each field at the end
  pub readonly spilled: List<Int>,      // by each field
  pub readonly unused: List<Int>,       // at each source
  pub readonly ran_out: List<Bool>,     // whether each source did, in any hour
  pub readonly last_flow: List<Int>,    // through each gate in the last hour
  pub readonly too_deep: Size? = none,  // the first held field to pass its ceiling
  flood_search: FloodSearch = :skipped,
  moves: List<Move> = [],
}

// Fails with the first Breach, if there is one. A hidden flood counts as an overflow.
pub fn Trial.new(
  farm: Farm,
  shift: Shift,
  take settings: List<Size>,
  ceilings: Ceilings = Ceilings.empty(),
) -> Trial {
  var trial = Trial {
    settings: [],
    volumes: [],
    spilled: List.filled(farm.fields.size, 0),
    unused: List.filled(farm.sources.size, 0),
    ran_out: List.filled(farm.sources.size, false),
    last_flow: List.filled(farm.gates.size, 0),
  }

  var water = copy shift.opening
  for at in shift.from..shift.until {
    harms = harm.play_hour(farm, ceilings, at, edit water, settings, ledger => {
      trial.tally(ledger, is_last_hour: at == shift.until - 1)
    })

    for found in harms {
      match found {
        :leak(breach, _) => fail breach
        :too_deep(field, _) => trial.too_deep = trial.too_deep else field
      }
    }
  }

  Trial { ..trial, settings, volumes: water.shown, flood_search: water.flood_search }
}

fn Trial.tally(edit self, ledger: Ledger, is_last_hour: Bool) {
  for source, litres in ledger.unused {
    @unused[source] += litres
    if litres == 0 { @ran_out[source] = true }
  }

  for move in ledger.moves {
    match move.way {
      :gate(gate) => if is_last_hour { @last_flow[gate] += move.litres }
      :spillway => if move.from is :field(field) { @spilled[field] += move.litres }
    }
  }

  @moves.extend(ledger.moves)
}

// What the next shift would begin with.
pub fn Trial.water(self) -> Water { Water { shown: @volumes, flood_search: @flood_search } }

// The litres that a gate brought to one of its outlets.
pub fn Trial.delivered(self, gate: Size, field: Size) -> Int {
  @moves.sum(move => if move.way is :gate(at) and at == gate and move.to == :field(field) {
    move.litres
  } else {
    0
  })
}

// Finds a field that this leaves below its aim, and worse off than the trial `before` did.
pub fn Trial.deprives(self, before: Trial, aims: [Int]) -> Size? {
  for at, aim in aims {
    if @volumes[at] < min(before.volumes[at], aim) { return at }
  }

  none
}
