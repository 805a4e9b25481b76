// Judges an hour by what it does to the held fields. Every search for a plan steps through its
// hours here, so a new kind of harm only has to be found in `play_hour`, and weighed in
// `Trouble.add`.
import ./ceilings { Ceilings }
import ./farm { Farm }
import ./holds { Breach }
import ./ledger { Ledger }
import ./simulation { Water }

pub type Harm =
  | leak(Breach, litres: Int)           // a hidden flood counts as an overflow
  | too_deep(field: Size, litres: Int)  // the hour ends with this much above the field's ceiling

pub fn Harm.field(self) -> Size {
  match self {
    :leak(breach, _) => breach.field
    :too_deep(field, _) => field
  }
}

// Simulates the hour `at`, and leaves `water` as it is when that ends. Returns the breaches, then
// the hidden floods, and then the ceilings that were passed. The ledger is only lent, to
// `read_books`, so that its volumes needn't be copied.
pub inline fn play_hour(
  farm: Farm,
  ceilings: Ceilings,
  at: Int,
  edit water: Water,
  settings: [Size],
  read_books: fn(Ledger) = ignore,
) -> List<Harm> {
  hour = simulation.next_hour(farm, at, water, settings)
  var harms = List<Harm>()
  for breach in hour.breaches {
    harms.push(:leak(breach, breach.litres_let_out(hour.ledger)))
  }

  for flood in hour.floods {
    harms.push(:leak(Breach { field: flood.field, cause: :overflow }, flood.litres))
  }

  for ceiling in ceilings.after(at) {
    litres = ceiling.excess(hour.ledger.volumes)
    if litres > 0 { harms.push(:too_deep(ceiling.field, litres)) }
  }

  read_books(hour.ledger)
  water = hour.water()
  harms
}

pub fn ignore(_ledger: Ledger) {}

// Harms added up, so that a search can tell which of two schedules is nearer to being safe. The
// fields are compared in order, so one breach by a gate is worse than any number of litres.
pub data Trouble {
  gate_breaches: Int = 0,
  excess_litres: i128 = 0,  // spilled or above a ceiling, in each hour
}

pub Trouble is Ordered

pub fn Trouble.is_nil(self) -> Bool { self == Trouble {} }

pub fn Trouble.add(edit self, harm: Harm) {
  match harm {
    :leak(breach, litres) => match breach.cause {
      :open_gate(_) | :backflow(_) => @gate_breaches += 1
      :overflow => @excess_litres += litres
    }
    :too_deep(_, litres) => @excess_litres += litres
  }
}
