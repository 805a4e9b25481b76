import random
import ./drawn { Kind, random_survey }
import ./samples { built, hillside, paddy, sluice }
import ./survey { Survey }

fn first_hour(given: Survey, settings: [Size]) -> Ledger {
  farm = built(given)
  run_hour(farm, 0, farm.start_volumes(), settings)
}

test "water passes down a chain of open gates within the hour" {
  chain =
    hillside([paddy("a", 2), paddy("b", 1)], [sluice("in", "canal", "a"), sluice("ab", "a", "b")])
  ledger = first_hour(chain, [70_000, 30_000])
  expect ledger.volumes == [90_000, 80_000] and ledger.unused == [30_000]
  expect first_hour(chain, [0, 0]).moves.is_empty()
}

test "a gate takes no more than the inflow, and nothing from below its sill" {
  gates = [sluice("in", "canal", "a"), sluice("out", "a", "drain", sill_mm: 40)]
  ledger = first_hour(hillside([paddy("a", 2)], gates, inflow: [3]), [9000, 99_000])
  expect ledger.volumes == [40_000] and ledger.drained() == 13_000
}

test "a shared gate feeds all its outlets, by their shares" {
  gate = survey.Gate { ..sluice("g", "canal", "a b"), shares: [3, 1] }
  farm = hillside([paddy("a", 2), paddy("b", 1)], [gate], inflow: [8])
  expect first_hour(farm, [4000]).volumes == [53_000, 51_000]
  expect first_hour(farm, [99_000]).volumes == [56_000, 52_000]
}

test "an uphill outlet gets nothing, and its neighbor no more than its own share" {
  farm =
    hillside([paddy("up", 21), paddy("down", 1)], [sluice("g", "canal", "down up")], inflow: [8])
  expect first_hour(farm, [4000]).volumes == [50_000, 52_000]
  expect first_hour(farm, [99_000]).volumes == [50_000, 58_000]
}

test "flow stops when the two surfaces are level" {
  wide = survey.Field { ..paddy("b", 1, 10), area_m2: 3000 }
  gate = sluice("g", "a", "b")
  expect first_hour(hillside([paddy("a", 1.01, 80), wide], [gate]), [99_000]).volumes
    == [20_000, 90_000]
  expect first_hour(hillside([paddy("a", 1.01, 20), paddy("b", 1)], [gate]), [99_000]).moves
    .is_empty()

  intake = sluice("g", "canal", "a")
  expect first_hour(hillside([paddy("a", 19.97, 0)], [intake]), [99_000]).volumes == [30_000]
}

test "overflow runs on through each full field below" {
  fields = [paddy("a", 2, 95, "b"), paddy("b", 1, 90)]
  ledger = first_hour(hillside(fields, [sluice("g", "canal", "a")]), [20_000])
  expect ledger.volumes == [100_000, 100_000] and ledger.drained() == 5000
}

test "a shared gate brings level fields up together" {
  fields = [paddy("a", 1, 90), paddy("b", 1, 0), paddy("c", 1, 0)]
  expect first_hour(hillside(fields, [sluice("g", "a", "b c")]), [100_000]).volumes
    == [30_000, 30_000, 30_000]
}

// The litres that each outlet gets, by name, in an hour for which only this gate is open.
fn split_by(take given: Survey, gate: survey.Gate, setting: Size) -> Map<Text, Int> {
  given.gates = [gate]
  farm = built(given)
  var split = Map<Text, Int>()
  for move in first_hour(given, [setting]).moves {
    if move.way is :gate(_) { split.get_or_insert(farm.name(move.to), 0) += move.litres }
  }

  split
}

test "the order of a gate's outlets only decides who gets the odd litres" {
  set_time_limit(120s)
  var rng = random.new(each(0..1000))
  given = random_survey(edit rng, each(Kind.all))
  for gate in given.gates {
    mirrored = survey.Gate {
      ..gate,
      to: gate.to.reversed(),
      shares: gate.shares.map(all => all.reversed()),
    }

    setting = rng.below(200_000)
    (one, other) = (split_by(given, gate, setting), split_by(given, mirrored, setting))
    for to in gate.to {
      expect ((one.get(to) else 0) - (other.get(to) else 0)).abs() < gate.to.size
    }
  }
}
