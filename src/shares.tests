// Plans farms whose shared gates have shares of any size.
import random
import ./drawn { notched_survey, random_survey, thousandths }
import ./planner { Plan }
import ./samples { built, hillside, paddy, sluice }
import ./survey { Share, Survey }

test "shares in the same proportion give the same plan" {
  set_time_limit(120s)
  var rng = random.new(each(0..300))
  var given = if rng.chance(0.3) {
    notched_survey(edit rng, :uneven)
  } else {
    random_survey(edit rng, :uneven)
  }

  expected = planned(given)
  for edit gate in given.gates {
    factor = 2 + rng.below(141)
    gate.shares = gate.shares.map(shares => shares.map(share => Share(share * factor)))
  }

  expect planned(given) == expected
}

fn planned(given: Survey) -> Plan? {
  planner.plan(built(given)) catch _ { none }
}

test "whatever its shares, a shared gate carries all that it can to fields that are short" {
  set_time_limit(120s)
  var rng = random.new(each(0..300))
  fields = List.filled_by(2 + rng.below(3), at => paddy("f{at}", 1, 0))
  (capacity, inflow) = (20 + rng.below(2000), 20 + rng.below(2000))
  var fork =
    sluice("fork", "canal", fields.map(field => field.name).join(" "), thousandths(capacity))
  fork.shares = List<Share>.filled_by(fields.size, _ => 1 + rng.below(1000))
  plan = planner.plan(built(hillside(fields, [fork], inflow: [thousandths(inflow)])))

  // Each outlet's share is rounded down to a whole litre.
  expect plan.forecast.balance().at_end >= 24 * (min(capacity, inflow) - fields.size)
}
