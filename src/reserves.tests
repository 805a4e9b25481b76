// Plans farms on which a field has to stock up for a dry spell.
import random
import ./drawn { pick, thousandths }
import ./planner
import ./samples { built, hillside, open_for, paddy, sluice, sprayed }
import ./survey { DailyLoss, DailyRain, Flow, Survey }

// A field's depth after the first day, if it loses 12 mm a day and has a target of 30.
fn stocked_depth(depth_mm: survey.Depth, inflow: [Flow], holds: [survey.Treatment] = []) -> Int {
  field = survey.Field { ..paddy("f", 1, depth_mm, loss: 12), target_mm: 30, overflow_mm: 200 }
  farm = built(hillside([field], [sluice("in", "canal", "f")], holds, inflow, days: inflow.size))
  made = planner.plan(farm)
  expect made.unmet.is_empty()
  farm.fields[0].depth_mm(made.forecast.volumes_after(24)[0])
}

test "a field is stocked for a week, however deep it begins, and whether or not it's held" {
  holds = each<List<survey.Treatment>>([], [sprayed("f", 0, 168)])
  expect stocked_depth(each(0, 30, 60, 90), [10, 0, 0, 0, 0, 0, 0], holds) == 102
}

test "a field is only stocked for two dry spells at once if there's too little water between them" {
  expect stocked_depth(30, [10, 0, 0, 0, 0, 10, 0, 0, 0, 0]) == 78
  expect stocked_depth(30, [10, 0, 0, 0, 0, 2, 0, 0, 0, 0]) > 78
}

// One field with its own gate, through dry spells and showers. It may have an outfall.
fn lone_field(edit rng: random.Rng) -> Survey {
  days = 3 + rng.below(12)
  field = survey.Field {
    ..paddy("f", 1, rng.below(101), loss: DailyLoss.units(rng.below(2500))),
    target_mm: 1 + rng.below(60),
    overflow_mm: pick(edit rng, [100, 150, 400]),
  }

  inflow =
    List<Flow>.filled_by(days, _ => thousandths(pick(edit rng, [0, 0, 0, 0, 300, 2000, 50_000])))
  intake = sluice("in", "canal", "f", thousandths(pick(edit rng, [1000, 3500, 50_000])))
  var given = hillside([field], [intake], inflow: inflow, days: days)
  given.shift_hours = pick(edit rng, [6, 12, 24])
  if rng.chance(0.3) { given.gates.push(sluice("out", "f", "drain", 1)) }
  if rng.chance(0.3) {
    given.rain_mm_per_day =
      List<DailyRain>.filled_by(days, _ => DailyRain.units(pick(edit rng, [0, 0, 0, 4000])))
  }

  given
}

test "a field that has a canal to itself is no shorter than with its gate always fully open" {
  set_time_limit(120s)
  var rng = random.new(each(0..1000))
  farm = built(lone_field(edit rng))
  fullest = simulation.forecast(farm, open_for(farm, farm.hours, [farm.gates[0].capacity]))
  for unmet in planner.plan(farm).unmet {
    shortfalls.Shortfall { hour, litres, .. } = unmet.shortfall
    unavoidable = max(farm.fields[0].target() - fullest.volumes_after(hour)[0], 0)
    expect 2 * (litres - unavoidable) <= farm.fields[0].area_m2
  }
}
