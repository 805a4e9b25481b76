// Sends water to a held field through small fields of every sort. These tests use no simulator to
// say what's right: what goes in at the top, and isn't stored on the way, has to arrive.
import random { Rng }
import ./drawn { pick, thousandths }
import ./planner
import ./samples { built, hillside, open_for, paddy, sluice, sprayed }
import ./simulation
import ./survey { Metres, Survey }

// The held field is dry, and far below the others.
const room_litres = 100_000

// Up to three small fields in a row, on level, falling or rising floors just below the canal. Each
// either spills to the held field, or is too deep to spill. The gates are listed in any order.
fn detour(edit rng: Rng) -> Survey {
  var fields = List<survey.Field>(), gates = List<survey.Gate>(), from = "canal"
  for at in 0..1 + rng.below(3) {
    floor = Metres.units(20_000 - pick(edit rng, [10, 20, 20, 300]))
    (overflow_mm, below) = if rng.chance(0.3) { (5, "held") } else { (400, "drain") }
    fields.push(survey.Field {
      ..paddy("f{at}", floor, 0, below),
      area_m2: pick(edit rng, [1, 2, 10, 20, 60]),
      target_mm: 0,
      overflow_mm,
    })

    gates.push(sluice("g{at}", from, "f{at}"))
    from = "f{at}"
  }

  gates.push(sluice("out", from, "held"))
  rng.shuffle(edit gates)
  fields.push(survey.Field { ..paddy("held", 1, 0), target_mm: 100 })
  hillside(fields, gates, [sprayed("held", 0, 24)])
}

// The most that the small fields can hold, below their brims and the canal's level.
fn storage(given: Survey) -> Int {
  given.fields
    .filter(field => field.name != "held")
    .sum(field => field.area_m2 * min(field.overflow_mm, 20_000 - field.elevation_m.units))
}

test "the check passes a flow that fits, and no small fields can hide one that doesn't" {
  set_time_limit(120s)
  var rng = random.new(each(0..600))
  given = detour(edit rng)
  farm = built(given)
  hours = pick(edit rng, [2, 5, 24])
  fitting = Size(room_litres / hours)
  flooding = Size((room_litres + storage(given)) / hours + 1)
  for (litres_per_hour, fits) in [(fitting, true), (flooding, false)] {
    opened = open_for(farm, hours, farm.gates.map(_ => litres_per_hour))
    expect simulation.forecast(farm, opened).keeps_holds() == fits
  }
}

test "a plan sends no more through small fields than the held field can take" {
  set_time_limit(120s)
  var rng = random.new(each(0..300))
  var given = detour(edit rng)
  notch = thousandths(pick(edit rng, [1, 1000, 5000, 10_000]))
  for edit gate in given.gates { gate.notch_m3h = notch }
  settings = planner.plan(built(given)).schedule.settings
  expect settings.sum(gates => gates.min() else 0) <= room_litres + storage(given)
}
