import random
import ./drawn { Kind, by_name, careless_schedule, random_survey, wet_survey }
import ./samples { built, hillside, paddy, sluice, sprayed }
import ./survey { Survey }
import ./unhindered

fn first_hour(given: Survey, settings: [Size], rounds: Size = most_rounds) -> Onward {
  farm = built(given)
  run_hour(farm, 0, farm.start_volumes(), settings, rounds)
}

// It holds a litre for each millimetre.
fn ditch(elevation_m: survey.Metres) -> survey.Field {
  survey.Field { ..paddy("ditch", elevation_m, 0), area_m2: 1, overflow_mm: 300 }
}

test "water goes on as the plain model says, to the litre" {
  set_time_limit(120s)
  var rng = random.new(each(0..400))
  kind = each(Kind.all)
  given = if rng.chance(0.5) { wet_survey(edit rng, kind) } else { random_survey(edit rng, kind) }
  farm = built(given)
  careless = careless_schedule(edit rng, farm)
  var volumes = farm.start_volumes()
  for hour, expected in unhindered.endings(given, by_name(farm, careless)) {
    found = run_hour(farm, hour, volumes, careless.settings[hour])
    expect found.volumes.map(litres => Int(litres)) == expected.litres
    expect found.floods.map(flood => farm.fields[flood.field].name) == expected.flooded
    volumes = found.volumes
  }
}

test "a gate gets the water that reaches a full field before the spillway does" {
  fields = [paddy("a", 3, 100, "b"), paddy("b", 2, 100), paddy("held", 1, 95)]
  gates = [sluice("in", "canal", "a"), sluice("on", "b", "held", sill_mm: 100)]
  expect first_hour(hillside(fields, gates, [sprayed("held", 0, 1)]), [20_000, 8000]).floods
    == [Flood { field: 2, litres: 3000 }]
}

test "a ditch doesn't lose its part of a scarce canal to another outlet, or to a later gate" {
  (intakes, settings, expected) = each<(List<survey.Gate>, List<Size>, List<Size>)>(
    ([sluice("fork", "canal", "ditch b")], [100_000], [0, 5000, 5000]),
    (
      [survey.Gate { ..sluice("fork", "canal", "b ditch"), shares: [7, 3] }],
      [100_000],
      [0, 3000, 7000],
    ),
    ([sluice("in", "canal", "ditch"), sluice("own", "canal", "b")], [7000, 9000], [0, 7000, 3000]),
  )
  fields = [ditch(each(19.9, 19.999)), paddy("a", 2, 0), paddy("b", 1, 0)]
  given = hillside(fields, intakes + [sluice("on", "ditch", "a")], inflow: [10])
  expect first_hour(given, settings + [100_000]).volumes == expected
}

test "the widest gates carry their whole settings through the smallest ditch, in a few rounds" {
  vast = survey.Field { ..paddy("held", 1, 0), area_m2: 10_000_000 }
  gates = [sluice("in", "canal", "ditch", 1_000_000), sluice("on", "ditch", "held", 1_000_000)]
  given = hillside([ditch(19.999), vast], gates, [sprayed("held", 0, 1)], inflow: [1_000_000])
  expect first_hour(given, [1_000_000_000, 1_000_000_000], rounds: 100)
    == Onward { volumes: [0, 1_000_000_000], floods: [] }
}

test "when the rounds run out, each gate is taken to carry the rest of its setting" {
  // The two paddies come level at about 70 mm.
  fields = [paddy("a", 1, 90), ditch(1), paddy("held", 1, 50)]
  gates = [sluice("in", "a", "ditch"), sluice("on", "ditch", "held")]
  given = hillside(fields, gates, [sprayed("held", 0, 1)])
  expect first_hour(given, [60_000, 60_000]).floods.is_empty()
  expect first_hour(given, [60_000, 60_000], rounds: 5).floods
    == [Flood { field: 2, litres: 10_000 }]
  expect first_hour(given, [50_000, 50_000], rounds: 5).floods.is_empty()
}
