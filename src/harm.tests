import ./samples { built, hillside, paddy, sluice, sprayed }

// Both held fields are full, with ceilings 10 mm lower. The canal can reach `boxed` through a small
// field, which only passes on 4 m3 in an hour of the figures.
fn first_hour(settings: [Size]) -> List<Harm> {
  fields = [
    paddy("box", 19.7, 100, "boxed", area_m2: 20),
    paddy("boxed", 2, 100),
    paddy("drained", 1, 100),
  ]
  gates = [sluice("in", "canal", "box"), sluice("out", "drained", "drain")]
  farm = built(hillside(fields, gates, [sprayed("boxed", 0, 1), sprayed("drained", 0, 1)]))
  var water = Water.at_start(farm)
  play_hour(farm, Ceilings.new(farm, (_, _) => 90_000), 0, edit water, settings)
}

fn total(harms: [Harm]) -> Trouble {
  var trouble = Trouble {}
  for harm in harms { trouble.add(harm) }
  trouble
}

test "an hour's harms are its breaches, then its hidden floods, and then its passed ceilings" {
  harms = first_hour([50_000, 10_000])
  expect harms == [
    :leak(Breach { field: 1, cause: :overflow }, 4000),
    :leak(Breach { field: 2, cause: :open_gate(1) }, 10_000),
    :leak(Breach { field: 1, cause: :overflow }, 50_000),
    :too_deep(1, 10_000),
  ]
  expect total(harms) == Trouble { gate_breaches: 1, excess_litres: 64_000 }
}

test "one open gate out of a held field is more trouble than any flood" {
  expect total(first_hour([0, 1])) > total(first_hour([100_000, 0]))
}
