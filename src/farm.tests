import ./samples { built, hillside, notched, paddy, sluice, sprayed }

fn complaint(given: Survey) -> Text {
  _ = Farm.new(given) catch e { return e.message }
  "none"
}

test "fields and gates are put in order from the top down" {
  farm = built(
    hillside(
      [paddy("low", 1), paddy("high", 2, overflows_to: "low")],
      [sluice("step", "high", "low"), sluice("intake", "canal", "high")],
    )
  )
  expect farm.fields.map(field => field.name) == ["high", "low"]
  expect farm.gates.map(gate => gate.name) == ["intake", "step"]
  expect farm.fields[0].spillway == :field(1) and farm.gates[1].from == :field(0)
}

test "a field is held from each of its treatments until that one's period ends" {
  treatments = [sprayed("a", 5, 7), sprayed("b", 3, 4), sprayed("a", -30, 2), sprayed("a", 6, 8)]
  farm = built(hillside([paddy("b", 1), paddy("a", 2)], [], treatments))
  hour = each(0..10)
  expect farm.fields[0].is_held(hour) == (hour is 0 | 1 | 5 | 6 | 7)
}

test "the hours' losses add up to each day's" {
  field = survey.Field { ..paddy("a", 1), area_m2: 333, loss_mm_per_day: [7, 0.5] }
  farm = built(hillside([field], [], days: 2))
  losses = List.filled_by(48, hour => farm.fields[0].loss(hour))
  expect losses[..24].sum() == 2331 and losses[24..].sum() == 167
}

test "rain is checked, rounded and spread just as a loss is" {
  field = survey.Field { ..paddy("a", 1), area_m2: 333, loss_mm_per_day: [7, 0.5] }
  var given = Survey { ..hillside([field], [], days: 2), rain_mm_per_day: [7, 0.5] }
  wet = built(given).fields[0]
  for hour in 0..48 { expect wet.rain(hour) == wet.loss(hour) }

  given.rain_mm_per_day = List<survey.DailyRain>.filled(each(0, 3), 1)
  expect complaint(given) == "the farm: rain_mm_per_day needs one figure, or one for each day"
}

test "the nearest setting is shut, whole notches or fully open, and the higher one in a tie" {
  gate = built(hillside([paddy("a", 1)], [notched(sluice("in", "canal", "a", 2.3), 1)])).gates[0]
  wishes = [-400, 499, 500, 1499, 2149, 2150, 2300, 9000]
  expect wishes.map(litres => gate.setting_at(gate.position_nearest(litres)))
    == [0, 0, 1000, 1000, 2000, 2300, 2300, 2300]
}

test "a gate that makes no sense is refused" {
  (gate, problem) = each(
    (sluice("g", "a", "c"), "there is no place called c"),
    (sluice("g", "a", ""), "it leads nowhere"),
    (sluice("g", "a", "a"), "it names a twice"),
    (sluice("g", "a", "b b"), "it names b twice"),
    (sluice("g", "a", "canal"), "it can't feed a source"),
    (sluice("g", "drain", "a"), "it can't draw from the drain"),
    (sluice("g", "canal", "a", sill_mm: 5), "only a gate out of a field has a sill"),
    (
      sluice("g", "a", "b", sill_mm: 101),
      "its sill is above the depth at which its field overflows",
    ),
    (survey.Gate { ..sluice("g", "a", "b"), shares: [1, 2] }, "it needs one share for each outlet"),
  )
  expect complaint(hillside([paddy("a", 2), paddy("b", 1)], [gate])) == "gate g: {problem}"
}

test "a spillway has to run downhill, even into a full field" {
  below = each(paddy("b", 3), paddy("b", 2), survey.Field { ..paddy("b", 1.99), overflow_mm: 111 })
  expect complaint(hillside([paddy("a", 2, overflows_to: "b"), below], []))
    .contains("must overflow")
}

test "other mistakes in a survey are refused" {
  a = paddy("a", 1)
  gate = sluice("g", "canal", "a")
  expect complaint(hillside([a, a], [])) == "a: that name is already taken"
  expect complaint(hillside([paddy("drain", 1)], [])) == "drain: that name is already taken"
  expect complaint(hillside([a], [gate, gate])) == "gate g: that name is already taken"
  expect complaint(hillside([a], [], [sprayed("A", 0, 1)])).contains("no field called A")
  expect complaint(hillside([paddy("a", 1, 101)], [])).contains("above overflow_mm")
  expect complaint(hillside([a], [], inflow: [1, 2], days: 3)).contains("one for each day")
}

test "a plan has to end on the calendar" {
  var given = hillside([paddy("a", 1)], [], days: 2)
  given.start = Time.read("9999-12-29 23:00") else panic("that's a time")
  expect complaint(given) == "none"

  given.start = given.start.plus(1)
  expect complaint(given) == "the plan runs past the year 9999"
}
