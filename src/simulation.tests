import ./samples { built, hillside, open_for, paddy, sluice, sprayed }
import ./survey { Survey }

// Opens the first gate for the first few hours.
fn opened(given: Survey, hours: Int, litres_per_hour: Size) -> Forecast {
  farm = built(given)
  forecast(farm, open_for(farm, hours, [litres_per_hour]))
}

fn Forecast.bad_hours(self) -> List<Int> {
  List.filled_by(@hours.size, at => Int(at)).filter(at => not @hours[at].breaches.is_empty())
}

test "a day's water is all accounted for" {
  given = hillside([paddy("a", 1, loss: 24)], [sluice("g", "canal", "a")], inflow: [40])
  expect opened(given, 2, 31_000).balance() == Balance {
    at_start: 50_000,
    inflow: 960_000,
    unused: 898_000,
    lost: 24_000,
    drained: 10_000,
    at_end: 78_000,
  }
}

test "a gate out of a held field is a breach for just the hours of the hold, even if it runs dry" {
  gate = sluice("g", "a", "drain", sill_mm: each(0, 60))
  result = opened(hillside([paddy("a", 1)], [gate], [sprayed("a", 2, 4)]), 6, 1000)
  expect result.bad_hours() == [2, 3] and not result.keeps_holds()
  expect result.hours[2].breaches == [Breach { field: 0, cause: :open_gate(0) }]
}

test "a shared gate may fill a held field to its brim, but not over it" {
  given = hillside(
    [paddy("a", 2), paddy("b", 1, 90)],
    [sluice("g", "canal", "a b")],
    [sprayed("b", 0, 24)],
  )
  expect opened(given, 2, 10_000).keeps_holds()
  expect opened(given, 2, 10_002).hours[1].breaches == [Breach { field: 1, cause: :overflow }]
}

test "overflow from above that runs through a held field is a breach" {
  fields = [paddy("a", 2, 100, "b"), paddy("b", 1, 90)]
  given = hillside(fields, [sluice("g", "canal", "a")], [sprayed("b", -5, 99)])
  expect opened(given, 3, 10_000).bad_hours() == [1, 2]
}

test "a gate that would let held water run backward is a breach" {
  fields = [paddy("held", each(2, 2.5), 80), paddy("a", 2), paddy("b", 1)]
  given = hillside(fields, [sluice("g", "a", "b held")], [sprayed("held", 0, 24)])
  expect opened(given, 1, 1000).hours[0].breaches == [Breach { field: 0, cause: :backflow(0) }]
}

test "a dry canal is a breach for as long as the held field has water, and a trickle is none" {
  // The field loses 10 mm an hour, so it begins hour 2 with water and ends it with none.
  (inflow, expected) = each<(survey.Flow, List<Int>)>((0, [0, 1, 2]), (0.001, []))
  given = hillside(
    [paddy("held", 1, 25, loss: 240)],
    [sluice("g", "canal", "held")],
    [sprayed("held", 0, 24)],
    inflow: [inflow],
  )
  expect opened(given, 6, 1000).bad_hours() == expected
}

test "a held field gets its share of what a full neighbor can't take, wherever it's listed" {
  // The canal brings 108 m3, so b and held get 54 each, and held has room for 40.
  fields = [paddy("full", 19.95), paddy("held", 2, 60), paddy("b", 1, 0)]
  fork = sluice("g", "canal", each("b held full", "held b full"))
  result = opened(hillside(fields, [fork], [sprayed("held", 0, 24)], inflow: [9]), 12, 100_000)
  expect not result.keeps_holds() and result.balance().drained == 14_000
}
