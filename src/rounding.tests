import ./planner
import ./samples { built, hillside, notched, paddy, sluice, sprayed }
import ./survey { Survey }

// The litres an hour that each gate is set to, shift by shift.
fn planned_settings(given: Survey) -> Course {
  planner.plan(built(given)).schedule.settings.chunks(given.shift_hours).map(hours => hours[0])
}

// A field that's to be kept full, and loses 8 m3 a day.
fn brimful(name: Str, elevation_m: survey.Metres) -> survey.Field {
  survey.Field { ..paddy(name, elevation_m, 100, loss: 8), target_mm: 100 }
}

test "a gate is rounded down where it would flood a held field, and makes that up later" {
  gates = [notched(sluice("a", "canal", "held"), 0.1), notched(sluice("b", "canal", "free"), 0.1)]
  given =
    hillside([brimful("held", 2), brimful("free", 1)], gates, [sprayed("held", 0, 48)], days: 2)
  expect planned_settings(given) == [[300, 300], [300, 400], [400, 300], [300, 300]]
}

test "a gate is rounded down where it would use up freeboard that the fallback keeps" {
  gates = [notched(sluice("in", "canal", "a"), 0.1)]
  given = hillside([paddy("a", 1, loss: 8)], gates, [sprayed("a", 0, 48)], days: 2)
  expect planned_settings(Survey { ..given, freeboard_mm: 50 }) == [[300], [300], [400], [300]]
  expect planned_settings(Survey { ..given, freeboard_mm: 49 }) == [[300], [400], [300], [300]]
}

test "a gate that makes room for rain is rounded up, though the flood would come shifts later" {
  // The field has to lose 10 m3 in the second shift, which is 0.834 m3/h.
  gates = [notched(sluice("out", "a", each("drain", "b")), 0.4)]
  given = hillside([paddy("a", 2), paddy("b", 1)], gates, [sprayed("a", 24, 72)], days: 3)
  expect planned_settings(Survey { ..given, rain_mm_per_day: [0, 0, 60] })
    == [[0], [1200], [0], [0], [0], [0]]
}

test "a gate without notches gives way where no notch of another is safe, and the rest don't" {
  // With the step shut, a overflows into one held field, and a single notch floods the other.
  a = survey.Field { ..paddy("a", 3, 100, "below", loss: 12), target_mm: 100 }
  fields = [a, paddy("below", 2, 100), brimful("held", 2), brimful("free", 1)]
  gates = [
    sluice("in", "canal", "a"),
    notched(sluice("own", "canal", "free"), 0.1),
    notched(sluice("step", "a", "held"), 5),
  ]
  given = hillside(fields, gates, [sprayed("below", 0, 24), sprayed("held", 0, 24)])
  expect planned_settings(given) == [[500, 300, 0], [500, 400, 0]]
}

test "a gate with millions of notches to make up is turned back without trying each one" {
  // The intake has to give way to the step's one notch, and can't make that up without a flood.
  a = survey.Field { ..paddy("a", 3, 100, "below", loss: 12), target_mm: 100 }
  fields = [a, paddy("below", 2, 100), brimful("held", 2)].map(field => survey.Field {
    ..field,
    area_m2: 100_000_000,
  })

  gates = [
    notched(sluice("in", "canal", "a", 500_000), 0.002),
    notched(sluice("step", "a", "held", 500_000), 500_000),
  ]
  holds = [sprayed("below", 0, 24), sprayed("held", 0, 24)]
  expect planned_settings(hillside(fields, gates, holds, inflow: [500_000]))
    == [[50_000_000, 0], [50_000_000, 0]]
}

test "two notches aren't used together if they would flood a held field beyond a ditch" {
  fields = [
    paddy("ditch", 100, 0, area_m2: 10, target_mm: 0, overflow_mm: 300),
    paddy("held", 99, 0, target_mm: 90),
  ]
  gates = [
    notched(sluice("in", "canal", "ditch", 50), 10),
    notched(sluice("out", "ditch", "held", 50), 10),
  ]
  given = hillside(fields, gates, [sprayed("held", 0, 240)], inflow: [50], canal_m: 100.3)
  expect planned_settings(given).all(settings => settings[0] == 0 or settings[1] == 0)
}

test "there's no safe plan if the only safe flows lie between two notches" {
  // Before the rain, a has to lose 10 m3, and b only has room for 14.
  fields = [paddy("a", 2), paddy("b", 1, 26)]
  gates = [notched(sluice("ab", "a", "b"), 0.55)]
  var given = hillside(fields, gates, [sprayed("a", 24, 48), sprayed("b", 0, 48)], days: 2)
  given.rain_mm_per_day = [0, 60]
  expect planned_settings(given) == [[0], [1100], [0], [0]]

  given.gates[0].notch_m3h = 0.7
  expect planned_settings(given) fails planner.NoSafePlan { .. }
}
