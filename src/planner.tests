import ./samples { built, hillside, notched, paddy, sluice, sprayed }
import ./shortfalls { Blocker }
import ./survey { Survey }

// Each field's depth when the plan ends, and what blocks the short ones then, from the top down.
data Ending { depths: List<Int>, blockers: List<Blocker> = [] }

fn ending(given: Survey) -> Ending {
  farm = built(given)
  made = plan(farm)
  volumes = made.forecast.volumes_after(farm.hours)
  Ending {
    depths: List.filled_by(volumes.size, at => farm.fields[at].depth_mm(volumes[at])),
    blockers: made.unmet
      .filter(unmet => unmet.shortfall.hour == farm.hours)
      .flat_map(unmet => unmet.blockers),
  }
}

test "a chain of fields is filled to its targets" {
  fields = [paddy("a", 3, 0, loss: 5), paddy("b", 2, 20, loss: 7), paddy("c", 1, 49)]
  gates = [sluice("in", "canal", "a"), sluice("ab", "a", "b"), sluice("bc", "b", "c")]
  expect ending(hillside(fields, gates)) == Ending { depths: [50, 50, 50] }
}

test "scarce water brings fields to the same fraction of their targets, wherever they lie" {
  deep = survey.Field { ..paddy("b", 1, 0), target_mm: 100, area_m2: 2500 }
  gates = [sluice("in", "canal", "a"), sluice("ab", "a", "b")]
  expect ending(hillside([paddy("a", 2, 0), deep], gates, inflow: [5]))
    == Ending { depths: [20, 40], blockers: [:source_used_up(0), :source_used_up(0)] }
}

test "a field gives away its surplus, and nothing that it needs" {
  given = hillside([paddy("a", 2, 60), paddy("b", 1, 0)], [sluice("ab", "a", "b")])
  expect ending(given) == Ending { depths: [50, 10], blockers: [:unconnected] }
}

test "no water passes through a held field until its hold ends" {
  fields = [paddy("a", 2, 40), paddy("b", 1, 20)]
  gates = [sluice("in", "canal", "a"), sluice("ab", "a", "b")]
  expect ending(hillside(fields, gates, [sprayed("a", 0, 24)]))
    == Ending { depths: [50, 20], blockers: [:held_above(0)] }
  expect ending(hillside(fields, gates, [sprayed("a", 0, 12)])) == Ending { depths: [50, 50] }
}

test "a shared gate opens only as far as a held neighbor has room" {
  given = hillside(
    [paddy("a", 2, 90), paddy("b", 1, 20)],
    [sluice("fork", "canal", "a b")],
    [sprayed("a", 0, 24)],
  )
  expect ending(given) == Ending { depths: [100, 30], blockers: [:would_leak(0, 0)] }
}

test "a neighbor's overflow isn't sent through a held field" {
  fields = [paddy("a", 3, 95, "held"), paddy("b", 2, 20), paddy("held", 1, 95)]
  expect ending(hillside(fields, [sluice("fork", "canal", "a b")], [sprayed("held", 0, 24)]))
    == Ending { depths: [100, 30, 100], blockers: [:would_leak(0, 2)] }
}

test "water takes a longer way round a held field" {
  fields = [paddy("held", 4, 100), paddy("x", 3), paddy("y", 2), paddy("b", 1, 20)]
  gates = [
    sluice("fork", "canal", "held b"),
    sluice("in", "canal", "x"),
    sluice("round", "x", "y b"),
  ]
  expect ending(hillside(fields, gates, [sprayed("held", 0, 24)]))
    == Ending { depths: [100, 50, 80, 50] }
}

test "a field is filled above its target to push water into a level neighbor" {
  deep = survey.Field { ..paddy("b", 1), target_mm: 70 }
  gates = [sluice("in", "canal", "a"), sluice("ab", "a", "b")]
  expect ending(hillside([paddy("a", 1), deep], gates)) == Ending { depths: [70, 70] }
}

test "a field is filled as far as its brim to push water onto a neighbor's higher floor" {
  gates = [sluice("in", "canal", "a"), sluice("ab", "a", "b")]
  (floor, expected) = each<(survey.Metres, Ending)>(
    (1.03, Ending { depths: [50, 80] }),
    (1.08, Ending { depths: [20, 100], blockers: [:too_low(1)] }),
    (1.1, Ending { depths: [0, 50], blockers: [:too_low(1)] }),
    (1.101, Ending { depths: [0, 50], blockers: [:uphill(1, 0)] }),
  )
  expect ending(hillside([paddy("a", 1), paddy("b", floor, 0)], gates)) == expected
}

test "a field's surplus feeds a field on a higher floor" {
  fields = [paddy("a", 100, 120, overflow_mm: 150), paddy("b", 100.02, 10, overflow_mm: 120)]
  gates = [sluice("intake", "canal", "a", 40), sluice("ab", "a", "b", 40)]
  expect plan(built(hillside(fields, gates, inflow: [20], canal_m: each(20, 120)))).unmet.is_empty()
}

test "a narrow gate, high ground and a low canal are each named" {
  expect ending(hillside([paddy("a", 1, 0)], [sluice("in", "canal", "a", 1)]))
    == Ending { depths: [24], blockers: [:gate_full(0)] }

  intake = sluice("in", "canal", "a")
  expect ending(hillside([paddy("a", 21, 0)], [intake]))
    == Ending { depths: [0], blockers: [:uphill(0, 0)] }
  expect ending(hillside([paddy("a", 19.97, 0)], [intake]))
    == Ending { depths: [30], blockers: [:too_low(0)] }
}

test "a field is raised to a high sill for its neighbor, even if that takes several shifts" {
  gates = [sluice("in", "canal", "a", 1), sluice("ab", "a", "b", sill_mm: 80)]
  expect ending(hillside([paddy("a", 2), paddy("b", 1, 40)], gates, days: 2))
    == Ending { depths: [80, 50] }
}

test "a field with no gate is fed by overflow, unless the field above is held" {
  fields = [paddy("a", 2, 50, "b"), paddy("b", 1, 20)]
  gates = [sluice("in", "canal", "a")]
  expect ending(hillside(fields, gates)) == Ending { depths: [100, 50] }
  expect ending(hillside(fields, gates, [sprayed("a", 0, 24)]))
    == Ending { depths: [50, 20], blockers: [:held_above(0)] }
}

test "a field with two sources leaves the scarce one to a field that has no other" {
  gates = [sluice("ca", "canal", "a"), sluice("sa", "spring", "a"), sluice("cb", "canal", "b")]
  var given = hillside([paddy("a", 2, 0), paddy("b", 1, 26)], gates, inflow: [1])
  given.sources.push(survey.Source { name: "spring", elevation_m: 5, inflow_m3h: [10] })
  expect ending(given) == Ending { depths: [50, 50] }
}

test "a field stocks up before a hold cuts it off, or the canal runs dry" {
  fields = [paddy("a", 2, loss: 10), paddy("b", 1, loss: 10)]
  gates = [sluice("in", "canal", "a"), sluice("ab", "a", "b")]
  given = each(
    hillside(fields, gates, [sprayed("a", 24, 96)], days: 4),
    hillside(fields, gates, inflow: [9, 0, 0, 0], days: 4),
  )
  expect plan(built(given)).unmet.is_empty() and ending(given) == Ending { depths: [50, 50] }
}

test "surplus goes to a neighbor first, then to the drain, and nowhere during a hold" {
  fields = [paddy("a", 2, 90), paddy("b", 1, 40)]
  gates = [sluice("out", "a", "drain"), sluice("ab", "a", "b")]
  expect ending(hillside(fields, gates)) == Ending { depths: [50, 50] }
  expect ending(hillside(fields, gates, [sprayed("a", 0, 24)])).depths == [90, 40]
}

test "a neighbor is drained so that a shared gate doesn't flood the held field below it" {
  fields = [paddy("a", 3, 100, "held"), paddy("b", 2, 0), paddy("held", 1, 100)]
  gates = [sluice("fork", "canal", "a b"), sluice("out", "a", "drain")]
  expect plan(built(hillside(fields, gates, [sprayed("held", 0, 24)]))).unmet.is_empty()
}

test "surplus isn't drained while a neighbor is still waiting for it" {
  gates = [sluice("out", "a", "drain"), sluice("ab", "a", "b", 1)]
  expect ending(hillside([paddy("a", 2, 100), paddy("b", 1, 10)], gates, days: 2))
    == Ending { depths: [60, 50] }
}

test "a full field isn't drawn down while its overflow is feeding another" {
  fields = [paddy("a", 3, 100, "b"), paddy("b", 2, 0), paddy("c", 1, 40)]
  gates = [sluice("in", "canal", "a"), sluice("ac", "a", "c")]
  var given = hillside(fields, gates, inflow: [1])
  given.shift_hours = 24
  expect ending(given) == Ending {
    depths: [100, 24, 40],
    blockers: [:source_used_up(0), :needed_by(1), :source_used_up(0)],
  }
}

test "a high source takes over where a low one can't fill a field" {
  gates = [sluice("low", "canal", "a"), sluice("high", "spring", "a b")]
  var given = hillside([paddy("a", 19.97, 30, loss: 12), paddy("b", 1, 100)], gates)
  given.sources.push(survey.Source { name: "spring", elevation_m: 25, inflow_m3h: [10] })
  expect ending(given) == Ending { depths: [50, 100] }
}

test "a field that's being raised for its neighbor isn't drained meanwhile" {
  gates = [sluice("in", "canal", "a", 1), sluice("out", "a", "drain")]
  expect ending(hillside([paddy("a", 2, 50, "b"), paddy("b", 1, 20)], gates))
    == Ending { depths: [74, 20], blockers: [:gate_full(0)] }
}

test "water is pushed along a row of level fields" {
  fields = List.filled_by(5, at => paddy("f{at}", 1, 30, loss: 7))
  var gates = List.filled_by(4, at => sluice("g{at}", "f{at}", "f{at + 1}", sill_mm: 20))
  gates.push(sluice("in", "canal", "f0"))
  expect ending(hillside(fields, gates, days: 2)).blockers.is_empty()
}

test "a short field isn't told about gates that only lead back from itself" {
  fields = [paddy("a", 1), paddy("b", 1, 20)]
  gates = [sluice("ab", "a", "b"), sluice("ba", "b", "a")]
  expect ending(hillside(fields, gates, [sprayed("b", 0, 24)])).blockers == [:unconnected]

  fields_on_steps = [paddy("a", 2), paddy("b", 1, 20)]
  expect ending(hillside(fields_on_steps, gates)).blockers == [:unconnected]
}

test "a short field isn't told about its own spillway, when a gate leads back up from below" {
  fields = [paddy("b", 1.02, 20, "a"), paddy("a", 1)]
  expect ending(hillside(fields, [sluice("ab", "a", "b")], [sprayed("b", 0, 24)])).blockers
    == [:unconnected]
}

test "the gate that's blamed for a leak is one that sends water toward the held field" {
  // Since c is too full to take its share, half of what comes in overflows from a.
  fields = [paddy("a", 3, 100, "held"), paddy("c", 3, 100), paddy("b", 2, 0), paddy("held", 1, 100)]
  gates = [sluice("in", "canal", "a"), sluice("step", "a", "b c", sill_mm: 100)]
  expect ending(hillside(fields, gates, [sprayed("held", 0, 24)])).blockers == [:would_leak(0, 3)]
}

test "a field isn't said to be short for its own sake" {
  // All that the fork could add for b is what a is already overflowing into it.
  full = survey.Field { ..paddy("a", 3, 100, "b"), target_mm: 100 }
  fields = [full, paddy("b", 2, 0), paddy("c", 1)]
  gates = [sluice("in", "canal", "a b", 1), sluice("fork", "a", "b c")]
  expect ending(hillside(fields, gates)).blockers == [:gate_full(0)]
}

test "scarce water isn't piled up behind a sill that it can't reach, while another field dries" {
  wide = survey.Field { ..paddy("a", 3, 70, loss: 5), area_m2: 10_000 }
  fields = [wide, paddy("b", 2, 10, loss: 5), paddy("c", 1, 40, loss: 10)]
  gates = [
    sluice("in", "canal", "a"),
    sluice("ab", "a", "b", sill_mm: 95),
    sluice("own", "canal", "c"),
  ]
  expect ending(hillside(fields, gates, inflow: [3], days: 4)).depths == [74, 0, 50]
}

test "a trickle by another gate doesn't make it worth piling scarce water up behind a sill" {
  wide = survey.Field { ..paddy("a", 3, 70), area_m2: 10_000 }
  gates = [
    sluice("in", "canal", "a"),
    sluice("ab", "a", "b", sill_mm: 95),
    sluice("trickle", "canal", "b", 0.04),
    sluice("own", "canal", "c"),
  ]
  fields = [wide, paddy("b", 2, 10), paddy("c", 1, 30)]
  expect ending(hillside(fields, gates, inflow: [3])).depths == [75, 11, 50]
}

test "a field is told what stopped it, even if others then use up the canal" {
  // Day 1 has water to spare, and c stocks up on all of it.
  thirsty = survey.Field { ..paddy("c", 1), area_m2: 10_000, loss_mm_per_day: [0, 40] }
  (fields, outlets, cause) = each<(List<survey.Field>, Str, Blocker)>(
    ([paddy("held", 3, 100), paddy("b", 2, 20), thirsty], "held b", :would_leak(0, 0)),
    ([paddy("held", 3, 100), paddy("b", 19.97, 30), thirsty], "b", :too_low(0)),
  )
  gates = [sluice("g", "canal", outlets), sluice("own", "canal", "c")]
  given = hillside(fields, gates, [sprayed("held", 0, 48)], inflow: [5, 0], days: 2)
  expect plan(built(given)).unmet[0].blockers.has(cause)
}

test "a gate that can bring no water doesn't stop a field being fed by overflow" {
  fields = [
    paddy("a", 3, 50, "b"),
    paddy("b", 2, 0),
    survey.Field { ..paddy("x", 2, 0), target_mm: 0 },
  ]
  useless = each<List<survey.Gate>>(
    [sluice("xb", "x", "b")],
    [sluice("xb", "x", "b"), sluice("bx", "b", "x")],
    [sluice("broken", "canal", "b", 0)],
  )
  expect ending(hillside(fields, useless + [sluice("in", "canal", "a")]))
    == Ending { depths: [100, 50, 0] }
}

test "a gate up to a floor that the canal can't rise above doesn't stop feeding by overflow" {
  // The canal can fill x to 2 m, and so y as well, although y's own brim is higher.
  x = survey.Field { ..paddy("x", 1.9, 0), target_mm: 0 }
  y = survey.Field { ..paddy("y", 1.95, 0), target_mm: 0 }
  gates = [
    sluice("in", "canal", "a"),
    sluice("cx", "canal", "x"),
    sluice("xy", "x", "y"),
    sluice("up", each("x", "y"), "b"),
  ]
  expect plan(built(hillside([paddy("a", 3, 50, "b"), paddy("b", 2, 0), x, y], gates))).unmet
    .is_empty()
}

// One portion at a time, this would outlast the test's time limit.
test "a wide field is soon raised to its sill, even for a gate that only carries a trickle" {
  fields =
    [paddy("a", 2, 50), paddy("b", 1, 0)].map(small => survey.Field { ..small, area_m2: 1_000_000 })
  gates = [sluice("in", "canal", "a", 50_000), sluice("ab", "a", "b", 0.001, sill_mm: 90)]
  farm = built(Survey { ..hillside(fields, gates, inflow: [50_000]), shift_hours: 1 })
  volumes = plan(farm).forecast.volumes_after(24)
  expect farm.fields[0].depth_mm(volumes[0]) == 90 and volumes[1] == 24
}

// The depths after each day but the last, on which 60 mm of rain falls.
fn before_storm(take given: Survey) -> List<List<Int>> {
  given.rain_mm_per_day = List<survey.DailyRain>.filled(given.days, 0)
  given.rain_mm_per_day[given.days - 1] = 60
  farm = built(given)
  made = plan(farm)
  List.filled_by(given.days - 1, day => {
    volumes = made.forecast.volumes_after(24 * (day + 1))
    List.filled_by(volumes.size, at => farm.fields[at].depth_mm(volumes[at]))
  })
}

test "water is let out through a neighbor that has no room to spare either" {
  fields = [paddy("a", 3), paddy("b", 2, 40), paddy("c", 1)]
  gates = [sluice("ab", "a", "b"), sluice("bc", "b", "c")]
  given = hillside(fields, gates, [sprayed("a", 24, 48), sprayed("b", 24, 48)], days: 2)
  expect before_storm(given) == [[40, 40, 60]]
  expect before_storm(Survey { ..given, freeboard_mm: 10 }) == [[30, 30, 80]]
}

test "two fields share the room in a held neighbor" {
  fields = [paddy("a", 3, 52), paddy("b", 2, 52), paddy("c", 1, 16)]
  gates = [sluice("ac", "a", "c"), sluice("bc", "b", "c")]
  treatments = [sprayed("a", 24, 48), sprayed("b", 24, 48), sprayed("c", 0, 48)]
  expect before_storm(hillside(fields, gates, treatments, days: 2)) == [[40, 40, 40]]
}

test "a field keeps its target until it has to be lowered, by an outfall or through a neighbor" {
  gates = [sluice("in", "canal", "a"), sluice("out", "a", each("drain", "b"))]
  given = hillside([paddy("a", 2, 20), paddy("b", 1)], gates, [sprayed("a", 48, 72)], days: 3)
  expect before_storm(given).map(depths => depths[0]) == [50, 40]
}

test "water that has to be let out goes to a short neighbor before the drain" {
  gates = [sluice("out", "a", "drain"), sluice("ab", "a", "b")]
  given = hillside([paddy("a", 2), paddy("b", 1, 20)], gates, [sprayed("a", 24, 48)], days: 2)
  expect before_storm(given) == [[40, 30]]
}

test "a shared gate serves a neighbor while the field that needs room can still drain" {
  gates = [sluice("fork", "canal", "a b"), sluice("out", "a", "drain")]
  given = hillside([paddy("a", 2), paddy("b", 1, 20)], gates, [sprayed("a", 24, 48)], days: 2)
  expect before_storm(Survey { ..given, shift_hours: 24 }) == [[40, 50]]
}

test "a field that was lowered is told why, even if no gate could refill it" {
  given = hillside([paddy("a", 2)], [sluice("out", "a", "drain")], [sprayed("a", 12, 48)])
  expect ending(Survey { ..given, freeboard_mm: 60 })
    == Ending { depths: [40], blockers: [:unconnected, :room_kept(0)] }
}

test "a field that was short anyway is only told of notches that cost it over half a millimetre" {
  // In the first hour, all of the canal's flow is rounded down to 2 m3.
  (inflow, blockers) = each<(survey.Flow, List<Blocker>)>(
    (2.5, [:source_used_up(0)]),
    (2.501, [:source_used_up(0), :notches]),
  )
  given = hillside([paddy("a", 1, 0)], [notched(sluice("in", "canal", "a"), 2)], inflow: [inflow])
  expect plan(built(Survey { ..given, shift_hours: 1 })).unmet[0].blockers == blockers
}

// Before the storm, a and b can only be made safe by opening both of their gates.
fn only_safe_wide_open(others: [survey.Field], gates: [survey.Gate]) -> Survey {
  fields: List<survey.Field> = [
    paddy("a", 9, 90, "b"),
    survey.Field { ..paddy("b", 8, 30), area_m2: 500 },
  ]
  needed: List<survey.Gate> = [sluice("ab", "a", "b", 1.25), sluice("out", "b", "drain", 1.875)]
  given = hillside(fields + others, needed + gates, [sprayed("b", 24, 48)], days: 2)
  Survey { ..given, shift_hours: 24 }
}

test "gates with notches can be wide open too" {
  var given = only_safe_wide_open([], [])
  for edit gate in given.gates { gate.notch_m3h = 0.7 }
  expect before_storm(given) == [[60, 0]]
}

test "a plan that needs some gates wide open still serves the other freeboards and targets" {
  // Wide open, p would drain into q, and leave it just 4 mm of room.
  others = [paddy("p", 3), paddy("q", 2, 12), paddy("dry", 1, 0)]
  gates = [sluice("pq", "p", "q", 1), sluice("cq", "canal", "q"), sluice("own", "canal", "dry")]
  var given = Survey { ..only_safe_wide_open(others, gates), freeboard_mm: 20 }
  given.treatments.push(sprayed("q", 24, 48))
  expect before_storm(given) == [[60, 0, 50, 20, 50]]
}
