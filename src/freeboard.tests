import ./samples { built, hillside, paddy, sprayed }
import ./schedule { Schedule }

// The field starts at 50 mm, rises by a millimetre an hour for a day, and overflows at 100.
fn peaks_in_rain(freeboard_mm: Int, from: Int, until: Int) -> List<Peak> {
  var given = hillside([paddy("a", 1)], [], [sprayed("a", from, until)], days: 2)
  given.rain_mm_per_day = [24, 0]
  given.freeboard_mm = freeboard_mm
  farm = built(given)
  peaks(farm, simulation.forecast(farm, Schedule.all_shut(farm)))
}

test "only the end of a held hour counts, and the safe depth itself is safe" {
  expect peaks_in_rain(40, 0, 10).is_empty()
  expect peaks_in_rain(40, 0, 11) == [Peak { field: 0, hour: 11, room_mm: 39 }]
  expect peaks_in_rain(40, 48, 99).is_empty()
}

test "a peak is in the first held hour at which the field is deepest" {
  expect peaks_in_rain(40, -5, 99) == [Peak { field: 0, hour: 24, room_mm: 26 }]
  expect peaks_in_rain(40, 30, 99) == [Peak { field: 0, hour: 31, room_mm: 26 }]
}

test "a freeboard above the overflow depth is kept by a dry field" {
  var given = hillside([paddy("a", 1, 0)], [], [sprayed("a", 0, 24)])
  given.freeboard_mm = 101
  farm = built(given)
  expect peaks(farm, simulation.forecast(farm, Schedule.all_shut(farm))).is_empty()
}
