const example_bytes: [u8] = embed "../examples/terraces.json"

fn example() -> Text { example_bytes.utf8_lossy() }

fn complaint(text: Str) -> Text {
  _ = parse(text) catch e { return "{e}" }
  "none"
}

test "the example is read, with its defaults" {
  survey = parse(example())
  expect survey.shift_hours == 12 and survey.gates[0].sill_mm == 0
  expect survey.fields[2].elevation_m == 101.8
  expect survey.treatments[0].applied.hours_after(survey.start) == -48
}

test "a misspelled name or a bad value is refused, and named" {
  (good, bad, place) = each(
    (`"treatments"`, `"treatment"`, "treatment"),
    (`"days": 3`, `"days": 3, "treatments": []`, "treatments"),
    (`"area_m2": 2000`, `"area_m2": 0`, "fields[0].area_m2"),
    (`[12, 12, 8]`, `[12, -1, 8]`, "inflow_m3h[1]"),
    (`"days": 3`, `"days": 3, "shift_hours": 5`, "shift_hours"),
    (`"days": 3`, `"days": 3, "rain_mm_per_day": [0, -1, 0]`, "rain_mm_per_day[1]"),
    (`"fork"`, `"fork", "notch_m3h": 0`, "gates[1].notch_m3h"),
    (`"fork"`, `"fork", "notch_m3h": -0.1`, "gates[1].notch_m3h"),
    (`"fork"`, `"fork", "notch_m3h": 0.0004`, "gates[1].notch_m3h"),
    (`"fork"`, `"fo\nrk"`, "gates[1].name"),
    (`04-29 06:00`, `04-29 06:30`, "treatments[0].applied"),
  )
  expect complaint(example().replace(good, bad)).contains(place)
}
