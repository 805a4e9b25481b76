// Runs the command on farms that have to keep room for rain.
import json
import server/scenarios { CommandResult, run_command, write_file }
import ./main { expect_check, expect_csv, expect_plan, with_tool }
import ./samples { hillside, paddy, sluice, sprayed }
import ./survey { Survey }

test "a held field that overflows from rain fails the check" with scenarios {
  fields = [
    paddy("top", 103, 100, "east", loss: 6, area_m2: 2000, overflow_mm: 120),
    paddy("east", 102, 60, loss: 6),
    paddy("fallow", 101, 0, loss: 8, area_m2: 733, target_mm: 0, overflow_mm: 120),
  ]
  gates = [sluice("intake", "canal", "top", 40), sluice("step", "top", "east", 40)]
  var given = hillside(fields, gates, [sprayed("east", 0, 96)], inflow: [20], days: 2, canal_m: 120)
  given.rain_mm_per_day = [3.33, 42]
  printed = """
    Holding periods
      BROKEN: east (molinate) overflows 39.99 m3 into drain, from 2027-05-02 21:00 to 2027-05-03 06:00

    Depths in mm (* in a holding period)
      field   target  start  day 1  day 2
      top         50    100    107    120
      east        50    *60    *57   *100
      fallow       0      0      0     34

    Shortfalls
      Every field meets its target.

    Water balance in m3
        in the fields at the start  260.000
      + inflow                      960.000
      + rain                        169.217
      - inflow not taken            940.000
      - daily losses                 44.305
      - sent to the drain            39.990
      = in the fields at the end    364.922

    """
  expect_check(given, "intake,2027-05-01 06:00,2027-05-01 10:00,5", printed, exit_code: 1)
}

test "each held field that's above its safe depth gets one caution" with scenarios {
  fields = [
    paddy("west", 101, 110, loss: 12, overflow_mm: 120),
    paddy("east", 102, 60, loss: 6),
    paddy("plain", 100.5, 100, loss: 6, overflow_mm: 120),
    paddy("ditch", 100, 0, area_m2: 10, target_mm: 0, overflow_mm: 120),
    paddy("level", 99, 83, overflow_mm: 120),
  ]
  gates = [
    sluice("intake", "canal", "east", 40),
    sluice("cut", "plain", "ditch", 40),
    sluice("tail", "ditch", "drain", 40),
  ]
  treatments = [sprayed("east", 0, 96), sprayed("west", 0, 96), sprayed("level", 0, 96)]
  var given = hillside(fields, gates, treatments, inflow: [20], days: 2, canal_m: 120)
  given.rain_mm_per_day = [12, 0]
  given.freeboard_mm = 25
  printed = """
    Holding periods
      No treated water leaves its field.

    Cautions
      ditch is too small for its gates, so more water may pass through it than is shown
      east has only 4 mm of room for rain at 2027-05-02 06:00
      west has only 10 mm of room for rain at 2027-05-01 07:00

    Depths in mm (* in a holding period)
      field  target  start  day 1  day 2
      east       50    *60    *95    *89
      west       50   *110   *110    *98
      plain      50    100    106    100
      ditch       0      0     12     12
      level      50    *83    *95    *95

    Shortfalls
      Every field meets its target.

    Water balance in m3
        in the fields at the start  353.000
      + inflow                      960.000
      + rain                         48.120
      - inflow not taken            930.800
      - daily losses                 48.000
      - sent to the drain             0.000
      = in the fields at the end    382.320

    """
  expect_check(given, "intake,2027-05-01 06:00,2027-05-01 16:00,2.92", printed)
}

test "a plan withholds water that would leave too little room later" with scenarios {
  fields = [paddy("east", 102, 76), paddy("west", 101, 10, overflow_mm: 120)]
  gates = [sluice("fork", "canal", "east west", 40)]
  given = hillside(fields, gates, [sprayed("east", 0, 96)], inflow: [20], days: 2, canal_m: 120)
  printed = """
    Gate openings
      Every gate stays shut.

    Holding periods
      No treated water leaves its field.

    Depths in mm (* in a holding period)
      field  target  start  day 1  day 2
      east       50    *76    *76   *100
      west       50     10     10     34

    Shortfalls
      west is 40 mm (40 m3) short at 2027-05-02 06:00
        - room is kept for rain in east
      west is 16 mm (16 m3) short at 2027-05-03 06:00
        - opening gate fork any more would let treated water out of east

    Water balance in m3
        in the fields at the start   86.000
      + inflow                      960.000
      + rain                         48.000
      - inflow not taken            960.000
      - daily losses                  0.000
      - sent to the drain             0.000
      = in the fields at the end    134.000

    """
  expect_plan(Survey { ..given, shift_hours: 24, rain_mm_per_day: [0, 24] }, printed)
}

test "a plan lowers a field before its hold, and still serves the others" with scenarios {
  fields = [
    paddy("east", 102, 80, target_mm: 80),
    survey.Field { ..paddy("west", 101, 50, overflow_mm: 120), loss_mm_per_day: [24, 44] },
  ]
  gates = [
    sluice("intake", "canal", "east", 40),
    sluice("sluice", "canal", "west", 1),
    sluice("outfall", "east", "drain", 1),
    sluice("tail", "west", "drain", 40),
  ]
  given = hillside(fields, gates, [sprayed("east", 24, 120)], inflow: [20], days: 2, canal_m: 120)
  printed = """
    Gate openings
      gate     open              close             m3/h
      sluice   2027-05-01 06:00  2027-05-02 06:00     1
      outfall  2027-05-01 06:00  2027-05-02 06:00     1

    Holding periods
      No treated water leaves its field.

    Depths in mm (* in a holding period)
      field  target  start  day 1  day 2
      east       80     80    *56   *100
      west       50     50     50     50

    Shortfalls
      east is 24 mm (24 m3) short at 2027-05-02 06:00
        - room is kept for rain in east

    Water balance in m3
        in the fields at the start  130.000
      + inflow                      960.000
      + rain                         88.000
      - inflow not taken            936.000
      - daily losses                 68.000
      - sent to the drain            24.000
      = in the fields at the end    150.000

    """
  expect_plan(Survey { ..given, shift_hours: 24, rain_mm_per_day: [0, 44] }, printed)
}

test "a freeboard comes before the targets, even with no rain forecast" with scenarios {
  fields = [paddy("east", 102, 94, target_mm: 80), paddy("west", 101, 30, overflow_mm: 120)]
  gates = [sluice("fork", "canal", "east west", 40), sluice("outfall", "east", "drain", 2)]
  given = hillside(fields, gates, [sprayed("east", 12, 108)], inflow: [20], canal_m: 120)
  printed = """
    Gate openings
      gate     open              close             m3/h
      outfall  2027-05-01 06:00  2027-05-01 18:00     2

    Holding periods
      No treated water leaves its field.

    Depths in mm (* in a holding period)
      field  target  start  day 1
      east       80     94    *70
      west       50     30     30

    Shortfalls
      east is up to 10 mm (10 m3) short from 2027-05-01 18:00 to 2027-05-02 06:00
        - room is kept for rain in east
      west is up to 20 mm (20 m3) short from 2027-05-01 18:00 to 2027-05-02 06:00
        - room is kept for rain in east

    Water balance in m3
        in the fields at the start  124.000
      + inflow                      480.000
      - inflow not taken            480.000
      - daily losses                  0.000
      - sent to the drain            24.000
      = in the fields at the end    100.000

    """
  expect_plan(Survey { ..given, freeboard_mm: 30 }, printed)
}

test "a plan lowers a held field, and one that would spill into it, through neighbors"
    with scenarios {
  fields = [
    paddy("top", 103, 100, "east"),
    paddy("east", 102, 76),
    paddy("west", 101, 50, area_m2: 4000, overflow_mm: 120),
    paddy("bottom", 100, 50, area_m2: 2000, overflow_mm: 120),
  ]
  gates = [
    sluice("intake", "canal", "top", 40),
    sluice("side", "top", "west", 1),
    sluice("step", "east", "bottom", 1),
  ]
  given = hillside(fields, gates, [sprayed("east", 24, 120)], inflow: [20], days: 2, canal_m: 120)
  printed = """
    Gate openings
      gate  open              close             m3/h
      side  2027-05-01 06:00  2027-05-03 06:00     1
      step  2027-05-01 06:00  2027-05-02 06:00     1

    Holding periods
      No treated water leaves its field.

    Depths in mm (* in a holding period)
      field   target  start  day 1  day 2
      top         50    100     76    100
      east        50     76    *52   *100
      west        50     50     56    110
      bottom      50     50     62    110

    Shortfalls
      Every field meets its target.

    Water balance in m3
        in the fields at the start  476.000
      + inflow                      960.000
      + rain                        384.000
      - inflow not taken            960.000
      - daily losses                  0.000
      - sent to the drain             0.000
      = in the fields at the end    860.000

    """
  expect_plan(Survey { ..given, shift_hours: 24, rain_mm_per_day: [0, 48] }, printed)
}

test "there's a plan if opening every gate on the day before the rain is safe" with scenarios {
  fields = [paddy("a", 100, 90, "b"), paddy("b", 99, 30, area_m2: 500)]
  gates = [sluice("ab", "a", "b", 1.25), sluice("out", "b", "drain", 1.875)]
  given = hillside(fields, gates, [sprayed("b", 24, 48)], inflow: [0], days: 2, canal_m: 101)
  rows = """
    ab,2027-05-01 06:00,2027-05-02 06:00,1.25
    out,2027-05-01 06:00,2027-05-02 06:00,1.875

    """
  expect_csv(Survey { ..given, rain_mm_per_day: [0, 60], shift_hours: 24 }, rows)
}

// The hold touches the second shift, and one shift is too short to make room in east.
fn flooded_by_rain() -> Survey {
  fields = [
    paddy("east", 102, 90, "bottom", loss: 6, target_mm: 60),
    paddy("bottom", 100, loss: 8, area_m2: 1500, overflow_mm: 120),
  ]
  gates = [
    sluice("fork", "canal", "east bottom", 40),
    sluice("outfall", "east", "drain", 1),
    sluice("tail", "bottom", "drain", 8, sill_mm: 40),
  ]
  given = hillside(fields, gates, [sprayed("east", 15, 111)], inflow: [20], days: 2, canal_m: 120)
  Survey { ..given, rain_mm_per_day: [0, 54] }
}

test "with no safe plan, the fallback is reported" with scenarios {
  printed = """
    No safe plan was found. With only the outfalls open:

    Holding periods
      BROKEN: east (molinate) overflows 20 m3 into bottom, from 2027-05-02 20:00 to 2027-05-03 06:00

    Depths in mm (* in a holding period)
      field   target  start  day 1  day 2
      east        60     90    *72   *100
      bottom      50     50     33     41

    Shortfalls
      bottom is up to 17 mm (26 m3) short from 2027-05-01 18:00 to 2027-05-03 06:00

    Water balance in m3
        in the fields at the start  165.000
      + inflow                      960.000
      + rain                        135.000
      - inflow not taken            960.000
      - daily losses                 36.000
      - sent to the drain           102.000
      = in the fields at the end    162.000

    """
  expect_plan(flooded_by_rain(), printed, exit_code: 1)
}

test "with no safe plan, no schedule is printed" with scenarios {
  with_tool(() => {
    var given = flooded_by_rain()
    given.sources[0].elevation_m = each(20, 120)  // below the fields, or above them
    write_file("farm", json.encode(given))
    expect run_command("plan farm --csv")
      == CommandResult { exit_code: 1, stderr: "No safe plan was found.\n" }
  })
}
