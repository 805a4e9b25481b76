// These tests run the real main on a simulated machine.
import json
import server/scenarios { CommandResult, run_command, start_command, write_file }
import ./samples { hillside, notched, paddy, sluice, sprayed }
import ./survey { Metres, Survey }

const terraces: [u8] = embed "../examples/terraces.json"
const handwritten: [u8] = embed "../examples/handwritten.csv"
const plan_report: [u8] = embed "../examples/plan.txt"
const check_report: [u8] = embed "../examples/check.txt"
const header = "gate,open,close,flow_m3h\n"

fn with_tool(scene: fn()) {
  scenarios.run(main, autostart: false, () => {
    write_file("farm", terraces)
    write_file("gates", handwritten)
    scene()
  })
}

test "the example's plan" with scenarios {
  with_tool(() => {
    expect run_command("plan farm") == CommandResult { stdout: plan_report.utf8_lossy() }
  })
}

test "a plan's own schedule passes the check, with the same depths" with scenarios {
  with_tool(() => {
    write_file("gates", run_command("plan farm --csv").stdout)
    checked = run_command("check farm gates")
    (holds_and_depths, _) = checked.stdout.cut_text("Shortfalls")
    expect checked.exit_code == 0 and plan_report.contains(holds_and_depths)
  })
}

test "a schedule that floods a held field for its neighbor's sake fails the check" with scenarios {
  with_tool(() => {
    expect run_command("check farm gates")
      == CommandResult { exit_code: 1, stdout: check_report.utf8_lossy() }
  })
}

test "a schedule that opens nothing passes the check" with scenarios {
  with_tool(() => {
    write_file("gates", header)
    result = run_command("check farm gates")
    expect result.exit_code == 0 and result.stdout.contains("No treated water leaves its field.")
    expect result.stdout.contains("west is up to 44 mm (132 m3) short")
  })
}

test "bad input is named, and exits with 2" with scenarios {
  with_tool(() => {
    write_file("typo", terraces.utf8_lossy().replace(`["bottom"]`, `["botom"]`))
    write_file("empty", "")
    for (arguments, message) in [
      ("check x gates", "x: no such file or folder"),
      ("check typo gates", "typo: gate step: there is no place called botom"),
      ("check farm empty", "empty: the first line must name the columns gate,open,close,flow_m3h"),
    ] {
      expect run_command(arguments) == CommandResult { exit_code: 2, stderr: "paddy: {message}\n" }
    }
  })
}

test "a reader that goes away ends the tool with 141" with scenarios {
  with_tool(() => {
    process = start_command("check farm gates")
    process.close_output()
    expect process.wait_for_exit(1m) == 141
  })
}

// Plans a farm, and compares all that's printed.
fn expect_plan(given: Survey, printed: Str, exit_code: u8 = 0) {
  with_tool(() => {
    write_file("farm", json.encode(given))
    expect run_command("plan farm") == CommandResult { exit_code, stdout: printed }
  })
}

// `rows` are the plan's schedule, without its header.
fn expect_csv(given: Survey, rows: Str) {
  with_tool(() => {
    write_file("farm", json.encode(given))
    expect run_command("plan farm --csv") == CommandResult { stdout: header + rows }
  })
}

// Checks some rows of a schedule, and compares all that's printed.
fn expect_check(given: Survey, rows: Str, printed: Str, exit_code: u8 = 0) {
  with_tool(() => {
    write_file("farm", json.encode(given))
    write_file("gates", header + rows)
    expect run_command("check farm gates") == CommandResult { exit_code, stdout: printed }
  })
}

// The held field is full. Its floor is above the upper field's, but its water is lower.
fn fork_to_higher_floor() -> Survey {
  fields = [
    paddy("upper", 100, 100, overflow_mm: 150),
    paddy("held", 100.02, 50, overflow_mm: 50),
    paddy("low", 99, 20, overflow_mm: 120),
  ]
  gates = [sluice("intake", "canal", "upper", 40), sluice("fork", "upper", "held low", 40)]
  hillside(fields, gates, [sprayed("held", 0, 96)], inflow: [20], canal_m: 120)
}

test "a plan doesn't open a gate that would flood a held field on a higher floor" with scenarios {
  printed = """
    Gate openings
      Every gate stays shut.

    Holding periods
      No treated water leaves its field.

    Depths in mm (* in a holding period)
      field  target  start  day 1
      held       50    *50    *50
      upper      50    100    100
      low        50     20     20

    Shortfalls
      low is up to 30 mm (30 m3) short from 2027-05-01 18:00 to 2027-05-02 06:00
        - opening gate fork any more would let treated water out of held

    Water balance in m3
        in the fields at the start  170.000
      + inflow                      480.000
      - inflow not taken            480.000
      - daily losses                  0.000
      - sent to the drain             0.000
      = in the fields at the end    170.000

    """
  expect_plan(fork_to_higher_floor(), printed)
}

test "a schedule that floods a held field on a higher floor fails the check" with scenarios {
  printed = """
    Holding periods
      BROKEN: held (molinate) overflows 10 m3 into drain, from 2027-05-01 06:00 to 2027-05-01 10:00

    Depths in mm (* in a holding period)
      field  target  start  day 1
      held       50    *50    *50
      upper      50    100     80
      low        50     20     30

    Shortfalls
      low is up to 20 mm (20 m3) short from 2027-05-01 18:00 to 2027-05-02 06:00

    Water balance in m3
        in the fields at the start  170.000
      + inflow                      480.000
      - inflow not taken            480.000
      - daily losses                  0.000
      - sent to the drain            10.000
      = in the fields at the end    160.000

    """
  expect_check(
    fork_to_higher_floor(),
    "fork,2027-05-01 06:00,2027-05-01 10:00,5",
    printed,
    exit_code: 1,
  )
}

// The top level of a is 100.15 m.
fn step_up_to(elevation_m: Metres) -> Survey {
  fields = [paddy("a", 100, 120, overflow_mm: 150), paddy("b", elevation_m, 10, overflow_mm: 120)]
  hillside(
    fields,
    [sluice("intake", "canal", "a", 40), sluice("ab", "a", "b", 40)],
    inflow: [20],
    canal_m: 120,
  )
}

test "a gate carries water to a higher floor until the surfaces meet" with scenarios {
  printed = """
    Holding periods
      No treated water leaves its field.

    Depths in mm (* in a holding period)
      field  target  start  day 1
      b          50     10     55
      a          50    120     75

    Shortfalls
      Every field meets its target.

    Water balance in m3
        in the fields at the start  130.000
      + inflow                      480.000
      - inflow not taken            480.000
      - daily losses                  0.000
      - sent to the drain             0.000
      = in the fields at the end    130.000

    """
  expect_check(step_up_to(100.02), "ab,2027-05-01 06:00,2027-05-01 18:00,", printed)
}

test "a gate would have to run uphill to a floor above the top level behind it" with scenarios {
  printed = """
    Gate openings
      Every gate stays shut.

    Holding periods
      No treated water leaves its field.

    Depths in mm (* in a holding period)
      field  target  start  day 1
      b          50     10     10
      a          50    120    120

    Shortfalls
      b is up to 40 mm (40 m3) short from 2027-05-01 18:00 to 2027-05-02 06:00
        - gate ab would have to run uphill to b

    Water balance in m3
        in the fields at the start  130.000
      + inflow                      480.000
      - inflow not taken            480.000
      - daily losses                  0.000
      - sent to the drain             0.000
      = in the fields at the end    130.000

    """
  expect_plan(step_up_to(100.151), printed)
}

test "a gate left open on a dry canal lets a held field drain back" with scenarios {
  fields = [paddy("held", 110, 80, overflow_mm: 120), paddy("low", 109, 50, overflow_mm: 120)]
  gates = [sluice("fork", "canal", "held low", 40)]
  given = hillside(fields, gates, [sprayed("held", 0, 96)], inflow: [4, 0], days: 2, canal_m: 120)
  printed = """
    Holding periods
      BROKEN: held (molinate) can drain backward through gate fork, from 2027-05-02 06:00 to 2027-05-02 18:00

    Depths in mm (* in a holding period)
      field  target  start  day 1  day 2
      held       50    *80    *92    *92
      low        50     50     62     62

    Shortfalls
      Every field meets its target.

    Water balance in m3
        in the fields at the start  130.000
      + inflow                       96.000
      - inflow not taken             72.000
      - daily losses                  0.000
      - sent to the drain             0.000
      = in the fields at the end    154.000

    """
  expect_check(given, "fork,2027-05-01 06:00,2027-05-02 18:00,1", printed, exit_code: 1)
}

test "a gate may stand open from a dry field above, or into a held field that's dry"
    with scenarios {
  fields = [
    paddy("bare", 111, 0, target_mm: 0, overflow_mm: 120),
    paddy("held", 110, 80, overflow_mm: 120),
    paddy("low", 109, 50, overflow_mm: 120),
    paddy("drained", 108, 0, target_mm: 0, overflow_mm: 120),
  ]
  gates = [sluice("fork", "bare", "held low", 40), sluice("inlet", "canal", "drained", 40)]
  given = hillside(
    fields,
    gates,
    [sprayed("held", 0, 96), sprayed("drained", 0, 96)],
    inflow: [0],
    canal_m: 120,
  )
  rows = "fork,2027-05-01 06:00,2027-05-01 18:00,\ninlet,2027-05-01 06:00,2027-05-01 18:00,"
  printed = """
    Holding periods
      No treated water leaves its field.

    Depths in mm (* in a holding period)
      field    target  start  day 1
      bare          0      0      0
      held         50    *80    *80
      low          50     50     50
      drained       0     *0     *0

    Shortfalls
      Every field meets its target.

    Water balance in m3
        in the fields at the start  130.000
      + inflow                        0.000
      - inflow not taken              0.000
      - daily losses                  0.000
      - sent to the drain             0.000
      = in the fields at the end    130.000

    """
  expect_check(given, rows, printed)
}

test "a flood through a level ditch fails the check, which warns of the ditch too" with scenarios {
  fields = [
    paddy("deep", 100, 150, area_m2: 3000, overflow_mm: 150),
    paddy("ditch", 100, 90, area_m2: 10, target_mm: 0, overflow_mm: 150),
    paddy("held", 100, 90),
  ]
  gates = [sluice("in", "deep", "ditch"), sluice("on", "ditch", "held")]
  rows = "in,2027-05-01 06:00,2027-05-01 18:00,\non,2027-05-01 06:00,2027-05-01 18:00,"
  printed = """
    Holding periods
      BROKEN: held would overflow, since more water can reach it than is shown

    Cautions
      ditch is too small for its gates, so more water may pass through it than is shown

    Depths in mm (* in a holding period)
      field  target  start  day 1
      deep       50    150    148
      ditch       0     90     97
      held       50    *90    *97

    Shortfalls
      Every field meets its target.

    Water balance in m3
        in the fields at the start  540.900
      + inflow                        0.000
      - inflow not taken              0.000
      - daily losses                  0.000
      - sent to the drain             0.000
      = in the fields at the end    540.900

    """
  expect_check(
    hillside(fields, gates, [sprayed("held", 0, 96)], inflow: [0], canal_m: 120),
    rows,
    printed,
    exit_code: 1,
  )
}

test "a plan warns of each field that's too small, even if its gates stay shut" with scenarios {
  // Up to the top level behind their gates, south holds 6 m3, north 3 m3 and even 10 m3.
  fields = [
    paddy("top", 101, 50),
    paddy("south", 100.5, 50, area_m2: 10, overflow_mm: 120),
    paddy("north", 100.8, 50, area_m2: 10, overflow_mm: 120),
    paddy("even", 100.1, 50, area_m2: 10, overflow_mm: 120),
    paddy("bottom", 99, 50, overflow_mm: 120),
  ]
  gates = [
    sluice("s_in", "top", "south", 20),
    sluice("s_out", "south", "bottom", 6.001),
    sluice("n_in", "top", "north", 20),
    sluice("n_out", "north", "bottom", 20),
    sluice("e_in", "top", "even", 20),
    sluice("e_out", "even", "bottom", 10),
  ]
  printed = """
    Gate openings
      Every gate stays shut.

    Holding periods
      No treated water leaves its field.

    Cautions
      north is too small for its gates, so more water may pass through it than is shown
      south is too small for its gates, so more water may pass through it than is shown

    Depths in mm (* in a holding period)
      field   target  start  day 1
      top         50     50     50
      north       50     50     50
      south       50     50     50
      even        50     50     50
      bottom      50     50     50

    Shortfalls
      Every field meets its target.

    Water balance in m3
        in the fields at the start  101.500
      + inflow                      480.000
      - inflow not taken            480.000
      - daily losses                  0.000
      - sent to the drain             0.000
      = in the fields at the end    101.500

    """
  expect_plan(hillside(fields, gates, inflow: [20], canal_m: 120), printed)
}

test "a held field that overflows from rain fails the check" with scenarios {
  fields = [
    paddy("top", 103, 100, "east", loss: 6, area_m2: 2000, overflow_mm: 120),
    paddy("east", 102, 60, loss: 6),
    paddy("fallow", 101, 0, loss: 8, area_m2: 733, target_mm: 0, overflow_mm: 120),
  ]
  gates = [sluice("intake", "canal", "top", 40), sluice("step", "top", "east", 40)]
  var given = hillside(fields, gates, [sprayed("east", 0, 96)], inflow: [20], days: 2, canal_m: 120)
  given.rain_mm_per_day = [3.33, 42]
  printed = """
    Holding periods
      BROKEN: east (molinate) overflows 39.99 m3 into drain, from 2027-05-02 21:00 to 2027-05-03 06:00

    Depths in mm (* in a holding period)
      field   target  start  day 1  day 2
      top         50    100    107    120
      east        50    *60    *57   *100
      fallow       0      0      0     34

    Shortfalls
      Every field meets its target.

    Water balance in m3
        in the fields at the start  260.000
      + inflow                      960.000
      + rain                        169.217
      - inflow not taken            940.000
      - daily losses                 44.305
      - sent to the drain            39.990
      = in the fields at the end    364.922

    """
  expect_check(given, "intake,2027-05-01 06:00,2027-05-01 10:00,5", printed, exit_code: 1)
}

test "each held field that's above its safe depth gets one caution" with scenarios {
  fields = [
    paddy("west", 101, 110, loss: 12, overflow_mm: 120),
    paddy("east", 102, 60, loss: 6),
    paddy("plain", 100.5, 100, loss: 6, overflow_mm: 120),
    paddy("ditch", 100, 0, area_m2: 10, target_mm: 0, overflow_mm: 120),
    paddy("level", 99, 83, overflow_mm: 120),
  ]
  gates = [
    sluice("intake", "canal", "east", 40),
    sluice("cut", "plain", "ditch", 40),
    sluice("tail", "ditch", "drain", 40),
  ]
  treatments = [sprayed("east", 0, 96), sprayed("west", 0, 96), sprayed("level", 0, 96)]
  var given = hillside(fields, gates, treatments, inflow: [20], days: 2, canal_m: 120)
  given.rain_mm_per_day = [12, 0]
  given.freeboard_mm = 25
  printed = """
    Holding periods
      No treated water leaves its field.

    Cautions
      ditch is too small for its gates, so more water may pass through it than is shown
      east has only 4 mm of room for rain at 2027-05-02 06:00
      west has only 10 mm of room for rain at 2027-05-01 07:00

    Depths in mm (* in a holding period)
      field  target  start  day 1  day 2
      east       50    *60    *95    *89
      west       50   *110   *110    *98
      plain      50    100    106    100
      ditch       0      0     12     12
      level      50    *83    *95    *95

    Shortfalls
      Every field meets its target.

    Water balance in m3
        in the fields at the start  353.000
      + inflow                      960.000
      + rain                         48.120
      - inflow not taken            930.800
      - daily losses                 48.000
      - sent to the drain             0.000
      = in the fields at the end    382.320

    """
  expect_check(given, "intake,2027-05-01 06:00,2027-05-01 16:00,2.92", printed)
}

// The hold touches the second shift, and one shift is too short to make room in east.
fn flooded_by_rain() -> Survey {
  fields = [
    paddy("east", 102, 90, "bottom", loss: 6, target_mm: 60),
    paddy("bottom", 100, loss: 8, area_m2: 1500, overflow_mm: 120),
  ]
  gates = [
    sluice("fork", "canal", "east bottom", 40),
    sluice("outfall", "east", "drain", 1),
    sluice("tail", "bottom", "drain", 8, sill_mm: 40),
  ]
  given = hillside(fields, gates, [sprayed("east", 15, 111)], inflow: [20], days: 2, canal_m: 120)
  Survey { ..given, rain_mm_per_day: [0, 54] }
}

test "with no safe plan, the fallback is reported" with scenarios {
  printed = """
    No safe plan was found. With only the outfalls open:

    Holding periods
      BROKEN: east (molinate) overflows 20 m3 into bottom, from 2027-05-02 20:00 to 2027-05-03 06:00

    Depths in mm (* in a holding period)
      field   target  start  day 1  day 2
      east        60     90    *72   *100
      bottom      50     50     33     41

    Shortfalls
      bottom is up to 17 mm (26 m3) short from 2027-05-01 18:00 to 2027-05-03 06:00

    Water balance in m3
        in the fields at the start  165.000
      + inflow                      960.000
      + rain                        135.000
      - inflow not taken            960.000
      - daily losses                 36.000
      - sent to the drain           102.000
      = in the fields at the end    162.000

    """
  expect_plan(flooded_by_rain(), printed, exit_code: 1)
}

test "with no safe plan, no schedule is printed" with scenarios {
  with_tool(() => {
    var given = flooded_by_rain()
    given.sources[0].elevation_m = each(20, 120)  // below the fields, or above them
    write_file("farm", json.encode(given))
    expect run_command("plan farm --csv")
      == CommandResult { exit_code: 1, stderr: "No safe plan was found.\n" }
  })
}

test "a plan withholds water that would leave too little room later" with scenarios {
  fields = [paddy("east", 102, 76), paddy("west", 101, 10, overflow_mm: 120)]
  gates = [sluice("fork", "canal", "east west", 40)]
  given = hillside(fields, gates, [sprayed("east", 0, 96)], inflow: [20], days: 2, canal_m: 120)
  printed = """
    Gate openings
      Every gate stays shut.

    Holding periods
      No treated water leaves its field.

    Depths in mm (* in a holding period)
      field  target  start  day 1  day 2
      east       50    *76    *76   *100
      west       50     10     10     34

    Shortfalls
      west is 40 mm (40 m3) short at 2027-05-02 06:00
        - room is kept for rain in east
      west is 16 mm (16 m3) short at 2027-05-03 06:00
        - opening gate fork any more would let treated water out of east

    Water balance in m3
        in the fields at the start   86.000
      + inflow                      960.000
      + rain                         48.000
      - inflow not taken            960.000
      - daily losses                  0.000
      - sent to the drain             0.000
      = in the fields at the end    134.000

    """
  expect_plan(Survey { ..given, shift_hours: 24, rain_mm_per_day: [0, 24] }, printed)
}

test "a plan lowers a field before its hold, and still serves the others" with scenarios {
  fields = [
    paddy("east", 102, 80, target_mm: 80),
    survey.Field { ..paddy("west", 101, 50, overflow_mm: 120), loss_mm_per_day: [24, 44] },
  ]
  gates = [
    sluice("intake", "canal", "east", 40),
    sluice("sluice", "canal", "west", 1),
    sluice("outfall", "east", "drain", 1),
    sluice("tail", "west", "drain", 40),
  ]
  given = hillside(fields, gates, [sprayed("east", 24, 120)], inflow: [20], days: 2, canal_m: 120)
  printed = """
    Gate openings
      gate     open              close             m3/h
      sluice   2027-05-01 06:00  2027-05-02 06:00     1
      outfall  2027-05-01 06:00  2027-05-02 06:00     1

    Holding periods
      No treated water leaves its field.

    Depths in mm (* in a holding period)
      field  target  start  day 1  day 2
      east       80     80    *56   *100
      west       50     50     50     50

    Shortfalls
      east is 24 mm (24 m3) short at 2027-05-02 06:00
        - room is kept for rain in east

    Water balance in m3
        in the fields at the start  130.000
      + inflow                      960.000
      + rain                         88.000
      - inflow not taken            936.000
      - daily losses                 68.000
      - sent to the drain            24.000
      = in the fields at the end    150.000

    """
  expect_plan(Survey { ..given, shift_hours: 24, rain_mm_per_day: [0, 44] }, printed)
}

test "a freeboard comes before the targets, even with no rain forecast" with scenarios {
  fields = [paddy("east", 102, 94, target_mm: 80), paddy("west", 101, 30, overflow_mm: 120)]
  gates = [sluice("fork", "canal", "east west", 40), sluice("outfall", "east", "drain", 2)]
  given = hillside(fields, gates, [sprayed("east", 12, 108)], inflow: [20], canal_m: 120)
  printed = """
    Gate openings
      gate     open              close             m3/h
      outfall  2027-05-01 06:00  2027-05-01 18:00     2

    Holding periods
      No treated water leaves its field.

    Depths in mm (* in a holding period)
      field  target  start  day 1
      east       80     94    *70
      west       50     30     30

    Shortfalls
      east is up to 10 mm (10 m3) short from 2027-05-01 18:00 to 2027-05-02 06:00
        - room is kept for rain in east
      west is up to 20 mm (20 m3) short from 2027-05-01 18:00 to 2027-05-02 06:00
        - room is kept for rain in east

    Water balance in m3
        in the fields at the start  124.000
      + inflow                      480.000
      - inflow not taken            480.000
      - daily losses                  0.000
      - sent to the drain            24.000
      = in the fields at the end    100.000

    """
  expect_plan(Survey { ..given, freeboard_mm: 30 }, printed)
}

test "a plan lowers a held field, and one that would spill into it, through neighbors"
    with scenarios {
  fields = [
    paddy("top", 103, 100, "east"),
    paddy("east", 102, 76),
    paddy("west", 101, 50, area_m2: 4000, overflow_mm: 120),
    paddy("bottom", 100, 50, area_m2: 2000, overflow_mm: 120),
  ]
  gates = [
    sluice("intake", "canal", "top", 40),
    sluice("side", "top", "west", 1),
    sluice("step", "east", "bottom", 1),
  ]
  given = hillside(fields, gates, [sprayed("east", 24, 120)], inflow: [20], days: 2, canal_m: 120)
  printed = """
    Gate openings
      gate  open              close             m3/h
      side  2027-05-01 06:00  2027-05-03 06:00     1
      step  2027-05-01 06:00  2027-05-02 06:00     1

    Holding periods
      No treated water leaves its field.

    Depths in mm (* in a holding period)
      field   target  start  day 1  day 2
      top         50    100     76    100
      east        50     76    *52   *100
      west        50     50     56    110
      bottom      50     50     62    110

    Shortfalls
      Every field meets its target.

    Water balance in m3
        in the fields at the start  476.000
      + inflow                      960.000
      + rain                        384.000
      - inflow not taken            960.000
      - daily losses                  0.000
      - sent to the drain             0.000
      = in the fields at the end    860.000

    """
  expect_plan(Survey { ..given, shift_hours: 24, rain_mm_per_day: [0, 48] }, printed)
}

// One field that loses 8 m3 a day, behind a gate with notches.
fn notched_intake(notch_m3h: survey.Notch, days: Int) -> Survey {
  top = paddy("top", 110, 50, loss: 8, overflow_mm: 120)
  intake = notched(sluice("intake", "canal", "top", 40), notch_m3h)
  hillside([top], [intake], inflow: [20], days: days, canal_m: 120)
}

test "the check takes a flow that's between two notches" with scenarios {
  printed = """
    Holding periods
      No treated water leaves its field.

    Depths in mm (* in a holding period)
      field  target  start  day 1
      top        50     50     51

    Shortfalls
      Every field meets its target.

    Water balance in m3
        in the fields at the start   50.000
      + inflow                      480.000
      - inflow not taken            471.120
      - daily losses                  8.000
      - sent to the drain             0.000
      = in the fields at the end     50.880

    """
  rows = "intake,2027-05-01 06:00,2027-05-02 06:00,0.37\n"
  expect_check(notched_intake(0.5, days: 1), rows, printed)
}

test "a notch of 0 is refused" with scenarios {
  with_tool(() => {
    write_file(
      "farm",
      json.encode(notched_intake(7, days: 1)).replace(`"notch_m3h":7`, `"notch_m3h":0`),
    )
    stderr = "paddy: farm: \"gates[0].notch_m3h\": must be above 0\n"
    expect run_command("plan farm") == CommandResult { exit_code: 2, stderr }
  })
}

test "a gate's notches keep up with the total of its planned flows" with scenarios {
  printed = """
    Gate openings
      gate    open              close             m3/h
      intake  2027-05-01 06:00  2027-05-01 18:00   0.3
      intake  2027-05-01 18:00  2027-05-02 06:00   0.4
      intake  2027-05-02 06:00  2027-05-03 06:00   0.3

    Holding periods
      No treated water leaves its field.

    Depths in mm (* in a holding period)
      field  target  start  day 1  day 2
      top        50     50     50     50

    Shortfalls
      Every field meets its target.

    Water balance in m3
        in the fields at the start   50.000
      + inflow                      960.000
      - inflow not taken            944.400
      - daily losses                 16.000
      - sent to the drain             0.000
      = in the fields at the end     49.600

    """
  expect_plan(notched_intake(0.1, days: 2), printed)
}

test "the CSV has the rounded flows, and the planned ones of a gate without notches"
    with scenarios {
  fields = [
    paddy("top", 3, 50, "mid", loss: 5, area_m2: 1200, overflow_mm: 120),
    paddy("mid", 2, 50, "low", loss: 5, area_m2: 1200, overflow_mm: 120),
    paddy("low", 1, loss: 5, area_m2: 1200, overflow_mm: 120),
  ]
  gates = [
    notched(sluice("intake", "canal", "top", 40), 0.25),
    sluice("step", "top", "mid", 40),
    notched(sluice("lower", "mid", "low", 40), 0.1),
  ]
  given = hillside(fields, gates, inflow: [20], days: 2)
  rows = """
    intake,2027-05-01 06:00,2027-05-03 06:00,0.75
    step,2027-05-01 06:00,2027-05-03 06:00,0.5
    lower,2027-05-01 06:00,2027-05-01 18:00,0.3
    lower,2027-05-01 18:00,2027-05-02 06:00,0.2
    lower,2027-05-02 06:00,2027-05-02 18:00,0.3
    lower,2027-05-02 18:00,2027-05-03 06:00,0.2

    """
  expect_csv(given, rows)
}

test "fully open is a setting, even between two notches" with scenarios {
  top = paddy("top", 110, 30, loss: 6, area_m2: 2400, overflow_mm: 120)
  intake = notched(sluice("intake", "canal", "top", 2.3), 1)
  printed = """
    Gate openings
      gate    open              close             m3/h
      intake  2027-05-01 06:00  2027-05-02 06:00   2.3
      intake  2027-05-02 06:00  2027-05-03 06:00     1

    Holding periods
      No treated water leaves its field.

    Depths in mm (* in a holding period)
      field  target  start  day 1  day 2
      top        50     30     47     51

    Shortfalls
      top is up to 11 mm (27.6 m3) short from 2027-05-01 18:00 to 2027-05-02 06:00
        - gate intake can't carry any more
      top is 1 mm (2.4 m3) short at 2027-05-02 18:00
        - the gates are set to their nearest notches

    Water balance in m3
        in the fields at the start   72.000
      + inflow                      960.000
      - inflow not taken            880.800
      - daily losses                 28.800
      - sent to the drain             0.000
      = in the fields at the end    122.400

    """
  expect_plan(hillside([top], [intake], inflow: [20], days: 2, canal_m: 120), printed)
}

test "a gate whose notch is above its capacity is either shut or fully open" with scenarios {
  top = paddy("top", 110, loss: 6, area_m2: 2400, overflow_mm: 120)
  intake = notched(sluice("intake", "canal", "top", 2), 5)
  printed = """
    Gate openings
      gate    open              close             m3/h
      intake  2027-05-01 18:00  2027-05-02 06:00     2
      intake  2027-05-03 06:00  2027-05-03 18:00     2

    Holding periods
      No treated water leaves its field.

    Depths in mm (* in a holding period)
      field  target  start  day 1  day 2  day 3
      top        50     50     54     48     52

    Shortfalls
      top is 3 mm (7.2 m3) short at 2027-05-01 18:00
        - the gates are set to their nearest notches
      top is 2 mm (4.8 m3) short at 2027-05-03 06:00
        - the gates are set to their nearest notches

    Water balance in m3
        in the fields at the start   120.000
      + inflow                      1440.000
      - inflow not taken            1392.000
      - daily losses                  43.200
      - sent to the drain              0.000
      = in the fields at the end     124.800

    """
  expect_plan(hillside([top], [intake], inflow: [20], days: 3, canal_m: 120), printed)
}

test "a short field keeps its blockers, and is told of the notches if they leave it lower"
    with scenarios {
  top = paddy("top", 110, 40, loss: 10, area_m2: 1200, overflow_mm: 120)
  intake = notched(sluice("intake", "canal", "top", 40), 0.25)
  printed = """
    Gate openings
      gate    open              close             m3/h
      intake  2027-05-01 06:00  2027-05-02 06:00  0.75
      intake  2027-05-02 06:00  2027-05-02 18:00  0.25
      intake  2027-05-02 18:00  2027-05-03 06:00   0.5

    Holding periods
      No treated water leaves its field.

    Depths in mm (* in a holding period)
      field  target  start  day 1  day 2
      top        50     40     44     41

    Shortfalls
      top is up to 8 mm (9.6 m3) short from 2027-05-01 18:00 to 2027-05-02 06:00
        - canal has no more water
      top is up to 9 mm (11.4 m3) short from 2027-05-02 18:00 to 2027-05-03 06:00
        - canal has no more water
        - the gates are set to their nearest notches

    Water balance in m3
        in the fields at the start  48.000
      + inflow                      26.400
      - inflow not taken             1.800
      - daily losses                24.000
      - sent to the drain            0.000
      = in the fields at the end    48.600

    """
  expect_plan(hillside([top], [intake], inflow: [0.7, 0.4], days: 2, canal_m: 120), printed)
}

test "each gate on the way to a held field is rounded by itself" with scenarios {
  fields = [
    paddy("top", 110, 50, "low", loss: 6, area_m2: 1200, overflow_mm: 120),
    paddy("low", 109, 62, loss: 8, area_m2: 1800, overflow_mm: 120),
  ]
  gates = [
    notched(sluice("intake", "canal", "top", 40), 0.2),
    notched(sluice("step", "top", "low", 40), 0.25),
    notched(sluice("outfall", "low", "drain", 8), 0.25),
  ]
  given = hillside(fields, gates, [sprayed("low", 24, 120)], inflow: [20], days: 3, canal_m: 120)
  printed = """
    Gate openings
      gate     open              close             m3/h
      intake   2027-05-01 06:00  2027-05-01 18:00   0.4
      outfall  2027-05-01 06:00  2027-05-01 18:00  1.25
      intake   2027-05-01 18:00  2027-05-02 06:00   0.8
      step     2027-05-01 18:00  2027-05-02 06:00   0.5
      intake   2027-05-02 06:00  2027-05-02 18:00     1
      step     2027-05-02 06:00  2027-05-02 18:00  0.75
      intake   2027-05-02 18:00  2027-05-03 06:00   0.8
      step     2027-05-02 18:00  2027-05-03 06:00   0.5
      intake   2027-05-03 06:00  2027-05-03 18:00     1
      step     2027-05-03 06:00  2027-05-03 18:00  0.75
      intake   2027-05-03 18:00  2027-05-04 06:00   0.8
      step     2027-05-03 18:00  2027-05-04 06:00   0.5

    Holding periods
      No treated water leaves its field.

    Depths in mm (* in a holding period)
      field  target  start  day 1  day 2  day 3
      top        50     50     51     51     50
      low        50     62    *49    *49    *50

    Shortfalls
      low is 1 mm (1.8 m3) short at 2027-05-02 06:00
        - the gates are set to their nearest notches
      low is 1 mm (1.2 m3) short at 2027-05-03 06:00
        - the gates are set to their nearest notches

    Water balance in m3
        in the fields at the start   171.600
      + inflow                      1440.000
      - inflow not taken            1382.400
      - daily losses                  64.800
      - sent to the drain             15.000
      = in the fields at the end     149.400

    """
  expect_plan(given, printed)
}

// The held field c can take 55 m3 in the first shift. The gates are listed bottom first.
fn level_pair() -> Survey {
  fields = [
    paddy("a", 100, 80, target_mm: 80),
    paddy("b", 100),
    paddy("c", 99, loss: 10, target_mm: 80),
  ]
  gates = [
    sluice("bc", "b", "c", 20, sill_mm: 50),
    sluice("ab", "a", "b", 20),
    sluice("in", "canal", "a", 20),
  ]
  hillside(fields, gates, [sprayed("c", 0, 240)], inflow: [20, 0, 0], days: 3, canal_m: 101)
}

test "a flood that the figures show too late fails the check" with scenarios {
  rows = """
    in,2027-05-01 06:00,2027-05-01 18:00,4.985
    bc,2027-05-01 06:00,2027-05-01 18:00,8.849
    ab,2027-05-01 06:00,2027-05-01 18:00,4.985
    in,2027-05-01 18:00,2027-05-02 06:00,0.002
    bc,2027-05-01 18:00,2027-05-02 06:00,0.417
    ab,2027-05-01 18:00,2027-05-02 06:00,0.002
    """
  printed = """
    Holding periods
      BROKEN: c would overflow, since more water can reach it than is shown

    Depths in mm (* in a holding period)
      field  target  start  day 1  day 2  day 3
      a          80     80     80     80     80
      b          50     50     50     50     50
      c          80    *50   *100    *90    *80

    Shortfalls
      Every field meets its target.

    Water balance in m3
        in the fields at the start  180.000
      + inflow                      480.000
      - inflow not taken            420.156
      - daily losses                 30.000
      - sent to the drain             0.000
      = in the fields at the end    209.844

    """
  expect_check(level_pair(), rows, printed, exit_code: 1)
}

test "a plan passes on no more than a held field can take, however late that would show"
    with scenarios {
  // In the twin, the same water gets to c within the hour.
  var given = level_pair(), twin = level_pair()
  twin.gates.reverse()
  match each(0..3) {
    0 => {}
    1 => given.fields[1].elevation_m = 100.01
    else => {
      given.fields[0] = paddy("a", 100.5, 100, "b", target_mm: 100)
      given.gates.retain(gate => gate.name != "ab")
      twin.gates = [sluice("in", "canal", "b", 20), given.gates[0]]
    }
  }

  with_tool(() => {
    write_file("farm", json.encode(given))
    write_file("twin", json.encode(twin))
    write_file("gates", run_command("plan farm --csv").stdout)
    checked = run_command("check twin gates")
    expect checked.exit_code == 0 and checked.stdout.contains("Every field meets its target.")
  })
}

// The canal stands 300 mm above the small field's floor. The held field has room for 100 m3.
fn beyond(small: survey.Field, gates: [survey.Gate]) -> Survey {
  held = paddy("held", 99, 0, target_mm: 90)
  hillside([small, held], gates, [sprayed("held", 0, 240)], inflow: [50], canal_m: 100.3)
}

fn beyond_box() -> Survey {
  box = paddy("box", 100, 100, "held", area_m2: 20, target_mm: 100)
  beyond(box, [sluice("in", "canal", "box", 50)])
}

fn beyond_ditch() -> Survey {
  ditch = paddy("ditch", 100, 0, area_m2: 10, target_mm: 0, overflow_mm: 300)
  beyond(ditch, [sluice("in", "canal", "ditch", 50), sluice("out", "ditch", "held", 50)])
}

test "a flood over a small field's spillway fails the check" with scenarios {
  printed = """
    Holding periods
      BROKEN: held would overflow, since more water can reach it than is shown

    Depths in mm (* in a holding period)
      field  target  start  day 1
      box       100    100    100
      held       90     *0    *48

    Shortfalls
      held is up to 42 mm (42 m3) short from 2027-05-01 18:00 to 2027-05-02 06:00

    Water balance in m3
        in the fields at the start     2.000
      + inflow                      1200.000
      - inflow not taken            1152.000
      - daily losses                   0.000
      - sent to the drain              0.000
      = in the fields at the end      50.000

    """
  expect_check(beyond_box(), "in,2027-05-01 06:00,2027-05-01 18:00,", printed, exit_code: 1)
}

test "a flow through a ditch passes the check if the held field has room for it" with scenarios {
  rows = "in,2027-05-01 06:00,2027-05-02 06:00,4\nout,2027-05-01 06:00,2027-05-02 06:00,4"
  printed = """
    Holding periods
      No treated water leaves its field.

    Cautions
      ditch is too small for its gates, so more water may pass through it than is shown

    Depths in mm (* in a holding period)
      field  target  start  day 1
      ditch       0      0      0
      held       90     *0    *72

    Shortfalls
      held is up to 54 mm (54 m3) short from 2027-05-01 18:00 to 2027-05-02 06:00

    Water balance in m3
        in the fields at the start     0.000
      + inflow                      1200.000
      - inflow not taken            1128.000
      - daily losses                   0.000
      - sent to the drain              0.000
      = in the fields at the end      72.000

    """
  expect_check(beyond_ditch(), rows, printed)
}

test "a notch isn't used if it would flood a held field beyond a box" with scenarios {
  var given = beyond_box()
  given.gates[0].notch_m3h = 10
  expect_csv(given, "")
}

test "there's a plan if opening every gate on the day before the rain is safe" with scenarios {
  fields = [paddy("a", 100, 90, "b"), paddy("b", 99, 30, area_m2: 500)]
  gates = [sluice("ab", "a", "b", 1.25), sluice("out", "b", "drain", 1.875)]
  given = hillside(fields, gates, [sprayed("b", 24, 48)], inflow: [0], days: 2, canal_m: 101)
  rows = """
    ab,2027-05-01 06:00,2027-05-02 06:00,1.25
    out,2027-05-01 06:00,2027-05-02 06:00,1.875

    """
  expect_csv(Survey { ..given, rain_mm_per_day: [0, 60], shift_hours: 24 }, rows)
}

// Two fields that share a gate, and lose 0.375 m3/h between them.
fn forked(shares: [survey.Share], capacity_m3h: survey.Flow, inflow: survey.Flow) -> Survey {
  fields = [
    paddy("east", 100, loss: 6, area_m2: 900, overflow_mm: 120),
    paddy("west", 100, loss: 6, area_m2: 600, overflow_mm: 120),
  ]
  fork = survey.Gate { ..sluice("fork", "canal", "east west", capacity_m3h), shares: copy shares }
  hillside(fields, [fork], inflow: [inflow], days: 7, canal_m: 101)
}

test "shares can be given as the fields' areas" with scenarios {
  printed = """
    Gate openings
      gate  open              close              m3/h
      fork  2027-05-01 06:00  2027-05-08 06:00  0.375

    Holding periods
      No treated water leaves its field.

    Depths in mm (* in a holding period)
      field  target  start  day 1  day 2  day 3  day 4  day 5  day 6  day 7
      east       50     50     50     50     50     50     50     50     50
      west       50     50     50     50     50     50     50     50     50

    Shortfalls
      Every field meets its target.

    Water balance in m3
        in the fields at the start   75.000
      + inflow                      168.000
      - inflow not taken            105.000
      - daily losses                 63.000
      - sent to the drain             0.000
      = in the fields at the end     75.000

    """
  expect_plan(forked([900, 600], 10, inflow: 1), printed)
}

test "a narrow gate is fully open for short fields, though its shares have no common factor"
    with scenarios {
  printed = """
    Gate openings
      gate  open              close             m3/h
      fork  2027-05-01 06:00  2027-05-08 06:00   0.3

    Holding periods
      No treated water leaves its field.

    Depths in mm (* in a holding period)
      field  target  start  day 1  day 2  day 3  day 4  day 5  day 6  day 7
      east       50     50     49     48     46     45     44     43     42
      west       50     50     49     48     46     45     44     43     41

    Shortfalls
      east is up to 8 mm (7.56 m3) short from 2027-05-01 18:00 to 2027-05-08 06:00
        - gate fork can't carry any more
      west is up to 9 mm (5.208 m3) short from 2027-05-01 18:00 to 2027-05-08 06:00
        - gate fork can't carry any more

    Water balance in m3
        in the fields at the start    75.000
      + inflow                      1680.000
      - inflow not taken            1629.768
      - daily losses                  63.000
      - sent to the drain              0.000
      = in the fields at the end      62.232

    """
  expect_plan(forked([901, 599], 0.3, inflow: 10), printed)
}

test "a field is stocked for all that it will lose, though it would otherwise run dry"
    with scenarios {
  field = paddy("f", 100, 30, loss: 12, target_mm: 30, overflow_mm: 150)
  given = hillside(
    [field],
    [sluice("in", "canal", "f", 3.5)],
    inflow: [10, 0, 0, 0, 0, 0, 0],
    days: 7,
    canal_m: 101,
  )
  printed = """
    Gate openings
      gate  open              close             m3/h
      in    2027-05-01 06:00  2027-05-02 06:00   3.5

    Holding periods
      No treated water leaves its field.

    Depths in mm (* in a holding period)
      field  target  start  day 1  day 2  day 3  day 4  day 5  day 6  day 7
      f          30     30    102     90     78     66     54     42     30

    Shortfalls
      Every field meets its target.

    Water balance in m3
        in the fields at the start   30.000
      + inflow                      240.000
      - inflow not taken            156.000
      - daily losses                 84.000
      - sent to the drain             0.000
      = in the fields at the end     30.000

    """
  expect_plan(given, printed)
}
