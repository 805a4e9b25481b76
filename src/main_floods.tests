// Runs the command on floods that the figures don't show, and on the small fields that hide them.
import json
import server/scenarios { run_command, write_file }
import ./main { expect_check, expect_csv, expect_plan, with_tool }
import ./samples { hillside, paddy, sluice, sprayed }
import ./survey { Survey }

// The held field c can take 55 m3 in the first shift. The gates are listed bottom first.
fn level_pair() -> Survey {
  fields = [
    paddy("a", 100, 80, target_mm: 80),
    paddy("b", 100),
    paddy("c", 99, loss: 10, target_mm: 80),
  ]
  gates = [
    sluice("bc", "b", "c", 20, sill_mm: 50),
    sluice("ab", "a", "b", 20),
    sluice("in", "canal", "a", 20),
  ]
  hillside(fields, gates, [sprayed("c", 0, 240)], inflow: [20, 0, 0], days: 3, canal_m: 101)
}

test "a flood that the figures show too late fails the check" with scenarios {
  rows = """
    in,2027-05-01 06:00,2027-05-01 18:00,4.985
    bc,2027-05-01 06:00,2027-05-01 18:00,8.849
    ab,2027-05-01 06:00,2027-05-01 18:00,4.985
    in,2027-05-01 18:00,2027-05-02 06:00,0.002
    bc,2027-05-01 18:00,2027-05-02 06:00,0.417
    ab,2027-05-01 18:00,2027-05-02 06:00,0.002
    """
  printed = """
    Holding periods
      BROKEN: c would overflow, since more water can reach it than is shown

    Depths in mm (* in a holding period)
      field  target  start  day 1  day 2  day 3
      a          80     80     80     80     80
      b          50     50     50     50     50
      c          80    *50   *100    *90    *80

    Shortfalls
      Every field meets its target.

    Water balance in m3
        in the fields at the start  180.000
      + inflow                      480.000
      - inflow not taken            420.156
      - daily losses                 30.000
      - sent to the drain             0.000
      = in the fields at the end    209.844

    """
  expect_check(level_pair(), rows, printed, exit_code: 1)
}

test "a plan passes on no more than a held field can take, however late that would show"
    with scenarios {
  // In the twin, the same water gets to c within the hour.
  var given = level_pair(), twin = level_pair()
  twin.gates.reverse()
  match each(0..3) {
    0 => {}
    1 => given.fields[1].elevation_m = 100.01
    else => {
      given.fields[0] = paddy("a", 100.5, 100, "b", target_mm: 100)
      given.gates.retain(gate => gate.name != "ab")
      twin.gates = [sluice("in", "canal", "b", 20), given.gates[0]]
    }
  }

  with_tool(() => {
    write_file("farm", json.encode(given))
    write_file("twin", json.encode(twin))
    write_file("gates", run_command("plan farm --csv").stdout)
    checked = run_command("check twin gates")
    expect checked.exit_code == 0 and checked.stdout.contains("Every field meets its target.")
  })
}

// The canal stands 300 mm above the small field's floor. The held field has room for 100 m3.
fn beyond(small: survey.Field, gates: [survey.Gate]) -> Survey {
  held = paddy("held", 99, 0, target_mm: 90)
  hillside([small, held], gates, [sprayed("held", 0, 240)], inflow: [50], canal_m: 100.3)
}

fn beyond_box() -> Survey {
  box = paddy("box", 100, 100, "held", area_m2: 20, target_mm: 100)
  beyond(box, [sluice("in", "canal", "box", 50)])
}

fn beyond_ditch() -> Survey {
  ditch = paddy("ditch", 100, 0, area_m2: 10, target_mm: 0, overflow_mm: 300)
  beyond(ditch, [sluice("in", "canal", "ditch", 50), sluice("out", "ditch", "held", 50)])
}

test "a flood over a small field's spillway fails the check" with scenarios {
  printed = """
    Holding periods
      BROKEN: held would overflow, since more water can reach it than is shown

    Depths in mm (* in a holding period)
      field  target  start  day 1
      box       100    100    100
      held       90     *0    *48

    Shortfalls
      held is up to 42 mm (42 m3) short from 2027-05-01 18:00 to 2027-05-02 06:00

    Water balance in m3
        in the fields at the start     2.000
      + inflow                      1200.000
      - inflow not taken            1152.000
      - daily losses                   0.000
      - sent to the drain              0.000
      = in the fields at the end      50.000

    """
  expect_check(beyond_box(), "in,2027-05-01 06:00,2027-05-01 18:00,", printed, exit_code: 1)
}

test "hidden floods are listed after the other breaches, from the top down" with scenarios {
  fields = [
    paddy("lower", 98, 0, target_mm: 0),
    paddy("upper", 99, 0, target_mm: 0),
    paddy("box1", 100, 100, "lower", area_m2: 20, target_mm: 100),
    paddy("box2", 100, 100, "upper", area_m2: 20, target_mm: 100),
    paddy("side", 97),
  ]
  gates = [
    sluice("in1", "canal", "box1", 50),
    sluice("in2", "canal", "box2", 50),
    sluice("out", "side", "drain", 1),
  ]
  holds = [sprayed("lower", 0, 240), sprayed("upper", 0, 240), sprayed("side", 0, 240)]
  rows = """
    in1,2027-05-01 06:00,2027-05-01 09:00,
    in2,2027-05-01 06:00,2027-05-01 09:00,
    out,2027-05-02 02:00,2027-05-02 04:00,
    """
  printed = """
    Holding periods
      BROKEN: side (molinate) has gate out open, which lets out 2 m3, from 2027-05-02 02:00 to 2027-05-02 04:00
      BROKEN: upper would overflow, since more water can reach it than is shown
      BROKEN: lower would overflow, since more water can reach it than is shown

    Depths in mm (* in a holding period)
      field  target  start  day 1
      box1      100    100    100
      box2      100    100    100
      upper       0     *0    *12
      lower       0     *0    *12
      side       50    *50    *48

    Shortfalls
      side is 2 mm (2 m3) short at 2027-05-02 06:00

    Water balance in m3
        in the fields at the start    54.000
      + inflow                      2400.000
      - inflow not taken            2376.000
      - daily losses                   0.000
      - sent to the drain              2.000
      = in the fields at the end      76.000

    """
  expect_check(hillside(fields, gates, holds, canal_m: 100.3), rows, printed, exit_code: 1)
}

test "a flood through a level ditch fails the check, which warns of the ditch too" with scenarios {
  fields = [
    paddy("deep", 100, 150, area_m2: 3000, overflow_mm: 150),
    paddy("ditch", 100, 90, area_m2: 10, target_mm: 0, overflow_mm: 150),
    paddy("held", 100, 90),
  ]
  gates = [sluice("in", "deep", "ditch"), sluice("on", "ditch", "held")]
  rows = "in,2027-05-01 06:00,2027-05-01 18:00,\non,2027-05-01 06:00,2027-05-01 18:00,"
  printed = """
    Holding periods
      BROKEN: held would overflow, since more water can reach it than is shown

    Cautions
      ditch is too small for its gates, so more water may pass through it than is shown

    Depths in mm (* in a holding period)
      field  target  start  day 1
      deep       50    150    148
      ditch       0     90     97
      held       50    *90    *97

    Shortfalls
      Every field meets its target.

    Water balance in m3
        in the fields at the start  540.900
      + inflow                        0.000
      - inflow not taken              0.000
      - daily losses                  0.000
      - sent to the drain             0.000
      = in the fields at the end    540.900

    """
  expect_check(
    hillside(fields, gates, [sprayed("held", 0, 96)], inflow: [0], canal_m: 120),
    rows,
    printed,
    exit_code: 1,
  )
}

test "a flow through a ditch passes the check if the held field has room for it" with scenarios {
  rows = "in,2027-05-01 06:00,2027-05-02 06:00,4\nout,2027-05-01 06:00,2027-05-02 06:00,4"
  printed = """
    Holding periods
      No treated water leaves its field.

    Cautions
      ditch is too small for its gates, so more water may pass through it than is shown

    Depths in mm (* in a holding period)
      field  target  start  day 1
      ditch       0      0      0
      held       90     *0    *72

    Shortfalls
      held is up to 54 mm (54 m3) short from 2027-05-01 18:00 to 2027-05-02 06:00

    Water balance in m3
        in the fields at the start     0.000
      + inflow                      1200.000
      - inflow not taken            1128.000
      - daily losses                   0.000
      - sent to the drain              0.000
      = in the fields at the end      72.000

    """
  expect_check(beyond_ditch(), rows, printed)
}

test "a notch isn't used if it would flood a held field beyond a box" with scenarios {
  var given = beyond_box()
  given.gates[0].notch_m3h = 10
  expect_csv(given, "")
}

test "a plan warns of each field that's too small, even if its gates stay shut" with scenarios {
  // Up to the top level behind their gates, south holds 6 m3, north 3 m3 and even 10 m3.
  fields = [
    paddy("top", 101, 50),
    paddy("south", 100.5, 50, area_m2: 10, overflow_mm: 120),
    paddy("north", 100.8, 50, area_m2: 10, overflow_mm: 120),
    paddy("even", 100.1, 50, area_m2: 10, overflow_mm: 120),
    paddy("bottom", 99, 50, overflow_mm: 120),
  ]
  gates = [
    sluice("s_in", "top", "south", 20),
    sluice("s_out", "south", "bottom", 6.001),
    sluice("n_in", "top", "north", 20),
    sluice("n_out", "north", "bottom", 20),
    sluice("e_in", "top", "even", 20),
    sluice("e_out", "even", "bottom", 10),
  ]
  printed = """
    Gate openings
      Every gate stays shut.

    Holding periods
      No treated water leaves its field.

    Cautions
      north is too small for its gates, so more water may pass through it than is shown
      south is too small for its gates, so more water may pass through it than is shown

    Depths in mm (* in a holding period)
      field   target  start  day 1
      top         50     50     50
      north       50     50     50
      south       50     50     50
      even        50     50     50
      bottom      50     50     50

    Shortfalls
      Every field meets its target.

    Water balance in m3
        in the fields at the start  101.500
      + inflow                      480.000
      - inflow not taken            480.000
      - daily losses                  0.000
      - sent to the drain             0.000
      = in the fields at the end    101.500

    """
  expect_plan(hillside(fields, gates, inflow: [20], canal_m: 120), printed)
}
