// Runs the command on gates that have notches.
import json
import server/scenarios { CommandResult, run_command, write_file }
import ./main { expect_check, expect_csv, expect_plan, with_tool }
import ./samples { hillside, notched, paddy, sluice, sprayed }
import ./survey { Survey }

// One field that loses 8 m3 a day, behind a gate with notches.
fn notched_intake(notch_m3h: survey.Notch, days: Int) -> Survey {
  top = paddy("top", 110, 50, loss: 8, overflow_mm: 120)
  intake = notched(sluice("intake", "canal", "top", 40), notch_m3h)
  hillside([top], [intake], inflow: [20], days: days, canal_m: 120)
}

test "a notch of 0 is refused" with scenarios {
  with_tool(() => {
    write_file(
      "farm",
      json.encode(notched_intake(7, days: 1)).replace(`"notch_m3h":7`, `"notch_m3h":0`),
    )
    stderr = "paddy: farm: \"gates[0].notch_m3h\": must be above 0\n"
    expect run_command("plan farm") == CommandResult { exit_code: 2, stderr }
  })
}

test "the check takes a flow that's between two notches" with scenarios {
  printed = """
    Holding periods
      No treated water leaves its field.

    Depths in mm (* in a holding period)
      field  target  start  day 1
      top        50     50     51

    Shortfalls
      Every field meets its target.

    Water balance in m3
        in the fields at the start   50.000
      + inflow                      480.000
      - inflow not taken            471.120
      - daily losses                  8.000
      - sent to the drain             0.000
      = in the fields at the end     50.880

    """
  rows = "intake,2027-05-01 06:00,2027-05-02 06:00,0.37\n"
  expect_check(notched_intake(0.5, days: 1), rows, printed)
}

test "a gate's notches keep up with the total of its planned flows" with scenarios {
  printed = """
    Gate openings
      gate    open              close             m3/h
      intake  2027-05-01 06:00  2027-05-01 18:00   0.3
      intake  2027-05-01 18:00  2027-05-02 06:00   0.4
      intake  2027-05-02 06:00  2027-05-03 06:00   0.3

    Holding periods
      No treated water leaves its field.

    Depths in mm (* in a holding period)
      field  target  start  day 1  day 2
      top        50     50     50     50

    Shortfalls
      Every field meets its target.

    Water balance in m3
        in the fields at the start   50.000
      + inflow                      960.000
      - inflow not taken            944.400
      - daily losses                 16.000
      - sent to the drain             0.000
      = in the fields at the end     49.600

    """
  expect_plan(notched_intake(0.1, days: 2), printed)
}

test "the CSV has the rounded flows, and the planned ones of a gate without notches"
    with scenarios {
  fields = [
    paddy("top", 3, 50, "mid", loss: 5, area_m2: 1200, overflow_mm: 120),
    paddy("mid", 2, 50, "low", loss: 5, area_m2: 1200, overflow_mm: 120),
    paddy("low", 1, loss: 5, area_m2: 1200, overflow_mm: 120),
  ]
  gates = [
    notched(sluice("intake", "canal", "top", 40), 0.25),
    sluice("step", "top", "mid", 40),
    notched(sluice("lower", "mid", "low", 40), 0.1),
  ]
  given = hillside(fields, gates, inflow: [20], days: 2)
  rows = """
    intake,2027-05-01 06:00,2027-05-03 06:00,0.75
    step,2027-05-01 06:00,2027-05-03 06:00,0.5
    lower,2027-05-01 06:00,2027-05-01 18:00,0.3
    lower,2027-05-01 18:00,2027-05-02 06:00,0.2
    lower,2027-05-02 06:00,2027-05-02 18:00,0.3
    lower,2027-05-02 18:00,2027-05-03 06:00,0.2

    """
  expect_csv(given, rows)
}

test "fully open is a setting, even between two notches" with scenarios {
  top = paddy("top", 110, 30, loss: 6, area_m2: 2400, overflow_mm: 120)
  intake = notched(sluice("intake", "canal", "top", 2.3), 1)
  printed = """
    Gate openings
      gate    open              close             m3/h
      intake  2027-05-01 06:00  2027-05-02 06:00   2.3
      intake  2027-05-02 06:00  2027-05-03 06:00     1

    Holding periods
      No treated water leaves its field.

    Depths in mm (* in a holding period)
      field  target  start  day 1  day 2
      top        50     30     47     51

    Shortfalls
      top is up to 11 mm (27.6 m3) short from 2027-05-01 18:00 to 2027-05-02 06:00
        - gate intake can't carry any more
      top is 1 mm (2.4 m3) short at 2027-05-02 18:00
        - the gates are set to their nearest notches

    Water balance in m3
        in the fields at the start   72.000
      + inflow                      960.000
      - inflow not taken            880.800
      - daily losses                 28.800
      - sent to the drain             0.000
      = in the fields at the end    122.400

    """
  expect_plan(hillside([top], [intake], inflow: [20], days: 2, canal_m: 120), printed)
}

test "a gate whose notch is above its capacity is either shut or fully open" with scenarios {
  top = paddy("top", 110, loss: 6, area_m2: 2400, overflow_mm: 120)
  intake = notched(sluice("intake", "canal", "top", 2), 5)
  printed = """
    Gate openings
      gate    open              close             m3/h
      intake  2027-05-01 18:00  2027-05-02 06:00     2
      intake  2027-05-03 06:00  2027-05-03 18:00     2

    Holding periods
      No treated water leaves its field.

    Depths in mm (* in a holding period)
      field  target  start  day 1  day 2  day 3
      top        50     50     54     48     52

    Shortfalls
      top is 3 mm (7.2 m3) short at 2027-05-01 18:00
        - the gates are set to their nearest notches
      top is 2 mm (4.8 m3) short at 2027-05-03 06:00
        - the gates are set to their nearest notches

    Water balance in m3
        in the fields at the start   120.000
      + inflow                      1440.000
      - inflow not taken            1392.000
      - daily losses                  43.200
      - sent to the drain              0.000
      = in the fields at the end     124.800

    """
  expect_plan(hillside([top], [intake], inflow: [20], days: 3, canal_m: 120), printed)
}

test "a short field keeps its blockers, and is told of the notches if they leave it lower"
    with scenarios {
  top = paddy("top", 110, 40, loss: 10, area_m2: 1200, overflow_mm: 120)
  intake = notched(sluice("intake", "canal", "top", 40), 0.25)
  printed = """
    Gate openings
      gate    open              close             m3/h
      intake  2027-05-01 06:00  2027-05-02 06:00  0.75
      intake  2027-05-02 06:00  2027-05-02 18:00  0.25
      intake  2027-05-02 18:00  2027-05-03 06:00   0.5

    Holding periods
      No treated water leaves its field.

    Depths in mm (* in a holding period)
      field  target  start  day 1  day 2
      top        50     40     44     41

    Shortfalls
      top is up to 8 mm (9.6 m3) short from 2027-05-01 18:00 to 2027-05-02 06:00
        - canal has no more water
      top is up to 9 mm (11.4 m3) short from 2027-05-02 18:00 to 2027-05-03 06:00
        - canal has no more water
        - the gates are set to their nearest notches

    Water balance in m3
        in the fields at the start  48.000
      + inflow                      26.400
      - inflow not taken             1.800
      - daily losses                24.000
      - sent to the drain            0.000
      = in the fields at the end    48.600

    """
  expect_plan(hillside([top], [intake], inflow: [0.7, 0.4], days: 2, canal_m: 120), printed)
}

test "each gate on the way to a held field is rounded by itself" with scenarios {
  fields = [
    paddy("top", 110, 50, "low", loss: 6, area_m2: 1200, overflow_mm: 120),
    paddy("low", 109, 62, loss: 8, area_m2: 1800, overflow_mm: 120),
  ]
  gates = [
    notched(sluice("intake", "canal", "top", 40), 0.2),
    notched(sluice("step", "top", "low", 40), 0.25),
    notched(sluice("outfall", "low", "drain", 8), 0.25),
  ]
  given = hillside(fields, gates, [sprayed("low", 24, 120)], inflow: [20], days: 3, canal_m: 120)
  printed = """
    Gate openings
      gate     open              close             m3/h
      intake   2027-05-01 06:00  2027-05-01 18:00   0.4
      outfall  2027-05-01 06:00  2027-05-01 18:00  1.25
      intake   2027-05-01 18:00  2027-05-02 06:00   0.8
      step     2027-05-01 18:00  2027-05-02 06:00   0.5
      intake   2027-05-02 06:00  2027-05-02 18:00     1
      step     2027-05-02 06:00  2027-05-02 18:00  0.75
      intake   2027-05-02 18:00  2027-05-03 06:00   0.8
      step     2027-05-02 18:00  2027-05-03 06:00   0.5
      intake   2027-05-03 06:00  2027-05-03 18:00     1
      step     2027-05-03 06:00  2027-05-03 18:00  0.75
      intake   2027-05-03 18:00  2027-05-04 06:00   0.8
      step     2027-05-03 18:00  2027-05-04 06:00   0.5

    Holding periods
      No treated water leaves its field.

    Depths in mm (* in a holding period)
      field  target  start  day 1  day 2  day 3
      top        50     50     51     51     50
      low        50     62    *49    *49    *50

    Shortfalls
      low is 1 mm (1.8 m3) short at 2027-05-02 06:00
        - the gates are set to their nearest notches
      low is 1 mm (1.2 m3) short at 2027-05-03 06:00
        - the gates are set to their nearest notches

    Water balance in m3
        in the fields at the start   171.600
      + inflow                      1440.000
      - inflow not taken            1382.400
      - daily losses                  64.800
      - sent to the drain             15.000
      = in the fields at the end     149.400

    """
  expect_plan(given, printed)
}
