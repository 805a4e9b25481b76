// Runs the command on how water is brought to the fields, shared among them and stored.
import server/scenarios
import ./main { expect_check, expect_plan }
import ./samples { hillside, paddy, sluice, sprayed }
import ./survey { Survey }

test "a plan names the hold that cuts a field off, or says that no gates lead to it"
    with scenarios {
  fields = [paddy("top", 100), paddy("low", 99, 20), paddy("far", 98, 40)]
  gates = [sluice("in", "canal", "top", 10), sluice("step", "top", "low", 10)]
  given = hillside(fields, gates, [sprayed("top", 0, 240)], inflow: [10], canal_m: 101)
  printed = """
    Gate openings
      Every gate stays shut.

    Holding periods
      No treated water leaves its field.

    Depths in mm (* in a holding period)
      field  target  start  day 1
      top        50    *50    *50
      low        50     20     20
      far        50     40     40

    Shortfalls
      low is up to 30 mm (30 m3) short from 2027-05-01 18:00 to 2027-05-02 06:00
        - the water would have to come from top, which is in a holding period
      far is up to 10 mm (10 m3) short from 2027-05-01 18:00 to 2027-05-02 06:00
        - no gates connect it to a source

    Water balance in m3
        in the fields at the start  110.000
      + inflow                      240.000
      - inflow not taken            240.000
      - daily losses                  0.000
      - sent to the drain             0.000
      = in the fields at the end    110.000

    """
  expect_plan(given, printed)
}

test "a plan overflows a field to feed one that has no gate" with scenarios {
  fields = [paddy("top", 100, 94, "low"), paddy("low", 99, 20)]
  given = hillside(fields, [sluice("in", "canal", "top", 1.5)], inflow: [10], canal_m: 101)
  printed = """
    Gate openings
      gate  open              close             m3/h
      in    2027-05-01 06:00  2027-05-02 06:00   1.5

    Holding periods
      No treated water leaves its field.

    Depths in mm (* in a holding period)
      field  target  start  day 1
      top        50     94    100
      low        50     20     50

    Shortfalls
      Every field meets its target.

    Water balance in m3
        in the fields at the start  114.000
      + inflow                      240.000
      - inflow not taken            204.000
      - daily losses                  0.000
      - sent to the drain             0.000
      = in the fields at the end    150.000

    """
  expect_plan(Survey { ..given, shift_hours: 24 }, printed)
}

test "a plan shares scarce water between the top and the bottom alike" with scenarios {
  fields = [paddy("top", 100, 0, area_m2: 1200), paddy("low", 99, 0, area_m2: 2400)]
  gates = [sluice("in", "canal", "top", 10), sluice("step", "top", "low", 10)]
  given = hillside(fields, gates, inflow: [3.6], canal_m: 101)
  printed = """
    Gate openings
      gate  open              close             m3/h
      in    2027-05-01 06:00  2027-05-02 06:00   3.6
      step  2027-05-01 06:00  2027-05-02 06:00   2.4

    Holding periods
      No treated water leaves its field.

    Depths in mm (* in a holding period)
      field  target  start  day 1
      top        50      0     24
      low        50      0     24

    Shortfalls
      top is 26 mm (31.2 m3) short at 2027-05-02 06:00
        - canal has no more water
      low is 26 mm (62.4 m3) short at 2027-05-02 06:00
        - canal has no more water

    Water balance in m3
        in the fields at the start   0.000
      + inflow                      86.400
      - inflow not taken             0.000
      - daily losses                 0.000
      - sent to the drain            0.000
      = in the fields at the end    86.400

    """
  expect_plan(Survey { ..given, shift_hours: 24 }, printed)
}

test "gates that compete for too little water draw in the order of the farm's file" with scenarios {
  fields = [paddy("high", 100, 20), paddy("low", 99, 20)]
  gates = [sluice("first", "canal", "low", 10), sluice("second", "canal", "high", 10)]
  rows = """
    second,2027-05-01 06:00,2027-05-01 18:00,2
    first,2027-05-01 06:00,2027-05-01 18:00,2
    """
  printed = """
    Holding periods
      No treated water leaves its field.

    Depths in mm (* in a holding period)
      field  target  start  day 1
      high       50     20     32
      low        50     20     44

    Shortfalls
      high is up to 18 mm (18 m3) short from 2027-05-01 18:00 to 2027-05-02 06:00
      low is up to 6 mm (6 m3) short from 2027-05-01 18:00 to 2027-05-02 06:00

    Water balance in m3
        in the fields at the start  40.000
      + inflow                      72.000
      - inflow not taken            36.000
      - daily losses                 0.000
      - sent to the drain            0.000
      = in the fields at the end    76.000

    """
  expect_check(hillside(fields, gates, inflow: [3], canal_m: 101), rows, printed)
}

// Two fields that share a gate, and lose 0.375 m3/h between them.
fn forked(shares: [survey.Share], capacity_m3h: survey.Flow, inflow: survey.Flow) -> Survey {
  fields = [
    paddy("east", 100, loss: 6, area_m2: 900, overflow_mm: 120),
    paddy("west", 100, loss: 6, area_m2: 600, overflow_mm: 120),
  ]
  fork = survey.Gate { ..sluice("fork", "canal", "east west", capacity_m3h), shares: copy shares }
  hillside(fields, [fork], inflow: [inflow], days: 7, canal_m: 101)
}

test "shares can be given as the fields' areas" with scenarios {
  printed = """
    Gate openings
      gate  open              close              m3/h
      fork  2027-05-01 06:00  2027-05-08 06:00  0.375

    Holding periods
      No treated water leaves its field.

    Depths in mm (* in a holding period)
      field  target  start  day 1  day 2  day 3  day 4  day 5  day 6  day 7
      east       50     50     50     50     50     50     50     50     50
      west       50     50     50     50     50     50     50     50     50

    Shortfalls
      Every field meets its target.

    Water balance in m3
        in the fields at the start   75.000
      + inflow                      168.000
      - inflow not taken            105.000
      - daily losses                 63.000
      - sent to the drain             0.000
      = in the fields at the end     75.000

    """
  expect_plan(forked([900, 600], 10, inflow: 1), printed)
}

test "a narrow gate is fully open for short fields, though its shares have no common factor"
    with scenarios {
  printed = """
    Gate openings
      gate  open              close             m3/h
      fork  2027-05-01 06:00  2027-05-08 06:00   0.3

    Holding periods
      No treated water leaves its field.

    Depths in mm (* in a holding period)
      field  target  start  day 1  day 2  day 3  day 4  day 5  day 6  day 7
      east       50     50     49     48     46     45     44     43     42
      west       50     50     49     48     46     45     44     43     41

    Shortfalls
      east is up to 8 mm (7.56 m3) short from 2027-05-01 18:00 to 2027-05-08 06:00
        - gate fork can't carry any more
      west is up to 9 mm (5.208 m3) short from 2027-05-01 18:00 to 2027-05-08 06:00
        - gate fork can't carry any more

    Water balance in m3
        in the fields at the start    75.000
      + inflow                      1680.000
      - inflow not taken            1629.768
      - daily losses                  63.000
      - sent to the drain              0.000
      = in the fields at the end      62.232

    """
  expect_plan(forked([901, 599], 0.3, inflow: 10), printed)
}

test "a field is stocked for all that it will lose, though it would otherwise run dry"
    with scenarios {
  field = paddy("f", 100, 30, loss: 12, target_mm: 30, overflow_mm: 150)
  given = hillside(
    [field],
    [sluice("in", "canal", "f", 3.5)],
    inflow: [10, 0, 0, 0, 0, 0, 0],
    days: 7,
    canal_m: 101,
  )
  printed = """
    Gate openings
      gate  open              close             m3/h
      in    2027-05-01 06:00  2027-05-02 06:00   3.5

    Holding periods
      No treated water leaves its field.

    Depths in mm (* in a holding period)
      field  target  start  day 1  day 2  day 3  day 4  day 5  day 6  day 7
      f          30     30    102     90     78     66     54     42     30

    Shortfalls
      Every field meets its target.

    Water balance in m3
        in the fields at the start   30.000
      + inflow                      240.000
      - inflow not taken            156.000
      - daily losses                 84.000
      - sent to the drain             0.000
      = in the fields at the end     30.000

    """
  expect_plan(given, printed)
}
