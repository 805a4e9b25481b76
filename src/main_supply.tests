// Runs the command on how water is brought to the fields, shared among them and stored.
import server/scenarios
import ./main { expect_plan }
import ./samples { hillside, paddy, sluice }
import ./survey { Survey }

// Two fields that share a gate, and lose 0.375 m3/h between them.
fn forked(shares: [survey.Share], capacity_m3h: survey.Flow, inflow: survey.Flow) -> Survey {
  fields = [
    paddy("east", 100, loss: 6, area_m2: 900, overflow_mm: 120),
    paddy("west", 100, loss: 6, area_m2: 600, overflow_mm: 120),
  ]
  fork = survey.Gate { ..sluice("fork", "canal", "east west", capacity_m3h), shares: copy shares }
  hillside(fields, [fork], inflow: [inflow], days: 7, canal_m: 101)
}

test "shares can be given as the fields' areas" with scenarios {
  printed = """
    Gate openings
      gate  open              close              m3/h
      fork  2027-05-01 06:00  2027-05-08 06:00  0.375

    Holding periods
      No treated water leaves its field.

    Depths in mm (* in a holding period)
      field  target  start  day 1  day 2  day 3  day 4  day 5  day 6  day 7
      east       50     50     50     50     50     50     50     50     50
      west       50     50     50     50     50     50     50     50     50

    Shortfalls
      Every field meets its target.

    Water balance in m3
        in the fields at the start   75.000
      + inflow                      168.000
      - inflow not taken            105.000
      - daily losses                 63.000
      - sent to the drain             0.000
      = in the fields at the end     75.000

    """
  expect_plan(forked([900, 600], 10, inflow: 1), printed)
}

test "a narrow gate is fully open for short fields, though its shares have no common factor"
    with scenarios {
  printed = """
    Gate openings
      gate  open              close             m3/h
      fork  2027-05-01 06:00  2027-05-08 06:00   0.3

    Holding periods
      No treated water leaves its field.

    Depths in mm (* in a holding period)
      field  target  start  day 1  day 2  day 3  day 4  day 5  day 6  day 7
      east       50     50     49     48     46     45     44     43     42
      west       50     50     49     48     46     45     44     43     41

    Shortfalls
      east is up to 8 mm (7.56 m3) short from 2027-05-01 18:00 to 2027-05-08 06:00
        - gate fork can't carry any more
      west is up to 9 mm (5.208 m3) short from 2027-05-01 18:00 to 2027-05-08 06:00
        - gate fork can't carry any more

    Water balance in m3
        in the fields at the start    75.000
      + inflow                      1680.000
      - inflow not taken            1629.768
      - daily losses                  63.000
      - sent to the drain              0.000
      = in the fields at the end      62.232

    """
  expect_plan(forked([901, 599], 0.3, inflow: 10), printed)
}

test "a field is stocked for all that it will lose, though it would otherwise run dry"
    with scenarios {
  field = paddy("f", 100, 30, loss: 12, target_mm: 30, overflow_mm: 150)
  given = hillside(
    [field],
    [sluice("in", "canal", "f", 3.5)],
    inflow: [10, 0, 0, 0, 0, 0, 0],
    days: 7,
    canal_m: 101,
  )
  printed = """
    Gate openings
      gate  open              close             m3/h
      in    2027-05-01 06:00  2027-05-02 06:00   3.5

    Holding periods
      No treated water leaves its field.

    Depths in mm (* in a holding period)
      field  target  start  day 1  day 2  day 3  day 4  day 5  day 6  day 7
      f          30     30    102     90     78     66     54     42     30

    Shortfalls
      Every field meets its target.

    Water balance in m3
        in the fields at the start   30.000
      + inflow                      240.000
      - inflow not taken            156.000
      - daily losses                 84.000
      - sent to the drain             0.000
      = in the fields at the end     30.000

    """
  expect_plan(given, printed)
}
