// Runs the command on what an open gate lets through: out of a held field, up to a higher floor, or
// backward.
import server/scenarios
import ./main { expect_check, expect_plan }
import ./samples { hillside, paddy, sluice, sprayed }
import ./survey { Metres, Survey }

test "a gate out of a field with two holds is one breach, which names both chemicals"
    with scenarios {
  fields = [paddy("top", 100, 80), paddy("low", 99)]
  gates = [sluice("step", "top", "low", 2, sill_mm: 70)]
  second = survey.Treatment { ..sprayed("top", 4, 8), chemical: "thiobencarb" }
  given = hillside(fields, gates, [sprayed("top", -20, 6), second], inflow: [0], canal_m: 101)
  printed = """
    Holding periods
      BROKEN: top (molinate, thiobencarb) has gate step open, which lets out 10 m3, from 2027-05-01 08:00 to 2027-05-01 14:00

    Depths in mm (* in a holding period)
      field  target  start  day 1
      top        50    *80     70
      low        50     50     60

    Shortfalls
      Every field meets its target.

    Water balance in m3
        in the fields at the start  130.000
      + inflow                        0.000
      - inflow not taken              0.000
      - daily losses                  0.000
      - sent to the drain             0.000
      = in the fields at the end    130.000

    """
  expect_check(given, "step,2027-05-01 08:00,2027-05-01 18:00,", printed, exit_code: 1)
}

// The held field is full. Its floor is above the upper field's, but its water is lower.
fn fork_to_higher_floor() -> Survey {
  fields = [
    paddy("upper", 100, 100, overflow_mm: 150),
    paddy("held", 100.02, 50, overflow_mm: 50),
    paddy("low", 99, 20, overflow_mm: 120),
  ]
  gates = [sluice("intake", "canal", "upper", 40), sluice("fork", "upper", "held low", 40)]
  hillside(fields, gates, [sprayed("held", 0, 96)], inflow: [20], canal_m: 120)
}

test "a plan doesn't open a gate that would flood a held field on a higher floor" with scenarios {
  printed = """
    Gate openings
      Every gate stays shut.

    Holding periods
      No treated water leaves its field.

    Depths in mm (* in a holding period)
      field  target  start  day 1
      held       50    *50    *50
      upper      50    100    100
      low        50     20     20

    Shortfalls
      low is up to 30 mm (30 m3) short from 2027-05-01 18:00 to 2027-05-02 06:00
        - opening gate fork any more would let treated water out of held

    Water balance in m3
        in the fields at the start  170.000
      + inflow                      480.000
      - inflow not taken            480.000
      - daily losses                  0.000
      - sent to the drain             0.000
      = in the fields at the end    170.000

    """
  expect_plan(fork_to_higher_floor(), printed)
}

test "a schedule that floods a held field on a higher floor fails the check" with scenarios {
  printed = """
    Holding periods
      BROKEN: held (molinate) overflows 10 m3 into drain, from 2027-05-01 06:00 to 2027-05-01 10:00

    Depths in mm (* in a holding period)
      field  target  start  day 1
      held       50    *50    *50
      upper      50    100     80
      low        50     20     30

    Shortfalls
      low is up to 20 mm (20 m3) short from 2027-05-01 18:00 to 2027-05-02 06:00

    Water balance in m3
        in the fields at the start  170.000
      + inflow                      480.000
      - inflow not taken            480.000
      - daily losses                  0.000
      - sent to the drain            10.000
      = in the fields at the end    160.000

    """
  expect_check(
    fork_to_higher_floor(),
    "fork,2027-05-01 06:00,2027-05-01 10:00,5",
    printed,
    exit_code: 1,
  )
}

// The top level of a is 100.15 m.
fn step_up_to(elevation_m: Metres) -> Survey {
  fields = [paddy("a", 100, 120, overflow_mm: 150), paddy("b", elevation_m, 10, overflow_mm: 120)]
  hillside(
    fields,
    [sluice("intake", "canal", "a", 40), sluice("ab", "a", "b", 40)],
    inflow: [20],
    canal_m: 120,
  )
}

test "a gate carries water to a higher floor until the surfaces meet" with scenarios {
  printed = """
    Holding periods
      No treated water leaves its field.

    Depths in mm (* in a holding period)
      field  target  start  day 1
      b          50     10     55
      a          50    120     75

    Shortfalls
      Every field meets its target.

    Water balance in m3
        in the fields at the start  130.000
      + inflow                      480.000
      - inflow not taken            480.000
      - daily losses                  0.000
      - sent to the drain             0.000
      = in the fields at the end    130.000

    """
  expect_check(step_up_to(100.02), "ab,2027-05-01 06:00,2027-05-01 18:00,", printed)
}

test "a gate would have to run uphill to a floor above the top level behind it" with scenarios {
  printed = """
    Gate openings
      Every gate stays shut.

    Holding periods
      No treated water leaves its field.

    Depths in mm (* in a holding period)
      field  target  start  day 1
      b          50     10     10
      a          50    120    120

    Shortfalls
      b is up to 40 mm (40 m3) short from 2027-05-01 18:00 to 2027-05-02 06:00
        - gate ab would have to run uphill to b

    Water balance in m3
        in the fields at the start  130.000
      + inflow                      480.000
      - inflow not taken            480.000
      - daily losses                  0.000
      - sent to the drain             0.000
      = in the fields at the end    130.000

    """
  expect_plan(step_up_to(100.151), printed)
}

test "a gate left open on a dry canal lets a held field drain back" with scenarios {
  fields = [paddy("held", 110, 80, overflow_mm: 120), paddy("low", 109, 50, overflow_mm: 120)]
  gates = [sluice("fork", "canal", "held low", 40)]
  given = hillside(fields, gates, [sprayed("held", 0, 96)], inflow: [4, 0], days: 2, canal_m: 120)
  printed = """
    Holding periods
      BROKEN: held (molinate) can drain backward through gate fork, from 2027-05-02 06:00 to 2027-05-02 18:00

    Depths in mm (* in a holding period)
      field  target  start  day 1  day 2
      held       50    *80    *92    *92
      low        50     50     62     62

    Shortfalls
      Every field meets its target.

    Water balance in m3
        in the fields at the start  130.000
      + inflow                       96.000
      - inflow not taken             72.000
      - daily losses                  0.000
      - sent to the drain             0.000
      = in the fields at the end    154.000

    """
  expect_check(given, "fork,2027-05-01 06:00,2027-05-02 18:00,1", printed, exit_code: 1)
}

test "a gate may stand open from a dry field above, or into a held field that's dry"
    with scenarios {
  fields = [
    paddy("bare", 111, 0, target_mm: 0, overflow_mm: 120),
    paddy("held", 110, 80, overflow_mm: 120),
    paddy("low", 109, 50, overflow_mm: 120),
    paddy("drained", 108, 0, target_mm: 0, overflow_mm: 120),
  ]
  gates = [sluice("fork", "bare", "held low", 40), sluice("inlet", "canal", "drained", 40)]
  given = hillside(
    fields,
    gates,
    [sprayed("held", 0, 96), sprayed("drained", 0, 96)],
    inflow: [0],
    canal_m: 120,
  )
  rows = "fork,2027-05-01 06:00,2027-05-01 18:00,\ninlet,2027-05-01 06:00,2027-05-01 18:00,"
  printed = """
    Holding periods
      No treated water leaves its field.

    Depths in mm (* in a holding period)
      field    target  start  day 1
      bare          0      0      0
      held         50    *80    *80
      low          50     50     50
      drained       0     *0     *0

    Shortfalls
      Every field meets its target.

    Water balance in m3
        in the fields at the start  130.000
      + inflow                        0.000
      - inflow not taken              0.000
      - daily losses                  0.000
      - sent to the drain             0.000
      = in the fields at the end    130.000

    """
  expect_check(given, rows, printed)
}
