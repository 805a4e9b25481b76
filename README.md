# Paddy water routing planner

Rice terraces are watered by gravity. Water comes in at the top and passes from field to field through
gates, some of which feed several fields at once. After a field is treated with a chemical, its water
has to stay where it is for a *holding period*, or a *hold* for short.

This program helps a growers' cooperative to set its gates. You describe the farm, and it plans the
gate openings for the coming days, so that fields reach their target depths and no treated water gets
out. If a field has to go short, the plan says by how much and why. The program can also check a
schedule that you wrote yourself. It comes as a command and as a [library](#the-library).

## Plan a farm
This farm is in examples/two_fields.json. One gate feeds both of its fields. West needs water, but east
is nearly full, and is held for the first day.

```json
{
  "start": "2027-05-01 06:00",
  "days": 2,
  "sources": [{"name": "canal", "elevation_m": 101, "inflow_m3h": [10]}],
  "fields": [
    {"name": "east", "elevation_m": 100, "area_m2": 1200, "depth_mm": 88, "target_mm": 50,
     "overflow_mm": 100, "overflows_to": "drain", "loss_mm_per_day": [6]},
    {"name": "west", "elevation_m": 99, "area_m2": 1200, "depth_mm": 20, "target_mm": 50,
     "overflow_mm": 100, "overflows_to": "drain", "loss_mm_per_day": [6]}
  ],
  "gates": [{"name": "fork", "from": "canal", "to": ["east", "west"], "capacity_m3h": 10}],
  "treatments": [
    {"field": "east", "chemical": "molinate", "applied": "2027-05-01 06:00", "hold_hours": 24}
  ]
}
```

Build the program once with `stet build`, and then ask it for a plan.

```console
$ tmp/main plan examples/two_fields.json
Gate openings
  gate  open              close             m3/h
  fork  2027-05-01 06:00  2027-05-01 18:00     3
  fork  2027-05-01 18:00  2027-05-02 06:00   0.6
  fork  2027-05-02 06:00  2027-05-02 18:00   4.2
  fork  2027-05-02 18:00  2027-05-03 06:00   0.6

Holding periods
  No treated water leaves its field.

Depths in mm (* in a holding period)
  field  target  start  day 1  day 2
  east       50    *88    100    100
  west       50     20     32     50

Shortfalls
  west is up to 18 mm (21.6 m3) short from 2027-05-01 18:00 to 2027-05-02 06:00
    - opening gate fork any more would let treated water out of east

Water balance in m3
    in the fields at the start  129.600
  + inflow                      480.000
  - inflow not taken            379.200
  - daily losses                 28.800
  - sent to the drain            21.600
  = in the fields at the end    180.000
```

The plan opens the gate only as far as east has room, so west has to wait until the hold is over. Add
`--csv` to print just the schedule, in the form that the check reads. There's also a
[larger farm](examples/terraces.json) to try, with [its plan](examples/plan.txt), a
[handwritten schedule](examples/handwritten.csv) and [the check of that](examples/check.txt).

## Check a schedule
A schedule is a CSV file with a row for each opening. A blank flow means that the gate is fully open,
and a gate is shut whenever no row opens it. This one, in examples/two_fields.csv, tries to fill west
straight away.

```csv
gate,open,close,flow_m3h
fork,2027-05-01 06:00,2027-05-01 18:00,8
```

The check simulates it, and finds that east overflows while it's held.

```console
$ tmp/main check examples/two_fields.json examples/two_fields.csv
Holding periods
  BROKEN: east (molinate) overflows 30 m3 into drain, from 2027-05-01 09:00 to 2027-05-01 18:00

Depths in mm (* in a holding period)
  field  target  start  day 1  day 2
  east       50    *88     97     91
  west       50     20     54     48

Shortfalls
  west is 2 mm (2.4 m3) short at 2027-05-03 06:00

Water balance in m3
    in the fields at the start  129.600
  + inflow                      480.000
  - inflow not taken            384.000
  - daily losses                 28.800
  - sent to the drain            30.000
  = in the fields at the end    166.800
```

Both commands exit with 1 if a hold is broken or no safe plan is found, with 2 for bad input, and with 3
if their output was lost. A shortfall or a caution isn't an error.

## The farm's keys
Times are whole hours, as in `2027-05-01 06:00`. A *daily* list has a figure for each day, or one for
all of them.

| Key | Meaning |
|-|-|
| `start`, `days` | The period to plan. Each day is 24 hours, counted from `start`. |
| `shift_hours` | How often the gates are reset, which is the length of a *shift*. It has to divide 24, and is 12 if left out. |
| `rain_mm_per_day` | A daily list of the rain on every field, which is 0 if left out. It adds nothing to a source. |
| `freeboard_mm` | The room to keep in a held field, which is 0 if left out. A field's *safe depth* is its overflow depth less this, but at least 0. One that ends a held hour above that gets a caution. |
| `sources` | Each has a `name`, the `elevation_m` of its water, and a daily `inflow_m3h`. What no gate takes flows past. |
| `fields` | Each has a `name`, its floor's `elevation_m`, `area_m2`, its `depth_mm` now, `target_mm`, and a daily `loss_mm_per_day`. Water above `overflow_mm`, which is its *brim*, goes over its *spillway* to `overflows_to`, a lower field or `drain`. |
| `gates` | Each has a `name`, a source or field that it draws `from`, a list `to` of fields or `drain`, and `capacity_m3h`. It feeds all of `to` at once, evenly or by `shares` such as `[2, 1]`, of which only the proportions matter. It draws nothing from below `sill_mm`, which is 0 if left out. It may have a `notch_m3h` above 0, and can then only be shut, at a whole number of notches up to its capacity, or fully open. |
| `treatments` | Each has a `field`, a `chemical`, the time that it's `applied`, which may be before `start`, and `hold_hours`. |

## How a plan is made
The planner keeps the holds first, then the safe depths of held fields, and then the targets. It shares
scarce water by serving the field with the smallest fraction of its target first, wherever that lies.
Spare water stocks up the fields that would go short later, and any other surplus is drained.

When rain is forecast, the planner withholds water or lowers fields in time to make room for it. It
measures itself against the *fallback*, a schedule that only lets water out. The fallback opens each
*outfall*, which is a gate from a field to nothing but the drain, except in the shifts that the field's
holds touch. If the planner finds no safe plan, it prints the check of the fallback instead.

If gates have notches, the plan is made without them and then rounded, so that each gate keeps up with
the total of its planned flows. With notches of 0.1, flows of 0.334, 0.333 and 0.333 become 0.3, 0.4 and
0.3. A gate is moved off its nearest notch if a hold needs that, or the freeboard that the fallback keeps.

### Where a plan falls short
- The planner doesn't try every schedule. It can miss a safe one, or give up more water than it has to.
  Along a row of three or more level or rising fields, it often overfills the first and leaves a later
  one short for a shift.
- Stocking up begins on the first day, however far off the need is. So a field can stand deep for weeks
  before a dry spell.
- No room is kept for a hold that begins as the period ends. Plan a longer period to cover it.
- Rounding to notches can use up freeboard, which gets a caution. It can also leave no plan for a farm
  that would have one without notches.
- A report says that "the gates are set to their nearest notches" even of a gate that was moved off its
  nearest. So one notch more may not be safe, and you should check it first.
- A field is only fed by overflow if no gates lead to it from a source. A gate that's too narrow still
  rules that out, and the field goes short.
- A few dozen fields on level ground can take minutes to plan, and are slow to check too. On a hillside, a
  week for 100 fields takes about a second, or 15 seconds with rain, and a dry week for 300 takes about a
  minute. Long chains of fields, notches and years of hourly shifts are slower.

## What the check can miss
The *figures* in a report come from a simulation that runs each gate once an hour. Real water can go
further than that, so the period is simulated a second time, with water that goes on for as long as the
gates can carry it. If a held field overflows only then, it has a *hidden flood*, and the report says
that it "would overflow, since more water can reach it than is shown". Every plan passes this check too,
so these limits apply to plans as well.

- **Backflow can flood a held field unseen.** Water that runs backward through an open gate isn't
  simulated. The check fails if it could leave a held field, but not if it runs back into another field
  and floods a held one from there.
- **Gates that compete for too little water draw in the order of the farm's file,** where real ones would
  share it. So a held field behind a later gate can get more than is predicted. A plan or a schedule that
  passes is safe for its own file's order, and can fail if the gates are listed in another.
- **Water is followed for up to 100,000 rounds of the gates in each hour.** If it's still moving then, the
  worst is supposed, which is that every open gate delivers the rest of its setting. That can fail a flow
  that would fit. A row of 400 level fields reached the limit, and a tiny field behind a wide shared gate
  could.
- **The depths beyond a very small field, such as a ditch, can be far too low,** though a flood in a held
  field is still found. A report warns of a field that's too small for its gates, but some others are
  underestimated too. For truer depths, describe a ditch as gates, straight from where its water comes
  from to where it goes.
- **Freeboard and backflow are judged by the figures alone.**
- **Water moves in whole litres.** So each field of a square metre on the way can hold back a millimetre
  or two of the water behind it.

## The library
In your own project, run `stet add THIS_FOLDER/src coop/planner`. Then write `import coop/planner`,
and `import coop/planner/farm` or the like for the other modules below.
[examples/library.stet](examples/library.stet) is a whole program. Only src/main.stet reads or prints.

| To | Call |
|-|-|
| Describe a farm | `survey.parse(json)`, or build a `Survey`, and then `Farm.new(survey)` |
| Plan | `planner.plan(farm)`, which has a `schedule`, a `forecast` and the `unmet` targets. It can fail with `NoSafePlan`, whose `fallback` is the fallback's forecast |
| Write a schedule | `schedule.parse(csv, farm)`, or `Schedule.all_shut(farm)` and `add` |
| Simulate and check it | `simulation.forecast(farm, schedule)`, then `keeps_holds()`, `hidden_floods()`, `volumes_after(hours)` and `balance()` |
| Find the fields that are too small | `farm.too_small_fields()` |
| Find those above their safe depth | `freeboard.peaks(farm, forecast)` |
| Print a report | `report.of_plan`, `report.of_check` and `report.of_no_safe_plan` |

A schedule only fits the farm that it was made for, since it knows the gates by their positions. On an
edited farm it can open the wrong gates with no error, so parse or plan it again.

## What's proved
The proofs are about the *forecast*, which is what the simulator predicts. They begin after the files are
read, and stop before anything is printed.

These are proved of the figures for any schedule, planned or handwritten:
- Every litre is accounted for, in each field and source in each hour, and over the whole period. The
  account uses the farm's own starting depths, inflow, rain and losses.
- Water never climbs. A gate never raises a field's water above the water that it came from, a spillway
  only runs to a field whose floor and brim are no higher, and no field ends an hour above its brim.
- Water only moves through an open gate to one of that gate's outlets, or over a field's own spillway.
  Whatever a gate sends toward a field arrives, even on a higher floor, unless it would have to climb.
- Whenever water leaves a held field by a gate or a spillway, the forecast has a *breach* for that field
  and hour. Daily losses, such as seepage, don't count.
- A held field has a breach just when it overflows, a gate out of it is open, or its water could run back
  through an open gate into it.

It's also proved that:
- The search for hidden floods goes on until the last hold ends, and only reports a field that's held in
  that hour. A forecast only keeps the holds if it has no breach and no hidden flood.
- A plan's forecast is that of its own schedule, after any rounding.
- A plan lists each field that ends a shift over half a millimetre short, with the litres that it lacks,
  and no others.
- On a farm with notches, each planned flow is one that its gate can be set to. A farm with none isn't
  rounded. The setting that's found for a given flow is the nearest, and the higher one in a tie.
- Each treatment becomes a hold on its own field, for its own hours.
- Adding an opening to a schedule sets that gate for those hours and changes nothing else, and the list of
  a schedule's openings sets each gate just as the schedule does.

The proofs don't rule out a panic, or show that planning ends. They don't say that an open gate carries
any water, that a plan uses the water that it could, or that good input is accepted.

### What's checked on every call
The program panics rather than give an answer that breaks one of these rules:
- A plan has no breach and no hidden flood.
- If the fallback keeps every hold, there's a plan. In it, no field ends a held hour above both its safe
  depth and its depth under the fallback.
- A farm's spillways run downhill. One that doesn't is refused as bad input.

### What's only tested
These are tested on many random farms:
- How much a gate carries, and which floods are hidden. Both have to match plain simulators to the litre
  ([model.tests](src/model.tests) and [unhindered.tests](src/unhindered.tests)). Those follow the same
  rules, so they don't show that real water behaves so.
- The reports. Following a plan's printed openings in the plain simulators has to give every printed figure.
- The reasons for a shortfall. Each has to stand on a way to the short field and agree with the forecast,
  and each way that the planner could use has to have one. The tests don't try opening a gate that's
  blamed for a leak or for depriving a neighbor.
- Which gates the fallback opens, and that there's a plan if it's safe to begin with the gates wide open.
- That a plan uses the nearest notches whenever those are safe.
- That only the proportions of shares matter, that a lone field is stocked up as well as it can be, and
  that no field goes short of wasted water on a farm with no shared gates.

These mostly have examples alone:
- Reading and writing the files, their units and names, and the exit codes.
- That scarce water is shared fairly, and that held fields or several fields at once are stocked up.
- That room for rain is really needed, and that fields are lowered through their neighbors.
- Which gates leave their nearest notches, and how far.
- What happens when the rounds run out.
