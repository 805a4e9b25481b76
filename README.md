# Paddy water routing planner

A library and a small command that schedule gravity-fed water through terraced rice paddies, while
keeping chemically treated water where it is. It plans the gate openings, predicts the depths, and
says who goes short and why. It also simulates and checks a handwritten schedule.

    stet build
    tmp/main plan examples/terraces.json
    tmp/main plan examples/terraces.json --csv
    tmp/main check examples/terraces.json examples/handwritten.csv

The first prints [this plan](examples/plan.txt), the second just its schedule, and the third
[this report](examples/check.txt). The exit code is 1 if a schedule breaks a holding period or no
safe plan is found, 2 for bad input and 3 if output was lost. A shortfall or a caution isn't an error.

## The farm
A farm is a JSON file like [examples/terraces.json](examples/terraces.json). Times are whole hours,
as in `2027-05-01 06:00`. A *daily* list has a figure for each day, or one for all of them.

| Key | Meaning |
|-|-|
| `start`, `days` | The period to plan. Each day is 24 hours, counted from `start`. |
| `shift_hours` | How often the gates are reset. It has to divide 24, and is 12 if left out. |
| `rain_mm_per_day` | A daily list of the rain on every field, which is 0 if left out. It adds nothing to a source. |
| `freeboard_mm` | The room to keep in a held field, which is 0 if left out. A field's *safe depth* is its overflow depth less this, but at least 0. One that ends a held hour above that gets a caution. |
| `sources` | Each has a `name`, the `elevation_m` of its water, and a daily `inflow_m3h`. What no gate takes flows past. |
| `fields` | Each has a `name`, its floor's `elevation_m`, `area_m2`, its `depth_mm` now, `target_mm`, and a daily `loss_mm_per_day`. Water above `overflow_mm` goes to `overflows_to`, a lower field or `drain`. |
| `gates` | Each has a `name`, a source or field that it draws `from`, a list `to` of fields or `drain`, and `capacity_m3h`. It feeds all of `to` at once, evenly or by `shares` such as `[2, 1]`, of which only the proportions matter. It draws nothing from below `sill_mm`, which is 0 if left out. It may have a `notch_m3h` above 0, the step between its [settings](#notches). |
| `treatments` | Each has a `field`, a `chemical`, the time that it's `applied`, which may be before `start`, and `hold_hours`. |

A schedule is a CSV file like [examples/handwritten.csv](examples/handwritten.csv). A blank flow means
fully open, and a gate is shut whenever no row opens it.

## How it works
The simulator counts whole litres, an hour at a time. Rain falls, fields take their losses, the open
gates run from the top of the hill down, and then anything above a brim overflows. A gate carries water while
the surface behind it is higher than the one ahead, or than the floor ahead if that's dry, and only
until they meet. So it can feed a higher floor, up to the *top level* behind it: a source's elevation,
or a field's floor plus its overflow depth.

The planner starts each shift with every gate shut. It gives a little water at a time to the field
with the smallest fraction of its target, so scarcity is shared between top and bottom alike. It keeps
each change only if the simulator shows that no hold is broken and no other field is deprived. Spare
water stocks up the fields that would go short later, for all that they'll lose, as far as their brims,
their gates and the holds allow. Any other surplus is drained.

This is a heuristic, so a shortfall doesn't show that no better schedule exists. Along a row of three
or more level or rising fields, it often overfills the first and leaves a later one short for a shift.
A week for 100 fields takes under a second, for 200 about 6 seconds, and for 300 about a minute. Long
chains, level ground, hidden floods and very wide fields behind narrow gates take longer.

### Rain
A plan looks ahead over the whole period. Holds come first, then safe depths during holds, then
targets. It withholds water that would leave too little room, and lowers a field before its hold, or
one that would spill into a held field, as late and as little as it finds safe. A field that's short
for this is told that "room is kept for rain in" the held field. This is a heuristic too, so it can give
up more than it has to. A wet week for 100 fields takes up to about 10 seconds.

An *outfall* is a gate from a field to nothing but the drain. The *fallback* has each outfall fully open,
except in the shifts that its field's holds touch, and every other gate shut. If that keeps every hold,
there's a plan, in which no field ends a held hour above both its safe depth and its depth under the
fallback. If it doesn't, the planner tries lowering fields through their neighbors.

Failing that, it tries the fallback with a *wide-open start*. For the first day, or the first two, or any
number, every other gate out of a field is fully open too, except in the shifts that a hold on its own
field or an outlet touches. If the check passes one of those, there's a plan, which serves freeboard and
targets as far as it finds safe. **Other safe schedules may be missed.** With no safe plan, it prints the
check's report of the fallback and no schedule, or with `--csv` just one sentence on standard error.

### Notches
A gate with notches can be shut, at a whole number of notches up to its capacity, or fully open. A plan
is made as if there were none, and then rounded, shift by shift. Each such gate gets the setting that
brings the total of its settings nearest to the total of its planned flows, and the higher one in a tie.
So with notches of 0.1, flows of 0.334, 0.333 and 0.333 become 0.3, 0.4 and 0.3. The whole report is for
the rounded flows. A field that they leave short, or over half a millimetre shorter, is told that "the
gates are set to their nearest notches". The check of a schedule takes any flow, on a notch or not.

**Holds come before the nearest notch,** and so does the freeboard that the fallback promises. If the
nearest settings would break either, some gates get others, and even a gate without notches may leave
its planned flow. The report doesn't say which were moved. Finding them is a heuristic: it can move more
than it has to, and where the fallback breaks a hold, it may find no safe plan though there's one without
notches. It can add 30 seconds to a week for 300 fields, and is slow over years of hourly shifts.

### Floods that the figures don't show
The figures run each gate once an hour. So water that climbs to a higher floor, comes over a spillway, or
crosses level fields whose gates are listed bottom first only goes on in the next hour. And far more can
pass through a [small field](#ditches-and-other-small-fields) than is shown.

So in judging whether a held field overflows, the period is simulated a second time, and water doesn't
wait. It goes on, by gates and spillways, until each open gate has carried that hour's setting or can
carry no more. If a held field then overflows, the check fails. Unless the field already has an
"overflows" line, it gets this one, after any other BROKEN lines. No plan earns it.

    BROKEN: NAME would overflow, since more water can reach it than is shown

**What can still be missed:**
- Water that runs backward through an open gate isn't simulated. It's a breach if it would leave a held
  field. But if it runs back into another field, and floods a held one from there, the check passes it.
- Gates that compete for too little water draw in the order of the file, and real ones would share it.
  So a held field behind a later gate can get more than is predicted, and a schedule that passes can
  fail if the gates are listed in another order.
- Water moves in whole litres. So each field of a square metre on the way can hold back a millimetre or
  two of the water behind it.
- Freeboard and backflow are judged by the figures alone.

**How far the water is followed:** for up to 100,000 rounds of the gates in each hour, not counting most
of those that just repeat. If it's still moving then, every open gate is taken to deliver the rest of its
setting. So the limit errs toward a flood, and can fail a flow that fits. A row of 400 level fields with
their gates wide open reached it, and a tiny field behind a wide shared gate could. Level ground is also
slow to follow: a week for such a row of 100 took 8 seconds to check.

### Ditches and other small fields
In an hour of the figures, a gate brings a field no more than would raise it to the water behind the
gate. So the depths beyond a very small field can be far too low, though a flood in a held field is still
found. For truer depths, describe a ditch as gates, from where its water comes straight to where it goes.

A report lists each field that's *too small* under "Cautions". For each gate into a field, take the
field's area times the height from its floor to the top level behind that gate. The field is too small
if that volume is above 0, and is less than an hour's capacity of both that gate and some gate out of
the field. A field with no caution can still be underestimated while the water behind it is only a
little higher than its own, or if it passes water on by its spillway or by several gates.

## The library
In your own project, run `stet add THIS_FOLDER/src coop/planner`. Then write `import coop/planner`,
and `import coop/planner/farm` or the like for the other modules below.
[examples/library.stet](examples/library.stet) is a whole program. Only src/main.stet reads or prints.

| To | Call |
|-|-|
| Describe a farm | `survey.parse(json)`, or build a `Survey`, and then `Farm.new(survey)` |
| Plan | `planner.plan(farm)`, which has a `schedule`, a `forecast` and the `unmet` targets. It can fail with `NoSafePlan`, whose `fallback` is the fallback's forecast |
| Write a schedule | `schedule.parse(csv, farm)`, or `Schedule.all_shut(farm)` and `add` |
| Simulate and check it | `simulation.forecast(farm, schedule)`, then `keeps_holds()`, `hidden_floods()`, `volumes_after(hours)` and `balance()` |
| Find the fields that are too small | `farm.too_small_fields()` |
| Find those above their safe depth | `freeboard.peaks(farm, forecast)` |
| Print a report | `report.of_plan`, `report.of_check` and `report.of_no_safe_plan` |

## What's proved
The proofs are about the *forecast*, which is what the simulator predicts, and nearly all are about its
figures. Finding the [floods that those don't show](#floods-that-the-figures-dont-show) is only tested.

In the forecast of any schedule, planned or handwritten:
- Every litre is accounted for, in each field and source in each hour, and over the whole period. The
  account uses the farm's own starting depths, inflow, rain and losses. A field can't lose water that it
  doesn't have.
- Water never climbs. A gate never raises a field's water above the water that it came from. A spillway
  only runs to a field whose floor and brim are no higher, and no field ends an hour above its brim.
- Water only moves through an open gate to one of that gate's outlets, or over a field's spillway to
  where that leads.
- A higher floor alone doesn't stop water. Whatever a gate sends toward a field arrives, unless it would
  have to climb. How much the gate sends is only tested.
- Whenever water leaves a held field by a gate or a spillway, that's a *breach* for that field and hour.
  Daily losses, such as seepage, don't count.
- A held field has a breach in these three cases, and no others:
  - It overflows.
  - A gate out of it is open.
  - A gate into it is open, and its water could run back as the hour begins or ends. That's when it stands
    above the water on the other side, or the other side is a source with no inflow that day.
- The second simulation isn't dropped before the last hold ends, and it only reports a flood in a field
  that's held in that hour. A forecast only keeps the holds if it has no breach and no such flood.

For a plan:
- Its forecast is the forecast of its own schedule, after any rounding.
- It lists each field that ends a shift more than half a millimetre short, with the litres that it
  lacks, and no others. The reasons that it gives are only tested.
- Each flow is one that its gate can be set to. A farm with no notches isn't rounded.
- A gate gets its nearest setting [unless a hold or a freeboard comes first](#notches). Of this, it's only
  proved that the setting nearest to a given flow is found, and the higher one in a tie. That the plan
  uses it, and keeps up with the planned total, is only tested.

For the input:
- Each treatment becomes a hold on its own field, for its own hours.
- Adding an opening to a schedule sets that gate for those hours, and changes nothing else. The list of
  a schedule's openings sets each gate just as the schedule does.

The proofs begin after the files are read, and stop before anything is printed. They don't rule out a
panic, or show that planning ends. They don't say that an open gate carries any water, that a plan uses
the water that it could, or that good input is accepted. Nothing ties a schedule to its farm, so a caller
of the library has to keep the two together.

**Checked on every call,** so that the program panics rather than give an answer that breaks these:
- A plan's forecast has no breach, and no flood that the figures don't show. It goes through the same
  check as a handwritten schedule, after any rounding.
- If the [fallback](#rain) keeps every hold, you're never told that no safe plan was found.
- In that case, no field ends a held hour above both its safe depth and its depth under the fallback.
- A farm's spillways run downhill. One that doesn't is refused as bad input.

**Only tested:**
- Reading and writing the files, and turning the rest of a survey into a farm: its units, its names,
  and that it has no holds but its treatments'.
- How much a gate carries, including its setting, capacity, sill and shares. Plans for 6,100 random
  farms and 2,900 careless schedules have to match a [plain simulator](src/model.tests), to the
  litre. That was written from the same rules, so it doesn't show that real water behaves so.
- Floods that the figures don't show. On 1,200 careless schedules, the second simulation has to match a
  [plain one](src/unhindered.tests) to the litre, and that also judges the plans and reports in these
  tests. On 600 rows of small fields, with gates in any order, the check has to pass a flow that fits and
  fail one that doesn't. On 300, a plan mustn't send more than fits. The limit on rounds has one example.
- Planning for rain. On 1,500 more farms with rain or a freeboard, a plan has to come back whenever the
  plain simulator's own fallback keeps every hold, and has to pass the same audits. Which gates the
  fallback opens is only tested. "Room is kept" has to name a field whose hold isn't over. That the room
  is really needed, that no more is given up, and lowering through neighbors only have examples.
- The blockers. On those farms, each has to stand on a way to the short field and agree with the
  forecast, and each way that the planner could use has to have one. On 2,250, a source is only
  blamed alone if more water would get somewhere. Where a gate would cause a leak or deprive a
  neighbor, the test sees that the two are linked, but doesn't try opening it.
- Rounding. On 1,800 farms with notches, a plan has to have the settings of a plain rounding whenever the
  plain simulator finds those safe, and safe ones otherwise. Its blockers have to be those from before
  the rounding, with the notches where they're due. Which gates give way, and how far, only has examples.
- The reports. On 900 dry farms, 600 with notches and some wet ones, a plan's printed openings are followed
  in the plain simulator, and each depth, shortfall, breach, caution and balance of a plan or a check is
  compared with what that gives.
- Waste. On 1,500 farms with no shared gates, no field goes short of water that's sent where nobody
  needs it.
- The wide-open start. On the 1,500 wet farms and 600 stormy ones, there can only be no plan if the plain
  simulators find no such start safe. That the plan then serves freeboard and targets has one example.
- Shares. On 300 farms, multiplying them mustn't change the plan. On 300 more, a gate with any shares has to
  bring short fields all that it can.
- Stocking up. On 1,000 farms of one field with no hold, it mustn't be left shorter than with its gate
  always open. Stocking held fields, or several at once, only has examples.
- The exit codes, and that the planner finds water and shares it fairly. These only have examples.
