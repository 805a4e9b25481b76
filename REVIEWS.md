# Reviews

## 2027-01-07, of commit b461962

### What I tried
- Over 10,000 random small farms, with rain, freeboard, holds, notches, level ground, loops and uneven
  shares. None panicked or hung. On 6,000 of them I fed `--csv` back to `check`, and got the same figures.
- 4,000 wet farms of two or three fields. Where no safe plan was found, I tried 150 random schedules.
- 300 wet farms of 15 to 40 fields, and 30 fields for 120 days. The slowest took just over a minute.
- Odd gate names, and files that were cut short, doubled or had other line endings. I found nothing wrong.
- The gaps that README.md and NOTES.md name. Those that could hurt are [below](#for-the-owner-to-decide).

Every farm here starts at `2027-05-01 06:00`. Unless it says otherwise, a field is 1,000 m2, has no
losses, and overflows to the drain at 100 mm.

### Bug 1: a plan overflows a held field, and says that it doesn't
```json
{"start": "2027-05-01 06:00", "days": 3,
 "sources": [{"name": "canal", "elevation_m": 101, "inflow_m3h": [20, 0, 0]}],
 "fields": [
  {"name": "a", "elevation_m": 100, "area_m2": 1000, "depth_mm": 80, "target_mm": 80,
   "overflow_mm": 100, "overflows_to": "drain", "loss_mm_per_day": [0]},
  {"name": "b", "elevation_m": 100, "area_m2": 1000, "depth_mm": 50, "target_mm": 50,
   "overflow_mm": 100, "overflows_to": "drain", "loss_mm_per_day": [0]},
  {"name": "c", "elevation_m": 99, "area_m2": 1000, "depth_mm": 50, "target_mm": 80,
   "overflow_mm": 100, "overflows_to": "drain", "loss_mm_per_day": [10]}],
 "gates": [
  {"name": "bc", "from": "b", "to": ["c"], "capacity_m3h": 20, "sill_mm": 50},
  {"name": "ab", "from": "a", "to": ["b"], "capacity_m3h": 20},
  {"name": "in", "from": "canal", "to": ["a"], "capacity_m3h": 20}],
 "treatments": [{"field": "c", "chemical": "x", "applied": "2027-05-01 06:00", "hold_hours": 240}]}
```
**Right:** no more than 55 m3 goes to `c` in the first shift, since it has room for 50 and loses 5. The
spec and rule 3 of NOTES.md allow a plan no exception.

**It did:** `plan` sets `in` and `ab` to 4.985 and `bc` to 8.849 for that shift, which passes on 59.82 m3.
It says "No treated water leaves its field", with no caution, and exits 0. List the same three gates in the
opposite order, and `check` of that very schedule says "BROKEN: c (x) overflows 4.82 m3 into drain".
README.md said that the check can miss a flood here, but not that a plan makes one.

### Bug 2: notches make a safe plan flood a held field beyond a ditch
The farm has 1 day, and `canal` at 100.3 m with 50 m3/h. `ditch` is a dry field of 10 m2 at 100 m, with a
target of 0 and an overflow depth of 300. `held` is dry, at 99 m, with a target of 90, and is held throughout.
The gates `in` (canal to ditch) and `out` (ditch to held) each have a capacity of 50 and notches of 10.

**Right:** no more than 100 m3 goes to `held`, by rule 3 again. Without notches, both gates are planned
at 3.024 all day, which is 73 m3.

**It did:** it sets both to 10 for 12 hours, which is 120 m3. It predicts 36 mm, says that no treated water
leaves, and exits 0. The report has the caution that the ditch is too small, and `--csv` has nothing.
With one gate straight from the canal, `check` of that flow says "BROKEN: held (x) overflows 20 m3".

### Bug 3: large shares leave fields dry, and the blocker is false
The farm has 7 days, and `spring` at 101 m with 1 m3/h. `east` (900 m2) and `west` (600 m2) are at 100 m, at
their targets of 50 mm, and lose 6 mm a day. The gate `fork` feeds both from the spring, with a capacity of
10 and `"shares": [900, 600]`, which are their areas.

**Right:** `fork` is at 0.375 all week, and every target is met. That's the plan for `[3, 2]`, which is the
same split, and `check` agrees for `[900, 600]`.

**It did:** "Every gate stays shut", and both fields fall to 8 mm. It blames "spring has no more water",
though its balance shows all 168 m3 as not taken. With an inflow of 10 and a capacity of 1, it says of the
shut gate that it "can't carry any more".

### For the owner to decide
README.md or NOTES.md names each of these. Each could hurt someone, and the worst are first.

1. **The check passes a schedule that floods a held field.** Level fields `a` (80 mm) and `b` (dry) lead to
   a full, held `c`. Open both gates at 10 m3/h for an hour. If the file lists `a`'s gate first, `c`
   "overflows 10 m3". If it lists `b`'s first, "No treated water leaves", with no caution.
2. **So does a ditch, with a caution.** In bug 2's farm, start `held` at 50 mm and open both gates fully for 6
   hours. That's 300 m3 into room for 50. The check predicts 68 mm, and exits 0.
3. **"No safe plan" for two fields that have an easy one.** `a` (100 m, 90 mm) spills to `b` (99 m, 500 m2,
   30 mm). A gate of 5 m3/h joins them, and `b` has an outfall of 10. Both targets are 50. On the second of
   two days, `b` is held and 60 mm of rain falls. Opening both gates fully on the first day passes `check`.
   The random schedules found five such farms, among about 1,200 with no plan.
4. **Notches can leave no plan at all.** `a` (90 mm) spills to `b` (30 mm), a metre lower, and both are 2,000 m2.
   `b` is held throughout, and `a` on the last of three days, when 40 mm falls. With 24-hour shifts, the gate
   between them is planned at 1.25. With notches of 2, the user gets no schedule, and no hint that the
   notches are why. This is the second open question in NOTES.md.
5. **No room is kept for a hold that begins as the period ends.** With a freeboard of 30 and a target of 100,
   the field is filled to its brim for the hour that it's treated, and there's no caution.
6. **Rounding can use up the whole freeboard.** With a freeboard of 20, a held field at 20 mm has to take
   30 m3 from the field above, in a day with 20 mm of rain. It ends at 70 mm, or at its brim with notches
   of 5. There's a caution, but not in `--csv`, and it doesn't name the notches.
7. **A field dries out behind a narrow gate, though overflow could feed it.** `top` is full, and spills to
   `low`, which loses 6 mm a day. A pipe of 0.05 m3/h joins them too. The plan never opens `top`'s intake, and
   `low` falls from 20 mm to 6 in three days, with a target of 50. With no pipe it would be fed by overflow.
8. **"Nearest notches" is said of a gate that was moved off its nearest.** A held field is at 45 mm, with a
   target of 80, and its intake has notches of 5. The nearest would flood it, so the gate stays shut. A
   grower who reads that and tries one notch for a shift spills 5 m3. This is the first open question.
9. **In the library, a schedule opens the wrong gates on an edited farm.** I parsed a schedule, swapped two gates
   in the farm's file, and forecast it on the new farm. The water went to the other field, with no error.

## 2027-01-07, a second review, of commit 8dc5517
The code is the same as in the review above, and its three bugs are still open.

### What I tried
- Small fields that the caution doesn't cover, dry spells, and water that runs backward through a gate.
- 4,500 random farms of ordinary sizes. Where a plan left a field short, I compared it with shutting every
  gate, with removing a gate, and with longer shifts.
- 8,000 farms with extreme areas, flows and notches. None panicked, or took over 8 seconds.
- On those of 8,000 more that had a hold and no caution, I checked the plan again with time stretched tenfold,
  for a finer step. Eleven then broke a hold, but none overflowed by more than 0.24 m3.
- Seasons of 120 days, chains of up to 100 fields, and 200 grids of fields that feed each other sideways.
- Repeated keys and columns, decimal commas, stray quotes, UTF-16 and a farm with no fields. Each was read
  correctly or refused. An opening typed on the header's own line is ignored, as extra column names.

The defaults are as above, and a hold lasts throughout. The numbers go on from the review above.

### Bug 4: a small field hides a flood in a held one, and there's no caution at all
```json
{"start": "2027-05-01 06:00", "days": 1,
 "sources": [{"name": "canal", "elevation_m": 100.3, "inflow_m3h": [50]}],
 "fields": [
  {"name": "box", "elevation_m": 100, "area_m2": 20, "depth_mm": 100, "target_mm": 100,
   "overflow_mm": 100, "overflows_to": "held", "loss_mm_per_day": [0]},
  {"name": "held", "elevation_m": 99, "area_m2": 1000, "depth_mm": 0, "target_mm": 90,
   "overflow_mm": 100, "overflows_to": "drain", "loss_mm_per_day": [0]}],
 "gates": [{"name": "in", "from": "canal", "to": ["box"], "capacity_m3h": 50}],
 "treatments": [{"field": "held", "chemical": "x", "applied": "2027-05-01 06:00", "hold_hours": 240}]}
```
Check the schedule `in,2027-05-01 06:00,2027-05-01 18:00,` on it.

**Right:** BROKEN, or at least the caution, by rule 4 of NOTES.md. The canal always stands 200 mm above the
brim of `box`, so 600 m3 spill on into room for 100. With the gate led straight to `held`, `check` says that it
"overflows 500 m3".

**It did:** it passes 4 m3/h of the 50, and predicts 48 mm. It says "No treated water leaves its field",
has no "Cautions", and exits 0. That follows README.md's definition of *too small*, but README.md only warns
of a field with no caution "while the water behind it is only a little higher". With the canal at 102 m, two
hours of that gate get no caution either. Bug 2 and gap 2 above at least had one.

Two more ways to the same silence:
- **A plan does it.** Give `in` notches of 10. `plan` sets it to 10 for the second shift, which is 120 m3 into room
  for 100, and again says that no treated water leaves, with no caution. Rule 3 allows no exception.
- **Two gates in place of one.** Make `box` dry, with a target of 0, overflowing to the drain at 300 mm. Join it
  to `held` by two gates of 6 m3/h. Open those fully, and `in` at 12, for 12 hours. That's 144 m3, but it
  predicts 72 mm, with no caution. One gate of 12 gets the caution. Two gates of 6 *into* `box` hide it too.

### Bug 5: a field dries out in a forecast dry spell, while the water that would save it flows past
The farm has 7 days, and `canal` at 101 m with `"inflow_m3h": [10, 0, 0, 0, 0, 0, 0]`. Its one field is at 100 m
and at its target of 30 mm, overflows at 150, and loses 12 mm a day. One gate of 10 m3/h feeds it. Nothing is held.

**Right:** every target is met. README.md says that "spare water stocks up the fields that would go short
later", and no other field wants any. `check` of 3.5 m3/h for the first day peaks at 102 mm, and has no shortfall.

**It did:** it fills the field to just 60 mm, and lets 198 of the canal's 240 m3 go by. The field is short from
the end of day 4, and bone dry on days 6 and 7. The only blocker is "canal has no more water", which tells the
grower that nothing could be done. README.md does call the planner a heuristic, but this is one field and one gate.

### For the owner to decide
README.md or NOTES.md names each of these, and the worst are first.

10. **Water that runs back through a gate can flood a held field, and the check passes it.** `a` and `b` are
    level. `a` is full at 50 mm, and spills to a held field at 90 mm, a metre lower. `b` is full at 150 mm. Open a gate
    of 20 m3/h from `a` to `b` for 12 hours. Nothing moves, there's no caution, and it exits 0. Write the same gate
    as from `b` to `a`, and the held field "overflows 89.921 m3". NOTES.md says that backflow isn't simulated,
    but rule 4 makes no exception for it, and README.md doesn't list it among the floods that are missed.
11. **"Only a little higher" covers an ordinary paddy.** `canal` is at 100.15 m, with 50 m3/h. A field of 400 m2 at
    100 m holds 120 mm, and overflows at 150. Its gate out has a sill of 120, and leads to a held field at 99 m with
    40 mm. Open both gates, of 50 m3/h, for 4 hours. That's 200 m3 into room for 60, but the check
    passes 48, with no caution.
12. **Stocking up begins on the first day, however far off the need is.** In bug 5's farm, take 30 days, with the
    canal dry for the last 8, a target and depth of 70, and a loss of 10. The field stands at 140 mm for all
    of the first 22 days, though one day would fill it. That could drown young rice, and the report doesn't say why.
13. **A few dozen fields on level ground can take minutes.** Take 8 rows of 4 fields at 100 m, at their targets of
    50 mm, which overflow at 150 and lose 8 mm a day. Their areas are 300, 1,000, 3,000 and 10,000 m2, moved along
    by one in each row. A canal at 100.5 m, with 30 m3/h, feeds the first row. Gates of 200 m3/h lead to each
    next row, and both ways within a row. With 24-hour shifts, a week takes 24 seconds, and 30 days take 79. With
    each row 5 cm lower, 30 days take about 1. A random grid of that size took over 3 minutes for 14 dry days.
