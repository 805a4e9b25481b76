# Notes

## Rules that must always hold
1. Water never flows uphill: none moves to where it would stand higher than the water that it came
   from.
2. Every litre is accounted for, rain included, in each field and over the whole farm.
3. A plan never lets water out of or through a field in its holding period, by a gate or by overflow,
   whatever the heights of the floors, and in the forecast rain too. That holds however small the fields
   that feed it are. A plan is safe for the order of the gates in its own file, whichever that is.
4. If my handwritten schedule lets treated water out, the check tells me, even of a flood that its
   figures don't show. Backflow into a field that isn't held is the exception.
5. If a plan leaves my field short, it says by how much, and what blocked the water.
6. If I follow the printed schedule, I get the printed depths.
7. Whenever the fallback keeps every hold, I get a plan. In it, no field ends a held hour above both its
   safe depth and its depth under the fallback.
8. The depths and shortfalls that a plan prints are those that its rounded flows give.
9. A farm with no notches is planned with no rounding, and takes no longer for it.
10. Whenever the check passes the fallback with a wide-open start of some number of days, I get a plan.
11. Shares in the same proportion give the same plan.

## Other rules
- Inflow can always be turned away at the intake, and rain can't.
- A plan puts holds first, then safe depths during holds, then targets. It keeps no room for held hours
  after the period's end.
- When two held fields can't both keep their freeboard, the planner never takes one further above its
  safe depth for the other's freeboard, but does if that keeps a hold.
- A gate with `notch_m3h` has these settings: shut, each whole number of notches up to its capacity,
  and fully open. A plan only gives it those, but the check of a schedule takes any flow.
- A plan is made as if there were no notches, and then rounded, shift by shift from the first. A gate
  gets the setting that brings the total of its settings nearest to the total of its planned flows, and
  the higher one in a tie. A gate without notches keeps its planned flows.
- That rounding only gives way if it would break rule 3 or 7. So it can use up freeboard that those
  don't promise, which gets a caution. A notched gate that gave way makes up the difference in later
  shifts, but not in one for which it was planned shut.
- A short field keeps the blockers that it had for that shift before rounding. If it had no shortfall
  then, or now stands over half a millimetre lower, it's told of the notches after those.
- A shared gate has one upper side and several outlets. One gate that drains several fields at once
  can't be described.
- A gate "would have to run uphill" only to a floor above the top level behind it. Such a gate is
  accepted, and reported as a blocker. A spillway that could run uphill is refused.
- Gates run in the order of the floors or sources that they draw from, so in the figures, water that has
  climbed to a higher floor goes on in the next hour. Those at the same height draw in the order of the
  farm's file.
- Where water doesn't wait for the next hour, the gates go round in that same order. An outlet that's
  level with the water behind it holds up its gate, and the later gates from the same place, until
  nothing else moves. After that, it takes what it can and holds up nothing for the rest of the hour.
- There, a field only spills once no gate can carry more, and what spills into a field is offered to
  that field's gates first. A field whose brim is below the water behind a gate takes all that's sent.
- If that water is still moving after 100,000 rounds of an hour, the worst is supposed.
- That water only decides whether a held field overflows. Freeboard and backflow go by the figures.
- If rounding would flood a held field, or use up freeboard that rule 7 promises, gates are moved off
  their nearest settings, and the report doesn't say which. If the only safe flows that are found lie
  between notches, there's no plan.
- A shared gate's outlets fill side by side, by their shares, and their order only decides the odd
  litres. What one can't take stays behind the gate, where the others can draw it, up to their own
  shares of the setting.
- A held field may be topped up, as long as it doesn't overflow.
- Daily losses don't count as draining. They go on during a hold, and reach no other field.
- An open gate out of a held field is a breach, even if no flow is predicted.
- An open gate into a held field is a breach if that field's water stands above the other side's
  as an hour begins, before its rain, or as it ends. A dry field counts as standing at its floor. On a
  day when a source's inflow is 0 it holds nothing back, so any water in the held field makes a breach.
  Backflow isn't simulated, for held fields or others.
- A hold includes the hour that it's applied, and not the hour at which it ends. The planner keeps a
  field's gates shut for every shift that its hold touches.
- The planner may fill a field above its target, up to overflowing if it isn't held, to serve another.
  If none of that water would arrive within the shift, it only uses what no short field can take.
  So a field behind a high sill can wait for as long as others need all the water.
- The planner only feeds a field by overflow on purpose if no gates lead to it all the way from a
  source. A gate of no capacity doesn't count, and nor does one up to a floor that the source's water
  could never rise above on that way. One that's held, full or dry does, as does one that can only fill
  the field partway, and the field goes short.
- The planner only drains surplus through gates that lead to nothing but the drain, unless it's making
  room for rain.
- Spare water stocks a field for all that it will lose in its worst later spell of shortfalls, even
  where it would otherwise be dry. It's stocked for several spells at once only if it's still short
  after that. Stocking begins on the first day, and comes after every field's target.
- A target is only measured at the end of each shift, so a field that's filled just in time meets it.
- A shortfall of half a millimetre or less isn't reported. Only a plan names blockers, and the check
  of a schedule doesn't.
- A field that was lowered for rain is told that room is kept, beside any other blocker and even if no
  way leads to it, for as long as its target would leave too little room.
- Any other blocker is on a way to the field that's short. A way that leads back from that field, or
  from another that the water has to pass, doesn't count.
- If a source has run out, a plan also names what would block the very next litre of more water. It
  doesn't look further, such as past a field that would first have to fill, and it names nothing more
  if the planned openings would break a hold with that water.
- A field that's too small for its gates gets a caution whatever the schedule. A shared gate counts at
  its whole capacity. A caution changes no figure and no exit code, and `--csv` leaves it out.
- A field's loss or rain for a day is rounded up to a whole litre, and spread evenly over its hours.
- A schedule's row is refused if it's outside the period, is above the gate's capacity, or overlaps
  an earlier opening of that gate.
- A farm's unknown keys are refused. Its numbers have generous limits, which are in src/survey.stet.
