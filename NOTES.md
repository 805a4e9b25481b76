# Notes

## Rules that must always hold
1. Water never flows uphill: none moves to where it would stand higher than the water that it came
   from.
2. Every litre is accounted for, rain included, in each field and over the whole farm.
3. A plan never lets water out of or through a field in its holding period, by a gate or by overflow,
   whatever the heights of the floors, and in the forecast rain too. That holds however small the fields
   that feed it are. A plan is safe for the order of the gates in its own file, whichever that is.
4. If my handwritten schedule lets treated water out, the check tells me, even of a flood that its
   figures don't show. Backflow into a field that isn't held is the exception.
5. If a plan leaves my field short, it says by how much, and what blocked the water.
6. If I follow the printed schedule, rounded or not, I get the printed depths and shortfalls.
7. I get a plan whenever the check passes the fallback, as it is or with a wide-open start of some number
   of days. If it passes as it is, no field ends a held hour above both its safe depth and its depth
   under the fallback.
8. Shares in the same proportion give the same plan.

## Other rules

### The figures
- In each hour, rain falls, fields take their losses, the open gates run, and then anything above a brim
  overflows. A day's loss or rain is rounded up to a whole litre, and spread evenly over its hours. A
  field can't lose water that it doesn't have, and losses, which go on during a hold, reach no other field.
- Gates run in the order of the floors or sources that they draw from, so water that has climbed to a
  higher floor goes on in the next hour.
- A gate carries water while the surface behind it is higher than the one ahead, or than the floor ahead
  if that's dry, and only until they meet. So it can feed a higher floor, up to the *top level* behind
  it: a source's elevation, or a field's floor plus its overflow depth. A gate to a floor above that is
  accepted, and "would have to run uphill".
- A shared gate's outlets fill side by side, by their shares, and their order only decides the odd
  litres. What one can't take stays behind the gate, where the others can draw it, up to their own
  shares of the setting.

### Holds
- A hold includes the hour that it's applied, and not the hour at which it ends. The planner keeps a
  field's gates shut for every shift that its hold touches, but may top the field up.
- An open gate out of a held field is a breach, even if no flow is predicted.
- An open gate into a held field is a breach if that field's water stands above the other side's
  as an hour begins, before its rain, or as it ends. A dry field counts as standing at its floor. On a
  day when a source's inflow is 0 it holds nothing back, so any water in the held field makes a breach.

### Hidden floods
- In the second simulation, the gates go round in the same order, until each has carried that hour's
  setting or can carry no more. Most rounds that just repeat don't count toward the limit.
- An outlet that's level with the water behind it holds up its gate, and the later gates from the same
  place, until nothing else moves. After that, it takes what it can and holds up nothing for the rest of
  the hour.
- A field only spills once no gate can carry more, and what spills into a field is offered to that
  field's gates first. A field whose brim is below the water behind a gate takes all that's sent.
- Hidden floods are listed after the other breaches, from the top down. A field that already has an
  "overflows" line isn't listed again.

### Planning
- A target is only measured at the end of each shift, so a field that's filled just in time meets it.
- The planner may fill a field above its target, up to overflowing if it isn't held, to serve another.
  If none of that water would arrive within the shift, it only uses what no short field can take.
  So a field behind a high sill can wait for as long as others need all the water.
- In deciding whether to feed a field by overflow, a gate of no capacity doesn't count as leading to it,
  and nor does one up to a floor that the source's water could never rise above on that way. One that's
  held, full or dry does, as does one that can only fill the field partway.
- Once every target is served, a field is stocked for all that it will lose in its worst later spell of
  shortfalls, even where it would otherwise be dry, as far as its brim, its gates and the holds allow.
  It's stocked for several spells at once only if it's still short after that.
- Surplus is only drained through outfalls, unless that's to make room for rain.
- To make room, a held field or one that would spill into it is lowered as late and as little as is found
  safe, through its neighbors if need be. No room is kept for held hours after the period's end.
- When two held fields can't both keep their freeboard, the planner never takes one further above its
  safe depth for the other's freeboard, but does if that keeps a hold.
- A *wide-open start* is the fallback with every other gate out of a field fully open too, for the first
  so many days, except in the shifts that a hold on its own field or an outlet touches. It's tried last,
  and its plan still serves freeboard and targets as far as is found safe.

### Notches
- Shift by shift from the first, a gate with notches gets the setting that brings the total of its
  settings nearest to the total of its planned flows. A gate without notches keeps its planned flows.
- That only gives way if it would break rule 3 or 7. Then any gate may be moved, even one without notches,
  and the report doesn't say which. A notched gate makes up the difference in later shifts, but not in
  one for which it was planned shut.
- The check of a schedule takes any flow, on a notch or not.

### Reports
- Only a plan names blockers, and the check of a schedule doesn't.
- A field that's short to make room is told that "room is kept for rain in" the held field. If it was
  lowered, it's told so beside any other blocker and even if no way leads to it, for as long as its
  target would leave too little room.
- Any other blocker is on a way to the field that's short. A way that leads back from that field, or
  from another that the water has to pass, doesn't count.
- If a source has run out, a plan also names what would block the very next litre of more water. It
  doesn't look further, such as past a field that would first have to fill, and it names nothing more
  if the planned openings would break a hold with that water.
- A short field keeps the blockers that it had for that shift before rounding. If it had no shortfall
  then, or now stands over half a millimetre lower, it's told of the notches after those.
- A field is *too small* if its area, times the height from its floor to the top level behind some gate
  into it, is above 0 and less than an hour's capacity of both that gate and some gate out of the field.
  A shared gate counts at its whole capacity. Such a field gets a caution whatever the schedule.
- A caution changes no figure, and `--csv` leaves it out. With no safe plan, `--csv` prints just one
  sentence, on standard error.

### Input
- A schedule's row is refused if it's outside the period, is above the gate's capacity, or overlaps
  an earlier opening of that gate.
- A farm's unknown keys are refused. Its numbers have generous limits, which are in src/survey.stet.
