# Notes

## Open questions about the spec
- May a field in its holding period be topped up? We say yes, as long as it doesn't overflow.
- Do daily losses count as draining? We say no. Evaporation and seepage go on during a hold, and
  that water reaches no other field.
- The spec doesn't list rain, so there is none, and inflow can always be turned away at the intake.
  A plan leaves no room for a storm in a held field, unless the user gives it a lower overflow depth.
- A shared gate is taken to have one upper side and several outlets. One gate that drains several
  fields at once can't be described.

## Rules that must always hold
1. Water never flows uphill.
2. Every litre is accounted for, in each field and over the whole farm.
3. A plan never lets water out of or through a field in its holding period, by a gate or by overflow.
4. If my handwritten schedule lets treated water out, the check tells me.
5. If a plan leaves my field short, it says by how much, and what blocked the water.
6. If I follow the printed schedule, I get the printed depths.
