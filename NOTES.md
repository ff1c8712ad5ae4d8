# Notes

## Open questions about the spec
None.

## Rules that must always hold
1. A region's inequalities and its generators describe exactly the same points, and those are the points that I asked for, even if the region is flat, unbounded or empty.
2. No reported inequality is redundant: leaving any one out gives a larger region.
3. If I'm told that one region contains another, it does. If it doesn't, I get an exact point that's in the second and outside the first.
4. An intersection, a hull, a sum, a projection, and a step or an assignment in either direction, lose no point that belongs in the answer and add none that doesn't, even if a region is flat, unbounded or empty.
5. Widening is the standard one (Halbwachs, 1979), from the first region to the hull of both, so it doesn't depend on how a flat region's limits were written. A list of limits can only cut that answer back. Widening never loses a point of either region or a limit that hasn't moved, and a calculation that keeps widening always settles, with no list or with the same one at every pass.
6. A best value is reached by its point, and beaten by no point of the region. If I'm told that there's no bound, the point and the direction really show it.
7. No number is ever rounded or overflows, however large it grows.
8. Two regions are equal exactly when they have the same points, however each was made.
9. There's no limit on size, dimensions or work. No call fails, or gives a larger region, in order to save time.

## Other rules that a user would notice
- Quantities are rational. So `2x = 1` isn't empty, and a point that's found outside a region may be a fraction.
- Every region includes its boundary, so there are no strict inequalities, and the hull of a line and a point beside it is a closed strip.
- A region may have 0 dimensions.
- An empty region reports the one constraint `0 <= -1` and no generators. It counts as bounded, and every region of as many dimensions contains it.
- Rays or lines with no point make an empty region. A direction of all zeros adds nothing.
- A flat region's equalities are each solved for their first quantity, which then appears in no other constraint. They're never reported as pairs of inequalities.
- A region that has lines has no true corners, so `points()` gives one point of each of its smallest faces.
- Common factors are divided out of constraints, points and directions. An `at_least` reads back as an `at_most`, with both sides negated. An equality is negated if its first nonzero coefficient is negative.
- `project` keeps the axes in the order given, and an axis may be named twice.
- A point that `contains` gives isn't always a corner, or the nearest one outside.
- A point with a denominator of 0 is refused with `ZeroDenominator`.
- A call with several faults reports the first kind below, and the first limit, pair or formula that has it. It does so even if a region is empty, or there's nothing to widen.
  - A widening: a mismatch between the regions, and then a limit over the wrong number of quantities. Both are a `DimensionMismatch`.
  - An assignment: a missing axis, then a formula over the wrong number of quantities, and then an axis that's assigned twice.
  - A backward step: the wrong number of formulas, and then a formula over the wrong number of quantities. For the first, its `DimensionMismatch` expects the region's dimensions, and finds the number of formulas.
