# Notes

## Open questions about the spec
None.

The owner has settled these:
- Quantities are rational. So `2x = 1` isn't empty, and a point that's found outside a region may be a fraction.
- Every region includes its boundary, so there are no strict inequalities.
- The widening is the standard one (Halbwachs, 1979), whose answer doesn't depend on how a flat region's limits were written.
- "A few" dimensions means up to eight. More are still allowed.
- An equality in widening's list counts as its two inequalities, so [0, 0], widened by [0, 1] with n = 100, is [0, 100].

## Rules that must always hold
1. A region's inequalities and its generators describe exactly the same points, and those are the points that I asked for, even if the region is flat, unbounded or empty.
2. No reported inequality is redundant: leaving any one out gives a larger region.
3. If I'm told that one region contains another, it does. If it doesn't, I get an exact point that's in the second and outside the first.
4. Intersection, hull, sum and projection lose no point that belongs in the answer, and add none that doesn't.
5. Widening never loses a point of either region or a limit that hasn't moved, and a calculation that keeps widening always settles, with no list of limits or with the same one at every pass.
6. No number is ever rounded or overflows, however large it grows.
7. Two regions are equal exactly when they have the same points, however each was made.
8. There's no limit on size or work. No call fails, or gives a larger region, in order to save time.
9. A step or an assignment, forward or backward, loses no point that belongs in the answer and adds none, even if the region is flat, unbounded or empty.
10. A best value is reached by its point, and beaten by no point of the region. If I'm told that there's no bound, the point and the direction really show it.
11. Widening with a list of limits never gives a point that widening without them wouldn't. With an empty list, it gives exactly the same answer.

## Other rules that a user would notice
- An empty region reports the one constraint `0 <= -1` and no generators. It counts as bounded, and every region of as many dimensions contains it.
- Rays or lines with no point make an empty region. A direction of all zeros adds nothing.
- A flat region reports equalities, and not pairs of inequalities. Each is solved for its first quantity, which then appears in no other constraint.
- A region that has lines has no true corners, so `points()` gives one point of each of its smallest faces.
- Common factors are divided out of constraints, points and directions. An `at_least` reads back as an `at_most`, with both sides negated. An equality is negated if its first nonzero coefficient is negative.
- A hull includes its boundary, so that of a line and a point beside it is a closed strip.
- `project` keeps the axes in the order given, and an axis may be named twice. A region may have 0 dimensions.
- `a.widen(next)` doesn't need `next` to contain `a`, since it takes their hull first.
- `a.widen(next, limits)` is `a.widen(next)`, cut back by each limit that both regions meet. The list's order and any repeats don't matter.
- A limit that either region breaks is passed over, since stopping there would lose a point (rule 5). So [0, 100], widened by [0, 101] with n <= 100, is n >= 0.
- A limit over the wrong number of quantities is a `DimensionMismatch`, even if a region is empty or the first contains the second. A mismatch between the regions is reported first, and then the first such limit.
- A point that `contains` gives isn't always a corner, or the nearest one outside.
- A point with a denominator of 0 is refused with `ZeroDenominator`.
- A formula with a denominator of 0 is refused with `ZeroFormulaDenominator`, since `ZeroDenominator`'s message is about a point.
- If an assignment has several faults, a missing axis is reported first, then a formula over the wrong number of quantities, and then an axis that's assigned twice. The failure describes the first pair that has that fault.
- A backward step with the wrong number of formulas is reported before a formula over the wrong number of quantities. Its `DimensionMismatch` expects the region's dimensions, and finds the number of formulas.
