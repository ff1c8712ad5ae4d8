# Notes

## Open questions about the spec
- **Are the quantities rational, or whole?** Taken as rational, since the spec speaks of convex regions. So `2x = 1` isn't empty, and a point that's found outside a region may be a fraction.
- **Are strict inequalities wanted?** Taken as no. Every region includes its boundary.
- **Which widening?** Taken as the standard one (Halbwachs, 1979), whose answer doesn't depend on how a flat region's limits were written.

## Rules that must always hold
1. A region's inequalities and its generators describe exactly the same points, and those are the points that I asked for, even if the region is flat, unbounded or empty.
2. No reported inequality is redundant: leaving any one out gives a larger region.
3. If I'm told that one region contains another, it does. If it doesn't, I get an exact point that's in the second and outside the first.
4. Intersection, hull, sum and projection lose no point that belongs in the answer, and add none that doesn't.
5. Widening never loses a point of either region, and a calculation that keeps widening always settles.
6. No number is ever rounded or overflows, however large it grows.
7. Two regions are equal exactly when they have the same points, however each was made.
