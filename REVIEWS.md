# Reviews

## 2027-01-08, at commit 9d54c5d
I found no wrong answer and no panic. There are two bugs of speed, both in widening with a list of limits.

The inputs below use rows of eight numbers, drawn in order as in the tickets. Start with s = 1. For each number, replace s by (48271 * s) mod 2147483647, and take (s mod 19) - 9. The first row is (2, -4, 8, -2, 5, 6, 8, -5). P(k) is the region made from the first k rows as points. R is R(8, 25, 9), which has the limit c·x <= 100 for each of the first 25 rows, and its moved copy has c·x <= 100 + c0. Times are from `stet build`.

### Bugs
1. **Widening with a list can take minutes to give a small answer.**
   - Input: `a.widen(b, b.constraints())`, where a is P(20) and b is P(21), which has one more corner.
   - Right answer: b, since it contains a, and the list is its own sides. It has 21 corners and 1,221 sides, and `from_constraints` makes it from that same list in 0.1 s. The ticket in commit 6da4b04 asks for well under 10 s when the input and the answer are of about this size.
   - What happened: it gave b after 168 s. With P(18) and P(19), it took 65 s.
2. **Parallel limits are slow if their bounds are fractions with different denominators.**
   - Input: R, widened by its moved copy, with `k*xi <= 1000k + 1` and `-k*xi <= 1000k + 1` for each axis i and each k from 1 to 500. That's a box with 500 bounds for each side, at 1000 + 1/k.
   - Right answer: what the 16 limits with k = 500 give in 0.05 s, with 29 sides and 1,181 corners. README.md says 0.05 s "even with 500 bounds for each side of the box".
   - What happened: it gave that region after 17 s. With k up to 2,000, it took 66 s. Five hundred bounds in whole numbers or hundredths take up to 0.1 s.

### For the owner to decide
README.md or NOTES.md allows each of these, but they could hurt a user.
- **Is plain widening quick enough on a region made from a few corners?** With no list, P(18) widened by P(19) took 62 s, and P(20) by P(21) took 149 s, for 773 sides and 13,054 corners. P(25) by P(26) hadn't finished after 8 minutes. README.md warns of large answers, but its only slow widenings are of flat regions, and these aren't flat.
- **Should a region be quick to make again from its own constraints,** as a caller who saved it would? Take the polygon that R has where x2 to x7 are 0. Its hull with R's moved copy takes 0.06 s, and has 647 sides and 2,515 corners. `from_constraints` on those sides hadn't finished after 8 minutes.
- **Should large polygons be quicker?** The one with the 50,000 corners (t, t²) took 44 s to make, and 162 s to intersect with itself.
- **Should README.md say that a list needs the bound after a step?** A counter that gains one while n <= 99 settles on just n >= 0 if its list has n <= 99, as the program's text does. It needs n <= 100. That's safe, but nothing says that the limit was passed over.

### What I tried
- About 18,000 regions and answers in 0 to 6 dimensions, against a separate brute-force model that uses Halbwachs's own definition of widening. They covered every operation, flat, empty and unbounded regions, ties, shuffled and repeated limits, and numbers around 2^63, 2^127 and 2^200. Both descriptions, `==`, Set keys, missed points and best values all agreed.
- 400 random regions in 5 to 8 dimensions, most with many ties, each rebuilt from its other description and added to itself. All agreed.
- 160 random verifier loops in up to 8 dimensions, with lists of limits. 159 settled within 25 passes. I stopped the other after 15 s, in a hull with a region of 3,029 sides.
- The package added to another project, with the extreme Ints, bad axes, mismatched lists, and equalities or limits with all zeros in a list. All were as NOTES.md says.
- Times with boxes at 2^63 and 2^256, limits on each sum and difference of two quantities, and regions that are stretched or far from the origin. Each call took under 4 s.

## 2027-01-08, a second review, at commit 61893e8
I found no wrong answer and no panic. There are two more bugs of speed, in `project` and `sum`. The code hasn't changed since the review above, so its bugs are still open.

P(k) and R are as above. Q(m) is P(25), intersected with xi <= 0 for each of the first m axes, which takes under 0.1 s. Q(2) has 2,458 sides and 543 corners, and Q(3) has 2,400 and 1,258. U is the sum of R and the region where every quantity is at least 0. It has 6,396 sides, 1,240 corners and 8 rays. Times are from `stet build`, with up to four calls running at once. Repeats differed by as much as half.

### Bugs
README.md warns of answers that have "both many hundreds of sides and thousands of corners". Q(2) is well short of that, and in every case here another call gives the very same region at once.

1. **`project` can take minutes just to reorder a region's axes.**
   - Input: `Q(3).project([1, 0, 2, 3, 4, 5, 6, 7])`.
   - Right answer: Q(3) with two axes swapped. `forward` gives it in 0.004 s, from the formulas (x1, x0, x2, ..., x7).
   - What happened: it gave that region after 402 s. With all the axes in their own order, it took 363 s to give Q(3) back unchanged. The swap took 41 s on Q(2), and 214 s on U.
   - Dropping an axis is slow too. `U.project([0, 1, 2, 3, 4, 5, 6])` took 27 s, where `forward` takes 0.5 s.
2. **`sum` can take minutes to add a single point,** which is how demo/main.stet would run x0 += 1.
   - Input: `Q(3).sum(b)`, where b is the one point (1, 0, 0, 0, 0, 0, 0, 0).
   - Right answer: Q(3), moved by 1 along axis 0. `assign` gives it in 0.003 s, from x0 := x0 + 1.
   - What happened: it gave that region after 478 s. It took 44 s on Q(2), and 434 s on U.

### For the owner to decide
- **Should a widening be quick when it only drops one side?** Q(3), widened by the same with x0 <= 1 in place of x0 <= 0, took 326 s to give 2,399 of its 2,400 sides back. The answer has 3,201 corners, so README.md's warning covers it. With Q(2), it took 21 s.
- **Should it be quick to join the two branches of an `if`?** Take the part of P(40) where x1 <= 0, and split it at x0 = 0. Each half takes 0.3 s to make, but their hull took 73 s. It has 10,076 sides and 366 corners.
- **Should README.md give a longer time for the hull of a region and its moved copy?** It says 0.5 to 3 s for up to 25 sides in eight dimensions. Run alone, R took 5 s if the copy lay 1 further along axis 0, and 8.5 s along axis 7.
- **Do hundreds of dimensions matter?** NOTES.md allows them. `from_constraints` with no limits at all takes 0.1 s in 100 dimensions, 1.7 s in 200 and 23 s in 400.

### What I tried
All of it was through a caller in another project. I looked mostly at the calls other than widening with a list, and at regions that earlier calls had made.
- About 1,200 random chains of calls in 5 to 11 dimensions, with flat and unbounded regions, hundreds of redundant limits or points, and numbers of up to 60 digits. I compared each answer with another way to reach it, such as `project` with `forward`, and with the region remade from each of its descriptions. All 6,443 comparisons were `==`. I stopped 182 of the chains after 2 s.
- About 1,600 timed cases, mostly in eight dimensions: pairs of boxes, simplices, knapsacks, limits on differences, and flat or unbounded regions; splitting a region and joining it again; steps that lose each number of dimensions; grids of points; and limits that no point meets. Many intersections, hulls, sums and widenings of two unrelated regions ran past my limit of 10 s. README.md warns of that, and I didn't find how large those answers are.
- Printing numbers of 20,000 digits, a step with 112 formulas, cones and prisms over a polygon with 5,000 corners, regions as a Map's keys, and one region used by eight tasks. All were fine.
