# polyhedra

Convex regions in a few dimensions, as exact values. Each is held both as inequalities and as generators (corners, rays and lines), and may be flat, unbounded or empty. Coefficients are integers of any size and coordinates are fractions, so nothing is rounded.

Add the package with `stet add DIR geometry/polyhedra`, where DIR is this folder.

```stet
import geometry/polyhedra { Constraint, Direction, Point, Polyhedron }

fn main() {
  // x >= 0, y >= 0 and 2x + y <= 5
  affordable = Polyhedron.from_constraints(2, [
    Constraint.at_least([1, 0], 0),
    Constraint.at_least([0, 1], 0),
    Constraint.at_most([2, 1], 5),
  ])

  Console.print("{affordable.points()}")  // [(0, 0), (0, 5), (5/2, 0)]

  plan = Polyhedron.from_generators(2, [Point([1, 1])], rays: [Direction([1, 1])])
  Console.print("{affordable.intersection(plan)}")  // {x0 - x1 = 0, x1 >= 1, 3*x1 <= 5}
  match affordable.contains(plan) {
    :yes => Console.print("all of it is affordable")
    :misses(point) => Console.print("{point} costs too much")  // (2, 2) costs too much
  }
}
```

demo/main.stet is a small verifier, which uses widening to find a loop's invariant.

| Call | What it gives |
|-|-|
| `Polyhedron.from_constraints(n, limits)`, `from_generators(n, points, rays, lines)`, `empty(n)`, `universe(n)` | A region in n dimensions |
| `constraints()`, `points()`, `rays()`, `lines()` | Its two descriptions, with nothing redundant |
| `a == b`, `has(point)`, `is_empty()`, `is_bounded()` | A Bool. Regions are equal if they have the same points, and can be a Map's keys |
| `a.contains(b)` | `:yes`, or `:misses(point)` with a point of b that's outside a |
| `a.intersection(b)` | The points that are in both |
| `a.hull(b)` | The smallest region that contains both |
| `a.sum(b)` | Every point of a added to every point of b |
| `project(axes)` | The shadow on those axes, with a dimension for each |
| `forget(axes)` | The same space, with those axes free to take any value |
| `a.widen(next)` | A region that contains both, without the limits that moved |

A call fails with `DimensionMismatch` or `NoSuchAxis` if its arguments don't fit together.

Read a Constraint with `coefficients()`, `relation()` and `bound()`, a Point with `numerators()` and `denominator()`, and a Direction with `components()`. The numbers are `big.Integer`s, which each type's `from_big` takes too. `Point.fraction([1, 3], 2)` is (1/2, 3/2), and a Constraint's `text_with(["x", "y"])` prints it with your own names.

## What's proved
These hold for every call that returns.
- Sums, products and dot products of the numbers inside a region are exact, at any size.
- Every corner, ray and line of a region meets every constraint that it reports.
- When `a.contains(b)` gives a point, `b.has` that point and `a` doesn't. It says `:yes` exactly when all of b's generators meet a's constraints.
- A region that's made from constraints, or by intersection, has no generator that breaks the constraints it came from.
- A region that's made from generators that include a point, or as a hull, has no constraint that cuts off the generators it came from.

## What's only tested
- That the generators reach every point that the constraints allow. So it's only tested that `from_constraints` and `intersection` lose no point, that `from_generators` and `hull` add no more than they must, and that a `:yes` covers every point that `b.has`.
- That nothing reported is redundant, and that regions with the same points are equal.
- That sum, projection and widening give the right region, and that widening settles.
- Turning your numbers into constraints and points and back, and that no call panics.

The tests compare random regions of up to four dimensions with a separate model that uses Fourier–Motzkin elimination. test/large.stet checks larger regions, whose numbers of sides and corners are known.

## Speed
On one core, converting 5,000 corners in two dimensions or 3,700 in three takes about 0.2 s, as does finding 17,000 sides in eight. The sum of two rounded solids with 1,000 and 2,000 corners takes 3 s.

The package sets no limits, and one description can be exponentially larger than the other: a cube has 2n sides and 2^n corners. So limit the size of any input from outside.
