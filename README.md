# polyhedra

Convex regions in a few dimensions, as exact values. Each is held both as inequalities and as generators (corners, rays and lines), and may be flat, unbounded or empty. Coefficients are integers of any size and coordinates are fractions, so nothing is rounded.

Add the package with `stet add DIR geometry/polyhedra`, where DIR is this folder.

```stet
import geometry/polyhedra { Constraint, Direction, Point, Polyhedron }

fn main() {
  // x >= 0, y >= 0 and 2x + y <= 5
  affordable = Polyhedron.from_constraints(2, [
    Constraint.at_least([1, 0], 0),
    Constraint.at_least([0, 1], 0),
    Constraint.at_most([2, 1], 5),
  ])

  Console.print("{affordable.points()}")  // [(0, 0), (0, 5), (5/2, 0)]

  plan = Polyhedron.from_generators(2, [Point([1, 1])], rays: [Direction([1, 1])])
  Console.print("{affordable.intersection(plan)}")  // {x0 - x1 = 0, x1 >= 1, 3*x1 <= 5}
  match affordable.contains(plan) {
    :yes => Console.print("all of it is affordable")
    :misses(point) => Console.print("{point} costs too much")  // (2, 2) costs too much
  }
}
```

Linear formulas run a region forward or backward through a statement, and have a greatest and a least value on it.

```stet
import geometry/polyhedra { Formula, Point, Polyhedron }

fn main() {
  corners = [Point([0, 0]), Point([0, 5]), Point.fraction([5, 0], 2)]
  triangle = Polyhedron.from_generators(2, corners)

  // x := x + y, y := x - y
  turned = triangle.assign([(0, Formula([1, 1])), (1, Formula([1, -1]))])
  Console.print("{turned.points()}")  // [(0, 0), (5, -5), (5/2, 5/2)]

  // Which (x, y) does the step ((y + 1)/2, y) send into the triangle?
  sources = triangle.backward([Formula.fraction([0, 1], 1, 2), Formula([0, 1])], 2)
  Console.print("{sources}")  // {x1 >= 0, x1 <= 2}

  // 3x + y + 1
  match triangle.greatest(Formula([3, 1], 1)) {
    :reached(value, point) => Console.print("{value} at {point}")  // 17/2 at (5/2, 0)
    :unbounded(point, direction) => Console.print("no bound, from {point} along {direction}")
    :empty => Console.print("no points")
  }
}
```

Widening drops a bound that moves, unless you give it a list of limits to stop at. This queue starts with no items. At each pass it may gain one if n <= 99, lose one if n >= 1, or stay as it is.

```stet
import geometry/polyhedra { Constraint, Formula, Point, Polyhedron }

// Returns a region that holds every length that the queue can reach.
fn lengths(limits: [Constraint]) -> Polyhedron {
  has_room = Polyhedron.from_constraints(1, [Constraint.at_most([1], 99)])
  has_item = Polyhedron.from_constraints(1, [Constraint.at_least([1], 1)])

  var reached = Polyhedron.from_generators(1, [Point([0])])
  loop {
    gained = reached.intersection(has_room).assign([(0, Formula([1], 1))])
    lost = reached.intersection(has_item).assign([(0, Formula([1], -1))])
    next = reached.hull(gained).hull(lost)
    if reached.contains(next) is :yes { return reached }
    reached = reached.widen(next, limits)
  }
}

fn main() {
  Console.print("{lengths([])}")  // {x0 >= 0}

  queue = lengths([Constraint.at_most([1], 100)])
  Console.print("{queue}")  // {x0 >= 0, x0 <= 100}
  if queue.greatest(Formula([1])) is :reached(most, _) {
    Console.print("{most} slots are enough")  // 100 slots are enough
  }
}
```

A limit that either region breaks is passed over, so a wrong guess can't lose a point. An equality counts as its two inequalities. Give the same list at every pass, since a list that keeps changing can keep the calculation from settling.

To keep a widening of two regions in a variable, write `Polyhedron.widen(_, _)`. A plain `Polyhedron.widen` there needs the list at each call, since a stored function has no defaults.

```stet
import geometry/polyhedra { Point, Polyhedron }

fn main() {
  widen = Polyhedron.widen(_, _)
  start = Polyhedron.from_generators(1, [Point([0])])
  next = Polyhedron.from_generators(1, [Point([0]), Point([1])])
  Console.print("{widen(start, next)}")  // {x0 >= 0}
}
```

demo/main.stet is a small verifier, which uses widening to find a loop's invariant.

| Call | What it gives |
|-|-|
| `Polyhedron.from_constraints(n, limits)`, `from_generators(n, points, rays, lines)`, `empty(n)`, `universe(n)` | A region in n dimensions |
| `constraints()`, `points()`, `rays()`, `lines()` | Its two descriptions, with nothing redundant |
| `a == b`, `has(point)`, `is_empty()`, `is_bounded()` | A Bool. Regions are equal if they have the same points, and can be a Map's keys |
| `a.contains(b)` | `:yes`, or `:misses(point)` with a point of b that's outside a |
| `a.intersection(b)` | The points that are in both |
| `a.hull(b)` | The smallest region that contains both |
| `a.sum(b)` | Every point of a added to every point of b |
| `project(axes)` | The shadow on those axes, with a dimension for each |
| `forget(axes)` | The same space, with those axes free to take any value |
| `a.widen(next)` | A region that contains both, without the limits that moved |
| `a.widen(next, limits)` | The same, cut back by each of these Constraints that both regions meet |
| `forward(step)` | Every point that a list of formulas sends one of its points to, with a dimension for each formula |
| `backward(step, n)` | Every point in n dimensions that those formulas send into it |
| `assign(pairs)`, `assign_backward(pairs)` | The same, for the step in which each pair's axis takes its formula's value and the others keep theirs. All formulas read the old values |
| `greatest(formula)`, `least(formula)` | `:reached(value, point)` with the first of `points()` that reaches it, `:unbounded(point, direction)` or `:empty` |

A call fails with `DimensionMismatch`, `NoSuchAxis` or `AxisAssignedTwice` if its arguments don't fit together.

Read a Constraint with `coefficients()`, `relation()` and `bound()`, a Point with `numerators()` and `denominator()`, and a Direction with `components()`. The numbers are `big.Integer`s, which each type's `from_big` takes too. `Point.fraction([1, 3], 2)` is (1/2, 3/2), and a Constraint's `text_with(["x", "y"])` prints it with your own names.

`Formula([3, 1], 1)` is 3x + y + 1, and `Formula.fraction([3, 1], 1, 2)` is half of that. `Formula.from_big` takes numbers of any size, and a denominator of 0 fails with `ZeroFormulaDenominator`. A best value is a Fraction in lowest terms, which has a `numerator()` and a positive `denominator()`.

## What's proved
These hold for every call that returns, in any number of dimensions and for numbers of any size. A point here is any point with rational coordinates.
- A region's points are exactly those that meet its `constraints()`. They're also exactly the weighted averages of its `points()`, moved along its `rays()` and `lines()`. `has` and `is_empty` go by the same points, and `is_bounded` is true exactly when there are no rays or lines.
- `from_constraints`, `from_generators`, `empty` and `universe` give exactly the points that you asked for.
- No reported constraint is redundant. Each keeps out a point that all the others let in.
- If `a.contains(b)` says `:yes`, every point of b is in a. Otherwise its point is in b and outside a.
- `intersection`, `sum`, `project` and `forget` lose no point and add none.
- A hull has every point of both regions, and lies inside any other region that contains both.
- `a.widen(next)` loses no point of either region, with or without a list of limits. It keeps the limits that haven't moved: unless a is empty, the answer meets each of a's `constraints()` that `next` meets. That it drops the others, and settles, is only tested.
- `a.widen(next, limits)` is exactly `a.widen(next)`, cut back by each inequality in the list that both regions meet. So a list never adds a point, and its order and repeats can't change which points are left. An empty list changes nothing.
- `forward`, `backward`, `assign` and `assign_backward` lose no point and add none.
- A value that `greatest` or `least` gives is the formula's value at its point, and no point of the region beats it. That point is the first of `points()` that reaches it.
- If they say `:unbounded`, the point is in the region, which goes on forever in that direction while the formula rises (or for `least`, falls). They say `:empty` exactly when the region has no points.
- A Constraint, a Point, a Direction or a Formula means the numbers that it was made from, and so do the numbers that you read back. Nothing is rounded.
- A region's calls fail exactly when the dimensions differ, an axis doesn't exist or one is assigned twice. Making a Formula fails exactly when its denominator is 0.

The claims are on the public functions, and the terms that they use are at the end of each file. cone/duality.stet, cone/edges.stet and cone/draft_lemmas.stet show why the conversion is right, and proofs/ carries that over to regions. The proofs rely on the claims of Stet's `big` package.

Three parts aren't proved, and are checked on every call that uses them, so they can't give a wrong answer.
- A second method of conversion, in cone/inner.stet. If its answer fails the check, the first method carries on.
- Finding a step's inverse, in cone/inverse.stet. A wrong one would panic.
- Dividing by a common factor. A remainder would panic.

## What's only tested
- That widening drops the limits that moved, treats a flat region as the standard widening does, and settles, with or without a list of limits.
- That widening keeps the half of an equality that hasn't moved, as when n = 0, widened by 0 <= n <= 1, keeps n >= 0.
- That regions with the same points are `==`, and that common factors are divided out, as from a best value.
- That no reported corner, ray or line is redundant, and that a flat region reports equalities.
- How things are printed, which failure a call gives, and which numbers that carries.
- That the three parts above pass their checks.
- That every call ends, how long it takes, and that none panics.

The tests compare random regions with a separate model that uses Fourier–Motzkin elimination. In up to four dimensions, it judges both descriptions. In five to eight, it judges the constraints of each intersection, hull, sum, projection, step and widening, and the generators only have to give the same region back. Best values and settling are tested in up to eight. test/large.stet checks larger regions, whose numbers of sides and corners are known, and tests/speed/ has the cases that a poor order of work makes very slow. test/readme.sh runs the examples above.

## Speed
On one core, converting 5,000 corners in two dimensions or 3,700 in three takes about 0.2 s, as does finding 17,000 sides in eight. The sum of two rounded solids with 1,000 and 2,000 corners takes 3 s.

These times are for regions with 20 to 25 random sides in seven or eight dimensions, which have 1,000 to 2,500 corners.

| Call | Time |
|-|-|
| Making one from its sides | 0.02 s |
| Making one from its corners, in any order | 0.15 s |
| Widening one by another, even if a loop's counter makes it flat | Up to 0.05 s |
| Widening one by a moved copy, with a box of limits, even with 2,000 whole or fractional bounds for each side of the box | 0.1 s |
| Making that answer from its sides and all those bounds | 0.1 s |
| Projecting one, or adding a segment to it | Up to 0.2 s |
| A reversible step or assignment, either way | Up to 0.01 s |
| Any other step or assignment | Up to 0.2 s |
| A best value | 0.001 s |
| The hull of one and a moved copy, even with slightly different bounds (80 to 220 sides) | 0.5 to 9 s |

These are for regions with thousands of sides in eight dimensions, and up to about 1,300 corners, such as the hull of 25 points that a few limits have cut.

| Call | Time |
|-|-|
| Reordering or repeating its axes | Up to 0.01 s |
| Dropping some of its axes | Up to 2 s |
| Adding a point or a segment to it | Up to 2 s |
| Adding a ray or a line to it | Up to 4 s |
| Widening one by a larger one, with that one's sides as the list | 0.01 to 1 s |

Where counting sides and corners doesn't tell which way to an answer is the quick one, the ways take turns until one finishes (cone/race.stet and cone/search.stet).

### What can still be slow
The package sets no limits, and one description can be exponentially larger than the other: a cube has 2n sides and 2^n corners. So limit the size of any input from outside.

A call is slow if its answer is huge, or has both many hundreds of sides and thousands of corners, since the regions along the way are then larger still. Small inputs can have such answers. In seven dimensions, changing two of a moved copy's coefficients by 1 took a hull from 145 sides to 10,000, and from 1 s to over 2 minutes. The calls below are all in eight dimensions.

| Call | Sides | Corners | Time |
|-|-|-|-|
| Making a region from 90 random points | 50,000 | 88 | 8 s |
| Adding a point to a region that has the most sides that 30 corners can | 17,250 | 30 | 7 s |
| The hull of a 20-sided region and a moved copy that one more limit cuts into | 440 | 2,100 | 6 s |
| The same, with a deeper cut | 680 | 2,100 | 17 s |
| The same, deeper still | 2,100 | 2,300 | 4 minutes |
| The hull of two unrelated regions with 14 sides each | 14,000 | 350 | 1 minute |
| The sum of those two | Unknown | Unknown | Over 2 minutes |
| Widening a polygon by a 25-sided solid that doesn't contain it | 340 | 19,000 | 45 s |
| Widening a five-dimensional slice of such a solid by the solid's moved copy | Unknown | Unknown | Over 8 minutes |

A widening can only gain sides like that when `next` adds two or more dimensions at once. A list of limits can add sides too, and each way that its limits face takes time: widening a 25-sided region took 2 s with 200 random limits, which left 14,000 corners, and 4 s with a box and 3,000 that missed it. Widening a region that has a thousand sides can take minutes unless its list keeps the answer to a few corners. With a third region's sides as the list, it took 1.5 s to leave 450 corners, and 3 to 19 s to leave 1,000 to 1,500. Long numbers cost more too: a hull takes three times as long with coefficients of nine digits as with one. A step that loses a dimension takes 0.3 s if all its coefficients have 100 digits, and up to 11 s if they have 1,000.
