# polyhedra

This Stet package computes with every combination of quantities that meets some linear limits, such as all the (x, y) for which 2x + y <= 5. It's for people who write program verifiers, planners and the like. A verifier can use it to find all the values that a loop's variables can reach, and a planner can use it to find the states from which a goal can be reached.

Such a set is a convex region, called a Polyhedron. You can describe one by its constraints, which are its sides, or by its generators, which are its corners and the directions in which it goes on forever. The package works out the other description, and keeps both. A region may be flat, unbounded or empty. Coefficients are integers of any size and coordinates are fractions, so nothing is rounded. It's meant for up to eight quantities, though it allows more. Some calls are slow even then, so read [Speed](#speed) before you rely on it for large regions.

## Making and comparing regions
Add the package with `stet add DIR geometry/polyhedra`, where DIR is this folder. This program makes one region from its limits and another from a corner and a ray, and asks whether the first contains the second. Each comment after a `Console.print` shows what it prints, and quantities are printed as x0, x1 and so on.

```stet
import geometry/polyhedra { Constraint, Direction, Point, Polyhedron }

fn main() {
  // x >= 0, y >= 0 and 2x + y <= 5
  budget = Constraint.at_most([2, 1], 5)
  affordable = Polyhedron.from_constraints(2, [
    Constraint.at_least([1, 0], 0),
    Constraint.at_least([0, 1], 0),
    budget,
  ])

  Console.print("{affordable.dimensions()}")  // 2
  Console.print("{affordable.points()}")  // [(0, 0), (0, 5), (5/2, 0)]

  plan = Polyhedron.from_generators(2, [Point([1, 1])], rays: [Direction([1, 1])])
  Console.print("{affordable.intersection(plan)}")  // {x0 - x1 = 0, x1 >= 1, 3*x1 <= 5}
  match affordable.contains(plan) {
    :yes => Console.print("all of it is affordable")
    :misses(point) => Console.print("{point} costs too much")  // (2, 2) costs too much
  }

  Console.print("{budget.is_met_by(Point([2, 2]))}")  // false
}
```

## Steps and best values
A Formula is a linear expression, such as 3x + y + 1. You can run a region forward or backward through a step, which is a list of formulas, or through an assignment. You can also ask for a formula's greatest or least value on a region.

```stet
import geometry/polyhedra { Formula, Point, Polyhedron }

fn main() {
  corners = [Point([0, 0]), Point([0, 5]), Point.fraction([5, 0], 2)]
  triangle = Polyhedron.from_generators(2, corners)

  // x := x + y, y := x - y
  turned = triangle.assign([(0, Formula([1, 1])), (1, Formula([1, -1]))])
  Console.print("{turned.points()}")  // [(0, 0), (5, -5), (5/2, 5/2)]

  // Which (x, y) does the step ((y + 1)/2, y) send into the triangle?
  sources = triangle.backward([Formula.fraction([0, 1], 1, 2), Formula([0, 1])], 2)
  Console.print("{sources}")  // {x1 >= 0, x1 <= 2}

  // 3x + y + 1
  match triangle.greatest(Formula([3, 1], 1)) {
    :reached(value, point) => Console.print("{value} at {point}")  // 17/2 at (5/2, 0)
    :unbounded(point, direction) => Console.print("no bound, from {point} along {direction}")
    :empty => Console.print("no points")
  }
}
```

## Finding what a loop can reach
If you follow a loop one pass at a time, its region may never stop growing. Widening makes it settle, by dropping each bound that moves. That can lose a bound that you need, so you can give it a list of limits to stop at.

This queue starts with no items. At each pass it may gain one if n <= 99, lose one if n >= 1, or stay as it is.

```stet
import geometry/polyhedra { Constraint, Formula, Point, Polyhedron }

// Returns a region that holds every length that the queue can reach.
fn lengths(limits: [Constraint]) -> Polyhedron {
  has_room = Polyhedron.from_constraints(1, [Constraint.at_most([1], 99)])
  has_item = Polyhedron.from_constraints(1, [Constraint.at_least([1], 1)])

  var reached = Polyhedron.from_generators(1, [Point([0])])
  loop {
    gained = reached.intersection(has_room).assign([(0, Formula([1], 1))])
    lost = reached.intersection(has_item).assign([(0, Formula([1], -1))])
    next = reached.hull(gained).hull(lost)
    if reached.contains(next) is :yes { return reached }
    reached = reached.widen(next, limits)
  }
}

fn main() {
  Console.print("{lengths([])}")  // {x0 >= 0}
  Console.print("{lengths([Constraint.at_most([1], 99)])}")  // {x0 >= 0}

  queue = lengths([Constraint.at_most([1], 100)])
  Console.print("{queue}")  // {x0 >= 0, x0 <= 100}
  if queue.greatest(Formula([1])) is :reached(most, _) {
    Console.print("{most} slots are enough")  // 100 slots are enough
  }
}
```

The list needs the bound that holds after a step, which may not be the one in the loop's test. This queue tests n <= 99 and then gains an item, so it needs n <= 100. With just n <= 99, it settles on n >= 0, and nothing tells you that the limit went unused. If you aren't sure which bound you need, list both.

That's because a limit that either region breaks is passed over, so that a wrong guess can't lose a point. An equality counts as its two inequalities, so n = 100 would stop this queue at 100 too. Give the same list at every pass, since a list that keeps changing can keep the calculation from settling.

To keep a widening of two regions in a variable, write `Polyhedron.widen(_, _)`. A plain `Polyhedron.widen` there needs the list at each call, since a stored function has no defaults.

```stet
import geometry/polyhedra { Point, Polyhedron }

fn main() {
  widen = Polyhedron.widen(_, _)
  start = Polyhedron.from_generators(1, [Point([0])])
  next = Polyhedron.from_generators(1, [Point([0]), Point([1])])
  Console.print("{widen(start, next)}")  // {x0 >= 0}
}
```

demo/main.stet is a small verifier, which uses widening to find a loop's invariant.

## The calls
A region never changes, so each operation returns a new one. Axes are numbered from 0.

| Call | What it does |
|-|-|
| `Polyhedron.from_constraints(n, limits)`, `from_generators(n, points, rays, lines)`, `empty(n)`, `universe(n)` | These make a region in n dimensions. |
| `dimensions()` | It says how many quantities the region is over, even if it's flat or empty. |
| `constraints()`, `points()`, `rays()`, `lines()` | These give its two descriptions, with nothing redundant. |
| `has(point)`, `is_empty()`, `is_bounded()` | Each gives a Bool. |
| `a == b` | It says whether they have the same points. A region can also be a Map's key. |
| `a.contains(b)` | It gives `:yes`, or `:misses(point)` with a point of b that's outside a. |
| `a.intersection(b)` | It keeps the points that are in both. |
| `a.hull(b)` | It gives the smallest region that contains both. |
| `a.sum(b)` | It adds every point of a to every point of b. |
| `project(axes)` | It gives the shadow on those axes, with a dimension for each. |
| `forget(axes)` | It keeps the same axes, but lets those take any value. |
| `a.widen(next)` | It gives a region that contains both, without the limits that moved. `next` needn't contain a. |
| `a.widen(next, limits)` | It gives the same, cut back by each of these Constraints that both regions meet. |
| `forward(step)` | It gives every point that the formulas send one of the region's points to, with a dimension for each formula. |
| `backward(step, n)` | It gives every point in n dimensions that the formulas send into the region. |
| `assign(pairs)`, `assign_backward(pairs)` | These do the same for the step in which each pair's axis takes its formula's value, and the others keep theirs. All the formulas read the old values. |
| `greatest(formula)`, `least(formula)` | These give `:reached(value, point)` with the first of `points()` that reaches the value, `:unbounded(point, direction)` or `:empty`. |

A call fails with `DimensionMismatch`, `NoSuchAxis` or `AxisAssignedTwice` if its arguments don't fit together. NOTES.md has the finer rules, such as what an empty region reports.

Make a Constraint with `at_most`, `at_least` or `equal`, and use `limit.is_met_by(point)` to test one point against it. Its `text_with(["x", "y"])` prints it with your own names. `Point.fraction([1, 3], 2)` is the point (1/2, 3/2).

Read a Constraint with `coefficients()`, `relation()` and `bound()`, a Point with `numerators()` and `denominator()`, and a Direction with `components()`. The numbers are `big.Integer`s, which each type's `from_big` takes too. These types and Formula also have `dimensions()`.

`Formula([3, 1], 1)` is 3x + y + 1, and `Formula.fraction([3, 1], 1, 2)` is half of that. `Formula.from_big` takes numbers of any size, and a denominator of 0 fails with `ZeroFormulaDenominator`. A best value is a Fraction in lowest terms, which has a `numerator()` and a positive `denominator()`.

## What's proved
These hold for every call that returns, in any number of dimensions and for numbers of any size. A point here is any point with rational coordinates.
- A region's points are exactly those that meet its `constraints()`. They're also exactly the weighted averages of its `points()`, moved along its `rays()` and `lines()`. `has` and `is_empty` go by the same points, and `is_bounded` is true exactly when there are no rays or lines.
- `from_constraints`, `from_generators`, `empty` and `universe` give exactly the points that you asked for.
- No reported constraint is redundant. Each keeps out a point that all the others let in.
- If `a.contains(b)` says `:yes`, every point of b is in a. Otherwise its point is in b and outside a.
- `intersection`, `sum`, `project` and `forget` lose no point and add none.
- A hull has every point of both regions, and lies inside any other region that contains both.
- `a.widen(next)` loses no point of either region, with or without a list of limits. It keeps the limits that haven't moved: unless a is empty, the answer meets each of a's `constraints()` that `next` meets. That it drops the others, and settles, is only tested.
- `a.widen(next, limits)` is exactly `a.widen(next)`, cut back by each inequality in the list that both regions meet. So a list never adds a point, and its order and repeats can't change which points are left. An empty list changes nothing.
- `forward`, `backward`, `assign` and `assign_backward` lose no point and add none.
- A value that `greatest` or `least` gives is the formula's value at its point, and no point of the region beats it. That point is the first of `points()` that reaches it.
- If they say `:unbounded`, the point is in the region, which goes on forever in that direction while the formula rises (or for `least`, falls). They say `:empty` exactly when the region has no points.
- A Constraint, a Point, a Direction or a Formula means the numbers that it was made from, and so do the numbers that you read back. Nothing is rounded. `is_met_by` is true exactly when the point meets the constraint.
- A region's calls fail exactly when the dimensions differ, an axis doesn't exist or one is assigned twice. Making a Formula fails exactly when its denominator is 0.

The claims are on the public functions, except that the lemma `a_list_only_cuts_back` in widening.stet compares widening with and without a list. The terms that they use are at the end of each file. cone/duality.stet, cone/edges.stet and cone/draft_lemmas.stet show why the conversion is right, and proofs/ carries that over to regions. The proofs rely on the claims of Stet's `big` package.

Three parts aren't proved, and are checked on every call that uses them, so they can't give a wrong answer.
- cone/inner.stet has a second method of conversion. If its answer fails the check, the first method carries on.
- cone/inverse.stet finds a step's inverse. A wrong one would panic.
- Numbers are divided by their common factors. A remainder would panic.

## What's only tested
These are tested, and not proved.
- Widening drops the limits that moved, treats a flat region as the standard widening does, and settles, with or without a list of limits.
- Widening keeps the half of an equality that hasn't moved, as when n = 0, widened by 0 <= n <= 1, keeps n >= 0.
- Regions with the same points are `==`, and common factors are divided out, as from a best value.
- No reported corner, ray or line is redundant, and a flat region reports equalities.
- Things are printed as shown, and a call that fails gives the right failure, with the right numbers in it.
- The three parts above pass their checks.
- Every call ends, none panics, and those that should be quick are.

The tests compare random regions with a separate model that uses Fourier–Motzkin elimination. In up to four dimensions, it judges both descriptions. In five to eight, it judges the constraints of each intersection, hull, sum, projection, step and widening, and the generators only have to give the same region back. Best values and settling are tested in up to eight. test/large.stet checks larger regions, whose numbers of sides and corners are known. tests/speed/ and test/from_corners.stet have the cases that a poor order of work makes very slow. test/readme.sh runs the examples above.

## Speed
The time that a call takes depends mostly on how many sides and corners its regions have, including its answer. One description can be exponentially larger than the other, as a cube has 2n sides and 2^n corners. The package sets no limits, so limit the size of any input from outside. The times here are rough, and are for one core.

Small regions take a moment. So does a region with 5,000 corners in two dimensions, or 3,700 in three. In eight dimensions, a region with 25 sides has up to about 2,500 corners, and making it, projecting it, taking a step or finding a best value takes well under a second. A projection, or a sum with a point or a segment, takes a few seconds if the region has thousands of sides and about a thousand corners.

A call is slow if its answer is huge, or has both many hundreds of sides and thousands of corners. Small inputs can have such answers, so watch for these calls.
- **Remaking a region from its own constraints or corners** can be far slower than making it was, which matters if you save one. In eight dimensions, the hull of 25 points, cut by two limits, has 2,458 sides and 543 corners. It's made in under a second, but neither way of remaking it had finished after a minute. If you can, save what you made it from instead.
- **A hull or a sum of two large regions** can have far more sides than either. In eight dimensions, the hull of a 25-sided region and its moved copy takes up to 9 s. The hull of two unrelated regions with 14 sides each took a minute, and their sum took over two. Joining the two halves of a region with 10,000 sides hadn't finished after a minute.
- **Widening a region with many sides** can leave a huge number of corners. Widening the hull of 18 points in eight dimensions by that of 19, with no list, hadn't finished after a minute. It's quick if its list keeps the answer small, as the second hull's own sides do.
- **Widening a flat region** can take minutes if the next one adds two or more dimensions at once.
- **A list of limits that face many ways** adds seconds to a widening in eight dimensions, once it has hundreds of them. Parallel limits cost little more than their tightest.
- **Tens of thousands of corners or hundreds of dimensions** are slow even in a simple region. Making a polygon with 50,000 corners hadn't finished after a minute, and the whole space in 400 dimensions took 50 s.
- **Long numbers** cost more. A step that loses a dimension takes 0.3 s if its coefficients have 100 digits, and up to 11 s if they have 1,000.
