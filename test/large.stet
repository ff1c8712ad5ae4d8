// Builds large regions whose numbers of sides and corners are known, and prints how long each took.

import polyhedra { Constraint, Formula, Point, Polyhedron }
import random
import ../tests/shapes { cube_sides, cyclic, unit, units }

fn main() {
  check("12-cube", 24, 4096, () => cube(12, 1))
  cube_corners = cube(12, 1).points()
  check("12-cube from its corners", 24, 4096, () => Polyhedron.from_generators(12, cube_corners))
  check("12-cube's shadow", 20, 1024, () => cube(12, 1).project(List.filled_by(10, axis => axis)))

  // With n corners in 2k dimensions, a cyclic polytope has n / (n - k) * C(n - k, k) sides.
  check("cyclic in 2", 5000, 5000, () => cyclic(2, 5000))
  check("cyclic in 4", 19_700, 200, () => cyclic(4, 200))
  check("cyclic in 8", 17_250, 30, () => cyclic(8, 30))
  cyclic_sides = cyclic(4, 30).constraints()
  check("cyclic in 4 from its sides", 405, 30, () => Polyhedron.from_constraints(4, cyclic_sides))

  check("permutohedron", 1 + 126, 5040, () => permutohedron(7))
  check("doubly stochastic matrices", 11 + 36, 720, () => doubly_stochastic(6))
  check("bowl", 60 * 60 + 5, 61 * 61, () => bowl(30))
  check("200,000 points in a cube", 6, 8, () => filled_cube(3, 200_000))
  check("2,000 points in a 5-cube", 10, 32, () => filled_cube(5, 2000))

  polygon = cyclic(2, 2000)
  shape = bowl(15)
  check("a polygon plus itself", 2000, 2000, () => polygon.sum(polygon))
  check("a bowl plus itself", 30 * 30 + 5, 31 * 31, () => shape.sum(shape))
  check("a polygon widened", 1999, 1998, () => polygon.widen(cyclic(2, 2001)))
  check("a bowl in a box", 30 * 30 + 5, 31 * 31, () => cube(3, 1000).intersection(shape))
  check("a bowl with a box", 6, 8, () => shape.hull(cube(3, 1000)))
  check_steps()
  check_limits()
  check_many_sides()
}

fn check_many_sides() {
  (smaller, curved) = (cyclic(8, 29), cyclic(8, 30))
  (point, sides) = (Polyhedron.from_generators(8, [Point(List.filled(8, 1))]), curved.constraints())
  check("cyclic in 8, plus a point", 17_250, 30, () => curved.sum(point))
  check("cyclic in 8, reversed", 17_250, 30, () => curved.project([7, 6, 5, 4, 3, 2, 1, 0]))
  check("cyclic in 8, projected to 6", 3250, 30, () => curved.project([0, 1, 2, 3, 4, 5]))
  check("cyclic in 8, widened to its sides", 17_250, 30, () => smaller.widen(curved, sides))
}

// Each widening drops every side that moved, so the answer's sides come from the list.
fn check_limits() {
  (small, larger) = (cube(12, 1), cube(12, 2))
  boxes = List.filled_by(5000, radius => cube_sides(12, radius)).flat_map(sides => sides)
  check("12-cube widened with 120,000 limits", 24, 4096, () => small.widen(larger, boxes))
  check("12-cube from 120,000 limits", 24, 4096, () => Polyhedron.from_constraints(12, boxes[24..]))

  polygon = cyclic(2, 5000)
  (corner, sides) = (cyclic(2, 1), polygon.constraints())
  check("a corner widened to its polygon's sides", 5000, 5000, () => corner.widen(polygon, sides))
}

// A reversible step keeps the numbers of sides and corners.
fn check_steps() {
  (curved, solid) = (cyclic(8, 30), cube(12, 1))
  shear = [(0, Formula.fraction([3, 2, -1, 0, 0, 0, 0, 1], 1, -2))]
  check("cyclic in 8, assigned", 17_250, 30, () => curved.assign(shear))
  check("cyclic in 8, assigned backward", 17_250, 30, () => curved.assign_backward(shear))

  firsts = List.filled_by(6, axis => Formula(unit(8, axis)))
  check("cyclic in 8, sent to 6", 3250, 30, () => curved.forward(firsts))

  sum = [(0, Formula(List.filled_by(12, axis => Int(axis > 0))))]
  check("12-cube with a sum assigned", 1 + 22, 2048, () => solid.assign(sum))

  // The 11-cube has 462 corners whose sum is 1, and as many for -1. No edge passes those levels.
  check("12-cube with a sum assigned backward", 24, 2 * 462, () => solid.assign_backward(sum))
}

fn check<E>(name: Str, constraints: Int, corners: Int, build: fn() -> Polyhedron fails E) fails E {
  start = Clock.monotonic()
  region = build()
  Console.print("{name}: {(Clock.monotonic() - start).ms()} ms")
  found = (region.constraints().size, region.points().size)
  if found != (constraints, corners) {
    panic("{name} has {found.0} constraints and {found.1} corners")
  }
}

fn cube(dimensions: Size, radius: Int) -> Polyhedron {
  Polyhedron.from_constraints(dimensions, cube_sides(dimensions, radius))
}

fn filled_cube(dimensions: Size, count: Size) -> Polyhedron {
  radius = 1_000_000
  var rng = random.new(1)
  inside = List.filled_by(
    count,
    _ => Point(List.filled_by(dimensions, _ => rng.below(2 * radius) - radius)),
  )
  Polyhedron.from_generators(dimensions, inside + cube(dimensions, radius).points())
}

// A square grid, lifted onto z = x^2 + y^2.
fn bowl(radius: Int) -> Polyhedron {
  var points = List<Point>()
  for x in -radius..=radius {
    for y in -radius..=radius { points.push(Point([x, y, x * x + y * y])) }
  }

  Polyhedron.from_generators(3, points)
}

// The sum of the segments between each two unit points. It's flat, with n! corners and 2^n - 2
// sides.
fn permutohedron(n: Size) -> Polyhedron {
  points = units(n).map(x => Point(x))
  var total = Polyhedron.from_generators(n, [points[0]])
  for i in 0..n {
    for j in 0..i {
      total = total.sum(Polyhedron.from_generators(n, [points[i], points[j]]))
    }
  }

  total
}

// Nonnegative n by n matrices whose rows and columns each add up to 1. The corners are
// permutations.
fn doubly_stochastic(n: Size) -> Polyhedron {
  var limits = units(n * n).map(cell => Constraint.at_least(cell, 0))
  for k in 0..n {
    limits.push(Constraint.equal(List.filled_by(n * n, i => Int(i / n == k)), 1))
    limits.push(Constraint.equal(List.filled_by(n * n, i => Int(i % n == k)), 1))
  }

  Polyhedron.from_constraints(n * n, limits)
}
