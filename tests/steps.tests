// Steps and assignments that were worked out by hand.

import big { Integer }
import polyhedra {
  AxisAssignedTwice, Constraint, DimensionMismatch, Formula, NoSuchAxis, Point, Polyhedron,
}
import ./shapes { generators, quadrant, triangle }

test "a step forward can add a dimension or lose one" {
  raised = triangle().forward([Formula([1, 0]), Formula([0, 1]), Formula([1, 1])])
  expect generators(raised) == "[(0, 0, 0), (0, 5, 5), (5/2, 0, 5/2)] [] []"
  expect raised.constraints()[0] == Constraint.equal([1, 1, -1], 0)
  expect generators(triangle().forward([Formula([1, -1])])) == "[(-5), (5/2)] [] []"
}

test "a step may have no formulas, or no quantities" {
  point = triangle().forward([])
  expect point == Polyhedron.universe(0)
  expect point.backward([], 2) == Polyhedron.universe(2)
  expect Polyhedron.empty(2).forward([]) == Polyhedron.empty(0)
  expect Polyhedron.empty(0).backward([], 2) == Polyhedron.empty(2)

  expect generators(point.forward([Formula([], 1), Formula([], 2)])) == "[(1, 2)] [] []"
  expect triangle().backward([Formula([], 1), Formula([], 2)], 0) == point
  expect triangle().backward([Formula([], 2), Formula([], 2)], 0) == Polyhedron.empty(0)
}

test "a step backward leaves free a quantity that it doesn't read" {
  prism = triangle().backward([Formula([1, 0, 0]), Formula([0, 1, 0])], 3)
  expect "{prism}" == "{triangle()}" and "{prism.lines()}" == "[(0, 0, 1)]"
}

test "a step can turn rays into a line, or into nothing" {
  line = quadrant().forward([Formula([1, -1]), Formula([-1, 1])])
  expect "{line}" == "\{x0 + x1 = 0}" and generators(line) == "[(0, 0)] [] [(1, -1)]"

  seven = quadrant().forward([Formula([0, 0], 7)])
  expect generators(seven) == "[(7)] [] []" and seven.is_bounded()
  expect Polyhedron.empty(2).forward([Formula([0, 0], 7)]) == Polyhedron.empty(1)
}

test "a step backward is empty if it only runs parallel to the region" {
  expect quadrant().backward([Formula([1]), Formula([0], -1)], 1) == Polyhedron.empty(1)
}

// The positions and speeds from which one push takes a cart into the goal.
fn one_push_from(goal: Polyhedron) -> Polyhedron {
  step = [Formula.fraction([2, 2, 1], 0, 2), Formula([0, 1, 1])]
  pushes = Polyhedron.from_constraints(3, [
    Constraint.at_least([0, 0, 1], -1),
    Constraint.at_most([0, 0, 1], 1),
  ])
  goal.backward(step, 3).intersection(pushes).project([0, 1])
}

test "a planner finds the states from which a cart can stop at its goal" {
  one = one_push_from(Polyhedron.from_generators(2, [Point([0, 0])]))
  expect generators(one) == "[(-1/2, 1), (1/2, -1)] [] []"

  two = one_push_from(one)
  expect generators(two) == "[(-2, 2), (-1, 0), (1, 0), (2, -2)] [] []"

  three = one_push_from(two)
  expect three.points().size == 6
  at_rest = three.intersection(Polyhedron.from_constraints(2, [Constraint.equal([0, 1], 0)]))
  expect at_rest.greatest(Formula([1, 0])) is :reached(value, point)
    and "{value} at {point}" == "2 at (2, 0)"
}

test "a step that doesn't fit is refused, even by an empty region" {
  region = each(triangle(), Polyhedron.empty(2))
  (fits, too_long) = (Formula([1, 1]), Formula([1, 1, 1]))
  expect region.forward([fits, too_long]) fails DimensionMismatch { expected: 2, found: 3 }
  expect region.backward([fits, too_long], 2) fails DimensionMismatch { expected: 2, found: 3 }
  expect region.backward([fits, fits, fits], 2) fails DimensionMismatch { expected: 2, found: 3 }
  expect region.backward([too_long], 4) fails DimensionMismatch { expected: 2, found: 1 }
}

test "an assignment's formulas all read the old values, in either order" {
  (sum, difference) = (Formula([1, 1]), Formula([1, -1]))
  pairs = each([(0, sum), (1, difference)], [(1, difference), (0, sum)])
  turned = triangle().assign(pairs)
  expect generators(turned) == "[(0, 0), (5, -5), (5/2, 5/2)] [] []"
  expect "{turned}" == "\{x0 + x1 >= 0, x0 - x1 >= 0, 3*x0 + x1 <= 10}"
  expect turned.assign_backward(pairs) == triangle()

  expect triangle().assign([(0, Formula([0, 1])), (1, Formula([1, 0]))])
    == triangle().project([1, 0])
}

test "an assignment with no pairs changes nothing" {
  region = each(triangle(), quadrant(), Polyhedron.empty(2), Polyhedron.universe(0))
  expect region.assign([]) == region and region.assign_backward([]) == region
}

test "an assignment needn't be reversible" {
  half = [(0, Formula.fraction([0, 1], 1, 2))]
  segment = triangle().assign(half)
  expect generators(segment) == "[(1/2, 0), (3, 5)] [] []"
  expect segment.constraints()[0] == Constraint.equal([2, -1], 1)

  strip = triangle().assign_backward(half)
  expect "{strip}" == "\{x1 >= 0, x1 <= 2}" and "{strip.lines()}" == "[(1, 0)]"
  expect triangle().assign_backward([(0, Formula([0, 0], 3))]) == Polyhedron.empty(2)
}

test "200 assignments in a row round nothing" {
  start = Polyhedron.from_generators(1, [Point([0]), Point([1])])
  grow = [(0, Formula.fraction([3], 1, 2))]
  var region = start
  for _ in 0..200 { region = region.assign(grow) }

  (threes, twos) = (Integer.from_int(3).pow(200), Integer.from_int(2).pow(199))
  expect region.least(Formula([1])) is :reached(least, _)
    and "{least}" == "{threes.sub(twos.mul_int(2))}/{twos.mul_int(2)}"
  expect region.greatest(Formula([1])) is :reached(greatest, _)
    and "{greatest}" == "{threes.sub(twos)}/{twos}"

  for _ in 0..200 { region = region.assign_backward(grow) }
  expect region == start
}

test "an assignment that doesn't fit is refused, even by an empty region" {
  (region, is_forward) = (each(triangle(), Polyhedron.empty(2)), each(true, false))
  (y, too_long) = (Formula([0, 1]), Formula([1, 1, 1]))
  expect run(region, is_forward, [(0, too_long)]) fails DimensionMismatch { expected: 2, found: 3 }
  expect run(region, is_forward, [(2, y)]) fails NoSuchAxis { axis: 2, dimensions: 2 }
  expect run(region, is_forward, [(-1, y)]) fails NoSuchAxis { axis: -1, dimensions: 2 }
  expect run(region, is_forward, [(0, y), (0, y)]) fails AxisAssignedTwice { axis: 0 }
  expect run(region, is_forward, [(1, y), (0, y), (1, y)]) fails AxisAssignedTwice { axis: 1 }

  // With several faults, the kind of failure doesn't depend on which comes first.
  expect run(region, is_forward, [(0, y), (0, too_long), (2, y)]) fails NoSuchAxis { .. }
  expect run(region, is_forward, [(0, y), (0, y), (1, too_long)]) fails DimensionMismatch { .. }
}

test "an assignment's failure describes the first pair that has the fault" {
  (y, is_forward) = (Formula([0, 1]), each(true, false))
  repeats = [0, 1, 1, 0].map(axis => (axis, y))
  expect run(triangle(), is_forward, repeats) fails AxisAssignedTwice { axis: 1 }
  expect run(triangle(), is_forward, [(7, y), (5, y)]) fails NoSuchAxis { axis: 7, dimensions: 2 }
}

fn run(region: Polyhedron, is_forward: Bool, pairs: [(Int, Formula)]) -> Polyhedron {
  if is_forward { region.assign(pairs) } else { region.assign_backward(pairs) }
}

expect "{AxisAssignedTwice { axis: 0 }}" == "axis 0 is assigned twice"
