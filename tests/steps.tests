// Steps and assignments that were worked out by hand.

import polyhedra { Constraint, DimensionMismatch, Formula, Point, Polyhedron }
import ./samples { quadrant, triangle }

fn generators(region: Polyhedron) -> Text { "{region.points()} {region.rays()} {region.lines()}" }

test "a step forward can add a dimension or lose one" {
  raised = triangle().forward([Formula([1, 0]), Formula([0, 1]), Formula([1, 1])])
  expect generators(raised) == "[(0, 0, 0), (0, 5, 5), (5/2, 0, 5/2)] [] []"
  expect raised.constraints()[0] == Constraint.equal([1, 1, -1], 0)
  expect generators(triangle().forward([Formula([1, -1])])) == "[(-5), (5/2)] [] []"
}

test "a step may have no formulas, or no quantities" {
  point = triangle().forward([])
  expect point == Polyhedron.universe(0)
  expect point.backward([], 2) == Polyhedron.universe(2)
  expect Polyhedron.empty(2).forward([]) == Polyhedron.empty(0)
  expect Polyhedron.empty(0).backward([], 2) == Polyhedron.empty(2)

  expect generators(point.forward([Formula([], 1), Formula([], 2)])) == "[(1, 2)] [] []"
  expect triangle().backward([Formula([], 1), Formula([], 2)], 0) == point
  expect triangle().backward([Formula([], 2), Formula([], 2)], 0) == Polyhedron.empty(0)
}

test "a step backward leaves free a quantity that it doesn't read" {
  prism = triangle().backward([Formula([1, 0, 0]), Formula([0, 1, 0])], 3)
  expect "{prism}" == "{triangle()}" and "{prism.lines()}" == "[(0, 0, 1)]"
}

test "a step can turn rays into a line, or into nothing" {
  line = quadrant().forward([Formula([1, -1]), Formula([-1, 1])])
  expect "{line}" == "\{x0 + x1 = 0}" and generators(line) == "[(0, 0)] [] [(1, -1)]"

  seven = quadrant().forward([Formula([0, 0], 7)])
  expect generators(seven) == "[(7)] [] []" and seven.is_bounded()
  expect Polyhedron.empty(2).forward([Formula([0, 0], 7)]) == Polyhedron.empty(1)
}

test "a step backward is empty if it only runs parallel to the region" {
  expect quadrant().backward([Formula([1]), Formula([0], -1)], 1) == Polyhedron.empty(1)
}

// The positions and speeds from which one push takes a cart into the goal.
fn one_push_from(goal: Polyhedron) -> Polyhedron {
  step = [Formula.fraction([2, 2, 1], 0, 2), Formula([0, 1, 1])]
  pushes = Polyhedron.from_constraints(3, [
    Constraint.at_least([0, 0, 1], -1),
    Constraint.at_most([0, 0, 1], 1),
  ])
  goal.backward(step, 3).intersection(pushes).project([0, 1])
}

test "a planner finds the states from which a cart can stop at its goal" {
  one = one_push_from(Polyhedron.from_generators(2, [Point([0, 0])]))
  expect generators(one) == "[(-1/2, 1), (1/2, -1)] [] []"

  two = one_push_from(one)
  expect generators(two) == "[(-2, 2), (-1, 0), (1, 0), (2, -2)] [] []"

  three = one_push_from(two)
  expect three.points().size == 6
  at_rest = three.intersection(Polyhedron.from_constraints(2, [Constraint.equal([0, 1], 0)]))
  expect at_rest.greatest(Formula([1, 0])) is :reached(value, point)
    and "{value} at {point}" == "2 at (2, 0)"
}

test "a step that doesn't fit is refused, even by an empty region" {
  region = each(triangle(), Polyhedron.empty(2))
  (fits, too_long) = (Formula([1, 1]), Formula([1, 1, 1]))
  expect region.forward([fits, too_long]) fails DimensionMismatch { expected: 2, found: 3 }
  expect region.backward([fits, too_long], 2) fails DimensionMismatch { expected: 2, found: 3 }
  expect region.backward([fits, fits, fits], 2) fails DimensionMismatch { expected: 2, found: 3 }
  expect region.backward([too_long], 4) fails DimensionMismatch { expected: 2, found: 1 }
}
