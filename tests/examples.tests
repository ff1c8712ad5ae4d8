// Small cases that were worked out by hand.

import polyhedra { Constraint, DimensionMismatch, Direction, NoSuchAxis, Point, Polyhedron }
import ./shapes { generators, polygon }

test "inequalities give exact corners, and the redundant ones are dropped" {
  triangle = Polyhedron.from_constraints(2, [
    Constraint.at_least([1, 0], 0),
    Constraint.at_least([0, 1], 0),
    Constraint.at_most([2, 1], 5),
    Constraint.at_most([4, 2], 10),
    Constraint.at_most([0, 1], 5),
    Constraint.at_most([0, 0], 1),
  ])

  expect "{triangle}" == "\{x0 >= 0, x1 >= 0, 2*x0 + x1 <= 5}"
  expect generators(triangle) == "[(0, 0), (0, 5), (5/2, 0)] [] []"
  expect triangle.is_bounded() and not triangle.is_empty()
}

test "a flat region reports an equality" {
  segment = polygon([[0, 1], [1, 2], [3, 4]])
  expect "{segment}" == "\{x0 - x1 = -1, x1 >= 1, x1 <= 4}"
  expect generators(segment) == "[(0, 1), (3, 4)] [] []"
  expect "{polygon([[2, 3]])}" == "\{x0 = 2, x1 = 3}"
}

test "an unbounded region has rays or lines" {
  wedge = polygon([[1, 1]], rays: [[2, 0], [1, 1], [5, 1]])
  expect "{wedge}" == "\{x0 - x1 >= 0, x1 >= 1}"
  expect generators(wedge) == "[(1, 1)] [(1, 0), (1, 1)] []"

  half_plane = Polyhedron.from_constraints(2, [Constraint.at_most([1, 1], 3)])
  expect generators(half_plane) == "[(0, 3)] [(0, -1)] [(1, -1)]"
  expect not wedge.is_bounded() and not half_plane.is_bounded()
}

test "a direction of all zeros adds nothing" {
  point = polygon([[1, 2]], rays: [[0, 0]], lines: [[0, 0]])
  expect "{point}" == "\{x0 = 1, x1 = 2}" and generators(point) == "[(1, 2)] [] []"
}

test "the whole space has no constraints" {
  expect polygon([[7, 7]], rays: [[1, 0], [0, 1], [-1, -1]]) == Polyhedron.universe(2)
  expect "{Polyhedron.universe(each(0..3))}" == "\{}"
}

test "an empty region keeps no directions" {
  nothing =
    Polyhedron.from_constraints(2, [Constraint.at_most([1, 0], 0), Constraint.at_least([1, 0], 1)])
  expect nothing == Polyhedron.empty(2) and nothing.is_empty() and nothing.is_bounded()
  expect "{nothing}" == "\{0 <= -1}" and generators(nothing) == "[] [] []"
  expect polygon([], rays: [[1, 0]], lines: [[0, 1]]) == nothing
}

test "a space of no dimensions has one point" {
  expect generators(Polyhedron.universe(0)) == "[()] [] []"
  expect Polyhedron.from_constraints(0, [Constraint.equal([], 1)]) == Polyhedron.empty(0)
}

test "a region is the same key however it was made" {
  seen = Set.of([polygon([[5, 5]], lines: [[-2, -2]])])
  expect seen.has(Polyhedron.from_constraints(2, [Constraint.equal([1, -1], 0)]))
  expect not seen.has(Polyhedron.from_constraints(2, [Constraint.equal([1, -1], 1)]))
}

test "a description with the wrong number of dimensions is refused" {
  (point, direction) = (Point([1]), Direction([1]))
  expect Polyhedron.from_constraints(2, [Constraint.equal([1], 1)]) fails DimensionMismatch {
    expected: 2,
    found: 1,
  }

  expect Polyhedron.from_generators(2, [point]) fails DimensionMismatch { .. }
  expect Polyhedron.from_generators(2, [], rays: [direction]) fails DimensionMismatch { .. }
  expect Polyhedron.from_generators(2, [], lines: [direction]) fails DimensionMismatch { .. }
}

test "regions that only touch meet in a flat one" {
  triangle = polygon([[0, 0], [2, 0], [0, 2]])
  expect triangle.intersection(polygon([[1, 1], [3, -1], [3, 3]])) == polygon([[1, 1], [2, 0]])
  expect triangle.intersection(polygon([[2, 0], [3, 0], [3, 1]])) == polygon([[2, 0]])
}

test "parallel rays don't meet" {
  expect polygon([[0, 0]], rays: [[1, 0]]).intersection(polygon([[0, 1]], rays: [[1, 0]]))
    == Polyhedron.empty(2)
}

test "the hull of a line and a point is a closed strip" {
  expect "{polygon([[0, 0]], lines: [[1, 0]]).hull(polygon([[5, 1]]))}" == "\{x1 >= 0, x1 <= 1}"
}

test "regions with different numbers of dimensions can't be combined" {
  plane = each(Polyhedron.empty(2), Polyhedron.universe(2))
  space = each(Polyhedron.empty(3), Polyhedron.universe(3))
  expect plane.intersection(space) fails DimensionMismatch { expected: 2, found: 3 }
  expect plane.hull(space) fails DimensionMismatch { .. }
  expect plane.sum(space) fails DimensionMismatch { .. }
  expect plane.widen(space) fails DimensionMismatch { .. }
  expect plane.contains(space) fails DimensionMismatch { .. }
  expect plane.has(Point([1, 2, 3])) fails DimensionMismatch { .. }
}

test "a region that sticks out gives a point outside" {
  triangle = polygon([[0, 0], [4, 0], [0, 4]])
  expect triangle.contains(polygon([[1, 1], [2, 2]])) == :yes
  expect triangle.contains(polygon([[1, 1], [3, 2]])) == :misses(Point([3, 2]))
  expect triangle.contains(polygon([[1, 1]], rays: [[1, 1]])) == :misses(Point.fraction([5, 5], 2))
  expect triangle.contains(Polyhedron.empty(2)) == :yes
  expect Polyhedron.empty(2).contains(triangle) == :misses(Point([0, 0]))
}

test "half of a line misses the other half" {
  way = each(1, -1)
  half = polygon([[0, 0]], rays: [[way, 0]])
  expect half.contains(polygon([[0, 0]], lines: [[1, 0]])) == :misses(Point([-way, 0]))
}

test "a missed point is looked for along every line before it's looked for against one" {
  quarter = polygon([[0, 0]], rays: [[1, 0], [0, -1]])
  expect quarter.contains(Polyhedron.universe(2)) == :misses(Point([0, 1]))
}

test "a gap that no float could hold is still seen" {
  n = Int.max_value()
  smaller = Polyhedron.from_constraints(1, [Constraint.at_most([n - 1], n - 2)])
  larger = Polyhedron.from_constraints(1, [Constraint.at_most([n], n - 1)])
  expect larger.contains(smaller) == :yes
  expect smaller.contains(larger) == :misses(Point.fraction([n - 1], n))
}

test "a triangle plus its mirror image is a hexagon" {
  triangle = polygon([[0, 0], [1, 0], [0, 1]])
  hexagon = polygon([[1, 0], [0, 1], [-1, 1], [-1, 0], [0, -1], [1, -1]])
  expect triangle.sum(polygon([[0, 0], [-1, 0], [0, -1]])) == hexagon
  expect triangle.sum(polygon([[5, 7]])) == polygon([[5, 7], [6, 7], [5, 8]])
  expect Polyhedron.universe(2).sum(Polyhedron.empty(2)).is_empty()
}

test "opposite rays add up to a line, in either order" {
  (right, left) = (polygon([[1, 2]], rays: [[1, 0]]), polygon([[3, 4]], rays: [[-1, 0]]))
  line = each(right.sum(left), left.sum(right))
  expect "{line}" == "\{x1 = 6}" and generators(line) == "[(0, 6)] [] [(1, 0)]"
}

test "a projection keeps what the lost quantity implied about the others" {
  chain = Polyhedron.from_constraints(3, [
    Constraint.at_most([1, -2, 0], 0),
    Constraint.at_most([0, 3, -1], 1),
  ])
  expect "{chain.project([0, 2])}" == "\{3*x0 - 2*x1 <= 2}"
  expect "{chain.project([2, 0])}" == "\{2*x0 - 3*x1 >= -2}"
  expect "{chain.forget([1])}" == "\{3*x0 - 2*x2 <= 2}"
  expect "{chain.project([1, 1])}" == "\{x0 - x1 = 0}"
  expect chain.project([]) == Polyhedron.universe(0)
}

test "a projection can have more axes than the region" {
  triangle = polygon([[0, 0], [2, 0], [0, 1]])
  doubled = triangle.project([1, 1, 0, 0])
  expect "{doubled}" == "\{x0 - x1 = 0, x2 - x3 = 0, x1 >= 0, x3 >= 0, 2*x1 + x3 <= 2}"
  expect generators(doubled) == "[(0, 0, 0, 0), (0, 0, 2, 2), (1, 1, 0, 0)] [] []"
  expect triangle.forget([1, 1, 1]) == polygon([[0, 0], [2, 0]], lines: [[0, 1]])
  expect Polyhedron.empty(2).project([1, 1, 0, 0]) == Polyhedron.empty(4)
}

test "forgetting no axes changes nothing, and forgetting all leaves everything or nothing" {
  expect shapes.triangle().forget([]) == shapes.triangle()
  expect shapes.triangle().forget([0, 1]) == Polyhedron.universe(2)
  expect Polyhedron.empty(2).forget([0, 1]) == Polyhedron.empty(2)
}

test "an axis that doesn't exist is refused" {
  axis = each(Int.min_value(), -1, 2, Int.max_value())
  expect Polyhedron.universe(2).project([0, axis]) fails NoSuchAxis { .. }
  expect Polyhedron.empty(2).forget([axis]) fails NoSuchAxis { .. }
}

test "widening drops just the limit that moved" {
  square = polygon([[0, 0], [1, 0], [0, 1], [1, 1]])
  expect "{square.widen(square.sum(polygon([[1, 0]])))}" == "\{x0 >= 0, x1 >= 0, x1 <= 1}"
}

test "widening keeps a limit that a flat region met without stating it" {
  segment = polygon([[0, 0], [1, 0]])
  expect "{segment.widen(polygon([[2, 0], [2, 2]]))}" == "\{x0 - x1 >= 0, x1 >= 0}"
}

test "widening drops a limit that only runs parallel to an old ray" {
  ray = polygon([[0, 0]], rays: [[1, 0]])
  expect "{ray.widen(polygon([[0, 1]]))}" == "\{x0 >= 0, x1 >= 0}"
}

expect "{DimensionMismatch { expected: 2, found: 3 }}" == "expected 2 dimensions, but found 3"
expect "{NoSuchAxis { axis: 1, dimensions: 1 }}" == "there's no axis 1 in 1 dimension"
expect "{polyhedra.ZeroDenominator {}}" == "a point's denominator can't be 0"
