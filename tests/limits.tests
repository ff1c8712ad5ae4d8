// Widenings with a list of limits that were worked out by hand.

import polyhedra { Constraint, DimensionMismatch, Formula, Point, Polyhedron }
import ./shapes { polygon, triangle }

fn up_to(n: Int) -> Constraint { Constraint.at_most([1], n) }

fn down_to(n: Int) -> Constraint { Constraint.at_least([1], n) }

fn interval(low: Int, high: Int) -> Polyhedron {
  Polyhedron.from_constraints(1, [down_to(low), up_to(high)])
}

// The queue may gain an item if n <= 99, lose one if n >= 1, or stay as it is.
fn after_a_pass(queue: Polyhedron) -> Polyhedron {
  gained =
    queue.intersection(Polyhedron.from_constraints(1, [up_to(99)])).assign([(0, Formula([1], 1))])
  lost =
    queue.intersection(Polyhedron.from_constraints(1, [down_to(1)])).assign([(0, Formula([1], -1))])
  queue.hull(gained).hull(lost)
}

test "a queue's calculation settles at its limit" {
  start = interval(0, 0)
  expect after_a_pass(start) == interval(0, 1)

  widened = start.widen(interval(0, 1), [up_to(100)])
  expect widened == interval(0, 100) and widened.contains(after_a_pass(widened)) == :yes
  expect widened.greatest(Formula([1])) is :reached(most, _) and "{most}" == "100"
  expect "{start.widen(interval(0, 1), [])}" == "\{x0 >= 0}"
}

fn settled_queue(limits: [Constraint]) -> Polyhedron {
  var queue = interval(0, 0)
  while queue.contains(after_a_pass(queue)) != :yes {
    queue = queue.widen(after_a_pass(queue), limits)
  }

  queue
}

test "a queue's list needs the bound that holds after a step" {
  expect "{settled_queue([up_to(99)])}" == "\{x0 >= 0}"
  expect "{settled_queue([up_to(99), up_to(100)])}" == "\{x0 >= 0, x0 <= 100}"
}

test "only the tightest limit is reported, in whatever order they come" {
  limits: List<Constraint> = [up_to(1000), up_to(100), Constraint.at_most([2], 200)]
  order = each([0, 1, 2], [0, 2, 1], [1, 0, 2], [1, 2, 0], [2, 0, 1], [2, 1, 0])
  widened = interval(0, 0).widen(interval(0, 1), order.map(at => limits[at]))
  expect widened == interval(0, 100) and widened.constraints().size == 2
}

test "widening can stop at a fraction" {
  widened = interval(10, 10).widen(interval(9, 10), [Constraint.at_least([2], 1)])
  expect widened == Polyhedron.from_generators(1, [Point.fraction([1], 2), Point([10])])
}

test "a limit on one quantity also stops those that grow with it" {
  (origin, limit) = (polygon([[0, 0]]), Constraint.at_most([1, 0], 100))
  expect origin.widen(polygon([[0, 0], [1, 1], [1, 2]]), [limit])
    == polygon([[0, 0], [100, 100], [100, 200]])

  segment = origin.widen(polygon([[1, 2]]), [limit])
  expect segment == polygon([[0, 0], [100, 200]])
  expect segment.constraints().has(Constraint.equal([2, -1], 0))
}

test "a flat region stops at the tightest limit that both regions meet, whichever way it faces" {
  limits: List<Constraint> = [
    Constraint.at_most([1, 0], 10),
    Constraint.at_most([0, 2], 15),
    Constraint.at_most([1, 1], 3),
  ]
  expect "{polygon([[0, 0], [1, 1]]).widen(polygon([[2, 2]]), limits)}"
    == "\{x0 - x1 = 0, x1 >= 0, 2*x1 <= 15}"
}

test "a limit needn't be a side of either region, and changes nothing unless it cuts" {
  square = polygon([[0, 0], [1, 0], [0, 1], [1, 1]])
  rectangle = polygon([[0, 0], [2, 0], [0, 1], [2, 1]])
  expect "{square.widen(rectangle, [Constraint.at_most([2, 1], 9)]).points()}"
    == "[(0, 0), (0, 1), (4, 1), (9/2, 0)]"

  uncut = square.widen(rectangle, [Constraint.at_most([0, 1], 5)])
  expect uncut == square.widen(rectangle) and "{uncut}" == "\{x0 >= 0, x1 >= 0, x1 <= 1}"
}

test "a region doesn't grow to reach a limit" {
  expect interval(0, 3).widen(interval(1, 2), [up_to(100)]) == interval(0, 3)
  expect Polyhedron.empty(1).widen(interval(0, 1), [up_to(100)]) == interval(0, 1)
}

test "a limit over the wrong number of quantities is refused, even if there's nothing to widen" {
  (first, next) = each(
    (interval(0, 0), interval(0, 1)),
    (interval(0, 3), interval(1, 2)),
    (Polyhedron.empty(1), interval(0, 1)),
    (interval(0, 1), Polyhedron.empty(1)),
    (Polyhedron.empty(1), Polyhedron.empty(1)),
  )
  wrong = Constraint.at_most([1, 1], 100)
  expect first.widen(next, [up_to(100), wrong]) fails DimensionMismatch { expected: 1, found: 2 }
  expect first.widen(next, [wrong]) fails DimensionMismatch { expected: 1, found: 2 }
  expect first.widen(Polyhedron.empty(3), [wrong]) fails DimensionMismatch { expected: 1, found: 3 }
}

test "the first limit over the wrong number of quantities is the one that's reported" {
  limits = [2, 3, 1].map(count => Constraint.at_most(List.filled(Size(count), 1), 100))
  expect triangle().widen(triangle(), limits) fails DimensionMismatch { expected: 2, found: 3 }
}

test "a limit that either region breaks is passed over" {
  expect "{interval(0, 100).widen(interval(0, 101), [up_to(100)])}" == "\{x0 >= 0}"
  expect interval(0, 100).widen(interval(0, 101), [up_to(100), up_to(101)]) == interval(0, 101)
  expect "{interval(0, 5).widen(interval(6, 7), [down_to(3)])}" == "\{x0 >= 0}"
  expect interval(0, 3).widen(interval(1, 2), [up_to(2)]) == interval(0, 3)
  expect Polyhedron.empty(1).widen(interval(0, 3), [up_to(2)]) == interval(0, 3)

  // This region's one corner meets the limit, but its ray doesn't.
  endless = Polyhedron.from_constraints(1, [down_to(0)])
  expect interval(0, 0).widen(endless, [up_to(100)]) == endless
}

test "limits that contradict each other, or that no point meets, don't fail" {
  limits: List<Constraint> = [up_to(100), down_to(200), Constraint.at_most([0], each(-1, 0, 1))]
  expect interval(0, 0).widen(interval(0, 1), limits) == interval(0, 100)
}

test "an equality stops a widening from either side" {
  hundred = Constraint.equal([1], 100)
  expect interval(0, 0).widen(interval(0, 1), [hundred]) == interval(0, 100)
  expect interval(200, 200).widen(interval(199, 200), [hundred]) == interval(100, 200)
  expect "{interval(99, 100).widen(interval(99, 101), [hundred])}" == "\{x0 >= 99}"
}

test "widening can be kept in a variable, with or without a list" {
  (plain, with_list) = (Polyhedron.widen(_, _), Polyhedron.widen)
  expect "{plain(interval(0, 0), interval(0, 1))}" == "\{x0 >= 0}"
  expect with_list(interval(0, 0), interval(0, 1), [up_to(100)]) == interval(0, 100)
}
