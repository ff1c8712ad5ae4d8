// Regions in eight dimensions with thousands of sides, and up to a thousand or so corners. They're
// quick to make in stages, but finding either description from just the other can take minutes.

import polyhedra { Constraint, Direction, Formula, Point, Polyhedron }
import random
import ../shapes { origin, segment_to, unit }
import ./helpers { Inequality, Shape, drawn_limits, numbers, region, sizes, sum_of }

fn hull_of_points(count: Size, seed: Int = 1) -> Polyhedron {
  Polyhedron.from_generators(8, drawn_limits(8, count, 9, seed).map(row => Point(row.terms)))
}

// The region where each of the first few quantities is at most this bound.
fn capped(count: Size, bound: Int) -> Polyhedron {
  Polyhedron.from_constraints(
    8,
    List.filled_by(count, axis => Constraint.at_most(unit(8, axis), bound)),
  )
}

fn cut_hull(cut_count: Size) -> Polyhedron { hull_of_points(25).intersection(capped(cut_count, 0)) }

// Lets every quantity grow without a bound.
fn opened(shape: Polyhedron) -> Polyhedron {
  shape.sum(
    Polyhedron.from_generators(8, [origin(8)], List.filled_by(8, axis => Direction(unit(8, axis))))
  )
}

fn stepped_to(shape: Polyhedron, axes: [Int]) -> Polyhedron {
  shape.forward(axes.map(axis => sum_of([axis])))
}

test "a cut hull's axes are quickly kept, swapped or repeated" {
  original = cut_hull(3)
  expect sizes(original) == (2400, 1258, 0)
  expect original.project([0, 1, 2, 3, 4, 5, 6, 7]) == original

  swapped = [1, 0, 2, 3, 4, 5, 6, 7]
  expect original.project(swapped) == stepped_to(original, swapped)

  repeated = original.project([0, 1, 2, 3, 4, 5, 6, 7, 0])
  expect sizes(repeated) == (1 + 2400, 1258, 0)
  expect "{repeated.constraints().filter(limit => limit.relation() == :equal)}" == "[x0 - x8 = 0]"
}

test "a cut hull's last axis is quickly dropped" {
  (original, axes) = (cut_hull(3), [0, 1, 2, 3, 4, 5, 6])
  shadow = original.project(axes)
  expect sizes(shadow) == (1089, 860, 0) and shadow == stepped_to(original, axes)
}

test "an opened region's axes are quickly swapped or dropped" {
  set_time_limit(120s)
  original = opened(region(drawn_limits(8, 25, 9)))
  expect sizes(original) == (6396, 1240, 8)

  (swapped, firsts) = ([1, 0, 2, 3, 4, 5, 6, 7], [0, 1, 2, 3, 4, 5, 6])
  expect original.project(swapped) == stepped_to(original, swapped)
  shadow = original.project(firsts)
  expect sizes(shadow) == (3273, 748, 7) and shadow == stepped_to(original, firsts)
}

// The hull of some points, cut through its middle by three slanted limits.
fn many_sided(shape: Shape, seed: Int) -> Polyhedron {
  cuts = region(drawn_limits(8, 3, 2, seed + 100).map(limit => Inequality { ..limit, bound: 1 }))
  few_cornered(shape, if shape == :flat { 27 } else { 22 }, seed).intersection(cuts)
}

fn few_cornered(shape: Shape, count: Size, seed: Int) -> Polyhedron {
  rows = drawn_limits(8, count, 9, seed).map(row => row.terms)
  match shape {
    :solid => hull_of_points(count, seed)
    :flat => Polyhedron.from_generators(8, rows.map(row => Point(row[..7] + [2 * row[0] + 1])))
    :unbounded =>
      Polyhedron.from_generators(8, rows[1..].map(row => Point(row)), [Direction(rows[0])])
  }
}

test "any projection of a region with many sides and corners is quick, and agrees with a step" {
  set_time_limit(120s)
  original = many_sided(each(Shape.all), 2)
  expect original.constraints().size > original.points().size > 800

  var rng = random.new(1), shuffled = List.filled_by(8, axis => Int(axis))
  for dropped in 0..=4 {
    rng.shuffle(edit shuffled)
    axes = shuffled[dropped..] + shuffled[8 - rng.below(3)..]
    expect original.project(axes) == stepped_to(original, axes)
  }
}

fn expect_point_to_shift(original: Polyhedron) {
  point = Polyhedron.from_generators(8, [Point(unit(8, 0))])
  shifted = original.assign([(0, Formula(unit(8, 0), 1))])
  expect original.sum(point) == shifted and point.sum(original) == shifted
}

test "a point is quickly added to a cut hull, in either order" {
  set_time_limit(120s)
  expect_point_to_shift(cut_hull(3))
}

test "a point is quickly added to an opened region, in either order" {
  set_time_limit(120s)
  expect_point_to_shift(opened(region(drawn_limits(8, 25, 9))))
}

// Adds start + t * way to each point, for each t that meets the limits. It goes through a ninth
// quantity, and takes no sum.
fn swept(shape: Polyhedron, start: [Int], way: [Int], limits: [Constraint]) -> Polyhedron {
  quantities = List.filled_by(9, axis => Formula(unit(9, axis)))
  shape.backward(quantities[..8], 9)
    .intersection(Polyhedron.from_constraints(1, limits).backward(quantities[8..], 9))
    .forward(List.filled_by(8, axis => Formula(unit(8, axis) + [way[axis]], start[axis])))
}

fn zero_to_one() -> List<Constraint> { [Constraint.at_least([1], 0), Constraint.at_most([1], 1)] }

test "a segment is quickly added to a cut hull" {
  set_time_limit(120s)
  (cut_count, expected) = each((2, (4547, 1025, 0)), (3, (4121, 2123, 0)))
  original = cut_hull(Size(cut_count))
  total = original.sum(segment_to(unit(8, 0)))
  expect sizes(total) == expected
  expect total == swept(original, List.filled(8, 0), unit(8, 0), zero_to_one())
}

test "any point, segment, ray or line is quickly added to a region with many sides and corners" {
  set_time_limit(120s)
  original = many_sided(each(Shape.all), 2)
  rows = drawn_limits(8, 2, 9, 3)
  (start, way) = (rows[0].terms, rows[1].terms)
  for count in 0..=3 {
    // With none of these limits on t it's a line, and with all three it's a point.
    limits = copy (zero_to_one() + [Constraint.at_most([1], 0)])[..count]
    small = swept(Polyhedron.from_generators(8, [origin(8)]), start, way, limits)
    total = if count % 2 == 0 { original.sum(small) } else { small.sum(original) }
    expect total == swept(original, start, way, limits)
  }
}

test "a hull of points is quickly widened to the sides of one with a point more" {
  (count, expected) = each((20, (1221, 21, 0)), (18, (868, 19, 0)))
  next = hull_of_points(Size(count + 1))
  expect sizes(next) == expected
  expect hull_of_points(Size(count)).widen(next, next.constraints()) == next
}

// Expects just the region that has the list's limits and the unmoved ones. Both regions have to
// meet the whole list, and have the same equalities as it does.
fn expect_widening_to_stop(before: Polyhedron, next: Polyhedron, limits: [Constraint]) {
  var shuffled = copy limits, rng = random.new(1)
  rng.shuffle(edit shuffled)
  widened = before.widen(next, shuffled)
  expected = Set.of(limits + before.constraints().filter(limit => meets(next, limit)))
  expect expected.has_all(Set.of(widened.constraints()))
  expect expected.all(limit => meets(widened, limit))
}

fn meets(shape: Polyhedron, limit: Constraint) -> Bool {
  Polyhedron.from_constraints(8, [limit]).contains(shape) == :yes
}

test "widening with a list is quick when only the list keeps its answer small" {
  set_time_limit(120s)
  shape = each(Shape.all)
  (before, next) = (few_cornered(shape, 18, 1), few_cornered(shape, 19, 1))
  (old_sides, old_corners) = (Set.of(before.constraints()), before.points())
  new_corner =
    Polyhedron.from_generators(8, next.points().filter(point => not old_corners.has(point)))
  expect_widening_to_stop(before, next, next.constraints())
  expect_widening_to_stop(
    before,
    new_corner,
    next.constraints().filter(side => not old_sides.has(side)),
  )
  expect_widening_to_stop(before, next, few_cornered(shape, 20, 1).constraints())
}

test "a region with many sides and corners is quickly widened to the next one's sides" {
  set_time_limit(120s)
  next = many_sided(each(Shape.all), 2)
  expect next.intersection(capped(1, 0)).widen(next, next.constraints()) == next
}

test "widening is quick when a hull's many sides are in the list" {
  set_time_limit(120s)
  cuts = capped(3, 0)
  (before, next) = (hull_of_points(10).intersection(cuts), hull_of_points(14).intersection(cuts))
  expect_widening_to_stop(before, next, hull_of_points(25).constraints())
}

test "widening with a list is quick when a hull's many sides are the unmoved ones" {
  set_time_limit(120s)
  hull = hull_of_points(25)
  (before, next) = (hull.intersection(capped(8, 6)), hull.intersection(capped(8, 7)))
  expect_widening_to_stop(before, next, capped(8, 8).constraints())
}

// The hull of these points and their opposites, made smaller by some factor.
fn centered_hull(corners: [List<Int>], factor: Int) -> Polyhedron {
  points =
    corners.map(x => Point.fraction(x, factor)) + corners.map(x => Point.fraction(x, -factor))
  Polyhedron.from_generators(8, points)
}

test "an intersection is quick when one region is inside the other" {
  var rng = random.new(each(2, 3))
  corners = List.filled_by(13, _ => numbers(edit rng, 8))
  (outer, inner) = (centered_hull(corners, 1), centered_hull(corners, 2))
  expect outer.intersection(inner) == inner and inner.intersection(outer) == inner
}
