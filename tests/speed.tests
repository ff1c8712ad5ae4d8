// Small questions with small answers, which take minutes or hours if the work is done in a poor
// order. Each should take a moment, so Stet's limits on a test are what catch that.

import polyhedra { Constraint, Direction, Formula, Point, Polyhedron }
import random { Rng }
import ./shapes { cube_sides, origin, segment_to, unit }

fn numbers(edit rng: Rng, count: Size) -> List<Int> {
  List.filled_by(count, _ => rng.below(201) - 100)
}

// Limits that face every way, and all pass well clear of the cube of radius 1.
fn loose_limits(edit rng: Rng, dimensions: Size, count: Size) -> List<Constraint> {
  List.filled_by(count, _ => Constraint.at_most(numbers(edit rng, dimensions), 10_000))
}

test "a cube is found quickly among 300 limits that don't touch it" {
  var rng = random.new(1)
  region = Polyhedron.from_constraints(8, cube_sides(8, 1) + loose_limits(edit rng, 8, 300))
  expect Set.of(region.constraints()) == Set.of(cube_sides(8, 1))
}

test "redundant limits cost little, whether the answer is solid, flat or empty" {
  var rng = random.new(each(2, 3))
  slope = numbers(edit rng, 8)
  last =
    each(Constraint.at_most(slope, 0), Constraint.equal(slope, 0), Constraint.at_least(slope, 801))
  needed = cube_sides(8, 1) + [last]
  expect Polyhedron.from_constraints(8, loose_limits(edit rng, 8, 400) + needed)
    == Polyhedron.from_constraints(8, needed)
}

test "redundant points and rays cost little" {
  var rng = random.new(each(2, 3))
  inside = List.filled_by(1000, _ => numbers(edit rng, 8).map(n => n + 101))
  far = List.filled_by(8, axis => unit(8, axis).map(n => n * 10_000))
  if each(true, false) {
    expect Polyhedron.from_generators(8, (inside + far).map(x => Point(x)) + [origin(8)])
      == Polyhedron.from_generators(8, far.map(x => Point(x)) + [origin(8)])
  } else {
    expect Polyhedron.from_generators(8, [origin(8)], (inside + far).map(x => Direction(x)))
      == Polyhedron.from_generators(8, [origin(8)], far.map(x => Direction(x)))
  }
}

// With 25 sides in eight dimensions, this has about 2,000 corners. Finding those is quick, but the
// hull of just some of them can have far more sides.
fn many_cornered(edit rng: Rng, dimensions: Size) -> Polyhedron {
  Polyhedron.from_constraints(dimensions, loose_limits(edit rng, dimensions, 25))
}

fn with_bounds_raised(region: Polyhedron) -> Polyhedron {
  limits = region.constraints()
    .map(limit => Constraint.from_big(limit.coefficients(), :at_most, limit.bound().add_int(1000)))
  Polyhedron.from_constraints(region.dimensions(), limits)
}

test "widening is quick when all 25 limits have moved outward" {
  var rng = random.new(1)
  region = many_cornered(edit rng, 8)
  expect region.widen(with_bounds_raised(region)) == Polyhedron.universe(8)
}

test "a hull is quick when one region is inside the other" {
  var rng = random.new(each(2, 3))
  inner = many_cornered(edit rng, each(7, 8))
  outer = with_bounds_raised(inner)
  expect inner.hull(outer) == outer and outer.hull(inner) == outer
}

// The hull of these points and their opposites, made smaller by some factor.
fn centered_hull(corners: [List<Int>], factor: Int) -> Polyhedron {
  points =
    corners.map(x => Point.fraction(x, factor)) + corners.map(x => Point.fraction(x, -factor))
  Polyhedron.from_generators(8, points)
}

test "an intersection is quick when one region is inside the other" {
  var rng = random.new(each(2, 3))
  corners = List.filled_by(13, _ => numbers(edit rng, 8))
  (outer, inner) = (centered_hull(corners, 1), centered_hull(corners, 2))
  expect outer.intersection(inner) == inner and inner.intersection(outer) == inner
}

test "dropping one of eight quantities is quick" {
  var rng = random.new(1)
  region = many_cornered(edit rng, 8)
  expect "{region.project([0, 1, 2, 3, 4, 5, 6])}" == "{region.forget([7])}"
}

test "a projection is quick, however its axes are ordered, repeated or left out" {
  var rng = random.new(each(2..8))
  region = many_cornered(edit rng, 8)
  var shuffled = List.filled_by(8, axis => Int(axis))
  rng.shuffle(edit shuffled)
  axes = shuffled[rng.below(4)..] + List.filled_by(rng.below(3), _ => rng.below(8))
  shadow = region.project(axes)
  images = Set.of(
    region.points()
      .map(point => Point.from_big(axes.map(axis => point.numerators()[axis]), point.denominator()))
  )
  expect shadow.points().all(corner => images.has(corner))
  expect images.all(image => shadow.has(image))
}

test "a sum is quick when one region is a point, a segment or a ray" {
  var rng = random.new(each(2, 3))
  region = many_cornered(edit rng, 8)
  way = numbers(edit rng, 8)
  step = each(
    Polyhedron.from_generators(8, [Point(way)]),
    segment_to(way),
    Polyhedron.from_generators(8, [origin(8)], [Direction(way)]),
  )
  moved = region.sum(step)
  expect step.sum(region) == moved
  expect moved.project([5, 2]) == region.project([5, 2]).sum(step.project([5, 2]))
  expect region.sum(Polyhedron.empty(8)).is_empty()
}

test "a projection is quick when it keeps only a few of many axes" {
  var rng = random.new(1)
  region = Polyhedron.from_constraints(22, loose_limits(edit rng, 22, 25))
  expect region.project([0, 1, 2, 3]).project([0, 3]) == region.project([0, 3])
}

test "a step is quick when it keeps only a few of many quantities" {
  var rng = random.new(1)
  region = Polyhedron.from_constraints(22, loose_limits(edit rng, 22, 25))
  expect region.forward(List.filled_by(4, axis => Formula(unit(22, axis))))
    == region.project([0, 1, 2, 3])
}
