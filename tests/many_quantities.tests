// Regions in five to eight dimensions, which is as many as a verifier often has.

import polyhedra { Constraint, Point, Polyhedron }
import random { Rng }
import ./model { Region }
import ./samples { expression, formula_of, limit_list, region_of, sample }
import ./shapes { Interval, box_sides, origin, units }

type Dimensions = Size where 5 <= it <= 8

// The model is too slow here to judge generators, so those only have to give the same region.
fn expect_same_points(actual: Polyhedron, expected: Region) {
  dimensions = actual.dimensions()
  expect region_of(dimensions, actual.constraints()).is_same_as(expected)
  expect Polyhedron.from_generators(dimensions, actual.points(), actual.rays(), actual.lines())
    == actual
}

test "an intersection of many quantities is exact" (seed: u64, dimensions: Dimensions) {
  var rng = random.new(seed)
  (a, b) = (sample(edit rng, dimensions, 7), sample(edit rng, dimensions, 7))
  expect_same_points(a.actual.intersection(b.actual), a.expected.intersection(b.expected))
}

test "a hull of many quantities is exact" (seed: u64, dimensions: Dimensions) {
  var rng = random.new(seed)
  (a, b) = (sample(edit rng, dimensions, 6), sample(edit rng, dimensions, 4))
  expect_same_points(a.actual.hull(b.actual), a.expected.hull(b.expected))
}

test "a sum of many quantities is exact" (seed: u64, dimensions: Dimensions) {
  var rng = random.new(seed)
  (a, b) = (sample(edit rng, dimensions, 6), sample(edit rng, dimensions, 4))
  expect_same_points(a.actual.sum(b.actual), a.expected.sum(b.expected))
}

test "a projection of many quantities is exact" (seed: u64, dimensions: Dimensions) {
  var rng = random.new(seed)
  region = sample(edit rng, dimensions, 8)
  axes = List.filled_by(rng.below(dimensions + 3), _ => rng.below(dimensions))
  expect_same_points(
    region.actual.project(axes),
    region.expected.rearranged(axes.map(axis => Size.of(axis))),
  )

  remembered = List<Size?>.filled_by(dimensions, axis => if axes.has(axis) { none } else { axis })
  expect_same_points(region.actual.forget(axes), region.expected.rearranged(remembered))
}

test "a step over many quantities is exact" (seed: u64, dimensions: Dimensions) {
  var rng = random.new(seed)
  step = List.filled_by(rng.below(dimensions + 3), _ => expression(edit rng, dimensions))
  (start, goal) = (sample(edit rng, dimensions, 8), sample(edit rng, step.size, 8))
  expect_same_points(start.actual.forward(step.map(formula_of)), start.expected.forward(step))
  expect_same_points(
    goal.actual.backward(step.map(formula_of), dimensions),
    goal.expected.backward(step, dimensions),
  )
}

test "widening of many quantities follows the textbook" (seed: u64, dimensions: Dimensions) {
  set_time_limit(120s)
  expect_textbook_widening(seed, dimensions)
}

test "the model can judge a widening whose hull has many sides" {
  set_time_limit(120s)
  expect_textbook_widening(10352757815021807083, 7)
}

fn expect_textbook_widening(seed: u64, dimensions: Dimensions) {
  var rng = random.new(seed)
  (a, b) = (sample(edit rng, dimensions, 9), sample(edit rng, dimensions, 2))
  before = region_of(dimensions, a.actual.constraints())
  grown = region_of(dimensions, a.actual.hull(b.actual).constraints())
  expect_same_points(a.actual.widen(b.actual), before.widen(grown))
}

test "widening of many quantities stops at its limits" (seed: u64, dimensions: Dimensions) {
  set_time_limit(120s)
  var rng = random.new(seed)
  (a, b) = (sample(edit rng, dimensions, 6), sample(edit rng, dimensions, 2))
  hull = a.actual.hull(b.actual)
  limits = limit_list(edit rng, hull)
  grown = region_of(dimensions, hull.constraints())
  textbook = region_of(dimensions, a.actual.constraints()).widen(grown)
  expect_same_points(
    a.actual.widen(b.actual, limits),
    textbook.stopped_at(region_of(dimensions, limits), grown),
  )
}

// The samples above are nearly all flat or unbounded. Boxes are neither, and their answers can be
// worked out an axis at a time.
fn intervals(edit rng: Rng, dimensions: Size) -> List<Interval> {
  List.filled_by(dimensions, _ => Interval { low: -rng.below(3), high: 1 + rng.below(3) })
}

fn box(ranges: [Interval]) -> Polyhedron {
  Polyhedron.from_constraints(ranges.size, box_sides(ranges))
}

test "boxes combine an axis at a time" {
  dimensions = each(5..=8)
  var rng = random.new(1)
  (a, b) = (intervals(edit rng, dimensions), intervals(edit rng, dimensions))
  overlaps = List.filled_by(dimensions, i => Interval {
    low: max(a[i].low, b[i].low),
    high: min(a[i].high, b[i].high),
  })

  sums = List.filled_by(dimensions, i => Interval {
    low: a[i].low + b[i].low,
    high: a[i].high + b[i].high,
  })

  spans = List.filled_by(dimensions, i => Interval {
    low: min(a[i].low, b[i].low),
    high: max(a[i].high, b[i].high),
  })

  unmoved = box_sides(a).filter(side => box_sides(spans).has(side))

  expect box(a).intersection(box(b)) == box(overlaps)
  expect box(a).sum(box(b)) == box(sums)
  expect box(a).hull(box([b[0]] + a[1..])) == box([spans[0]] + a[1..])
  expect box(a).widen(box(spans)) == Polyhedron.from_constraints(dimensions, unmoved)
}

test "a loop that adds 1 to any of its counters settles" {
  dimensions = each(5..=8)
  step = Polyhedron.from_generators(dimensions, units(dimensions).map(unit => Point(unit)))
  var reached = Polyhedron.from_generators(dimensions, [origin(dimensions)])
  for _ in 0..2 { reached = reached.widen(reached.sum(step)) }

  expect reached.contains(reached.sum(step)) == :yes
  expect reached == Polyhedron.from_constraints(
    dimensions,
    units(dimensions).map(unit => Constraint.at_least(unit, 0)),
  )
}
