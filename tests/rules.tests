// The rules in NOTES.md, tried on random regions and judged by the model.

import big { Integer }
import polyhedra { Constraint, Point, Polyhedron }
import random
import ./model { Limit, Region, negated }
import ./samples {
  expression, formula_of, generator_of, generators_of, limit_list, numbers, region_of, sample,
}

// Expects both descriptions to be exactly the model's region, to be minimal and to be canonical.
fn expect_region(actual: Polyhedron, expected: Region) {
  dimensions = actual.dimensions()
  constraints = actual.constraints()
  described = region_of(dimensions, constraints)
  expect described.is_same_as(expected)
  expect actual.is_empty() == expected.is_empty()
  for i, limit in constraints {
    expect not described.contains(region_of(dimensions, constraints[..i] + constraints[i + 1..]))
    if limit.relation() == :at_most and not actual.is_empty() {
      // Otherwise it should have been reported as an equality.
      expect not described.implies(Limit {
        terms: negated(limit.coefficients()),
        bound: limit.bound().neg(),
      })
    }
  }

  generators = generators_of(actual)
  expect model.generated_by(dimensions, generators).is_same_as(described)
  expect actual.is_bounded() == generators.all(generator => not generator.weight.is_zero())
  for i in 0..generators.size {
    expect not model.generated_by(dimensions, generators[..i] + generators[i + 1..])
      .contains(described)
  }

  expect Polyhedron.from_constraints(dimensions, constraints) == actual
  expect Polyhedron.from_generators(dimensions, actual.points(), actual.rays(), actual.lines())
    == actual
}

test "both descriptions are the region that was asked for, with nothing redundant" (seed: u64) {
  var rng = random.new(seed)
  for dimensions in 0..=4 {
    region = sample(edit rng, dimensions, 7)
    expect_region(region.actual, region.expected)
  }
}

test "an intersection is exact" (seed: u64) {
  var rng = random.new(seed)
  for dimensions in 0..=4 {
    (a, b) = (sample(edit rng, dimensions, 6), sample(edit rng, dimensions, 6))
    expect_region(a.actual.intersection(b.actual), a.expected.intersection(b.expected))
  }
}

test "a hull is exact" (seed: u64) {
  var rng = random.new(seed)
  for dimensions in 0..=4 {
    (a, b) = (sample(edit rng, dimensions, 6), sample(edit rng, dimensions, 6))
    expect_region(a.actual.hull(b.actual), a.expected.hull(b.expected))
  }
}

test "containment is exact, and a point that's missed is in just the second region" (seed: u64) {
  var rng = random.new(seed)
  for dimensions in 0..=4 {
    (a, b) = (sample(edit rng, dimensions, 6), sample(edit rng, dimensions, 6))
    match a.actual.contains(b.actual) {
      :yes => expect a.expected.contains(b.expected)
      :misses(point) =>
        expect b.expected.has(generator_of(point)) and not a.expected.has(generator_of(point))
    }

    expect (a.actual == b.actual) == a.expected.is_same_as(b.expected)
    for point in b.actual.points() {
      expect a.actual.has(point) == a.expected.has(generator_of(point))
    }
  }
}

test "a region's corners miss some point of it exactly when it's unbounded" (seed: u64) {
  var rng = random.new(seed)
  for dimensions in 0..=4 {
    region = sample(edit rng, dimensions, 6)
    corners = Polyhedron.from_generators(dimensions, region.actual.points())
    match corners.contains(region.actual) {
      :yes => expect region.actual.is_bounded()
      :misses(point) => expect region.expected.has(generator_of(point)) and not corners.has(point)
    }
  }
}

test "a sum is exact" (seed: u64) {
  var rng = random.new(seed)
  for dimensions in 0..=4 {
    (a, b) = (sample(edit rng, dimensions, 5), sample(edit rng, dimensions, 5))
    expect_region(a.actual.sum(b.actual), a.expected.sum(b.expected))
  }
}

test "a projection is exact" (seed: u64) {
  var rng = random.new(seed)
  for dimensions in 1..=4 {
    region = sample(edit rng, dimensions, 7)
    axes = List.filled_by(rng.below(dimensions + 4), _ => rng.below(dimensions))
    expect_region(
      region.actual.project(axes),
      region.expected.rearranged(axes.map(axis => Size.of(axis))),
    )

    remembered = List<Size?>.filled_by(dimensions, axis => if axes.has(axis) { none } else { axis })
    expect_region(region.actual.forget(axes), region.expected.rearranged(remembered))
  }
}

test "a step is exact, forward and backward" (seed: u64) {
  var rng = random.new(seed)
  for dimensions in 0..=4 {
    step = List.filled_by(rng.below(5), _ => expression(edit rng, dimensions))
    (start, goal) = (sample(edit rng, dimensions, 7), sample(edit rng, step.size, 7))
    expect_region(start.actual.forward(step.map(formula_of)), start.expected.forward(step))
    expect_region(
      goal.actual.backward(step.map(formula_of), dimensions),
      goal.expected.backward(step, dimensions),
    )
  }
}

test "an assignment is exact, forward and backward, with its pairs in any order" (seed: u64) {
  var rng = random.new(seed)
  for dimensions in 0..=4 {
    var pairs = List.filled_by(dimensions, axis => (Int(axis), expression(edit rng, dimensions)))
    rng.shuffle(edit pairs)
    pairs.truncate(rng.below(dimensions + 1))
    step = model.assignment(dimensions, pairs)
    given = pairs.map(pair => (pair.0, formula_of(pair.1)))
    region = sample(edit rng, dimensions, 7)
    expect_region(region.actual.assign(given), region.expected.forward(step))
    expect_region(region.actual.assign_backward(given), region.expected.backward(step, dimensions))
  }
}

test "widening follows the textbook, and loses no point" (seed: u64) {
  var rng = random.new(seed)
  for dimensions in 0..=4 {
    (a, b) = (sample(edit rng, dimensions, 6), sample(edit rng, dimensions, 2))
    before = region_of(dimensions, a.actual.constraints())
    expected = before.widen(region_of(dimensions, a.actual.hull(b.actual).constraints()))
    expect_region(a.actual.widen(b.actual), expected)
    expect expected.contains(a.expected) and expected.contains(b.expected)
  }
}

test "widening follows the textbook when the next region adds dimensions" (seed: u64) {
  var rng = random.new(seed)
  for dimensions in 2..=4 {
    planes = List.filled_by(
      1 + rng.below(dimensions - 1),
      _ => Constraint.from_big(numbers(edit rng, dimensions, 1), :equal, model.zero),
    )
    flat = sample(edit rng, dimensions, 8).actual
      .intersection(Polyhedron.from_constraints(dimensions, planes))
    next = sample(edit rng, dimensions, 5).actual
    grown = region_of(dimensions, flat.hull(next).constraints())
    expected = region_of(dimensions, flat.constraints()).widen(grown)
    expect region_of(dimensions, flat.widen(next).constraints()).is_same_as(expected)
  }
}

test "widening stops at the limits that both regions meet, and loses no point" (seed: u64) {
  var rng = random.new(seed)
  for dimensions in 0..=4 {
    (a, b) = (sample(edit rng, dimensions, 5), sample(edit rng, dimensions, 2))
    hull = a.actual.hull(b.actual)
    var limits = limit_list(edit rng, hull)
    grown = region_of(dimensions, hull.constraints())
    textbook = region_of(dimensions, a.actual.constraints()).widen(grown)
    stopped = a.actual.widen(b.actual, limits)
    expect_region(stopped, textbook.stopped_at(region_of(dimensions, limits), grown))

    described = region_of(dimensions, stopped.constraints())
    expect described.contains(a.expected) and described.contains(b.expected)
    expect textbook.contains(described)
    expect a.actual.widen(b.actual, []) == a.actual.widen(b.actual)

    rng.shuffle(edit limits)
    expect a.actual.widen(b.actual, limits + limits[..rng.below(limits.size + 1)]) == stopped
  }
}

// This can't keep getting smaller forever.
fn room_to_grow(region: Polyhedron) -> (Bool, Int, Int) {
  constraints = region.constraints()
  (region.is_empty(), constraints.count(limit => limit.relation() == :equal), constraints.size)
}

test "each widening either changes nothing or comes closer to settling" (seed: u64) {
  var rng = random.new(seed)
  for dimensions in 1..=8 {
    var region = sample(edit rng, dimensions, 8).actual
    for step in 1..=12 {
      point = Point.from_big(numbers(edit rng, dimensions, step), Integer.from_int(3))
      widened = region.widen(Polyhedron.from_generators(dimensions, [point]))
      expect widened.has(point) and widened.contains(region) == :yes
      if region.has(point) {
        expect widened == region
      } else {
        expect room_to_grow(widened) < room_to_grow(region)
      }

      region = widened
    }
  }
}

// Nor can this. It counts the list's inequalities that the region still meets, and then the
// region's own that don't follow from those.
fn room_to_grow_within(region: Polyhedron, limits: [Constraint]) -> (Bool, Int, Int, Int) {
  described = region_of(region.dimensions(), region.constraints())
  met = region_of(region.dimensions(), limits)
    .inequalities()
    .filter(limit => described.implies(limit))
  equalities = described.limits.filter(limit => limit.is_equality)
  listed = Region { ..described, limits: equalities + met }
  unlisted = described.limits.count(limit => not listed.implies(limit))
  (region.is_empty(), equalities.size, met.size, unlisted)
}

test "each widening with one list either changes nothing or comes closer to settling" (seed: u64) {
  set_time_limit(120s)
  var rng = random.new(seed)
  for dimensions in 1..=8 {
    var region = sample(edit rng, dimensions, 4).actual
    points = List.filled_by(
      10,
      at => Point.from_big(numbers(edit rng, dimensions, 1 + at), Integer.from_int(3)),
    )
    limits = limit_list(edit rng, region.hull(Polyhedron.from_generators(dimensions, points[..3])))
    for point in points {
      widened = region.widen(Polyhedron.from_generators(dimensions, [point]), limits)
      expect widened.has(point) and widened.contains(region) == :yes
      if region.has(point) {
        expect widened == region
      } else {
        expect room_to_grow_within(widened, limits) < room_to_grow_within(region, limits)
      }

      region = widened
    }
  }
}

// These are too large for the model. But each corner of a cube is a corner of any hull of some of
// them, and many lie on each side, which is the hardest case for telling edges from diagonals.
test "some of a cube's corners come back from their inequalities" (seed: u64) {
  var rng = random.new(seed)
  dimensions = 4 + rng.below(3)
  corners =
    List.filled_by(1 + rng.below(24), _ => Point(List.filled_by(dimensions, _ => rng.below(2))))
  region = Polyhedron.from_generators(dimensions, corners)
  expect Set.of(region.points()) == Set.of(corners)
  expect Polyhedron.from_constraints(dimensions, region.constraints()) == region

  var stepwise = Polyhedron.empty(dimensions)
  for corner in corners {
    stepwise = stepwise.hull(Polyhedron.from_generators(dimensions, [corner]))
  }

  expect stepwise == region
}
