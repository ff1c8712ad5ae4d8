// Random regions and formulas, each made both by the package and by the model.

import big { Integer }
import polyhedra { Constraint, Direction, Formula, Point, Polyhedron, Relation }
import random { Rng }
import ./model { Expression, Generator, Limit, Region, negated, zero }

pub data Sample { actual: Polyhedron, expected: Region }

// Makes a region from up to `size` constraints or generators. The numbers are usually tiny, so that
// corners and sides often coincide, but sometimes they nearly fill an Int.
pub fn sample(edit rng: Rng, dimensions: Size, size: Size) -> Sample {
  range = [1, 1, 1, 2, 2, 5, 5, 1 << 61][rng.below(8)]
  count = max(rng.below(size + 1), rng.below(size + 1))
  if rng.chance(0.5) {
    constrained(edit rng, dimensions, count, range)
  } else {
    generated(edit rng, dimensions, count, range)
  }
}

fn constrained(edit rng: Rng, dimensions: Size, count: Size, range: Int) -> Sample {
  var constraints = List<Constraint>(), limits = List<Limit>()
  for _ in 0..count {
    terms = numbers(edit rng, dimensions, range)
    bound = Integer.from_int(rng.below(range + 1) - Int(rng.chance(0.2)))
    is_equality = rng.chance(0.1)
    constraints.push(Constraint.from_big(terms, if is_equality { :equal } else { :at_most }, bound))
    limits.push(Limit { terms, bound, is_equality })
  }

  Sample {
    actual: Polyhedron.from_constraints(dimensions, constraints),
    expected: Region { dimensions, limits },
  }
}

fn generated(edit rng: Rng, dimensions: Size, count: Size, range: Int) -> Sample {
  var points = List<Point>(), rays = List<Direction>(), lines = List<Direction>()
  var generators = List<Generator>()
  for _ in 0..count {
    coordinates = numbers(edit rng, dimensions, range)
    weight = if rng.chance(0.8) { Integer.from_int(1 + rng.below(range)) } else { zero }
    generators.push(Generator { coordinates, weight })
    if not weight.is_zero() {
      points.push(Point.from_big(coordinates, weight))
    } else if rng.chance(0.75) {
      rays.push(Direction.from_big(coordinates))
    } else {
      lines.push(Direction.from_big(coordinates))
      generators.push(Generator { coordinates: negated(coordinates), weight })
    }
  }

  Sample {
    actual: Polyhedron.from_generators(dimensions, points, rays, lines),
    expected: model.generated_by(dimensions, generators),
  }
}

// However long the list, only about four are drawn and the rest are 0. A verifier's limits are like
// that, and it keeps coincidences common in many dimensions.
pub fn numbers(edit rng: Rng, count: Size, range: Int) -> List<Integer> {
  List.filled_by(count, _ => {
    if rng.below(count) < 4 { Integer.from_int(rng.below(2 * range + 1) - range) } else { zero }
  })
}

// Limits for a widening to stop at. Most are parallel to a side of this region, and either cut into
// it, touch it or are just clear of it.
pub fn limit_list(edit rng: Rng, near: Polyhedron) -> List<Constraint> {
  others = List.filled_by(2, _ => {
    Constraint.from_big(numbers(edit rng, near.dimensions(), 2), :at_most, Integer.from_int(7))
  })

  sides = near.constraints() + others
  List.filled_by(rng.below(10), _ => {
    side = sides[rng.below(sides.size)]
    relation: Relation = if rng.chance(0.25) { :equal } else { :at_most }
    Constraint.from_big(side.coefficients(), relation, side.bound().add_int(rng.below(5) - 1))
  })
}

// The numbers are usually tiny, so that steps often flatten a region and corners often tie.
pub fn expression(edit rng: Rng, dimensions: Size) -> Expression {
  range = [0, 1, 1, 1, 1, 2, 5, 1 << 61][rng.below(8)]
  Expression {
    terms: numbers(edit rng, dimensions, range),
    constant: Integer.from_int(rng.below(5) - 2),
    denominator: Integer.from_int((1 + rng.below(range + 2)) * [1, -1][rng.below(2)]),
  }
}

pub fn formula_of(value: Expression) -> Formula {
  Formula.from_big(value.terms, value.constant, value.denominator)
}

fn limit_of(constraint: Constraint) -> Limit {
  Limit {
    terms: constraint.coefficients(),
    bound: constraint.bound(),
    is_equality: constraint.relation() == :equal,
  }
}

pub fn region_of(dimensions: Size, constraints: [Constraint]) -> Region {
  Region { dimensions, limits: constraints.map(limit_of) }
}

pub fn generator_of(point: Point) -> Generator {
  Generator { coordinates: point.numerators(), weight: point.denominator() }
}

// Each line becomes two rays.
pub fn generators_of(region: Polyhedron) -> List<Generator> {
  lines = region.lines().map(line => line.components())
  rays = region.rays().map(ray => ray.components()) + lines + lines.map(line => negated(line))
  region.points().map(generator_of)
    + rays.map(coordinates => Generator { coordinates, weight: zero })
}

test "the samples include every kind of region" {
  var rng = random.new(1)
  regions = List.filled_by(200, _ => sample(edit rng, 3, 8).actual)
  expect 10 <= regions.count(region => region.is_empty()) <= 50
  expect regions.count(region => region.is_bounded() and region.points().size > 3) >= 10
  expect regions.count(region => region.constraints().any(limit => limit.relation() == :equal))
    >= 10
  expect regions.count(region => not region.rays().is_empty()) >= 10
  expect regions.count(region => not region.lines().is_empty()) >= 10
}

test "the lists of limits often cut a widening back" {
  var rng = random.new(1), cut_back = 0
  for _ in 0..200 {
    (a, b) = (sample(edit rng, 3, 5).actual, sample(edit rng, 3, 2).actual)
    if a.widen(b, limit_list(edit rng, a.hull(b))) != a.widen(b) { cut_back += 1 }
  }

  expect cut_back >= 50
}
