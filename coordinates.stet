// Exact points and directions.
//
// Each is held in homogeneous coordinates: a vector with one more entry than it has dimensions.
// That last entry is a point's common denominator, and is 0 for a direction.

import big { Integer }
import ./exact/ideal { Ideal }
import ./exact/number { Number }
import ./exact/vector { Vector, values }

// Two things that were used together have different numbers of dimensions.
pub data DimensionMismatch { expected: Size, found: Size }

pub DimensionMismatch is Shown {
  fn text(self) -> Text {
    "expected {@expected.with_noun("dimension", "dimensions")}, but found {@found}"
  }
}

pub data ZeroDenominator {}

pub ZeroDenominator is Shown {
  fn text(self) -> Text { "a point's denominator can't be 0" }
}

pub fn check_dimensions(expected: Size, found: Size) fails DimensionMismatch {
  if found != expected { fail DimensionMismatch { expected, found } }
}

// A point with rational coordinates. It's kept in lowest terms, so `==` compares positions.
pub type Point { internal vector: Vector } where is_point(vector)

Point is Equal

internal fn is_point(vector: Vector) -> Bool {
  vector.entries.last() is some(last) and last.sign() > 0
}

// Returns the point with these whole coordinates.
pub fn Point.new(coordinates: [Int]) -> Point {
  claim result.is_at(coordinates, 1)

  Point { vector: Vector(coordinates + [1]) }
}

// Returns the point whose coordinates are the numerators, each divided by the denominator.
pub fn Point.fraction(numerators: [Int], denominator: Int) -> Point fails ZeroDenominator {
  claim fails == (denominator == 0)
  claim if succeeds { result.is_at(numerators, denominator) }

  Point.from_big(numerators.map(n => Integer.from_int(n)), Integer.from_int(denominator))
}

// The same as `fraction`, for numbers of any size.
pub fn Point.from_big(numerators: [Integer], denominator: Integer) -> Point fails ZeroDenominator {
  claim fails == (denominator.value() == 0)
  claim if succeeds { result.is_at(values(numerators), denominator.value()) }

  if denominator.is_zero() { fail ZeroDenominator {} }
  vector = Vector.from_big(numerators + [denominator]).primitive()
  Point { vector: if denominator.sign() < 0 { vector.neg() } else { vector } }
}

pub fn Point.dimensions(self) -> Size { @vector.entries.size - 1 }

// Returns the coordinates, each multiplied by `denominator()`.
pub fn Point.numerators(self) -> List<Integer> {
  claim @vector.ideal().entries == values(result) + [@denominator().value()]

  @vector.entries[..@dimensions()].map(n => n.to_big())
}

// Returns the coordinates' least common denominator, which is positive.
pub fn Point.denominator(self) -> Integer { @vector.entries[@dimensions()].to_big() }

// A point prints as "(1/2, -3)".
pub Point is Shown {
  fn text(self) -> Text {
    denominator = @vector.entries[@dimensions()]
    coordinates = @vector.entries[..@dimensions()].map(n => fraction_text(n, denominator))
    "({coordinates.join(", ")})"
  }
}

internal fn fraction_text(numerator: Number, denominator: Number) -> Text {
  common = numerator.gcd(denominator)
  top = numerator.div_exact(common).to_big()
  if common == denominator { "{top}" } else { "{top}/{denominator.div_exact(common).to_big()}" }
}

// A way in which a region can be unbounded. It has no length, so (2, 4) is the same as (1, 2).
pub type Direction { internal vector: Vector } where is_direction(vector)

Direction is Equal

internal fn is_direction(vector: Vector) -> Bool {
  vector.entries.last() is some(last) and last.is_zero()
}

pub fn Direction.new(components: [Int]) -> Direction {
  claim result.is_along(components)

  Direction { vector: Vector(components + [0]).primitive() }
}

// The same as `new`, for numbers of any size.
pub fn Direction.from_big(components: [Integer]) -> Direction {
  claim result.is_along(values(components))

  Direction { vector: Vector.from_big(components + [Integer.from_int(0)]).primitive() }
}

pub fn Direction.dimensions(self) -> Size { @vector.entries.size - 1 }

// Returns the smallest whole components that point this way.
pub fn Direction.components(self) -> List<Integer> {
  claim @vector.ideal().entries == values(result) + [0]

  @vector.entries[..@dimensions()].map(n => n.to_big())
}

// A direction prints as "(1, -2)".
pub Direction is Shown {
  fn text(self) -> Text { "({@components().map(n => n.decimal()).join(", ")})" }
}

// The claims above are written in these terms.

// Whether the point's coordinates are the numerators, each divided by the denominator.
pub spec fn Point.is_at(self, numerators: [Int], denominator: Int) -> Bool {
  x = @vector.ideal()
  @dimensions() == numerators.size and every i, numerator in numerators {
    x.at(i) * denominator == numerator * x.at(numerators.size)
  }
}

// Whether the direction is a positive multiple of these components.
pub spec fn Direction.is_along(self, components: [Int]) -> Bool {
  @dimensions() == components.size
    and @vector.ideal().is_rescaled(Ideal { entries: components + [0] })
}
