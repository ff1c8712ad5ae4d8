// Linear formulas with integer coefficients, and the exact values that they take.

import big { Integer }
import ./coordinates { Point, fraction_text }
import ./exact/ideal { Ideal }
import ./exact/number { Number, sign_of }
import ./exact/vector { Vector, product, values }

// A formula such as (3x + y + 1)/2.
pub type Formula {
  // The coefficients and then the constant, so that the row's dot product with a point is the
  // formula's value there, times both of their denominators.
  internal row: Vector,
  internal denominator: Number,
} where row.entries.size > 0 and denominator.sign() > 0

pub data ZeroFormulaDenominator {}

pub ZeroFormulaDenominator is Shown {
  fn text(self) -> Text { "a formula's denominator can't be 0" }
}

// Returns the formula `coefficients[0] * x0 + coefficients[1] * x1 + … + constant`.
pub fn Formula.new(coefficients: [Int], constant: Int = 0) -> Formula {
  claim result.means(coefficients, constant, 1)

  Formula { row: Vector(coefficients + [constant]), denominator: Number(1) }
}

// The same, divided by the denominator.
pub fn Formula.fraction(coefficients: [Int], constant: Int, denominator: Int) -> Formula
    fails ZeroFormulaDenominator {
  claim fails == (denominator == 0)
  claim if succeeds { result.means(coefficients, constant, denominator) }

  Formula.from_big(
    coefficients.map(n => Integer.from_int(n)),
    Integer.from_int(constant),
    Integer.from_int(denominator),
  )
}

// The same as `fraction`, for numbers of any size.
pub fn Formula.from_big(
  coefficients: [Integer],
  constant: Integer,
  denominator: Integer = Integer.from_int(1),
) -> Formula fails ZeroFormulaDenominator {
  claim fails == (denominator.value() == 0)
  claim if succeeds {
    result.means(values(coefficients), constant.value(), denominator.value())
  }

  if denominator.is_zero() { fail ZeroFormulaDenominator {} }
  row = Vector.from_big(coefficients + [constant])
  Formula {
    row: if denominator.sign() < 0 { row.neg() } else { row },
    denominator: Number.from_big(denominator.abs()),
  }
}

// Returns the formula whose value is just the quantity on this axis.
internal fn Formula.quantity(dimensions: Size, axis: Size) -> Formula {
  proved require axis < dimensions
  claim result.dimensions() == dimensions and result.is_quantity(axis)

  Formula { row: Vector.unit(dimensions + 1, axis), denominator: Number(1) }
}

// Returns how many quantities it's over.
pub fn Formula.dimensions(self) -> Size { @row.entries.size - 1 }

internal fn Formula.value_at(self, point: Point) -> Fraction {
  proved require point.dimensions() == @dimensions()
  claim @compare_at(point.vector.ideal(), result) == 0

  Fraction.reduced(@row.dot(point.vector), @denominator.mul(point.vector.entries[@dimensions()]))
}

// An exact value. It's kept in lowest terms, so `==` compares values.
pub type Fraction { top: Number, bottom: Number } where bottom.sign() > 0

Fraction is Equal

fn Fraction.reduced(top: Number, bottom: Number) -> Fraction {
  proved require bottom.value() > 0
  claim result.top.value() * bottom.value() == top.value() * result.bottom.value()

  common = top.gcd(bottom)
  Fraction { top: top.div_exact(common), bottom: bottom.div_exact(common) }
}

pub fn Fraction.numerator(self) -> Integer {
  claim result.value() == @top.value()

  @top.to_big()
}

pub fn Fraction.denominator(self) -> Integer {
  claim result.value() == @bottom.value() and result.value() > 0

  @bottom.to_big()
}

// A fraction prints as "-17/4", or as "5" if it's whole.
pub Fraction is Shown {
  fn text(self) -> Text { fraction_text(@top, @bottom) }
}

// The claims above are written in these terms. A point x is its numerators and then its
// denominator, and a direction has a denominator of 0.

// Whether it has the value of (coefficients . x + constant) / denominator, at every x.
pub spec fn Formula.means(self, coefficients: [Int], constant: Int, denominator: Int) -> Bool {
  @dimensions() == coefficients.size and every x: Ideal {
    product(@row, x) * denominator
      == Ideal { entries: coefficients + [constant] }.dot(x) * @denominator.value()
  }
}

// This is negative, 0 or positive as the formula's value at x is under, at or over this one.
pub spec fn Formula.compare_at(self, x: Ideal, value: Fraction) -> Int {
  product(@row, x) * value.bottom.value()
    - value.top.value() * @denominator.value() * x.at(@dimensions())
}

// Whether the formula's value at x is top / bottom.
pub spec fn Formula.has_value(self, x: Ideal, top: Int, bottom: Int) -> Bool {
  product(@row, x) * bottom == top * @denominator.value() * x.at(@dimensions())
}

internal spec fn Formula.is_quantity(self, axis: Int) -> Bool {
  @denominator.value() == 1 and every x: Ideal { product(@row, x) == x.at(axis) }
}

// Comparing with the value at a point is the same as comparing with that point's height.
internal proof fn Formula.compares_as_heights_do(
  self,
  value: Fraction,
  sense: Int,
  point: Ideal,
  x: Ideal,
) {
  spec last = @dimensions()

  require @compare_at(point, value) == 0, point.at(last) > 0

  claim sign_of(sense * @compare_at(x, value)) == sign_of(
    point.at(last) * (sense * product(@row, x)) - sense * product(@row, point) * x.at(last)
  )

  prove point.at(last) * (sense * @compare_at(x, value))
    == value.bottom.value()
      * (point.at(last) * (sense * product(@row, x)) - sense * product(@row, point) * x.at(last))
}
