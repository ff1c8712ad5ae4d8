// Linear inequalities and equalities with integer coefficients.

import big { Integer }
import ./coordinates { DimensionMismatch, Point, check_dimensions }
import ./exact/ideal { Ideal }
import ./exact/vector { Vector, product, values }

// How the sum of a constraint's terms compares with its bound.
pub type Relation = at_most | equal

// A linear limit, such as 2x + 3y <= 12. Common factors are divided out, so that one is `==` to
// 4x + 6y <= 24.
pub type Constraint {
  // The coefficients and then the negated bound, so that the row's dot product with a point is
  // positive if the point is over the bound.
  internal row: Vector,
  internal is_equality: Bool,
} where row.entries.size > 0

Constraint is Equal

// Returns the limit `coefficients[0] * x0 + coefficients[1] * x1 + … <= bound`.
pub fn Constraint.at_most(coefficients: [Int], bound: Int) -> Constraint {
  claim result.dimensions() == coefficients.size
  claim every x: Ideal { result.allows(x) == (excess(coefficients, bound, x) <= 0) }

  Constraint.from_ints(coefficients, :at_most, bound)
}

// The same with `>=`. It's stored as an `at_most`, with both sides negated.
pub fn Constraint.at_least(coefficients: [Int], bound: Int) -> Constraint {
  claim result.dimensions() == coefficients.size
  claim every x: Ideal { result.allows(x) == (excess(coefficients, bound, x) >= 0) }

  Constraint { row: Constraint.at_most(coefficients, bound).row.neg(), is_equality: false }
}

// The same with `=`.
pub fn Constraint.equal(coefficients: [Int], bound: Int) -> Constraint {
  claim result.dimensions() == coefficients.size
  claim every x: Ideal { result.allows(x) == (excess(coefficients, bound, x) == 0) }

  Constraint.from_ints(coefficients, :equal, bound)
}

fn Constraint.from_ints(coefficients: [Int], relation: Relation, bound: Int) -> Constraint {
  claim result.means(coefficients, relation, bound)

  Constraint.from_big(coefficients.map(n => Integer.from_int(n)), relation, Integer.from_int(bound))
}

// Makes a constraint from numbers of any size.
pub fn Constraint.from_big(
  coefficients: [Integer],
  relation: Relation,
  bound: Integer,
) -> Constraint {
  claim result.means(values(coefficients), relation, bound.value())

  prove values(coefficients + [bound.neg()]) == values(coefficients) + [-bound.value()]
  row = Vector.from_big(coefficients + [bound.neg()]).primitive()
  match relation {
    :at_most => Constraint { row, is_equality: false }
    :equal => Constraint { row: row.with_positive_pivot(), is_equality: true }
  }
}

pub fn Constraint.dimensions(self) -> Size { @row.entries.size - 1 }

pub fn Constraint.coefficients(self) -> List<Integer> {
  claim @means(values(result), @relation(), @bound().value())

  @row.entries[..@dimensions()].map(n => n.to_big())
}

pub fn Constraint.relation(self) -> Relation {
  if @is_equality { :equal } else { :at_most }
}

pub fn Constraint.bound(self) -> Integer {
  claim never panics
  claim terminates

  @row.entries[@dimensions()].to_big().neg()
}

pub fn Constraint.is_met_by(self, point: Point) -> Bool fails DimensionMismatch {
  claim fails == (point.dimensions() != @dimensions())
  claim if succeeds { result == @allows(point.vector.ideal()) }

  check_dimensions(@dimensions(), point.dimensions())
  side = @row.dot(point.vector).sign()
  if @is_equality { side == 0 } else { side <= 0 }
}

// Writes the constraint with a name for each quantity, as in "2*tables + chairs <= 12".
pub fn Constraint.text_with(self, names: [Str]) -> Text fails DimensionMismatch {
  claim fails == (names.size != @dimensions())

  check_dimensions(@dimensions(), names.size)
  @format(axis => names[axis])
}

// A constraint prints as "2*x0 - x1 <= 12".
pub Constraint is Shown {
  fn text(self) -> Text { @format(axis => "x{axis}") }
}

fn Constraint.format(self, name_of: fn(Size) -> Text) -> Text {
  // "x >= 1" is easier to read than "-x <= -1".
  coefficients = @coefficients()
  is_flipped = coefficients.first_where(n => not n.is_zero()) is some(first) and first.negative
  var terms = ""
  for axis, coefficient in coefficients {
    if coefficient.is_zero() { continue }
    if not terms.is_empty() {
      terms.add(if coefficient.negative == is_flipped { " + " } else { " - " })
    }

    if coefficient.magnitude.to_u64() != 1 { terms.add("{coefficient.magnitude}*") }
    terms.add(name_of(axis))
  }

  if terms.is_empty() { terms = "0" }
  if @is_equality { return "{terms} = {@bound()}" }
  if is_flipped { "{terms} >= {@bound().neg()}" } else { "{terms} <= {@bound()}" }
}

// The claims above are written in these terms. A point x is its numerators and then its
// denominator, and a direction has a denominator of 0.

pub spec fn Constraint.allows(self, x: Ideal) -> Bool {
  if @is_equality { product(@row, x) == 0 } else { product(@row, x) <= 0 }
}

// How far the sum of the terms at x is over the bound, times x's denominator.
pub spec fn excess(coefficients: [Int], bound: Int, x: Ideal) -> Int {
  Ideal { entries: coefficients + [-bound] }.dot(x)
}

pub spec fn Constraint.means(self, coefficients: [Int], relation: Relation, bound: Int) -> Bool {
  @dimensions() == coefficients.size and every x: Ideal {
    @allows(x) == match relation {
      :at_most => excess(coefficients, bound, x) <= 0
      :equal => excess(coefficients, bound, x) == 0
    }
  }
}
