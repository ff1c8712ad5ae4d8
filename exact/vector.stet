// Vectors of exact integers. Only a vector's direction matters to a cone, so none needs fractions.

import big { Integer }
import ./number { Number }

pub data Vector { entries: List<Number> }

pub fn Vector.new(entries: [Int]) -> Vector { Vector { entries: entries.map(n => Number(n)) } }

pub fn Vector.from_big(entries: [Integer]) -> Vector {
  Vector { entries: entries.map(n => Number.from_big(n)) }
}

pub fn Vector.unit(size: Size, axis: Size) -> Vector {
  require axis < size

  Vector { entries: List.filled_by(size, i => Number(Int(i == axis))) }
}

// Returns the position of the first entry that isn't 0.
pub fn Vector.pivot(self) -> Size? { @entries.find_where(entry => not entry.is_zero()) }

// Returns the entries at these positions.
pub fn Vector.select(self, positions: [Size]) -> Vector {
  Vector { entries: positions.map(at => @entries[at]) }
}

// Inserts a 0 at this position.
pub fn Vector.with_zero_at(self, at: Size) -> Vector {
  Vector { entries: @entries[..at] + [Number(0)] + @entries[at..] }
}

pub fn Vector.without_last(self) -> Vector { Vector { entries: @entries[..@entries.size - 1] } }

// Replaces the last two entries with their sum.
pub fn Vector.with_last_two_added(self) -> Vector {
  at = @entries.size - 2
  Vector { entries: @entries[..at] + [@entries[at].add(@entries[at + 1])] }
}

pub fn Vector.neg(self) -> Vector { Vector { entries: @entries.map(entry => entry.neg()) } }

// Returns this vector or its opposite. That picks one way to write a line or an equality.
pub fn Vector.with_positive_pivot(self) -> Vector {
  if @pivot() is some(at) and @entries[at].sign() < 0 { @neg() } else { self }
}

pub fn Vector.dot(self, other: Vector) -> Number {
  require @entries.size == other.entries.size

  var total = Number(0)
  for i, entry in @entries { total = total.add(entry.mul(other.entries[i])) }
  total
}

// Returns a * u + b * v.
pub fn weighted_sum(a: Number, u: Vector, b: Number, v: Vector) -> Vector {
  require u.entries.size == v.entries.size

  Vector {
    entries: List.filled_by(u.entries.size, i => a.mul(u.entries[i]).add(b.mul(v.entries[i]))),
  }
}

// Returns the shortest vector of integers that points the same way.
pub fn Vector.primitive(take self) -> Vector {
  var divisor = Number(0)
  for i in 0..@entries.size {
    divisor = divisor.gcd(@entries[i])
    if divisor == Number(1) { return self }
  }

  if divisor.is_zero() { return self }
  Vector { entries: @entries.map(entry => entry.div_exact(divisor)) }
}

// Moves this vector along `line`, in either direction, until some linear function of it is 0.
// `height` and `line_height` are that function's values at the two.
pub fn Vector.slide(self, height: Number, line: Vector, line_height: Number) -> Vector {
  require not line_height.is_zero()

  if height.is_zero() { return self }
  sum = if line_height.sign() > 0 {
    weighted_sum(line_height, self, height.neg(), line)
  } else {
    weighted_sum(line_height.neg(), self, height, line)
  }

  sum.primitive()
}

// Compares two vectors by the first entry in which they differ.
pub fn Vector.is_before(self, other: Vector) -> Bool {
  require @entries.size == other.entries.size

  for i, entry in @entries {
    if entry != other.entries[i] { return entry.is_less_than(other.entries[i]) }
  }

  false
}
