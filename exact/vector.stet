// Vectors of exact integers. Only a vector's direction matters to a cone, so none needs fractions.

import big { Integer }
import ./ideal { Ideal, dot_ends_by, dot_is_linear, same_start_same_dot, unit_picks_an_entry }
import ./number { Number, sign_of }

part vector_lemmas

pub data Vector { entries: List<Number> }

pub fn Vector.new(entries: [Int]) -> Vector {
  claim result.ideal() == Ideal { entries }

  Vector { entries: entries.map(n => Number(n)) }
}

pub fn Vector.from_big(entries: [Integer]) -> Vector {
  claim result.ideal() == Ideal { entries: values(entries) }

  Vector { entries: entries.map(n => Number.from_big(n)) }
}

pub fn Vector.unit(size: Size, axis: Size) -> Vector {
  require axis < size
  claim result.entries.size == size and every x: Ideal { product(result, x) == x.at(axis) }

  unit = Vector { entries: List.filled_by(size, i => Number(Int(i == axis))) }
  proof unit_picks_an_entry(unit.ideal(), axis)
  unit
}

// Returns the position of the first entry that isn't 0.
pub fn Vector.pivot(self) -> Size? {
  claim (result else @entries.size) == @lead()
  claim if result is none {
    every x: Ideal { product(self, x) == 0 }
  }

  @entries.find_where(entry => not entry.is_zero())
}

// Returns how many bits its longest entry takes.
pub fn Vector.bit_length(self) -> Int { @entries.map(entry => entry.bit_length()).max() else 0 }

// Returns the entries at these positions. A position of -1 gives 0.
pub fn Vector.select(self, positions: [Int]) -> Vector {
  claim result.entries.size == positions.size
  claim every i, at in positions { result.ideal().at(i) == @ideal().at(at) }

  Vector { entries: positions.map(at => if at == -1 { Number(0) } else { @entries[at] }) }
}

// Replaces the last two entries, which are equal, with one.
pub fn Vector.with_last_two_merged(self, size: Size) -> Vector {
  require @entries.size == size, size >= 2, @entries[size - 2] == @entries[size - 1]
  claim is_merged(result, self, size)

  Vector { entries: @entries[..size - 1] }
}

// Replaces the last two entries with their sum.
pub fn Vector.with_last_two_added(self, size: Size) -> Vector {
  require @entries.size == size, size >= 2
  claim is_added(result, self, size)

  Vector { entries: @entries[..size - 2] + [@entries[size - 2].add(@entries[size - 1])] }
}

pub fn Vector.neg(self) -> Vector {
  claim result.entries.size == @entries.size
  claim every x: Ideal { product(result, x) == -product(self, x) }

  opposite = Vector { entries: @entries.map(entry => entry.neg()) }
  proof dot_is_linear(opposite.ideal(), -1, @ideal(), 0, @ideal())
  opposite
}

pub fn Vector.scaled(self, factor: Number) -> Vector {
  claim result.entries.size == @entries.size
  claim every x: Ideal { product(result, x) == factor.value() * product(self, x) }

  multiple = Vector { entries: @entries.map(entry => factor.mul(entry)) }
  proof dot_is_linear(multiple.ideal(), factor.value(), @ideal(), 0, @ideal())
  multiple
}

// Returns this vector or its opposite. That picks one way to write a line or an equality.
pub fn Vector.with_positive_pivot(self) -> Vector {
  claim result.entries.size == @entries.size
  claim every x: Ideal { (product(result, x) == 0) == (product(self, x) == 0) }
  claim every i in 0..@entries.size {
    if @ideal().at(i) == 0 { result.ideal().at(i) == 0 }
  }

  if @pivot() is some(at) and @entries[at].sign() < 0 { @neg() } else { self }
}

pub fn Vector.dot(self, other: Vector) -> Number {
  require @entries.size == other.entries.size
  claim result.value() == product(self, other.ideal())

  var total = Number(0)
  for i, entry in @entries { total = total.add(entry.mul(other.entries[i])) }

  total
}

// Returns a * u + b * v.
pub fn weighted_sum(a: Number, u: Vector, b: Number, v: Vector) -> Vector {
  require u.entries.size == v.entries.size
  claim every x: Ideal {
    product(result, x) == a.value() * product(u, x) + b.value() * product(v, x)
  }

  sum = Vector {
    entries: List.filled_by(u.entries.size, i => a.mul(u.entries[i]).add(b.mul(v.entries[i]))),
  }

  proof dot_is_linear(sum.ideal(), a.value(), u.ideal(), b.value(), v.ideal())
  sum
}

// Returns the shortest vector of integers that points the same way.
pub fn Vector.primitive(take self) -> Vector {
  claim result.entries.size == (old self).entries.size
  claim result.ideal().is_rescaled((old self).ideal())
  claim every x: Ideal { side(result, x) == side(old self, x) }

  var divisor = Number(0)
  for i in 0..@entries.size {
    divisor = divisor.gcd(@entries[i])
    if divisor == Number(1) { return self }
  }

  if divisor.is_zero() { return self }
  shorter = Vector { entries: @entries.map(entry => entry.div_exact(divisor)) }
  proof dot_is_linear(@ideal(), divisor.value(), shorter.ideal(), 0, shorter.ideal())
  shorter
}

// Moves this vector along `line`, in either direction, until some linear function of it is 0.
// `height` and `line_height` are that function's values at the two.
pub fn Vector.slide(self, height: Number, line: Vector, line_height: Number) -> Vector {
  require not line_height.is_zero()
  claim result.entries.size == @entries.size

  // It lands on that function's hyperplane, and crosses none that the line lies on.
  claim every x: Ideal {
    if product(self, x) == height.value() and product(line, x) == line_height.value() {
      product(result, x) == 0
    }
  }

  claim every x: Ideal {
    if product(line, x) == 0 { side(result, x) == side(self, x) }
  }

  // If the two are on opposite sides, it lands between them.
  claim if line_height.value() < 0 < height.value() {
    points_along(result, -line_height.value(), self, height.value(), line)
  }

  if height.is_zero() { return self }
  sum = if line_height.sign() > 0 {
    weighted_sum(line_height, self, height.neg(), line)
  } else {
    weighted_sum(line_height.neg(), self, height, line)
  }

  sum.primitive()
}

// Compares two vectors by the first entry in which they differ.
pub fn Vector.is_before(self, other: Vector) -> Bool {
  require @entries.size == other.entries.size

  for i, entry in @entries {
    if entry != other.entries[i] { return entry.is_less_than(other.entries[i]) }
  }

  false
}

pub spec fn values(numbers: [Integer]) -> [Int] { numbers.map(n => n.value()) }

pub spec fn Vector.ideal(self) -> Ideal {
  opaque

  claim result.entries.size == @entries.size
  claim every i in 0..@entries.size { result.at(i) == @entries[i].value() }

  Ideal { entries: @entries.map(entry => entry.value()) }
}

// The pivot's position, or the size if it has none.
pub spec fn Vector.lead(self) -> Int {
  opaque

  claim 0 <= result <= @entries.size and every i in 0..result { @ideal().at(i) == 0 }
  claim result == @entries.size or @ideal().at(result) != 0

  @entries.find_where(entry => entry.value() != 0) else @entries.size
}

// The dot product, for claims.
pub inline spec fn product(u: Vector, x: Ideal) -> Int { u.ideal().dot(x) }

pub spec fn side(u: Vector, x: Ideal) -> Int { sign_of(product(u, x)) }

// Whether w points the same way as a * u + b * v.
pub spec fn points_along(w: Vector, a: Int, u: Vector, b: Int, v: Vector) -> Bool {
  every x: Ideal {
    sign_of(product(w, x)) == sign_of(a * product(u, x) + b * product(v, x))
  }
}

pub spec fn is_merged(short: Vector, long: Vector, size: Int) -> Bool {
  long.entries.size == size
    and size >= 2
    and long.entries[size - 2] == long.entries[size - 1]
    and short.entries == long.entries[..size - 1]
}

pub spec fn is_added(short: Vector, long: Vector, size: Int) -> Bool {
  long.entries.size == size
    and size >= 2
    and short.entries.size == size - 1
    and short.entries[..size - 2] == long.entries[..size - 2]
    and short.entries[size - 2].value()
      == long.entries[size - 2].value() + long.entries[size - 1].value()
}
