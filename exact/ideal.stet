// Vectors for proofs, and the laws of their dot product. Nothing here runs.

import ./number { sign_of }

// A Vector has to fit in memory, but an Ideal doesn't, so a proof can add and scale them freely. It
// counts as having zeros past its last entry.
pub spec data Ideal { entries: List<Int> = [] }

pub spec fn Ideal.at(self, i: Int) -> Int {
  if 0 <= i < @entries.size { @entries[i] } else { 0 }
}

pub spec fn Ideal.fits(self, width: Int) -> Bool { @entries.size <= width }

pub spec fn Ideal.dot(self, other: Ideal) -> Int {
  opaque

  partial_dot(self, other, min(@entries.size, other.entries.size))
}

pub spec fn partial_dot(u: Ideal, v: Ideal, count: Int) -> Int {
  if count <= 0 { return 0 }
  partial_dot(u, v, count - 1) + u.at(count - 1) * v.at(count - 1)
}

pub proof fn dot_is_symmetric(u: Ideal, v: Ideal) {
  about u.dot(v)
  claim u.dot(v) == v.dot(u)
}

pub proof fn dot_ends_by(u: Ideal, v: Ideal, count: Int) {
  require u.fits(count) or v.fits(count)
  claim u.dot(v) == partial_dot(u, v, count)

  if count > min(u.entries.size, v.entries.size) { dot_ends_by(u, v, count - 1) }
}

// Returns a * u + b * v.
pub spec fn mix(a: Int, u: Ideal, b: Int, v: Ideal) -> Ideal {
  opaque

  claim is_mix(result, a, u, b, v)
  claim every x: Ideal { x.dot(result) == a * x.dot(u) + b * x.dot(v) }

  size = max(u.entries.size, v.entries.size)
  sum = Ideal { entries: range_list(0, size).map(i => a * u.at(i) + b * v.at(i)) }
  dot_is_linear(sum, a, u, b, v)
  sum
}

pub spec fn is_mix(w: Ideal, a: Int, u: Ideal, b: Int, v: Ideal) -> Bool {
  w.entries.size == max(u.entries.size, v.entries.size)
    and every i in 0..w.entries.size { w.at(i) == a * u.at(i) + b * v.at(i) }
}

pub proof fn dot_is_linear(w: Ideal, a: Int, u: Ideal, b: Int, v: Ideal) {
  require is_mix(w, a, u, b, v)
  claim every x: Ideal { w.dot(x) == a * u.dot(x) + b * v.dot(x) } by {
    partial_dot_is_linear(w, a, u, b, v, x, w.entries.size)
    dot_ends_by(w, x, w.entries.size)
  }
}

proof fn partial_dot_is_linear(w: Ideal, a: Int, u: Ideal, b: Int, v: Ideal, x: Ideal, count: Int) {
  require is_mix(w, a, u, b, v), count <= w.entries.size
  claim partial_dot(w, x, count) == a * partial_dot(u, x, count) + b * partial_dot(v, x, count)

  if count > 0 { partial_dot_is_linear(w, a, u, b, v, x, count - 1) }
}

pub proof fn same_start_same_dot(u: Ideal, v: Ideal, x: Ideal, y: Ideal, count: Int) {
  require every i in 0..count { u.at(i) == x.at(i) and v.at(i) == y.at(i) }
  claim partial_dot(u, v, count) == partial_dot(x, y, count)

  if count > 0 { same_start_same_dot(u, v, x, y, count - 1) }
}

pub spec fn Ideal.neg(self) -> Ideal { mix(-1, self, 0, self) }

pub spec fn Ideal.unit(axis: Int) -> Ideal {
  opaque

  require axis >= 0
  claim result.entries.size == axis + 1 and every i in 0..=axis { result.at(i) == Int(i == axis) }
  claim every x: Ideal { x.dot(result) == x.at(axis) }

  unit = Ideal { entries: range_list(0, axis + 1).map(i => Int(i == axis)) }
  unit_picks_an_entry(unit, axis)
  unit
}

pub proof fn unit_picks_an_entry(unit: Ideal, axis: Int) {
  require 0 <= axis < unit.entries.size
  require every i in 0..unit.entries.size { unit.at(i) == Int(i == axis) }
  claim every x: Ideal { x.dot(unit) == x.at(axis) }
}

// Makes a vector of this width one longer, by repeating its last entry.
pub spec fn Ideal.with_last_repeated(self, width: Int) -> Ideal {
  opaque

  require width > 0, @fits(width)
  claim result.entries.size == width + 1 and result.at(width) == @at(width - 1)
  claim every i in 0..width { result.at(i) == @at(i) }
  claim every y: Ideal {
    if y.fits(width) { result.dot(y) == @dot(y) }
  }

  mix(1, self, @at(width - 1), Ideal.unit(width))
}

// Whether it's a positive multiple of the other.
pub spec fn Ideal.is_rescaled(self, other: Ideal) -> Bool {
  @entries.size == other.entries.size and every i in 0..@entries.size {
    sign_of(@at(i)) == sign_of(other.at(i))
      and every j in 0..@entries.size { @at(i) * other.at(j) == other.at(i) * @at(j) }
  }
}

pub spec fn Ideal.is_zero(self) -> Bool {
  every i in 0..@entries.size { @at(i) == 0 }
}

pub proof fn length_is_positive(x: Ideal) {
  require not x.is_zero()
  claim x.dot(x) > 0
}

// Fewer equations than unknowns have a solution other than 0. This finds one by eliminating the
// last unknown.
pub spec fn nonzero_solution(equations: [Ideal], width: Int) -> Ideal {
  opaque

  require equations.size < width
  decreases width
  claim result.fits(width) and not result.is_zero()
  claim every equation in equations { equation.dot(result) == 0 }

  last = width - 1
  unit = Ideal.unit(last)
  prove unit.at(last) == 1
  at = equations.find_where(equation => equation.at(last) != 0) else return unit
  pivot = equations[at]
  others = equations.without(at).map(other => mix(pivot.at(last), other, -other.at(last), pivot))
  start = nonzero_solution(others, last)
  solution = mix(pivot.at(last), start, -pivot.dot(start), unit)
  prove every i, equation in equations { equation.dot(solution) == 0 } by {
    if i != at {
      prove others[if i < at { i } else { i - 1 }].dot(start) == 0
    }
  }

  prove every i in 0..last {
    if start.at(i) != 0 { solution.at(i) != 0 }
  }

  solution
}

pub proof fn same_ratios_same_dot(a: Int, u: Ideal, b: Int, v: Ideal, width: Int) {
  require u.fits(width), v.fits(width), every i in 0..width { a * u.at(i) == b * v.at(i) }
  claim every x: Ideal { a * u.dot(x) == b * v.dot(x) }

  zero = mix(a, u, -b, v)
  dot_is_linear(zero, 0, zero, 0, zero)
}

pub proof fn dot_is_zero_without_overlap(u: Ideal, v: Ideal, width: Int) {
  require u.fits(width), every i in 0..width { u.at(i) == 0 or v.at(i) == 0 }
  claim u.dot(v) == 0
}
