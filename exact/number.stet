// Integers of any size, which only allocate once they outgrow 128 bits. Most coefficients are
// small, and a big.Integer would allocate for every sum and product.

import big { Integer }

// Each value has only one form, so `==` compares values.
pub type Number = small(i128) | large(Box<Large>)
pub type Large = Integer where it.to_i128() is none

pub fn Number.new(n: Int) -> Number {
  claim result.value() == n

  :small(n)
}

pub fn Number.from_big(take n: Integer) -> Number {
  claim result.value() == (old n).value()

  if n.to_i128() is some(small) { :small(small) } else { :large(Box.of(Large(n))) }
}

pub fn Number.to_big(self) -> Integer {
  claim result.value() == @value()

  match self {
    :small(n) => Integer.from_i128(n)
    :large(n) => n.value
  }
}

pub fn Number.sign(self) -> Int {
  claim result == sign_of(@value())

  match self {
    :small(n) => Int(n.sign())
    :large(n) => n.sign()
  }
}

pub fn Number.is_zero(self) -> Bool {
  claim result == (@value() == 0)

  @sign() == 0
}

// Returns how many bits its magnitude takes.
pub fn Number.bit_length(self) -> Int { @to_big().magnitude.bit_length() }

pub fn Number.is_less_than(self, other: Number) -> Bool {
  claim result == (@value() < other.value())

  if self is :small(a) and other is :small(b) { return a < b }
  @to_big().compare(other.to_big()) < 0
}

pub inline fn Number.add(self, other: Number) -> Number {
  claim result.value() == @value() + other.value()

  if self is :small(a) and other is :small(b) and a.checked_add(b) is some(sum) {
    return :small(sum)
  }

  @add_large(other)
}

// The slow paths are kept apart, so that the fast ones are small enough to inline.
fn Number.add_large(self, other: Number) -> Number {
  Number.from_big(@to_big().add(other.to_big()))
}

pub inline fn Number.mul(self, other: Number) -> Number {
  claim result.value() == @value() * other.value()

  if self is :small(a) and other is :small(b) and a.checked_mul(b) is some(product) {
    return :small(product)
  }

  @mul_large(other)
}

fn Number.mul_large(self, other: Number) -> Number {
  Number.from_big(@to_big().mul(other.to_big()))
}

pub fn Number.neg(self) -> Number {
  claim result.value() == -@value()

  @mul(Number(-1))
}

// Panics unless the divisor is positive and leaves no remainder.
pub fn Number.div_exact(self, divisor: Number) -> Number {
  require divisor.sign() > 0
  claim result.value() * divisor.value() == @value()

  if self is :small(a) and divisor is :small(b) {
    quotient = a / b
    if quotient * b != a { panic("the division isn't exact") }
    return :small(quotient)
  }

  division = @to_big().div_rem_truncated(divisor.to_big()) else panic("the divisor is positive")
  if not division.remainder.is_zero() { panic("the division isn't exact") }
  Number.from_big(division.quotient)
}

// Returns the greatest common divisor, which is positive unless both numbers are 0.
pub fn Number.gcd(self, other: Number) -> Number {
  if self is :small(a) and other is :small(b) and min(a, b) > i128.min_value() {
    return :small(small_gcd(a.abs(), b.abs()))
  }

  Number.from_big(@to_big().magnitude.gcd(other.to_big().magnitude).to_integer())
}

// Returns the least common multiple of some positive numbers.
pub fn common_multiple(numbers: [Number]) -> Number {
  require numbers.all(n => n.sign() > 0)
  claim result.value() > 0

  var multiple = Number(1)
  for n in numbers { multiple = multiple.mul(n.div_exact(multiple.gcd(n))) }

  multiple
}

// Division is slow in 128 bits, so this only uses it until both numbers fit in 64.
fn small_gcd(first: i128, second: i128) -> i128 {
  var a = first, b = second
  while b != 0 {
    if u64.of(a) is some(x) and u64.of(b) is some(y) { return x.gcd(y) }
    (a, b) = (b, a % b)
  }

  a
}

pub spec fn Number.value(self) -> Int {
  match self {
    :small(n) => n
    :large(n) => Integer.value(n)
  }
}

pub spec fn sign_of(n: Int) -> Int {
  if n < 0 { -1 } else if n == 0 { 0 } else { 1 }
}
