// Numbers on both sides of each size at which the arithmetic changes its method.
fn edge_values() -> List<Integer> {
  var values = List<Integer>()
  for bits in [0, 2, 63, 64, 126, 127, 128, 200] {
    for offset in -1..=1 {
      value = Integer.from_int(1).shl(bits).add_int(offset)
      values.extend([value, value.neg()])
    }
  }

  values
}

test "arithmetic agrees with big.Integer across the 64-bit and 128-bit boundaries" {
  values = edge_values()
  for a in values {
    x = Number.from_big(a)
    expect x.to_big() == a and x.sign() == a.sign()
    expect x.neg() == Number.from_big(a.neg())
    for b in values {
      y = Number.from_big(b)
      expect x.add(y) == Number.from_big(a.add(b))
      expect x.mul(y) == Number.from_big(a.mul(b))
      expect x.is_less_than(y) == (a.compare(b) < 0)
      expect x.gcd(y) == Number.from_big(a.magnitude.gcd(b.magnitude).to_integer())
      if b.sign() > 0 { expect x.mul(y).div_exact(y) == x }
    }
  }
}
