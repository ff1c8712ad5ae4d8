test "a point is kept in lowest terms, with a positive denominator" {
  point = Point.fraction([6, -8, 0, 24], -12)
  expect "{point}" == "(-1/2, 2/3, 0, -2)"
  expect "{point.numerators()} / {point.denominator()}" == "[-3, 4, 0, -12] / 6"
  expect Point.from_big(point.numerators(), point.denominator()) == point
  expect Point.fraction([4, 6], 2) == Point([2, 3])
}

expect Point.fraction([1], 0) fails ZeroDenominator {}
expect "{Point.fraction([Int.min_value()], -1)}" == "(9223372036854775808)"
expect "{Point([])}" == "()"

test "a direction has no length" {
  direction = Direction([-2, 4])
  expect "{direction}" == "(-1, 2)"
  expect direction == Direction([-3, 6]) and direction != Direction([2, -4])
  expect Direction.from_big(direction.components()) == direction
}

test "coordinates of any size are printed and read back in full" {
  (one, two) = (Integer.from_int(1), Integer.from_int(2))
  n = one.shl(each(63, 64, 127, 128, 300)).add_int(1)
  point = Point.from_big([n.mul(n).neg(), two], n)
  expect point.numerators() == [n.mul(n).neg(), two] and point.denominator() == n
  expect "{point}" == "(-{n}, 2/{n})"
  expect "{Point.from_big([n], two)}" == "({n}/2)"

  direction = Direction.from_big([n.mul(n), n.neg()])
  expect direction.components() == [n, one.neg()]
  expect "{direction}" == "({n}, -1)"
}
