test "a formula's value is exact, and in lowest terms with a positive denominator" {
  point = Point.fraction([5, 0], 2)
  expect "{Formula([3, 1], 1).value_at(point)}" == "17/2"
  expect "{Formula([2, 1]).value_at(point)}" == "5"
  expect "{Formula.fraction([0, 7], 0, -3).value_at(point)}" == "0"

  value = Formula.fraction([6, 2], 2, -4).value_at(point)
  expect "{value}" == "-17/4" and "{value.numerator()} {value.denominator()}" == "-17 4"
  expect value == Formula.fraction([], -17, 4).value_at(Point([]))
}

test "a formula's numbers may be of any size" {
  n = Integer.from_int(1).shl(each(63, 64, 127, 128, 300)).add_int(1)
  expect "{Formula.from_big([n], n).value_at(Point([2]))}" == "{n.mul_int(3)}"
  expect "{Formula.from_big([n], n, n.mul(n).neg()).value_at(Point([1]))}" == "-2/{n}"
}

expect "{Formula.fraction([], Int.min_value(), -1).value_at(Point([]))}" == "9223372036854775808"
expect "{Formula.fraction([], 1, Int.min_value()).value_at(Point([]))}" == "-1/9223372036854775808"

expect Formula.fraction([1, 1], 0, 0) fails ZeroFormulaDenominator {}
expect "{ZeroFormulaDenominator {}}" == "a formula's denominator can't be 0"
