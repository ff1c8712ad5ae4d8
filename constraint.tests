expect "{Constraint.at_most([4, 0, -2], 24)}" == "2*x0 - x2 <= 12"
expect "{Constraint.at_least([0, 1, -3, 1], -5)}" == "x1 - 3*x2 + x3 >= -5"
expect "{Constraint.equal([-2, 2], 3)}" == "2*x0 - 2*x1 = -3"
expect "{Constraint.at_most([0, 0], -7)}" == "0 <= -1"
expect "{Constraint.at_least([1], Int.min_value())}" == "x0 >= -9223372036854775808"
expect Constraint.at_most([2, 1], 12).text_with(["tables", "chairs"]) == "2*tables + chairs <= 12"

test "a constraint's parts give it back" {
  limit = each(Constraint.at_least([2, -3], 5), Constraint.equal([-2, 3], 5))
  expect Constraint.from_big(limit.coefficients(), limit.relation(), limit.bound()) == limit
}

test "a constraint means what it says" (a: i8, b: i8, bound: i8, x: i8, y: i8) {
  point = Point.fraction([x, y], 3)
  total = Int(a) * x + Int(b) * y
  expect Constraint.at_most([a, b], bound).is_met_by(point) == (total <= 3 * Int(bound))
  expect Constraint.at_least([a, b], bound).is_met_by(point) == (total >= 3 * Int(bound))
  expect Constraint.equal([a, b], bound).is_met_by(point) == (total == 3 * Int(bound))
}

test "the wrong number of coordinates or names is refused" {
  limit = Constraint.at_most([2, 1], 12)
  expect limit.is_met_by(Point([1])) fails DimensionMismatch { expected: 2, found: 1 }
  expect limit.text_with(["a", "b", "c"]) fails DimensionMismatch { expected: 2, found: 3 }
}

// Each is just past a size at which a number could be cut short. 2^64 + 1 and 2^128 + 1 would then
// read as 1, which isn't printed.
test "a number of any size is printed and read back in full" {
  digits = each(
    "9223372036854775808",
    "18446744073709551616",
    "18446744073709551617",
    "170141183460469231731687303715884105728",
    "340282366920938463463374607431768211457",
    "1" + "0".repeat(100),
  )
  n = Integer.parse_decimal(digits) else panic("these are digits")
  one = Integer.from_int(1)
  limit = Constraint.from_big([n, one, n.neg()], :at_most, n)
  expect limit.coefficients() == [n, one, n.neg()] and limit.bound() == n
  expect "{limit}" == "{digits}*x0 + x1 - {digits}*x2 <= {digits}"
  expect limit.text_with(["a", "b", "c"]) == "{digits}*a + b - {digits}*c <= {digits}"
  expect "{Constraint.from_big([n.neg(), one], :at_most, n)}" == "{digits}*x0 - x1 >= -{digits}"
  expect "{Constraint.from_big([one.neg(), n], :equal, n)}" == "x0 - {digits}*x1 = -{digits}"
}
