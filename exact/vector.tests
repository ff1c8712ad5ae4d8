expect Vector([1, -2, 3]).dot(Vector([4, 5, 6])) == Number(12)
expect Vector([0, -6, 9]).primitive() == Vector([0, -2, 3])
expect Vector([0, 0]).primitive() == Vector([0, 0])
expect Vector([Int.min_value(), 0]).primitive() == Vector([-1, 0])
expect Vector([0, -6, 9]).pivot() == 1 and Vector([0, 0]).pivot() is none
expect Vector([1, 2]).is_before(Vector([1, 3])) and not Vector([1, 2]).is_before(Vector([1, 2]))

test "a dot product can outgrow 128 bits" {
  vector = Vector([Int.min_value(); 4])
  expect vector.dot(vector).to_big() == Integer.from_int(1).shl(128)
}

test "sliding a vector lands it on the hyperplane" (
  start: [Int; 3],
  along: [Int; 3],
  row: [Int; 3],
) {
  (vector, line, normal) = (Vector(start), Vector(along), Vector(row))
  if normal.dot(line).is_zero() { return }
  moved = vector.slide(normal.dot(vector), line, normal.dot(line))
  expect normal.dot(moved).is_zero()
  expect moved == vector.slide(normal.dot(vector), line.neg(), normal.dot(line).neg())
}
