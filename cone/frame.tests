test "a basis is reduced, and leaves out lines that depend on the others" {
  lines = [Vector([0, -2, -4]), Vector([0, 0, 0]), Vector([3, 1, 1]), Vector([3, 2, 3])]
  expect echelon_basis(lines) == [Vector([3, 0, -1]), Vector([0, 1, 2])]
}

test "rays that differ only by a line or in length become one" {
  frame = Frame {
    lines: [Vector([-1, -1])],
    rays: [Vector([0, 3]), Vector([1, 2]), Vector([5, 5]), Vector([-7, 0])],
  }

  expect frame.canonical() == Frame { lines: [Vector([1, 1])], rays: [Vector([0, 1])] }
}

test "the canonical form doesn't depend on the choice of lines" (
  u: [i8; 4],
  v: [i8; 4],
  r: [i8; 4],
) {
  first = Frame { lines: [mix(1, u, 0, v), mix(0, u, 1, v)], rays: [mix(1, r, 0, u)] }
  second = Frame { lines: [mix(2, u, -3, v), mix(-5, u, 1, v)], rays: [mix(3, r, -2, u)] }
  expect first.canonical() == second.canonical()
}

fn mix(a: Int, u: [i8; 4], b: Int, v: [i8; 4]) -> Vector {
  Vector(List.filled_by(4, i => a * u[i] + b * v[i]))
}
