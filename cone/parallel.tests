type Entry = Int where -4 <= it <= 4

// Whether a and b face the same way, and b's bound is at least as high.
fn is_as_tight(a: [Entry; 3], b: [Entry; 3]) -> Bool {
  overlap = a[0] * b[0] + a[1] * b[1]
  a[0] * b[1] == a[1] * b[0]
    and overlap > 0
    and a[2] * overlap >= b[2] * (a[0] * a[0] + a[1] * a[1])
}

test "just the tightest inequality is kept for each way that they face" (drawn: List<[Entry; 3]>) {
  kept = tightest(Frame { rays: drawn.map(row => Vector([row[0], row[1], row[2]])) }, 3).rays
  survivors = Set.of(drawn.filter(row => kept.has(Vector([row[0], row[1], row[2]]))))
  expect survivors.size == kept.size
  for row in drawn.filter(each_row => each_row[0] != 0 or each_row[1] != 0) {
    expect survivors.count(other => is_as_tight(other, row)) == 1
  }
}

test "of the inequalities with no terms, one that can't be met is kept" {
  rows = [[0, 0], [0, -1], [0, 1], [0, 0]].map(row => Vector(row))
  expect tightest(Frame { rays: rows }, 2).rays == [Vector([0, 1])]
}
