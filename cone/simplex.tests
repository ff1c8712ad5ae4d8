import ./cone { Cone }

fn small_rows(edit rng: random.Rng, width: Size, most: Size) -> List<Vector> {
  List.filled_by(rng.below(most + 1), _ => Vector(List.filled_by(width, _ => rng.below(4) - 1)))
}

// The numbers are tiny, so many rows meet at each ray, which is where a search could go in circles.
test "the rows that aren't implied are enough, and each of them is needed" (seed: u64) {
  var rng = random.new(seed)
  for width in 1..=6 {
    known = Frame { lines: small_rows(edit rng, width, 1), rays: small_rows(edit rng, width, 3) }
    rows = Set.of(small_rows(edit rng, width, 14)).keys()
    implied = implied_rows(rows, known, width)
    needed = rows.filter(row => not implied.has(row))

    // One row follows from others exactly when it's in the cone that they generate.
    start = Cone.generated_by(width, known)
    all = start.extend(Frame { rays: rows })
    expect start.extend(Frame { rays: needed }) == all
    for row in needed {
      expect start.extend(Frame { rays: needed.filter(other => other != row) }) != all
    }
  }
}

test "a ray is found even if its numbers are too large for a float" {
  huge = Number.from_big(Number(3).to_big().pow(1000))
  steep = Vector { entries: [huge.neg(), Number(1)] }
  finder = RayFinder(2, Frame { rays: [Vector([0, 0]), Vector([0, -1]), steep] })
  expect finder.look_beyond(Vector([0, 1])) == :ray(Vector { entries: [Number(1), huge] })
  expect finder.look_beyond(Vector([-1, 0])) is :implied_by(rows) and rows.sorted() == [1, 2]
}
