import random

fn vectors(rows: [[Int; 3]]) -> List<Vector> { rows.map(row => Vector(row)) }

fn cut_space(rows: [[Int; 3]]) -> Cone { Cone.origin(3).polar().cut(Frame { rays: vectors(rows) }) }

test "the cone over a square converts in both directions" {
  sides = [[-1, 0, 0], [0, -1, 0], [0, 1, -1], [1, 0, -1]]
  corners = [[0, 0, 1], [0, 1, 1], [1, 0, 1], [1, 1, 1]]
  cone = cut_space(sides)
  expect cone.constraints == Frame { rays: vectors(sides) }
  expect cone.generators == Frame { rays: vectors(corners) }
  expect Cone.origin(3).extend(cone.generators) == cone
  expect cone.cut(Frame { rays: vectors([[1, 1, -2], [1, 0, -5], [0, 0, 0]]) }) == cone
  expect cone.extend(Frame { rays: vectors([[1, 1, 2], [1, 0, 2], [0, 0, 0]]) }) == cone
}

test "inequalities that together leave no room become equalities" {
  cone = cut_space([[-1, 0, 0], [0, -1, 0], [1, 1, 0]])
  expect cone.constraints == Frame { lines: vectors([[1, 0, 0], [0, 1, 0]]) }
  expect cone.generators == Frame { lines: vectors([[0, 0, 1]]) }
}

test "rays that together go both ways become lines" {
  cone =
    Cone.origin(3).extend(Frame { rays: vectors([[1, 0, 0], [0, 1, 0], [-1, -1, 0], [4, 5, 6]]) })
  expect cone.generators
    == Frame { lines: vectors([[1, 0, 0], [0, 1, 0]]), rays: vectors([[0, 0, 1]]) }
  expect cone.constraints == Frame { rays: vectors([[0, 0, -1]]) }
}

test "the order of cuts doesn't matter, and each description gives the other" (
  rows: List<[Int; 3]>,
) {
  cone = cut_space(rows)
  var stepwise = cut_space([])
  for row in rows { stepwise = stepwise.cut(Frame { rays: [Vector(row)] }) }
  expect stepwise == cone
  expect Cone.origin(3).extend(cone.generators) == cone
}

test "rearranging both descriptions gives the cone that the selected generators do" (seed: u64) {
  var rng = random.new(seed)
  for width in 1..=5 {
    positions = List.filled_by(rng.below(8), _ => rng.below(width + 1) - 1)
    dropped = first_indexes(width).filter(axis => not positions.has(axis))
    generators = Frame {
      lines: dropped.map(axis => Vector.unit(width, axis)),
      rays: List.filled_by(rng.below(8), _ => Vector(List.filled_by(width, _ => rng.below(5) - 2))),
    }

    expect Cone.generated_by(width, generators).rearranged(positions)
      == Cone.generated_by(positions.size, generators.select(positions))
  }
}

// With tiny numbers many rows meet at each ray, and the cone is often flat or has lines. With huge
// ones, the rows are too nearly alike for floats to tell apart.
fn random_rows(edit rng: random.Rng, width: Size) -> Frame {
  (scale, least) = ([0, 0, 1 << 60][rng.below(3)], -1 - rng.below(2))
  rows = List.filled_by(rng.below(3 * width + 2), _ => {
    Vector(List.filled_by(width, _ => rng.below(2) * scale + least + rng.below(4)))
  })

  equality_count = min(rows.size, rng.below(5) / 3)
  Frame { lines: rows[..equality_count], rays: rows[equality_count..] }
}

// A search only gets far on cones that are too large for the model in tests/ to judge.
test "building from the inside ends with the cone that cutting gives, and no sooner" (seed: u64) {
  var rng = random.new(seed)
  for width in 0..=6 {
    rows = random_rows(edit rng, width)
    expected = Cone.space(width).cut(rows)
    var inner = Inner(width, rows)
    while inner.next_ray() is some(ray) {
      expect inner.checked_cone(width, rows) is none
      inner.add(ray)
    }

    expect inner.checked_cone(width, rows) == expected

    // Each ray that it found was extreme.
    expect inner.polar.constraints.rays.size == expected.generators.rays.size
  }
}

test "a hull that's too large, too small or too flat isn't accepted" {
  octant = vectors([[-1, 0, 0], [0, -1, 0], [0, 0, -1]])
  wrong = each(copy octant[1..], octant + vectors([[1, -1, 0]]), octant + vectors([[1, 0, 0]]))
  var inner = Inner(3, Frame { rays: wrong })
  while inner.next_ray() is some(ray) { inner.add(ray) }
  inner.finder = RayFinder(3, Frame { rays: octant })
  expect inner.checked_cone(3, Frame { rays: octant }) is none
}

// `image` rebuilds most of the cones that are small enough for the model in tests/ to judge.
test "carrying both descriptions gives the cone that the generators' images do" (seed: u64) {
  var rng = random.new(seed)
  for width in 0..=6 {
    range = [1, 1, 3, 1 << 60][rng.below(4)]
    rows = List.filled_by(rng.below(8), _ => {
      Vector(List.filled_by(width, _ => rng.below(2) * (rng.below(2 * range + 1) - range)))
    })

    (matrix, generators) = (Matrix(width, rows), random_rows(edit rng, width))
    inverse = Inverse.of(matrix)
    freed = Cone.generated_by(width, generators).extend(Frame { lines: inverse.kernel })
    expect freed.carried(matrix, inverse)
      == Cone.generated_by(rows.size, generators.map(generator => matrix.times(generator)))
  }
}

// The cones that the model in tests/ can judge are nearly all done in their first turn.
test "a conversion gives the same cone, however short its turns are" (seed: u64) {
  var rng = random.new(seed)
  for width in 0..=6 {
    (first, second) = (random_rows(edit rng, width), random_rows(edit rng, width))
    var conversion = Conversion(Cone.space(width).cut(first), second), cone: Cone? = none
    while cone is none { cone = conversion.take_turn(rng.below(100)) }
    expect cone == Cone.space(width).cut(first.joined(second))
  }
}

test "rebuilding gives the cone that extending does" (seed: u64) {
  var rng = random.new(seed)
  for width in 0..=6 {
    cone = Cone.generated_by(width, random_rows(edit rng, width))
    more = random_rows(edit rng, width)
    expect cone.extend_or_rebuild(more) == cone.extend(more)
  }
}
