// Why selecting from both of a cone's descriptions keeps them in agreement.

part of cone

// Whether x is a positive multiple of some point's entries at these positions.
pub spec fn Cone.has_selection(self, x: Ideal, positions: [Int]) -> Bool {
  opaque

  any source: Source { @has(source.point) and source.gives(x, positions) }
}

// A point, and the ratio b / a that its entries are scaled by.
pub spec data Source { point: Ideal, a: Int, b: Int }

pub spec fn Source.gives(self, x: Ideal, positions: [Int]) -> Bool {
  is_selection(@a, x, @b, @point, positions)
}

pub proof fn Cone.has_selection_of(self, a: Int, x: Ideal, b: Int, point: Ideal, positions: [Int]) {
  require @has(point), is_selection(a, x, b, point, positions)
  claim @has_selection(x, positions)
}

pub spec fn Cone.selection(self, positions: [Int], images: Frame) -> Selection {
  Selection { sources: @generators, width: @width, positions, images }
}

pub proof fn Cone.selections_are_spanned(self, positions: [Int], images: Frame) {
  require @selection(positions, images).is_valid()
  claim every x: Ideal {
    @has_selection(x, positions) == spans(images, positions.size, x)
  } by {
    @has_what_it_spans()
    if spans(images, positions.size, x) {
      (scale, source) = @selection(positions, images).source_of(x)
      @has_selection_of(scale, x, 1, source, positions)
    } else {
      prove every source: Source { not (@has(source.point) and source.gives(x, positions)) } by {
        if @has(source.point) and source.gives(x, positions) {
          @selection(positions, images).spans_image(source.a, x, source.b, source.point)
        }
      }
    }
  }
}

spec fn only_involves(row: Ideal, positions: [Int], width: Int) -> Bool {
  every axis in 0..width { positions.has(axis) or row.at(axis) == 0 }
}

spec fn Cone.only_limits(self, positions: [Int]) -> Bool {
  every row: Ideal {
    if @meets(row) { only_involves(row, positions, @width) }
  }
}

proof fn freeing_keeps_selections(
  cone: Cone,
  positions: [Int],
  dropped: [Size],
  free: Frame,
  freed: Cone,
) {
  require freed.width == cone.width,
    free.fits(cone.width),
    free.rays.is_empty(),
    free.lines.size == dropped.size
  require every axis in 0..cone.width { positions.has(axis) or dropped.has(axis) }
  require every at, axis in dropped {
    not positions.has(axis) and every y: Ideal { product(free.lines[at], y) == y.at(axis) }
  }

  require every row: Ideal { freed.meets(row) == (cone.meets(row) and free.allows(row)) }
  claim freed.only_limits(positions)
  claim every x: Ideal {
    freed.has_selection(x, positions) == cone.has_selection(x, positions)
  }

  prove every row: Ideal {
    free.allows(row) == every axis in dropped { row.at(axis) == 0 }
  }

  cone.has_what_it_spans()
  freed.has_what_it_spans()

  prove every x: Ideal {
    every source: Source {
      if freed.has(source.point) and source.gives(x, positions) { cone.has_selection(x, positions) }
    }
  } by {
    parts = parts_of(source.point, cone.generators, free, cone.width)
    prove every axis in positions {
      parts.first.at(axis) == parts.scale * source.point.at(axis)
    } by {
      if 0 <= axis < cone.width {
        prove free.allows(Ideal.unit(axis)) and free.allows(Ideal.unit(axis).neg())
      }
    }

    cone.has_selection_of(source.a * parts.scale, x, source.b, parts.first, positions)
  }
}

spec fn are_firsts(firsts: [Int], positions: [Int]) -> Bool {
  firsts.size == positions.size and every i, axis in positions {
    firsts[i] == if positions[..i].has(axis) { -1 } else { axis }
  }
}

// Where a coordinate first appears, or -1.
spec fn first_copy(positions: [Int], axis: Int) -> Int {
  if axis < 0 { -1 } else { positions.find(axis) else -1 }
}

spec fn is_tie(row: Vector, positions: [Int], i: Int) -> Bool {
  0 <= i < positions.size and row.entries.size == positions.size and every x: Ideal {
    product(row, x) == x.at(i) - x.at(first_copy(positions, positions[i]))
  }
}

// What `Cone.rearranged` makes its constraints from.
spec data Rearranged { firsts: List<Int>, moved: Frame, ties: List<Vector> }

proof fn rearranging_keeps_agreement(
  cone: Cone,
  positions: [Int],
  parts: Rearranged,
  rows: Frame,
  generators: Frame,
) {
  spec width = positions.size

  require every axis in positions { axis < cone.width }
  require cone.only_limits(positions), are_firsts(parts.firsts, positions)
  require Selection {
    sources: cone.constraints,
    width: cone.width,
    positions: parts.firsts,
    images: parts.moved,
  }.is_valid()

  require parts.ties.size == width, every i, row in parts.ties { is_tie(row, positions, i) }
  require rows.lines == parts.moved.lines + parts.ties, rows.rays == parts.moved.rays
  require cone.selection(positions, generators).is_valid()

  claim agree(width, rows, generators) and are_minimal(rows, generators)
  claim every x: Ideal {
    cone.has_selection(x, positions) == (x.fits(width) and rows.allows(x))
  }

  prove every i, row in cone.constraints.lines {
    says_the_same(parts.moved.lines[i], row, positions)
  } by {
    prove cone.meets(row.ideal())
    moving_keeps_products(parts.moved.lines[i], row, positions, parts.firsts)
  }

  prove every i, row in cone.constraints.rays { says_the_same(rows.rays[i], row, positions) } by {
    prove cone.meets(row.ideal())
    moving_keeps_products(rows.rays[i], row, positions, parts.firsts)
  }

  prove every x: Ideal {
    every source: Ideal {
      if is_selection(1, x, 1, source, positions) {
        rows.allows(x) == cone.constraints.allows(source)
          and rows.allows_line(x) == cone.constraints.allows_line(source)
      }
    }
  } by {
    prove is_orthogonal(parts.ties, x)
    prove is_orthogonal(parts.moved.lines, x) == is_orthogonal(cone.constraints.lines, source)
    prove is_orthogonal(rows.lines, x) == is_orthogonal(parts.moved.lines, x)
  }

  prove every i, ray in generators.rays { rows.allows(ray.ideal()) } by {
    prove is_selection(1, ray.ideal(), 1, cone.generators.rays[i].ideal(), positions)
  }

  prove every i, line in generators.lines { rows.allows_line(line.ideal()) } by {
    prove is_selection(1, line.ideal(), 1, cone.generators.lines[i].ideal(), positions)
  }

  cone.selections_are_spanned(positions, generators)
  prove every x: Ideal {
    if x.fits(width) and rows.allows(x) { spans(generators, width, x) }
  } by {
    prove is_orthogonal(parts.ties, x)
    source = untied(x, positions, parts.ties, cone.width)
    cone.has_selection_of(1, x, 1, source, positions)
  }

  duality.spanning_makes_agreement(width, rows, generators)
  prove every i, row in rows.rays {
    every j, ray in generators.rays {
      product(row, ray.ideal())
        == product(cone.constraints.rays[i], cone.generators.rays[j].ideal())
    }
  }

  duality.same_contacts_are_extreme(
    generators.rays, rows.rays, cone.generators.rays, cone.constraints.rays,
  )
  duality.same_contacts_are_extreme(
    rows.rays, generators.rays, cone.constraints.rays, cone.generators.rays,
  )
}

// Returns a vector that x is a selection from.
spec fn untied(x: Ideal, positions: [Int], ties: [Vector], width: Int) -> Ideal {
  opaque

  require width >= 0, every axis in positions { axis < width }
  require ties.size == positions.size, every i, row in ties { is_tie(row, positions, i) }
  require x.fits(positions.size), is_orthogonal(ties, x)
  claim result.fits(width) and is_selection(1, x, 1, result, positions)

  prove every i, axis in positions { x.at(i) == x.at(first_copy(positions, axis)) } by {
    prove product(ties[i], x) == 0
  }

  Ideal { entries: range_list(0, width).map(axis => x.at(first_copy(positions, axis))) }
}

spec fn says_the_same(moved: Vector, row: Vector, positions: [Int]) -> Bool {
  every x: Ideal {
    every source: Ideal {
      if is_selection(1, x, 1, source, positions) { product(moved, x) == product(row, source) }
    }
  }
}

proof fn moving_keeps_products(moved: Vector, row: Vector, positions: [Int], firsts: [Int]) {
  require are_firsts(firsts, positions), is_selection(1, moved.ideal(), 1, row.ideal(), firsts)
  require only_involves(row.ideal(), positions, row.entries.size)
  claim says_the_same(moved, row, positions)

  prove every x: Ideal {
    every source: Ideal {
      if is_selection(1, x, 1, source, positions) { product(moved, x) == product(row, source) }
    }
  } by {
    whole = part_named(row.ideal(), moved.ideal(), x, source, positions, firsts, positions.size)
    ideal.same_ratios_same_dot(1, whole, 1, row.ideal(), row.entries.size)
    ideal.dot_ends_by(moved.ideal(), x, positions.size)
  }
}

// Returns the row with just its coefficients at the first few positions.
spec fn part_named(
  row: Ideal,
  moved: Ideal,
  x: Ideal,
  source: Ideal,
  positions: [Int],
  firsts: [Int],
  count: Int,
) -> Ideal {
  opaque

  require 0 <= count <= positions.size, are_firsts(firsts, positions)
  require is_selection(1, moved, 1, row, firsts), is_selection(1, x, 1, source, positions)
  decreases count
  claim result.fits(row.entries.size) and result.dot(source) == ideal.partial_dot(moved, x, count)
  claim every axis in 0..row.entries.size {
    result.at(axis) == if positions[..count].has(axis) { row.at(axis) } else { 0 }
  }

  if count == 0 { return Ideal {} }
  last = count - 1
  rest = part_named(row, moved, x, source, positions, firsts, last)
  prove moved.at(last) == row.at(firsts[last]) and x.at(last) == source.at(positions[last])
  if moved.at(last) == 0 {
    rest
  } else {
    ideal.mix(1, rest, moved.at(last), Ideal.unit(positions[last]))
  }
}
