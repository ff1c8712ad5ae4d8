// The terms that a draft's claims are written in, and why each step of a cut keeps them true.

part of cone

spec fn Draft.is_consistent(self) -> Bool {
  @constraints.fits(@width)
    and @generators.fits(@width)
    and @generators.allows_all(@constraints)
    and records_contacts(@incidence, @constraints.rays, @generators.rays)
}

// Whether the incidence says just which rays lie on which rows.
spec fn records_contacts(incidence: Incidence, rows: [Vector], rays: [Vector]) -> Bool {
  incidence.is_valid()
    and incidence.row_count == rows.size
    and incidence.ray_count() == rays.size
    and every ray in 0..rays.size {
      every row in 0..rows.size {
        incidence.is_on(ray, row) == (product(rows[row], rays[ray].ideal()) == 0)
      }
    }
}

// Whether the generators meet the draft's own constraints, the added ones, and any that they met
// before.
spec fn Draft.is_cut_from(self, before: Draft, added: Frame) -> Bool {
  @is_consistent()
    and @width == before.width
    and @generators.allows_as_much_as(before.generators)
    and @generators.allows_all(added)
}

spec fn Draft.has_only_changed_rays(self, before: Draft) -> Bool {
  @width == before.width
    and @constraints == before.constraints
    and @generators.lines == before.generators.lines
}

spec fn are_sides(sides: [Int], rays: [Vector], row: Vector) -> Bool {
  sides.size == rays.size and every at in 0..rays.size { sides[at] == side(rays[at], row.ideal()) }
}

spec fn is_crossed(edge: Edge, rays: [Vector], row: Vector) -> Bool {
  edge.outer < rays.size
    and edge.inner < rays.size
    and product(rays[edge.inner], row.ideal()) < 0 < product(rays[edge.outer], row.ideal())
}

// Whether the ray points the same way as the mix of the other two that lies on the row.
spec fn is_crossing(ray: Vector, row: Vector, outer: Vector, inner: Vector) -> Bool {
  points_along(ray, -product(inner, row.ideal()), outer, product(outer, row.ideal()), inner)
}

// Whether the line at this position has become a last ray, and all else has slid onto the row.
spec fn has_halved_line(before: Frame, after: Frame, row: Vector, at: Int) -> Bool {
  line = before.lines.get(at) else return false
  after.lines.size == before.lines.size - 1
    and after.rays.size == before.rays.size + 1
    and (every i in 0..after.lines.size {
      is_slid(after.lines[i], before.lines[if i < at { i } else { i + 1 }], line, row)
    })
    and (every i in 0..before.rays.size { is_slid(after.rays[i], before.rays[i], line, row) })
    and is_half(after.rays[before.rays.size], line, row)
}

spec fn is_slid(moved: Vector, original: Vector, line: Vector, row: Vector) -> Bool {
  moved.entries.size == original.entries.size
    and product(moved, row.ideal()) == 0
    and every x: Ideal {
      if product(line, x) == 0 { side(moved, x) == side(original, x) }
    }
}

spec fn is_half(half: Vector, line: Vector, row: Vector) -> Bool {
  half.entries.size == line.entries.size
    and product(half, row.ideal()) < 0
    and every x: Ideal { (product(half, x) == 0) == (product(line, x) == 0) }
}

proof fn halving_only_shrinks(before: Frame, after: Frame, row: Vector, at: Int) {
  require has_halved_line(before, after, row, at)
  claim after.allows_as_much_as(before) and after.allows(row.ideal())
  claim every width: Size {
    if before.fits(width) { after.fits(width) }
  }
}
