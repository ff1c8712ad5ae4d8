// The terms that a draft's claims are written in, and why each step of a cut keeps them true.

part of cone

spec fn Draft.is_consistent(self) -> Bool {
  @constraints.fits(@width)
    and @generators.fits(@width)
    and @generators.allows_all(@constraints)
    and records_contacts(@incidence, @constraints.rays, @generators.rays)
}

// Whether the generators reach all that the constraints allow, and none of the rays is redundant.
spec fn Draft.is_exact(self) -> Bool {
  agree(@width, @constraints, @generators) and are_extreme(@generators.rays, @constraints.rays)
}

// Whether the incidence says just which rays lie on which rows.
spec fn records_contacts(incidence: Incidence, rows: [Vector], rays: [Vector]) -> Bool {
  incidence.is_valid()
    and incidence.row_count == rows.size
    and incidence.ray_count() == rays.size
    and every ray in 0..rays.size {
      every row in 0..rows.size {
        incidence.is_on(ray, row) == (product(rows[row], rays[ray].ideal()) == 0)
      }
    }
}

// Whether the draft is just the part of the earlier one that meets the added constraints.
spec fn Draft.is_cut_from(self, before: Draft, added: Frame) -> Bool {
  @is_consistent() and @is_exact() and @width == before.width and every x: Ideal {
    if x.fits(@width) {
      @constraints.allows(x) == (before.constraints.allows(x) and added.allows(x))
    }
  }
}

spec fn Draft.has_only_changed_rays(self, before: Draft) -> Bool {
  @width == before.width
    and @constraints == before.constraints
    and @generators.lines == before.generators.lines
}

spec fn are_sides(sides: [Int], rays: [Vector], row: Vector) -> Bool {
  sides.size == rays.size and every at in 0..rays.size { sides[at] == side(rays[at], row.ideal()) }
}

spec fn is_crossed(edge: Edge, rays: [Vector], row: Vector) -> Bool {
  edge.outer < rays.size
    and edge.inner < rays.size
    and product(rays[edge.inner], row.ideal()) < 0 < product(rays[edge.outer], row.ideal())
}

// Whether `all` is the rays, and then the row's crossing of each edge.
spec fn has_crossings(all: [Vector], rays: [Vector], row: Vector, edges: [Edge]) -> Bool {
  all.size == rays.size + edges.size and all[..rays.size] == rays and every at, edge in edges {
    is_crossed(edge, rays, row)
      and is_crossing(all[rays.size + at], row, rays[edge.outer], rays[edge.inner])
  }
}

// Whether the line at this position has become a last ray, and all else has slid onto the row.
spec fn has_halved_line(before: Frame, after: Frame, row: Vector, at: Int) -> Bool {
  line = before.lines.get(at) else return false
  after.lines.size == before.lines.size - 1
    and after.rays.size == before.rays.size + 1
    and (every i in 0..after.lines.size {
      is_slid(after.lines[i], before.lines[if i < at { i } else { i + 1 }], line, row)
    })
    and (every i in 0..before.rays.size { is_slid(after.rays[i], before.rays[i], line, row) })
    and is_half(after.rays[before.rays.size], line, row)
}

spec fn is_slid(moved: Vector, original: Vector, line: Vector, row: Vector) -> Bool {
  moved.entries.size == original.entries.size
    and product(moved, row.ideal()) == 0
    and every x: Ideal {
      if product(line, x) == 0 { side(moved, x) == side(original, x) }
    }
}

spec fn is_half(half: Vector, line: Vector, row: Vector) -> Bool {
  half.entries.size == line.entries.size
    and product(half, row.ideal()) < 0
    and every x: Ideal { (product(half, x) == 0) == (product(line, x) == 0) }
}

proof fn halving_only_shrinks(before: Frame, after: Frame, row: Vector, at: Int) {
  require has_halved_line(before, after, row, at)
  claim after.allows_as_much_as(before) and after.allows(row.ideal())
  claim every width: Size {
    if before.fits(width) { after.fits(width) }
  }
}

spec fn Draft.has_added_row(self, before: Draft, row: Vector) -> Bool {
  @width == before.width
    and row.entries.size == @width
    and @constraints.lines == before.constraints.lines
    and @constraints.rays == before.constraints.rays + [row]
}

proof fn halving_leaves_no_gap(before: Draft, after: Draft, row: Vector, at: Int) {
  require before.is_exact(), after.has_added_row(before, row)
  require has_halved_line(before.generators, after.generators, row, at)
  claim leaves_no_gap(after.width, after.constraints, after.generators)

  half = after.generators.rays[before.generators.rays.size]
  prove every x: Ideal {
    every y: Ideal {
      if x.fits(after.width)
          and y.fits(after.width)
          and after.constraints.allows(x)
          and after.generators.allows(y) {
        x.dot(y) <= 0
      }
    }
  } by {
    // Tilted to lie along the line, y is met by all the old generators.
    level = tilted(y, row.ideal(), half)
    prove product(half, level) == 0
    prove every i, line in before.generators.lines { product(line, level) == 0 } by {
      if i != at {
        prove product(after.generators.lines[if i < at { i } else { i - 1 }], level) == 0
      }
    }

    prove every i, ray in before.generators.rays { product(ray, level) <= 0 } by {
      prove product(after.generators.rays[i], level) <= 0
    }

    duality.is_not_cut_off(before.width, before.constraints, before.generators, x, level)
  }
}

proof fn halving_keeps_rays_extreme(before: Draft, after: Draft, row: Vector, at: Int) {
  require before.is_exact(), after.has_added_row(before, row)
  require has_halved_line(before.generators, after.generators, row, at)
  claim are_extreme(after.generators.rays, after.constraints.rays)

  (rays, rows) = (after.generators.rays, after.constraints.rays)
  last = rays.size - 1

  prove every i in 0..last { tells_apart(rows, rays[last].ideal(), rays[i].ideal()) } by {
    prove not is_orthogonal(before.constraints.rays, before.generators.rays[i].ideal())
  }

  prove every i in 0..last {
    every j in 0..last {
      i == j or tells_apart(rows, rays[i].ideal(), rays[j].ideal())
    }
  } by {
    prove tells_apart(
      before.constraints.rays,
      before.generators.rays[i].ideal(),
      before.generators.rays[j].ideal(),
    )
  }
}

// Whether the list has each true edge that the row crosses.
spec fn Draft.has_crossed_edges(self, edges: [Edge], row: Vector) -> Bool {
  every i, outer in @generators.rays {
    every j, inner in @generators.rays {
      if product(inner, row.ideal()) < 0 < product(outer, row.ideal())
          and spans_edge(@width, @generators, i, j) {
        has_edge(edges, i, j)
      }
    }
  }
}

proof fn no_edge_is_missed(draft: Draft, row: Vector, sides: [Int], edges: [Edge]) {
  spec rank = draft.width - draft.constraints.lines.size - draft.generators.lines.size

  require draft.is_consistent(), draft.is_exact(), are_sides(sides, draft.generators.rays, row)
  require draft.incidence.lists_crossing_edges(edges, sides, rank, sides.size)

  claim draft.has_crossed_edges(edges, row)

  prove every i in 0..sides.size {
    every j in 0..sides.size {
      if sides[j] < 0 < sides[i] and spans_edge(draft.width, draft.generators, i, j) {
        has_edge(edges, i, j)
      }
    }
  } by {
    ends_are_adjacent(draft, i, j)
  }
}

proof fn ends_are_adjacent(draft: Draft, outer: Int, inner: Int) {
  require draft.is_consistent(),
    draft.is_exact(),
    spans_edge(draft.width, draft.generators, outer, inner)
  require 0 <= outer < draft.generators.rays.size, 0 <= inner < draft.generators.rays.size
  claim draft.incidence.are_adjacent(outer, inner)
  claim draft.incidence.shared_row_count(outer, inner)
    >= draft.width - draft.constraints.lines.size - draft.generators.lines.size - 2

  (incidence, rays, rows) = (draft.incidence, draft.generators.rays, draft.constraints.rays)
  positions = incidence.rows_of_ray[outer].filter(row => incidence.is_on(inner, row))
  prove every at in positions {
    at < rows.size and incidence.is_on(outer, at) and incidence.is_on(inner, at)
  }

  shared = positions.map(at => rows[at])
  prove every at, row in rows {
    if incidence.is_on(outer, at) and incidence.is_on(inner, at) { shared.has(row) }
  }

  edge_passes_both_tests(draft.width, draft.constraints, draft.generators, outer, inner, shared)
}

proof fn crossing_leaves_no_gap(
  before: Draft,
  after: Draft,
  all: [Vector],
  row: Vector,
  edges: [Edge],
) {
  require before.is_exact(), after.has_added_row(before, row), before.has_crossed_edges(edges, row)
  require is_orthogonal(before.generators.lines, row.ideal()),
    after.generators.lines == before.generators.lines
  require has_crossings(all, before.generators.rays, row, edges)
  require every ray in all {
    after.generators.rays.has(ray) or product(ray, row.ideal()) > 0
  }

  claim leaves_no_gap(after.width, after.constraints, after.generators)

  (rays, kept) = (before.generators.rays, after.generators.rays)
  prove every at, edge in edges {
    any ray in kept { is_crossing(ray, row, rays[edge.outer], rays[edge.inner]) }
  } by {
    prove product(all[rays.size + at], row.ideal()) == 0
  }

  prove every x: Ideal {
    every y: Ideal {
      if x.fits(after.width)
          and y.fits(after.width)
          and after.constraints.allows(x)
          and after.generators.allows(y) {
        x.dot(y) <= 0
      }
    }
  } by {
    crossings_are_enough(
      before.width, before.constraints, before.generators, row, after.generators, x, y,
    )
  }
}

proof fn crossings_are_extreme(draft: Draft, all: [Vector], row: Vector, edges: [Edge]) {
  require draft.is_consistent(),
    draft.is_exact(),
    has_crossings(all, draft.generators.rays, row, edges)
  require edges.all_distinct(edge => edge)
  require every edge in edges { draft.incidence.are_adjacent(edge.outer, edge.inner) }
  claim are_extreme(all, draft.constraints.rays + [row]) and all.all_distinct(ray => ray)

  rows = draft.constraints.rays
  prove every i in 0..all.size {
    every j in 0..all.size {
      i == j or tells_apart(rows + [row], all[i].ideal(), all[j].ideal())
    }
  } by {
    crossings_are_told_apart(draft, all, row, edges, i, j)
  }
}

proof fn crossings_are_told_apart(
  draft: Draft,
  all: [Vector],
  row: Vector,
  edges: [Edge],
  i: Int,
  j: Int,
) {
  require draft.is_consistent(),
    draft.is_exact(),
    has_crossings(all, draft.generators.rays, row, edges)
  require edges.all_distinct(edge => edge), 0 <= i < all.size, 0 <= j < all.size, i != j
  require every edge in edges { draft.incidence.are_adjacent(edge.outer, edge.inner) }
  claim tells_apart(draft.constraints.rays + [row], all[i].ideal(), all[j].ideal())

  (rays, rows) = (draft.generators.rays, draft.constraints.rays)
  (outer, inner) = parents(i, rays.size, edges)
  if j == outer or j == inner {
    // The new row tells a crossing from its parents.
    prove product(row, all[i].ideal()) == 0 and product(row, all[j].ideal()) != 0
    return
  }

  // Some old row has both of one ray's parents, and misses one of the other's.
  (first, second) = parents(j, rays.size, edges)
  third = if first == outer or first == inner { second } else { first }
  lies_on_its_parents_rows(draft, all, row, edges, i)
  lies_on_its_parents_rows(draft, all, row, edges, j)
  if i < rays.size {
    prove tells_apart(rows, rays[i].ideal(), rays[third].ideal())
  }

  prove not draft.incidence.is_between(third, outer, inner)
}

// The ends of the edge that a new ray is on. An old ray is both of its own parents.
spec fn parents(ray: Int, old_count: Int, edges: [Edge]) -> (Int, Int) {
  if ray >= old_count and edges.get(ray - old_count) is some(edge) {
    (edge.outer, edge.inner)
  } else {
    (ray, ray)
  }
}

proof fn lies_on_its_parents_rows(draft: Draft, all: [Vector], row: Vector, edges: [Edge], i: Int) {
  spec ends = parents(i, draft.generators.rays.size, edges)

  require draft.is_consistent(),
    has_crossings(all, draft.generators.rays, row, edges),
    0 <= i < all.size

  claim every at, other in draft.constraints.rays {
    (product(other, all[i].ideal()) == 0)
      == (draft.incidence.is_on(ends.0, at) and draft.incidence.is_on(ends.1, at))
  }
}

// Whether `kept` has the rows at these positions, which are those of the facets.
spec fn Draft.has_facets(self, facets: [Size], kept: [Vector]) -> Bool {
  are_indexes(facets, @constraints.rays.size)
    and kept.size == facets.size
    and (every at, row in facets {
      @incidence.is_facet(row) and kept[at] == @constraints.rays[row]
    })
    and every row in 0..@constraints.rays.size {
      if @incidence.is_facet(row) { facets.has(row) }
    }
}

proof fn faces_are_recorded(draft: Draft, row: Int, other: Int) {
  spec rows = draft.constraints.rays
  spec rays = draft.generators.rays

  require draft.is_consistent(), 0 <= row < rows.size, 0 <= other < rows.size

  claim draft.incidence.is_flat(row) == is_orthogonal(rays, rows[row].ideal())
  claim draft.incidence.is_within(row, other)
    != tells_apart(rays, rows[row].ideal(), rows[other].ideal())
}

proof fn facets_are_distinct(draft: Draft, facets: [Size], kept: [Vector]) {
  require draft.is_consistent(), draft.has_facets(facets, kept)
  claim are_extreme(kept, draft.generators.rays)

  rays = draft.generators.rays

  prove every i, row in kept {
    every j, other in kept { i == j or tells_apart(rays, row.ideal(), other.ideal()) }
  } by {
    faces_are_recorded(draft, facets[i], facets[j])
  }
}

proof fn facets_keep_it_exact(draft: Draft, facets: [Size], kept: Frame) {
  require draft.is_consistent(), draft.is_exact(), draft.has_facets(facets, kept.rays)
  require kept.fits(draft.width), kept.allows_all(draft.generators)
  require keeps_each_equality(kept.lines, draft.constraints, draft.generators.rays)
  claim agree(draft.width, kept, draft.generators) and are_extreme(draft.generators.rays, kept.rays)
  claim every x: Ideal {
    if x.fits(draft.width) { kept.allows(x) == draft.constraints.allows(x) }
  }

  (rays, rows) = (draft.generators.rays, draft.constraints.rays)
  prove every at, row in rows {
    is_orthogonal(rays, row.ideal())
      or any facet in kept.rays { not tells_apart(rays, row.ideal(), facet.ideal()) }
  } by {
    around = draft.incidence.facet_around(at)
    prove kept.rays.has(rows[around])
  }

  duality.facets_are_enough(draft.width, draft.constraints, draft.generators, kept)
  duality.extreme_for_other_rows(draft.width, draft.generators, draft.constraints, kept)
  duality.generators_stand_for_all(draft.width, draft.constraints, draft.generators, kept)
}
