// Polyhedral cones, and the double description method, which keeps a cone's generators up to date
// as constraints are added one at a time.

import ../exact/ideal { Ideal }
import ../exact/vector { Vector, points_along, product, side }
import ./frame { Frame, allowing_is_mutual, is_orthogonal, echelon_basis }
import ./incidence { Edge, Incidence, Indexes, are_indexes, first_indexes }

// Both frames are minimal and canonical, so equal cones are `==`. The width is the size of each
// vector.
pub type Cone {
  pub readonly width: Size,
  pub readonly constraints: Frame,
  pub readonly generators: Frame,
}
  claim @constraints.fits(@width) and @generators.fits(@width)
  claim @constraints.allows_all(@generators)

// Returns the cone that holds only the origin.
pub fn Cone.origin(width: Size) -> Cone {
  axes = List.filled_by(width, axis => Vector.unit(width, axis))
  Cone { width, constraints: Frame { lines: axes }, generators: Frame {} }
}

fn Cone.of_minimal(width: Size, constraints: Frame, generators: Frame) -> Cone {
  proved require constraints.fits(width) and generators.fits(width)
  proved require constraints.allows_all(generators)
  claim result.width == width
  claim result.generators.allows_as_much_as(generators)

  canonical = generators.canonical()
  proof allowing_is_mutual(constraints, generators)
  proof allowing_is_mutual(constraints, canonical)
  Cone { width, constraints: constraints.canonical(), generators: canonical }
}

// Returns the part of this cone that also meets these constraints.
pub fn Cone.cut(self, constraints: Frame) -> Cone {
  proved require constraints.fits(@width)
  claim result.width == @width
  claim @constraints.allows_all(result.generators) and constraints.allows_all(result.generators)

  // This also sorts the rows. In a random order, the cones along the way can be exponentially
  // larger than the answer, as they are for a cube's corners.
  added = constraints.canonical()
  var draft = Draft.of(self)
  spec start = draft
  proof allowing_is_mutual(@constraints, @generators)
  for at, equality in added.lines {
    invariant draft.is_cut_from(start, Frame { lines: added.lines[..at] })

    draft.cut(equality)
    draft.cut(equality.neg())
  }

  for at, inequality in added.rays {
    invariant draft.is_cut_from(start, Frame { ..added, rays: added.rays[..at] })

    draft.cut(inequality)
  }

  draft.minimize()
  cone = Cone.of_minimal(@width, draft.constraints, draft.generators)
  proof allowing_is_mutual(@constraints, cone.generators)
  proof allowing_is_mutual(added, cone.generators)
  cone
}

// Returns the smallest cone that holds this one and these generators.
pub fn Cone.extend(self, generators: Frame) -> Cone {
  proved require generators.fits(@width)
  claim result.width == @width
  claim result.constraints.allows_all(@generators) and result.constraints.allows_all(generators)

  cone = (copy self).polar().cut(generators).polar()
  proof allowing_is_mutual(cone.constraints, @generators)
  cone
}

pub fn Cone.intersection(self, other: Cone) -> Cone {
  proved require other.width == @width
  claim result.width == @width
  claim @constraints.allows_all(result.generators)
    and other.constraints.allows_all(result.generators)

  // Each added constraint costs a cut, so it's faster to start from the cone that has more.
  if @constraints.rays.size >= other.constraints.rays.size {
    @cut(other.constraints)
  } else {
    other.cut(@constraints)
  }
}

pub fn Cone.hull(self, other: Cone) -> Cone {
  proved require other.width == @width
  claim result.width == @width
  claim result.constraints.allows_all(@generators)
    and result.constraints.allows_all(other.generators)

  if @generators.rays.size >= other.generators.rays.size {
    @extend(other.generators)
  } else {
    other.extend(@generators)
  }
}

// Returns the part of the cone where the last two coordinates are equal, with one in place of both.
pub fn Cone.diagonal(self) -> Cone {
  require @width >= 2

  section = @cut(Frame { lines: [Vector(List.filled(@width - 2, 0) + [1, -1])] })
  Cone.of_minimal(
    @width - 1,
    section.constraints.map(row => row.with_last_two_added(@width)),
    section.generators.map(generator => generator.with_last_two_merged(@width)),
  )
}

// The polar cone's constraints are this one's generators, and the other way around.
fn Cone.polar(take self) -> Cone {
  proof allowing_is_mutual(@constraints, @generators)
  Cone { width: @width, constraints: @generators, generators: @constraints }
}

// A cone that's being cut. Its generators are always minimal, and its equalities are always a basis
// of all those that hold. Some of its inequalities may be redundant.
type Draft {
  width: Size,
  constraints: Frame,
  generators: Frame,
  incidence: Incidence,
  last_minimal_row_count: Size,
}

fn Draft.of(cone: Cone) -> Draft {
  claim result.is_consistent()

  rows = cone.constraints.rays
  rays = cone.generators.rays
  var incidence = Incidence { row_count: 0, rows_of_ray: List.filled(rays.size, []) }
  for at, row in rows {
    invariant records_contacts(incidence, rows[..at], rays)

    incidence.add_row(rays.map(ray => ray.dot(row).sign()))
  }

  Draft {
    width: cone.width,
    constraints: cone.constraints,
    generators: cone.generators,
    incidence,
    last_minimal_row_count: rows.size,
  }
}

// Keeps the part of the cone where `x.dot(row) <= 0`.
fn Draft.cut(edit self, row: Vector) {
  proved require @is_consistent() and row.entries.size == @width
  claim @is_cut_from(old self, Frame { rays: [row] })

  if @generators.lines.find_where(line => not line.dot(row).is_zero()) is some(at) {
    @cut_line(row, at)
  } else {
    @cut_rays(row)
  }
}

// The row crosses the line at this position. Half of that line is left, and every other generator
// can slide along it onto the row.
fn Draft.cut_line(edit self, row: Vector, at: Size) {
  proved require @is_consistent() and row.entries.size == @width
  proved require at < @generators.lines.size and product(@generators.lines[at], row.ideal()) != 0
  claim @is_cut_from(old self, Frame { rays: [row] })

  @incidence.add_row(List.filled(@generators.rays.size, 0))
  @incidence.add_ray(first_indexes(@constraints.rays.size))
  halve_line(edit @generators, row, at)
  @constraints.rays.push(row)
  proof halving_only_shrinks(old @generators, @generators, row, at)
  prove @generators.allows_all(@constraints)
  prove records_contacts(@incidence, @constraints.rays, @generators.rays)
}

fn halve_line(edit generators: Frame, row: Vector, at: Size) {
  proved require at < generators.lines.size and product(generators.lines[at], row.ideal()) != 0
  claim has_halved_line(old generators, generators, row, at)

  line = generators.lines.remove(at)
  height = line.dot(row)
  generators.lines = generators.lines.map(other => other.slide(other.dot(row), line, height))
  generators.rays = generators.rays.map(ray => ray.slide(ray.dot(row), line, height))
  generators.rays.push(if height.sign() < 0 { line } else { line.neg() })
}

// The row crosses no line. The rays beyond it give way to those where it crosses the cone's edges.
fn Draft.cut_rays(edit self, row: Vector) {
  proved require @is_consistent() and row.entries.size == @width
  proved require is_orthogonal(@generators.lines, row.ideal())
  claim @is_cut_from(old self, Frame { rays: [row] })

  var sides = @generators.rays.map(ray => ray.dot(row).sign())
  if not sides.has(1) { return }

  rank = @width - @constraints.lines.size - @generators.lines.size
  edges = @incidence.crossing_edges(sides, rank)
  @add_crossings(row, edges)
  sides.grow_by(edges.size, 0)
  @constraints.rays.push(row)
  @incidence.add_row(sides)
  @drop_rays_beyond(proof_only(row), sides)

  // A cone that has lost a dimension has new equalities, which the next cut's rank depends on.
  // Otherwise, minimizing only keeps rows that have become redundant from piling up.
  is_flattened = not sides.has(-1)
  if is_flattened or @constraints.rays.size > 2 * @last_minimal_row_count { @minimize() }
}

// Adds a ray where the row crosses each of these edges.
fn Draft.add_crossings(edit self, row: Vector, edges: [Edge]) {
  spec rays = old @generators.rays

  proved require @is_consistent() and every edge in edges { is_crossed(edge, rays, row) }
  claim @is_consistent() and @has_only_changed_rays(old self)
  claim @generators.rays.size == rays.size + edges.size and @generators.rays[..rays.size] == rays
  claim every at, edge in edges {
    is_crossing(@generators.rays[rays.size + at], row, rays[edge.outer], rays[edge.inner])
  }

  claim @generators.allows_as_much_as(old @generators)

  for done, edge in edges {
    invariant @is_consistent() and @has_only_changed_rays(old self)
    invariant @generators.rays.size == rays.size + done and @generators.rays[..rays.size] == rays
    invariant every at, earlier in edges[..done] {
      is_crossing(@generators.rays[rays.size + at], row, rays[earlier.outer], rays[earlier.inner])
    }

    invariant @generators.allows_as_much_as(old @generators)

    ray = crossing(row, @generators.rays[edge.outer], @generators.rays[edge.inner])
    @add_ray(ray, @incidence.rows_of_edge(edge))
  }
}

// Adds a ray that lies on just these rows.
fn Draft.add_ray(edit self, take ray: Vector, take rows: Indexes) {
  proved require @is_consistent()
    and ray.entries.size == @width
    and @constraints.allows(ray.ideal())
  proved require are_indexes(rows, @constraints.rays.size)
  proved require every at, row in @constraints.rays {
    rows.has(at) == (product(row, ray.ideal()) == 0)
  }

  claim @is_consistent() and @has_only_changed_rays(old self)
  claim @generators.rays == old @generators.rays + [old ray]

  @generators.rays.push(ray)
  @incidence.add_ray(rows)
}

// Drops each ray whose side is positive.
fn Draft.drop_rays_beyond(edit self, row: ProofOnly<Vector>, sides: [Int]) {
  spec rays = old @generators.rays

  proved require records_contacts(@incidence, @constraints.rays, rays)
    and are_sides(sides, rays, row)
  claim records_contacts(@incidence, @constraints.rays, @generators.rays)
  claim @has_only_changed_rays(old self)
  claim every ray in @generators.rays { rays.has(ray) and product(ray, row.ideal()) <= 0 }
  claim every ray in rays { @generators.rays.has(ray) or product(ray, row.ideal()) > 0 }

  for at in reverse 0..sides.size {
    invariant at <= @generators.rays.size and @generators.rays[..at] == rays[..at]
    invariant every i, ray in @generators.rays {
      rays.has(ray) and (i < at or product(ray, row.ideal()) <= 0)
    }

    invariant every ray in rays { @generators.rays.has(ray) or product(ray, row.ideal()) > 0 }
    invariant records_contacts(@incidence, @constraints.rays, @generators.rays)

    if sides[at] > 0 {
      _ = @generators.rays.swap_remove(at)
      @incidence.swap_remove_ray(at)
    }
  }
}

// Returns the ray between these two that lies on the row.
fn crossing(row: Vector, outer: Vector, inner: Vector) -> Vector {
  proved require product(inner, row.ideal()) < 0 < product(outer, row.ideal())
  claim is_crossing(result, row, outer, inner) and result.entries.size == outer.entries.size

  outer.slide(outer.dot(row), inner, inner.dot(row))
}

// Makes an equality of each inequality that the whole cone lies on, and drops the redundant ones.
fn Draft.minimize(edit self) {
  proved require @is_consistent()
  claim @is_consistent() and @generators == old @generators

  flat = @constraints.rays.filter(row => @generators.rays.all(ray => ray.dot(row).is_zero()))
  facets = @incidence.facet_rows()
  @constraints = Frame {
    lines: echelon_basis(@constraints.lines + flat),
    rays: facets.map(row => @constraints.rays[row]),
  }

  prove @constraints.allows_all(@generators)
  @incidence.keep_rows(facets)
  @last_minimal_row_count = facets.size
}

spec fn Draft.is_consistent(self) -> Bool {
  @constraints.fits(@width)
    and @generators.fits(@width)
    and @generators.allows_all(@constraints)
    and records_contacts(@incidence, @constraints.rays, @generators.rays)
}

// Whether the incidence says just which rays lie on which rows.
spec fn records_contacts(incidence: Incidence, rows: [Vector], rays: [Vector]) -> Bool {
  incidence.is_valid()
    and incidence.row_count == rows.size
    and incidence.ray_count() == rays.size
    and every ray in 0..rays.size {
      every row in 0..rows.size {
        incidence.is_on(ray, row) == (product(rows[row], rays[ray].ideal()) == 0)
      }
    }
}

// Whether the generators meet the draft's own constraints, the added ones, and any that they met
// before.
spec fn Draft.is_cut_from(self, before: Draft, added: Frame) -> Bool {
  @is_consistent()
    and @width == before.width
    and @generators.allows_as_much_as(before.generators)
    and @generators.allows_all(added)
}

spec fn Draft.has_only_changed_rays(self, before: Draft) -> Bool {
  @width == before.width
    and @constraints == before.constraints
    and @generators.lines == before.generators.lines
}

spec fn are_sides(sides: [Int], rays: [Vector], row: Vector) -> Bool {
  sides.size == rays.size and every at in 0..rays.size { sides[at] == side(rays[at], row.ideal()) }
}

spec fn is_crossed(edge: Edge, rays: [Vector], row: Vector) -> Bool {
  edge.outer < rays.size
    and edge.inner < rays.size
    and product(rays[edge.inner], row.ideal()) < 0 < product(rays[edge.outer], row.ideal())
}

// Whether the ray points the same way as the mix of the other two that lies on the row.
spec fn is_crossing(ray: Vector, row: Vector, outer: Vector, inner: Vector) -> Bool {
  points_along(ray, -product(inner, row.ideal()), outer, product(outer, row.ideal()), inner)
}

// Whether the line at this position has become a last ray, and all else has slid onto the row.
spec fn has_halved_line(before: Frame, after: Frame, row: Vector, at: Int) -> Bool {
  line = before.lines.get(at) else return false
  after.lines.size == before.lines.size - 1
    and after.rays.size == before.rays.size + 1
    and (every i in 0..after.lines.size {
      is_slid(after.lines[i], before.lines[if i < at { i } else { i + 1 }], line, row)
    })
    and (every i in 0..before.rays.size { is_slid(after.rays[i], before.rays[i], line, row) })
    and is_half(after.rays[before.rays.size], line, row)
}

spec fn is_slid(moved: Vector, original: Vector, line: Vector, row: Vector) -> Bool {
  moved.entries.size == original.entries.size
    and product(moved, row.ideal()) == 0
    and every x: Ideal {
      if product(line, x) == 0 { side(moved, x) == side(original, x) }
    }
}

spec fn is_half(half: Vector, line: Vector, row: Vector) -> Bool {
  half.entries.size == line.entries.size
    and product(half, row.ideal()) < 0
    and every x: Ideal { (product(half, x) == 0) == (product(line, x) == 0) }
}

proof fn halving_only_shrinks(before: Frame, after: Frame, row: Vector, at: Int) {
  require has_halved_line(before, after, row, at)
  claim after.allows_as_much_as(before) and after.allows(row.ideal())
  claim every width: Size {
    if before.fits(width) { after.fits(width) }
  }
}
