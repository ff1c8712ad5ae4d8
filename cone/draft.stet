// The double description method, which keeps a cone's generators up to date as constraints are
// added one at a time.

part of cone

// A cone that's being cut. Its generators are always minimal, and its equalities are always a basis
// of all those that hold. Some of its inequalities may be redundant.
type Draft {
  width: Size,
  constraints: Frame,
  generators: Frame,
  incidence: Incidence,
  last_minimal_row_count: Size,
}

fn Draft.of(cone: Cone) -> Draft {
  claim result.is_consistent() and result.is_exact()
  claim result.width == cone.width and result.constraints == cone.constraints

  rows = cone.constraints.rays
  rays = cone.generators.rays
  var incidence = Incidence { row_count: 0, rows_of_ray: List.filled(rays.size, []) }
  for at, row in rows {
    // It says which rays lie on each row so far.
    invariant records_contacts(incidence, rows[..at], rays)

    incidence.add_row(rays.map(ray => ray.dot(row).sign()))
  }

  Draft {
    width: cone.width,
    constraints: cone.constraints,
    generators: cone.generators,
    incidence,
    last_minimal_row_count: rows.size,
  }
}

fn Draft.to_cone(edit self) -> Cone {
  proved require @is_consistent() and @is_exact()
  claim result.is_described_by(old @width, old @constraints)
  claim @is_cut_from(old self, Frame {})

  @minimize()
  Cone.of_minimal(@width, @constraints, @generators)
}

// The cone's dimension, not counting its lines.
fn Draft.rank(self) -> Int { @width - @constraints.lines.size - @generators.lines.size }

// Finding out whether a row is redundant takes a few passes over the others, so it only pays once
// the rays far outnumber the rows.
fn Draft.has_outgrown(self, new_row_count: Size) -> Bool {
  @generators.rays.size > @width * @constraints.rays.size + new_row_count
}

// Keeps the part of the cone where `x.dot(row) <= 0`.
fn Draft.cut(edit self, row: Vector) {
  proved require @is_consistent() and @is_exact() and row.entries.size == @width
  claim @is_cut_from(old self, Frame { rays: [row] })

  if @generators.lines.find_where(line => not line.dot(row).is_zero()) is some(at) {
    @cut_line(row, at)
  } else {
    @cut_rays(row)
  }
}

// The row crosses the line at this position. Half of that line is left, and every other generator
// can slide along it onto the row.
fn Draft.cut_line(edit self, row: Vector, at: Size) {
  proved require @is_consistent() and @is_exact() and row.entries.size == @width
  proved require at < @generators.lines.size and product(@generators.lines[at], row.ideal()) != 0
  claim @is_cut_from(old self, Frame { rays: [row] })

  @incidence.add_row(List.filled(@generators.rays.size, 0))
  @incidence.add_ray(first_indexes(@constraints.rays.size))
  halve_line(edit @generators, row, at)
  @constraints.rays.push(row)
  proof halving_only_shrinks(old @generators, @generators, row, at)
  prove @generators.allows_all(@constraints)
  prove records_contacts(@incidence, @constraints.rays, @generators.rays)
  proof {
    halving_leaves_no_gap(old self, self, row, at)
    halving_keeps_rays_extreme(old self, self, row, at)
  }
}

fn halve_line(edit generators: Frame, row: Vector, at: Size) {
  proved require at < generators.lines.size and product(generators.lines[at], row.ideal()) != 0
  claim has_halved_line(old generators, generators, row, at)

  line = generators.lines.remove(at)
  height = line.dot(row)
  generators.lines = generators.lines.map(other => other.slide(other.dot(row), line, height))
  generators.rays = generators.rays.map(ray => ray.slide(ray.dot(row), line, height))
  generators.rays.push(if height.sign() < 0 { line } else { line.neg() })
}

// The row crosses no line. The rays beyond it give way to those where it crosses the cone's edges.
fn Draft.cut_rays(edit self, row: Vector) {
  proved require @is_consistent() and @is_exact() and row.entries.size == @width
  proved require is_orthogonal(@generators.lines, row.ideal())
  claim @is_cut_from(old self, Frame { rays: [row] })

  var sides = @generators.rays.map(ray => ray.dot(row).sign())
  if not sides.has(1) { return }

  edges = @incidence.crossing_edges(sides, @rank())
  spec old_sides = sides
  @add_crossings(row, edges)
  sides.grow_by(edges.size, 0)
  @constraints.rays.push(row)
  @incidence.add_row(sides)
  spec all_rays = @generators.rays
  @drop_rays_beyond(proof_only(row), sides)
  proof {
    crossings_are_extreme(old self, all_rays, row, edges)
    duality.some_are_extreme(@generators.rays, all_rays, @constraints.rays)
    no_edge_is_missed(old self, row, old_sides, edges)
    crossing_leaves_no_gap(old self, self, all_rays, row, edges)
  }

  // A cone that has lost a dimension has new equalities, which the next cut's rank depends on.
  // Otherwise, minimizing only keeps rows that have become redundant from piling up.
  is_flattened = not sides.has(-1)
  if is_flattened or @constraints.rays.size > 2 * @last_minimal_row_count { @minimize() }
}

// Adds a ray where the row crosses each of these edges.
fn Draft.add_crossings(edit self, row: Vector, edges: [Edge]) {
  spec rays = old @generators.rays

  proved require @is_consistent() and every edge in edges { is_crossed(edge, rays, row) }
  claim @is_consistent() and @has_only_changed_rays(old self)
  claim has_crossings(@generators.rays, rays, row, edges)
  claim @generators.allows_as_much_as(old @generators)

  for edge in edges {
    invariant @is_consistent() and @has_only_changed_rays(old self)
    invariant @generators.allows_as_much_as(old @generators)

    ray = crossing(row, @generators.rays[edge.outer], @generators.rays[edge.inner])
    @add_ray(ray, @incidence.rows_of_edge(edge))
  }
}

// Adds a ray that lies on just these rows.
fn Draft.add_ray(edit self, take ray: Vector, take rows: Indexes) {
  proved require @is_consistent()
    and ray.entries.size == @width
    and @constraints.allows(ray.ideal())
  proved require are_indexes(rows, @constraints.rays.size)
  proved require every at, row in @constraints.rays {
    rows.has(at) == (product(row, ray.ideal()) == 0)
  }

  claim @is_consistent() and @has_only_changed_rays(old self)
  claim @generators.rays == old @generators.rays + [old ray]

  @generators.rays.push(ray)
  @incidence.add_ray(rows)
}

// Drops each ray whose side is positive.
fn Draft.drop_rays_beyond(edit self, row: ProofOnly<Vector>, sides: [Int]) {
  spec rays = old @generators.rays

  proved require records_contacts(@incidence, @constraints.rays, rays)
    and are_sides(sides, rays, row)
  claim records_contacts(@incidence, @constraints.rays, @generators.rays)
  claim @has_only_changed_rays(old self)
  claim every ray in @generators.rays { rays.has(ray) and product(ray, row.ideal()) <= 0 }
  claim every ray in rays { @generators.rays.has(ray) or product(ray, row.ideal()) > 0 }
  claim if rays.all_distinct(ray => ray) { @generators.rays.all_distinct(ray => ray) }

  for at in reverse 0..sides.size {
    invariant at <= @generators.rays.size and @generators.rays[..at] == rays[..at]

    // Going backward, the ray that fills a gap has already been looked at.
    invariant every i, ray in @generators.rays {
      rays.has(ray) and (i < at or product(ray, row.ideal()) <= 0)
    }

    if sides[at] > 0 {
      _ = @generators.rays.swap_remove(at)
      @incidence.swap_remove_ray(at)
    }
  }
}

// Returns the ray between these two that lies on the row.
fn crossing(row: Vector, outer: Vector, inner: Vector) -> Vector {
  proved require product(inner, row.ideal()) < 0 < product(outer, row.ideal())
  claim is_crossing(result, row, outer, inner) and result.entries.size == outer.entries.size

  outer.slide(outer.dot(row), inner, inner.dot(row))
}

// Makes an equality of each inequality that the whole cone lies on, and drops the redundant ones.
fn Draft.minimize(edit self) {
  proved require @is_consistent() and @is_exact()
  claim @is_cut_from(old self, Frame {}) and @generators == old @generators
  claim are_extreme(@constraints.rays, @generators.rays)

  flat = @constraints.rays.filter(row => @generators.rays.all(ray => ray.dot(row).is_zero()))
  facets = @incidence.facet_rows()
  @constraints = Frame {
    lines: echelon_basis(@constraints.lines + flat),
    rays: facets.map(row => @constraints.rays[row]),
  }

  prove @constraints.allows_all(@generators)
  proof facets_are_distinct(old self, facets, @constraints.rays)
  proof facets_keep_it_exact(old self, facets, @constraints)
  @incidence.keep_rows(facets)
  @last_minimal_row_count = facets.size
}
