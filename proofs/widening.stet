// Why widening keeps each limit that hasn't moved.

part of polyhedra

// Whether the row runs along all of the region, or along just one of its sides.
spec fn Polyhedron.runs_along(self, row: Vector) -> Bool {
  rays = @cone.generators.rays
  is_orthogonal(rays, row.ideal()) or any side in @cone.constraints.rays {
    side.lead() != @dimensions() and has_same_contacts(rays, row, side)
  }
}

spec fn has_same_contacts(rays: [Vector], row: Vector, other: Vector) -> Bool {
  every ray in rays {
    (product(row, ray.ideal()) == 0) == (product(other, ray.ideal()) == 0)
  }
}

spec fn Polyhedron.face_of(self, row: Vector) -> [Bool] {
  @cone.generators.rays.map(ray => product(row, ray.ideal()) == 0)
}

proof fn faces_have_each_stable_row(region: Polyhedron, faces: Set<List<Bool>>) {
  spec rays = region.cone.generators.rays

  require faces.has(List.filled(rays.size, true))
  require every side in region.cone.constraints.rays {
    side.lead() == region.dimensions() or faces.has(region.face_of(side))
  }

  claim every row: Vector {
    if region.runs_along(row) { faces.has(region.face_of(row)) }
  }
}

// Whether x meets the grown region's equalities, and its inequalities that run along the old one.
spec fn meets_stable_rows(x: Ideal, region: Polyhedron, grown: Polyhedron) -> Bool {
  is_orthogonal(grown.cone.constraints.lines, x) and every row in grown.cone.constraints.rays {
    if row.lead() != grown.dimensions() and region.runs_along(row) { product(row, x) <= 0 }
  }
}

proof fn unmoved_limits_are_kept(
  region: Polyhedron,
  next: Polyhedron,
  grown: Polyhedron,
  widened: Polyhedron,
) {
  require grown.cone.width == region.cone.width, widened.cone.width == region.cone.width
  require grown.covers(region),
    has_point(grown.cone.generators),
    grown.keeps_shared_limits(region, next)
  require every x: Ideal {
    if widened.includes(x) { meets_stable_rows(x, region, grown) }
  }

  claim every limit: Constraint {
    if region.has_limit(limit) and next.stays_within(limit) { widened.implies(limit) }
  } by {
    prove limit.row.entries.size == region.cone.width and region.stays_within(limit)
    prove every x: Ideal {
      if widened.includes(x) { limit.allows(x) }
    } by {
      unmoved_limit_is_kept(region, grown, limit, x)
    }
  }
}

// If x broke the limit, so would the points between it and the middle of that limit's side. But
// near enough to the middle, those are in the grown region.
proof fn unmoved_limit_is_kept(region: Polyhedron, grown: Polyhedron, limit: Constraint, x: Ideal) {
  require grown.cone.width == region.cone.width,
    grown.covers(region),
    has_point(grown.cone.generators)
  require region.has_limit(limit), grown.stays_within(limit)
  require is_position(x, region.dimensions()), meets_stable_rows(x, region, grown)
  claim limit.allows(x)

  (width, rays, rows) = (region.cone.width, region.cone.generators.rays, grown.cone.constraints)
  middle = sum_through(limit.row.ideal(), rays, width)
  every_point_is_short_of_infinity(grown)
  prove is_beneath(limit.row.ideal(), rays) and product(limit.row, middle) == 0
  prove every row in rows.lines { is_beneath(row.ideal(), rays) and product(row, middle) == 0 }
  prove every row in rows.rays {
    product(row, middle) < 0 or (product(row, middle) == 0 and product(row, x) <= 0)
  } by {
    prove region.cone.meets(row.ideal()) and is_beneath(row.ideal(), rays)
    if not tells_apart(rays, limit.row.ideal(), row.ideal()) {
      if not limit.is_equality { facet_is_a_largest_face(region.cone, limit.row, row) }
      prove region.runs_along(row)
    }
  }

  near = outweighed(x, middle, rows.rays)
  prove grown.cone.has(near) and product(limit.row, near) == product(limit.row, x)
  duality.is_not_cut_off(width, rows, grown.cone.generators, near, limit.row.ideal())
  if limit.is_equality {
    duality.is_not_cut_off(width, rows, grown.cone.generators, near, limit.row.ideal().neg())
  }
}

// The middle of any larger face is on no facet, so a small step from it in any direction stays in
// the cone, and can't cross the row.
proof fn facet_is_a_largest_face(cone: Cone, facet: Vector, row: Vector) {
  spec rays = cone.generators.rays

  require cone.constraints.rays.has(facet), cone.meets(row.ideal())
  require not tells_apart(rays, facet.ideal(), row.ideal())

  claim is_orthogonal(rays, row.ideal()) or has_same_contacts(rays, row, facet)

  if not tells_apart(rays, row.ideal(), facet.ideal()) { return }
  middle = sum_through(row.ideal(), rays, cone.width)
  prove every line in cone.constraints.lines {
    is_beneath(line.ideal(), rays) and product(line, middle) == 0
  }

  prove every other in cone.constraints.rays { product(other, middle) < 0 } by {
    prove other == facet or tells_apart(rays, facet.ideal(), other.ideal())
    prove is_beneath(other.ideal(), rays) and tells_apart(rays, row.ideal(), other.ideal())
  }

  if rays.first_where(ray => product(ray, row.ideal()) != 0) is some(ray) {
    step = outweighed(ray.ideal().neg(), middle, cone.constraints.rays)
    duality.is_not_cut_off(cone.width, cone.constraints, cone.generators, step, row.ideal())
  }
}
