// How what's proved of a cone carries over to the region that's a slice of it.

part of polyhedra

// Whether nothing that the frame generates has a negative last coordinate.
spec fn is_upright(generators: Frame, dimensions: Int) -> Bool {
  (every line in generators.lines { line.ideal().at(dimensions) == 0 })
    and every ray in generators.rays { ray.ideal().at(dimensions) >= 0 }
}

proof fn last_coordinate_is_a_row(generators: Frame, dimensions: Int) {
  require dimensions >= 0, generators.fits(dimensions + 1)
  claim is_upright(generators, dimensions) == generators.allows(Ideal.unit(dimensions).neg())
  claim if is_upright(generators, dimensions) {
    has_point(generators) != generators.allows(Ideal.unit(dimensions))
  }
}

spec fn stays_upright(cone: Cone) -> Bool {
  every x: Ideal {
    if cone.has(x) { x.at(cone.width - 1) >= 0 }
  }
}

proof fn last_coordinate_of(cone: Cone) {
  spec last = cone.width - 1

  require cone.width > 0

  claim stays_upright(cone) == is_upright(cone.generators, last)
  claim stays_upright(cone) == cone.meets(Ideal.unit(last).neg())
  claim if stays_upright(cone) {
    has_point(cone.generators) != cone.meets(Ideal.unit(last))
      and has_point(cone.generators) == any x: Ideal { cone.has(x) and x.at(last) > 0 }
  }

  last_coordinate_is_a_row(cone.generators, cone.width - 1)
  cone.meets_what_its_points_do(Ideal.unit(cone.width - 1).neg())
}

proof fn covering_includes_all(outer: Polyhedron, inner: Polyhedron) {
  require outer.dimensions() == inner.dimensions(), outer.covers(inner)
  claim outer.includes_all(inner)

  duality.generators_stand_for_all(
    inner.cone.width, inner.cone.constraints, inner.cone.generators, outer.cone.constraints,
  )
}

proof fn axes_span_every_point(axes: Frame, dimensions: Int) {
  require axes.lines.size == dimensions, axes.rays.size == 1
  require every axis, line in axes.lines {
    every y: Ideal { product(line, y) == y.at(axis) }
  }

  require every y: Ideal { product(axes.rays[0], y) == y.at(dimensions) }
  claim every x: Ideal {
    if is_position(x, dimensions) { spans(axes, dimensions + 1, x) }
  }
}

proof fn every_point_is_short_of_infinity(region: Polyhedron) {
  require has_point(region.cone.generators)
  claim every row in region.cone.constraints.rays {
    if row.pivot() == region.dimensions() {
      every x: Ideal {
        if is_position(x, region.dimensions()) { product(row, x) <= 0 }
      }
    }
  } by {
    last = region.dimensions()
    ideal.same_ratios_same_dot(1, row.ideal(), row.ideal().at(last), Ideal.unit(last), last + 1)
  }
}

spec fn is_hull(cone: Cone, a: Cone, b: Cone) -> Bool {
  cone.width == a.width
    and cone.width == b.width
    and every row: Ideal { cone.meets(row) == (a.meets(row) and b.meets(row)) }
}

proof fn hull_is_upright(a: Polyhedron, b: Polyhedron, hull: Cone) {
  require is_hull(hull, a.cone, b.cone)
  claim is_upright(hull.generators, a.dimensions()) and stays_upright(hull)

  last_coordinate_of(a.cone)
  last_coordinate_of(b.cone)
  last_coordinate_of(hull)
}

proof fn hull_is_smallest(a: Polyhedron, b: Polyhedron, hull: Polyhedron) {
  require is_hull(hull.cone, a.cone, b.cone), hull.covers(a), hull.covers(b)
  claim hull.is_smallest_around(a, b)

  covering_includes_all(hull, a)
  covering_includes_all(hull, b)
  prove every rival: Polyhedron {
    if rival.dimensions() == hull.dimensions() and rival.covers(a) and rival.covers(b) {
      rival.includes_all(hull)
    }
  } by {
    prove every row in rival.cone.constraints.rays { hull.cone.meets(row.ideal()) }
    prove every row in rival.cone.constraints.lines {
      hull.cone.meets(row.ideal()) and hull.cone.meets(row.ideal().neg())
    }
  }
}

proof fn frame_spans_its_combinations(
  frame: Frame,
  width: Int,
  points: [Point],
  rays: [Direction],
  lines: [Direction],
) {
  require frame.fits(width), frame.lines == lines.map(line => line.vector)
  require every point in points { frame.rays.has(point.vector) }
  require every ray in rays { frame.rays.has(ray.vector) }
  require every vector in frame.rays {
    (any point in points { point.vector == vector }) or any ray in rays { ray.vector == vector }
  }

  claim every x: Ideal {
    spans(frame, width, x) == (x.fits(width) and is_combination(x, ideals_of(points, rays, lines)))
  }

  vectors = ideals_of(points, rays, lines)

  combinations.spanning_is_combining(vectors, frame, width)
}
