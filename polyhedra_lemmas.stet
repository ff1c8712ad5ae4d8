// How what's proved of a cone carries over to the region that's a slice of it.

part of polyhedra

// Whether nothing that the frame generates has a negative last coordinate.
spec fn is_upright(generators: Frame, dimensions: Int) -> Bool {
  (every line in generators.lines { line.ideal().at(dimensions) == 0 })
    and every ray in generators.rays { ray.ideal().at(dimensions) >= 0 }
}

proof fn last_coordinate_is_a_row(generators: Frame, dimensions: Int) {
  require dimensions >= 0, generators.fits(dimensions + 1)
  claim is_upright(generators, dimensions) == generators.allows(Ideal.unit(dimensions).neg())
  claim if is_upright(generators, dimensions) {
    has_point(generators) != generators.allows(Ideal.unit(dimensions))
  }
}

spec fn stays_upright(cone: Cone) -> Bool {
  every x: Ideal {
    if cone.has(x) { x.at(cone.width - 1) >= 0 }
  }
}

proof fn last_coordinate_of(cone: Cone) {
  spec last = cone.width - 1

  require cone.width > 0

  claim stays_upright(cone) == is_upright(cone.generators, last)
  claim stays_upright(cone) == cone.meets(Ideal.unit(last).neg())
  claim if stays_upright(cone) {
    has_point(cone.generators) != cone.meets(Ideal.unit(last))
      and has_point(cone.generators) == any x: Ideal { cone.has(x) and x.at(last) > 0 }
  }

  last_coordinate_is_a_row(cone.generators, cone.width - 1)
  cone.meets_what_its_points_do(Ideal.unit(cone.width - 1).neg())
  cone.meets_what_its_points_do(Ideal.unit(cone.width - 1))
}

proof fn covering_includes_all(outer: Polyhedron, inner: Polyhedron) {
  require outer.dimensions() == inner.dimensions(), outer.covers(inner)
  claim outer.includes_all(inner)

  duality.generators_stand_for_all(
    inner.cone.width, inner.cone.constraints, inner.cone.generators, outer.cone.constraints,
  )
}

proof fn axes_span_every_point(axes: Frame, dimensions: Int) {
  require axes.lines.size == dimensions, axes.rays.size == 1
  require every axis, line in axes.lines {
    every y: Ideal { product(line, y) == y.at(axis) }
  }

  require every y: Ideal { product(axes.rays[0], y) == y.at(dimensions) }
  claim every x: Ideal {
    if is_position(x, dimensions) { spans(axes, dimensions + 1, x) }
  }

  prove every y: Ideal {
    if y.fits(dimensions + 1) and axes.allows(y) {
      every x: Ideal {
        if is_position(x, dimensions) { x.dot(y) <= 0 }
      }
    }
  } by {
    prove every axis in 0..dimensions { y.at(axis) == product(axes.lines[axis], y) }
    ideal.same_ratios_same_dot(1, y, y.at(dimensions), Ideal.unit(dimensions), dimensions + 1)
  }
}

proof fn every_point_is_short_of_infinity(region: Polyhedron) {
  require has_point(region.cone.generators)
  claim every row in region.cone.constraints.rays {
    if row.pivot() == region.dimensions() {
      every x: Ideal {
        if is_position(x, region.dimensions()) { product(row, x) <= 0 }
      }
    }
  } by {
    last = region.dimensions()
    ideal.same_ratios_same_dot(1, row.ideal(), row.ideal().at(last), Ideal.unit(last), last + 1)
    prove any ray in region.cone.generators.rays {
      ray.ideal().at(last) > 0 and product(row, ray.ideal()) <= 0
    }
  }
}

spec fn is_hull(cone: Cone, a: Cone, b: Cone) -> Bool {
  cone.width == a.width
    and cone.width == b.width
    and every row: Ideal { cone.meets(row) == (a.meets(row) and b.meets(row)) }
}

proof fn hull_is_upright(a: Polyhedron, b: Polyhedron, hull: Cone) {
  require is_hull(hull, a.cone, b.cone)
  claim is_upright(hull.generators, a.dimensions()) and stays_upright(hull)

  last_coordinate_of(a.cone)
  last_coordinate_of(b.cone)
  last_coordinate_of(hull)
}

proof fn hull_is_smallest(a: Polyhedron, b: Polyhedron, hull: Polyhedron) {
  require is_hull(hull.cone, a.cone, b.cone), hull.covers(a), hull.covers(b)
  claim hull.is_smallest_around(a, b)

  covering_includes_all(hull, a)
  covering_includes_all(hull, b)
  prove every rival: Polyhedron {
    if rival.dimensions() == hull.dimensions() and rival.covers(a) and rival.covers(b) {
      rival.includes_all(hull)
    }
  } by {
    prove every row in rival.cone.constraints.rays { hull.cone.meets(row.ideal()) }
    prove every row in rival.cone.constraints.lines {
      hull.cone.meets(row.ideal()) and hull.cone.meets(row.ideal().neg())
    }

    covering_includes_all(rival, hull)
  }
}

proof fn frame_spans_its_combinations(
  frame: Frame,
  width: Int,
  points: [Point],
  rays: [Direction],
  lines: [Direction],
) {
  require frame.fits(width), frame.lines == lines.map(line => line.vector)
  require every point in points { frame.rays.has(point.vector) }
  require every ray in rays { frame.rays.has(ray.vector) }
  require every vector in frame.rays {
    (any point in points { point.vector == vector }) or any ray in rays { ray.vector == vector }
  }

  claim every x: Ideal {
    spans(frame, width, x) == (x.fits(width) and is_combination(x, ideals_of(points, rays, lines)))
  }

  vectors = ideals_of(points, rays, lines)
  prove every at, point in points { vectors[at] == point.vector.ideal() }
  prove every at, ray in rays { vectors[points.size + at] == ray.vector.ideal() }
  prove every at, line in frame.lines {
    vectors[points.size + rays.size + at] == line.ideal()
      and vectors[points.size + rays.size + lines.size + at] == line.ideal().neg()
  }

  prove stand_for(vectors, frame, width)
  combinations.spanning_is_combining(vectors, frame, width)
}

proof fn selecting_gives_the_shadow(region: Polyhedron, axes: [Int], images: Frame) {
  require region.selection(axes + [region.dimensions()], images).is_valid()
  claim is_upright(images, axes.size)
  claim every x: Ideal {
    region.casts_shadow_at(x, axes)
      == (is_position(x, axes.size) and spans(images, axes.size + 1, x))
  } by {
    last = region.dimensions()
    selection = region.selection(axes + [last], images)
    region.cone.has_what_it_spans()
    if is_position(x, axes.size) and spans(images, axes.size + 1, x) {
      (scale, source) = selection.source_of(x)
      prove source.at(last) == scale * x.at(axes.size) and region.includes(source)
      prove every i, axis in axes {
        x.at(i) * source.at(last) == source.at(axis) * x.at(axes.size)
      } by {
        prove source.at(axis) == scale * x.at(i)
      }
    } else {
      prove every point: Ideal {
        if region.includes(point) and is_position(x, axes.size) {
          any i, axis in axes { x.at(i) * point.at(last) != point.at(axis) * x.at(axes.size) }
        }
      } by {
        selection.spans_image(point.at(last), x, x.at(axes.size), point)
      }
    }
  }
}

spec fn Polyhedron.selection(self, positions: [Int], images: Frame) -> Selection {
  Selection { sources: @cone.generators, width: @cone.width, positions, images }
}

proof fn adding_lines_frees_the_axes(region: Polyhedron, axes: [Int], free: Frame, cone: Cone) {
  require cone.width == region.cone.width,
    free.fits(cone.width),
    free.rays.is_empty(),
    free.lines.size == axes.size
  require every at, axis in axes {
    0 <= axis < region.dimensions() and every y: Ideal { product(free.lines[at], y) == y.at(axis) }
  }

  require every row: Ideal {
    cone.meets(row) == (region.cone.meets(row) and free.allows(row))
  }

  claim stays_upright(cone)
  claim every x: Ideal {
    region.includes_apart_from(x, axes) == (is_position(x, region.dimensions()) and cone.has(x))
  }

  last = region.dimensions()
  prove every row: Ideal {
    free.allows(row) == every axis in axes { row.at(axis) == 0 }
  }

  last_coordinate_of(region.cone)
  last_coordinate_of(cone)
  region.cone.has_what_it_spans()
  cone.has_what_it_spans()
  prove every x: Ideal {
    if is_position(x, last) and cone.has(x) { region.includes_apart_from(x, axes) }
  } by {
    parts = parts_of(x, region.cone.generators, free, cone.width)
    prove every i in 0..=last { axes.has(i) or parts.first.at(i) == parts.scale * x.at(i) } by {
      prove free.allows(Ideal.unit(i)) and free.allows(Ideal.unit(i).neg())
      prove parts.second.dot(Ideal.unit(i)) <= 0 and parts.second.dot(Ideal.unit(i).neg()) <= 0
    }

    prove parts.first.at(last) == parts.scale * x.at(last) and region.includes(parts.first)
    prove every i in 0..last {
      axes.has(i) or x.at(i) * parts.first.at(last) == parts.first.at(i) * x.at(last)
    }
  }

  prove every x: Ideal {
    every point: Ideal {
      if is_position(x, last)
          and region.includes(point)
          and (every i in 0..last {
            axes.has(i) or x.at(i) * point.at(last) == point.at(i) * x.at(last)
          }) {
        spans(cone.generators, cone.width, x)
      }
    }
  } by {
    prove every row: Ideal {
      if cone.meets(row) { x.dot(row) <= 0 }
    } by {
      gap = ideal.mix(point.at(last), x, -x.at(last), point)
      prove every i in 0..=last { axes.has(i) or gap.at(i) == 0 }
      prove every axis in axes { row.at(axis) == 0 }
      ideal.dot_is_zero_without_overlap(row, gap, cone.width)
      prove point.dot(row) <= 0
    }
  }
}

// The positions that insert a 0 into a vector of this width.
spec fn with_gap_at(gap: Int, width: Int) -> [Int] {
  opaque

  require 0 <= gap <= width
  claim result.size == width + 1
  claim every i in 0..=width {
    result[i] == if i < gap { i } else if i == gap { -1 } else { i - 1 }
  }

  range_list(0, width + 1).map(i => if i < gap { i } else if i == gap { -1 } else { i - 1 })
}

// Whether the frames are the two regions' generators, each with a denominator of its own.
spec fn are_lifted(a: Polyhedron, b: Polyhedron, ours: Frame, theirs: Frame) -> Bool {
  width = a.cone.width
  b.cone.width == width
    and a.selection(with_gap_at(width, width), ours).is_valid()
    and b.selection(with_gap_at(width - 1, width), theirs).is_valid()
}

proof fn diagonal_is_the_sum(
  a: Polyhedron,
  b: Polyhedron,
  ours: Frame,
  theirs: Frame,
  both: Frame,
) {
  require are_lifted(a, b, ours, theirs)
  require both.lines == ours.lines + theirs.lines, both.rays == ours.rays + theirs.rays
  claim every x: Ideal {
    a.adds_up_to(x, b)
      == (is_position(x, a.dimensions())
        and spans(both, a.cone.width + 1, x.with_last_repeated(a.cone.width)))
  }

  width = a.cone.width
  prove every row: Ideal {
    both.allows(row) == (ours.allows(row) and theirs.allows(row))
  }

  prove every x: Ideal {
    if is_position(x, width - 1) and spans(both, width + 1, x.with_last_repeated(width)) {
      a.adds_up_to(x, b)
    }
  } by {
    diagonal_adds_no_point(a, b, ours, theirs, x)
  }

  prove every x: Ideal {
    every p: Ideal {
      every q: Ideal {
        if a.includes(p) and b.includes(q) and is_sum(x, p, q, width - 1) {
          is_position(x, width - 1) and spans(both, width + 1, x.with_last_repeated(width))
        }
      }
    }
  } by {
    prove every row: Ideal {
      if row.fits(width + 1) and both.allows(row) { x.with_last_repeated(width).dot(row) <= 0 }
    } by {
      diagonal_loses_no_point(a, b, ours, theirs, x, p, q, row)
    }
  }
}

proof fn diagonal_adds_no_point(
  a: Polyhedron,
  b: Polyhedron,
  ours: Frame,
  theirs: Frame,
  x: Ideal,
) {
  require are_lifted(a, b, ours, theirs), is_position(x, a.dimensions())
  require every row: Ideal {
    if row.fits(a.cone.width + 1) and ours.allows(row) and theirs.allows(row) {
      x.with_last_repeated(a.cone.width).dot(row) <= 0
    }
  }

  claim a.adds_up_to(x, b)

  (last, width) = (a.dimensions(), a.cone.width)
  a.cone.has_what_it_spans()
  b.cone.has_what_it_spans()
  parts = parts_of(x.with_last_repeated(width), ours, theirs, width + 1)
  (p_scale, p) = a.selection(with_gap_at(width, width), ours).source_of(parts.first)
  (q_scale, q) = b.selection(with_gap_at(last, width), theirs).source_of(parts.second)
  prove parts.first.at(width) == 0 and parts.second.at(last) == 0
  denominator = parts.scale * x.at(last)
  prove parts.first.at(last) == denominator and parts.second.at(width) == denominator
  prove p.at(last) == p_scale * denominator and q.at(last) == q_scale * denominator
  prove a.includes(p) and b.includes(q)
  prove every i in 0..last {
    x.at(i) * p.at(last) * q.at(last) == (p.at(i) * q.at(last) + q.at(i) * p.at(last)) * x.at(last)
  } by {
    prove p.at(i) == p_scale * parts.first.at(i) and q.at(i) == q_scale * parts.second.at(i)
    prove parts.scale * x.at(i) == parts.first.at(i) + parts.second.at(i)
  }

  prove is_sum(x, p, q, last)
}

proof fn diagonal_loses_no_point(
  a: Polyhedron,
  b: Polyhedron,
  ours: Frame,
  theirs: Frame,
  x: Ideal,
  p: Ideal,
  q: Ideal,
  row: Ideal,
) {
  require are_lifted(a, b, ours, theirs), ours.allows(row), theirs.allows(row)
  require row.fits(a.cone.width + 1)
  require a.includes(p), b.includes(q), is_sum(x, p, q, a.dimensions())
  claim is_position(x, a.dimensions()) and x.with_last_repeated(a.cone.width).dot(row) <= 0

  (last, width) = (a.dimensions(), a.cone.width)
  a.cone.has_what_it_spans()
  b.cone.has_what_it_spans()
  first = a.selection(with_gap_at(width, width), ours).image_of(p)
  second = b.selection(with_gap_at(last, width), theirs).image_of(q)
  sum = ideal.mix(q.at(last), first, p.at(last), second)
  prove first.dot(row) <= 0 and second.dot(row) <= 0
  prove sum.dot(row) <= 0
  prove every i in 0..last { sum.at(i) == p.at(i) * q.at(last) + q.at(i) * p.at(last) }
  prove sum.at(last) == p.at(last) * q.at(last) and sum.at(width) == p.at(last) * q.at(last)
  ideal.same_ratios_same_dot(
    p.at(last) * q.at(last),
    x.with_last_repeated(width),
    x.at(last),
    sum,
    width + 1,
  )
}

proof fn no_limit_is_redundant(region: Polyhedron, limits: [Constraint]) {
  spec rows = region.cone.constraints

  require has_point(region.cone.generators), limits.all_distinct(limit => limit)
  require every limit in limits {
    if limit.is_equality {
      rows.lines.has(limit.row)
    } else {
      rows.rays.has(limit.row) and limit.row.lead() != region.dimensions()
    }
  }

  claim are_all_needed(limits, region.dimensions())

  prove every i, limit in limits {
    any x: Ideal {
      is_position(x, region.dimensions())
        and not limit.allows(x)
        and every j, other in limits { j == i or other.allows(x) }
    }
  } by {
    point = if limit.is_equality {
      region.point_off(limit.row)
    } else {
      region.point_past(limit.row)
    }

    prove is_position(point, region.dimensions()) and not limit.allows(point)
    prove every j, other in limits { j == i or other.allows(point) }
  }
}

// Returns one of the region's points. Since it has one, no equality is solved for the denominator.
spec fn Polyhedron.some_point(self) -> Ideal {
  opaque

  require has_point(@cone.generators)
  claim @includes(result) and every line in @cone.constraints.lines { line.lead() < @dimensions() }

  last = @dimensions()
  point = @cone.generators.rays[@cone.generators.rays.find_where(is_point) else 0].ideal()
  prove @includes(point)
  prove every line in @cone.constraints.lines { line.lead() != last } by {
    ideal.same_ratios_same_dot(1, line.ideal(), line.ideal().at(last), Ideal.unit(last), last + 1)
    prove product(line, point) == line.ideal().at(last) * point.at(last)
  }

  point
}

// Returns a point that breaks just this equality, by changing the quantity that it's solved for.
spec fn Polyhedron.point_off(self, equality: Vector) -> Ideal {
  opaque

  require has_point(@cone.generators), @cone.constraints.lines.has(equality)
  claim is_position(result, @dimensions()) and is_beneath(result, @cone.constraints.rays)
  claim every line in @cone.constraints.lines { (product(line, result) != 0) == (line == equality) }

  prove is_echelon(@cone.constraints.lines)

  ideal.mix(1, @some_point(), 1, Ideal.unit(equality.lead()))
}

// Returns a point that breaks just this inequality. It takes any step across it that keeps the
// equalities, and then moves toward the middle of the facet until it meets the rest.
spec fn Polyhedron.point_past(self, facet: Vector) -> Ideal {
  opaque

  require has_point(@cone.generators),
    @cone.constraints.rays.has(facet),
    facet.lead() != @dimensions()
  claim is_position(result, @dimensions()) and is_orthogonal(@cone.constraints.lines, result)
  claim every row in @cone.constraints.rays { (product(row, result) > 0) == (row == facet) }

  (rows, rays, last) = (@cone.constraints, @cone.generators.rays, @dimensions())
  start = @some_point()
  prove not is_orthogonal(rays, facet.ideal())
  prove facet.lead() < last by {
    if facet.lead() > last {
      ideal.same_ratios_same_dot(1, facet.ideal(), 0, facet.ideal(), last + 1)
    }
  }

  prove is_echelon(rows.lines)
    and is_cleared(facet.ideal(), rows.lines)
    and is_cleared(Ideal.unit(last), rows.lines)
  way = solved(Ideal.unit(facet.lead()), rows.lines, last + 1)
  prove product(facet, way) != 0 and Ideal.unit(last).dot(way) == 0
  outward = if product(facet, way) > 0 { way } else { way.neg() }
  outside = ideal.mix(1, start, 1 - product(facet, start), outward)
  prove is_position(outside, last)
    and product(facet, outside) > 0
    and is_orthogonal(rows.lines, outside)

  middle = sum_through(facet.ideal(), rays, last + 1)
  last_coordinate_of(@cone)
  prove middle.dot(Ideal.unit(last).neg()) <= 0
  prove every line in rows.lines {
    is_beneath(line.ideal(), rays) and product(line, middle) == 0
  }

  prove every row in rows.rays {
    is_beneath(row.ideal(), rays)
      and tells_apart(rays, facet.ideal(), row.ideal()) == (row != facet)
  }

  point = outweighed(outside, middle, rows.rays)
  prove Ideal.unit(last).dot(point) > 0
  point
}

// Changes x at the equalities' pivots, so that it meets them all.
spec fn solved(x: Ideal, equalities: [Vector], width: Int) -> Ideal {
  opaque

  require x.fits(width), all_fit(equalities, width), is_echelon(equalities)
  claim result.fits(width) and is_orthogonal(equalities, result)
  claim every row: Ideal {
    if is_cleared(row, equalities) { (row.dot(result) == 0) == (row.dot(x) == 0) }
  }

  last = equalities.last() else return x
  start = solved(x, equalities[..equalities.size - 1], width)
  ideal.mix(last.ideal().at(last.lead()), start, -product(last, start), Ideal.unit(last.lead()))
}
