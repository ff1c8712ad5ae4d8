// Why each reported constraint is needed.

part of polyhedra

proof fn no_limit_is_redundant(region: Polyhedron, limits: [Constraint]) {
  spec rows = region.cone.constraints

  require has_point(region.cone.generators), limits.all_distinct(limit => limit)
  require every limit in limits {
    if limit.is_equality {
      rows.lines.has(limit.row)
    } else {
      rows.rays.has(limit.row) and limit.row.lead() != region.dimensions()
    }
  }

  claim are_all_needed(limits, region.dimensions())

  prove every i, limit in limits {
    any x: Ideal {
      is_position(x, region.dimensions())
        and not limit.allows(x)
        and every j, other in limits { j == i or other.allows(x) }
    }
  } by {
    point = if limit.is_equality {
      region.point_off(limit.row)
    } else {
      region.point_past(limit.row)
    }

    prove is_position(point, region.dimensions()) and not limit.allows(point)
    prove every j, other in limits { j == i or other.allows(point) }
  }
}

// Returns one of the region's points. Since it has one, no equality is solved for the denominator.
spec fn Polyhedron.some_point(self) -> Ideal {
  opaque

  require has_point(@cone.generators)
  claim @includes(result) and every line in @cone.constraints.lines { line.lead() < @dimensions() }

  last = @dimensions()
  point = @cone.generators.rays[@cone.generators.rays.find_where(is_point) else 0].ideal()
  prove @includes(point)
  prove every line in @cone.constraints.lines { line.lead() != last } by {
    ideal.same_ratios_same_dot(1, line.ideal(), line.ideal().at(last), Ideal.unit(last), last + 1)
    prove product(line, point) == line.ideal().at(last) * point.at(last)
  }

  point
}

// Returns a point that breaks just this equality, by changing the quantity that it's solved for.
spec fn Polyhedron.point_off(self, equality: Vector) -> Ideal {
  opaque

  require has_point(@cone.generators), @cone.constraints.lines.has(equality)
  claim is_position(result, @dimensions()) and is_beneath(result, @cone.constraints.rays)
  claim every line in @cone.constraints.lines { (product(line, result) != 0) == (line == equality) }

  prove is_echelon(@cone.constraints.lines)

  ideal.mix(1, @some_point(), 1, Ideal.unit(equality.lead()))
}

// Returns a point that breaks just this inequality. It takes any step across it that keeps the
// equalities, and then moves toward the middle of the facet until it meets the rest.
spec fn Polyhedron.point_past(self, facet: Vector) -> Ideal {
  opaque

  require has_point(@cone.generators),
    @cone.constraints.rays.has(facet),
    facet.lead() != @dimensions()
  claim is_position(result, @dimensions()) and is_orthogonal(@cone.constraints.lines, result)
  claim every row in @cone.constraints.rays { (product(row, result) > 0) == (row == facet) }

  (rows, rays, last) = (@cone.constraints, @cone.generators.rays, @dimensions())
  start = @some_point()
  prove not is_orthogonal(rays, facet.ideal())
  prove facet.lead() < last by {
    if facet.lead() > last {
      ideal.same_ratios_same_dot(1, facet.ideal(), 0, facet.ideal(), last + 1)
    }
  }

  prove is_echelon(rows.lines)
    and is_cleared(facet.ideal(), rows.lines)
    and is_cleared(Ideal.unit(last), rows.lines)
  way = solved(Ideal.unit(facet.lead()), rows.lines, last + 1)
  prove product(facet, way) != 0 and Ideal.unit(last).dot(way) == 0
  outward = if product(facet, way) > 0 { way } else { way.neg() }
  outside = ideal.mix(1, start, 1 - product(facet, start), outward)
  prove is_position(outside, last)
    and product(facet, outside) > 0
    and is_orthogonal(rows.lines, outside)

  middle = sum_through(facet.ideal(), rays, last + 1)
  last_coordinate_of(@cone)
  prove middle.dot(Ideal.unit(last).neg()) <= 0
  prove every line in rows.lines {
    is_beneath(line.ideal(), rays) and product(line, middle) == 0
  }

  prove every row in rows.rays {
    is_beneath(row.ideal(), rays)
      and tells_apart(rays, facet.ideal(), row.ideal()) == (row != facet)
  }

  point = outweighed(outside, middle, rows.rays)
  prove Ideal.unit(last).dot(point) > 0
  point
}

// Changes x at the equalities' pivots, so that it meets them all.
spec fn solved(x: Ideal, equalities: [Vector], width: Int) -> Ideal {
  opaque

  require x.fits(width), all_fit(equalities, width), is_echelon(equalities)
  claim result.fits(width) and is_orthogonal(equalities, result)
  claim every row: Ideal {
    if is_cleared(row, equalities) { (row.dot(result) == 0) == (row.dot(x) == 0) }
  }

  last = equalities.last() else return x
  start = solved(x, equalities[..equalities.size - 1], width)
  ideal.mix(last.ideal().at(last.lead()), start, -product(last, start), Ideal.unit(last.lead()))
}
