// The standard widening keeps the constraints of two cones' hull that run along a whole facet of
// the first, or along all of it. That hull can be huge when they're few, so this does without it.

part of cone

// Returns the constraints of the hull with `next` that run along one of these facets, or along all
// of this cone.
pub fn Cone.stable_rows(self, facets: [Vector], next: Cone) -> Frame {
  proved require next.width == @width and every facet in facets { @constraints.rays.has(facet) }
  claim is_met_by_both(result, self, next)
  claim keeps_unmoved_equalities(result, @constraints.lines, next)
  claim keeps_unmoved_inequalities(result, facets, next)

  // A flat cone's facets can tilt into each dimension that `next` adds. If it adds none, each facet
  // either holds as it is, or goes.
  equalities = Frame { lines: copy @constraints.lines }
  if equalities.is_met_by(next.generators) {
    kept = Frame {
      ..equalities,
      rays: facets.filter(facet => next.generators.broken_row(facet) is none),
    }

    proof duality.generators_stand_for_all(@width, next.constraints, next.generators, kept)
    return kept
  }

  new_dimensions =
    echelon_basis(equalities.lines + next.constraints.lines).size - next.constraints.lines.size
  span = Cone.space(@width).cut(equalities)
  var rows = span.rows_shared_with(next, new_dimensions)
  proof shared_equalities_are_kept(rows, equalities.lines, span, next)
  for at, facet in facets {
    invariant is_met_by_both(rows, self, next)

    // Adding rows never loses an equality that has been kept.
    invariant keeps_unmoved_equalities(rows, @constraints.lines, next)

    // If a facet hasn't moved, the rows that its own pass adds imply it.
    invariant keeps_unmoved_inequalities(rows, facets[..at], next)

    // This has a line for each direction in the facet, so it only meets rows that run along it.
    half = span.cut(Frame { rays: [facet] })
    proof half.meets_what_its_points_do(facet.ideal())
    shared = half.rows_shared_with(next, new_dimensions + 1)
    rows.add_all(shared)
  }

  rows
}

// Returns those of the inequalities that both cones meet. Any other would cut off a point of one.
// Of those that are parallel, it keeps just the tightest. That can't be picked beforehand, since
// the tightest of all may be broken where a looser one holds.
pub fn Cone.stops(self, next: Cone, inequalities: [Vector]) -> Frame {
  proved require @width > 0 and next.width == @width and all_fit(inequalities, @width)
  claim result.lines.is_empty() and is_met_by_both(result, self, next)
  claim every row in result.rays {
    inequalities.has(row) and @meets(row.ideal()) and next.meets(row.ideal())
  }

  claim implies_those_met(result.rays, inequalities, self, next)

  kept = tightest_where(inequalities, @width, row => {
    @generators.broken_row(row) is none and next.generators.broken_row(row) is none
  })

  Frame { rays: kept }
}

// Returns the hull's constraints. `rank` is its dimension, not counting this cone's lines. Adding
// those lines casts a shadow of the other cone, so either may be the quicker to start from.
fn Cone.rows_shared_with(self, other: Cone, rank: Int) -> Frame {
  proved require other.width == @width
  claim is_met_by_both(result, self, other) and implies_shared_rows(result, self, other)

  hull = if other.should_rebuild_for_widening(rank) {
    @extend_by_sample_first(other.generators)
  } else {
    other.extend(@generators)
  }

  proof @lies_within(hull)
  proof other.lies_within(hull)
  hull.constraints
}

// This is quicker than `extend` if most rays fall inside the hull of a few, since testing a ray
// costs far less than sorting it and cutting by it.
fn Cone.extend_by_sample_first(self, generators: Frame) -> Cone {
  proved require generators.fits(@width)
  claim result.width == @width
  claim every row: Ideal {
    result.meets(row) == (@meets(row) and generators.allows(row))
  }

  (rays, spacing) = (generators.rays, 32)
  sample = List.filled_by(rays.size.ceil_div(spacing), at => rays[at * spacing])
  start = @extend(Frame { lines: generators.lines, rays: sample })
  start.extend(Frame { rays: rays.filter(ray => start.constraints.broken_row(ray) is not none) })
}

proof fn Cone.lies_within(self, larger: Cone) {
  require larger.width == @width,
    every row: Ideal {
      if larger.meets(row) { @meets(row) }
    }

  claim every x: Ideal {
    if @has(x) { larger.has(x) }
  }

  larger.has_what_it_spans()
}

proof fn shared_equalities_are_kept(rows: Frame, equalities: [Vector], span: Cone, next: Cone) {
  require next.width == span.width, all_fit(equalities, span.width)
  require implies_shared_rows(rows, span, next)
  require every row in equalities { span.generators.allows_line(row.ideal()) }
  claim keeps_unmoved_equalities(rows, equalities, next)

  prove every row in equalities {
    if next.generators.allows_line(row.ideal()) {
      span.meets(row.ideal())
        and next.meets(row.ideal())
        and span.meets(row.ideal().neg())
        and next.meets(row.ideal().neg())
    }
  }
}

spec fn is_met_by_both(rows: Frame, first: Cone, second: Cone) -> Bool {
  rows.fits(first.width) and every x: Ideal {
    if first.has(x) or second.has(x) { rows.allows(x) }
  }
}

spec fn implies_shared_rows(rows: Frame, first: Cone, second: Cone) -> Bool {
  every x: Ideal {
    every row: Ideal {
      if x.fits(first.width) and rows.allows(x) and first.meets(row) and second.meets(row) {
        row.dot(x) <= 0
      }
    }
  }
}

// Whether the rows imply each of these inequalities that both cones meet, wherever the last
// coordinate isn't negative.
pub spec fn implies_those_met(
  rows: [Vector],
  inequalities: [Vector],
  first: Cone,
  second: Cone,
) -> Bool {
  every row in inequalities {
    every x: Ideal {
      if first.meets(row.ideal())
          and second.meets(row.ideal())
          and x.at(first.width - 1) >= 0
          and (every stop in rows { product(stop, x) <= 0 }) {
        product(row, x) <= 0
      }
    }
  }
}

// Whether the rows imply each of these equalities that `next` meets.
spec fn keeps_unmoved_equalities(rows: Frame, equalities: [Vector], next: Cone) -> Bool {
  every row in equalities {
    every x: Ideal {
      if x.fits(next.width) and rows.allows(x) and next.generators.allows_line(row.ideal()) {
        product(row, x) == 0
      }
    }
  }
}

spec fn keeps_unmoved_inequalities(rows: Frame, inequalities: [Vector], next: Cone) -> Bool {
  every row in inequalities {
    every x: Ideal {
      if x.fits(next.width) and rows.allows(x) and next.meets(row.ideal()) { product(row, x) <= 0 }
    }
  }
}
