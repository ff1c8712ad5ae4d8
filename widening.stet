// Drops the limits that keep moving, so that a repeated calculation settles. cone/widening.stet
// finds the rows that are left.

part of polyhedra

// Returns a region that contains this one and `next`, without the limits that moved between them.
// It stops at each of `limits` that both regions meet, and passes over the others. An equality
// there counts as its two inequalities.
//
// However `next` is chosen, repeating `region = region.widen(next, limits)` with one list only
// changes the region finitely often. Each change makes it less flat, takes it past one of the
// limits for good, or leaves it fewer inequalities that aren't from the list.
pub fn Polyhedron.widen(self, next: Polyhedron, limits: [Constraint] = []) -> Polyhedron
    fails DimensionMismatch {
  claim fails
    == (next.dimensions() != @dimensions()
      or limits.any(limit => limit.dimensions() != @dimensions()))
  claim if succeeds { result.dimensions() == @dimensions() }
  claim if succeeds { result.includes_all(self) and result.includes_all(next) }

  // A limit that hasn't moved is never lost.
  claim if succeeds {
    every limit: Constraint {
      if @has_limit(limit) and next.stays_within(limit) { result.implies(limit) }
    }
  }

  // Nor is one from the list that both regions meet.
  claim if succeeds {
    every limit in limits {
      if @stays_within(limit) and next.stays_within(limit) { result.implies(limit) }
    }
  }

  // These three say exactly what the answer is.
  claim if succeeds and @covers(next) { result == self }
  claim if succeeds and @is_empty() and not @covers(next) { result == next }
  claim if succeeds and not @is_empty() and not @covers(next) {
    every x: Ideal {
      result.includes(x)
        == (is_position(x, @dimensions())
          and @cone.stable_rows(@facets(), next.cone).allows(x)
          and every limit in limits { not lies_beyond(x, limit, self, next) })
    }
  }

  check_dimensions(@dimensions(), next.dimensions())
  check_limits(limits, @dimensions())

  proof shared_limits_are_stops(self, next, limits)
  proof neither_region_lies_beyond(self, next, limits)

  // If the widening is one of the two regions, no limit that both meet can cut it.
  if @contains(next) is :yes { return self }
  if @is_empty() { return next }

  stable = @cone.stable_rows(@facets(), next.cone)
  if limits.is_empty() { return Polyhedron.constrained_by(@dimensions(), stable) }

  listed = rows_of(limits)
  spec rows = listed
  inequalities = listed.inequalities()
  stops = @cone.stops(next.cone, inequalities)
  proof stops_keep_out_what_lies_beyond(self, next, limits, rows, inequalities, stops)
  stopped_widening(stable, stops, next)
}

// Returns the region that meets both a widening's stable rows and its stops, as `next` does.
fn stopped_widening(stable: Frame, stops: Frame, next: Polyhedron) -> Polyhedron {
  spec dimensions = next.dimensions()

  proved require stable.fits(dimensions + 1) and stops.fits(dimensions + 1)
  proved require stops.lines.is_empty() and every x: Ideal {
    if next.cone.has(x) { stable.allows(x) and stops.allows(x) }
  }

  claim result.dimensions() == dimensions
  claim every x: Ideal {
    result.includes(x) == (is_position(x, dimensions) and stable.allows(x) and stops.allows(x))
  }

  // The answer contains `next`, so if these rows include all of `next`'s own, it's just `next`.
  // That happens when the list is `next`'s sides, and finding its corners again could take minutes.
  space = Polyhedron.universe(next.dimensions()).cone
  if space.constraints.joined(stable).joined(stops).lists_all(next.cone.constraints) { return next }

  // `stops` has left no two that are parallel in the whole space. This second pass is for those
  // that are only parallel within a flat answer.
  needed = tightest(Frame { lines: stable.lines, rays: stops.rays }, space.width)
  Polyhedron.of_cone(space.cut_by_both(stable, needed))
}

// A list takes away just the points that lie beyond one of its limits, and adds none.
pub proof fn a_list_only_cuts_back(region: Polyhedron, next: Polyhedron, limits: [Constraint]) {
  claim if region.widen(next) returns widened and region.widen(next, limits) returns stopped {
    widened.includes_all(stopped) and every x: Ideal {
      stopped.includes(x)
        == (widened.includes(x)
          and every limit in limits { not lies_beyond(x, limit, region, next) })
    }
  }

  if next.dimensions() == region.dimensions() { neither_region_lies_beyond(region, next, limits) }
}

// The claims above are written in these terms.

pub spec fn Polyhedron.implies(self, limit: Constraint) -> Bool {
  every x: Ideal {
    if @includes(x) { limit.allows(x) }
  }
}

// Whether x breaks an inequality that both regions meet, which is the limit or one half of it.
pub spec fn lies_beyond(x: Ideal, limit: Constraint, a: Polyhedron, b: Polyhedron) -> Bool {
  row = if product(limit.row, x) > 0 { limit.row.ideal() } else { limit.row.ideal().neg() }
  not limit.allows(x) and a.cone.meets(row) and b.cone.meets(row)
}
