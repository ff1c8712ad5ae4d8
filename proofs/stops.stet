// Why a widening stops at just the limits that both regions meet.

part of polyhedra

proof fn stops_keep_out_what_lies_beyond(
  a: Polyhedron,
  b: Polyhedron,
  limits: [Constraint],
  rows: Frame,
  inequalities: [Vector],
  stops: Frame,
) {
  require b.dimensions() == a.dimensions(), all_fit(inequalities, a.cone.width)
  require are_rows_of(rows, limits), are_inequalities_of(inequalities, rows), stops.lines.is_empty()
  require every row in stops.rays {
    inequalities.has(row) and a.cone.meets(row.ideal()) and b.cone.meets(row.ideal())
  }

  require implies_those_met(stops.rays, inequalities, a.cone, b.cone)
  claim every x: Ideal {
    if is_position(x, a.dimensions()) {
      stops.allows(x) == every limit in limits { not lies_beyond(x, limit, a, b) }
    }
  }

  prove every limit in limits {
    every row in inequalities {
      if is_opposite(row, limit.row) {
        a.cone.meets(row.ideal()) == a.cone.meets(limit.row.ideal().neg())
          and b.cone.meets(row.ideal()) == b.cone.meets(limit.row.ideal().neg())
      }
    }
  }
}

proof fn shared_limits_are_stops(a: Polyhedron, b: Polyhedron, limits: [Constraint]) {
  require b.dimensions() == a.dimensions()
  require every limit in limits { limit.dimensions() == a.dimensions() }
  claim every limit in limits {
    every x: Ideal {
      if a.stays_within(limit) and b.stays_within(limit) and not limit.allows(x) {
        lies_beyond(x, limit, a, b)
      }
    }
  }
}

proof fn neither_region_lies_beyond(a: Polyhedron, b: Polyhedron, limits: [Constraint]) {
  require b.dimensions() == a.dimensions()
  claim every limit in limits {
    every x: Ideal {
      if a.includes(x) or b.includes(x) { not lies_beyond(x, limit, a, b) }
    }
  }
}
