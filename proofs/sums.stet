// Why the Cayley trick gives exactly the sum.

part of polyhedra

proof fn diagonal_is_the_sum(a: Polyhedron, b: Polyhedron, cone: Cone) {
  require cone.is_diagonal_of(a.cone, b.cone)
  claim stays_upright(cone)
  claim every x: Ideal {
    a.adds_up_to(x, b) == (is_position(x, a.dimensions()) and cone.has(x))
  }

  prove every pairs: Cone {
    every ours: Frame {
      every theirs: Frame {
        if pairs.is_generated_by_both(a.cone, b.cone, ours, theirs) { has_the_sum(pairs, a, b) }
      }
    }
  } by {
    pairing_has_the_sum(a, b, ours, theirs, pairs)
  }
}

// Whether the cone's diagonal is upright, and its slice is the sum.
spec fn has_the_sum(pairs: Cone, a: Polyhedron, b: Polyhedron) -> Bool {
  (every x: Ideal {
    if pairs.has(x) { x.at(a.dimensions()) >= 0 }
  })
    and every x: Ideal {
      a.adds_up_to(x, b)
        == (is_position(x, a.dimensions()) and pairs.has(x.with_last_repeated(a.cone.width)))
    }
}

proof fn pairing_has_the_sum(
  a: Polyhedron,
  b: Polyhedron,
  ours: Frame,
  theirs: Frame,
  pairs: Cone,
) {
  require pairs.is_generated_by_both(a.cone, b.cone, ours, theirs)
  claim has_the_sum(pairs, a, b)

  width = a.cone.width
  pairs.has_what_it_spans()
  prove is_upright(ours, width - 1) and is_upright(theirs, width - 1)
  pairs.meets_what_its_points_do(Ideal.unit(width - 1).neg())

  prove every x: Ideal {
    if is_position(x, width - 1) and pairs.has(x.with_last_repeated(width)) { a.adds_up_to(x, b) }
  } by {
    diagonal_adds_no_point(a, b, ours, theirs, x)
  }

  prove every x: Ideal {
    every p: Ideal {
      every q: Ideal {
        if a.includes(p) and b.includes(q) and is_sum(x, p, q, width - 1) {
          is_position(x, width - 1)
            and spans(pairs.generators, width + 1, x.with_last_repeated(width))
        }
      }
    }
  } by {
    prove every row: Ideal {
      if pairs.meets(row) { x.with_last_repeated(width).dot(row) <= 0 }
    } by {
      diagonal_loses_no_point(a, b, ours, theirs, x, p, q, row)
    }
  }
}

proof fn diagonal_adds_no_point(
  a: Polyhedron,
  b: Polyhedron,
  ours: Frame,
  theirs: Frame,
  x: Ideal,
) {
  require are_lifted(a.cone, b.cone, ours, theirs), is_position(x, a.dimensions())
  require every row: Ideal {
    if row.fits(a.cone.width + 1) and ours.allows(row) and theirs.allows(row) {
      x.with_last_repeated(a.cone.width).dot(row) <= 0
    }
  }

  claim a.adds_up_to(x, b)

  (last, width) = (a.dimensions(), a.cone.width)
  a.cone.has_what_it_spans()
  b.cone.has_what_it_spans()
  parts = parts_of(x.with_last_repeated(width), ours, theirs, width + 1)
  (p_scale, p) = a.cone.selection(with_gap_at(width, width), ours).source_of(parts.first)
  (q_scale, q) = b.cone.selection(with_gap_at(last, width), theirs).source_of(parts.second)
  prove parts.first.at(width) == 0 and parts.second.at(last) == 0
  denominator = parts.scale * x.at(last)
  prove parts.first.at(last) == denominator and parts.second.at(width) == denominator
  prove p.at(last) == p_scale * denominator and q.at(last) == q_scale * denominator
  prove every i in 0..last {
    x.at(i) * p.at(last) * q.at(last) == (p.at(i) * q.at(last) + q.at(i) * p.at(last)) * x.at(last)
  } by {
    prove p.at(i) == p_scale * parts.first.at(i) and q.at(i) == q_scale * parts.second.at(i)
  }

  prove is_sum(x, p, q, last)
}

proof fn diagonal_loses_no_point(
  a: Polyhedron,
  b: Polyhedron,
  ours: Frame,
  theirs: Frame,
  x: Ideal,
  p: Ideal,
  q: Ideal,
  row: Ideal,
) {
  require are_lifted(a.cone, b.cone, ours, theirs), ours.allows(row), theirs.allows(row)
  require row.fits(a.cone.width + 1)
  require a.includes(p), b.includes(q), is_sum(x, p, q, a.dimensions())
  claim is_position(x, a.dimensions()) and x.with_last_repeated(a.cone.width).dot(row) <= 0

  (last, width) = (a.dimensions(), a.cone.width)
  first = a.cone.selection(with_gap_at(width, width), ours).image_of(p)
  second = b.cone.selection(with_gap_at(last, width), theirs).image_of(q)
  sum = ideal.mix(q.at(last), first, p.at(last), second)
  prove sum.dot(row) <= 0
  prove every i in 0..last { sum.at(i) == p.at(i) * q.at(last) + q.at(i) * p.at(last) }
  prove sum.at(last) == p.at(last) * q.at(last) and sum.at(width) == p.at(last) * q.at(last)
  ideal.same_ratios_same_dot(
    p.at(last) * q.at(last),
    x.with_last_repeated(width),
    x.at(last),
    sum,
    width + 1,
  )
}
