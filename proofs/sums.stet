// Why the Cayley trick gives exactly the sum.

part of polyhedra

// The positions that insert a 0 into a vector of this width.
spec fn with_gap_at(gap: Int, width: Int) -> [Int] {
  opaque

  require 0 <= gap <= width
  claim result.size == width + 1
  claim every i in 0..=width {
    result[i] == if i < gap { i } else if i == gap { -1 } else { i - 1 }
  }

  range_list(0, width + 1).map(i => if i < gap { i } else if i == gap { -1 } else { i - 1 })
}

// Whether the frames are the two regions' generators, each with a denominator of its own.
spec fn are_lifted(a: Polyhedron, b: Polyhedron, ours: Frame, theirs: Frame) -> Bool {
  width = a.cone.width
  b.cone.width == width
    and a.cone.selection(with_gap_at(width, width), ours).is_valid()
    and b.cone.selection(with_gap_at(width - 1, width), theirs).is_valid()
}

proof fn diagonal_is_the_sum(
  a: Polyhedron,
  b: Polyhedron,
  ours: Frame,
  theirs: Frame,
  both: Frame,
) {
  require are_lifted(a, b, ours, theirs)
  require both.lines == ours.lines + theirs.lines, both.rays == ours.rays + theirs.rays
  claim every x: Ideal {
    a.adds_up_to(x, b)
      == (is_position(x, a.dimensions())
        and spans(both, a.cone.width + 1, x.with_last_repeated(a.cone.width)))
  }

  width = a.cone.width

  prove every x: Ideal {
    if is_position(x, width - 1) and spans(both, width + 1, x.with_last_repeated(width)) {
      a.adds_up_to(x, b)
    }
  } by {
    diagonal_adds_no_point(a, b, ours, theirs, x)
  }

  prove every x: Ideal {
    every p: Ideal {
      every q: Ideal {
        if a.includes(p) and b.includes(q) and is_sum(x, p, q, width - 1) {
          is_position(x, width - 1) and spans(both, width + 1, x.with_last_repeated(width))
        }
      }
    }
  } by {
    prove every row: Ideal {
      if row.fits(width + 1) and both.allows(row) { x.with_last_repeated(width).dot(row) <= 0 }
    } by {
      diagonal_loses_no_point(a, b, ours, theirs, x, p, q, row)
    }
  }
}

proof fn diagonal_adds_no_point(
  a: Polyhedron,
  b: Polyhedron,
  ours: Frame,
  theirs: Frame,
  x: Ideal,
) {
  require are_lifted(a, b, ours, theirs), is_position(x, a.dimensions())
  require every row: Ideal {
    if row.fits(a.cone.width + 1) and ours.allows(row) and theirs.allows(row) {
      x.with_last_repeated(a.cone.width).dot(row) <= 0
    }
  }

  claim a.adds_up_to(x, b)

  (last, width) = (a.dimensions(), a.cone.width)
  a.cone.has_what_it_spans()
  b.cone.has_what_it_spans()
  parts = parts_of(x.with_last_repeated(width), ours, theirs, width + 1)
  (p_scale, p) = a.cone.selection(with_gap_at(width, width), ours).source_of(parts.first)
  (q_scale, q) = b.cone.selection(with_gap_at(last, width), theirs).source_of(parts.second)
  prove parts.first.at(width) == 0 and parts.second.at(last) == 0
  denominator = parts.scale * x.at(last)
  prove parts.first.at(last) == denominator and parts.second.at(width) == denominator
  prove p.at(last) == p_scale * denominator and q.at(last) == q_scale * denominator
  prove every i in 0..last {
    x.at(i) * p.at(last) * q.at(last) == (p.at(i) * q.at(last) + q.at(i) * p.at(last)) * x.at(last)
  } by {
    prove p.at(i) == p_scale * parts.first.at(i) and q.at(i) == q_scale * parts.second.at(i)
  }

  prove is_sum(x, p, q, last)
}

proof fn diagonal_loses_no_point(
  a: Polyhedron,
  b: Polyhedron,
  ours: Frame,
  theirs: Frame,
  x: Ideal,
  p: Ideal,
  q: Ideal,
  row: Ideal,
) {
  require are_lifted(a, b, ours, theirs), ours.allows(row), theirs.allows(row)
  require row.fits(a.cone.width + 1)
  require a.includes(p), b.includes(q), is_sum(x, p, q, a.dimensions())
  claim is_position(x, a.dimensions()) and x.with_last_repeated(a.cone.width).dot(row) <= 0

  (last, width) = (a.dimensions(), a.cone.width)
  first = a.cone.selection(with_gap_at(width, width), ours).image_of(p)
  second = b.cone.selection(with_gap_at(last, width), theirs).image_of(q)
  sum = ideal.mix(q.at(last), first, p.at(last), second)
  prove sum.dot(row) <= 0
  prove every i in 0..last { sum.at(i) == p.at(i) * q.at(last) + q.at(i) * p.at(last) }
  prove sum.at(last) == p.at(last) * q.at(last) and sum.at(width) == p.at(last) * q.at(last)
  ideal.same_ratios_same_dot(
    p.at(last) * q.at(last),
    x.with_last_repeated(width),
    x.at(last),
    sum,
    width + 1,
  )
}
