// What each half of the Cayley trick does to a cone.

part of cone

// The positions that insert a 0 into a vector of this width.
pub spec fn with_gap_at(gap: Int, width: Int) -> [Int] {
  opaque

  require 0 <= gap <= width
  claim result.size == width + 1
  claim every i in 0..=width {
    result[i] == if i < gap { i } else if i == gap { -1 } else { i - 1 }
  }

  range_list(0, width + 1).map(i => if i < gap { i } else if i == gap { -1 } else { i - 1 })
}

// Whether the frames are the two cones' generators, each with a last coordinate of its own.
pub spec fn are_lifted(a: Cone, b: Cone, ours: Frame, theirs: Frame) -> Bool {
  a.width > 0
    and b.width == a.width
    and a.selection(with_gap_at(a.width, a.width), ours).is_valid()
    and b.selection(with_gap_at(a.width - 1, a.width), theirs).is_valid()
}

pub spec fn Cone.is_generated_by_both(self, a: Cone, b: Cone, ours: Frame, theirs: Frame) -> Bool {
  are_lifted(a, b, ours, theirs) and @width == a.width + 1 and every row: Ideal {
    @meets(row) == (row.fits(@width) and ours.allows(row) and theirs.allows(row))
  }
}

// Whether this is the hull of the two cones, once they're lifted.
pub spec fn Cone.is_pairing_of(self, a: Cone, b: Cone) -> Bool {
  any ours: Frame {
    any theirs: Frame { @is_generated_by_both(a, b, ours, theirs) }
  }
}

// Whether this is the part of that hull where the last two coordinates are equal.
pub spec fn Cone.is_diagonal_of(self, a: Cone, b: Cone) -> Bool {
  @width == a.width and any pairs: Cone {
    pairs.is_pairing_of(a, b) and every x: Ideal {
      if x.fits(@width) { @has(x) == pairs.has(x.with_last_repeated(@width)) }
    }
  }
}

proof fn hull_of_selections_is_a_pairing(
  a: Cone,
  b: Cone,
  ours: Frame,
  theirs: Frame,
  first: Cone,
  second: Cone,
  pairs: Cone,
) {
  spec our_places = with_gap_at(a.width, a.width)
  spec their_places = with_gap_at(a.width - 1, a.width)

  require are_lifted(a, b, ours, theirs)
  require first.width == a.width + 1, second.width == a.width + 1, pairs.width == a.width + 1
  require every x: Ideal { first.has(x) == a.has_selection(x, our_places) }
  require every x: Ideal { second.has(x) == b.has_selection(x, their_places) }
  require every row: Ideal { pairs.meets(row) == (first.meets(row) and second.meets(row)) }

  claim pairs.is_generated_by_both(a, b, ours, theirs)

  a.selections_are_spanned(our_places, ours)
  b.selections_are_spanned(their_places, theirs)
  first.meets_what_spans_it(ours)
  second.meets_what_spans_it(theirs)
}

proof fn merging_keeps_agreement(section: Cone, rows: Frame, generators: Frame) {
  require section.width >= 2
  require rows.matches(section.constraints, (short, long) => is_added(short, long, section.width))
  require generators.matches(
    section.generators,
    (short, long) => is_merged(short, long, section.width),
  )
  claim agree(section.width - 1, rows, generators) and are_minimal(rows, generators)
  claim every x: Ideal {
    if x.fits(section.width - 1) {
      rows.allows(x) == section.has(x.with_last_repeated(section.width - 1))
    }
  }

  width = section.width - 1

  prove every x: Ideal {
    every y: Ideal {
      if x.fits(width) and y.fits(width) and rows.allows(x) and generators.allows(y) {
        x.dot(y) <= 0
      }
    }
  }

  duality.same_contacts_are_extreme(
    generators.rays, rows.rays, section.generators.rays, section.constraints.rays,
  )
  duality.same_contacts_are_extreme(
    rows.rays, generators.rays, section.constraints.rays, section.generators.rays,
  )
}
