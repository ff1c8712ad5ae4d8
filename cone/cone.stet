// Polyhedral cones, each held both as constraints and as generators.

import ../exact/ideal { Ideal }
import ../exact/vector { Vector, product, side }
import ./duality {
  agree, are_extreme, extreme_for_other_rows, facets_are_enough, generators_stand_for_all,
  is_not_cut_off, keeps_each_equality, leaves_no_gap, some_are_extreme,
}
import ./edges {
  crossings_are_enough, edge_passes_both_tests, has_all_that_is_left, is_crossing, spans_edge,
}
import ./frame { Frame, allowing_is_mutual, is_orthogonal, echelon_basis }
import ./incidence { Edge, Incidence, Indexes, are_indexes, first_indexes, has_edge }
import ./moves { is_beneath, tells_apart, tilted }

part draft, draft_lemmas

// Both frames are minimal and canonical, so equal cones are `==`. The width is the size of each
// vector.
pub type Cone {
  pub readonly width: Size,
  pub readonly constraints: Frame,
  pub readonly generators: Frame,
}
  claim @constraints.fits(@width) and @generators.fits(@width)
  claim @constraints.allows_all(@generators)

// Returns the cone that holds only the origin.
pub fn Cone.origin(width: Size) -> Cone {
  axes = List.filled_by(width, axis => Vector.unit(width, axis))
  Cone { width, constraints: Frame { lines: axes }, generators: Frame {} }
}

fn Cone.of_minimal(width: Size, constraints: Frame, generators: Frame) -> Cone {
  proved require constraints.fits(width) and generators.fits(width)
  proved require constraints.allows_all(generators)
  claim result.width == width
  claim result.generators.allows_as_much_as(generators)

  canonical = generators.canonical()
  proof allowing_is_mutual(constraints, generators)
  proof allowing_is_mutual(constraints, canonical)
  Cone { width, constraints: constraints.canonical(), generators: canonical }
}

// Returns the part of this cone that also meets these constraints.
pub fn Cone.cut(self, constraints: Frame) -> Cone {
  proved require constraints.fits(@width)
  claim result.width == @width
  claim @constraints.allows_all(result.generators) and constraints.allows_all(result.generators)

  // This also sorts the rows. In a random order, the cones along the way can be exponentially
  // larger than the answer, as they are for a cube's corners.
  added = constraints.canonical()
  var draft = Draft.of(self)
  spec start = draft
  proof allowing_is_mutual(@constraints, @generators)
  for at, equality in added.lines {
    invariant draft.is_cut_from(start, Frame { lines: added.lines[..at] })

    draft.cut(equality)
    draft.cut(equality.neg())
  }

  for at, inequality in added.rays {
    invariant draft.is_cut_from(start, Frame { ..added, rays: added.rays[..at] })

    draft.cut(inequality)
  }

  draft.minimize()
  cone = Cone.of_minimal(@width, draft.constraints, draft.generators)
  proof allowing_is_mutual(@constraints, cone.generators)
  proof allowing_is_mutual(added, cone.generators)
  cone
}

// Returns the smallest cone that holds this one and these generators.
pub fn Cone.extend(self, generators: Frame) -> Cone {
  proved require generators.fits(@width)
  claim result.width == @width
  claim result.constraints.allows_all(@generators) and result.constraints.allows_all(generators)

  cone = (copy self).polar().cut(generators).polar()
  proof allowing_is_mutual(cone.constraints, @generators)
  cone
}

pub fn Cone.intersection(self, other: Cone) -> Cone {
  proved require other.width == @width
  claim result.width == @width
  claim @constraints.allows_all(result.generators)
    and other.constraints.allows_all(result.generators)

  // Each added constraint costs a cut, so it's faster to start from the cone that has more.
  if @constraints.rays.size >= other.constraints.rays.size {
    @cut(other.constraints)
  } else {
    other.cut(@constraints)
  }
}

pub fn Cone.hull(self, other: Cone) -> Cone {
  proved require other.width == @width
  claim result.width == @width
  claim result.constraints.allows_all(@generators)
    and result.constraints.allows_all(other.generators)

  if @generators.rays.size >= other.generators.rays.size {
    @extend(other.generators)
  } else {
    other.extend(@generators)
  }
}

// Returns the part of the cone where the last two coordinates are equal, with one in place of both.
pub fn Cone.diagonal(self) -> Cone {
  require @width >= 2

  section = @cut(Frame { lines: [Vector(List.filled(@width - 2, 0) + [1, -1])] })
  Cone.of_minimal(
    @width - 1,
    section.constraints.map(row => row.with_last_two_added(@width)),
    section.generators.map(generator => generator.with_last_two_merged(@width)),
  )
}

// The polar cone's constraints are this one's generators, and the other way around.
fn Cone.polar(take self) -> Cone {
  proof allowing_is_mutual(@constraints, @generators)
  Cone { width: @width, constraints: @generators, generators: @constraints }
}
