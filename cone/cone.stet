// Polyhedral cones, each held both as constraints and as generators.

import ../exact/ideal { Ideal }
import ../exact/matrix { Matrix }
import ../exact/number { Number }
import ../exact/vector { Vector, is_added, is_merged, product, side, weighted_sum }
import ./combinations { Selection, is_selection, parts_of }
import ./duality { agree, are_extreme, keeps_each_equality, leaves_no_gap, spans }
import ./edges { crossings_are_enough, edge_passes_both_tests, is_crossing, spans_edge }
import ./frame { Frame, all_fit, is_orthogonal, echelon_basis }
import ./incidence { Edge, Incidence, Indexes, are_indexes, first_indexes, has_edge }
import ./inverse { Inverse, comes_back }
import ./moves { is_beneath, tells_apart, tilted }
import ./parallel { tightest_where }
import ./simplex { RayFinder, needed_first }

part conversion, costs, draft, draft_lemmas, inner, race, rebuilding, search
part image, image_lemmas, select, select_lemmas, sum, sum_lemmas, widening

// Both frames are minimal and canonical, so equal cones are `==`. The width is the size of each
// vector.
pub type Cone {
  pub readonly width: Size,
  pub readonly constraints: Frame,
  pub readonly generators: Frame,
}
  claim agree(@width, @constraints, @generators)
  claim are_minimal(@constraints, @generators)
  claim @constraints.is_reduced() and @generators.is_reduced()

spec fn are_minimal(constraints: Frame, generators: Frame) -> Bool {
  are_extreme(generators.rays, constraints.rays) and are_extreme(constraints.rays, generators.rays)
}

pub spec fn Cone.has(self, x: Ideal) -> Bool { x.fits(@width) and @constraints.allows(x) }

// Whether all of the cone meets the inequality.
pub spec fn Cone.meets(self, row: Ideal) -> Bool { row.fits(@width) and @generators.allows(row) }

// Whether the cone has just the points of this width that meet the rows.
spec fn Cone.is_described_by(self, width: Int, rows: Frame) -> Bool {
  @width == width and every x: Ideal { @has(x) == (x.fits(width) and rows.allows(x)) }
}

pub proof fn Cone.has_what_it_spans(self) {
  claim every x: Ideal { @has(x) == spans(@generators, @width, x) } by {
    prove every row in @constraints.rays { @meets(row.ideal()) }
    prove every row in @constraints.lines { @meets(row.ideal()) and @meets(row.ideal().neg()) }
  }
}

pub proof fn Cone.meets_what_its_points_do(self, row: Ideal) {
  require row.fits(@width)
  claim @meets(row) == every x: Ideal {
    if @has(x) { x.dot(row) <= 0 }
  }

  prove every line in @generators.lines { @has(line.ideal()) and @has(line.ideal().neg()) }
}

pub proof fn Cone.meets_what_spans_it(self, generators: Frame) {
  require generators.fits(@width), every x: Ideal { @has(x) == spans(generators, @width, x) }
  claim every row: Ideal { @meets(row) == (row.fits(@width) and generators.allows(row)) } by {
    prove every ray in generators.rays {
      spans(generators, @width, ray.ideal()) and @has(ray.ideal())
    }

    prove every line in generators.lines {
      spans(generators, @width, line.ideal()) and spans(generators, @width, line.ideal().neg())
    }

    if row.fits(@width) { @meets_what_its_points_do(row) }
  }
}

// Returns the cone that holds only the origin.
pub fn Cone.origin(width: Size) -> Cone {
  claim result.width == width and result.generators == Frame {}
  claim every x: Ideal {
    if result.has(x) { x.is_zero() }
  }

  axes = List.filled_by(width, axis => Vector.unit(width, axis))
  prove every x: Ideal {
    if x.fits(width) and is_orthogonal(axes, x) {
      x.is_zero() and every y: Ideal { x.dot(y) == 0 }
    }
  } by {
    prove every axis in 0..width { x.at(axis) == product(axes[axis], x) }
  }

  Cone { width, constraints: Frame { lines: axes }, generators: Frame {} }
}

// Returns the cone that holds every point.
fn Cone.space(width: Size) -> Cone { Cone.origin(width).polar() }

// Returns the smallest cone that holds these generators.
pub fn Cone.generated_by(width: Size, generators: Frame) -> Cone {
  proved require generators.fits(width)
  claim result.width == width and result.constraints.allows_all(generators)
  claim every row: Ideal {
    result.meets(row) == (row.fits(width) and generators.allows(row))
  }

  claim every x: Ideal { result.has(x) == spans(generators, width, x) }

  cone = Cone.origin(width).extend(generators)
  proof cone.has_what_it_spans()
  cone
}

fn Cone.of_minimal(width: Size, constraints: Frame, generators: Frame) -> Cone {
  proved require agree(width, constraints, generators) and are_minimal(constraints, generators)
  claim result.width == width
  claim every x: Ideal { result.constraints.allows(x) == constraints.allows(x) }
  claim every row: Ideal { result.generators.allows(row) == generators.allows(row) }

  canonical_constraints = constraints.canonical()
  canonical_generators = generators.canonical()
  proof {
    duality.rewriting_keeps_agreement(width, generators, constraints, canonical_generators)

    // Each new frame is minimal against the other's old form, and so against its new one.
    duality.extreme_for_other_rows(width, canonical_generators, constraints, canonical_constraints)
    duality.extreme_for_other_rows(width, canonical_constraints, generators, canonical_generators)
  }

  Cone { width, constraints: canonical_constraints, generators: canonical_generators }
}

// Returns the part of this cone that also meets these constraints.
pub fn Cone.cut(self, constraints: Frame) -> Cone {
  proved require constraints.fits(@width)
  claim result.width == @width
  claim @constraints.allows_all(result.generators) and constraints.allows_all(result.generators)
  claim every x: Ideal { result.has(x) == (@has(x) and constraints.allows(x)) }

  var conversion = Conversion(self, constraints)
  loop {
    cone = conversion.take_turn(turn_length) else continue
    proof duality.generators_stand_for_all(@width, cone.constraints, cone.generators, constraints)
    return cone
  }
}

// Returns the smallest cone that holds this one and these generators.
pub fn Cone.extend(self, generators: Frame) -> Cone {
  proved require generators.fits(@width)
  claim result.width == @width
  claim result.constraints.allows_all(@generators) and result.constraints.allows_all(generators)
  claim every row: Ideal {
    result.meets(row) == (@meets(row) and generators.allows(row))
  }

  cone = (copy self).polar().cut(generators).polar()
  cone
}

pub fn Cone.intersection(self, other: Cone) -> Cone {
  proved require other.width == @width
  claim result.width == @width
  claim @constraints.allows_all(result.generators)
    and other.constraints.allows_all(result.generators)
  claim every x: Ideal { result.has(x) == (@has(x) and other.has(x)) }

  if is_better_start(@constraints, @generators, other.constraints, other.generators) {
    @cut(other.constraints)
  } else {
    other.cut(@constraints)
  }
}

pub fn Cone.hull(self, other: Cone) -> Cone {
  proved require other.width == @width
  claim result.width == @width
  claim result.constraints.allows_all(@generators)
    and result.constraints.allows_all(other.generators)
  claim every row: Ideal { result.meets(row) == (@meets(row) and other.meets(row)) }

  if is_better_start(@generators, @constraints, other.generators, other.constraints) {
    @extend(other.generators)
  } else {
    other.extend(@generators)
  }
}

// Says whether to cut our cone by their rows, or theirs by ours. Each row costs a cut, so it's
// faster to start from the cone that has more, unless the other is inside it and so is already the
// answer.
fn is_better_start(our_rows: Frame, our_rays: Frame, their_rows: Frame, their_rays: Frame) -> Bool {
  if our_rows.rays.size >= their_rows.rays.size {
    not our_rows.is_met_by(their_rays)
  } else {
    their_rows.is_met_by(our_rays)
  }
}

// The polar cone's constraints are this one's generators, and the other way around.
fn Cone.polar(take self) -> Cone {
  claim result.width == (old self).width
  claim result.constraints == (old self).generators and result.generators == (old self).constraints

  Cone { width: @width, constraints: @generators, generators: @constraints }
}
