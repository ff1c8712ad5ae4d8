// The Cayley trick adds two regions without trying every pair of corners. Each region gets a
// denominator of its own, so the two generate each (a + b, a's denominator, b's), and the sum is
// where those are equal. proofs/sums.stet shows why.

part of cone

// Returns the cone whose slice is the sum of these two cones' slices, each taken where the last
// coordinate is 1.
pub fn Cone.sum_of_slices(self, other: Cone) -> Cone {
  proved require other.width == @width and @width > 0
  claim result.is_diagonal_of(self, other)

  @paired_with(other).diagonal()
}

// Returns the hull of the two cones, once each has a last coordinate of its own.
fn Cone.paired_with(self, other: Cone) -> Cone {
  proved require other.width == @width and @width > 0
  claim result.is_pairing_of(self, other)

  our_places = places_around(@width, @width)
  their_places = places_around(@width - 1, @width)
  (ours, theirs) = (@generators.select(our_places), other.generators.select(their_places))
  if @should_rebuild_for_sum() {
    pairs = Cone.generated_by(@width + 1, ours.joined(theirs))
    prove pairs.is_generated_by_both(self, other, ours, theirs)
    return pairs
  }

  (first, second) = (@select(our_places), other.select(their_places))
  pairs = first.hull_or_rebuild(second)
  proof hull_of_selections_is_a_pairing(self, other, ours, theirs, first, second, pairs)
  pairs
}

// Returns the positions to select in order to insert a 0 into a vector of this width.
fn places_around(gap: Size, width: Size) -> List<Int> {
  proved require gap <= width
  claim result == with_gap_at(gap, width)

  List.filled_by(width + 1, i => if i == gap { -1 } else { i - Int(i > gap) })
}

// Returns the part of the cone where the last two coordinates are equal, with one in place of both.
fn Cone.diagonal(self) -> Cone {
  require @width >= 2
  claim result.width == @width - 1
  claim every x: Ideal {
    if x.fits(result.width) { result.has(x) == @has(x.with_last_repeated(result.width)) }
  }

  difference = weighted_sum(
    Number(1),
    Vector.unit(@width, @width - 2),
    Number(-1),
    Vector.unit(@width, @width - 1),
  )
  section = @cut(Frame { lines: [difference] })
  prove every x: Ideal {
    section.has(x) == (@has(x) and x.at(@width - 2) == x.at(@width - 1))
  }

  rows = section.constraints.map(row => row.with_last_two_added(@width))
  generators = section.generators.map(generator => generator.with_last_two_merged(@width))
  proof merging_keeps_agreement(section, rows, generators)
  Cone.of_minimal(@width - 1, rows, generators)
}
