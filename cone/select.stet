// Reorders, repeats and drops a cone's coordinates.

part of cone

// Returns the cone that has each of this one's points' entries at these positions. A position of -1
// gives 0.
pub fn Cone.select(self, positions: [Int]) -> Cone {
  proved require every axis in positions { -1 <= axis < @width }
  claim result.width == positions.size
  claim every x: Ideal { result.has(x) == @has_selection(x, positions) }

  dropped = first_indexes(@width).filter(axis => not positions.has(axis))
  if @should_rebuild_for_select(dropped.size) {
    images = @generators.select(positions)
    proof @selections_are_spanned(positions, images)
    return Cone.generated_by(positions.size, images)
  }

  free = Frame { lines: dropped.map(axis => Vector.unit(@width, axis)) }
  freed = @extend_or_rebuild(free)
  proof freeing_keeps_selections(self, positions, dropped, free, freed)
  freed.rearranged(positions)
}

// Selects from both descriptions, when no constraint involves a coordinate that's left out.
fn Cone.rearranged(self, positions: [Int]) -> Cone {
  proved require @only_limits(positions) and every axis in positions { axis < @width }
  claim result.width == positions.size
  claim every x: Ideal { result.has(x) == @has_selection(x, positions) }

  // A coefficient goes to the first copy of its coordinate, and equalities fix the other copies.
  firsts = without_repeats(positions)
  moved = @constraints.select(firsts)
  ties = List.filled_by(positions.size, i => tie(positions, i))
  spec parts = Rearranged { firsts, moved, ties }
  rows = Frame { lines: moved.lines + ties, rays: moved.rays }
  generators = @generators.select(positions)
  proof rearranging_keeps_agreement(self, positions, parts, rows, generators)
  Cone.of_minimal(positions.size, rows, generators)
}

// Puts -1 in place of each position that has come before.
fn without_repeats(positions: [Int]) -> List<Int> {
  claim are_firsts(result, positions)

  List.filled_by(positions.size, i => if positions[..i].has(positions[i]) {
    -1
  } else {
    positions[i]
  })
}

// Returns the equality that makes coordinate i the same as its first copy, or 0 if it's a gap.
fn tie(positions: [Int], i: Size) -> Vector {
  claim is_tie(result, positions, i)

  unit = Vector.unit(positions.size, i)
  if positions[i] < 0 { return unit }
  first = positions.find(positions[i]) else panic("it's one of the positions")
  weighted_sum(Number(1), unit, Number(-1), Vector.unit(positions.size, first))
}
