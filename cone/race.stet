// There are often two ways to reach a cone. Either can take thousands of times as long as the
// other, and counting rows and rays doesn't tell which. So they take turns until one finishes.

part of cone

// Gives the same cone as `extend`, but also tries finding its constraints from just the generators.
// That's far quicker if few of a great many facets are left.
fn Cone.extend_or_rebuild(self, generators: Frame) -> Cone {
  proved require generators.fits(@width)
  claim result.width == @width
  claim every row: Ideal {
    result.meets(row) == (@meets(row) and generators.allows(row))
  }

  if @constraints.is_met_by(generators) { return self }

  // A few more rays leave much of the cone as it is, so a rebuild can't save much.
  if generators.lines.is_empty() and generators.rays.size <= 3 { return @extend(generators) }

  // A quick rebuild is over before the other way could even get started.
  var rebuild = Conversion(Cone.space(@width), @generators.joined(generators))
  if rebuild.take_turn(turn_length + @cost_of_starting()) is some(cone) { return cone.polar() }

  var extension = Conversion((copy self).polar(), generators)
  loop {
    if extension.take_turn(turn_length) is some(cone) { return cone.polar() }
    if rebuild.take_turn(turn_length) is some(cone) { return cone.polar() }
  }
}

// The same, for `hull`.
pub fn Cone.hull_or_rebuild(self, other: Cone) -> Cone {
  proved require other.width == @width
  claim result.width == @width
  claim every row: Ideal { result.meets(row) == (@meets(row) and other.meets(row)) }

  if is_better_start(@generators, @constraints, other.generators, other.constraints) {
    @extend_or_rebuild(other.generators)
  } else {
    other.extend_or_rebuild(@generators)
  }
}
