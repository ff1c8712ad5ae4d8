// There are often two ways to reach a cone. Either can take thousands of times as long as the
// other, and counting rows and rays doesn't tell which. So they take turns until one finishes.

part of cone

// Gives the same cone as `extend`, but also tries finding its constraints from just the generators.
// That's far quicker if few of a great many facets are left.
fn Cone.extend_or_rebuild(self, generators: Frame) -> Cone {
  proved require generators.fits(@width)
  claim result.width == @width
  claim every row: Ideal {
    result.meets(row) == (@meets(row) and generators.allows(row))
  }

  if @constraints.is_met_by(generators) { return self }
  if not @should_race_a_rebuild(generators) { return @extend(generators) }

  // A quick rebuild is over before the other way could even get started.
  var rebuild = Conversion(Cone.space(@width), @generators.joined(generators))
  if rebuild.take_turn(turn_length + @cost_of_starting()) is some(cone) { return cone.polar() }

  extension = Conversion((copy self).polar(), generators)
  first_to_finish(Stages { conversion: extension }, Stages { conversion: rebuild }).polar()
}

// The same, for `hull`.
pub fn Cone.hull_or_rebuild(self, other: Cone) -> Cone {
  proved require other.width == @width
  claim result.width == @width
  claim every row: Ideal { result.meets(row) == (@meets(row) and other.meets(row)) }

  if is_better_start(@generators, @constraints, other.generators, other.constraints) {
    @extend_or_rebuild(other.generators)
  } else {
    other.extend_or_rebuild(@generators)
  }
}

// Cuts by both sets of rows. Either set alone may leave vastly more rays than both do, or vastly
// fewer. So while this takes them in order, it searches from the inside for the answer, and for a
// start on the other order.
pub fn Cone.cut_by_both(self, first: Frame, second: Frame) -> Cone {
  proved require first.fits(@width) and second.fits(@width)
  claim result.width == @width
  claim every x: Ideal {
    result.has(x) == (@has(x) and first.allows(x) and second.allows(x))
  }

  var in_order = Stages { conversion: Conversion(self, first), rest: second }
  if in_order.take_turn() is some(cone) { return cone }

  second_rows = @constraints.joined(second)
  var answer = Search(Goal { width: @width, rows: second_rows.joined(first).canonical() })
  var start = Search(Goal { width: @width, rows: second_rows })
  loop {
    if in_order.take_turn() is some(cone) { return cone }

    // The last stage has a search for the answer of its own.
    draft = in_order.conversion.draft
    if not in_order.is_at_last() and answer.take_turn(draft, turn_length) is some(cone) {
      return cone
    }

    // Each row costs a cut, so the other order is only worth trying if it has fewer left.
    if start.take_turn(draft, turn_length) is some(cone)
        and cone.constraints.rays.size > first.rays.size {
      return first_to_finish(Stages { conversion: Conversion(cone, first) }, in_order)
    }
  }
}

// A conversion, and any more rows to cut its cone by afterward.
type Stages { conversion: Conversion, rest: Frame = Frame {} }
  claim @rest.fits(@conversion.goal.width)

fn Stages.is_at_last(self) -> Bool { @rest == Frame {} }

fn Stages.take_turn(edit self) -> Cone? {
  claim @conversion.goal.width == old @conversion.goal.width
  claim every x: Ideal { @leads_to(x) == (old self).leads_to(x) }
  claim if result is some(cone) { (old self).ends_with(cone) }

  while @conversion.take_turn(turn_length) is some(cone) {
    if @is_at_last() { return cone }
    self = Stages { conversion: Conversion(cone, @rest) }
  }

  none
}

fn first_to_finish(take ours: Stages, take theirs: Stages) -> Cone {
  claim (old ours).ends_with(result) or (old theirs).ends_with(result)

  loop {
    if ours.take_turn() is some(cone) { return cone }
    if theirs.take_turn() is some(cone) { return cone }
  }
}

// Whether x is left after the last stage.
spec fn Stages.leads_to(self, x: Ideal) -> Bool { @conversion.goal.has(x) and @rest.allows(x) }

spec fn Stages.ends_with(self, cone: Cone) -> Bool {
  cone.width == @conversion.goal.width and every x: Ideal { cone.has(x) == @leads_to(x) }
}
