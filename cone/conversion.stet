// Cuts a cone by many rows, a little work at a time. race.stet says how the turns fit together.

part of cone

// What's being computed: the cone of all the points of this width that meet these rows.
type Goal { width: Size, rows: Frame }
  claim @rows.fits(@width)

spec fn Goal.has(self, x: Ideal) -> Bool { x.fits(@width) and @rows.allows(x) }

spec fn Goal.is_reached_by(self, cone: Cone) -> Bool { cone.is_described_by(@width, @rows) }

// The cones along the way can have far more rays than the answer does, so the cuts take turns with
// a search that doesn't go through them.
type Conversion {
  goal: ProofOnly<Goal>,
  draft: Draft,
  search: Search,
  rows: List<Vector>,  // Both halves of each equality, and then the inequalities.
  first_inequality: Size,
  done: Size = 0,  // How many of the rows have cut the draft.
  is_ordered: Bool = false,
  owed: Int = 0,  // How much of the next step's cost the turns so far haven't covered.
}
  claim @draft.is_consistent() and @draft.is_exact()
  claim @draft.width == @goal.width and @search.goal == @goal
  claim all_fit(@rows, @draft.width) and @done <= @rows.size
  claim every x: Ideal {
    if x.fits(@draft.width) {
      @goal.rows.allows(x) == (@draft.constraints.allows(x) and is_beneath(x, @rows[@done..]))
    }
  }

fn Conversion.new(cone: Cone, constraints: Frame) -> Conversion {
  proved require constraints.fits(cone.width)
  claim result.goal.width == cone.width
  claim every x: Ideal {
    result.goal.rows.allows(x) == (cone.constraints.allows(x) and constraints.allows(x))
  }

  // This also sorts the rows. In a random order, the cones along the way can be exponentially
  // larger than the answer, as they are for a cube's corners.
  added = constraints.canonical()
  goal = Goal { width: cone.width, rows: cone.constraints.joined(added) }
  Conversion {
    goal: proof_only(goal),
    draft: Draft.of(cone),
    search: Search(goal),
    first_inequality: 2 * added.lines.size,
    rows: added.inequalities(),
  }
}

// Takes the steps that this much more work pays for, and returns the cone if that finishes it.
fn Conversion.take_turn(edit self, work: Int) -> Cone? {
  claim @goal == old @goal
  claim if result is some(cone) { @goal.is_reached_by(cone) }

  var left = work
  while @done < @rows.size {
    if @owed == 0 { @owed = @cost_of_step() }
    paid = min(@owed, left)
    @owed -= paid
    left -= paid

    // The search goes first, since it may finish before a costly step has to be taken.
    if @done >= @first_inequality and @search.take_turn(paid, @draft.rank()) is some(cone) {
      return cone
    }

    if @owed > 0 { return none }
    @step()
  }

  @draft.to_cone()
}

fn Conversion.step(edit self) {
  proved require @done < @rows.size
  claim @goal == old @goal

  if @should_order() {
    @rows = @rows[..@done] + needed_first(@rows[@done..], @draft.constraints, @draft.width)
    @is_ordered = true
  } else {
    @draft.cut(@rows[@done])
    @done += 1
  }
}

fn Conversion.cost_of_step(self) -> Int {
  if @should_order() {
    @draft.cost_of_ordering(@rows[@done..])
  } else {
    @draft.cost_of_cut(@rows[@done])
  }
}

// Rows that later ones make redundant can have far more rays than the answer does.
fn Conversion.should_order(self) -> Bool {
  not @is_ordered
    and @done >= @first_inequality
    and @draft.has_outgrown(@rows[@first_inequality..].size)
}
