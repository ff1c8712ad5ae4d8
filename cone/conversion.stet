// Cuts a cone by many rows, a little work at a time.

part of cone

// The cones along the way can have far more rays than the answer does, so the cuts take turns with
// a search that doesn't go through them.
type Conversion {
  draft: Draft,
  search: Search,
  rows: List<Vector>,  // Both halves of each equality, and then the inequalities.
  first_inequality: Size,
  done: Size = 0,  // How many of the rows have cut the draft.
  is_ordered: Bool = false,
  owed: Int = 0,  // How much of the next step's cost the turns so far haven't covered.
}
  claim @draft.is_consistent() and @draft.is_exact() and @draft.width == @search.width
  claim all_fit(@rows, @draft.width) and @done <= @rows.size
  claim every x: Ideal {
    if x.fits(@draft.width) {
      @search.rows.allows(x) == (@draft.constraints.allows(x) and is_beneath(x, @rows[@done..]))
    }
  }

fn Conversion.new(cone: Cone, constraints: Frame) -> Conversion {
  proved require constraints.fits(cone.width)
  claim result.search.width == cone.width
  claim every x: Ideal {
    result.search.rows.allows(x) == (cone.constraints.allows(x) and constraints.allows(x))
  }

  // This also sorts the rows. In a random order, the cones along the way can be exponentially
  // larger than the answer, as they are for a cube's corners.
  added = constraints.canonical()
  Conversion {
    draft: Draft.of(cone),
    search: Search(cone.width, cone.constraints.joined(added)),
    first_inequality: 2 * added.lines.size,
    rows: added.inequalities(),
  }
}

// A few milliseconds of work.
const turn_length = 200_000

// Takes the steps that this much more work pays for, and returns the cone if that finishes it.
fn Conversion.take_turn(edit self, work: Int) -> Cone? {
  claim @search.width == old @search.width and @search.rows == old @search.rows
  claim if result is some(cone) { cone.is_described_by(@search.width, @search.rows) }

  var left = work
  while @done < @rows.size {
    if @owed == 0 { @owed = @cost_of_step() }
    paid = min(@owed, left)
    @owed -= paid
    left -= paid
    if @done >= @first_inequality and @search.take_turn(@draft, paid) is some(cone) { return cone }
    if @owed > 0 { return none }
    @step()
  }

  @draft.to_cone()
}

fn Conversion.step(edit self) {
  proved require @done < @rows.size
  claim @search.width == old @search.width and @search.rows == old @search.rows

  if @should_order() {
    @rows = @rows[..@done] + needed_first(@rows[@done..], @draft.constraints, @draft.width)
    @is_ordered = true
  } else {
    @draft.cut(@rows[@done])
    @done += 1
  }
}

fn Conversion.cost_of_step(self) -> Int {
  if @should_order() {
    @draft.cost_of_ordering(@rows[@done..])
  } else {
    @draft.cost_of_cut(@rows[@done])
  }
}

// Rows that later ones make redundant can have far more rays than the answer does.
fn Conversion.should_order(self) -> Bool {
  not @is_ordered
    and @done >= @first_inequality
    and @draft.has_outgrown(@rows[@first_inequality..].size)
}
