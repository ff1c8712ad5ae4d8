// The greatest and least values that a formula takes on a region.

part of polyhedra

// A formula's greatest or least value on a region.
pub type Best =
  | empty                        // The region has no points.
  | reached(Fraction, Point)     // The value, and the first of the region's `points()` that has it.
  | unbounded(Point, Direction)  // From this point, going this way, the value gets ever better.

// Returns the greatest value that the formula takes on the region, or shows that it has none.
pub fn Polyhedron.greatest(self, goal: Formula) -> Best fails DimensionMismatch {
  claim fails == (goal.dimensions() != @dimensions())
  claim if succeeds { @has_best(result, goal, 1) }

  check_dimensions(@dimensions(), goal.dimensions())
  @best(goal, 1)
}

// The same for the least value.
pub fn Polyhedron.least(self, goal: Formula) -> Best fails DimensionMismatch {
  claim fails == (goal.dimensions() != @dimensions())
  claim if succeeds { @has_best(result, goal, -1) }

  check_dimensions(@dimensions(), goal.dimensions())
  @best(goal, -1)
}

// The sense is 1 for the greatest value, and -1 for the least.
fn Polyhedron.best(self, goal: Formula, sense: Int) -> Best {
  proved require goal.dimensions() == @dimensions() and (sense == 1 or sense == -1)
  claim @has_best(result, goal, sense)

  up = goal.row.scaled(Number(sense))
  if @is_empty() { return :empty }

  corners = @cone.generators.rays.filter(is_point)
  directions = Frame {
    lines: @cone.generators.lines,
    rays: @cone.generators.rays.filter(is_direction),
  }

  if directions.broken_row(up) is some(vector) {
    proof a_direction_never_leaves(self, directions, vector)
    return :unbounded(Point { vector: corners[0] }, Direction { vector })
  }

  at = first_highest(corners, up)
  point = Point { vector: corners[at] }
  value = goal.value_at(point)
  proof the_highest_corner_is_best(self, goal, sense, up, at, value)
  :reached(value, point)
}

// Returns the position of the first corner that no other is higher than.
fn first_highest(corners: [Vector], up: Vector) -> Size {
  proved require corners.size > 0 and all_fit(corners, up.entries.size) and corners.all(is_point)
  claim is_first_highest(result, corners, up)

  var best: Size = 0
  for at in 1..corners.size {
    // Only a higher corner takes over, so a tie goes to the earlier one.
    invariant is_first_highest(best, corners[..at], up)

    proof rising_is_transitive(corners[..at], best, corners[at], up)
    if is_higher(corners[at], corners[best], up) { best = at }
  }

  best
}

fn is_higher(corner: Vector, other: Vector, up: Vector) -> Bool {
  claim result == (rise(corner, other, up) > 0)

  last = up.entries.size - 1
  up.dot(other).mul(corner.entries[last]).is_less_than(up.dot(corner).mul(other.entries[last]))
}

// The claims above are written in these terms. The sense is 1 for the greatest value, and -1 for
// the least.

// Whether the answer is true of the region.
pub spec fn Polyhedron.has_best(self, answer: Best, goal: Formula, sense: Int) -> Bool {
  match answer {
    :empty => every x: Ideal { not @includes(x) }
    :reached(value, point) => @holds(point)
      and @first_reaches(point, goal, value)
      and every x: Ideal {
        if @includes(x) { sense * goal.compare_at(x, value) <= 0 }
      }
    :unbounded(point, direction) => @holds(point)
      and @goes_on_along(direction)
      and sense * product(goal.row, direction.vector.ideal()) > 0
  }
}

// Whether the point is the first of the region's `points()` at which the formula has this value.
pub spec fn Polyhedron.first_reaches(self, point: Point, goal: Formula, value: Fraction) -> Bool {
  corners = @cone.generators.rays.filter(is_point)
  any at in 0..corners.size {
    corners[at] == point.vector
      and goal.compare_at(point.vector.ideal(), value) == 0
      and every earlier in corners[..at] { goal.compare_at(earlier.ideal(), value) != 0 }
  }
}

// Whether a point of the region stays in it, however far it moves this way.
pub spec fn Polyhedron.goes_on_along(self, direction: Direction) -> Bool {
  direction.dimensions() == @dimensions() and every x: Ideal {
    every distance: Distance {
      if @includes(x) and distance.steps >= 0 {
        @includes(ideal.mix(1, x, distance.steps, direction.vector.ideal()))
      }
    }
  }
}

// A plain Int would only cover 64 bits.
pub spec data Distance { steps: Int }
