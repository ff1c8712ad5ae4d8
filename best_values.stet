// The greatest and least values that a formula takes on a region.

part of polyhedra

// A formula's greatest or least value on a region.
pub type Best =
  | empty                        // The region has no points.
  | reached(Fraction, Point)     // The value, and the first of the region's `points()` that has it.
  | unbounded(Point, Direction)  // From this point, going this way, the value gets ever better.

// Returns the greatest value that the formula takes on the region, or shows that it has none.
pub fn Polyhedron.greatest(self, goal: Formula) -> Best fails DimensionMismatch {
  claim fails == (goal.dimensions() != @dimensions())
  claim if succeeds { @has_best(result, goal, 1) }

  check_dimensions(@dimensions(), goal.dimensions())
  @best_along(goal.row, goal)
}

// The same for the least value.
pub fn Polyhedron.least(self, goal: Formula) -> Best fails DimensionMismatch {
  claim fails == (goal.dimensions() != @dimensions())
  claim if succeeds { @has_best(result, goal, -1) }

  check_dimensions(@dimensions(), goal.dimensions())
  @best_along(goal.row.neg(), goal)
}

// `up` is the formula's row or its opposite, whichever rises as the value gets better.
fn Polyhedron.best_along(self, up: Vector, goal: Formula) -> Best {
  points = @points()
  if points.is_empty() { return :empty }

  directions = Frame {
    lines: @cone.generators.lines,
    rays: @cone.generators.rays.filter(is_direction),
  }

  if directions.broken_row(up) is some(vector) {
    return :unbounded(points[0], Direction { vector })
  }

  point = points[first_highest(points, up)]
  :reached(goal.value_at(point), point)
}

// Returns the position of the first point that no other is higher than.
fn first_highest(points: [Point], up: Vector) -> Size {
  last = up.entries.size - 1
  heights = points.map(point => up.dot(point.vector))
  weights = points.map(point => point.vector.entries[last])
  var best: Size = 0
  for at in 0..points.size {
    if heights[best].mul(weights[at]).is_less_than(heights[at].mul(weights[best])) { best = at }
  }

  best
}

// The claims above are written in these terms. The sense is 1 for the greatest value, and -1 for
// the least.

// Whether the answer is true of the region.
pub spec fn Polyhedron.has_best(self, answer: Best, goal: Formula, sense: Int) -> Bool {
  match answer {
    :empty => every x: Ideal { not @includes(x) }
    :reached(value, point) => @holds(point)
      and @first_reaches(point, goal, value)
      and every x: Ideal {
        if @includes(x) { sense * goal.compare_at(x, value) <= 0 }
      }
    :unbounded(point, direction) => @holds(point)
      and @goes_on_along(direction)
      and sense * product(goal.row, direction.vector.ideal()) > 0
  }
}

// Whether the point is the first of the region's `points()` at which the formula has this value.
pub spec fn Polyhedron.first_reaches(self, point: Point, goal: Formula, value: Fraction) -> Bool {
  corners = @cone.generators.rays.filter(is_point)
  any at in 0..corners.size {
    corners[at] == point.vector
      and goal.compare_at(point.vector.ideal(), value) == 0
      and every earlier in corners[..at] { goal.compare_at(earlier.ideal(), value) != 0 }
  }
}

// Whether a point of the region stays in it, however far it moves this way.
pub spec fn Polyhedron.goes_on_along(self, direction: Direction) -> Bool {
  direction.dimensions() == @dimensions() and every x: Ideal {
    every distance: Distance {
      if @includes(x) and distance.steps >= 0 {
        @includes(ideal.mix(1, x, distance.steps, direction.vector.ideal()))
      }
    }
  }
}

// A plain Int would only cover 64 bits.
pub spec data Distance { steps: Int }
