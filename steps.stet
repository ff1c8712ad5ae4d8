// Runs a region forward or backward through linear formulas.

part of polyhedra

// An assignment gave two formulas for one axis.
pub data AxisAssignedTwice { axis: Int }

pub AxisAssignedTwice is Shown {
  fn text(self) -> Text { "axis {@axis} is assigned twice" }
}

// Returns every point that the step sends one of this region's points to. The answer has a
// dimension for each formula.
pub fn Polyhedron.forward(self, step: [Formula]) -> Polyhedron fails DimensionMismatch {
  claim fails == step.any(value => value.dimensions() != @dimensions())
  claim if succeeds { result.dimensions() == step.size }
  claim if succeeds {
    every y: Ideal { result.includes(y) == @leads_to(y, step) }
  }

  check_step(step, @dimensions())
  matrix = matrix_of(step, @dimensions())
  image = @cone.image(matrix)
  proof the_image_goes_forward(self, step, matrix, image)
  Polyhedron.of_cone(image)
}

// Returns every point in this many dimensions that the step sends into this region. The step
// needn't be reversible.
pub fn Polyhedron.backward(self, step: [Formula], dimensions: Size) -> Polyhedron
    fails DimensionMismatch {
  claim fails == (step.size != @dimensions() or step.any(value => value.dimensions() != dimensions))
  claim if succeeds { result.dimensions() == dimensions }
  claim if succeeds {
    every x: Ideal { result.includes(x) == @is_reached_from(x, step, dimensions) }
  }

  check_dimensions(@dimensions(), step.size)
  check_step(step, dimensions)
  matrix = matrix_of(step, dimensions)
  preimage = @cone.preimage(matrix)
  proof the_preimage_goes_backward(self, step, matrix, preimage)
  Polyhedron.of_cone(preimage)
}

fn check_step(step: [Formula], dimensions: Size) fails DimensionMismatch {
  claim fails == step.any(value => value.dimensions() != dimensions)

  for value in step { check_dimensions(dimensions, value.dimensions()) }
}

// Puts the formulas over a common denominator, by which a last row multiplies a point's own.
fn matrix_of(step: [Formula], dimensions: Size) -> Matrix {
  proved require every value in step { value.dimensions() == dimensions }
  claim result.width() == dimensions + 1 and is_matrix_of(result, step)

  common = common_multiple(step.map(value => value.denominator))
  rows = step.map(value => value.row.scaled(common.div_exact(value.denominator)))
  matrix = Matrix(dimensions + 1, rows + [Vector.unit(dimensions + 1, dimensions).scaled(common)])
  proof scaling_makes_the_matrix(matrix, step, common.value())
  matrix
}

// Goes forward through the step in which each of these axes takes its formula's value, and the rest
// keep theirs. All the formulas read the old values.
pub fn Polyhedron.assign(self, pairs: [(Int, Formula)]) -> Polyhedron
    fails DimensionMismatch | NoSuchAxis | AxisAssignedTwice {
  claim fails == not is_assignment(pairs, @dimensions())
  claim if succeeds { result.dimensions() == @dimensions() }
  claim if succeeds {
    every y: Ideal {
      result.includes(y) == any x: Ideal { @includes(x) and assigns(pairs, @dimensions(), x, y) }
    }
  }

  step = @step_of(pairs)
  proof the_step_assigns(step, pairs, @dimensions())
  @forward(step)
}

// Returns every point that the assignment sends into this region.
pub fn Polyhedron.assign_backward(self, pairs: [(Int, Formula)]) -> Polyhedron
    fails DimensionMismatch | NoSuchAxis | AxisAssignedTwice {
  claim fails == not is_assignment(pairs, @dimensions())
  claim if succeeds { result.dimensions() == @dimensions() }
  claim if succeeds {
    every x: Ideal {
      result.includes(x) == any y: Ideal { @includes(y) and assigns(pairs, @dimensions(), x, y) }
    }
  }

  step = @step_of(pairs)
  proof the_step_assigns(step, pairs, @dimensions())
  @backward(step, @dimensions())
}

fn Polyhedron.step_of(self, pairs: [(Int, Formula)]) -> List<Formula> {
  claim fails == not is_assignment(pairs, @dimensions())
  claim if succeeds { is_step_of(result, pairs, @dimensions()) }

  @check_axes(pairs.map(pair => pair.0))
  check_step(pairs.map(pair => pair.1), @dimensions())
  var step = List.filled_by(@dimensions(), axis => Formula.quantity(@dimensions(), axis))
  for at, (axis, value) in pairs {
    invariant is_step_of(step, pairs[..at], @dimensions())

    if pairs[..at].any(earlier => earlier.0 == axis) { fail AxisAssignedTwice { axis } }
    step[axis] = value
  }

  step
}

// The claims above are written in these terms.

// Whether y's coordinates are the formulas' values at x, which is in this many dimensions.
pub spec fn sends(step: [Formula], dimensions: Int, x: Ideal, y: Ideal) -> Bool {
  is_position(x, dimensions)
    and is_position(y, step.size)
    and every axis, value in step { value.has_value(x, y.at(axis), y.at(step.size)) }
}

// Whether the step sends some point of the region to y.
pub spec fn Polyhedron.leads_to(self, y: Ideal, step: [Formula]) -> Bool {
  any x: Ideal { @includes(x) and sends(step, @dimensions(), x, y) }
}

// Whether the step sends x to some point of the region.
pub spec fn Polyhedron.is_reached_from(self, x: Ideal, step: [Formula], dimensions: Int) -> Bool {
  any y: Ideal { @includes(y) and sends(step, dimensions, x, y) }
}

// Whether each pair has an axis of its own, and a formula over the right number of quantities.
pub spec fn is_assignment(pairs: [(Int, Formula)], dimensions: Int) -> Bool {
  (every pair in pairs {
    0 <= pair.0 < dimensions and pair.1.dimensions() == dimensions
  }) and pairs.all_distinct(pair => pair.0)
}

// Whether y has each formula's value at x on its axis, and is the same as x on the other axes.
pub spec fn assigns(pairs: [(Int, Formula)], dimensions: Int, x: Ideal, y: Ideal) -> Bool {
  is_position(x, dimensions)
    and is_position(y, dimensions)
    and (every pair in pairs { pair.1.has_value(x, y.at(pair.0), y.at(dimensions)) })
    and every axis in 0..dimensions {
      (any pair in pairs { pair.0 == axis })
        or x.at(axis) * y.at(dimensions) == y.at(axis) * x.at(dimensions)
    }
}
