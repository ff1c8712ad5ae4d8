// Why steps and assignments lose no point and add none.

part of polyhedra

// Whether the matrix takes each point to the formulas' values there, and each direction to another.
spec fn is_matrix_of(matrix: Matrix, step: [Formula]) -> Bool {
  last = matrix.width() - 1
  last >= 0
    and matrix.height() == step.size + 1
    and (every x: Ideal {
      sign_of(matrix.apply(x).at(step.size)) == sign_of(x.at(last))
    })
    and every x: Ideal {
      every y: Ideal {
        if is_position(x, last) and is_position(y, step.size) {
          sends(step, last, x, y) == is_same_point(matrix.apply(x), y, step.size)
        }
      }
    }
}

spec fn is_same_point(x: Ideal, y: Ideal, last: Int) -> Bool {
  every i in 0..last { y.at(last) * x.at(i) == x.at(last) * y.at(i) }
}

proof fn scaling_makes_the_matrix(matrix: Matrix, step: [Formula], common: Int) {
  spec last = matrix.width() - 1

  require common > 0, last >= 0, matrix.height() == step.size + 1
  require every x: Ideal { product(matrix.rows[step.size], x) == common * x.at(last) }
  require every axis, value in step {
    value.dimensions() == last and every x: Ideal {
      product(matrix.rows[axis], x) * value.denominator.value() == common * product(value.row, x)
    }
  }

  claim is_matrix_of(matrix, step)

  prove every x: Ideal {
    every y: Ideal {
      every axis, value in step {
        value.has_value(x, y.at(axis), y.at(step.size))
          == (y.at(step.size) * matrix.apply(x).at(axis)
            == matrix.apply(x).at(step.size) * y.at(axis))
      }
    }
  } by {
    scaling_keeps_a_value(
      matrix.apply(x).at(axis),
      product(value.row, x),
      value.denominator.value(),
      common,
      x.at(last),
      y.at(axis),
      y.at(step.size),
    )
  }
}

proof fn scaling_keeps_a_value(
  scaled: Int,
  sum: Int,
  denominator: Int,
  common: Int,
  weight: Int,
  top: Int,
  bottom: Int,
) {
  require denominator > 0, common > 0, scaled * denominator == common * sum
  claim (sum * bottom == top * denominator * weight) == (bottom * scaled == common * weight * top)
}

proof fn same_point_is_inside(cone: Cone, x: Ideal, y: Ideal) {
  spec last = cone.width - 1

  require is_position(x, last), is_position(y, last), is_same_point(x, y, last)

  claim cone.has(x) == cone.has(y)

  ideal.same_ratios_same_dot(y.at(last), x, x.at(last), y, cone.width)
  prove every row: Ideal { sign_of(row.dot(x)) == sign_of(row.dot(y)) }
}

proof fn the_image_goes_forward(region: Polyhedron, step: [Formula], matrix: Matrix, image: Cone) {
  require is_matrix_of(matrix, step), image.is_image_of(region.cone, matrix)
  claim stays_upright(image)
  claim every y: Ideal {
    region.leads_to(y, step) == (is_position(y, step.size) and image.has(y))
  }

  last = region.dimensions()
  prove every y: Ideal {
    if image.has(y) { y.at(step.size) == 0 or region.leads_to(y, step) }
  } by {
    image_adds_no_point(region, step, matrix, image, y)
  }

  prove every y: Ideal {
    every x: Ideal {
      if region.includes(x) and sends(step, last, x, y) { image.has(y) }
    }
  } by {
    image.has_each_image(region.cone, matrix, x)
    same_point_is_inside(image, matrix.apply(x), y)
  }
}

proof fn image_adds_no_point(
  region: Polyhedron,
  step: [Formula],
  matrix: Matrix,
  image: Cone,
  y: Ideal,
) {
  require is_matrix_of(matrix, step), image.is_image_of(region.cone, matrix), image.has(y)
  claim y.at(step.size) == 0 or region.leads_to(y, step)

  region.cone.has_what_it_spans()

  (scale, x) = source_through(y, matrix, region.cone.generators)
  if y.at(step.size) == 0 { return }
  prove is_same_point(matrix.apply(x), y, step.size)
}

proof fn the_preimage_goes_backward(
  region: Polyhedron,
  step: [Formula],
  matrix: Matrix,
  preimage: Cone,
) {
  spec last = matrix.width() - 1

  require is_matrix_of(matrix, step),
    step.size == region.dimensions(),
    preimage.width == matrix.width()
  require every x: Ideal {
    preimage.has(x) == (x.fits(preimage.width) and region.cone.has(matrix.apply(x)))
  }

  claim stays_upright(preimage)
  claim every x: Ideal {
    region.is_reached_from(x, step, last) == (is_position(x, last) and preimage.has(x))
  }

  prove every x: Ideal {
    every y: Ideal {
      if region.includes(y) and sends(step, last, x, y) { preimage.has(x) }
    }
  } by {
    same_point_is_inside(region.cone, matrix.apply(x), y)
  }
}

// Whether the step has each pair's formula, and keeps each other quantity.
spec fn is_step_of(step: [Formula], pairs: [(Int, Formula)], dimensions: Int) -> Bool {
  step.size == dimensions
    and (every value in step { value.dimensions() == dimensions })
    and (every pair in pairs { 0 <= pair.0 < dimensions and step[pair.0] == pair.1 })
    and every axis, value in step {
      (any pair in pairs { pair.0 == axis }) or value.is_quantity(axis)
    }
}

proof fn the_step_assigns(step: [Formula], pairs: [(Int, Formula)], dimensions: Int) {
  require is_step_of(step, pairs, dimensions)
  claim every x: Ideal {
    every y: Ideal {
      sends(step, dimensions, x, y) == assigns(pairs, dimensions, x, y)
    }
  }
}
