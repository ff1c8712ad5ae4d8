// Undoes as much of a linear map as can be undone, even if its matrix is singular or isn't square.

import ../exact/ideal { Ideal }
import ../exact/matrix { Matrix, products }
import ../exact/number { Number, common_multiple }
import ../exact/vector { Vector, product, weighted_sum }
import ./frame { all_fit, echelon_basis, is_orthogonal }

// A generalized inverse of some matrix.
pub data Inverse {
  back: Matrix,  // It sends each image to one of its sources, times the scale.
  scale: Number,
  kernel: List<Vector>,      // These span the directions that the matrix sends to 0.
  equalities: List<Vector>,  // The images are just the vectors that meet these.
}

pub fn Inverse.of(matrix: Matrix) -> Inverse {
  claim result.undoes(matrix)

  (back, scale) = solve(matrix)
  kernel = drifts(matrix, back, scale)

  // The proofs take nothing on trust from `solve`.
  if kernel.any(line => matrix.times(line).pivot() is not none) { panic("the inverse is wrong") }
  equalities = drifts(matrix.transposed(), back.transposed(), scale)
  inverse = Inverse { back, scale, kernel, equalities }
  proof vanishing_drifts_undo(inverse, matrix)
  inverse
}

// Gauss-Jordan elimination. Each row is followed by a record of which rows it's a sum of, and that
// ends up saying how to get the row's pivot back from an image. Other coordinates come back as 0.
fn solve(matrix: Matrix) -> (Matrix, Number) {
  claim result.0.width() == matrix.height() and result.0.height() == matrix.width()
  claim result.1.value() > 0

  (width, height) = (matrix.width(), matrix.height())
  recorded = List.filled_by(height, at => Vector {
    entries: matrix.rows[at].entries + Vector.unit(height, at).entries,
  })

  solved = echelon_basis(recorded).filter_map(row => {
    axis = try row.pivot()
    if axis < width { (axis, row) } else { none }
  })

  scale = common_multiple(solved.map(((axis, row)) => row.entries[axis]))
  var rows = List.filled(width, Vector(List.filled(height, 0)))
  for (axis, row) in solved {
    record = Vector { entries: row.entries[width..width + height] }
    rows[axis] = record.scaled(scale.div_exact(row.entries[axis]))
  }

  (Matrix(height, rows), scale)
}

// Returns, for each axis, how far going there and back is from just scaling it.
fn drifts(there: Matrix, back: Matrix, scale: Number) -> List<Vector> {
  proved require back.width() == there.height() and back.height() == there.width()
  claim are_drifts(result, there.columns, back.columns, scale.value())

  List.filled_by(there.width(), axis => {
    unit = Vector.unit(there.width(), axis)
    weighted_sum(Number(1), back.times(there.columns[axis]), scale.neg(), unit)
  })
}

// The claims above are written in these terms.

pub spec fn Inverse.undoes(self, matrix: Matrix) -> Bool {
  @back.width() == matrix.height()
    and @back.height() == matrix.width()
    and @scale.value() > 0
    and are_drifts(@kernel, matrix.columns, @back.columns, @scale.value())
    and are_drifts(@equalities, matrix.rows, @back.rows, @scale.value())
    and (every row: Ideal { is_orthogonal(@kernel, matrix.pull(row)) })
    and every x: Ideal { is_orthogonal(@equalities, matrix.apply(x)) }
}

pub spec fn are_drifts(found: [Vector], outer: [Vector], inner: [Vector], scale: Int) -> Bool {
  found.size == outer.size and all_fit(found, outer.size) and every axis, drift in found {
    every y: Ideal {
      product(drift, y) == product(outer[axis], products(inner, y)) - scale * y.at(axis)
    }
  }
}

// The round trip only scales a vector that's orthogonal to all its drifts.
pub proof fn comes_back(found: [Vector], outer: [Vector], inner: [Vector], scale: Int, y: Ideal) {
  require are_drifts(found, outer, inner, scale), is_orthogonal(found, y), y.fits(outer.size)
  claim every x: Ideal {
    products(outer, products(inner, y)).dot(x) == scale * y.dot(x)
  }

  ideal.same_ratios_same_dot(1, products(outer, products(inner, y)), scale, y, outer.size)
}

// A row that doesn't see the kernel says the same after a round trip.
pub proof fn Inverse.keeps_row(self, matrix: Matrix, row: Ideal) {
  require are_drifts(@kernel, matrix.columns, @back.columns, @scale.value())
  require is_orthogonal(@kernel, row), row.fits(matrix.width())
  claim every x: Ideal {
    row.dot(@back.apply(matrix.apply(x))) == @scale.value() * row.dot(x)
  } by {
    comes_back(@kernel, matrix.columns, @back.columns, @scale.value(), row)
  }
}

proof fn vanishing_drifts_undo(inverse: Inverse, matrix: Matrix) {
  spec scale = inverse.scale.value()

  require are_drifts(inverse.kernel, matrix.columns, inverse.back.columns, scale)
  require are_drifts(inverse.equalities, matrix.rows, inverse.back.rows, scale)
  require every line in inverse.kernel {
    every row: Ideal { matrix.apply(line.ideal()).dot(row) == 0 }
  }

  claim every row: Ideal { is_orthogonal(inverse.kernel, matrix.pull(row)) }

  claim every x: Ideal { is_orthogonal(inverse.equalities, matrix.apply(x)) } by {
    prove every axis, equality in inverse.equalities {
      product(equality, matrix.apply(x)) == 0
    } by {
      row = matrix.rows[axis]
      prove every line in inverse.kernel { product(line, row.ideal()) == 0 } by {
        prove matrix.apply(line.ideal()).dot(Ideal.unit(axis)) == 0
      }

      inverse.keeps_row(matrix, row.ideal())
    }
  }
}
