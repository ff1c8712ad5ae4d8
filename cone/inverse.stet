// Undoes as much of a linear map as can be undone, even if its matrix is singular or isn't square.

import ../exact/ideal { Ideal }
import ../exact/matrix { Matrix }
import ../exact/number { Number, common_multiple }
import ../exact/vector { Vector, product, weighted_sum }
import ./frame { all_fit, echelon_basis, is_orthogonal }

// A generalized inverse of some matrix.
pub data Inverse {
  back: Matrix,  // It sends each image to one of its sources, times the scale.
  scale: Number,
  kernel: List<Vector>,      // These span the directions that the matrix sends to 0.
  equalities: List<Vector>,  // The images are just the vectors that meet these.
}

pub fn Inverse.of(matrix: Matrix) -> Inverse {
  (back, scale) = solve(matrix)
  kernel = drifts(matrix, back, scale)

  // The proofs take nothing on trust from `solve`.
  if kernel.any(line => matrix.times(line).pivot() is not none) { panic("the inverse is wrong") }
  Inverse { back, scale, kernel, equalities: drifts(matrix.transposed(), back.transposed(), scale) }
}

// Gauss-Jordan elimination. Each row is followed by a record of which rows it's a sum of, and that
// ends up saying how to get the row's pivot back from an image. Other coordinates come back as 0.
fn solve(matrix: Matrix) -> (Matrix, Number) {
  (width, height) = (matrix.width(), matrix.height())
  recorded = List.filled_by(height, at => Vector {
    entries: matrix.rows[at].entries + Vector.unit(height, at).entries,
  })

  solved = echelon_basis(recorded).filter_map(row => {
    axis = try row.pivot()
    if axis < width { (axis, row) } else { none }
  })

  scale = common_multiple(solved.map(((axis, row)) => row.entries[axis]))
  var rows = List.filled(width, Vector(List.filled(height, 0)))
  for (axis, row) in solved {
    rows[axis] = Vector { entries: row.entries[width..] }.scaled(scale.div_exact(row.entries[axis]))
  }

  (Matrix(height, rows), scale)
}

// Returns, for each axis, how far going there and back is from just scaling it.
fn drifts(there: Matrix, back: Matrix, scale: Number) -> List<Vector> {
  List.filled_by(there.width(), axis => {
    unit = Vector.unit(there.width(), axis)
    weighted_sum(Number(1), back.times(there.columns[axis]), scale.neg(), unit)
  })
}
