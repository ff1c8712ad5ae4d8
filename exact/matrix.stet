// Linear maps with exact integer entries.

import ./ideal { Ideal }
import ./vector { Vector, product }

// It sends a vector to its dot products with the rows.
pub type Matrix { pub readonly rows: List<Vector>, pub readonly columns: List<Vector> }

pub fn Matrix.new(width: Size, take rows: List<Vector>) -> Matrix {
  columns = List.filled_by(width, at => Vector { entries: rows.map(row => row.entries[at]) })
  Matrix { rows, columns }
}

// The size of the vectors that it takes.
pub fn Matrix.width(self) -> Size { @columns.size }

// The size of the vectors that it gives.
pub fn Matrix.height(self) -> Size { @rows.size }

pub fn Matrix.transposed(self) -> Matrix { Matrix { rows: @columns, columns: @rows } }

pub fn Matrix.times(self, vector: Vector) -> Vector {
  Vector { entries: @rows.map(row => row.dot(vector)) }
}
