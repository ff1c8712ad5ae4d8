// Linear maps with exact integer entries.

import ./ideal { Ideal, dot_ends_by, mix, partial_dot, same_ratios_same_dot, same_start_same_dot }
import ./vector { Vector, product }

// It sends a vector to its dot products with the rows.
pub type Matrix { pub readonly rows: List<Vector>, pub readonly columns: List<Vector> }
  claim every row in @rows { row.entries.size == @columns.size }
  claim every column in @columns { column.entries.size == @rows.size }
  claim are_transposes(@rows, @columns)

pub fn Matrix.new(width: Size, take rows: List<Vector>) -> Matrix {
  proved require every row in rows { row.entries.size == width }
  claim result.rows == old rows and result.width() == width

  columns = List.filled_by(width, at => Vector { entries: rows.map(row => row.entries[at]) })
  proof exchanging_entries_transposes(rows, columns)
  Matrix { rows, columns }
}

// The size of the vectors that it takes.
pub fn Matrix.width(self) -> Size { @columns.size }

// The size of the vectors that it gives.
pub fn Matrix.height(self) -> Size { @rows.size }

pub fn Matrix.transposed(self) -> Matrix {
  claim result.rows == @columns and result.columns == @rows

  Matrix { rows: @columns, columns: @rows }
}

pub fn Matrix.times(self, vector: Vector) -> Vector {
  claim result.entries.size == @height() and result.ideal() == @apply(vector.ideal())

  Vector { entries: @rows.map(row => row.dot(vector)) }
}

// The claims above are written in these terms.

// Where the matrix sends x.
pub inline spec fn Matrix.apply(self, x: Ideal) -> Ideal { products(@rows, x) }

// The row that says of each x what this one says of x's image.
pub inline spec fn Matrix.pull(self, row: Ideal) -> Ideal { products(@columns, row) }

pub spec fn products(vectors: [Vector], x: Ideal) -> Ideal {
  opaque

  claim result.entries.size == vectors.size
  claim every i, vector in vectors { result.at(i) == product(vector, x) }

  Ideal { entries: vectors.map(vector => product(vector, x)) }
}

spec fn are_transposes(rows: [Vector], columns: [Vector]) -> Bool {
  opaque

  every x: Ideal {
    every y: Ideal { products(rows, x).dot(y) == x.dot(products(columns, y)) }
  }
}

pub proof fn Matrix.moves_across(self, x: Ideal, row: Ideal) {
  claim @apply(x).dot(row) == x.dot(@pull(row))
}

proof fn exchanging_entries_transposes(rows: [Vector], columns: [Vector]) {
  require every row in rows { row.entries.size == columns.size }
  require every j, column in columns {
    column.entries.size == rows.size
      and every i, row in rows { column.ideal().at(i) == row.ideal().at(j) }
  }

  claim are_transposes(rows, columns)

  prove every y: Ideal {
    every x: Ideal { products(rows, x).dot(y) == x.dot(products(columns, y)) }
  } by {
    sum = sum_of_rows(rows, y, columns.size, rows.size)
    prove every j, column in columns { sum.at(j) == product(column, y) } by {
      same_start_same_dot(products(rows, Ideal.unit(j)), y, column.ideal(), y, rows.size)
      dot_ends_by(column.ideal(), y, rows.size)
    }

    same_ratios_same_dot(1, sum, 1, products(columns, y), columns.size)
  }
}

// Returns the sum of the first few rows, each times its weight.
spec fn sum_of_rows(rows: [Vector], weights: Ideal, width: Int, count: Int) -> Ideal {
  opaque

  require 0 <= count <= rows.size, width >= 0, every row in rows { row.entries.size == width }
  decreases count
  claim result.fits(width)
  claim every x: Ideal {
    result.dot(x) == partial_dot(products(rows, x), weights, count)
  }

  if count == 0 { return Ideal {} }
  last = count - 1
  mix(1, sum_of_rows(rows, weights, width, last), weights.at(last), rows[last].ideal())
}
