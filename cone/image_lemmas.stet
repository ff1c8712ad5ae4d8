// Why carrying both of a cone's descriptions through a matrix keeps them in agreement.

part of cone

// Whether it meets just the inequalities that hold wherever the matrix sends the source.
pub spec fn Cone.is_image_of(self, source: Cone, matrix: Matrix) -> Bool {
  @width == matrix.height() and source.width == matrix.width() and every row: Ideal {
    @meets(row) == (row.fits(@width) and source.meets(matrix.pull(row)))
  }
}

proof fn carrying_keeps_agreement(
  cone: Cone,
  matrix: Matrix,
  inverse: Inverse,
  moved: Frame,
  rows: Frame,
  generators: Frame,
) {
  spec width = matrix.height()

  require matrix.width() == cone.width, inverse.undoes(matrix)
  require cone.constraints.allows_all(Frame { lines: inverse.kernel })
  require moved.is_image_of(cone.constraints, inverse.back.columns), moved.fits(width)
  require rows.lines == moved.lines + inverse.equalities, rows.rays == moved.rays
  require generators.is_image_of(cone.generators, matrix.rows), generators.fits(width)

  claim agree(width, rows, generators) and are_minimal(rows, generators)

  scale = inverse.scale.value()
  prove every i, row in moved.lines { is_carried(row, cone.constraints.lines[i], matrix) } by {
    carrying_keeps_sides(row, cone.constraints.lines[i], matrix, inverse)
  }

  prove every i, row in moved.rays { is_carried(row, cone.constraints.rays[i], matrix) } by {
    carrying_keeps_sides(row, cone.constraints.rays[i], matrix, inverse)
  }

  prove every x: Ideal {
    rows.allows(x) == (moved.allows(x) and is_orthogonal(inverse.equalities, x))
      and rows.allows_line(x) == (moved.allows_line(x) and is_orthogonal(inverse.equalities, x))
  }

  prove every x: Ideal {
    (not cone.constraints.allows(x) or moved.allows(matrix.apply(x)))
      and (not cone.constraints.allows_line(x) or moved.allows_line(matrix.apply(x)))
  }

  // A point that the new rows allow is the image of one that the old rows do.
  generators.allows_what_is_pulled(cone.generators, matrix)
  prove every x: Ideal {
    every y: Ideal {
      if x.fits(width) and y.fits(width) and rows.allows(x) and generators.allows(y) {
        x.dot(y) <= 0
      }
    }
  } by {
    source = inverse.back.apply(x)
    duality.is_not_cut_off(cone.width, cone.constraints, cone.generators, source, matrix.pull(y))
    comes_back(inverse.equalities, matrix.rows, inverse.back.rows, scale, x)
  }

  // Each ray still lies on just the rows that it did, so nothing has become redundant.
  prove every i, row in rows.rays {
    every j, ray in generators.rays {
      side(row, ray.ideal()) == side(cone.constraints.rays[i], cone.generators.rays[j].ideal())
    }
  }

  duality.same_contacts_are_extreme(
    generators.rays, rows.rays, cone.generators.rays, cone.constraints.rays,
  )
  duality.same_contacts_are_extreme(
    rows.rays, generators.rays, cone.constraints.rays, cone.generators.rays,
  )
}

// Whether each image is on the same side of the moved row as its source is of the old one.
spec fn is_carried(moved: Vector, row: Vector, matrix: Matrix) -> Bool {
  every x: Ideal { side(moved, matrix.apply(x)) == side(row, x) }
}

proof fn carrying_keeps_sides(moved: Vector, row: Vector, matrix: Matrix, inverse: Inverse) {
  require inverse.undoes(matrix), moved.ideal() == inverse.back.pull(row.ideal())
  require row.entries.size == matrix.width(), is_orthogonal(inverse.kernel, row.ideal())
  claim is_carried(moved, row, matrix)

  inverse.keeps_row(matrix, row.ideal())
}

pub proof fn Cone.has_each_image(self, source: Cone, matrix: Matrix, x: Ideal) {
  require @is_image_of(source, matrix), source.has(x)
  claim @has(matrix.apply(x))

  @has_what_it_spans()
}
