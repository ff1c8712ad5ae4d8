// Sends a cone forward or backward through a linear map.

part of cone

// Returns the cone of all that the matrix sends this one's points to.
pub fn Cone.image(self, matrix: Matrix) -> Cone {
  proved require matrix.width() == @width
  claim result.is_image_of(self, matrix)

  if @should_rebuild_for_image(matrix) {
    images = @generators.through(matrix)
    proof images.allows_what_is_pulled(@generators, matrix)
    return Cone.generated_by(matrix.height(), images)
  }

  // The matrix can't see a move along its kernel, so allowing those doesn't change the image.
  inverse = Inverse.of(matrix)
  free = Frame { lines: inverse.kernel }
  if @constraints.is_met_by(free) {
    @carried(matrix, inverse)
  } else {
    @extend(free).carried(matrix, inverse)
  }
}

// Maps both descriptions, when the cone has the matrix's kernel among its lines.
fn Cone.carried(self, matrix: Matrix, inverse: Inverse) -> Cone {
  proved require matrix.width() == @width and inverse.undoes(matrix)
  proved require @constraints.allows_all(Frame { lines: inverse.kernel })
  claim result.is_image_of(self, matrix)

  moved = @constraints.through(inverse.back.transposed())
  spec old_rows = moved
  rows = Frame { lines: moved.lines + inverse.equalities, rays: moved.rays }
  generators = @generators.through(matrix)
  proof generators.allows_what_is_pulled(@generators, matrix)
  proof carrying_keeps_agreement(self, matrix, inverse, old_rows, rows, generators)
  Cone.of_minimal(matrix.height(), rows, generators)
}

// Returns the cone of all that the matrix sends into this one. Constraints go backward just as
// generators go forward.
pub fn Cone.preimage(self, matrix: Matrix) -> Cone {
  proved require matrix.height() == @width
  claim result.width == matrix.width()
  claim every x: Ideal {
    result.has(x) == (x.fits(result.width) and @has(matrix.apply(x)))
  }

  (copy self).polar().image(matrix.transposed()).polar()
}
