// Sends a cone forward or backward through a linear map.

part of cone

// Returns the cone of all that the matrix sends this one's points to.
pub fn Cone.image(self, matrix: Matrix) -> Cone {
  proved require matrix.width() == @width
  claim result.is_image_of(self, matrix)

  if @is_quicker_to_rebuild(matrix) {
    images = @generators.through(matrix)
    proof images.allows_what_is_pulled(@generators, matrix)
    return Cone.generated_by(matrix.height(), images)
  }

  // The matrix can't see a move along its kernel, so allowing those doesn't change the image.
  inverse = Inverse.of(matrix)
  free = Frame { lines: inverse.kernel }
  if @constraints.is_met_by(free) {
    @carried(matrix, inverse)
  } else {
    @extend(free).carried(matrix, inverse)
  }
}

// Says whether to find the image's constraints from just its generators. That can take minutes when
// there are many, but the other way lists the facets of a shadow for each dimension that's lost.
fn Cone.is_quicker_to_rebuild(self, matrix: Matrix) -> Bool {
  // These count the dimensions that the rays span, apart from the lines.
  (equalities, lines) = (@constraints.lines, @generators.lines)
  kept = echelon_basis(equalities + matrix.rows).size
    - equalities.size
    - echelon_basis(lines.map(line => matrix.times(line))).size
  lost = @width - equalities.size - lines.size - kept

  // Up to a rank of 4, a cone has at most twice as many facets as rays.
  has_few_rays = @generators.rays.size <= @constraints.rays.size.isqrt()
  lost > 0 and (kept <= max(4, lost) or has_few_rays)
}

// Maps both descriptions, when the cone has the matrix's kernel among its lines.
fn Cone.carried(self, matrix: Matrix, inverse: Inverse) -> Cone {
  proved require matrix.width() == @width and inverse.undoes(matrix)
  proved require @constraints.allows_all(Frame { lines: inverse.kernel })
  claim result.is_image_of(self, matrix)

  moved = @constraints.through(inverse.back.transposed())
  spec old_rows = moved
  rows = Frame { lines: moved.lines + inverse.equalities, rays: moved.rays }
  generators = @generators.through(matrix)
  proof generators.allows_what_is_pulled(@generators, matrix)
  proof carrying_keeps_agreement(self, matrix, inverse, old_rows, rows, generators)
  Cone.of_minimal(matrix.height(), rows, generators)
}

// Returns the cone of all that the matrix sends into this one. Constraints go backward just as
// generators go forward.
pub fn Cone.preimage(self, matrix: Matrix) -> Cone {
  proved require matrix.height() == @width
  claim result.width == matrix.width()
  claim every x: Ideal {
    result.has(x) == (x.fits(result.width) and @has(matrix.apply(x)))
  }

  (copy self).polar().image(matrix.transposed()).polar()
}
