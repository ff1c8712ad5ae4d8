// Sends a cone forward or backward through a linear map.

part of cone

// Returns the cone of all that the matrix sends this one's points to.
pub fn Cone.image(self, matrix: Matrix) -> Cone {
  Cone.generated_by(matrix.height(), @generators.map(generator => matrix.times(generator)))
}

// Returns the cone of all that the matrix sends into this one. Constraints go backward just as
// generators go forward.
pub fn Cone.preimage(self, matrix: Matrix) -> Cone {
  (copy self).polar().image(matrix.transposed()).polar()
}
