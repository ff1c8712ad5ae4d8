// One description of a cone, and the canonical way to write it.

import ../exact/vector { Vector }

// As generators, a frame stands for the sums of any multiples of its lines and nonnegative
// multiples of its rays. As constraints, it stands for each x that has `line.dot(x) == 0` for all
// its lines and `ray.dot(x) <= 0` for all its rays. Having one type for both lets one algorithm
// convert in either direction.
pub data Frame { lines: List<Vector> = [], rays: List<Vector> = [] }

pub fn Frame.map(self, change: fn(Vector) -> Vector) -> Frame {
  Frame { lines: @lines.map(change), rays: @rays.map(change) }
}

// Returns the rays, and then each line as two opposite rays.
pub fn Frame.as_rays(self) -> List<Vector> { @rays + @lines + @lines.map(line => line.neg()) }

// Reads the frame as constraints. If the vector breaks one, this returns a row whose dot product is
// positive with the vector, and with nothing that meets them all.
pub fn Frame.broken_row(self, vector: Vector) -> Vector? {
  for line in @lines {
    side = line.dot(vector).sign()
    if side > 0 { return line }
    if side < 0 { return line.neg() }
  }

  @rays.first_where(ray => ray.dot(vector).sign() > 0)
}

// Returns a frame for the same cone. If two frames for one cone have no redundant rays, and none
// that should be lines, then their canonical forms are equal.
pub fn Frame.canonical(self) -> Frame {
  lines = echelon_basis(@lines)
  var rays = @rays.map(ray => reduce(ray, lines))
  rays.retain(ray => ray.pivot() is not none)
  rays.sort_with((a, b) => a.is_before(b))
  rays.dedup()
  Frame { lines, rays }
}

// Returns the basis in reduced row echelon form of the space that these lines span. Each of its
// vectors is primitive, with a positive pivot.
pub fn echelon_basis(lines: [Vector]) -> List<Vector> {
  var basis = List<Vector>()
  for line in lines {
    added = reduce(line, basis).with_positive_pivot()
    if added.pivot() is none { continue }
    basis = basis.map(earlier => eliminate(earlier, added))
    basis.push(added)
  }

  basis.sort_with((a, b) => b.is_before(a))
  basis
}

fn reduce(vector: Vector, basis: [Vector]) -> Vector {
  var rest = vector.primitive()
  for line in basis { rest = eliminate(rest, line) }
  rest
}

// Moves a vector along a line until it's 0 at the line's pivot.
fn eliminate(vector: Vector, line: Vector) -> Vector {
  pivot = line.pivot() else panic("a basis has no zero vector")
  vector.slide(vector.entries[pivot], line, line.entries[pivot])
}
