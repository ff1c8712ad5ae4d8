// One description of a cone, and the canonical way to write it.

import ../exact/ideal { Ideal }
import ../exact/matrix { Matrix, products }
import ../exact/vector { Vector, product, side }
import ./duality { are_extreme, same_contacts_are_extreme, some_are_extreme }

// As generators, a frame stands for the sums of any multiples of its lines and nonnegative
// multiples of its rays. As constraints, it stands for each x that has `line.dot(x) == 0` for all
// its lines and `ray.dot(x) <= 0` for all its rays. Having one type for both lets one algorithm
// convert in either direction.
pub data Frame { lines: List<Vector> = [], rays: List<Vector> = [] }

pub fn Frame.map(self, change: fn(Vector) -> Vector) -> Frame {
  Frame { lines: @lines.map(change), rays: @rays.map(change) }
}

pub fn Frame.select(self, positions: [Int]) -> Frame { @map(vector => vector.select(positions)) }

// Multiplies each vector by the matrix.
pub fn Frame.through(self, matrix: Matrix) -> Frame {
  claim result.is_image_of(self, matrix.rows) and result.fits(matrix.height())

  @map(vector => matrix.times(vector))
}

pub fn Frame.add_all(edit self, other: Frame) {
  claim every x: Ideal { @allows(x) == ((old self).allows(x) and other.allows(x)) }

  @lines.extend(other.lines)
  @rays.extend(other.rays)
}

pub fn Frame.joined(self, other: Frame) -> Frame {
  claim every x: Ideal { result.allows(x) == (@allows(x) and other.allows(x)) }
  claim every width: Size {
    if @fits(width) and other.fits(width) { result.fits(width) }
  }

  var both = copy self
  both.add_all(other)
  both
}

// Reads the frame as constraints, and returns both halves of each equality and then the
// inequalities. The halves come together, so that cutting by them drops a dimension at once.
pub fn Frame.inequalities(take self) -> List<Vector> {
  claim are_inequalities_of(result, old self)
  claim every x: Ideal {
    (old self).allows(x) == every row in result { product(row, x) <= 0 }
  }

  claim every width: Size {
    if (old self).fits(width) { all_fit(result, width) }
  }

  var rows = @lines.flat_map(equality => [equality, equality.neg()])
  rows.append(take @rays)
  rows
}

// Reads the frame as generators, and returns the rays, the lines and then the lines' opposites.
// This order decides which point `Polyhedron.contains` gives, so it can't be `inequalities`'s.
pub fn Frame.as_rays(self) -> List<Vector> {
  claim every rows: Frame {
    rows.allows_all(self) == every ray in result { rows.allows(ray.ideal()) }
  }

  opposites = @lines.map(line => line.neg())

  @rays + @lines + opposites
}

// Reads the frame as constraints. If the vector breaks one, this returns a row whose dot product is
// positive with the vector, and with nothing that meets them all.
pub fn Frame.broken_row(self, vector: Vector) -> Vector? {
  claim (result is none) == @allows(vector.ideal())
  claim if result is some(row) {
    product(row, vector.ideal()) > 0 and every x: Ideal {
      if @allows(x) { product(row, x) <= 0 }
    }
  }

  claim if result is some(row) { row.entries.size == vector.entries.size }

  for line in @lines {
    side = line.dot(vector).sign()
    if side > 0 { return line }
    if side < 0 { return line.neg() }
  }

  @rays.first_where(ray => ray.dot(vector).sign() > 0)
}

// Reads the frame as constraints, and returns true if none of these generators breaks one.
pub fn Frame.is_met_by(self, generators: Frame) -> Bool {
  claim result == @allows_all(generators)

  generators.as_rays().all(ray => @broken_row(ray) is none)
}

// Reads both frames as constraints, and returns true if each of the other's is one of this one's.
// That can only be seen if the other is canonical.
pub fn Frame.lists_all(self, other: Frame) -> Bool {
  claim every x: Ideal {
    if result and @allows(x) { other.allows(x) }
  }

  ours = @canonical()
  inequalities = Set.of(ours.rays)
  ours.lines == other.lines and other.rays.all(row => inequalities.has(row))
}

// Returns a frame for the same cone. If two frames for one cone have no redundant rays, and none
// that should be lines, then their canonical forms are equal.
pub fn Frame.canonical(self) -> Frame {
  claim result.is_reduced()
  claim every width: Size {
    if @fits(width) { result.fits(width) }
  }

  claim every x: Ideal { result.allows(x) == @allows(x) }
  claim every x: Ideal { result.allows_line(x) == @allows_line(x) }
  claim every rows: Frame {
    if rows.allows_all(self) and are_extreme(@rays, rows.rays) {
      are_extreme(result.rays, rows.rays)
    }
  }

  lines = echelon_basis(@lines)
  reduced = @rays.map(ray => reduce(ray, lines))

  // Wherever the equalities hold, reducing an inequality by them hasn't changed what it says.
  prove every x: Ideal {
    if is_orthogonal(lines, x) {
      every i in 0..@rays.size { side(reduced[i], x) == side(@rays[i], x) }
    }
  }

  rays = tidied(reduced)
  prove every rows: Frame {
    if rows.allows_all(self) and are_extreme(@rays, rows.rays) { are_extreme(rays, rows.rays) }
  } by {
    prove every row in rows.rays {
      is_orthogonal(@lines, row.ideal()) and is_orthogonal(lines, row.ideal())
    }

    same_contacts_are_extreme(reduced, rows.rays, @rays, rows.rays)
    some_are_extreme(rays, reduced, rows.rays)
  }

  Frame { lines, rays }
}

// Sorts rays, and drops repeats and zeros.
fn tidied(rays: [Vector]) -> List<Vector> {
  claim if rays.all_distinct(ray => ray) { result.all_distinct(ray => ray) }
  claim every ray in result { rays.has(ray) }
  claim every ray in rays {
    result.has(ray) or every x: Ideal { product(ray, x) == 0 }
  }

  var kept = rays.filter(ray => ray.pivot() is not none)
  kept.sort_with((a, b) => a.is_before(b))
  kept.dedup()
  kept
}

// Returns the basis in reduced row echelon form of the space that these lines span. Each of its
// vectors is primitive, with a positive pivot.
pub fn echelon_basis(lines: [Vector]) -> List<Vector> {
  claim is_echelon(result)
  claim every width: Size {
    if all_fit(lines, width) { all_fit(result, width) }
  }

  claim every x: Ideal { is_orthogonal(result, x) == is_orthogonal(lines, x) }

  var basis = List<Vector>()
  for at, line in lines {
    invariant is_echelon(basis)
    invariant every x: Ideal { is_orthogonal(basis, x) == is_orthogonal(lines[..at], x) }
    invariant every width: Size {
      if all_fit(lines, width) { all_fit(basis, width) }
    }

    added = reduce(line, basis).with_positive_pivot()
    if added.pivot() is none { continue }
    basis = basis.map(earlier => eliminate(earlier, added))
    basis.push(added)
  }

  basis.sort_with((a, b) => b.is_before(a))
  basis
}

fn reduce(vector: Vector, basis: [Vector]) -> Vector {
  proved require is_echelon(basis)
  claim is_cleared(result.ideal(), basis)
  claim result.entries.size == vector.entries.size
  claim every x: Ideal {
    if is_orthogonal(basis, x) { side(result, x) == side(vector, x) }
  }

  var rest = vector.primitive()
  for line in basis { rest = eliminate(rest, line) }

  rest
}

// Moves a vector along a line until it's 0 at the line's pivot.
fn eliminate(vector: Vector, line: Vector) -> Vector {
  claim result.entries.size == vector.entries.size and result.ideal().at(line.lead()) == 0
  claim every i in 0..vector.entries.size {
    if line.ideal().at(i) == 0 and vector.ideal().at(i) == 0 { result.ideal().at(i) == 0 }
  }

  claim if line.ideal().at(vector.lead()) == 0 { result.lead() == vector.lead() }
  claim every x: Ideal {
    if product(line, x) == 0 { side(result, x) == side(vector, x) }
  }

  pivot = line.pivot() else panic("a basis has no zero vector")
  moved = vector.slide(vector.entries[pivot], line, line.entries[pivot])
  prove product(moved, Ideal.unit(pivot)) == 0
  prove every i in 0..vector.entries.size {
    if line.ideal().at(i) == 0 { (moved.ideal().at(i) == 0) == (vector.ideal().at(i) == 0) }
  } by {
    prove side(moved, Ideal.unit(i)) == side(vector, Ideal.unit(i))
  }

  moved
}

pub spec fn Frame.fits(self, width: Int) -> Bool {
  all_fit(@lines, width) and all_fit(@rays, width)
}

pub spec fn all_fit(vectors: [Vector], width: Int) -> Bool {
  every vector in vectors { vector.entries.size == width }
}

// Whether the rows are just the frame's own, and the opposites of its equalities.
pub spec fn are_inequalities_of(rows: [Vector], constraints: Frame) -> Bool {
  (every ray in constraints.rays { rows.has(ray) })
    and (every line in constraints.lines {
      rows.has(line) and any row in rows { is_opposite(row, line) }
    })
    and every row in rows {
      constraints.rays.has(row)
        or any line in constraints.lines { row == line or is_opposite(row, line) }
    }
}

pub spec fn is_opposite(row: Vector, other: Vector) -> Bool {
  every x: Ideal { product(row, x) == -product(other, x) }
}

// Whether each vector is related to the one in the same place in the other frame.
pub spec fn Frame.matches(self, other: Frame, are_related: fn(Vector, Vector) -> Bool) -> Bool {
  @lines.size == other.lines.size
    and @rays.size == other.rays.size
    and (every i in 0..@lines.size { are_related(@lines[i], other.lines[i]) })
    and every i in 0..@rays.size { are_related(@rays[i], other.rays[i]) }
}

// Whether each vector is the other frame's, sent through the matrix that has these rows.
pub spec fn Frame.is_image_of(self, other: Frame, rows: [Vector]) -> Bool {
  @matches(other, (image, source) => image.ideal() == products(rows, source.ideal()))
}

pub proof fn Frame.allows_what_is_pulled(self, source: Frame, matrix: Matrix) {
  require @is_image_of(source, matrix.rows)
  claim every row: Ideal {
    @allows(row) == source.allows(matrix.pull(row))
      and @allows_line(row) == source.allows_line(matrix.pull(row))
  }
}

// Whether each line has a pivot, at which all the frame's other vectors are 0.
pub spec fn Frame.is_reduced(self) -> Bool {
  opaque

  is_echelon(@lines) and every ray in @rays { is_cleared(ray.ideal(), @lines) }
}

pub spec fn is_echelon(basis: [Vector]) -> Bool {
  every i, line in basis {
    line.lead() < line.entries.size
      and every j, other in basis { i == j or other.ideal().at(line.lead()) == 0 }
  }
}

pub spec fn is_cleared(x: Ideal, basis: [Vector]) -> Bool {
  every line in basis { x.at(line.lead()) == 0 }
}

// Whether x meets the frame, read as constraints. For a frame of generators, this says that they
// all meet the inequality x.
pub spec fn Frame.allows(self, x: Ideal) -> Bool {
  is_orthogonal(@lines, x) and every ray in @rays { product(ray, x) <= 0 }
}

// Whether it allows both x and its opposite.
pub spec fn Frame.allows_line(self, x: Ideal) -> Bool {
  is_orthogonal(@lines, x) and is_orthogonal(@rays, x)
}

pub spec fn Frame.allows_all(self, generators: Frame) -> Bool {
  (every ray in generators.rays { @allows(ray.ideal()) })
    and every line in generators.lines { @allows_line(line.ideal()) }
}

pub spec fn Frame.allows_as_much_as(self, other: Frame) -> Bool {
  (every x: Ideal {
    if other.allows(x) { @allows(x) }
  })
    and every x: Ideal {
      if other.allows_line(x) { @allows_line(x) }
    }
}

pub spec fn is_orthogonal(vectors: [Vector], x: Ideal) -> Bool {
  every vector in vectors { product(vector, x) == 0 }
}

pub proof fn allowing_is_mutual(a: Frame, b: Frame) { claim a.allows_all(b) == b.allows_all(a) }
