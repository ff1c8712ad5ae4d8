// What each step is likely to cost, so that the ways to a cone can take fair turns. Work is counted
// in dot products of small numbers. The counts are rough, and only affect speed.

part of cone

// A few milliseconds of work.
const turn_length = 200_000

const cost_of_a_new_vector = 30
const sample_spacing = 32

// Any conversion from this cone checks each row against each ray, and goes through their contacts
// again to minimize the answer.
fn Cone.cost_of_starting(self) -> Int {
  (rows, rays) = (@constraints.rays, @generators.rays)
  if rows.is_empty() or rays.is_empty() { return 0 }
  bits = rows[rows.size / 2].bit_length() + rays[rays.size / 2].bit_length()
  3 * rows.size * rays.size * slowdown(bits)
}

// A cut looks at every ray. For each that it removes, it looks for neighbors and makes new rays,
// and a ray that's on more rows has more of those.
fn Draft.cost_of_cut(self, row: Vector) -> Int {
  rays = @generators.rays
  var total = 0
  for at in 0..rays.size by sample_spacing {
    height = rays[at].dot(row)
    var cost = slowdown(height.bit_length())
    if height.sign() > 0 {
      crowding = 1 + @incidence.rows_of_ray[at].size / @width
      cost = (cost * cost_of_a_new_vector + rays.size / 20) * crowding
    }

    total += cost * min(sample_spacing, rays.size - at)
  }

  total
}

// `needed_first` runs the simplex method for each row, and checks each step against about half of
// the draft's rows. Its numbers are determinants of the rows.
fn Draft.cost_of_ordering(self, rows: [Vector]) -> Int {
  rows.sum(row => {
    bits = @width * row.bit_length()
    cost_of_simplex(@width, bits) + 2 * @width * @constraints.rays.size * slowdown(bits)
  })
}

// Each step also takes a rough look at every row. The numbers along the way are seldom small, even
// if the ray's are.
fn cost_of_finding_a_ray(width: Size, rows: Frame, ray_bits: Int) -> Int {
  cost_of_simplex(width, max(ray_bits, 128)) + width * rows.rays.size
}

// It takes about four steps for each coordinate, and each makes a vector for each coordinate.
fn cost_of_simplex(width: Size, bits: Int) -> Int {
  4 * width * width * cost_of_a_new_vector * slowdown(bits)
}

// How many times as long arithmetic takes on numbers of this length as on small ones.
fn slowdown(bits: Int) -> Int {
  if bits < 128 { 1 } else { bits / 16 }
}
