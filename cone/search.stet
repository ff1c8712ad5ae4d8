// Cutting by each row and building from the inside can each take thousands of times as long as the
// other, and only the answer would tell which. So they take turns, and the first to finish wins.
//
// Work is counted in dot products of small numbers. The counts are rough, and only affect speed.

part of cone

// A search from the inside for the cone that these rows describe.
type Search {
  width: Size,
  rows: Frame,
  stage: Stage,
  credit: Int,  // How much more work it may do.
  is_promising: Bool = false,
}
  claim @rows.fits(@width)

type Stage = waiting | building(Inner) | ended

// How many times as much work the cuts get, until the search looks promising.
const handicap = 8

fn Search.new(width: Size, take rows: Frame) -> Search {
  proved require rows.fits(width)
  claim result.width == width and result.rows == old rows

  // It has to earn its first few rays, so a quick conversion never starts it.
  credit = -width * cost_of_finding_a_ray(width, rows, 0)
  stage: Stage = if rows.rays.size > width * width { :waiting } else { :ended }
  Search { width, rows, stage, credit }
}

// Matches the work that the rival is about to do, and returns the cone if that finishes it.
fn Search.take_turn(edit self, rival: Draft, work: Int) -> Cone? {
  claim @width == old @width and @rows == old @rows
  claim if result is some(cone) { cone.is_described_by(@width, @rows) }

  // Cutting can't blow up at a low rank, so it needs no rival.
  if is_low_rank(rival.rank()) { return none }

  @credit += work
  if @credit > 0 and @stage is :waiting { @stage = :building(Inner(@width, @rows)) }
  while @credit > 0 and edit @stage is :building(inner) {
    ray = inner.next_ray() else {
      cone = inner.checked_cone(@width, @rows)
      @stage = :ended
      return cone
    }

    // Cutting does worst where many rows meet, since it splits such a ray into many along the way.
    @is_promising = @is_promising or @rows.rays.count(row => row.dot(ray).is_zero()) > 2 * @width
    cost = cost_of_finding_a_ray(@width, @rows, ray.bit_length()) + inner.polar.cost_of_cut(ray)
    @credit -= if @is_promising { cost } else { cost * handicap }
    inner.add(ray)
  }

  none
}

const cost_of_a_new_vector = 30
const sample_spacing = 32

// Any conversion from this cone checks each row against each ray, and goes through their contacts
// again to minimize the answer.
fn Cone.cost_of_starting(self) -> Int {
  (rows, rays) = (@constraints.rays, @generators.rays)
  if rows.is_empty() or rays.is_empty() { return 0 }
  bits = rows[rows.size / 2].bit_length() + rays[rays.size / 2].bit_length()
  3 * rows.size * rays.size * slowdown(bits)
}

// A cut looks at every ray. For each that it removes, it looks for neighbors and makes new rays,
// and a ray that's on more rows has more of those.
fn Draft.cost_of_cut(self, row: Vector) -> Int {
  rays = @generators.rays
  var total = 0
  for at in 0..rays.size by sample_spacing {
    height = rays[at].dot(row)
    var cost = slowdown(height.bit_length())
    if height.sign() > 0 {
      crowding = 1 + @incidence.rows_of_ray[at].size / @width
      cost = (cost * cost_of_a_new_vector + rays.size / 20) * crowding
    }

    total += cost * min(sample_spacing, rays.size - at)
  }

  total
}

// `needed_first` runs the simplex method for each row, and checks each step against about half of
// the draft's rows. Its numbers are determinants of the rows.
fn Draft.cost_of_ordering(self, rows: [Vector]) -> Int {
  rows.sum(row => {
    bits = @width * row.bit_length()
    cost_of_simplex(@width, bits) + 2 * @width * @constraints.rays.size * slowdown(bits)
  })
}

// Each step also takes a rough look at every row. The numbers along the way are seldom small, even
// if the ray's are.
fn cost_of_finding_a_ray(width: Size, rows: Frame, ray_bits: Int) -> Int {
  cost_of_simplex(width, max(ray_bits, 128)) + width * rows.rays.size
}

// It takes about four steps for each coordinate, and each makes a vector for each coordinate.
fn cost_of_simplex(width: Size, bits: Int) -> Int {
  4 * width * width * cost_of_a_new_vector * slowdown(bits)
}

// How many times as long arithmetic takes on numbers of this length as on small ones.
fn slowdown(bits: Int) -> Int {
  if bits < 128 { 1 } else { bits / 16 }
}
