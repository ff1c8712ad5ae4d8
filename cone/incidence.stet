// Which of a cone's extreme rays lie on the boundary of which of its inequalities, here called
// rows. That alone decides which rays are adjacent and which rows are redundant, so nothing here
// needs coordinates.

// Positions of rows or of rays, in increasing order. A ray usually lies on only a few rows, however
// many there are, so this is faster than a bit set.
pub type Indexes = List<Size>

pub data Incidence { row_count: Size, rows_of_ray: List<Indexes> }

// Two adjacent rays, on opposite sides of a new row.
pub data Edge { outer: Size, inner: Size }

// Adds a row that goes through each ray whose side is 0.
pub fn Incidence.add_row(edit self, sides: [Int]) {
  for ray, side in sides {
    if side == 0 { @rows_of_ray[ray].push(@row_count) }
  }

  @row_count += 1
}

// Keeps just these rows, and renumbers them.
pub fn Incidence.keep_rows(edit self, kept: Indexes) {
  var renumbered = List<Size?>.filled(@row_count, none)
  for position, row in kept { renumbered[row] = position }
  for edit rows in @rows_of_ray { rows = rows.filter_map(row => renumbered[row]) }
  @row_count = kept.size
}

pub fn Incidence.rows_of_edge(self, edge: Edge) -> Indexes {
  outer = @rows_of_ray[edge.outer]
  inner = @rows_of_ray[edge.inner]
  if outer.size < inner.size {
    outer.filter(row => has_index(inner, row))
  } else {
    inner.filter(row => has_index(outer, row))
  }
}

// Returns the edges from a ray whose side is positive to one whose side is negative. `rank` is the
// cone's dimension, not counting its lines.
pub fn Incidence.crossing_edges(self, sides: [Int], rank: Int) -> List<Edge> {
  claim every edge in result {
    edge.outer < sides.size
      and edge.inner < sides.size
      and sides[edge.inner] < 0 < sides[edge.outer]
  }

  var is_wanted = List.filled(@row_count, false)
  for ray, side in sides {
    if side > 0 {
      for row in @rows_of_ray[ray] { is_wanted[row] = true }
    }
  }

  rays_of_row = @rays_of_rows(row => is_wanted[row])
  var edges = List<Edge>(), counts = List.filled(sides.size, 0)
  for outer, side in sides {
    if side <= 0 { continue }

    // An edge has two dimensions, so it lies on at least rank - 2 rows.
    nearby = rays_sharing(rank - 2, @rows_of_ray[outer], rays_of_row, edit counts)
    for inner in nearby {
      edge = Edge { outer, inner }
      if sides[inner] < 0 and @is_edge(edge, nearby, rays_of_row) { edges.push(edge) }
    }
  }

  edges
}

// Returns the rays that lie on at least `needed` of these rows. `counts` is scratch space, with a 0
// for each ray before and after the call.
fn rays_sharing(
  needed: Int,
  rows: Indexes,
  rays_of_row: [Indexes],
  edit counts: [Int],
) -> List<Size> {
  if needed <= 0 { return first_indexes(counts.size) }

  var found = List<Size>()
  for row in rows {
    for ray in rays_of_row[row] {
      counts[ray] += 1
      if counts[ray] == needed { found.push(ray) }
    }
  }

  for row in rows {
    for ray in rays_of_row[row] { counts[ray] = 0 }
  }

  found
}

// Two rays are adjacent unless a third lies on all the rows that they share. It would be both
// nearby and on each of those rows, so only the shortest of those lists is searched.
fn Incidence.is_edge(self, edge: Edge, nearby: [Size], rays_of_row: [Indexes]) -> Bool {
  common = @rows_of_edge(edge)
  var suspects = nearby
  for row in common {
    if rays_of_row[row].size < suspects.size { suspects = rays_of_row[row] }
  }

  not suspects.any(
    ray => ray != edge.outer and ray != edge.inner and is_subset(common, @rows_of_ray[ray])
  )
}

// Returns one row for each facet, which is a largest face other than the whole cone.
pub fn Incidence.facet_rows(self) -> Indexes {
  rays_of_row = @rays_of_rows(_ => true)
  all_rows = first_indexes(@row_count)
  ray_count = @rows_of_ray.size
  all_rows.filter(row => {
    face = rays_of_row[row]
    if face.size == ray_count { return false }

    // A row that has this whole face goes through any one of its rays.
    rarest = face.min_by(ray => @rows_of_ray[ray].size)
    rivals = if rarest is some(ray) { @rows_of_ray[ray][..] } else { all_rows[..] }
    not rivals.any(rival => {
      other = rays_of_row[rival]
      is_preferred = other.size > face.size or (other.size == face.size and rival < row)
      is_preferred and other.size < ray_count and is_subset(face, other)
    })
  })
}

// Returns the rays on each row. A row that isn't wanted gets an empty list.
fn Incidence.rays_of_rows(self, is_wanted: fn(Size) -> Bool) -> List<Indexes> {
  var rays_of_row = List<Indexes>.filled(@row_count, [])
  for ray, rows in @rows_of_ray {
    for row in rows {
      if is_wanted(row) { rays_of_row[row].push(ray) }
    }
  }

  rays_of_row
}

pub fn first_indexes(count: Size) -> Indexes { List<Size>.filled_by(count, index => index) }

fn has_index(indexes: Indexes, index: Size) -> Bool {
  indexes.get(indexes.partition_point(other => other < index)) == index
}

fn is_subset(part: Indexes, whole: Indexes) -> Bool { part.all(index => has_index(whole, index)) }
