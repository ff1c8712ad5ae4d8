// Which of a cone's extreme rays lie on the boundary of which of its inequalities, here called
// rows. That alone decides which rays are adjacent and which rows are redundant, so nothing here
// needs coordinates.

part incidence_lemmas

// Positions of rows or of rays, in increasing order. A ray usually lies on only a few rows, however
// many there are, so this is faster than a bit set.
pub type Indexes = List<Size>

pub data Incidence { row_count: Size, rows_of_ray: List<Indexes> }

// Two adjacent rays, on opposite sides of a new row.
pub data Edge { outer: Size, inner: Size }

// Adds a row that goes through each ray whose side is 0.
pub fn Incidence.add_row(edit self, sides: [Int]) {
  proved require @is_valid() and sides.size == @ray_count()
  claim @is_valid() and @ray_count() == sides.size and @row_count == old @row_count + 1
  claim every ray in 0..@ray_count() {
    @is_on(ray, old @row_count) == (sides[ray] == 0)
      and every row in 0..old @row_count { @is_on(ray, row) == (old self).is_on(ray, row) }
  }

  for ray, side in sides {
    if side == 0 { @rows_of_ray[ray].push(@row_count) }
  }

  @row_count += 1
}

// Adds a ray that lies on these rows.
pub fn Incidence.add_ray(edit self, take rows: Indexes) {
  proved require @is_valid() and are_indexes(rows, @row_count)
  claim @is_valid() and @ray_count() == (old self).ray_count() + 1 and @row_count == old @row_count
  claim every ray in 0..@ray_count() {
    every row in 0..@row_count {
      @is_on(ray, row)
        == if ray < @ray_count() - 1 { (old self).is_on(ray, row) } else { (old rows).has(row) }
    }
  }

  @rows_of_ray.push(rows)
}

// Removes a ray, and gives its position to the last one.
pub fn Incidence.swap_remove_ray(edit self, at: Size) {
  proved require @is_valid()
  claim @is_valid() and @ray_count() == (old self).ray_count() - 1 and @row_count == old @row_count
  claim every ray in 0..@ray_count() {
    every row in 0..@row_count {
      @is_on(ray, row) == (old self).is_on(if ray == at { @ray_count() } else { ray }, row)
    }
  }

  _ = @rows_of_ray.swap_remove(at)
}

// Keeps just these rows, and renumbers them.
pub fn Incidence.keep_rows(edit self, kept: Indexes) {
  proved require @is_valid() and are_indexes(kept, @row_count)
  claim @is_valid() and @ray_count() == (old self).ray_count() and @row_count == kept.size
  claim every ray in 0..@ray_count() {
    every row in 0..@row_count { @is_on(ray, row) == (old self).is_on(ray, kept[row]) }
  }

  var renumbered = List<Size?>.filled(@row_count, none)
  for position, row in kept {
    invariant are_positions_in(renumbered, kept[..position])

    renumbered[row] = position
  }

  for edit rows in @rows_of_ray { rows = renumber(rows, renumbered, proof_only(kept)) }
  @row_count = kept.size
}

fn renumber(rows: Indexes, renumbered: [Size?], kept: ProofOnly<Indexes>) -> Indexes {
  proved require is_ascending(rows) and is_ascending(kept) and are_positions_in(renumbered, kept)
  claim are_indexes(result, kept.size)
  claim every position in result { rows.has(kept[position]) }
  claim every position, row in kept {
    if rows.has(row) { result.has(position) }
  }

  rows.filter_map(row => renumbered[row])
}

pub fn Incidence.rows_of_edge(self, edge: Edge) -> Indexes {
  proved require @is_valid()
  claim are_indexes(result, @row_count)
  claim every row in result { @is_on(edge.outer, row) and @is_on(edge.inner, row) }
  claim every row in 0..@row_count {
    if @is_on(edge.outer, row) and @is_on(edge.inner, row) { result.has(row) }
  }

  outer = @rows_of_ray[edge.outer]
  inner = @rows_of_ray[edge.inner]
  if outer.size < inner.size {
    outer.filter(row => has_index(inner, row))
  } else {
    inner.filter(row => has_index(outer, row))
  }
}

// Returns the edges from a ray whose side is positive to one whose side is negative. `rank` is the
// cone's dimension, not counting its lines.
pub fn Incidence.crossing_edges(self, sides: [Int], rank: Int) -> List<Edge> {
  proved require @is_valid() and sides.size == @ray_count()
  claim every edge in result {
    edge.outer < sides.size
      and edge.inner < sides.size
      and sides[edge.inner] < 0 < sides[edge.outer]
  }

  var is_wanted = List.filled(@row_count, false)
  for ray, side in sides {
    if side > 0 {
      for row in @rows_of_ray[ray] { is_wanted[row] = true }
    }
  }

  rays_of_row = @rays_of_rows(is_wanted)
  var edges = List<Edge>(), counts = List.filled(sides.size, 0)
  for outer, side in sides {
    if side <= 0 { continue }

    // An edge has two dimensions, so it lies on at least rank - 2 rows.
    nearby = rays_sharing(rank - 2, @rows_of_ray[outer], rays_of_row, edit counts)
    for inner in nearby {
      edge = Edge { outer, inner }
      if sides[inner] < 0 and @is_edge(edge, nearby, rays_of_row) { edges.push(edge) }
    }
  }

  edges
}

// Returns the rays that lie on at least `needed` of these rows. `counts` is scratch space, with a 0
// for each ray before and after the call.
fn rays_sharing(
  needed: Int,
  rows: Indexes,
  rays_of_row: [Indexes],
  edit counts: [Int],
) -> List<Size> {
  if needed <= 0 { return first_indexes(counts.size) }

  var found = List<Size>()
  for row in rows {
    for ray in rays_of_row[row] {
      counts[ray] += 1
      if counts[ray] == needed { found.push(ray) }
    }
  }

  for row in rows {
    for ray in rays_of_row[row] { counts[ray] = 0 }
  }

  found
}

// Two rays are adjacent unless a third lies on all the rows that they share. It would be both
// nearby and on each of those rows, so only the shortest of those lists is searched.
fn Incidence.is_edge(self, edge: Edge, nearby: [Size], rays_of_row: [Indexes]) -> Bool {
  proved require @is_valid()

  common = @rows_of_edge(edge)
  var suspects = nearby
  for row in common {
    if rays_of_row[row].size < suspects.size { suspects = rays_of_row[row] }
  }

  not suspects.any(
    ray => ray != edge.outer and ray != edge.inner and is_subset(common, @rows_of_ray[ray])
  )
}

// Returns one row for each facet, which is a largest face other than the whole cone.
pub fn Incidence.facet_rows(self) -> Indexes {
  proved require @is_valid()
  claim are_indexes(result, @row_count)
  claim every row in 0..@row_count { result.has(row) == @is_facet(row) }

  rays_of_row = @rays_of_rows(List.filled(@row_count, true))
  all_rows = first_indexes(@row_count)
  all_rows.filter(row => @is_unrivaled(row, rays_of_row, all_rows))
}

fn Incidence.is_unrivaled(self, row: Size, rays_of_row: [Indexes], all_rows: Indexes) -> Bool {
  proved require @is_valid() and row < @row_count and all_rows == range_list(0, @row_count)
  proved require rays_of_row.size == @row_count
  proved require every other, face in rays_of_row { @is_face(face, other) }
  claim result == @is_facet(row)

  ray_count = @rows_of_ray.size
  face = rays_of_row[row]
  proof face_size_shows_flatness(self, face, row)
  if face.size == ray_count { return false }

  prove every rival, other in rays_of_row {
    @yields_to(row, rival)
      == ((other.size > face.size or (other.size == face.size and rival < row))
        and other.size < ray_count
        and every ray in face { other.has(ray) })
  } by {
    face_size_shows_flatness(self, other, rival)
    face_sizes_compare(self, face, row, other, rival)
  }

  // A row that has this whole face goes through any one of its rays.
  rarest = face.min_by(ray => @rows_of_ray[ray].size)
  rivals = if rarest is some(ray) { @rows_of_ray[ray][..] } else { all_rows[..] }
  prove every rival in 0..@row_count {
    if @yields_to(row, rival) { rivals.has(rival) }
  }

  not rivals.any(rival => {
    other = rays_of_row[rival]
    is_preferred = other.size > face.size or (other.size == face.size and rival < row)
    is_preferred and other.size < ray_count and is_subset(face, other)
  })
}

// Returns the rays on each row. A row that isn't wanted gets an empty list.
fn Incidence.rays_of_rows(self, is_wanted: [Bool]) -> List<Indexes> {
  proved require @is_valid() and is_wanted.size == @row_count
  claim result.size == @row_count
  claim every row in 0..@row_count {
    if is_wanted[row] { @is_face(result[row], row) }
  }

  var rays_of_row = List<Indexes>.filled(@row_count, [])
  for ray, rows in @rows_of_ray {
    invariant every row, rays in rays_of_row {
      if is_wanted[row] { @lists_face(rays, row, ray) }
    }

    for at, row in rows {
      invariant every other, rays in rays_of_row {
        if is_wanted[other] { @lists_face(rays, other, ray + Int(rows[..at].has(other))) }
      }

      if is_wanted[row] { rays_of_row[row].push(ray) }
    }
  }

  rays_of_row
}

pub fn first_indexes(count: Size) -> Indexes { List<Size>.filled_by(count, index => index) }

fn has_index(indexes: Indexes, index: Size) -> Bool {
  proved require is_ascending(indexes)
  claim result == indexes.has(index)

  indexes.get(indexes.partition_point(other => other < index)) == index
}

fn is_subset(part: Indexes, whole: Indexes) -> Bool {
  proved require is_ascending(whole)
  claim result == every index in part { whole.has(index) }

  part.all(index => has_index(whole, index))
}

// The claims above are written in these terms.

pub spec fn is_ascending(indexes: [Size]) -> Bool {
  every j in 0..indexes.size {
    every i in 0..j { indexes[i] < indexes[j] }
  }
}

pub spec fn are_indexes(indexes: [Size], count: Int) -> Bool {
  is_ascending(indexes) and every index in indexes { index < count }
}

// Whether it gives each row's position in `kept`, and none for a row that isn't there.
spec fn are_positions_in(positions: [Size?], kept: [Size]) -> Bool {
  (every at, row in kept { row < positions.size and positions[row] == at })
    and every row, position in positions {
      if position is some(at) { at < kept.size and kept[at] == row }
    }
}

pub spec fn Incidence.is_valid(self) -> Bool {
  every rows in @rows_of_ray { are_indexes(rows, @row_count) }
}

pub spec fn Incidence.ray_count(self) -> Int { @rows_of_ray.size }

pub spec fn Incidence.is_on(self, ray: Int, row: Int) -> Bool {
  opaque

  0 <= ray < @ray_count() and any listed in @rows_of_ray[ray] { listed == row }
}

// Whether these are just the rays that lie on the row.
spec fn Incidence.is_face(self, rays: [Size], row: Int) -> Bool {
  @lists_face(rays, row, @ray_count())
}

// The same, for the rays before `end`.
spec fn Incidence.lists_face(self, rays: [Size], row: Int, end: Int) -> Bool {
  are_indexes(rays, end) and (every ray in rays { @is_on(ray, row) }) and every ray in 0..end {
    if @is_on(ray, row) { rays.has(ray) }
  }
}

pub spec fn Incidence.is_flat(self, row: Int) -> Bool {
  every ray in 0..@ray_count() { @is_on(ray, row) }
}

pub spec fn Incidence.is_within(self, row: Int, other: Int) -> Bool {
  every ray in 0..@ray_count() {
    if @is_on(ray, row) { @is_on(ray, other) }
  }
}

// Whether the rival has a larger face that includes the row's, or is an earlier row for the same
// one.
pub spec fn Incidence.yields_to(self, row: Int, rival: Int) -> Bool {
  not @is_flat(rival) and @is_within(row, rival) and (rival < row or not @is_within(rival, row))
}

pub spec fn Incidence.is_facet(self, row: Int) -> Bool {
  not @is_flat(row) and every rival in 0..@row_count { not @yields_to(row, rival) }
}
