// Which of a cone's extreme rays lie on the boundary of which of its inequalities, here called
// rows. That alone decides which rays are adjacent and which rows are redundant, so nothing here
// needs coordinates.

part incidence_lemmas

// Positions of rows or of rays, in increasing order. A ray usually lies on only a few rows, however
// many there are, so this is faster than a bit set.
pub type Indexes = List<Size>

pub data Incidence { row_count: Size, rows_of_ray: List<Indexes> }

// Two adjacent rays, on opposite sides of a new row.
pub data Edge { outer: Size, inner: Size }

// Adds a row that goes through each ray whose side is 0.
pub fn Incidence.add_row(edit self, sides: [Int]) {
  proved require @is_valid() and sides.size == @ray_count()
  claim @is_valid() and @ray_count() == sides.size and @row_count == old @row_count + 1
  claim every ray in 0..@ray_count() {
    @is_on(ray, old @row_count) == (sides[ray] == 0)
      and every row in 0..old @row_count { @is_on(ray, row) == (old self).is_on(ray, row) }
  }

  for ray, side in sides {
    if side == 0 { @rows_of_ray[ray].push(@row_count) }
  }

  @row_count += 1
}

// Adds a ray that lies on these rows.
pub fn Incidence.add_ray(edit self, take rows: Indexes) {
  proved require @is_valid() and are_indexes(rows, @row_count)
  claim @is_valid() and @ray_count() == (old self).ray_count() + 1 and @row_count == old @row_count
  claim every ray in 0..@ray_count() {
    every row in 0..@row_count {
      @is_on(ray, row)
        == if ray < @ray_count() - 1 { (old self).is_on(ray, row) } else { (old rows).has(row) }
    }
  }

  @rows_of_ray.push(rows)
}

// Removes a ray, and gives its position to the last one.
pub fn Incidence.swap_remove_ray(edit self, at: Size) {
  proved require @is_valid()
  claim @is_valid() and @ray_count() == (old self).ray_count() - 1 and @row_count == old @row_count
  claim every ray in 0..@ray_count() {
    every row in 0..@row_count {
      @is_on(ray, row) == (old self).is_on(if ray == at { @ray_count() } else { ray }, row)
    }
  }

  _ = @rows_of_ray.swap_remove(at)
}

// Keeps just these rows, and renumbers them.
pub fn Incidence.keep_rows(edit self, kept: Indexes) {
  proved require @is_valid() and are_indexes(kept, @row_count)
  claim @is_valid() and @ray_count() == (old self).ray_count() and @row_count == kept.size
  claim every ray in 0..@ray_count() {
    every row in 0..@row_count { @is_on(ray, row) == (old self).is_on(ray, kept[row]) }
  }

  var renumbered = List<Size?>.filled(@row_count, none)
  for position, row in kept { renumbered[row] = position }

  for edit rows in @rows_of_ray { rows = renumber(rows, renumbered, proof_only(kept)) }
  @row_count = kept.size
}

fn renumber(rows: Indexes, renumbered: [Size?], kept: ProofOnly<Indexes>) -> Indexes {
  proved require is_ascending(rows) and is_ascending(kept) and are_positions_in(renumbered, kept)
  claim are_indexes(result, kept.size)
  claim every position in result { rows.has(kept[position]) }
  claim every position, row in kept {
    if rows.has(row) { result.has(position) }
  }

  rows.filter_map(row => renumbered[row])
}

pub fn Incidence.rows_of_edge(self, edge: Edge) -> Indexes {
  proved require @is_valid()
  claim are_indexes(result, @row_count)
  claim every row in result { @is_on(edge.outer, row) and @is_on(edge.inner, row) }
  claim every row in 0..@row_count {
    if @is_on(edge.outer, row) and @is_on(edge.inner, row) { result.has(row) }
  }

  outer = @rows_of_ray[edge.outer]
  inner = @rows_of_ray[edge.inner]
  if outer.size < inner.size {
    outer.filter(row => has_index(inner, row))
  } else {
    inner.filter(row => has_index(outer, row))
  }
}

// Returns the edges from a ray whose side is positive to one whose side is negative. `rank` is the
// cone's dimension, not counting its lines.
pub fn Incidence.crossing_edges(self, sides: [Int], rank: Int) -> List<Edge> {
  proved require @is_valid() and sides.size == @ray_count()
  claim @lists_crossing_edges(result, sides, rank, sides.size)

  is_wanted = @rows_of_outer_rays(sides)
  rays_of_row = @rays_of_rows(is_wanted)
  var edges = List<Edge>(), counts = List.filled(sides.size, 0)
  for outer, side in sides {
    invariant @lists_crossing_edges(edges, sides, rank, outer)

    if side <= 0 { continue }

    // An edge has two dimensions, so it lies on at least rank - 2 rows.
    nearby = @rays_sharing(rank - 2, outer, rays_of_row, edit counts)
    spec earlier = edges
    for done, inner in nearby {
      invariant earlier.is_prefix_of(edges) and edges.all_distinct(edge => edge)
      invariant every edge in edges {
        @is_crossing_edge(edge, sides)
          and (edge.outer < outer or (edge.outer == outer and nearby[..done].has(edge.inner)))
      }

      invariant every ray in nearby[..done] {
        if sides[ray] < 0 and @are_adjacent(outer, ray) { has_edge(edges, outer, ray) }
      }

      edge = Edge { outer, inner }
      proof third_ray_shares_as_many(self, outer, inner)
      if sides[inner] < 0 and @is_edge(edge, nearby, rays_of_row) { edges.push(edge) }
    }
  }

  edges
}

// Says, for each row, whether it has a ray whose side is positive.
fn Incidence.rows_of_outer_rays(self, sides: [Int]) -> List<Bool> {
  proved require @is_valid() and sides.size == @ray_count()
  claim result.size == @row_count
  claim every ray, side in sides {
    if side > 0 {
      every row in @rows_of_ray[ray] { result[row] }
    }
  }

  var is_wanted = List.filled(@row_count, false)
  for ray, side in sides {
    if side > 0 {
      for row in @rows_of_ray[ray] { is_wanted[row] = true }
    }
  }

  is_wanted
}

// Returns the rays that lie on at least `needed` of the outer ray's rows. `counts` is scratch
// space, with a 0 for each ray before and after the call.
fn Incidence.rays_sharing(
  self,
  needed: Int,
  outer: Size,
  rays_of_row: [Indexes],
  edit counts: [Int],
) -> List<Size> {
  proved require @lists_faces_at(rays_of_row, outer)
  proved require counts.size == @ray_count() and every count in counts { count == 0 }
  claim every count in counts { count == 0 }
  claim result.all_distinct(ray => ray)
  claim every ray in result {
    ray < @ray_count() and @shared_row_count(outer, ray) >= needed
  }

  claim every ray in 0..@ray_count() {
    if @shared_row_count(outer, ray) >= needed { result.has(ray) }
  }

  if needed <= 0 { return first_indexes(counts.size) }

  rows = @rows_of_ray[outer]
  var found = List<Size>()
  for done, row in rows {
    invariant every ray, count in counts {
      count == rows[..done].count(other => @is_on(ray, other))
    }

    invariant lists_counts_from(found, counts, needed)

    count_each(rays_of_row[row], needed, edit counts, edit found)
  }

  for done, row in rows {
    invariant every ray, count in counts {
      count == 0 or any at in done..rows.size { @is_on(ray, rows[at]) }
    }

    clear_each(rays_of_row[row], edit counts)
  }

  found
}

// Adds 1 to each of these rays' counts, and notes those that reach `needed`.
fn count_each(rays: Indexes, needed: Int, edit counts: [Int], edit found: List<Size>) {
  proved require is_ascending(rays) and lists_counts_from(found, counts, needed)
  claim lists_counts_from(found, counts, needed)
  claim every ray, count in counts { count == (old counts)[ray] + Int(rays.has(ray)) }

  for ray in rays {
    counts[ray] += 1
    if counts[ray] == needed { found.push(ray) }
  }
}

fn clear_each(rays: Indexes, edit counts: [Int]) {
  claim every ray, count in counts {
    count == if rays.has(ray) { 0 } else { (old counts)[ray] }
  }

  for ray in rays { counts[ray] = 0 }
}

// Two rays are adjacent unless a third lies on all the rows that they share. It would be both
// nearby and on each of those rows, so only the shortest of those lists is searched.
fn Incidence.is_edge(self, edge: Edge, nearby: [Size], rays_of_row: [Indexes]) -> Bool {
  proved require @is_valid() and @lists_faces_at(rays_of_row, edge.outer)
  proved require @lists_rays_between(nearby, edge)
  claim result == @are_adjacent(edge.outer, edge.inner)

  common = @rows_of_edge(edge)
  var suspects = nearby
  for row in common {
    invariant @lists_rays_between(suspects, edge)

    if rays_of_row[row].size < suspects.size { suspects = rays_of_row[row] }
  }

  prove every ray in suspects {
    @is_between(ray, edge.outer, edge.inner) == every row in common { @rows_of_ray[ray].has(row) }
  }

  not suspects.any(
    ray => ray != edge.outer and ray != edge.inner and is_subset(common, @rows_of_ray[ray])
  )
}

// Returns one row for each facet, which is a largest face other than the whole cone.
pub fn Incidence.facet_rows(self) -> Indexes {
  proved require @is_valid()
  claim are_indexes(result, @row_count)
  claim every row in 0..@row_count { result.has(row) == @is_facet(row) }

  rays_of_row = @rays_of_rows(List.filled(@row_count, true))
  all_rows = first_indexes(@row_count)
  all_rows.filter(row => @is_unrivaled(row, rays_of_row, all_rows))
}

fn Incidence.is_unrivaled(self, row: Size, rays_of_row: [Indexes], all_rows: Indexes) -> Bool {
  proved require @is_valid() and row < @row_count and all_rows == range_list(0, @row_count)
  proved require rays_of_row.size == @row_count
  proved require every other, face in rays_of_row { @is_face(face, other) }
  claim result == @is_facet(row)

  ray_count = @rows_of_ray.size
  face = rays_of_row[row]
  proof face_size_shows_flatness(self, face, row)
  if face.size == ray_count { return false }

  prove every rival, other in rays_of_row {
    @yields_to(row, rival)
      == ((other.size > face.size or (other.size == face.size and rival < row))
        and other.size < ray_count
        and every ray in face { other.has(ray) })
  } by {
    face_size_shows_flatness(self, other, rival)
    face_sizes_compare(self, face, row, other, rival)
  }

  // A row that has this whole face goes through any one of its rays.
  rarest = face.min_by(ray => @rows_of_ray[ray].size)
  rivals = if rarest is some(ray) { @rows_of_ray[ray][..] } else { all_rows[..] }

  not rivals.any(rival => {
    other = rays_of_row[rival]
    is_preferred = other.size > face.size or (other.size == face.size and rival < row)
    is_preferred and other.size < ray_count and is_subset(face, other)
  })
}

// Returns the rays on each row. A row that isn't wanted gets an empty list.
fn Incidence.rays_of_rows(self, is_wanted: [Bool]) -> List<Indexes> {
  proved require @is_valid() and is_wanted.size == @row_count
  claim result.size == @row_count
  claim every row in 0..@row_count {
    if is_wanted[row] { @is_face(result[row], row) }
  }

  var rays_of_row = List<Indexes>.filled(@row_count, [])
  for ray, rows in @rows_of_ray {
    for at, row in rows {
      invariant every other, rays in rays_of_row {
        if is_wanted[other] { @lists_face(rays, other, ray + Int(rows[..at].has(other))) }
      }

      if is_wanted[row] { rays_of_row[row].push(ray) }
    }
  }

  rays_of_row
}

pub fn first_indexes(count: Size) -> Indexes {
  claim every index in 0..count { result.has(index) }

  List<Size>.filled_by(count, index => index)
}

fn has_index(indexes: Indexes, index: Size) -> Bool {
  proved require is_ascending(indexes)
  claim result == indexes.has(index)

  indexes.get(indexes.partition_point(other => other < index)) == index
}

fn is_subset(part: Indexes, whole: Indexes) -> Bool {
  proved require is_ascending(whole)
  claim result == every index in part { whole.has(index) }

  part.all(index => has_index(whole, index))
}

// The claims above are written in these terms.

pub spec fn is_ascending(indexes: [Size]) -> Bool {
  every j in 0..indexes.size {
    every i in 0..j { indexes[i] < indexes[j] }
  }
}

pub spec fn are_indexes(indexes: [Size], count: Int) -> Bool {
  is_ascending(indexes) and every index in indexes { index < count }
}

// Whether it gives each row's position in `kept`, and none for a row that isn't there.
spec fn are_positions_in(positions: [Size?], kept: [Size]) -> Bool {
  (every at, row in kept { row < positions.size and positions[row] == at })
    and every row, position in positions {
      if position is some(at) { at < kept.size and kept[at] == row }
    }
}

pub spec fn Incidence.is_valid(self) -> Bool {
  every rows in @rows_of_ray { are_indexes(rows, @row_count) }
}

pub spec fn Incidence.ray_count(self) -> Int { @rows_of_ray.size }

pub spec fn Incidence.is_on(self, ray: Int, row: Int) -> Bool {
  opaque

  0 <= ray < @ray_count() and any listed in @rows_of_ray[ray] { listed == row }
}

// Whether these are just the rays that lie on the row.
spec fn Incidence.is_face(self, rays: [Size], row: Int) -> Bool {
  @lists_face(rays, row, @ray_count())
}

// The same, for the rays before `end`.
spec fn Incidence.lists_face(self, rays: [Size], row: Int, end: Int) -> Bool {
  are_indexes(rays, end) and (every ray in rays { @is_on(ray, row) }) and every ray in 0..end {
    if @is_on(ray, row) { rays.has(ray) }
  }
}

pub spec fn Incidence.is_flat(self, row: Int) -> Bool {
  every ray in 0..@ray_count() { @is_on(ray, row) }
}

pub spec fn Incidence.is_within(self, row: Int, other: Int) -> Bool {
  every ray in 0..@ray_count() {
    if @is_on(ray, row) { @is_on(ray, other) }
  }
}

// Whether the rival has a larger face that includes the row's, or is an earlier row for the same
// one.
pub spec fn Incidence.yields_to(self, row: Int, rival: Int) -> Bool {
  not @is_flat(rival) and @is_within(row, rival) and (rival < row or not @is_within(rival, row))
}

pub spec fn Incidence.is_facet(self, row: Int) -> Bool {
  not @is_flat(row) and every rival in 0..@row_count { not @yields_to(row, rival) }
}

// Whether it has the face of each row that the ray lies on.
spec fn Incidence.lists_faces_at(self, rays_of_row: [Indexes], ray: Int) -> Bool {
  0 <= ray < @ray_count() and every row in @rows_of_ray[ray] {
    row < rays_of_row.size and @is_face(rays_of_row[row], row)
  }
}

pub spec fn Incidence.shared_row_count(self, ray: Int, other: Int) -> Int {
  opaque

  if 0 <= ray < @ray_count() { @rows_of_ray[ray].count(row => @is_on(other, row)) } else { 0 }
}

// Whether the ray lies on all the rows that the other two share.
pub spec fn Incidence.is_between(self, ray: Int, outer: Int, inner: Int) -> Bool {
  every row in 0..@row_count {
    if @is_on(outer, row) and @is_on(inner, row) { @is_on(ray, row) }
  }
}

// It may have others too.
spec fn Incidence.lists_rays_between(self, rays: [Size], edge: Edge) -> Bool {
  (every ray in rays { ray < @ray_count() }) and every ray in 0..@ray_count() {
    if @is_between(ray, edge.outer, edge.inner) { rays.has(ray) }
  }
}

pub spec fn Incidence.are_adjacent(self, outer: Int, inner: Int) -> Bool {
  opaque

  every ray in 0..@ray_count() {
    ray == outer or ray == inner or not @is_between(ray, outer, inner)
  }
}

pub spec fn Incidence.is_crossing_edge(self, edge: Edge, sides: [Int]) -> Bool {
  edge.outer < sides.size
    and edge.inner < sides.size
    and sides[edge.inner] < 0 < sides[edge.outer]
    and @are_adjacent(edge.outer, edge.inner)
}

// Whether these are the crossing edges from the rays before `end`, with none repeated.
pub spec fn Incidence.lists_crossing_edges(
  self,
  edges: [Edge],
  sides: [Int],
  rank: Int,
  end: Int,
) -> Bool {
  end <= sides.size
    and edges.all_distinct(edge => edge)
    and (every edge in edges { @is_crossing_edge(edge, sides) and edge.outer < end })
    and every outer in 0..end {
      every inner in 0..sides.size {
        if sides[inner] < 0 < sides[outer]
            and @are_adjacent(outer, inner)
            and @shared_row_count(outer, inner) >= rank - 2 {
          has_edge(edges, outer, inner)
        }
      }
    }
}

pub spec fn has_edge(edges: [Edge], outer: Int, inner: Int) -> Bool {
  any edge in edges { edge.outer == outer and edge.inner == inner }
}

// Whether these are just the rays whose counts have reached `needed`, with none repeated.
spec fn lists_counts_from(rays: [Size], counts: [Int], needed: Int) -> Bool {
  rays.all_distinct(ray => ray)
    and (every ray in rays { ray < counts.size and counts[ray] >= needed })
    and every ray, count in counts {
      if count >= needed { rays.has(ray) }
    }
}
