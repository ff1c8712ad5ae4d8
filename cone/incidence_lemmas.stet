// Counting arguments about faces.

part of incidence

proof fn face_size_shows_flatness(incidence: Incidence, face: [Size], row: Int) {
  require incidence.is_face(face, row)
  claim face.size <= incidence.ray_count()
  claim incidence.is_flat(row) == (face.size == incidence.ray_count())

  pigeonhole_in_range(face, ray => ray, 0, incidence.ray_count())
  if incidence.is_flat(row) {
    pigeonhole(range_list(0, incidence.ray_count()), ray => ray, face)
  }
}

proof fn face_sizes_compare(
  incidence: Incidence,
  face: [Size],
  row: Int,
  other: [Size],
  rival: Int,
) {
  require incidence.is_face(face, row), incidence.is_face(other, rival)
  claim incidence.is_within(row, rival) == every ray in face { other.has(ray) }
  claim if incidence.is_within(row, rival) {
    face.size <= other.size and incidence.is_within(rival, row) == (face.size == other.size)
  }

  if incidence.is_within(row, rival) { pigeonhole(face, ray => ray, other) }
  if incidence.is_within(rival, row) { pigeonhole(other, ray => ray, face) }
}

// Each face but the whole cone is part of a facet, which this finds.
pub spec fn Incidence.facet_around(self, row: Int) -> Int {
  opaque

  require 0 <= row < @row_count, not @is_flat(row)
  decreases (range_list(0, @ray_count()).count(ray => not @is_on(ray, row)), row)
  claim 0 <= result < @row_count and @is_facet(result) and @is_within(row, result)

  better = range_list(0, @row_count).find_where(rival => @yields_to(row, rival)) else return row
  rays = range_list(0, @ray_count())
  fewer_pass(rays, ray => not @is_on(ray, better), ray => not @is_on(ray, row))
  prove every ray in 0..@ray_count() {
    if @is_on(ray, better) { rays[ray] == ray }
  }

  @facet_around(better)
}

pub proof fn fewer_pass<T: Exact>(items: [T], strict: fn(T) -> Bool, loose: fn(T) -> Bool) {
  require every item in items {
    if strict(item) { loose(item) }
  }

  claim items.count(strict) <= items.count(loose)
  claim if any item in items { loose(item) and not strict(item) } {
    items.count(strict) < items.count(loose)
  }

  if items.size > 0 { fewer_pass(items[..items.size - 1], strict, loose) }
}

proof fn third_ray_shares_as_many(incidence: Incidence, outer: Int, inner: Int) {
  require incidence.is_valid(), 0 <= outer < incidence.ray_count()
  claim every ray in 0..incidence.ray_count() {
    if incidence.is_between(ray, outer, inner) {
      incidence.shared_row_count(outer, ray) >= incidence.shared_row_count(outer, inner)
    }
  }
}
