// The cone over a square, whose corners are numbered in order around it.
const square = Incidence { row_count: 4, rows_of_ray: [[0, 3], [0, 1], [1, 2], [2, 3]] }

test "cutting off a square's corner crosses two sides, and not the diagonal" {
  expect square.crossing_edges([1, -1, -1, -1], 3).map(edge => edge.inner) == [1, 3]
  expect square.crossing_edges([1, 0, -1, 0], 3).is_empty()
}

test "a diagonal isn't an edge even if its ends share enough rows" {
  // The base of this pyramid is given twice, as rows 4 and 5.
  pyramid = Incidence {
    row_count: 6,
    rows_of_ray: [[0, 3, 4, 5], [0, 1, 4, 5], [1, 2, 4, 5], [2, 3, 4, 5], [0, 1, 2, 3]],
  }

  expect pyramid.crossing_edges([1, -1, -1, -1, -1], 4).map(edge => edge.inner).sorted()
    == [1, 3, 4]
  expect pyramid.facet_rows() == [0, 1, 2, 3, 4]
}

test "a wedge's two rays are adjacent, though they share no row" {
  wedge = Incidence { row_count: 2, rows_of_ray: [[0], [1]] }
  expect wedge.crossing_edges([-1, 1], 2) == [Edge { outer: 1, inner: 0 }]
}

test "a row that touches a corner, nothing or everything isn't a facet" {
  var incidence = copy square
  for sides in [[0, -1, -1, -1], [-1, -1, -1, -1], [0, 0, 0, 0]] { incidence.add_row(sides) }
  incidence.keep_rows(incidence.facet_rows())
  expect incidence == square
}

test "the facet of a single ray is the origin" {
  expect Incidence { row_count: 3, rows_of_ray: [[0]] }.facet_rows() == [1]
}
