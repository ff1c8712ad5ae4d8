// Why cutting a cone only has to add a ray for each edge that's crossed, and why the tests in
// incidence.stet let every edge through. Nothing here runs.

import ../exact/ideal { Ideal, length_is_positive, mix, nonzero_solution }
import ../exact/vector { Vector, points_along, product }
import ./duality { agree, are_extreme, is_not_cut_off }
import ./frame { Frame, is_orthogonal }
import ./incidence { fewer_pass }
import ./moves { outweighed, steepest, sum_through, tells_apart, tilted }

// Whether some inequality that the whole cone meets goes through just these two rays.
pub spec fn spans_edge(width: Int, generators: Frame, first: Int, second: Int) -> Bool {
  opaque

  any row: Ideal {
    row.fits(width) and touches_only(row, generators, first, second)
  }
}

spec fn touches_only(row: Ideal, generators: Frame, first: Int, second: Int) -> Bool {
  generators.allows(row) and every at, ray in generators.rays {
    (product(ray, row) == 0) == (at == first or at == second)
  }
}

// Whether the ray points the same way as the mix of the other two that lies on the row.
pub spec fn is_crossing(ray: Vector, row: Vector, outer: Vector, inner: Vector) -> Bool {
  points_along(ray, -product(inner, row.ideal()), outer, product(outer, row.ideal()), inner)
}

// Whether `kept` has each ray that meets the row, and one for each edge that crosses it.
pub spec fn has_all_that_is_left(
  kept: [Vector],
  width: Int,
  generators: Frame,
  row: Vector,
) -> Bool {
  (every ray in generators.rays {
    if product(ray, row.ideal()) <= 0 { kept.has(ray) }
  })
    and every i, outer in generators.rays {
      every j, inner in generators.rays {
        if product(inner, row.ideal()) < 0 < product(outer, row.ideal())
            and spans_edge(width, generators, i, j) {
          any ray in kept { is_crossing(ray, row, outer, inner) }
        }
      }
    }
}

// The main lemma of the double description method.
pub proof fn crossings_are_enough(
  width: Int,
  rows: Frame,
  generators: Frame,
  row: Vector,
  kept: Frame,
  x: Ideal,
  y: Ideal,
) {
  require agree(width, rows, generators), are_extreme(generators.rays, rows.rays)
  require row.entries.size == width, is_orthogonal(generators.lines, row.ideal())
  require kept.lines == generators.lines, has_all_that_is_left(kept.rays, width, generators, row)
  require x.fits(width), rows.allows(x), product(row, x) <= 0, y.fits(width), kept.allows(y)
  claim x.dot(y) <= 0

  if generators.allows(y) { return }

  // Tilted against the row, y touches one outer ray and cuts off none of that ray's neighbors. So
  // it cuts off no ray at all.
  rays = generators.rays
  down = row.ideal().neg()
  top = steepest(y, down, rays)
  level = tilted(y, down, rays[top])
  prove is_orthogonal(generators.lines, level) and product(rays[top], level) == 0
  if not generators.allows(level) {
    next = uphill_neighbor(width, rows, generators, top, level)
    prove product(rays[next], row.ideal()) <= 0
    prove product(rays[next], row.ideal()) < 0
    prove any ray in kept.rays { is_crossing(ray, row, rays[top], rays[next]) }
    prove -product(rays[next], row.ideal()) * product(rays[top], y)
        + product(rays[top], row.ideal()) * product(rays[next], y)
      <= 0
  }

  is_not_cut_off(width, rows, generators, x, level)
}

// If any ray is higher than this one, then so is one of its neighbors.
spec fn uphill_neighbor(
  width: Int,
  rows: Frame,
  generators: Frame,
  from: Int,
  height: Ideal,
) -> Int {
  opaque

  require agree(width, rows, generators), are_extreme(generators.rays, rows.rays)
  require 0 <= from < generators.rays.size, product(generators.rays[from], height) == 0
  require height.fits(width), is_orthogonal(generators.lines, height), not generators.allows(height)
  decreases generators.rays.count(ray => product(ray, height) > 0)
  claim 0 <= result < generators.rays.size and product(generators.rays[result], height) > 0
  claim spans_edge(width, generators, from, result)

  // This face has the starting ray, and otherwise only higher ones.
  rays = generators.rays
  corner = row_touching(width, rows, generators, from)
  to = steepest(height, corner, rays)
  face = tilted(height, corner, rays[to])
  prove generators.allows(face) and product(rays[from], face) == 0 and product(rays[to], face) == 0
  prove every at, ray in rays {
    at == from or product(ray, face) < 0 or product(ray, height) > 0
  }

  third = range_list(0, rays.size)
    .find_where(at => at != from and at != to and product(rays[at], face) == 0)
  if third is some(other) {
    // It's more than an edge, so try a height by which only some of its rays are higher.
    split = splitter(width, rows, generators, from, to, other)
    narrower = outweighed(split, face, rays)
    fewer_pass(rays, ray => product(ray, narrower) > 0, ray => product(ray, height) > 0)
    return uphill_neighbor(width, rows, generators, from, narrower)
  }

  prove touches_only(face, generators, from, to)
  to
}

spec fn row_touching(width: Int, rows: Frame, generators: Frame, at: Int) -> Ideal {
  opaque

  require agree(width, rows, generators), are_extreme(generators.rays, rows.rays)
  require 0 <= at < generators.rays.size
  claim result.fits(width) and touches_only(result, generators, at, at)

  sum_through(generators.rays[at].ideal(), rows.rays, width)
}

// Returns a height that's 0 at the first of three rays, and positive at just one of the others.
spec fn splitter(
  width: Int,
  rows: Frame,
  generators: Frame,
  first: Int,
  second: Int,
  third: Int,
) -> Ideal {
  opaque

  require agree(width, rows, generators), are_extreme(generators.rays, rows.rays)
  require 0 <= first < generators.rays.size,
    0 <= second < generators.rays.size,
    0 <= third < generators.rays.size,
    second != third
  claim result.fits(width) and is_orthogonal(generators.lines, result)
  claim product(generators.rays[first], result) == 0
  claim (product(generators.rays[second], result) > 0)
    != (product(generators.rays[third], result) > 0)

  rays = generators.rays
  a = row_between(rows.rays, rays[second].ideal(), rays[third].ideal()).ideal()
  b = row_between(rows.rays, rays[third].ideal(), rays[second].ideal()).ideal()
  prove generators.allows(a) and generators.allows(b)
  if product(rays[first], a) == 0 { return a.neg() }
  mix(product(rays[first], a), b, -product(rays[first], b), a)
}

spec fn row_between(rows: [Vector], x: Ideal, y: Ideal) -> Vector {
  opaque

  require tells_apart(rows, x, y)
  claim rows.has(result) and product(result, x) == 0 and product(result, y) != 0

  rows[rows.find_where(row => product(row, x) == 0 and product(row, y) != 0) else 0]
}

// Whether `shared` has each row that both rays lie on.
pub spec fn has_shared_rows(
  shared: [Vector],
  rows: [Vector],
  first: Vector,
  second: Vector,
) -> Bool {
  every row in rows {
    if product(row, first.ideal()) == 0 and product(row, second.ideal()) == 0 { shared.has(row) }
  }
}

// No third ray lies on all of an edge's rows, and it has enough rows to leave only two dimensions.
pub proof fn edge_passes_both_tests(
  width: Int,
  rows: Frame,
  generators: Frame,
  first: Int,
  second: Int,
  shared: [Vector],
) {
  require agree(width, rows, generators),
    0 <= first < generators.rays.size,
    0 <= second < generators.rays.size
  require spans_edge(width, generators, first, second),
    has_shared_rows(shared, rows.rays, generators.rays[first], generators.rays[second])
  claim every at, ray in generators.rays {
    at == first or at == second or not is_orthogonal(shared, ray.ideal())
  }

  claim shared.size + rows.lines.size + generators.lines.size + 2 >= width

  rays = generators.rays
  middle = mix(1, rays[first].ideal(), 1, rays[second].ideal())
  prove rows.allows(middle)
    and every row in rows.rays { product(row, middle) < 0 or shared.has(row) }
  prove every face: Ideal {
    if face.fits(width) and touches_only(face, generators, first, second) {
      every ray in rays {
        if is_orthogonal(shared, ray.ideal()) { product(ray, face) == 0 }
      }
    }
  } by {
    prove every ray in rays {
      if is_orthogonal(shared, ray.ideal()) { product(ray, face) == 0 }
    } by {
      is_not_cut_off(
        width,
        rows,
        generators,
        outweighed(ray.ideal().neg(), middle, rows.rays),
        face,
      )
    }
  }

  // With fewer rows, they'd allow a step from the edge's middle at right angles to the edge.
  equations = shared + rows.lines + generators.lines + [rays[first], rays[second]]
  if equations.size >= width { return }
  aside = nonzero_solution(equations.map(equation => equation.ideal()), width)
  length_is_positive(aside)
  prove is_orthogonal(shared, aside)
    and is_orthogonal(rows.lines, aside)
    and is_orthogonal(generators.lines, aside)
  prove product(rays[first], aside) == 0 and product(rays[second], aside) == 0
  prove every face: Ideal {
    not (face.fits(width) and touches_only(face, generators, first, second))
  } by {
    step = if face.dot(aside) >= 0 { aside } else { aside.neg() }
    point = outweighed(step, middle, rows.rays)
    prove point.dot(step) > 0 and point.dot(face) >= 0
    is_not_cut_off(width, rows, generators, point, outweighed(step, face, rays))
  }
}
