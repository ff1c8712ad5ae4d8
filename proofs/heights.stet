// Why a region's generators settle a formula's best value.

part of polyhedra

// How much higher one corner is than another, times both of their denominators.
spec fn rise(corner: Vector, other: Vector, up: Vector) -> Int {
  last = up.entries.size - 1
  product(up, corner.ideal()) * other.ideal().at(last)
    - product(up, other.ideal()) * corner.ideal().at(last)
}

spec fn is_first_highest(best: Int, corners: [Vector], up: Vector) -> Bool {
  0 <= best < corners.size and every at, corner in corners {
    rise(corners[best], corner, up) >= if at < best { 1 } else { 0 }
  }
}

proof fn rising_is_transitive(corners: [Vector], best: Int, next: Vector, up: Vector) {
  spec last = up.entries.size - 1

  require is_first_highest(best, corners, up), next.ideal().at(last) > 0
  require every corner in corners { corner.ideal().at(last) > 0 }

  claim if rise(next, corners[best], up) > 0 {
    every corner in corners { rise(next, corner, up) > 0 }
  } by {
    prove every corner in corners { rise(next, corner, up) > 0 } by {
      prove rise(next, corner, up) * corners[best].ideal().at(last)
        == rise(next, corners[best], up) * corner.ideal().at(last)
          + rise(corners[best], corner, up) * next.ideal().at(last)
    }
  }
}

spec fn Polyhedron.directions(self) -> Frame {
  Frame { lines: @cone.generators.lines, rays: @cone.generators.rays.filter(is_direction) }
}

proof fn a_direction_never_leaves(region: Polyhedron, directions: Frame, way: Vector) {
  require directions == region.directions(), way.entries.size == region.cone.width
  require every row: Ideal {
    if directions.allows(row) { product(way, row) <= 0 }
  }

  claim is_direction(way)
  claim every x: Ideal {
    every distance: Distance {
      if region.includes(x) and distance.steps >= 0 {
        region.includes(ideal.mix(1, x, distance.steps, way.ideal()))
      }
    }
  }

  last = region.dimensions()
  rows = region.cone.constraints
  prove directions.allows(Ideal.unit(last)) and directions.allows(Ideal.unit(last).neg())
  prove way.ideal().at(last) == 0
  prove every row in rows.rays { directions.allows(row.ideal()) }
  prove every row in rows.lines {
    directions.allows(row.ideal()) and directions.allows(row.ideal().neg())
  }

  prove rows.allows(way.ideal())
}

proof fn the_highest_corner_is_best(
  region: Polyhedron,
  goal: Formula,
  sense: Int,
  up: Vector,
  at: Int,
  value: Fraction,
) {
  spec corners = region.cone.generators.rays.filter(is_point)

  require goal.dimensions() == region.dimensions(), up.entries.size == region.cone.width
  require every x: Ideal { product(up, x) == sense * product(goal.row, x) }
  require region.directions().allows(up.ideal()), is_first_highest(at, corners, up)
  require goal.compare_at(corners[at].ideal(), value) == 0

  claim every earlier in corners[..at] { goal.compare_at(earlier.ideal(), value) != 0 }
  claim every x: Ideal {
    if region.includes(x) { sense * goal.compare_at(x, value) <= 0 }
  }

  // This row says that a point is no higher than the best corner.
  (last, best) = (region.dimensions(), corners[at].ideal())
  ceiling = ideal.mix(best.at(last), up.ideal(), -product(up, best), Ideal.unit(last))
  prove best.at(last) > 0
  prove every x: Ideal {
    x.dot(ceiling) == best.at(last) * product(up, x) - product(up, best) * x.at(last)
  }

  prove every corner in corners { product(corner, ceiling) == -rise(corners[at], corner, up) }
  prove every ray in region.cone.generators.rays { product(ray, ceiling) <= 0 } by {
    if is_point(ray) { prove corners.has(ray) } else { prove region.directions().rays.has(ray) }
  }

  prove region.cone.meets(ceiling)
  region.cone.meets_what_its_points_do(ceiling)
  prove every x: Ideal {
    sign_of(sense * goal.compare_at(x, value)) == sign_of(x.dot(ceiling))
  } by {
    goal.compares_as_heights_do(value, sense, best, x)
  }
}
