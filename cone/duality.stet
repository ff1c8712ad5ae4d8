// What it means for constraints and generators to describe the same cone, and what follows from
// that. Nothing here runs.

import ../exact/ideal { Ideal }
import ../exact/vector { Vector, product }
import ./frame { Frame, allowing_is_mutual, is_orthogonal }
import ./moves { outweighed, steepest, sum_through, tells_apart, tilted }

// Whether the two frames describe the same cone.
pub spec fn agree(width: Int, rows: Frame, generators: Frame) -> Bool {
  width >= 0
    and rows.fits(width)
    and generators.fits(width)
    and rows.allows_all(generators)
    and leaves_no_gap(width, rows, generators)
}

// Whether no inequality y that all the generators meet cuts off an x that the rows allow.
pub spec fn leaves_no_gap(width: Int, rows: Frame, generators: Frame) -> Bool {
  opaque

  every x: Ideal {
    every y: Ideal {
      if x.fits(width) and y.fits(width) and rows.allows(x) and generators.allows(y) {
        x.dot(y) <= 0
      }
    }
  }
}

// Whether x meets every inequality that all the generators do.
pub spec fn spans(generators: Frame, width: Int, x: Ideal) -> Bool {
  opaque

  x.fits(width) and every y: Ideal {
    if y.fits(width) and generators.allows(y) { x.dot(y) <= 0 }
  }
}

// Whether each ray lies on some row that any other doesn't, and none lies on all the rows. With the
// two lists exchanged, this says that each row is a different facet.
pub spec fn are_extreme(rays: [Vector], rows: [Vector]) -> Bool {
  opaque

  (every ray in rays { not is_orthogonal(rows, ray.ideal()) }) and every i, ray in rays {
    every j, other in rays { i == j or tells_apart(rows, ray.ideal(), other.ideal()) }
  }
}

pub proof fn agreeing_is_mutual(width: Int, a: Frame, b: Frame) {
  claim agree(width, a, b) == agree(width, b, a)
}

pub proof fn is_not_cut_off(width: Int, rows: Frame, generators: Frame, x: Ideal, y: Ideal) {
  require leaves_no_gap(width, rows, generators), x.fits(width), y.fits(width)
  require rows.allows(x), generators.allows(y)
  claim x.dot(y) <= 0
}

// Other rows allow a whole cone exactly when they allow its generators.
pub proof fn generators_stand_for_all(width: Int, rows: Frame, generators: Frame, others: Frame) {
  require agree(width, rows, generators), others.fits(width)
  claim others.allows_all(generators) == every x: Ideal {
    if x.fits(width) and rows.allows(x) { others.allows(x) }
  }

  allowing_is_mutual(others, generators)
  if others.allows_all(generators) {
    prove every x: Ideal {
      if x.fits(width) and rows.allows(x) { others.allows(x) }
    } by {
      prove every row in others.lines { product(row, x) == 0 } by {
        is_not_cut_off(width, rows, generators, x, row.ideal())
        is_not_cut_off(width, rows, generators, x, row.ideal().neg())
      }
    }
  } else {
    prove every line in generators.lines {
      line.ideal().fits(width)
        and line.ideal().neg().fits(width)
        and rows.allows(line.ideal())
        and rows.allows(line.ideal().neg())
    }
  }
}

// Which rays are extreme doesn't depend on how the cone's constraints are written.
pub proof fn extreme_for_other_rows(width: Int, generators: Frame, rows: Frame, others: Frame) {
  require rows.fits(width), rows.allows_all(generators), agree(width, others, generators)
  require are_extreme(generators.rays, rows.rays)
  claim are_extreme(generators.rays, others.rays)

  rays = generators.rays
  prove every ray in rays { not is_orthogonal(others.rays, ray.ideal()) } by {
    others_tell_apart(width, generators, rows, others, Ideal {}, ray.ideal())
  }

  prove every i, ray in rays {
    every j, other in rays {
      i == j or tells_apart(others.rays, ray.ideal(), other.ideal())
    }
  } by {
    others_tell_apart(width, generators, rows, others, ray.ideal(), other.ideal())
  }
}

// Otherwise the other rows would allow a step from x away from y, and these don't.
proof fn others_tell_apart(
  width: Int,
  generators: Frame,
  rows: Frame,
  others: Frame,
  x: Ideal,
  y: Ideal,
) {
  require rows.fits(width), rows.allows_all(generators), agree(width, others, generators)
  require x.fits(width), y.fits(width), others.allows(x), others.allows(y)
  claim if tells_apart(rows.rays, x, y) { tells_apart(others.rays, x, y) }

  if tells_apart(others.rays, x, y) { return }
  if rows.rays.first_where(row => product(row, x) == 0 and product(row, y) != 0) is some(row) {
    is_not_cut_off(width, others, generators, outweighed(y.neg(), x, others.rays), row.ideal())
  }
}

// Whether these equalities imply the old ones, and each old inequality that all the rays lie on.
pub spec fn keeps_each_equality(kept: [Vector], rows: Frame, rays: [Vector]) -> Bool {
  every x: Ideal {
    if is_orthogonal(kept, x) {
      is_orthogonal(rows.lines, x) and every row in rows.rays {
        if is_orthogonal(rays, row.ideal()) { product(row, x) == 0 }
      }
    }
  }
}

// Whether, as well, the face of any other old inequality is part of a kept one's.
spec fn keeps_each_facet(kept: Frame, rows: Frame, rays: [Vector]) -> Bool {
  keeps_each_equality(kept.lines, rows, rays)
    and (every facet in kept.rays { not is_orthogonal(rays, facet.ideal()) })
    and every row in rows.rays {
      is_orthogonal(rays, row.ideal())
        or any facet in kept.rays { not tells_apart(rays, row.ideal(), facet.ideal()) }
    }
}

pub proof fn facets_are_enough(width: Int, rows: Frame, generators: Frame, kept: Frame) {
  require agree(width, rows, generators), kept.fits(width), kept.allows_all(generators)
  require keeps_each_facet(kept, rows, generators.rays)
  claim agree(width, kept, generators)

  prove every x: Ideal {
    if x.fits(width) and kept.allows(x) { rows.allows(x) }
  } by {
    facets_imply_the_rest(width, rows, generators, kept, x)
  }
}

// If x broke a row, the path to it from the cone's middle would leave the cone at a point that's on
// some row but on no facet.
proof fn facets_imply_the_rest(width: Int, rows: Frame, generators: Frame, kept: Frame, x: Ideal) {
  require agree(width, rows, generators), kept.fits(width), kept.allows_all(generators)
  require keeps_each_facet(kept, rows, generators.rays), x.fits(width), kept.allows(x)
  claim rows.allows(x)

  if rows.allows(x) { return }
  rays = generators.rays
  middle = middle_of(width, generators)
  prove every row in rows.rays { generators.allows(row.ideal()) }
  prove every line in rows.lines { generators.allows_line(line.ideal()) }
  prove rows.allows(middle)
  prove every row in rows.rays { product(row, middle) < 0 or product(row, x) == 0 }
  row = rows.rays[steepest(x, middle, rows.rays)]
  exit = tilted(x, middle, row)
  prove rows.allows(exit) and product(row, exit) == 0
  if kept.rays.first_where(facet => not tells_apart(rays, row.ideal(), facet.ideal()))
      is some(facet) {
    prove generators.allows(facet.ideal())
    prove product(facet, exit) < 0
    is_not_cut_off(
      width,
      rows,
      generators,
      exit,
      outweighed(facet.ideal().neg(), row.ideal(), rays),
    )
  }
}

// The sum of the rays, which only lies on a row if they all do.
pub spec fn middle_of(width: Int, generators: Frame) -> Ideal {
  opaque

  require width >= 0, generators.fits(width)
  claim result.fits(width)
  claim every y: Ideal {
    if generators.allows(y) {
      if is_orthogonal(generators.rays, y) { y.dot(result) == 0 } else { y.dot(result) < 0 }
    }
  }

  prove is_orthogonal(generators.rays, Ideal {})

  sum_through(Ideal {}, generators.rays, width)
}

pub proof fn some_are_extreme(kept: [Vector], rays: [Vector], rows: [Vector]) {
  require are_extreme(rays, rows), every ray in kept { rays.has(ray) }
  require if rays.all_distinct(ray => ray) { kept.all_distinct(ray => ray) }
  claim are_extreme(kept, rows)
}

pub proof fn same_contacts_are_extreme(
  rays: [Vector],
  rows: [Vector],
  old_rays: [Vector],
  old_rows: [Vector],
) {
  require are_extreme(old_rays, old_rows), rays.size == old_rays.size, rows.size == old_rows.size
  require every i in 0..rows.size {
    every j in 0..rays.size {
      (product(rows[i], rays[j].ideal()) == 0) == (product(old_rows[i], old_rays[j].ideal()) == 0)
    }
  }

  claim are_extreme(rays, rows)

  prove every i, ray in rays {
    every j, other in rays { i == j or tells_apart(rows, ray.ideal(), other.ideal()) }
  }
}

pub proof fn rewriting_keeps_agreement(width: Int, frame: Frame, other: Frame, rewritten: Frame) {
  require agree(width, frame, other) or agree(width, other, frame), rewritten.fits(width)
  require every x: Ideal { rewritten.allows(x) == frame.allows(x) }
  claim agree(width, rewritten, other) and agree(width, other, rewritten)

  generators_stand_for_all(width, frame, other, rewritten)
}

pub proof fn spanning_makes_agreement(width: Int, rows: Frame, generators: Frame) {
  require width >= 0, rows.fits(width), generators.fits(width), rows.allows_all(generators)
  require every x: Ideal {
    if x.fits(width) and rows.allows(x) { spans(generators, width, x) }
  }

  claim agree(width, rows, generators)
  claim every x: Ideal {
    spans(generators, width, x) == (x.fits(width) and rows.allows(x))
  }

  prove every row in rows.lines {
    generators.allows(row.ideal()) and generators.allows(row.ideal().neg())
  }
}
