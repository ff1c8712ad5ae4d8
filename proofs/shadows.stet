// Why `project` and `forget` lose no point and add none.

part of polyhedra

proof fn selecting_gives_the_shadow(region: Polyhedron, axes: [Int], shadow: Cone) {
  spec last = region.dimensions()

  require shadow.width == axes.size + 1
  require every x: Ideal { shadow.has(x) == region.cone.has_selection(x, axes + [last]) }

  claim stays_upright(shadow)
  claim every x: Ideal {
    region.casts_shadow_at(x, axes) == (is_position(x, axes.size) and shadow.has(x))
  }

  prove every x: Ideal {
    every source: Source {
      if region.cone.has(source.point) and source.gives(x, axes + [last]) {
        x.at(axes.size) == 0 or region.casts_shadow_at(x, axes)
      }
    }
  }

  prove every x: Ideal {
    every point: Ideal {
      if is_position(x, axes.size)
          and region.includes(point)
          and (every i, axis in axes {
            x.at(i) * point.at(last) == point.at(axis) * x.at(axes.size)
          }) {
        shadow.has(x)
      }
    }
  } by {
    region.cone.has_selection_of(point.at(last), x, x.at(axes.size), point, axes + [last])
  }
}

proof fn adding_lines_frees_the_axes(region: Polyhedron, axes: [Int], free: Frame, cone: Cone) {
  require cone.width == region.cone.width,
    free.fits(cone.width),
    free.rays.is_empty(),
    free.lines.size == axes.size
  require every at, axis in axes {
    0 <= axis < region.dimensions() and every y: Ideal { product(free.lines[at], y) == y.at(axis) }
  }

  require every row: Ideal {
    cone.meets(row) == (region.cone.meets(row) and free.allows(row))
  }

  claim stays_upright(cone)
  claim every x: Ideal {
    region.includes_apart_from(x, axes) == (is_position(x, region.dimensions()) and cone.has(x))
  }

  last = region.dimensions()
  prove every row: Ideal {
    free.allows(row) == every axis in axes { row.at(axis) == 0 }
  }

  last_coordinate_of(region.cone)
  region.cone.has_what_it_spans()
  cone.has_what_it_spans()
  prove every x: Ideal {
    if is_position(x, last) and cone.has(x) { region.includes_apart_from(x, axes) }
  } by {
    parts = parts_of(x, region.cone.generators, free, cone.width)
    prove every i in 0..=last { axes.has(i) or parts.first.at(i) == parts.scale * x.at(i) } by {
      prove free.allows(Ideal.unit(i)) and free.allows(Ideal.unit(i).neg())
    }

    prove parts.first.at(last) == parts.scale * x.at(last) and region.includes(parts.first)
  }

  prove every x: Ideal {
    every point: Ideal {
      if is_position(x, last)
          and region.includes(point)
          and (every i in 0..last {
            axes.has(i) or x.at(i) * point.at(last) == point.at(i) * x.at(last)
          }) {
        spans(cone.generators, cone.width, x)
      }
    }
  } by {
    prove every row: Ideal {
      if cone.meets(row) { x.dot(row) <= 0 }
    } by {
      gap = ideal.mix(point.at(last), x, -x.at(last), point)
      prove every i in 0..=last { axes.has(i) or gap.at(i) == 0 }
      ideal.dot_is_zero_without_overlap(row, gap, cone.width)
      prove point.dot(row) <= 0
    }
  }
}
