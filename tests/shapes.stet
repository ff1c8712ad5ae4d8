// Fixed vectors and regions that several tests use. This isn't a .tests file, so that the
// scripts in test/ can import it too. The model has helpers of its own.

import polyhedra { Constraint, Direction, Point, Polyhedron }

// Returns 1 on this axis, and 0 on the others.
pub fn unit(dimensions: Size, axis: Int) -> List<Int> {
  List.filled_by(dimensions, i => Int(i == axis))
}

pub fn units(dimensions: Size) -> List<List<Int>> {
  List.filled_by(dimensions, axis => unit(dimensions, axis))
}

pub fn origin(dimensions: Size) -> Point { Point(List.filled(dimensions, 0)) }

pub fn segment_to(end: [Int]) -> Polyhedron {
  Polyhedron.from_generators(end.size, [origin(end.size), Point(end)])
}

pub fn polygon(corners: [[Int; 2]], rays: [[Int; 2]] = [], lines: [[Int; 2]] = []) -> Polyhedron {
  Polyhedron.from_generators(
    2,
    corners.map(corner => Point(corner)),
    rays.map(ray => Direction(ray)),
    lines.map(line => Direction(line)),
  )
}

// x >= 0 and y >= 0.
pub fn quadrant() -> Polyhedron {
  Polyhedron.from_constraints(2, [Constraint.at_least([1, 0], 0), Constraint.at_least([0, 1], 0)])
}

// The part of the quadrant where 2x + y <= 5.
pub fn triangle() -> Polyhedron {
  Polyhedron.from_constraints(2, quadrant().constraints() + [Constraint.at_most([2, 1], 5)])
}

pub data Interval { low: Int, high: Int }

// Keeps each quantity within its interval.
pub fn box_sides(ranges: [Interval]) -> List<Constraint> {
  var sides = List<Constraint>()
  for axis, range in ranges {
    normal = unit(ranges.size, axis)
    sides.extend([Constraint.at_least(normal, range.low), Constraint.at_most(normal, range.high)])
  }

  sides
}

// Keeps each quantity between -radius and radius.
pub fn cube_sides(dimensions: Size, radius: Int) -> List<Constraint> {
  box_sides(List.filled(dimensions, Interval { low: -radius, high: radius }))
}

// Points on the curve (t, t^2, t^3, …). No region with as many corners has more sides.
pub fn cyclic(dimensions: Size, count: Size) -> Polyhedron {
  points = List.filled_by(count, t => Point(List.filled_by(dimensions, axis => t.pow(axis + 1))))
  Polyhedron.from_generators(dimensions, points)
}

// Prints a region's points, rays and lines.
pub fn generators(region: Polyhedron) -> Text {
  "{region.points()} {region.rays()} {region.lines()}"
}
