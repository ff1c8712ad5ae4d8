// Convex regions in a few dimensions, held exactly as both inequalities and generators.
//
//     triangle = Polyhedron.from_constraints(2, [
//       Constraint.at_least([1, 0], 0),
//       Constraint.at_least([0, 1], 0),
//       Constraint.at_most([2, 1], 5),
//     ])
//     corners = triangle.points()  // (0, 0), (0, 5) and (5/2, 0)
//
// Nothing is rounded, and nothing overflows. One description can be exponentially larger than the
// other, as a cube has 2n sides and 2^n corners, so limit the size of any input from outside.

pub module

import ./cone/combinations { is_selection, parts_of, source_through }
import ./cone/cone { Cone, Source, are_lifted, implies_those_met, with_gap_at }
import ./cone/duality { spans }
import ./cone/frame {
  Frame, all_fit, are_inequalities_of, is_cleared, is_echelon, is_opposite, is_orthogonal,
}
import ./cone/moves { is_beneath, outweighed, sum_through, tells_apart }
import ./cone/parallel { tightest }
import ./constraint
import ./coordinates { check_dimensions, is_direction, is_point }
import ./exact/farkas { is_combination }
import ./exact/ideal
import ./exact/matrix { Matrix }
import ./exact/number { Number, common_multiple, sign_of }
import ./exact/vector { Vector, product, weighted_sum }
import ./formula

part best_values, steps, widening
part proofs/slices, proofs/shadows, proofs/sums, proofs/redundancy, proofs/images, proofs/heights
part proofs/stops

pub type Constraint = constraint.Constraint
pub type Relation = constraint.Relation
pub type Point = coordinates.Point
pub type Direction = coordinates.Direction
pub type Formula = formula.Formula
pub type Fraction = formula.Fraction
pub type DimensionMismatch = coordinates.DimensionMismatch
pub type ZeroDenominator = coordinates.ZeroDenominator
pub type ZeroFormulaDenominator = formula.ZeroFormulaDenominator
pub type Ideal = ideal.Ideal  // Only claims use this.

// A closed convex region, which may be flat, unbounded or empty. It never changes once it's made.
// Two are `==` exactly when they have the same points, and one can be a Map's key.
pub type Polyhedron {
  // The region is the slice of this cone where the last coordinate is 1. No generator has a
  // negative last coordinate, and an empty region's cone has no generators at all.
  cone: Cone,
} where cone.width > 0 and (has_point(cone.generators) or cone.generators == Frame {})
  claim is_upright(@cone.generators, @cone.width - 1) and stays_upright(@cone)

Polyhedron is Equal

// The answer to `a.contains(b)`. A point that's missed is in b, and outside a.
pub type Containment = yes | misses(Point)

// An axis was named that's negative, or isn't below the number of dimensions.
pub data NoSuchAxis { axis: Int, dimensions: Size }

pub NoSuchAxis is Shown {
  fn text(self) -> Text {
    "there's no axis {@axis} in {@dimensions.with_noun("dimension", "dimensions")}"
  }
}

// Returns the region that has no points.
pub fn Polyhedron.empty(dimensions: Size) -> Polyhedron {
  claim result.dimensions() == dimensions and every x: Ideal { not result.includes(x) }

  Polyhedron { cone: Cone.origin(dimensions + 1) }
}

// Returns the region that has every point.
pub fn Polyhedron.universe(dimensions: Size) -> Polyhedron {
  claim result.dimensions() == dimensions
  claim every x: Ideal { result.includes(x) == is_position(x, dimensions) }

  axes = List.filled_by(dimensions, axis => Vector.unit(dimensions + 1, axis))
  origin = Vector.unit(dimensions + 1, dimensions)
  generators = Frame { lines: axes, rays: [origin] }
  proof axes_span_every_point(generators, dimensions)
  Polyhedron.generated_by(dimensions, generators)
}

// Returns the region whose points meet all these constraints.
pub fn Polyhedron.from_constraints(dimensions: Size, limits: [Constraint]) -> Polyhedron
    fails DimensionMismatch {
  claim fails == limits.any(limit => limit.dimensions() != dimensions)
  claim if succeeds {
    every limit in limits { result.stays_within(limit) }
  }

  claim if succeeds {
    result.dimensions() == dimensions and result.is_described_by(limits)
  }

  check_limits(limits, dimensions)
  Polyhedron.constrained_by(dimensions, rows_of(limits))
}

fn check_limits(limits: [Constraint], dimensions: Size) fails DimensionMismatch {
  claim fails == limits.any(limit => limit.dimensions() != dimensions)

  for limit in limits { check_dimensions(dimensions, limit.dimensions()) }
}

fn rows_of(limits: [Constraint]) -> Frame {
  claim are_rows_of(result, limits)
  claim every x: Ideal {
    result.allows(x) == every limit in limits { limit.allows(x) }
  }

  var rows = Frame {}
  for limit in limits {
    if limit.is_equality { rows.lines.push(limit.row) } else { rows.rays.push(limit.row) }
  }

  rows
}

// Returns the smallest region that has these points, and goes on forever along each ray and both
// ways along each line. With no points it's empty, since the rays and lines have nowhere to start.
pub fn Polyhedron.from_generators(
  dimensions: Size,
  points: [Point],
  rays: [Direction] = [],
  lines: [Direction] = [],
) -> Polyhedron fails DimensionMismatch {
  claim fails
    == (points.any(point => point.dimensions() != dimensions)
      or (rays + lines).any(direction => direction.dimensions() != dimensions))
  claim if succeeds and points.size > 0 {
    (every point in points { result.holds(point) })
      and (every ray in rays { result.cone.constraints.allows(ray.vector.ideal()) })
      and every line in lines { result.cone.constraints.allows_line(line.vector.ideal()) }
  }

  claim if succeeds {
    result.dimensions() == dimensions and result.is_generated_by(points, rays, lines)
  }

  for point in points { check_dimensions(dimensions, point.dimensions()) }
  for direction in rays + lines { check_dimensions(dimensions, direction.dimensions()) }
  generators = Frame {
    lines: lines.map(line => line.vector),
    rays: points.map(point => point.vector) + rays.map(ray => ray.vector),
  }

  prove points.size == 0 or has_point(generators)
  proof frame_spans_its_combinations(generators, dimensions + 1, points, rays, lines)
  Polyhedron.generated_by(dimensions, generators)
}

fn Polyhedron.constrained_by(dimensions: Size, rows: Frame) -> Polyhedron {
  proved require rows.fits(dimensions + 1)
  claim result.dimensions() == dimensions and rows.allows_all(result.cone.generators)
  claim every x: Ideal {
    result.includes(x) == (is_position(x, dimensions) and rows.allows(x))
  }

  cone = Polyhedron.universe(dimensions).cone.cut(tightest(rows, dimensions + 1))
  proof duality.generators_stand_for_all(cone.width, cone.constraints, cone.generators, rows)
  Polyhedron.of_cone(cone)
}

fn Polyhedron.generated_by(dimensions: Size, generators: Frame) -> Polyhedron {
  proved require generators.fits(dimensions + 1) and is_upright(generators, dimensions)
  claim result.dimensions() == dimensions
  claim if has_point(generators) { result.cone.constraints.allows_all(generators) }
  claim every x: Ideal {
    result.includes(x) == (is_position(x, dimensions) and spans(generators, dimensions + 1, x))
  }

  proof last_coordinate_is_a_row(generators, dimensions)
  if not has_point(generators) { return Polyhedron.empty(dimensions) }
  Polyhedron { cone: Cone.generated_by(dimensions + 1, generators) }
}

// A cone that has only directions never reaches the slice.
fn Polyhedron.of_cone(take cone: Cone) -> Polyhedron {
  spec dimensions = (old cone).width - 1

  proved require cone.width > 0 and stays_upright(cone)
  claim result.dimensions() == dimensions
  claim every x: Ideal {
    result.includes(x) == (is_position(x, dimensions) and (old cone).has(x))
  }

  proof last_coordinate_of(cone)
  Polyhedron { cone: if has_point(cone.generators) { cone } else { Cone.origin(cone.width) } }
}

fn has_point(generators: Frame) -> Bool { generators.rays.any(is_point) }

// Returns how many coordinates a point has, even if the region is flat.
pub fn Polyhedron.dimensions(self) -> Size { @cone.width - 1 }

// Returns the region's equalities and then its inequalities. None follows from the others, and no
// inequality could be an equality. An empty region has the one constraint `0 <= -1`.
pub fn Polyhedron.constraints(self) -> List<Constraint> {
  claim every limit in result { limit.dimensions() == @dimensions() and @stays_within(limit) }
  claim @is_empty() or every limit in result { @has_limit(limit) }
  claim @is_described_by(result) and are_all_needed(result, @dimensions())
  claim every limit in result {
    (every point in @points() { limit.is_met_by(point) })
      and (every ray in @rays() { limit.allows(ray.vector.ideal()) })
      and every line in @lines() { product(limit.row, line.vector.ideal()) == 0 }
  }

  if @is_empty() {
    return [Constraint.at_most(List.filled(@dimensions(), 0), -1)]
  }

  equalities = @cone.constraints.lines.map(row => Constraint { row, is_equality: true })
  limits = equalities + @facets().map(row => Constraint { row, is_equality: false })
  proof no_limit_is_redundant(self, limits)
  limits
}

// Leaves out the cone's facet at infinity, if it has one, which would read `0 <= 1`.
fn Polyhedron.facets(self) -> List<Vector> {
  proved require has_point(@cone.generators)
  claim result.all_distinct(row => row)
  claim every row in @cone.constraints.rays { result.has(row) or row.lead() == @dimensions() }
  claim every row in result {
    @cone.constraints.rays.has(row) and row.lead() != @dimensions()
  }

  claim every x: Ideal {
    if is_position(x, @dimensions()) and is_beneath(x, result) {
      is_beneath(x, @cone.constraints.rays)
    }
  }

  proof every_point_is_short_of_infinity(self)
  @cone.constraints.rays.filter(row => row.pivot() != @dimensions())
}

// Returns the region's corners. One that has lines has no true corners, so it gives one point of
// each of its smallest faces.
pub fn Polyhedron.points(self) -> List<Point> {
  claim every point in result { @holds(point) }
  claim result.map(point => point.vector) == @cone.generators.rays.filter(is_point)
  claim @is_generated_by(result, @rays(), @lines()) by {
    frame_spans_its_combinations(@cone.generators, @cone.width, result, @rays(), @lines())
    @cone.has_what_it_spans()
  }

  @cone.generators.rays.filter(is_point).map(vector => Point { vector })
}

// Returns the fewest directions that, with the lines, make up all those in which the region is
// unbounded.
pub fn Polyhedron.rays(self) -> List<Direction> {
  claim every ray in result { ray.dimensions() == @dimensions() }

  @cone.generators.rays.filter(is_direction).map(vector => Direction { vector })
}

// Returns a basis of the directions in which the region is unbounded both ways.
pub fn Polyhedron.lines(self) -> List<Direction> {
  claim every line in result { line.dimensions() == @dimensions() }

  @cone.generators.lines.map(vector => Direction { vector })
}

pub fn Polyhedron.is_empty(self) -> Bool {
  claim result == every x: Ideal { not @includes(x) }

  @cone.generators.rays.is_empty()
}

// Returns true if the region has no rays or lines.
pub fn Polyhedron.is_bounded(self) -> Bool {
  claim result == (@rays().is_empty() and @lines().is_empty())

  @cone.generators.lines.is_empty() and @cone.generators.rays.all(is_point)
}

// Returns true if the point is inside the region or on its boundary.
pub fn Polyhedron.has(self, point: Point) -> Bool fails DimensionMismatch {
  claim fails == (point.dimensions() != @dimensions())
  claim if succeeds { result == @holds(point) }

  check_dimensions(@dimensions(), point.dimensions())
  @cone.constraints.broken_row(point.vector) is none
}

// Says whether every point of `other` is in this region, and if not, gives one that isn't.
pub fn Polyhedron.contains(self, other: Polyhedron) -> Containment fails DimensionMismatch {
  claim fails == (other.dimensions() != @dimensions())
  claim if succeeds { (result is :yes) == @covers(other) }
  claim if succeeds and result is :yes { @includes_all(other) }
  claim if succeeds and result is :misses(point) { other.holds(point) and not @holds(point) }

  check_dimensions(@dimensions(), other.dimensions())
  generators = other.cone.generators
  proof duality.generators_stand_for_all(
    @cone.width, other.cone.constraints, generators, @cone.constraints,
  )
  start = generators.rays.first_where(is_point) else return :yes
  for generator in generators.as_rays() {
    row = @cone.constraints.broken_row(generator) else continue
    vector = if is_point(generator) { generator } else { walk_past(row, start, generator) }
    return :misses(Point { vector })
  }

  :yes
}

// Goes from a point, in a direction that heads across the row, until it's on the far side.
fn walk_past(row: Vector, start: Vector, direction: Vector) -> Vector {
  proved require product(row, direction.ideal()) > 0
  claim product(row, result.ideal()) > 0 and result.entries.size == start.entries.size

  // It stays on, or inside, any row that the point and the direction both do.
  claim every x: Ideal {
    if product(start, x) == 0 and product(direction, x) == 0 { product(result, x) == 0 }
  }

  claim every x: Ideal {
    if product(start, x) <= 0 and product(direction, x) <= 0 { product(result, x) <= 0 }
  }

  height = row.dot(start)
  if height.sign() > 0 { return start }

  // The row's dot product with this sum comes to `slope`, which is positive.
  slope = row.dot(direction)
  weighted_sum(slope, start, Number(1).add(height.neg()), direction).primitive()
}

// Returns the points that are in both regions.
pub fn Polyhedron.intersection(self, other: Polyhedron) -> Polyhedron fails DimensionMismatch {
  claim fails == (other.dimensions() != @dimensions())
  claim if succeeds { @covers(result) and other.covers(result) }
  claim if succeeds { result.dimensions() == @dimensions() }
  claim if succeeds {
    every x: Ideal { result.includes(x) == (@includes(x) and other.includes(x)) }
  }

  check_dimensions(@dimensions(), other.dimensions())
  Polyhedron.of_cone(@cone.intersection(other.cone))
}

// Returns the smallest region that contains both. A region includes its boundary, so the hull of a
// line and a point beside it is the whole strip between them.
pub fn Polyhedron.hull(self, other: Polyhedron) -> Polyhedron fails DimensionMismatch {
  claim fails == (other.dimensions() != @dimensions())
  claim if succeeds { result.covers(self) and result.covers(other) }
  claim if succeeds { result.dimensions() == @dimensions() }
  claim if succeeds { result.is_smallest_around(self, other) }

  check_dimensions(@dimensions(), other.dimensions())
  cone = @cone.hull(other.cone)
  proof hull_is_upright(self, other, cone)
  hull = Polyhedron { cone }
  proof hull_is_smallest(self, other, hull)
  hull
}

// Returns the Minkowski sum, which is every point of this region added to every point of the other.
pub fn Polyhedron.sum(self, other: Polyhedron) -> Polyhedron fails DimensionMismatch {
  claim fails == (other.dimensions() != @dimensions())
  claim if succeeds { result.dimensions() == @dimensions() }
  claim if succeeds {
    every x: Ideal { result.includes(x) == @adds_up_to(x, other) }
  }

  check_dimensions(@dimensions(), other.dimensions())
  cone = @cone.sum_of_slices(other.cone)
  proof diagonal_is_the_sum(self, other, cone)
  Polyhedron.of_cone(cone)
}

// Returns the region's shadow on these axes, which are numbered from 0. It has one dimension for
// each, in the order given, so `project([2, 0])` holds each (z, x) for which some (x, y, z) is in
// the region.
pub fn Polyhedron.project(self, axes: [Int]) -> Polyhedron fails NoSuchAxis {
  claim fails == axes.any(axis => axis < 0 or axis >= @dimensions())
  claim if succeeds { result.dimensions() == axes.size }
  claim if succeeds {
    every x: Ideal { result.includes(x) == @casts_shadow_at(x, axes) }
  }

  @check_axes(axes)
  shadow = @cone.select(axes + [@dimensions()])
  proof selecting_gives_the_shadow(self, axes, shadow)
  Polyhedron.of_cone(shadow)
}

// Projects these axes away but keeps their places, so that they can have any values.
pub fn Polyhedron.forget(self, axes: [Int]) -> Polyhedron fails NoSuchAxis {
  claim fails == axes.any(axis => axis < 0 or axis >= @dimensions())
  claim if succeeds { result.dimensions() == @dimensions() }
  claim if succeeds {
    every x: Ideal { result.includes(x) == @includes_apart_from(x, axes) }
  }

  @check_axes(axes)
  free = Frame { lines: axes.map(axis => Vector.unit(@cone.width, Size(axis))) }
  cone = @cone.extend(free)
  proof adding_lines_frees_the_axes(self, axes, free, cone)
  Polyhedron.of_cone(cone)
}

fn Polyhedron.check_axes(self, axes: [Int]) {
  claim fails == axes.any(axis => axis < 0 or axis >= @dimensions())

  for axis in axes {
    if axis < 0 or axis >= @dimensions() { fail NoSuchAxis { axis, dimensions: @dimensions() } }
  }
}

// A region prints as its constraints, as in "{x0 >= 0, 2*x0 + x1 <= 5}".
pub Polyhedron is Shown {
  fn text(self) -> Text { "\{{@constraints().map(limit => "{limit}").join(", ")}}" }
}

// The claims above are written in these terms.

// Whether x stands for a point with rational coordinates, as its numerators and then a positive
// denominator. Unlike a Point, it needn't be in lowest terms, or fit in memory.
pub spec fn is_position(x: Ideal, dimensions: Int) -> Bool {
  x.fits(dimensions + 1) and x.at(dimensions) > 0
}

// Whether x is one of the region's points.
pub spec fn Polyhedron.includes(self, x: Ideal) -> Bool {
  is_position(x, @cone.width - 1) and @cone.has(x)
}

pub spec fn Polyhedron.holds(self, point: Point) -> Bool {
  point.dimensions() == @dimensions() and @includes(point.vector.ideal())
}

pub spec fn Polyhedron.includes_all(self, other: Polyhedron) -> Bool {
  every x: Ideal {
    if other.includes(x) { @includes(x) }
  }
}

// Whether the region has points, and this is one of its `constraints()`.
pub spec fn Polyhedron.has_limit(self, limit: Constraint) -> Bool {
  has_point(@cone.generators)
    and if limit.is_equality {
      @cone.constraints.lines.has(limit.row)
    } else {
      @cone.constraints.rays.has(limit.row) and limit.row.lead() != @dimensions()
    }
}

// Whether it includes both regions, and nothing that any other such region leaves out.
pub spec fn Polyhedron.is_smallest_around(self, a: Polyhedron, b: Polyhedron) -> Bool {
  @includes_all(a) and @includes_all(b) and every rival: Polyhedron {
    if rival.dimensions() == @dimensions() and rival.covers(a) and rival.covers(b) {
      rival.includes_all(self)
    }
  }
}

// Whether the region's points are just those that meet all the limits.
pub spec fn Polyhedron.is_described_by(self, limits: [Constraint]) -> Bool {
  every x: Ideal {
    @includes(x) == (is_position(x, @dimensions()) and every limit in limits { limit.allows(x) })
  }
}

// Whether the frame's equalities and inequalities are just those of the limits.
spec fn are_rows_of(rows: Frame, limits: [Constraint]) -> Bool {
  (every limit in limits {
    if limit.is_equality { rows.lines.has(limit.row) } else { rows.rays.has(limit.row) }
  })
    and (every row in rows.lines {
      any limit in limits { limit.is_equality and limit.row == row }
    })
    and every row in rows.rays {
      any limit in limits { limit.row == row }
    }
}

// Whether each limit keeps out some point that all the others let in.
pub spec fn are_all_needed(limits: [Constraint], dimensions: Int) -> Bool {
  every i, limit in limits {
    any x: Ideal {
      is_position(x, dimensions)
        and not limit.allows(x)
        and every j, other in limits { j == i or other.allows(x) }
    }
  }
}

// Whether the region's points are just the weighted averages of these points, moved any distance
// along the rays and lines. The denominators do the averaging.
pub spec fn Polyhedron.is_generated_by(
  self,
  points: [Point],
  rays: [Direction],
  lines: [Direction],
) -> Bool {
  every x: Ideal {
    @includes(x)
      == (is_position(x, @dimensions()) and is_combination(x, ideals_of(points, rays, lines)))
  }
}

spec fn ideals_of(points: [Point], rays: [Direction], lines: [Direction]) -> [Ideal] {
  opaque

  points.map(point => point.vector.ideal())
    + rays.map(ray => ray.vector.ideal())
    + lines.map(line => line.vector.ideal())
    + lines.map(line => line.vector.ideal().neg())
}

// Whether x is a point of this region plus a point of the other.
pub spec fn Polyhedron.adds_up_to(self, x: Ideal, other: Polyhedron) -> Bool {
  any a: Ideal {
    any b: Ideal {
      @includes(a) and other.includes(b) and is_sum(x, a, b, @dimensions())
    }
  }
}

spec fn is_sum(x: Ideal, a: Ideal, b: Ideal, last: Int) -> Bool {
  opaque

  is_position(x, last) and every i in 0..last {
    x.at(i) * a.at(last) * b.at(last) == (a.at(i) * b.at(last) + b.at(i) * a.at(last)) * x.at(last)
  }
}

// Whether x's coordinates are those that some point of the region has on these axes.
pub spec fn Polyhedron.casts_shadow_at(self, x: Ideal, axes: [Int]) -> Bool {
  is_position(x, axes.size) and any point: Ideal {
    @includes(point) and every i, axis in axes {
      x.at(i) * point.at(@dimensions()) == point.at(axis) * x.at(axes.size)
    }
  }
}

// Whether some point of the region only differs from x on these axes.
pub spec fn Polyhedron.includes_apart_from(self, x: Ideal, axes: [Int]) -> Bool {
  last = @dimensions()
  is_position(x, last) and any point: Ideal {
    @includes(point) and every i in 0..last {
      axes.has(i) or x.at(i) * point.at(last) == point.at(i) * x.at(last)
    }
  }
}

// Whether all of the other region's points, rays and lines meet this one's constraints.
pub spec fn Polyhedron.covers(self, other: Polyhedron) -> Bool {
  @cone.constraints.allows_all(other.cone.generators)
}

// Whether all of the region's points, rays and lines meet the constraint.
pub spec fn Polyhedron.stays_within(self, limit: Constraint) -> Bool {
  (every line in @cone.generators.lines { product(limit.row, line.ideal()) == 0 })
    and every ray in @cone.generators.rays {
      if limit.is_equality {
        product(limit.row, ray.ideal()) == 0
      } else {
        product(limit.row, ray.ideal()) <= 0
      }
    }
}
