// Regions with a few dozen sides and a few thousand corners, as a verifier with eight variables
// has. The hull of just some of their corners can have vastly more sides, so a call that goes
// through one takes minutes.

import polyhedra { Constraint, Direction, Formula, Point, Polyhedron }
import random { Rng }
import ../shapes { cube_sides, origin, segment_to, unit }
import ./helpers { Inequality, Shape, drawn_limits, loose_limits, numbers, region, sizes, sum_of }

// Moves the region that they describe by this much along each of its first axes.
fn moved(limits: [Inequality], way: [Int]) -> List<Inequality> {
  limits.map(limit => {
    shift = List.filled_by(way.size, axis => way[axis] * limit.terms[axis]).sum()
    Inequality { ..limit, bound: limit.bound + shift }
  })
}

// Adds a last quantity, which has this value.
fn with_counter(limits: [Inequality], value: Int) -> List<Inequality> {
  zeros = List.filled(limits[0].terms.size, 0)
  limits.map(limit => Inequality { ..limit, terms: limit.terms + [0] }) + [
    Inequality { terms: zeros + [1], bound: value },
    Inequality { terms: zeros + [-1], bound: -value },
  ]
}

test "widening by a moved copy quickly keeps the limits that it moved away from" {
  (count, expected) = each((16, (10, 17, 32)), (25, (17, 484, 154)))
  limits = drawn_limits(8, Size(count), 9)
  expect limits[0].terms == [2, -4, 8, -2, 5, 6, 8, -5]
  widened = region(limits).widen(region(moved(limits, [1])))
  expect widened == region(limits.filter(limit => limit.terms[0] <= 0))
  expect sizes(widened) == expected
}

test "widening by a moved copy quickly stops at a box" {
  limits = drawn_limits(8, 25, 9)
  widened = region(limits).widen(region(moved(limits, [1])), cube_sides(8, 1000))
  expect widened.is_bounded() and sizes(widened) == (29, 1181, 0)
}

test "widening is quick when its list has a thousand bounds for each quantity" {
  limits = drawn_limits(8, 25, 9)
  var bounds = List.filled_by(1000, at => cube_sides(8, 1000 + at)).flat_map(box => box)
  var rng = random.new(1)
  rng.shuffle(edit bounds)
  expect sizes(region(limits).widen(region(moved(limits, [1])), bounds)) == (29, 1181, 0)
}

// For each k from `first` to `last`, keeps each of eight quantities within 1000 + 1/k of 0.
fn fractional_boxes(first: Int, last: Int) -> List<Constraint> {
  var limits = List<Constraint>()
  for k in first..=last {
    for axis in 0..8 {
      terms = unit(8, axis).map(term => k * term)
      limits.push(Constraint.at_most(terms, 1000 * k + 1))
      limits.push(Constraint.at_least(terms, -1000 * k - 1))
    }
  }

  limits
}

test "widening is quick when its list has thousands of bounds that are fractions" {
  (limits, count) = (drawn_limits(8, 25, 9), each(500, 2000))
  (before, next) = (region(limits), region(moved(limits, [1])))
  widened = before.widen(next, fractional_boxes(1, count))
  expect sizes(widened) == (29, 1181, 0)
  expect widened == before.widen(next, fractional_boxes(count, count))
}

test "a region is quickly made from thousands of bounds that are fractions" {
  limits = drawn_limits(8, 25, 9)
  unmoved = limits
    .filter(limit => limit.terms[0] <= 0)
    .map(limit => Constraint.at_most(limit.terms, limit.bound))
  expect unmoved.size == 17
  expect Polyhedron.from_constraints(8, fractional_boxes(1, 500) + unmoved)
    == region(limits).widen(region(moved(limits, [1])), fractional_boxes(500, 500))
}

test "widening is quick on a loop's first pass, when its counter makes the region flat" {
  limits = drawn_limits(7, 24, 9)
  widened = region(with_counter(limits, 0)).widen(region(with_counter(moved(limits, [1]), 1)))
  tilted = limits.map(limit => Inequality { ..limit, terms: limit.terms + [-limit.terms[0]] })
  expect widened == region(tilted + [Inequality { terms: [0, 0, 0, 0, 0, 0, 0, -1], bound: 0 }])
  expect sizes(widened) == (25, 1072, 1)
  expect widened.rays() == [Direction([1, 0, 0, 0, 0, 0, 0, 1])]
}

// The limits of some region in eight dimensions.
fn limits_of(shape: Shape, count: Size, seed: Int) -> List<Inequality> {
  match shape {
    :solid => drawn_limits(8, count, 1000, seed)
    :flat => with_counter(drawn_limits(7, count, 20, seed), 0)
    :unbounded => {
      var limits = drawn_limits(8, count, 9, seed)
      for edit limit in limits { limit.terms[1] = limit.terms[1].abs() }
      limits
    }
  }
}

// Moves each limit on its own, so that the region changes its shape.
fn shaken(edit rng: Rng, limits: [Inequality]) -> List<Inequality> {
  limits.map(limit => Inequality { ..limit, bound: limit.bound + rng.below(2) })
}

fn small_step(edit rng: Rng) -> List<Int> { List.filled_by(7, _ => rng.below(5) - 2) }

test "widening quickly keeps just the limits that still hold, whatever the next region is" {
  (shape, seed) = (each(Shape.all), each(2, 3))
  var rng = random.new(u64(seed))
  limits = limits_of(shape, 22, seed)
  next = region(
    each(moved(limits, small_step(edit rng)), limits[..5] + limits_of(shape, 17, seed + 100))
  )
  before = region(limits)
  unmoved = before.constraints()
    .filter(limit => Polyhedron.from_constraints(8, [limit]).contains(next) == :yes)
  expect before.widen(next) == Polyhedron.from_constraints(8, unmoved)
}

// Keeps eight slanted sums within 10^6 + 1/k of 0. The tilt is added to each last coefficient.
fn slanted_box(k: Int, tilt: Int) -> List<Constraint> {
  drawn_limits(8, 8, 9, 5).flat_map(limit => {
    var terms = limit.terms.map(term => k * term)
    terms[7] += tilt
    [Constraint.at_most(terms, 1_000_000 * k + 1), Constraint.at_least(terms, -1_000_000 * k - 1)]
  })
}

// A thousand of those boxes, in a random order.
fn slanted_boxes(shape: Shape) -> List<Constraint> {
  // A flat region's last quantity is 0, so limits that only differ there are parallel within it.
  var boxes = List
    .filled_by(1000, at => slanted_box(at + 1, if shape == :flat { at % 100 } else { 0 }))
    .flat_map(box => box)
  var rng = random.new(1)
  rng.shuffle(edit boxes)
  boxes
}

test "parallel limits cost a widening no more than their tightest, however they're written" {
  set_time_limit(120s)
  shape = each(Shape.all)
  limits = limits_of(shape, 25, 2)
  (before, next) = (region(limits), region(moved(limits, [1])))
  expect before.widen(next, slanted_boxes(shape)) == before.widen(next, slanted_box(1000, 0))
}

test "parallel limits cost a new region no more than their tightest, however they're written" {
  set_time_limit(120s)
  shape = each(Shape.all)
  limits = limits_of(shape, 25, 2)
  unmoved = region(limits).widen(region(moved(limits, [1]))).constraints()
  expect Polyhedron.from_constraints(8, slanted_boxes(shape) + unmoved)
    == Polyhedron.from_constraints(8, slanted_box(1000, 0) + unmoved)
}

test "widening quickly tilts a flat region's sides until they touch any next region" {
  seed = each(2, 3)
  var rng = random.new(u64(seed))
  limits = drawn_limits(7, 24, each(9, 1000), seed)
  others = each(shaken(edit rng, moved(limits, small_step(edit rng))), drawn_limits(7, 24, 9))
  (before, next) = (region(with_counter(limits, 0)), region(with_counter(others, 1)))
  widened = before.widen(next)
  counter = unit(8, 7)
  expect widened.intersection(Polyhedron.from_constraints(8, [Constraint.at_most(counter, 0)]))
    == before
  expect widened.contains(next) == :yes

  tilted = widened.constraints().filter(side => side != Constraint.at_least(counter, 0))
  expect tilted.size == region(limits).constraints().size
  corners = next.points()
  for side in tilted {
    boundary = Polyhedron.from_constraints(8, [
      Constraint.from_big(side.coefficients(), :equal, side.bound()),
    ])
    expect corners.any(corner => boundary.has(corner))
  }
}

test "a slice of a region is quickly widened to those of the region's sides that bound it" {
  limits = drawn_limits(8, 20, 9, 2)
  planes = drawn_limits(8, each(1..=6), 9, 3).map(limit => Constraint.equal(limit.terms, 1))
  span = Polyhedron.from_constraints(8, planes)
  slice = region(limits).intersection(span)
  sides = Set.of(slice.constraints())
  bounding = limits.filter(
    limit => region([limit]).intersection(span).constraints().all(side => sides.has(side))
  )
  expect slice.widen(region(limits)) == region(bounding)
}

test "the hull of a region and its moved copy is quick, in either order" {
  (dimensions, count, expected) = each((7, 24, (145, 2073, 0)), (8, 20, (88, 1999, 0)))
  limits = drawn_limits(Size(dimensions), Size(count), 9)
  (original, shifted) = (region(limits), region(moved(limits, [1])))
  (first, second) = each((original, shifted), (shifted, original))
  hull = first.hull(second)
  expect sizes(hull) == expected
  expect hull == original.sum(segment_to(unit(Size(dimensions), 0)))
}

test "a region with 56 sides in six dimensions is quickly made from its corners" {
  limits = drawn_limits(6, 60, 1000)
  expect limits[0].terms == [-753, -463, 512, 756, -774, -893]
  original = region(limits)
  expect sizes(original) == (56, 2117, 0)
  expect Polyhedron.from_generators(6, original.points()) == original
}

test "a region with 25 sides in eight dimensions is quickly made from its corners, in any order" {
  original = region(drawn_limits(8, 25, 9))
  expect sizes(original) == (25, 2510, 0)
  var shuffled = original.points(), rng = random.new(1)
  rng.shuffle(edit shuffled)
  corners = each(original.points(), original.points().reversed(), shuffled)
  expect Polyhedron.from_generators(8, corners) == original
}

test "the hull of a region and a copy that's moved any way is quick" {
  var rng = random.new(4)
  (limits, way) = (limits_of(each(Shape.all), 17, 4), small_step(edit rng))
  expect region(limits).hull(region(moved(limits, way)))
    == region(limits).sum(segment_to(way + [0]))
}

test "the hull of two regions of slightly different shapes is quick" {
  var rng = random.new(5)
  limits = limits_of(each(Shape.all), 17, 5)
  (first, second) = (region(limits), region(shaken(edit rng, moved(limits, small_step(edit rng)))))
  hull = first.hull(second)
  expect hull.contains(first) == :yes and hull.contains(second) == :yes
  expect Set.of(first.points() + second.points()).has_all(Set.of(hull.points()))
  expect hull.rays() == first.rays() and hull.lines().is_empty()
}

test "a region with few sides is quickly made from its generators, and some redundant points" {
  seed = each(2, 3)
  var rng = random.new(u64(seed))
  original = region(limits_of(each(Shape.all), 24, seed))
  inside = List.filled_by(200, _ => Point.fraction(small_step(edit rng) + [0], 1000))
  expect Polyhedron.from_generators(8, inside + original.points(), original.rays()) == original
}

test "a region is quickly made from many corners and rays that go both ways" {
  original = region(drawn_limits(8, 20, 9, 6))
  rays = original.rays() + [1, -1].map(sign => Direction([0, 0, sign, 0, 0, 0, 0, 0]))
  expect Polyhedron.from_generators(8, original.points(), rays) == original.forget([2])
}

test "a region with few corners is quickly made from its thousands of sides" {
  corners = drawn_limits(8, 25, 9, each(2, 3)).map(limit => Point(limit.terms))
  original = Polyhedron.from_generators(8, corners)
  expect Polyhedron.from_constraints(8, original.constraints()) == original
}

test "a reversible assignment or step is quick, both ways" {
  original = region(drawn_limits(8, 25, 9))
  pairs = [(0, Formula([1, 2, -1, 0, 0, 0, 0, 0], 3))]
  assigned = original.assign(pairs)
  expect sizes(assigned) == (25, 2510, 0) and assigned.assign_backward(pairs) == original

  step = List.filled_by(8, axis => sum_of([axis, axis + 1]))
  stepped = original.forward(step)
  expect sizes(stepped) == (25, 2510, 0) and stepped.backward(step, 8) == original
}

test "an assignment that loses a quantity is quick, both ways" {
  original = region(drawn_limits(8, 25, 9))
  pairs = [(0, sum_of([1, 2]))]
  after = original.assign(pairs)
  expect sizes(after) == (1 + 109, 2332, 0)
  expect after.constraints().count(limit => limit.relation() == :equal) == 1

  before = original.assign_backward(pairs)
  expect sizes(before) == (25, 1224, 0) and before.lines().size == 1
  expect before.constraints().all(limit => limit.relation() == :at_most)
  expect after.assign_backward(pairs) == original.forget([0])
}

test "a best value is quickly found among thousands of corners" {
  original = region(drawn_limits(8, 25, 9))
  total = Formula(List.filled(8, 1))
  expect original.least(total) is :reached(least, _) and "{least}" == "-22486084150/458638591"
  expect original.greatest(total) is :reached(most, _) and "{most}" == "11821373550/264011779"
}

test "a step that loses any number of dimensions is quick, and agrees with a projection" {
  original = region(limits_of(each(Shape.all), 22, 2))
  kept = Size(each(1..=7))
  step = drawn_limits(8, 8, 9, 3).map(limit => Formula.fraction(limit.terms, 1, 3))
  axes = List.filled_by(kept, axis => Int(axis))
  turned = original.forward(step)
  shadow = original.forward(step[..kept])
  expect shadow == turned.project(axes)

  others = List.filled_by(8 - kept, at => kept + at)
  expect shadow.backward(step[..kept], 8) == turned.forget(others).backward(step, 8)
}

test "a step is quick on a region with thousands of both sides and corners" {
  set_time_limit(120s)
  var original = region(drawn_limits(8, 17, 9))
  for axis in 0..4 { original = original.sum(segment_to(unit(8, axis))) }

  expect sizes(original) == (2195, 7084, 0)

  step = drawn_limits(8, Size(each(8, 11)), 1 << 29, 3).map(limit => Formula(limit.terms, 1))
  expect original.forward(step).backward(step, 8) == original

  reset = [(7, Formula(List.filled(8, 0)))]
  expect original.assign(reset).assign_backward(reset) == original.forget([7])
}

// With 25 sides in eight dimensions, this has about 2,000 corners. Finding those is quick, but the
// hull of just some of them can have far more sides.
fn many_cornered(edit rng: Rng, dimensions: Size) -> Polyhedron {
  Polyhedron.from_constraints(dimensions, loose_limits(edit rng, dimensions, 25))
}

fn with_bounds_raised(shape: Polyhedron) -> Polyhedron {
  limits = shape.constraints()
    .map(limit => Constraint.from_big(limit.coefficients(), :at_most, limit.bound().add_int(1000)))
  Polyhedron.from_constraints(shape.dimensions(), limits)
}

test "widening is quick when all 25 limits have moved outward" {
  var rng = random.new(1)
  original = many_cornered(edit rng, 8)
  expect original.widen(with_bounds_raised(original)) == Polyhedron.universe(8)
}

test "a hull is quick when one region is inside the other" {
  var rng = random.new(each(2, 3))
  inner = many_cornered(edit rng, each(7, 8))
  outer = with_bounds_raised(inner)
  expect inner.hull(outer) == outer and outer.hull(inner) == outer
}

test "dropping one of eight quantities is quick" {
  var rng = random.new(1)
  original = many_cornered(edit rng, 8)
  expect "{original.project([0, 1, 2, 3, 4, 5, 6])}" == "{original.forget([7])}"
}

test "a projection is quick, however its axes are ordered, repeated or left out" {
  var rng = random.new(each(2..8))
  original = many_cornered(edit rng, 8)
  var shuffled = List.filled_by(8, axis => Int(axis))
  rng.shuffle(edit shuffled)
  axes = shuffled[rng.below(4)..] + List.filled_by(rng.below(3), _ => rng.below(8))
  shadow = original.project(axes)
  images = Set.of(
    original.points()
      .map(point => Point.from_big(axes.map(axis => point.numerators()[axis]), point.denominator()))
  )
  expect shadow.points().all(corner => images.has(corner))
  expect images.all(image => shadow.has(image))
}

test "a sum is quick when one region is a point, a segment or a ray" {
  var rng = random.new(each(2, 3))
  original = many_cornered(edit rng, 8)
  way = numbers(edit rng, 8)
  step = each(
    Polyhedron.from_generators(8, [Point(way)]),
    segment_to(way),
    Polyhedron.from_generators(8, [origin(8)], [Direction(way)]),
  )
  total = original.sum(step)
  expect step.sum(original) == total
  expect total.project([5, 2]) == original.project([5, 2]).sum(step.project([5, 2]))
  expect original.sum(Polyhedron.empty(8)).is_empty()
}

test "a projection is quick when it keeps only a few of many axes" {
  var rng = random.new(1)
  original = Polyhedron.from_constraints(22, loose_limits(edit rng, 22, 25))
  expect original.project([0, 1, 2, 3]).project([0, 3]) == original.project([0, 3])
}

test "a step is quick when it keeps only a few of many quantities" {
  var rng = random.new(1)
  original = Polyhedron.from_constraints(22, loose_limits(edit rng, 22, 25))
  expect original.forward(List.filled_by(4, axis => Formula(unit(22, axis))))
    == original.project([0, 1, 2, 3])
}
