// Regions with a few dozen sides and a few thousand corners, as a verifier with eight variables
// has. The hull of just some of their corners can have vastly more sides, so a call that goes
// through one takes minutes. Stet's limits on a test are what catch that.

import polyhedra { Constraint, Direction, Polyhedron }

// Says that terms . x <= bound.
data Limit { terms: List<Int>, bound: Int }

// Each term is from -range to range, and each bound is 100.
fn drawn_limits(dimensions: Size, count: Size, range: Int, seed: Int = 1) -> List<Limit> {
  var state = seed
  List.filled_by(count, _ => {
    terms = List.filled_by(dimensions, _ => {
      state = 48_271 * state % 2_147_483_647
      state % (2 * range + 1) - range
    })

    Limit { terms, bound: 100 }
  })
}

// Moves the region that they describe by this much along each of its first axes.
fn moved(limits: [Limit], way: [Int]) -> List<Limit> {
  limits.map(limit => {
    shift = List.filled_by(way.size, axis => way[axis] * limit.terms[axis]).sum()
    Limit { ..limit, bound: limit.bound + shift }
  })
}

fn region(limits: [Limit]) -> Polyhedron {
  constraints = limits.map(limit => Constraint.at_most(limit.terms, limit.bound))
  Polyhedron.from_constraints(limits[0].terms.size, constraints)
}

// Adds a last quantity, which has this value.
fn with_counter(limits: [Limit], value: Int) -> List<Limit> {
  zeros = List.filled(limits[0].terms.size, 0)
  limits.map(limit => Limit { ..limit, terms: limit.terms + [0] })
    + [Limit { terms: zeros + [1], bound: value }, Limit { terms: zeros + [-1], bound: -value }]
}

// The numbers of constraints, corners and rays.
fn sizes(shape: Polyhedron) -> (Int, Int, Int) {
  (shape.constraints().size, shape.points().size, shape.rays().size)
}

test "widening by a moved copy quickly keeps the limits that it moved away from" {
  (count, expected) = each((16, (10, 17, 32)), (25, (17, 484, 154)))
  limits = drawn_limits(8, Size(count), 9)
  expect limits[0].terms == [2, -4, 8, -2, 5, 6, 8, -5]
  widened = region(limits).widen(region(moved(limits, [1])))
  expect widened == region(limits.filter(limit => limit.terms[0] <= 0))
  expect sizes(widened) == expected
}

test "widening is quick on a loop's first pass, when its counter makes the region flat" {
  limits = drawn_limits(7, 24, 9)
  widened = region(with_counter(limits, 0)).widen(region(with_counter(moved(limits, [1]), 1)))
  tilted = limits.map(limit => Limit { ..limit, terms: limit.terms + [-limit.terms[0]] })
  expect widened == region(tilted + [Limit { terms: [0, 0, 0, 0, 0, 0, 0, -1], bound: 0 }])
  expect sizes(widened) == (25, 1072, 1)
  expect widened.rays() == [Direction([1, 0, 0, 0, 0, 0, 0, 1])]
}
