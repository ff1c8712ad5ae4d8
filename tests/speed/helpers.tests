// What the tests in this folder share. They ask questions that take minutes or hours if the work is
// done in a poor order, so Stet's time limit on a test is what catches that.

import polyhedra { Constraint, Formula, Polyhedron }
import random { Rng }

// Says that terms . x <= bound.
pub data Inequality { terms: List<Int>, bound: Int }

// Each term is from -range to range, and each bound is 100.
pub fn drawn_limits(dimensions: Size, count: Size, range: Int, seed: Int = 1) -> List<Inequality> {
  var state = seed
  List.filled_by(count, _ => {
    terms = List.filled_by(dimensions, _ => {
      state = 48_271 * state % 2_147_483_647
      state % (2 * range + 1) - range
    })

    Inequality { terms, bound: 100 }
  })
}

pub fn region(limits: [Inequality]) -> Polyhedron {
  constraints = limits.map(limit => Constraint.at_most(limit.terms, limit.bound))
  Polyhedron.from_constraints(limits[0].terms.size, constraints)
}

pub fn numbers(edit rng: Rng, count: Size) -> List<Int> {
  List.filled_by(count, _ => rng.below(201) - 100)
}

// Limits that face every way, and all pass well clear of the cube of radius 1.
pub fn loose_limits(edit rng: Rng, dimensions: Size, count: Size) -> List<Constraint> {
  List.filled_by(count, _ => Constraint.at_most(numbers(edit rng, dimensions), 10_000))
}

pub type Shape = solid | unbounded | flat

// The numbers of constraints, corners and rays.
pub fn sizes(shape: Polyhedron) -> (Int, Int, Int) {
  (shape.constraints().size, shape.points().size, shape.rays().size)
}

// The sum of the quantities on these axes, out of eight.
pub fn sum_of(axes: [Int]) -> Formula { Formula(List.filled_by(8, axis => Int(axes.has(axis)))) }
