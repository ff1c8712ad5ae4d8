// Small questions with small answers, which take minutes or hours if the work is done in a poor
// order. Each should take a moment, so Stet's limit on a test's steps is what catches that.

import polyhedra { Constraint, Polyhedron }
import random { Rng }

fn unit(dimensions: Size, axis: Size) -> List<Int> {
  List.filled_by(dimensions, i => Int(i == axis))
}

// Keeps each quantity between -1 and 1.
fn cube_sides(dimensions: Size) -> List<Constraint> {
  List.filled_by(dimensions, axis => Constraint.at_least(unit(dimensions, axis), -1))
    + List.filled_by(dimensions, axis => Constraint.at_most(unit(dimensions, axis), 1))
}

fn numbers(edit rng: Rng, count: Size) -> List<Int> {
  List.filled_by(count, _ => rng.below(201) - 100)
}

// Limits that face every way, and all pass well clear of that cube.
fn loose_limits(edit rng: Rng, dimensions: Size, count: Size) -> List<Constraint> {
  List.filled_by(count, _ => Constraint.at_most(numbers(edit rng, dimensions), 10_000))
}

test "a cube is found quickly among 300 limits that don't touch it" {
  var rng = random.new(1)
  region = Polyhedron.from_constraints(8, cube_sides(8) + loose_limits(edit rng, 8, 300))
  expect Set.of(region.constraints()) == Set.of(cube_sides(8))
}
