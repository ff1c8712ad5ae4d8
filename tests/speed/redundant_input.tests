// Small regions that are made from hundreds of limits, points or rays that they don't need. The
// region that just those describe can be huge, so a call that takes them first takes minutes.

import polyhedra { Constraint, Direction, Point, Polyhedron }
import random
import ../shapes { cube_sides, origin, units }
import ./helpers { loose_limits, numbers }

test "a cube is found quickly among 300 limits that don't touch it" {
  var rng = random.new(1)
  region = Polyhedron.from_constraints(8, cube_sides(8, 1) + loose_limits(edit rng, 8, 300))
  expect Set.of(region.constraints()) == Set.of(cube_sides(8, 1))
}

test "redundant limits cost little, whether the answer is solid, flat or empty" {
  var rng = random.new(each(2, 3))
  slope = numbers(edit rng, 8)
  last =
    each(Constraint.at_most(slope, 0), Constraint.equal(slope, 0), Constraint.at_least(slope, 801))
  needed = cube_sides(8, 1) + [last]
  expect Polyhedron.from_constraints(8, loose_limits(edit rng, 8, 400) + needed)
    == Polyhedron.from_constraints(8, needed)
}

// A vector that goes far out along each axis.
fn far_vectors() -> List<List<Int>> { units(8).map(unit => unit.map(n => n * 10_000)) }

// A thousand short vectors that lie between those.
fn inner_vectors(seed: u64) -> List<List<Int>> {
  var rng = random.new(seed)
  List.filled_by(1000, _ => numbers(edit rng, 8).map(n => n + 101))
}

test "redundant points cost little" {
  inside = inner_vectors(each(2, 3)).map(x => Point(x))
  needed = far_vectors().map(x => Point(x)) + [origin(8)]
  expect Polyhedron.from_generators(8, inside + needed) == Polyhedron.from_generators(8, needed)
}

test "redundant rays cost little" {
  inside = inner_vectors(each(2, 3)).map(x => Direction(x))
  needed = far_vectors().map(x => Direction(x))
  expect Polyhedron.from_generators(8, [origin(8)], inside + needed)
    == Polyhedron.from_generators(8, [origin(8)], needed)
}
