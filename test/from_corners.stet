// Checks that a call starts from a region's corners when it has far more sides, by comparing the
// call's time with how long the region took to make.

import polyhedra { Direction, Point, Polyhedron }
import random
import ../tests/shapes { cyclic }

fn main() {
  check_shadow_of_many_sides()
  check_sum_that_hides_sides()
}

// This region has far more sides than corners. Its shadow comes from the corners hundreds of times
// faster than the region did, but would take about as long if it came from the sides.
fn check_shadow_of_many_sides() {
  var rng = random.new(1)
  points = List.filled_by(90, _ => List.filled_by(8, _ => rng.below(201) - 100))
  start = Clock.monotonic()
  region = Polyhedron.from_generators(8, points.map(x => Point(x)))
  built = Clock.monotonic()
  shadow = region.project([0, 1, 2, 3])
  taken = Clock.monotonic() - built
  Console.print("a shadow of many sides: {taken.ms()} ms")
  if taken * 10 > built - start { panic("the shadow of many sides was slow") }
  if shadow != Polyhedron.from_generators(4, points.map(x => Point(x[..4]))) {
    panic("the shadow of many sides is wrong")
  }
}

// These rays hide nearly all of the region's sides, so its sum with them comes from the corners
// too.
fn check_sum_that_hides_sides() {
  rays = [Direction([5, 6, 2, 8]), Direction([-9, -2, 2, 1])]
  opening = Polyhedron.from_generators(4, [Point([0, 0, 0, 0])], rays)
  start = Clock.monotonic()
  region = cyclic(4, 300)
  built = Clock.monotonic()
  total = region.sum(opening)
  taken = Clock.monotonic() - built
  Console.print("a sum that leaves {total.constraints().size} sides: {taken.ms()} ms")
  if taken > built - start { panic("the sum that hides sides was slow") }
}
