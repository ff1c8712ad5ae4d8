// A tiny verifier. It finds every state that this loop can reach, and checks whether a buffer is
// large enough for it.
//
//     taken = 0, written = 0
//     while taken <= 99 {
//       taken += 1
//       written += if the byte needs an escape { 2 } else { 1 }
//     }

import polyhedra { Constraint, Point, Polyhedron }

fn main() {
  start = Polyhedron.from_generators(2, [Point([0, 0])])
  condition = Polyhedron.from_constraints(2, [Constraint.at_most([1, 0], 99)])
  step = Polyhedron.from_generators(2, [Point([1, 1]), Point([1, 2])])

  var reached = start
  loop {
    next = start.hull(reached.intersection(condition).sum(step))
    if reached.contains(next) is :yes {
      // This last pass has won back the loop's own limit, which widening dropped.
      reached = next
      break
    }

    reached = reached.widen(next)
    Console.print("widened to: {describe(reached, ["taken", "written"])}")
  }

  Console.print("always true: {describe(reached, ["taken", "written"])}")
  Console.print("corners: {reached.points()}")
  Console.print("output alone: {describe(reached.project([1]), ["written"])}")
  for size in [200, 150] {
    fits = Polyhedron.from_constraints(2, [Constraint.at_most([0, 1], size)])
    match fits.contains(reached) {
      :yes => Console.print("{size} bytes are enough")
      :misses(point) => Console.print("{size} bytes are too few for {point}")
    }
  }
}

fn describe(region: Polyhedron, names: [Str]) -> Text {
  region.constraints().map(limit => limit.text_with(names)).join(", ")
}
