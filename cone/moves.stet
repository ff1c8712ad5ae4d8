// Ways for a proof to build a point from others, given a list of rows. Since points and rows are
// both vectors, each also builds a row from others, given a list of rays.

import ../exact/ideal { Ideal, mix }
import ../exact/number { sign_of }
import ../exact/vector { Vector, product }
import ./frame { all_fit }

// Adds so much of `heavy` to `light` that the sum is negative on each vector that `heavy` is.
pub spec fn outweighed(light: Ideal, heavy: Ideal, vectors: [Vector]) -> Ideal {
  opaque

  claim result.fits(max(light.entries.size, heavy.entries.size))
  claim every vector in vectors {
    if product(vector, heavy) < 0 { product(vector, result) < 0 }
  }

  claim every x: Ideal {
    sign_of(x.dot(result) - x.dot(light)) == sign_of(x.dot(heavy))
  }

  mix(1, light, ceiling(light, vectors), heavy)
}

spec fn ceiling(x: Ideal, vectors: [Vector]) -> Int {
  claim result > 0 and every vector in vectors { product(vector, x) < result }

  last = vectors.last() else return 1
  max(ceiling(x, vectors[..vectors.size - 1]), product(last, x) + 1)
}

// Adds just enough of `down` to `x` that the sum is 0 at the pivot.
pub spec fn tilted(x: Ideal, down: Ideal, pivot: Vector) -> Ideal {
  mix(-product(pivot, down), x, product(pivot, x), down)
}

// Of the vectors on which `down` is negative, this finds the one that needs x to be tilted
// furthest.
pub spec fn steepest(x: Ideal, down: Ideal, vectors: [Vector]) -> Int {
  opaque

  require any vector in vectors { product(vector, down) < 0 < product(vector, x) }
  claim 0 <= result < vectors.size
  claim product(vectors[result], down) < 0 < product(vectors[result], x)
  claim every vector in vectors {
    if product(vector, down) < 0 { product(vector, tilted(x, down, vectors[result])) <= 0 }
  }

  rises = vectors.map(vector => product(vector, x))
  runs = vectors.map(vector => -product(vector, down))
  prove every at, vector in vectors {
    rises[at] == product(vector, x) and runs[at] == -product(vector, down)
  }

  largest_ratio(rises, runs, vectors.size)
}

// Returns the position of the largest of the first few ratios whose parts are both positive, or -1.
spec fn largest_ratio(rises: [Int], runs: [Int], count: Int) -> Int {
  opaque

  require 0 <= count <= min(rises.size, runs.size)
  claim -1 <= result < count and (result < 0 or (rises[result] > 0 and runs[result] > 0))
  claim every at in 0..count {
    if runs[at] > 0 {
      if result < 0 { rises[at] <= 0 } else { rises[at] * runs[result] <= rises[result] * runs[at] }
    }
  }

  if count == 0 { return -1 }
  last = count - 1
  best = largest_ratio(rises, runs, last)
  if rises[last] <= 0 or runs[last] <= 0 { return best }
  if best < 0 { return last }
  if rises[last] * runs[best] <= rises[best] * runs[last] { return best }
  prove every at in 0..last {
    if runs[at] > 0 { rises[at] * runs[last] <= rises[last] * runs[at] }
  } by {
    ratios_are_ordered(rises[at], runs[at], rises[best], runs[best], rises[last], runs[last])
  }

  last
}

// If a / b <= c / d <= e / f, then a / b <= e / f.
proof fn ratios_are_ordered(a: Int, b: Int, c: Int, d: Int, e: Int, f: Int) {
  require b > 0, d > 0, f > 0, a * d <= c * b, c * f <= e * d
  claim a * f <= e * b
}

// Returns the sum of the vectors that x lies on.
pub spec fn sum_through(x: Ideal, vectors: [Vector], width: Int) -> Ideal {
  opaque

  require width >= 0, all_fit(vectors, width)
  claim result.fits(width)
  claim every y: Ideal {
    if is_beneath(y, vectors) {
      if tells_apart(vectors, x, y) { result.dot(y) < 0 } else { result.dot(y) == 0 }
    }
  }

  last = vectors.last() else return Ideal {}
  rest = sum_through(x, vectors[..vectors.size - 1], width)
  if product(last, x) == 0 { mix(1, rest, 1, last.ideal()) } else { rest }
}

pub spec fn is_beneath(x: Ideal, vectors: [Vector]) -> Bool {
  every vector in vectors { product(vector, x) <= 0 }
}

// Whether x lies on one of the vectors that y doesn't.
pub spec fn tells_apart(vectors: [Vector], x: Ideal, y: Ideal) -> Bool {
  any vector in vectors { product(vector, x) == 0 and product(vector, y) != 0 }
}
