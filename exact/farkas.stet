// Farkas's lemma: a vector is a nonnegative combination of some others, unless an inequality
// separates it from them all. Nothing here runs.

import ./ideal { Ideal, length_is_positive, mix, same_ratios_same_dot }

// Whether x is a sum of nonnegative rational multiples of the vectors.
pub spec fn is_combination(x: Ideal, vectors: [Ideal]) -> Bool {
  opaque

  any recipe: Recipe { recipe.makes(x, vectors) }
}

// Each multiple is its weight divided by the scale.
pub spec data Recipe { scale: Int, weights: List<Int> }

pub spec fn Recipe.makes(self, x: Ideal, vectors: [Ideal]) -> Bool {
  @scale > 0
    and @weights.size == vectors.size
    and (every weight in @weights { weight >= 0 })
    and every y: Ideal { @scale * x.dot(y) == total(@weights, vectors).dot(y) }
}

// Returns the sum of each vector times its weight.
pub spec fn total(weights: [Int], vectors: [Ideal]) -> Ideal {
  require weights.size == vectors.size

  if weights.size == 0 { return Ideal {} }
  last = weights.size - 1
  mix(1, total(weights[..last], vectors[..last]), weights[last], vectors[last])
}

pub spec fn all_meet(vectors: [Ideal], row: Ideal) -> Bool {
  every vector in vectors { vector.dot(row) <= 0 }
}

pub spec fn recipe_for(x: Ideal, vectors: [Ideal], width: Int) -> Recipe {
  opaque

  require x.fits(width), every vector in vectors { vector.fits(width) }
  require every row: Ideal {
    if row.fits(width) and all_meet(vectors, row) { x.dot(row) <= 0 }
  }

  claim result.makes(x, vectors)

  if make_or_separate(x, vectors, width) is :made(recipe) {
    recipe
  } else {
    Recipe { scale: 0, weights: [] }
  }
}

spec type Outcome = made(Recipe) | separated(Ideal)

// Bartl's proof, which leaves out the last vector and then projects the rest along it.
spec fn make_or_separate(x: Ideal, vectors: [Ideal], width: Int) -> Outcome {
  opaque

  require x.fits(width), every vector in vectors { vector.fits(width) }
  decreases vectors.size
  claim if result is :made(recipe) { recipe.makes(x, vectors) }
  claim if result is :separated(row) {
    row.fits(width) and all_meet(vectors, row) and x.dot(row) > 0
  }

  if vectors.size == 0 {
    if not x.is_zero() {
      length_is_positive(x)
      return :separated(x)
    }

    same_ratios_same_dot(1, x, 0, x, width)
    return :made(Recipe { scale: 1, weights: [] })
  }

  last = vectors[vectors.size - 1]
  rest = vectors[..vectors.size - 1]
  match make_or_separate(x, rest, width) {
    :made(recipe) => :made(Recipe { ..recipe, weights: recipe.weights + [0] })
    :separated(row) => {
      if last.dot(row) <= 0 { return :separated(row) }
      shadows = rest.map(vector => projected(vector, last, row))
      match make_or_separate(projected(x, last, row), shadows, width) {
        :made(recipe) => :made(lifted(recipe, x, vectors, shadows, row))
        :separated(other) => {
          prove every at, vector in rest {
            vector.dot(projected(other, row, last)) == shadows[at].dot(other)
          }

          :separated(projected(other, row, last))
        }
      }
    }
  }
}

// Moves x along a direction until it's on the row.
spec fn projected(x: Ideal, direction: Ideal, row: Ideal) -> Ideal {
  mix(direction.dot(row), x, -x.dot(row), direction)
}

// Turns a recipe for x's projection into one for x.
spec fn lifted(recipe: Recipe, x: Ideal, vectors: [Ideal], shadows: [Ideal], row: Ideal) -> Recipe {
  opaque

  require vectors.size == shadows.size + 1, all_meet(vectors[..shadows.size], row)
  require x.dot(row) > 0, vectors[shadows.size].dot(row) > 0
  require every at, shadow in shadows {
    shadow == projected(vectors[at], vectors[shadows.size], row)
  }

  require recipe.makes(projected(x, vectors[shadows.size], row), shadows)
  claim result.makes(x, vectors)

  (rest, last) = (vectors[..shadows.size], vectors[shadows.size])
  height = last.dot(row)
  sum = total(recipe.weights, rest)
  total_meets_the_same_rows(recipe.weights, rest, row)
  scaled = recipe.weights.map(weight => height * weight)
  last_weight = recipe.scale * x.dot(row) - sum.dot(row)
  weights = scaled + [last_weight]
  prove total(weights, vectors) == mix(1, total(scaled, rest), last_weight, last)
  prove every y: Ideal {
    recipe.scale * height * x.dot(y) == total(weights, vectors).dot(y)
  } by {
    totals_match(recipe.weights, shadows, y, rest, projected(y, row, last))
    total_scales(recipe.weights, scaled, height, rest, y)
    prove recipe.scale * (height * x.dot(y) - x.dot(row) * last.dot(y))
      == height * sum.dot(y) - y.dot(last) * sum.dot(row)
  }

  Recipe { scale: recipe.scale * height, weights }
}

pub proof fn total_meets_the_same_rows(weights: [Int], vectors: [Ideal], row: Ideal) {
  require weights.size == vectors.size,
    all_meet(vectors, row),
    every weight in weights { weight >= 0 }
  claim total(weights, vectors).dot(row) <= 0

  last = weights.size - 1
  if last >= 0 {
    total_meets_the_same_rows(weights[..last], vectors[..last], row)
  }
}

pub proof fn totals_match(weights: [Int], first: [Ideal], x: Ideal, second: [Ideal], y: Ideal) {
  require first.size == weights.size, second.size == weights.size
  require every at in 0..weights.size { first[at].dot(x) == second[at].dot(y) }
  claim total(weights, first).dot(x) == total(weights, second).dot(y)

  last = weights.size - 1
  if last >= 0 {
    totals_match(weights[..last], first[..last], x, second[..last], y)
  }
}

proof fn total_scales(weights: [Int], scaled: [Int], factor: Int, vectors: [Ideal], y: Ideal) {
  require weights.size == vectors.size, scaled.size == vectors.size
  require every at in 0..weights.size { scaled[at] == factor * weights[at] }
  claim total(scaled, vectors).dot(y) == factor * total(weights, vectors).dot(y)

  last = weights.size - 1
  if last >= 0 {
    total_scales(weights[..last], scaled[..last], factor, vectors[..last], y)
  }
}

pub proof fn Recipe.makes_each_entry(self, x: Ideal, vectors: [Ideal]) {
  require @makes(x, vectors)
  claim every i in 0..max(x.entries.size, total(@weights, vectors).entries.size) {
    @scale * x.at(i) == total(@weights, vectors).at(i)
  } by {
    prove @scale * x.dot(Ideal.unit(i)) == total(@weights, vectors).dot(Ideal.unit(i))
  }
}

pub proof fn total_fits(weights: [Int], vectors: [Ideal], width: Int) {
  require weights.size == vectors.size, width >= 0, every vector in vectors { vector.fits(width) }
  claim total(weights, vectors).fits(width)

  last = weights.size - 1
  if last >= 0 { total_fits(weights[..last], vectors[..last], width) }
}

pub proof fn totals_join(
  weights: [Int],
  vectors: [Ideal],
  more_weights: [Int],
  more: [Ideal],
  width: Int,
) {
  require weights.size == vectors.size, more_weights.size == more.size
  claim every i in 0..width {
    total(weights + more_weights, vectors + more).at(i)
      == total(weights, vectors).at(i) + total(more_weights, more).at(i)
  }

  last = more.size - 1
  if last >= 0 {
    totals_join(weights, vectors, more_weights[..last], more[..last], width)
    prove (weights + more_weights)[..weights.size + last] == weights + more_weights[..last]
    prove (vectors + more)[..weights.size + last] == vectors + more[..last]
  }
}
