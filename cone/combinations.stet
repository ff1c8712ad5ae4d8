// What a frame of generators reaches. Nothing here runs.

import ../exact/farkas { Recipe, all_meet, is_combination, make_or_separate, total }
import ../exact/ideal { Ideal }
import ./duality { spans }
import ./frame { Frame }

// Whether the vectors meet just the inequalities that the generators do.
pub spec fn stand_for(vectors: [Ideal], generators: Frame, width: Int) -> Bool {
  (every vector in vectors { vector.fits(width) })
    and every row: Ideal { all_meet(vectors, row) == generators.allows(row) }
}

spec fn recipe_for(x: Ideal, vectors: [Ideal], generators: Frame, width: Int) -> Recipe {
  opaque

  require stand_for(vectors, generators, width), spans(generators, width, x)
  claim result.makes(x, vectors)

  if make_or_separate(x, vectors, width) is :made(recipe) {
    recipe
  } else {
    Recipe { scale: 0, weights: [] }
  }
}

pub proof fn spanning_is_combining(vectors: [Ideal], generators: Frame, width: Int) {
  require stand_for(vectors, generators, width)
  claim every x: Ideal {
    spans(generators, width, x) == (x.fits(width) and is_combination(x, vectors))
  } by {
    if spans(generators, width, x) {
      prove recipe_for(x, vectors, generators, width).makes(x, vectors)
    }

    prove every recipe: Recipe {
      every row: Ideal {
        if recipe.makes(x, vectors) and generators.allows(row) { x.dot(row) <= 0 }
      }
    } by {
      farkas.total_meets_the_same_rows(recipe.weights, vectors, row)
    }
  }
}
