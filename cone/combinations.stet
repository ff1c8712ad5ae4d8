// What a frame of generators reaches. Nothing here runs.

import ../exact/farkas { Recipe, all_meet, is_combination, recipe_for, total }
import ../exact/ideal { Ideal }
import ../exact/matrix { Matrix }
import ./duality { spans }
import ./frame { Frame }

// Whether the vectors meet just the inequalities that the generators do.
pub spec fn stand_for(vectors: [Ideal], generators: Frame, width: Int) -> Bool {
  (every vector in vectors { vector.fits(width) })
    and every row: Ideal { all_meet(vectors, row) == generators.allows(row) }
}

pub proof fn spanning_is_combining(vectors: [Ideal], generators: Frame, width: Int) {
  require stand_for(vectors, generators, width)
  claim every x: Ideal {
    spans(generators, width, x) == (x.fits(width) and is_combination(x, vectors))
  } by {
    if spans(generators, width, x) { prove recipe_for(x, vectors, width).makes(x, vectors) }

    prove every recipe: Recipe {
      every row: Ideal {
        if recipe.makes(x, vectors) and generators.allows(row) { x.dot(row) <= 0 }
      }
    } by {
      farkas.total_meets_the_same_rows(recipe.weights, vectors, row)
    }
  }
}

// Returns the rays, and then each line as two opposite rays.
spec fn ideals(generators: Frame) -> [Ideal] {
  generators.rays.map(ray => ray.ideal())
    + generators.lines.map(line => line.ideal())
    + generators.lines.map(line => line.ideal().neg())
}

proof fn ideals_stand_for(generators: Frame, width: Int) {
  require generators.fits(width)
  claim stand_for(ideals(generators), generators, width)
}

proof fn total_is_spanned(weights: [Int], vectors: [Ideal], generators: Frame, width: Int) {
  require width >= 0, stand_for(vectors, generators, width), weights.size == vectors.size
  require every weight in weights { weight >= 0 }
  claim spans(generators, width, total(weights, vectors))

  farkas.total_fits(weights, vectors, width)
  prove every row: Ideal {
    if generators.allows(row) { total(weights, vectors).dot(row) <= 0 }
  } by {
    farkas.total_meets_the_same_rows(weights, vectors, row)
  }
}

// Whether a * image is b times the source's entries at these positions. A position of -1 gives 0.
pub spec fn is_selection(a: Int, image: Ideal, b: Int, source: Ideal, positions: [Int]) -> Bool {
  a > 0
    and b > 0
    and image.fits(positions.size)
    and every i in 0..positions.size { a * image.at(i) == b * source.at(positions[i]) }
}

// A frame of generators, and the one that's made by selecting from each of its vectors.
pub spec data Selection { sources: Frame, width: Int, positions: List<Int>, images: Frame }

pub spec fn Selection.is_valid(self) -> Bool {
  @width >= 0
    and @sources.fits(@width)
    and @images.fits(@positions.size)
    and @images.matches(
      @sources,
      (image, source) => is_selection(1, image.ideal(), 1, source.ideal(), @positions),
    )
}

proof fn Selection.keeps_totals(self, weights: [Int]) {
  require @is_valid(), weights.size == ideals(@sources).size
  claim every i in 0..@positions.size {
    total(weights, ideals(@images)).at(i) == total(weights, ideals(@sources)).at(@positions[i])
  } by {
    (images, sources) = (ideals(@images), ideals(@sources))
    picker = if @positions[i] < 0 { Ideal {} } else { Ideal.unit(@positions[i]) }
    prove every at in 0..weights.size { images[at].at(i) == sources[at].at(@positions[i]) }
    farkas.totals_match(weights, images, Ideal.unit(i), sources, picker)
  }
}

// Selecting from the generators loses nothing.
pub proof fn Selection.spans_image(self, a: Int, image: Ideal, b: Int, source: Ideal) {
  require @is_valid(),
    spans(@sources, @width, source),
    is_selection(a, image, b, source, @positions)
  claim spans(@images, @positions.size, image)

  recipe = recipe_for(source, ideals(@sources), @width)
  recipe.makes_each_entry(source, ideals(@sources))
  @keeps_totals(recipe.weights)
  sum = total(recipe.weights, ideals(@images))
  total_is_spanned(recipe.weights, ideals(@images), @images, @positions.size)
  ideal.same_ratios_same_dot(a * recipe.scale, image, b, sum, @positions.size)
}

pub spec fn Selection.image_of(self, source: Ideal) -> Ideal {
  opaque

  require @is_valid(), spans(@sources, @width, source)
  claim spans(@images, @positions.size, result) and is_selection(1, result, 1, source, @positions)

  image = Ideal { entries: @positions.map(at => source.at(at)) }
  @spans_image(1, image, 1, source)
  image
}

// Selecting adds nothing either. This returns a scale, and a source for that multiple of the image.
pub spec fn Selection.source_of(self, image: Ideal) -> (Int, Ideal) {
  opaque

  require @is_valid(), spans(@images, @positions.size, image)
  claim spans(@sources, @width, result.1) and is_selection(result.0, image, 1, result.1, @positions)

  ideals_stand_for(@sources, @width)
  ideals_stand_for(@images, @positions.size)
  recipe = recipe_for(image, ideals(@images), @positions.size)
  recipe.makes_each_entry(image, ideals(@images))
  @keeps_totals(recipe.weights)
  total_is_spanned(recipe.weights, ideals(@sources), @sources, @width)
  (recipe.scale, total(recipe.weights, ideals(@sources)))
}

// Returns a scale, and something spanned that the matrix sends to that multiple of y.
pub spec fn source_through(y: Ideal, matrix: Matrix, generators: Frame) -> (Int, Ideal) {
  opaque

  require generators.fits(matrix.width()), y.fits(matrix.height())
  require every row: Ideal {
    if row.fits(matrix.height()) and generators.allows(matrix.pull(row)) { y.dot(row) <= 0 }
  }

  claim result.0 > 0 and spans(generators, matrix.width(), result.1)
  claim every i in 0..matrix.height() { result.0 * y.at(i) == matrix.apply(result.1).at(i) }

  ideals_stand_for(generators, matrix.width())
  sources = ideals(generators)
  images = sources.map(source => matrix.apply(source))
  prove every row: Ideal {
    if all_meet(images, row) { all_meet(sources, matrix.pull(row)) }
  } by {
    prove every at, source in sources { source.dot(matrix.pull(row)) == images[at].dot(row) } by {
      matrix.moves_across(source, row)
    }
  }

  recipe = recipe_for(y, images, matrix.height())
  source = total(recipe.weights, sources)
  total_is_spanned(recipe.weights, sources, generators, matrix.width())
  prove every i, row in matrix.rows { recipe.scale * y.at(i) == source.dot(row.ideal()) } by {
    farkas.totals_match(recipe.weights, images, Ideal.unit(i), sources, row.ideal())
    prove recipe.scale * y.dot(Ideal.unit(i)) == total(recipe.weights, images).dot(Ideal.unit(i))
  }

  (recipe.scale, source)
}

// Two vectors that add up to `scale` times another.
pub spec data Parts { scale: Int, first: Ideal, second: Ideal }

// What two frames span together is a sum of something from each.
pub spec fn parts_of(x: Ideal, first: Frame, second: Frame, width: Int) -> Parts {
  opaque

  require first.fits(width), second.fits(width), x.fits(width)
  require every row: Ideal {
    if row.fits(width) and first.allows(row) and second.allows(row) { x.dot(row) <= 0 }
  }

  claim result.scale > 0
    and spans(first, width, result.first)
    and spans(second, width, result.second)
  claim every i in 0..width {
    result.scale * x.at(i) == result.first.at(i) + result.second.at(i)
  }

  ideals_stand_for(first, width)
  ideals_stand_for(second, width)
  (ours, theirs) = (ideals(first), ideals(second))
  prove every row: Ideal {
    all_meet(ours + theirs, row) == (all_meet(ours, row) and all_meet(theirs, row))
  }

  recipe = recipe_for(x, ours + theirs, width)
  recipe.makes_each_entry(x, ours + theirs)
  (our_weights, their_weights) = (recipe.weights[..ours.size], recipe.weights[ours.size..])
  prove recipe.weights == our_weights + their_weights
  farkas.totals_join(our_weights, ours, their_weights, theirs, width)
  total_is_spanned(our_weights, ours, first, width)
  total_is_spanned(their_weights, theirs, second, width)
  Parts {
    scale: recipe.scale,
    first: total(our_weights, ours),
    second: total(their_weights, theirs),
  }
}
