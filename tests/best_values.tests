// The greatest and least values of formulas, by hand and against the model.

import big { Integer }
import polyhedra { Best, Constraint, DimensionMismatch, Formula, Point, Polyhedron }
import random
import ./model { Expression, Limit, Region, zero }
import ./samples { Sample, expression, formula_of, generator_of, sample }
import ./shapes { quadrant, triangle }

fn summary(best: Best) -> Text {
  match best {
    :empty => "empty"
    :reached(value, point) => "{value} at {point}"
    :unbounded(point, direction) => "from {point} along {direction}"
  }
}

test "a best value is exact, and comes with its point" {
  expect summary(triangle().least(Formula([3, 1], 1))) == "1 at (0, 0)"
  expect summary(triangle().greatest(Formula([3, 1], 1))) == "17/2 at (5/2, 0)"

  :reached(value, point) = triangle().least(Formula.fraction([3, 1], 1, -2)) else panic("no value")
  expect value.numerator() == Integer.from_int(-17) and value.denominator() == Integer.from_int(4)
  expect point == Point.fraction([5, 0], 2)
}

test "a tie goes to the point that's reported first" {
  expect summary(triangle().greatest(Formula([2, 1]))) == "5 at (0, 5)"
  expect summary(triangle().least(Formula([-2, -1]))) == "-5 at (0, 5)"
  expect summary(triangle().greatest(Formula([0, 0], 7))) == "7 at (0, 0)"
}

test "an unbounded region has a best value in some directions" {
  expect summary(quadrant().least(Formula([1, 1]))) == "0 at (0, 0)"
  expect summary(quadrant().greatest(Formula([1, 1]))) == "from (0, 0) along (0, 1)"

  strip =
    Polyhedron.from_constraints(2, [Constraint.at_least([0, 1], 0), Constraint.at_most([0, 1], 2)])
  expect summary(strip.greatest(Formula([0, 1]))) == "2 at (0, 2)"
  expect summary(strip.greatest(Formula([1, 0]))) == "from (0, 0) along (1, 0)"
  expect summary(strip.least(Formula([1, 0]))) == "from (0, 0) along (-1, 0)"
}

test "even a constant has no value on an empty region" {
  expect Polyhedron.empty(2).greatest(Formula([0, 0], 7)) == :empty
  expect Polyhedron.empty(2).least(Formula([0, 0], 7)) == :empty
  expect summary(Polyhedron.universe(0).least(Formula([], 7))) == "7 at ()"
}

test "a best value needs a formula over the region's quantities" {
  region = each(triangle(), Polyhedron.empty(2))
  expect region.greatest(Formula([1, 1, 1])) fails DimensionMismatch { expected: 2, found: 3 }
  expect region.least(Formula([1, 1, 1])) fails DimensionMismatch { expected: 2, found: 3 }
}

test "a best value is reached and never beaten, or else there's really no bound" (seed: u64) {
  var rng = random.new(seed)
  for dimensions in 0..=8 {
    region = sample(edit rng, dimensions, 7)
    goal = expression(edit rng, dimensions)
    expect_best(region.actual.greatest(formula_of(goal)), region, goal, 1)
    expect_best(region.actual.least(formula_of(goal)), region, goal, -1)
  }
}

// The sense is 1 for the greatest value, and -1 for the least.
fn expect_best(best: Best, region: Sample, goal: Expression, sense: Int) {
  match best {
    :empty => expect region.expected.is_empty()
    :reached(value, point) => {
      (top, bottom) = (value.numerator(), value.denominator())
      expect bottom.sign() > 0 and top.magnitude.gcd(bottom.magnitude).to_u64() == 1

      no_better = Limit { terms: [bottom.mul_int(sense)], bound: top.mul_int(sense) }
      expect region.expected.forward([goal]).implies(no_better)

      level = Region {
        dimensions: goal.terms.size,
        limits: [
          Limit {
            terms: goal.terms.map(term => term.mul(bottom)),
            bound: top.mul(goal.denominator).sub(goal.constant.mul(bottom)),
            is_equality: true,
          },
        ],
      }

      expect region.expected.has(generator_of(point))
      expect region.actual.points().first_where(other => level.has(generator_of(other))) == point
    }

    :unbounded(point, direction) => {
      way = model.Generator { coordinates: direction.components(), weight: zero }
      expect region.expected.has(generator_of(point)) and region.expected.has(way)

      var rise = zero
      for axis, term in goal.terms { rise = rise.add(term.mul(way.coordinates[axis])) }
      expect rise.sign() * goal.denominator.sign() == sense
    }
  }
}
