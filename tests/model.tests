// A slow, plain model of regions, which calls nothing in the package. A region is just a list of
// limits. Each operation is written as its definition, with extra variables that Fourier-Motzkin
// elimination then removes.

import big { Integer }
import bitset { BitSet }

// The limit `terms . x <= bound`, or `=`.
pub data Limit { terms: List<Integer>, bound: Integer, is_equality: Bool = false }

pub data Region { dimensions: Size, limits: List<Limit> }

// The point `coordinates / weight` if the weight is positive, and a ray if it's 0.
pub data Generator { coordinates: List<Integer>, weight: Integer }

// The value `(terms . x + constant) / denominator`. The denominator may be negative.
pub data Expression { terms: List<Integer>, constant: Integer, denominator: Integer }

pub const zero = Integer.from_int(0)
const one = Integer.from_int(1)

pub fn negated(numbers: [Integer]) -> List<Integer> { numbers.map(n => n.neg()) }

fn zeros(size: Size) -> List<Integer> { List.filled(size, zero) }

fn unit(size: Size, at: Size) -> List<Integer> {
  List.filled_by(size, i => if i == at { one } else { zero })
}

// The points that are sums of nonnegative multiples of the generators, with a total weight of 1.
pub fn generated_by(dimensions: Size, generators: [Generator]) -> Region {
  size = dimensions + generators.size
  weights = zeros(dimensions) + generators.map(generator => generator.weight)
  var limits: List<Limit> = [Limit { terms: weights, bound: one, is_equality: true }]
  for axis in 0..dimensions {
    terms = unit(dimensions, axis) + generators.map(generator => generator.coordinates[axis].neg())
    limits.push(Limit { terms, bound: zero, is_equality: true })
  }

  for multiple in dimensions..size {
    limits.push(Limit { terms: negated(unit(size, multiple)), bound: zero })
  }

  Region { dimensions: size, limits }.shadow(dimensions)
}

pub fn Region.intersection(self, other: Region) -> Region {
  Region { dimensions: @dimensions, limits: @limits + other.limits }
}

// Each x for which, with some t from 0 to 1, some y is in t * self and x - y is in (1 - t) * other.
pub fn Region.hull(self, other: Region) -> Region {
  if @is_empty() { return other }
  if other.is_empty() { return self }

  size = 2 * @dimensions + 1
  t = unit(size, size - 1)
  var limits: List<Limit> = [
    Limit { terms: negated(t), bound: zero },
    Limit { terms: t, bound: one },
  ]
  for limit in @limits {
    limits.push(Limit {
      ..limit,
      terms: zeros(@dimensions) + limit.terms + [limit.bound.neg()],
      bound: zero,
    })
  }

  for limit in other.limits {
    limits.push(Limit { ..limit, terms: limit.terms + negated(limit.terms) + [limit.bound] })
  }

  Region { dimensions: size, limits }.shadow(@dimensions)
}

// Each x for which some y is in self and x - y is in other.
pub fn Region.sum(self, other: Region) -> Region {
  limits = @limits.map(limit => Limit { ..limit, terms: zeros(@dimensions) + limit.terms })
    + other.limits.map(limit => Limit { ..limit, terms: limit.terms + negated(limit.terms) })
  Region { dimensions: 2 * @dimensions, limits }.shadow(@dimensions)
}

// Each x for which some y is in self, with x[i] = y[sources[i]] wherever that names an axis.
pub fn Region.rearranged(self, sources: [Size?]) -> Region {
  var limits = @limits.map(limit => Limit { ..limit, terms: zeros(sources.size) + limit.terms })
  for i, source in sources {
    axis = source else continue
    terms = unit(sources.size, i) + negated(unit(@dimensions, axis))
    limits.push(Limit { terms, bound: zero, is_equality: true })
  }

  Region { dimensions: sources.size + @dimensions, limits }.shadow(sources.size)
}

// Each x for which some y is in self, and each x[i] is the value of step[i] at y.
pub fn Region.forward(self, step: [Expression]) -> Region {
  var limits = @limits.map(limit => Limit { ..limit, terms: zeros(step.size) + limit.terms })
  for i, value in step {
    terms = unit(step.size, i).map(n => n.mul(value.denominator)) + negated(value.terms)
    limits.push(Limit { terms, bound: value.constant, is_equality: true })
  }

  Region { dimensions: step.size + @dimensions, limits }.shadow(step.size)
}

// Each x for which some y is in self, and each y[i] is the value of step[i] at x.
pub fn Region.backward(self, step: [Expression], dimensions: Size) -> Region {
  var limits = @limits.map(limit => Limit { ..limit, terms: zeros(dimensions) + limit.terms })
  for i, value in step {
    terms = negated(value.terms) + unit(step.size, i).map(n => n.mul(value.denominator))
    limits.push(Limit { terms, bound: value.constant, is_equality: true })
  }

  Region { dimensions: dimensions + @dimensions, limits }.shadow(dimensions)
}

// The step in which these axes take their values, and the others keep theirs.
pub fn assignment(dimensions: Size, pairs: [(Int, Expression)]) -> List<Expression> {
  List.filled_by(dimensions, axis => {
    kept = Expression { terms: unit(dimensions, axis), constant: zero, denominator: one }
    if pairs.first_where(pair => pair.0 == axis) is some(pair) { pair.1 } else { kept }
  })
}

// Halbwachs's definition: the old inequalities that still hold, and the new ones that could replace
// an old one without changing the old region. That has to be inside `grown`, with no redundant
// limits.
pub fn Region.widen(self, grown: Region) -> Region {
  if @is_empty() { return grown }

  before = @inequalities()
  replacements = grown.inequalities().filter(limit => {
    before.any(replaced => {
      limits = before.filter(other => other != replaced) + [limit]
      Region { dimensions: @dimensions, limits }.implies(replaced)
    })
  })

  Region {
    dimensions: @dimensions,
    limits: before.filter(limit => grown.implies(limit)) + replacements,
  }
}

// Cuts a widening back to each inequality of the list that all of `grown` meets.
pub fn Region.stopped_at(self, list: Region, grown: Region) -> Region {
  Region {
    dimensions: @dimensions,
    limits: @limits + list.inequalities().filter(limit => grown.implies(limit)),
  }
}

pub fn Region.inequalities(self) -> List<Limit> {
  equalities = @limits.filter(limit => limit.is_equality)
  @limits.map(limit => Limit { ..limit, is_equality: false })
    + equalities.map(limit => Limit { terms: negated(limit.terms), bound: limit.bound.neg() })
}

pub fn Region.has(self, point: Generator) -> Bool { @limits.all(limit => limit.is_met_by(point)) }

pub fn Region.is_empty(self) -> Bool { @find_point() is none }

// A point x breaks a limit exactly when some multiple t * x, with t >= 1, exceeds t times the bound
// by 1 or more.
pub fn Region.implies(self, limit: Limit) -> Bool {
  if @limits.has(limit) { return true }

  size = @dimensions + 1
  scaled = @limits.map(own => Limit { ..own, terms: own.terms + [own.bound.neg()], bound: zero })
    + [Limit { terms: negated(unit(size, @dimensions)), bound: one.neg() }]
  excess = limit.terms + [limit.bound.neg()]
  above = Limit { terms: negated(excess), bound: one.neg() }
  below = Limit { terms: excess, bound: one.neg() }
  Region { dimensions: size, limits: scaled + [above] }.is_empty()
    and (not limit.is_equality or Region { dimensions: size, limits: scaled + [below] }.is_empty())
}

pub fn Region.contains(self, other: Region) -> Bool { @limits.all(limit => other.implies(limit)) }

pub fn Region.is_same_as(self, other: Region) -> Bool {
  @dimensions == other.dimensions and @contains(other) and other.contains(self)
}

// Seidel's method. If a point meets the earlier limits and breaks the next, then any path from it
// to a solution crosses that limit's boundary, so it's enough to search there. A limit is left out
// until some point breaks it, which keeps the search short in many dimensions.
fn Region.find_point(self) -> Generator? {
  var point = Generator { coordinates: zeros(@dimensions), weight: one }
  var earlier = List<Limit>()
  while @limits.first_where(next => not next.is_met_by(point)) is some(limit) {
    axis = try limit.terms.find_where(term => not term.is_zero())
    on_boundary = earlier.map(other => cancel(other, limit, axis))
    found = try Region { dimensions: @dimensions, limits: on_boundary }.find_point()

    // That search left this axis at 0, and the boundary says what it should be.
    term = limit.terms[axis]
    point = Generator {
      coordinates: found.coordinates.map(n => n.mul(term.abs())),
      weight: found.weight.mul(term.abs()),
    }

    point.coordinates[axis] = limit.excess(found).mul_int(-term.sign())
    earlier.push(limit)
  }

  point
}

fn Limit.excess(self, point: Generator) -> Integer {
  var total = @bound.mul(point.weight).neg()
  for axis, term in @terms { total = total.add(term.mul(point.coordinates[axis])) }
  total
}

fn Limit.is_met_by(self, point: Generator) -> Bool {
  if @is_equality { @excess(point).is_zero() } else { @excess(point).sign() <= 0 }
}

// A sum of the original inequalities at these positions, and of any equalities.
data Derived { limit: Limit, sources: BitSet }

// The values that the first few variables can take.
fn Region.shadow(self, dimensions: Size) -> Region {
  var rows =
    List.filled_by(@limits.size, i => Derived { limit: @limits[i], sources: BitSet.of([i]) })
  for axis in dimensions..@dimensions { rows = eliminate(rows, axis) }
  Region {
    dimensions,
    limits: rows.map(row => Limit { ..row.limit, terms: row.limit.terms[..dimensions] }),
  }
}

// Substitutes an equality for the variable, or else adds each upper limit on it to each lower one.
// By Chernikov's rule, a sum is redundant if it has all the sources of another.
fn eliminate(rows: [Derived], axis: Size) -> List<Derived> {
  if rows.find_where(row => row.limit.is_equality and not row.limit.terms[axis].is_zero())
      is some(at) {
    others = rows[..at] + rows[at + 1..]
    return others.map(row => Derived { ..row, limit: cancel(row.limit, rows[at].limit, axis) })
  }

  var kept = rows.filter(row => row.limit.terms[axis].is_zero())
  lower_rows = rows.filter(row => row.limit.terms[axis].sign() < 0)
  for upper in rows.filter(row => row.limit.terms[axis].sign() > 0) {
    for lower in lower_rows {
      var sources = copy upper.sources
      sources.add_all(lower.sources)
      if kept.any(row => sources.has_all(row.sources)) { continue }
      kept.retain(row => not row.sources.has_all(sources))
      kept.push(Derived { limit: cancel(upper.limit, lower.limit, axis), sources })
    }
  }

  kept
}

// Adds the multiple of `other` that removes a variable from the limit.
fn cancel(limit: Limit, other: Limit, axis: Size) -> Limit {
  a = other.terms[axis].abs()
  b = limit.terms[axis].mul_int(-other.terms[axis].sign())
  terms = List.filled_by(limit.terms.size, i => a.mul(limit.terms[i]).add(b.mul(other.terms[i])))
  bound = a.mul(limit.bound).add(b.mul(other.bound))
  var common = bound.magnitude
  for term in terms { common = common.gcd(term.magnitude) }
  Limit {
    ..limit,
    terms: terms.map(term => without_factor(term, common)),
    bound: without_factor(bound, common),
  }
}

// The factor is 0 only if the number is.
fn without_factor(n: Integer, factor: big.Nat) -> Integer {
  n.div_rem_truncated(factor.to_integer())?.quotient else zero
}

test "the model tells a point from nothing" {
  point = generated_by(1, [Generator { coordinates: [one], weight: one }])
  nothing = generated_by(1, [])
  expect not point.is_empty() and nothing.is_empty()
  expect point.contains(nothing) and not nothing.contains(point)
}
