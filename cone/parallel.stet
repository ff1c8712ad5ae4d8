// A verifier's lists have many inequalities that differ only in their bound. Each would cost a cut,
// though only the tightest matters. A row here ends with its bound, negated.

import ../exact/ideal { Ideal }
import ../exact/number { Number }
import ../exact/vector { Vector, product, weighted_sum }
import ./frame { Frame, all_fit }
import ./moves { is_beneath }

// Leaves out each inequality that's parallel to a tighter one.
pub fn tightest(constraints: Frame, width: Size) -> Frame {
  proved require width > 0 and constraints.fits(width)
  claim result.fits(width)
  claim every x: Ideal {
    if x.at(width - 1) >= 0 { result.allows(x) == constraints.allows(x) }
  }

  // Some are only parallel once they're reduced by the equalities.
  reduced = if constraints.lines.is_empty() { constraints } else { constraints.canonical() }
  Frame { lines: reduced.lines, rays: tightest_where(reduced.rays, width, _ => true) }
}

// For each way that the inequalities face, keeps the tightest that passes the test. It doesn't test
// the looser ones after that.
pub fn tightest_where(
  inequalities: [Vector],
  width: Size,
  passes: pure fn(Vector) -> Bool,
) -> List<Vector> {
  proved require width > 0 and all_fit(inequalities, width)
  claim every row in result { inequalities.has(row) and passes(row) }
  claim every row in inequalities {
    if passes(row) { is_implied(row, result, width) }
  }

  rows = tightest_first(inequalities)
  var kept = List<Vector>()
  for at, row in rows {
    invariant every done in kept { inequalities.has(done) and passes(done) }
    invariant every done in rows[..at] {
      if passes(done) { is_implied(done, kept, width) }
    }

    if kept.last() is some(earlier) and is_loosened(row, earlier) { continue }
    if passes(row) { kept.push(row) }
  }

  kept
}

// Whether the row follows from the others, wherever the last coordinate isn't negative.
spec fn is_implied(row: Vector, others: [Vector], width: Int) -> Bool {
  every x: Ideal {
    if x.at(width - 1) >= 0 and is_beneath(x, others) { product(row, x) <= 0 }
  }
}

// Brings together the inequalities that face the same way, each from the tightest to the loosest.
fn tightest_first(inequalities: [Vector]) -> List<Vector> {
  claim every row in result { inequalities.has(row) }
  claim every row in inequalities { result.has(row) }

  var rows = copy inequalities
  rows.sort_with(comes_first)
  rows
}

// Goes by the first entry of `difference` that isn't 0, without working out the rest.
fn comes_first(row: Vector, other: Vector) -> Bool {
  (our_scale, their_scale) = (scale_of(row), scale_of(other))
  for at, entry in row.entries {
    (ours, theirs) = (entry.mul(their_scale), other.entries[at].mul(our_scale))
    if ours != theirs { return theirs.is_less_than(ours) }
  }

  false
}

// Returns true if the row is the original, or that with a higher bound.
fn is_loosened(row: Vector, original: Vector) -> Bool {
  proved require row.entries.size == original.entries.size > 0
  claim every x: Ideal {
    if result and x.at(row.entries.size - 1) >= 0 and product(original, x) <= 0 {
      product(row, x) <= 0
    }
  }

  gap = difference(row, original)
  at = gap.pivot() else return true
  at == gap.entries.size - 1 and gap.entries[at].sign() < 0
}

// Subtracts one row from another, once their first coefficients are scaled to the same size. Until
// then, parallel rows differ throughout if their bounds have different denominators.
fn difference(row: Vector, other: Vector) -> Vector {
  claim result.entries.size == row.entries.size
  claim every x: Ideal {
    if product(result, x) <= 0 and product(other, x) <= 0 { product(row, x) <= 0 }
  }

  weighted_sum(scale_of(other), row, scale_of(row).neg(), other)
}

fn scale_of(row: Vector) -> Number {
  claim result.value() > 0

  first = row.entries[row.pivot() else return Number(1)]
  if first.sign() < 0 { first.neg() } else { first }
}
