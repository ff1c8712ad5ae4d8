// The simplex method, which tells whether some inequalities imply another without listing any
// cone's rays. It only picks the order of a cone's cuts, so a mistake here can't change an answer.

import random
import ../exact/vector { Vector }
import ./frame { Frame }

// Moves to the end each inequality that follows from `known` and from those that stay in front.
pub fn needed_first(inequalities: [Vector], known: Frame, width: Size) -> List<Vector> {
  claim every row in result { inequalities.has(row) }
  claim every row in inequalities { result.has(row) }

  implied = implied_rows(inequalities, known, width)
  inequalities.filter(row => not implied.has(row)) + inequalities.filter(row => implied.has(row))
}

fn implied_rows(inequalities: [Vector], known: Frame, width: Size) -> Set<Vector> {
  var start = Basis { lines: List.filled_by(width, axis => Vector.unit(width, axis)) }
  for equality in known.lines { _ = start.take_way_under(equality) }

  // In sorted order, a search would creep from each row to its neighbor.
  var rows = inequalities + known.rays, rng = random.new(0)
  rng.shuffle(edit rows)

  var implied = Set<Vector>()
  for row in inequalities {
    _ = rows.swap_remove(rows.find(row) else panic("each row is only removed in its own turn"))
    if imply(edit rows, row, copy start) { implied.add(row) } else { rows.push(row) }
  }

  implied
}

// Returns true if no point that the basis reaches meets all the rows and yet breaks the target. The
// rows that got in the way are moved to the front, where the next search tries them first.
fn imply(edit rows: [Vector], target: Vector, take basis: Basis) -> Bool {
  var point = (basis.take_way_under(target) else return true).neg()
  var front = 0

  // This always takes the earliest row, and leaves by the earliest exit, so by Bland's rule it
  // can't go in circles. A row keeps its place once it's in the front.
  while rows.find_where(row => row.dot(point).sign() > 0) is some(broken) {
    at = min(broken, front)
    if at == front {
      rows.swap(at, broken)
      front += 1
    }

    direction = basis.take_way_under(rows[at]) else return true
    point = moved_onto(rows[at], point, direction)
    basis.exits.push(Exit { row: at, direction })
    basis.exits.sort_by(exit => exit.row)
  }

  false
}

// The ways that a point can move while it lies on some rows. A line keeps it on them all.
data Basis { lines: List<Vector>, exits: List<Exit> = [] }

// A direction that goes under the row at this position, and stays on the rest.
data Exit { row: Int, direction: Vector }

// Removes a direction that goes under the row, if there is one, and makes the others run along it.
fn Basis.take_way_under(edit self, row: Vector) -> Vector? {
  direction = if @lines.find_where(line => not row.dot(line).is_zero()) is some(at) {
    line = @lines.remove(at)
    if row.dot(line).sign() < 0 { line } else { line.neg() }
  } else {
    @exits.remove(try @exits.find_where(exit => row.dot(exit.direction).sign() < 0)).direction
  }

  for edit line in @lines { line = moved_onto(row, line, direction) }
  for edit exit in @exits { exit.direction = moved_onto(row, exit.direction, direction) }
  direction
}

fn moved_onto(row: Vector, vector: Vector, direction: Vector) -> Vector {
  vector.slide(row.dot(vector), direction, row.dot(direction))
}
