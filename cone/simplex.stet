// The simplex method, which answers one question about a cone without listing all its rays. Its
// answers either pick an order of work or are checked, so a mistake here can't change a region.

import random
import ../exact/number { Number }
import ../exact/vector { Vector, weighted_sum }
import ./frame { Frame }

// Moves to the end each inequality that follows from `known` and from those that stay in front.
pub fn needed_first(inequalities: [Vector], known: Frame, width: Size) -> List<Vector> {
  claim every row in result { inequalities.has(row) }
  claim every row in inequalities { result.has(row) }

  implied = implied_rows(inequalities, known, width)
  inequalities.filter(row => not implied.has(row)) + inequalities.filter(row => implied.has(row))
}

fn implied_rows(inequalities: [Vector], known: Frame, width: Size) -> Set<Vector> {
  start = Basis.along(known.lines, width)

  // In sorted order, a search would creep from each row to its neighbor.
  var rows = inequalities + known.rays, rng = random.new(0)
  rng.shuffle(edit rows)

  var implied = Set<Vector>()
  for row in inequalities {
    _ = rows.swap_remove(rows.find(row) else panic("each row is only removed in its own turn"))
    if imply(edit rows, row, copy start) { implied.add(row) } else { rows.push(row) }
  }

  implied
}

// Returns true if no point that the basis reaches meets all the rows and yet breaks the target. The
// rows that got in the way are moved to the front, where the next search tries them first.
fn imply(edit rows: [Vector], target: Vector, take basis: Basis) -> Bool {
  var point = (basis.take_way_under(target) else return true).neg()
  var front = 0
  while first_broken(rows[front..], point) is some(at) {
    rows.swap(front, front + at)
    front += 1
    if basis.move_within(rows[..front], edit point) is :blocked_by(_) { return true }
  }

  false
}

fn first_broken(rows: [Vector], point: Vector) -> Size? {
  rows.find_where(row => row.dot(point).sign() > 0)
}

// Finds single rays of the cone that some constraints describe.
pub type RayFinder { width: Size, rows: Frame, headings: List<List<F64>> }

// Either an extreme ray that breaks some inequality, or the positions of a few rows that imply it,
// given the equalities.
pub type Finding = ray(Vector) | implied_by(List<Size>)

pub fn RayFinder.new(width: Size, take rows: Frame) -> RayFinder {
  headings = rows.rays.map(heading_of)
  RayFinder { width, rows, headings }
}

// Returns a basis of the cone's lines.
pub fn RayFinder.lines(self) -> List<Vector> { Basis.along(@rows.lines + @rows.rays, @width).lines }

pub fn RayFinder.look_beyond(self, target: Vector) -> Finding {
  var basis = Basis.along(@rows.lines, @width)
  var point = (basis.take_way_under(target) else return :implied_by([])).neg()
  var obstacles = List<Vector>(), positions = List<Size>()
  while @most_broken(point) is some(at) {
    obstacles.push(@rows.rays[at])
    positions.push(at)
    if basis.move_within(obstacles, edit point) is :blocked_by(blockers) {
      return :implied_by(blockers.map(blocker => positions[blocker]))
    }
  }

  :ray(basis.moved_to_a_ray(@rows.rays, point))
}

// Returns the position of a row that the point breaks, if there is one. Going by the worst takes
// fewer steps, and a rough guess at that saves multiplying long numbers for every row.
fn RayFinder.most_broken(self, point: Vector) -> Size? {
  heading = heading_of(point)
  guess = try @headings.find_max_by(other => rough_dot(heading, other))
  if @rows.rays[guess].dot(point).sign() > 0 { guess } else { first_broken(@rows.rays, point) }
}

// Returns a vector of length 1 that points roughly the same way, or zeros for zeros.
fn heading_of(vector: Vector) -> List<F64> {
  excess = Size(max(vector.bit_length() - 64, 0))
  rough = vector.entries.map(
    entry => entry.to_big().shr(excess).to_float() else panic("64 bits fit in a float")
  )
  length = max(rough_dot(rough, rough).sqrt(), 1.0)
  rough.map(entry => entry / length)
}

fn rough_dot(u: [F64], v: [F64]) -> F64 {
  var total = 0.0
  for i, entry in u { total += entry * v[i] }
  total
}

// The ways that a point can move while it lies on some rows. A line keeps it on them all. Nothing
// that's under those rows is higher than the point, going by its dot product with `up`.
data Basis { lines: List<Vector>, exits: List<Exit> = [], up: Vector }

// A direction that goes under the row at this position, and stays on the rest.
data Exit { row: Size, direction: Vector }

fn Basis.along(equalities: [Vector], width: Size) -> Basis {
  var basis = Basis {
    lines: List.filled_by(width, axis => Vector.unit(width, axis)),
    up: Vector(List.filled(width, 0)),
  }

  for equality in equalities { _ = basis.take_way_under(equality) }
  basis
}

type Move = done | blocked_by(List<Size>)

// Moves the point until it meets all the rows, or else gives the positions of some that leave it
// nowhere to go. A row has to keep its position from one call to the next.
fn Basis.move_within(edit self, rows: [Vector], edit point: Vector) -> Move {
  // This always takes the earliest row, and the earliest of the best exits, so by Bland's rule it
  // can't go in circles.
  while first_broken(rows, point) is some(at) {
    line_count = @lines.size
    direction =
      @take_way_under(rows[at]) else return :blocked_by(@exits.map(exit => exit.row) + [at])
    if @lines.size < line_count { @up = weighted_sum(Number(1), @up, Number(1), rows[at]) }
    point = moved_onto(rows[at], point, direction)
    @exits.push(Exit { row: at, direction })
    @exits.sort_by(exit => exit.row)
  }

  :done
}

// Takes a point that meets all the rows along each line, until a row stops it.
fn Basis.moved_to_a_ray(take self, rows: [Vector], take point: Vector) -> Vector {
  while @lines.pop() is some(line) {
    var stop = rows.find_where(row => not row.dot(line).is_zero()) else continue
    point = moved_onto(rows[stop], point, line)
    for at, row in rows {
      if row.dot(point).sign() > 0 { (point, stop) = (moved_onto(row, point, line), at) }
    }

    for edit other in @lines { other = moved_onto(rows[stop], other, line) }
  }

  point
}

// Removes a direction that goes under the row, if there is one, and makes the others run along it.
fn Basis.take_way_under(edit self, row: Vector) -> Vector? {
  direction = if @lines.find_where(line => not row.dot(line).is_zero()) is some(at) {
    line = @lines.remove(at)
    if row.dot(line).sign() < 0 { line } else { line.neg() }
  } else {
    @exits.remove(try @best_exit(row)).direction
  }

  for edit line in @lines { line = moved_onto(row, line, direction) }
  for edit exit in @exits { exit.direction = moved_onto(row, exit.direction, direction) }
  direction
}

// Returns the position of the exit that loses the least height in getting under the row.
fn Basis.best_exit(self, row: Vector) -> Size? {
  var best: Size? = none, best_rise = Number(0), best_run = Number(0)
  for at, exit in @exits {
    run = row.dot(exit.direction)
    if run.sign() >= 0 { continue }
    rise = @up.dot(exit.direction)
    if best is none or rise.mul(best_run).is_less_than(best_rise.mul(run)) {
      (best, best_rise, best_run) = (at, rise, run)
    }
  }

  best
}

fn moved_onto(row: Vector, vector: Vector, direction: Vector) -> Vector {
  vector.slide(row.dot(vector), direction, row.dot(direction))
}
