// Cutting by each row and building from the inside can each take thousands of times as long as the
// other, and only the answer would tell which. So they take turns, and the first to finish wins.
// race.stet says how the turns fit together.

part of cone

// A search from the inside for a goal's cone.
type Search {
  goal: Goal,
  progress: Progress,
  credit: Int,  // How much more work it may do.
  is_promising: Bool = false,
}

type Progress = waiting | building(Inner) | ended

// How many times as much work the cuts get, until the search looks promising.
const handicap = 8

fn Search.new(take goal: Goal) -> Search {
  claim result.goal == old goal

  // It has to earn its first few rays, so a quick conversion never starts it.
  width = goal.width
  credit = -width * cost_of_finding_a_ray(width, goal.rows, 0)
  progress: Progress = if goal.rows.rays.size > width * width { :waiting } else { :ended }
  Search { goal, progress, credit }
}

// Matches the work of the cuts that it's racing, whose cone has this rank so far. Returns the
// goal's cone if that finishes the search.
fn Search.take_turn(edit self, work: Int, rival_rank: Int) -> Cone? {
  claim @goal == old @goal
  claim if result is some(cone) { @goal.is_reached_by(cone) }

  // Cutting can't blow up at a low rank, so it needs no rival.
  if is_low_rank(rival_rank) { return none }

  @credit += work
  if @credit > 0 and @progress is :waiting { @progress = :building(Inner(@goal.width, @goal.rows)) }
  while @credit > 0 and edit @progress is :building(inner) {
    ray = inner.next_ray() else {
      cone = inner.checked_cone(@goal.width, @goal.rows)
      @progress = :ended
      return cone
    }

    // Cutting does worst where many rows meet, since it splits such a ray into many along the way.
    @is_promising =
      @is_promising or @goal.rows.rays.count(row => row.dot(ray).is_zero()) > 2 * @goal.width
    cost = cost_of_finding_a_ray(@goal.width, @goal.rows, ray.bit_length())
      + inner.polar.cost_of_cut(ray)
    @credit -= if @is_promising { cost } else { cost * handicap }
    inner.add(ray)
  }

  none
}
