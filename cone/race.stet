// There are often two ways to reach a cone. Either can take thousands of times as long as the
// other, and counting rows and rays doesn't tell which. So they take turns until one finishes.
//
// Three types can stop after some work and carry on later, and each has the next inside it. Each
// one's `take_turn` is given an amount of work, and returns the cone if that finishes it.
// - A Route is one or two Conversions in a row. It gives its turn to the one that it's on.
// - A Conversion cuts a cone by its rows. It spends its turn on cuts, and gives its Search as much
//   again.
// - A Search looks for the same cone from the inside. It saves up its turns to pay for each ray.
//
// `Cone.cut` runs a single Conversion. The functions here run two Routes against each other, or a
// Route against Searches of their own.

part of cone

// Gives the same cone as `extend`, but also tries finding its constraints from just the generators.
// That's far quicker if few of a great many facets are left.
fn Cone.extend_or_rebuild(self, generators: Frame) -> Cone {
  proved require generators.fits(@width)
  claim result.width == @width
  claim every row: Ideal {
    result.meets(row) == (@meets(row) and generators.allows(row))
  }

  if @constraints.is_met_by(generators) { return self }
  if not @should_race_a_rebuild(generators) { return @extend(generators) }

  // A quick rebuild is over before the other way could even get started.
  var rebuild = Conversion(Cone.space(@width), @generators.joined(generators))
  if rebuild.take_turn(turn_length + @cost_of_starting()) is some(cone) { return cone.polar() }

  extension = Conversion((copy self).polar(), generators)
  first_to_finish(Route { current: extension }, Route { current: rebuild }).polar()
}

// The same, for `hull`.
pub fn Cone.hull_or_rebuild(self, other: Cone) -> Cone {
  proved require other.width == @width
  claim result.width == @width
  claim every row: Ideal { result.meets(row) == (@meets(row) and other.meets(row)) }

  if is_better_start(@generators, @constraints, other.generators, other.constraints) {
    @extend_or_rebuild(other.generators)
  } else {
    other.extend_or_rebuild(@generators)
  }
}

// Cuts by both sets of rows. Either set alone may leave vastly more rays than both do, or vastly
// fewer. So while this takes them in order, it searches for the answer, and for a way to take them
// in the other order.
pub fn Cone.cut_by_both(self, first: Frame, second: Frame) -> Cone {
  proved require first.fits(@width) and second.fits(@width)
  claim result.width == @width
  claim every x: Ideal {
    result.has(x) == (@has(x) and first.allows(x) and second.allows(x))
  }

  // Most calls end here, without setting up the searches.
  var in_order = Route { current: Conversion(self, first), rest: second }
  if in_order.take_turn(turn_length) is some(cone) { return cone }

  rows = @constraints.joined(second)
  var search_for_both = Search(Goal { width: @width, rows: rows.joined(first).canonical() })
  var search_for_second = Search(Goal { width: @width, rows })
  loop {
    if in_order.take_turn_against(edit search_for_both) is some(cone) { return cone }
    if look_for_other_order(edit search_for_second, first, in_order.rank()) is some(swapped) {
      return first_to_finish(swapped, in_order)
    }
  }
}

// Gives the search a turn. If that finds its cone, returns the route from there through the rest
// of the rows, unless it's not worth trying.
fn look_for_other_order(edit search: Search, rest: Frame, rival_rank: Int) -> Route? {
  proved require rest.fits(search.goal.width)
  claim search.goal == old search.goal
  claim if result is some(route) {
    route.width() == search.goal.width
      and every x: Ideal { route.leads_to(x) == (search.goal.has(x) and rest.allows(x)) }
  }

  cone = try search.take_turn(turn_length, rival_rank)

  // Each row costs a cut, so this order only helps if it has fewer rows left than it has skipped.
  if cone.constraints.rays.size <= rest.rays.size { return none }
  Route { current: Conversion(cone, rest) }
}

fn first_to_finish(take ours: Route, take theirs: Route) -> Cone {
  claim (old ours).ends_with(result) or (old theirs).ends_with(result)

  loop {
    if ours.take_turn(turn_length) is some(cone) { return cone }
    if theirs.take_turn(turn_length) is some(cone) { return cone }
  }
}

// A conversion, and any more rows to cut its cone by afterward.
type Route { current: Conversion, rest: Frame = Frame {} }
  claim @rest.fits(@current.goal.width)

fn Route.is_on_last_conversion(self) -> Bool { @rest == Frame {} }

fn Route.rank(self) -> Int { @current.draft.rank() }

// A conversion that finishes hands over to the next, which gets a whole turn of its own.
fn Route.take_turn(edit self, work: Int) -> Cone? {
  claim @has_same_end_as(old self)
  claim if result is some(cone) { (old self).ends_with(cone) }

  while @current.take_turn(work) is some(cone) {
    if @is_on_last_conversion() { return cone }
    self = Route { current: Conversion(cone, @rest) }
  }

  none
}

// Takes a turn, and then gives one to a search for the cone at the route's end.
fn Route.take_turn_against(edit self, edit search: Search) -> Cone? {
  claim @has_same_end_as(old self) and search.goal == old search.goal
  claim if result is some(cone) {
    (old self).ends_with(cone) or search.goal.is_reached_by(cone)
  }

  if @take_turn(turn_length) is some(cone) { return cone }

  // The last conversion has such a search inside it.
  if @is_on_last_conversion() { none } else { search.take_turn(turn_length, @rank()) }
}

spec fn Route.width(self) -> Int { @current.goal.width }

// Whether x is left after the last conversion.
spec fn Route.leads_to(self, x: Ideal) -> Bool { @current.goal.has(x) and @rest.allows(x) }

spec fn Route.ends_with(self, cone: Cone) -> Bool {
  cone.width == @width() and every x: Ideal { cone.has(x) == @leads_to(x) }
}

spec fn Route.has_same_end_as(self, other: Route) -> Bool {
  @width() == other.width() and every x: Ideal { @leads_to(x) == other.leads_to(x) }
}
