// The primal-dual method (Bremner, Fukuda and Marzetta, 1998), which builds a cone from the inside.
// It takes the hull of the rays found so far, and looks for another beyond a facet that isn't one
// of the cone's rows. That's quick when the cone has many rows and few rays.

part of cone

// The hull of some of a cone's rays, which has the same lines and equalities as the cone.
type Inner {
  finder: RayFinder,
  polar: Draft,  // Its constraints are the rays that were found, and its rays are their facets.
  final_facets: Set<Vector> = Set(),  // The cone's inequalities, written as those facets are.
}
  claim @polar.is_consistent() and @polar.is_exact()

fn Inner.new(width: Size, rows: Frame) -> Inner {
  var inner = Inner { finder: RayFinder(width, rows), polar: Draft.of(Cone.space(width)) }
  for ray in Frame { lines: inner.finder.lines() }.as_rays() { inner.add(ray) }
  while ray_off(inner.polar.generators.lines, inner.finder) is some(ray) { inner.add(ray) }

  // Each later facet is a mix of two earlier ones, so it's in canonical form if the first ones are.
  start = inner.polar.to_cone()
  facets = Frame { lines: start.generators.lines, rays: rows.rays }.canonical().rays
  Inner { ..inner, polar: Draft.of(start), final_facets: Set.of(facets) }
}

fn Inner.add(edit self, ray: Vector) {
  require ray.entries.size == @polar.width

  @polar.cut(ray)
}

// Returns a ray that breaks one of these equalities.
fn ray_off(equalities: [Vector], finder: RayFinder) -> Vector? {
  for row in Frame { lines: equalities }.as_rays() {
    if finder.look_beyond(row) is :ray(ray) { return ray }
  }

  none
}

// Returns a ray that's still missing. Going through the facets in sorted order leaves fewer of them
// along the way.
fn Inner.next_ray(self) -> Vector? {
  facets = @polar.generators.rays
  var first = try facets.find_where(facet => not @final_facets.has(facet))
  for at in first + 1..facets.size {
    if facets[at].is_before(facets[first]) and not @final_facets.has(facets[at]) { first = at }
  }

  if @finder.look_beyond(facets[first]) is :ray(ray) { ray } else { none }
}

// Returns the hull, if it's the cone that the rows describe. This takes nothing on trust from the
// simplex method.
fn Inner.checked_cone(self, width: Size, rows: Frame) -> Cone? {
  proved require rows.fits(width)
  claim if result is some(cone) { cone.is_described_by(width, rows) }

  var hull = copy @polar
  cone = hull.to_cone().polar()
  if cone.width != width or not rows.is_met_by(cone.generators) { return none }

  proof duality.generators_stand_for_all(width, cone.constraints, cone.generators, rows)
  if all_follow(cone.constraints, width, rows, @finder) { cone } else { none }
}

// Returns true if the rows imply each equality, and then each inequality is one of the rows.
fn all_follow(constraints: Frame, width: Size, rows: Frame, finder: RayFinder) -> Bool {
  proved require constraints.fits(width) and rows.fits(width)
  claim if result {
    every x: Ideal {
      if x.fits(width) and rows.allows(x) { constraints.allows(x) }
    }
  }

  for at, row in constraints.lines {
    invariant every x: Ideal {
      if x.fits(width) and rows.allows(x) { is_orthogonal(constraints.lines[..at], x) }
    }

    if not follows(row, width, rows, finder) or not follows(row.neg(), width, rows, finder) {
      return false
    }
  }

  inequalities = Set.of(Frame { lines: constraints.lines, rays: rows.rays }.canonical().rays)
  constraints.rays.all(row => inequalities.has(row))
}

// Returns true if the finder can name a few of the rows that imply this one.
fn follows(row: Vector, width: Size, rows: Frame, finder: RayFinder) -> Bool {
  proved require row.entries.size == width and rows.fits(width)
  claim if result {
    every x: Ideal {
      if x.fits(width) and rows.allows(x) { product(row, x) <= 0 }
    }
  }

  :implied_by(positions) = finder.look_beyond(row) else return false
  reasons = Frame { lines: rows.lines, rays: positions.map(at => rows.rays[at]) }.inequalities()
  var outer = Draft.of(Cone.space(width))
  for reason in reasons {
    invariant outer.is_consistent() and outer.is_exact() and outer.width == width
    invariant every x: Ideal {
      if x.fits(width) and rows.allows(x) { outer.constraints.allows(x) }
    }

    outer.cut(reason)
  }

  outer.generators.broken_row(row) is none
}
