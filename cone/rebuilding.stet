// Decides whether to extend a cone or to rebuild it. Both give the same answer, so this only
// affects speed.
//
// Extending starts from both descriptions, and adds generators. It's slow if the cone has a great
// many facets that the answer doesn't. Rebuilding finds the constraints again from just the
// generators. It's slow if some of those span far more facets than all of them do.
//
// A projection or a sum that isn't rebuilt outright races the two ways. A wrong guess costs little
// there, so those go by a cone's width, which is never less than its rank. A step or a widening
// has no race to fall back on, so those go by the rank itself.

part of cone

// A cone's rank is its dimension, not counting its lines, so a solid in three dimensions has a cone
// of rank 4. Up to there, a cone has at most twice as many facets as rays, and the other way
// around. So no conversion can go through a cone that's much larger than its input.
fn is_low_rank(rank: Int) -> Bool { rank <= 4 }

// Extending lists the facets of a shadow for each dimension that's lost, so it doesn't pay if at
// least half of them are.
fn should_rebuild_shadow(kept: Int, lost: Int) -> Bool { is_low_rank(kept) or kept <= lost }

fn Cone.should_rebuild_for_select(self, dropped_count: Size) -> Bool {
  should_rebuild_shadow(@width - dropped_count, dropped_count)
}

fn Cone.should_rebuild_for_image(self, matrix: Matrix) -> Bool {
  // These split the cone's rank in two.
  (equalities, lines) = (@constraints.lines, @generators.lines)
  kept = echelon_basis(equalities + matrix.rows).size
    - equalities.size
    - echelon_basis(lines.map(line => matrix.times(line))).size
  lost = @width - equalities.size - lines.size - kept

  // Losing nothing needs no conversion at all. Few rays are quick to rebuild from, which only has
  // to be guessed here because there's no race.
  has_few_rays = @generators.rays.size <= @constraints.rays.size.isqrt()
  lost > 0 and (should_rebuild_shadow(kept, lost) or has_few_rays)
}

// This goes by the regions that are being added, though the cone that pairs them is one wider.
fn Cone.should_rebuild_for_sum(self) -> Bool { is_low_rank(@width) }

// The rank is that of the hull that the widening needs. Above a low one, rebuilding is only a risk
// if the cone has a lot of rays and fewer facets.
fn Cone.should_rebuild_for_widening(self, rank: Int) -> Bool {
  is_low_rank(rank) or @generators.rays.size <= max(@width * @width, @constraints.rays.size)
}

// Says whether to let a rebuild race against extending by these generators. A few rays that break
// the cone's equalities seldom cost it a facet, so a rebuild couldn't save much.
fn Cone.should_race_a_rebuild(self, added: Frame) -> Bool {
  not (added.lines.is_empty()
    and added.rays.size <= few_added_rays
    and added.rays.all(ray => @constraints.lines.any(row => not row.dot(ray).is_zero())))
}

// This is a count, and has nothing to do with rank. It covers a point, a segment or a triangle.
const few_added_rays = 3
