// Thins neighboring polygons without opening gaps between them, for one zoom or for many.

import ./flat
import ./geometry { Point, point_count }
import ./junction_rules {
  fork_is_a_meeting, is_fork, is_junction, is_unneeded, junctions_keep_contact, keeps_contact,
}
import ./junctions
import ./places { Places, Ring }
import ./reasons
import ./selection
import ./shape_rules {
  ends_at_start, has_three_corners, is_in_order, stays_within, survivors_before,
}
import ./tangle_rules { has_none_to_spare }
import ./tangles
import ./zooms

pub type Problem = flat.Problem

// Drops the points that change an outline by no more than `tolerance`. Point i is (xs[i], ys[i]),
// and each outline runs from its entry in `starts` to the next one's, or to the end of the arrays.
// Packs the survivors at the front, rewrites `starts`, and returns how many points are left.
export fn thin(edit xs: [i32], edit ys: [i32], edit starts: [Int], tolerance: u32) -> Int
    fails Problem {
  claim terminates
  claim never panics except ["deep recursion"]
  claim succeeds == flat.is_valid(old xs, old ys, old starts)
  claim if fails { xs == old xs and ys == old ys and starts == old starts }
  claim if succeeds {
    flat.holds(
      xs,
      ys,
      starts,
      result,
      thin_outlines(flat.unpack(old xs, old ys, old starts), tolerance),
    )
  }

  outlines = flat.unpack(xs, ys, starts)
  flat.pack(thin_outlines(outlines, tolerance), edit xs, edit ys, edit starts)
}

// Returns each point's rank, which is the first zoom that shows it, or 255 if none does. The map is
// laid out as for `thin`. Each zoom has a tolerance, which is smaller than the one before.
export fn rank(xs: [i32], ys: [i32], starts: [Int], tolerances: [u32]) -> List<u8> fails Problem {
  outlines = flat.unpack(xs, ys, starts)
  if not zooms.are_valid(tolerances) { fail :bad_tolerances }
  rank_outlines(outlines, tolerances).flatten()
}

// Keeps the points whose rank is at most `zoom`, of any outlines of a ranked map. As `thin` does,
// it packs them at the front, rewrites `starts`, and returns how many are left.
export fn extract(edit xs: [i32], edit ys: [i32], edit starts: [Int], ranks: [u8], zoom: Int) -> Int
    fails Problem {
  flat.check(xs, ys, starts)
  if not (0 <= zoom < zooms.max_count) { fail :bad_zoom }
  if ranks.size != xs.size { fail :bad_rank_count }
  zooms.pack_shown(edit xs, edit ys, edit starts, ranks, zoom)
}

fn thin_outlines(outlines: [List<Point>], tolerance: u32) -> List<List<Point>> {
  proved require point_count(outlines) <= 1 << 56
  claim result.size == outlines.size

  // An outline gains no point.
  claim every k in 0..outlines.size { result[k].size <= outlines[k].size }
  claim every k in 0..outlines.size {
    every point in result[k] { outlines[k].has(point) }
  }

  // Its survivors stay in order.
  claim every k in 0..outlines.size {
    is_in_order(result[k], outlines[k], outlines[k].map(point => result[k].has(point)))
  }

  // It ends with its first point exactly if it did before, and has no point twice in a row.
  claim every k in 0..outlines.size { ends_at_start(result[k]) == ends_at_start(outlines[k]) }
  claim every outline in result {
    every i in 1..outline.size { outline[i - 1] != outline[i] }
  }

  // Two outlines that have the same point both keep it, or both drop it.
  claim every j in 0..outlines.size {
    every k in 0..outlines.size {
      every point in result[j] {
        if outlines[k].has(point) { result[k].has(point) }
      }
    }
  }

  // A junction is never dropped.
  claim every k in 0..outlines.size {
    every point in outlines[k] {
      if is_junction(outlines, point) { result[k].has(point) }
    }
  }

  // That includes any point that has edges to three different others.
  claim every k in 0..outlines.size {
    every point in outlines[k] {
      if is_fork(outlines, point) { result[k].has(point) }
    }
  } by {
    fork_is_a_meeting(outlines, point)
  }

  // No gap opens where a corner lies partway along a neighbor's edge.
  claim every k in 0..outlines.size {
    keeps_contact(outlines, outlines[k], outlines[k].map(point => result[k].has(point)))
  } by {
    junctions_keep_contact(outlines, outlines[k], outlines[k].map(point => result[k].has(point)))
  }

  // An outline keeps three corners, or loses nothing.
  claim every k in 0..outlines.size {
    has_three_corners(result[k]) or every point in outlines[k] { result[k].has(point) }
  }

  // Every dropped point is within the tolerance of the segment that replaces it.
  claim every k in 0..outlines.size {
    stays_within(outlines[k], outlines[k].map(point => result[k].has(point)), tolerance)
  }

  // A border that one segment can replace loses every point between its junctions, unless something
  // is in its way.
  claim has_none_to_spare(outlines, result, tolerance)

  all_places = Places(outlines)
  rings = outlines.map(outline => all_places.ring(outline))
  is_kept = places_to_keep(all_places, rings, junctions.find(all_places, rings), tolerance)
  thinned = rings.map(ring => survivors(ring, is_kept))
  prove every k in 0..outlines.size {
    outlines[k].map(point => thinned[k].has(point)) == rings[k].kept(is_kept)
  }

  prove every k in 0..outlines.size {
    stays_within(outlines[k], outlines[k].map(point => thinned[k].has(point)), tolerance)
  } by {
    prove stays_within(rings[k].points, rings[k].kept(is_kept), tolerance)
  }

  prove every k in 0..outlines.size {
    has_three_corners(thinned[k]) or every point in outlines[k] { thinned[k].has(point) }
  } by {
    prove selection.keeps_corners(rings[k], is_kept)
  }

  prove has_none_to_spare(outlines, thinned, tolerance) by {
    reasons.none_is_needless(all_places, rings, tolerance, is_kept, thinned)
  }

  thinned
}

// Thins the map for zoom 0. Each later zoom starts from what the one before kept, and adds to it.
fn rank_outlines(outlines: [List<Point>], tolerances: [u32]) -> List<List<u8>> {
  all_places = Places(outlines)
  rings = outlines.map(outline => all_places.ring(outline))
  is_pinned = junctions.find(all_places, rings)
  var is_kept = places_to_keep(all_places, rings, is_pinned, tolerances[0])
  var ranks = is_kept.map(kept => if kept { u8(0) } else { zooms.never_shown })
  for zoom in 1..tolerances.size {
    _ = selection.settle(rings, tolerances[zoom], edit is_kept)
    untangle(all_places, rings, is_pinned, tolerances[zoom], edit is_kept)
    for place, kept in is_kept {
      if kept { ranks[place] = min(ranks[place], u8(zoom)) }
    }
  }

  rings.map(ring => ring.places.map(place => ranks[place]))
}

// Returns whether each place is kept, which it is if it's a junction, if some ring's shape needs
// it, or if the map would be tangled without it.
fn places_to_keep(
  all_places: Places,
  rings: [Ring],
  is_pinned: [Bool],
  tolerance: u32,
) -> List<Bool> {
  proved require all_places.has_rings(rings)
  claim result.size == all_places.count()
  claim every ring in rings { selection.keeps_corners(ring, result) }
  claim every ring in rings { stays_within(ring.points, ring.kept(result), tolerance) }
  claim every place in 0..result.size {
    result[place] or not is_junction(all_places.outlines, all_places.point(place))
  }

  claim reasons.is_lean(all_places, tolerance, result)

  var is_kept = copy is_pinned
  prove every place in 0..is_kept.size {
    not (is_kept[place] and is_unneeded(all_places.outlines, all_places.point(place), tolerance))
  }

  selection.keep_shapes(rings, tolerance, edit is_kept)
  proof reasons.shapes_stay_lean(all_places, rings, tolerance, is_pinned, is_kept)
  untangle(all_places, rings, is_pinned, tolerance, edit is_kept)
  is_kept
}

// Adds the places that the map would be tangled without. Every ring stays within the tolerance.
fn untangle(
  all_places: Places,
  rings: [Ring],
  is_pinned: [Bool],
  tolerance: u32,
  edit is_kept: [Bool],
) {
  loop {
    invariant selection.only_adds(old is_kept, is_kept)
      and reasons.is_lean(all_places, tolerance, is_kept)
    invariant every ring in rings { stays_within(ring.points, ring.kept(is_kept), tolerance) }
    decreases is_kept.count_of(false)

    if not tangles.keep_apart(all_places, rings, is_pinned, tolerance, edit is_kept) { break }

    // Splitting leaves every piece within the tolerance, but it's this pass that proves so.
    spec untangled = is_kept
    has_kept_more = selection.settle(rings, tolerance, edit is_kept)
    proof reasons.shapes_stay_lean(all_places, rings, tolerance, untangled, is_kept)
    if not has_kept_more { break }
  }
}

// Returns the kept points without repeats. The first is also the last only if it was so before.
fn survivors(ring: Ring, is_kept: [Bool]) -> List<Point> {
  proved require ring.fits(is_kept)
  claim result.size <= ring.points.size
  claim is_in_order(result, ring.points, ring.kept(is_kept))
  claim every i in 1..result.size { result[i - 1] != result[i] }
  claim if selection.keeps_corners(ring, is_kept) {
    ends_at_start(result) == ends_at_start(ring.points)
  }

  claim every i in 0..ring.points.size {
    if ring.keeps(i, is_kept) { result.has(ring.points[i]) }
  }

  claim every point in result {
    any i in 0..ring.points.size { ring.keeps(i, is_kept) and ring.points[i] == point }
  }

  var kept = List<Point>()
  for i, point in ring.points {
    invariant kept == survivors_before(i, ring.points, ring.kept(is_kept))

    if is_kept[ring.places[i]] and kept.last() != point { kept.push(point) }
  }

  if is_closed(ring.points) {
    if not is_closed(kept) { kept.push(kept[0]) }
  } else if kept.size > 1 and is_closed(kept) {
    _ = kept.pop()
  }

  kept
}

fn is_closed(outline: [Point]) -> Bool { outline.first() == outline.last() }
