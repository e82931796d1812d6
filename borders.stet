// Thins neighboring polygons without opening gaps between them, for one zoom or for many.

part proofs/borders

import ./flat
import ./geometry { Point, point_count }
import ./junction_rules { fork_is_a_meeting, is_fork, is_junction, junctions_keep_contact }
import ./map_rules {
  keeps_its_junctions, keeps_its_shape, keeps_the_rules, neighbors_agree, only_loses_points,
}
import ./places { Places, Ring }
import ./reasons
import ./selection
import ./shape_rules { ends_at_start, is_in_order, stays_within, survivors_are_the_kept }
import ./speck_rules { is_put_off_or_held, is_usual_or_hidden, putting_off_only_hides }
import ./specks
import ./tangle_rules { has_none_to_spare }
import ./tangles
import ./topology { Topology }
import ./zooms

pub type Problem = flat.Problem

// Drops the points that change an outline by no more than `tolerance`. Point i is (xs[i], ys[i]),
// and each outline runs from its entry in `starts` to the next one's, or to the end of the arrays.
// Packs the survivors at the front, rewrites `starts`, and returns how many points are left.
export fn thin(edit xs: [i32], edit ys: [i32], edit starts: [Int], tolerance: u32) -> Int
    fails Problem {
  claim terminates
  claim never panics except ["deep recursion"]
  claim succeeds == flat.is_valid(old xs, old ys, old starts)
  claim if fails { xs == old xs and ys == old ys and starts == old starts }
  claim if succeeds {
    flat.holds(
      xs,
      ys,
      starts,
      result,
      thin_outlines(flat.unpack(old xs, old ys, old starts), tolerance),
    )
  }

  outlines = flat.unpack(xs, ys, starts)
  flat.pack(thin_outlines(outlines, tolerance), edit xs, edit ys, edit starts)
}

// Returns each point's rank, which is the first zoom that shows it, or 255 if none does. The map is
// laid out as for `thin`. Each zoom has a tolerance, which is smaller than the one before.
export fn rank(xs: [i32], ys: [i32], starts: [Int], tolerances: [u32]) -> List<u8> fails Problem {
  claim terminates
  claim never panics except ["deep recursion"]
  claim succeeds == (flat.is_valid(xs, ys, starts) and zooms.are_valid(tolerances))
  claim if succeeds {
    result.size == xs.size
      and flat.by_outline(result, starts) == rank_outlines(flat.unpack(xs, ys, starts), tolerances)
  }

  outlines = flat.unpack(xs, ys, starts)
  if not zooms.are_valid(tolerances) { fail :bad_tolerances }
  ranks = rank_outlines(outlines, tolerances)
  proof flat.by_outline_undoes_flatten(ranks, starts, xs.size)
  ranks.flatten()
}

// Ranks as `rank` does, but hides each speck, which is an outline that's no wider or higher than a
// zoom's tolerance. Its points' ranks are put off to the first zoom at which it's no longer one.
export fn rank_hiding_specks(xs: [i32], ys: [i32], starts: [Int], tolerances: [u32]) -> List<u8>
    fails Problem {
  claim terminates
  claim never panics except ["deep recursion"]
  claim succeeds == (flat.is_valid(xs, ys, starts) and zooms.are_valid(tolerances))
  claim if succeeds {
    result.size == xs.size
      and flat.by_outline(result, starts) == rank_and_hide(flat.unpack(xs, ys, starts), tolerances)
  }

  outlines = flat.unpack(xs, ys, starts)
  if not zooms.are_valid(tolerances) { fail :bad_tolerances }
  ranks = rank_and_hide(outlines, tolerances)
  proof flat.by_outline_undoes_flatten(ranks, starts, xs.size)
  ranks.flatten()
}

// Keeps the points whose rank is at most `zoom`, of any outlines of a ranked map. As `thin` does,
// it packs them at the front, rewrites `starts`, and returns how many are left.
export fn extract(edit xs: [i32], edit ys: [i32], edit starts: [Int], ranks: [u8], zoom: Int) -> Int
    fails Problem {
  claim terminates
  claim never panics
  claim never allocates
  claim succeeds
    == (flat.is_valid(old xs, old ys, old starts) and 0 <= zoom <= 31 and ranks.size == xs.size)
  claim if fails { xs == old xs and ys == old ys and starts == old starts }
  claim if succeeds {
    outlines = flat.outlines_in(old xs, old ys, old starts)
    shown = zooms.map_at(zoom, outlines, flat.by_outline(ranks, old starts))
    flat.holds(xs, ys, starts, result, shown)
  }

  flat.check(xs, ys, starts)
  if not (0 <= zoom < zooms.max_count) { fail :bad_zoom }
  if ranks.size != xs.size { fail :bad_rank_count }
  zooms.pack_shown(edit xs, edit ys, edit starts, ranks, zoom)
}

fn thin_outlines(outlines: [List<Point>], tolerance: u32) -> List<List<Point>> {
  proved require point_count(outlines) <= 1 << 56
  claim result.size == outlines.size
  claim every k in 0..outlines.size { result[k].size <= outlines[k].size }
  claim keeps_the_rules(outlines, result, tolerance)

  // A border that one segment can replace loses every point between its junctions, unless something
  // is in its way.
  claim has_none_to_spare(outlines, result, tolerance)

  // This is for comparing it with a ranked map's first zoom.
  spec its_topology = Topology(outlines)
  claim are_left(its_topology.rings, places_to_keep(its_topology, tolerance), result)

  topology = Topology(outlines)
  is_kept = places_to_keep(topology, tolerance)
  thinned = topology.rings.map(ring => survivors(ring, is_kept))
  proof enough_keeps_the_rules(topology, tolerance, is_kept, thinned)
  prove has_none_to_spare(outlines, thinned, tolerance) by {
    reasons.none_is_needless(topology, tolerance, is_kept, thinned)
  }

  thinned
}

fn rank_outlines(outlines: [List<Point>], tolerances: [u32]) -> List<List<u8>> {
  proved require point_count(outlines) <= 1 << 56 and 1 <= tolerances.size <= zooms.max_count
  claim result.size == outlines.size
  claim every k in 0..outlines.size { result[k].size == outlines[k].size }

  // Each rank is one of the zooms, or 255.
  claim every ranks in result {
    every rank in ranks { rank < tolerances.size or rank == 255 }
  }

  claim zooms.ranks_agree(outlines, result)

  // Zoom 0 is what thinning gives, and every zoom keeps the same rules at its own tolerance.
  claim if thin_outlines(outlines, tolerances[0]) returns thinned {
    zooms.map_at(0, outlines, result) == thinned
  }

  claim every zoom, tolerance in tolerances {
    keeps_the_rules(outlines, zooms.map_at(zoom, outlines, result), tolerance)
  }

  // This is for comparing it with a map whose specks are hidden.
  spec its_topology = Topology(outlines)
  claim are_spread(its_topology.rings, rank_places(its_topology, tolerances), result)

  topology = Topology(outlines)
  ranks = rank_places(topology, tolerances)
  by_ring = topology.rings.map(ring => ring.places.map(place => ranks[place]))
  prove every zoom in 0..tolerances.size {
    are_left(topology.rings, zooms.shown(zoom, ranks), zooms.map_at(zoom, outlines, by_ring))
  } by {
    shows_the_kept(topology, ranks, by_ring, zoom)
  }

  prove every zoom, tolerance in tolerances {
    keeps_the_rules(outlines, zooms.map_at(zoom, outlines, by_ring), tolerance)
  } by {
    enough_keeps_the_rules(
      topology,
      tolerance,
      zooms.shown(zoom, ranks),
      zooms.map_at(zoom, outlines, by_ring),
    )
  }

  by_ring
}

fn rank_and_hide(outlines: [List<Point>], tolerances: [u32]) -> List<List<u8>> {
  proved require point_count(outlines) <= 1 << 56 and 1 <= tolerances.size <= zooms.max_count
  claim result.size == outlines.size
  claim every k in 0..outlines.size { result[k].size == outlines[k].size }

  // An outline is hidden whole or not at all, and only if it's a speck that has no junction.
  claim if rank_outlines(outlines, tolerances) returns usual {
    every k in 0..outlines.size {
      is_usual_or_hidden(outlines, outlines[k], tolerances, usual[k], result[k])
    }
  }

  // Every speck is hidden for as long as it's one, unless that would break another rule.
  claim if rank_outlines(outlines, tolerances) returns usual {
    every k in 0..outlines.size {
      is_put_off_or_held(outlines, outlines[k], tolerances, usual[k], result[k])
    }
  }

  // No gap opens, since a point is hidden in all of its outlines or in none.
  claim zooms.ranks_agree(outlines, result)

  topology = Topology(outlines)
  ranks = rank_places(topology, tolerances)
  is_held = specks.places_to_hold(topology, tolerances[0])
  by_ring = topology.rings.map(ring => {
    first = specks.first_zoom(ring, is_held, tolerances)
    ring.places.map(place => max(ranks[place], first))
  })

  spec unhidden = topology.rings.map(ring => ring.places.map(place => ranks[place]))
  prove every k in 0..topology.rings.size {
    is_usual_or_hidden(outlines, outlines[k], tolerances, unhidden[k], by_ring[k])
  } by {
    spec first = specks.first_shown(topology.rings[k], is_held, tolerances)
    putting_off_only_hides(outlines, outlines[k], tolerances, unhidden[k], by_ring[k], first)
  }

  prove every k in 0..topology.rings.size {
    is_put_off_or_held(outlines, outlines[k], tolerances, unhidden[k], by_ring[k])
  }

  prove zooms.ranks_agree(outlines, by_ring) by {
    specks.ranks_still_agree(topology, is_held, tolerances, ranks, by_ring)
  }

  by_ring
}

// Thins the map for zoom 0. Each later zoom starts from what the one before kept, and adds to it.
fn rank_places(topology: Topology, tolerances: [u32]) -> List<u8> {
  proved require 1 <= tolerances.size <= zooms.max_count

  claim result.size == topology.places.count()
  claim every rank in result { rank < tolerances.size or rank == 255 }
  claim zooms.shown(0, result) == places_to_keep(topology, tolerances[0])
  claim every zoom, tolerance in tolerances {
    is_enough(topology, tolerance, zooms.shown(zoom, result))
  }

  var is_kept = places_to_keep(topology, tolerances[0])
  var ranks = is_kept.map(kept => if kept { u8(0) } else { zooms.never_shown })
  spec first_kept = is_kept
  for zoom in 1..tolerances.size {
    invariant every rank in ranks { rank < zoom or rank == 255 }
    invariant zooms.shown(0, ranks) == first_kept and zooms.shown(zoom - 1, ranks) == is_kept
    invariant every done in 0..zoom {
      is_enough(topology, tolerances[done], zooms.shown(done, ranks))
    }

    refine(topology, tolerances[zoom], edit is_kept)
    zooms.show_from(u8(zoom), is_kept, edit ranks)
  }

  ranks
}

// Adds to what one zoom keeps, wherever the next one's tolerance calls for more.
fn refine(topology: Topology, tolerance: u32, edit is_kept: [Bool]) {
  proved require topology.keeps_junctions(is_kept)
  proved require every ring in topology.rings { selection.keeps_corners(ring, is_kept) }
  claim selection.only_adds(old is_kept, is_kept) and is_enough(topology, tolerance, is_kept)

  _ = selection.settle(topology.rings, tolerance, edit is_kept)
  untangle(topology, tolerance, edit is_kept)
}

// These places include the junctions, and all that each ring's shape needs.
spec fn is_enough(topology: Topology, tolerance: Int, is_kept: [Bool]) -> Bool {
  opaque
  topology.keeps_junctions(is_kept) and every ring in topology.rings {
    selection.keeps_corners(ring, is_kept)
      and stays_within(ring.points, ring.kept(is_kept), tolerance)
  }
}

// Returns whether each place is kept, which it is if it's a junction, if some ring's shape needs
// it, or if the map would be tangled without it.
fn places_to_keep(topology: Topology, tolerance: u32) -> List<Bool> {
  claim is_enough(topology, tolerance, result)
  claim reasons.is_lean(topology.places, tolerance, result)

  var is_kept = copy topology.is_pinned
  selection.keep_shapes(topology.rings, tolerance, edit is_kept)
  proof reasons.shapes_stay_lean(topology, tolerance, topology.is_pinned, is_kept)
  untangle(topology, tolerance, edit is_kept)
  is_kept
}

// Adds the places that the map would be tangled without. Every ring stays within the tolerance.
fn untangle(topology: Topology, tolerance: u32, edit is_kept: [Bool]) {
  proved require topology.keeps_junctions(is_kept)
  proved require every ring in topology.rings {
    stays_within(ring.points, ring.kept(is_kept), tolerance)
  }

  spec was_lean = reasons.is_lean(topology.places, tolerance, old is_kept)
  claim selection.only_adds(old is_kept, is_kept)
  claim every ring in topology.rings { stays_within(ring.points, ring.kept(is_kept), tolerance) }
  claim if was_lean { reasons.is_lean(topology.places, tolerance, is_kept) }

  loop {
    decreases is_kept.count_of(false)

    if not tangles.keep_apart(topology, tolerance, edit is_kept) { break }

    // Splitting leaves every piece within the tolerance, but it's this pass that proves so.
    spec untangled = is_kept
    has_kept_more = selection.settle(topology.rings, tolerance, edit is_kept)
    prove if was_lean { reasons.is_lean(topology.places, tolerance, is_kept) } by {
      reasons.shapes_stay_lean(topology, tolerance, untangled, is_kept)
    }

    if not has_kept_more { break }
  }
}

// Returns the kept points without repeats. The first is also the last only if it was so before.
fn survivors(ring: Ring, is_kept: [Bool]) -> List<Point> {
  proved require ring.fits(is_kept)
  claim result.size <= ring.points.size
  claim is_in_order(result, ring.points, ring.kept(is_kept))
  claim every i in 1..result.size { result[i - 1] != result[i] }
  claim if selection.keeps_corners(ring, is_kept) {
    ends_at_start(result) == ends_at_start(ring.points)
  }

  claim every i in 0..ring.points.size {
    if ring.keeps(i, is_kept) { result.has(ring.points[i]) }
  }

  claim every point in result {
    any i in 0..ring.points.size { ring.keeps(i, is_kept) and ring.points[i] == point }
  }

  proof survivors_are_the_kept(ring.points, ring.kept(is_kept))
  var kept = selection.kept_points(ring, is_kept)
  if is_closed(ring.points) {
    if not is_closed(kept) { kept.push(kept[0]) }
  } else if kept.size > 1 and is_closed(kept) {
    _ = kept.pop()
  }

  kept
}

fn is_closed(outline: [Point]) -> Bool { outline.first() == outline.last() }
