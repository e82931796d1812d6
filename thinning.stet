// Thins a map at one tolerance. It keeps the junctions, then the places that the rings' shapes
// need, and then those that keep borders apart.

part proofs/thinning

import ./geometry { Point, point_count }
import ./junction_rules { fork_is_a_meeting, is_fork, is_junction, junctions_keep_contact }
import ./map_rules {
  keeps_its_junctions, keeps_its_shape, keeps_the_rules, neighbors_agree, only_loses_points,
}
import ./places { Places, Ring }
import ./reasons
import ./selection
import ./shape_rules { is_in_order, stays_within, survivors_are_the_kept }
import ./tangle_rules { has_none_to_spare }
import ./tangles
import ./topology { Topology }

// These places include the junctions, and all that each ring's shape needs.
pub spec fn is_enough(topology: Topology, tolerance: Int, is_kept: [Bool]) -> Bool {
  opaque
  topology.keeps_junctions(is_kept) and every ring in topology.rings {
    selection.keeps_corners(ring, is_kept)
      and stays_within(ring.points, ring.kept(is_kept), tolerance)
  }
}

// Returns what's left of each outline.
pub fn thin_outlines(outlines: [List<Point>], tolerance: u32) -> List<List<Point>> {
  proved require point_count(outlines) <= 1 << 56
  claim result.size == outlines.size
  claim every k in 0..outlines.size { result[k].size <= outlines[k].size }
  claim keeps_the_rules(outlines, result, tolerance)

  // A border that one segment can replace loses every point between its junctions, unless something
  // is in its way.
  claim has_none_to_spare(outlines, result, tolerance)

  // This is for comparing it with a ranked map's first zoom.
  spec its_topology = Topology(outlines)
  claim are_left(its_topology.rings, places_to_keep(its_topology, tolerance), result)

  topology = Topology(outlines)
  is_kept = places_to_keep(topology, tolerance)
  thinned = topology.rings.map(ring => thinned_outline(ring, is_kept))
  proof enough_keeps_the_rules(topology, tolerance, is_kept, thinned)
  prove has_none_to_spare(outlines, thinned, tolerance) by {
    reasons.none_is_needless(topology, tolerance, is_kept, thinned)
  }

  thinned
}

// Returns whether each place is kept, which it is if it's a junction, if some ring's shape needs
// it, or if the map would be tangled without it.
pub fn places_to_keep(topology: Topology, tolerance: u32) -> List<Bool> {
  claim is_enough(topology, tolerance, result)
  claim reasons.is_lean(topology.places, tolerance, result)

  var is_kept = copy topology.is_pinned
  selection.keep_shapes(topology.rings, tolerance, edit is_kept)
  proof reasons.shapes_stay_lean(topology, tolerance, topology.is_pinned, is_kept)
  untangle(topology, tolerance, edit is_kept)
  is_kept
}

// Adds to what one zoom keeps, wherever the next one's tolerance calls for more.
pub fn refine(topology: Topology, tolerance: u32, edit is_kept: [Bool]) {
  proved require topology.keeps_junctions(is_kept)
  proved require every ring in topology.rings { selection.keeps_corners(ring, is_kept) }
  claim selection.only_adds(old is_kept, is_kept) and is_enough(topology, tolerance, is_kept)

  _ = selection.settle(topology.rings, tolerance, edit is_kept)
  untangle(topology, tolerance, edit is_kept)
}

// Adds the places that the map would be tangled without. Every ring stays within the tolerance.
fn untangle(topology: Topology, tolerance: u32, edit is_kept: [Bool]) {
  proved require topology.keeps_junctions(is_kept)
  proved require every ring in topology.rings {
    stays_within(ring.points, ring.kept(is_kept), tolerance)
  }

  spec was_lean = reasons.is_lean(topology.places, tolerance, old is_kept)
  claim selection.only_adds(old is_kept, is_kept)
  claim every ring in topology.rings { stays_within(ring.points, ring.kept(is_kept), tolerance) }
  claim if was_lean { reasons.is_lean(topology.places, tolerance, is_kept) }

  loop {
    decreases is_kept.count_of(false)

    if not tangles.keep_apart(topology, tolerance, edit is_kept) { break }

    // Splitting leaves every piece within the tolerance, but it's this pass that proves so.
    spec untangled = is_kept
    has_kept_more = selection.settle(topology.rings, tolerance, edit is_kept)
    prove if was_lean { reasons.is_lean(topology.places, tolerance, is_kept) } by {
      reasons.shapes_stay_lean(topology, tolerance, untangled, is_kept)
    }

    if not has_kept_more { break }
  }
}

// Returns the kept points without repeats. The first is also the last only if it was so before.
fn thinned_outline(ring: Ring, is_kept: [Bool]) -> List<Point> {
  proved require ring.fits(is_kept)
  claim result.size <= ring.points.size
  claim is_in_order(result, ring.points, ring.kept(is_kept))

  var kept = selection.kept_points(ring, is_kept)
  if is_closed(ring.points) {
    if not is_closed(kept) { kept.push(kept[0]) }
  } else if kept.size > 1 and is_closed(kept) {
    _ = kept.pop()
  }

  kept
}

fn is_closed(outline: [Point]) -> Bool { outline.first() == outline.last() }
