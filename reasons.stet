// Why a stretch is split. There are three reasons, and the searches in tangles.stet only say where
// to look. `passes_over`, `falling` and `last_loop` decide, with plain code, and each claims that
// a stretch it accepts `has_reason`. That's what proves that no border keeps a point while nothing
// is in its way.

part proofs/reasons

import ./geometry { Point, Segment }
import ./junction_rules { is_junction, junctions_in }
import ./loops { doubled_size }
import ./overlaps { Overlap }
import ./places { Places, Ring }
import ./selection { Slack, all_waste_none, only_adds }
import ./shape_rules { point_at }
import ./stretches { Stretch }
import ./tangle_rules {
  falls_onto, has_no_junction, has_none_needless, has_none_to_spare, is_hindered, is_last_loop,
  is_needless, spares_the_needless,
}
import ./topology { Topology }

// The stretch is hindered, whatever else comes to be kept.
pub spec fn has_reason(
  stretch: Stretch,
  topology: Topology,
  tolerance: Int,
  is_kept: [Bool],
) -> Bool {
  stretch.fits(topology.rings) and every thinned: [List<Point>] {
    if are_among(thinned, topology.places, is_kept) {
      outline = topology.rings[stretch.ring].points
      is_hindered(topology.places.outlines, thinned, outline, stretch.from, stretch.to, tolerance)
    }
  }
}

// Each kept point is somewhere in `thinned`.
pub spec fn are_among(thinned: [List<Point>], all_places: Places, is_kept: [Bool]) -> Bool {
  opaque
  every place in 0..is_kept.size {
    if is_kept[place] {
      any survivors in thinned { survivors.has(all_places.point(place)) }
    }
  }
}

// No kept point is needless, whatever else comes to be kept.
pub spec fn is_lean(all_places: Places, tolerance: Int, is_kept: [Bool]) -> Bool {
  opaque
  every thinned: [List<Point>] {
    every place in 0..is_kept.size {
      if is_kept[place] and are_among(thinned, all_places, is_kept) {
        not is_needless(all_places.outlines, thinned, all_places.point(place), tolerance)
      }
    }
  }
}

// Returns true if the stretch is skipped, and its segment would pass over this survivor.
pub fn passes_over(stretch: Stretch, point: Point, topology: Topology, is_kept: [Bool]) -> Bool {
  proved require topology.keeps_junctions(is_kept) and stretch.fits(topology.rings)
  claim every tolerance: Int {
    if result { has_reason(stretch, topology, tolerance, is_kept) }
  }

  proof topology.places.are_distinct()
  stretch.is_skipped(topology.rings, is_kept)
    and is_survivor(point, topology.places, is_kept)
    and stretch.sweeps(topology.rings, point)
}

fn is_survivor(point: Point, all_places: Places, is_kept: [Bool]) -> Bool {
  proved require is_kept.size == all_places.count()
  claim if result {
    any place in 0..is_kept.size { is_kept[place] and all_places.point(place) == point }
  }

  place = all_places.place_of(point)
  place < is_kept.size and is_kept[place] and all_places.point_of(place) == point
}

// Returns the bent stretches that do fall onto the other one. A long border can have thousands of
// them, so it's only read once.
pub fn falling(
  overlap: Overlap,
  topology: Topology,
  tolerance: u32,
  is_kept: [Bool],
) -> List<Stretch> {
  proved require topology.keeps_junctions(is_kept) and overlap.fits(topology.rings)
  claim every stretch in result { has_reason(stretch, topology, tolerance, is_kept) }

  rings = topology.rings
  other = overlap.other
  if other.from + 1 < other.to and not other.is_skipped(rings, is_kept) { return [] }
  segment = other.segment(rings)
  path = other.path(rings)
  points = Set.of(path)
  prove every i in other.from..=other.to { points.has(point_at(rings[other.ring].points, i)) } by {
    prove path[i - other.from] == point_at(rings[other.ring].points, i)
  }

  is_straight = selection.can_skip(rings[other.ring], other.from, other.to, 0)
  is_near = selection.can_skip(rings[other.ring], other.from, other.to, tolerance)
  fallen = overlap.bent.filter(stretch => {
    Segment { from, to } = stretch.segment(rings)
    has_same_ends = segment == Segment { from, to } or segment == Segment { from: to, to: from }
    from != to
      and segment.has(from)
      and segment.has(to)
      and (if has_same_ends { is_near } else { is_straight })
      and not points.has(rings[stretch.ring].point(stretch.from + 1))
  })

  prove every stretch in fallen { is_falling(stretch, other, topology, tolerance) }
  prove every stretch in fallen { has_reason(stretch, topology, tolerance, is_kept) } by {
    falling_has_reason(stretch, other, topology, tolerance, is_kept)
  }

  fallen
}

// Returns the ring's largest loop, if thinning has taken away all of the ring's area.
pub fn last_loop(k: Size, topology: Topology, tolerance: u32, is_kept: [Bool]) -> Stretch? {
  proved require topology.keeps_junctions(is_kept) and k < topology.rings.size
  claim if result is some(stretch) { has_reason(stretch, topology, tolerance, is_kept) }

  ring = topology.rings[k]
  pieces = stretches.around(topology.rings, k, is_kept)
  largest = try loops.largest_among(pieces, topology.rings)
  if doubled_size(selection.kept_points(ring, is_kept)) != 0 or doubled_size(ring.points) == 0 {
    return none
  }

  // Splitting leaves every piece within the tolerance, but it's this check that proves so.
  for piece in pieces {
    if not selection.can_skip(ring, piece.from, piece.to, tolerance) { return none }
  }

  proof last_loop_has_reason(largest, topology, tolerance, is_kept)
  largest
}
