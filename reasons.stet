// Why a stretch is split. The searches only propose a reason, and plain code here confirms it.
// That's what proves that no border keeps a point while nothing is in its way.

part proofs/reasons

import ./geometry { Point, Segment }
import ./junction_rules { is_junction, junctions_in }
import ./loops
import ./overlaps { Overlap }
import ./places { Places, Ring }
import ./selection { Slack, all_waste_none, only_adds }
import ./shape_rules { point_at }
import ./stretches { Stretch }
import ./tangle_rules {
  falls_onto, has_no_junction, has_none_needless, has_none_to_spare, is_hindered, is_needless,
  spares_the_needless,
}
import ./topology { Topology }

pub type Reason = passes_over(Point) | falls_onto(Stretch) | is_last_loop

// The stretch would fall onto the segment of the other, which is one border or a part of one.
pub spec fn is_falling(
  stretch: Stretch,
  other: Stretch,
  topology: Topology,
  tolerance: Int,
) -> Bool {
  if not stretch.fits(topology.rings) or not other.fits(topology.rings) { return false }
  (outline, beside) = (topology.rings[stretch.ring].points, topology.rings[other.ring].points)
  has_no_junction(topology.places.outlines, beside, other.from, other.to)
    and falls_onto(outline, stretch.from, stretch.to, beside, other.from, other.to, tolerance)
}

// Each kept point is somewhere in `thinned`.
pub spec fn are_among(thinned: [List<Point>], all_places: Places, is_kept: [Bool]) -> Bool {
  opaque
  every place in 0..is_kept.size {
    if is_kept[place] {
      any survivors in thinned { survivors.has(all_places.point(place)) }
    }
  }
}

// No kept point is needless, whatever else comes to be kept.
pub spec fn is_lean(all_places: Places, tolerance: Int, is_kept: [Bool]) -> Bool {
  opaque
  every thinned: [List<Point>] {
    every place in 0..is_kept.size {
      if is_kept[place] and are_among(thinned, all_places, is_kept) {
        not is_needless(all_places.outlines, thinned, all_places.point(place), tolerance)
      }
    }
  }
}

// Returns true if the stretch is still skipped, and this is a reason to split it. An overlap has
// been confirmed by `falling`, and the search for last loops is proved.
pub fn Reason.applies(
  self,
  stretch: Stretch,
  topology: Topology,
  tolerance: u32,
  is_kept: [Bool],
) -> Bool {
  proved require topology.keeps_junctions(is_kept) and stretch.fits(topology.rings)
  proved require if self is :falls_onto(other) { is_falling(stretch, other, topology, tolerance) }

  claim if result { stretch.is_skipped(topology.rings, is_kept) }
  claim every thinned: [List<Point>] {
    if result and self is not :is_last_loop and are_among(thinned, topology.places, is_kept) {
      is_hindered(
        topology.places.outlines,
        thinned,
        topology.rings[stretch.ring].points,
        stretch.from,
        stretch.to,
        tolerance,
      )
    }
  }

  if not stretch.is_skipped(topology.rings, is_kept) { return false }
  proof topology.places.are_distinct()
  match self {
    :passes_over(point) =>
      is_survivor(point, topology.places, is_kept) and stretch.sweeps(topology.rings, point)
    :falls_onto(_) | :is_last_loop => true
  }
}

fn is_survivor(point: Point, all_places: Places, is_kept: [Bool]) -> Bool {
  proved require is_kept.size == all_places.count()
  claim if result {
    any place in 0..is_kept.size { is_kept[place] and all_places.point(place) == point }
  }

  place = all_places.place_of(point)
  place < is_kept.size and is_kept[place] and all_places.point_of(place) == point
}

// Returns the bent stretches that do fall onto the other one. A long border can have thousands of
// them, so it's only read once.
pub fn falling(
  overlap: Overlap,
  topology: Topology,
  tolerance: u32,
  is_kept: [Bool],
) -> List<Stretch> {
  proved require topology.keeps_junctions(is_kept) and overlap.fits(topology.rings)
  claim every stretch in result { is_falling(stretch, overlap.other, topology, tolerance) }

  rings = topology.rings
  other = overlap.other
  if other.from + 1 < other.to and not other.is_skipped(rings, is_kept) { return [] }
  segment = other.segment(rings)
  path = other.path(rings)
  points = Set.of(path)
  prove every i in other.from..=other.to { points.has(point_at(rings[other.ring].points, i)) } by {
    prove path[i - other.from] == point_at(rings[other.ring].points, i)
  }

  is_straight = selection.can_skip(rings[other.ring], other.from, other.to, 0)
  is_near = selection.can_skip(rings[other.ring], other.from, other.to, tolerance)
  overlap.bent.filter(stretch => {
    Segment { from, to } = stretch.segment(rings)
    has_same_ends = segment == Segment { from, to } or segment == Segment { from: to, to: from }
    from != to
      and segment.has(from)
      and segment.has(to)
      and (if has_same_ends { is_near } else { is_straight })
      and not points.has(rings[stretch.ring].point(stretch.from + 1))
  })
}
