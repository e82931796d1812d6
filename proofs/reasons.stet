// Why each reason hinders its stretch, and why no step keeps a needless point.

part of reasons

// Keeping what the shapes need adds none.
pub proof fn shapes_stay_lean(topology: Topology, tolerance: Int, before: [Bool], after: [Bool]) {
  require topology.keeps_junctions(before), is_lean(topology.places, tolerance, before)
  require only_adds(before, after), all_waste_none(topology.rings, tolerance, before, after)
  claim is_lean(topology.places, tolerance, after)

  spec outlines = topology.places.outlines
  spec pinned =
    range_list(0, before.size).map(place => is_junction(outlines, topology.places.point(place)))
  prove every thinned: [List<Point>] {
    if are_among(thinned, topology.places, after) {
      every place in 0..after.size {
        not (after[place]
          and is_needless(outlines, thinned, topology.places.point(place), tolerance))
      }
    }
  } by {
    spec spare = range_list(0, before.size)
      .map(place => is_needless(outlines, thinned, topology.places.point(place), tolerance))
    spec slack = Slack { pinned, spare }
    prove every k in 0..topology.rings.size { slack.suits(topology.rings[k], tolerance) } by {
      spares_the_needless(outlines, thinned, outlines[k], tolerance)
      prove topology.rings[k].kept(pinned) == junctions_in(outlines, outlines[k])
      prove topology.rings[k].kept(spare)
        == outlines[k].map(point => is_needless(outlines, thinned, point, tolerance))
    }
  }
}

// Nor does splitting a stretch that has a reason, even if more has been kept since that was found.
pub proof fn split_stays_lean(
  topology: Topology,
  stretch: Stretch,
  tolerance: Int,
  when_found: [Bool],
  before: [Bool],
  after: [Bool],
) {
  require has_reason(stretch, topology, tolerance, when_found), only_adds(when_found, before)
  require topology.keeps_junctions(before), is_lean(topology.places, tolerance, before)
  require stretch.is_skipped(topology.rings, before), only_adds(before, after)

  spec (outlines, ring) = (topology.places.outlines, topology.rings[stretch.ring])

  require selection.adds_between(ring, stretch.from, stretch.to, before, after)

  claim is_lean(topology.places, tolerance, after)

  prove every thinned: [List<Point>] {
    if are_among(thinned, topology.places, after) {
      every place in 0..after.size {
        not (after[place]
          and is_needless(outlines, thinned, topology.places.point(place), tolerance))
      }
    }
  } by {
    prove are_among(thinned, topology.places, before)
    has_none_needless(outlines, thinned, ring.points, stretch.from, stretch.to, tolerance)
  }
}

// So the outlines that are left have none.
pub proof fn none_is_needless(
  topology: Topology,
  tolerance: Int,
  is_kept: [Bool],
  thinned: [List<Point>],
) {
  require thinned.size == topology.rings.size
  require is_kept.size == topology.places.count(), is_lean(topology.places, tolerance, is_kept)
  require every k in 0..topology.rings.size {
    are_survivors(thinned[k], topology.rings[k], is_kept)
  }

  claim has_none_to_spare(topology.places.outlines, thinned, tolerance)

  prove are_among(thinned, topology.places, is_kept) by {
    survivors_are_among(topology, is_kept, thinned)
  }
}

pub spec fn are_survivors(survivors: [Point], ring: Ring, is_kept: [Bool]) -> Bool {
  opaque
  (every i in 0..ring.points.size {
    if ring.keeps(i, is_kept) { survivors.has(ring.points[i]) }
  })
    and every point in survivors {
      any i in 0..ring.points.size { ring.keeps(i, is_kept) and ring.points[i] == point }
    }
}

proof fn survivors_are_among(topology: Topology, is_kept: [Bool], thinned: [List<Point>]) {
  require thinned.size == topology.rings.size
  require is_kept.size == topology.places.count()
  require every k in 0..topology.rings.size {
    are_survivors(thinned[k], topology.rings[k], is_kept)
  }

  claim are_among(thinned, topology.places, is_kept)

  topology.places.are_distinct()
}

// The stretch would fall onto the segment of the other, which is one border or a part of one.
spec fn is_falling(stretch: Stretch, other: Stretch, topology: Topology, tolerance: Int) -> Bool {
  if not stretch.fits(topology.rings) or not other.fits(topology.rings) { return false }
  (outline, beside) = (topology.rings[stretch.ring].points, topology.rings[other.ring].points)
  has_no_junction(topology.places.outlines, beside, other.from, other.to)
    and falls_onto(outline, stretch.from, stretch.to, beside, other.from, other.to, tolerance)
}

proof fn falling_has_reason(
  stretch: Stretch,
  other: Stretch,
  topology: Topology,
  tolerance: Int,
  is_kept: [Bool],
) {
  require is_falling(stretch, other, topology, tolerance)
  claim has_reason(stretch, topology, tolerance, is_kept)
}

proof fn last_loop_has_reason(
  stretch: Stretch,
  topology: Topology,
  tolerance: Int,
  is_kept: [Bool],
) {
  require topology.keeps_junctions(is_kept), stretch.fits(topology.rings)

  spec ring = topology.rings[stretch.ring]

  require is_last_loop(ring.points, ring.kept(is_kept), stretch.from, stretch.to, tolerance)

  claim has_reason(stretch, topology, tolerance, is_kept)
}
