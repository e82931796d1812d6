// Why the outlines keep the rules, whichever places are kept, so long as those are enough.

part of thinning

// `thinned` is what's left of the rings.
pub spec fn are_left(rings: [Ring], is_kept: [Bool], thinned: [List<Point>]) -> Bool {
  thinned.size == rings.size and every k in 0..rings.size {
    is_in_order(thinned[k], rings[k].points, rings[k].kept(is_kept))
  }
}

pub proof fn enough_keeps_the_rules(
  topology: Topology,
  tolerance: Int,
  is_kept: [Bool],
  thinned: [List<Point>],
) {
  require is_enough(topology, tolerance, is_kept), are_left(topology.rings, is_kept, thinned)

  spec outlines = topology.places.outlines
  claim keeps_the_rules(outlines, thinned, tolerance)
  claim every k in 0..outlines.size {
    reasons.are_survivors(thinned[k], topology.rings[k], is_kept)
  }

  prove every k in 0..outlines.size {
    reasons.are_survivors(thinned[k], topology.rings[k], is_kept)
      and only_loses_points(outlines[k], thinned[k])
      and keeps_its_junctions(outlines, outlines[k], thinned[k])
      and keeps_its_shape(outlines[k], thinned[k], tolerance)
  } by {
    ring_keeps_the_rules(topology.places, topology.rings[k], tolerance, is_kept, thinned[k])
  }

  survivors_agree(topology, is_kept, thinned)
}

proof fn survivors_agree(topology: Topology, is_kept: [Bool], thinned: [List<Point>]) {
  require thinned.size == topology.rings.size
  require every k in 0..topology.rings.size {
    reasons.are_survivors(thinned[k], topology.rings[k], is_kept)
  }

  claim neighbors_agree(topology.places.outlines, thinned)

  topology.places.are_distinct()
}

proof fn ring_keeps_the_rules(
  all_places: Places,
  ring: Ring,
  tolerance: Int,
  is_kept: [Bool],
  thinned: [Point],
) {
  spec (outlines, outline, kept) = (all_places.outlines, ring.points, ring.kept(is_kept))

  require all_places.has_ring(ring), is_kept.size == all_places.count()
  require every i in 0..outline.size { kept[i] or not is_junction(outlines, outline[i]) }
  require selection.keeps_corners(ring, is_kept), stays_within(outline, kept, tolerance)
  require is_in_order(thinned, outline, kept)

  claim reasons.are_survivors(thinned, ring, is_kept)
  claim only_loses_points(outline, thinned)
  claim keeps_its_junctions(outlines, outline, thinned)
  claim keeps_its_shape(outline, thinned, tolerance)

  survivors_are_the_kept(outline, kept)
  prove outline.map(point => thinned.has(point)) == kept by { all_places.are_distinct() }
  junctions_keep_contact(outlines, outline, kept)
  prove every point in outline {
    if is_fork(outlines, point) { is_junction(outlines, point) }
  } by {
    fork_is_a_meeting(outlines, point)
  }
}
