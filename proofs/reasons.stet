// Why no step keeps a needless point.

part of reasons

// Keeping what the shapes need adds none.
pub proof fn shapes_stay_lean(
  all_places: Places,
  rings: [Ring],
  tolerance: Int,
  before: [Bool],
  after: [Bool],
) {
  require keeps_junctions(all_places, rings, before), is_lean(all_places, tolerance, before)
  require only_adds(before, after), all_waste_none(rings, tolerance, before, after)
  claim is_lean(all_places, tolerance, after)

  spec outlines = all_places.outlines
  spec pinned =
    range_list(0, before.size).map(place => is_junction(outlines, all_places.point(place)))
  prove every thinned: [List<Point>] {
    if are_among(thinned, all_places, after) {
      every place in 0..after.size {
        not (after[place] and is_needless(outlines, thinned, all_places.point(place), tolerance))
      }
    }
  } by {
    spec spare = range_list(0, before.size)
      .map(place => is_needless(outlines, thinned, all_places.point(place), tolerance))
    spec slack = Slack { pinned, spare }
    prove are_among(thinned, all_places, before)
    prove every k in 0..rings.size { slack.suits(rings[k], tolerance) } by {
      spares_the_needless(outlines, thinned, outlines[k], tolerance)
      prove rings[k].kept(pinned) == junctions_in(outlines, outlines[k])
      prove rings[k].kept(spare)
        == outlines[k].map(point => is_needless(outlines, thinned, point, tolerance))
    }
  }
}

// Nor does splitting a stretch that's hindered.
pub proof fn split_stays_lean(
  all_places: Places,
  rings: [Ring],
  stretch: Stretch,
  tolerance: Int,
  before: [Bool],
  after: [Bool],
) {
  require keeps_junctions(all_places, rings, before), is_lean(all_places, tolerance, before)
  require stretch.fits(rings), stretch.is_skipped(rings, before), only_adds(before, after)

  spec (outlines, ring) = (all_places.outlines, rings[stretch.ring])

  require selection.adds_between(ring, stretch.from, stretch.to, before, after)
  require every thinned: [List<Point>] {
    if are_among(thinned, all_places, before) {
      is_hindered(outlines, thinned, ring.points, stretch.from, stretch.to, tolerance)
    }
  }

  claim is_lean(all_places, tolerance, after)

  prove every thinned: [List<Point>] {
    if are_among(thinned, all_places, after) {
      every place in 0..after.size {
        not (after[place] and is_needless(outlines, thinned, all_places.point(place), tolerance))
      }
    }
  } by {
    prove are_among(thinned, all_places, before)
    has_none_needless(outlines, thinned, ring.points, stretch.from, stretch.to, tolerance)
  }
}

// A last loop is hindered, even if more has been kept since it was found.
pub proof fn last_loop_is_hindered(
  all_places: Places,
  rings: [Ring],
  stretch: Stretch,
  tolerance: Int,
  before: [Bool],
  after: [Bool],
) {
  require keeps_junctions(all_places, rings, before), only_adds(before, after)
  require stretch.fits(rings), loops.is_last(stretch, rings, tolerance, before)

  spec (outlines, ring) = (all_places.outlines, rings[stretch.ring])
  claim every thinned: [List<Point>] {
    if are_among(thinned, all_places, after) {
      is_hindered(outlines, thinned, ring.points, stretch.from, stretch.to, tolerance)
    }
  }
}

// So the outlines that are left have none.
pub proof fn none_is_needless(
  all_places: Places,
  rings: [Ring],
  tolerance: Int,
  is_kept: [Bool],
  thinned: [List<Point>],
) {
  require all_places.has_rings(rings), all_places.are_all_visited(), thinned.size == rings.size
  require is_kept.size == all_places.count(), is_lean(all_places, tolerance, is_kept)
  require every k in 0..rings.size { are_survivors(thinned[k], rings[k], is_kept) }
  claim has_none_to_spare(all_places.outlines, thinned, tolerance)

  prove are_among(thinned, all_places, is_kept) by {
    survivors_are_among(all_places, rings, is_kept, thinned)
  }
}

pub spec fn are_survivors(survivors: [Point], ring: Ring, is_kept: [Bool]) -> Bool {
  opaque
  (every i in 0..ring.points.size {
    if ring.keeps(i, is_kept) { survivors.has(ring.points[i]) }
  })
    and every point in survivors {
      any i in 0..ring.points.size { ring.keeps(i, is_kept) and ring.points[i] == point }
    }
}

proof fn survivors_are_among(
  all_places: Places,
  rings: [Ring],
  is_kept: [Bool],
  thinned: [List<Point>],
) {
  require all_places.has_rings(rings), all_places.are_all_visited(), thinned.size == rings.size
  require is_kept.size == all_places.count()
  require every k in 0..rings.size { are_survivors(thinned[k], rings[k], is_kept) }
  claim are_among(thinned, all_places, is_kept)

  all_places.are_distinct()
}
