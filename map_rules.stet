// The rules that are proved of a thinned map, and of every zoom. Only claims use these.

import ./geometry { Point }
import ./junction_rules { is_fork, is_junction, keeps_contact }
import ./shape_rules { ends_at_start, has_three_corners, is_in_order, stays_within }

pub spec fn keeps_the_rules(
  outlines: [List<Point>],
  thinned: [List<Point>],
  tolerance: Int,
) -> Bool {
  opaque
  neighbors_agree(outlines, thinned) and every k in 0..outlines.size {
    only_loses_points(outlines[k], thinned[k])
      and keeps_its_junctions(outlines, outlines[k], thinned[k])
      and keeps_its_shape(outlines[k], thinned[k], tolerance)
  }
}

// Two outlines that have the same point both keep it, or both drop it.
pub spec fn neighbors_agree(outlines: [List<Point>], thinned: [List<Point>]) -> Bool {
  thinned.size == outlines.size and every survivors in thinned {
    every k in 0..outlines.size {
      every point in survivors {
        if outlines[k].has(point) { thinned[k].has(point) }
      }
    }
  }
}

// The outline gains no point, and its survivors stay in order. It ends with its first point exactly
// if it did before, and has no point twice in a row.
pub spec fn only_loses_points(outline: [Point], thinned: [Point]) -> Bool {
  opaque
  thinned.size <= outline.size
    and (every point in thinned { outline.has(point) })
    and is_in_order(thinned, outline, outline.map(point => thinned.has(point)))
    and ends_at_start(thinned) == ends_at_start(outline)
    and every i in 1..thinned.size { thinned[i - 1] != thinned[i] }
}

// No junction is dropped, and that includes any point that has edges to three different others. No
// gap opens where a corner lies partway along one of the outline's edges.
pub spec fn keeps_its_junctions(
  outlines: [List<Point>],
  outline: [Point],
  thinned: [Point],
) -> Bool {
  opaque
  keeps_contact(outlines, outline, outline.map(point => thinned.has(point)))
    and every point in outline {
      if is_junction(outlines, point) or is_fork(outlines, point) { thinned.has(point) }
    }
}

// The outline keeps three corners, or loses nothing. Every dropped point is within the tolerance of
// the segment that replaces it.
pub spec fn keeps_its_shape(outline: [Point], thinned: [Point], tolerance: Int) -> Bool {
  opaque
  stays_within(outline, outline.map(point => thinned.has(point)), tolerance)
    and (has_three_corners(thinned) or every point in outline { thinned.has(point) })
}
