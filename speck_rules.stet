// What a speck is, and what hiding one means. Only claims use these.

part proofs/speck_rules

import ./geometry { Point }
import ./junction_rules { is_junction }
import ./shape_rules { has_three_corners, survivors_are_the_kept }
import ./tangle_rules { is_swept }
import ./zooms { outline_at, shown }

pub spec fn is_speck(outline: [Point], tolerance: Int) -> Bool {
  opaque
  has_three_corners(outline) and spans_at_most(outline, tolerance)
}

pub spec fn spans_at_most(outline: [Point], limit: Int) -> Bool {
  every a in outline {
    every b in outline { a.x - b.x <= limit and a.y - b.y <= limit }
  }
}

pub spec fn has_junction(outlines: [List<Point>], outline: [Point]) -> Bool {
  any point in outline { is_junction(outlines, point) }
}

// At each zoom, `ranks` shows the outline just as `usual` does, or else it's a speck that has no
// junction, and comes back empty. A zoom past the last has the last one's tolerance.
pub spec fn is_usual_or_hidden(
  outlines: [List<Point>],
  outline: [Point],
  tolerances: [u32],
  usual: [u8],
  ranks: [u8],
) -> Bool {
  opaque
  every zoom in 0..32 {
    outline_at(zoom, outline, ranks) == outline_at(zoom, outline, usual)
      or outline_at(zoom, outline, ranks).is_empty()
        and is_speck(outline, tolerances.get(zoom) else tolerances.last() else 0)
        and not has_junction(outlines, outline)
  }
}

// The first zoom at which the outline isn't a speck, or 255.
pub spec fn first_visible(outline: [Point], tolerances: [u32]) -> Int {
  tolerances.find_where(tolerance => not is_speck(outline, tolerance)) else 255
}

// Each rank is the usual one or this zoom, whichever is later.
pub spec fn is_put_off(usual: [u8], ranks: [u8], zoom: Int) -> Bool {
  ranks.size == usual.size and every i in 0..ranks.size { ranks[i] == max(usual[i], zoom) }
}

// The outline goes around a point of one that has a junction or has no three corners.
pub spec fn surrounds_a_survivor(outlines: [List<Point>], outline: [Point]) -> Bool {
  opaque
  any inner in outlines {
    (has_junction(outlines, inner) or not has_three_corners(inner))
      and any p in inner { is_swept(p, outline, 0, outline.size) }
  }
}

// p is a junction, or is on such an outline.
pub spec fn is_held_in_view(outlines: [List<Point>], p: Point) -> Bool {
  opaque
  is_junction(outlines, p)
    or any outline in outlines { outline.has(p) and surrounds_a_survivor(outlines, outline) }
}

// The outline's ranks are put off until it's no longer a speck, or else it's held in view, and
// they're the usual ones.
pub spec fn is_put_off_or_held(
  outlines: [List<Point>],
  outline: [Point],
  tolerances: [u32],
  usual: [u8],
  ranks: [u8],
) -> Bool {
  opaque
  is_put_off(usual, ranks, first_visible(outline, tolerances))
    or ranks == usual and any point in outline { is_held_in_view(outlines, point) }
}
