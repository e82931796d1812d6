// What it means for a thinned outline to keep its shape. Only claims use these.
//
// `kept` says whether each of an outline's points survives. As in a Ring, a position may go around
// a second time.

import ./geometry { Point, doubled_area, is_within }

// Three of the points aren't on one line, and so are also distinct.
pub spec fn has_three_corners(outline: [Point]) -> Bool {
  any a in outline {
    any b in outline {
      any c in outline { doubled_area(a, b, c) != 0 }
    }
  }
}

// Between each survivor and the next, every point is within tolerance of the segment that joins
// them.
pub spec fn stays_within(outline: [Point], kept: [Bool], tolerance: Int) -> Bool {
  every from in 0..outline.size {
    every to in from + 1..=from + outline.size {
      if are_consecutive(kept, from, to) { is_skippable(outline, from, to, tolerance) }
    }
  }
}

pub spec fn are_consecutive(kept: [Bool], from: Int, to: Int) -> Bool {
  survives(kept, from) and survives(kept, to) and every i in from + 1..to { not survives(kept, i) }
}

pub spec fn is_skippable(outline: [Point], from: Int, to: Int, tolerance: Int) -> Bool {
  every i in from + 1..to {
    is_within(point_at(outline, i), point_at(outline, from), point_at(outline, to), tolerance)
  }
}

pub spec fn survives(kept: [Bool], position: Int) -> Bool {
  kept.get(position) else kept.get(position - kept.size) else false
}

pub spec fn point_at(outline: [Point], position: Int) -> Point {
  outline.get(position) else outline.get(position - outline.size) else Point { x: 0, y: 0 }
}
