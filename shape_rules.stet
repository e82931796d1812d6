// What it means for a thinned outline to keep its shape. Only claims use these.
//
// `kept` says whether each of an outline's points survives. As in a Ring, a position may go around
// a second time.

part proofs/shape_rules

import ./geometry { Point, doubled_area, is_within }

// Three of the points aren't on one line, and so are also distinct.
pub spec fn has_three_corners(outline: [Point]) -> Bool {
  any a in outline {
    any b in outline {
      any c in outline { doubled_area(a, b, c) != 0 }
    }
  }
}

// Between each survivor and the next, every point is within tolerance of the segment that joins
// them.
pub spec fn stays_within(outline: [Point], kept: [Bool], tolerance: Int) -> Bool {
  every from in 0..outline.size {
    every to in from + 1..=from + outline.size {
      if are_consecutive(kept, from, to) { is_skippable(outline, from, to, tolerance) }
    }
  }
}

pub spec fn are_consecutive(kept: [Bool], from: Int, to: Int) -> Bool {
  survives(kept, from) and survives(kept, to) and every i in from + 1..to { not survives(kept, i) }
}

pub spec fn is_skippable(outline: [Point], from: Int, to: Int, tolerance: Int) -> Bool {
  every i in from + 1..to {
    is_within(point_at(outline, i), point_at(outline, from), point_at(outline, to), tolerance)
  }
}

pub spec fn survives(kept: [Bool], position: Int) -> Bool {
  kept.get(position) else kept.get(position - kept.size) else false
}

pub spec fn point_at(outline: [Point], position: Int) -> Point {
  outline.get(position) else outline.get(position - outline.size) else Point { x: 0, y: 0 }
}

// The outline ends where it starts, as in GeoJSON.
pub spec fn ends_at_start(outline: [Point]) -> Bool { outline.first() == outline.last() }

// `thinned` is the outline's survivors in their order, with a closing point only if it had one.
pub spec fn is_in_order(thinned: [Point], outline: [Point], kept: [Bool]) -> Bool {
  thinned == survivors_of(outline, kept)
}

pub spec fn survivors_of(outline: [Point], kept: [Bool]) -> [Point] {
  opaque

  claim result.size <= outline.size

  path = survivors_before(outline.size, outline, kept)
  if path.size <= 1 or ends_at_start(path) == ends_at_start(outline) { return path }
  if ends_at_start(outline) { path + [path[0]] } else { path[..path.size - 1] }
}

// The survivors among the outline's first `end` points, with no point twice in a row.
pub spec fn survivors_before(end: Int, outline: [Point], kept: [Bool]) -> [Point] {
  claim every i in 1..result.size { result[i - 1] != result[i] }
  claim if 0 <= end <= outline.size { result.size < end or result == outline[..end] }

  if end <= 0 { return [] }
  earlier = survivors_before(end - 1, outline, kept)
  point = point_at(outline, end - 1)
  if survives(kept, end - 1) and earlier.last() != point { earlier + [point] } else { earlier }
}

// Three of the kept points aren't on one line.
pub spec fn keeps_triangle(outline: [Point], kept: [Bool]) -> Bool {
  opaque
  any a in 0..outline.size {
    any b in 0..outline.size {
      any c in 0..outline.size {
        survives(kept, a)
          and survives(kept, b)
          and survives(kept, c)
          and doubled_area(outline[a], outline[b], outline[c]) != 0
      }
    }
  }
}

// If the `pinned` points are kept, no rule asks for any of the `spare` ones.
pub spec fn can_spare(outline: [Point], pinned: [Bool], spare: [Bool], tolerance: Int) -> Bool {
  opaque
  every i in 0..outline.size {
    if survives(spare, i) {
      keeps_triangle(outline, pinned) and any from in 0..outline.size {
        any to in from + 1..=from + outline.size {
          (from < i < to or from < i + outline.size < to)
            and survives(pinned, from)
            and survives(pinned, to)
            and is_skippable(outline, from, to, tolerance)
            and every at in from + 1..to { survives(spare, at) }
        }
      }
    }
  }
}
