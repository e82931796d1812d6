// What it means for something to be in a border's way. Only claims use these.

part proofs/tangle_rules

import ./geometry { Point, crossing, doubled_area, lies_inside }
import ./junction_rules {
  is_border, is_junction, is_same_pair, is_shared_whole, is_unneeded, junctions_in, marks_around,
  is_unneeded_throughout,
}
import ./shape_rules {
  are_consecutive, can_spare, is_skippable, keeps_triangle, point_at, stays_within, survives,
  survivors_before,
}

// The crossings of the outline's edges between two positions, added up.
pub spec fn crossings_between(outline: [Point], from: Int, to: Int, p: Point) -> Int {
  decreases max(to - from, 0)

  if to <= from { return 0 }
  crossings_between(outline, from, to - 1, p)
    + crossing(point_at(outline, to - 1), point_at(outline, to), p)
}

// p isn't an end of the stretch. It's on the stretch or its segment, or the two go around it.
pub spec fn is_swept(p: Point, outline: [Point], from: Int, to: Int) -> Bool {
  (a, b) = (point_at(outline, from), point_at(outline, to))
  p != a
    and p != b
    and (lies_inside(p, a, b)
      or (any i in from..to {
        lies_inside(p, point_at(outline, i), point_at(outline, i + 1))
      })
      or crossings_between(outline, from, to, p) != crossing(a, b, p))
}

pub spec fn lies_on(p: Point, a: Point, b: Point) -> Bool {
  p == a or p == b or lies_inside(p, a, b)
}

pub spec fn has_no_junction(outlines: [List<Point>], outline: [Point], from: Int, to: Int) -> Bool {
  every i in from + 1..to { not is_junction(outlines, point_at(outline, i)) }
}

// The stretch from..to would fall onto the segment of start..end, which is a different stretch.
// That one has the same ends and is within the tolerance, or it's straight and both ends touch it.
pub spec fn falls_onto(
  outline: [Point],
  from: Int,
  to: Int,
  other: [Point],
  start: Int,
  end: Int,
  tolerance: Int,
) -> Bool {
  (a, b) = (point_at(outline, from), point_at(outline, to))
  (c, d) = (point_at(other, start), point_at(other, end))
  a != b
    and lies_on(a, c, d)
    and lies_on(b, c, d)
    and is_skippable(other, start, end, if is_same_pair(a, b, c, d) { tolerance } else { 0 })
    and every i in start..end + 1 { point_at(other, i) != point_at(outline, from + 1) }
}

// Twice the area inside the outline's first `end` points, with a sign that says which way they run.
pub spec fn area_before(end: Int, outline: [Point]) -> Int {
  if end <= 1 { return 0 }
  area_before(end - 1, outline)
    + doubled_area(point_at(outline, end - 2), point_at(outline, end - 1), point_at(outline, 0))
}

pub spec fn size_of(outline: [Point]) -> Int {
  max(area_before(outline.size, outline), -area_before(outline.size, outline))
}

pub spec fn path_between(outline: [Point], from: Int, to: Int) -> [Point] {
  range_list(from, to + 1).map(i => point_at(outline, i))
}

// This is 0 for a stretch that doesn't end where it starts.
pub spec fn size_of_loop(outline: [Point], from: Int, to: Int) -> Int {
  opaque
  if point_at(outline, from) == point_at(outline, to) {
    size_of(path_between(outline, from, to))
  } else {
    0
  }
}

// Keeping just these points is within the tolerance, but takes away all the outline's area. The
// stretch is the largest of the loops that would vanish.
pub spec fn is_last_loop(
  outline: [Point],
  kept: [Bool],
  from: Int,
  to: Int,
  tolerance: Int,
) -> Bool {
  opaque
  stays_within(outline, kept, tolerance)
    and size_of(outline) > 0
    and size_of(survivors_before(outline.size, outline, kept)) == 0
    and are_consecutive(kept, from, to)
    and size_of_loop(outline, from, to) > 0
    and every start in 0..outline.size {
      every end in start + 1..=start + outline.size {
        if are_consecutive(kept, start, end) {
          size_of_loop(outline, start, end) <= size_of_loop(outline, from, to)
        }
      }
    }
}

// `kept` marks all the outline's junctions, and only points that are in `thinned`.
pub spec fn marks_survivors(
  outlines: [List<Point>],
  thinned: [List<Point>],
  outline: [Point],
  kept: [Bool],
) -> Bool {
  opaque
  kept.size == outline.size and every i, point in outline {
    if kept[i] {
      any survivors in thinned { survivors.has(point) }
    } else {
      not is_junction(outlines, point)
    }
  }
}

// The stretch is a loop that its outline needs for an area, or its segment would sweep a point of
// `thinned` that isn't its own, or fall onto another's.
pub spec fn is_hindered(
  outlines: [List<Point>],
  thinned: [List<Point>],
  outline: [Point],
  from: Int,
  to: Int,
  tolerance: Int,
) -> Bool {
  opaque
  (any kept: [Bool] {
    marks_survivors(outlines, thinned, outline, kept)
      and is_last_loop(outline, kept, from, to, tolerance)
  })
    or (any survivors in thinned {
      any p in survivors {
        is_swept(p, outline, from, to) and every i in from + 1..to { point_at(outline, i) != p }
      }
    })
    or any other in outlines {
      any start in 0..other.size {
        any end in start + 1..=start + other.size {
          has_no_junction(outlines, other, start, end)
            and falls_onto(outline, from, to, other, start, end, tolerance)
        }
      }
    }
}

// p is between the ends of a border that's hindered.
pub spec fn is_on_hindered_border(
  outlines: [List<Point>],
  thinned: [List<Point>],
  p: Point,
  tolerance: Int,
) -> Bool {
  opaque
  any outline in outlines {
    any from in 0..outline.size {
      any to in from + 1..=from + outline.size {
        is_border(outlines, outline, from, to)
          and is_hindered(outlines, thinned, outline, from, to, tolerance)
          and any i in from + 1..to { point_at(outline, i) == p }
      }
    }
  }
}

// One segment can replace p's border, and nothing is in its way.
pub spec fn is_needless(
  outlines: [List<Point>],
  thinned: [List<Point>],
  p: Point,
  tolerance: Int,
) -> Bool {
  is_unneeded(outlines, p, tolerance) and not is_on_hindered_border(outlines, thinned, p, tolerance)
}

// No point that's left is needless.
pub spec fn has_none_to_spare(
  outlines: [List<Point>],
  thinned: [List<Point>],
  tolerance: Int,
) -> Bool {
  opaque
  every outline in thinned {
    every point in outline { not is_needless(outlines, thinned, point, tolerance) }
  }
}
