// What it means for something to be in a border's way. Only claims use these.

part proofs/tangle_rules

import ./geometry { Point, crossing, lies_inside }
import ./junction_rules {
  is_border, is_junction, is_same_pair, is_shared_whole, is_unneeded, junctions_in, marks_around,
  is_unneeded_throughout, wrapped,
}
import ./shape_rules { can_spare, is_skippable, keeps_triangle, point_at, survives }

// The crossings of the outline's edges between two positions, added up.
pub spec fn crossings_between(outline: [Point], from: Int, to: Int, p: Point) -> Int {
  decreases max(to - from, 0)

  if to <= from { return 0 }
  crossings_between(outline, from, to - 1, p)
    + crossing(point_at(outline, to - 1), point_at(outline, to), p)
}

// p isn't an end of the stretch. It's on the stretch or its segment, or the two go around it.
pub spec fn is_swept(p: Point, outline: [Point], from: Int, to: Int) -> Bool {
  (a, b) = (point_at(outline, from), point_at(outline, to))
  p != a
    and p != b
    and (lies_inside(p, a, b)
      or (any i in from..to {
        lies_inside(p, point_at(outline, i), point_at(outline, i + 1))
      })
      or crossings_between(outline, from, to, p) != crossing(a, b, p))
}

pub spec fn lies_on(p: Point, a: Point, b: Point) -> Bool {
  p == a or p == b or lies_inside(p, a, b)
}

pub spec fn has_no_junction(outlines: [List<Point>], outline: [Point], from: Int, to: Int) -> Bool {
  every i in from + 1..to { not is_junction(outlines, point_at(outline, i)) }
}

// The stretch from..to would fall onto the segment of start..end, which is a different stretch.
// That one has the same ends and is within the tolerance, or it's straight and both ends touch it.
pub spec fn falls_onto(
  outline: [Point],
  from: Int,
  to: Int,
  other: [Point],
  start: Int,
  end: Int,
  tolerance: Int,
) -> Bool {
  (a, b) = (point_at(outline, from), point_at(outline, to))
  (c, d) = (point_at(other, start), point_at(other, end))
  a != b
    and lies_on(a, c, d)
    and lies_on(b, c, d)
    and is_skippable(other, start, end, if is_same_pair(a, b, c, d) { tolerance } else { 0 })
    and every i in start..end + 1 { point_at(other, i) != point_at(outline, from + 1) }
}

// The stretch's segment would sweep a point of `thinned`, or fall onto that of another border or
// part of one. A loop has no segment, and may be all that gives its outline a direction.
pub spec fn is_hindered(
  outlines: [List<Point>],
  thinned: [List<Point>],
  outline: [Point],
  from: Int,
  to: Int,
  tolerance: Int,
) -> Bool {
  opaque
  point_at(outline, from) == point_at(outline, to)
    or (any survivors in thinned {
      any p in survivors {
        is_swept(p, outline, from, to) and every i in from + 1..to { point_at(outline, i) != p }
      }
    })
    or any other in outlines {
      any start in 0..other.size {
        any end in start + 1..=start + other.size {
          has_no_junction(outlines, other, start, end)
            and falls_onto(outline, from, to, other, start, end, tolerance)
        }
      }
    }
}

// p is between the ends of a border that's hindered.
pub spec fn is_on_hindered_border(
  outlines: [List<Point>],
  thinned: [List<Point>],
  p: Point,
  tolerance: Int,
) -> Bool {
  opaque
  any outline in outlines {
    any from in 0..outline.size {
      any to in from + 1..=from + outline.size {
        is_border(outlines, outline, from, to)
          and is_hindered(outlines, thinned, outline, from, to, tolerance)
          and any i in from + 1..to { point_at(outline, i) == p }
      }
    }
  }
}

// One segment can replace p's border, and nothing is in its way.
pub spec fn is_needless(
  outlines: [List<Point>],
  thinned: [List<Point>],
  p: Point,
  tolerance: Int,
) -> Bool {
  is_unneeded(outlines, p, tolerance) and not is_on_hindered_border(outlines, thinned, p, tolerance)
}

// No point that's left is needless.
pub spec fn has_none_to_spare(
  outlines: [List<Point>],
  thinned: [List<Point>],
  tolerance: Int,
) -> Bool {
  opaque
  every outline in thinned {
    every point in outline { not is_needless(outlines, thinned, point, tolerance) }
  }
}
