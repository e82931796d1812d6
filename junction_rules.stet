// What a junction is, in terms of the caller's outlines alone. Only claims use these.

part proofs/junction_rules, proofs/shared_borders

import ./geometry { Point, Segment, doubled_area, is_within, lies_inside }
import ./shape_rules {
  are_consecutive, can_spare, is_skippable, keeps_triangle, point_at, survives,
}

// Where the outline was before it came to its point i. If it never moves, that's the same point.
pub spec fn point_before(outline: [Point], i: Int) -> Point {
  opaque
  point = outline.get(i) else return Point { x: 0, y: 0 }
  earlier = outline[..i].last_where(other => other != point)
  earlier else outline.last_where(other => other != point) else point
}

// Where the outline goes when it leaves its point i.
pub spec fn point_after(outline: [Point], i: Int) -> Point {
  opaque
  point = outline.get(i) else return Point { x: 0, y: 0 }
  later = outline[i..].first_where(other => other != point)
  later else outline.first_where(other => other != point) else point
}

pub spec fn is_same_pair(a: Point, b: Point, c: Point, d: Point) -> Bool {
  a == c and b == d or a == d and b == c
}

// Some outline passes through p between a and b, in either direction.
pub spec fn passes(outlines: [List<Point>], a: Point, p: Point, b: Point) -> Bool {
  opaque
  any outline in outlines {
    any i in 0..outline.size {
      outline[i] == p and is_same_pair(point_before(outline, i), point_after(outline, i), a, b)
    }
  }
}

pub spec fn turns_back(before: Point, p: Point, after: Point) -> Bool {
  opaque
  doubled_area(before, after, p) == 0 and not lies_inside(p, before, after)
}

// Borders meet or part at p: it's passed in two different ways, or an outline turns back there.
pub spec fn is_meeting(outlines: [List<Point>], p: Point) -> Bool {
  opaque
  any a: Point {
    any b: Point {
      passes(outlines, a, p, b)
        and (turns_back(a, p, b) or any c: Point {
          any d: Point { passes(outlines, c, p, d) and not is_same_pair(a, b, c, d) }
        })
    }
  }
}

// Borders meet at p, or else they change direction there.
pub spec fn is_corner(outlines: [List<Point>], p: Point) -> Bool {
  opaque
  is_meeting(outlines, p) or any a: Point {
    any b: Point { passes(outlines, a, p, b) and not lies_inside(p, a, b) }
  }
}

pub spec fn corners_in(outlines: [List<Point>], outline: [Point]) -> [Bool] {
  outline.map(point => is_corner(outlines, point))
}

// Some outline runs straight from the corner a to the corner b, and has no other between them.
pub spec fn is_run(outlines: [List<Point>], a: Point, b: Point) -> Bool {
  opaque
  any outline in outlines {
    any from in 0..outline.size {
      any to in from + 1..=from + outline.size {
        are_consecutive(corners_in(outlines, outline), from, to)
          and point_at(outline, from) == a
          and point_at(outline, to) == b
      }
    }
  }
}

// A corner lies partway along a straight run, and p is that corner or one of the run's ends.
pub spec fn is_t_junction(outlines: [List<Point>], p: Point) -> Bool {
  opaque
  any a: Point {
    any b: Point {
      is_run(outlines, a, b) and any corner: Point {
        is_corner(outlines, corner)
          and lies_inside(corner, a, b)
          and (p == a or p == corner or p == b)
      }
    }
  }
}

pub spec fn is_junction(outlines: [List<Point>], p: Point) -> Bool {
  is_meeting(outlines, p) or is_t_junction(outlines, p)
}

pub spec fn junctions_in(outlines: [List<Point>], outline: [Point]) -> [Bool] {
  outline.map(point => is_junction(outlines, point))
}

// One of the map's outlines has junctions at these two positions, and none between them.
pub spec fn is_border(outlines: [List<Point>], outline: [Point], from: Int, to: Int) -> Bool {
  (any listed in outlines { listed == outline })
    and 0 <= from < outline.size
    and from < to <= from + outline.size
    and are_consecutive(junctions_in(outlines, outline), from, to)
}

// The segment between a border's junctions can replace it: it's within tolerance of that segment,
// and each outline that shares it already has three corners among its junctions.
pub spec fn is_plain_border(
  outlines: [List<Point>],
  outline: [Point],
  from: Int,
  to: Int,
  tolerance: Int,
) -> Bool {
  is_border(outlines, outline, from, to)
    and is_skippable(outline, from, to, tolerance)
    and every i in from + 1..to {
      every sharer in outlines {
        if sharer.has(point_at(outline, i)) {
          keeps_triangle(sharer, junctions_in(outlines, sharer))
        }
      }
    }
}

// p is between the ends of such a border.
pub spec fn is_unneeded(outlines: [List<Point>], p: Point, tolerance: Int) -> Bool {
  opaque
  any outline in outlines {
    any from in 0..outline.size {
      any to in from + 1..=from + outline.size {
        is_plain_border(outlines, outline, from, to, tolerance)
          and any i in from + 1..to { point_at(outline, i) == p }
      }
    }
  }
}

// The position after i, in an outline of this size.
pub spec fn following(size: Int, i: Int) -> Int {
  if i + 1 < size { i + 1 } else { 0 }
}

// Some outline has an edge between these two different points.
pub spec fn are_joined(outlines: [List<Point>], a: Point, b: Point) -> Bool {
  opaque
  a != b and any outline in outlines {
    any i in 0..outline.size {
      is_same_pair(outline[i], outline[following(outline.size, i)], a, b)
    }
  }
}

// Edges lead from p to three different points. This is a junction as a map's reader sees one.
pub spec fn is_fork(outlines: [List<Point>], p: Point) -> Bool {
  opaque
  any a: Point {
    any b: Point {
      any c: Point {
        a != b
          and b != c
          and c != a
          and are_joined(outlines, p, a)
          and are_joined(outlines, p, b)
          and are_joined(outlines, p, c)
      }
    }
  }
}

// Each corner that lay partway along one of the outline's edges is on the segment that replaces it.
pub spec fn keeps_contact(outlines: [List<Point>], outline: [Point], kept: [Bool]) -> Bool {
  opaque
  every from in 0..outline.size {
    every to in from + 1..=from + outline.size {
      every i in from..to {
        every p: Point {
          if are_consecutive(kept, from, to)
              and is_corner(outlines, p)
              and lies_inside(p, point_at(outline, i), point_at(outline, i + 1)) {
            is_junction(outlines, p)
              and lies_inside(p, point_at(outline, from), point_at(outline, to))
          }
        }
      }
    }
  }
}
