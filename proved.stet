// Checks the definitions that the claims rest on against their meaning.

import ./geometry { Point, dot_product, doubled_area, is_within, lies_inside }
import ./junction_rules {
  is_corner, is_junction, is_meeting, is_plain_border, is_t_junction, is_unneeded, junctions_in,
  passes, point_after, point_before,
}
import ./shape_rules { point_at, survives, survivors_are_the_kept, survivors_before }
import ./speck_rules { is_held_in_view, is_speck }
import ./tangle_rules { falls_onto, is_hindered, is_last_loop, is_swept, marks_survivors, size_of }
import ./zooms { map_at, outline_at, shown }

// Some spot on the segment, `part / whole` of the way from a to b, is within tolerance of p.
pub proof fn some_spot_is_that_close(p: Point, a: Point, b: Point, tolerance: u32) {
  require is_within(p, a, b, tolerance)

  spec whole = max(dot_product(a, b, a, b), 1)
  spec part = min(max(dot_product(a, b, a, p), 0), whole)
  spec dx = whole * (a.x - p.x) + part * (b.x - a.x)
  spec dy = whole * (a.y - p.y) + part * (b.y - a.y)
  claim dx * dx + dy * dy <= tolerance * tolerance * whole * whole

  if dot_product(a, b, a, p) <= 0 {
    prove part == 0
    prove dx * dx + dy * dy == whole * whole * dot_product(a, p, a, p)
  } else if dot_product(a, b, b, p) >= 0 {
    prove dx * dx + dy * dy == whole * whole * dot_product(b, p, b, p)
  } else {
    prove part == dot_product(a, b, a, p) and whole == dot_product(a, b, a, b)
    spec area = doubled_area(a, b, p)
    scales_by_square(dx, dy, area, b.y - a.y, a.x - b.x, whole)
    prove area * area <= tolerance * tolerance * whole
  }
}

proof fn scales_by_square(dx: Int, dy: Int, factor: Int, x: Int, y: Int, sum: Int) {
  require dx == factor * x, dy == factor * y, sum == x * x + y * y
  claim dx * dx + dy * dy == factor * factor * sum
}

// `is_unneeded` is true of something. Here lone points pin three of an outline's corners.
pub proof fn a_small_bump_is_unneeded(
  outlines: [List<Point>],
  a: Point,
  bump: Point,
  b: Point,
  c: Point,
) {
  require a == Point { x: 0, y: 0 }, bump == Point { x: 5, y: -1 }
  require b == Point { x: 10, y: 0 }, c == Point { x: 0, y: 10 }
  require outlines.size == 4, outlines[0] == [a, bump, b, c]
  require outlines[1] == [a], outlines[2] == [b], outlines[3] == [c]
  claim is_unneeded(outlines, bump, 1)

  spec outline = outlines[0]
  prove every k in 1..4 {
    passes(outlines, outlines[k][0], outlines[k][0], outlines[k][0])
  }

  prove is_meeting(outlines, a) and is_meeting(outlines, b) and is_meeting(outlines, c)
  prove point_before(outline, 1) == a and point_after(outline, 1) == b

  prove not is_meeting(outlines, bump)
  prove every p: Point {
    if is_corner(outlines, p) { outline.has(p) }
  }

  prove every p in outline {
    every x in outline {
      every y in outline { not lies_inside(p, x, y) }
    }
  }

  prove not is_t_junction(outlines, bump)
  prove survives(junctions_in(outlines, outline), 0)
    and survives(junctions_in(outlines, outline), 2)
    and survives(junctions_in(outlines, outline), 3)
    and doubled_area(outline[0], outline[2], outline[3]) != 0
  prove is_plain_border(outlines, outline, 0, 2, 1) and point_at(outline, 1) == bump
}

// `is_hindered` doesn't excuse a small loop at a triangle's corner, whichever points are kept.
pub proof fn a_free_loop_is_not_hindered(
  outlines: [List<Point>],
  thinned: [List<Point>],
  a: Point,
  b: Point,
  c: Point,
) {
  spec outline = [a, Point { x: -2, y: -1 }, Point { x: -1, y: -2 }, a, b, c]

  require a == Point { x: 0, y: 0 }, b == Point { x: 10, y: 0 }, c == Point { x: 0, y: 10 }
  require is_junction(outlines, b), is_junction(outlines, c)
  require every survivors in thinned {
    every p in survivors { outline.has(p) }
  }

  claim not is_hindered(outlines, thinned, outline, 0, 3, 3)

  prove size_of([a, b, c]) == 100
  prove every kept: [Bool] {
    if marks_survivors(outlines, thinned, outline, kept) and is_last_loop(outline, kept, 0, 3, 3) {
      survivors_before(6, outline, kept) == [a, b, c]
    }
  }
}

// Nor does it excuse one shore of a lake, if the other strays beyond the tolerance.
pub proof fn a_far_shore_is_no_hindrance(
  outlines: [List<Point>],
  thinned: [List<Point>],
  a: Point,
  b: Point,
  far: Point,
) {
  spec lake = [a, Point { x: 5, y: 1 }, b, far]

  require a == Point { x: 0, y: 0 }, b == Point { x: 10, y: 0 }, far == Point { x: 5, y: -2 }
  require outlines.size == 1, outlines[0] == lake
  require every survivors in thinned {
    every p in survivors { lake.has(p) }
  }

  claim not is_hindered(outlines, thinned, lake, 0, 2, 1)

  prove not is_swept(far, lake, 0, 2)
  prove every start in 0..4 {
    every end in start + 1..=start + 4 { not falls_onto(lake, 0, 2, lake, start, end, 1) }
  }
}

// An outline comes out the same whatever it's extracted with.
pub proof fn company_is_ignored(
  zoom: Int,
  one: [List<Point>],
  its_ranks: [List<u8>],
  j: Int,
  other: [List<Point>],
  other_ranks: [List<u8>],
  k: Int,
) {
  require 0 <= j < one.size == its_ranks.size, 0 <= k < other.size == other_ranks.size
  require one[j] == other[k], its_ranks[j] == other_ranks[k]
  claim map_at(zoom, one, its_ranks)[j] == map_at(zoom, other, other_ranks)[k]
}

// A zoom shows exactly the points that have a rank of at most that zoom.
pub proof fn shows_by_rank(zoom: Int, outline: [Point], ranks: [u8], p: Point) {
  require ranks.size == outline.size
  claim outline_at(zoom, outline, ranks).has(p)
    == any i in 0..outline.size { outline[i] == p and ranks[i] <= zoom }

  survivors_are_the_kept(outline, shown(zoom, ranks))
}

// So zooming in never takes a point away, whatever the ranks are.
pub proof fn zooming_in_loses_nothing(
  zoom: Int,
  closer: Int,
  outline: [Point],
  ranks: [u8],
  p: Point,
) {
  require ranks.size == outline.size, zoom <= closer, outline_at(zoom, outline, ranks).has(p)
  claim outline_at(closer, outline, ranks).has(p)

  // p has a rank of at most the first zoom, and so of at most the second.
  shows_by_rank(zoom, outline, ranks, p)
  shows_by_rank(closer, outline, ranks, p)
}

// `is_held_in_view` doesn't excuse an islet for a fence that's beside it.
pub proof fn a_nearby_fence_holds_nothing(outlines: [List<Point>], p: Point) {
  spec islet = [Point { x: 0, y: 0 }, Point { x: 8, y: 0 }, Point { x: 0, y: 8 }]
  spec fence = [Point { x: 6, y: 6 }, Point { x: 7, y: 7 }]

  require outlines.size == 2, outlines[0] == islet, outlines[1] == fence
  require islet.has(p), every point in islet { not is_junction(outlines, point) }

  claim is_speck(islet, 8) and not is_speck(islet, 7) and not is_held_in_view(outlines, p)

  prove doubled_area(islet[0], islet[1], islet[2]) != 0
  prove every post in fence { not is_swept(post, islet, 0, 3) }
}
