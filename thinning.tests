// Examples of which points are kept for the outlines' shapes and junctions.

import random
import ./helpers { path, point }
import ./samples { square }

test "a junction stays even on a straight side" {
  north = path([(0, 100), (100, 100), (200, 100), (100, 200)])
  east = path([(100, 0), (200, 0), (200, 100), (100, 100)])
  expect thin_outlines([north, square, east], 5) == [north, square, east]
}

test "a point at exactly the tolerance is dropped" {
  dented = path([(0, 0), (50, 3), (100, 0), (100, 100), (0, 100)])
  expect thin_outlines([dented], 3) == [square]
  expect thin_outlines([dented], 2) == [dented]
}

test "a tolerance of zero drops repeats and points on a straight side" {
  padded = path([(50, 0), (100, 0), (100, 0), (100, 100), (0, 100), (0, 30), (0, 0)])
  expect thin_outlines([padded], 0) == [square[1..] + square[..1]]
}

test "an outline that repeats its first point still does, even if that point is dropped" {
  closed = path([(1, 50)]) + square + path([(1, 50)])
  expect thin_outlines([each(closed, square + square[..1])], 2) == [square + square[..1]]
}

test "an outline that didn't repeat its first point doesn't start to" {
  pinched = path([(-1, -2)]) + square + path([(0, 0), (-2, -1)])
  expect thin_outlines([pinched], 5) == [square]
}

test "an enclave and its hole keep the same points, wherever each starts" {
  enclave = path([(50, 1), (100, 0), (99, 50), (100, 100), (0, 100), (0, 0)])
  hole = path([(99, 50), (100, 0), (50, 1), (0, 0), (0, 100), (100, 100)])
  expect thin_outlines([enclave, hole], 2).all(outline => Set.of(outline) == Set.of(square))
}

test "an island that's smaller than the tolerance keeps three corners" {
  expect thin_outlines([square], each(1000, u32.max_value())) == [square[..3]]
}

test "an outline with no junction keeps its leftmost point" {
  bulging_left = square + [point(-1, 50)]
  bulging_right = square[..2] + [point(101, 50)] + square[2..]
  expect thin_outlines([bulging_left], 5) == [bulging_left]
  expect thin_outlines([bulging_right], 5) == [square]
}

test "a corner that a narrow district needs is kept by its neighbor too" {
  north = path([(0, 0), (50, 3), (100, 0), (50, 100)])
  narrow = path([(0, 0), (50, -2), (100, 0), (50, 3)])
  south = path([(0, 0), (50, -100), (100, 0), (50, -2)])
  expected = [north, path([(0, 0), (100, 0), (50, 3)]), south[..3]]
  expect thin_outlines([north, narrow, south], 10) == expected
}

test "three junctions in a line don't count as three corners" {
  narrow = path([(0, 0), (50, 0), (100, 0), (50, 3)])
  southwest = path([(0, 0), (0, -100), (50, 0)])
  southeast = path([(50, 0), (100, -100), (100, 0)])
  expect thin_outlines([narrow, southwest, southeast], 10)[0] == narrow
}

test "keeping a third corner doesn't leave a dropped point too far away" {
  wavy = path([(0, 0), (100, 9), (110, -8), (200, 0), (110, -9)])

  // The third corner is (100, 9), which needs (110, -8). That's then in the last segment's way.
  expect thin_outlines([wavy], 10) == [wavy]
}

test "an outline that has no area keeps every distinct point" {
  line = path([(0, 0), (1, 0), (2, 0), (3, 0)])
  outline = line[..each(0..=4)]
  expect thin_outlines([outline, square], 10) == [outline, square]
  expect thin_outlines([path([(1, 1), (1, 1), (1, 1)])], 10) == [path([(1, 1)])]
}

test "no gap opens between bricks that share a stretch but no point" {
  upper = path([(0, 2), (40, 0), (100, 0), (140, 2), (70, 100)])
  lower = path([(30, -2), (100, -100), (170, -2), (130, 0), (70, 0)])
  expect thin_outlines([upper], 5)[0].size == 3
  expect thin_outlines([upper, lower], 5) == [upper, lower]
}

test "neighbors that had different points on a straight border end up with the same" {
  north = path([(0, 0), (30, 0), (100, 0), (50, 100)])
  south = path([(0, 0), (50, -100), (100, 0), (60, 0)])
  expect thin_outlines([north, south], 0) == [north[..1] + north[2..], south[..3]]
}

test "the shared points beside one that a neighbor doesn't list are junctions" {
  north = path([(0, 0), (10, 2), (20, 0), (30, 2), (40, 0), (20, 100)])
  south_corners = path([(0, 0), (20, -100), (40, 0)])
  border = path([(35, 1), (30, 2), (25, 1), (20, 0), (15, 1), (10, 2), (5, 1)])
  south = south_corners + border.filter(p => p.y != 1)
  expect thin_outlines([north, south_corners + border], 10) == [north, south]
  expect thin_outlines([north, south], 10) == [path([(0, 0), (40, 0), (20, 100)]), south_corners]
}

test "an outline that's a single point stays on its neighbor's edge" {
  outlines = [path([(0, 1), (0, 0), (1, 0), (3, 2)]), path([(2, 1)])]
  expect thin_outlines(outlines, 1)[0] == path([(0, 1), (1, 0), (3, 2)])
}

test "a tolerance of zero drops the points on a straight side, however long it is" (seed: u32) {
  var rng = random.new(seed)
  (dx, dy) = (1 + rng.below(20_000_000), 1 + rng.below(20_000_000))
  side = List.filled_by(51, i => point((20 + i) * dx, (20 + i) * dy + 999))
  ends = path([(100 * dx, 100 * dy), (0, 0)])
  expect thin_outlines([side + ends], 0) == [[side[0], side[50]] + ends]
}

test "a tolerance of zero drops the points on a straight side that's next to a long zigzag" {
  teeth = List.filled_by(200, i => point(10 * i, 10 * (i % 2)))
  repeats = each(1, 2)
  side = List.filled_by(2000 * repeats, i => point(2000 + i / repeats, 0))
  rest = path([(4000, 0), (4000, -900), (0, -900)])
  outline = teeth + side + rest
  expect Set.of(thin_outlines([each(outline, outline.reversed())], 0)[0])
    == Set.of(teeth + side[..1] + rest)
}
