import random
import ./geometry { Point }
import ./helpers { path, point }

const square = path([(0, 0), (100, 0), (100, 100), (0, 100)])

test "two neighbors are thinned and packed in place" {
  var xs: List<i32> = [0, 100, 111, 120, 100, 0, 120, 111, 100, 200, 200, 100]
  var ys: List<i32> = [0, 0, 25, 50, 100, 100, 50, 25, 0, 0, 100, 100]
  var starts: List<Int> = [0, 6]
  expect thin(edit xs, edit ys, edit starts, 2) == 10
  expect xs[..10] == [0, 100, 120, 100, 0, 120, 100, 200, 200, 100]
  expect ys[..10] == [0, 0, 50, 100, 100, 50, 0, 0, 100, 100]
  expect starts == [0, 5]
}

test "a junction stays even on a straight side" {
  north = path([(0, 100), (100, 100), (200, 100), (100, 200)])
  east = path([(100, 0), (200, 0), (200, 100), (100, 100)])
  expect thin_outlines([north, square, east], 5) == [north, square, east]
}

test "a point at exactly the tolerance is dropped" {
  dented = path([(0, 0), (50, 3), (100, 0), (100, 100), (0, 100)])
  expect thin_outlines([dented], 3) == [square]
  expect thin_outlines([dented], 2) == [dented]
}

test "a tolerance of zero drops repeats and points on a straight side" {
  padded = path([(50, 0), (100, 0), (100, 0), (100, 100), (0, 100), (0, 30), (0, 0)])
  expect thin_outlines([padded], 0) == [square[1..] + square[..1]]
}

test "an outline that repeats its first point still does, even if that point is dropped" {
  closed = path([(1, 50)]) + square + path([(1, 50)])
  expect thin_outlines([each(closed, square + square[..1])], 2) == [square + square[..1]]
}

test "an outline that didn't repeat its first point doesn't start to" {
  pinched = path([(-1, -2)]) + square + path([(0, 0), (-2, -1)])
  expect thin_outlines([pinched], 5) == [square]
}

test "an enclave and its hole keep the same points, wherever each starts" {
  enclave = path([(50, 1), (100, 0), (99, 50), (100, 100), (0, 100), (0, 0)])
  hole = path([(99, 50), (100, 0), (50, 1), (0, 0), (0, 100), (100, 100)])
  expect thin_outlines([enclave, hole], 2).all(outline => Set.of(outline) == Set.of(square))
}

test "an island that's smaller than the tolerance keeps three corners" {
  expect thin_outlines([square], each(1000, u32.max_value())) == [square[..3]]
}

test "an outline with no junction keeps its leftmost point" {
  bulging_left = square + [point(-1, 50)]
  bulging_right = square[..2] + [point(101, 50)] + square[2..]
  expect thin_outlines([bulging_left], 5) == [bulging_left]
  expect thin_outlines([bulging_right], 5) == [square]
}

test "a corner that a narrow district needs is kept by its neighbor too" {
  north = path([(0, 0), (50, 3), (100, 0), (50, 100)])
  narrow = path([(0, 0), (50, -2), (100, 0), (50, 3)])
  south = path([(0, 0), (50, -100), (100, 0), (50, -2)])
  expected = [north, path([(0, 0), (100, 0), (50, 3)]), south[..3]]
  expect thin_outlines([north, narrow, south], 10) == expected
}

test "three junctions in a line don't count as three corners" {
  narrow = path([(0, 0), (50, 0), (100, 0), (50, 3)])
  southwest = path([(0, 0), (0, -100), (50, 0)])
  southeast = path([(50, 0), (100, -100), (100, 0)])
  expect thin_outlines([narrow, southwest, southeast], 10)[0] == narrow
}

test "keeping a third corner doesn't leave a dropped point too far away" {
  wavy = path([(0, 0), (100, 9), (110, -8), (200, 0), (110, -9)])

  // The third corner is (100, 9), which needs (110, -8). That's then in the last segment's way.
  expect thin_outlines([wavy], 10) == [wavy]
}

test "an outline that has no area keeps every distinct point" {
  line = path([(0, 0), (1, 0), (2, 0), (3, 0)])
  outline = line[..each(0..=4)]
  expect thin_outlines([outline, square], 10) == [outline, square]
  expect thin_outlines([path([(1, 1), (1, 1), (1, 1)])], 10) == [path([(1, 1)])]
}

test "no gap opens between bricks that share a stretch but no point" {
  upper = path([(0, 2), (40, 0), (100, 0), (140, 2), (70, 100)])
  lower = path([(30, -2), (100, -100), (170, -2), (130, 0), (70, 0)])
  expect thin_outlines([upper], 5)[0].size == 3
  expect thin_outlines([upper, lower], 5) == [upper, lower]
}

test "neighbors that had different points on a straight border end up with the same" {
  north = path([(0, 0), (30, 0), (100, 0), (50, 100)])
  south = path([(0, 0), (50, -100), (100, 0), (60, 0)])
  expect thin_outlines([north, south], 0) == [north[..1] + north[2..], south[..3]]
}

test "the shared points beside one that a neighbor doesn't list are junctions" {
  north = path([(0, 0), (10, 2), (20, 0), (30, 2), (40, 0), (20, 100)])
  south_corners = path([(0, 0), (20, -100), (40, 0)])
  border = path([(35, 1), (30, 2), (25, 1), (20, 0), (15, 1), (10, 2), (5, 1)])
  south = south_corners + border.filter(p => p.y != 1)
  expect thin_outlines([north, south_corners + border], 10) == [north, south]
  expect thin_outlines([north, south], 10) == [path([(0, 0), (40, 0), (20, 100)]), south_corners]
}

test "an outline that's a single point stays on its neighbor's edge" {
  outlines = [path([(0, 1), (0, 0), (1, 0), (3, 2)]), path([(2, 1)])]
  expect thin_outlines(outlines, 1)[0] == path([(0, 1), (1, 0), (3, 2)])
}

test "a tolerance of zero drops the points on a straight side, however long it is" (seed: u32) {
  var rng = random.new(seed)
  (dx, dy) = (1 + rng.below(20_000_000), 1 + rng.below(20_000_000))
  side = List.filled_by(51, i => point((20 + i) * dx, (20 + i) * dy + 999))
  ends = path([(100 * dx, 100 * dy), (0, 0)])
  expect thin_outlines([side + ends], 0) == [[side[0], side[50]] + ends]
}

test "a tolerance of zero drops the points on a straight side that's next to a long zigzag" {
  teeth = List.filled_by(200, i => point(10 * i, 10 * (i % 2)))
  repeats = each(1, 2)
  side = List.filled_by(2000 * repeats, i => point(2000 + i / repeats, 0))
  rest = path([(4000, 0), (4000, -900), (0, -900)])
  outline = teeth + side + rest
  expect Set.of(thin_outlines([each(outline, outline.reversed())], 0)[0])
    == Set.of(teeth + side[..1] + rest)
}

const dipped = path([(0, 0), (50, -9), (100, 0), (100, 100), (0, 100)])
const notched = path([(0, 0), (50, 9), (100, 0), (100, 100), (0, 100)])
const hole_in_dip = path([(48, -6), (50, -2), (52, -6)])

// Thins the outlines at a tolerance of 10, with each of them first and each running either way.
fn dropped_from(outlines: [List<Point>]) -> Set<Point> {
  first = each(0..outlines.size)
  var arranged = outlines[first..] + outlines[..first]
  for edit outline in arranged {
    if each(false, true) { outline.reverse() }
  }

  kept = Set.of(thin_outlines(arranged, 10).flat_map(outline => copy outline))
  Set.of(outlines.flat_map(outline => outline.filter(point => not kept.has(point))))
}

test "a hole stays in its district" { expect dropped_from([dipped, hole_in_dip]).is_empty() }

test "a narrow district doesn't turn inside out" {
  narrow = path([(0, 0), (50, 5), (100, 0), (50, 9)])
  southwest = path([(0, 0), (0, -100), (50, -100), (50, 5)])
  southeast = path([(50, 5), (50, -100), (100, -100), (100, 0)])
  expect dropped_from([notched, narrow, southwest, southeast]).is_empty()
}

test "an outline doesn't come to cross itself" {
  cleft = path([(0, 0), (50, -9), (100, 0), (100, 100), (70, 100), (50, -4), (30, 100), (0, 100)])
  expect dropped_from([cleft]).is_empty()
}

test "a segment may pass close to a hole, but may not touch it" {
  expect dropped_from([dipped, path([(48, 6), (50, 0), (52, 6)])]).is_empty()
  expect dropped_from([dipped, path([(48, 6), (50, 1), (52, 6)])]) == Set.of([point(50, -9)])
}

const across_strait = path([(0, -5), (0, -100), (100, -100), (100, -5), (50, 3)])

test "a point that's dropped is in nobody's way" {
  expect dropped_from([notched, across_strait]) == Set.of(path([(50, 9), (50, 3)]))
}

test "a point that's kept for a hole can be in the way in its turn" {
  expect dropped_from([notched, across_strait, path([(48, -3), (50, -1), (52, -3)])]).is_empty()
}

test "a stretch with something in its way isn't kept whole" {
  district = path([(0, 0), (25, -5), (50, -9), (75, -5), (100, 0), (103, 50), (100, 100), (0, 100)])
  expect dropped_from([district, hole_in_dip]) == Set.of(path([(25, -5), (75, -5), (103, 50)]))
}

test "the two shores of a lake don't fall onto one segment" {
  north = path([(0, 0), (50, 4), (100, 0), (100, 100), (0, 100)])
  south = path([(0, 0), (0, -100), (100, -100), (100, 0), (50, -4)])
  dropped = dropped_from([north, south])
  expect dropped == Set.of([point(50, 4)]) or dropped == Set.of([point(50, -4)])
}

test "the flatter of two shores is the one that's dropped" {
  north = path([(0, 0), (50, 3), (100, 0), (100, 100), (0, 100)])
  south = path([(0, 0), (0, -100), (100, -100), (100, 0), (50, -6)])
  expect dropped_from([north, south]) == Set.of([point(50, 3)])
}

test "a shore is dropped if the other one strays beyond the tolerance" {
  north = path([(0, 0), (50, 4), (100, 0), (100, 100), (0, 100)])
  south = path([(0, 0), (0, -100), (100, -100), (100, 0), (50, -11)])
  expect dropped_from([north, south]) == Set.of([point(50, 4)])
}

test "outlines that overlap cost the rest of the map neither protection nor thinning" {
  flawed = dipped.map(corner => point(corner.x + 1000, corner.y))
  overlapping = path([(1050, 50), (1200, 50), (1200, 200), (1050, 200)])
  expect dropped_from([dipped, hole_in_dip, flawed, overlapping]) == Set.of([point(1050, -9)])
}

test "a shore doesn't fall onto part of a neighbor's long edge" {
  start = each(0, 20)
  south = path([(start, 0), (start, -100), (70, -100), (70, 0), (45, -4)])
  expect dropped_from([square, south]).is_empty()
}

test "a loop doesn't fold onto one segment" {
  pinched = square + path([(0, 0), (-20, -23), (-50, -50), (-24, -20)])
  expect dropped_from([pinched]) == Set.of([point(-20, -23)])
}

test "a loop doesn't vanish if it's all that gives its outline a direction" {
  whiskered = path([(0, 0), (-90, 0), (0, 0), (0, -90), (0, 0), (5, 1), (6, 6), (3, 4)])
  expect dropped_from([whiskered]) == Set.of([point(3, 4)])
}

test "only the largest loop is kept for its outline's direction" {
  whiskers = path([(0, 0), (-90, 0), (0, 0), (0, -90)])
  small = path([(0, 0), (-1, 2), (-2, 1)])
  large = path([(0, 0), (5, 1), (6, 6)])
  expect dropped_from([whiskers + small + large]) == Set.of(small[1..])
}

test "a small loop vanishes, unless it goes around a survivor" {
  pinched = square + path([(0, 0), (-9, -1), (-1, -9)])
  expect dropped_from([pinched]) == Set.of(pinched[5..])
  expect dropped_from([pinched, path([(-3, -3), (-4, -3), (-3, -4)])]).is_empty()
}

test "a shore that's kept for an island lets the other shore be dropped" {
  north = path([(0, 0), (50, 4), (100, 0), (100, 100), (0, 100)])
  south = path([(0, 0), (0, -100), (100, -100), (100, 0), (50, -8)])
  island = path([(48, 1), (50, 2), (52, 1)])
  expect dropped_from([north, south, island]) == Set.of([point(50, -8)])
}

test "of two shores that bend the same way, only the outer one is kept" {
  south = path([(0, 0), (0, -100), (100, -100), (100, 0), (50, 4)])
  expect dropped_from([notched, south]) == Set.of([point(50, 4)])
}

test "a shore doesn't fall onto an outline that has no area" {
  fence = path([(0, 0), (10, 0), (90, 0), (100, 0), (90, 0), (10, 0)])
  south = path([(20, 0), (20, -100), (70, -100), (70, 0), (45, -4)])
  expect dropped_from([fence, south]).is_empty()
}

const pair_xs: List<i32> = [0, 100, 111, 120, 100, 0, 120, 111, 100, 200, 200, 100]
const pair_ys: List<i32> = [0, 0, 25, 50, 100, 100, 50, 25, 0, 0, 100, 100]

test "two neighbors get the same ranks along their border" {
  expect rank(pair_xs, pair_ys, [0, 6], [30, 2, 0]) == [0, 0, 2, 1, 0, 0, 1, 2, 0, 0, 0, 0]
  expect rank(pair_xs, pair_ys, [0, 6], [30, 2]) == [0, 0, 255, 1, 0, 0, 1, 255, 0, 0, 0, 0]
}

const closed_dip = path([(50, -9), (100, 0), (100, 0), (100, 100), (0, 100), (0, 0), (50, -9)])

test "repeats and closing points are ranked too" {
  expect rank_outlines([closed_dip], [10, 5]) == [[1, 0, 0, 0, 0, 0, 1]]
}

const north_shore = path([(0, 0), (50, 4), (100, 0), (100, 100), (0, 100)])

test "a point that a zoom needs can be in another's way" {
  expect rank_outlines([north_shore, across_strait], [10, 5]) == [[0, 1, 0, 0, 0], [0, 0, 0, 0, 1]]
}

test "a point that's kept for a hole is shown from the first zoom" {
  district = path([(0, 0), (25, -5), (50, -9), (75, -5), (100, 0), (103, 50), (100, 100), (0, 100)])
  expect rank_outlines([district, hole_in_dip], [10, 2, 0]) == [[0, 2, 0, 2, 0, 1, 0, 0], [0, 0, 0]]
}

test "a zoom keeps the points of the one before, where thinning would choose others" {
  island = path([(50, 40), (30, 10), (80, 10), (60, 40)])
  expect rank_outlines([island], [50, 10]) == [[0, 0, 0, 255]]
  expect thin_outlines([island], 10) == [island[1..]]
}

const looped = path([(0, 0), (100, 0), (100, 100), (103, 101), (101, 103), (100, 100), (0, 100)])

test "a loop that vanishes at one zoom is back at the next" {
  expect rank_outlines([looped], [10, 1]) == [[0, 0, 0, 1, 1, 0, 0]]
}

fn countdown(count: Size) -> List<u32> { List.filled_by(count, i => u32(count - 1 - i)) }

test "ranking takes 1 to 32 tolerances, each smaller than the one before" {
  expect rank(pair_xs, pair_ys, [0, 6], countdown(each(0, 33))) fails :bad_tolerances
  expect rank(pair_xs, pair_ys, [0, 6], [2, 30]) fails :bad_tolerances
  expect rank(pair_xs, pair_ys, [0, 6], [5, 5]) fails :bad_tolerances
  expect rank(pair_xs, pair_ys, [0, 6], countdown(32))[..6] == [0, 0, 31, 12, 0, 0]
}

test "ranking refuses the layouts that thinning does" {
  expect rank(pair_xs, pair_ys, [1, 6], [10]) fails :bad_start(0)
  expect rank(pair_xs, pair_ys[1..], [0, 6], [10]) fails :sizes_differ
  expect rank([], [], [], [10]).is_empty()
}

fn extracted(outline: [Point], ranks: [u8], zoom: Int) -> List<Point> {
  var xs = outline.map(corner => corner.x), ys = outline.map(corner => corner.y)
  var starts: List<Int> = [0]
  size = extract(edit xs, edit ys, edit starts, ranks, zoom)
  List.filled_by(size, i => point(xs[i], ys[i]))
}

test "two neighbors are extracted and packed in place" {
  var xs = copy pair_xs, ys = copy pair_ys
  var starts: List<Int> = [0, 6, 12]
  expect extract(edit xs, edit ys, edit starts, [0, 0, 2, 1, 0, 0, 1, 2, 0, 0, 0, 0], 1) == 10
  expect xs[..10] == [0, 100, 120, 100, 0, 120, 100, 200, 200, 100]
  expect ys[..10] == [0, 0, 50, 100, 100, 50, 0, 0, 100, 100]
  expect starts == [0, 5, 10]
}

test "a district is extracted alone, and a zoom past the last gives the last" {
  east = path([(120, 50), (111, 25), (100, 0), (200, 0), (200, 100), (100, 100)])
  expect extracted(east, [1, 255, 0, 0, 0, 0], 0) == east[2..]
  expect extracted(east, [1, 255, 0, 0, 0, 0], each(1, 31)) == east[..1] + east[2..]
  expect extracted(east, [255; 6], 31).is_empty()
}

test "an extracted outline loses its repeats, and stays closed" {
  ranks: List<u8> = [1, 0, 0, 0, 0, 0, 1]
  expect extracted(closed_dip, ranks, 0) == square[1..] + square[..2]
  expect extracted(closed_dip, ranks, 1) == closed_dip[..2] + closed_dip[3..]
}

test "a loop that isn't shown leaves its junction once" {
  ranks: List<u8> = [0, 0, 0, 1, 1, 0, 0]
  expect extracted(looped, ranks, 0) == square
  expect extracted(looped, ranks, 1) == looped
  expect extracted(looped[4..] + looped[..4], ranks[4..] + ranks[..4], 0)
    == square[2..] + square[..2]
}

test "a closed outline stays closed, even with ranks that ranking wouldn't give" {
  closed = square + square[..1]
  expect extracted(closed, [0, 0, 0, 0, 99], 31) == closed
  expect extracted(closed, [32, 0, 0, 0, 0], 31) == square[1..] + square[..2]
  expect extracted(closed, [9, 9, 0, 9, 9], 0) == [square[2]]
}

test "empty outlines keep their entries in the offsets, first, last or between others" {
  given_xs: List<i32> = [0, 50, 100, 100, 0, 200, 300, 250]
  given_ys: List<i32> = [0, 1, 0, 100, 100, 0, 0, 50]
  given_starts: List<Int> = [0, 0, 5, 5, 8]
  ranks = rank(given_xs, given_ys, given_starts, [2, 0])
  expect ranks == [0, 1, 0, 0, 0, 0, 0, 0]

  var xs = copy given_xs, ys = copy given_ys, starts = copy given_starts
  size = if each(true, false) {
    thin(edit xs, edit ys, edit starts, 2)
  } else {
    extract(edit xs, edit ys, edit starts, ranks, 0)
  }

  expect xs[..size] == [0, 100, 100, 0, 200, 300, 250] and ys[..size] == [0, 0, 100, 100, 0, 0, 50]
  expect starts == [0, 0, 4, 4, 7]
}

test "an extraction that's refused changes nothing" {
  (first, zoom, rank_count, expected) = each(
    (0, 32, 12, Problem.bad_zoom),
    (0, -1, 12, Problem.bad_zoom),
    (0, 0, 11, Problem.bad_rank_count),
    (0, 0, 13, Problem.bad_rank_count),
    (1, 0, 12, Problem.bad_start(0)),
  )
  var xs = copy pair_xs, ys = copy pair_ys
  var starts: List<Int> = [first, 6]
  ranks = List.filled_by(rank_count, i => u8(i % 2))
  expect extract(edit xs, edit ys, edit starts, ranks, zoom) fails expected
  expect xs == pair_xs and ys == pair_ys and starts == [first, 6]
}

const islet_xs: List<i32> = [200, 208, 204, 0, 100, 100, 0]
const islet_ys: List<i32> = [0, 0, 6, 0, 0, 100, 100]

test "a speck is hidden only on request, and keeps its entry in the offsets" {
  expect rank(islet_xs, islet_ys, [0, 3], [20, 10, 5]) == [0, 0, 0, 0, 0, 0, 0]
  ranks = rank_hiding_specks(islet_xs, islet_ys, [0, 3], [20, 10, 5])
  expect ranks == [2, 2, 2, 0, 0, 0, 0]

  (zoom, hidden) = each((1, 3), (2, 0))
  var xs = copy islet_xs, ys = copy islet_ys
  var starts: List<Int> = [0, 3]
  size = extract(edit xs, edit ys, edit starts, ranks, zoom)
  expect xs[..size] == islet_xs[hidden..] and ys[..size] == islet_ys[hidden..]
  expect starts == [0, 3 - hidden]
}

test "an outline that's exactly as large as the tolerance is a speck" {
  islet = path([(0, 0), (10, 0), (5, 10)])
  expect rank_and_hide([islet], [10, 9]) == [[1, 1, 1]]
  expect rank_and_hide([islet], [10]) == [[255, 255, 255]]
  expect extracted(islet, [255; 3], 31).is_empty()
}

test "an outline that's too wide or too high isn't a speck" {
  sandbars = [path([(0, 0), (11, 0), (5, 1)]), path([(50, 0), (51, 5), (50, 11)])]
  expect rank_and_hide(sandbars, [10]) == [[0, 0, 0], [0, 0, 0]]
}

test "a speck's point keeps a rank that's already later" {
  islet = path([(0, 0), (20, -3), (40, 0), (20, 30), (0, 0)])
  expect rank_outlines([islet], [50, 10, 2]) == [[0, 2, 0, 0, 0]]
  ranks = rank_and_hide([islet], [50, 10, 2])
  expect ranks == [[1, 2, 1, 1, 1]]
  expect extracted(islet, ranks[0], 0).is_empty()
  expect extracted(islet, ranks[0], 1) == islet[..1] + islet[2..]
}

test "an enclave and its hole are hidden together" {
  (hole, enclave) = (path([(40, 40), (44, 46), (48, 40)]), path([(40, 40), (48, 40), (44, 46)]))
  expect rank_and_hide([square, hole, enclave], [10, 5]) == [[0, 0, 0, 0], [1, 1, 1], [1, 1, 1]]
}

test "an enclave that lists one more point than its hole stays, and so does the hole" {
  hole = path([(40, 40), (44, 46), (48, 40)])
  enclave = path([(40, 40), (44, 40), (48, 40), (44, 46)])
  expect rank_and_hide([square, hole, enclave], [10]) == [[0, 0, 0, 0], [0, 0, 0], [0, 255, 0, 0]]
}

test "a speck can be hidden until the last of 32 zooms" {
  islet = path([(0, 0), (1, 0), (0, 1), (0, 0)])
  ranks = rank_and_hide([islet], countdown(32))
  expect ranks == [[31, 31, 31, 31]]
  expect extracted(islet, ranks[0], 30).is_empty()
  expect extracted(islet, ranks[0], 31) == islet
}

test "a border still bends around a hidden pond" {
  district = path([(0, 0), (25, -5), (50, -9), (75, -5), (100, 0), (103, 50), (100, 100), (0, 100)])
  expect rank_and_hide([district, hole_in_dip], [10, 2, 0]) == [[0, 2, 0, 2, 0, 1, 0, 0], [1, 1, 1]]
}

test "a speck can span the whole range" {
  vast = path([(-2147483648, 0), (2147483647, 0), (0, 5)])
  expect rank_and_hide([vast], [4294967295, 4294967294]) == [[1, 1, 1]]
}

test "an outline with no three corners is never a speck" {
  line = path([(200, 0), (203, 0), (203, 0), (205, 0)])
  size = each(0..=4)
  expect rank_and_hide([line[..size]], [10]) == [List.filled(size, u8(0))]
}

test "hiding specks refuses what ranking does" {
  expect rank_hiding_specks(islet_xs, islet_ys, [0, 3], [5, 10]) fails :bad_tolerances
  expect rank_hiding_specks(islet_xs, islet_ys, [1, 3], [each(5, 20), 10]) fails :bad_start(0)
  expect rank_hiding_specks(islet_xs, islet_ys[1..], [0, 3], [10]) fails :sizes_differ
  expect rank_hiding_specks([], [], [], [10]).is_empty()
}

fn expect_none_hidden(outlines: [List<Point>]) {
  expect rank_and_hide(outlines, [10, 1]) == rank_outlines(outlines, [10, 1])
}

test "a speck that shares a border with a district stays, so that no gap opens" {
  district = path([(5, 0), (100, 0), (100, 100), (0, 100), (0, 5), (5, 5)])
  expect_none_hidden([district, path([(0, 0), (5, 0), (5, 5), (0, 5)])])
}

const split_islet = [path([(3, 3), (6, 3), (6, 6)]), path([(3, 3), (6, 6), (3, 6)])]

test "a speck with any other junction stays too" {
  expect_none_hidden([square, path([(0, 0), (-5, -1), (-1, -5)])])
  expect_none_hidden([square, path([(50, 0), (48, -5), (52, -5)])])
  expect_none_hidden([path([(0, 0), (4, 1), (4, 4), (0, 0), (-4, -1), (-4, -4)])])
  expect_none_hidden(split_islet)
}

const pond = path([(1, 1), (1, 9), (9, 9), (9, 1)])

test "a speck stays if an outline inside it does" {
  expect_none_hidden([square, pond] + split_islet)
  expect_none_hidden([square, pond, pond.reversed(), path([(3, 3), (6, 3)])[..each(1, 2)]])
}

test "islets that share a side stay, and so does a pond around a lone point" {
  islets = [path([(200, 0), (208, 0), (204, 6)]), path([(208, 0), (209, 6), (204, 6)])]
  ranks = rank_and_hide(
    [square] + islets + [path([(40, 40), (44, 46), (48, 40)]), path([(44, 42)])],
    [10],
  )
  expect ranks == [[0, 0, 0, 0], [0, 0, 0], [0, 0, 0], [0, 0, 0], [0]]
}

test "a speck is hidden along with the specks inside it" {
  expect rank_and_hide([pond, split_islet[0]], [10, 5, 1]) == [[1, 1, 1, 1], [2, 2, 2]]
}

test "a speck isn't held by an outline that's beside it, or that crosses it" {
  islet = path([(1, 1), (9, 1), (1, 9)])
  line = each(path([(7, 7), (8, 8)]), path([(3, 3), (8, 8)]), path([(3, 3), (80, 80)]))
  expect rank_and_hide([islet, line], [10]) == [[255, 255, 255], [0, 0]]
}
