// Examples of the exports: how they lay out their answers, and what they refuse.

import ./samples { countdown }

// Two districts, which start at 0 and 6, share the border (100,0) (111,25) (120,50) (100,100).
const pair_xs: List<i32> = [0, 100, 111, 120, 100, 0, 120, 111, 100, 200, 200, 100]
const pair_ys: List<i32> = [0, 0, 25, 50, 100, 100, 50, 25, 0, 0, 100, 100]

// An islet that's 8 wide and 6 high, and then a district, which starts at 3.
const islet_xs: List<i32> = [200, 208, 204, 0, 100, 100, 0]
const islet_ys: List<i32> = [0, 0, 6, 0, 0, 100, 100]

test "two neighbors are thinned and packed in place" {
  var xs = copy pair_xs, ys = copy pair_ys
  var starts: List<Int> = [0, 6]
  expect thin(edit xs, edit ys, edit starts, 2) == 10
  expect xs[..10] == [0, 100, 120, 100, 0, 120, 100, 200, 200, 100]
  expect ys[..10] == [0, 0, 50, 100, 100, 50, 0, 0, 100, 100]
  expect starts == [0, 5]
}

test "two neighbors get the same ranks along their border" {
  expect rank(pair_xs, pair_ys, [0, 6], [30, 2, 0]) == [0, 0, 2, 1, 0, 0, 1, 2, 0, 0, 0, 0]
  expect rank(pair_xs, pair_ys, [0, 6], [30, 2]) == [0, 0, 255, 1, 0, 0, 1, 255, 0, 0, 0, 0]
}

test "ranking takes 1 to 32 tolerances, each smaller than the one before" {
  expect rank(pair_xs, pair_ys, [0, 6], countdown(each(0, 33))) fails :bad_tolerances
  expect rank(pair_xs, pair_ys, [0, 6], [2, 30]) fails :bad_tolerances
  expect rank(pair_xs, pair_ys, [0, 6], [5, 5]) fails :bad_tolerances
  expect rank(pair_xs, pair_ys, [0, 6], countdown(32))[..6] == [0, 0, 31, 12, 0, 0]
}

test "ranking refuses the layouts that thinning does" {
  expect rank(pair_xs, pair_ys, [1, 6], [10]) fails :bad_start(0)
  expect rank(pair_xs, pair_ys[1..], [0, 6], [10]) fails :sizes_differ
  expect rank([], [], [], [10]).is_empty()
}

test "two neighbors are extracted and packed in place" {
  var xs = copy pair_xs, ys = copy pair_ys
  var starts: List<Int> = [0, 6, 12]
  expect extract(edit xs, edit ys, edit starts, [0, 0, 2, 1, 0, 0, 1, 2, 0, 0, 0, 0], 1) == 10
  expect xs[..10] == [0, 100, 120, 100, 0, 120, 100, 200, 200, 100]
  expect ys[..10] == [0, 0, 50, 100, 100, 50, 0, 0, 100, 100]
  expect starts == [0, 5, 10]
}

test "empty outlines keep their entries in the offsets, first, last or between others" {
  given_xs: List<i32> = [0, 50, 100, 100, 0, 200, 300, 250]
  given_ys: List<i32> = [0, 1, 0, 100, 100, 0, 0, 50]
  given_starts: List<Int> = [0, 0, 5, 5, 8]
  ranks = rank(given_xs, given_ys, given_starts, [2, 0])
  expect ranks == [0, 1, 0, 0, 0, 0, 0, 0]

  var xs = copy given_xs, ys = copy given_ys, starts = copy given_starts
  size = if each(true, false) {
    thin(edit xs, edit ys, edit starts, 2)
  } else {
    extract(edit xs, edit ys, edit starts, ranks, 0)
  }

  expect xs[..size] == [0, 100, 100, 0, 200, 300, 250] and ys[..size] == [0, 0, 100, 100, 0, 0, 50]
  expect starts == [0, 0, 4, 4, 7]
}

test "an extraction that's refused changes nothing" {
  (first, zoom, rank_count, expected) = each(
    (0, 32, 12, Problem.bad_zoom),
    (0, -1, 12, Problem.bad_zoom),
    (0, 0, 11, Problem.bad_rank_count),
    (0, 0, 13, Problem.bad_rank_count),
    (1, 0, 12, Problem.bad_start(0)),
  )
  var xs = copy pair_xs, ys = copy pair_ys
  var starts: List<Int> = [first, 6]
  ranks = List.filled_by(rank_count, i => u8(i % 2))
  expect extract(edit xs, edit ys, edit starts, ranks, zoom) fails expected
  expect xs == pair_xs and ys == pair_ys and starts == [first, 6]
}

test "a speck is hidden only on request, and keeps its entry in the offsets" {
  expect rank(islet_xs, islet_ys, [0, 3], [20, 10, 5]) == [0, 0, 0, 0, 0, 0, 0]
  ranks = rank_hiding_specks(islet_xs, islet_ys, [0, 3], [20, 10, 5])
  expect ranks == [2, 2, 2, 0, 0, 0, 0]

  (zoom, hidden) = each((1, 3), (2, 0))
  var xs = copy islet_xs, ys = copy islet_ys
  var starts: List<Int> = [0, 3]
  size = extract(edit xs, edit ys, edit starts, ranks, zoom)
  expect xs[..size] == islet_xs[hidden..] and ys[..size] == islet_ys[hidden..]
  expect starts == [0, 3 - hidden]
}

test "hiding specks refuses what ranking does" {
  expect rank_hiding_specks(islet_xs, islet_ys, [0, 3], [5, 10]) fails :bad_tolerances
  expect rank_hiding_specks(islet_xs, islet_ys, [1, 3], [each(5, 20), 10]) fails :bad_start(0)
  expect rank_hiding_specks(islet_xs, islet_ys[1..], [0, 3], [10]) fails :sizes_differ
  expect rank_hiding_specks([], [], [], [10]).is_empty()
}
