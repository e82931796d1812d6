// Examples of the ranks that points get.

import ./helpers { path }
import ./samples { across_strait, closed_dip, hole_in_dip, looped, north_shore, scooped }

test "repeats and closing points are ranked too" {
  expect rank_outlines([closed_dip], [10, 5]) == [[1, 0, 0, 0, 0, 0, 1]]
}

test "a point that a zoom needs can be in another's way" {
  expect rank_outlines([north_shore, across_strait], [10, 5]) == [[0, 1, 0, 0, 0], [0, 0, 0, 0, 1]]
}

test "a point that's kept for a hole is shown from the first zoom" {
  expect rank_outlines([scooped, hole_in_dip], [10, 2, 0]) == [[0, 2, 0, 2, 0, 1, 0, 0], [0, 0, 0]]
}

test "a zoom keeps the points of the one before, where thinning would choose others" {
  island = path([(50, 40), (30, 10), (80, 10), (60, 40)])
  expect rank_outlines([island], [50, 10]) == [[0, 0, 0, 255]]
  expect thin_outlines([island], 10) == [island[1..]]
}

test "a loop that vanishes at one zoom is back at the next" {
  expect rank_outlines([looped], [10, 1]) == [[0, 0, 0, 1, 1, 0, 0]]
}
