// Examples of what a zoom shows of an outline, given its ranks.

import ./helpers { path }
import ./samples { closed_dip, extracted, looped, square }

test "a district is extracted alone, and a zoom past the last gives the last" {
  east = path([(120, 50), (111, 25), (100, 0), (200, 0), (200, 100), (100, 100)])
  expect extracted(east, [1, 255, 0, 0, 0, 0], 0) == east[2..]
  expect extracted(east, [1, 255, 0, 0, 0, 0], each(1, 31)) == east[..1] + east[2..]
  expect extracted(east, [255; 6], 31).is_empty()
}

test "an extracted outline loses its repeats, and stays closed" {
  ranks: List<u8> = [1, 0, 0, 0, 0, 0, 1]
  expect extracted(closed_dip, ranks, 0) == square[1..] + square[..2]
  expect extracted(closed_dip, ranks, 1) == closed_dip[..2] + closed_dip[3..]
}

test "a loop that isn't shown leaves its junction once" {
  ranks: List<u8> = [0, 0, 0, 1, 1, 0, 0]
  expect extracted(looped, ranks, 0) == square
  expect extracted(looped, ranks, 1) == looped
  expect extracted(looped[4..] + looped[..4], ranks[4..] + ranks[..4], 0)
    == square[2..] + square[..2]
}

test "a closed outline stays closed, even with ranks that ranking wouldn't give" {
  closed = square + square[..1]
  expect extracted(closed, [0, 0, 0, 0, 99], 31) == closed
  expect extracted(closed, [32, 0, 0, 0, 0], 31) == square[1..] + square[..2]
  expect extracted(closed, [9, 9, 0, 9, 9], 0) == [square[2]]
}
