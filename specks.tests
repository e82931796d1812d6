// Examples of which outlines are hidden, and until when.

import ./helpers { path }
import ./ranking { rank_and_hide, rank_outlines }
import ./samples { countdown, extracted, hole_in_dip, scooped, square }

const small_hole = path([(40, 40), (44, 46), (48, 40)])
const pond = path([(1, 1), (1, 9), (9, 9), (9, 1)])
const split_islet = [path([(3, 3), (6, 3), (6, 6)]), path([(3, 3), (6, 6), (3, 6)])]

fn expect_none_hidden(outlines: [List<Point>]) {
  expect rank_and_hide(outlines, [10, 1]) == rank_outlines(outlines, [10, 1])
}

test "an outline that's exactly as large as the tolerance is a speck" {
  islet = path([(0, 0), (10, 0), (5, 10)])
  expect rank_and_hide([islet], [10, 9]) == [[1, 1, 1]]
  expect rank_and_hide([islet], [10]) == [[255, 255, 255]]
  expect extracted(islet, [255; 3], 31).is_empty()
}

test "an outline that's too wide or too high isn't a speck" {
  sandbars = [path([(0, 0), (11, 0), (5, 1)]), path([(50, 0), (51, 5), (50, 11)])]
  expect rank_and_hide(sandbars, [10]) == [[0, 0, 0], [0, 0, 0]]
}

test "a speck's point keeps a rank that's already later" {
  islet = path([(0, 0), (20, -3), (40, 0), (20, 30), (0, 0)])
  expect rank_outlines([islet], [50, 10, 2]) == [[0, 2, 0, 0, 0]]
  ranks = rank_and_hide([islet], [50, 10, 2])
  expect ranks == [[1, 2, 1, 1, 1]]
  expect extracted(islet, ranks[0], 0).is_empty()
  expect extracted(islet, ranks[0], 1) == islet[..1] + islet[2..]
}

test "an enclave and its hole are hidden together" {
  enclave = path([(40, 40), (48, 40), (44, 46)])
  expect rank_and_hide([square, small_hole, enclave], [10, 5])
    == [[0, 0, 0, 0], [1, 1, 1], [1, 1, 1]]
}

test "an enclave that lists one more point than its hole stays, and so does the hole" {
  enclave = path([(40, 40), (44, 40), (48, 40), (44, 46)])
  expect rank_and_hide([square, small_hole, enclave], [10])
    == [[0, 0, 0, 0], [0, 0, 0], [0, 255, 0, 0]]
}

test "a speck can be hidden until the last of 32 zooms" {
  islet = path([(0, 0), (1, 0), (0, 1), (0, 0)])
  ranks = rank_and_hide([islet], countdown(32))
  expect ranks == [[31, 31, 31, 31]]
  expect extracted(islet, ranks[0], 30).is_empty()
  expect extracted(islet, ranks[0], 31) == islet
}

test "a border still bends around a hidden pond" {
  expect rank_and_hide([scooped, hole_in_dip], [10, 2, 0]) == [[0, 2, 0, 2, 0, 1, 0, 0], [1, 1, 1]]
}

test "a speck can span the whole range" {
  vast = path([(-2147483648, 0), (2147483647, 0), (0, 5)])
  expect rank_and_hide([vast], [4294967295, 4294967294]) == [[1, 1, 1]]
}

test "an outline with no three corners is never a speck" {
  line = path([(200, 0), (203, 0), (203, 0), (205, 0)])
  size = each(0..=4)
  expect rank_and_hide([line[..size]], [10]) == [List.filled(size, u8(0))]
}

test "a speck that shares a border with a district stays, so that no gap opens" {
  district = path([(5, 0), (100, 0), (100, 100), (0, 100), (0, 5), (5, 5)])
  expect_none_hidden([district, path([(0, 0), (5, 0), (5, 5), (0, 5)])])
}

test "a speck with any other junction stays too" {
  expect_none_hidden([square, path([(0, 0), (-5, -1), (-1, -5)])])
  expect_none_hidden([square, path([(50, 0), (48, -5), (52, -5)])])
  expect_none_hidden([path([(0, 0), (4, 1), (4, 4), (0, 0), (-4, -1), (-4, -4)])])
  expect_none_hidden(split_islet)
}

test "a speck stays if an outline inside it does" {
  expect_none_hidden([square, pond] + split_islet)
  expect_none_hidden([square, pond, pond.reversed(), path([(3, 3), (6, 3)])[..each(1, 2)]])
}

test "islets that share a side stay, and so does a pond around a lone point" {
  islets = [path([(200, 0), (208, 0), (204, 6)]), path([(208, 0), (209, 6), (204, 6)])]
  ranks = rank_and_hide([square] + islets + [small_hole, path([(44, 42)])], [10])
  expect ranks == [[0, 0, 0, 0], [0, 0, 0], [0, 0, 0], [0, 0, 0], [0]]
}

test "a speck is hidden along with the specks inside it" {
  expect rank_and_hide([pond, split_islet[0]], [10, 5, 1]) == [[1, 1, 1, 1], [2, 2, 2]]
}

test "a speck isn't held by an outline that's beside it, or that crosses it" {
  islet = path([(1, 1), (9, 1), (1, 9)])
  line = each(path([(7, 7), (8, 8)]), path([(3, 3), (8, 8)]), path([(3, 3), (80, 80)]))
  expect rank_and_hide([islet, line], [10]) == [[255, 255, 255], [0, 0]]
}
