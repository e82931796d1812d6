// Checks on generated maps that thinning tangles nothing, and keeps no more than that takes. The
// second of those starts from the library's own answer to which points the shapes need.

import random
import ./support/calls { needed_for_shapes, thinned }
import ./support/checks { expect_no_tangle, expect_no_waste }
import ./support/maps {
  Cell, Tolerance, country, crowded_map, crowded_width, districts, flower_outline, joined,
  vast_crowded_map,
}
import ./support/plane { Point, direction, edges }

fn expect_untangled(before: [List<Point>], tolerance: u32) {
  after = thinned(before, tolerance)
  expect_no_tangle(before, after)
  expect_no_waste(before, after, needed_for_shapes(before, tolerance))
}

test "a crowded map isn't tangled" (seed: u32) {
  var rng = random.new(seed)
  expect_untangled(crowded_map(edit rng), u32(rng.below(crowded_width)))
}

test "a crowded map that lists points along its straight sides isn't tangled" (seed: u32) {
  var rng = random.new(seed)
  padded = crowded_map(edit rng).map(outline => {
    edges(outline).flat_map(((a, b)) => {
      [Point { x: 2 * a.x, y: 2 * a.y }, Point { x: a.x + b.x, y: a.y + b.y }]
    })
  })

  expect_untangled(padded, u32(rng.below(2 * crowded_width)))
}

test "a crowded map that spans the whole range isn't tangled" (seed: u32) {
  var rng = random.new(seed)
  before = vast_crowded_map(edit rng)
  expect_untangled(before, u32(rng.below(1 << 32) >> rng.below(4)))
}

test "a country isn't tangled at a huge tolerance" (seed: u32) {
  var rng = random.new(seed)
  expect_untangled(country(edit rng), u32.max_value())
}

test "an outline that only touches itself keeps its direction" (seed: u32, tolerance: Tolerance) {
  var rng = random.new(seed)
  outline = flower_outline(edit rng)
  expect direction(thinned([outline], tolerance)[0]) == direction(outline)
  expect_untangled([outline], tolerance)
}

test "a grid of districts whose borders may cross isn't tangled further" (
  seed: u32,
  tolerance: Tolerance,
) {
  var rng = random.new(seed)
  expect_untangled(districts(30, 9, edit rng).map(sides => joined(sides, edit rng)), tolerance)
}

test "scribbles aren't tangled further" (
  scribbles: List<List<(Cell, Cell)>>,
  tolerance: Tolerance,
) {
  expect_untangled(scribbles.map(cells => cells.map(((x, y)) => Point { x, y })), tolerance / 6)
}

test "a sharp corner of a country keeps one point more than its shape needs" {
  var rng = random.new(1509659214)
  before = country(edit rng)
  tolerance = u32(rng.below(400_000))
  expect_untangled(before, tolerance)
  kept = Set.of(thinned(before, tolerance).flatten())
  expect kept.size == needed_for_shapes(before, tolerance).size + 1
}
