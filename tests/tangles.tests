// Checks on generated maps that thinning tangles nothing, and keeps no more than that takes. It
// compares the map before and after, with slow code that shares nothing with the library's.

import random
import ./support/calls { needed_for_shapes, thinned }
import ./support/maps {
  Cell, Tolerance, country, crowded_map, crowded_width, districts, flower_outline, joined,
  vast_crowded_map,
}
import ./support/plane {
  Point, contact, contacts, direction, edges, is_simple, lies_on, passes_over, segment_of,
  stretches, winding,
}

pub fn expect_no_tangle(before: [List<Point>], after: [List<Point>]) {
  kept = Set.of(after.flatten())
  for k, outline in before {
    for point in kept { expect winding(after[k], point) == winding(outline, point) }
    if is_simple(outline) { expect direction(after[k]) == direction(outline) }
  }

  paths = stretches(before, kept)
  for i, one in paths {
    for other in paths[..i] {
      met = contacts(one, other) else continue
      if met.all(point => kept.has(point)) {
        expect contact(segment_of(one), segment_of(other)) == met
      }
    }
  }
}

pub fn is_in_its_own_way(outline: [Point], kept: Set<Point>) -> Bool {
  stretches([copy outline], kept).any(path => passes_over(path, kept))
}

fn expect_no_waste(before: [List<Point>], after: [List<Point>], tolerance: u32) {
  kept = Set.of(after.flatten())
  needed = needed_for_shapes(before, tolerance)
  expect kept.has_all(needed)
  paths = stretches(before, needed)
  for path in paths {
    inner = path[1..path.size - 1]
    if not inner.any(point => kept.has(point)) { continue }
    (from, to) = segment_of(path)
    falls_onto = from != to and paths.any(other => {
      (a, b) = segment_of(other)
      other != path and lies_on(from, a, b) and lies_on(to, a, b)
    })

    turns_round = from == to and before.any(outline => {
      without = outline.filter(point => kept.has(point) and not inner.has(point))
      outline.has(inner[0]) and direction(without) != direction(outline)
    })

    expect passes_over(path, kept) or falls_onto or turns_round
  }
}

fn expect_untangled(before: [List<Point>], tolerance: u32) {
  after = thinned(before, tolerance)
  expect_no_tangle(before, after)
  expect_no_waste(before, after, tolerance)
}

test "a crowded map isn't tangled" (seed: u32) {
  var rng = random.new(seed)
  expect_untangled(crowded_map(edit rng), u32(rng.below(crowded_width)))
}

test "a crowded map that lists points along its straight sides isn't tangled" (seed: u32) {
  var rng = random.new(seed)
  padded = crowded_map(edit rng).map(outline => {
    edges(outline).flat_map(((a, b)) => {
      [Point { x: 2 * a.x, y: 2 * a.y }, Point { x: a.x + b.x, y: a.y + b.y }]
    })
  })

  expect_untangled(padded, u32(rng.below(2 * crowded_width)))
}

test "a crowded map that spans the whole range isn't tangled" (seed: u32) {
  var rng = random.new(seed)
  before = vast_crowded_map(edit rng)
  expect_untangled(before, u32(rng.below(1 << 32) >> rng.below(4)))
}

test "a country isn't tangled at a huge tolerance" (seed: u32) {
  var rng = random.new(seed)
  expect_untangled(country(edit rng), u32.max_value())
}

test "an outline that only touches itself keeps its direction" (seed: u32, tolerance: Tolerance) {
  var rng = random.new(seed)
  outline = flower_outline(edit rng)
  expect direction(thinned([outline], tolerance)[0]) == direction(outline)
  expect_untangled([outline], tolerance)
}

test "a grid of districts whose borders may cross isn't tangled further" (
  seed: u32,
  tolerance: Tolerance,
) {
  var rng = random.new(seed)
  expect_untangled(districts(30, 9, edit rng).map(sides => joined(sides, edit rng)), tolerance)
}

test "scribbles aren't tangled further" (
  scribbles: List<List<(Cell, Cell)>>,
  tolerance: Tolerance,
) {
  expect_untangled(scribbles.map(cells => cells.map(((x, y)) => Point { x, y })), tolerance / 6)
}

test "a sharp corner of a country keeps one point more than its shape needs" {
  var rng = random.new(1509659214)
  before = country(edit rng)
  tolerance = u32(rng.below(400_000))
  expect_untangled(before, tolerance)
  kept = Set.of(thinned(before, tolerance).flatten())
  expect kept.size == needed_for_shapes(before, tolerance).size + 1
}
