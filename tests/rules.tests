// Thins generated maps, and checks the rules on shapes and junctions, and which points are kept.

import random
import ./support/calls { thinned }
import ./support/checks { expect_contacts_between, expect_rules_between }
import ./support/maps {
  Axis, Cell, Tolerance, coordinate, country, districts, in_units, joined, low,
}
import ./support/models { douglas_peucker, is_in_its_own_way, junctions_by_scan, simplified_alone }
import ./support/plane { Point, edges }

fn expect_rules(before: [List<Point>], tolerance: u32) {
  expect_rules_between(before, thinned(before, tolerance), tolerance)
}

test "the rules hold for any scribbles" (
  scribbles: List<List<(Cell, Cell)>>,
  tolerance: Tolerance,
) {
  outlines = scribbles.map(cells => cells.map(((x, y)) => Point { x: 10 * x, y: 10 * y }))
  expect_rules(outlines, tolerance)
}

fn expect_contacts(before: [List<Point>], tolerance: u32) {
  expect_contacts_between(before, thinned(before, tolerance))
}

test "outlines stay in touch where one has a point on the other's edge" (
  scribbles: List<List<(Cell, Cell)>>,
  tolerance: Tolerance,
) {
  expect_contacts(scribbles.map(cells => cells.map(((x, y)) => Point { x, y })), tolerance)
}

test "the rules hold for scribbles at the ends of the range" (
  scribbles: List<List<(Cell, Cell)>>,
  across: Axis,
  up: Axis,
  tolerance: u32,
) {
  outlines = scribbles.map(cells => {
    cells.map(((x, y)) => Point { x: coordinate(across, x), y: coordinate(up, y) })
  })

  expect_rules(outlines, tolerance)
  expect_contacts(outlines, tolerance)
}

// Generated numbers lean toward the small ones, so these come from a seed.
test "the rules hold for points anywhere, at a tolerance of any size" (seed: u32) {
  var rng = random.new(seed)
  points =
    List.filled_by(12, _ => Point { x: low + rng.below(1 << 32), y: low + rng.below(1 << 32) })
  outlines = [copy points[..8], copy points[4..]]
  expect_rules(outlines, u32(rng.below(1 << 32) >> rng.below(6)))
}

test "the rules hold for a crowded grid of districts" (seed: u32, tolerance: Tolerance) {
  var rng = random.new(seed)
  grid = districts(30, 4, edit rng)
  expect_rules(grid.map(sides => joined(sides, edit rng)), tolerance)
}

test "a district keeps just what simplifying each border once does" (seed: u32, tolerance: u16) {
  var rng = random.new(seed)

  // The grid is so large that no two points tie for farthest, and no district needs a third corner.
  grid = districts(10_000_019, 100_000, edit rng)
  middle = thinned(grid.map(sides => joined(sides, edit rng)), tolerance)[4]
  expect Set.of(middle) == Set.of(grid[4].flat_map(side => douglas_peucker(side, tolerance)))
}

test "every outline of a country keeps just what simplifying each border does" (seed: u32) {
  var rng = random.new(seed)
  before = country(edit rng)
  junctions = junctions_by_scan(before)

  // The grid has 12, the islands touch at one, and the cape makes 3.
  expect junctions.size == 16
  tolerance = u32(rng.below(400_000))
  for k, outline in thinned(before, tolerance) {
    alone = simplified_alone(before[k], junctions, tolerance)

    // Very rarely, the two sides of a sharp corner get in each other's way.
    expect Set.of(outline) == alone
      or Set.of(outline).has_all(alone) and is_in_its_own_way(before[k], alone)
  }
}

test "at a huge tolerance, only the junctions and three corners of each outline are left" (
  seed: u32,
) {
  var rng = random.new(seed)
  before = country(edit rng)
  junctions = junctions_by_scan(before)
  for k, outline in thinned(before, u32.max_value()) {
    fewest = max(3, before[k].count(point => junctions.has(point)))

    // The lake can be in the way of its district, and the inner enclave of the outer one.
    has_hole_in_way = in_units([(0, 0), (12, 12)]).any(corner => before[k].has(corner))
    expect if has_hole_in_way { outline.size >= fewest } else { outline.size == fewest }
  }
}

test "a tolerance of zero drops the points that were added along straight sides" (seed: u32) {
  var rng = random.new(seed)
  plain = country(edit rng).map(outline => outline.map(p => Point { x: 2 * p.x, y: 2 * p.y }))
  padded = plain.map(outline => {
    edges(outline).flat_map(((a, b)) => [a, a, Point { x: (a.x + b.x) / 2, y: (a.y + b.y) / 2 }])
  })

  expect thinned(padded, 0) == plain
}
