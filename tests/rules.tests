// Checks the rules in NOTES.md on generated maps, with slow code that shares nothing with the
// library's.

import random
import ./support/calls { thinned }
import ./support/maps {
  Axis, Cell, Tolerance, coordinate, country, districts, in_units, joined, low,
}
import ./support/plane {
  Point, adjacent_points, doubled_area, edges, has_area, is_within, lies_on, squared_distance,
  touches, without_repeats,
}
import ./tangles { is_in_its_own_way }

fn expect_rules(before: [List<Point>], tolerance: u32) {
  expect_rules_between(before, thinned(before, tolerance), tolerance)
}

pub fn expect_rules_between(before: [List<Point>], after: [List<Point>], tolerance: u32) {
  kept = Set.of(after.flat_map(outline => copy outline))
  for k, outline in before {
    // What any outline keeps, they all keep, and in their own order.
    expect without_repeats(after[k]) == without_repeats(outline.filter(point => kept.has(point)))
    expect (after[k].first() == after[k].last()) == (outline.first() == outline.last())
    expect if has_area(outline) { has_area(after[k]) } else { outline.all(p => kept.has(p)) }
    for i, point in outline {
      if kept.has(point) { continue }
      expect adjacent_points(before, point).size == 2
      onward = (outline[i..] + outline[..i]).filter(other => kept.has(other))
      expect is_within(point, onward[onward.size - 1], onward[0], tolerance)
    }
  }
}

test "the rules hold for any scribbles" (
  scribbles: List<List<(Cell, Cell)>>,
  tolerance: Tolerance,
) {
  outlines = scribbles.map(cells => cells.map(((x, y)) => Point { x: 10 * x, y: 10 * y }))
  expect_rules(outlines, tolerance)
}

fn expect_contacts(before: [List<Point>], tolerance: u32) {
  expect_contacts_between(before, thinned(before, tolerance))
}

pub fn expect_contacts_between(before: [List<Point>], after: [List<Point>]) {
  for j, outline in before {
    for point in outline {
      adjacent = adjacent_points(before, point).keys()
      is_straight = adjacent is [a, b] and lies_on(point, a, b)
      for k, neighbor in before {
        for (a, b) in edges(neighbor) {
          only_crosses = is_straight and doubled_area(a, b, adjacent[0]) != 0
          if point == a or point == b or only_crosses or not lies_on(point, a, b) { continue }
          expect touches(after[j], point) and touches(after[k], point)
        }
      }
    }
  }
}

test "outlines stay in touch where one has a point on the other's edge" (
  scribbles: List<List<(Cell, Cell)>>,
  tolerance: Tolerance,
) {
  expect_contacts(scribbles.map(cells => cells.map(((x, y)) => Point { x, y })), tolerance)
}

test "the rules hold for scribbles at the ends of the range" (
  scribbles: List<List<(Cell, Cell)>>,
  across: Axis,
  up: Axis,
  tolerance: u32,
) {
  outlines = scribbles.map(cells => {
    cells.map(((x, y)) => Point { x: coordinate(across, x), y: coordinate(up, y) })
  })

  expect_rules(outlines, tolerance)
  expect_contacts(outlines, tolerance)
}

// Generated numbers lean toward the small ones, so these come from a seed.
test "the rules hold for points anywhere, at a tolerance of any size" (seed: u32) {
  var rng = random.new(seed)
  points =
    List.filled_by(12, _ => Point { x: low + rng.below(1 << 32), y: low + rng.below(1 << 32) })
  outlines = [copy points[..8], copy points[4..]]
  expect_rules(outlines, u32(rng.below(1 << 32) >> rng.below(6)))
}

test "the rules hold for a crowded grid of districts" (seed: u32, tolerance: Tolerance) {
  var rng = random.new(seed)
  grid = districts(30, 4, edit rng)
  expect_rules(grid.map(sides => joined(sides, edit rng)), tolerance)
}

fn farthest(points: [Point], from: Point, to: Point) -> Int {
  distances = points.map(point => squared_distance(point, from, to).0)
  var best = 0
  for i, distance in distances {
    if distance.compare(distances[best]) > 0 { best = i }
  }

  best
}

fn douglas_peucker(border: [Point], tolerance: u32) -> List<Point> {
  (from, to) = (border[0], border[border.size - 1])
  at = farthest(border, from, to)
  if is_within(border[at], from, to, tolerance) { return [from, to] }
  douglas_peucker(border[..=at], tolerance) + douglas_peucker(border[at..], tolerance)[1..]
}

test "a district keeps just what simplifying each border once does" (seed: u32, tolerance: u16) {
  var rng = random.new(seed)

  // The grid is so large that no two points tie for farthest, and no district needs a third corner.
  grid = districts(10_000_019, 100_000, edit rng)
  middle = thinned(grid.map(sides => joined(sides, edit rng)), tolerance)[4]
  expect Set.of(middle) == Set.of(grid[4].flat_map(side => douglas_peucker(side, tolerance)))
}

// This is only right for a map with no repeated points, spikes or straight runs of several edges.
fn junctions_by_scan(outlines: [List<Point>]) -> Set<Point> {
  all_edges = outlines.flat_map(outline => edges(outline))
  var junctions = Set<Point>()
  for (point, _) in all_edges {
    if adjacent_points(outlines, point).size > 2 { junctions.add(point) }
    for (a, b) in all_edges {
      if point != a and point != b and lies_on(point, a, b) { junctions.extend([a, point, b]) }
    }
  }

  junctions
}

// Cuts the outline at its junctions, or else at its leftmost point, and simplifies each border.
fn simplified_alone(outline: [Point], junctions: Set<Point>, tolerance: u32) -> Set<Point> {
  leftmost = outline.find_min_by(point => (point.x, point.y)) else panic("it has points")
  start = outline.find_where(point => junctions.has(point)) else leftmost
  walk = outline[start..] + outline[..=start]
  var kept = Set<Point>(), from = 0
  for to in 1..walk.size {
    if to < walk.size - 1 and not junctions.has(walk[to]) { continue }
    kept.extend(douglas_peucker(walk[from..=to], tolerance))
    from = to
  }

  kept
}

test "every outline of a country keeps just what simplifying each border does" (seed: u32) {
  var rng = random.new(seed)
  before = country(edit rng)
  junctions = junctions_by_scan(before)

  // The grid has 12, the islands touch at one, and the cape makes 3.
  expect junctions.size == 16
  tolerance = u32(rng.below(400_000))
  for k, outline in thinned(before, tolerance) {
    alone = simplified_alone(before[k], junctions, tolerance)

    // Very rarely, the two sides of a sharp corner get in each other's way.
    expect Set.of(outline) == alone
      or Set.of(outline).has_all(alone) and is_in_its_own_way(before[k], alone)
  }
}

test "at a huge tolerance, only the junctions and three corners of each outline are left" (
  seed: u32,
) {
  var rng = random.new(seed)
  before = country(edit rng)
  junctions = junctions_by_scan(before)
  for k, outline in thinned(before, u32.max_value()) {
    fewest = max(3, before[k].count(point => junctions.has(point)))

    // The lake can be in the way of its district, and the inner enclave of the outer one.
    has_hole_in_way = in_units([(0, 0), (12, 12)]).any(corner => before[k].has(corner))
    expect if has_hole_in_way { outline.size >= fewest } else { outline.size == fewest }
  }
}

test "a tolerance of zero drops the points that were added along straight sides" (seed: u32) {
  var rng = random.new(seed)
  plain = country(edit rng).map(outline => outline.map(p => Point { x: 2 * p.x, y: 2 * p.y }))
  padded = plain.map(outline => {
    edges(outline).flat_map(((a, b)) => [a, a, Point { x: (a.x + b.x) / 2, y: (a.y + b.y) / 2 }])
  })

  expect thinned(padded, 0) == plain
}
