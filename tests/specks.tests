// Hides the specks of generated maps, and checks which they are, and that it does no harm, with
// slow code that shares nothing with the library's.

import random
import ./support/calls { extracted, ranked, ranked_hiding }
import ./support/maps { Cell, archipelago, crowded_map, tolerances_below, vast_crowded_map }
import ./support/plane {
  Point, adjacent_points, doubled_area, edges, has_area, lies_on, winding, without_repeats,
}

fn is_speck(outline: [Point], tolerance: u32) -> Bool {
  has_area(outline) and outline.all(a => outline.all(b => max(a.x - b.x, a.y - b.y) <= tolerance))
}

// Returns each point of the outline between the ones before and after it.
fn turns(outline: [Point]) -> List<(Point, Point, Point)> {
  points = without_repeats(outline)
  size = points.size
  List.filled_by(size, i => (points[i], points[(i + 1) % size], points[(i + 2) % size]))
}

fn is_partway_along(outline: [Point], point: Point) -> Bool {
  edges(outline).any(((a, b)) => point != a and point != b and lies_on(point, a, b))
}

// Returns whether each outline has a junction.
fn have_junctions(map: [List<Point>]) -> List<Bool> {
  var meetings = Set<Point>(), corners = Set<Point>()
  for (a, point, b) in map.flat_map(outline => turns(outline)) {
    turns_back = doubled_area(a, point, b) == 0 and not lies_on(point, a, b)
    if turns_back or adjacent_points(map, point).size != 2 { meetings.add(point) }
    if meetings.has(point) or not lies_on(point, a, b) { corners.add(point) }
  }

  map.map(outline => corners.any(corner => {
    is_partway_along(outline, corner)
      or outline.has(corner)
        and (meetings.has(corner) or map.any(other => is_partway_along(other, corner)))
  }))
}

fn goes_around(outline: [Point], other: [Point]) -> Bool {
  not other.is_empty() and other.all(point => winding(outline, point) != 0)
}

// No outline that's shown had a point in common with one that's hidden, or was inside it.
fn expect_no_harm(map: [List<Point>], after: [List<Point>]) {
  for j, hidden in map {
    for k, shown in map {
      if not after[j].is_empty() or after[k].is_empty() { continue }
      expect not shown.any(point => hidden.has(point)) and not goes_around(hidden, shown)
    }
  }
}

fn expect_sound_hiding(map: [List<Point>], tolerances: [u32]) {
  ranks = ranked_hiding(map, tolerances)
  usual = ranked(map, tolerances)
  for zoom, tolerance in tolerances {
    after = extracted(map, ranks, zoom)
    expect_no_harm(map, after)
    for k, outline in extracted(map, usual, zoom) {
      expect after[k] == outline or after[k].is_empty() and is_speck(map[k], tolerance)
    }
  }

  var staying = List<List<Point>>()
  for k, has_junction in have_junctions(map) {
    if has_junction or not has_area(map[k]) { staying.push(map[k]) }
  }

  for k, outline in map {
    is_held = staying.any(other => other == outline or goes_around(outline, other))
    first = tolerances.find_where(tolerance => is_held or not is_speck(outline, tolerance)) else 255
    expect ranks[k] == usual[k].map(rank => max(rank, u8(first)))
  }
}

test "an archipelago's specks are hidden soundly" (seed: u32) {
  var rng = random.new(seed)
  map = archipelago(edit rng)
  expect_sound_hiding(map, tolerances_below(120, edit rng))
}

test "a crowded map's specks are hidden soundly" (seed: u32) {
  var rng = random.new(seed)
  map = crowded_map(edit rng)
  expect_sound_hiding(map, tolerances_below(40, edit rng))
}

test "specks are hidden soundly in a map that spans the whole range" (seed: u32) {
  var rng = random.new(seed)
  map = vast_crowded_map(edit rng)
  expect_sound_hiding(map, tolerances_below(1 << 32, edit rng))
}

test "specks are hidden soundly among any scribbles" (
  scribbles: List<List<(Cell, Cell)>>,
  seed: u32,
) {
  var rng = random.new(seed)
  map = scribbles.map(cells => {
    shift = rng.below(40)
    cells.map(((x, y)) => Point { x: x + shift, y })
  })

  expect_sound_hiding(map, tolerances_below(12, edit rng))
}
