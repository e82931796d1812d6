// Slow, plain answers to what the library works out: what a border keeps, where the junctions are
// and which outlines are specks. This shares nothing with the library.

import ./plane {
  Point, adjacent_points, doubled_area, edges, has_area, is_within, lies_on, passes_over,
  squared_distance, stretches, winding, without_repeats,
}

fn farthest(points: [Point], from: Point, to: Point) -> Int {
  distances = points.map(point => squared_distance(point, from, to).0)
  var best = 0
  for i, distance in distances {
    if distance.compare(distances[best]) > 0 { best = i }
  }

  best
}

pub fn douglas_peucker(border: [Point], tolerance: u32) -> List<Point> {
  (from, to) = (border[0], border[border.size - 1])
  at = farthest(border, from, to)
  if is_within(border[at], from, to, tolerance) { return [from, to] }
  douglas_peucker(border[..=at], tolerance) + douglas_peucker(border[at..], tolerance)[1..]
}

// This is only right for a map with no repeated points, spikes or straight runs of several edges.
pub fn junctions_by_scan(outlines: [List<Point>]) -> Set<Point> {
  all_edges = outlines.flat_map(outline => edges(outline))
  var junctions = Set<Point>()
  for (point, _) in all_edges {
    if adjacent_points(outlines, point).size > 2 { junctions.add(point) }
    for (a, b) in all_edges {
      if point != a and point != b and lies_on(point, a, b) { junctions.extend([a, point, b]) }
    }
  }

  junctions
}

// Cuts the outline at its junctions, or else at its leftmost point, and simplifies each border.
pub fn simplified_alone(outline: [Point], junctions: Set<Point>, tolerance: u32) -> Set<Point> {
  leftmost = outline.find_min_by(point => (point.x, point.y)) else panic("it has points")
  start = outline.find_where(point => junctions.has(point)) else leftmost
  walk = outline[start..] + outline[..=start]
  var kept = Set<Point>(), from = 0
  for to in 1..walk.size {
    if to < walk.size - 1 and not junctions.has(walk[to]) { continue }
    kept.extend(douglas_peucker(walk[from..=to], tolerance))
    from = to
  }

  kept
}

pub fn is_in_its_own_way(outline: [Point], kept: Set<Point>) -> Bool {
  stretches([copy outline], kept).any(path => passes_over(path, kept))
}

pub fn is_speck(outline: [Point], tolerance: u32) -> Bool {
  has_area(outline) and outline.all(a => outline.all(b => max(a.x - b.x, a.y - b.y) <= tolerance))
}

// Returns each point of the outline between the ones before and after it.
fn turns(outline: [Point]) -> List<(Point, Point, Point)> {
  points = without_repeats(outline)
  size = points.size
  List.filled_by(size, i => (points[i], points[(i + 1) % size], points[(i + 2) % size]))
}

fn is_partway_along(outline: [Point], point: Point) -> Bool {
  edges(outline).any(((a, b)) => point != a and point != b and lies_on(point, a, b))
}

// Returns whether each outline has a junction.
pub fn have_junctions(map: [List<Point>]) -> List<Bool> {
  var meetings = Set<Point>(), corners = Set<Point>()
  for (a, point, b) in map.flat_map(outline => turns(outline)) {
    turns_back = doubled_area(a, point, b) == 0 and not lies_on(point, a, b)
    if turns_back or adjacent_points(map, point).size != 2 { meetings.add(point) }
    if meetings.has(point) or not lies_on(point, a, b) { corners.add(point) }
  }

  map.map(outline => corners.any(corner => {
    is_partway_along(outline, corner)
      or outline.has(corner)
        and (meetings.has(corner) or map.any(other => is_partway_along(other, corner)))
  }))
}

pub fn goes_around(outline: [Point], other: [Point]) -> Bool {
  not other.is_empty() and other.all(point => winding(outline, point) != 0)
}
