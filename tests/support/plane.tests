// Slow, exact geometry for the generated tests. It shares nothing with the library's.

import big

pub data Point { x: Int, y: Int }

pub type Edge = (Point, Point)

fn squared_length(a: Point, b: Point) -> i128 {
  (dx, dy) = (i128(a.x - b.x), i128(a.y - b.y))
  dx * dx + dy * dy
}

pub fn doubled_area(a: Point, b: Point, c: Point) -> i128 {
  i128(a.x) * (b.y - c.y) + i128(b.x) * (c.y - a.y) + i128(c.x) * (a.y - b.y)
}

fn product(a: i128, b: i128) -> big.Integer {
  big.Integer.from_i128(a).mul(big.Integer.from_i128(b))
}

// Returns the squared distance from p to the segment ab, as a numerator and a denominator.
pub fn squared_distance(p: Point, a: Point, b: Point) -> (big.Integer, i128) {
  (pa, pb, ab) = (squared_length(p, a), squared_length(p, b), squared_length(a, b))
  if ab == 0 { return (product(pa, 1), 1) }
  if max(pa - pb, pb - pa) >= ab { return (product(min(pa, pb), ab), ab) }
  (product(doubled_area(p, a, b), doubled_area(p, a, b)), ab)
}

pub fn is_within(p: Point, a: Point, b: Point, tolerance: u32) -> Bool {
  (numerator, denominator) = squared_distance(p, a, b)
  numerator.compare(product(denominator, i128(tolerance) * tolerance)) <= 0
}

pub fn lies_on(p: Point, a: Point, b: Point) -> Bool {
  min(a.x, b.x) <= p.x <= max(a.x, b.x)
    and min(a.y, b.y) <= p.y <= max(a.y, b.y)
    and doubled_area(p, a, b) == 0
}

fn separates(line: Edge, ends: Edge) -> Bool {
  (first, second) = (doubled_area(line.0, line.1, ends.0), doubled_area(line.0, line.1, ends.1))
  min(first, second) < 0 < max(first, second)
}

// Returns the one point where the edges meet, or no point, or none if they cross or overlap.
pub fn contact(one: Edge, other: Edge) -> Set<Point>? {
  if separates(one, other) and separates(other, one) { return none }
  ends = [one.0, one.1, other.0, other.1]
  common = Set.of(ends.filter(p => lies_on(p, one.0, one.1) and lies_on(p, other.0, other.1)))
  if common.size > 1 { none } else { common }
}

pub fn edges(outline: [Point]) -> List<(Point, Point)> {
  List.filled_by(outline.size, i => (outline[i], outline[(i + 1) % outline.size]))
}

fn steps(path: [Point]) -> List<Edge> { List.filled_by(path.size - 1, i => (path[i], path[i + 1])) }

pub fn segment_of(path: [Point]) -> Edge { (path[0], path[path.size - 1]) }

// Returns the points where two paths meet, or none if two of their edges cross or overlap.
pub fn contacts(one: [Point], other: [Point]) -> Set<Point>? {
  var found = Set<Point>()
  for a in steps(one) {
    for b in steps(other) { found.add_all(try contact(a, b)) }
  }

  found
}

pub fn without_repeats(outline: [Point]) -> List<Point> {
  var points = copy outline
  points.dedup()
  if points.size > 1 and points.first() == points.last() { _ = points.pop() }
  points
}

pub fn has_area(outline: [Point]) -> Bool {
  outline.any(b => outline.any(c => doubled_area(outline[0], b, c) != 0))
}

pub fn touches(outline: [Point], point: Point) -> Bool {
  edges(outline).any(((a, b)) => lies_on(point, a, b))
}

// Returns how many times the outline goes around the point, or none if the point is on it.
pub fn winding(outline: [Point], p: Point) -> Int? {
  var turns = 0
  for (a, b) in edges(outline) {
    if lies_on(p, a, b) { return none }
    if a.x <= p.x < b.x and doubled_area(a, b, p) > 0 { turns += 1 }
    if b.x <= p.x < a.x and doubled_area(a, b, p) < 0 { turns -= 1 }
  }

  turns
}

pub fn direction(outline: [Point]) -> Int {
  area = edges(outline).sum(((a, b)) => doubled_area(outline[0], a, b))
  Int(area > 0) - Int(area < 0)
}

pub fn is_simple(outline: [Point]) -> Bool {
  sides = edges(without_repeats(outline))
  for i, side in sides {
    for j in 0..i {
      are_adjacent = j == i - 1 or j == 0 and i == sides.size - 1
      if contact(side, sides[j])?.size != Int(are_adjacent) { return false }
    }
  }

  true
}

pub fn adjacent_points(outlines: [List<Point>], point: Point) -> Set<Point> {
  var adjacent = Set<Point>()
  for outline in outlines {
    for i, from in outline {
      to = outline[(i + 1) % outline.size]
      if from == point and to != point { adjacent.add(to) }
      if to == point and from != point { adjacent.add(from) }
    }
  }

  adjacent
}

// Returns the paths from each survivor to the next. One that outlines share is listed once.
pub fn stretches(outlines: [List<Point>], kept: Set<Point>) -> List<List<Point>> {
  var found = Set<List<Point>>()
  for outline in outlines.map(outline => without_repeats(outline)) {
    first = outline.find_where(point => kept.has(point)) else continue
    var path: List<Point> = [outline[first]]
    for point in outline[first + 1..] + outline[..=first] {
      path.push(point)
      if not kept.has(point) { continue }
      if not found.has(path.reversed()) { found.add(path) }
      path = [point]
    }
  }

  found.keys()
}

pub fn passes_over(path: [Point], kept: Set<Point>) -> Bool {
  kept.any(point => not path.has(point) and winding(path, point) != 0)
}
