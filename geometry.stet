// Points and segments. Every yes-or-no answer here is exact, for any 32-bit coordinates.

part proofs/geometry

import big

pub data Point { x: i32, y: i32 }

// The two ends may be the same point.
pub data Segment { from: Point, to: Point }

pub spec fn point_count(outlines: [List<Point>]) -> Int { outlines.sum(outline => outline.size) }

// Twice the area of the triangle abc, with a sign that says which way it turns.
pub spec fn doubled_area(a: Point, b: Point, c: Point) -> Int {
  (b.x - a.x) * (c.y - a.y) - (b.y - a.y) * (c.x - a.x)
}

// The dot product of the vectors ab and cd.
pub spec fn dot_product(a: Point, b: Point, c: Point, d: Point) -> Int {
  (b.x - a.x) * (d.x - c.x) + (b.y - a.y) * (d.y - c.y)
}

// The segment ab's nearest point to p, an end or the foot of a perpendicular, is within tolerance.
pub spec fn is_within(p: Point, a: Point, b: Point, tolerance: Int) -> Bool {
  opaque
  if dot_product(a, b, a, p) <= 0 { return dot_product(a, p, a, p) <= tolerance * tolerance }
  if dot_product(a, b, b, p) >= 0 { return dot_product(b, p, b, p) <= tolerance * tolerance }
  doubled_area(a, b, p) * doubled_area(a, b, p) <= tolerance * tolerance * dot_product(a, b, a, b)
}

// p is on the segment ab, and isn't one of its ends.
pub spec fn lies_inside(p: Point, a: Point, b: Point) -> Bool {
  opaque
  doubled_area(a, b, p) == 0 and dot_product(p, a, p, b) < 0
}

// 1 if ab crosses the ray going up, -1 if going down, and otherwise 0. The ray runs rightward from
// just above p. Over a closed path, these add up to its winding number.
pub spec fn crossing(a: Point, b: Point, p: Point) -> Int {
  if a.y <= p.y < b.y { return Int(doubled_area(a, b, p) > 0) }
  if b.y <= p.y < a.y { -Int(doubled_area(a, b, p) < 0) } else { 0 }
}

type Difference = Int where -(1 << 32) < it < 1 << 32
type Vector { x: Difference, y: Difference }

fn vector(from: Point, to: Point) -> Vector {
  Vector { x: Int(to.x) - from.x, y: Int(to.y) - from.y }
}

fn Vector.dot(self, other: Vector) -> i128 { i128(@x) * other.x + i128(@y) * other.y }

fn Vector.cross(self, other: Vector) -> i128 { i128(@x) * other.y - i128(@y) * other.x }

// Returns twice the area of the triangle with the point, which is positive if that's on the left.
pub fn Segment.area_with(self, point: Point) -> i128 {
  claim result == doubled_area(@from, @to, point) and -(1 << 65) < result < 1 << 65

  vector(@from, @to).cross(vector(@from, point))
}

// Returns true if the point is on the line through the segment, or if that has no length, at its
// ends.
pub fn Segment.is_in_line(self, point: Point) -> Bool {
  claim result == if @from == @to { point == @from } else { doubled_area(@from, @to, point) == 0 }

  if @from == @to { point == @from } else { vector(@from, @to).cross(vector(@from, point)) == 0 }
}

// Returns true if the point is on the segment, and isn't one of its ends.
pub fn Segment.passes_through(self, point: Point) -> Bool {
  claim result == lies_inside(point, @from, @to)

  @is_in_line(point) and vector(point, @from).dot(vector(point, @to)) < 0
}

// Returns true if the point is on the segment, or is one of its ends.
pub fn Segment.has(self, point: Point) -> Bool {
  point == @from or point == @to or @passes_through(point)
}

pub fn Segment.crossings(self, point: Point) -> Int {
  claim result == crossing(@from, @to, point)

  if @from.y <= point.y < @to.y { return Int(@area_with(point) > 0) }
  if @to.y <= point.y < @from.y { -Int(@area_with(point) < 0) } else { 0 }
}

// Returns true if the point is at most `tolerance` from the nearest point of the segment.
pub fn Segment.is_near(self, point: Point, tolerance: u32) -> Bool {
  claim result == is_within(point, @from, @to, tolerance)

  along = vector(@from, @to)
  from_start = vector(@from, point)
  from_end = vector(@to, point)
  squared_tolerance = i128(tolerance) * tolerance
  if along.dot(from_start) <= 0 { return from_start.dot(from_start) <= squared_tolerance }
  if along.dot(from_end) >= 0 { return from_end.dot(from_end) <= squared_tolerance }

  // Between the ends, the distance is the cross product over the segment's length.
  is_square_at_most(along.cross(from_start), squared_tolerance, along.dot(along))
}

// For a segment that spans most of the plane, these products take over 128 bits.
fn is_square_at_most(n: i128, a: i128, b: i128) -> Bool {
  claim result == (n * n <= a * b)

  if Int.of(n) is some(small_n) and Int.of(a) is some(small_a) and Int.of(b) is some(small_b) {
    return i128(small_n) * small_n <= i128(small_a) * small_b
  }

  big_n = big.Integer.from_i128(n)
  big_n.mul(big_n).compare(big.Integer.from_i128(a).mul(big.Integer.from_i128(b))) <= 0
}

// Returns a number that grows with the point's distance from the segment. It's rounded, so it's
// only for choosing among points, and never for deciding whether one may be dropped.
pub fn Segment.remoteness(self, point: Point) -> F64 {
  along = vector(@from, @to)
  offset = vector(@from, point)
  (dx, dy, x, y) = (F64(along.x), F64(along.y), F64(offset.x), F64(offset.y))
  if @from == @to { return x * x + y * y }

  squared_length = dx * dx + dy * dy
  forward = dx * x + dy * y
  sideways = dx * y - dy * x
  overshoot = forward - forward.clamp(0.0, squared_length)
  sideways * sideways + overshoot * overshoot
}

// Returns at least the point's distance from the segment, and not much more. If the point is on the
// segment, that's exactly 0.
pub fn Segment.distance_at_most(self, point: Point) -> F64 {
  if @has(point) { return 0.0 }
  along = vector(@from, @to)
  (dx, dy) = (F64(along.x), F64(along.y))

  // Rounding is worth less than a thousandth of a unit here, at any coordinates.
  (@remoteness(point) / max(dx * dx + dy * dy, 1.0)).sqrt() + 0.01
}

// The evenly spaced points of a segment that have whole coordinates, numbered from 0 to `steps`.
pub type Lattice { origin: Point, step: Vector, pub readonly steps: Int }
  claim i32.min_value() <= @origin.x + @steps * @step.x <= i32.max_value()
  claim i32.min_value() <= @origin.y + @steps * @step.y <= i32.max_value()
  claim 0 <= @steps < 1 << 32

// p is the lattice's point number n.
pub spec fn Lattice.is_at(self, n: Int, p: Point) -> Bool {
  opaque
  p.x == @origin.x + n * @step.x and p.y == @origin.y + n * @step.y
}

// p is one of the lattice's points first..=last.
pub spec fn Lattice.covers(self, first: Int, last: Int, p: Point) -> Bool {
  any n in first..=last { @is_at(n, p) }
}

pub fn Segment.lattice(self) -> Lattice {
  claim every p: Point {
    result.covers(1, result.steps - 1, p) == lies_inside(p, @from, @to)
  }

  along = vector(@from, @to)
  steps = along.x.gcd(along.y)
  step = if steps <= 1 { along } else { Vector { x: along.x / steps, y: along.y / steps } }
  lattice = Lattice { origin: @from, step, steps }
  prove every p: Point {
    lattice.covers(1, steps - 1, p) == lies_inside(p, @from, @to)
  } by {
    covers_the_inside(lattice, @to, p)
  }

  lattice
}

pub fn Lattice.point(self, n: Int) -> Point {
  require 0 <= n <= @steps
  claim never panics
  claim @is_at(n, result)

  Point { x: i32(@origin.x + n * @step.x), y: i32(@origin.y + n * @step.y) }
}

// The direction of a family of parallel lines.
pub type Direction { along: Vector }

// Says which of those lines a point is on.
pub type Level = i128 where -(1 << 64) < it < 1 << 64

pub fn Segment.direction(self) -> Direction { Direction { along: vector(@from, @to) } }

// Returns the direction at right angles to this one.
pub fn Direction.turned(self) -> Direction {
  Direction { along: Vector { x: -@along.y, y: @along.x } }
}

pub fn Direction.level(self, point: Point) -> Level {
  @along.cross(Vector { x: point.x, y: point.y })
}

// Returns how much a level can change in a move of up to `margin` along each axis.
pub fn Direction.leeway(self, margin: u32) -> i128 {
  i128(@along.x.abs() + @along.y.abs()) * margin
}

// Returns the least and greatest levels in the box that has these lower left and upper right
// corners.
pub fn Direction.levels_between(self, low: Point, high: Point) -> (Level, Level) {
  (least_x, most_x) = if @along.y > 0 { (high.x, low.x) } else { (low.x, high.x) }
  (least_y, most_y) = if @along.x > 0 { (low.y, high.y) } else { (high.y, low.y) }
  (@level(Point { x: least_x, y: least_y }), @level(Point { x: most_x, y: most_y }))
}

// Segments that are on one line have equal Lines.
pub data Line { step: (Int, Int), level: Level }

// Returns none if the segment has no length.
pub fn Segment.line(self) -> Line? {
  if @from == @to { return none }
  is_forward = (@from.x, @from.y) < (@to.x, @to.y)
  step = (if is_forward { self } else { Segment { from: @to, to: @from } }).lattice().step
  Line { step: (step.x, step.y), level: Direction { along: step }.level(@from) }
}
