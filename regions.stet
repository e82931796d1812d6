// Simple parts of the plane, which a search uses to rule out what's far away.

import ./geometry { Direction, Level, Point, Segment, lies_inside }

// The corners may be on one line, or the same point.
pub type Triangle = [Point; 3]

// Bands and frames only know how to be near a triangle. One with two corners at the same end covers
// exactly the segment, so this lets the same test serve for both.
pub fn as_triangle(segment: Segment) -> Triangle { [segment.from, segment.to, segment.to] }

// What lies between two lines that run in this direction, at these two levels.
pub data Band { direction: Direction, low: Level, high: Level }

// Returns a band that has nothing in it yet.
pub fn Band.empty(direction: Direction) -> Band {
  Band { direction, low: (1 << 64) - 1, high: 1 - (1 << 64) }
}

pub fn Band.widen_to(edit self, point: Point) {
  level = @direction.level(point)
  (@low, @high) = (min(@low, level), max(@high, level))
}

pub fn Band.has(self, point: Point) -> Bool { @low <= @direction.level(point) <= @high }

pub fn Band.meets(self, segment: Segment) -> Bool {
  claim every p: Point {
    if @has(p) and lies_inside(p, segment.from, segment.to) { result }
  } by {
    @direction.stays_between(segment, p)
  }

  (from, to) = (@direction.level(segment.from), @direction.level(segment.to))
  min(from, to) <= @high and max(from, to) >= @low
}

// Returns true if a move of up to `margin` along each axis takes the triangle into the band.
pub fn Band.is_near(self, triangle: Triangle, margin: u32) -> Bool {
  a = @direction.level(triangle[0])
  b = @direction.level(triangle[1])
  c = @direction.level(triangle[2])
  leeway = @direction.leeway(margin)
  min(a, min(b, c)) <= @high + leeway and max(a, max(b, c)) >= @low - leeway
}

pub fn Band.halves(self) -> (Band, Band) {
  proved require @low < @high

  middle = @low + (@high - @low) / 2
  (Band { ..self, high: middle }, Band { ..self, low: middle + 1 })
}

// Returns true if the segment would be in both halves.
pub fn Band.cuts(self, segment: Segment) -> Bool {
  proved require @low < @high

  (lower, upper) = @halves()
  lower.meets(segment) and upper.meets(segment)
}

// An upright rectangle, from its lower left corner to its upper right one.
pub data Frame { low: Point, high: Point }

// The frame has all the points, and each of its sides touches one. With none, it's inside out.
pub spec fn Frame.is_around(self, points: [Point]) -> Bool {
  opaque
  (least, most) = (i32.min_value(), i32.max_value())
  if points.is_empty() {
    return @low.x == @low.y == most and @high.x == @high.y == least
  }

  (every point in points { @has(point) })
    and (any point in points { point.x == @low.x })
    and (any point in points { point.y == @low.y })
    and (any point in points { point.x == @high.x })
    and any point in points { point.y == @high.y }
}

// Returns the smallest frame that has all the points. If there are none, it has no point.
pub fn Frame.around(points: [Point]) -> Frame {
  claim result.is_around(points)

  (least, most) = (i32.min_value(), i32.max_value())
  var frame = Frame { low: Point { x: most, y: most }, high: Point { x: least, y: least } }
  for point in points { frame.widen_to(point) }

  frame
}

pub fn Frame.widen_to(edit self, point: Point) {
  @low = Point { x: min(@low.x, point.x), y: min(@low.y, point.y) }
  @high = Point { x: max(@high.x, point.x), y: max(@high.y, point.y) }
}

pub fn Frame.has(self, point: Point) -> Bool {
  @low.x <= point.x <= @high.x and @low.y <= point.y <= @high.y
}

// Returns true if a move of up to `margin` along each axis makes the two frames meet.
pub fn Frame.meets(self, other: Frame, margin: u32 = 0) -> Bool {
  max(Int(other.low.x) - @high.x, Int(@low.x) - other.high.x) <= margin
    and max(Int(other.low.y) - @high.y, Int(@low.y) - other.high.y) <= margin
}

// Returns the narrowest band in this direction that has the whole frame.
pub fn Frame.band(self, direction: Direction) -> Band {
  (low, high) = direction.levels_between(@low, @high)
  Band { direction, low, high }
}

// Returns true if a move of up to `margin` along each axis takes the triangle into the frame. If
// none does, then a line separates them that's parallel to a side of one or the other.
pub fn Frame.is_near(self, triangle: Triangle, margin: u32) -> Bool {
  [a, b, c] = triangle
  @meets(Frame.around(triangle), margin) and [(a, b), (b, c), (c, a)].all(((from, to)) => {
    @band(Segment { from, to }.direction()).is_near(triangle, margin)
  })
}

// Returns the band that lies between the frame's two shorter sides.
pub fn Frame.across(self) -> Band {
  is_wide = Int(@high.x) - @low.x > Int(@high.y) - @low.y
  step = if is_wide { Point { x: 0, y: 1 } } else { Point { x: 1, y: 0 } }
  @band(Segment { from: Point { x: 0, y: 0 }, to: step }.direction())
}
