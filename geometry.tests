import ./helpers { point }

const low = -(1 << 31)
const high = (1 << 31) - 1

test "a point at exactly the tolerance is near" {
  segment = Segment { from: point(0, 0), to: point(40, 30) }
  five_away = each(point(17, 19), point(23, 11), point(-4, -3), point(45, 30))
  expect segment.is_near(five_away, 5)
  expect not segment.is_near(five_away, 4)
}

test "a segment with no length is a point" {
  segment = Segment { from: point(1, 1), to: point(1, 1) }
  expect segment.is_near(point(4, 5), 5)
  expect not segment.is_near(point(4, 5), 4)
  expect segment.remoteness(point(4, 5)) > segment.remoteness(point(4, 4))
}

test "the answer is exact across the whole plane" {
  diagonal = Segment { from: point(low, low), to: point(high, high) }

  // The corner is (2^32 - 1) / sqrt(2) = 3,037,000,499.27 away.
  expect diagonal.is_near(point(low, high), 3_037_000_500)
  expect not diagonal.is_near(point(low, high), 3_037_000_499)
  expect diagonal.is_near(point(high, low), u32.max_value())
  expect diagonal.is_near(point(7, 7), 0)
  expect not diagonal.is_near(point(7, 8), 0)
}

test "a segment's direction doesn't matter" (from: Point, to: Point, other: Point, tolerance: u32) {
  backward = Segment { from: to, to: from }
  expect Segment { from, to }.is_near(other, tolerance) == backward.is_near(other, tolerance)
}

test "remoteness is measured from the segment, and not from its line" {
  segment = Segment { from: point(0, 0), to: point(10, 0) }
  four_beyond = each(point(14, 0), point(-4, 0))
  expect segment.remoteness(four_beyond) > segment.remoteness(point(5, 3))
  expect segment.remoteness(four_beyond) < segment.remoteness(point(5, -5))
}

test "segments have the same line just if they're on one" {
  line = Segment { from: point(low, low + 1), to: point(high - 1, high) }.line()
  expect Segment { from: point(7, 8), to: point(-2, -1) }.line() == line
  expect Segment { from: point(7, 7), to: point(-2, -2) }.line() != line
  expect Segment { from: point(low, low + 1), to: point(high, high) }.line() != line
  expect Segment { from: point(7, 8), to: point(7, 8) }.line() is none
}

test "only a point that's on the segment is at a distance of 0" {
  segment = Segment { from: point(low, low + 1), to: point(high - 1, high) }
  expect segment.distance_at_most(each(segment.from, point(7, 8), segment.to)) == 0.0
  expect segment.distance_at_most(point(7, 7)) > 0.7

  short = Segment { from: point(0, 0), to: point(2, 0) }
  expect short.distance_at_most(each(point(-1, 0), point(3, 0))) >= 1.0
}
