// What a segment passes over when it replaces a path.
//
// The path's middle point makes a triangle with the segment, each half of the path does the same
// with its own, and so on. Those triangles cover all that's passed over, and a search only opens
// the halves that are near what it's looking for. So a long path costs little more than a short
// one.

import ./geometry { Point, Segment }
import ./regions { Band, Frame, as_triangle }

// `reaches[i]` is for the part of the path that has point i in its middle. That part strays no
// farther than this from its own segment, along either axis. It's 0 for a straight part, so a
// search that passes beside one never opens it.
pub type Shortcut {
  pub readonly segment: Segment,
  frame: Frame,
  path: List<Point>,
  reaches: List<u32>,
} where 2 <= path.size and reaches.size == path.size

pub fn Shortcut.new(take path: List<Point>) -> Shortcut {
  require path.size >= 2

  var reaches = List.filled(path.size, u32(0))
  _ = measure(path, edit reaches)
  Shortcut { segment: across(path), frame: Frame.around(path), path, reaches }
}

// Fills in the reaches of the path's parts, and returns that of the whole.
fn measure(path: [Point], edit reaches: [u32]) -> u32 {
  proved require reaches.size == path.size
  decreases path.size

  if path.size <= 2 { return 0 }
  middle = path.size / 2
  earlier = measure(path[..=middle], edit reaches[..=middle])
  later = measure(path[middle..], edit reaches[middle..])
  reach = across(path).distance_at_most(path[middle]) + F64(max(earlier, later))

  // No two points are farther apart along an axis than the largest u32.
  reaches[middle] = u32(reach.ceil().to_int_clamped(0, u32.max_value()))
  reaches[middle]
}

fn across(path: [Point]) -> Segment {
  proved require not path.is_empty()

  Segment { from: path[0], to: path[path.size - 1] }
}

// Returns true if the segment would pass over the point, land on it or lift the path off it. Its
// own ends aren't in its way.
pub fn Shortcut.is_blocked_by(self, point: Point) -> Bool {
  if not @frame.has(point) or point == @segment.from or point == @segment.to { return false }
  @segment.passes_through(point) or crossings(@path, @reaches, point) != @segment.crossings(point)
}

// With no more than this many points, trying every edge is quicker than ruling them out.
const short_path = 8

// Adds up the crossings of the path's edges, or returns none if the point is on one.
fn crossings(path: [Point], reaches: [u32], point: Point) -> Int? {
  proved require 2 <= path.size == reaches.size
  claim if result is some(count) { -path.size < count < path.size }
  decreases path.size

  segment = across(path)
  middle = path.size / 2
  if path.size <= 2 {
    if segment.passes_through(point) { none } else { segment.crossings(point) }
  } else if path.size <= short_path
      or Frame.around([point]).is_near(as_triangle(segment), reaches[middle]) {
    earlier = try crossings(path[..=middle], reaches[..=middle], point)
    later = try crossings(path[middle..], reaches[middle..], point)
    earlier + later
  } else {
    segment.crossings(point)
  }
}

// Returns true if the path may reach into the band. This is quicker than `may_meet`, and rougher.
pub fn Shortcut.is_near(self, band: Band) -> Bool {
  band.is_near(as_triangle(@segment), @reaches[@path.size / 2])
}

// Returns false only if no point that's in both the frame and the band can block the shortcut.
pub fn Shortcut.may_meet(self, frame: Frame, band: Band) -> Bool {
  if not @frame.meets(frame) { return false }
  [@segment.from, @segment.to].any(end => frame.has(end) and band.has(end))
    or has_triangle_in(@path, @reaches, frame, band)
}

fn has_triangle_in(path: [Point], reaches: [u32], frame: Frame, band: Band) -> Bool {
  proved require reaches.size == path.size
  decreases path.size

  if path.size <= 2 { return false }
  middle = path.size / 2
  (from, to) = (path[0], path[path.size - 1])
  (segment, triangle) = (as_triangle(Segment { from, to }), [from, path[middle], to])
  band.is_near(segment, reaches[middle])
    and frame.is_near(segment, reaches[middle])
    and (band.is_near(triangle, 0) and frame.is_near(triangle, 0)
      or has_triangle_in(path[..=middle], reaches[..=middle], frame, band)
      or has_triangle_in(path[middle..], reaches[middle..], frame, band))
}

// Returns true if every point of the other's path blocks this one, which must end where it starts.
pub fn Shortcut.goes_around(self, other: Shortcut) -> Bool {
  if other.path.size <= @path.size { return other.path.all(point => @is_blocked_by(point)) }
  if not @is_blocked_by(other.segment.from) { return false }

  // Many loops may go around one long path, and it can only leave a loop by meeting an edge.
  for i in 1..@path.size {
    ends = @path[i - 1..=i]
    (frame, band) = (Frame.around(ends), Frame.around(ends[..1]).band(across(ends).direction()))
    leaves = other.any_edge_near(frame, band, edge => {
      not @is_blocked_by(edge.from) or not @is_blocked_by(edge.to)
    })

    if leaves { return false }
  }

  true
}

// Returns true if the test holds for one of the path's edges. It skips those that are plainly
// outside the frame or the band.
pub fn Shortcut.any_edge_near(self, frame: Frame, band: Band, test: fn(Segment) -> Bool) -> Bool {
  @frame.meets(frame) and has_edge_in(@path, @reaches, frame, band, test)
}

// allow(deep-input): each level halves the path.
fn has_edge_in(
  path: [Point],
  reaches: [u32],
  frame: Frame,
  band: Band,
  test: fn(Segment) -> Bool,
) -> Bool {
  proved require 2 <= path.size == reaches.size
  decreases path.size

  segment = as_triangle(across(path))
  if path.size <= 2 {
    return band.is_near(segment, 0) and frame.is_near(segment, 0) and test(across(path))
  }

  middle = path.size / 2
  band.is_near(segment, reaches[middle])
    and frame.is_near(segment, reaches[middle])
    and (has_edge_in(path[..=middle], reaches[..=middle], frame, band, test)
      or has_edge_in(path[middle..], reaches[middle..], frame, band, test))
}
