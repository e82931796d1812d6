// The shapes and calls that the examples for several modules share.

import ./borders
import ./geometry { Point }
import ./helpers { path, point }

pub const square = path([(0, 0), (100, 0), (100, 100), (0, 100)])

// This district's south side dips around the hole, and its east side bulges a little.
pub const scooped =
  path([(0, 0), (25, -5), (50, -9), (75, -5), (100, 0), (103, 50), (100, 100), (0, 100)])

pub const hole_in_dip = path([(48, -6), (50, -2), (52, -6)])

// The cape across the strait reaches into this shore's bay, without touching it.
pub const north_shore = path([(0, 0), (50, 4), (100, 0), (100, 100), (0, 100)])
pub const across_strait = path([(0, -5), (0, -100), (100, -100), (100, -5), (50, 3)])

// This one repeats a point, and ends with its first.
pub const closed_dip = path([(50, -9), (100, 0), (100, 0), (100, 100), (0, 100), (0, 0), (50, -9)])

// This is the square, with a small loop at one corner.
pub const looped =
  path([(0, 0), (100, 0), (100, 100), (103, 101), (101, 103), (100, 100), (0, 100)])

// Returns this many tolerances, down to 0.
pub fn countdown(count: Size) -> List<u32> { List.filled_by(count, i => u32(count - 1 - i)) }

pub fn extracted(outline: [Point], ranks: [u8], zoom: Int) -> List<Point> {
  var xs = outline.map(corner => corner.x), ys = outline.map(corner => corner.y)
  var starts: List<Int> = [0]
  size = borders.extract(edit xs, edit ys, edit starts, ranks, zoom)
  List.filled_by(size, i => point(xs[i], ys[i]))
}
