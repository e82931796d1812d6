// Measures loops, which are stretches that end where they start.
//
// A loop that's within the tolerance of its junction shrinks to it. An outline could lose all its
// area that way, and so its direction. `reasons.last_loop` prevents that.

import ./geometry { Point, Segment }
import ./places { Ring }
import ./stretches { Stretch }
import ./tangle_rules { area_before, size_of, size_of_loop }

// Returns the loop that has the most area, if any of the pieces is a loop that has some.
pub fn largest_among(pieces: [Stretch], rings: [Ring]) -> Stretch? {
  proved require every piece in pieces { piece.fits(rings) }
  claim if result is some(stretch) {
    pieces.has(stretch)
      and loop_size(stretch, rings) > 0
      and every piece in pieces { loop_size(piece, rings) <= loop_size(stretch, rings) }
  }

  var largest: Stretch? = none, largest_size: i128 = 0
  for i, piece in pieces {
    invariant largest_size >= 0
      and every done in pieces[..i] { loop_size(done, rings) <= largest_size }
    invariant if largest is some(stretch) {
      pieces.has(stretch) and 0 < largest_size == loop_size(stretch, rings)
    }

    if not piece.is_loop(rings) { continue }
    size = doubled_size(piece.path(rings))
    if size > largest_size { (largest, largest_size) = (piece, size) }
  }

  largest
}

pub spec fn loop_size(stretch: Stretch, rings: [Ring]) -> Int {
  ring = rings.get(stretch.ring) else return 0
  size_of_loop(ring.points, stretch.from, stretch.to)
}

// Returns twice the outline's area.
pub fn doubled_size(outline: [Point]) -> i128 {
  claim result == size_of(outline)

  var area: i128 = 0
  for i in 1..outline.size {
    invariant -i * (1 << 65) <= area <= i * (1 << 65) and area == area_before(i, outline)

    area += Segment { from: outline[i - 1], to: outline[i] }.area_with(outline[0])
  }

  max(area, -area)
}
