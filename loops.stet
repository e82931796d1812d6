// Finds the loops that mustn't vanish.
//
// A loop that's within the tolerance of its junction shrinks to it. An outline could lose all its
// area that way, and so its direction.

import ./geometry { Point, Segment }
import ./places { Ring }
import ./selection
import ./stretches { Stretch, all_fit }
import ./tangle_rules { area_before, is_last_loop, size_of, size_of_loop }

pub spec fn is_last(stretch: Stretch, rings: [Ring], tolerance: Int, is_kept: [Bool]) -> Bool {
  ring = rings.get(stretch.ring) else return false
  is_last_loop(ring.points, ring.kept(is_kept), stretch.from, stretch.to, tolerance)
}

// Returns the largest loop of each outline that has lost all its area.
pub fn find(rings: [Ring], tolerance: u32, is_kept: [Bool]) -> List<Stretch> {
  proved require all_fit(rings, is_kept)
  claim every stretch in result {
    stretch.fits(rings) and is_last(stretch, rings, tolerance, is_kept)
  }

  var found = List<Stretch>()
  for k in 0..rings.size {
    if last_loop(rings, k, tolerance, is_kept) is some(stretch) { found.push(stretch) }
  }

  found
}

fn last_loop(rings: [Ring], k: Size, tolerance: u32, is_kept: [Bool]) -> Stretch? {
  proved require k < rings.size and all_fit(rings, is_kept)
  claim if result is some(stretch) {
    stretch.fits(rings) and is_last(stretch, rings, tolerance, is_kept)
  }

  ring = rings[k]
  pieces = stretches.around(rings, k, is_kept)
  largest = try largest_loop(pieces, rings)
  if doubled_size(selection.kept_points(ring, is_kept)) != 0 or doubled_size(ring.points) == 0 {
    return none
  }

  // Splitting leaves every piece within the tolerance, but it's this check that proves so.
  for piece in pieces {
    if not selection.can_skip(ring, piece.from, piece.to, tolerance) { return none }
  }

  largest
}

fn largest_loop(pieces: [Stretch], rings: [Ring]) -> Stretch? {
  proved require every piece in pieces { piece.fits(rings) }
  claim if result is some(stretch) {
    pieces.has(stretch)
      and loop_size(stretch, rings) > 0
      and every piece in pieces { loop_size(piece, rings) <= loop_size(stretch, rings) }
  }

  var largest: Stretch? = none, largest_size: i128 = 0
  for i, piece in pieces {
    invariant largest_size >= 0
      and every done in pieces[..i] { loop_size(done, rings) <= largest_size }
    invariant if largest is some(stretch) {
      pieces.has(stretch) and 0 < largest_size == loop_size(stretch, rings)
    }

    if not piece.is_loop(rings) { continue }
    size = doubled_size(piece.path(rings))
    if size > largest_size { (largest, largest_size) = (piece, size) }
  }

  largest
}

spec fn loop_size(stretch: Stretch, rings: [Ring]) -> Int {
  ring = rings.get(stretch.ring) else return 0
  size_of_loop(ring.points, stretch.from, stretch.to)
}

// Returns twice the outline's area.
fn doubled_size(outline: [Point]) -> i128 {
  claim result == size_of(outline)

  var area: i128 = 0
  for i in 1..outline.size {
    invariant -i * (1 << 65) <= area <= i * (1 << 65) and area == area_before(i, outline)

    area += Segment { from: outline[i - 1], to: outline[i] }.area_with(outline[0])
  }

  max(area, -area)
}
