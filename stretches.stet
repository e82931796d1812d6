// The parts of the rings that run from one kept point to the next.

import ./geometry { Point, Segment, lies_inside }
import ./places { Ring }
import ./shape_rules { are_consecutive, point_at, survives }
import ./tangle_rules { crossings_between, is_swept, path_between }

// These are positions in the ring with this number. `to` may be on a second lap, but `from` isn't.
pub data Stretch { ring: Size, from: Size, to: Size }

pub spec fn Stretch.fits(self, rings: [Ring]) -> Bool {
  @ring < rings.size
    and @from < rings[@ring].points.size
    and @from < @to <= @from + rings[@ring].points.size
}

pub spec fn all_fit(rings: [Ring], is_kept: [Bool]) -> Bool {
  every ring in rings { ring.fits(is_kept) }
}

// Returns the stretches that go once around the ring.
pub fn around(rings: [Ring], k: Size, is_kept: [Bool]) -> List<Stretch> {
  proved require k < rings.size and all_fit(rings, is_kept)
  claim every stretch in result { stretch.fits(rings) and stretch.ring == k }

  spec kept = rings[k].kept(is_kept)
  claim every stretch in result { are_consecutive(kept, stretch.from, stretch.to) }
  claim every start in 0..kept.size {
    every end in start + 1..=start + kept.size {
      if are_consecutive(kept, start, end) {
        any stretch in result { stretch.from == start and stretch.to == end }
      }
    }
  }

  from = rings[k].places.find_where(place => is_kept[place]) else return []
  Stretch { ring: k, from, to: from + rings[k].points.size }.pieces(rings, is_kept)
}

// Each piece runs from a kept point to the next, and none is missing that starts on the first lap.
pub spec fn are_all_between(pieces: [Stretch], kept: [Bool], first: Int, limit: Int) -> Bool {
  (every piece in pieces { are_consecutive(kept, piece.from, piece.to) })
    and every start in first..kept.size {
      every end in start + 1..limit {
        if are_consecutive(kept, start, end) {
          any piece in pieces { piece.from == start and piece.to == end }
        }
      }
    }
}

// Cuts the stretch at each point in it that's now kept.
pub fn Stretch.pieces(self, rings: [Ring], is_kept: [Bool]) -> List<Stretch> {
  proved require @fits(rings) and all_fit(rings, is_kept)
  claim every piece in result { piece.fits(rings) and piece.ring == @ring }

  spec kept = rings[@ring].kept(is_kept)
  claim if is_kept[rings[@ring].place(@from)] { are_all_between(result, kept, @from, @to + 1) }

  ring = rings[@ring]
  var pieces = List<Stretch>(), from = @from
  for to in @from + 1..@to + 1 {
    invariant @from <= from < to and every i in from + 1..to { not survives(kept, i) }
    invariant if survives(kept, @from) {
      survives(kept, from) and are_all_between(pieces, kept, @from, to)
    }

    if not is_kept[ring.place(to)] { continue }
    lap = if from < ring.points.size { 0 } else { ring.points.size }
    pieces.push(Stretch { ring: @ring, from: from - lap, to: to - lap })
    from = to
  }

  pieces
}

// Returns each stretch that's bent. One that several rings share is only listed for the first.
pub fn all_bent(rings: [Ring], is_kept: [Bool]) -> List<Stretch> {
  proved require all_fit(rings, is_kept)
  claim every stretch in result { stretch.fits(rings) }

  var bent = List<Stretch>(), is_seen = List.filled(is_kept.size, false)
  for k, ring in rings {
    for stretch in around(rings, k, is_kept) {
      if is_seen[ring.place(stretch.from + 1)] or not stretch.is_bent(rings) { continue }
      for inner in [stretch.from + 1, stretch.to - 1] { is_seen[ring.place(inner)] = true }

      bent.push(stretch)
    }
  }

  bent
}

pub fn Stretch.segment(self, rings: [Ring]) -> Segment {
  proved require @fits(rings)

  rings[@ring].segment(@from, @to)
}

pub fn Stretch.is_loop(self, rings: [Ring]) -> Bool {
  proved require @fits(rings)

  rings[@ring].point(@from) == rings[@ring].point(@to)
}

// Returns true if the segment differs from the path that it replaces.
pub fn Stretch.is_bent(self, rings: [Ring]) -> Bool {
  proved require @fits(rings)

  segment = @segment(rings)
  for position in @from + 1..@to {
    if not segment.is_in_line(rings[@ring].point(position)) { return true }
  }

  false
}

// Returns the points between its ends where it turns. Splitting a bent stretch keeps no others.
pub fn Stretch.corners(self, rings: [Ring]) -> List<Point> {
  proved require @fits(rings)

  ring = rings[@ring]
  var corners = List<Point>(), from = ring.point(@from)
  for position in @from + 1..@to {
    point = ring.point(position)
    if Segment { from, to: ring.point(position + 1) }.has(point) { continue }
    corners.push(point)
    from = point
  }

  corners
}

// Returns the remoteness from the segment of the farthest point.
pub fn Stretch.remoteness(self, rings: [Ring]) -> F64 {
  proved require @fits(rings)

  segment = @segment(rings)
  var most = 0.0
  for position in @from + 1..@to {
    most = max(most, segment.remoteness(rings[@ring].point(position)))
  }

  most
}

// Returns true if either end is marked.
pub fn Stretch.touches(self, rings: [Ring], is_marked: [Bool]) -> Bool {
  proved require @fits(rings) and all_fit(rings, is_marked)

  is_marked[rings[@ring].place(@from)] or is_marked[rings[@ring].place(@to)]
}

// Returns true if its ends are kept, and it has points between them, none of which is.
pub fn Stretch.is_skipped(self, rings: [Ring], is_kept: [Bool]) -> Bool {
  proved require @fits(rings) and all_fit(rings, is_kept)
  claim result
    == (@from + 1 < @to
      and is_kept[rings[@ring].place(@from)]
      and is_kept[rings[@ring].place(@to)]
      and every i in @from + 1..@to { not is_kept[rings[@ring].place(i)] })

  ring = rings[@ring]
  for position in @from + 1..@to {
    if is_kept[ring.place(position)] { return false }
  }

  @from + 1 < @to and is_kept[ring.place(@from)] and is_kept[ring.place(@to)]
}

// Returns its points, including both ends.
pub fn Stretch.path(self, rings: [Ring]) -> List<Point> {
  proved require @fits(rings)
  claim result.size >= 2 and result == path_between(rings[@ring].points, @from, @to)

  List.filled_by(@to - @from + 1, i => rings[@ring].point(@from + i))
}

// Returns true if the point isn't one of its ends, and is on it, on its segment or between the two.
// This tries every edge, so it's for confirming what a search has found.
pub fn Stretch.sweeps(self, rings: [Ring], point: Point) -> Bool {
  proved require @fits(rings)
  claim result == is_swept(point, rings[@ring].points, @from, @to)

  ring = rings[@ring]
  segment = @segment(rings)
  if point == segment.from or point == segment.to { return false }
  var crossings = 0
  for i in @from..@to {
    invariant crossings == crossings_between(ring.points, @from, i, point) and -i <= crossings <= i
    invariant every done in @from..i {
      not lies_inside(point, point_at(ring.points, done), point_at(ring.points, done + 1))
    }

    edge = ring.segment(i, i + 1)
    if edge.passes_through(point) { return true }
    crossings += edge.crossings(point)
  }

  segment.passes_through(point) or crossings != segment.crossings(point)
}
