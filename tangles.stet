// Keeps more points wherever thinning would tangle the map.
//
// If two paths don't cross, their segments can only do so by one passing over or landing on an end
// of the other. So a segment is compared with the survivors, and with other segments only where it
// would fall onto one. A segment that passes over no survivor also leaves each on its side of every
// outline, and leaves borders in their order around a junction, so that no outline turns round.
// None of this needs the rest of the map to be free of flaws.

import ./cells { Index }
import ./geometry { Point, Segment }
import ./overlaps
import ./places { Places, Ring }
import ./selection
import ./shortcuts { Shortcut }
import ./stretches { Stretch }

// A stretch that's bent, and how many times a longer one has been split to make it.
type Bend { stretch: Stretch, splits: Size }

// Splitting at the farthest point usually keeps the fewest. But it can peel a zigzag one tooth at a
// time, so after this many splits a stretch is split near its middle.
const unbalanced_splits = 8

// Splits each stretch that has something in its way, until none has. Returns true if it kept more.
pub fn keep_apart(
  all_places: Places,
  rings: [Ring],
  is_junction: [Bool],
  tolerance: u32,
  edit is_kept: [Bool],
) -> Bool {
  var bends = stretches.all_bent(rings, is_kept).map(stretch => Bend { stretch, splits: 0 })
  if bends.is_empty() { return false }

  var index =
    Index(points_where(all_places, is_kept, true), points_where(all_places, is_kept, false))
  var indexed = 0, newly_kept = List<Point>(), has_kept_more = false
  loop {
    shortcuts = bends[indexed..].map(bend => Shortcut(bend.stretch.path(rings)))
    var blocked = index.add(shortcuts, newly_kept).map(blockage => bends[blockage.number])
    indexed = bends.size
    newly_kept.clear()

    // The index isn't told when a bend is split for an overlap.
    blocked.retain(bend => bend.stretch.is_skipped(rings, is_kept))

    // Overlaps come last, because a split for a survivor may part them anyway.
    if blocked.is_empty() {
      blocked = overlaps.find(rings, is_junction, is_kept)
        .map(overlap => { Bend { stretch: overlap.bent, splits: 0 } })
    }

    if blocked.is_empty() and bends.any(bend => bend.stretch.is_loop(rings)) {
      blocked = last_loops(rings, is_kept).map(stretch => Bend { stretch, splits: 0 })
    }

    if blocked.is_empty() { return has_kept_more }
    has_kept_more = true
    for bend in blocked {
      split(bend, rings, tolerance, edit is_kept, edit bends, edit newly_kept)
    }
  }
}

// A loop that's within the tolerance of its junction vanishes. An outline could lose all its area
// that way, and so its direction. This returns the largest loop of each outline that has.
fn last_loops(rings: [Ring], is_kept: [Bool]) -> List<Stretch> {
  var loops = List<Stretch>()
  for k, ring in rings {
    pieces = stretches.around(rings, k, is_kept)
    largest = pieces
        .filter(piece => piece.is_loop(rings) and piece.is_bent(rings))
        .max_by(piece => doubled_size(piece.path(rings)))
      else continue
    thinned = pieces.map(piece => piece.segment(rings).from)
    if doubled_size(thinned) == 0 and doubled_size(ring.points) != 0 { loops.push(largest) }
  }

  loops
}

// Returns twice the outline's area.
fn doubled_size(outline: [Point]) -> i128 {
  var area: i128 = 0
  for i in 1..outline.size {
    area += Segment { from: outline[i - 1], to: outline[i] }.area_with(outline[0])
  }

  max(area, -area)
}

fn points_where(all_places: Places, is_kept: [Bool], wanted: Bool) -> List<Point> {
  var points = List<Point>()
  for place, kept in is_kept {
    if kept == wanted { points.push(all_places.point_of(place)) }
  }

  points
}

// Keeps at least one of the bend's points. Lists those, and the pieces that are still bent.
fn split(
  bend: Bend,
  rings: [Ring],
  tolerance: u32,
  edit is_kept: [Bool],
  edit bends: List<Bend>,
  edit newly_kept: List<Point>,
) {
  Stretch { ring, from, to } = bend.stretch
  selection.divide(rings[ring], from, to, tolerance, bend.splits >= unbalanced_splits, edit is_kept)
  for i, piece in bend.stretch.pieces(rings, is_kept) {
    if i > 0 { newly_kept.push(piece.segment(rings).from) }
    if piece.is_bent(rings) { bends.push(Bend { stretch: piece, splits: bend.splits + 1 }) }
  }
}
