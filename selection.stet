// Chooses the places to keep.
//
// The choice is made for a place and not for an outline, so neighbors can't disagree. The first
// ring to reach a stretch simplifies it. The others find it within the tolerance, and add nothing.

import ./geometry { Segment }
import ./places { Ring }

// Starts from the junctions in `is_kept`, and adds the places that the rings' shapes need.
pub fn keep_shapes(rings: [Ring], tolerance: u32, edit is_kept: [Bool]) {
  for ring in rings { keep_within_tolerance(ring, tolerance, edit is_kept) }
}

fn keep_within_tolerance(ring: Ring, tolerance: u32, edit is_kept: [Bool]) {
  first = anchor(ring, is_kept) else return
  is_kept[ring.place(first)] = true
  var from = first
  for to in first + 1..=first + ring.points.size {
    if is_kept[ring.place(to)] {
      simplify(ring, from, to, tolerance, edit is_kept)
      from = to
    }
  }
}

// Returns where to start: at a kept point, or on an island at the leftmost, which is a real corner.
fn anchor(ring: Ring, is_kept: [Bool]) -> Int? {
  kept = ring.places.find_where(place => is_kept[place])
  kept else ring.points.find_min_by(point => (point.x, point.y))
}

// Douglas-Peucker: if the shortcut strays too far, keeps the farthest point and does each side.
fn simplify(ring: Ring, from: Size, to: Size, tolerance: u32, edit is_kept: [Bool]) {
  if can_skip(ring, from, to, tolerance) { return }
  split = farthest(ring, from + 1, to, ring.shortcut(from, to))
  is_kept[ring.place(split)] = true
  simplify(ring, from, split, tolerance, edit is_kept)
  simplify(ring, split, to, tolerance, edit is_kept)
}

// Returns true if every point between the two positions is near the segment that joins them.
fn can_skip(ring: Ring, from: Size, to: Size, tolerance: u32) -> Bool {
  shortcut = ring.shortcut(from, to)
  for position in from + 1..to {
    if not shortcut.is_near(ring.point(position), tolerance) { return false }
  }

  true
}

// Returns the first position in start..end that's farthest from the segment.
fn farthest(ring: Ring, start: Size, end: Size, segment: Segment) -> Size {
  var best = start, best_remoteness = 0.0
  for position in start..end {
    remoteness = segment.remoteness(ring.point(position))
    if remoteness > best_remoteness { (best, best_remoteness) = (position, remoteness) }
  }

  best
}
