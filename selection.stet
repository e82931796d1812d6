// Chooses the places to keep.
//
// The choice is made for a place and not for an outline, so neighbors can't disagree. The first
// ring to reach a stretch simplifies it. The others find it within the tolerance, and add nothing.

part proofs/selection

import ./geometry { Point, Segment, doubled_area }
import ./places { Ring }
import ./shape_rules {
  are_consecutive, can_spare, is_skippable, keeps_triangle, stays_within, survives,
  survivors_before,
}

// On a zigzag the farthest point is always next to an end, which would take quadratic time and
// overflow the stack. From this depth on, a stretch is split somewhere in its middle half instead.
const balancing_depth = 48

// Each balanced split leaves at most three quarters of a stretch, so three of them halve it.
spec fn longest_stretch(depth: Int) -> Int {
  balanced = max(depth - balancing_depth, 0)
  ([16, 12, 9][balanced % 3] << 52) >> (balanced / 3)
}

pub spec fn only_adds(before: [Bool], after: [Bool]) -> Bool {
  before.size == after.size and every place in 0..before.size {
    if before[place] { after[place] }
  }
}

// Each place that's newly kept is one that the ring visits between the two positions.
pub spec fn adds_between(ring: Ring, from: Int, to: Int, before: [Bool], after: [Bool]) -> Bool {
  before.size == after.size and every place in 0..after.size {
    if after[place] and not before[place] {
      any i in from + 1..to {
        (ring.places.get(i) else ring.places.get(i - ring.places.size)) == place
      }
    }
  }
}

// The ring keeps three points that aren't on one line, or else all of its points.
pub spec fn keeps_corners(ring: Ring, is_kept: [Bool]) -> Bool {
  n = ring.points.size
  keeps_all = every i in 0..n { ring.keeps(i, is_kept) }
  keeps_all or any a in 0..n {
    any b in 0..n {
      any c in 0..n {
        ring.keeps(a, is_kept)
          and ring.keeps(b, is_kept)
          and ring.keeps(c, is_kept)
          and doubled_area(ring.points[a], ring.points[b], ring.points[c]) != 0
      }
    }
  }
}

// Some places that are known to be kept, and others that those make unnecessary.
pub spec data Slack { pinned: [Bool], spare: [Bool] }

pub spec fn Slack.suits(self, ring: Ring, tolerance: Int) -> Bool {
  can_spare(ring.points, ring.kept(@pinned), ring.kept(@spare), tolerance)
}

// The pinned places are kept, and the spare ones aren't.
pub spec fn Slack.is_left_by(self, is_kept: [Bool]) -> Bool {
  only_adds(@pinned, is_kept)
    and @spare.size == is_kept.size
    and every place in 0..is_kept.size { not (@spare[place] and is_kept[place]) }
}

// Going from `before` to `after` keeps no place that the ring can do without.
spec fn wastes_none(ring: Ring, tolerance: Int, before: [Bool], after: [Bool]) -> Bool {
  every slack: Slack {
    if slack.suits(ring, tolerance) and slack.is_left_by(before) { slack.is_left_by(after) }
  }
}

pub spec fn all_waste_none(rings: [Ring], tolerance: Int, before: [Bool], after: [Bool]) -> Bool {
  every slack: Slack {
    if slack.is_left_by(before) and every ring in rings { slack.suits(ring, tolerance) } {
      slack.is_left_by(after)
    }
  }
}

// Starts from the junctions in `is_kept`, and adds the places that the rings' shapes need.
pub fn keep_shapes(rings: [Ring], tolerance: u32, edit is_kept: [Bool]) {
  proved require every ring in rings { ring.fits(is_kept) }
  claim only_adds(old is_kept, is_kept)
  claim every ring in rings { keeps_corners(ring, is_kept) }
  claim every ring in rings { stays_within(ring.points, ring.kept(is_kept), tolerance) }
  claim all_waste_none(rings, tolerance, old is_kept, is_kept)

  for k, ring in rings {
    invariant every done in rings[..k] { keeps_corners(done, is_kept) }

    _ = keep_within_tolerance(ring, tolerance, edit is_kept)
    prove every slack: Slack {
      if slack.suits(ring, tolerance) and slack.is_left_by(is_kept) {
        keeps_triangle(ring.points, ring.kept(is_kept))
          or every place in ring.places { not slack.spare[place] }
      }
    } by {
      needs_no_corner(slack, ring, tolerance, is_kept)
    }

    keep_triangle(ring, edit is_kept)
  }

  _ = settle(rings, tolerance, edit is_kept)
}

// A point that's kept for any other reason moves two segments, which can leave a dropped point too
// far away. So the choice is only final once every ring has accepted it as it stands. Returns true
// if that kept more.
pub fn settle(rings: [Ring], tolerance: u32, edit is_kept: [Bool]) -> Bool {
  proved require every ring in rings { ring.fits(is_kept) }
  claim only_adds(old is_kept, is_kept)
  claim result == (is_kept != old is_kept)
  claim every ring in rings { stays_within(ring.points, ring.kept(is_kept), tolerance) }
  claim all_waste_none(rings, tolerance, old is_kept, is_kept)

  var is_settled = false, has_kept_more = false
  while not is_settled {
    // Each pass but the last keeps another place.
    decreases is_kept.count_of(false) + Int(not is_settled)

    spec before = is_kept
    is_settled = true
    for k, ring in rings {
      invariant only_adds(before, is_kept)
      invariant is_settled == (is_kept == before)
      invariant if is_settled {
        every done in rings[..k] { stays_within(done.points, done.kept(is_kept), tolerance) }
      }

      if keep_within_tolerance(ring, tolerance, edit is_kept) { is_settled = false }
    }

    if not is_settled { has_kept_more = true }
  }

  has_kept_more
}

// Simplifies each stretch that strays too far between kept points. Returns true if it kept more.
fn keep_within_tolerance(ring: Ring, tolerance: u32, edit is_kept: [Bool]) -> Bool {
  proved require ring.fits(is_kept)
  claim only_adds(old is_kept, is_kept)
  claim result == (is_kept != old is_kept)
  claim wastes_none(ring, tolerance, old is_kept, is_kept)
  claim result or stays_within(ring.points, ring.kept(is_kept), tolerance)

  first = anchor(ring, is_kept) else return false

  var has_kept_more = not is_kept[ring.place(first)]
  is_kept[ring.place(first)] = true
  var from = first
  spec kept = ring.kept(old is_kept)
  for to in first + 1..first + ring.points.size + 1 {
    invariant only_adds(old is_kept, is_kept)
    invariant has_kept_more == (is_kept != old is_kept)
    invariant is_kept[ring.place(from)] and every i in from + 1..to { not is_kept[ring.place(i)] }
    invariant has_kept_more or every a in 0..from {
      every b in a + 1..=a + kept.size {
        if are_consecutive(kept, a, b) { is_skippable(ring.points, a, b, tolerance) }
      }
    }

    if not is_kept[ring.place(to)] { continue }
    if not can_skip(ring, from, to, tolerance) {
      prove every slack: Slack {
        if slack.suits(ring, tolerance) and slack.is_left_by(is_kept) {
          every i in from + 1..to { not slack.spare[ring.place(i)] }
        }
      } by {
        has_no_spare(slack, ring, from, to, tolerance, is_kept)
      }

      douglas_peucker(ring, from, to, tolerance, 0, edit is_kept)
      has_kept_more = true
    }

    from = to
  }

  has_kept_more
}

// Returns where to start: at a kept point, or on an island at the leftmost, which is a real corner.
fn anchor(ring: Ring, is_kept: [Bool]) -> Int? {
  proved require ring.fits(is_kept)

  kept = ring.places.find_where(place => is_kept[place])
  kept else ring.points.find_min_by(point => (point.x, point.y))
}

// Splits a stretch, even one that's within the tolerance. If `is_balanced`, it's near the middle.
pub fn force_split(
  ring: Ring,
  from: Size,
  to: Size,
  tolerance: u32,
  is_balanced: Bool,
  edit is_kept: [Bool],
) {
  proved require ring.fits(is_kept) and from + 1 < to < 2 * ring.points.size
  proved require to - from <= ring.points.size
  claim only_adds(old is_kept, is_kept)
  claim any i in from + 1..to { survives(ring.kept(is_kept), i) }
  claim adds_between(ring, from, to, old is_kept, is_kept)

  douglas_peucker(
    ring,
    from,
    to,
    tolerance,
    if is_balanced { balancing_depth } else { 0 },
    edit is_kept,
  )
}

// Keeps the farthest point, and splits each side that still strays too far.
fn douglas_peucker(
  ring: Ring,
  from: Size,
  to: Size,
  tolerance: u32,
  depth: Size,
  edit is_kept: [Bool],
) {
  require from + 1 < to
  proved require ring.fits(is_kept) and to < 2 * ring.points.size
  proved require to - from <= longest_stretch(depth)
  claim only_adds(old is_kept, is_kept)
  claim any i in from + 1..to { survives(ring.kept(is_kept), i) }
  claim adds_between(ring, from, to, old is_kept, is_kept)
  decreases to - from

  // So the recursion never takes much stack.
  prove depth < 220
  margin = if depth < balancing_depth { 0 } else { (to - from) / 4 }
  at = farthest(ring, from + 1 + margin, to - margin, ring.segment(from, to))
  (left, right) = corners_at(ring, from, at, to)
  if left > from { is_kept[ring.place(left)] = true }
  if right < to { is_kept[ring.place(right)] = true }
  spec inner = if left > from { left } else { right }
  for (start, end) in [(from, left), (right, to)] {
    invariant only_adds(old is_kept, is_kept) and survives(ring.kept(is_kept), inner)
    invariant adds_between(ring, from, to, old is_kept, is_kept)

    if not can_skip(ring, start, end, tolerance) {
      douglas_peucker(ring, start, end, tolerance, depth + 1, edit is_kept)
    }
  }
}

// Balancing or rounding can choose a point partway along a straight side, where none is needed. In
// that case this returns the side's ends, as far as they're in the stretch, and otherwise `at`
// twice.
fn corners_at(ring: Ring, from: Size, at: Size, to: Size) -> (Size, Size) {
  proved require from < at < to < 2 * ring.points.size
  claim from <= result.0 <= at <= result.1 <= to and result != (from, to)

  point = ring.point(at)
  var left = at, right = at
  while left > from and ring.point(left) == point { left -= 1 }
  while right < to and ring.point(right) == point { right += 1 }
  side = ring.segment(left, right)
  if not side.passes_through(point) { return (at, at) }
  while left > from and side.is_in_line(ring.point(left - 1)) { left -= 1 }
  while right < to and side.is_in_line(ring.point(right + 1)) { right += 1 }

  // A split has to keep something, even if its caller gave it one straight line.
  if (left, right) == (from, to) { (at, at) } else { (left, right) }
}

// Returns true if every point between the two positions is near the segment that joins them.
pub fn can_skip(ring: Ring, from: Size, to: Size, tolerance: u32) -> Bool {
  proved require from <= to < 2 * ring.points.size
  claim result == is_skippable(ring.points, from, to, tolerance)

  segment = ring.segment(from, to)
  for position in from + 1..to {
    if not segment.is_near(ring.point(position), tolerance) { return false }
  }

  true
}

// Returns the first position in start..end that's farthest from the segment.
fn farthest(ring: Ring, start: Size, end: Size, segment: Segment) -> Size {
  require start < end
  proved require end <= 2 * ring.points.size
  claim start <= result < end

  var best = start, best_remoteness = 0.0
  for position in start..end {
    remoteness = segment.remoteness(ring.point(position))
    if remoteness > best_remoteness { (best, best_remoteness) = (position, remoteness) }
  }

  best
}

// Makes sure that three points that aren't on one line are kept, or all if the ring has no such
// three.
fn keep_triangle(ring: Ring, edit is_kept: [Bool]) {
  proved require ring.fits(is_kept)
  claim only_adds(old is_kept, is_kept)
  claim keeps_corners(ring, is_kept)
  claim every place in 0..is_kept.size {
    if is_kept[place] { (old is_kept)[place] or ring.places.has(place) }
  }

  claim if keeps_triangle(ring.points, ring.kept(old is_kept)) { is_kept == old is_kept }

  if triangle(ring, is_kept) is some(corners) {
    for corner in corners { is_kept[ring.places[corner]] = true }
  } else {
    for place in ring.places { is_kept[place] = true }
  }
}

// Returns three positions whose points aren't on one line, with as many kept ones as it can.
fn triangle(ring: Ring, is_kept: [Bool]) -> [Int; 3]? {
  proved require ring.fits(is_kept)
  claim if keeps_triangle(ring.points, ring.kept(is_kept)) {
    result is some(corners) and every corner in corners { ring.keeps(corner, is_kept) }
  }

  a = try anchor(ring, is_kept)
  b = try corner_off(ring, ring.segment(a, a), is_kept)
  c = try corner_off(ring, ring.segment(a, b), is_kept)
  [a, b, c]
}

// Returns a position whose point isn't in line with the base: a kept one, or else the farthest.
fn corner_off(ring: Ring, base: Segment, is_kept: [Bool]) -> Int? {
  proved require ring.fits(is_kept)
  claim if result is some(i) {
    0 <= i < ring.points.size and not base.is_in_line(ring.points[i])
  }

  claim if keeps_triangle(ring.points, ring.kept(is_kept)) {
    result is some(i) and ring.keeps(i, is_kept)
  }

  proof has_corner_off(ring, base, is_kept)

  var best: Int? = none, best_remoteness = 0.0
  for i, point in ring.points {
    invariant every done in 0..i {
      base.is_in_line(ring.points[done]) or not ring.keeps(done, is_kept)
    }

    if base.is_in_line(point) { continue }
    if is_kept[ring.places[i]] { return i }
    remoteness = base.remoteness(point)
    if best is none or remoteness > best_remoteness { (best, best_remoteness) = (i, remoteness) }
  }

  best
}

// Returns the ring's kept points in order, with none twice in a row.
pub fn kept_points(ring: Ring, is_kept: [Bool]) -> List<Point> {
  proved require ring.fits(is_kept)
  claim result == survivors_before(ring.points.size, ring.points, ring.kept(is_kept))

  var kept = List<Point>()
  for i, point in ring.points {
    if is_kept[ring.places[i]] and kept.last() != point { kept.push(point) }
  }

  kept
}
