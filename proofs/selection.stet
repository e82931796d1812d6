// Why no place is kept that every ring can do without.

part of selection

// A ring that has a spare place needs no more corners.
proof fn needs_no_corner(slack: Slack, ring: Ring, tolerance: Int, is_kept: [Bool]) {
  require ring.fits(is_kept), slack.suits(ring, tolerance), slack.is_left_by(is_kept)
  claim keeps_triangle(ring.points, ring.kept(is_kept))
    or every place in ring.places { not slack.spare[place] }

  if ring.places.find_where(place => slack.spare[place]) is some(i) {
    prove keeps_triangle(ring.points, ring.kept(slack.pinned))
    prove every at in 0..ring.points.size {
      if survives(ring.kept(slack.pinned), at) { survives(ring.kept(is_kept), at) }
    }
  }
}

// A stretch that strays too far between two kept points has no spare place.
proof fn has_no_spare(
  slack: Slack,
  ring: Ring,
  from: Int,
  to: Int,
  tolerance: Int,
  is_kept: [Bool],
) {
  require ring.fits(is_kept), slack.suits(ring, tolerance), slack.is_left_by(is_kept)
  require 0 <= from < to < 2 * ring.points.size, are_consecutive(ring.kept(is_kept), from, to)
  require not is_skippable(ring.points, from, to, tolerance)
  claim every i in from + 1..to { not survives(ring.kept(slack.spare), i) }

  spec size = ring.points.size
  spec (kept, pinned, spare) = (ring.kept(is_kept), ring.kept(slack.pinned), ring.kept(slack.spare))
  prove every i in 0..2 * size {
    if survives(kept, i) { not survives(spare, i) } else { not survives(pinned, i) }
  }

  prove every i in from + 1..to { not survives(spare, i) } by {
    spec at = if i < size { i } else { i - size }
    prove every start in 0..size {
      every end in start + 1..=start + size {
        if (start < at < end or start < at + size < end) and are_consecutive(kept, start, end) {
          not is_skippable(ring.points, start, end, tolerance)
        }
      }
    } by {
      are_one_stretch(ring.points, kept, from, i, to, start, end, tolerance)
    }

    prove survives(spare, i) == survives(spare, at)
  }
}

// Two stretches between kept points that share a position are the same, give or take a lap.
proof fn are_one_stretch(
  outline: [Point],
  kept: [Bool],
  from: Int,
  i: Int,
  to: Int,
  start: Int,
  end: Int,
  tolerance: Int,
) {
  spec size = outline.size

  require kept.size == size, 0 <= from < i < to < 2 * size, 0 <= start < size, end <= start + size
  require are_consecutive(kept, from, to), are_consecutive(kept, start, end)
  require start < i < end or start < i - size < end or start < i + size < end

  claim is_skippable(outline, from, to, tolerance) == is_skippable(outline, start, end, tolerance)
}

proof fn has_corner_off(ring: Ring, base: Segment, is_kept: [Bool]) {
  claim if keeps_triangle(ring.points, ring.kept(is_kept)) {
    any i in 0..ring.points.size {
      ring.keeps(i, is_kept) and not base.is_in_line(ring.points[i])
    }
  }

  prove every a in ring.points {
    every b in ring.points {
      every c in ring.points {
        if base.is_in_line(a) and base.is_in_line(b) and base.is_in_line(c) {
          doubled_area(a, b, c) == 0
        }
      }
    }
  }
}
