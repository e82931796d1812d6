// Facts about how an outline passes through its points.

part of junction_rules

pub spec fn is_same_turn(outline: [Point], i: Int, j: Int) -> Bool {
  outline.get(i) == outline.get(j)
    and point_before(outline, i) == point_before(outline, j)
    and point_after(outline, i) == point_after(outline, j)
}

// From one position to the next, an outline either repeats its point or moves.
pub proof fn takes_a_step(outline: [Point], i: Int) {
  require 0 <= i < outline.size

  spec next = following(outline.size, i)
  claim if outline[i] == outline[next] {
    is_same_turn(outline, i, next)
  } else {
    point_after(outline, i) == outline[next] and point_before(outline, next) == outline[i]
  }
}

pub proof fn stays_put(outline: [Point], from: Int, to: Int) {
  require 0 <= from <= to < outline.size, every i in from..to { outline[i] == outline[i + 1] }
  claim is_same_turn(outline, from, to)
  decreases to - from

  if from < to {
    // One repeat changes nothing, so by induction nor do the rest.
    takes_a_step(outline, from)
    stays_put(outline, from + 1, to)
  }
}

pub proof fn fork_is_a_meeting(outlines: [List<Point>], p: Point) {
  claim if is_fork(outlines, p) { is_meeting(outlines, p) }

  prove every a: Point {
    if are_joined(outlines, p, a) {
      any b: Point { passes(outlines, a, p, b) }
    }
  }
}

// The index of a position that may go around a second time.
pub spec fn wrapped(size: Int, position: Int) -> Int {
  if position < size { position } else { position - size }
}

// No position strictly between these two is a corner.
spec fn goes_straight(outlines: [List<Point>], outline: [Point], from: Int, to: Int) -> Bool {
  0 <= from < to < 2 * outline.size
    and every i in from + 1..to { not is_corner(outlines, point_at(outline, i)) }
}

spec fn edge_at(outline: [Point], i: Int) -> Segment {
  Segment { from: point_at(outline, i), to: point_at(outline, i + 1) }
}

proof fn passes_straight(outlines: [List<Point>], outline: [Point], i: Int) {
  require any listed in outlines { listed == outline }
  require 0 <= i < outline.size, not is_corner(outlines, outline[i])
  claim lies_inside(outline[i], point_before(outline, i), point_after(outline, i))
}

// After edge i, the outline keeps to that edge's line and direction until it meets a corner.
proof fn keeps_going(outlines: [List<Point>], outline: [Point], p: Point, i: Int, to: Int) {
  require any listed in outlines { listed == outline }
  require goes_straight(outlines, outline, i, to)

  spec edge = edge_at(outline, i)
  spec at = wrapped(outline.size, to)

  require lies_inside(p, edge.from, edge.to)

  claim edge.orders(p, outline[at]) and edge.orders(point_before(outline, at), outline[at])

  decreases to - i

  spec last = wrapped(outline.size, to - 1)
  takes_a_step(outline, last)
  if to == i + 1 {
    edge.orders_its_inside(p)
  } else {
    keeps_going(outlines, outline, p, i, to - 1)
    passes_straight(outlines, outline, last)
    edge.orders_inside(point_before(outline, last), outline[last], point_after(outline, last))
  }
}

// The same holds going backward.
proof fn came_straight(outlines: [List<Point>], outline: [Point], p: Point, from: Int, i: Int) {
  require any listed in outlines { listed == outline }
  require goes_straight(outlines, outline, from, i + 1)

  spec edge = edge_at(outline, i)
  spec at = wrapped(outline.size, from)

  require lies_inside(p, edge.from, edge.to)

  claim edge.orders(outline[at], p) and edge.orders(outline[at], point_after(outline, at))

  decreases i - from

  spec next = wrapped(outline.size, from + 1)
  takes_a_step(outline, at)
  if from == i {
    edge.orders_its_inside(p)
  } else {
    came_straight(outlines, outline, p, from + 1, i)
    passes_straight(outlines, outline, next)
    edge.orders_inside(point_before(outline, next), outline[next], point_after(outline, next))
  }
}

// What's inside one of a straight stretch's edges is inside the segment that joins its ends.
proof fn is_inside_shortcut(
  outlines: [List<Point>],
  outline: [Point],
  p: Point,
  from: Int,
  i: Int,
  to: Int,
) {
  require any listed in outlines { listed == outline }
  require goes_straight(outlines, outline, from, to), from <= i < to
  require lies_inside(p, point_at(outline, i), point_at(outline, i + 1))
  claim lies_inside(p, point_at(outline, from), point_at(outline, to))

  came_straight(outlines, outline, p, from, i)
  keeps_going(outlines, outline, p, i, to)
  edge_at(outline, i).orders_inside(point_at(outline, from), p, point_at(outline, to))
}

// Keeping the junctions is enough to keep each corner on any edge that it touches.
pub proof fn junctions_keep_contact(outlines: [List<Point>], outline: [Point], kept: [Bool]) {
  require any listed in outlines { listed == outline }
  require kept.size == outline.size
  require every i in 0..outline.size {
    if is_junction(outlines, outline[i]) { kept[i] }
  }

  claim keeps_contact(outlines, outline, kept)

  prove every from in 0..outline.size {
    every to in from + 1..=from + outline.size {
      every i in from..to {
        every p: Point {
          if are_consecutive(kept, from, to)
              and is_corner(outlines, p)
              and lies_inside(p, point_at(outline, i), point_at(outline, i + 1)) {
            is_junction(outlines, p)
              and lies_inside(p, point_at(outline, from), point_at(outline, to))
          }
        }
      }
    }
  } by {
    spec edge = wrapped(outline.size, i)
    pins_its_run(outlines, outline, p, edge)

    // The run's ends are kept, so the survivors on either side of the edge are both in that run.
    prove every at in from + 1..to { not survives(corners_in(outlines, outline), at) }
    is_inside_shortcut(outlines, outline, p, from, i, to)
  }
}

// A corner on edge i makes junctions of itself, and of the ends of the run that has that edge.
proof fn pins_its_run(outlines: [List<Point>], outline: [Point], p: Point, i: Int) {
  require any listed in outlines { listed == outline }
  require 0 <= i < outline.size, is_corner(outlines, p)
  require lies_inside(p, point_at(outline, i), point_at(outline, i + 1))

  spec corners = corners_in(outlines, outline)
  spec start = marks_around(corners, i).0
  spec end = marks_around(corners, i).1
  claim corners.has(true) and is_junction(outlines, p)
  claim is_junction(outlines, point_at(outline, start))
    and is_junction(outlines, point_at(outline, end))

  // An outline that had no corner would go straight on and never come back.
  if not corners.has(true) {
    is_inside_shortcut(outlines, outline, p, 0, i, outline.size)
    prove false
  }

  prove is_run(outlines, point_at(outline, start), point_at(outline, end))
  is_inside_shortcut(
    outlines,
    outline,
    p,
    start,
    if start <= i { i } else { i + outline.size },
    end,
  )
}

// The two consecutive marked positions that have the edge from i to i + 1 between them.
pub spec fn marks_around(marks: [Bool], i: Int) -> (Int, Int) {
  opaque

  claim if 0 <= i < marks.size and marks.has(true) {
    (from, to) = result
    0 <= from < marks.size
      and from < to <= from + marks.size
      and are_consecutive(marks, from, to)
      and (from <= i < to or from > i and i + marks.size < to)
  }

  if not (0 <= i < marks.size) { return (0, 0) }
  from = marks[..=i].find_last_where(mark => mark) else marks.find_last_where(mark => mark) else 0
  first = marks.find_where(mark => mark) else 0
  later = marks[from + 1..].find_where(mark => mark) else return (from, first + marks.size)
  (from, from + 1 + later)
}
