// Facts about how an outline passes through its points.

part of junction_rules

pub spec fn is_same_turn(outline: [Point], i: Int, j: Int) -> Bool {
  outline.get(i) == outline.get(j)
    and point_before(outline, i) == point_before(outline, j)
    and point_after(outline, i) == point_after(outline, j)
}

// From one position to the next, an outline either repeats its point or moves.
pub proof fn takes_a_step(outline: [Point], i: Int) {
  require 0 <= i < outline.size

  spec next = following(outline.size, i)
  claim if outline[i] == outline[next] {
    is_same_turn(outline, i, next)
  } else {
    point_after(outline, i) == outline[next] and point_before(outline, next) == outline[i]
  }
}

pub proof fn stays_put(outline: [Point], from: Int, to: Int) {
  require 0 <= from <= to < outline.size, every i in from..to { outline[i] == outline[i + 1] }
  claim is_same_turn(outline, from, to)
  decreases to - from

  if from < to {
    takes_a_step(outline, from)
    stays_put(outline, from + 1, to)
  }
}

pub proof fn fork_is_a_meeting(outlines: [List<Point>], p: Point) {
  claim if is_fork(outlines, p) { is_meeting(outlines, p) }

  prove every a: Point {
    if are_joined(outlines, p, a) {
      any b: Point { passes(outlines, a, p, b) }
    }
  } by {
    edge_is_a_side(outlines, p, a)
  }
}

proof fn edge_is_a_side(outlines: [List<Point>], p: Point, a: Point) {
  require are_joined(outlines, p, a)
  claim any b: Point { passes(outlines, a, p, b) }

  prove every outline in outlines {
    every i in 0..outline.size {
      if is_same_pair(outline[i], outline[following(outline.size, i)], p, a) {
        passes(outlines, a, p, point_before(outline, i))
          or passes(outlines, a, p, point_after(outline, following(outline.size, i)))
      }
    }
  } by {
    takes_a_step(outline, i)
  }
}
