// Why a border is shared whole or not at all.

part of junction_rules

// A walk along an outline, in either direction, from `at` to the first junction, which is at `end`.
spec data Walk { outline: [Point], at: Int, end: Int, is_forward: Bool }

spec fn Walk.point(self) -> Point { point_at(@outline, @at) }

spec fn Walk.ahead(self) -> Point {
  i = wrapped(@outline.size, @at)
  if @is_forward { point_after(@outline, i) } else { point_before(@outline, i) }
}

spec fn Walk.behind(self) -> Point {
  i = wrapped(@outline.size, @at)
  if @is_forward { point_before(@outline, i) } else { point_after(@outline, i) }
}

spec fn Walk.advanced(self) -> Walk {
  Walk { ..self, at: if @is_forward { @at + 1 } else { @at - 1 } }
}

spec fn Walk.steps_left(self) -> Int {
  if @is_forward { @end - @at } else { @at - @end }
}

// Position i is still to be passed, and isn't the end.
spec fn Walk.has_position(self, i: Int) -> Bool {
  if @is_forward { @at <= i < @end } else { @end < i <= @at }
}

spec fn Walk.has_point(self, p: Point) -> Bool {
  any i in 0..2 * @outline.size { @has_position(i) and point_at(@outline, i) == p }
}

spec fn Walk.is_valid(self, outlines: [List<Point>]) -> Bool {
  (any listed in outlines { listed == @outline })
    and 0 <= @at < 2 * @outline.size
    and 0 <= @end < 2 * @outline.size
    and @steps_left() >= 0
    and is_junction(outlines, point_at(@outline, @end))
    and every i in 0..2 * @outline.size {
      if @has_position(i) { not is_junction(outlines, point_at(@outline, i)) }
    }
}

proof fn Walk.takes_a_step(self, outlines: [List<Point>]) {
  require @is_valid(outlines), not is_junction(outlines, @point())

  spec next = @advanced()
  claim @steps_left() > 0 and next.is_valid(outlines)
  claim if next.point() == @point() {
    next.ahead() == @ahead()
  } else {
    next.point() == @ahead() and next.behind() == @point()
  }

  spec earlier = min(@at, next.at)
  takes_a_step(@outline, wrapped(@outline.size, earlier))
}

// Apart from at a junction, every outline passes a point between the same two others.
proof fn pass_alike(outlines: [List<Point>], a: Walk, b: Walk) {
  require a.is_valid(outlines), b.is_valid(outlines)
  require a.point() == b.point(), not is_junction(outlines, a.point())
  claim is_same_pair(a.behind(), a.ahead(), b.behind(), b.ahead())

  prove passes(outlines, b.behind(), a.point(), b.ahead())
}

// Two walks that leave a point the same way stay together until they reach the same junction.
proof fn stay_together(outlines: [List<Point>], a: Walk, b: Walk) {
  require a.is_valid(outlines), b.is_valid(outlines)
  require a.point() == b.point(), not is_junction(outlines, a.point()), a.ahead() == b.ahead()
  claim point_at(a.outline, a.end) == point_at(b.outline, b.end)
  claim every i in 0..2 * b.outline.size {
    if b.has_position(i) { a.has_point(point_at(b.outline, i)) }
  }

  decreases a.steps_left() + b.steps_left()

  a.takes_a_step(outlines)
  b.takes_a_step(outlines)
  if a.advanced().point() == a.point() {
    stay_together(outlines, a.advanced(), b)
  } else if b.advanced().point() == b.point() {
    stay_together(outlines, a, b.advanced())
  } else if not is_junction(outlines, a.ahead()) {
    pass_alike(outlines, a.advanced(), b.advanced())
    stay_together(outlines, a.advanced(), b.advanced())
  }
}

// If two borders have an inner point in common, they have the same ends and the same points.
pub proof fn is_shared_whole(
  outlines: [List<Point>],
  outline: [Point],
  from: Int,
  i: Int,
  to: Int,
  other: [Point],
  other_from: Int,
  j: Int,
  other_to: Int,
) {
  require is_border(outlines, outline, from, to), is_border(outlines, other, other_from, other_to)
  require from < i < to, other_from < j < other_to, point_at(outline, i) == point_at(other, j)
  claim is_same_pair(
    point_at(outline, from),
    point_at(outline, to),
    point_at(other, other_from),
    point_at(other, other_to),
  )
  claim every at in other_from + 1..other_to {
    any same in from + 1..to { point_at(outline, same) == point_at(other, at) }
  }

  spec onward = Walk { outline, at: i, end: to, is_forward: true }
  spec back = Walk { outline, at: i, end: from, is_forward: false }
  spec other_onward = Walk { outline: other, at: j, end: other_to, is_forward: true }
  spec other_back = Walk { outline: other, at: j, end: other_from, is_forward: false }
  pass_alike(outlines, onward, other_onward)
  if onward.ahead() == other_onward.ahead() {
    stay_together(outlines, onward, other_onward)
    stay_together(outlines, back, other_back)
  } else {
    stay_together(outlines, onward, other_back)
    stay_together(outlines, back, other_onward)
  }
}

// An outline that has no junction shares all its points with any other that has one of them.
pub proof fn shares_all_or_none(
  outlines: [List<Point>],
  outline: [Point],
  other: [Point],
  p: Point,
) {
  require any listed in outlines { listed == outline }
  require any listed in outlines { listed == other }
  require outline.has(p), other.has(p), every point in outline { not is_junction(outlines, point) }
  claim every point: Point { outline.has(point) == other.has(point) }

  never_leaves(outlines, outline, other, other.find(p) else 0, other.size - 1)
  never_leaves(outlines, other, outline, outline.find(p) else 0, outline.size - 1)
}

// Once the other is on such an outline, it's still there after any number of steps.
proof fn never_leaves(
  outlines: [List<Point>],
  outline: [Point],
  other: [Point],
  from: Int,
  steps: Int,
) {
  require any listed in outlines { listed == outline }
  require any listed in outlines { listed == other }
  require every point in outline { not is_junction(outlines, point) }
  require 0 <= from < other.size, 0 <= steps < other.size, outline.has(other[from])
  claim every at in 0..other.size {
    if from <= at <= from + steps or at + other.size <= from + steps { outline.has(other[at]) }
  }

  decreases steps

  if steps == 0 { return }
  never_leaves(outlines, outline, other, from, steps - 1)
  spec j = wrapped(other.size, from + steps - 1)
  spec i = outline.find(other[j]) else 0
  prove passes(outlines, point_before(outline, i), other[j], point_after(outline, i))
  prove passes(outlines, point_before(other, j), other[j], point_after(other, j))
  prove outline.has(point_before(outline, i)) and outline.has(point_after(outline, i))
  prove outline.has(point_after(other, j))
}

// What one outline doesn't need, no other does.
pub proof fn is_unneeded_throughout(
  outlines: [List<Point>],
  outline: [Point],
  from: Int,
  i: Int,
  to: Int,
  tolerance: Int,
) {
  require is_border(outlines, outline, from, to), from < i < to
  require is_unneeded(outlines, point_at(outline, i), tolerance)
  claim is_skippable(outline, from, to, tolerance)
  claim every at in from + 1..to { is_unneeded(outlines, point_at(outline, at), tolerance) }

  prove every other in outlines {
    every start in 0..other.size {
      every end in start + 1..=start + other.size {
        every j in start + 1..end {
          if is_plain_border(outlines, other, start, end, tolerance)
              and point_at(other, j) == point_at(outline, i) {
            is_skippable(outline, from, to, tolerance) and every at in from + 1..to {
              is_unneeded(outlines, point_at(outline, at), tolerance)
            }
          }
        }
      }
    }
  } by {
    is_shared_whole(outlines, other, start, j, end, outline, from, i, to)
    prove every at in from + 1..to {
      is_within(point_at(outline, at), point_at(outline, from), point_at(outline, to), tolerance)
    } by {
      is_within_either_way(
        point_at(outline, at),
        point_at(outline, from),
        point_at(outline, to),
        tolerance,
      )
    }
  }
}

proof fn is_within_either_way(p: Point, a: Point, b: Point, tolerance: Int) {
  claim is_within(p, a, b, tolerance) == is_within(p, b, a, tolerance)
}
