// Why a border is needless as a whole, or not at all.

part of tangle_rules

// What one outline can do without, so can every other.
pub proof fn spares_the_needless(
  outlines: [List<Point>],
  thinned: [List<Point>],
  outline: [Point],
  tolerance: Int,
) {
  require any listed in outlines { listed == outline }

  spec pinned = junctions_in(outlines, outline)
  spec spare = outline.map(point => is_needless(outlines, thinned, point, tolerance))
  claim can_spare(outline, pinned, spare, tolerance)

  prove every i in 0..outline.size {
    if is_needless(outlines, thinned, outline[i], tolerance) {
      (from, to) = marks_around(pinned, i)
      keeps_triangle(outline, pinned)
        and 0 <= from < outline.size
        and from < to <= from + outline.size
        and (from < i < to or from < i + outline.size < to)
        and survives(pinned, from)
        and survives(pinned, to)
        and is_skippable(outline, from, to, tolerance)
        and every at in from + 1..to { survives(spare, at) }
    }
  } by {
    prove not pinned[i] and keeps_triangle(outline, pinned)
    prove pinned.has(true)
    spec (from, to) = marks_around(pinned, i)
    spec inner = if from < i { i } else { i + outline.size }
    is_unneeded_throughout(outlines, outline, from, inner, to, tolerance)
    is_clear_throughout(outlines, thinned, outline, from, inner, to, tolerance)
  }
}

proof fn is_clear_throughout(
  outlines: [List<Point>],
  thinned: [List<Point>],
  outline: [Point],
  from: Int,
  i: Int,
  to: Int,
  tolerance: Int,
) {
  require is_border(outlines, outline, from, to), from < i < to
  require not is_on_hindered_border(outlines, thinned, point_at(outline, i), tolerance)
  claim every at in from + 1..to {
    not is_on_hindered_border(outlines, thinned, point_at(outline, at), tolerance)
  }

  prove every other in outlines {
    every start in 0..other.size {
      every end in start + 1..=start + other.size {
        every j in start + 1..end {
          every at in from + 1..to {
            if is_border(outlines, other, start, end)
                and point_at(other, j) == point_at(outline, at) {
              any same in start + 1..end { point_at(other, same) == point_at(outline, i) }
            }
          }
        }
      }
    }
  } by {
    is_shared_whole(outlines, other, start, j, end, outline, from, at, to)
  }
}

// A hindered stretch has no needless point if its ends aren't needless. For it's either a whole
// border, or it has an end that's on the same border as the rest.
pub proof fn has_none_needless(
  outlines: [List<Point>],
  thinned: [List<Point>],
  outline: [Point],
  from: Int,
  to: Int,
  tolerance: Int,
) {
  require any listed in outlines { listed == outline }
  require 0 <= from < outline.size, from < to <= from + outline.size
  require has_no_junction(outlines, outline, from, to),
    is_hindered(outlines, thinned, outline, from, to, tolerance)
  require not is_needless(outlines, thinned, point_at(outline, from), tolerance)
  require not is_needless(outlines, thinned, point_at(outline, to), tolerance)
  claim every i in from + 1..to {
    not is_needless(outlines, thinned, point_at(outline, i), tolerance)
  }

  spec pinned = junctions_in(outlines, outline)
  spec spare = outline.map(point => is_needless(outlines, thinned, point, tolerance))
  spares_the_needless(outlines, thinned, outline, tolerance)
  prove every i in 0..2 * outline.size {
    survives(spare, i) == is_needless(outlines, thinned, point_at(outline, i), tolerance)
      and survives(pinned, i) == is_junction(outlines, point_at(outline, i))
  }

  prove every i in from + 1..to { not survives(spare, i) } by {
    if survives(spare, i) {
      has_pinned_ends(outline, pinned, spare, from, i, to, tolerance)
      prove is_border(outlines, outline, from, to)
    }
  }
}

proof fn has_pinned_ends(
  outline: [Point],
  pinned: [Bool],
  spare: [Bool],
  from: Int,
  i: Int,
  to: Int,
  tolerance: Int,
) {
  spec size = outline.size

  require pinned.size == size, spare.size == size, can_spare(outline, pinned, spare, tolerance)
  require 0 <= from < size, from < i < to <= from + size
  require survives(spare, i), not survives(spare, from), not survives(spare, to)
  require every at in from + 1..to { not survives(pinned, at) }

  claim survives(pinned, from) and survives(pinned, to)
}
