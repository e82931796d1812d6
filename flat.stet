// The caller's layout. Point i is (xs[i], ys[i]), and each outline runs from its entry in `starts`
// to the next one's, or to the end of the arrays.

part proofs/flat

import ./geometry { Point, point_count }

// `bad_start` holds the first index in `starts` whose entry is wrong or missing.
pub type Problem = sizes_differ | bad_start(Int) | bad_tolerances | bad_zoom | bad_rank_count

pub spec fn is_valid(xs: [i32], ys: [i32], starts: [Int]) -> Bool {
  xs.size == ys.size
    and (starts.first() else xs.size) == 0
    and every k in 1..starts.size { 0 <= starts[k - 1] <= starts[k] <= xs.size }
}

// The first `size` points of the arrays are exactly these outlines, one after another.
pub spec fn holds(xs: [i32], ys: [i32], starts: [Int], size: Int, outlines: [List<Point>]) -> Bool {
  starts.size == outlines.size and (starts.first() else size) == 0 and every k in 0..starts.size {
    starts[k] + outlines[k].size == (starts.get(k + 1) else size)
      and holds_at(xs, ys, starts[k], outlines[k])
  }
}

pub spec fn holds_at(xs: [i32], ys: [i32], start: Int, outline: [Point]) -> Bool {
  0 <= start and start + outline.size <= min(xs.size, ys.size) and every i in 0..outline.size {
    xs[start + i] == outline[i].x and ys[start + i] == outline[i].y
  }
}

pub spec fn points_between(xs: [i32], ys: [i32], start: Int, end: Int) -> [Point] {
  range_list(start, end).map(i => Point { x: xs.get(i) else 0, y: ys.get(i) else 0 })
}

pub spec fn outlines_in(xs: [i32], ys: [i32], starts: [Int]) -> [List<Point>] {
  range_list(0, starts.size)
    .map(k => points_between(xs, ys, starts[k], starts.get(k + 1) else xs.size))
}

// Each outline's part of an array that has a rank for each point.
pub spec fn by_outline(ranks: [u8], starts: [Int]) -> [List<u8>] {
  range_list(0, starts.size).map(k => {
    (start, end) = (starts[k], starts.get(k + 1) else ranks.size)
    if 0 <= start <= end <= ranks.size { ranks[start..end] } else { [] }
  })
}

pub fn check(xs: [i32], ys: [i32], starts: [Int]) fails Problem {
  claim succeeds == is_valid(xs, ys, starts)

  if xs.size != ys.size { fail :sizes_differ }

  // Packing would lose any points before the first outline, so that has to start at 0.
  if starts.is_empty() and not xs.is_empty() { fail :bad_start(0) }
  for k, start in starts {
    is_in_order = if k == 0 { start == 0 } else { starts[k - 1] <= start <= xs.size }
    if not is_in_order { fail :bad_start(k) }
  }
}

// Returns each outline's points.
pub fn unpack(xs: [i32], ys: [i32], starts: [Int]) -> List<List<Point>> fails Problem {
  claim succeeds == is_valid(xs, ys, starts)
  claim if succeeds { result == outlines_in(xs, ys, starts) }
  claim if succeeds { holds(xs, ys, starts, xs.size, result) }
  claim if succeeds { point_count(result) == xs.size } by { holds_them_all(xs, ys, starts, result) }

  check(xs, ys, starts)
  List.filled_by(starts.size, k => {
    start = starts[k]
    end = starts.get(k + 1) else xs.size
    List.filled_by(end - start, i => Point { x: xs[start + i], y: ys[start + i] })
  })
}

// Writes the outlines at the front of the arrays, and returns how many points that took.
pub fn pack(outlines: [List<Point>], edit xs: [i32], edit ys: [i32], edit starts: [Int]) -> Int {
  require starts.size == outlines.size
  proved require point_count(outlines) <= xs.size and xs.size == ys.size
  claim holds(xs, ys, starts, result, outlines)

  var size = 0
  for k, outline in outlines {
    invariant size == point_count(outlines[..k])

    prove size + outline.size <= xs.size
    starts[k] = size
    for i, point in outline {
      xs[size + i] = point.x
      ys[size + i] = point.y
    }

    size += outline.size
  }

  size
}
