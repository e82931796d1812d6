// A point's rank is the first zoom that shows it.

import ./flat
import ./geometry { Point }
import ./shape_rules { ends_at_start, survivors_before, survivors_of }

pub const max_count = 32
pub const never_shown: u8 = 255

// Whether the zoom shows each point that has one of these ranks.
pub spec fn shown(zoom: Int, ranks: [u8]) -> [Bool] { ranks.map(rank => rank <= zoom) }

// What a zoom shows of an outline, which depends on nothing but its own points and their ranks.
pub spec fn outline_at(zoom: Int, outline: [Point], ranks: [u8]) -> [Point] {
  survivors_of(outline, shown(zoom, ranks))
}

pub spec fn map_at(zoom: Int, outlines: [List<Point>], ranks: [List<u8>]) -> [List<Point>] {
  range_list(0, outlines.size).map(k => outline_at(zoom, outlines[k], ranks.get(k) else []))
}

// Points with the same coordinates have the same rank.
pub spec fn ranks_agree(outlines: [List<Point>], ranks: [List<u8>]) -> Bool {
  opaque
  ranks.size == outlines.size
    and (every k in 0..outlines.size { ranks[k].size == outlines[k].size })
    and every j in 0..outlines.size {
      every k in 0..outlines.size {
        every a in 0..outlines[j].size {
          every b in 0..outlines[k].size {
            if outlines[j][a] == outlines[k][b] { ranks[j][a] == ranks[k][b] }
          }
        }
      }
    }
}

// Returns true if these can be a map's tolerances, from zoom 0 on.
pub fn are_valid(tolerances: [u32]) -> Bool {
  claim result
    == (1 <= tolerances.size <= 32
      and every zoom in 1..tolerances.size { tolerances[zoom] < tolerances[zoom - 1] })

  for zoom in 1..tolerances.size {
    if tolerances[zoom] >= tolerances[zoom - 1] { return false }
  }

  1 <= tolerances.size <= max_count
}

// Gives this rank to each place that's kept, unless an earlier zoom shows it.
pub fn show_from(zoom: u8, is_kept: [Bool], edit ranks: [u8]) {
  proved require is_kept.size == ranks.size and zoom < never_shown
  proved require every place, rank in ranks {
    rank == never_shown or rank < zoom and is_kept[place]
  }

  claim every rank in ranks { rank <= zoom or rank == never_shown }
  claim shown(zoom, ranks) == is_kept
  claim every earlier in 0..Int(zoom) { shown(earlier, ranks) == shown(earlier, old ranks) }

  for place, kept in is_kept {
    if kept { ranks[place] = min(ranks[place], zoom) }
  }
}

// Packs each outline's points at this zoom, and returns how many there are in all. This runs on
// every request, so it works in the caller's arrays and doesn't unpack them.
pub fn pack_shown(
  edit xs: [i32],
  edit ys: [i32],
  edit starts: [Int],
  ranks: [u8],
  zoom: Int,
) -> Int {
  proved require flat.is_valid(xs, ys, starts) and ranks.size == xs.size

  spec given = flat.outlines_in(old xs, old ys, old starts)
  spec wanted = map_at(zoom, given, flat.by_outline(ranks, old starts))
  claim flat.holds(xs, ys, starts, result, wanted)

  var size = 0
  for k in 0..starts.size {
    spec next = (old starts).get(k) else xs.size

    invariant 0 <= size <= next <= xs.size
    invariant every later in k..starts.size { starts[later] == (old starts)[later] }
    invariant every i in next..xs.size { xs[i] == (old xs)[i] and ys[i] == (old ys)[i] }
    invariant flat.holds(xs, ys, starts[..k], size, wanted[..k])
    invariant every done in 0..k { starts[done] + wanted[done].size <= size }

    (start, end) = (starts[k], starts.get(k + 1) else xs.size)
    prove wanted[k]
        == outline_at(zoom, flat.points_between(xs, ys, start, end), ranks[start..end]) by {
      prove given[k] == flat.points_between(xs, ys, start, end)
    }

    starts[k] = size
    size = move_shown(edit xs, edit ys, start, ranks[start..end], zoom, size)
  }

  size
}

// Moves the shown points of the outline at `start`, which has these ranks, back to `front`. Returns
// where they end. There are no repeats, and the first is also the last only if it was so before.
fn move_shown(
  edit xs: [i32],
  edit ys: [i32],
  start: Int,
  ranks: [u8],
  zoom: Int,
  front: Int,
) -> Int {
  proved require 0 <= front <= start and start + ranks.size <= xs.size and xs.size == ys.size

  spec outline = flat.points_between(old xs, old ys, start, start + ranks.size)
  claim result == front + outline_at(zoom, outline, ranks).size
  claim flat.holds_at(xs, ys, front, outline_at(zoom, outline, ranks))
  claim every at in 0..xs.size {
    front <= at < start + ranks.size or xs[at] == (old xs)[at] and ys[at] == (old ys)[at]
  }

  was_closed = is_closed(xs, ys, start, start + ranks.size)
  var end = front
  for i, rank in ranks {
    spec path = survivors_before(i, outline, shown(zoom, ranks))

    invariant end == front + path.size and path.size <= i and flat.holds_at(xs, ys, front, path)
    invariant every at in 0..xs.size {
      front <= at < end or xs[at] == (old xs)[at] and ys[at] == (old ys)[at]
    }

    if rank > zoom or end > front and is_same_point(xs, ys, end - 1, start + i) { continue }
    (xs[end], ys[end]) = (xs[start + i], ys[start + i])
    end += 1
  }

  spec path = survivors_before(ranks.size, outline, shown(zoom, ranks))
  prove was_closed == ends_at_start(outline)
  prove is_closed(xs, ys, front, end) == ends_at_start(path)
  if end - front <= 1 or is_closed(xs, ys, front, end) == was_closed { return end }
  if not was_closed { return end - 1 }

  // The first or last point was dropped, so there's room for this before the next outline.
  (xs[end], ys[end]) = (xs[front], ys[front])
  end + 1
}

fn is_closed(xs: [i32], ys: [i32], start: Int, end: Int) -> Bool {
  start == end or is_same_point(xs, ys, start, end - 1)
}

fn is_same_point(xs: [i32], ys: [i32], i: Int, j: Int) -> Bool { xs[i] == xs[j] and ys[i] == ys[j] }
