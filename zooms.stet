// A point's rank is the first zoom that shows it.

pub const max_count = 32
pub const never_shown: u8 = 255

// Returns true if these can be a map's tolerances, from zoom 0 on.
pub fn are_valid(tolerances: [u32]) -> Bool {
  for zoom in 1..tolerances.size {
    if tolerances[zoom] >= tolerances[zoom - 1] { return false }
  }

  1 <= tolerances.size <= max_count
}

// Packs each outline's points at this zoom, and returns how many there are in all. This runs on
// every request, so it works in the caller's arrays and doesn't unpack them.
pub fn pack_shown(
  edit xs: [i32],
  edit ys: [i32],
  edit starts: [Int],
  ranks: [u8],
  zoom: Int,
) -> Int {
  var size = 0
  for k in 0..starts.size {
    (start, end) = (starts[k], starts.get(k + 1) else xs.size)
    starts[k] = size
    size = move_shown(edit xs, edit ys, start, ranks[start..end], zoom, size)
  }

  size
}

// Moves the shown points of the outline at `start`, which has these ranks, back to `front`. Returns
// where they end. There are no repeats, and the first is also the last only if it was so before.
fn move_shown(
  edit xs: [i32],
  edit ys: [i32],
  start: Int,
  ranks: [u8],
  zoom: Int,
  front: Int,
) -> Int {
  was_closed = is_closed(xs, ys, start, start + ranks.size)
  var end = front
  for i, rank in ranks {
    if rank > zoom or end > front and is_same_point(xs, ys, end - 1, start + i) { continue }
    (xs[end], ys[end]) = (xs[start + i], ys[start + i])
    end += 1
  }

  if end - front <= 1 or is_closed(xs, ys, front, end) == was_closed { return end }
  if not was_closed { return end - 1 }

  // The first or last point was dropped, so there's room for this before the next outline.
  (xs[end], ys[end]) = (xs[front], ys[front])
  end + 1
}

fn is_closed(xs: [i32], ys: [i32], start: Int, end: Int) -> Bool {
  start == end or is_same_point(xs, ys, start, end - 1)
}

fn is_same_point(xs: [i32], ys: [i32], i: Int, j: Int) -> Bool { xs[i] == xs[j] and ys[i] == ys[j] }
