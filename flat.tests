import ./helpers { path }

test "an outline runs to the next start, and the last one to the end" {
  outlines = unpack([1, 2, 3], [4, 5, 6], [0, 1, 1])
  expect outlines == [path([(1, 4)]), path([]), path([(2, 5), (3, 6)])]
  expect unpack([], [], []).is_empty()
}

test "arrays that don't describe outlines are refused" {
  expect unpack([1, 2], [1], [0]) fails :sizes_differ
  expect unpack([1, 2], [1, 2], []) fails :bad_start(0)
  expect unpack([1, 2], [1, 2], [1]) fails :bad_start(0)
  expect unpack([1, 2], [1, 2], [-1]) fails :bad_start(0)
  expect unpack([1, 2], [1, 2], [0, 3]) fails :bad_start(1)
  expect unpack([1, 2], [1, 2], [0, 2, 1]) fails :bad_start(2)
}

test "packed outlines read back the same" (outlines: List<List<Point>>, spare: u8) {
  size = outlines.sum(outline => outline.size)
  var xs = List.filled(size + spare, i32(0)), ys = List.filled(size + spare, i32(0))
  var starts = List.filled(outlines.size, -1)
  expect pack(outlines, edit xs, edit ys, edit starts) == size
  expect unpack(xs[..size], ys[..size], starts) == outlines
}
