// Why the parts of the caller's arrays add up to the whole.

part of flat

pub proof fn by_outline_undoes_flatten(parts: [List<u8>], starts: [Int], size: Int) {
  require starts.size == parts.size, (starts.first() else size) == 0
  require every k in 0..starts.size { starts[k] + parts[k].size == (starts.get(k + 1) else size) }

  spec whole = parts.flat_map(part => part)
  claim whole.size == size and by_outline(whole, starts) == parts
  claim every k in 0..starts.size { 0 <= starts[k] <= size - parts[k].size }

  decreases parts.size

  if parts.size > 0 {
    spec last = parts.size - 1
    by_outline_undoes_flatten(parts[..last], starts[..last], starts[last])
  }
}

proof fn holds_them_all(xs: [i32], ys: [i32], starts: [Int], outlines: [List<Point>]) {
  require holds(xs, ys, starts, xs.size, outlines)
  claim point_count(outlines) == xs.size

  prove every k in 0..=starts.size { point_count(outlines[..k]) == (starts.get(k) else xs.size) }
}
