import random
import ./helpers { point }

// Draws distinct points on a grid, and runs between any two of them.
fn expect_marks(seed: u32, grid_size: Int, at: fn(Int) -> Int) {
  var rng = random.new(seed)
  cells = Set.of(
    List.filled_by(1 + rng.below(60), _ => (rng.below(grid_size), rng.below(grid_size)))
  ).keys()
  corners = List.filled_by(cells.size, place => {
    Corner { point: point(at(cells[place].0), at(cells[place].1)), place }
  })

  runs = List.filled_by(rng.below(30), _ => {
    (start, end) = (rng.below(cells.size), rng.below(cells.size))
    Run { segment: Segment { from: corners[start].point, to: corners[end].point }, start, end }
  })

  var expected = List.filled(cells.size, false), is_marked = List.filled(cells.size, false)
  for run in runs {
    for place, (x, y) in cells {
      (ax, ay) = (cells[run.start].0 - x, cells[run.start].1 - y)
      (bx, by) = (cells[run.end].0 - x, cells[run.end].1 - y)
      if ax * by != ay * bx or ax * bx + ay * by >= 0 { continue }
      for marked in [run.start, place, run.end] { expected[marked] = true }
    }
  }

  mark_contacts(corners, runs, edit is_marked)
  expect is_marked == expected
}

test "the contacts are those that a scan finds" (seed: u32) {
  expect_marks(seed, each(4, 16), cell => cell - 8)
}

test "the contacts are the same on a grid that spans the whole range" (seed: u32) {
  expect_marks(seed, 16, cell => -(1 << 31) + cell * ((1 << 32) - 1) / 15)
}

test "corners that are all on one line are still halved" {
  corners = List.filled_by(40, place => Corner { point: point(3 * place, -2 * place), place })
  runs = List.filled_by(10, k => {
    (start, end) = (4 * k, 4 * k + 2)
    Run { segment: Segment { from: corners[start].point, to: corners[end].point }, start, end }
  })

  var is_marked = List.filled(40, false)
  mark_contacts(corners, runs, edit is_marked)
  expect is_marked == List.filled_by(40, place => place % 4 != 3)
}
