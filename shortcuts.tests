import random
import ./helpers { path, point }

test "a shortcut is blocked by what it passes over or lands on" {
  shortcut = Shortcut(path([(0, 0), (20, -8), (60, 8), (100, 0)]))
  for blocker in path([(20, -7), (60, 1), (90, 0), (10, -4)]) {
    expect shortcut.is_blocked_by(blocker)
  }

  for clear in path([(0, 0), (100, 0), (20, 1), (60, -1), (10, -5), (101, 0)]) {
    expect not shortcut.is_blocked_by(clear)
  }
}

test "a loop is blocked by what it goes around, however many times" {
  lap = path([(9, 0), (9, 9), (0, 9), (0, 0)])
  shortcut = Shortcut(path([(0, 0)]) + lap.repeat(each(1, 2)))
  expect shortcut.is_blocked_by(point(4, 4)) and not shortcut.is_blocked_by(point(0, 0))
}

pub fn is_blocked_by_scan(walk: [Point], point: Point) -> Bool {
  sides = List.filled_by(walk.size, i => Segment { from: walk[i], to: walk[(i + 1) % walk.size] })
  sides.any(side => side.passes_through(point)) or sides.sum(side => side.crossings(point)) != 0
}

fn wandering(edit rng: random.Rng) -> List<(Int, Int)> {
  var cells: List<(Int, Int)> = [(0, 0)]
  for i in 0..2 + rng.below(19) {
    cells.push((cells[i].0 + rng.below(4) - 1, cells[i].1 + rng.below(5) - 2))
  }

  cells
}

test "skipping the far parts of a path changes no answer" (seed: u32) {
  var rng = random.new(seed)
  scale = each(1, 53_000_000)
  cells = wandering(edit rng)
  walk = cells.map(((x, y)) => point(x * scale, y * scale))
  shortcut = Shortcut(walk)
  for (x, y) in cells {
    probe = point(x * scale + rng.below(5) - 2, y * scale + rng.below(5) - 2)
    if walk.has(probe) { continue }
    expect shortcut.is_blocked_by(probe) == is_blocked_by_scan(walk, probe)

    var band = Band.empty(Segment { from: walk[0], to: walk[1] }.direction())
    band.widen_to(probe)
    expect shortcut.may_meet(Frame.around([probe]), band) or not shortcut.is_blocked_by(probe)
  }
}

test "an edge that has a point in the frame is never skipped" (seed: u32) {
  var rng = random.new(seed)
  scale = each(1, 26_000_000)
  cells = wandering(edit rng)
  walk = cells.map(((x, y)) => point(2 * x * scale, 2 * y * scale))
  shortcut = Shortcut(walk)
  for i in 1..walk.size {
    edge = Segment { from: walk[i - 1], to: walk[i] }
    middle = point((cells[i - 1].0 + cells[i].0) * scale, (cells[i - 1].1 + cells[i].1) * scale)
    for probe in [edge.from, middle, edge.to] {
      frame = Frame.around([probe])
      expect shortcut.any_edge_near(frame, frame.across(), near => near == edge)
    }
  }
}

test "no edge is near the middle of a loop" {
  shortcut = Shortcut(path([(0, 0), (9, 0), (9, 9), (0, 9), (0, 0)]))
  frame = Frame.around(path([(1, 1), (8, 8)]))
  expect not shortcut.any_edge_near(frame, frame.across(), _ => true)
}

test "a loop goes around a longer path only if no point of that is outside it" {
  triangle = Shortcut(path([(0, 0), (20, 0), (0, 20), (0, 0)]))
  inside = path([(1, 1), (2, 1), (3, 1), (4, 1), (5, 1)])
  outside = path([(15, 15), (16, 15), (17, 15), (18, 15), (19, 15)])
  expect triangle.goes_around(Shortcut(inside))
  expect not triangle.goes_around(Shortcut(each(outside, inside + outside, outside + inside)))
}
