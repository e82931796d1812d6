import random
import ./helpers { point }

// Adds shortcuts and survivors in turns, and compares each answer with a scan.
fn expect_blockages(seed: u32, at: fn(Int, Int) -> Point) {
  var rng = random.new(seed)
  var points = Set.of(List.filled_by(300, _ => at(rng.below(200), rng.below(200)))).keys()
  var survivors = points.split_off(points.size - rng.below(100))
  var index = Index(survivors, points)
  var open = List<Shortcut?>()
  for _ in 0..8 {
    added = List.filled_by(rng.below(20), _ => {
      (x, y, length) = (rng.below(100), rng.below(190), rng.below(50))
      Shortcut(List.filled_by(3, i => at(x + i * length, y + rng.below(10))))
    })

    kept = points.split_off(points.size - rng.below(20))
    survivors.extend(kept)
    for shortcut in added { open.push(shortcut) }

    for blockage in index.add(added, kept) {
      expect survivors.has(blockage.blocker)
      expect open[blockage.number] is some(shortcut) and shortcut.is_blocked_by(blockage.blocker)
      open[blockage.number] = none
    }

    for entry in open {
      if entry is some(shortcut) { expect not survivors.any(p => shortcut.is_blocked_by(p)) }
    }
  }
}

test "the blocked shortcuts are those that a scan finds, each once" (seed: u32) {
  expect_blockages(seed, (x, y) => point(x, y))
}

test "they're the same in a narrow, slanting field that spans the whole range" (seed: u32) {
  expect_blockages(seed, (x, y) => point((x - 100) * 21_000_000, (x - 100) * 20_000_000 + y))
}
