import random
import ./helpers { point }
import ./places { Places }

// A square's corners have odd coordinates and a line's ends have even ones, so they never touch.
test "the enclosures are those that a scan finds" (seed: u32) {
  var rng = random.new(seed)
  scale = each(1, 40_000_000)
  squares = List.filled_by(rng.below(40), _ => {
    (x, y, side) = (2 * rng.below(40) - 41, 2 * rng.below(40) - 41, 2 + 2 * rng.below(6))
    [(x, y), (x + side, y), (x + side, y + side), (x, y + side)].map(
      ((right, up)) => point(right * scale, up * scale)
    )
  })

  lines = List.filled_by(rng.below(80), _ => {
    (x, y) = (2 * rng.below(40) - 40, 2 * rng.below(40) - 40)
    List.filled_by(rng.below(3), _ => point((x + 2 * rng.below(3)) * scale, y * scale))
  })

  outlines = squares + lines
  numbers = List.filled_by(outlines.size, k => Size(k))
  (outers, inners) = (numbers[..squares.size], numbers[squares.size..])
  found = find(Places(outlines).rings(outlines), outers, inners)
  expect found.all(
    pair => inners.has(pair.inner) and fits_in(outlines[pair.inner], squares[pair.outer])
  )
  expect found.map(pair => pair.outer).sorted()
    == outers.filter(k => lines.any(line => fits_in(line, squares[k])))
}

fn fits_in(line: [Point], square: [Point]) -> Bool {
  not line.is_empty()
    and line.all(p => square[0].x < p.x < square[2].x and square[0].y < p.y < square[2].y)
}

// The outers have bays and cross themselves, and the inners are often longer, and wander in and out
// of them. An outer's coordinates are odd and an inner's are even, so they share no point.
test "skipping what's far from an outer's edges changes no answer" (seed: u32) {
  var rng = random.new(seed)
  scale = each(1, 17_000_000)
  scribbles = List.filled_by(12, _ => List.filled_by(3 + rng.below(8), _ => {
    point((2 * rng.below(40) - 41) * scale, (2 * rng.below(40) - 41) * scale)
  }))

  walks = List.filled_by(rng.below(8), _ => {
    var x = rng.below(40) - 20, y = rng.below(40) - 20
    List.filled_by(1 + rng.below(40), _ => {
      (x, y) = (x + rng.below(3) - 1, y + rng.below(3) - 1)
      point(2 * x * scale, 2 * y * scale)
    })
  })

  outlines = scribbles + walks
  numbers = List.filled_by(outlines.size, k => Size(k))
  (outers, inners) = (numbers[..scribbles.size], numbers[scribbles.size..])
  found = find(Places(outlines).rings(outlines), outers, inners)
  expect found.all(pair => has_every_point(outlines[pair.outer], outlines[pair.inner]))
  expect found.map(pair => pair.outer).sorted()
    == outers.filter(k => walks.any(walk => has_every_point(scribbles[k], walk)))
}

fn has_every_point(outer: [Point], inner: [Point]) -> Bool {
  inner.all(point => shortcuts.is_blocked_by_scan(outer, point))
}
