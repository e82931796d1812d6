// Checks the formula in `is_within`, which the claims about tolerance rest on, against its meaning.

import ./geometry { Point, dot_product, doubled_area, is_within }

// Some spot on the segment, `part / whole` of the way from a to b, is within tolerance of p.
pub proof fn some_spot_is_that_close(p: Point, a: Point, b: Point, tolerance: u32) {
  require is_within(p, a, b, tolerance)

  spec whole = max(dot_product(a, b, a, b), 1)
  spec part = min(max(dot_product(a, b, a, p), 0), whole)
  spec dx = whole * (a.x - p.x) + part * (b.x - a.x)
  spec dy = whole * (a.y - p.y) + part * (b.y - a.y)
  claim dx * dx + dy * dy <= tolerance * tolerance * whole * whole

  if dot_product(a, b, a, p) <= 0 {
    prove part == 0
    prove dx * dx + dy * dy == whole * whole * dot_product(a, p, a, p)
  } else if dot_product(a, b, b, p) >= 0 {
    prove part == whole
    prove dx * dx + dy * dy == whole * whole * dot_product(b, p, b, p)
  } else {
    prove part == dot_product(a, b, a, p) and whole == dot_product(a, b, a, b)
    spec area = doubled_area(a, b, p)
    scales_by_square(dx, dy, area, b.y - a.y, a.x - b.x, whole)
    prove area * area <= tolerance * tolerance * whole
  }
}

proof fn scales_by_square(dx: Int, dy: Int, factor: Int, x: Int, y: Int, sum: Int) {
  require dx == factor * x, dy == factor * y, sum == x * x + y * y
  claim dx * dx + dy * dy == factor * factor * sum
}
