// Facts about Z-order codes.

part of places

// The point that has this code.
spec fn decoded(code: u64) -> Point {
  opaque
  Point { x: gather_bits(code), y: gather_bits(code >> 1) }
}

proof fn decodes_back(point: Point) { claim decoded(z_order(point)) == point }

proof fn encodes_back(code: u64) { claim z_order(decoded(code)) == code }

proof fn codes_grow(a: Point, b: Point) {
  require a.x <= b.x, a.y <= b.y
  claim z_order(a) <= z_order(b) by bits
}

// No two places are at the same point.
pub proof fn Places.are_distinct(self) {
  claim every a in 0..@count() {
    every b in 0..@count() {
      if @point(a) == @point(b) { a == b }
    }
  }

  prove every code in @codes { z_order(decoded(code)) == code } by { encodes_back(code) }
}
