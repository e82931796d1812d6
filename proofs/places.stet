// Facts about Z-order codes.

part of places

// The point that has this code.
spec fn decoded(code: u64) -> Point {
  opaque
  Point { x: gather_bits(code), y: gather_bits(code >> 1) }
}

// Undoes `spread_bits`. Only claims use it.
fn gather_bits(code: u64) -> i32 {
  var bits = code & 0x5555_5555_5555_5555
  bits = (bits | (bits >> 1)) & 0x3333_3333_3333_3333
  bits = (bits | (bits >> 2)) & 0x0f0f_0f0f_0f0f_0f0f
  bits = (bits | (bits >> 4)) & 0x00ff_00ff_00ff_00ff
  bits = (bits | (bits >> 8)) & 0x0000_ffff_0000_ffff
  bits = (bits | (bits >> 16)) & 0xffff_ffff
  i32(Int(bits) - (1 << 31))
}

proof fn decodes_back(point: Point) { claim decoded(z_order(point)) == point }

proof fn encodes_back(code: u64) { claim z_order(decoded(code)) == code }

proof fn codes_grow(a: Point, b: Point) {
  require a.x <= b.x, a.y <= b.y
  claim z_order(a) <= z_order(b) by bits
}
