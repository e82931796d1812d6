// Facts about points on a segment.

part of geometry

// The lattice's inner points are all the points that lie inside its segment.
proof fn covers_the_inside(lattice: Lattice, to: Point, p: Point) {
  require lattice.is_at(lattice.steps, to)
  require lattice.steps == (Int(to.x) - lattice.origin.x).gcd(Int(to.y) - lattice.origin.y)
  claim lattice.covers(1, lattice.steps - 1, p) == lies_inside(p, lattice.origin, to)

  spec from = lattice.origin
  spec steps = lattice.steps
  spec step = lattice.step
  prove to.x - from.x == steps * step.x and to.y - from.y == steps * step.y
  if steps == 0 { return }

  if lies_inside(p, from, to) {
    spec found = bezout(to.x - from.x, to.y - from.y)
    gcd_is_a_sum(to.x - from.x, to.y - from.y)
    spec a = steps / found.divisor * found.a
    spec b = steps / found.divisor * found.b
    prove step.x * a + step.y * b == 1
    prove steps * (step.x * (p.y - from.y) - step.y * (p.x - from.x)) == 0
    prove step.x * (p.y - from.y) == step.y * (p.x - from.x)

    // The step can't be divided, so what's parallel to it is a whole number of steps.
    spec n = (p.x - from.x) * a + (p.y - from.y) * b
    inside_between_ends(lattice, to, n, p)
  }
}

proof fn inside_between_ends(lattice: Lattice, to: Point, n: Int, p: Point) {
  require lattice.is_at(lattice.steps, to), lattice.is_at(n, p)
  require lattice.step.x != 0 or lattice.step.y != 0
  claim lies_inside(p, lattice.origin, to) == (0 < n < lattice.steps)

  spec squared_step = lattice.step.x * lattice.step.x + lattice.step.y * lattice.step.y
  prove squared_step > 0
  prove dot_product(p, lattice.origin, p, to) == n * (n - lattice.steps) * squared_step
}

// `divisor` is x * a + y * b, and goes into x and y these many times.
spec data Bezout { a: Int, b: Int, divisor: Int, in_x: Int, in_y: Int }

// The extended Euclidean algorithm.
spec fn bezout(x: Int, y: Int) -> Bezout {
  claim result.divisor == x * result.a + y * result.b and result.divisor >= 0
  claim x == result.divisor * result.in_x and y == result.divisor * result.in_y
  decreases max(y, -y)

  if y == 0 {
    sign = if x < 0 { -1 } else { 1 }
    return Bezout { a: sign, b: 0, divisor: sign * x, in_x: sign, in_y: 0 }
  }

  next = bezout(y, x % y)
  Bezout {
    a: next.b,
    b: next.a - x / y * next.b,
    divisor: next.divisor,
    in_x: x / y * next.in_x + next.in_y,
    in_y: next.in_x,
  }
}

// The gcd is a multiple of every common divisor, including Euclid's.
proof fn gcd_is_a_sum(x: Difference, y: Difference) {
  require x != 0 or y != 0
  claim x.gcd(y) == x.gcd(y) / bezout(x, y).divisor * bezout(x, y).divisor

  spec divisor = bezout(x, y).divisor
  prove 0 < divisor < 1 << 32
}

// The points from first to last are in the box that has those two for corners.
pub proof fn Lattice.stays_in_box(self, first: Int, a: Point, last: Int, b: Point, p: Point) {
  require @is_at(first, a), @is_at(last, b), @covers(first, last, p)
  claim min(a.x, b.x) <= p.x <= max(a.x, b.x) and min(a.y, b.y) <= p.y <= max(a.y, b.y)
}

// a and b are on the line through the segment, and b is farther in the segment's direction.
pub spec fn Segment.orders(self, a: Point, b: Point) -> Bool {
  opaque
  doubled_area(@from, @to, a) == 0
    and doubled_area(@from, @to, b) == 0
    and dot_product(@from, @to, @from, a) < dot_product(@from, @to, @from, b)
}

// On a line, to lie inside a segment is to come between its ends.
pub proof fn Segment.orders_inside(self, a: Point, p: Point, b: Point) {
  claim if @orders(a, p) or @orders(p, b) {
    lies_inside(p, a, b) == (@orders(a, p) and @orders(p, b))
  }

  spec squared_length = dot_product(@from, @to, @from, @to)
  spec (off_a, off_p, off_b) =
    (doubled_area(@from, @to, a), doubled_area(@from, @to, p), doubled_area(@from, @to, b))
  spec back = dot_product(@from, @to, @from, a) - dot_product(@from, @to, @from, p)
  spec on = dot_product(@from, @to, @from, b) - dot_product(@from, @to, @from, p)
  if not @orders(a, p) and not @orders(p, b) { return }
  prove @from != @to

  // Measuring along the segment and across it only scales the dot product and the area.
  prove squared_length * dot_product(p, a, p, b) == back * on + (off_a - off_p) * (off_b - off_p)
    and squared_length * doubled_area(a, b, p) == back * (off_b - off_p) - on * (off_a - off_p)
  signs_agree(
    squared_length,
    dot_product(p, a, p, b),
    doubled_area(a, b, p),
    back,
    on,
    off_a - off_p,
    off_b - off_p,
  )
}

proof fn signs_agree(scale: Int, dot: Int, area: Int, back: Int, on: Int, off_a: Int, off_b: Int) {
  require scale > 0,
    scale * dot == back * on + off_a * off_b,
    scale * area == back * off_b - on * off_a
  require off_a == 0 and back < 0 or off_b == 0 and on > 0
  claim (area == 0 and dot < 0) == (off_a == 0 and off_b == 0 and back < 0 < on)
}

pub proof fn Segment.orders_its_inside(self, p: Point) {
  require lies_inside(p, @from, @to)
  claim @orders(@from, p) and @orders(p, @to)
}

// A point that's inside a segment is level with some of it, whichever way the lines run.
pub proof fn Direction.stays_between(self, segment: Segment, p: Point) {
  require lies_inside(p, segment.from, segment.to)

  spec (from, to) = (@level(segment.from), @level(segment.to))
  claim min(from, to) <= @level(p) <= max(from, to)

  // p's level is an average of the ends' levels, with these two weights.
  spec done = dot_product(segment.from, segment.to, segment.from, p)
  spec left = dot_product(segment.from, segment.to, p, segment.to)

  // Both are positive, since p is between the ends.
  prove done > 0 and left > 0

  // The average is only off by a multiple of the area, which is 0.
  prove left * (@level(p) - from) - done * (to - @level(p))
    == doubled_area(segment.from, segment.to, p)
      * (@along.x * (segment.to.x - segment.from.x) + @along.y * (segment.to.y - segment.from.y))
  is_between(left, @level(p) - from, done, to - @level(p))
}

proof fn is_between(a: Int, x: Int, b: Int, y: Int) {
  require a > 0, b > 0, a * x == b * y
  claim x >= 0 and y >= 0 or x <= 0 and y <= 0
}
