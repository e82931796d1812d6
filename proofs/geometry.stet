// Facts about points on a segment.

part of geometry

// The lattice's inner points are all the points that lie inside its segment.
proof fn covers_the_inside(lattice: Lattice, to: Point, p: Point) {
  require lattice.is_at(lattice.steps, to)
  require lattice.steps == (Int(to.x) - lattice.origin.x).gcd(Int(to.y) - lattice.origin.y)
  claim lattice.covers(1, lattice.steps - 1, p) == lies_inside(p, lattice.origin, to)

  spec from = lattice.origin
  spec steps = lattice.steps
  spec step = lattice.step
  prove to.x - from.x == steps * step.x and to.y - from.y == steps * step.y
  if steps == 0 {
    prove from == to
    prove not lies_inside(p, from, to)
    return
  }

  prove step.x != 0 or step.y != 0
  prove every n in 1..steps {
    if lattice.is_at(n, p) { lies_inside(p, from, to) }
  } by {
    inside_between_ends(lattice, to, n, p)
  }

  if lies_inside(p, from, to) {
    spec found = bezout(to.x - from.x, to.y - from.y)
    gcd_is_a_sum(to.x - from.x, to.y - from.y)
    spec a = steps / found.divisor * found.a
    spec b = steps / found.divisor * found.b
    prove (to.x - from.x) * a + (to.y - from.y) * b == steps
    prove steps * (step.x * a + step.y * b) == steps
    prove step.x * a + step.y * b == 1
    prove steps * (step.x * (p.y - from.y) - step.y * (p.x - from.x)) == 0
    prove step.x * (p.y - from.y) == step.y * (p.x - from.x)
    spec n = (p.x - from.x) * a + (p.y - from.y) * b
    is_whole_multiple(p.x - from.x, p.y - from.y, step.x, step.y, a, b)
    prove lattice.is_at(n, p)
    inside_between_ends(lattice, to, n, p)
  }
}

proof fn inside_between_ends(lattice: Lattice, to: Point, n: Int, p: Point) {
  require lattice.is_at(lattice.steps, to), lattice.is_at(n, p)
  require lattice.step.x != 0 or lattice.step.y != 0
  claim lies_inside(p, lattice.origin, to) == (0 < n < lattice.steps)

  spec squared_step = lattice.step.x * lattice.step.x + lattice.step.y * lattice.step.y
  prove squared_step > 0
  prove doubled_area(lattice.origin, to, p) == 0
  prove dot_product(p, lattice.origin, p, to) == n * (n - lattice.steps) * squared_step
  prove (n * (n - lattice.steps) < 0) == (0 < n < lattice.steps)
}

// (x, y) is parallel to a step that can't be divided, so it's a whole number of those steps.
proof fn is_whole_multiple(x: Int, y: Int, step_x: Int, step_y: Int, a: Int, b: Int) {
  require step_x * a + step_y * b == 1, step_x * y == step_y * x
  claim x == (x * a + y * b) * step_x and y == (x * a + y * b) * step_y
}

// `divisor` is x * a + y * b, and goes into x and y these many times.
spec data Bezout { a: Int, b: Int, divisor: Int, in_x: Int, in_y: Int }

// The extended Euclidean algorithm.
spec fn bezout(x: Int, y: Int) -> Bezout {
  claim result.divisor == x * result.a + y * result.b and result.divisor >= 0
  claim x == result.divisor * result.in_x and y == result.divisor * result.in_y
  decreases max(y, -y)

  if y == 0 {
    sign = if x < 0 { -1 } else { 1 }
    return Bezout { a: sign, b: 0, divisor: sign * x, in_x: sign, in_y: 0 }
  }

  next = bezout(y, x % y)
  Bezout {
    a: next.b,
    b: next.a - x / y * next.b,
    divisor: next.divisor,
    in_x: x / y * next.in_x + next.in_y,
    in_y: next.in_x,
  }
}

// The gcd is a multiple of every common divisor, including Euclid's.
proof fn gcd_is_a_sum(x: Difference, y: Difference) {
  require x != 0 or y != 0
  claim x.gcd(y) == x.gcd(y) / bezout(x, y).divisor * bezout(x, y).divisor

  spec divisor = bezout(x, y).divisor
  prove 0 < divisor < 1 << 32
  prove x % divisor == 0 and y % divisor == 0
  prove x.gcd(y) % divisor == 0
}

// The points from first to last are in the box that has those two for corners.
pub proof fn Lattice.stays_in_box(self, first: Int, a: Point, last: Int, b: Point, p: Point) {
  require @is_at(first, a), @is_at(last, b), @covers(first, last, p)
  claim min(a.x, b.x) <= p.x <= max(a.x, b.x) and min(a.y, b.y) <= p.y <= max(a.y, b.y)
}
