// Makes the maps and the tolerances that the generated tests try.

import random
import ./plane { Edge, Point, contact, edges, is_simple }

// The grid is small, so these outlines often touch, cross, repeat points and double back.
pub type Cell = Int where -4 <= it <= 4
pub type Tolerance = u32 where it <= 60
pub const low = -(1 << 31)
const high = (1 << 31) - 1

// Ways to lay the grid's nine rows or columns along an axis, so that they reach the range's ends.
pub type Axis = at_bottom | at_top | evenly_spread | in_three_clumps

pub table coordinate(axis: Axis, cell: Cell) -> Int {
  :at_bottom       | _ => low + 4 + cell
  :at_top          | _ => high - 4 + cell
  :evenly_spread   | _ => low + (high - low) / 5 * ((cell + 4) % 6)
  :in_three_clumps | _ => [low, -1, high - 2][(cell + 4) / 3] + (cell + 4) % 3
}

// Returns up to five falling tolerances that are below the limit.
pub fn tolerances_below(limit: Int, edit rng: random.Rng) -> List<u32> {
  drawn = List.filled_by(5, _ => u32(rng.below(limit) >> rng.below(3)))
  Set.of(drawn).keys().sorted().reversed()
}

// Returns a crooked path that includes both ends.
fn crooked_border(from: Point, to: Point, sway: Int, edit rng: random.Rng) -> List<Point> {
  steps = 2 + rng.below(12)
  var border: List<Point> = [from]
  for step in 1..steps {
    x = from.x + (to.x - from.x) * step / steps + rng.below(2 * sway + 1) - sway
    y = from.y + (to.y - from.y) * step / steps + rng.below(2 * sway + 1) - sway
    border.push(Point { x, y })
  }

  border + [to]
}

// Returns the four borders of each district in a grid of 3 by 3.
pub fn districts(width: Int, sway: Int, edit rng: random.Rng) -> List<List<List<Point>>> {
  var drawn = Map<(Point, Point), List<Point>>()
  List.filled_by(9, cell => {
    corners = [(0, 0), (1, 0), (1, 1), (0, 1)].map(((right, up)) => {
      Point { x: (cell % 3 + right) * width, y: (cell / 3 + up) * width }
    })

    List.filled_by(4, side => {
      (from, to) = (corners[side], corners[(side + 1) % 4])
      if drawn.get((to, from)) is some(shared_border) { return shared_border.reversed() }
      drawn[(from, to)] = crooked_border(from, to, sway, edit rng)
      copy drawn[(from, to)]
    })
  })
}

// Joins the borders into an outline that starts anywhere and runs either way.
pub fn joined(sides: [List<Point>], edit rng: random.Rng) -> List<Point> {
  points = sides.flat_map(side => copy side[1..])
  start = rng.below(points.size)
  outline = points[start..] + points[..start]
  if rng.below(2) == 0 { outline } else { outline.reversed() }
}

// Returns the same outline, starting anywhere and running either way.
fn redrawn(outline: [Point], edit rng: random.Rng) -> List<Point> {
  joined([outline + outline[..1]], edit rng)
}

const unit = 1_000_003

pub fn in_units(pairs: [(Int, Int)]) -> List<Point> {
  pairs.map(((x, y)) => Point { x: x * unit, y: y * unit })
}

fn crooked_outline(corners: [(Int, Int)], edit rng: random.Rng) -> List<Point> {
  sides = edges(in_units(corners)).map(((from, to)) => crooked_border(from, to, 100_000, edit rng))
  joined(sides, edit rng)
}

// Returns a roomy grid of districts, and one of each other way in which outlines can meet or not.
pub fn country(edit rng: random.Rng) -> List<List<Point>> {
  var outlines = districts(10 * unit, 100_000, edit rng).map(sides => joined(sides, edit rng))

  // An enclave is also a hole in what's around it, and a lake is only a hole.
  enclave = crooked_outline([(12, 12), (18, 13), (17, 18), (13, 17)], edit rng)
  inner_enclave = crooked_outline([(14, 14), (16, 14), (15, 16)], edit rng)
  lake = crooked_outline([(3, 3), (7, 4), (5, 7)], edit rng)
  holes = [redrawn(enclave, edit rng), redrawn(inner_enclave, edit rng), lake]

  // These two islands touch at one point.
  island = crooked_outline([(-20, 0), (-12, 1), (-11, 9), (-17, 12)], edit rng)
  islet = crooked_outline([(-17, 12), (-13, 20), (-22, 19)], edit rng)

  // The cape's tip is partway along the pier's second edge, whose ends are hardly corners.
  cape = crooked_outline([(44, 2), (49, -6), (41, -7)], edit rng)
  var pier = in_units([(40, 0), (42, 1), (48, 4), (52, 6), (43, 15)])
  for end in [0, 3] { pier[end].y += 999 }

  outlines.append([enclave, inner_enclave, island, islet, cape, redrawn(pier, edit rng)])
  outlines.extend(holes)
  rng.shuffle(edit outlines)
  outlines
}

pub const crowded_width = 30

// Returns four districts, and triangles that may touch them and each other but cross nothing. Then
// their edges grow bays and capes, which soon wind around each other.
pub fn crowded_map(edit rng: random.Rng) -> List<List<Point>> {
  var outlines = [(0, 0), (1, 0), (0, 1), (1, 1)].filter(_ => rng.below(4) > 0).map(((x, y)) => {
    [(x, y), (x + 1, y), (x + 1, y + 1), (x, y + 1)].map(((right, up)) => {
      Point { x: right * crowded_width / 2, y: up * crowded_width / 2 }
    })
  })

  for _ in 0..8 {
    center = Point { x: rng.below(crowded_width), y: rng.below(crowded_width) }
    triangle = List.filled_by(3, _ => near(center, 4, edit rng))
    if is_simple(triangle) and crosses_nothing(edges(triangle), outlines) {
      outlines.push(triangle)
    }
  }

  if outlines.is_empty() { return outlines }
  for _ in 0..rng.below(120) {
    sides = outlines.flat_map(outline => edges(outline))
    (a, b) = sides[rng.below(sides.size)]
    tip = near(Point { x: (a.x + b.x) / 2, y: (a.y + b.y) / 2 }, 6, edit rng)
    if not crosses_nothing([(a, tip), (tip, b)], outlines) { continue }
    for edit outline in outlines {
      i = edges(outline).find_where(edge => edge == (a, b) or edge == (b, a)) else continue
      outline.insert(i + 1, tip)
    }
  }

  rng.shuffle(edit outlines)
  outlines.map(outline => redrawn(outline, edit rng))
}

fn near(center: Point, reach: Int, edit rng: random.Rng) -> Point {
  (dx, dy) = (rng.below(2 * reach + 1) - reach, rng.below(2 * reach + 1) - reach)
  Point { x: center.x + dx, y: center.y + dy }
}

fn crosses_nothing(added: [Edge], outlines: [List<Point>]) -> Bool {
  outlines.all(outline => {
    edges(outline).all(edge => added.all(other => contact(edge, other) is not none))
  })
}

// Points that were on one line are off it by one unit or not at all, which floats can't tell.
pub fn vast_crowded_map(edit rng: random.Rng) -> List<List<Point>> {
  small = crowded_map(edit rng)
  points = small.flatten()
  least = points.map(p => min(p.x, p.y)).min() else return []
  most = points.map(p => max(p.x, p.y)).max() else return []
  scale = (high - low - 1) / (most - least)
  large = Map.of(points, p => {
    (x, y) = (low + (p.x - least) * scale, low + (p.y - least) * scale)
    (p, Point { x: x + rng.below(2), y: y + rng.below(2) })
  })

  small.map(outline => outline.map(p => large.get(p) else panic("it's in the map")))
}

// Each petal is a loop or a whisker, in its own quarter around the center.
pub fn flower_outline(edit rng: random.Rng) -> List<Point> {
  var flower = List<Point>()
  for _ in 0..4 {
    (a, b) = (1 + rng.below(40), 1 + rng.below(40))
    petal = if rng.below(2) == 0 {
      [(0, 0), (a, 1), (a + 1, b + 1)]
    } else {
      [(0, 0), (a, b), (a, b)]
    }

    flower = flower.map(p => Point { x: p.y, y: -p.x }) + petal.map(((x, y)) => Point { x, y })
  }

  redrawn(flower, edit rng)
}

// Returns ponds, enclaves, split islets, fences and posts, which may nest, touch and cross.
pub fn archipelago(edit rng: random.Rng) -> List<List<Point>> {
  var map = List<List<Point>>()
  for _ in 0..12 {
    (x, y) = (100 * rng.below(3) + rng.below(20), 100 * rng.below(2) + rng.below(20))
    reach = 1 + (rng.below(40) >> rng.below(3))
    shape = [(1, 1), (-1, 1), (-1, -1), (1, -1)].map(((right, up)) => {
      Point { x: x + right * (reach + rng.below(4)), y: y + up * (reach + rng.below(4)) }
    })

    match rng.below(6) {
      0 => map.append([shape, shape])
      1 => map.append([copy shape[..3], shape[2..] + shape[..1]])
      2 => map.push(shape[..1 + rng.below(2)])
      else => map.push(shape)
    }
  }

  rng.shuffle(edit map)
  map.map(outline => redrawn(outline, edit rng))
}
