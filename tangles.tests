// Examples of which points are kept so that the map isn't tangled.

import ./helpers { path, point }
import ./samples { across_strait, hole_in_dip, north_shore, scooped, square }
import ./thinning { thin_outlines }

const dipped = path([(0, 0), (50, -9), (100, 0), (100, 100), (0, 100)])
const notched = path([(0, 0), (50, 9), (100, 0), (100, 100), (0, 100)])

// Thins the outlines at a tolerance of 10, with each of them first and each running either way.
fn dropped_from(outlines: [List<Point>]) -> Set<Point> {
  first = each(0..outlines.size)
  var arranged = outlines[first..] + outlines[..first]
  for edit outline in arranged {
    if each(false, true) { outline.reverse() }
  }

  kept = Set.of(thin_outlines(arranged, 10).flat_map(outline => copy outline))
  Set.of(outlines.flat_map(outline => outline.filter(point => not kept.has(point))))
}

test "a hole stays in its district" { expect dropped_from([dipped, hole_in_dip]).is_empty() }

test "a narrow district doesn't turn inside out" {
  narrow = path([(0, 0), (50, 5), (100, 0), (50, 9)])
  southwest = path([(0, 0), (0, -100), (50, -100), (50, 5)])
  southeast = path([(50, 5), (50, -100), (100, -100), (100, 0)])
  expect dropped_from([notched, narrow, southwest, southeast]).is_empty()
}

test "an outline doesn't come to cross itself" {
  cleft = path([(0, 0), (50, -9), (100, 0), (100, 100), (70, 100), (50, -4), (30, 100), (0, 100)])
  expect dropped_from([cleft]).is_empty()
}

test "a segment may pass close to a hole, but may not touch it" {
  expect dropped_from([dipped, path([(48, 6), (50, 0), (52, 6)])]).is_empty()
  expect dropped_from([dipped, path([(48, 6), (50, 1), (52, 6)])]) == Set.of([point(50, -9)])
}

test "a point that's dropped is in nobody's way" {
  expect dropped_from([notched, across_strait]) == Set.of(path([(50, 9), (50, 3)]))
}

test "a point that's kept for a hole can be in the way in its turn" {
  expect dropped_from([notched, across_strait, path([(48, -3), (50, -1), (52, -3)])]).is_empty()
}

test "a stretch with something in its way isn't kept whole" {
  expect dropped_from([scooped, hole_in_dip]) == Set.of(path([(25, -5), (75, -5), (103, 50)]))
}

test "the two shores of a lake don't fall onto one segment" {
  south = path([(0, 0), (0, -100), (100, -100), (100, 0), (50, -4)])
  dropped = dropped_from([north_shore, south])
  expect dropped == Set.of([point(50, 4)]) or dropped == Set.of([point(50, -4)])
}

test "the flatter of two shores is the one that's dropped" {
  north = path([(0, 0), (50, 3), (100, 0), (100, 100), (0, 100)])
  south = path([(0, 0), (0, -100), (100, -100), (100, 0), (50, -6)])
  expect dropped_from([north, south]) == Set.of([point(50, 3)])
}

test "a shore is dropped if the other one strays beyond the tolerance" {
  south = path([(0, 0), (0, -100), (100, -100), (100, 0), (50, -11)])
  expect dropped_from([north_shore, south]) == Set.of([point(50, 4)])
}

test "outlines that overlap cost the rest of the map neither protection nor thinning" {
  flawed = dipped.map(corner => point(corner.x + 1000, corner.y))
  overlapping = path([(1050, 50), (1200, 50), (1200, 200), (1050, 200)])
  expect dropped_from([dipped, hole_in_dip, flawed, overlapping]) == Set.of([point(1050, -9)])
}

test "a shore doesn't fall onto part of a neighbor's long edge" {
  start = each(0, 20)
  south = path([(start, 0), (start, -100), (70, -100), (70, 0), (45, -4)])
  expect dropped_from([square, south]).is_empty()
}

test "a loop doesn't fold onto one segment" {
  pinched = square + path([(0, 0), (-20, -23), (-50, -50), (-24, -20)])
  expect dropped_from([pinched]) == Set.of([point(-20, -23)])
}

test "a loop doesn't vanish if it's all that gives its outline a direction" {
  whiskered = path([(0, 0), (-90, 0), (0, 0), (0, -90), (0, 0), (5, 1), (6, 6), (3, 4)])
  expect dropped_from([whiskered]) == Set.of([point(3, 4)])
}

test "only the largest loop is kept for its outline's direction" {
  whiskers = path([(0, 0), (-90, 0), (0, 0), (0, -90)])
  small = path([(0, 0), (-1, 2), (-2, 1)])
  large = path([(0, 0), (5, 1), (6, 6)])
  expect dropped_from([whiskers + small + large]) == Set.of(small[1..])
}

test "a small loop vanishes, unless it goes around a survivor" {
  pinched = square + path([(0, 0), (-9, -1), (-1, -9)])
  expect dropped_from([pinched]) == Set.of(pinched[5..])
  expect dropped_from([pinched, path([(-3, -3), (-4, -3), (-3, -4)])]).is_empty()
}

test "a shore that's kept for an island lets the other shore be dropped" {
  south = path([(0, 0), (0, -100), (100, -100), (100, 0), (50, -8)])
  island = path([(48, 1), (50, 2), (52, 1)])
  expect dropped_from([north_shore, south, island]) == Set.of([point(50, -8)])
}

test "of two shores that bend the same way, only the outer one is kept" {
  south = path([(0, 0), (0, -100), (100, -100), (100, 0), (50, 4)])
  expect dropped_from([notched, south]) == Set.of([point(50, 4)])
}

test "a shore doesn't fall onto an outline that has no area" {
  fence = path([(0, 0), (10, 0), (90, 0), (100, 0), (90, 0), (10, 0)])
  south = path([(20, 0), (20, -100), (70, -100), (70, 0), (45, -4)])
  expect dropped_from([fence, south]).is_empty()
}
