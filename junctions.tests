import ./geometry { Point }
import ./helpers { path }

fn junctions_of(outlines: [List<Point>]) -> Set<Point> {
  all_places = Places(outlines)
  rings = outlines.map(outline => all_places.ring(outline))
  is_pinned = find(all_places, rings)
  var found = Set<Point>()
  for ring in rings {
    for i, place in ring.places {
      if is_pinned[place] { found.add(ring.points[i]) }
    }
  }

  found
}

const west = path([(0, 0), (10, 0), (11, 5), (10, 10), (0, 10)])

test "a shared stretch has a junction at each end, whichever way its outlines run" {
  east = path([(11, 5), (10, 0), (20, 0), (20, 10), (10, 10)])
  expect junctions_of([west, each(east, east.reversed())]) == Set.of(path([(10, 0), (10, 10)]))
}

test "outlines that touch at one point have a junction there" {
  expect junctions_of([west, path([(11, 5), (20, 0), (20, 10)])]) == Set.of(path([(11, 5)]))
}

test "an enclave and its hole have no junction" {
  expect junctions_of([west, (west[2..] + west[..2]).reversed()]).is_empty()
}

test "repeated and closing points aren't junctions" {
  expect junctions_of([west, west[..3] + west[2..] + west[..1]]).is_empty()
}

test "an outline has a junction where it touches itself or turns back" {
  spiked = path([(0, 0), (10, 0), (15, 1), (20, 0), (15, 1), (10, 0), (0, 10)])
  expect junctions_of([spiked]) == Set.of(path([(10, 0), (20, 0)]))
}

test "a corner on a neighbor's edge is a junction, and so are that edge's ends" {
  south = path([(4, 0), (0, -9), (9, -9)])
  expect junctions_of([west, south]) == Set.of(path([(0, 0), (4, 0), (10, 0)]))
}

test "a straight run counts as one edge" {
  north = path([(3, 0), (6, 0), (10, 0), (5, 9), (0, 0)])
  south = path([(4, 0), (0, -9), (9, -9)])
  expect junctions_of([north, south]) == Set.of(path([(0, 0), (4, 0), (10, 0)]))
}

test "a corner on a shared edge is found, whichever outline comes first" {
  outlines = [west, west.reversed(), path([(4, 0), (0, -9), (9, -9)])]
  first = each(0..3)
  expect junctions_of(outlines[first..] + outlines[..first])
    == Set.of(path([(0, 0), (4, 0), (10, 0)]))
}

test "a spike's tip is a junction even if its two sides have different points" {
  spiked = path([(1, 0), (1, 2), (0, 2), (0, 0), (0, 1), (0, 2)])
  expect junctions_of([spiked]) == Set.of(path([(0, 2), (0, 0)]))
}

test "corners on edges are found among strips that are too crowded to search one by one" {
  // Each strip's roof has a peak, which stops one short of the next strip's floor or else touches
  // it.
  strips = List.filled_by(400, row => {
    peak = (1 + row * 7919 % 99_991, 2 * row + if row % 3 == 0 { 2 } else { 1 })
    path([(0, 2 * row), (100_003, 2 * row), peak])
  })

  expected =
    List.filled_by(133, k => [strips[3 * k][2], strips[3 * k + 1][0], strips[3 * k + 1][1]])
  expect junctions_of(each(strips, strips.reversed()))
    == Set.of(expected.flat_map(three => copy three[..]))
}
