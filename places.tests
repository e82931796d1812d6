import ./helpers { path, point }

test "two points have the same place only if they're equal" (a: List<Point>, b: List<Point>) {
  places = Places([a, b + a])
  first = places.ring(a)
  second = places.ring(b + a)
  expect places.count() == Set.of(a + b).size
  for i, place in first.places {
    expect place < places.count() and places.point_of(place) == a[i]
    for j, other in second.places { expect (place == other) == (a[i] == second.points[j]) }
  }
}

test "a code grows with either coordinate" (a: i32, b: i32, other: i32) {
  expect (a < b) == (z_order(point(a, other)) < z_order(point(b, other)))
  expect (a < b) == (z_order(point(other, a)) < z_order(point(other, b)))
}

type Small = Int where -6 <= it <= 6

test "the places inside a segment are those that a scan finds" (pairs: List<(Small, Small)>) {
  points = pairs.map(((x, y)) => point(x, y))
  places = Places([points])
  ring = places.ring(points)
  for from in points {
    for to in points {
      var expected = Set<Place>()
      for i, p in points {
        (ax, ay, bx, by) = (from.x - p.x, from.y - p.y, to.x - p.x, to.y - p.y)
        if ax * by == ay * bx and ax * bx + ay * by < 0 { expected.add(ring.places[i]) }
      }

      expect Set.of(places.inside(Segment { from, to }).places) == expected
    }
  }
}

test "an edge across the whole plane is searched quickly" {
  (from, to) = (point(i32.min_value(), i32.max_value()), point(i32.max_value(), i32.min_value()))
  points = path([(70, -71), (70, -70)]) + [from, to]
  places = Places([points])
  expect places.inside(Segment { from, to }).places == [places.ring(points).places[0]]
}
