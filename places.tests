import ./helpers { path, point }

test "two points have the same place only if they're equal" (a: List<Point>, b: List<Point>) {
  places = Places([a, b + a])
  first = places.ring(a)
  second = places.ring(b + a)
  expect places.count() == Set.of(a + b).size
  for i, place in first.places {
    expect place < places.count()
    for j, other in second.places { expect (place == other) == (a[i] == second.points[j]) }
  }
}

test "a code grows with either coordinate" (a: i32, b: i32, other: i32) {
  expect (a < b) == (z_order(point(a, other)) < z_order(point(b, other)))
  expect (a < b) == (z_order(point(other, a)) < z_order(point(other, b)))
}
