import ./helpers { point }

type Small = Int where -6 <= it <= 6
type Margin = u32 where it <= 3

fn at(pair: (Small, Small)) -> Point { point(pair.0, pair.1) }

test "a frame is near a triangle that has one of its points, or could be moved to" (
  corners: [(Small, Small); 3],
  inside: (Small, Small),
  other: (Small, Small),
  margin: Margin,
) {
  triangle = [at(corners[0]), at(corners[1]), at(corners[2])]
  frame = Frame.around([at(inside), at(other)])
  moved = point(inside.0 + each(-1, 1) * margin, inside.1 + each(-1, 1) * margin)
  areas =
    [0, 1, 2].map(i => Segment { from: triangle[i], to: triangle[(i + 1) % 3] }.area_with(moved))
  is_covered = Frame.around(triangle).has(moved)
    and (areas.all(area => area >= 0) or areas.all(area => area <= 0))
  expect frame.is_near(triangle, margin) or not is_covered
}

test "a frame beside a slanting triangle isn't near it" {
  triangle = [point(0, 0), point(100, 100), point(40, 60)]
  frame = Frame.around([point(60, 40), point(90, 0)])
  expect not frame.is_near(triangle, 9)
  expect frame.is_near(triangle, 10)
}

test "a band has just the levels that it was widened to" {
  var band = Band.empty(Segment { from: point(0, 0), to: point(2, 1) }.direction())
  expect not band.has(point(0, 0))
  for corner in [point(0, 0), point(0, 3)] { band.widen_to(corner) }

  expect band.has(point(200, 103)) and not band.has(point(200, 104))
  expect not band.is_near([point(0, 6), point(0, 9), point(-5, 6)], 1)
  expect band.is_near([point(0, 6), point(0, 9), point(-5, 6)], 2)
}
