// Ranks generated maps, and holds every zoom to the same slow checks as a thinned map.

import random
import ./support/calls { extracted, ranked, thinned }
import ./support/checks {
  expect_contacts_between, expect_no_tangle, expect_no_waste_since, expect_rules_between,
}
import ./support/maps {
  Cell, crowded_map, districts, flower_outline, joined, tolerances_below, vast_crowded_map,
}
import ./support/plane { Point, direction, without_repeats }

fn expect_sound_zooms(map: [List<Point>], tolerances: [u32], edit rng: random.Rng) {
  ranks = ranked(map, tolerances)
  expect extracted(map, ranks, 0) == thinned(map, tolerances[0])
  expect extracted(map, ranks, 31) == extracted(map, ranks, tolerances.size - 1)
  var first_zooms = Map<Point, u8>()
  for zoom, tolerance in tolerances {
    after = extracted(map, ranks, zoom)
    expect_rules_between(map, after, tolerance)
    expect_contacts_between(map, after)
    expect_no_tangle(map, after)

    (earlier, shown) = (Set.of(first_zooms.keys()), Set.of(after.flatten()))
    expect shown.has_all(earlier)
    if zoom > 0 { expect_no_waste_since(map, earlier, shown, tolerance) }
    for point in shown.difference(earlier) { first_zooms[point] = u8(zoom) }

    request = List.filled_by(rng.below(map.size + 1), _ => rng.below(map.size))
    expect extracted(request.map(k => copy map[k]), request.map(k => copy ranks[k]), zoom)
      == request.map(k => copy after[k])
  }

  expect ranks == map.map(outline => outline.map(point => first_zooms.get(point) else 255))
}

test "every zoom of a crowded map keeps the rules" (seed: u32) {
  var rng = random.new(seed)
  map = crowded_map(edit rng)
  tolerances = tolerances_below(30, edit rng)
  expect_sound_zooms(map, tolerances, edit rng)
}

test "every zoom of a crowded map that spans the whole range keeps the rules" (seed: u32) {
  var rng = random.new(seed)
  map = vast_crowded_map(edit rng)
  tolerances = tolerances_below(1 << 32, edit rng)
  expect_sound_zooms(map, tolerances, edit rng)
}

test "every zoom of a grid whose borders may cross keeps the rules" (seed: u32) {
  set_time_limit(120s)
  var rng = random.new(seed)
  map = districts(30, 9, edit rng).map(sides => joined(sides, edit rng))
  tolerances = tolerances_below(60, edit rng)
  expect_sound_zooms(map, tolerances, edit rng)
}

test "every zoom of any scribbles keeps the rules" (
  scribbles: List<List<(Cell, Cell)>>,
  seed: u32,
) {
  set_time_limit(120s)
  var rng = random.new(seed)
  map = scribbles.map(cells => cells.map(((x, y)) => Point { x, y }))
  tolerances = tolerances_below(10, edit rng)
  expect_sound_zooms(map, tolerances, edit rng)
}

test "an outline that only touches itself keeps its direction at every zoom" (seed: u32) {
  var rng = random.new(seed)
  flower = flower_outline(edit rng)
  tolerances = tolerances_below(60, edit rng)
  expect_sound_zooms([flower], tolerances, edit rng)
  ranks = ranked([flower], tolerances)
  for zoom in 0..tolerances.size {
    expect direction(extracted([flower], ranks, zoom)[0]) == direction(flower)
  }
}

// There are only four points to choose from, so outlines often close and repeat them.
test "any bytes will do for ranks" (seed: u32) {
  var rng = random.new(seed)
  map = List.filled_by(8, _ => {
    List.filled_by(rng.below(7), _ => Point { x: rng.below(2), y: rng.below(2) })
  })

  ranks = map.map(outline => outline.map(_ => u8(rng.below(256) >> rng.below(8))))
  zoom = rng.below(32)
  for k, outline in extracted(map, ranks, zoom) {
    var expected = List<Point>()
    for i, point in map[k] {
      if ranks[k][i] <= zoom { expected.push(point) }
    }

    expected = without_repeats(expected)
    if expected.size > 1 and map[k].first() == map[k].last() { expected.push(expected[0]) }
    expect outline == expected
  }
}
