// Hides the specks of generated maps, and checks which they are, and that it does no harm.

import random
import ./support/calls { extracted, ranked, ranked_hiding }
import ./support/checks { expect_no_harm }
import ./support/maps { Cell, archipelago, crowded_map, tolerances_below, vast_crowded_map }
import ./support/models { goes_around, have_junctions, is_speck }
import ./support/plane { Point, has_area }

fn expect_sound_hiding(map: [List<Point>], tolerances: [u32]) {
  ranks = ranked_hiding(map, tolerances)
  usual = ranked(map, tolerances)
  for zoom, tolerance in tolerances {
    after = extracted(map, ranks, zoom)
    expect_no_harm(map, after)
    for k, outline in extracted(map, usual, zoom) {
      expect after[k] == outline or after[k].is_empty() and is_speck(map[k], tolerance)
    }
  }

  var staying = List<List<Point>>()
  for k, has_junction in have_junctions(map) {
    if has_junction or not has_area(map[k]) { staying.push(map[k]) }
  }

  for k, outline in map {
    is_held = staying.any(other => other == outline or goes_around(outline, other))
    first = tolerances.find_where(tolerance => is_held or not is_speck(outline, tolerance)) else 255
    expect ranks[k] == usual[k].map(rank => max(rank, u8(first)))
  }
}

test "an archipelago's specks are hidden soundly" (seed: u32) {
  var rng = random.new(seed)
  map = archipelago(edit rng)
  expect_sound_hiding(map, tolerances_below(120, edit rng))
}

test "a crowded map's specks are hidden soundly" (seed: u32) {
  var rng = random.new(seed)
  map = crowded_map(edit rng)
  expect_sound_hiding(map, tolerances_below(40, edit rng))
}

test "specks are hidden soundly in a map that spans the whole range" (seed: u32) {
  var rng = random.new(seed)
  map = vast_crowded_map(edit rng)
  expect_sound_hiding(map, tolerances_below(1 << 32, edit rng))
}

test "specks are hidden soundly among any scribbles" (
  scribbles: List<List<(Cell, Cell)>>,
  seed: u32,
) {
  var rng = random.new(seed)
  map = scribbles.map(cells => {
    shift = rng.below(40)
    cells.map(((x, y)) => Point { x: x + shift, y })
  })

  expect_sound_hiding(map, tolerances_below(12, edit rng))
}
