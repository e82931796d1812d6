import random
import ./helpers { point }
import ./places { Places }
import ./selection

// Each side turns from the one before, and may list and repeat any number of points.
fn sides(scale: Int, edit rng: random.Rng) -> List<List<Point>> {
  var x = -100, y = 0
  List.filled_by(2 + rng.below(6), i => {
    slope = 2 * rng.below(2) - i % 2
    var side = List<Point>()
    for _ in 0..1 + rng.below(12) {
      (x, y) = (x + 1, y + slope)
      side.grow_by(1 + rng.below(3), point(x * scale, y * scale))
    }

    side
  })
}

// The search for tangles relies on this, since it only watches the corners.
test "splitting a bent stretch keeps none of its points but corners" (seed: u32) {
  var rng = random.new(seed)
  scale = each(1, 12_000_001)
  drawn = sides(scale, edit rng)
  corners = drawn[..drawn.size - 1].map(side => side[side.size - 1])
  outline = [point(-100 * scale, 0)] + drawn.flatten()
  all_places = Places([outline])
  rings = [all_places.ring(outline)]
  to = outline.size - drawn[drawn.size - 1].count(p => p == outline[outline.size - 1])
  expect Stretch { ring: 0, from: 0, to }.corners(rings) == corners

  var is_kept = List.filled(all_places.count(), false)
  selection.force_split(rings[0], 0, to, u32(rng.below(8) * scale), each(false, true), edit is_kept)
  for i, p in outline { expect corners.has(p) or not is_kept[rings[0].places[i]] }
}
