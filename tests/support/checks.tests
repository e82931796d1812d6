// Compares a map with what's left of it, by the rules in NOTES.md. This shares nothing with the
// library.

import ./models { goes_around }
import ./plane {
  Point, adjacent_points, contact, contacts, direction, doubled_area, edges, has_area, is_simple,
  is_within, lies_on, passes_over, segment_of, stretches, touches, winding, without_repeats,
}

pub fn expect_rules_between(before: [List<Point>], after: [List<Point>], tolerance: u32) {
  kept = Set.of(after.flat_map(outline => copy outline))
  for k, outline in before {
    // What any outline keeps, they all keep, and in their own order.
    expect without_repeats(after[k]) == without_repeats(outline.filter(point => kept.has(point)))
    expect (after[k].first() == after[k].last()) == (outline.first() == outline.last())
    expect if has_area(outline) { has_area(after[k]) } else { outline.all(p => kept.has(p)) }
    for i, point in outline {
      if kept.has(point) { continue }
      expect adjacent_points(before, point).size == 2
      onward = (outline[i..] + outline[..i]).filter(other => kept.has(other))
      expect is_within(point, onward[onward.size - 1], onward[0], tolerance)
    }
  }
}

pub fn expect_contacts_between(before: [List<Point>], after: [List<Point>]) {
  for j, outline in before {
    for point in outline {
      adjacent = adjacent_points(before, point).keys()
      is_straight = adjacent is [a, b] and lies_on(point, a, b)
      for k, neighbor in before {
        for (a, b) in edges(neighbor) {
          only_crosses = is_straight and doubled_area(a, b, adjacent[0]) != 0
          if point == a or point == b or only_crosses or not lies_on(point, a, b) { continue }
          expect touches(after[j], point) and touches(after[k], point)
        }
      }
    }
  }
}

pub fn expect_no_tangle(before: [List<Point>], after: [List<Point>]) {
  kept = Set.of(after.flatten())
  for k, outline in before {
    for point in kept { expect winding(after[k], point) == winding(outline, point) }
    if is_simple(outline) { expect direction(after[k]) == direction(outline) }
  }

  paths = stretches(before, kept)
  for i, one in paths {
    for other in paths[..i] {
      met = contacts(one, other) else continue
      if met.all(point => kept.has(point)) {
        expect contact(segment_of(one), segment_of(other)) == met
      }
    }
  }
}

// Apart from the needed points, one is only kept in a stretch that has something in its way.
pub fn expect_no_waste(before: [List<Point>], after: [List<Point>], needed: Set<Point>) {
  kept = Set.of(after.flatten())
  expect kept.has_all(needed)
  paths = stretches(before, needed)
  for path in paths {
    inner = path[1..path.size - 1]
    if not inner.any(point => kept.has(point)) { continue }
    (from, to) = segment_of(path)
    falls_onto = from != to and paths.any(other => {
      (a, b) = segment_of(other)
      other != path and lies_on(from, a, b) and lies_on(to, a, b)
    })

    turns_round = from == to and before.any(outline => {
      without = outline.filter(point => kept.has(point) and not inner.has(point))
      outline.has(inner[0]) and direction(without) != direction(outline)
    })

    expect passes_over(path, kept) or falls_onto or turns_round
  }
}

// A stretch of the zoom before only gains a point if it strays, or a survivor is now in its way.
pub fn expect_no_waste_since(
  map: [List<Point>],
  earlier: Set<Point>,
  shown: Set<Point>,
  tolerance: u32,
) {
  for path in stretches(map, earlier) {
    if not path[1..path.size - 1].any(point => shown.has(point)) { continue }
    (from, to) = segment_of(path)
    strays = path.any(point => not is_within(point, from, to, tolerance))
    expect strays or passes_over(path, shown)
  }
}

// No outline that's shown had a point in common with one that's hidden, or was inside it.
pub fn expect_no_harm(map: [List<Point>], after: [List<Point>]) {
  for j, hidden in map {
    for k, shown in map {
      if not after[j].is_empty() or after[k].is_empty() { continue }
      expect not shown.any(point => hidden.has(point)) and not goes_around(hidden, shown)
    }
  }
}
