// Finds the outlines that go around others, for many of both at once.
//
// It halves the inner ones again and again, and each half only tries the outer ones that are near.

import ./geometry { Point }
import ./places { Place, Ring }
import ./regions { Frame }
import ./shortcuts { Shortcut }

// These are the numbers of two rings.
pub data Enclosure { outer: Size, inner: Size }

pub spec fn are_below(found: [Enclosure], count: Int) -> Bool {
  every enclosure in found { enclosure.outer < count and enclosure.inner < count }
}

// The shortcut goes all the way around the ring. It's none once something is found inside.
type Outer { ring: Size, shortcut: Shortcut? }
type Inner { ring: Size, first: Point, place: Place }

// Returns each of the `outers` that goes around every point of one of the `inners`, with one of
// those. The two have no point in common, and an empty ring is neither around nor inside anything.
pub fn find(rings: [Ring], outers: [Size], inners: [Size]) -> List<Enclosure> {
  proved require every k in outers { k < rings.size }
  proved require every k in inners { k < rings.size }
  claim are_below(result, rings.size)

  if outers.is_empty() or inners.is_empty() { return [] }
  var around = outers.map(k => Outer { ring: k, shortcut: closed_shortcut(rings[k].points) })
  var inside = List<Inner>()
  for k in inners {
    first = rings[k].points.first() else continue
    inside.push(Inner { ring: k, first, place: rings[k].places[0] })
  }

  // Places with close numbers are mostly close on the map, so each half is one region.
  inside.sort_by_int(inner => inner.place)
  var found = List<Enclosure>()
  search(rings, edit around, List.filled_by(around.size, i => Size(i)), inside, edit found)
  found
}

fn closed_shortcut(outline: [Point]) -> Shortcut? { Shortcut(outline + [try outline.first()]) }

// Tries the outers that have these indexes.
fn search(
  rings: [Ring],
  edit outers: [Outer],
  indexes: [Size],
  inners: [Inner],
  edit found: List<Enclosure>,
) {
  proved require every i in indexes { i < outers.size }
  proved require every inner in inners { inner.ring < rings.size }
  proved require every outer in outers { outer.ring < rings.size }
  proved require are_below(found, rings.size)
  claim are_below(found, rings.size) and every outer in outers { outer.ring < rings.size }
  decreases inners.size

  if inners.is_empty() { return }
  frame = Frame.around(inners.map(inner => inner.first))
  band = frame.across()

  // An outer that has no edge among these points goes around all of them or none.
  near = indexes.filter(i => {
    shortcut = outers[i].shortcut else return false
    frame.has(shortcut.segment.from)
      or shortcut.is_blocked_by(inners[0].first)
      or shortcut.any_edge_near(frame, band, _ => true)
  })

  if near.is_empty() { return }
  if inners is [inner] {
    inside = closed_shortcut(rings[inner.ring].points) else return
    for i in near {
      shortcut = outers[i].shortcut else continue
      if not shortcut.goes_around(inside) { continue }
      found.push(Enclosure { outer: outers[i].ring, inner: inner.ring })
      outers[i].shortcut = none
    }

    return
  }

  middle = inners.size / 2
  search(rings, edit outers, near, inners[..middle], edit found)
  search(rings, edit outers, near, inners[middle..], edit found)
}
