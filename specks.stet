// Decides when each outline first appears, if those that are too small to see are hidden.
//
// Hiding a speck that has a junction would remove that, and could open a gap beside a neighbor.
// Hiding one around an outline that's shown would leave that on the wrong side. So those are held
// in view. Any other shares all its points or none, as an enclave does with its hole, so it's
// hidden along with every outline that has one of them.

part proofs/specks

import ./enclosures { Enclosure }
import ./geometry { Point, Segment }
import ./junction_rules { is_junction, shares_all_or_none }
import ./places { Places, Ring }
import ./regions { Frame }
import ./selection { only_adds }
import ./shape_rules { has_three_corners }
import ./speck_rules {
  first_visible, is_held_in_view, is_speck, spans_at_most, surrounds_a_survivor,
}
import ./stretches { Stretch }
import ./topology { Topology }
import ./zooms

pub spec fn are_rightly_held(all_places: Places, is_held: [Bool]) -> Bool {
  every place in 0..is_held.size {
    if is_held[place] {
      is_held_in_view(all_places.outlines, all_places.point(place))
    }
  }
}

// Returns whether each place is a junction, or is on a speck around a ring that must stay.
pub fn places_to_hold(topology: Topology, first_tolerance: u32) -> List<Bool> {
  claim only_adds(topology.is_pinned, result) and are_rightly_held(topology.places, result)

  rings = topology.rings
  stays = rings.map(ring => must_stay(ring, topology.is_pinned))
  var free = List<Size>(), staying = List<Size>()
  for k, ring in rings {
    // A larger ring is never a speck, and doesn't fit inside one.
    if extent(ring.points) > first_tolerance { continue }
    if stays[k] { staying.push(k) } else { free.push(k) }
  }

  var is_held = copy topology.is_pinned
  for enclosure in enclosures.find(rings, free, staying) {
    // Confirming what the search found is what proves that no speck is held for nothing.
    if not stays[enclosure.inner] or not starts_inside(enclosure, rings) { continue }
    outer = rings[enclosure.outer]
    prove surrounds_a_survivor(topology.places.outlines, outer.points)

    for place in outer.places { is_held[place] = true }
  }

  is_held
}

// Returns true if the outer ring goes around the inner one's first point.
fn starts_inside(enclosure: Enclosure, rings: [Ring]) -> Bool {
  proved require enclosure.outer < rings.size and enclosure.inner < rings.size

  first = rings[enclosure.inner].points.first() else return false
  size = rings[enclosure.outer].points.size
  size > 0 and Stretch { ring: enclosure.outer, from: 0, to: size }.sweeps(rings, first)
}

pub spec fn first_shown(ring: Ring, is_held: [Bool], tolerances: [u32]) -> Int {
  if ring.kept(is_held).has(true) { 0 } else { first_visible(ring.points, tolerances) }
}

// Returns the first zoom at which the ring isn't hidden. That's 0 if one of its places is held.
pub fn first_zoom(ring: Ring, is_held: [Bool], tolerances: [u32]) -> u8 {
  proved require ring.fits(is_held) and 1 <= tolerances.size <= zooms.max_count
  claim result == first_shown(ring, is_held, tolerances)

  size = extent(ring.points)
  first = tolerances.find_where(tolerance => size > tolerance)
  if first == 0 or must_stay(ring, is_held) { return 0 }
  if first is some(zoom) { u8(zoom) } else { zooms.never_shown }
}

// Returns true if the ring is shown however small it is.
fn must_stay(ring: Ring, is_held: [Bool]) -> Bool {
  proved require ring.fits(is_held)

  ring.places.any(place => is_held[place]) or is_flat(ring.points)
}

// Returns the greater of the outline's width and height.
fn extent(outline: [Point]) -> Int {
  claim every limit: u32 { (result <= limit) == spans_at_most(outline, limit) }

  Frame { low, high } = Frame.around(outline)
  max(Int(high.x) - low.x, Int(high.y) - low.y)
}

// Returns true if the outline has no three corners.
fn is_flat(outline: [Point]) -> Bool {
  claim result == not has_three_corners(outline)

  from = outline.first() else return true
  to = outline.first_where(point => point != from) else return true
  outline.all(point => Segment { from, to }.is_in_line(point))
}
