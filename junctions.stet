// Finds the places where borders meet or part.
//
// At any other place, every outline that visits it passes between the same two neighbors. So the
// junctions cut the outlines into stretches, and a stretch is either shared whole or not at all.

import ./places { Place, Places, Ring }

// The places on either side of a visit, in an order that doesn't depend on the ring's direction.
type Sides { low: Place, high: Place }

// Returns whether each place is a junction.
pub fn find(all_places: Places, rings: [Ring]) -> List<Bool> {
  var is_junction = List.filled(all_places.count(), false)
  var last_sides: List<Sides?> = List.filled(all_places.count(), none)
  for ring in rings {
    visits = without_repeats(ring.places)
    for i, place in visits {
      before = visits[if i == 0 { visits.size - 1 } else { i - 1 }]
      after = visits.get(i + 1) else visits[0]
      sides = Sides { low: min(before, after), high: max(before, after) }
      turns_back = before == after
      forks = last_sides[place] is some(earlier) and earlier != sides
      if turns_back or forks { is_junction[place] = true }
      last_sides[place] = sides
    }
  }

  is_junction
}

// A point that's repeated, or that closes its ring, is still one visit.
fn without_repeats(ring: [Place]) -> List<Place> {
  var visits = copy ring
  visits.dedup()
  if visits.size > 1 and visits.first() == visits.last() { _ = visits.pop() }
  visits
}
