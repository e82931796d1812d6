// Finds the places where borders meet or part.
//
// At any other place, every outline that visits it passes between the same two neighbors. So the
// junctions cut the outlines into stretches, and a stretch is either shared whole or not at all.

import ./geometry { Point, Segment }
import ./places { Place, Places, Ring }

// What the outlines that visit a place do there.
type Role = straight | bend | junction

// The places on either side of a visit, in an order that doesn't depend on the ring's direction.
type Sides { low: Place, high: Place }

// Returns whether each place is a junction.
pub fn find(all_places: Places, rings: [Ring]) -> List<Bool> {
  var roles = List.filled(all_places.count(), Role.straight)
  var first_sides: List<Sides?> = List.filled(all_places.count(), none)
  for ring in rings { classify(ring, edit first_sides, edit roles) }
  var is_searched = List.filled(all_places.count(), false)
  for ring in rings {
    mark_t_junctions(ring, all_places, edit is_searched, edit roles)
  }

  roles.map(role => role == :junction)
}

// Compares each of the ring's visits with the first that was made to the same place.
fn classify(ring: Ring, edit first_sides: [Sides?], edit roles: [Role]) {
  positions = visits(ring)
  for i, position in positions {
    previous = positions[if i == 0 { positions.size - 1 } else { i - 1 }]
    next = positions.get(i + 1) else positions[0]
    (before, place, after) = (ring.place(previous), ring.place(position), ring.place(next))
    sides = Sides { low: min(before, after), high: max(before, after) }
    if first_sides[place] is none {
      first_sides[place] = sides
      roles[place] = role_of_turn(ring.point(previous), ring.point(position), ring.point(next))
    } else if first_sides[place] != sides {
      roles[place] = :junction
    }
  }
}

fn role_of_turn(before: Point, point: Point, after: Point) -> Role {
  arrival = Segment { from: before, to: point }
  if not arrival.is_in_line(after) { return :bend }

  // An outline that turns right back is its own neighbor, and their border ends here.
  shortcut = Segment { from: before, to: after }
  if shortcut.passes_through(point) { :straight } else { :junction }
}

// Returns the position of each visit. A point that's repeated, or closes its ring, is still one.
fn visits(ring: Ring) -> List<Size> {
  var positions = List<Size>()
  for position, place in ring.places {
    if place != ring.place(position + 1) { positions.push(position) }
  }

  never_moves = positions.is_empty() and not ring.places.is_empty()
  if never_moves { [0] } else { positions }
}

// Where a corner lies partway along one of the ring's straight runs, the ring has no point there to
// keep. The two only stay in touch if neither moves, so the corner and the run's ends are pinned.
fn mark_t_junctions(ring: Ring, all_places: Places, edit is_searched: [Bool], edit roles: [Role]) {
  var from = ring.places.find_last_where(place => roles[place] != :straight) else return
  for to, place in ring.places {
    if roles[place] == :straight { continue }

    // Only two runs meet at a bend, so an earlier ring that passed it has searched both.
    if roles[place] == :junction or not is_searched[place] {
      for touching in all_places.inside(ring.shortcut(from, to)) {
        if roles[touching] == :straight { continue }
        for pinned in [ring.place(from), touching, place] { roles[pinned] = :junction }
      }
    }

    from = to
  }

  for place in ring.places { is_searched[place] = true }
}
