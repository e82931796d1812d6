// Finds the places where borders meet or part.
//
// At any other place, every outline that visits it passes between the same two neighbors. So the
// junctions cut the outlines into stretches, and a stretch is either shared whole or not at all.

part proofs/junctions

import ./geometry { Point, Segment, lies_inside }
import ./junction_rules {
  corners_in, following, is_corner, is_junction, is_meeting, is_run, is_same_pair, is_same_turn,
  is_t_junction, passes, point_after, point_before, stays_put, takes_a_step, turns_back, wrapped,
}
import ./places { Place, Places, Ring }
import ./shape_rules { are_consecutive }
import ./sieve { Corner, Run }

// What the outlines that visit a place do there.
type Role = straight | bend | junction

// The places on either side of a visit, in an order that doesn't depend on the ring's direction.
type Sides { low: Place, high: Place }

// Searching along a run is quickest unless many places lie near it, as they do among narrow strips.
// So searches that take more than the usual probes draw on a budget for the whole map, and once
// that's spent, the other long runs are left for the sieve.
const usual_probes = 128
const budget_per_place = 4

// A shared run is only taken up once: `ends` has the end of the last that began at each place.
type Searches { ends: List<Place>, budget: Int, for_sieve: List<Run> } where budget >= 0

// Returns whether each place is a junction.
pub fn find(all_places: Places, rings: [Ring]) -> List<Bool> {
  proved require all_places.has_rings(rings)
  claim result.size == all_places.count()
  claim every place in 0..result.size {
    result[place] == is_junction(all_places.outlines, all_places.point(place))
  }

  var roles = roles_by_turns(all_places, rings)
  var searches = Searches {
    ends: List.filled_by(all_places.count(), place => Place(place)),
    budget: budget_per_place * all_places.count(),
    for_sieve: [],
  }

  for k, ring in rings {
    invariant are_justified(all_places, roles) and searches.are_sound(all_places, roles)
    invariant every done in rings[..k] { covers_runs(all_places, done, searches.for_sieve, roles) }

    mark_t_junctions(ring, all_places, edit searches, edit roles)
  }

  spec (waiting, searched_roles) = (searches.for_sieve, roles)
  pin_by_sieve(take searches.for_sieve, all_places, edit roles)
  proof none_is_waiting(all_places, waiting, searched_roles, roles)
  prove every ring in rings { pins_runs(all_places, ring, roles) }
  prove every place in 0..roles.size {
    if is_t_junction(all_places.outlines, all_places.point(place)) { roles[place] == :junction }
  } by {
    t_junction_is_pinned(all_places, rings, roles, place)
  }

  roles.map(role => role == :junction)
}

// Returns each place's role, going only by the outlines that have a point there.
fn roles_by_turns(all_places: Places, rings: [Ring]) -> List<Role> {
  proved require all_places.has_rings(rings)
  claim result.size == all_places.count()
  claim every place in 0..result.size {
    result[place] == role_at(all_places.outlines, all_places.point(place))
  }

  var roles = List.filled(all_places.count(), Role.straight)
  var first_sides: List<Sides?> = List.filled(all_places.count(), none)
  for ring in rings { classify(ring, all_places, edit first_sides, edit roles) }

  prove every place in 0..roles.size {
    roles[place] == role_at(all_places.outlines, all_places.point(place))
  } by {
    role_is_final(all_places, rings, first_sides, roles, place)
  }

  roles
}

// Compares each of the ring's visits with the first that was made to the same place.
fn classify(ring: Ring, all_places: Places, edit first_sides: [Sides?], edit roles: [Role]) {
  proved require all_places.has_ring(ring)
  proved require is_sound(all_places, first_sides, roles)
  claim is_sound(all_places, first_sides, roles)
  claim has_noted(all_places, ring, first_sides, roles)
  claim forgets_nothing(old first_sides, old roles, first_sides, roles)

  proof all_places.are_distinct()
  positions = visits(ring)
  for i, position in positions {
    invariant is_sound(all_places, first_sides, roles)
    invariant every done in positions[..i] {
      has_noted_visit(all_places, ring, done, first_sides, roles)
    }

    previous = positions[if i == 0 { positions.size - 1 } else { i - 1 }]
    next = positions.get(i + 1) else positions[0]
    (before, place, after) = (ring.place(previous), ring.place(position), ring.place(next))
    sides = Sides { low: min(before, after), high: max(before, after) }
    proof sides_of_visit(ring.points, positions, i)
    prove all_places.point(after) == point_after(ring.points, position)
    prove passes(
      all_places.outlines,
      all_places.point(sides.low),
      all_places.point(place),
      all_places.point(sides.high),
    )
    if first_sides[place] is none {
      first_sides[place] = sides
      roles[place] = role_of_turn(ring.point(previous), ring.point(position), ring.point(next))
    } else if first_sides[place] != sides {
      prove is_meeting(all_places.outlines, all_places.point(place))
      roles[place] = :junction
    }
  }

  prove every i in 0..ring.points.size {
    has_noted_visit(all_places, ring, i, first_sides, roles)
  } by {
    belongs_to_a_visit(ring.points, positions, i)
  }
}

fn role_of_turn(before: Point, point: Point, after: Point) -> Role {
  claim if before != point or after == point { result == turn_role(before, point, after) }

  arrival = Segment { from: before, to: point }
  if not arrival.is_in_line(after) { return :bend }

  // An outline that turns right back is its own neighbor, and their border ends here.
  across = Segment { from: before, to: after }
  if across.passes_through(point) { :straight } else { :junction }
}

// Returns the position of each visit. A point that's repeated, or closes its ring, is still one.
fn visits(ring: Ring) -> List<Size> {
  claim are_visits(ring.places, result)

  var positions = List<Size>()
  for position, place in ring.places {
    invariant are_moves(ring.places, position, positions)

    if place != ring.place(position + 1) { positions.push(position) }
  }

  never_moves = positions.is_empty() and not ring.places.is_empty()
  if never_moves { [0] } else { positions }
}

// Where a corner lies partway along one of the ring's straight runs, the ring has no point there to
// keep. The two only stay in touch if neither moves, so the corner and the run's ends are pinned.
fn mark_t_junctions(ring: Ring, all_places: Places, edit searches: Searches, edit roles: [Role]) {
  proved require all_places.has_ring(ring)
  proved require are_justified(all_places, roles) and searches.are_sound(all_places, roles)
  claim are_justified(all_places, roles) and searches.are_sound(all_places, roles)
  claim only_pins(old roles, roles) and covers_runs(all_places, ring, searches.for_sieve, roles)
  claim covers_no_less(all_places, old searches.for_sieve, old roles, searches.for_sieve, roles)

  spec corners = corners_in(all_places.outlines, ring.points)
  prove every i in 0..corners.size { corners[i] == (roles[ring.places[i]] != :straight) }
  var from = ring.places.find_last_where(place => roles[place] != :straight) else return
  for to, end in ring.places {
    invariant are_justified(all_places, roles) and searches.are_sound(all_places, roles)
    invariant is_last_before(corners, from, to)
    invariant every b in 0..to {
      every a in 0..corners.size {
        if corners[b] and is_last_before(corners, a, b) {
          covers_run(all_places, ring.places[a], ring.places[b], searches.for_sieve, roles)
        }
      }
    }

    if roles[end] == :straight { continue }
    start = ring.places[from]
    if searches.ends[start] != end and searches.ends[end] != start {
      prove are_consecutive(corners, from, if from < to { to } else { to + corners.size })
      searches.take_up(Run { segment: ring.segment(from, to), start, end }, all_places, edit roles)
    }

    proof covers_either_way(all_places, start, end, searches.for_sieve, roles)
    from = to
  }

  prove every a in 0..corners.size {
    every b in a + 1..=a + corners.size {
      if are_consecutive(corners, a, b) { is_last_before(corners, a, wrapped(corners.size, b)) }
    }
  }
}

// Searches along the run now, or leaves it for the sieve.
fn Searches.take_up(edit self, run: Run, all_places: Places, edit roles: [Role]) {
  proved require are_justified(all_places, roles) and @are_sound(all_places, roles)
  proved require is_real_run(all_places, run)
  claim are_justified(all_places, roles) and @are_sound(all_places, roles)
  claim only_pins(old roles, roles)
    and covers_run(all_places, run.start, run.end, @for_sieve, roles)
  claim covers_no_less(all_places, old @for_sieve, old roles, @for_sieve, roles)

  // A search takes at most two probes for each step.
  if @budget == 0 and 2 * run.segment.lattice().steps > usual_probes {
    @for_sieve.push(run)
  } else {
    found = all_places.inside(run.segment)
    pin_corners_on(run, found.places, all_places, edit roles)
    if found.probes > usual_probes { @budget = max(@budget - found.probes, 0) }
  }

  @ends[run.start] = run.end
}

// Pins each corner that's inside the run, and then also the places at the run's ends.
fn pin_corners_on(run: Run, inside: [Place], all_places: Places, edit roles: [Role]) {
  proved require are_justified(all_places, roles) and is_real_run(all_places, run)
  proved require every place in inside { place < roles.size }
  proved require every place in 0..roles.size {
    inside.has(place) == lies_inside(all_places.point(place), run.segment.from, run.segment.to)
  }

  claim are_justified(all_places, roles)
  claim only_pins(old roles, roles) and pins_run(all_places, run.start, run.end, roles)

  for i, touching in inside {
    invariant every done in inside[..i] {
      roles[done] == :straight
        or roles[run.start] == :junction
          and roles[done] == :junction
          and roles[run.end] == :junction
    }

    if roles[touching] == :straight { continue }
    for pinned in [run.start, touching, run.end] { roles[pinned] = :junction }
  }
}

// Does the same for all of these runs at once.
fn pin_by_sieve(take runs: List<Run>, all_places: Places, edit roles: [Role]) {
  proved require are_justified(all_places, roles)
  proved require every run in runs { is_real_run(all_places, run) }
  claim are_justified(all_places, roles) and only_pins(old roles, roles)
  claim every run in old runs { pins_run(all_places, run.start, run.end, roles) }

  if runs.is_empty() { return }
  corners = corners_among(all_places, roles)
  var is_contact = List.filled(roles.size, false)
  sieve.mark_contacts(corners, runs, edit is_contact)
  for place in 0..roles.size {
    if is_contact[place] { roles[place] = :junction }
  }

  prove every place in 0..roles.size {
    if is_contact[place] {
      is_corner(all_places.outlines, all_places.point(place))
        and is_t_junction(all_places.outlines, all_places.point(place))
    }
  }
}

fn corners_among(all_places: Places, roles: [Role]) -> List<Corner> {
  proved require roles.size == all_places.count()
  claim every corner in result {
    corner.place < roles.size
      and roles[corner.place] != :straight
      and corner.point == all_places.point(corner.place)
  }

  claim every place in 0..roles.size {
    if roles[place] != :straight {
      any corner in result { corner.place == place }
    }
  }

  var corners = List<Corner>()
  for place, role in roles {
    if role != :straight {
      corners.push(Corner { point: all_places.point_of(place), place })
    }
  }

  corners
}
