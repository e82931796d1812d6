// Why the junctions that are found are exactly the map's.

part of junctions

spec fn role_at(outlines: [List<Point>], p: Point) -> Role {
  if is_meeting(outlines, p) {
    :junction
  } else if is_corner(outlines, p) {
    :bend
  } else {
    :straight
  }
}

spec fn turn_role(before: Point, p: Point, after: Point) -> Role {
  claim result
    == if turns_back(after, p, before) {
      Role.junction
    } else if lies_inside(p, after, before) {
      Role.straight
    } else {
      Role.bend
    }

  if turns_back(before, p, after) {
    :junction
  } else if lies_inside(p, before, after) {
    :straight
  } else {
    :bend
  }
}

// All that has been noted so far is true of the outlines.
spec fn is_sound(all_places: Places, first_sides: [Sides?], roles: [Role]) -> Bool {
  first_sides.size == all_places.count()
    and roles.size == all_places.count()
    and every place in 0..roles.size {
      is_sound_at(all_places, place, first_sides[place], roles[place])
    }
}

spec fn is_sound_at(all_places: Places, place: Int, first: Sides?, role: Role) -> Bool {
  sides = first else return role == :straight
  (low, p, high) =
    (all_places.point(sides.low), all_places.point(place), all_places.point(sides.high))
  sides.low <= sides.high < all_places.count()
    and passes(all_places.outlines, low, p, high)
    and if role == :junction {
      is_meeting(all_places.outlines, p)
    } else {
      role == turn_role(low, p, high)
    }
}

spec fn has_noted(all_places: Places, ring: Ring, first_sides: [Sides?], roles: [Role]) -> Bool {
  every i in 0..ring.points.size { has_noted_visit(all_places, ring, i, first_sides, roles) }
}

// Either the ring's point i is marked as a junction, or it's passed just as it first was.
spec fn has_noted_visit(
  all_places: Places,
  ring: Ring,
  i: Int,
  first_sides: [Sides?],
  roles: [Role],
) -> Bool {
  place = ring.places.get(i) else return false
  place < first_sides.size
    and place < roles.size
    and first_sides[place] is some(sides)
    and (roles[place] == :junction
      or is_same_pair(
        all_places.point(sides.low),
        all_places.point(sides.high),
        point_before(ring.points, i),
        point_after(ring.points, i),
      ))
}

spec fn forgets_nothing(
  old_sides: [Sides?],
  old_roles: [Role],
  first_sides: [Sides?],
  roles: [Role],
) -> Bool {
  old_sides.size == first_sides.size == old_roles.size == roles.size
    and every place in 0..roles.size {
      if old_sides[place] is not none {
        first_sides[place] == old_sides[place]
          and (roles[place] == old_roles[place] or roles[place] == :junction)
      }
    }
}

proof fn role_is_final(
  all_places: Places,
  rings: [Ring],
  first_sides: [Sides?],
  roles: [Role],
  place: Int,
) {
  require all_places.has_rings(rings),
    is_sound(all_places, first_sides, roles),
    0 <= place < roles.size
  require every ring in rings { has_noted(all_places, ring, first_sides, roles) }
  claim roles[place] == role_at(all_places.outlines, all_places.point(place))

  all_places.are_distinct()
  spec p = all_places.point(place)

  prove every a: Point {
    every b: Point {
      if passes(all_places.outlines, a, p, b) {
        first_sides[place] is some(sides)
          and (roles[place] == :junction
            or is_same_pair(all_places.point(sides.low), all_places.point(sides.high), a, b))
      }
    }
  }
}

// `positions` are those before `end` whose item differs from the next, in order.
spec fn are_moves<T: Exact>(items: [T], end: Int, positions: [Size]) -> Bool {
  end <= items.size
    and (every i in 0..positions.size {
      positions[i] < end and every j in i + 1..positions.size { positions[i] < positions[j] }
    })
    and every at in 0..end {
      positions.has(at) == not identical(items[at], items[following(items.size, at)])
    }
}

spec fn are_visits<T: Exact>(items: [T], positions: [Size]) -> Bool {
  never_moves = items.size > 0 and every at in 0..items.size { identical(items[at], items[0]) }
  if never_moves { positions == [0] } else { are_moves(items, items.size, positions) }
}

// Every position after the previous visit, up to visit i, is part of visit i.
proof fn is_part_of_visit(outline: [Point], positions: [Size], at: Int, i: Int) {
  require are_moves(outline, outline.size, positions),
    0 <= i < positions.size,
    0 <= at < outline.size
  require if i > 0 {
    positions[i - 1] < at <= positions[i]
  } else {
    at <= positions[0] or at > positions[positions.size - 1]
  }

  claim is_same_turn(outline, at, positions[i])

  // The first visit also takes in what follows the last, around the ring's end.
  if at > positions[i] { stays_put(outline, 0, positions[0]) }
}

proof fn sides_of_visit(outline: [Point], positions: [Size], i: Int) {
  require are_visits(outline, positions), 0 <= i < positions.size

  spec at = positions[i]
  spec previous = positions[if i == 0 { positions.size - 1 } else { i - 1 }]
  spec next = positions[following(positions.size, i)]
  claim point_before(outline, at) == outline[previous] and point_after(outline, at) == outline[next]
  claim (outline[previous] == outline[at]) == (outline[next] == outline[at])

  if every point in outline { point == outline[0] } { return }
  prove positions.has(at) and positions.has(previous)
  takes_a_step(outline, at)
  is_part_of_visit(outline, positions, following(outline.size, at), following(positions.size, i))
  is_part_of_visit(outline, positions, following(outline.size, previous), i)
}

proof fn belongs_to_a_visit(outline: [Point], positions: [Size], i: Int) {
  require are_visits(outline, positions), 0 <= i < outline.size
  claim any at in positions { is_same_turn(outline, i, at) }

  if every point in outline { point == outline[0] } { return }
  if positions.is_empty() {
    prove every t in 0..outline.size { outline[t] == outline[0] }
  } else {
    is_part_of_visit(outline, positions, i, positions.find_where(at => at >= i) else 0)
  }
}

// The roles tell corners from straight points, include each meeting, and invent no junction.
spec fn are_justified(all_places: Places, roles: [Role]) -> Bool {
  roles.size == all_places.count() and every place in 0..roles.size {
    is_justified(all_places.outlines, all_places.point(place), roles[place])
  }
}

spec fn is_justified(outlines: [List<Point>], p: Point, role: Role) -> Bool {
  (role != :straight) == is_corner(outlines, p)
    and if role == :junction { is_junction(outlines, p) } else { not is_meeting(outlines, p) }
}

spec fn only_pins(before: [Role], after: [Role]) -> Bool {
  before.size == after.size and every place in 0..after.size {
    after[place] == before[place] or before[place] == :bend and after[place] == :junction
  }
}

// If a corner lies between these two places, all three are junctions.
spec fn pins_run(all_places: Places, start: Int, end: Int, roles: [Role]) -> Bool {
  0 <= start < roles.size and 0 <= end < roles.size and every place in 0..roles.size {
    if roles[place] != :straight
        and lies_inside(all_places.point(place), all_places.point(start), all_places.point(end)) {
      roles[start] == :junction and roles[place] == :junction and roles[end] == :junction
    }
  }
}

spec fn pins_runs(all_places: Places, ring: Ring, roles: [Role]) -> Bool {
  size = ring.places.size
  every from in 0..size {
    every to in from + 1..=from + size {
      if are_consecutive(corners_in(all_places.outlines, ring.points), from, to) {
        pins_run(all_places, ring.places[from], ring.places[wrapped(size, to)], roles)
      }
    }
  }
}

// The run is one of the map's, and joins the two corners that it names.
spec fn is_real_run(all_places: Places, run: Run) -> Bool {
  run.start < all_places.count()
    and run.end < all_places.count()
    and run.segment.from == all_places.point(run.start)
    and run.segment.to == all_places.point(run.end)
    and is_corner(all_places.outlines, run.segment.from)
    and is_corner(all_places.outlines, run.segment.to)
    and is_run(all_places.outlines, run.segment.from, run.segment.to)
}

// The run between these two places is pinned already, or is waiting for the sieve.
spec fn covers_run(
  all_places: Places,
  start: Int,
  end: Int,
  waiting: [Run],
  roles: [Role],
) -> Bool {
  opaque
  pins_run(all_places, start, end, roles) or any run in waiting {
    run.start == start and run.end == end or run.start == end and run.end == start
  }
}

spec fn covers_runs(all_places: Places, ring: Ring, waiting: [Run], roles: [Role]) -> Bool {
  size = ring.places.size
  every from in 0..size {
    every to in from + 1..=from + size {
      if are_consecutive(corners_in(all_places.outlines, ring.points), from, to) {
        covers_run(all_places, ring.places[from], ring.places[wrapped(size, to)], waiting, roles)
      }
    }
  }
}

spec fn covers_no_less(
  all_places: Places,
  old_waiting: [Run],
  old_roles: [Role],
  waiting: [Run],
  roles: [Role],
) -> Bool {
  every start: Int {
    every end: Int {
      if covers_run(all_places, start, end, old_waiting, old_roles) {
        covers_run(all_places, start, end, waiting, roles)
      }
    }
  }
}

spec fn Searches.are_sound(self, all_places: Places, roles: [Role]) -> Bool {
  @ends.size == roles.size
    and (every run in @for_sieve { is_real_run(all_places, run) })
    and every start in 0..roles.size {
      covers_run(all_places, start, @ends[start], @for_sieve, roles)
    }
}

proof fn covers_either_way(all_places: Places, a: Int, b: Int, waiting: [Run], roles: [Role]) {
  claim covers_run(all_places, a, b, waiting, roles) == covers_run(all_places, b, a, waiting, roles)
}

proof fn pins_either_way(all_places: Places, a: Int, b: Int, roles: [Role]) {
  claim pins_run(all_places, a, b, roles) == pins_run(all_places, b, a, roles)
}

// Once the waiting runs are pinned, so is every run that was covered.
proof fn none_is_waiting(all_places: Places, waiting: [Run], before: [Role], after: [Role]) {
  require only_pins(before, after)
  require every run in waiting { pins_run(all_places, run.start, run.end, after) }
  claim every start: Int {
    every end: Int {
      if covers_run(all_places, start, end, waiting, before) {
        pins_run(all_places, start, end, after)
      }
    }
  } by {
    pins_either_way(all_places, start, end, after)
  }
}

// Going backward around the ring from `to`, the first position that's marked is `from`.
spec fn is_last_before(marks: [Bool], from: Int, to: Int) -> Bool {
  0 <= from < marks.size and marks[from] and every i in 0..marks.size {
    if marks[i] {
      if from < to { i <= from or i >= to } else { to <= i <= from }
    }
  }
}

proof fn t_junction_is_pinned(all_places: Places, rings: [Ring], roles: [Role], place: Int) {
  require all_places.has_rings(rings), are_justified(all_places, roles), 0 <= place < roles.size
  require every ring in rings { pins_runs(all_places, ring, roles) }
  require is_t_junction(all_places.outlines, all_places.point(place))
  claim roles[place] == :junction

  all_places.are_distinct()
  prove every corner: Point {
    if is_corner(all_places.outlines, corner) {
      any at in 0..roles.size { all_places.point(at) == corner }
    }
  }

  prove every a: Point {
    every b: Point {
      if is_run(all_places.outlines, a, b) {
        any start in 0..roles.size {
          any end in 0..roles.size {
            all_places.point(start) == a
              and all_places.point(end) == b
              and pins_run(all_places, start, end, roles)
          }
        }
      }
    }
  }
}
