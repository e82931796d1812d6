// Numbers a map's distinct points. Each is a place, which any number of outlines may visit.

part proofs/places

import ./geometry { Lattice, Point, Segment, lies_inside, point_count }

pub type Place = Size

// A place's number is the position of its Z-order code in this sorted list. Points that are close
// on the map mostly get close numbers, so a walk along an outline stays in the cache.
pub type Places { codes: List<u64>, pub readonly outlines: ProofOnly<List<List<Point>>> }
  claim is_rising(@codes)

spec fn is_rising(codes: [u64]) -> Bool {
  every i in 0..codes.size {
    every j in i + 1..codes.size { codes[i] < codes[j] }
  }
}

spec fn are_from(outlines: [List<Point>], codes: [u64]) -> Bool {
  every code in codes {
    any outline in outlines { outline.has(decoded(code)) }
  }
}

// Where a place is.
pub spec fn Places.point(self, place: Int) -> Point { decoded(@codes.get(place) else 0) }

pub spec fn Places.has(self, point: Point) -> Bool { @codes.has(z_order(point)) }

pub spec fn Places.are_all_visited(self) -> Bool {
  opaque
  every place in 0..@count() {
    any k in 0..@outlines.size { @outlines[k].has(@point(place)) }
  }
}

// Each of the ring's points is at the place that the ring gives it.
pub spec fn Places.matches(self, ring: Ring) -> Bool {
  every i in 0..ring.places.size {
    ring.places[i] < @count() and @point(ring.places[i]) == ring.points[i]
  }
}

// This is the ring of one of the outlines that the places were made from.
pub spec fn Places.has_ring(self, ring: Ring) -> Bool {
  @matches(ring) and any outline in @outlines { outline == ring.points }
}

// These are the rings of the outlines that the places were made from.
pub spec fn Places.has_rings(self, rings: [Ring]) -> Bool {
  rings.size == @outlines.size
    and every k in 0..rings.size { rings[k].points == @outlines[k] and @matches(rings[k]) }
}

// An outline, with the place of each point. The first point follows the last.
pub data Ring { points: [Point], places: List<Place> } where places.size == points.size

// A position may go around the ring a second time, so that a stretch can pass the ring's start.
fn Ring.index(self, position: Size) -> Size {
  if position < @points.size { position } else { position - @points.size }
}

pub fn Ring.point(self, position: Size) -> Point { @points[@index(position)] }

pub fn Ring.place(self, position: Size) -> Place { @places[@index(position)] }

pub fn Ring.segment(self, from: Size, to: Size) -> Segment {
  Segment { from: @point(from), to: @point(to) }
}

// `is_kept` has an entry for each of the ring's places.
pub spec fn Ring.fits(self, is_kept: [Bool]) -> Bool {
  every place in @places { place < is_kept.size }
}

// The ring's point i is at one of the places that `is_kept` marks.
pub spec fn Ring.keeps(self, i: Int, is_kept: [Bool]) -> Bool {
  0 <= i < @places.size and @places[i] < is_kept.size and is_kept[@places[i]]
}

pub spec fn Ring.kept(self, is_kept: [Bool]) -> [Bool] {
  @places.map(place => is_kept.get(place) else false)
}

pub fn Places.new(outlines: [List<Point>]) -> Places {
  proved require point_count(outlines) <= 1 << 56
  claim result.outlines == outlines
  claim every outline in outlines {
    every point in outline { result.has(point) }
  }

  claim result.are_all_visited()

  var codes = List<u64>()
  codes.reserve(outlines.sum(outline => outline.size))
  for k, outline in outlines {
    invariant every done in outlines[..k] {
      every point in done { codes.has(z_order(point)) }
    }

    invariant are_from(outlines, codes)

    for point in outline {
      proof decodes_back(point)
      codes.push(z_order(point))
    }
  }

  codes.sort()
  codes.dedup()
  Places { codes, outlines: proof_only(outlines) }
}

pub fn Places.count(self) -> Size { @codes.size }

// The outline has to be one of those that the places were made from.
pub fn Places.ring(self, outline: [Point]) -> Ring {
  from outline
  claim result.points == outline
  claim if every point in outline { @has(point) } { @matches(result) }
  claim every i in 0..outline.size { result.places[i] == @place_of(outline[i]) }

  Ring { points: outline, places: outline.map(point => @place_of(point)) }
}

pub fn Places.rings(self, outlines: [List<Point>]) -> List<Ring> {
  from outlines

  outlines.map(outline => @ring(outline))
}

pub fn Places.place_of(self, point: Point) -> Place {
  claim if @has(point) { result < @count() and @point(result) == point }

  proof decodes_back(point)
  count_below(@codes, z_order(point))
}

pub fn Places.point_of(self, place: Place) -> Point {
  proved require place < @count()
  claim result == @point(place)

  code = @codes[place]
  Point { x: gather_bits(code), y: gather_bits(code >> 1) }
}

// Returns the point of each place that's marked.
pub fn Places.points_marked(self, is_marked: [Bool]) -> List<Point> {
  proved require is_marked.size == @count()

  var points = List<Point>()
  for place, marked in is_marked {
    if marked { points.push(@point_of(place)) }
  }

  points
}

// `probes` is how many boxes the search had to look in. It grows with the places near the segment.
pub data Found { places: List<Place>, probes: Size }

// Returns the places that lie exactly on the segment, apart from its ends.
pub fn Places.inside(self, segment: Segment) -> Found {
  claim every place in result.places { place < @count() }
  claim every place in 0..@count() {
    result.places.has(place) == lies_inside(@point(place), segment.from, segment.to)
  }

  var found = List<Place>()
  lattice = segment.lattice()
  probes = if lattice.steps > 1 {
    search(@codes, 0, lattice, 1, lattice.steps - 1, edit found)
  } else {
    0
  }

  Found { places: found, probes }
}

// Looks for the lattice's points first..=last among the codes, which begin at place `offset`.
// Returns how many boxes it looked in.
//
// An edge can have billions of such points, so they aren't tried one by one. Every point in a box
// has a code between those of the box's corners, and halving stops once no place has such a code.
fn search(
  codes: [u64],
  offset: Size,
  lattice: Lattice,
  first: Int,
  last: Int,
  edit found: List<Place>,
) -> Int {
  proved require is_rising(codes) and offset + codes.size <= 1 << 56
  proved require 0 <= first <= last <= lattice.steps
  claim 1 <= result <= 2 * (last - first) + 1
  claim every place: Place {
    found.has(place)
      == ((old found).has(place)
        or codes.get(place - offset) is some(code) and lattice.covers(first, last, decoded(code)))
  }

  decreases last - first

  (a, b) = (lattice.point(first), lattice.point(last))
  lowest = z_order(Point { x: min(a.x, b.x), y: min(a.y, b.y) })
  highest = z_order(Point { x: max(a.x, b.x), y: max(a.y, b.y) })
  prove every code in codes {
    if lattice.covers(first, last, decoded(code)) { lowest <= code <= highest }
  } by {
    lattice.stays_in_box(first, a, last, b, decoded(code))
    encodes_back(code)
    codes_grow(Point { x: min(a.x, b.x), y: min(a.y, b.y) }, decoded(code))
    codes_grow(decoded(code), Point { x: max(a.x, b.x), y: max(a.y, b.y) })
  }

  start = count_below(codes, lowest)
  if start == codes.size or codes[start] > highest { return 1 }
  if first < last {
    candidates = codes[start..codes.partition_point(code => code <= highest)]
    middle = (first + last) / 2
    earlier = search(candidates, offset + start, lattice, first, middle, edit found)
    later = search(candidates, offset + start, lattice, middle + 1, last, edit found)
    1 + earlier + later
  } else {
    proof decodes_back(a)
    found.push(offset + start)
    1
  }
}

fn count_below(codes: [u64], limit: u64) -> Size {
  claim result <= codes.size
  claim if is_rising(codes) {
    every i in 0..codes.size { (codes[i] < limit) == (i < result) }
  }

  codes.partition_point(code => code < limit)
}

// Interleaves the bits of x and y. The code grows whenever either of them does.
fn z_order(point: Point) -> u64 { spread_bits(point.x) | (spread_bits(point.y) <<% 1) }

// Makes the coordinate unsigned, and moves each bit to twice its position.
fn spread_bits(coordinate: i32) -> u64 {
  var bits = u64(Int(coordinate) + (1 << 31))
  bits = (bits | (bits <<% 16)) & 0x0000_ffff_0000_ffff
  bits = (bits | (bits <<% 8)) & 0x00ff_00ff_00ff_00ff
  bits = (bits | (bits <<% 4)) & 0x0f0f_0f0f_0f0f_0f0f
  bits = (bits | (bits <<% 2)) & 0x3333_3333_3333_3333
  (bits | (bits <<% 1)) & 0x5555_5555_5555_5555
}

// Undoes `spread_bits`.
fn gather_bits(code: u64) -> i32 {
  var bits = code & 0x5555_5555_5555_5555
  bits = (bits | (bits >> 1)) & 0x3333_3333_3333_3333
  bits = (bits | (bits >> 2)) & 0x0f0f_0f0f_0f0f_0f0f
  bits = (bits | (bits >> 4)) & 0x00ff_00ff_00ff_00ff
  bits = (bits | (bits >> 8)) & 0x0000_ffff_0000_ffff
  bits = (bits | (bits >> 16)) & 0xffff_ffff
  i32(Int(bits) - (1 << 31))
}
