// Finds the shortcuts that survivors block, while more of both keep arriving.
//
// It halves the map as the sieve does, but remembers its cuts. One point that's kept can force the
// next, all the way across a map, so each has to cost only as much as what's near it.

import ./geometry { Direction, Point, Segment }
import ./regions { Band, Frame }
import ./shortcuts { Shortcut }

// Shortcuts are numbered from 0, in the order that they were added.
pub data Blockage { number: Size, blocker: Point }

// `pending` has the candidates, which are the corners that may yet be kept, and is only cut up
// where some of them are. A shortcut is forgotten once it's blocked, and is then none.
pub type Index { shortcuts: List<Shortcut?>, settled: Cell, pending: Cell }
  claim @settled.limit <= @shortcuts.size and @pending.limit <= @shortcuts.size

pub spec fn Index.count(self) -> Int { @shortcuts.size }

pub spec fn are_below(found: [Blockage], count: Int) -> Bool {
  every blockage in found { blockage.number < count }
}

pub fn Index.new(take survivors: List<Point>, take candidates: List<Point>) -> Index {
  claim result.count() == 0

  level = Segment { from: Point { x: 0, y: 0 }, to: Point { x: 1, y: 0 } }.direction()
  Index { shortcuts: [], settled: Cell(survivors, [], level), pending: Cell([], candidates, level) }
}

// Adds shortcuts, and candidates that now survive. Returns each shortcut, new or old,
// that this leaves blocked.
pub fn Index.add(edit self, take shortcuts: List<Shortcut>, survivors: [Point]) -> List<Blockage> {
  claim @count() == (old self).count() + (old shortcuts).size
  claim are_below(result, @count())

  var found = List<Blockage>()
  for point in survivors { @pending.add_survivor(point, 0, edit @shortcuts, edit found) }

  first = @shortcuts.size
  numbers = List.filled_by(shortcuts.size, i => Size(first + i))
  for shortcut in take shortcuts { @shortcuts.push(shortcut) }

  @settled.add_shortcuts(numbers, 0, edit @shortcuts, edit found)
  @pending.add_shortcuts(numbers, 0, edit @shortcuts, edit found)
  found
}

// With no more than this many points, trying every pair is quicker than cutting.
const few = 32

// This bounds the stack. Cuts go nowhere near so deep, and a cell that did would try every pair.
const deepest = 200

// How many shortcuts are asked which way to cut.
const sample_size = 16

// The points are in both the frame and the band. A cell that's cut hands them on to its halves.
// Until then, `waiting` has the shortcuts that may pass over one of the candidates.
type Cell {
  frame: Frame,
  band: Band,
  survivors: List<Point>,
  candidates: List<Point>,
  waiting: List<Size> = [],
  halves: List<Cell> = [],
  limit: ProofOnly<Size> = proof_only(0),
}
  claim every number in @waiting { number < @limit }
  claim every half in @halves { half.limit <= @limit }

fn Cell.new(
  take survivors: List<Point>,
  take candidates: List<Point>,
  direction: Direction,
) -> Cell {
  var frame = Frame.around(survivors)
  for point in candidates { frame.widen_to(point) }

  Cell { frame, band: band_around(survivors, candidates, direction), survivors, candidates }
}

fn band_around(survivors: [Point], candidates: [Point], direction: Direction) -> Band {
  var band = Band.empty(direction)
  for point in survivors { band.widen_to(point) }
  for point in candidates { band.widen_to(point) }

  band
}

fn Cell.add_shortcuts(
  edit self,
  numbers: [Size],
  depth: Size,
  edit shortcuts: [Shortcut?],
  edit found: List<Blockage>,
) {
  proved require @limit <= shortcuts.size and every number in numbers { number < shortcuts.size }
  proved require are_below(found, shortcuts.size)
  claim @limit <= shortcuts.size and are_below(found, shortcuts.size)
  decreases max(deepest - depth, 0)

  near = numbers.filter(number => {
    shortcuts[number] is some(shortcut) and shortcut.may_meet(@frame, @band)
  })

  if near.is_empty() { return }
  @limit = proof_only(shortcuts.size)
  if depth < deepest {
    if not @survivors.is_empty() and @survivors.size + @candidates.size > few {
      @cut(near, shortcuts)
    }

    for edit half in @halves {
      half.add_shortcuts(near, depth + 1, edit shortcuts, edit found)
    }
  }

  if not @candidates.is_empty() { @waiting.extend(near) }
  for number in near {
    shortcut = shortcuts[number] else continue
    blocker = @survivors.first_where(point => shortcut.is_blocked_by(point)) else continue
    found.push(Blockage { number, blocker })
    shortcuts[number] = none
  }
}

fn Cell.add_survivor(
  edit self,
  point: Point,
  depth: Size,
  edit shortcuts: [Shortcut?],
  edit found: List<Blockage>,
) {
  proved require @limit <= shortcuts.size
  proved require are_below(found, shortcuts.size)
  claim @limit <= shortcuts.size and are_below(found, shortcuts.size)
  decreases max(deepest - depth, 0)

  if not @frame.has(point) or not @band.has(point) { return }
  @limit = proof_only(shortcuts.size)
  if @halves.is_empty() {
    @survivors.push(point)
    @add_shortcuts(replace(edit @waiting, []), depth, edit shortcuts, edit found)
  } else if depth < deepest {
    for edit half in @halves {
      half.add_survivor(point, depth + 1, edit shortcuts, edit found)
    }
  }
}

// Cuts across the frame's longer side, unless that crosses many shortcuts and a cut that's parallel
// to one of them crosses few.
fn Cell.cut(edit self, near: [Size], shortcuts: [Shortcut?]) {
  proved require not near.is_empty() and every number in near { number < shortcuts.size }

  var band = @frame.across()
  if band.low >= band.high { return }
  if crosses_many(band, near, shortcuts) and shortcuts[near[near.size / 2]] is some(guide) {
    along = band_around(@survivors, @candidates, guide.segment.direction())
    if along.low < along.high and not crosses_many(along, near, shortcuts) { band = along }
  }

  (_, upper) = band.halves()
  upper_survivors = take_those_in(upper, edit @survivors)
  upper_candidates = take_those_in(upper, edit @candidates)
  @halves = [
    Cell(replace(edit @survivors, []), replace(edit @candidates, []), band.direction),
    Cell(upper_survivors, upper_candidates, band.direction),
  ]
}

fn take_those_in(band: Band, edit points: List<Point>) -> List<Point> {
  var others: Size = 0
  for i in 0..points.size {
    if band.has(points[i]) { continue }
    points.swap(others, i)
    others += 1
  }

  points.split_off(others)
}

// Returns true if more than half of a sample of the shortcuts are in both halves of the band.
fn crosses_many(band: Band, near: [Size], shortcuts: [Shortcut?]) -> Bool {
  proved require band.low < band.high and every number in near { number < shortcuts.size }

  (lower, upper) = band.halves()
  var lead = 0
  for i in 0..near.size by near.size / sample_size + 1 {
    shortcut = shortcuts[near[i]] else continue
    lead += if shortcut.is_near(lower) and shortcut.is_near(upper) { 1 } else { -1 }
  }

  lead > 0
}
