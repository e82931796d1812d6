// Keeps more points wherever thinning would tangle the map.
//
// If two paths don't cross, their segments can only do so by one passing over or landing on an end
// of the other. So a segment is compared with the survivors, and with other segments only where it
// would fall onto one. A segment that passes over no survivor also leaves each on its side of every
// outline, and leaves borders in their order around a junction, so that no outline turns round.
// None of this needs the rest of the map to be free of flaws.

import ./cells { Blockage, Index }
import ./geometry { Point }
import ./overlaps
import ./places { Ring }
import ./reasons { has_reason, is_lean }
import ./selection { only_adds }
import ./shortcuts { Shortcut }
import ./stretches { Stretch, all_fit }
import ./topology { Topology }

// A stretch that's bent, and how many unbalanced splits it took to make it.
type Bend { stretch: Stretch, splits: Size = 0 }

spec fn bends_fit(rings: [Ring], bends: [Bend]) -> Bool {
  every bend in bends { bend.stretch.fits(rings) }
}

spec fn have_reasons(bends: [Bend], topology: Topology, tolerance: Int, is_kept: [Bool]) -> Bool {
  every bend in bends { has_reason(bend.stretch, topology, tolerance, is_kept) }
}

// Splitting at the farthest point usually keeps the fewest. But it can peel a zigzag one tooth at a
// time, so after this many splits a stretch is split near its middle.
const unbalanced_splits = 8

// Splits each stretch that has something in its way, until none has. Returns true if it kept more.
pub fn keep_apart(topology: Topology, tolerance: u32, edit is_kept: [Bool]) -> Bool {
  proved require topology.keeps_junctions(is_kept)
  spec was_lean = is_lean(topology.places, tolerance, old is_kept)
  claim only_adds(old is_kept, is_kept)
  claim if was_lean { is_lean(topology.places, tolerance, is_kept) }
  claim result == (is_kept != old is_kept)

  rings = topology.rings
  var bends = stretches.all_bent(rings, is_kept).map(stretch => Bend { stretch })
  if bends.is_empty() { return false }

  var index = Index(topology.places.points_marked(is_kept), candidates_in(bends, rings))
  var indexed: Size = 0, newly_kept = List<Point>(), has_kept_more = false, is_settled = false
  while not is_settled {
    invariant bends_fit(rings, bends) and index.count() == indexed <= bends.size

    // Each round but the last keeps another place.
    decreases is_kept.count_of(false) + Int(not is_settled)

    blockages = index.add(shortcuts_for(bends[indexed..], rings), newly_kept)
    indexed = bends.size
    newly_kept.clear()
    to_split = bends_to_split(bends, blockages, topology, tolerance, is_kept)
    spec before = is_kept
    is_settled = true
    for bend in to_split {
      invariant only_adds(before, is_kept) and is_settled == (is_kept == before)

      // An earlier split in this round may have kept one of its points.
      if not bend.stretch.is_skipped(rings, is_kept) { continue }
      spec unsplit = is_kept
      split_bend(bend, rings, tolerance, edit is_kept, edit bends, edit newly_kept)
      prove if was_lean { is_lean(topology.places, tolerance, is_kept) } by {
        reasons.split_stays_lean(topology, bend.stretch, tolerance, before, unsplit, is_kept)
      }

      is_settled = false
    }

    if not is_settled { has_kept_more = true }
  }

  has_kept_more
}

fn shortcuts_for(bends: [Bend], rings: [Ring]) -> List<Shortcut> {
  proved require bends_fit(rings, bends)
  claim result.size == bends.size

  var shortcuts = List<Shortcut>()
  for bend in bends { shortcuts.push(Shortcut(bend.stretch.path(rings))) }

  shortcuts
}

// Returns the bends that have the first of the three reasons that any bend has. The later reasons
// wait, because a split for an earlier one may remove them anyway.
fn bends_to_split(
  bends: [Bend],
  blockages: [Blockage],
  topology: Topology,
  tolerance: u32,
  is_kept: [Bool],
) -> List<Bend> {
  proved require bends_fit(topology.rings, bends) and cells.are_below(blockages, bends.size)
  proved require topology.keeps_junctions(is_kept)
  claim have_reasons(result, topology, tolerance, is_kept)

  blocked = blocked_bends(bends, blockages, topology, is_kept)
  if not blocked.is_empty() { return blocked }
  falling = falling_bends(topology, tolerance, is_kept)
  if not falling.is_empty() { return falling }
  has_loop = bends.any(bend => bend.stretch.is_loop(topology.rings))
  if has_loop { last_loops(topology, tolerance, is_kept) } else { [] }
}

fn blocked_bends(
  bends: [Bend],
  blockages: [Blockage],
  topology: Topology,
  is_kept: [Bool],
) -> List<Bend> {
  proved require bends_fit(topology.rings, bends) and cells.are_below(blockages, bends.size)
  proved require topology.keeps_junctions(is_kept)
  claim every tolerance: Int { have_reasons(result, topology, tolerance, is_kept) }

  var found = List<Bend>()
  for blockage in blockages {
    // The index isn't told when a bend is split for some other reason, so this may be out of date.
    bend = bends[blockage.number]
    if reasons.passes_over(bend.stretch, blockage.blocker, topology, is_kept) { found.push(bend) }
  }

  found
}

fn falling_bends(topology: Topology, tolerance: u32, is_kept: [Bool]) -> List<Bend> {
  proved require topology.keeps_junctions(is_kept)
  claim have_reasons(result, topology, tolerance, is_kept)

  var found = List<Bend>()
  for overlap in overlaps.find(topology.rings, topology.is_pinned, is_kept) {
    for stretch in reasons.falling(overlap, topology, tolerance, is_kept) {
      found.push(Bend { stretch })
    }
  }

  found
}

fn last_loops(topology: Topology, tolerance: u32, is_kept: [Bool]) -> List<Bend> {
  proved require topology.keeps_junctions(is_kept)
  claim have_reasons(result, topology, tolerance, is_kept)

  var found = List<Bend>()
  for k in 0..topology.rings.size {
    stretch = reasons.last_loop(k, topology, tolerance, is_kept) else continue
    found.push(Bend { stretch })
  }

  found
}

// Returns the points that splitting the bends may keep, which are their corners.
fn candidates_in(bends: [Bend], rings: [Ring]) -> List<Point> {
  proved require bends_fit(rings, bends)

  bends.flat_map(bend => bend.stretch.corners(rings))
}

// Keeps at least one of the bend's points. Lists those, and the pieces that are still bent.
fn split_bend(
  bend: Bend,
  rings: [Ring],
  tolerance: u32,
  edit is_kept: [Bool],
  edit bends: List<Bend>,
  edit newly_kept: List<Point>,
) {
  proved require all_fit(rings, is_kept) and bend.stretch.fits(rings) and bends_fit(rings, bends)
  proved require bend.stretch.is_skipped(rings, is_kept)
  claim only_adds(old is_kept, is_kept) and is_kept != old is_kept
  claim selection.adds_between(
    rings[bend.stretch.ring],
    bend.stretch.from,
    bend.stretch.to,
    old is_kept,
    is_kept,
  )
  claim bends_fit(rings, bends) and bends.size >= (old bends).size

  Stretch { ring, from, to } = bend.stretch
  is_balanced = bend.splits >= unbalanced_splits
  splits = if is_balanced { bend.splits } else { bend.splits + 1 }
  selection.force_split(rings[ring], from, to, tolerance, is_balanced, edit is_kept)
  for i, piece in bend.stretch.pieces(rings, is_kept) {
    if i > 0 { newly_kept.push(piece.segment(rings).from) }
    if piece.is_bent(rings) { bends.push(Bend { stretch: piece, splits }) }
  }
}
