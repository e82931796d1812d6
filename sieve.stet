// Finds the corners that lie partway along straight runs, for many runs at once.
//
// It halves the map again and again, and cuts parallel to the runs where that crosses fewer of
// them. So long runs that lie side by side are soon apart, each with only the corners beside it.

part proofs/sieve

import ./geometry { Direction, Point, Segment, lies_inside }
import ./places { Place }
import ./regions { Band }

pub data Corner { point: Point, place: Place }

// `start` and `end` are the places at the segment's ends.
pub data Run { segment: Segment, start: Place, end: Place }

// With no more than this many corners or runs, trying every pair is quicker than cutting.
const few = 4

// Each of the places is below `count`.
pub spec fn all_fit(corners: [Corner], runs: [Run], count: Int) -> Bool {
  (every corner in corners { corner.place < count })
    and every run in runs { run.start < count and run.end < count }
}

// Wherever a corner lies partway along a run, that corner and the run's ends are marked.
pub spec fn marks_all(corners: [Corner], runs: [Run], is_marked: [Bool]) -> Bool {
  all_fit(corners, runs, is_marked.size) and every run in runs {
    every corner in corners {
      if lies_inside(corner.point, run.segment.from, run.segment.to) {
        is_marked[run.start] and is_marked[corner.place] and is_marked[run.end]
      }
    }
  }
}

// The place is such a corner or end.
pub spec fn is_contact(corners: [Corner], runs: [Run], place: Int) -> Bool {
  opaque
  any run in runs {
    any corner in corners {
      lies_inside(corner.point, run.segment.from, run.segment.to)
        and (place == run.start or place == corner.place or place == run.end)
    }
  }
}

// No mark is lost, and each new one is at a contact.
pub spec fn marks_only(corners: [Corner], runs: [Run], before: [Bool], after: [Bool]) -> Bool {
  before.size == after.size and every place in 0..after.size {
    after[place] == before[place] or after[place] and is_contact(corners, runs, place)
  }
}

// Marks each corner that lies partway along a run, and the ends of that run.
pub fn mark_contacts(take corners: List<Corner>, take runs: List<Run>, edit is_marked: [Bool]) {
  proved require all_fit(corners, runs, is_marked.size)
  claim terminates
  claim marks_all(old corners, old runs, is_marked)
  claim marks_only(old corners, old runs, old is_marked, is_marked)
  decreases corners.size

  if min(corners.size, runs.size) <= few { return try_every_pair(corners, runs, edit is_marked) }

  guide = runs[runs.size / 2].segment
  along = band_around(corners, guide.direction())
  across = band_around(corners, guide.direction().turned())
  runs.retain(run => along.meets(run.segment) and across.meets(run.segment))

  // Neither band has any width if the guide has no length, or if the corners are all one point.
  band = [along, across]
      .filter(band => band.low < band.high)
      .min_by(band => runs.count(run => band.cuts(run.segment)))
    else return try_every_pair(corners, runs, edit is_marked)
  (lower, upper) = band.halves()
  upper_corners = corners.filter(corner => upper.has(corner.point))
  upper_runs = runs.filter(run => upper.meets(run.segment))
  corners.retain(corner => lower.has(corner.point))
  runs.retain(run => lower.meets(run.segment))
  proof has_no_more_contacts(corners, runs, old corners, old runs)
  proof has_no_more_contacts(upper_corners, upper_runs, old corners, old runs)

  // A cut takes at least a quarter of the area between the corners, so this stays shallow.
  mark_contacts(corners, runs, edit is_marked)
  mark_contacts(upper_corners, upper_runs, edit is_marked)
}

fn try_every_pair(corners: [Corner], runs: [Run], edit is_marked: [Bool]) {
  proved require all_fit(corners, runs, is_marked.size)
  claim marks_all(corners, runs, is_marked) and marks_only(corners, runs, old is_marked, is_marked)

  for run in runs {
    for corner in corners {
      if not run.segment.passes_through(corner.point) { continue }
      for place in [run.start, corner.place, run.end] { is_marked[place] = true }
    }
  }
}

// Returns the narrowest band that has all the corners.
fn band_around(corners: [Corner], direction: Direction) -> Band {
  proved require not corners.is_empty()
  claim every corner in corners { result.has(corner.point) }
  claim any corner in corners { result.direction.level(corner.point) == result.low }
  claim any corner in corners { result.direction.level(corner.point) == result.high }

  var low = direction.level(corners[0].point), high = low
  for corner in corners {
    level = direction.level(corner.point)
    (low, high) = (min(low, level), max(high, level))
  }

  Band { direction, low, high }
}
