// Finds the bent stretches that would fall onto another's segment, as a lake's two shores can.
//
// No survivor is passed over when that happens. The other stretch has the same ends, or is a
// straight side that both ends touch. Either way, the bent one has a junction at an end.

import ./geometry { Line, Segment }
import ./places { Ring }
import ./stretches { Stretch }

// The segment of `bent` is all on that of `other`.
pub data Overlap { bent: Stretch, other: Stretch }

// Points on one line are in order by x and then y. `low` and `high` are the segment's ends.
type Span { stretch: Stretch, low: (i32, i32), high: (i32, i32), bulge: F64? }

// Returns the stretches that have to be split. On each segment the flattest is left alone, since
// any other would pass over what that one kept. No bent stretch may have a survivor on its segment.
pub fn find(rings: [Ring], is_junction: [Bool], is_kept: [Bool]) -> List<Overlap> {
  var lines = Map<Line, List<Span>>()
  for stretch in stretches.all_bent(rings, is_kept) {
    if not stretch.touches(rings, is_junction) { continue }
    line = stretch.segment(rings).line() else continue
    lines.get_or_insert(line, []).push(Span(stretch, rings))
  }

  if lines.is_empty() { return [] }
  for k in 0..rings.size {
    for stretch in stretches.around(rings, k, is_kept) {
      if stretch.is_bent(rings) { continue }
      line = stretch.segment(rings).line() else continue
      if edit lines.get(line) is some(spans) { spans.push(Span(stretch, rings)) }
    }
  }

  var overlaps = List<Overlap>()
  for _, edit spans in lines { add_overlaps(edit spans, edit overlaps) }

  overlaps
}

fn Span.new(stretch: Stretch, rings: [Ring]) -> Span {
  segment = stretch.segment(rings)
  from = (segment.from.x, segment.from.y)
  to = (segment.to.x, segment.to.y)
  bulge = if stretch.is_bent(rings) { stretch.remoteness(rings) } else { none }
  Span { stretch, low: min(from, to), high: max(from, to), bulge }
}

// The spans are all on one line.
fn add_overlaps(edit spans: [Span], edit overlaps: List<Overlap>) {
  spans.sort_by(span => (span.low, span.bulge is not none, span.bulge else 0.0))
  var farthest = spans.first() else return
  for span in spans[1..] {
    if span.high > farthest.high {
      farthest = span
    } else if span.bulge is not none {
      overlaps.push(Overlap { bent: span.stretch, other: farthest.stretch })
    }
  }
}
