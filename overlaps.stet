// Finds the bent stretches that would fall onto another's segment, as a lake's two shores can.
//
// No survivor is passed over when that happens. The other stretch has the same ends, or is a
// straight side that both ends touch. Either way, the bent one has a junction at an end.

import ./geometry { Line, Segment }
import ./places { Ring }
import ./stretches { Stretch }

// The segment of each of `bent` is all on that of `other`.
pub data Overlap { bent: List<Stretch>, other: Stretch }

pub spec fn Overlap.fits(self, rings: [Ring]) -> Bool {
  @other.fits(rings) and every stretch in @bent { stretch.fits(rings) }
}

// Points on one line are in order by x and then y. `low` and `high` are the segment's ends.
type Span { stretch: Stretch, low: (i32, i32), high: (i32, i32), bulge: F64? }

// Returns the stretches that have to be split. On each segment the flattest is left alone, since
// any other would pass over what that one kept. No bent stretch may have a survivor on its segment.
pub fn find(rings: [Ring], is_pinned: [Bool], is_kept: [Bool]) -> List<Overlap> {
  proved require stretches.all_fit(rings, is_pinned) and stretches.all_fit(rings, is_kept)
  claim every overlap in result { overlap.fits(rings) }

  var lines = Map<Line, List<Span>>()
  for stretch in stretches.all_bent(rings, is_kept) {
    if not stretch.touches(rings, is_pinned) { continue }
    line = stretch.segment(rings).line() else continue
    lines.get_or_insert(line, []).push(Span(stretch, rings))
  }

  if lines.is_empty() { return [] }
  for k in 0..rings.size {
    invariant all_fit(rings, lines)

    for stretch in stretches.around(rings, k, is_kept) {
      if stretch.is_bent(rings) { continue }
      line = stretch.segment(rings).line() else continue
      if edit lines.get(line) is some(spans) { spans.push(Span(stretch, rings)) }
    }
  }

  var overlaps = List<Overlap>()
  for _, spans in lines {
    if spans.size > 1 { overlaps.append(overlaps_among(spans)) }
  }

  overlaps
}

spec fn all_fit(rings: [Ring], lines: Map<Line, List<Span>>) -> Bool {
  every _, spans in lines {
    every span in spans { span.stretch.fits(rings) }
  }
}

fn Span.new(stretch: Stretch, rings: [Ring]) -> Span {
  proved require stretch.fits(rings)
  claim result.stretch == stretch

  segment = stretch.segment(rings)
  from = (segment.from.x, segment.from.y)
  to = (segment.to.x, segment.to.y)
  bulge = if stretch.is_bent(rings) { stretch.remoteness(rings) } else { none }
  Span { stretch, low: min(from, to), high: max(from, to), bulge }
}

// The spans are all on one line.
fn overlaps_among(spans: [Span]) -> List<Overlap> {
  claim every overlap in result { are_in(spans, overlap) }

  in_order = spans.sorted_by(span => (span.low, span.bulge is not none, span.bulge else 0.0))
  var overlaps = List<Overlap>(), farthest = in_order.first() else return []
  for span in in_order[1..] {
    invariant (any listed in spans { listed.stretch == farthest.stretch })
      and every overlap in overlaps { are_in(spans, overlap) }

    if span.high > farthest.high {
      farthest = span
    } else if span.bulge is not none {
      if edit overlaps.last() is some(last) and last.other == farthest.stretch {
        last.bent.push(span.stretch)
      } else {
        overlaps.push(Overlap { bent: [span.stretch], other: farthest.stretch })
      }
    }
  }

  overlaps
}

spec fn are_in(spans: [Span], overlap: Overlap) -> Bool {
  (any span in spans { span.stretch == overlap.other }) and every stretch in overlap.bent {
    any span in spans { span.stretch == stretch }
  }
}
