// Thins neighboring polygons without opening gaps between them, for one zoom or for many.
//
// These are the exports. They check and unpack the caller's arrays, and hand the outlines on.

import ./flat
import ./ranking { rank_and_hide, rank_outlines }
import ./thinning { thin_outlines }
import ./zooms

pub type Problem = flat.Problem

// Drops the points that change an outline by no more than `tolerance`. Point i is (xs[i], ys[i]),
// and each outline runs from its entry in `starts` to the next one's, or to the end of the arrays.
// Packs the survivors at the front, rewrites `starts`, and returns how many points are left.
export fn thin(edit xs: [i32], edit ys: [i32], edit starts: [Int], tolerance: u32) -> Int
    fails Problem {
  claim terminates
  claim never panics except ["deep recursion"]
  claim succeeds == flat.is_valid(old xs, old ys, old starts)
  claim if fails { xs == old xs and ys == old ys and starts == old starts }
  claim if succeeds {
    flat.holds(
      xs,
      ys,
      starts,
      result,
      thin_outlines(flat.unpack(old xs, old ys, old starts), tolerance),
    )
  }

  outlines = flat.unpack(xs, ys, starts)
  flat.pack(thin_outlines(outlines, tolerance), edit xs, edit ys, edit starts)
}

// Returns each point's rank, which is the first zoom that shows it, or 255 if none does. The map is
// laid out as for `thin`. Each zoom has a tolerance, which is smaller than the one before.
export fn rank(xs: [i32], ys: [i32], starts: [Int], tolerances: [u32]) -> List<u8> fails Problem {
  claim terminates
  claim never panics except ["deep recursion"]
  claim succeeds == (flat.is_valid(xs, ys, starts) and zooms.are_valid(tolerances))
  claim if succeeds {
    result.size == xs.size
      and flat.by_outline(result, starts) == rank_outlines(flat.unpack(xs, ys, starts), tolerances)
  }

  outlines = flat.unpack(xs, ys, starts)
  if not zooms.are_valid(tolerances) { fail :bad_tolerances }
  ranks = rank_outlines(outlines, tolerances)
  proof flat.by_outline_undoes_flatten(ranks, starts, xs.size)
  ranks.flatten()
}

// Ranks as `rank` does, but hides each speck, which is an outline that's no wider or higher than a
// zoom's tolerance. Its points' ranks are put off to the first zoom at which it's no longer one.
export fn rank_hiding_specks(xs: [i32], ys: [i32], starts: [Int], tolerances: [u32]) -> List<u8>
    fails Problem {
  claim terminates
  claim never panics except ["deep recursion"]
  claim succeeds == (flat.is_valid(xs, ys, starts) and zooms.are_valid(tolerances))
  claim if succeeds {
    result.size == xs.size
      and flat.by_outline(result, starts) == rank_and_hide(flat.unpack(xs, ys, starts), tolerances)
  }

  outlines = flat.unpack(xs, ys, starts)
  if not zooms.are_valid(tolerances) { fail :bad_tolerances }
  ranks = rank_and_hide(outlines, tolerances)
  proof flat.by_outline_undoes_flatten(ranks, starts, xs.size)
  ranks.flatten()
}

// Keeps the points whose rank is at most `zoom`, of any outlines of a ranked map. As `thin` does,
// it packs them at the front, rewrites `starts`, and returns how many are left.
export fn extract(edit xs: [i32], edit ys: [i32], edit starts: [Int], ranks: [u8], zoom: Int) -> Int
    fails Problem {
  claim terminates
  claim never panics
  claim never allocates
  claim succeeds
    == (flat.is_valid(old xs, old ys, old starts) and 0 <= zoom <= 31 and ranks.size == xs.size)
  claim if fails { xs == old xs and ys == old ys and starts == old starts }
  claim if succeeds {
    outlines = flat.outlines_in(old xs, old ys, old starts)
    shown = zooms.map_at(zoom, outlines, flat.by_outline(ranks, old starts))
    flat.holds(xs, ys, starts, result, shown)
  }

  flat.check(xs, ys, starts)
  if not (0 <= zoom < zooms.max_count) { fail :bad_zoom }
  if ranks.size != xs.size { fail :bad_rank_count }
  zooms.pack_shown(edit xs, edit ys, edit starts, ranks, zoom)
}
