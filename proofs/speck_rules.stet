// Why putting off a speck's ranks does nothing but hide it.

part of speck_rules

pub proof fn putting_off_only_hides(
  outlines: [List<Point>],
  outline: [Point],
  tolerances: [u32],
  usual: [u8],
  ranks: [u8],
  first: Int,
) {
  require usual.size == outline.size, tolerances.size >= 1, is_put_off(usual, ranks, first)
  require first == 0
    or first == first_visible(outline, tolerances) and not has_junction(outlines, outline)
  claim is_usual_or_hidden(outlines, outline, tolerances, usual, ranks)

  prove every zoom in 0..first { outline_at(zoom, outline, ranks).is_empty() } by {
    survivors_are_the_kept(outline, shown(zoom, ranks))
    prove every p in outline_at(zoom, outline, ranks) { false }
  }
}
