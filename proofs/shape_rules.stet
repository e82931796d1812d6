// Which points an outline is left with.

part of shape_rules

pub proof fn survivors_are_the_kept(outline: [Point], kept: [Bool]) {
  require kept.size == outline.size
  claim every p: Point {
    survivors_of(outline, kept).has(p) == any i in 0..outline.size { kept[i] and outline[i] == p }
  }

  are_the_kept_before(outline.size, outline, kept)
}

proof fn are_the_kept_before(end: Int, outline: [Point], kept: [Bool]) {
  require kept.size == outline.size, 0 <= end <= outline.size
  claim every p: Point {
    survivors_before(end, outline, kept).has(p) == any i in 0..end { kept[i] and outline[i] == p }
  }

  decreases end

  if end > 0 { are_the_kept_before(end - 1, outline, kept) }
}
