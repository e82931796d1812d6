# Notes

## Rules that must always hold
1. Neighbors keep exactly the same points along their common border.
2. A junction is never removed.
3. Every dropped point lies within the tolerance of the segment that replaces it.
4. No outline shrinks below three distinct corners, or is flattened onto a line.
5. Points are only removed. None is moved, reordered or handed to another outline.
6. A call that's refused leaves the arrays as they were.
7. Thinning never makes borders cross or touch where they didn't. Falling onto the same segment counts, and so does a border meeting itself.
8. Nothing that survives changes sides, and no outline turns inside out.
9. An outline comes out the same whatever it's extracted with, so neighbors served separately at one zoom match exactly.
10. Zooming in never takes a point away.
11. When specks are hidden, an outline comes back at each zoom exactly as it does without hiding, or else it's a speck and comes back empty. A speck is never hidden if it has a junction, or if it's around an outline that's shown. That means that it goes around every point of one that has a junction or has no three corners.
12. A valid map isn't slow just because a straight border lists many points.

Rules 1 to 8 hold for a thinned map, and for every zoom of a ranked one, at its own tolerance and judged against the original. A hidden speck is excused from rules 3 and 4, and from no other.

Rules 7 and 8 promise nothing between borders or outlines that already cross or overlap each other. They hold for the rest of such a map.

## Other rules
- Junctions include each point where an outline touches itself or turns right back. Where a corner lies on a neighbor's edge, several edges in a straight line, with no junction between them, count as one run.
- A point at exactly the tolerance may be dropped. So may an outline's first point, and the outline then starts at its first survivor. An outline with no junction keeps its leftmost point.
- An outline that has just one distinct point left, after thinning or extracting, comes back as that point once, even if it ended by repeating its first.
- A stretch that would break rule 7 or 8 is split at its farthest point, or near its middle if that's been done eight times, and each piece is then judged alone. A point that's dropped is in nobody's way. Of several borders that would fall onto one segment, the flattest does, and the others keep a point.
- A small loop may vanish. Where an outline touches itself, a border can run from a junction back to the same one, and if it's within the tolerance of that junction, it shrinks to it. That doesn't count as touching itself. It's only prevented if the loop goes around a survivor, or if it's the largest loop of an outline that would be left with no area.
- The same input always gives the same output, but not always the fewest points possible. Where points tie, or a small outline needs a third corner, the choice can depend on the outlines' order.
- An outline's width and height, which decide whether it's a speck, are measured over all its original points.
- If a call is wrong in several ways, the layout is reported first, then the tolerances or the zoom, and then the number of ranks.
