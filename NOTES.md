# Notes

## Rules that must always hold
1. Neighbors keep exactly the same points along their common border.
2. A junction is never removed.
3. Every dropped point lies within the tolerance of the segment that replaces it.
4. No outline shrinks below three distinct corners, or is flattened onto a line.
5. Points are only removed. None is moved, reordered or handed to another outline.
6. A call that's refused leaves the arrays as they were.
7. Thinning never makes borders cross or touch where they didn't. Falling onto the same segment counts, and so does a border meeting itself.
8. Nothing that survives changes sides, and no outline turns inside out.
9. An outline comes out the same whatever it's extracted with, so neighbors served separately at one zoom match exactly.
10. Zooming in never takes a point away.
11. When specks are hidden, an outline comes back at each zoom either empty or exactly as it does without hiding.
12. Only a speck is ever hidden.
13. A speck that has a junction is never hidden, and nor is one around an outline that's shown.
14. A valid map isn't slow just because a straight border lists many points.

Rules 1 to 8 hold for a thinned map, and for every zoom of a ranked one, at its own tolerance and judged against the original. A hidden speck is excused from rules 3 and 4, and from no other.

Rules 7 and 8 promise nothing between borders or outlines that already cross or overlap each other. They hold for the rest of such a map.

## Other rules
- A border runs from one junction to the next, or is a whole outline that has none.
- Points are kept for rules 7 and 8 only within a stretch whose segment would cross, touch or pass over something that survives, or turn an outline round. A point that's dropped is in nobody's way. The stretch is split at its farthest point, or near its middle if that's been done eight times, and each piece is then judged alone.
- Of several borders that would fall onto one segment, the flattest does, and the others keep a point.
- A small loop may vanish. Where an outline touches itself, a border can run from a junction back to the same one, and if it's within the tolerance of that junction, it shrinks to it. That doesn't count as touching itself. It's only prevented if the loop goes around a survivor, or if it's the largest loop of an outline that would be left with no area.
- A junction is a point where borders meet or part, including one where an outline touches itself or turns right back.
- Where neighbors list different points along a border, the shared points beside the difference are junctions. A point with edges to three others is always kept.
- A corner on a neighbor's edge is a junction, as are the ends of that straight run. Several edges in a straight line, with no junction between them, count as one run.
- An outline with no three corners, because it's empty or all on one line, is accepted and keeps every distinct point.
- A point at exactly the tolerance may be dropped, so a tolerance of 0 drops points on straight sides, unless they count as junctions or belong to an outline with no three corners.
- A point that's repeated in a row is kept at most once.
- An outline that ends by repeating its first point, as in GeoJSON, still does afterward. One that didn't, doesn't. An outline that's only one point, repeated, comes back as that point once.
- An outline's first point can be dropped like any other. It then starts at its first survivor.
- An outline with no junction keeps its leftmost point.
- The same input always gives the same output, but not always the fewest points possible. Where points tie, or a small outline needs a third corner, the choice can depend on the outlines' order.
- Ranking takes 1 to 32 tolerances, each smaller than the one before. A point's rank is the first zoom that shows it, or 255, and points with the same coordinates have the same rank.
- Without hiding, zoom 0 is exactly what thinning gives. A later zoom keeps all of the one before, and adds points only within a stretch that now strays too far or would now tangle the map. On an ordinary map, it has at most 5% more points than thinning would leave.
- An outline is a speck at a zoom if it has three corners, and its width and height, over all its original points, are both at most that zoom's tolerance.
- Ranking hides specks only if it's asked to, and refuses the same calls either way. Each of a speck's points then takes the first zoom at which it's no longer a speck, or 255 if there's none, unless its rank is already later. No other rank changes, so a border still bends around a hidden pond, and zoom 0 is what thinning gives, less the hidden specks.
- For rule 13, a speck is around an outline that's shown if it goes around every point of one that has a junction or has no three corners. An enclave and its hole have no junction if they list the same points, and are hidden together.
- Extracting keeps the points whose rank is at most the zoom, which is from 0 to 31. It accepts any bytes as ranks. Repeats and closing points come out as in thinning, so an outline with one point to show comes back as that point once, and one with none comes back empty.
- If a call is wrong in several ways, the layout is reported first, then the tolerances or the zoom, and then the number of ranks.
