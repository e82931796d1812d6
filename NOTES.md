# Notes

## Open questions
- **May two different borders cross after thinning?** SPEC.md asks that shared borders stay shared, and says nothing of borders that only pass near each other. So they may: if two are within twice the tolerance of each other, as in a narrow strait, they can end up touching, crossing or changing sides. At tolerance 10, the district (0,0) (50,-9) (100,0) (100,100) (0,100) loses its second point, which leaves its hole (48,-6) (50,-2) (52,-6) outside it. A narrow district can also turn inside out and lie over its neighbors. Preventing this would mean keeping points that are within the tolerance, and checking each shortcut against the borders near it.
- **Should a border be thinned if its two neighbors list different points along it?** Where one has an extra point on a straight side, the shared points on either side of it count as junctions, though no borders part there. No gap opens, but little is saved. Two districts that share a staircase of 1,000 corners thin to 6 points, or to 2,004 if one of them also has a point in the middle of each tread. The alternative is to compare the directions in which outlines leave a point, and so to drop some points that have edges to three different others.
- **What about an outline that arrives with no three corners,** because it's empty or all on one line? It keeps every distinct point. Refusing it would let one speck cost the server a whole map.
- **What about a corner that lies on a neighbor's edge, where the neighbor has no point?** Nothing can be inserted in place, so the corner and both ends of that edge count as junctions. Several edges in a straight line, with no junction between them, count as one.

## Rules that must always hold
1. Neighbors keep exactly the same points along their common border.
2. A junction is never removed.
3. Every dropped point lies within the tolerance of the segment that replaces it.
4. No outline shrinks below three distinct corners, or is flattened onto a line.
5. Points are only removed. None is moved, reordered or handed to another outline.
6. A call that's refused leaves the arrays as they were.

## Other rules
- A junction is a point where borders meet or part, including one where an outline touches itself or turns right back.
- A point at exactly the tolerance may be dropped, so a tolerance of 0 drops points on straight sides, unless they count as junctions or belong to an outline with no three corners.
- A point that's repeated in a row is kept at most once.
- An outline that ends by repeating its first point, as in GeoJSON, still does afterward. One that didn't, doesn't. An outline that's only one point, repeated, comes back as that point once.
- An outline's first point can be dropped like any other. It then starts at its first survivor.
- An outline with no junction keeps its leftmost point.
- The same input always gives the same output, but not always the fewest points possible. Where points tie, or a small outline needs a third corner, the choice can depend on the outlines' order.
