# Reviews

## 2027-01-07, after "Hide specks until they're big enough to see"
**No bug found.** All of this was tried from Go, on a release build, with a checker written for the review.

- About 35,000 random valid maps, with holes, touching outlines, spikes, corners on edges, repeats and closing points. They were thinned, and ranked with and without hiding. Nothing came to cross, touch, change sides or turn round. The same held for 53,000 stretched across the int32 range, and for 160,000 with a scribble or a second map laid over them.
- About 10,000 maps of nested islands, ponds, enclaves, lone points and straight lines. Every rank with hiding was the one that NOTES.md gives.
- Empty maps, wrong offsets, zooms and tolerances, 32 zooms, overlapping slices, and 16 goroutines at once.
- 26 awkward shapes of up to two million points, such as spirals, pies, combs and nested rings, at six tolerances.
- Four maps traced from rasters, of about 800,000 points each. Hiding cost 4 to 20%, and no zoom had even 0.1% more points than thinning leaves.

### For the owner to decide
1. **Many specks are never hidden, because they have a junction.** The ticket makes no such exception, and NOTES.md asks about it. It isn't rare: on the traced maps at a tolerance of ten cells, 39 to 45% of the specks were still shown, and they made up 46 to 70% of the points sent. With the one tolerance 10, no gap would open if these were hidden, but they're shown:
   - The islets (200,0) (208,0) (204,6) and (208,0) (209,6) (204,6), which share a side.
   - The hole (40,40) (44,46) (48,40) and its enclave (40,40) (44,40) (48,40) (44,46), which lists one more point on a straight side.
   - That hole with nothing in it but the lone point (44,42). This is the second question in NOTES.md.
2. **Borders that nearly match can open a wide gap, with no warning.** README.md promises nothing once they cross. The districts (0,0) (100,0) (111,30) (111,70) (100,100) (0,100) and (100,0) (200,0) (200,100) (100,100) (112,70) (110,30) are at most 1 apart. At tolerance 10, one drops (111,70) and the other (110,30), which leaves a gap about 7 wide and an overlap about 6 wide. Should a caller be able to learn that a map has such a flaw?
3. **Ranks from before an edit are accepted.** README.md warns of it. Rank (0,0) (100,0) (103,50) (100,100) (0,100) and its neighbor at tolerance 10, and then move (103,50) to (160,50). Extracting still drops it, 60 from its segment.
4. **Some contrived maps are slow.** An ordinary million points took 0.3 s to thin.
   - README.md says that zigzags and narrow strips cost about ten times as much, but these two cost 65 to 90 times as much. A star of a million points, at even angles and random radii from 10^6 to 10^8, took 18 s at tolerance 100,000, and four million took 109 s. A comb of 250,000 teeth (4i,0) (4i+h,h) (4i+2+h,h) (4i+2,0), with each h random up to 10^6, took 24 s at tolerance 20.
   - README.md names this one. The 40,000 slivers (10i,0) (10i+4,0) (10i+10^6,10^6), with a lone point after each, took 26 s to rank with hiding at tolerance 2^24, and 0.13 s without.

## 2027-01-07, a second review of the same code
**One bug found, which is about speed.** No answer was wrong. All of this was tried from Go, on a release build.

### Bug: thinning takes minutes where a neighbor often touches a straight border that has many points
Two districts meet along a parallel. One lists a point every 10 units. The other has its own points, and rounding puts some on the line and some 1 below it. They touch, but don't cross or overlap. The tolerance is 5.

- North is (10i,0) for each i from 0 to n, and then (10n,100000) (0,100000).
- South is (10i+5, -(i mod 2)) for each i from 0 to n-1, and then (10n,-100000) (0,-100000).

| n | Points | `Thin` | `Thin`, if North lists only its four corners |
|-|-|-|-|
| 25,000 | 50,005 | 3.3 s | 0.07 s |
| 50,000 | 100,005 | 12 s | 0.14 s |
| 100,000 | 200,005 | 48 s | 0.28 s |
| 200,000 | 400,005 | **203 s** | 1.1 s |

**It should take about a second.** The last row is a border of 2,000 km with a point every 10 m. The answer is right, and is the same in both columns: North's four corners, and all of South. Thinning at 0 and then at 5 also gives it, in 1.1 s. README.md says that a million points take 0.3 s, and the only thinning that it says costs the square is of outlines that overlap.

The pattern needn't be regular: with each of South's points on the line or below it at random, the last row took 108 s. `Rank` and `RankHidingSpecks` are as slow, and took 13 to 14 s on the second row with tolerances 20, 5, 0. With South moved down by 1, so that it doesn't touch, the last row takes 0.1 s.

### What else was tried
- Seven maps of contours, archipelagos, narrow banks and close rings, of up to 440,000 points, each thinned and ranked at twelve tolerances. A separate checker found nothing that came to cross or touch, no outline that turned round, and no first survivor that changed sides. No zoom had over 1% more points than thinning leaves.
- 200 maps built by adding noise to a known answer. Each was thinned to exactly that answer.
- Two maps, each listed twice, shuffled, reversed, started elsewhere and closed, moved to a corner of the int32 range, and put inside another outline, at five tolerances. The same points survived. Repeating points changed 15 of about 6,200, once, at the largest tolerance. A second process gave the same answers.
- A million points on 16,000 districts that all meet at two poles took under a second.
- 160,000 rounds of good and refused calls, from 2,000 goroutines at once, with no leak. Slices of structs that hold pointers, and a build with `-race` and `cgocheck2`, work too.
- Running out of memory, or of stack at 64 KB, gave an error and no crash. The next call worked once there was memory.

### For the owner to decide
1. **A border isn't thinned at all if one neighbor has an extra point on each edge.** That's the rule, but nothing warns the caller. Two districts that share (10i, 2(i mod 2)), for i from 0 to 10,000, come back with 8 points at tolerance 100. If one also lists each midpoint (10i+5,1), they come back with 20,006.
2. **Overlapping outlines cost the square of their number,** as README.md says. The 32,000 triangles (10i,0) (10i+320005,0) (10i,1000+i) took 21 s at tolerance 5.
3. **Hiding can cost more than the ticket's quarter on a map that's all specks.** Take 125,000 squares of eight points, in a random 1% of a grid's cells, so that few touch. With the one tolerance 2^22, hiding made ranking about a third slower, and with four zooms 13%. On an archipelago of 800,000 points, it was under 10%.
4. **A module that vendors the library doesn't build.** After `go mod vendor`, `go build` stops with "lib/borders.h: No such file or directory". README.md doesn't mention vendoring.
5. **A server can keep several calls' worth of scratch memory.** After six calls of `RankHidingSpecks` on a million points, one at a time, a process with 21 threads held about 400 MB, or 100 MB for each of four of the calls. It isn't a leak: in a run of 40 calls it leveled off at 240 MB, and at 54 MB with `MALLOC_ARENA_MAX=1`.
