# Reviews

## 2027-01-07, after "Hide specks until they're big enough to see"
**No bug found.** All of this was tried from Go, on a release build, with a checker written for the review.

- About 35,000 random valid maps, with holes, touching outlines, spikes, corners on edges, repeats and closing points. They were thinned, and ranked with and without hiding. Nothing came to cross, touch, change sides or turn round. The same held for 53,000 stretched across the int32 range, and for 160,000 with a scribble or a second map laid over them.
- About 10,000 maps of nested islands, ponds, enclaves, lone points and straight lines. Every rank with hiding was the one that NOTES.md gives.
- Empty maps, wrong offsets, zooms and tolerances, 32 zooms, overlapping slices, and 16 goroutines at once.
- 26 awkward shapes of up to two million points, such as spirals, pies, combs and nested rings, at six tolerances.
- Four maps traced from rasters, of about 800,000 points each. Hiding cost 4 to 20%, and no zoom had even 0.1% more points than thinning leaves.

### For the owner to decide
1. **Many specks are never hidden, because they have a junction.** The ticket makes no such exception, and NOTES.md asks about it. It isn't rare: on the traced maps at a tolerance of ten cells, 39 to 45% of the specks were still shown, and they made up 46 to 70% of the points sent. With the one tolerance 10, no gap would open if these were hidden, but they're shown:
   - The islets (200,0) (208,0) (204,6) and (208,0) (209,6) (204,6), which share a side.
   - The hole (40,40) (44,46) (48,40) and its enclave (40,40) (44,40) (48,40) (44,46), which lists one more point on a straight side.
   - That hole with nothing in it but the lone point (44,42). This is the second question in NOTES.md.
2. **Borders that nearly match can open a wide gap, with no warning.** README.md promises nothing once they cross. The districts (0,0) (100,0) (111,30) (111,70) (100,100) (0,100) and (100,0) (200,0) (200,100) (100,100) (112,70) (110,30) are at most 1 apart. At tolerance 10, one drops (111,70) and the other (110,30), which leaves a gap about 7 wide and an overlap about 6 wide. Should a caller be able to learn that a map has such a flaw?
3. **Ranks from before an edit are accepted.** README.md warns of it. Rank (0,0) (100,0) (103,50) (100,100) (0,100) and its neighbor at tolerance 10, and then move (103,50) to (160,50). Extracting still drops it, 60 from its segment.
4. **Some contrived maps are slow.** An ordinary million points took 0.3 s to thin.
   - README.md says that zigzags and narrow strips cost about ten times as much, but these two cost 65 to 90 times as much. A star of a million points, at even angles and random radii from 10^6 to 10^8, took 18 s at tolerance 100,000, and four million took 109 s. A comb of 250,000 teeth (4i,0) (4i+h,h) (4i+2+h,h) (4i+2,0), with each h random up to 10^6, took 24 s at tolerance 20.
   - README.md names this one. The 40,000 slivers (10i,0) (10i+4,0) (10i+10^6,10^6), with a lone point after each, took 26 s to rank with hiding at tolerance 2^24, and 0.13 s without.
