# borders

A library for Go, written in Stet, that removes unneeded points from neighboring polygons in place. It finds the stretches that outlines share, pins their junctions, and simplifies each stretch once with Douglas-Peucker, so no gap opens along a shared border. Then it keeps more points wherever a segment would tangle the map.

`Thin` does that for a whole map at one tolerance. `Rank` does it once for up to 32 zooms, and `Extract` then serves any of the outlines at any of them. `RankHidingSpecks` also hides outlines until they're big enough to see.

## Building it

You need Stet, Go 1.24 or later, and a C compiler for cgo, on a 64-bit machine.

```sh
stet release borders.stet --lib c -o go/lib
cd go
go test ./...
go run ./cmd/demo > map.svg   # one map at three zooms, thinned and then served from its ranks
```

To use it from your own module, where DIR is this folder:

```sh
go mod edit -require borders@v0.0.0 -replace borders=DIR/go
```

If your module vendors its dependencies, run `go mod vendor` after those steps, and again whenever you rebuild the library. It then builds without Stet or DIR. Commit all of vendor/borders/lib, including libborders.a, which a rule in .gitignore can hide. That archive only suits the system and processor that it was built for.

## Calling it

```go
package main

import (
	"fmt"
	"log"

	"borders"
)

func main() {
	// Two districts share the border (100,0) (111,25) (120,50) (100,100).
	xs := []int32{0, 100, 111, 120, 100, 0, 120, 111, 100, 200, 200, 100}
	ys := []int32{0, 0, 25, 50, 100, 100, 50, 25, 0, 0, 100, 100}
	starts := []int{0, 6}

	n, err := borders.Thin(xs, ys, starts, 2)
	if err != nil {
		log.Fatal(err)
	}
	fmt.Println(xs[:n]) // [0 100 120 100 0 120 100 200 200 100]
	fmt.Println(ys[:n]) // [0 0 50 100 100 50 0 0 100 100]
	fmt.Println(starts) // [0 5]
}
```

- Each outline runs from its entry in `starts` to the next one's, or to the end of the slices. `starts` begins with 0, and never goes down or past the end. If you end it with `len(xs)`, that entry becomes `n`.
- An outline is a closed ring, in either direction. Pass each hole and island as its own outline, and pass neighbors in the same call.
- The tolerance is a distance in the coordinates' units. Coordinates can be any int32.
- Borders are shared only where they coincide exactly. Give both neighbors the same points along one. If one has an extra point on a straight side, no gap opens, but the shared points on either side of it become junctions, and are never dropped.
- A corner that lies on a neighbor's edge is never dropped, and nor are the ends of that straight run. An outline with no three corners keeps every distinct point.
- Borders don't come to cross or touch, holes stay in their districts, and an outline that doesn't cross itself keeps its direction. That takes a few more points, and only covers what's passed in one call.
- A map whose borders already cross or overlap is accepted. Its flaws aren't mended, and nothing is promised about how those borders meet afterward. The rest of the map is thinned and protected as usual.
- Goroutines may call it at once, each with its own slices.

On one core of a Xeon server, a million points take about 0.3 s, and ten million take about 4 s and 500 MB of scratch memory. A tolerance that keeps a third of the points takes nearly twice as much of both. `go test -bench .` times it on your machine. A straight border may list any number of points: 400,000 along a parallel that a neighbor keeps touching take about 1 s.

**Some maps take a hundred times as long per point, or more.** Where many long, narrow shapes crowd together, the time grows faster than the number of points, and at worst as its square. A call can't be canceled, so limit the size of a map that you don't trust.

| Map | Points | Time |
|-|-|-|
| An even zigzag, or long strips side by side | any number | about ten times an ordinary map's |
| A star with spikes of random lengths | 1,000,000 | 20 to 35 s to thin, and four million take about 2 minutes |
| A comb with slanting teeth of random lengths | 1,000,000 | 25 to 40 s to thin |
| 4,000 nested, narrow, slanting horseshoes around a row of 4,000 lone points | 36,000 | up to 1.4 s to rank, and 6 s with hiding |
| 16,000 triangles that overlap, with edges stacked on one line | 48,000 | about 8 s to thin, and twice as many take four times as long |

## Sizing a server

A call's scratch memory is about 50 MB to thin an ordinary million points, and 120 MB to rank them. The call frees it all, but C's allocator decides whether the system gets it back.

**With glibc, as on most of Linux, the process can hold one call's scratch memory for every thread that has made a call,** up to eight threads for each core. Go moves goroutines between threads, so that happens even if the calls come one at a time, and `GOMEMLIMIT` doesn't count it. To limit it, start the server like this:

```sh
MALLOC_ARENA_MAX=1 ./server
```

It then holds about as much as the most calls that have run at once, so limit those too. Thirty rankings of a million points, one at a time from six to eight threads, left 500 to 830 MB without that setting, and 90 to 120 MB with it.

The setting makes threads share one lock in the allocator. With four calls at once, that hardly slowed maps of a million points, but those of ten thousand took a third longer, and tiny ones twice as long. `Extract` needs no scratch memory, and isn't affected. Other C libraries ignore the setting, and haven't been measured.

## Serving any districts at any zoom

Thinning a few districts apart from their neighbors opens gaps. So rank the whole map once, and store the ranks with it, which takes one byte for each point. With the map above, before it's thinned:

```go
ranks, err := borders.Rank(xs, ys, starts, []uint32{30, 2, 0})
if err != nil {
	log.Fatal(err)
}
fmt.Println(ranks) // [0 0 2 1 0 0 1 2 0 0 0 0]

// A request asks for the second district, at zoom 1.
replyXs, replyYs := slices.Clone(xs[6:]), slices.Clone(ys[6:])
n, err := borders.Extract(replyXs, replyYs, []int{0}, ranks[6:], 1)
if err != nil {
	log.Fatal(err)
}
fmt.Println(replyXs[:n], replyYs[:n]) // [120 100 200 200 100] [50 0 0 100 100]
```

- `Rank` takes 1 to 32 tolerances, each smaller than the one before, and leaves the map unchanged. A point's rank is the first zoom that shows it, or 255 if none does.
- Zoom 0 is what `Thin` gives at the first tolerance. Each later zoom keeps all the points of the one before, so it can differ from what `Thin` would choose.
- `Extract` takes any of the outlines, in any order, with their points' ranks and a zoom from 0 to 31. It works in place as `Thin` does, so give it a copy of the points. It only reads the ranks, and any number of requests may share them. A zoom past the last that was ranked gives the last.
- **`Extract` can't know whether the ranks are genuine.** It accepts any bytes, and an outline with nothing to show comes back empty.
- **An edited map must be ranked again,** as a whole, since a point's rank can depend on other outlines.
- Both refuse a wrong layout as `Thin` does, with `ErrSizesDiffer` or a `StartError`. `Rank` also has `ErrTolerances`, and `Extract` has `ErrZoom` and `ErrRankCount`.

Ranking a million points for twelve zooms takes 1 to 3.5 s, which is at most two thirds as long as thinning them twelve times. Ten million take about 20 s and 1.2 GB. Extracting takes under 10 ms for a million points, and is 30 to 200 times as fast as thinning. For a handful of points, where the call itself is most of the cost, it's about ten times.

## Hiding specks

An islet, a pond or an enclave costs three points at every zoom, however small it is. To hide those, call `RankHidingSpecks` in place of `Rank`, and extract as usual:

```go
// An islet that's 8 wide and 6 high, and then a district.
xs := []int32{200, 208, 204, 0, 100, 100, 0}
ys := []int32{0, 0, 6, 0, 0, 100, 100}
starts := []int{0, 3}
ranks, err := borders.RankHidingSpecks(xs, ys, starts, []uint32{20, 10, 5})
if err != nil {
	log.Fatal(err)
}
fmt.Println(ranks) // [2 2 2 0 0 0 0]

n, err := borders.Extract(xs, ys, starts, ranks, 1)
if err != nil {
	log.Fatal(err)
}
fmt.Println(xs[:n], starts) // [0 100 100 0] [0 0]
```

- An outline is a speck at a zoom if its width and its height are both at most that zoom's tolerance. One with no three corners never is.
- A hidden speck comes back empty, and keeps its entry in `starts`. From the first zoom at which it's no longer a speck, it comes back as it does with `Rank`. If there's no such zoom, its ranks are 255.
- **A speck that has a junction isn't hidden,** since junctions are never removed. So a tiny district between large ones stays, and leaves no gap. So does an islet that's split between two districts, or that touches the coast. An enclave and its hole have no junction if they list the same points, and are hidden together.
- **Nor is a speck hidden while an outline inside it is shown,** such as a pond around a split islet.
- No other rank changes, so a border still bends around a hidden pond. The errors are those of `Rank`.

On an ordinary million points, hiding makes ranking up to about 15% slower. If most of a map is specks that each have a shown outline inside or right beside them, it can take four times as long. Long, slanting slivers that touch nothing cost far more if small outlines that are never hidden lie between them: 40,000 of each take about 20 s, where `Rank` takes 0.2 s.

## What's proved

For any input, the Stet code can't loop forever, and no index, sum or conversion in it can fail. So only running out of memory or stack can stop it partway.

The rules below are for a call that isn't stopped, and whose slices don't overlap. That the map isn't tangled is only tested, both for thinning and for each zoom. So is how few points are kept, except where `Thin`'s last rule applies.

Of `Thin`:

- Arrays are refused exactly when `xs` and `ys` differ in length or `starts` is wrong, and then nothing is changed.
- Two outlines that have the same point both keep it or both drop it.
- No junction is removed. That includes every point that has edges to three different others, even if two of those edges overlap. [junction_rules.stet](junction_rules.stet) has the whole definition.
- A corner that lies partway along a neighbor's edge is kept, and lies exactly on the segment that replaces that edge.
- Every dropped point lies within the tolerance of the segment that replaces it, with no rounding.
- Each outline keeps three corners that aren't on one line, or else every distinct point that it had.
- An outline ends with its first point exactly if it did before, and never has a point twice in a row.
- The front of the arrays holds each outline's survivors, unmoved and in order, and `starts` says where each begins.
- A border between two junctions, or a loop from one back to itself, loses all its inner points if they're within the tolerance of the segment that would replace it. It may keep some only if:
  - An outline that shares it lacks three junctions that aren't on one line.
  - A survivor that isn't its own lies on the border, on the segment or between the two.
  - The segment would fall onto a straight side, or onto the segment of another such border with the same ends.
  - It's the largest loop of an outline that thinning could otherwise leave with no area.

Of `Rank` and `Extract`:

- They refuse the arrays that `Thin` does, wrong tolerances, a zoom out of range and a wrong number of ranks, and nothing else. A refusal changes nothing.
- Every point gets a rank, which is one of the zooms or 255. Points with the same coordinates get the same one.
- Zoom 0 is exactly what thinning gives. Every later zoom keeps `Thin`'s rules at its own tolerance, apart from the last.
- Whatever the ranks are, extracting leaves each outline with the points whose rank is at most the zoom, in order, with repeats and closing points as in thinning. So an outline comes out the same whatever it's extracted with, and zooming in never takes a point away.

Of `RankHidingSpecks`:

- It refuses exactly the calls that `Rank` does.
- At each zoom, an outline comes back exactly as it does with `Rank`, or else it's a speck at that zoom, has no junction and comes back empty.
- Points with the same coordinates still get the same rank, so outlines that share a point are hidden together or not at all.
- A speck is hidden until the first zoom at which it's no longer one, and no other rank changes. It may be shown instead, with `Rank`'s ranks, only if:
  - It has a junction.
  - It, or an outline that it shares a point with, goes around a point of an outline that has a junction or has no three corners.

That a speck does stay around an outline that's shown is only tested.

The claims are in [borders.stet](borders.stet), on the four exports and on `thin_outlines`, `rank_outlines` and `rank_and_hide`, and in [proved.stet](proved.stet). Their terms are defined in [map_rules.stet](map_rules.stet), shape_rules.stet, junction_rules.stet, tangle_rules.stet, speck_rules.stet, zooms.stet, flat.stet and geometry.stet, and the lemmas are in proofs/.

## What's only tested

- That borders don't come to cross or touch, that no survivor changes sides, and that no outline turns round. Crowded maps, valid and flawed, are compared before and after by separate, exact code, including across the whole int32 range. The top of [tangles.stet](tangles.stet) argues why it holds.
- That on every border, points are kept against tangles only in a stretch that has something in its way.
- Which points are dropped from a border that `Thin`'s last rule doesn't cover, such as one that strays beyond the tolerance, or an island's. Whole maps with islands, holes, enclaves and a corner on an edge are compared with plain Douglas-Peucker on each border.
- That a tolerance of 0 drops the points on straight sides, apart from junctions, and that a huge one leaves only junctions and the corners that give each outline three, where no hole is in the way.
- That neighbors stay in touch at a point that isn't a corner, where one has it on a straight side that they share and the other doesn't.
- That a zoom adds points only in a stretch that now strays too far or has something in its way, and that on an ordinary map it has at most 5% more than thinning leaves.
- That a speck stays if a whole outline inside it does, and is hidden if that outline also has a point outside it.
- The Go wrapper, which error a refusal gives, concurrent calls, speed, and maps of millions of points. Ranking and extracting are timed against thinning, and hiding against ranking, including where specks nest thousands deep. Maps of narrow strips at any angle, long chains of points that each force the next, and coasts lined with specks are timed against an ordinary map. A straight border that lists many points is timed against the same border without them.
- That a vendored copy builds alone, and how much memory a process holds with `MALLOC_ARENA_MAX=1`. slow/memory.sh measures that, and is run by hand.

Generated maps also try the proved rules against separate, slow code, including at the ends of the int32 range.

## What's checked at run time

- That the slices don't overlap. If they do, `Thin` and `Extract` return an error. `Rank` only reads them, so there they may.
- That there's memory and stack. If either runs out, the call stops, and you shouldn't rely on what the slices hold. Splitting a border is proved to recurse fewer than 220 levels deep, and the searches for corners on edges, for tangles and for what's inside specks halve an edge, a path or the map at each level, but nothing proves that those levels fit on your thread's stack. `stet release` asks for about 1 MB.

The build also keeps about 100 checks of indexes and arithmetic, which are proved never to fail.
