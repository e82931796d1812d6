# borders

This library lets a Go map server send its districts with fewer points at low zoom. It simplifies each shared border once, so no gap opens between neighbors, and it keeps the points that stop borders from crossing. It's written in Stet.

## Thinning a map

You need Stet, Go 1.24 or later, and a C compiler for cgo, on a 64-bit machine. From this folder, build the library and start a module that uses it:

```sh
stet release borders.stet --lib c -o go/lib
library=$PWD/go
mkdir ../example && cd ../example
go mod init example
go mod edit -require borders@v0.0.0 -replace borders="$library"
```

Save this there as main.go, and run it with `go run .` to see what its comments show:

```go
package main

import (
	"fmt"
	"log"

	"borders"
)

func main() {
	// Two districts share the border (100,0) (111,25) (120,50) (100,100).
	xs := []int32{0, 100, 111, 120, 100, 0, 120, 111, 100, 200, 200, 100}
	ys := []int32{0, 0, 25, 50, 100, 100, 50, 25, 0, 0, 100, 100}
	starts := []int{0, 6}

	n, err := borders.Thin(xs, ys, starts, 2)
	if err != nil {
		log.Fatal(err)
	}
	fmt.Println(xs[:n]) // [0 100 120 100 0 120 100 200 200 100]
	fmt.Println(ys[:n]) // [0 0 50 100 100 50 0 0 100 100]
	fmt.Println(starts) // [0 5]
}
```

`Thin` drops points that are within the tolerance, here 2, of the segment that replaces them. It packs the `n` survivors at the front of the slices, and rewrites `starts` to match.

- An outline is a closed ring, in either direction. It runs from its entry in `starts` to the next one's, or to the end of the slices. `starts` begins with 0, and never goes down or past the end. If you end it with `len(xs)`, that entry becomes `n`.
- Coordinates can be any int32, and the tolerance is a distance in their units.
- Pass each hole and island as its own outline. Pass neighbors in the same call, since nothing outside it is protected.
- Goroutines may call it at once, each with its own slices.

A *junction* is a point where outlines meet or part, such as either end of the stretch that those two districts share. Junctions are never dropped. A *border* runs from one junction to the next, or is a whole outline that has none, and each is simplified with Douglas-Peucker.

- **Give both neighbors exactly the same points along a border.** If one has an extra point on a straight side, no gap opens, but the shared points on either side of it become junctions. A corner that lies on a neighbor's edge is a junction too, and so are the ends of that straight run.
- **Borders that already cross or overlap are accepted, but aren't mended.** Nothing is promised about how they meet afterward. The rest of the map is thinned and protected as usual.

In go/, `go run ./cmd/demo > map.svg` draws a map at three zooms, and `go test ./...` runs the Go tests.

## Serving any districts at any zoom

Thinning a few districts apart from their neighbors opens gaps. So rank the whole map once, and store the ranks with it. A point's *rank* is one byte, which is the first zoom that shows it, or 255 if none does. With the map above, before it's thinned, and with `slices` imported:

```go
ranks, err := borders.Rank(xs, ys, starts, []uint32{30, 2, 0})
if err != nil {
	log.Fatal(err)
}
fmt.Println(ranks) // [0 0 2 1 0 0 1 2 0 0 0 0]

// A request asks for the second district, at zoom 1.
replyXs, replyYs := slices.Clone(xs[6:]), slices.Clone(ys[6:])
n, err := borders.Extract(replyXs, replyYs, []int{0}, ranks[6:], 1)
if err != nil {
	log.Fatal(err)
}
fmt.Println(replyXs[:n], replyYs[:n]) // [120 100 200 200 100] [50 0 0 100 100]
```

- `Rank` takes 1 to 32 tolerances, one for each zoom and each smaller than the one before. It leaves the map unchanged. Each zoom keeps all the points of the one before, so after zoom 0 it can differ from what `Thin` would choose.
- `Extract` takes any of the outlines, in any order, with their points' ranks and a zoom from 0 to 31. A zoom past the last that was ranked gives the last. It works in place, so give it a copy of the points, but any number of requests may share the ranks.
- **`Extract` can't know whether the ranks are genuine.** It accepts any bytes, and an outline with nothing to show comes back empty.
- **An edited map must be ranked again,** as a whole, since a point's rank can depend on other outlines.

Every call refuses a wrong layout with `ErrSizesDiffer` or a `StartError`. Ranking also has `ErrTolerances`, and `Extract` has `ErrZoom` and `ErrRankCount`.

## Hiding specks

An outline is a *speck* at a zoom if its width and height are both at most that zoom's tolerance, unless it's all on one line. With `Rank`, it costs three points however small it is. To hide specks, call `RankHidingSpecks` instead:

```go
// An islet that's 8 wide and 6 high, and then a district.
xs := []int32{200, 208, 204, 0, 100, 100, 0}
ys := []int32{0, 0, 6, 0, 0, 100, 100}
starts := []int{0, 3}
ranks, err := borders.RankHidingSpecks(xs, ys, starts, []uint32{20, 10, 5})
if err != nil {
	log.Fatal(err)
}
fmt.Println(ranks) // [2 2 2 0 0 0 0]

n, err := borders.Extract(xs, ys, starts, ranks, 1)
if err != nil {
	log.Fatal(err)
}
fmt.Println(xs[:n], starts) // [0 100 100 0] [0 0]
```

- A hidden speck comes back empty, and keeps its entry in `starts`. If it's a speck at every zoom, its ranks are 255. A border still bends around a hidden pond.
- **A speck that has a junction isn't hidden.** So a tiny district between large ones stays, and so does an islet that's split between two districts, or that touches the coast. An enclave and its hole have no junction if they list the same points, and are hidden together.
- **Nor is a speck hidden while an outline inside it is shown,** such as a pond around a split islet.

## What's proved

For any input, the Stet code can't loop forever, and no index, sum or conversion in it can fail. The rules below are for a call whose slices don't overlap, and that doesn't run out of memory or stack.

Each call refuses just the wrong layouts, tolerances, zooms and numbers of ranks, and a refusal changes nothing.

Of `Thin`:

- Two outlines that have the same point both keep it or both drop it.
- No junction is removed, and that includes every point that has edges to three different others. [junction_rules.stet](junction_rules.stet) has the whole definition.
- A corner that lies partway along a neighbor's edge lies exactly on the segment that replaces that edge.
- Every dropped point lies within the tolerance of the segment that replaces it, with no rounding.
- Each outline keeps three corners that aren't on one line, or else every distinct point that it had.
- The front of the arrays holds each outline's survivors, unmoved and in order, and `starts` says where each begins. An outline ends with its first point exactly if it did before, and never has a point twice in a row.
- A border between two junctions, or a loop from one back to itself, loses all its inner points if they're within the tolerance of the segment that would replace it. It may keep some only if:
  - An outline that shares it lacks three junctions that aren't on one line.
  - A survivor that isn't its own lies on the border, on the segment or between the two.
  - The segment would fall onto a straight side, or onto the segment of another such border with the same ends.
  - It's the largest loop of an outline that thinning could otherwise leave with no area.

Of `Rank` and `Extract`:

- Every rank is one of the zooms or 255, and points with the same coordinates get the same one.
- Zoom 0 is exactly what `Thin` gives at the first tolerance. Every later zoom keeps `Thin`'s rules at its own tolerance, apart from the last rule.
- Whatever the ranks are, extracting leaves each outline with the points whose rank is at most the zoom, in order, with repeats and closing points as in thinning. So an outline comes out the same whatever it's extracted with, and zooming in never takes a point away.

Of `RankHidingSpecks`:

- At each zoom, an outline comes back exactly as it does with `Rank`, or else it's a speck at that zoom, has no junction and comes back empty.
- Points with the same coordinates still get the same rank, so outlines that share a point are hidden together or not at all.
- A speck is hidden until the first zoom at which it's no longer one, and no other rank changes. It may be shown instead, with `Rank`'s ranks, only if:
  - It has a junction.
  - It, or an outline that it shares a point with, goes around a point of an outline that has a junction or has no three corners.

The claims are in [borders.stet](borders.stet), [thinning.stet](thinning.stet), [ranking.stet](ranking.stet) and [proved.stet](proved.stet). [AGENTS.md](AGENTS.md) says where their terms and lemmas are.

## What's only tested

- **It isn't proved that the map stays untangled.** Tests check, for thinning and for each zoom, that borders don't come to cross or touch, that no hole or other survivor changes sides, and that an outline that doesn't cross itself keeps its direction. They use separate, exact code on crowded maps, valid and flawed, across the whole int32 range. The top of [tangles.stet](tangles.stet) argues why it holds.
- How few points are kept is only tested, beyond `Thin`'s last rule:
  - Whole maps are compared with plain Douglas-Peucker on each border, and more points are kept against tangles only in a stretch that has something in its way.
  - A tolerance of 0 drops the points on straight sides, apart from junctions and outlines that are all on one line. A huge one leaves only junctions and three corners of each outline, where no hole is in the way.
  - A later zoom adds points only in a stretch that now strays too far or has something in its way. On an ordinary map, it has at most 5% more than thinning leaves.
- Neighbors stay in touch at a point that isn't a corner, where only one of them lists it on a straight side that they share.
- A speck stays if a whole outline inside it does, and is hidden if that outline also has a point outside it.
- The Go wrapper, which error a refusal gives, concurrent calls, maps of millions of points and vendoring are tested too. So is speed, on ordinary maps and awkward ones. slow/memory.sh measures the memory that a process holds, and is run by hand.

Two things are checked on each call instead. If the slices overlap, `Thin` and `Extract` return an error, though ranking allows it. If memory or stack runs out, the call stops with an error, and you shouldn't rely on what the slices hold. Splitting a border is proved to recurse fewer than 220 levels deep, and the searches halve an edge, a path or the map at each level, but nothing proves that they fit on your thread's stack. `stet release` asks for about 1 MB.

## Running it in a server

### Time

These figures are for ordinary maps, on one core of a Xeon server. In go/, `go test -bench .` times your own machine.

| Call | A million points | Ten million points |
|-|-|-|
| `Thin` | about 0.3 s and 50 MB of scratch memory | about 4 s and 500 MB |
| `Rank`, for twelve zooms | 1 to 3.5 s and 120 MB | about 20 s and 1.2 GB |
| `Extract` | under 10 ms and no scratch memory | |

A tolerance that keeps a third of the points nearly doubles `Thin`'s time and memory. Ranking takes at most two thirds as long as thinning twelve times, and hiding specks makes it up to about 15% slower. Extracting is 30 to 200 times as fast as thinning, or about ten times for a handful of points. A straight border may list any number of points: 400,000 along a parallel that a neighbor keeps touching take about 1 s.

**Some maps take a hundred times as long per point, or more.** Where many long, narrow shapes crowd together, the time grows faster than the number of points, and at worst as its square. A call can't be canceled, so limit the size of a map that you don't trust.

| Map | Points | Time |
|-|-|-|
| An even zigzag, or long strips side by side | any number | about ten times an ordinary map's |
| A star with spikes of random lengths | 1,000,000 | 20 to 35 s to thin, and four million take about 2 minutes |
| A comb with slanting teeth of random lengths | 1,000,000 | 25 to 40 s to thin |
| 4,000 nested, narrow, slanting horseshoes around a row of 4,000 lone points | 36,000 | up to 1.4 s to rank, and 6 s with hiding |
| 16,000 triangles that overlap, with edges stacked on one line | 48,000 | about 8 s to thin, and twice as many take four times as long |
| Mostly specks that each have a shown outline inside or right beside them | any number | up to four times as long to rank with hiding |
| 40,000 long, slanting slivers that touch nothing, between 40,000 small outlines that are never hidden | 160,000 | 0.2 s to rank, and about 20 s with hiding |

### Memory

A call frees all its scratch memory, but **with glibc, as on most of Linux, the process can hold one call's worth for every thread that has made a call,** up to eight threads for each core. Go moves goroutines between threads, so that happens even if the calls come one at a time, and `GOMEMLIMIT` doesn't count it. To limit it, start the server like this:

```sh
MALLOC_ARENA_MAX=1 ./server
```

It then holds about as much as the most calls that have run at once, so limit those too. Thirty rankings of a million points, one at a time from six to eight threads, left 500 to 830 MB without that setting, and 90 to 125 MB with it.

The setting makes threads share one lock in the allocator. With four calls at once, that hardly slowed maps of a million points, but those of ten thousand took a third longer, and tiny ones twice as long. `Extract` isn't affected. Other C libraries ignore the setting, and haven't been measured.

### Vendoring

If your module vendors its dependencies, run `go mod vendor` after you build the library, and again whenever you rebuild it. The module then builds without Stet or this folder. Commit all of vendor/borders/lib, including libborders.a, which a rule in .gitignore can hide. That archive only suits the system and processor that it was built for.
