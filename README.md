# borders

A library for Go, written in Stet, that removes unneeded points from neighboring polygons in place. It finds the stretches that outlines share, pins their junctions, and simplifies each stretch once with Douglas-Peucker, so no gap opens along a shared border.

## Building it

You need Stet, Go 1.24 or later, and a C compiler for cgo, on a 64-bit machine.

```sh
stet release borders.stet --lib c -o go/lib
cd go
go test ./...
go run ./cmd/demo > map.svg   # one map, at three tolerances
```

To use it from your own module, where DIR is this folder:

```sh
go mod edit -require borders@v0.0.0 -replace borders=DIR/go
```

## Calling it

```go
package main

import (
	"fmt"
	"log"

	"borders"
)

func main() {
	// Two districts share the border (100,0) (111,25) (120,50) (100,100).
	xs := []int32{0, 100, 111, 120, 100, 0, 120, 111, 100, 200, 200, 100}
	ys := []int32{0, 0, 25, 50, 100, 100, 50, 25, 0, 0, 100, 100}
	starts := []int{0, 6}

	n, err := borders.Thin(xs, ys, starts, 2)
	if err != nil {
		log.Fatal(err)
	}
	fmt.Println(xs[:n]) // [0 100 120 100 0 120 100 200 200 100]
	fmt.Println(ys[:n]) // [0 0 50 100 100 50 0 0 100 100]
	fmt.Println(starts) // [0 5]
}
```

- Each outline runs from its entry in `starts` to the next one's, or to the end of the slices. `starts` begins with 0, and never goes down or past the end. If you end it with `len(xs)`, that entry becomes `n`.
- An outline is a closed ring, in either direction. Pass each hole and island as its own outline, and pass neighbors in the same call.
- The tolerance is a distance in the coordinates' units. Coordinates can be any int32.
- Borders are shared only where they coincide exactly. Different borders that run within twice the tolerance of each other can end up touching or crossing, even in one outline.
- Goroutines may call it at once, each with its own slices.

On one core of a Xeon server, a million points take about 0.16 s, and ten million take about 2 s and 330 MB of scratch memory. Zigzags and very long edges cost more per point. `go test -bench .` times it on your machine.

## What's proved

For any input, the Stet code can't loop forever, and if it returns:

- Two outlines that have the same point both keep it or both drop it.
- Every dropped point lies within the tolerance of the segment that replaces it, with no rounding.
- Each outline keeps three corners that aren't on one line, or else every distinct point that it had.
- The front of the arrays holds each outline's survivors, unmoved and in order, and `starts` says where each begins.
- Arrays are refused exactly when `xs` and `ys` differ in length or `starts` is wrong, and then nothing is changed.
- The steps that follow the search for junctions never remove one that it found.

## What's only tested

- Finding the junctions, and keeping neighbors in touch where only one of them has a point.
- That unneeded points do get dropped, compared with plain Douglas-Peucker on each border.
- That an outline repeats its first point at the end only if it did before.
- The Go wrapper, concurrent calls, and maps of millions of points.

Indexes and arithmetic that the compiler can't prove safe are checked at run time, and so is that the slices don't overlap. If such a check fails, or memory runs out, `Thin` returns an error, and you shouldn't rely on what the slices hold.
