// The helpers that several files of tests share, apart from those for timing.

package borders_test

import (
	"math"
	"slices"
	"testing"

	"borders"
	"borders/internal/sample"
)

func thinned(t testing.TB, original sample.Map, tolerance uint32) sample.Map {
	m := original.Clone()
	n, err := borders.Thin(m.Xs, m.Ys, m.Starts, tolerance)
	if err != nil {
		t.Error(err)
		return m
	}
	return sample.Map{Xs: m.Xs[:n], Ys: m.Ys[:n], Starts: m.Starts}
}

func ranked(t testing.TB, m sample.Map, tolerances []uint32) []uint8 {
	ranks, err := borders.Rank(m.Xs, m.Ys, m.Starts, tolerances)
	if err != nil {
		t.Fatal(err)
	}
	return ranks
}

func rankedHiding(t testing.TB, m sample.Map, tolerances []uint32) []uint8 {
	ranks, err := borders.RankHidingSpecks(m.Xs, m.Ys, m.Starts, tolerances)
	if err != nil {
		t.Fatal(err)
	}
	return ranks
}

func extracted(t testing.TB, original sample.Map, ranks []uint8, zoom int) sample.Map {
	m := original.Clone()
	n, err := borders.Extract(m.Xs, m.Ys, m.Starts, ranks, zoom)
	if err != nil {
		t.Error(err)
	}
	return sample.Map{Xs: m.Xs[:n], Ys: m.Ys[:n], Starts: m.Starts}
}

// twelveZooms returns tolerances that each halve the one before.
func twelveZooms(first uint32) []uint32 {
	var tolerances []uint32
	for zoom := range 12 {
		tolerances = append(tolerances, first>>zoom)
	}
	return tolerances
}

func mapOf(outlines [][]sample.Point) sample.Map {
	var m sample.Map
	for _, outline := range outlines {
		m.Add(outline)
	}
	return m
}

// turned rotates and enlarges the outlines so that (1, 0) goes to (dx, dy).
func turned(outlines [][]sample.Point, dx, dy int32) [][]sample.Point {
	var result [][]sample.Point
	for _, outline := range outlines {
		points := make([]sample.Point, len(outline))
		for i, p := range outline {
			points[i] = sample.Point{X: dx*p.X - dy*p.Y, Y: dy*p.X + dx*p.Y}
		}
		result = append(result, points)
	}
	return result
}

// moved returns the map with dx and dy added to every point.
func moved(original sample.Map, dx, dy int32) sample.Map {
	m := original.Clone()
	for i := range m.Xs {
		m.Xs[i] += dx
		m.Ys[i] += dy
	}
	return m
}

func countVisits(m sample.Map) map[sample.Point]int {
	visits := map[sample.Point]int{}
	for i, x := range m.Xs {
		visits[sample.Point{X: x, Y: m.Ys[i]}]++
	}
	return visits
}

func distance(p, a, b sample.Point) float64 {
	x, y, dx, dy := float64(p.X-a.X), float64(p.Y-a.Y), float64(b.X-a.X), float64(b.Y-a.Y)
	along := min(max((x*dx+y*dy)/max(dx*dx+dy*dy, 1), 0), 1)
	return math.Hypot(x-along*dx, y-along*dy)
}

// checkRules thins the map, checks the result against the original, and returns it.
func checkRules(t *testing.T, before sample.Map, tolerance uint32) sample.Map {
	after := thinned(t, before, tolerance)
	checkRulesBetween(t, before, after, tolerance)
	return after
}

func checkRulesBetween(t *testing.T, before, after sample.Map, tolerance uint32) {
	const rounding = 1e-6 // This check measures in floats.
	kept := countVisits(after)
	for p, visits := range countVisits(before) {
		if kept[p] != visits && (kept[p] > 0 || visits > 2) {
			t.Fatalf("%v had %d visits, and now has %d", p, visits, kept[p])
		}
	}
	for k := range before.Starts {
		outline, corners := before.Outline(k), after.Outline(k)
		if len(corners) < 3 {
			t.Fatalf("outline %d shrank to %v", k, corners)
		}
		first, passed := slices.Index(outline, corners[0]), 0
		for _, p := range slices.Concat(outline[first+1:], outline[:first+1]) {
			from, to := corners[passed], corners[(passed+1)%len(corners)]
			if p == to {
				passed++
			} else if distance(p, from, to) > float64(tolerance)+rounding {
				t.Fatalf("%v is too far from the segment %v %v", p, from, to)
			}
		}
		if passed != len(corners) {
			t.Fatalf("outline %d has points that are new or out of order", k)
		}
	}
}
