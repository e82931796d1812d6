package borders_test

import (
	"fmt"
	"math/rand/v2"
	"reflect"
	"slices"
	"testing"
	"time"

	"borders/internal/sample"
)

// checkSpeed allows each point 25 times as long to thin as one in an ordinary map.
func checkSpeed(t *testing.T, m sample.Map, tolerance uint32) {
	t.Helper()
	ordinary := sample.Districts(8, 9)
	checkTime(t, "thinning", 3, func() (took, allowed time.Duration) {
		took = timeToThin(t, m, tolerance)
		perPoint := timeToThin(t, ordinary, 10) / time.Duration(len(ordinary.Xs))
		return took, 25 * perPoint * time.Duration(len(m.Xs))
	})
}

// strips tiles a field with long, narrow districts. Every other border is one straight edge. Each
// strip is wider at its far end by the flare, so with a flare no two of those edges are parallel.
func strips(random *rand.Rand, flare int32) [][]sample.Point {
	const count, length, width, bends = 4000, 300_000_000, 300, 10
	at := func(x, row int32) sample.Point {
		return sample.Point{X: x, Y: row*width + int32(int64(row*flare)*int64(x)/length)}
	}
	var outlines [][]sample.Point
	for row := int32(1); row < count; row += 2 {
		crooked := []sample.Point{at(0, row)}
		for bend := range int32(bends) {
			p := at(bend*(length/bends)+1+random.Int32N(length/bends-1), row)
			p.Y += random.Int32N(width / 2)
			crooked = append(crooked, p)
		}
		crooked = append(crooked, at(length, row))
		for _, side := range []int32{row - 1, row + 1} {
			straight := []sample.Point{at(length, side), at(0, side)}
			outlines = append(outlines, slices.Concat(crooked, straight))
		}
	}
	return outlines
}

func TestNarrowStripsAreNotSlow(t *testing.T) {
	checkSpeed(t, mapOf(strips(rand.New(rand.NewPCG(1, 1)), 0)), 10)
}

// Each map has up to three fields, which may run any way and fan out, and may be in any order.
func TestLongEdgesAreNotSlowInAnyDirection(t *testing.T) {
	for seed := range uint64(12) {
		t.Run(fmt.Sprint("seed ", seed), func(t *testing.T) {
			random := rand.New(rand.NewPCG(seed, 2))
			var outlines [][]sample.Point
			for range 1 + random.IntN(3) {
				dx, dy := 1+random.Int32N(5), random.Int32N(6)
				for range random.IntN(4) {
					dx, dy = -dy, dx
				}
				flare := []int32{0, 1000, 20_000}[random.IntN(3)]
				outlines = append(outlines, turned(strips(random, flare), dx, dy)...)
			}
			if random.IntN(2) == 0 {
				random.Shuffle(len(outlines), reflect.Swapper(outlines))
			}
			for _, tolerance := range []uint32{10, 300, 100_000} {
				checkSpeed(t, mapOf(outlines), tolerance)
			}
		})
	}
}

// chevrons stacks bent strips, 4 apart, whose middles are higher than their ends by the rise.
func chevrons(count, rise int32) [][]sample.Point {
	const half = 1_000_000
	var outlines [][]sample.Point
	for y := int32(0); y < 4*count; y += 4 {
		outlines = append(outlines, []sample.Point{
			{X: 0, Y: y}, {X: half, Y: y + rise}, {X: 2 * half, Y: y},
			{X: 2 * half, Y: y + 4}, {X: half, Y: y + 4 + rise}, {X: 0, Y: y + 4},
		})
	}
	return outlines
}

// Each segment passes over the bends of thousands of other strips.
func TestDeeplyBentStripsAreNotSlow(t *testing.T) {
	checkSpeed(t, mapOf(turned(chevrons(20_000, 50_000), 3, 4)), 300_000)
}

// The islet needs the first border's bend, which needs the second's, and so on to the last.
func TestChainOfKeptPointsIsNotSlow(t *testing.T) {
	islet := []sample.Point{{X: 999_990, Y: 1}, {X: 1_000_000, Y: 2}, {X: 1_000_010, Y: 1}}
	m := mapOf(turned(append(chevrons(20_000, 6), islet), 3, 4))
	after := thinned(t, m, 50)
	for k := 1; k < len(m.Starts)-2; k++ { // The outermost strips have corners to spare.
		if !slices.Equal(after.Outline(k), m.Outline(k)) {
			t.Fatalf("strip %d came back as %v", k, after.Outline(k))
		}
	}
	checkSpeed(t, m, 50)
}

// One long coast is within the tolerance, and has a speck in every bay or under every cape.
func TestSpecksAlongACoastAreNotSlow(t *testing.T) {
	const count = 30_000
	for name, shift := range map[string]int32{"bays": 50, "capes": 0} {
		t.Run(name, func(t *testing.T) {
			coast := []sample.Point{{X: 100 * count, Y: 0}, {X: 0, Y: -1_000_000}}
			var specks [][]sample.Point
			for x := int32(0); x < 100*count; x += 100 {
				coast = append(coast, sample.Point{X: x, Y: 0}, sample.Point{X: x + 25, Y: 40},
					sample.Point{X: x + 50, Y: 0})
				at := x + 25 + shift
				specks = append(specks, []sample.Point{{X: at - 2, Y: 9}, {X: at, Y: 12}, {X: at + 2, Y: 9}})
			}
			m := mapOf(append(specks, coast))
			checkSpeed(t, m, 100)
		})
	}
}

func TestRankingIsQuickerThanThinningForEachZoom(t *testing.T) {
	m, tolerances := sample.Districts(16, 10), twelveZooms(sample.Width/4)
	checkTime(t, "ranking", 3, func() (took, allowed time.Duration) {
		took = timeOf(func() { ranked(t, m, tolerances) })
		for _, tolerance := range tolerances {
			allowed += timeToThin(t, m, tolerance)
		}
		return took, allowed
	})
}

func TestExtractingIsTenTimesAsFastAsThinning(t *testing.T) {
	tolerances := twelveZooms(sample.Width / 4)
	for _, m := range []sample.Map{sample.Districts(2, 6), sample.Districts(8, 9)} {
		ranks := ranked(t, m, tolerances)
		for _, zoom := range []int{0, 6, 11} {
			what := fmt.Sprintf("extracting %d points at zoom %d", len(m.Xs), zoom)
			checkTime(t, what, 1, func() (took, allowed time.Duration) {
				took = quickest(20, func() time.Duration { return timeToExtract(t, m, ranks, zoom) })
				thinning := quickest(3, func() time.Duration { return timeToThin(t, m, tolerances[zoom]) })
				return took, thinning / 10
			})
		}
	}
}

// coastalCountry has a million points. A quarter are on islets, some of which are split in two.
func coastalCountry() sample.Map {
	m, random := sample.Districts(14, 10), rand.New(rand.NewPCG(3, 3))
	for i := range int32(60_000) {
		x, y, size := -sample.Width-i%40*10_000, i/40*10_000, int32(8)<<random.IntN(10)
		islet := []sample.Point{{X: x, Y: y}, {X: x + size, Y: y}, {X: x + size, Y: y + size}, {X: x, Y: y + size}}
		if random.IntN(20) == 0 {
			m.Add(islet[:3])
			islet = append(islet[2:], islet[0])
		}
		m.Add(islet)
	}
	return m
}

// checkHidingSpeed allows ranking with hiding to take limit times as long as ranking without.
func checkHidingSpeed(t *testing.T, m sample.Map, tolerances []uint32, limit float64) {
	t.Helper()
	checkTime(t, fmt.Sprintf("hiding for %d zooms", len(tolerances)), 5, func() (took, allowed time.Duration) {
		ranking := timeOf(func() { ranked(t, m, tolerances) })
		took = timeOf(func() { rankedHiding(t, m, tolerances) })
		return took, time.Duration(limit * float64(ranking))
	})
}

// Ranking is quickest for a single zoom, so that's where hiding shows the most.
func TestHidingSpecksIsAtMostAQuarterSlower(t *testing.T) {
	m := coastalCountry()
	for _, tolerances := range [][]uint32{{sample.Width / 4}, twelveZooms(sample.Width / 4)} {
		checkHidingSpeed(t, m, tolerances, 1.25)
	}
}

// Every horseshoe has every post between its arms, but goes around none of them.
func TestNestedHorseshoesAreNotSlowToHide(t *testing.T) {
	var m sample.Map
	for i := range int32(1000) {
		a, b := 100_000+4*i, 100_002+4*i
		m.Add([]sample.Point{
			{X: -b, Y: b}, {X: -b, Y: -b}, {X: b, Y: -b}, {X: b, Y: b},
			{X: a, Y: b}, {X: a, Y: -a}, {X: -a, Y: -a}, {X: -a, Y: b},
		})
	}
	random := rand.New(rand.NewPCG(4, 4))
	for range 4000 {
		m.Add([]sample.Point{{X: random.Int32N(180_000) - 90_000, Y: random.Int32N(180_000) - 90_000}})
	}
	checkHidingSpeed(t, m, []uint32{1 << 24}, 4)
}

func TestSpecksAroundOneLongFenceAreNotSlowToHide(t *testing.T) {
	const length = 40_000
	var m sample.Map
	for i := range int32(5000) {
		low, high := -10-3*i, length+10+3*i
		m.Add([]sample.Point{{X: low, Y: low}, {X: high, Y: low}, {X: high, Y: high}, {X: low, Y: high}})
	}
	fence := make([]sample.Point, length)
	for i := range fence {
		fence[i].X = int32(i)
	}
	m.Add(fence)
	checkHidingSpeed(t, m, []uint32{1 << 24}, 4)
}
