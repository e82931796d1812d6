package borders_test

import (
	"fmt"
	"math/rand/v2"
	"reflect"
	"slices"
	"testing"
	"time"

	"borders"
	"borders/internal/sample"
)

func timePerPoint(t *testing.T, m sample.Map, tolerance uint32) time.Duration {
	start := time.Now()
	thinned(t, m, tolerance)
	return time.Since(start) / time.Duration(len(m.Xs))
}

// checkSpeed compares the map with an ordinary one, so that it doesn't depend on the machine. A
// busy machine can spoil a measurement, so it gets three tries.
func checkSpeed(t *testing.T, m sample.Map, tolerance uint32) {
	const limit = 25
	ordinary := sample.Districts(8, 9)
	var ratio time.Duration
	for range 3 {
		if ratio = timePerPoint(t, m, tolerance) / timePerPoint(t, ordinary, 10); ratio <= limit {
			return
		}
	}
	t.Errorf("each point took %d times as long as in an ordinary map", ratio)
}

// strips tiles a field with long, narrow districts. Every other border is one straight edge. Each
// strip is wider at its far end by the flare, so with a flare no two of those edges are parallel.
func strips(random *rand.Rand, flare int32) [][]sample.Point {
	const count, length, width, bends = 4000, 300_000_000, 300, 10
	at := func(x, row int32) sample.Point {
		return sample.Point{X: x, Y: row*width + int32(int64(row*flare)*int64(x)/length)}
	}
	var outlines [][]sample.Point
	for row := int32(1); row < count; row += 2 {
		crooked := []sample.Point{at(0, row)}
		for bend := range int32(bends) {
			p := at(bend*(length/bends)+1+random.Int32N(length/bends-1), row)
			p.Y += random.Int32N(width / 2)
			crooked = append(crooked, p)
		}
		crooked = append(crooked, at(length, row))
		for _, side := range []int32{row - 1, row + 1} {
			straight := []sample.Point{at(length, side), at(0, side)}
			outlines = append(outlines, slices.Concat(crooked, straight))
		}
	}
	return outlines
}

func TestNarrowStripsAreNotSlow(t *testing.T) {
	checkSpeed(t, mapOf(strips(rand.New(rand.NewPCG(1, 1)), 0)), 10)
}

// Each map has up to three fields, which may run any way and fan out, and may be in any order.
func TestLongEdgesAreNotSlowInAnyDirection(t *testing.T) {
	for seed := range uint64(12) {
		t.Run(fmt.Sprint("seed ", seed), func(t *testing.T) {
			random := rand.New(rand.NewPCG(seed, 2))
			var outlines [][]sample.Point
			for range 1 + random.IntN(3) {
				dx, dy := 1+random.Int32N(5), random.Int32N(6)
				for range random.IntN(4) {
					dx, dy = -dy, dx
				}
				flare := []int32{0, 1000, 20_000}[random.IntN(3)]
				outlines = append(outlines, turned(strips(random, flare), dx, dy)...)
			}
			if random.IntN(2) == 0 {
				random.Shuffle(len(outlines), reflect.Swapper(outlines))
			}
			for _, tolerance := range []uint32{10, 300, 100_000} {
				checkSpeed(t, mapOf(outlines), tolerance)
			}
		})
	}
}

// chevrons stacks bent strips, 4 apart, whose middles are higher than their ends by the rise.
func chevrons(count, rise int32) [][]sample.Point {
	const half = 1_000_000
	var outlines [][]sample.Point
	for y := int32(0); y < 4*count; y += 4 {
		outlines = append(outlines, []sample.Point{
			{X: 0, Y: y}, {X: half, Y: y + rise}, {X: 2 * half, Y: y},
			{X: 2 * half, Y: y + 4}, {X: half, Y: y + 4 + rise}, {X: 0, Y: y + 4},
		})
	}
	return outlines
}

// Each segment passes over the bends of thousands of other strips.
func TestDeeplyBentStripsAreNotSlow(t *testing.T) {
	checkSpeed(t, mapOf(turned(chevrons(20_000, 50_000), 3, 4)), 300_000)
}

// The islet needs the first border's bend, which needs the second's, and so on to the last.
func TestChainOfKeptPointsIsNotSlow(t *testing.T) {
	islet := []sample.Point{{X: 999_990, Y: 1}, {X: 1_000_000, Y: 2}, {X: 1_000_010, Y: 1}}
	m := mapOf(turned(append(chevrons(20_000, 6), islet), 3, 4))
	after := thinned(t, m, 50)
	for k := 1; k < len(m.Starts)-2; k++ { // The outermost strips have corners to spare.
		if !slices.Equal(after.Outline(k), m.Outline(k)) {
			t.Fatalf("strip %d came back as %v", k, after.Outline(k))
		}
	}
	checkSpeed(t, m, 50)
}

// One long coast is within the tolerance, and has a speck in every bay or under every cape.
func TestSpecksAlongACoastAreNotSlow(t *testing.T) {
	const count = 30_000
	for name, shift := range map[string]int32{"bays": 50, "capes": 0} {
		t.Run(name, func(t *testing.T) {
			coast := []sample.Point{{X: 100 * count, Y: 0}, {X: 0, Y: -1_000_000}}
			var specks [][]sample.Point
			for x := int32(0); x < 100*count; x += 100 {
				coast = append(coast, sample.Point{X: x, Y: 0}, sample.Point{X: x + 25, Y: 40},
					sample.Point{X: x + 50, Y: 0})
				at := x + 25 + shift
				specks = append(specks, []sample.Point{{X: at - 2, Y: 9}, {X: at, Y: 12}, {X: at + 2, Y: 9}})
			}
			m := mapOf(append(specks, coast))
			checkSpeed(t, m, 100)
		})
	}
}

// quickest returns the least time that the call takes, in several tries on fresh copies of the map.
func quickest(t *testing.T, original sample.Map, tries int, call func(sample.Map) error) time.Duration {
	var times []time.Duration
	for range tries {
		m := original.Clone()
		start := time.Now()
		if err := call(m); err != nil {
			t.Fatal(err)
		}
		times = append(times, time.Since(start))
	}
	return slices.Min(times)
}

func timeToThin(t *testing.T, m sample.Map, tries int, tolerance uint32) time.Duration {
	return quickest(t, m, tries, func(m sample.Map) error {
		_, err := borders.Thin(m.Xs, m.Ys, m.Starts, tolerance)
		return err
	})
}

func TestRankingIsQuickerThanThinningForEachZoom(t *testing.T) {
	m, tolerances := sample.Districts(16, 10), twelveZooms(sample.Width/4)
	var ranking, thinning time.Duration
	for range 3 {
		start := time.Now()
		ranked(t, m, tolerances)
		ranking, thinning = time.Since(start), 0
		for _, tolerance := range tolerances {
			thinning += timeToThin(t, m, 1, tolerance)
		}
		if ranking < thinning {
			return
		}
	}
	t.Errorf("ranking took %v, and thinning twelve times took %v", ranking, thinning)
}

func TestExtractingIsTenTimesAsFastAsThinning(t *testing.T) {
	tolerances := twelveZooms(sample.Width / 4)
	for _, m := range []sample.Map{sample.Districts(2, 6), sample.Districts(8, 9)} {
		ranks := ranked(t, m, tolerances)
		for _, zoom := range []int{0, 6, 11} {
			extracting := quickest(t, m, 20, func(m sample.Map) error {
				_, err := borders.Extract(m.Xs, m.Ys, m.Starts, ranks, zoom)
				return err
			})
			if thinning := timeToThin(t, m, 3, tolerances[zoom]); thinning < 10*extracting {
				t.Errorf("%d points at zoom %d took %v, and %v to thin", len(m.Xs), zoom, extracting, thinning)
			}
		}
	}
}

// coastalCountry has a million points. A quarter are on islets, some of which are split in two.
func coastalCountry() sample.Map {
	m, random := sample.Districts(14, 10), rand.New(rand.NewPCG(3, 3))
	for i := range int32(60_000) {
		x, y, size := -sample.Width-i%40*10_000, i/40*10_000, int32(8)<<random.IntN(10)
		islet := []sample.Point{{X: x, Y: y}, {X: x + size, Y: y}, {X: x + size, Y: y + size}, {X: x, Y: y + size}}
		if random.IntN(20) == 0 {
			m.Add(islet[:3])
			islet = append(islet[2:], islet[0])
		}
		m.Add(islet)
	}
	return m
}

// checkHidingSpeed times hiding against ranking. A busy machine can spoil that, so it gets five tries.
func checkHidingSpeed(t *testing.T, m sample.Map, tolerances []uint32, limit float64) {
	var ratio float64
	for range 5 {
		start := time.Now()
		ranked(t, m, tolerances)
		middle := time.Now()
		rankedHiding(t, m, tolerances)
		if ratio = float64(time.Since(middle)) / float64(middle.Sub(start)); ratio <= limit {
			return
		}
	}
	t.Errorf("hiding made ranking for %d zooms take %.2f times as long", len(tolerances), ratio)
}

// Ranking is quickest for a single zoom, so that's where hiding shows the most.
func TestHidingSpecksIsAtMostAQuarterSlower(t *testing.T) {
	m := coastalCountry()
	for _, tolerances := range [][]uint32{{sample.Width / 4}, twelveZooms(sample.Width / 4)} {
		checkHidingSpeed(t, m, tolerances, 1.25)
	}
}

// Every horseshoe has every post between its arms, but goes around none of them.
func TestNestedHorseshoesAreNotSlowToHide(t *testing.T) {
	var m sample.Map
	for i := range int32(1000) {
		a, b := 100_000+4*i, 100_002+4*i
		m.Add([]sample.Point{
			{X: -b, Y: b}, {X: -b, Y: -b}, {X: b, Y: -b}, {X: b, Y: b},
			{X: a, Y: b}, {X: a, Y: -a}, {X: -a, Y: -a}, {X: -a, Y: b},
		})
	}
	random := rand.New(rand.NewPCG(4, 4))
	for range 4000 {
		m.Add([]sample.Point{{X: random.Int32N(180_000) - 90_000, Y: random.Int32N(180_000) - 90_000}})
	}
	checkHidingSpeed(t, m, []uint32{1 << 24}, 4)
}

func TestSpecksAroundOneLongFenceAreNotSlowToHide(t *testing.T) {
	const length = 40_000
	var m sample.Map
	for i := range int32(5000) {
		low, high := -10-3*i, length+10+3*i
		m.Add([]sample.Point{{X: low, Y: low}, {X: high, Y: low}, {X: high, Y: high}, {X: low, Y: high}})
	}
	fence := make([]sample.Point, length)
	for i := range fence {
		fence[i].X = int32(i)
	}
	m.Add(fence)
	checkHidingSpeed(t, m, []uint32{1 << 24}, 4)
}
