package borders_test

import (
	"math/rand/v2"
	"slices"
	"testing"
	"time"

	"borders/internal/sample"
)

func timePerPoint(t *testing.T, m sample.Map) time.Duration {
	start := time.Now()
	thinned(t, m, 10)
	return time.Since(start) / time.Duration(len(m.Xs))
}

// checkSpeed compares the map with an ordinary one, so that it doesn't depend on the machine. A
// busy machine can spoil a measurement, so it gets three tries.
func checkSpeed(t *testing.T, m sample.Map) {
	const limit = 25
	ordinary := sample.Districts(8, 9)
	var ratio time.Duration
	for range 3 {
		if ratio = timePerPoint(t, m) / timePerPoint(t, ordinary); ratio <= limit {
			return
		}
	}
	t.Errorf("each point took %d times as long as in an ordinary map", ratio)
}

// strips tiles a rectangle with long, narrow districts. Every other border is one straight edge.
func strips(random *rand.Rand) [][]sample.Point {
	const count, length, width, bends = 4000, 300_000_000, 300, 10
	var outlines [][]sample.Point
	for row := int32(1); row < count; row += 2 {
		crooked := []sample.Point{{X: 0, Y: row * width}}
		for bend := range int32(bends) {
			x := bend*(length/bends) + 1 + random.Int32N(length/bends-1)
			crooked = append(crooked, sample.Point{X: x, Y: row*width + random.Int32N(width/2)})
		}
		crooked = append(crooked, sample.Point{X: length, Y: row * width})
		for _, side := range []int32{row - 1, row + 1} {
			straight := []sample.Point{{X: length, Y: side * width}, {X: 0, Y: side * width}}
			outlines = append(outlines, slices.Concat(crooked, straight))
		}
	}
	return outlines
}

func mapOf(outlines [][]sample.Point) sample.Map {
	var m sample.Map
	for _, outline := range outlines {
		m.Add(outline)
	}
	return m
}

func TestNarrowStripsAreNotSlow(t *testing.T) {
	checkSpeed(t, mapOf(strips(rand.New(rand.NewPCG(1, 1)))))
}
