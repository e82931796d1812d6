package borders_test

import (
	"math"
	"reflect"
	"slices"
	"sync"
	"testing"

	"borders/internal/sample"
)

func TestRulesHoldAtEveryZoom(t *testing.T) {
	districts := sample.Districts(8, 8)
	for _, tolerance := range []uint32{0, 100, 10_000, sample.Width, math.MaxUint32} {
		checkRules(t, districts, tolerance)
	}
}

func TestMillionsOfPoints(t *testing.T) {
	before := sample.Districts(24, 10)
	if after := checkRules(t, before, sample.Width/100); len(after.Xs) > len(before.Xs)/20 {
		t.Errorf("%d of %d points are left", len(after.Xs), len(before.Xs))
	}
}

// shiftsToEnds returns what to add to the values so that they touch each end of the int32 range.
func shiftsToEnds(values []int32) []int32 {
	return []int32{math.MinInt32 - slices.Min(values), math.MaxInt32 - slices.Max(values)}
}

func TestMapInEachCornerOfTheRange(t *testing.T) {
	districts := sample.Districts(6, 7)
	want := checkRules(t, districts, 1000)
	for _, dx := range shiftsToEnds(districts.Xs) {
		for _, dy := range shiftsToEnds(districts.Ys) {
			got := checkRules(t, moved(districts, dx, dy), 1000)
			if !reflect.DeepEqual(got, moved(want, dx, dy)) {
				t.Errorf("moving the map by (%d, %d) changed which points are kept", dx, dy)
			}
		}
	}
}

// zigzag is plain Douglas-Peucker's worst case, where each split peels off a single tooth.
func zigzag(size int32) sample.Map {
	outline := []sample.Point{{X: 0, Y: -1_000_000}}
	for i := range size {
		outline = append(outline, sample.Point{X: 100 * i, Y: 100 * (i % 2)})
	}
	var m sample.Map
	m.Add(outline)
	return m
}

// If the time were quadratic, this would take most of an hour.
func TestLongZigzag(t *testing.T) {
	checkRules(t, zigzag(1_000_000), 10)
}

func TestConcurrentCalls(t *testing.T) {
	districts := sample.Districts(6, 7)
	var wants []sample.Map
	for zoom := range 16 {
		wants = append(wants, thinned(t, districts, 16<<zoom))
	}
	var calls sync.WaitGroup
	for zoom, want := range wants {
		calls.Add(1)
		go func() {
			defer calls.Done()
			for range 10 {
				if !reflect.DeepEqual(thinned(t, districts, 16<<zoom), want) {
					t.Errorf("zoom %d differs from a call that ran alone", zoom)
				}
			}
		}()
	}
	calls.Wait()
}

func benchmark(b *testing.B, m sample.Map, tolerance uint32) {
	for b.Loop() {
		thinned(b, m, tolerance)
	}
	b.ReportMetric(float64(b.Elapsed().Nanoseconds())/float64(b.N*len(m.Xs)), "ns/point")
}

func BenchmarkTenThousandPoints(b *testing.B) { benchmark(b, sample.Districts(6, 6), 10_000) }
func BenchmarkMillionPoints(b *testing.B)     { benchmark(b, sample.Districts(16, 10), 10_000) }
func BenchmarkTenMillionPoints(b *testing.B)  { benchmark(b, sample.Districts(50, 10), 10_000) }
func BenchmarkMillionOutlines(b *testing.B)   { benchmark(b, sample.Districts(1000, 0), 10_000) }
func BenchmarkZigzag(b *testing.B)            { benchmark(b, zigzag(50_000), 10) }

func BenchmarkRankMillionPoints(b *testing.B) {
	m := sample.Districts(16, 10)
	for b.Loop() {
		ranked(b, m, twelveZooms(sample.Width/4))
	}
}
