package borders_test

import (
	"math"
	"reflect"
	"slices"
	"sync"
	"testing"

	"borders"
	"borders/internal/sample"
)

func thinned(t testing.TB, original sample.Map, tolerance uint32) sample.Map {
	m := original.Clone()
	n, err := borders.Thin(m.Xs, m.Ys, m.Starts, tolerance)
	if err != nil {
		t.Error(err)
		return m
	}
	return sample.Map{Xs: m.Xs[:n], Ys: m.Ys[:n], Starts: m.Starts}
}

func countVisits(m sample.Map) map[sample.Point]int {
	visits := map[sample.Point]int{}
	for i, x := range m.Xs {
		visits[sample.Point{X: x, Y: m.Ys[i]}]++
	}
	return visits
}

func distance(p, a, b sample.Point) float64 {
	x, y, dx, dy := float64(p.X-a.X), float64(p.Y-a.Y), float64(b.X-a.X), float64(b.Y-a.Y)
	along := min(max((x*dx+y*dy)/max(dx*dx+dy*dy, 1), 0), 1)
	return math.Hypot(x-along*dx, y-along*dy)
}

// checkRules thins the map, checks the result against the original, and returns it.
func checkRules(t *testing.T, before sample.Map, tolerance uint32) sample.Map {
	after := thinned(t, before, tolerance)
	checkRulesBetween(t, before, after, tolerance)
	return after
}

func checkRulesBetween(t *testing.T, before, after sample.Map, tolerance uint32) {
	const rounding = 1e-6 // This check measures in floats.
	kept := countVisits(after)
	for p, visits := range countVisits(before) {
		if kept[p] != visits && (kept[p] > 0 || visits > 2) {
			t.Fatalf("%v had %d visits, and now has %d", p, visits, kept[p])
		}
	}
	for k := range before.Starts {
		outline, corners := before.Outline(k), after.Outline(k)
		if len(corners) < 3 {
			t.Fatalf("outline %d shrank to %v", k, corners)
		}
		first, passed := slices.Index(outline, corners[0]), 0
		for _, p := range slices.Concat(outline[first+1:], outline[:first+1]) {
			from, to := corners[passed], corners[(passed+1)%len(corners)]
			if p == to {
				passed++
			} else if distance(p, from, to) > float64(tolerance)+rounding {
				t.Fatalf("%v is too far from the segment %v %v", p, from, to)
			}
		}
		if passed != len(corners) {
			t.Fatalf("outline %d has points that are new or out of order", k)
		}
	}
}

func TestRulesHoldAtEveryZoom(t *testing.T) {
	districts := sample.Districts(8, 8)
	for _, tolerance := range []uint32{0, 100, 10_000, sample.Width, math.MaxUint32} {
		checkRules(t, districts, tolerance)
	}
}

func TestMillionsOfPoints(t *testing.T) {
	before := sample.Districts(24, 10)
	if after := checkRules(t, before, sample.Width/100); len(after.Xs) > len(before.Xs)/20 {
		t.Errorf("%d of %d points are left", len(after.Xs), len(before.Xs))
	}
}

// moved returns the map with dx and dy added to every point.
func moved(original sample.Map, dx, dy int32) sample.Map {
	m := original.Clone()
	for i := range m.Xs {
		m.Xs[i] += dx
		m.Ys[i] += dy
	}
	return m
}

// shiftsToEnds returns what to add to the values so that they touch each end of the int32 range.
func shiftsToEnds(values []int32) []int32 {
	return []int32{math.MinInt32 - slices.Min(values), math.MaxInt32 - slices.Max(values)}
}

func TestMapInEachCornerOfTheRange(t *testing.T) {
	districts := sample.Districts(6, 7)
	want := checkRules(t, districts, 1000)
	for _, dx := range shiftsToEnds(districts.Xs) {
		for _, dy := range shiftsToEnds(districts.Ys) {
			got := checkRules(t, moved(districts, dx, dy), 1000)
			if !reflect.DeepEqual(got, moved(want, dx, dy)) {
				t.Errorf("moving the map by (%d, %d) changed which points are kept", dx, dy)
			}
		}
	}
}

// zigzag is plain Douglas-Peucker's worst case, where each split peels off a single tooth.
func zigzag(size int32) sample.Map {
	outline := []sample.Point{{X: 0, Y: -1_000_000}}
	for i := range size {
		outline = append(outline, sample.Point{X: 100 * i, Y: 100 * (i % 2)})
	}
	var m sample.Map
	m.Add(outline)
	return m
}

// If the time were quadratic, this would take most of an hour.
func TestLongZigzag(t *testing.T) {
	checkRules(t, zigzag(1_000_000), 10)
}

func TestConcurrentCalls(t *testing.T) {
	districts := sample.Districts(6, 7)
	var wants []sample.Map
	for zoom := range 16 {
		wants = append(wants, thinned(t, districts, 16<<zoom))
	}
	var calls sync.WaitGroup
	for zoom, want := range wants {
		calls.Add(1)
		go func() {
			defer calls.Done()
			for range 10 {
				if !reflect.DeepEqual(thinned(t, districts, 16<<zoom), want) {
					t.Errorf("zoom %d differs from a call that ran alone", zoom)
				}
			}
		}()
	}
	calls.Wait()
}

func benchmark(b *testing.B, m sample.Map, tolerance uint32) {
	for b.Loop() {
		thinned(b, m, tolerance)
	}
	b.ReportMetric(float64(b.Elapsed().Nanoseconds())/float64(b.N*len(m.Xs)), "ns/point")
}

func BenchmarkTenThousandPoints(b *testing.B) { benchmark(b, sample.Districts(6, 6), 10_000) }
func BenchmarkMillionPoints(b *testing.B)     { benchmark(b, sample.Districts(16, 10), 10_000) }
func BenchmarkTenMillionPoints(b *testing.B)  { benchmark(b, sample.Districts(50, 10), 10_000) }
func BenchmarkMillionOutlines(b *testing.B)   { benchmark(b, sample.Districts(1000, 0), 10_000) }
func BenchmarkZigzag(b *testing.B)            { benchmark(b, zigzag(50_000), 10) }

func BenchmarkRankMillionPoints(b *testing.B) {
	m := sample.Districts(16, 10)
	for b.Loop() {
		ranked(b, m, twelveZooms(sample.Width/4))
	}
}
