package borders_test

import (
	"math/rand/v2"
	"reflect"
	"slices"
	"testing"
	"time"

	"borders/internal/sample"
)

// parallel returns two districts. North's side along y = 0 has n edges, and South has a point
// halfway along each, which is below it by depth(i).
func parallel(n int32, depth func(i int32) int32) (north, south []sample.Point) {
	for i := range n {
		north = append(north, sample.Point{X: 10 * i})
		south = append(south, sample.Point{X: 10*i + 5, Y: -depth(i)})
	}
	north = append(north, sample.Point{X: 10 * n}, sample.Point{X: 10 * n, Y: 100_000}, sample.Point{Y: 100_000})
	south = append(south, sample.Point{X: 10 * n, Y: -100_000}, sample.Point{Y: -100_000})
	return north, south
}

func everyOther(i int32) int32 { return i % 2 }

func cornersOf(north []sample.Point) []sample.Point {
	return slices.Concat(north[:1], north[len(north)-3:])
}

func checkTakesUnder5s(t *testing.T, call func()) {
	t.Helper()
	start := time.Now()
	call()
	if took := time.Since(start); took >= 5*time.Second {
		t.Errorf("the call took %v", took)
	}
}

func TestParallelIsThinnedQuickly(t *testing.T) {
	north, south := parallel(200_000, everyOther)
	for name, change := range map[string]func(x, y int32) (int32, int32){
		"level":    func(x, y int32) (int32, int32) { return x, y },
		"upright":  func(x, y int32) (int32, int32) { return y, x },
		"slanting": func(x, y int32) (int32, int32) { return x, x + y },
	} {
		t.Run(name, func(t *testing.T) {
			changed := func(outlines ...[]sample.Point) sample.Map {
				m := mapOf(outlines)
				for i := range m.Xs {
					m.Xs[i], m.Ys[i] = change(m.Xs[i], m.Ys[i])
				}
				return m
			}
			before, after := changed(north, south), sample.Map{}
			checkTakesUnder5s(t, func() { after = thinned(t, before, 5) })
			if !reflect.DeepEqual(after, changed(cornersOf(north), south)) {
				t.Errorf("%d points are left, and they aren't North's corners and all of South", len(after.Xs))
			}
		})
	}
}

func TestParallelIsRankedQuickly(t *testing.T) {
	north, south := parallel(200_000, everyOther)
	m := mapOf([][]sample.Point{north, south})
	want := make([]uint8, len(m.Xs))
	for i := 1; i < len(north)-3; i++ {
		want[i] = 255
	}
	want[len(north)+slices.Index(south, sample.Point{X: 1_999_995, Y: -1})] = 1

	var usual, hiding []uint8
	checkTakesUnder5s(t, func() { usual = ranked(t, m, []uint32{20, 5, 0}) })
	checkTakesUnder5s(t, func() { hiding = rankedHiding(t, m, []uint32{20, 5, 0}) })
	if !slices.Equal(usual, want) || !slices.Equal(hiding, want) {
		t.Error("the ranks are wrong")
	}
}

func TestParallelThatIsTouchedAtRandomIsThinnedQuickly(t *testing.T) {
	random := rand.New(rand.NewPCG(5, 5))
	north, south := parallel(200_000, func(int32) int32 { return random.Int32N(2) })
	before, after := mapOf([][]sample.Point{north, south}), sample.Map{}
	checkTakesUnder5s(t, func() { after = thinned(t, before, 5) })
	if !reflect.DeepEqual(after, thinned(t, mapOf([][]sample.Point{cornersOf(north), south}), 5)) {
		t.Error("the answer isn't the one for North's corners alone")
	}
}
