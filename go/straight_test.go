package borders_test

import (
	"fmt"
	"math/rand/v2"
	"reflect"
	"slices"
	"testing"
	"time"

	"borders/internal/sample"
)

// parallel returns two districts. North's side along y = 0 has n edges, and South has a point
// halfway along each, which is below it by depth(i).
func parallel(n int32, depth func(i int32) int32) (north, south []sample.Point) {
	for i := range n {
		north = append(north, sample.Point{X: 10 * i})
		south = append(south, sample.Point{X: 10*i + 5, Y: -depth(i)})
	}
	north = append(north, sample.Point{X: 10 * n}, sample.Point{X: 10 * n, Y: 100_000}, sample.Point{Y: 100_000})
	south = append(south, sample.Point{X: 10 * n, Y: -100_000}, sample.Point{Y: -100_000})
	return north, south
}

func everyOther(i int32) int32 { return i % 2 }

func cornersOf(north []sample.Point) []sample.Point {
	return slices.Concat(north[:1], north[len(north)-3:])
}

func checkTakesUnder5s(t *testing.T, call func()) {
	t.Helper()
	checkTime(t, "the call", 1, func() (took, allowed time.Duration) { return timeOf(call), 5 * time.Second })
}

func TestParallelIsThinnedQuickly(t *testing.T) {
	north, south := parallel(200_000, everyOther)
	for name, change := range map[string]func(x, y int32) (int32, int32){
		"level":    func(x, y int32) (int32, int32) { return x, y },
		"upright":  func(x, y int32) (int32, int32) { return y, x },
		"slanting": func(x, y int32) (int32, int32) { return x, x + y },
	} {
		t.Run(name, func(t *testing.T) {
			changed := func(outlines ...[]sample.Point) sample.Map {
				m := mapOf(outlines)
				for i := range m.Xs {
					m.Xs[i], m.Ys[i] = change(m.Xs[i], m.Ys[i])
				}
				return m
			}
			before, after := changed(north, south), sample.Map{}
			checkTakesUnder5s(t, func() { after = thinned(t, before, 5) })
			if !reflect.DeepEqual(after, changed(cornersOf(north), south)) {
				t.Errorf("%d points are left, and they aren't North's corners and all of South", len(after.Xs))
			}
		})
	}
}

func TestParallelIsRankedQuickly(t *testing.T) {
	north, south := parallel(200_000, everyOther)
	m := mapOf([][]sample.Point{north, south})
	want := make([]uint8, len(m.Xs))
	for i := 1; i < len(north)-3; i++ {
		want[i] = 255
	}
	want[len(north)+slices.Index(south, sample.Point{X: 1_999_995, Y: -1})] = 1

	var usual, hiding []uint8
	checkTakesUnder5s(t, func() { usual = ranked(t, m, []uint32{20, 5, 0}) })
	checkTakesUnder5s(t, func() { hiding = rankedHiding(t, m, []uint32{20, 5, 0}) })
	if !slices.Equal(usual, want) || !slices.Equal(hiding, want) {
		t.Error("the ranks are wrong")
	}
}

func TestParallelThatIsTouchedAtRandomIsThinnedQuickly(t *testing.T) {
	random := rand.New(rand.NewPCG(5, 5))
	north, south := parallel(200_000, func(int32) int32 { return random.Int32N(2) })
	before, after := mapOf([][]sample.Point{north, south}), sample.Map{}
	checkTakesUnder5s(t, func() { after = thinned(t, before, 5) })
	if !reflect.DeepEqual(after, thinned(t, mapOf([][]sample.Point{cornersOf(north), south}), 5)) {
		t.Error("the answer isn't the one for North's corners alone")
	}
}

const borderSteps = 30_000

// A scene is a valid map with a straight border, which runs from (0,0) to end in a single edge.
type scene struct {
	outlines  [][]sample.Point
	end       sample.Point
	tolerance uint32
}

// listing returns the outlines with these points added along the border.
func (s scene) listing(points []sample.Point) [][]sample.Point {
	backward := slices.Clone(points)
	slices.Reverse(backward)
	added := map[[2]sample.Point][]sample.Point{{{}, s.end}: points, {s.end, {}}: backward}
	outlines := make([][]sample.Point, len(s.outlines))
	for k, outline := range s.outlines {
		for i, p := range outline {
			edge := [2]sample.Point{p, outline[(i+1)%len(outline)]}
			outlines[k] = append(append(outlines[k], p), added[edge]...)
		}
	}
	return outlines
}

func touchingNeighbor(random *rand.Rand) scene {
	depths := 2 + random.Int32N(4)
	north, south := parallel(borderSteps, func(int32) int32 { return random.Int32N(depths) })
	return scene{[][]sample.Point{cornersOf(north), south}, sample.Point{X: 10 * borderSteps}, 5}
}

// Each islet touches the border twice, with a shallow bay between.
func touchingIslets(random *rand.Rand) scene {
	s := touchingNeighbor(random)
	s.outlines = s.outlines[:1]
	for x := int32(5); x+20 < s.end.X; x += 30 + 10*random.Int32N(3) {
		s.outlines = append(s.outlines, []sample.Point{{X: x}, {X: x + 10, Y: -1}, {X: x + 20}, {X: x + 10, Y: -20}})
	}
	return s
}

// An outline goes back and forth between the border's ends, in thousands of nested shores.
func nestedShores(random *rand.Rand) scene {
	end := sample.Point{X: 10 * borderSteps}
	var shores []sample.Point
	for i := range 2 * (1500 + random.Int32N(500)) {
		shores = append(shores, sample.Point{X: end.X * (i % 2)}, sample.Point{X: end.X / 2, Y: 2 + 2*i})
	}
	shores = append(shores, sample.Point{}, sample.Point{X: end.X / 2, Y: 900_000}, end, sample.Point{X: end.X / 2, Y: 999_000})
	south := []sample.Point{{}, end, {X: end.X, Y: -2_000_000}, {Y: -2_000_000}}
	return scene{[][]sample.Point{shores, south}, end, 100_000}
}

// Across the border from those shores, a coast comes close to it, and has an islet in each bay.
func nestedShoresAndCoast(random *rand.Rand) scene {
	s := nestedShores(random)
	coast := []sample.Point{{X: s.end.X - 10, Y: -1}, {X: s.end.X / 2, Y: -1_000_000}}
	for x := int32(10); x+300 < s.end.X; x += 200 {
		coast = append(coast, sample.Point{X: x, Y: -1}, sample.Point{X: x + 100, Y: -9})
		s.outlines = append(s.outlines, []sample.Point{{X: x + 98, Y: -5}, {X: x + 100, Y: -3}, {X: x + 102, Y: -5}})
	}
	s.outlines = append(s.outlines, coast)
	return s
}

// The border splits a sliver of an islet. It slants, so hundreds of specks fit close around it.
func nestedSpecks(random *rand.Rand) scene {
	at := func(step, offset int32) sample.Point { return sample.Point{X: 1000*step + offset, Y: step} }
	end := at(borderSteps, 0)
	outlines := [][]sample.Point{{{}, end, at(borderSteps/2, 1)}, {{}, end, at(borderSteps/2, -1)}}
	for i, count := int32(2), 500+random.Int32N(500); i < count; i++ {
		outlines = append(outlines, []sample.Point{at(-i, -i), at(borderSteps+i, -i), at(borderSteps+i, i), at(-i, i)})
	}
	return scene{outlines, end, 50_000_000}
}

// Whatever lies along a straight border, listing points on it changes no answer, and costs about
// as much as that many points do in an ordinary map.
func TestPointsOnAStraightBorderAreCheap(t *testing.T) {
	for name, draw := range map[string]func(*rand.Rand) scene{
		"neighbor": touchingNeighbor, "islets": touchingIslets, "shores": nestedShores,
		"coast": nestedShoresAndCoast, "specks": nestedSpecks,
	} {
		for seed := range uint64(3) {
			t.Run(fmt.Sprint(name, " ", seed), func(t *testing.T) {
				random := rand.New(rand.NewPCG(seed, 6))
				checkPointsAreCheap(t, draw(random), random)
			})
		}
	}
}

// The border may run any way, and skip or repeat a point. The outlines may be in any order.
func checkPointsAreCheap(t *testing.T, s scene, random *rand.Rand) {
	var points []sample.Point
	for i := int32(1); i < borderSteps; i++ {
		p := sample.Point{X: s.end.X / borderSteps * i, Y: s.end.Y / borderSteps * i}
		points = append(points, slices.Repeat([]sample.Point{p}, random.IntN(3))...)
	}
	random.Shuffle(len(s.outlines), reflect.Swapper(s.outlines))
	for _, outline := range s.outlines {
		if random.IntN(2) == 0 {
			slices.Reverse(outline)
		}
	}
	dx, dy := 1+random.Int32N(3), random.Int32N(3)
	tolerance := s.tolerance * uint32(dx+dy)
	for range random.IntN(4) {
		dx, dy = -dy, dx
	}
	plain, listed := mapOf(turned(s.outlines, dx, dy)), mapOf(turned(s.listing(points), dx, dy))
	ordinary := sample.Districts(4, 9) // This has about as many points as were added.

	tolerances := []uint32{2 * tolerance, tolerance}
	for name, call := range map[string]func(sample.Map) sample.Map{
		"thinning": func(m sample.Map) sample.Map { return thinned(t, m, tolerance) },
		"ranking":  func(m sample.Map) sample.Map { return extracted(t, m, ranked(t, m, tolerances), 1) },
		"hiding":   func(m sample.Map) sample.Map { return extracted(t, m, rankedHiding(t, m, tolerances), 1) },
	} {
		checkTime(t, name, 3, func() (took, allowed time.Duration) {
			var want, got sample.Map
			apart := timeOf(func() { call(ordinary) }) + timeOf(func() { want = call(plain) })
			took = timeOf(func() { got = call(listed) })
			if !reflect.DeepEqual(got, want) {
				t.Fatalf("the border's points changed what %s gives", name)
			}
			return took, 8 * apart
		})
	}
}
