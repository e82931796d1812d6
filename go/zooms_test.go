package borders_test

import (
	"errors"
	"fmt"
	"log"
	"math"
	"reflect"
	"slices"
	"sync"
	"testing"

	"borders"
	"borders/internal/sample"
)

func ExampleExtract() {
	xs := []int32{0, 100, 111, 120, 100, 0, 120, 111, 100, 200, 200, 100}
	ys := []int32{0, 0, 25, 50, 100, 100, 50, 25, 0, 0, 100, 100}
	ranks, err := borders.Rank(xs, ys, []int{0, 6}, []uint32{30, 2, 0})
	if err != nil {
		log.Fatal(err)
	}
	fmt.Println(ranks)

	// A request asks for the second district, at zoom 1.
	replyXs, replyYs := slices.Clone(xs[6:]), slices.Clone(ys[6:])
	n, err := borders.Extract(replyXs, replyYs, []int{0}, ranks[6:], 1)
	if err != nil {
		log.Fatal(err)
	}
	fmt.Println(replyXs[:n], replyYs[:n])
	// Output:
	// [0 0 2 1 0 0 1 2 0 0 0 0]
	// [120 100 200 200 100] [50 0 0 100 100]
}

func TestRankAndExtractRefusals(t *testing.T) {
	m, ranks := sample.Districts(2, 1), slices.Repeat([]uint8{255, 0}, 16)
	rank := func(ys []int32, starts []int, tolerances ...uint32) error {
		_, err := borders.Rank(m.Xs, ys, starts, tolerances)
		return err
	}
	extract := func(ys []int32, starts []int, ranks []uint8, zoom int) error {
		_, err := borders.Extract(m.Xs, ys, starts, ranks, zoom)
		return err
	}
	for i, c := range []struct{ got, want error }{
		{rank(m.Ys[1:], m.Starts, 10), borders.ErrSizesDiffer},
		{rank(m.Ys, []int{1, 6}, 10), borders.StartError{Index: 0}},
		{rank(m.Ys, []int{0, 99}), borders.StartError{Index: 1}},
		{rank(m.Ys, m.Starts), borders.ErrTolerances},
		{rank(m.Ys, m.Starts, 5, 5), borders.ErrTolerances},
		{extract(m.Ys[1:], m.Starts, ranks, 0), borders.ErrSizesDiffer},
		{extract(m.Ys, []int{1, 6}, ranks, 0), borders.StartError{Index: 0}},
		{extract(m.Ys, []int{0, 99}, nil, 32), borders.StartError{Index: 1}},
		{extract(m.Ys, m.Starts, ranks, 32), borders.ErrZoom},
		{extract(m.Ys, m.Starts, ranks, 256), borders.ErrZoom},
		{extract(m.Ys, m.Starts, nil, math.MinInt), borders.ErrZoom},
		{extract(m.Ys, m.Starts, ranks[1:], 0), borders.ErrRankCount},
	} {
		if !errors.Is(c.got, c.want) {
			t.Errorf("case %d: got %v, want %v", i, c.got, c.want)
		}
	}
	if extract(m.Xs, m.Starts, ranks, 0) == nil {
		t.Error("got no error for slices that overlap")
	}
	if !reflect.DeepEqual(m, sample.Districts(2, 1)) {
		t.Error("the slices were changed")
	}
}

func TestEmptyMapHasNoRanks(t *testing.T) {
	ranks := ranked(t, sample.Map{}, []uint32{10})
	if n, err := borders.Extract(nil, nil, nil, ranks, 0); len(ranks) != 0 || n != 0 || err != nil {
		t.Errorf("got the ranks %v, and then %d, %v", ranks, n, err)
	}
}

func TestEveryZoomIsAlmostAsThinAsThinning(t *testing.T) {
	for _, m := range []sample.Map{sample.Districts(6, 8), sample.Districts(30, 3)} {
		tolerances := twelveZooms(sample.Width)
		ranks := ranked(t, m, tolerances)
		for zoom, tolerance := range tolerances {
			after := extracted(t, m, ranks, zoom)
			checkRulesBetween(t, m, after, tolerance)
			if fewest := len(thinned(t, m, tolerance).Xs); 100*len(after.Xs) > 105*fewest {
				t.Errorf("zoom %d has %d points, and thinning leaves %d", zoom, len(after.Xs), fewest)
			}
		}
	}
}

func TestConcurrentRequestsShareTheRanks(t *testing.T) {
	m := sample.Districts(6, 7)
	tolerances := twelveZooms(sample.Width / 4)
	ranks := ranked(t, m, tolerances)
	var requests sync.WaitGroup
	for zoom := range 32 {
		requests.Add(1)
		go func() {
			defer requests.Done()
			whole := extracted(t, m, ranks, zoom)
			for k, start := range m.Starts {
				district := mapOf([][]sample.Point{m.Outline(k)})
				alone := extracted(t, district, ranks[start:][:len(district.Xs)], zoom)
				if !slices.Equal(alone.Outline(0), whole.Outline(k)) {
					t.Errorf("district %d differs at zoom %d when it's served alone", k, zoom)
				}
			}
		}()
	}
	requests.Wait()
	if !reflect.DeepEqual(m, sample.Districts(6, 7)) || !slices.Equal(ranks, ranked(t, m, tolerances)) {
		t.Error("the map or its ranks changed")
	}
}
