package borders_test

import (
	"errors"
	"fmt"
	"log"
	"math"
	"slices"
	"testing"

	"borders"
	"borders/internal/sample"
)

func ExampleThin() {
	// Two districts share the border (100,0) (111,25) (120,50) (100,100).
	xs := []int32{0, 100, 111, 120, 100, 0, 120, 111, 100, 200, 200, 100}
	ys := []int32{0, 0, 25, 50, 100, 100, 50, 25, 0, 0, 100, 100}
	starts := []int{0, 6}

	n, err := borders.Thin(xs, ys, starts, 2)
	if err != nil {
		log.Fatal(err)
	}
	fmt.Println(xs[:n])
	fmt.Println(ys[:n])
	fmt.Println(starts)
	// Output:
	// [0 100 120 100 0 120 100 200 200 100]
	// [0 0 50 100 100 50 0 0 100 100]
	// [0 5]
}

func TestRefusalChangesNothing(t *testing.T) {
	xs, ys := []int32{0, 5, 9, 0}, []int32{0, 0, 0, 9}
	for _, c := range []struct {
		ys     []int32
		starts []int
		want   error
	}{
		{ys[:3], []int{0}, borders.ErrSizesDiffer},
		{ys, nil, borders.StartError{Index: 0}},
		{ys, []int{1}, borders.StartError{Index: 0}},
		{ys, []int{0, math.MinInt}, borders.StartError{Index: 1}},
		{ys, []int{0, 4, math.MaxInt}, borders.StartError{Index: 2}},
	} {
		gotXs, gotYs, gotStarts := slices.Clone(xs), slices.Clone(c.ys), slices.Clone(c.starts)
		if _, err := borders.Thin(gotXs, gotYs, gotStarts, 1); !errors.Is(err, c.want) {
			t.Errorf("starts %v: got %v, want %v", c.starts, err, c.want)
		}
		if !slices.Equal(gotXs, xs) || !slices.Equal(gotYs, c.ys) || !slices.Equal(gotStarts, c.starts) {
			t.Errorf("starts %v: the slices were changed", c.starts)
		}
	}
}

func TestWrongStartsAreExplained(t *testing.T) {
	xs, ys := []int32{0, 50, 100, 100, 0, 200, 300, 250}, []int32{0, 1, 0, 100, 100, 0, 0, 50}
	for want, starts := range map[string][]int{
		"borders: the first outline must start at 0":                      {1},
		"borders: starts[2] is before the previous start or past the end": {0, 5, 4},
	} {
		if _, err := borders.Thin(xs, ys, starts, 2); err == nil || err.Error() != want {
			t.Errorf("starts %v: got %v, want %q", starts, err, want)
		}
	}
}

func TestEmptyMap(t *testing.T) {
	if n, err := borders.Thin(nil, nil, nil, 1); n != 0 || err != nil {
		t.Errorf("got %d, %v", n, err)
	}
}

func TestFinalOffsetIsRewrittenToo(t *testing.T) {
	starts := []int{0, 4}
	n, err := borders.Thin([]int32{0, 5, 9, 0}, []int32{0, 0, 0, 9}, starts, 0)
	if n != 3 || err != nil || starts[1] != 3 {
		t.Errorf("got %d, %v, with starts %v", n, err, starts)
	}
}

func TestOverlappingSlicesAreAnError(t *testing.T) {
	values := []int32{0, 5, 9, 0}
	if _, err := borders.Thin(values[:3], values[1:], []int{0}, 1); err == nil {
		t.Error("got no error")
	}
}

func TestOneSliceForBothAxesIsRankedButNotThinned(t *testing.T) {
	values := []int32{0, 5, 9}
	m, want := sample.Map{Xs: values, Ys: values, Starts: []int{0}}, []uint8{0, 0, 0}
	usual, hiding := ranked(t, m, []uint32{10}), rankedHiding(t, m, []uint32{10})
	if !slices.Equal(usual, want) || !slices.Equal(hiding, want) {
		t.Errorf("got the ranks %v, and %v with hiding", usual, hiding)
	}
	if _, err := borders.Thin(m.Xs, m.Ys, m.Starts, 10); err == nil {
		t.Error("thinning gave no error")
	}
	if !slices.Equal(values, []int32{0, 5, 9}) {
		t.Errorf("the slice was changed to %v", values)
	}
}

func TestWholeCoordinateRange(t *testing.T) {
	const low, high = math.MinInt32, math.MaxInt32
	// The point (0, 2) is 1.41 from the diagonal.
	for tolerance, want := range map[uint32]int{1: 4, 2: 3, math.MaxUint32: 3} {
		xs, ys := []int32{low, 0, high, high}, []int32{low, 2, high, low}
		if n, err := borders.Thin(xs, ys, []int{0}, tolerance); n != want || err != nil {
			t.Errorf("tolerance %d: got %d, %v, want %d", tolerance, n, err, want)
		}
	}
}
