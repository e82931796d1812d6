package borders_test

import (
	"fmt"
	"log"
	"testing"

	"borders"
	"borders/internal/sample"
)

func ExampleRankHidingSpecks() {
	// An islet that's 8 wide and 6 high, and then a district.
	xs := []int32{200, 208, 204, 0, 100, 100, 0}
	ys := []int32{0, 0, 6, 0, 0, 100, 100}
	starts := []int{0, 3}
	ranks, err := borders.RankHidingSpecks(xs, ys, starts, []uint32{20, 10, 5})
	if err != nil {
		log.Fatal(err)
	}
	fmt.Println(ranks)

	n, err := borders.Extract(xs, ys, starts, ranks, 1)
	if err != nil {
		log.Fatal(err)
	}
	fmt.Println(xs[:n], starts)
	// Output:
	// [2 2 2 0 0 0 0]
	// [0 100 100 0] [0 0]
}

func TestHidingSpecksRefusesWhatRankDoes(t *testing.T) {
	m := sample.Districts(2, 1)
	for _, ys := range [][]int32{m.Ys, m.Ys[1:], m.Xs} {
		for _, starts := range [][]int{m.Starts, nil, {1, 3}, {0, 99}} {
			for _, tolerances := range [][]uint32{{10}, nil, {5, 10}} {
				_, want := borders.Rank(m.Xs, ys, starts, tolerances)
				if _, got := borders.RankHidingSpecks(m.Xs, ys, starts, tolerances); got != want {
					t.Errorf("starts %v, tolerances %v: got %v, want %v", starts, tolerances, got, want)
				}
			}
		}
	}
	if ranks := rankedHiding(t, sample.Map{}, []uint32{10}); len(ranks) != 0 {
		t.Errorf("an empty map got the ranks %v", ranks)
	}
}
