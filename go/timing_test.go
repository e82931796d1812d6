// How the tests time things. Every limit on time goes through checkTime.

package borders_test

import (
	"testing"
	"time"

	"borders"
	"borders/internal/sample"
)

// checkTime fails the test unless one try takes less than it's allowed, since a busy machine can
// spoil the others. Most allowances are measured in the same try, so they suit any machine.
func checkTime(t *testing.T, what string, tries int, try func() (took, allowed time.Duration)) {
	t.Helper()
	var took, allowed time.Duration
	for range tries {
		if took, allowed = try(); took < allowed {
			return
		}
	}
	t.Errorf("%s took %v, and was allowed %v", what, took, allowed)
}

func timeOf(call func()) time.Duration {
	start := time.Now()
	call()
	return time.Since(start)
}

// quickest returns the least of several measurements.
func quickest(tries int, measure func() time.Duration) time.Duration {
	least := measure()
	for range tries - 1 {
		least = min(least, measure())
	}
	return least
}

// timeToThin leaves out the time that it takes to copy the map, and so does timeToExtract.
func timeToThin(t *testing.T, original sample.Map, tolerance uint32) time.Duration {
	m := original.Clone()
	return timeOf(func() {
		if _, err := borders.Thin(m.Xs, m.Ys, m.Starts, tolerance); err != nil {
			t.Fatal(err)
		}
	})
}

func timeToExtract(t *testing.T, original sample.Map, ranks []uint8, zoom int) time.Duration {
	m := original.Clone()
	return timeOf(func() {
		if _, err := borders.Extract(m.Xs, m.Ys, m.Starts, ranks, zoom); err != nil {
			t.Fatal(err)
		}
	})
}
