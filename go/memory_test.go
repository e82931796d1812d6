//go:build slow && linux

package borders_test

import (
	"fmt"
	"os"
	"runtime"
	"runtime/debug"
	"testing"

	"borders"
	"borders/internal/sample"
)

// megabytesHeld returns the process's resident memory, once Go has given back what it can.
func megabytesHeld(t *testing.T) int {
	debug.FreeOSMemory()
	statm, err := os.ReadFile("/proc/self/statm")
	if err != nil {
		t.Fatal(err)
	}
	var reserved, resident int
	if _, err := fmt.Sscan(string(statm), &reserved, &resident); err != nil {
		t.Fatal(err)
	}
	return resident * os.Getpagesize() / 1_000_000
}

// slow/memory.sh runs this.
func TestCallsThatHaveReturnedHoldLittleMemory(t *testing.T) {
	const calls, threads, limit = 30, 6, 150
	m, tolerances := sample.Districts(16, 10), twelveZooms(sample.Width/4)
	turns, done := make([]chan bool, threads), make(chan bool)
	for i := range turns {
		turns[i] = make(chan bool)
		defer close(turns[i])
		go func() {
			runtime.LockOSThread()
			for range turns[i] {
				if _, err := borders.RankHidingSpecks(m.Xs, m.Ys, m.Starts, tolerances); err != nil {
					t.Error(err)
				}
				done <- true
			}
		}()
	}

	before := megabytesHeld(t)
	for i := range calls {
		turns[i%threads] <- true
		<-done
	}
	more := megabytesHeld(t) - before
	t.Logf("the process holds %d MB more than before the first call", more)
	if more > limit {
		t.Errorf("that's over %d MB", limit)
	}
}
