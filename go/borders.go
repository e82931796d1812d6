// Package borders thins neighboring polygons without opening gaps between them.
package borders

// #cgo LDFLAGS: ${SRCDIR}/lib/libborders.a
// #include <stdlib.h>
// #include "lib/borders.h"
import "C"

import (
	_ "embed"
	"errors"
	"fmt"
	"runtime"
	"unsafe"
)

// Go's cache doesn't look at an archive in LDFLAGS, so this makes it notice a rebuilt library.
//
//go:embed lib/libborders.a
var _ string

// The library edits starts as 64-bit integers. This stops the build if an int is smaller.
var _ [unsafe.Sizeof(int(0)) - 8]byte

// ErrSizesDiffer reports that xs and ys have different lengths.
var ErrSizesDiffer = errors.New("borders: xs and ys have different lengths")

// A StartError reports the first entry of starts that's wrong or missing.
type StartError struct{ Index int }

func (e StartError) Error() string {
	if e.Index == 0 {
		return "borders: the first outline must start at 0"
	}
	return fmt.Sprintf("borders: starts[%d] is before the previous start or past the end", e.Index)
}

// Thin drops the points that change an outline by no more than tolerance, which is a distance in
// the coordinates' units. Point i is (xs[i], ys[i]), and each outline runs from its entry in starts
// to the next one's, or to the end of the slices. It keeps the points that it takes for borders not
// to cross or touch, and for holes and islands to stay on their sides.
//
// It packs the survivors into xs[:n] and ys[:n], and rewrites starts to match. If it returns
// ErrSizesDiffer or a StartError, it has changed nothing. The slices must not overlap. Any number
// of goroutines may call it at once, each with its own slices.
func Thin(xs, ys []int32, starts []int, tolerance uint32) (n int, err error) {
	// The reason that a call stopped is kept by its thread.
	runtime.LockOSThread()
	defer runtime.UnlockOSThread()

	// With a heap, a call that stops leaks nothing. The library points to it, so it can't be Go's.
	heap := (*C.borders_Heap)(C.malloc(C.sizeof_borders_Heap))
	clear(unsafe.Slice((*byte)(unsafe.Pointer(heap)), C.sizeof_borders_Heap))
	defer C.free(unsafe.Pointer(heap))
	defer C.borders_free_heap(heap)

	var result C.borders_IntOrProblem
	status := C.borders_try_thin(heap, coordinates(xs), coordinates(ys), offsets(starts),
		C.uint32_t(tolerance), &result)
	if status != C.borders_RETURNED {
		return 0, fmt.Errorf("borders: %s", C.GoString(C.borders_stopped()))
	}
	if result.kind == C.borders_IntOrProblem_failed {
		return 0, refusal((*C.borders_Problem)(unsafe.Pointer(&result.anon0)))
	}
	return *(*int)(unsafe.Pointer(&result.anon0)), nil
}

func refusal(problem *C.borders_Problem) error {
	switch problem.kind {
	case C.borders_Problem_sizes_differ:
		return ErrSizesDiffer
	case C.borders_Problem_bad_start:
		return StartError{Index: *(*int)(unsafe.Pointer(&problem.anon0))}
	}
	return fmt.Errorf("borders: unknown problem %d", problem.kind)
}

func coordinates(values []int32) C.borders_MutableI32Slice {
	data := (*C.int32_t)(unsafe.SliceData(values))
	return C.borders_MutableI32Slice{data: data, size: C.size_t(len(values))}
}

func offsets(values []int) C.borders_MutableIntSlice {
	data := (*C.int64_t)(unsafe.Pointer(unsafe.SliceData(values)))
	return C.borders_MutableIntSlice{data: data, size: C.size_t(len(values))}
}
