// Package borders thins neighboring polygons without opening gaps between them. Thin does that for
// a whole map at one zoom. To serve any of its outlines at any zoom, Rank it once and then Extract.
package borders

// #cgo LDFLAGS: ${SRCDIR}/lib/libborders.a
// #include <stdlib.h>
// #include "lib/borders.h"
import "C"

import (
	"bytes"
	"embed"
	"errors"
	"fmt"
	"runtime"
	"unsafe"
)

// Go only knows of the files in lib if they're embedded. This makes its cache notice a rebuilt
// library, and has go mod vendor copy them. The linker leaves the unused copies out of a program.
//
//go:embed lib
var _ embed.FS

// The library edits starts as 64-bit integers. This stops the build if an int is smaller.
var _ [unsafe.Sizeof(int(0)) - 8]byte

// ErrSizesDiffer reports that xs and ys have different lengths.
var ErrSizesDiffer = errors.New("borders: xs and ys have different lengths")

// ErrTolerances reports that Rank was given a wrong list of tolerances.
var ErrTolerances = errors.New("borders: there must be 1 to 32 tolerances, each smaller than the one before")

// ErrZoom reports that Extract was given a zoom that's out of range.
var ErrZoom = errors.New("borders: the zoom must be from 0 to 31")

// ErrRankCount reports that Extract was given too many ranks, or too few.
var ErrRankCount = errors.New("borders: there must be one rank for each point")

// A StartError reports the first entry of starts that's wrong or missing.
type StartError struct{ Index int }

func (e StartError) Error() string {
	if e.Index == 0 {
		return "borders: the first outline must start at 0"
	}
	return fmt.Sprintf("borders: starts[%d] is before the previous start or past the end", e.Index)
}

// Thin drops the points that change an outline by no more than tolerance, which is a distance in
// the coordinates' units. Point i is (xs[i], ys[i]), and each outline runs from its entry in starts
// to the next one's, or to the end of the slices. It keeps the points that it takes for borders not
// to cross or touch, and for holes and islands to stay on their sides.
//
// It packs the survivors into xs[:n] and ys[:n], and rewrites starts to match. If it returns
// ErrSizesDiffer or a StartError, it has changed nothing. The slices must not overlap. Any number
// of goroutines may call it at once, each with its own slices.
func Thin(xs, ys []int32, starts []int, tolerance uint32) (n int, err error) {
	heap := newHeap()
	defer freeHeap(heap)

	var result C.borders_IntOrProblem
	if err := try(func() C.borders_TryStatus {
		return C.borders_try_thin(heap, coordinates(xs), coordinates(ys), offsets(starts),
			C.uint32_t(tolerance), &result)
	}); err != nil {
		return 0, err
	}
	return count(&result)
}

// Rank returns a rank for each point of a whole map, which is laid out as for Thin. That's the
// first zoom that shows the point, or 255 if none does. There must be 1 to 32 tolerances, one for
// each zoom from 0 on, and each smaller than the one before. Zoom 0 is what Thin gives, and each
// later zoom adds points to the one before. A map that's edited must be ranked again.
//
// It refuses with ErrSizesDiffer, a StartError or ErrTolerances. It only reads its arguments.
func Rank(xs, ys []int32, starts []int, tolerances []uint32) (ranks []uint8, err error) {
	return rank(xs, ys, starts, tolerances, false)
}

// RankHidingSpecks is like Rank, but hides each speck, which is an outline that has three corners
// and is no wider or higher than a zoom's tolerance. Extract returns it empty until the first zoom
// at which it's no longer one. No other rank changes, and it refuses just what Rank does.
//
// A speck isn't hidden if it has a junction, as it does where it touches a neighbor, or if it goes
// around an outline that's shown. An enclave and its hole are hidden together.
func RankHidingSpecks(xs, ys []int32, starts []int, tolerances []uint32) (ranks []uint8, err error) {
	return rank(xs, ys, starts, tolerances, true)
}

func rank(xs, ys []int32, starts []int, tolerances []uint32, hideSpecks bool) ([]uint8, error) {
	heap := newHeap()
	defer freeHeap(heap)

	var result C.borders_U8ListOrProblem
	if err := try(func() C.borders_TryStatus {
		cXs, cYs := C.borders_I32Slice(coordinates(xs)), C.borders_I32Slice(coordinates(ys))
		cStarts := C.borders_IntSlice(offsets(starts))
		if hideSpecks {
			return C.borders_try_rank_hiding_specks(heap, cXs, cYs, cStarts, distances(tolerances), &result)
		}
		return C.borders_try_rank(heap, cXs, cYs, cStarts, distances(tolerances), &result)
	}); err != nil {
		return nil, err
	}
	if result.kind == C.borders_U8ListOrProblem_failed {
		return nil, refusal((*C.borders_Problem)(unsafe.Pointer(&result.anon0)))
	}
	list := (*C.borders_U8List)(unsafe.Pointer(&result.anon0))
	return bytes.Clone(unsafe.Slice((*uint8)(list.data), list.size)), nil
}

// Extract keeps the points whose rank is at most zoom, which is from 0 to 31. It takes any of a
// ranked map's outlines, in any order and laid out as for Thin, with their points' ranks. Each comes
// out the same whatever it's extracted with. A zoom past the last that was ranked gives the last.
// Any bytes are accepted as ranks, and an outline with nothing to show comes back empty.
//
// It packs the points into xs[:n] and ys[:n], and rewrites starts to match. If it returns
// ErrSizesDiffer, a StartError, ErrZoom or ErrRankCount, it has changed nothing. The slices must not
// overlap. It only reads the ranks, so any number of goroutines may share them.
func Extract(xs, ys []int32, starts []int, ranks []uint8, zoom int) (n int, err error) {
	var result C.borders_IntOrProblem
	if err := try(func() C.borders_TryStatus {
		// This never allocates, so it needs no heap.
		return C.borders_try_extract(nil, coordinates(xs), coordinates(ys), offsets(starts),
			rankBytes(ranks), C.int64_t(zoom), &result)
	}); err != nil {
		return 0, err
	}
	return count(&result)
}

// With a heap, a call that stops leaks nothing. The library points to it, so it can't be Go's.
func newHeap() *C.borders_Heap {
	heap := (*C.borders_Heap)(C.malloc(C.sizeof_borders_Heap))
	clear(unsafe.Slice((*byte)(unsafe.Pointer(heap)), C.sizeof_borders_Heap))
	return heap
}

func freeHeap(heap *C.borders_Heap) {
	C.borders_free_heap(heap)
	C.free(unsafe.Pointer(heap))
}

// try makes a call of the library, and returns an error if that stopped partway.
func try(call func() C.borders_TryStatus) error {
	// The reason that a call stopped is kept by its thread.
	runtime.LockOSThread()
	defer runtime.UnlockOSThread()

	if call() != C.borders_RETURNED {
		return fmt.Errorf("borders: %s", C.GoString(C.borders_stopped()))
	}
	return nil
}

func count(result *C.borders_IntOrProblem) (int, error) {
	if result.kind == C.borders_IntOrProblem_failed {
		return 0, refusal((*C.borders_Problem)(unsafe.Pointer(&result.anon0)))
	}
	return *(*int)(unsafe.Pointer(&result.anon0)), nil
}

func refusal(problem *C.borders_Problem) error {
	switch problem.kind {
	case C.borders_Problem_sizes_differ:
		return ErrSizesDiffer
	case C.borders_Problem_bad_start:
		return StartError{Index: *(*int)(unsafe.Pointer(&problem.anon0))}
	case C.borders_Problem_bad_tolerances:
		return ErrTolerances
	case C.borders_Problem_bad_zoom:
		return ErrZoom
	case C.borders_Problem_bad_rank_count:
		return ErrRankCount
	}
	return fmt.Errorf("borders: unknown problem %d", problem.kind)
}

func coordinates(values []int32) C.borders_MutableI32Slice {
	data := (*C.int32_t)(unsafe.SliceData(values))
	return C.borders_MutableI32Slice{data: data, size: C.size_t(len(values))}
}

func offsets(values []int) C.borders_MutableIntSlice {
	data := (*C.int64_t)(unsafe.Pointer(unsafe.SliceData(values)))
	return C.borders_MutableIntSlice{data: data, size: C.size_t(len(values))}
}

func distances(values []uint32) C.borders_U32Slice {
	data := (*C.uint32_t)(unsafe.SliceData(values))
	return C.borders_U32Slice{data: data, size: C.size_t(len(values))}
}

func rankBytes(values []uint8) C.borders_Bytes {
	data := (*C.uint8_t)(unsafe.SliceData(values))
	return C.borders_Bytes{data: data, size: C.size_t(len(values))}
}
