// Package waterfront advances a redeveloping harbor district a quarter at a time, and records who
// has to move and why. It only converts values: every rule is in the Stet library that it wraps.
package waterfront

// #cgo LDFLAGS: ${SRCDIR}/lib/libwaterfront.a
// #include <stdlib.h>
// #include "lib/waterfront.h"
import "C"

import (
	_ "embed"
	"errors"
	"fmt"
	"runtime"
	"sync"
	"unsafe"
)

// Go's cache doesn't look at an archive in LDFLAGS, so this makes it notice each new build.
//
//go:embed lib/libwaterfront.a
var _ string

var (
	// ErrClosed is returned by every call on a district that has been closed.
	ErrClosed = errors.New("waterfront: the district is closed")
	// ErrStopped means that the library panicked or ran out of memory, which closes the district.
	ErrStopped = errors.New("waterfront: the library stopped")
	// ErrUnknownConstant refuses a number that isn't one of its type's constants.
	ErrUnknownConstant = errors.New("waterfront: unknown constant")
)

// A District may be used from several goroutines, whose calls take turns. Close it when you're done.
type District struct {
	mutex sync.Mutex
	// Both are in C's memory, since the library keeps pointers to them. They're nil once closed.
	heap   *C.waterfront_Heap
	handle *C.waterfront_District
}

// New makes a district at quarter 0. A parcel's id is its position in parcels.
func New(parcels []Parcel) (*District, error) {
	items := make([]C.waterfront_Parcel, len(parcels))
	for id, parcel := range parcels {
		if err := parcel.Building.Use.check(); err != nil {
			return nil, fmt.Errorf("parcel %d: %w", id, err)
		}
		items[id] = parcel.toC()
	}
	slice := C.waterfront_ParcelSlice{data: unsafe.SliceData(items), size: C.size_t(len(items))}

	d := &District{
		heap:   (*C.waterfront_Heap)(C.calloc(1, C.sizeof_waterfront_Heap)),
		handle: (*C.waterfront_District)(C.calloc(1, C.sizeof_waterfront_District)),
	}
	err := d.call(func() status { return C.waterfront_try_District_new(d.heap, slice, d.handle) })
	if err != nil {
		return nil, err
	}
	return d, nil
}

// Close frees the district. Closing it again does nothing.
func (d *District) Close() {
	d.mutex.Lock()
	defer d.mutex.Unlock()
	d.free()
}

// AddWork schedules a public work.
func (d *District) AddWork(work Work) error {
	arg := work.toC()
	return d.call(func() status { return C.waterfront_try_District_add_work(d.heap, d.handle, &arg) })
}

// Advance plays the next quarter.
func (d *District) Advance() (Summary, error) {
	var result C.waterfront_Summary
	err := d.call(func() status { return C.waterfront_try_District_advance(d.heap, d.handle, &result) })
	return summaryFromC(&result), err
}

// Parcels returns each parcel's state, indexed by ParcelID.
func (d *District) Parcels() (parcels []ParcelReport, err error) {
	err = d.call(func() status {
		var list C.waterfront_ParcelReportList
		if s := C.waterfront_try_District_parcels(d.heap, d.handle, &list); s != C.waterfront_RETURNED {
			return s
		}
		parcels = listFromC(list.data, list.size, parcelReportFromC)
		return C.waterfront_try_drop_ParcelReportList(d.heap, &list)
	})
	return parcels, err
}

type status = C.waterfront_TryStatus

// call runs enter, which may use the heap and the handle, while no other goroutine does.
func (d *District) call(enter func() status) error {
	d.mutex.Lock()
	defer d.mutex.Unlock()
	if d.heap == nil {
		return ErrClosed
	}

	// The reason why a call stopped is kept for each thread.
	runtime.LockOSThread()
	defer runtime.UnlockOSThread()
	if enter() == C.waterfront_RETURNED {
		return nil
	}
	err := fmt.Errorf("%w: %s", ErrStopped, C.GoString(C.waterfront_stopped()))
	d.free()
	return err
}

// free releases the heap, and with it all that the handle holds.
func (d *District) free() {
	if d.heap == nil {
		return
	}
	C.waterfront_free_heap(d.heap)
	C.free(unsafe.Pointer(d.heap))
	C.free(unsafe.Pointer(d.handle))
	d.heap, d.handle = nil, nil
}

func listFromC[From, To any](data *From, size C.size_t, convert func(*From) To) []To {
	items := unsafe.Slice(data, size)
	list := make([]To, len(items))
	for i := range items {
		list[i] = convert(&items[i])
	}
	return list
}
