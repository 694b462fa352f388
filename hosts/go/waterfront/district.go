// Package waterfront advances a redeveloping harbor district a quarter at a time, and records who
// has to move and why. It only converts values: every rule is in the Stet library that it wraps.
package waterfront

// #cgo LDFLAGS: ${SRCDIR}/lib/libwaterfront.a
// #include <stdlib.h>
// #include "lib/waterfront.h"
import "C"

import (
	"embed"
	"fmt"
	"runtime"
	"sync"
	"unsafe"
)

// Go only knows of the files in lib because they're embedded. This makes its cache notice each new
// build, and makes go mod vendor copy them. The linker leaves the unused copy out of the program.
//
//go:embed lib
var _ embed.FS

// A District may be used from several goroutines, whose calls take turns. Close it when you're done.
type District struct {
	mutex sync.Mutex
	// Both are in C's memory, since the library keeps pointers to them. They're nil once closed.
	heap   *C.waterfront_Heap
	handle *C.waterfront_District
}

// Rules are the terms that apply to the whole district.
type Rules struct {
	LeaseQuarters  uint16 // how long a new or renewed lease lasts; at least 1
	Patience       uint16 // how many more quarters a seeker tries after the first, unless it holds a right of return
	RequiredReturn uint16 // the percentage of its cost that rebuilding must add to a year's rent
}

func (r Rules) toC() C.waterfront_Rules {
	return C.waterfront_Rules{
		lease_quarters:  C.uint16_t(r.LeaseQuarters),
		patience:        C.uint16_t(r.Patience),
		required_return: C.uint16_t(r.RequiredReturn),
	}
}

// A Summary is the state of the district at the end of a quarter.
type Summary struct {
	Quarter     int
	Housed      int
	Searching   int
	Left        int
	VacantUnits int
}

func summaryFromC(s *C.waterfront_Summary) Summary {
	return Summary{
		Quarter:     int(s.quarter),
		Housed:      int(s.housed),
		Searching:   int(s.searching),
		Left:        int(s.left),
		VacantUnits: int(s.vacant_units),
	}
}

// New makes a district at quarter 0. A parcel's id is its position in parcels.
func New(rules Rules, parcels []Parcel) (*District, error) {
	items := make([]C.waterfront_Parcel, len(parcels))
	for id, parcel := range parcels {
		if err := parcel.Building.Use.check(); err != nil {
			return nil, fmt.Errorf("parcel %d: %w", id, err)
		}
		items[id] = parcel.toC()
	}
	slice := C.waterfront_ParcelSlice{data: unsafe.SliceData(items), size: C.size_t(len(items))}

	d := &District{
		heap:   (*C.waterfront_Heap)(C.calloc(1, C.sizeof_waterfront_Heap)),
		handle: (*C.waterfront_District)(C.calloc(1, C.sizeof_waterfront_District)),
	}
	arg := rules.toC()
	var result C.waterfront_DistrictOrRefusal
	err := d.call(func() tryStatus { return C.waterfront_try_District_new(d.heap, &arg, slice, &result) })
	if err != nil {
		return nil, err
	}
	if result.kind == C.waterfront_DistrictOrRefusal_failed {
		d.Close()
		return nil, refusalFromC(unsafe.Pointer(&result.anon0))
	}
	*d.handle = *(*C.waterfront_District)(unsafe.Pointer(&result.anon0))
	return d, nil
}

// Close frees the district. Closing it again does nothing.
func (d *District) Close() {
	d.mutex.Lock()
	defer d.mutex.Unlock()
	d.free()
}

// AddSeeker adds a tenant who starts looking for a unit in the next quarter.
func (d *District) AddSeeker(tenant Tenant) (TenantID, error) {
	if err := tenant.Kind.check(); err != nil {
		return 0, err
	}
	arg := tenant.toC()
	var id C.int64_t
	err := d.call(func() tryStatus { return C.waterfront_try_District_add_seeker(d.heap, d.handle, &arg, &id) })
	return TenantID(id), err
}

// AddResident adds a tenant who already has a lease. Its rent is taken as it is, even if it's over
// the budget or the cap.
func (d *District) AddResident(tenant Tenant, tenancy Tenancy) (TenantID, error) {
	if err := tenant.Kind.check(); err != nil {
		return 0, err
	}
	who, where := tenant.toC(), tenancy.toC()
	var result C.waterfront_IntOrRefusal
	err := d.call(func() tryStatus {
		return C.waterfront_try_District_add_resident(d.heap, d.handle, &who, &where, &result)
	})
	if err != nil {
		return 0, err
	}
	if result.kind == C.waterfront_IntOrRefusal_failed {
		return 0, refusalFromC(unsafe.Pointer(&result.anon0))
	}
	return TenantID(*(*C.int64_t)(unsafe.Pointer(&result.anon0))), nil
}

// AddWork schedules a public work.
func (d *District) AddWork(work Work) error {
	arg := work.toC()
	return d.call(func() tryStatus { return C.waterfront_try_District_add_work(d.heap, d.handle, &arg) })
}

// SetCap sets the most that any lease on a parcel may be signed or renewed for. A lease that's
// running keeps its rent.
func (d *District) SetCap(parcel ParcelID, rent uint32) error {
	return d.setCap(parcel, C.waterfront_U32OrNone{is_some: true, value: C.uint32_t(rent)})
}

// LiftCap ends a parcel's cap, if it has one.
func (d *District) LiftCap(parcel ParcelID) error {
	return d.setCap(parcel, C.waterfront_U32OrNone{})
}

func (d *District) setCap(parcel ParcelID, rent C.waterfront_U32OrNone) error {
	return d.callOrRefuse(func(result *C.waterfront_NothingOrRefusal) tryStatus {
		return C.waterfront_try_District_set_cap(d.heap, d.handle, C.int64_t(parcel), rent, result)
	})
}

// SetRiseLimit sets the percentage by which one renewal may raise a rent on a parcel. A seeker who
// moves in still pays the asking rent.
func (d *District) SetRiseLimit(parcel ParcelID, percent uint16) error {
	return d.setRiseLimit(parcel, C.waterfront_U16OrNone{is_some: true, value: C.uint16_t(percent)})
}

// LiftRiseLimit ends a parcel's rise limit, if it has one.
func (d *District) LiftRiseLimit(parcel ParcelID) error {
	return d.setRiseLimit(parcel, C.waterfront_U16OrNone{})
}

func (d *District) setRiseLimit(parcel ParcelID, percent C.waterfront_U16OrNone) error {
	return d.callOrRefuse(func(result *C.waterfront_NothingOrRefusal) tryStatus {
		return C.waterfront_try_District_set_rise_limit(d.heap, d.handle, C.int64_t(parcel), percent, result)
	})
}

// SetRightOfReturn gives a right of return to each tenant who is displaced for rebuilding on a
// parcel from now on, if its kind can use the planned building.
func (d *District) SetRightOfReturn(parcel ParcelID) error {
	return d.setRightOfReturn(parcel, true)
}

// LiftRightOfReturn stops a parcel giving rights of return. It takes away none that it has given.
func (d *District) LiftRightOfReturn(parcel ParcelID) error {
	return d.setRightOfReturn(parcel, false)
}

func (d *District) setRightOfReturn(parcel ParcelID, isOn C.bool) error {
	return d.callOrRefuse(func(result *C.waterfront_NothingOrRefusal) tryStatus {
		return C.waterfront_try_District_set_right_of_return(d.heap, d.handle, C.int64_t(parcel), isOn, result)
	})
}

// SetPlan says what a parcel's owner would build, in place of any plan that hasn't been started.
// It's judged in the next quarter, unless a holder of a right of return is waiting there after
// CallOffPlan. Then if it pays today, and keeps the building's use, the parcel is Clearing at once.
func (d *District) SetPlan(parcel ParcelID, plan Plan) error {
	if err := plan.Building.Use.check(); err != nil {
		return err
	}
	arg := plan.toC()
	return d.callOrRefuse(func(result *C.waterfront_NothingOrRefusal) tryStatus {
		return C.waterfront_try_District_set_plan(d.heap, d.handle, C.int64_t(parcel), &arg, result)
	})
}

// CallOffPlan drops a parcel's plan, if it has one, while the old building still stands. It moves
// nobody. Those who hold a right of return there have their offers in the next quarter, unless
// SetPlan has the clearing go on. Until then AddResident is refused there with ErrHeldForReturn.
func (d *District) CallOffPlan(parcel ParcelID) error {
	return d.callOrRefuse(func(result *C.waterfront_NothingOrRefusal) tryStatus {
		return C.waterfront_try_District_call_off_plan(d.heap, d.handle, C.int64_t(parcel), result)
	})
}

// Advance plays the next quarter.
func (d *District) Advance() (Summary, error) {
	var result C.waterfront_Summary
	err := d.call(func() tryStatus { return C.waterfront_try_District_advance(d.heap, d.handle, &result) })
	return summaryFromC(&result), err
}

// Summary returns the district's totals as they are now.
func (d *District) Summary() (Summary, error) {
	var result C.waterfront_Summary
	err := d.call(func() tryStatus { return C.waterfront_try_District_summary(d.heap, d.handle, &result) })
	return summaryFromC(&result), err
}

// Tenants returns each tenant's status, indexed by TenantID. To read them back from JSON, use
// Statuses.
func (d *District) Tenants() (tenants []Status, err error) {
	err = d.call(func() tryStatus {
		var list C.waterfront_StatusList
		if s := C.waterfront_try_District_tenants(d.heap, d.handle, &list); s != C.waterfront_RETURNED {
			return s
		}
		tenants = listFromC(list.data, list.size, statusFromC)
		return C.waterfront_try_drop_StatusList(d.heap, &list)
	})
	return tenants, err
}

// Parcels returns each parcel's state, indexed by ParcelID.
func (d *District) Parcels() (parcels []ParcelReport, err error) {
	err = d.call(func() tryStatus {
		var list C.waterfront_ParcelReportList
		if s := C.waterfront_try_District_parcels(d.heap, d.handle, &list); s != C.waterfront_RETURNED {
			return s
		}
		parcels = listFromC(list.data, list.size, parcelReportFromC)
		return C.waterfront_try_drop_ParcelReportList(d.heap, &list)
	})
	return parcels, err
}

// Displacements returns every displacement so far, by quarter and then by tenant.
func (d *District) Displacements() (history []Displacement, err error) {
	err = d.call(func() tryStatus {
		var list C.waterfront_DisplacementList
		if s := C.waterfront_try_District_displacements(d.heap, d.handle, &list); s != C.waterfront_RETURNED {
			return s
		}
		history = listFromC(list.data, list.size, displacementFromC)
		return C.waterfront_try_drop_DisplacementList(d.heap, &list)
	})
	return history, err
}

type tryStatus = C.waterfront_TryStatus

// call runs enter, which may use the heap and the handle, while no other goroutine does.
func (d *District) call(enter func() tryStatus) error {
	d.mutex.Lock()
	defer d.mutex.Unlock()
	if d.heap == nil {
		return ErrClosed
	}

	// The reason why a call stopped is kept for each thread.
	runtime.LockOSThread()
	defer runtime.UnlockOSThread()
	if enter() == C.waterfront_RETURNED {
		return nil
	}
	err := fmt.Errorf("%w: %s", ErrStopped, C.GoString(C.waterfront_stopped()))
	d.free()
	return err
}

// callOrRefuse is call for an export that returns nothing, but may refuse.
func (d *District) callOrRefuse(enter func(*C.waterfront_NothingOrRefusal) tryStatus) error {
	var result C.waterfront_NothingOrRefusal
	if err := d.call(func() tryStatus { return enter(&result) }); err != nil {
		return err
	}
	if result.kind == C.waterfront_NothingOrRefusal_failed {
		return refusalFromC(unsafe.Pointer(&result.anon0))
	}
	return nil
}

// free releases the heap, and with it all that the handle holds.
func (d *District) free() {
	if d.heap == nil {
		return
	}
	C.waterfront_free_heap(d.heap)
	C.free(unsafe.Pointer(d.heap))
	C.free(unsafe.Pointer(d.handle))
	d.heap, d.handle = nil, nil
}

func listFromC[From, To any](data *From, size C.size_t, convert func(*From) To) []To {
	items := unsafe.Slice(data, size)
	list := make([]To, len(items))
	for i := range items {
		list[i] = convert(&items[i])
	}
	return list
}
