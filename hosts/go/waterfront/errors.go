package waterfront

// #include "lib/waterfront.h"
import "C"

import (
	"errors"
	"unsafe"
)

var (
	// ErrClosed is returned by every call on a district that has been closed.
	ErrClosed = errors.New("waterfront: the district is closed")
	// ErrStopped means that the library panicked or ran out of memory, which closes the district.
	ErrStopped = errors.New("waterfront: the library stopped")
	// ErrUnknownName means that a cause, an outcome, a status or a reason for leaving couldn't be
	// read from JSON, since its name is missing or unknown.
	ErrUnknownName = errors.New("waterfront: missing or unknown name")
)

// A call that's refused with one of these changes nothing.
var (
	ErrUnknownConstant   = errors.New("waterfront: unknown constant")
	ErrUnknownParcel     = errors.New("waterfront: there's no such parcel")
	ErrZeroQuarters      = errors.New("waterfront: a period has to last at least one quarter")
	ErrUnsuitableParcel  = errors.New("waterfront: this kind of tenant can't use the parcel")
	ErrNoVacantUnit      = errors.New("waterfront: the parcel has no unit to let")
	ErrAlreadyRebuilding = errors.New("waterfront: the parcel is already being rebuilt")
	ErrAlreadyDemolished = errors.New("waterfront: the parcel is under construction, and its old building is gone")
	ErrHeldForReturn     = errors.New("waterfront: those with a right of return to the parcel have their offers first, in the next quarter")
)

// refusalFromC reads the union of a result that has failed.
func refusalFromC(payload unsafe.Pointer) error {
	switch *(*C.waterfront_Refusal)(payload) {
	case C.waterfront_Refusal_unknown_parcel:
		return ErrUnknownParcel
	case C.waterfront_Refusal_zero_quarters:
		return ErrZeroQuarters
	case C.waterfront_Refusal_unsuitable_parcel:
		return ErrUnsuitableParcel
	case C.waterfront_Refusal_no_vacant_unit:
		return ErrNoVacantUnit
	case C.waterfront_Refusal_already_rebuilding:
		return ErrAlreadyRebuilding
	case C.waterfront_Refusal_already_demolished:
		return ErrAlreadyDemolished
	case C.waterfront_Refusal_held_for_return:
		return ErrHeldForReturn
	}
	panic("waterfront: the wrapper doesn't know this refusal")
}
