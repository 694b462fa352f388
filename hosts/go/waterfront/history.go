package waterfront

// #include "lib/waterfront.h"
import "C"

import "unsafe"

// A Displacement is one loss of a unit.
type Displacement struct {
	Tenant  TenantID
	Quarter int
	Lease   Lease // the one that wasn't renewed
	Appeal  int64 // of its parcel at the time
	Cause   Cause
	Outcome Outcome

	Right       Right
	OfferedRent int64 // if the right is TooDear
}

func displacementFromC(d *C.waterfront_Displacement) Displacement {
	entry := Displacement{
		Tenant:  TenantID(d.tenant),
		Quarter: int(d.quarter),
		Lease:   leaseFromC(&d.lease),
		Appeal:  int64(d.appeal),
		Cause:   causeFromC(&d.cause),
		Outcome: outcomeFromC(&d.outcome),
		Right:   Right(d.right.kind),
	}
	if entry.Right == TooDear {
		entry.OfferedRent = int64(*(*C.int64_t)(unsafe.Pointer(&d.right.anon0)))
	}
	return entry
}

// A Right says what became of a displaced tenant's right to return to the parcel, once it's rebuilt
// or its plan is called off.
type Right uint8

const (
	NeverGiven Right = C.waterfront_Right_never_given // the zero value
	StillHeld  Right = C.waterfront_Right_held
	Used       Right = C.waterfront_Right_used
	GivenUp    Right = C.waterfront_Right_given_up // for a unit elsewhere
	NoUnitLeft Right = C.waterfront_Right_no_unit_left
	TooDear    Right = C.waterfront_Right_too_dear // the offer was over the tenant's budget
)

// A Cause says why a lease wasn't renewed. It's one of PricedOut and Rebuilding.
type Cause interface{ isCause() }

// PricedOut means that the owner asked for more than the tenant's budget. Under a rise limit,
// AskingRent is the limited rent, which may be less than the parcel's.
type PricedOut struct{ AskingRent int64 }

// Rebuilding means that the owner was clearing the building.
type Rebuilding struct{}

func (PricedOut) isCause()  {}
func (Rebuilding) isCause() {}

func causeFromC(c *C.waterfront_Cause) Cause {
	switch c.kind {
	case C.waterfront_Cause_priced_out:
		return PricedOut{int64(*(*C.int64_t)(unsafe.Pointer(&c.anon0)))}
	case C.waterfront_Cause_rebuilding:
		return Rebuilding{}
	}
	panic("waterfront: the wrapper doesn't know this cause")
}

// An Outcome is what came of the search that followed a displacement. It's one of StillSearching,
// Rehoused and Left.
type Outcome interface{ isOutcome() }

// StillSearching is the outcome until the search ends.
type StillSearching struct{}

// Rehoused means that the tenant found another unit in the district, or returned to its parcel.
type Rehoused struct {
	Quarter int
	Lease   Lease // as it was signed
}

func (StillSearching) isOutcome() {}
func (Rehoused) isOutcome()       {}
func (Left) isOutcome()           {}

func outcomeFromC(o *C.waterfront_Outcome) Outcome {
	payload := unsafe.Pointer(&o.anon0)
	switch o.kind {
	case C.waterfront_Outcome_still_searching:
		return StillSearching{}
	case C.waterfront_Outcome_rehoused:
		move := (*C.waterfront_Move)(payload)
		return Rehoused{Quarter: int(move.quarter), Lease: leaseFromC(&move.lease)}
	case C.waterfront_Outcome_left:
		return leftFromC((*C.waterfront_Departure)(payload))
	}
	panic("waterfront: the wrapper doesn't know this outcome")
}
