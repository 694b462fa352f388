package waterfront

// #include "lib/waterfront.h"
import "C"

import "unsafe"

// A Displacement is one loss of a unit.
type Displacement struct {
	Tenant  TenantID
	Quarter int
	Lease   Lease // the one that wasn't renewed
	Appeal  int64 // of its parcel at the time
	Cause   Cause
}

func displacementFromC(d *C.waterfront_Displacement) Displacement {
	return Displacement{
		Tenant:  TenantID(d.tenant),
		Quarter: int(d.quarter),
		Lease:   leaseFromC(&d.lease),
		Appeal:  int64(d.appeal),
		Cause:   causeFromC(&d.cause),
	}
}

// A Cause says why a lease wasn't renewed. It's PricedOut.
type Cause interface{ isCause() }

// PricedOut means that the owner asked for more than the tenant's budget.
type PricedOut struct{ AskingRent int64 }

func (PricedOut) isCause() {}

func causeFromC(c *C.waterfront_Cause) Cause {
	switch c.kind {
	case C.waterfront_Cause_priced_out:
		return PricedOut{int64(*(*C.int64_t)(unsafe.Pointer(&c.anon0)))}
	}
	panic("waterfront: the wrapper doesn't know this cause")
}
