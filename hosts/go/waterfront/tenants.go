package waterfront

// #include "lib/waterfront.h"
import "C"

import (
	"fmt"
	"unsafe"
)

// A TenantID numbers the tenants from 0, in the order that they were added.
type TenantID int

// A Kind says what a tenant needs.
type Kind uint8

const (
	Household Kind = C.waterfront_Kind_household // needs Homes
	Workshop  Kind = C.waterfront_Kind_workshop  // needs Workspace
	Boatyard  Kind = C.waterfront_Kind_boatyard  // needs Workspace with water access
)

func (k Kind) check() error {
	if k != Household && k != Workshop && k != Boatyard {
		return fmt.Errorf("%w: Kind(%d)", ErrUnknownConstant, k)
	}
	return nil
}

// A Tenant is a household or a business. Its name stays with the caller, under its TenantID.
type Tenant struct {
	Kind   Kind
	Budget uint32 // the most that it can pay for a quarter
}

func (t Tenant) toC() C.waterfront_Tenant {
	return C.waterfront_Tenant{kind: C.waterfront_Kind(t.Kind), budget: C.uint32_t(t.Budget)}
}

// A Tenancy is the lease of a tenant who already lives or works in the district.
type Tenancy struct {
	Parcel       ParcelID
	Rent         uint32
	QuartersLeft uint16 // at least 1
}

func (t Tenancy) toC() C.waterfront_Tenancy {
	return C.waterfront_Tenancy{
		parcel:        C.int64_t(t.Parcel),
		rent:          C.uint32_t(t.Rent),
		quarters_left: C.uint16_t(t.QuartersLeft),
	}
}

// A Lease gives a tenant one unit at a fixed rent.
type Lease struct {
	Parcel ParcelID
	Unit   int // the unit's number in its building, from 0
	Rent   int64
	Ends   int // the quarter in which it comes up for renewal
}

func leaseFromC(l *C.waterfront_Lease) Lease {
	return Lease{Parcel: ParcelID(l.parcel), Unit: int(l.unit), Rent: int64(l.rent), Ends: int(l.ends)}
}

// A Status says where a tenant is. It's one of Housed, Searching and Left.
type Status interface{ isStatus() }

// Housed is the status of a tenant who has a unit.
type Housed struct{ Lease }

// Searching is the status of a tenant who is looking for a unit.
type Searching struct {
	Quarters int // in which the search has found nothing
}

// Left is the status of a tenant who gave up its search, and has left the district for good.
type Left struct {
	Quarter      int
	Reason       Shortage
	CheapestRent int64 // among the vacancies that it could have used, if the reason is NothingAffordable
}

// A Shortage says why a search was given up, going by the vacancies at the seeker's last turn.
type Shortage uint8

const (
	NothingSuitable   Shortage = C.waterfront_Shortage_nothing_suitable
	NothingAffordable Shortage = C.waterfront_Shortage_nothing_affordable
)

func leftFromC(d *C.waterfront_Departure) Left {
	left := Left{Quarter: int(d.quarter), Reason: Shortage(d.reason.kind)}
	if left.Reason == NothingAffordable {
		left.CheapestRent = int64(*(*C.int64_t)(unsafe.Pointer(&d.reason.anon0)))
	}
	return left
}

func (Housed) isStatus()    {}
func (Searching) isStatus() {}
func (Left) isStatus()      {}

func statusFromC(s *C.waterfront_Status) Status {
	payload := unsafe.Pointer(&s.anon0)
	switch s.kind {
	case C.waterfront_Status_housed:
		return Housed{leaseFromC((*C.waterfront_Lease)(payload))}
	case C.waterfront_Status_searching:
		return Searching{int(*(*C.int64_t)(payload))}
	case C.waterfront_Status_left:
		return leftFromC((*C.waterfront_Departure)(payload))
	}
	panic("waterfront: the wrapper doesn't know this status")
}
