package waterfront

// #include "lib/waterfront.h"
import "C"

import (
	"fmt"
	"unsafe"
)

// Rules are the terms that apply to the whole district.
type Rules struct {
	LeaseQuarters  uint16 // how long a new or renewed lease lasts; at least 1
	Patience       uint16 // how many more quarters a seeker tries after the first, unless it holds a right of return
	RequiredReturn uint16 // the percentage of its cost that rebuilding must add to a year's rent
}

func (r Rules) toC() C.waterfront_Rules {
	return C.waterfront_Rules{
		lease_quarters:  C.uint16_t(r.LeaseQuarters),
		patience:        C.uint16_t(r.Patience),
		required_return: C.uint16_t(r.RequiredReturn),
	}
}

// A ParcelID is a parcel's position in the list that was given to New.
type ParcelID int

// A Point is a place on the caller's map, in meters.
type Point struct{ X, Y int32 }

func (p Point) toC() C.waterfront_Point {
	return C.waterfront_Point{x: C.int32_t(p.X), y: C.int32_t(p.Y)}
}

// A Use says who a building is for.
type Use uint8

const (
	Homes     Use = C.waterfront_Use_homes
	Workspace Use = C.waterfront_Use_workspace
)

// The library would refuse another number too, but by stopping, which loses the district.
func (u Use) check() error {
	if u != Homes && u != Workspace {
		return fmt.Errorf("%w: Use(%d)", ErrUnknownConstant, u)
	}
	return nil
}

// A Building has units that are all alike. An empty lot is one with no units.
type Building struct {
	Use      Use
	Units    uint16
	BaseRent uint32 // of one unit for a quarter, at an appeal of zero
}

func (b Building) toC() C.waterfront_Building {
	return C.waterfront_Building{
		use:       C.waterfront_Use(b.Use),
		units:     C.uint16_t(b.Units),
		base_rent: C.uint32_t(b.BaseRent),
	}
}

// A Parcel is a piece of land with one building.
type Parcel struct {
	At             Point
	HasWaterAccess bool
	Building       Building
}

func (p Parcel) toC() C.waterfront_Parcel {
	return C.waterfront_Parcel{
		at:               p.At.toC(),
		has_water_access: C.bool(p.HasWaterAccess),
		building:         p.Building.toC(),
	}
}

// An Influence is what something does for the appeal of its surroundings.
type Influence struct {
	Lift  int16  // the percentage that it adds to rents on its own spot; negative for a nuisance
	Reach uint16 // the distance in meters at which the lift has faded to nothing
}

func (i Influence) toC() C.waterfront_Influence {
	return C.waterfront_Influence{lift: C.int16_t(i.Lift), reach: C.uint16_t(i.Reach)}
}

// A Work is a public work, such as a promenade. A long one is several works in a row.
type Work struct {
	At        Point
	Influence Influence
	Opens     int // the quarter in which it opens, or the next one if that has passed
}

func (w Work) toC() C.waterfront_Work {
	return C.waterfront_Work{at: w.At.toC(), influence: w.Influence.toC(), opens: C.int64_t(w.Opens)}
}

// A Plan is what a parcel's owner would build, if it paid.
type Plan struct {
	Building  Building
	Cost      uint64
	Quarters  uint16    // from demolition to opening; at least 1
	Influence Influence // of the finished building, on its own parcel too
}

func (p Plan) toC() C.waterfront_Plan {
	return C.waterfront_Plan{
		building:  p.Building.toC(),
		cost:      C.uint64_t(p.Cost),
		quarters:  C.uint16_t(p.Quarters),
		influence: p.Influence.toC(),
	}
}

// A Stage says how far a parcel's rebuilding has come.
type Stage uint8

const (
	Settled           Stage = C.waterfront_Stage_settled  // there's no plan, or it has been carried out or called off
	Planned           Stage = C.waterfront_Stage_planned  // its plan doesn't pay yet
	Clearing          Stage = C.waterfront_Stage_clearing // its leases are running out
	UnderConstruction Stage = C.waterfront_Stage_under_construction
)

// A ParcelReport is a parcel's state. During construction there are no units, and the use and the
// asking rent are the new building's.
type ParcelReport struct {
	Stage       Stage
	Opens       int // the quarter in which the new building opens, if it's UnderConstruction
	Use         Use
	Units       int
	Occupied    int
	RentRoll    int64  // the total of the rents that its tenants pay
	Appeal      int64  // the percentage that nearby works add to the base rent
	AskingRent  int64  // the rent of a lease that a seeker signs now, and the most that one is renewed for
	IsProtected bool   // by a cap, whatever its other protections
	Cap         uint32 // if it is protected

	HasRiseLimit     bool
	RiseLimit        uint16 // the percentage, if it has one
	HasRightOfReturn bool
}

func parcelReportFromC(p *C.waterfront_ParcelReport) ParcelReport {
	report := ParcelReport{
		Stage:       Stage(p.stage.kind),
		Use:         Use(p.use),
		Units:       int(p.units),
		Occupied:    int(p.occupied),
		RentRoll:    int64(p.rent_roll),
		Appeal:      int64(p.appeal),
		AskingRent:  int64(p.asking_rent),
		IsProtected: bool(p.cap.is_some),

		HasRiseLimit:     bool(p.rise_limit.is_some),
		HasRightOfReturn: bool(p.has_right_of_return),
	}
	if report.Stage == UnderConstruction {
		report.Opens = int(*(*C.int64_t)(unsafe.Pointer(&p.stage.anon0)))
	}
	if report.IsProtected {
		report.Cap = uint32(p.cap.value)
	}
	if report.HasRiseLimit {
		report.RiseLimit = uint16(p.rise_limit.value)
	}
	return report
}

// A Summary is the state of the district at the end of a quarter.
type Summary struct {
	Quarter     int
	Housed      int
	Searching   int
	Left        int
	VacantUnits int
}

func summaryFromC(s *C.waterfront_Summary) Summary {
	return Summary{
		Quarter:     int(s.quarter),
		Housed:      int(s.housed),
		Searching:   int(s.searching),
		Left:        int(s.left),
		VacantUnits: int(s.vacant_units),
	}
}
