package waterfront

// #include "lib/waterfront.h"
import "C"

import (
	"fmt"
	"unsafe"
)

// A ParcelID is a parcel's position in the list that was given to New.
type ParcelID int

// A Use says who a building is for.
type Use uint8

const (
	Homes     Use = C.waterfront_Use_homes
	Workspace Use = C.waterfront_Use_workspace
)

// The library would refuse another number too, but by stopping, which loses the district.
func (u Use) check() error {
	if u != Homes && u != Workspace {
		return fmt.Errorf("%w: Use(%d)", ErrUnknownConstant, u)
	}
	return nil
}

// A Building has units that are all alike. An empty lot is one with no units.
type Building struct {
	Use      Use
	Units    uint16
	BaseRent uint32 // of one unit for a quarter, at an appeal of zero
}

func (b Building) toC() C.waterfront_Building {
	return C.waterfront_Building{
		use:       C.waterfront_Use(b.Use),
		units:     C.uint16_t(b.Units),
		base_rent: C.uint32_t(b.BaseRent),
	}
}

// A Parcel is a piece of land with one building.
type Parcel struct {
	At             Point
	HasWaterAccess bool
	Building       Building
}

func (p Parcel) toC() C.waterfront_Parcel {
	return C.waterfront_Parcel{
		at:               p.At.toC(),
		has_water_access: C.bool(p.HasWaterAccess),
		building:         p.Building.toC(),
	}
}

// A ParcelReport is a parcel's state. During construction there are no units, and the use and the
// asking rent are the new building's.
type ParcelReport struct {
	Stage       Stage
	Opens       int // the quarter in which the new building opens, if it's UnderConstruction
	Use         Use
	Units       int
	Occupied    int
	RentRoll    int64  // the total of the rents that its tenants pay
	Appeal      int64  // the percentage that nearby works add to the base rent
	AskingRent  int64  // the rent of a lease that a seeker signs now, and the most that one is renewed for
	IsProtected bool   // by a cap, whatever its other protections
	Cap         uint32 // if it is protected

	HasRiseLimit     bool
	RiseLimit        uint16 // the percentage, if it has one
	HasRightOfReturn bool
}

func parcelReportFromC(p *C.waterfront_ParcelReport) ParcelReport {
	report := ParcelReport{
		Stage:       Stage(p.stage.kind),
		Use:         Use(p.use),
		Units:       int(p.units),
		Occupied:    int(p.occupied),
		RentRoll:    int64(p.rent_roll),
		Appeal:      int64(p.appeal),
		AskingRent:  int64(p.asking_rent),
		IsProtected: bool(p.cap.is_some),

		HasRiseLimit:     bool(p.rise_limit.is_some),
		HasRightOfReturn: bool(p.has_right_of_return),
	}
	if report.Stage == UnderConstruction {
		report.Opens = int(*(*C.int64_t)(unsafe.Pointer(&p.stage.anon0)))
	}
	if report.IsProtected {
		report.Cap = uint32(p.cap.value)
	}
	if report.HasRiseLimit {
		report.RiseLimit = uint16(p.rise_limit.value)
	}
	return report
}
