package waterfront

// #include "lib/waterfront.h"
import "C"

// A Plan is what a parcel's owner would build, if it paid.
type Plan struct {
	Building  Building
	Cost      uint64
	Quarters  uint16    // from demolition to opening; at least 1
	Influence Influence // of the finished building, on its own parcel too
}

func (p Plan) toC() C.waterfront_Plan {
	return C.waterfront_Plan{
		building:  p.Building.toC(),
		cost:      C.uint64_t(p.Cost),
		quarters:  C.uint16_t(p.Quarters),
		influence: p.Influence.toC(),
	}
}

// A Stage says how far a parcel's rebuilding has come.
type Stage uint8

const (
	Settled           Stage = C.waterfront_Stage_settled  // there's no plan, or it has been carried out or called off
	Planned           Stage = C.waterfront_Stage_planned  // its plan is waiting to be judged, or didn't pay when it last was
	Clearing          Stage = C.waterfront_Stage_clearing // its leases are running out
	UnderConstruction Stage = C.waterfront_Stage_under_construction
)
