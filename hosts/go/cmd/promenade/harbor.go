package main

import (
	"fmt"
	"math/rand/v2"

	"harbor/waterfront"
)

const (
	blocks      = 12 // parcels in each street
	blockLength = 40 // meters
	streetGap   = 70 // meters
)

// The streets run along the shore, starting at the water.
var streets = []string{"The Quay", "Net Lane", "Rope Walk", "Salt Street", "Hill Road"}

var families = []string{
	"Abara", "Berg", "Costa", "Dunne", "Eze", "Faro", "Gill", "Haddad", "Ito", "Joyce", "Kask", "Lund",
	"Moreau", "Novak", "Okafor", "Pires", "Quinn", "Rask", "Silva", "Tan", "Ulm", "Vidal", "Wren",
}

func parcelAt(street, block int) waterfront.ParcelID {
	return waterfront.ParcelID(street*blocks + block)
}

func address(parcel waterfront.ParcelID) string {
	return fmt.Sprintf("%d %s", parcel%blocks+1, streets[parcel/blocks])
}

// drawParcels lays out sheds on the quay, and homes with a few workshops behind it.
func drawParcels() []waterfront.Parcel {
	var parcels []waterfront.Parcel
	for street := range streets {
		for block := range blocks {
			building := waterfront.Building{Use: waterfront.Homes, Units: 6, BaseRent: 1000}
			if street == 0 || block%6 == 5 {
				building = waterfront.Building{Use: waterfront.Workspace, Units: 2, BaseRent: 1800}
			}
			parcels = append(parcels, waterfront.Parcel{
				At:             waterfront.Point{X: int32(block * blockLength), Y: int32(street * streetGap)},
				HasWaterAccess: street == 0,
				Building:       building,
			})
		}
	}
	return parcels
}

// A resident is one of the invented tenants who are there at the start.
type resident struct {
	name    string
	tenant  waterfront.Tenant
	tenancy waterfront.Tenancy
}

// inventResidents fills most of the units. It gives the same people every time.
func inventResidents(parcels []waterfront.Parcel) []resident {
	random := rand.New(rand.NewPCG(7, 7))
	var residents []resident
	for id, parcel := range parcels {
		rent := parcel.Building.BaseRent
		for range parcel.Building.Units {
			if random.IntN(12) == 0 {
				continue
			}
			kind, trade := waterfront.Household, "household"
			if parcel.HasWaterAccess {
				kind, trade = waterfront.Boatyard, "boatyard"
			} else if parcel.Building.Use == waterfront.Workspace {
				kind, trade = waterfront.Workshop, "workshop"
			}
			residents = append(residents, resident{
				name:   fmt.Sprintf("The %s %s", families[random.IntN(len(families))], trade),
				tenant: waterfront.Tenant{Kind: kind, Budget: rent * (110 + random.Uint32N(45)) / 100},
				tenancy: waterfront.Tenancy{
					Parcel: waterfront.ParcelID(id), Rent: rent, QuartersLeft: uint16(1 + random.IntN(4)),
				},
			})
		}
	}
	return residents
}
