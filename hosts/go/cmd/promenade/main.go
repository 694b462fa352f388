// Promenade plays an invented harbor four ways, and shows who stays for six years and for twenty.
package main

import (
	"errors"
	"fmt"
	"io"
	"log"
	"os"

	"harbor/waterfront"
)

// In quarters. A rise limit puts off a loss, so six years alone would make it look like a cure.
const sixYears, twentyYears = 24, 80

var rules = waterfront.Rules{LeaseQuarters: 4, Patience: 2, RequiredReturn: 8}

// Every other shed's owner has this in a drawer.
var lofts = waterfront.Plan{
	Building:  waterfront.Building{Use: waterfront.Homes, Units: 6, BaseRent: 1500},
	Cost:      360_000,
	Quarters:  6,
	Influence: waterfront.Influence{Lift: 8, Reach: 160},
}

type scenario struct {
	title            string
	hasPromenade     bool
	capPercent       uint32 // of each parcel's first base rent, or 0 for no cap
	riseLimit        uint16 // a percentage, or 0 for no limit
	hasRightOfReturn bool
}

var scenarios = []scenario{
	{title: "Nothing is built"},
	{title: "A promenade opens on the west quay", hasPromenade: true},
	{title: "The same, with rents capped at 120%", hasPromenade: true, capPercent: 120},
	{title: "The promenade, with a 3% rise limit and a right of return", hasPromenade: true, riseLimit: 3, hasRightOfReturn: true},
}

func main() {
	if err := run(os.Stdout); err != nil {
		log.Fatal(err)
	}
}

func run(out io.Writer) error {
	fmt.Fprintln(out, "Each parcel shows its let/total units, with * if it's new and ## if it's being rebuilt.")
	parcels := drawParcels()
	residents := inventResidents(parcels)
	for _, s := range scenarios {
		early, earlyErr := play(s, parcels, residents, sixYears)
		late, lateErr := play(s, parcels, residents, twentyYears)
		if err := errors.Join(earlyErr, lateErr); err != nil {
			return fmt.Errorf("%s: %w", s.title, err)
		}
		fmt.Fprintf(out, "\n== %s ==\nAfter six years:\n", s.title)
		printMap(out, early.parcels)
		fmt.Fprintf(out, "Gone: %s\n", losses(early, residents))
		printStories(out, early, residents)
		fmt.Fprintf(out, "Gone after twenty years: %s\n", losses(late, residents))
	}
	return nil
}

// An ending is the district after the last quarter.
type ending struct {
	parcels []waterfront.ParcelReport
	tenants []waterfront.Status
	history []waterfront.Displacement
}

func play(s scenario, parcels []waterfront.Parcel, residents []resident, quarters int) (ending, error) {
	district, err := waterfront.New(rules, parcels)
	if err != nil {
		return ending{}, err
	}
	defer district.Close()
	if err := setUp(district, s, parcels, residents); err != nil {
		return ending{}, err
	}

	for range quarters {
		// A well-off household comes looking each quarter.
		if _, err := district.AddSeeker(waterfront.Tenant{Kind: waterfront.Household, Budget: 3000}); err != nil {
			return ending{}, err
		}
		if _, err := district.Advance(); err != nil {
			return ending{}, err
		}
	}

	reports, parcelsErr := district.Parcels()
	tenants, tenantsErr := district.Tenants()
	history, historyErr := district.Displacements()
	return ending{reports, tenants, history}, errors.Join(parcelsErr, tenantsErr, historyErr)
}

// setUp adds the residents first, so a resident's TenantID is its position in residents.
func setUp(district *waterfront.District, s scenario, parcels []waterfront.Parcel, residents []resident) error {
	var errs []error
	for _, r := range residents {
		_, err := district.AddResident(r.tenant, r.tenancy)
		errs = append(errs, err)
	}
	for block := 0; block < blocks; block += 2 {
		errs = append(errs, district.SetPlan(parcelAt(0, block), lofts))
	}
	if s.hasPromenade {
		for stretch := range 3 {
			errs = append(errs, district.AddWork(waterfront.Work{
				At:        parcels[parcelAt(0, 2*stretch)].At,
				Influence: waterfront.Influence{Lift: 28, Reach: 260},
				Opens:     4 + 2*stretch,
			}))
		}
	}
	for i, parcel := range parcels {
		id := waterfront.ParcelID(i)
		if s.capPercent > 0 {
			errs = append(errs, district.SetCap(id, parcel.Building.BaseRent*s.capPercent/100))
		}
		if s.riseLimit > 0 {
			errs = append(errs, district.SetRiseLimit(id, s.riseLimit))
		}
		if s.hasRightOfReturn {
			errs = append(errs, district.SetRightOfReturn(id))
		}
	}
	return errors.Join(errs...)
}
