package main

import (
	"fmt"
	"io"
	"strings"

	"harbor/waterfront"
)

func printMap(out io.Writer, parcels []waterfront.ParcelReport) {
	fmt.Fprintf(out, "%12s %s  average rent\n", "", strings.Repeat("~", 5*blocks-1))
	for street, name := range streets {
		fmt.Fprintf(out, "%-12s", name)
		var rents, occupied int64
		for block := range blocks {
			parcel := parcels[parcelAt(street, block)]
			fmt.Fprintf(out, " %-4s", cell(parcel, street))
			rents += parcel.RentRoll
			occupied += int64(parcel.Occupied)
		}
		if occupied > 0 {
			fmt.Fprintf(out, "  %d", rents/occupied)
		}
		fmt.Fprintln(out)
	}
}

func cell(parcel waterfront.ParcelReport, street int) string {
	if parcel.Stage == waterfront.Clearing || parcel.Stage == waterfront.UnderConstruction {
		return "##"
	}
	text := fmt.Sprintf("%d/%d", parcel.Occupied, parcel.Units)
	// The quay had only sheds.
	if street == 0 && parcel.Use == waterfront.Homes {
		return text + "*"
	}
	return text
}

// losses counts the first residents who left, and the displacements.
func losses(result ending, residents []resident) string {
	total, left := map[waterfront.Kind]int{}, map[waterfront.Kind]int{}
	for id, r := range residents {
		total[r.tenant.Kind]++
		if _, ok := result.tenants[id].(waterfront.Left); ok {
			left[r.tenant.Kind]++
		}
	}
	share := func(kind waterfront.Kind) string { return fmt.Sprintf("%d of %d", left[kind], total[kind]) }
	return fmt.Sprintf("%s households, %s workshops, %s boatyards. Displacements: %d.",
		share(waterfront.Household), share(waterfront.Workshop), share(waterfront.Boatyard), len(result.history))
}

// printStories tells four displacements from across the years.
func printStories(out io.Writer, result ending, residents []resident) {
	told := min(4, len(result.history))
	for i := range told {
		displacement := result.history[i*len(result.history)/told]
		name := "A newcomer"
		if int(displacement.Tenant) < len(residents) {
			name = residents[displacement.Tenant].name
		}
		fmt.Fprintf(out, "  %s\n", story(name, displacement))
	}
}

func story(name string, d waterfront.Displacement) string {
	var cause, outcome string
	switch c := d.Cause.(type) {
	case waterfront.PricedOut:
		cause = fmt.Sprintf("when the rent went from %d to %d", d.Lease.Rent, c.AskingRent)
	case waterfront.Rebuilding:
		cause = "to rebuilding"
	}
	switch o := d.Outcome.(type) {
	case waterfront.StillSearching:
		outcome = "is still looking"
	case waterfront.Rehoused:
		outcome = "moved to " + address(o.Lease.Parcel)
	case waterfront.Left:
		outcome = "left, finding nothing suitable"
		if o.Reason == waterfront.NothingAffordable {
			outcome = fmt.Sprintf("left, finding nothing under %d", o.CheapestRent)
		}
	}
	return fmt.Sprintf("Q%d: %s lost %s %s, and %s.", d.Quarter, name, address(d.Lease.Parcel), cause, outcome)
}
