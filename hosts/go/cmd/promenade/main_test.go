package main

import (
	"strings"
	"testing"

	"harbor/waterfront"
)

func TestThePromenadeDrivesPeopleAwayAndCapsKeepMostOfThem(t *testing.T) {
	parcels := drawParcels()
	residents := inventResidents(parcels)
	var gone []int
	for _, s := range scenarios {
		result, err := play(s, parcels, residents)
		if err != nil {
			t.Fatal(err)
		}
		count := 0
		for _, status := range result.tenants[:len(residents)] {
			if _, ok := status.(waterfront.Left); ok {
				count++
			}
		}
		gone = append(gone, count)
	}
	if gone[0] != 0 || gone[1] != 25 || gone[2] != 6 {
		t.Fatalf("%v residents left, want [0 25 6]", gone)
	}
}

func TestLoftsComeOnlyWithThePromenade(t *testing.T) {
	parcels := drawParcels()
	residents := inventResidents(parcels)
	for _, s := range scenarios {
		result, err := play(s, parcels, residents)
		if err != nil {
			t.Fatal(err)
		}
		started, opened := 0, 0
		for block := 0; block < blocks; block += 2 {
			parcel := result.parcels[parcelAt(0, block)]
			if parcel.Stage != waterfront.Planned {
				started++
			}
			if parcel.Stage == waterfront.Settled && parcel.Use == waterfront.Homes {
				opened++
			}
		}
		want := 0
		if s.hasPromenade {
			want = 4
		}
		if started != want || opened != want {
			t.Errorf("%s: %d lofts started and %d opened, want %d", s.title, started, opened, want)
		}
	}
}

func TestItPrintsMapsAndStories(t *testing.T) {
	var out strings.Builder
	if err := run(&out); err != nil {
		t.Fatal(err)
	}
	for _, line := range []string{
		"The Quay     3/6* 0/2  6/6* 0/2  2/6* 0/2  0/6* 2/2  2/2  2/2  2/2  2/2   2337",
		"Gone: 12 of 220 households, 1 of 15 workshops, 12 of 22 boatyards. Displacements: 77.",
		"  Q4: The Wren boatyard lost 4 The Quay when the rent went from 1800 to 2070, and moved to 12 The Quay.",
	} {
		if !strings.Contains(out.String(), line+"\n") {
			t.Errorf("the output lacks %q:\n%s", line, out.String())
		}
	}
}
