package main

import (
	"fmt"
	"regexp"
	"slices"
	"strings"
	"testing"

	"harbor/waterfront"
)

func TestThePromenadeDrivesPeopleAwayAndProtectionsKeepMostOfThemForSixYears(t *testing.T) {
	parcels := drawParcels()
	residents := inventResidents(parcels)
	var gone []int
	for _, s := range scenarios {
		result, err := play(s, parcels, residents, sixYears)
		if err != nil {
			t.Fatal(err)
		}
		count := 0
		for _, status := range result.tenants[:len(residents)] {
			if _, ok := status.(waterfront.Left); ok {
				count++
			}
		}
		gone = append(gone, count)
	}
	if !slices.Equal(gone, []int{0, 25, 6, 8}) {
		t.Fatalf("%v residents left, want [0 25 6 8]", gone)
	}
}

func TestLoftsComeOnlyWithThePromenade(t *testing.T) {
	type count struct{ started, opened int }
	// The rise limit keeps a boatyard at 7 The Quay until quarter 19, so those lofts aren't finished.
	want := []count{{0, 0}, {4, 4}, {4, 4}, {4, 3}}
	parcels := drawParcels()
	residents := inventResidents(parcels)
	for i, s := range scenarios {
		result, err := play(s, parcels, residents, sixYears)
		if err != nil {
			t.Fatal(err)
		}
		started, opened := 0, 0
		for block := 0; block < blocks; block += 2 {
			parcel := result.parcels[parcelAt(0, block)]
			if parcel.Stage != waterfront.Planned {
				started++
			}
			if parcel.Stage == waterfront.Settled && parcel.Use == waterfront.Homes {
				opened++
			}
		}
		if got := (count{started, opened}); got != want[i] {
			t.Errorf("%s: got %+v, want %+v", s.title, got, want[i])
		}
	}
}

func TestItPrintsMapsAndStories(t *testing.T) {
	var out strings.Builder
	if err := run(&out); err != nil {
		t.Fatal(err)
	}
	for _, line := range []string{
		"The Quay     3/6* 0/2  6/6* 0/2  2/6* 0/2  0/6* 2/2  2/2  2/2  2/2  2/2   2337",
		"Gone: 12 of 220 households, 1 of 15 workshops, 12 of 22 boatyards. Displacements: 77.",
		"  Q4: The Wren boatyard lost 4 The Quay when the rent went from 1800 to 2070, and moved to 12 The Quay.",
		"Gone: 0 of 220 households, 0 of 15 workshops, 8 of 22 boatyards. Displacements: 16.",
	} {
		if !strings.Contains(out.String(), line+"\n") {
			t.Errorf("the output lacks %q:\n%s", line, out.String())
		}
	}
}

// printedHarbors returns the lines that the demo prints for each scenario, from its title on.
func printedHarbors(t *testing.T) [][]string {
	var out strings.Builder
	if err := run(&out); err != nil {
		t.Fatal(err)
	}
	var harbors [][]string
	for _, text := range strings.Split(strings.TrimSpace(out.String()), "\n\n")[1:] {
		harbors = append(harbors, strings.Split(text, "\n"))
	}
	if len(harbors) != len(scenarios) {
		t.Fatalf("it printed %d harbors, want %d", len(harbors), len(scenarios))
	}
	return harbors
}

func TestEachHarborIsShownAfterSixYearsAndCountedAfterTwenty(t *testing.T) {
	const prefix = "Gone after twenty years: "
	want := []string{
		"0 of 220 households, 0 of 15 workshops, 0 of 22 boatyards. Displacements: 0.",
		"14 of 220 households, 1 of 15 workshops, 12 of 22 boatyards. Displacements: 77.",
		"0 of 220 households, 0 of 15 workshops, 6 of 22 boatyards. Displacements: 26.",
		"20 of 220 households, 1 of 15 workshops, 12 of 22 boatyards. Displacements: 61.",
	}
	for i, lines := range printedHarbors(t) {
		if lines[1] != "After six years:" {
			t.Errorf("%s begins with %q", lines[0], lines[1])
		}
		if last := lines[len(lines)-1]; last != prefix+want[i] {
			t.Errorf("%s ends with %q, want %q", lines[0], last, prefix+want[i])
		}
	}
}

// Whatever the harbors are, and however long the demo plays them, a workshop takes the last count
// that it sees for how things end. So nobody more may be lost if the harbor is played on.
func TestTheLastCountOfEachHarborStillHoldsAfterACentury(t *testing.T) {
	parcels := drawParcels()
	residents := inventResidents(parcels)
	for i, lines := range printedHarbors(t) {
		var last string
		for _, line := range lines {
			if strings.HasPrefix(line, "Gone") {
				last = line
			}
		}

		district := must(waterfront.New(rules, parcels))
		defer district.Close()
		if err := setUp(district, scenarios[i], parcels, residents); err != nil {
			t.Fatal(err)
		}
		for range 400 {
			must(district.AddSeeker(waterfront.Tenant{Kind: waterfront.Household, Budget: 3000}))
			must(district.Advance())
		}
		gone := map[waterfront.Kind]int{}
		for id, status := range must(district.Tenants())[:len(residents)] {
			if _, ok := status.(waterfront.Left); ok {
				gone[residents[id].tenant.Kind]++
			}
		}
		want := fmt.Sprintf(`: %d of \d+ households, %d of \d+ workshops, %d of \d+ boatyards`,
			gone[waterfront.Household], gone[waterfront.Workshop], gone[waterfront.Boatyard])
		if !regexp.MustCompile(want).MatchString(last) {
			t.Errorf("%s last says %q, which doesn't match %#q", lines[0], last, want)
		}
	}
}

func must[T any](value T, err error) T {
	if err != nil {
		panic(err)
	}
	return value
}
