package waterfront

import (
	"encoding/json"
	"errors"
	"fmt"
	"math/rand/v2"
	"reflect"
	"slices"
	"strings"
	"testing"
)

func save(report any) string { return string(must(json.Marshal(report))) }

func read[T any](text string) (report T, err error) {
	err = json.Unmarshal([]byte(text), &report)
	return report, err
}

func wantReadBack[T any](t *testing.T, report T) {
	t.Helper()
	back, err := read[T](save(report))
	wantError(t, err, nil)
	wantEqual(t, back, report)
}

func wantReportsReadBack(t *testing.T, d *District) {
	t.Helper()
	wantReadBack(t, must(d.Summary()))
	wantReadBack(t, must(d.Parcels()))
	wantReadBack(t, must(d.Displacements()))
	wantReadBack[Statuses](t, must(d.Tenants()))
}

// oneHome has a household that's displaced for rebuilding in quarter 2, and leaves in quarter 4.
func oneHome(t *testing.T) *District {
	d := must(New(Rules{LeaseQuarters: 4, Patience: 2, RequiredReturn: 8}, []Parcel{homes(0, 1, 1000)}))
	t.Cleanup(d.Close)
	must(d.AddResident(Tenant{Household, 1300}, Tenancy{0, 1000, 2}))
	wantError(t, d.SetPlan(0, Plan{Building: Building{Homes, 2, 1500}, Quarters: 4}), nil)
	return d
}

func TestASavedHistorySaysWhyATenantMoved(t *testing.T) {
	entry := func(outcome string) string {
		return `[{"Tenant":0,"Quarter":2,"Lease":{"Parcel":0,"Unit":0,"Rent":1000,"Ends":2},"Appeal":0,` +
			`"Cause":{"Name":"rebuilding"},"Outcome":` + outcome + `,"Right":0,"OfferedRent":0}]`
	}
	d := oneHome(t)
	wantEqual(t, save(must(d.Displacements())), `[]`)
	wantEqual(t, save(must(d.Tenants())), `[{"Name":"housed","Parcel":0,"Unit":0,"Rent":1000,"Ends":2}]`)
	wantReportsReadBack(t, d)

	playTo(d, 2)
	wantEqual(t, save(must(d.Displacements())), entry(`{"Name":"still searching"}`))
	wantEqual(t, save(must(d.Tenants())), `[{"Name":"searching","Quarters":1}]`)
	wantReportsReadBack(t, d)

	playTo(d, 4)
	left := `{"Name":"left","Quarter":4,"Reason":"nothing suitable","CheapestRent":0}`
	wantEqual(t, save(must(d.Displacements())), entry(left))
	wantEqual(t, save(must(d.Tenants())), "["+left+"]")
	wantReportsReadBack(t, d)
}

func TestAnEntryReadsBackFromANamedFieldOfTheCallersOwn(t *testing.T) {
	d := oneHome(t)
	wantError(t, d.SetRightOfReturn(0), nil)
	playTo(d, 6)
	history := must(d.Displacements())
	wantEqual(t, save(history), `[{"Tenant":0,"Quarter":2,"Lease":{"Parcel":0,"Unit":0,"Rent":1000,"Ends":2},"Appeal":0,`+
		`"Cause":{"Name":"rebuilding"},`+
		`"Outcome":{"Name":"left","Quarter":6,"Reason":"nothing affordable","CheapestRent":1500},`+
		`"Right":5,"OfferedRent":1500}]`)
	wantReadBack(t, history)

	type story struct {
		Name  string
		Entry Displacement
	}
	wantReadBack(t, story{"Wren", history[0]})
}

func TestTheReportsOfTheSixReadBack(t *testing.T) {
	for _, plan := range []Plan{
		twelveHomes,
		{Building: Building{Homes, 8, 800}, Cost: 28_001, Quarters: 3},
		{Building: Building{Workspace, 12, 900}, Quarters: 2},
	} {
		d := theSix(t)
		wantError(t, d.SetPlan(0, plan), nil)
		for quarter := 3; quarter <= 8; quarter++ {
			playTo(d, quarter)
			wantReportsReadBack(t, d)
		}
	}
}

func TestAFloodIsNoCause(t *testing.T) {
	d := oneHome(t)
	playTo(d, 2)
	_, err := read[[]Displacement](strings.Replace(save(must(d.Displacements())), "rebuilding", "flood", 1))
	if err == nil || !strings.Contains(err.Error(), `"flood"`) {
		t.Fatalf("got the error %v, want one that names the flood", err)
	}
}

// playAnyDistrict plays a small, crowded district, and calls look after each quarter.
func playAnyDistrict(t *testing.T, seed uint64, look func(*District)) {
	random := rand.New(rand.NewPCG(seed, 0))
	money := func() uint32 { return random.Uint32() >> (seed % 32) }
	building := func() Building { return Building{Use(random.IntN(2)), uint16(random.IntN(4)), money() / 2} }
	d := newDistrict(t, Parcel{Building: building()}, Parcel{HasWaterAccess: true, Building: building()})
	for range 20 {
		parcel := ParcelID(random.IntN(2))
		must(d.AddSeeker(Tenant{Kind(random.IntN(3)), money()}))
		switch random.IntN(8) {
		case 0:
			wantError(t, d.AddWork(Work{Influence: Influence{int16(random.IntN(200) - 50), 1}}), nil)
		case 1:
			wantError(t, d.SetCap(parcel, money()), nil)
		case 2:
			wantError(t, d.SetRiseLimit(parcel, uint16(random.IntN(50))), nil)
		case 3:
			wantError(t, d.SetRightOfReturn(parcel), nil)
		case 4:
			if must(d.Parcels())[parcel].Stage == Settled {
				wantError(t, d.SetPlan(parcel, Plan{Building: building(), Quarters: 1}), nil)
			}
		}
		must(d.Advance())
		look(d)
	}
}

func TestEveryReportOfAnyDistrictReadsBack(t *testing.T) {
	for seed := range uint64(100) {
		playAnyDistrict(t, seed, func(d *District) { wantReportsReadBack(t, d) })
	}
}

// anyCases returns one cause, outcome or status of each type that the districts above show.
func anyCases(t *testing.T) map[string]any {
	cases := map[string]any{}
	for seed := range uint64(100) {
		playAnyDistrict(t, seed, func(d *District) {
			for _, entry := range must(d.Displacements()) {
				cases[fmt.Sprintf("%T", entry.Cause)] = entry.Cause
				cases[fmt.Sprintf("%T", entry.Outcome)] = entry.Outcome
			}
			for _, status := range must(d.Tenants()) {
				cases[fmt.Sprintf("%T", status)] = status
			}
		})
	}
	return cases
}

func TestEveryCauseOutcomeAndStatusIsNamedInWords(t *testing.T) {
	var names []string
	for goType, value := range anyCases(t) {
		name := must(read[struct{ Name string }](save(value))).Name
		if !strings.EqualFold("waterfront."+strings.ReplaceAll(name, " ", ""), goType) {
			t.Errorf("a %s is saved as %s", goType, save(value))
		}
		names = append(names, name)
	}
	slices.Sort(names)
	wantEqual(t, names, []string{"housed", "left", "priced out", "rebuilding", "rehoused", "searching", "still searching"})
}

// A tool may name this signature in an interface of its own, so Tenants mustn't return Statuses.
var _ func(*District) ([]Status, error) = (*District).Tenants

func TestNoStatusesReadBackAsNone(t *testing.T) {
	wantReportsReadBack(t, newDistrict(t))
	wantReadBack(t, Statuses(nil))
}

func TestEachCaseIsOnlyReadWhereItBelongs(t *testing.T) {
	wantIfItBelongs := func(value any, belongs bool, err error) {
		t.Helper()
		if belongs && err != nil || !belongs && !errors.Is(err, ErrUnknownName) {
			t.Errorf("reading %s gave the error %v", save(value), err)
		}
	}
	cases := anyCases(t)
	for _, value := range cases {
		_, isCause := value.(Cause)
		_, err := read[Displacement](`{"Outcome":{"Name":"still searching"},"Cause":` + save(value) + `}`)
		wantIfItBelongs(value, isCause, err)

		_, isOutcome := value.(Outcome)
		_, err = read[Displacement](`{"Cause":{"Name":"rebuilding"},"Outcome":` + save(value) + `}`)
		wantIfItBelongs(value, isOutcome, err)

		_, isStatus := value.(Status)
		_, err = read[Statuses]("[" + save(value) + "]")
		wantIfItBelongs(value, isStatus, err)

		for _, other := range cases {
			into := reflect.New(reflect.TypeOf(other))
			wantIfItBelongs(value, value == other, json.Unmarshal([]byte(save(value)), into.Interface()))
			if value == other {
				wantEqual(t, into.Elem().Interface(), value)
			}
		}
	}
}

func TestAMissingOrUnknownNameIsAnError(t *testing.T) {
	for _, text := range []string{
		`null`, `{}`, `{"Name":""}`, `{"Name":null}`, `{"Name":"flood"}`, `{"AskingRent":1400}`,
		`{"Name":"left","Quarter":4}`, `{"Name":"left","Quarter":4,"Reason":"flood"}`,
	} {
		_, err := read[[]Displacement](`[{"Outcome":{"Name":"still searching"},"Cause":` + text + `}]`)
		wantError(t, err, ErrUnknownName)
		_, err = read[[]Displacement](`[{"Cause":{"Name":"rebuilding"},"Outcome":` + text + `}]`)
		wantError(t, err, ErrUnknownName)
		_, err = read[Statuses](`[{"Name":"searching"},` + text + `]`)
		wantError(t, err, ErrUnknownName)
	}
	for _, text := range []string{`[null]`, `[{}]`, `[{"Cause":{"Name":"rebuilding"}}]`} {
		_, err := read[[]Displacement](text)
		wantError(t, err, ErrUnknownName)
	}
	_, err := json.Marshal(Left{Reason: 9})
	wantError(t, err, ErrUnknownConstant)
}
