package waterfront

import (
	"encoding/json"
	"strings"
	"testing"
)

func save(report any) string { return string(must(json.Marshal(report))) }

func read[T any](text string) (report T, err error) {
	err = json.Unmarshal([]byte(text), &report)
	return report, err
}

func wantReadBack[T any](t *testing.T, report T) {
	t.Helper()
	back, err := read[T](save(report))
	wantError(t, err, nil)
	wantEqual(t, back, report)
}

func wantReportsReadBack(t *testing.T, d *District) {
	t.Helper()
	wantReadBack(t, must(d.Summary()))
	wantReadBack(t, must(d.Parcels()))
	wantReadBack(t, must(d.Displacements()))
	wantReadBack(t, must(d.Tenants()))
}

// oneHome has a household that's displaced for rebuilding in quarter 2, and leaves in quarter 4.
func oneHome(t *testing.T) *District {
	d := must(New(Rules{LeaseQuarters: 4, Patience: 2, RequiredReturn: 8}, []Parcel{homes(0, 1, 1000)}))
	t.Cleanup(d.Close)
	must(d.AddResident(Tenant{Household, 1300}, Tenancy{0, 1000, 2}))
	wantError(t, d.SetPlan(0, Plan{Building: Building{Homes, 2, 1500}, Quarters: 4}), nil)
	return d
}

func TestASavedHistorySaysWhyATenantMoved(t *testing.T) {
	entry := func(outcome string) string {
		return `[{"Tenant":0,"Quarter":2,"Lease":{"Parcel":0,"Unit":0,"Rent":1000,"Ends":2},"Appeal":0,` +
			`"Cause":{"Name":"rebuilding"},"Outcome":` + outcome + `,"Right":0,"OfferedRent":0}]`
	}
	d := oneHome(t)
	wantEqual(t, save(must(d.Displacements())), `[]`)
	wantEqual(t, save(must(d.Tenants())), `[{"Name":"housed","Parcel":0,"Unit":0,"Rent":1000,"Ends":2}]`)
	wantReportsReadBack(t, d)

	playTo(d, 2)
	wantEqual(t, save(must(d.Displacements())), entry(`{"Name":"still searching"}`))
	wantEqual(t, save(must(d.Tenants())), `[{"Name":"searching","Quarters":1}]`)
	wantReportsReadBack(t, d)

	playTo(d, 4)
	left := `{"Name":"left","Quarter":4,"Reason":"nothing suitable","CheapestRent":0}`
	wantEqual(t, save(must(d.Displacements())), entry(left))
	wantEqual(t, save(must(d.Tenants())), "["+left+"]")
	wantReportsReadBack(t, d)
}

func TestTheReportsOfTheSixReadBack(t *testing.T) {
	for _, plan := range []Plan{
		twelveHomes,
		{Building: Building{Homes, 8, 800}, Cost: 28_001, Quarters: 3},
		{Building: Building{Workspace, 12, 900}, Quarters: 2},
	} {
		d := theSix(t)
		wantError(t, d.SetPlan(0, plan), nil)
		for quarter := 3; quarter <= 8; quarter++ {
			playTo(d, quarter)
			wantReportsReadBack(t, d)
		}
	}
}

func TestAFloodIsNoCause(t *testing.T) {
	d := oneHome(t)
	playTo(d, 2)
	_, err := read[[]Displacement](strings.Replace(save(must(d.Displacements())), "rebuilding", "flood", 1))
	if err == nil || !strings.Contains(err.Error(), `"flood"`) {
		t.Fatalf("got the error %v, want one that names the flood", err)
	}
}
