package waterfront

import (
	"errors"
	"reflect"
	"testing"
)

func homes(x int32, units uint16, baseRent uint32) Parcel {
	return Parcel{At: Point{X: x}, Building: Building{Use: Homes, Units: units, BaseRent: baseRent}}
}

var rules = Rules{LeaseQuarters: 4, Patience: 1, RequiredReturn: 10}

var promenade = Work{Influence: Influence{Lift: 50, Reach: 200}, Opens: 1}

func newDistrict(t *testing.T, parcels ...Parcel) *District {
	d := must(New(rules, parcels))
	t.Cleanup(d.Close)
	return d
}

func must[T any](value T, err error) T {
	if err != nil {
		panic(err)
	}
	return value
}

func wantEqual[T any](t *testing.T, got, want T) {
	t.Helper()
	if !reflect.DeepEqual(got, want) {
		t.Fatalf("got  %+v\nwant %+v", got, want)
	}
}

func wantError(t *testing.T, got, want error) {
	t.Helper()
	if !errors.Is(got, want) {
		t.Fatalf("got the error %v, want %v", got, want)
	}
}

func TestAWorkRaisesNearbyRents(t *testing.T) {
	shed := Parcel{At: Point{X: 70, Y: 100}, Building: Building{Use: Workspace, Units: 2, BaseRent: 400}}
	d := newDistrict(t, homes(10, 3, 1000), shed)
	wantError(t, d.AddWork(Work{At: Point{X: 10, Y: 20}, Influence: promenade.Influence, Opens: 2}), nil)
	must(d.Advance())
	wantEqual(t, must(d.Parcels())[0].Appeal, 0)
	wantEqual(t, must(d.Advance()).Quarter, 2)
	wantEqual(t, must(d.Parcels()), []ParcelReport{
		{Use: Homes, Units: 3, Appeal: 45, AskingRent: 1450},
		{Use: Workspace, Units: 2, Appeal: 25, AskingRent: 500},
	})
}

func TestNegativeNumbersKeepTheirSign(t *testing.T) {
	d := newDistrict(t, homes(-60, 1, 1000))
	must(d.AddResident(Tenant{Household, 700}, Tenancy{0, 700, 1}))
	freightRoad := Work{At: Point{X: 0, Y: -80}, Influence: Influence{Lift: -40, Reach: 200}, Opens: -1}
	wantError(t, d.AddWork(freightRoad), nil)
	must(d.Advance())
	wantEqual(t, must(d.Parcels())[0], ParcelReport{Units: 1, Appeal: -20, AskingRent: 800})
	wantEqual(t, must(d.Displacements())[0].Appeal, -20)
}

func TestACapOfNothingIsStillACap(t *testing.T) {
	d := newDistrict(t, homes(0, 1, 1000))
	wantError(t, d.SetCap(0, 0), nil)
	wantEqual(t, must(d.Parcels())[0], ParcelReport{Units: 1, IsProtected: true})
}

func TestAnEmptyDistrictAdvances(t *testing.T) {
	d := newDistrict(t)
	wantEqual(t, must(d.Advance()), Summary{Quarter: 1})
	wantEqual(t, must(d.Parcels()), []ParcelReport{})
}

func TestAnUnknownUseIsRefused(t *testing.T) {
	_, err := New(rules, []Parcel{{Building: Building{Use: 9}}})
	wantError(t, err, ErrUnknownConstant)
}

func TestAClosedDistrictRefusesCalls(t *testing.T) {
	d := newDistrict(t, homes(0, 1, 1000))
	d.Close()
	_, err := d.Advance()
	wantError(t, err, ErrClosed)
	wantError(t, d.AddWork(promenade), ErrClosed)
}

func TestResidentsAndSeekers(t *testing.T) {
	d := newDistrict(t, homes(0, 1, 1000), homes(0, 4, 1000))
	wantEqual(t, must(d.AddSeeker(Tenant{Boatyard, 500})), 0)
	wantEqual(t, must(d.AddResident(Tenant{Household, 950}, Tenancy{1, 900, 3})), 1)
	wantEqual(t, must(d.AddResident(Tenant{Household, 950}, Tenancy{1, 800, 2})), 2)
	wantEqual(t, must(d.Tenants()), []Status{
		Searching{0}, Housed{Lease{1, 0, 900, 3}}, Housed{Lease{1, 1, 800, 2}},
	})
	wantEqual(t, must(d.Summary()), Summary{Housed: 2, Searching: 1, VacantUnits: 3})
	wantEqual(t, must(d.Parcels())[1], ParcelReport{Units: 4, Occupied: 2, RentRoll: 1700, AskingRent: 1000})
}

func TestARefusedTenantLeavesTheDistrictUsable(t *testing.T) {
	d := newDistrict(t, homes(0, 0, 1000))
	for _, c := range []struct {
		kind    Kind
		tenancy Tenancy
		want    error
	}{
		{9, Tenancy{0, 900, 1}, ErrUnknownConstant},
		{Household, Tenancy{-1, 900, 1}, ErrUnknownParcel},
		{Household, Tenancy{0, 900, 0}, ErrZeroQuarters},
		{Workshop, Tenancy{0, 900, 1}, ErrUnsuitableParcel},
		{Household, Tenancy{0, 900, 1}, ErrNoVacantUnit},
	} {
		_, err := d.AddResident(Tenant{c.kind, 1000}, c.tenancy)
		wantError(t, err, c.want)
	}
	_, err := d.AddSeeker(Tenant{Kind: 9})
	wantError(t, err, ErrUnknownConstant)
	wantEqual(t, must(d.Advance()), Summary{Quarter: 1})
}

func TestLeasesOfNoLengthAreRefused(t *testing.T) {
	_, err := New(Rules{}, nil)
	wantError(t, err, ErrZeroQuarters)
}

func TestOneTenantRenewsAndAnotherIsPricedOut(t *testing.T) {
	d := newDistrict(t, homes(0, 2, 1000))
	stays := must(d.AddResident(Tenant{Household, 1500}, Tenancy{0, 900, 2}))
	goes := must(d.AddResident(Tenant{Household, 1499}, Tenancy{0, 800, 2}))
	wantError(t, d.AddWork(promenade), nil)
	must(d.Advance())
	must(d.Advance())
	wantEqual[Status](t, must(d.Tenants())[stays], Housed{Lease{0, 0, 1500, 6}})
	wantEqual(t, must(d.Displacements()), []Displacement{
		{Tenant: goes, Quarter: 2, Lease: Lease{0, 1, 800, 2}, Appeal: 50, Cause: PricedOut{1500}, Outcome: StillSearching{}},
	})
}

func TestACapIsSetAndLifted(t *testing.T) {
	d := newDistrict(t, homes(0, 1, 1000))
	wantError(t, d.SetCap(0, 700), nil)
	wantEqual(t, must(d.Parcels())[0], ParcelReport{Units: 1, AskingRent: 700, IsProtected: true, Cap: 700})
	wantError(t, d.LiftCap(0), nil)
	wantEqual(t, must(d.Parcels())[0], ParcelReport{Units: 1, AskingRent: 1000})
	wantError(t, d.SetCap(1, 700), ErrUnknownParcel)
}

func TestSeekersAreRehousedOrLeave(t *testing.T) {
	inland := Parcel{Building: Building{Use: Workspace, Units: 1, BaseRent: 100}}
	quay := Parcel{HasWaterAccess: true, Building: Building{Use: Workspace, Units: 1, BaseRent: 200}}
	d := newDistrict(t, homes(0, 2, 1000), homes(500, 1, 700), inland, quay)
	must(d.AddResident(Tenant{Household, 1000}, Tenancy{0, 900, 1}))
	must(d.AddResident(Tenant{Household, 1000}, Tenancy{0, 900, 1}))
	must(d.AddSeeker(Tenant{Boatyard, 1000}))
	must(d.AddSeeker(Tenant{Boatyard, 1000}))
	wantError(t, d.AddWork(promenade), nil)
	must(d.Advance())
	wantEqual[Status](t, must(d.Tenants())[1], Searching{Quarters: 1})
	wantEqual(t, must(d.Advance()), Summary{Quarter: 2, Housed: 2, Left: 2, VacantUnits: 3})

	lease, left := Lease{1, 0, 700, 5}, Left{Quarter: 2, Reason: NothingAffordable, CheapestRent: 1500}
	wantEqual(t, must(d.Tenants()), []Status{
		Housed{lease}, left, Housed{Lease{3, 0, 300, 5}}, Left{Quarter: 2, Reason: NothingSuitable},
	})
	history := must(d.Displacements())
	wantEqual[Outcome](t, history[0].Outcome, Rehoused{Quarter: 1, Lease: lease})
	wantEqual[Outcome](t, history[1].Outcome, left)
}

func TestAParcelIsRebuiltOnceItPays(t *testing.T) {
	d := newDistrict(t, homes(0, 1, 1000))
	must(d.AddResident(Tenant{Household, 1000}, Tenancy{0, 1000, 3}))
	studios := Plan{Building{Workspace, 3, 2000}, 200_001, 2, Influence{Lift: 20, Reach: 50}}
	wantError(t, d.SetPlan(0, Plan{Building: Building{Use: 9}}), ErrUnknownConstant)
	wantError(t, d.SetPlan(0, studios), nil)
	nextQuarter := func() ParcelReport {
		must(d.Advance())
		return must(d.Parcels())[0]
	}
	wantEqual(t, nextQuarter().Stage, Planned)

	studios.Cost--
	wantError(t, d.SetPlan(0, studios), nil)
	wantEqual(t, nextQuarter().Stage, Clearing)
	wantError(t, d.SetPlan(0, studios), ErrAlreadyRebuilding)
	wantEqual(t, nextQuarter(), ParcelReport{Stage: UnderConstruction, Opens: 5, Use: Workspace, AskingRent: 2000})
	wantEqual[Cause](t, must(d.Displacements())[0].Cause, Rebuilding{})
	nextQuarter()
	wantEqual(t, nextQuarter(), ParcelReport{Stage: Settled, Use: Workspace, Units: 3, Appeal: 20, AskingRent: 2400})
}

func TestARiseLimitIsSetAndLifted(t *testing.T) {
	d := newDistrict(t, homes(0, 1, 1000))
	for _, percent := range []uint16{0, 65535, 5} {
		wantError(t, d.SetRiseLimit(0, percent), nil)
		wantEqual(t, must(d.Parcels())[0], ParcelReport{Units: 1, AskingRent: 1000, HasRiseLimit: true, RiseLimit: percent})
	}
	wantError(t, d.SetRiseLimit(1, 9), ErrUnknownParcel)
	wantError(t, d.LiftRiseLimit(-1), ErrUnknownParcel)

	must(d.AddResident(Tenant{Household, 1000}, Tenancy{0, 600, 1}))
	must(d.Advance())
	wantError(t, d.LiftRiseLimit(0), nil)
	wantEqual(t, must(d.Parcels())[0], ParcelReport{Units: 1, Occupied: 1, RentRoll: 630, AskingRent: 1000})
}

func TestTheRightOfReturnIsSetAndLifted(t *testing.T) {
	d := newDistrict(t, homes(0, 1, 1000))
	wantError(t, d.SetRightOfReturn(0), nil)
	wantError(t, d.SetRightOfReturn(1), ErrUnknownParcel)
	wantError(t, d.LiftRightOfReturn(-1), ErrUnknownParcel)
	wantEqual(t, must(d.Parcels())[0], ParcelReport{Units: 1, AskingRent: 1000, HasRightOfReturn: true})
	wantError(t, d.LiftRightOfReturn(0), nil)
	wantEqual(t, must(d.Parcels())[0], ParcelReport{Units: 1, AskingRent: 1000})
}

func TestTheHistorySaysWhatBecameOfEachRight(t *testing.T) {
	d := newDistrict(t, homes(0, 5, 1000), homes(0, 1, 1000))
	for _, budget := range []uint32{1300, 1049, 1300, 1300} {
		must(d.AddResident(Tenant{Household, budget}, Tenancy{0, 1000, 2}))
	}
	must(d.AddResident(Tenant{Household, 1300}, Tenancy{0, 1000, 3}))
	wantError(t, d.SetRiseLimit(0, 5), nil)
	wantError(t, d.SetRightOfReturn(0), nil)
	wantError(t, d.SetPlan(0, Plan{Building: Building{Homes, 1, 9000}, Quarters: 1}), nil)
	type fate struct {
		right Right
		rent  int64
	}
	afterTwoQuarters := func() (fates []fate) {
		must(d.Advance())
		must(d.Advance())
		for _, entry := range must(d.Displacements()) {
			fates = append(fates, fate{entry.Right, entry.OfferedRent})
		}
		return fates
	}

	wantEqual(t, afterTwoQuarters(), []fate{{GivenUp, 0}, {StillHeld, 0}, {StillHeld, 0}, {StillHeld, 0}})
	wantError(t, d.LiftRightOfReturn(0), nil)
	wantEqual(t, afterTwoQuarters(), []fate{{GivenUp, 0}, {TooDear, 1050}, {Used, 0}, {NoUnitLeft, 0}, {NeverGiven, 0}})
	wantEqual[Outcome](t, must(d.Displacements())[2].Outcome, Rehoused{Quarter: 4, Lease: Lease{0, 0, 1050, 8}})
}

func TestAPlanIsCalledOffWhileTheOldBuildingStands(t *testing.T) {
	d := newDistrict(t, homes(0, 3, 1000), homes(0, 0, 1000))
	holder := must(d.AddResident(Tenant{Household, 1000}, Tenancy{0, 1000, 2}))
	must(d.AddResident(Tenant{Household, 1000}, Tenancy{0, 900, 9}))
	wantError(t, d.SetRightOfReturn(0), nil)
	for parcel := range ParcelID(2) {
		wantError(t, d.SetPlan(parcel, Plan{Building: Building{Homes, 12, 1500}, Quarters: 6}), nil)
	}
	must(d.Advance())
	must(d.Advance())
	wantEqual(t, must(d.Parcels())[0].Stage, Clearing)

	wantError(t, d.CallOffPlan(1), ErrAlreadyDemolished)
	wantError(t, d.CallOffPlan(2), ErrUnknownParcel)
	wantError(t, d.CallOffPlan(-1), ErrUnknownParcel)
	for range 2 {
		wantError(t, d.CallOffPlan(0), nil)
		wantEqual(t, must(d.Parcels()), []ParcelReport{
			{Stage: Settled, Units: 3, Occupied: 1, RentRoll: 900, AskingRent: 1000, HasRightOfReturn: true},
			{Stage: UnderConstruction, Opens: 7, AskingRent: 1500},
		})
	}

	_, err := d.AddResident(Tenant{Household, 1000}, Tenancy{0, 1000, 4})
	wantError(t, err, ErrHeldForReturn)
	must(d.Advance())
	wantEqual[Status](t, must(d.Tenants())[holder], Housed{Lease{0, 0, 1000, 7}})
	must(d.AddResident(Tenant{Household, 1000}, Tenancy{0, 1000, 4}))
}

// theSix are six households in six homes with the right of return, whose plan for twelveHomes has
// been called off after quarter 3. Households 1, 5 and 2 hold rights.
func theSix(t *testing.T) *District {
	d := must(New(Rules{LeaseQuarters: 4, Patience: 2, RequiredReturn: 8}, []Parcel{homes(0, 6, 1000)}))
	t.Cleanup(d.Close)
	for id := range uint16(6) {
		must(d.AddResident(Tenant{Household, 1300}, Tenancy{0, 1000, id%4 + 1}))
	}
	wantError(t, d.SetRightOfReturn(0), nil)
	wantError(t, d.SetPlan(0, twelveHomes), nil)
	wantError(t, d.AddWork(Work{Influence: Influence{Lift: 40, Reach: 200}, Opens: 2}), nil)
	playTo(d, 3)
	wantError(t, d.CallOffPlan(0), nil)
	return d
}

var twelveHomes = Plan{Building: Building{Homes, 12, 900}, Quarters: 2}

func playTo(d *District, quarter int) {
	for must(d.Summary()).Quarter < quarter {
		must(d.Advance())
	}
}

func TestAClearingGoesOnWhenItsPlanIsSetAgain(t *testing.T) {
	d := theSix(t)
	wantError(t, d.SetPlan(0, twelveHomes), nil)
	wantEqual(t, must(d.Parcels())[0].Stage, Clearing)
	playTo(d, 7)
	for unit, id := range []TenantID{1, 5, 2, 3, 0, 4} {
		wantEqual[Status](t, must(d.Tenants())[id], Housed{Lease{0, unit, 1260, 11}})
	}
}
