package waterfront

import (
	"math"
	"math/rand/v2"
	"slices"
	"sync"
	"testing"
	"time"
)

func TestSeveralGoroutinesShareADistrict(t *testing.T) {
	const callers, rounds, units = 8, 50, 100
	d := must(New(Rules{LeaseQuarters: 4, Patience: math.MaxUint16}, []Parcel{homes(0, units, 1000)}))
	defer d.Close()

	ids := make(chan TenantID, callers*rounds)
	var group sync.WaitGroup
	for range callers {
		group.Add(1)
		go func() {
			defer group.Done()
			for range rounds {
				ids <- must(d.AddSeeker(Tenant{Household, 1000}))
				must(d.Advance())
				must(d.Tenants())
			}
		}()
	}
	group.Wait()
	close(ids)

	distinct := map[TenantID]bool{}
	for id := range ids {
		distinct[id] = true
	}
	wantEqual(t, len(distinct), callers*rounds)
	wantEqual(t, must(d.Summary()), Summary{Quarter: callers * rounds, Housed: units, Searching: callers*rounds - units})
}

// Each caller closes the district under the others' feet. A call either finishes or is refused.
func TestADistrictIsClosedWhileOthersUseIt(t *testing.T) {
	const callers, rounds = 8, 20
	for range 50 {
		d := newDistrict(t, homes(0, 10, 1000))
		var group sync.WaitGroup
		for range callers {
			group.Add(1)
			go func() {
				defer group.Done()
				for range rounds {
					_, seekerErr := d.AddSeeker(Tenant{Household, 1000})
					_, advanceErr := d.Advance()
					_, parcelsErr := d.Parcels()
					_, historyErr := d.Displacements()
					for _, err := range []error{seekerErr, advanceErr, parcelsErr, historyErr} {
						if err != nil && err != ErrClosed {
							t.Error(err)
						}
					}
				}
				d.Close()
				if _, err := d.Summary(); err != ErrClosed {
					t.Errorf("got the error %v after Close", err)
				}
			}()
		}
		group.Wait()
	}
}

func TestTheLargestNumbersDoNotOverflow(t *testing.T) {
	corner := Point{math.MinInt32, math.MaxInt32}
	tower := Building{Homes, math.MaxUint16, math.MaxUint32}
	cheapTower := Building{Homes, math.MaxUint16, math.MaxUint32 / 2}
	strongest := Influence{math.MaxInt16, math.MaxUint16}
	d := must(New(Rules{math.MaxUint16, math.MaxUint16, math.MaxUint16}, []Parcel{
		{At: corner, Building: tower},
		{At: Point{math.MaxInt32, math.MinInt32}, Building: tower},
		{At: corner, Building: cheapTower},
	}))
	defer d.Close()
	for range 100_000 {
		wantError(t, d.AddWork(Work{corner, strongest, math.MinInt}), nil)
	}
	for range math.MaxUint16 {
		must(d.AddSeeker(Tenant{Household, math.MaxUint32}))
	}
	plan := Plan{tower, math.MaxUint64, math.MaxUint16, strongest}
	wantError(t, d.SetPlan(0, plan), nil)
	wantError(t, d.SetPlan(2, plan), nil)

	wantEqual(t, must(d.Advance()), Summary{Quarter: 1, Housed: math.MaxUint16, VacantUnits: math.MaxUint16})
	parcels := must(d.Parcels())
	wantEqual(t, parcels[0].AskingRent, math.MaxUint32*(1+1000*math.MaxInt16))
	wantEqual(t, parcels[0].Stage, Planned) // the same tower again gains nothing
	wantEqual(t, parcels[1].RentRoll, math.MaxUint32*math.MaxUint16)
	wantEqual(t, parcels[2].Opens, 1+math.MaxUint16)
}

func TestARentTooLargeToHoldStopsTheDistrict(t *testing.T) {
	d := newDistrict(t, homes(0, 1, math.MaxUint32))
	for range 6_600_000 {
		if err := d.AddWork(Work{Influence: Influence{Lift: math.MaxInt16, Reach: 1}}); err != nil {
			t.Fatal(err)
		}
	}
	_, err := d.Advance()
	wantError(t, err, ErrStopped)
}

// A citySize is a number of parcels, and the number of homes on each.
type citySize struct{ parcels, units int }

func (s citySize) tenants() int { return s.parcels * s.units }

var manyBuildings, fewTowers = citySize{10_000, 19}, citySize{3, math.MaxUint16}

// fullCity has a household in every home. Their leases end over four quarters, from firstLeaseEnds.
func fullCity(t *testing.T, size citySize, firstLeaseEnds int) *District {
	d := newDistrict(t, slices.Repeat([]Parcel{homes(0, uint16(size.units), 1000)}, size.parcels)...)
	for id := range size.tenants() {
		tenancy := Tenancy{ParcelID(id / size.units), 1000, uint16(firstLeaseEnds + id%4)}
		must(d.AddResident(Tenant{Household, 1200}, tenancy))
	}
	return d
}

// condemnedCity is a full city where every parcel has the right of return, and starts clearing in
// quarter 1. Its leases end in quarters 2 to 5.
func condemnedCity(t *testing.T, size citySize) *District {
	d := fullCity(t, size, 2)
	for parcel := range ParcelID(size.parcels) {
		wantError(t, d.SetPlan(parcel, Plan{Building: Building{Homes, uint16(size.units), 1500}, Quarters: 6}), nil)
		wantError(t, d.SetRightOfReturn(parcel), nil)
	}
	return d
}

// The work is counted in tests/cost.tests. This runs the same case at full size, in the built library.
func TestAPromenadeEmptiesALargeDistrict(t *testing.T) {
	d, tenants := fullCity(t, manyBuildings, 1), manyBuildings.tenants()
	wantError(t, d.AddWork(promenade), nil)
	for range 40 {
		must(d.Advance())
	}
	wantEqual(t, must(d.Summary()), Summary{Quarter: 40, Left: tenants, VacantUnits: tenants})
	wantEqual(t, len(must(d.Displacements())), tenants)
}

// The work is counted in tests/cost.tests too.
func TestALargeDistrictIsRebuiltAndEveryoneReturns(t *testing.T) {
	for _, size := range []citySize{manyBuildings, fewTowers} {
		d, tenants := condemnedCity(t, size), size.tenants()
		for parcel := range ParcelID(size.parcels) {
			wantError(t, d.SetRiseLimit(parcel, 5), nil)
		}
		for range 10 {
			must(d.Advance())
		}
		wantEqual(t, must(d.Summary()), Summary{Quarter: 10, Searching: tenants})
		wantEqual(t, must(d.Advance()), Summary{Quarter: 11, Housed: tenants})
		wantEqual(t, must(d.Parcels())[0].RentRoll, 1050*int64(size.units))
	}
}

// The work is counted in tests/cost.tests too.
func TestEveryPlanInALargeDistrictIsCalledOffAndEveryoneReturns(t *testing.T) {
	for _, size := range []citySize{manyBuildings, fewTowers} {
		d, tenants := condemnedCity(t, size), size.tenants()
		for range 4 {
			must(d.Advance())
		}
		wantEqual(t, must(d.Summary()).Housed, tenants/4)
		for parcel := range ParcelID(size.parcels) {
			wantError(t, d.CallOffPlan(parcel), nil)
		}
		for quarter := 5; quarter <= 40; quarter++ {
			wantEqual(t, must(d.Advance()), Summary{Quarter: quarter, Housed: tenants})
		}
	}
}

// Plays ten years in a district the size of a city, and checks the rules on what Go is given.
func TestALargeDistrictKeepsTheRules(t *testing.T) {
	const side, units = 100, 20
	random := rand.New(rand.NewPCG(1, 2))
	parcels := make([]Parcel, side*side)
	for id := range parcels {
		building := Building{Use(random.IntN(2)), units, 800 + random.Uint32N(400)}
		parcels[id] = Parcel{Point{int32(id % side * 30), int32(id / side * 30)}, id < 5*side, building}
	}
	d := newDistrict(t, parcels...)

	var tenants []Tenant
	caps := map[ParcelID]int64{}
	for i, parcel := range parcels {
		id, rent := ParcelID(i), parcel.Building.BaseRent
		tenant := Tenant{Kind: Household}
		if parcel.Building.Use == Workspace {
			tenant.Kind = Workshop
			if parcel.HasWaterAccess {
				tenant.Kind = Boatyard
			}
		}
		for range units - 1 {
			tenant.Budget = rent + random.Uint32N(800)
			tenants = append(tenants, tenant)
			must(d.AddResident(tenant, Tenancy{id, rent, uint16(1 + random.IntN(4))}))
		}
		switch random.IntN(10) {
		case 0:
			caps[id] = int64(rent + 100)
			wantError(t, d.SetCap(id, rent+100), nil)
		case 1, 2:
			wantError(t, d.SetPlan(id, Plan{Building{Homes, 30, 1200}, 1_000_000, 4, Influence{3, 100}}), nil)
		case 3:
			wantError(t, d.AddWork(Work{parcel.At, Influence{10, 200}, 1 + random.IntN(40)}), nil)
		}
	}

	before := must(d.Tenants())
	for quarter := 1; quarter <= 40; quarter++ {
		must(d.Advance())
		after := must(d.Tenants())
		wantEqual(t, len(after), len(tenants))
		isLet := make([][30]bool, len(parcels))
		for id, status := range after {
			if was, ok := before[id].(Housed); ok && was.Ends > quarter && status != before[id] {
				t.Fatalf("tenant %d's lease was broken in quarter %d", id, quarter)
			}
			lease, ok := status.(Housed)
			if !ok {
				continue
			}
			limit, isProtected := caps[lease.Parcel]
			isInland := tenants[id].Kind == Boatyard && !parcels[lease.Parcel].HasWaterAccess
			if isLet[lease.Parcel][lease.Unit] || isInland || isProtected && lease.Rent > limit ||
				lease.Rent > int64(tenants[id].Budget) {
				t.Fatalf("tenant %d can't have %+v in quarter %d", id, lease, quarter)
			}
			isLet[lease.Parcel][lease.Unit] = true
		}
		before = after
	}

	// Everyone started with a unit, so everyone who left did so after a displacement.
	left := 0
	for _, displacement := range must(d.Displacements()) {
		if _, ok := displacement.Outcome.(Left); ok {
			left++
		}
	}
	wantEqual(t, left, must(d.Summary()).Left)
	if left == 0 {
		t.Fatal("nobody left, so the test tried little")
	}
	t.Logf("%+v", must(d.Summary()))
}

func TestRunningOutOfMemoryClosesOnlyThatDistrict(t *testing.T) {
	d, other := newDistrict(t), newDistrict(t)
	d.heap.limit = 1 << 20
	var err error
	for i := 0; i < 1_000_000 && err == nil; i++ {
		_, err = d.AddSeeker(Tenant{})
	}
	wantError(t, err, ErrStopped)
	_, err = d.Advance()
	wantError(t, err, ErrClosed)
	wantEqual(t, must(other.Advance()), Summary{Quarter: 1})
}

// The work is counted in tests/cost.tests too.
func TestEveryParcelOfACityIsRebuiltInUnderTenSeconds(t *testing.T) {
	start := time.Now()
	parcels := slices.Repeat([]Parcel{homes(0, 1, 1000)}, 190_000)
	for id := range parcels {
		parcels[id].At = Point{int32(id % 436 * 20), int32(id / 436 * 20)}
	}
	d := must(New(Rules{LeaseQuarters: 4, Patience: 2, RequiredReturn: 8}, parcels))
	defer d.Close()
	for id := range ParcelID(len(parcels)) {
		wantError(t, d.SetPlan(id, Plan{Building{Homes, 2, 1000}, 0, 1, Influence{Lift: 8, Reach: 160}}), nil)
	}
	must(d.Advance())
	wantEqual(t, must(d.Advance()), Summary{Quarter: 2, VacantUnits: 2 * len(parcels)})

	reports := must(d.Parcels())
	wantEqual(t, []int64{reports[0].Appeal, reports[8740].Appeal, reports[len(reports)-1].Appeal}, []int64{144, 440, 224})
	if took := time.Since(start); took > 10*time.Second {
		t.Fatalf("it took %v", took)
	}
}
