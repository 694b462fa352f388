package waterfront

import (
	"errors"
	"reflect"
	"testing"
)

func homes(x int32, units uint16, baseRent uint32) Parcel {
	return Parcel{At: Point{X: x}, Building: Building{Use: Homes, Units: units, BaseRent: baseRent}}
}

var promenade = Work{Influence: Influence{Lift: 50, Reach: 200}, Opens: 1}

func newDistrict(t *testing.T, parcels ...Parcel) *District {
	d := must(New(parcels))
	t.Cleanup(d.Close)
	return d
}

func must[T any](value T, err error) T {
	if err != nil {
		panic(err)
	}
	return value
}

func wantEqual[T any](t *testing.T, got, want T) {
	t.Helper()
	if !reflect.DeepEqual(got, want) {
		t.Fatalf("got  %+v\nwant %+v", got, want)
	}
}

func wantError(t *testing.T, got, want error) {
	t.Helper()
	if !errors.Is(got, want) {
		t.Fatalf("got the error %v, want %v", got, want)
	}
}

func TestAWorkRaisesNearbyRents(t *testing.T) {
	shed := Parcel{At: Point{X: 70, Y: 100}, Building: Building{Use: Workspace, Units: 2, BaseRent: 400}}
	d := newDistrict(t, homes(10, 3, 1000), shed)
	wantError(t, d.AddWork(Work{At: Point{X: 10, Y: 20}, Influence: promenade.Influence, Opens: 2}), nil)
	must(d.Advance())
	wantEqual(t, must(d.Parcels())[0].Appeal, 0)
	wantEqual(t, must(d.Advance()).Quarter, 2)
	wantEqual(t, must(d.Parcels()), []ParcelReport{
		{Use: Homes, Units: 3, Appeal: 45, AskingRent: 1450},
		{Use: Workspace, Units: 2, Appeal: 25, AskingRent: 500},
	})
}

func TestAnEmptyDistrictAdvances(t *testing.T) {
	d := newDistrict(t)
	wantEqual(t, must(d.Advance()), Summary{Quarter: 1})
	wantEqual(t, must(d.Parcels()), []ParcelReport{})
}

func TestAnUnknownUseIsRefused(t *testing.T) {
	_, err := New([]Parcel{{Building: Building{Use: 9}}})
	wantError(t, err, ErrUnknownConstant)
}

func TestAClosedDistrictRefusesCalls(t *testing.T) {
	d := newDistrict(t, homes(0, 1, 1000))
	d.Close()
	_, err := d.Advance()
	wantError(t, err, ErrClosed)
	wantError(t, d.AddWork(promenade), ErrClosed)
}
