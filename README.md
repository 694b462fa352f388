# Who Stays on the Waterfront

A library, written in Stet and called from Go, that advances a redeveloping harbor district a quarter at a time. You give it parcels, invented tenants, public works, building plans and rent caps. It gives back occupancy, rents and the history of each displacement. The map and the names stay with you.

## Try it
You need Stet, Go 1.23 or later, and a C compiler.

```sh
stet release waterfront.stet --lib c -o hosts/go/waterfront/lib
cd hosts/go
go run ./cmd/promenade
go test ./...
```

The demo plays one harbor three ways: as it is, with a promenade, and with the promenade and rent caps. This is part of the second, where each parcel shows its let and total units, and a star marks new lofts:

```text
             ~~~~~~~~~~~~~~~~~~~~~~~~~~~~~~~~~~~~~~~~~~~~~~~~~~~~~~~~~~~  average rent
The Quay     3/6* 0/2  6/6* 0/2  2/6* 0/2  0/6* 2/2  2/2  2/2  2/2  2/2   2337
Net Lane     2/6  4/6  5/6  0/6  0/6  0/2  4/6  6/6  6/6  6/6  6/6  2/2   1282
Gone: 12 of 220 households, 1 of 15 workshops, 12 of 22 boatyards. Displacements: 77.
```

## Call it from Go
Once the library is built, add it to your module, with the path to this folder in place of DIR:

```sh
go mod edit -require harbor@v0.0.0 -replace harbor=DIR/hosts/go
```

```go
package main

import (
	"fmt"
	"log"

	wf "harbor/waterfront"
)

func main() {
	district, err := wf.New(wf.Rules{LeaseQuarters: 4, Patience: 1, RequiredReturn: 8}, []wf.Parcel{
		{HasWaterAccess: true, Building: wf.Building{Use: wf.Workspace, Units: 1, BaseRent: 1800}},
	})
	check(err)
	defer district.Close()

	boatyard := wf.Tenant{Kind: wf.Boatyard, Budget: 2000}
	_, err = district.AddResident(boatyard, wf.Tenancy{Parcel: 0, Rent: 1800, QuartersLeft: 3})
	check(err)
	promenade := wf.Work{At: wf.Point{X: 50}, Influence: wf.Influence{Lift: 40, Reach: 200}, Opens: 2}
	check(district.AddWork(promenade))

	for range 4 {
		_, err = district.Advance()
		check(err)
	}
	history, err := district.Displacements()
	check(err)
	for _, d := range history {
		// Prints: 3 waterfront.PricedOut{AskingRent:2340} waterfront.Left
		fmt.Printf("%d %#v %T\n", d.Quarter, d.Cause, d.Outcome)
	}
}

func check(err error) {
	if err != nil {
		log.Fatal(err)
	}
}
```

| Call | What it does |
|-|-|
| `New`, `Close` | Make a district at quarter 0, and free it. Its parcels are fixed. |
| `AddResident`, `AddSeeker` | Add a tenant who has a lease, or one who is looking. |
| `AddWork`, `SetPlan` | Schedule a public work, or say what an owner would build. |
| `SetCap`, `LiftCap` | Start or end a parcel's rent protection. |
| `Advance` | Plays a quarter, and returns its totals. |
| `Summary`, `Parcels`, `Tenants` | Return the totals, each parcel's occupancy and rents, and where each tenant is. |
| `Displacements` | Returns who lost which lease, when, why, and what came of it. |

You can make any of them between quarters, and from any goroutine.

## How a quarter goes
Money is in whole units of your currency, rents and budgets are for one quarter, and distances are in meters. There's no chance in it, so the same calls always give the same district.

1. **Appeal.** Buildings and public works that are due open. Each adds `lift × (reach − distance) / reach` to the appeal of the parcels within its reach, with the distance and the result rounded toward zero. A parcel's *asking rent* is `base rent × (100 + appeal) / 100`, rounded down, but never below 0 or above its cap.
2. **Renewal.** A lease that ends is renewed at the asking rent. If the parcel is being cleared, or that rent is over the tenant's budget, the tenant is displaced and starts searching at once.
3. **Matching.** Seekers take turns, longest search first and then by id. Each takes the most appealing vacancy that it can use and afford, with ties going to the cheapest and then by id. Households need homes, workshops need workspace, and boatyards need workspace with water access. A seeker who finds nothing tries for `Patience` more quarters, and then leaves for good.
4. **Rebuilding.** A plan's *gain* is the new building's rent less the standing building's, both fully let, at today's appeal and under today's cap. Each unit's rent is rounded as an asking rent is, and an empty lot earns nothing. If the gain is above zero, and a year of it is at least `RequiredReturn` percent of the cost, the parcel starts *clearing*: no lease is signed or renewed. Once it's empty, which may be at once, construction starts.

Owners don't forecast whether either building would fill. Who is in the building, and what their leases say, plays no part in the gain. So an owner may clear a full building for one that nobody can afford, or keep an empty one that would earn more only if it were let.

These formulas are invented, and haven't been fitted to a real city.

A district of 10,000 parcels and 190,000 tenants plays ten years in under a second, even if a promenade prices them all out. The time grows about as fast as the district does, except that each work or new building that opens visits every parcel. Opening 10,000 of them among 10,000 parcels takes a fifth of a second, and 40,000 among 40,000 up to ten seconds.

## What's proved
These hold of the Stet library, for any calls in any order. The claims are in waterfront.stet, and their terms are in promises/.

**Leases**
- A tenant keeps its unit and its rent until its lease ends, and no quarter finishes with a renewal overdue.
- A lease that ends is renewed, for the same unit, whenever the tenant can pay the asking rent and the parcel isn't being cleared.
- Every lease that the library signs or renews is at that quarter's asking rent, lasts `LeaseQuarters`, and is within the parcel's cap and the tenant's budget. Only the caller changes a cap. The rent and the length that the caller gives for a resident are taken as they are, even if that rent is over the cap or the budget.
- A household is only ever in homes, and a workshop or a boatyard in workspace. A boatyard is never on a parcel without water access.
- Every tenant is in exactly one unit that exists, is searching or has left. No unit has two tenants, no tenant is dropped or invented, and one that has left never returns.
- A seeker or a resident gets the unit with the lowest number that's vacant in its building at the time.

**Searches**
- Every seeker has one turn a quarter, in the order of step 3, and gets the best parcel that has a vacancy at that turn and that it can use and afford.
- One that gets nothing had no such vacancy. It leaves if its patience is spent, and never sooner. Its reason is true of the vacancies at that turn: none suited it, or the rent that's named is the lowest of those that did, and is over its budget.
- No quarter ends with someone still searching, or just gone, while a unit that it could use and afford is to let.

**The history**
- A tenant that loses its unit gets exactly one entry, with the quarter, the lease, the parcel's appeal and the cause. Either the building was being cleared, or it wasn't, and the entry names the asking rent, which was over the budget.
- A `Rehoused` outcome names the lease that was signed and the quarter, and a `Left` one is the tenant's own departure. Entries are never lost, and only an open search's outcome changes.
- `Displacements` returns every entry once, by quarter and then by tenant.

**Appeal and rebuilding**
- Each work and each finished building changes appeal once, in the quarter that it opens, by the formula of step 1. Nothing else changes appeal, and asking rents follow that step's formula too.
- A parcel starts clearing only if its plan's gain is above zero and meets the required return, at the parcel's appeal and cap in that quarter, and every such plan starts in that quarter. It's never cleared for a building that has neither more units nor a higher base rent.
- Once clearing has started, no lease is signed or renewed in that building, and it's never called off. Construction starts in the quarter that the building is empty, and takes as long as the plan says.
- A building is replaced only by the one in its plan, which opens with all of its units.

**Reports and calls**
- `Tenants` gives each tenant's status. `Parcels` gives each parcel's stage, use, units, appeal, asking rent and cap, and its occupancy and rent roll are those of the tenants' leases.
- `Summary` and `Advance` count every tenant once, and their vacant units are the standing units less the housed tenants.
- A valid call is never refused. One that is refused names a true reason, and changes nothing.

## Where the proofs stop
They're about calls that return. Arithmetic overflow, some indexes and ranges, and three internal assumptions are checked at run time. The only input that's known to fail a check is millions of the strongest works on one spot, which overflow a rent. If a check fails or memory runs out, the call returns `ErrStopped` and that district is closed.

These are only tested:
- That the work of a year grows about as fast as the district, whatever its shape, if it has few works and plans.
- The Go wrapper: its conversions, its refusal of unknown constants, its lock and `Close`.
- The demo, and that a district the size of a city plays to the end.

The whole library is also tested against a plain model, on generated districts. The claims and the model both follow this page, so neither says that its formulas are realistic.
