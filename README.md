# Who Stays on the Waterfront

A new promenade may raise rents enough to empty the streets that it was meant to improve. This library lets a city's workshop tool play that out, and see who stays, who has to move and why.

You give it a harbor district's parcels, invented tenants, public works, building plans and rent protections. It advances the district a quarter at a time, and gives back occupancy, rents and the history of each displacement. The map and the names stay with you. The library is written in Stet, and you call it from Go.

## Terms
- A *parcel* is a piece of land with one building, whose *units* are either homes or workspace.
- A *tenant* is a household, a workshop or a boatyard. It's a *resident* while it has a lease, and a *seeker* while it's looking for one. It's *displaced* when its lease isn't renewed.
- A *work* is a public work, such as a promenade. Its *influence* is a *lift*, which is the percentage that it adds to rents on its own spot, and a *reach*, which is the distance at which that has faded to nothing. A parcel's *appeal* is the total of what reaches it.
- A *plan* is what a parcel's owner would build, if it paid. The finished building has an influence too. While the owner waits for the old building to empty, the parcel is *clearing*. A parcel with no plan is *settled*.

A parcel can have any of three *protections*:
- A *cap* is one amount, which is the most that any lease there may be signed or renewed for.
- A *rise limit* is the percentage by which one renewal may raise a rent.
- The *right of return* gives those who are displaced for rebuilding the first offer of a unit when the parcel reopens. A tenant who has that right is a *holder*.

Money is in whole units of your currency, rents and budgets are for one quarter, and distances are in meters.

## Try it
You need Stet, Go 1.23 or later, and a C compiler. From this folder, these commands build the library, and then run the demo and the Go tests:

```sh
stet release waterfront.stet --lib c -o hosts/go/waterfront/lib
cd hosts/go
go run ./cmd/promenade
go test ./...
```

The demo plays one harbor four ways: as it is, with a promenade, with the promenade and rent caps, and with the promenade, a 3% rise limit and the right of return. Its maps and stories are after six years, and each harbor ends with its counts after twenty. This is part of the second, where each parcel shows its let and total units, and a star marks new lofts:

```text
After six years:
             ~~~~~~~~~~~~~~~~~~~~~~~~~~~~~~~~~~~~~~~~~~~~~~~~~~~~~~~~~~~  average rent
The Quay     3/6* 0/2  6/6* 0/2  2/6* 0/2  0/6* 2/2  2/2  2/2  2/2  2/2   2337
Net Lane     2/6  4/6  5/6  0/6  0/6  0/2  4/6  6/6  6/6  6/6  6/6  2/2   1282
Gone: 12 of 220 households, 1 of 15 workshops, 12 of 22 boatyards. Displacements: 77.
Gone after twenty years: 14 of 220 households, 1 of 15 workshops, 12 of 22 boatyards. Displacements: 77.
```

**A rise limit slows a rise and doesn't stop it.** Each renewal takes the rent nearer to the asking rent, unless the limit allows no rise at all. With the 3% limit and the right of return, no household is gone after six years, but 20 are after twenty, against 14 with no protection. Under the caps, no household is gone even then.

## Call it from Go
Once the library is built, add it to your module, with the path to this folder in place of DIR:

```sh
go mod edit -require harbor@v0.0.0 -replace harbor=DIR/hosts/go
```

This program puts a boatyard in a shed, opens a promenade 50 meters away, and plays a year:

```go
package main

import (
	"fmt"
	"log"

	wf "harbor/waterfront"
)

func main() {
	district, err := wf.New(wf.Rules{LeaseQuarters: 4, Patience: 1, RequiredReturn: 8}, []wf.Parcel{
		{HasWaterAccess: true, Building: wf.Building{Use: wf.Workspace, Units: 1, BaseRent: 1800}},
	})
	check(err)
	defer district.Close()

	boatyard := wf.Tenant{Kind: wf.Boatyard, Budget: 2000}
	_, err = district.AddResident(boatyard, wf.Tenancy{Parcel: 0, Rent: 1800, QuartersLeft: 3})
	check(err)
	promenade := wf.Work{At: wf.Point{X: 50}, Influence: wf.Influence{Lift: 40, Reach: 200}, Opens: 2}
	check(district.AddWork(promenade))

	for range 4 {
		_, err = district.Advance()
		check(err)
	}
	history, err := district.Displacements()
	check(err)
	for _, d := range history {
		// Prints: 3 waterfront.PricedOut{AskingRent:2340} waterfront.Left
		fmt.Printf("%d %#v %T\n", d.Quarter, d.Cause, d.Outcome)
	}
}

func check(err error) {
	if err != nil {
		log.Fatal(err)
	}
}
```

Save it as main.go in your module, and run `go run .`. It prints one line, which says that the boatyard was priced out in quarter 3, by a rent of 2340, and has left the district.

You can also vendor the library. `go mod vendor` copies the built files too, so your tool then needs neither this folder nor Stet. That copy is for the platform that it was built for.

| Call | What it does |
|-|-|
| `New`, `Close` | Make a district at quarter 0, and free it. Its parcels are fixed. |
| `AddResident`, `AddSeeker` | Add a tenant who has a lease, or one who is looking. |
| `AddWork`, `SetPlan` | Schedule a public work, or say what an owner would build. |
| `CallOffPlan` | Drops a parcel's plan, while the old building still stands. |
| `SetCap`, `LiftCap` | Start or end a parcel's cap on rents. |
| `SetRiseLimit`, `LiftRiseLimit` | Start or end its limit on how far one renewal may raise a rent, from 0 to 65,535 percent. |
| `SetRightOfReturn`, `LiftRightOfReturn` | Start or stop giving a right of return to those whom its rebuilding displaces. |
| `Advance` | Plays a quarter, and returns its totals. |
| `Summary`, `Parcels`, `Tenants` | Return the totals, each parcel's occupancy, rents and protections, and where each tenant is. |
| `Displacements` | Returns who lost which lease, when, why, what came of it, and what became of any right of return. |

You can make any of these calls between quarters, and from any goroutine. A parcel's three protections are off at first, can be set in any mix at any stage, and outlast rebuilding. In its report, `IsProtected` is only about the cap. The rent that you give to `AddResident` is the one that a rise limit starts from.

## How a quarter goes
Each call of `Advance` takes these five steps. There's no chance in them, so the same calls always give the same district.

1. **Appeal.** Buildings and public works that are due open. Each adds `lift × (reach − distance) / reach` to the appeal of the parcels within its reach, with the distance and the result rounded toward zero. A parcel's *asking rent* is `base rent × (100 + appeal) / 100`, rounded down, but never below 0 or above its cap.
2. **Renewal.** A lease that ends is renewed at its *renewal rent*. That's the asking rent, or under a rise limit, the lower of that and `old rent × (100 + limit) / 100`, rounded down. If the parcel is being cleared, or that rent is over the tenant's budget, the tenant is displaced and starts searching at once. One that's displaced for rebuilding is given a right of return if that protection is on then, and its kind can use the planned building. Lifting the protection takes away no right.
3. **Return.** Those who hold a right to a building that has just opened, or whose plan has just been called off, get one offer each, earliest displaced first and then by id. It's the lowest vacant unit, for the usual term, at the renewal rent of the lost lease under today's limit and cap. A holder who can pay takes it, whatever else is to let. If no unit is left, or else the rent is over its budget, the right ends, and the tenant takes its turn in the next step.
4. **Matching.** Seekers take turns, longest search first and then by id. Each takes the most appealing vacancy that it can use and afford, at the asking rent, with ties going to the cheapest and then by id. Households need homes, workshops need workspace, and boatyards need workspace with water access. A seeker who finds nothing tries for `Patience` more quarters, and then leaves for good. A holder searches like anyone else, and gives up its right if it takes a unit. But it doesn't leave while it holds the right, and its quarters of searching go on counting.
5. **Rebuilding.** A plan's *gain* is the new building's rent less the standing building's, both fully let, at today's appeal and under today's cap. Each unit's rent is rounded as an asking rent is, and an empty lot earns nothing. If the gain is above zero, and a year of it is at least `RequiredReturn` percent of the cost, the parcel starts clearing: no lease is signed or renewed. Once it's empty, which may be at once, construction starts.

Owners judge plans at asking rents, whatever the rise limit or the rights of return. So an owner may rebuild for a gain that returning tenants won't pay.

Owners don't forecast whether either building would fill. Who is in the building, and what their leases say, plays no part in the gain. So an owner may clear a full building for one that nobody can afford, or keep an empty one that would earn more only if it were let.

These formulas are invented, and haven't been fitted to a real city.

## Before you trust a result
- **A cap can make a plan pay, and so cause a demolition.** It may hold the old building's rents down by more than the new one's, which raises the gain.
- **The order in which seekers were added can decide who leaves.** Suppose that two homes of equal appeal are to let at 1000 and 2000, and two seekers have budgets of 1000 and 3000. If you add the poorer first, both are housed. If you add the richer first, it takes the cheap home, and the poorer leaves.
- **A promenade's lift depends on how finely it's drawn,** since works in a row add up, and each is rounded. At 60 meters, with a reach of 200, one work with a lift of 40 adds 28, ten of 4 add 20, and forty of 1 add nothing. A work with a reach of 0 adds nothing, even on its own spot.

## Calling off a plan
`CallOffPlan` plays a city that refuses the demolition, or buys the building. A parcel that's planned or being cleared is settled at once. The old building stays, with its appeal and its protections, its leases come up for renewal as usual, and its vacant units are to let again. The plan's influence never arrives. You can set a plan again later, even the same one. Unless a holder is waiting there, it's judged afresh in the next quarter.

The call moves nobody: the history stays as it is, and whoever has left stays gone. It changes nothing on a parcel that has no plan. One that's under construction is refused with `ErrAlreadyDemolished`, and an unknown one with `ErrUnknownParcel`.

Those who hold a right of return there keep it, and are offered the old building in step 3 of the next quarter. Nobody may go before them, so until that quarter is played, `AddResident` is refused there with `ErrHeldForReturn`.

If you set a plan there while a holder is still waiting for that offer, it's judged at once, at today's appeal and cap:
- If it pays, and its building has the same use as the standing one, the clearing goes on under that plan, and the parcel is reported as clearing at once. Every holder keeps its right and its place in the order, and has its one offer when the new building opens. This is how to swap one plan for another during a clearing.
- **A right doesn't carry over to a plan that doesn't pay today, or that has another use.** The parcel is planned, and the holders are offered the old building in the next quarter. If that's too dear their rights end, even if clearing starts again in that same quarter.

## Saving a report
Every report is saved with `json.Marshal`, and reads back equal. To save and read the history in the program above, import `encoding/json` and `os`, and add this to the end of `main`:

```go
text, err := json.Marshal(history)
check(err)
check(os.WriteFile("history.json", text, 0o644))

text, err = os.ReadFile("history.json")
check(err)
var saved []wf.Displacement
check(json.Unmarshal(text, &saved))
```

Its cause is saved as `{"Name":"priced out","AskingRent":2340}`, and its outcome as `{"Name":"left","Quarter":4,"Reason":"nothing affordable","CheapestRent":2340}`.

| What | Its names |
|-|-|
| A cause | `priced out`, `rebuilding` |
| An outcome | `still searching`, `rehoused`, `left` |
| A status | `housed`, `searching`, `left` |
| The reason for leaving | `nothing suitable`, `nothing affordable` |

Reading one whose name is missing or unknown fails with `ErrUnknownName`. A `Right`, a `Stage` and a `Use` are saved as the numbers of their constants.

Go can't read JSON into a plain `[]wf.Status`, so read the statuses through `wf.Statuses`, or give a field of your own that type:

```go
tenants, err := district.Tenants()
check(err)
text, err = json.Marshal(tenants)
check(err)

var statuses []wf.Status
check(json.Unmarshal(text, (*wf.Statuses)(&statuses)))
```

**To save your own fields beside an entry or a status, hold it in a named field,** as in `struct{ Name string; Entry wf.Displacement }`. If you embed a `Displacement`, your fields are silently lost on reading. If you embed a `Housed`, they're lost on saving. A field for one status needs that status's own type, such as `wf.Housed`, to be read back.

## Time and memory
The time that a quarter takes grows about as fast as the district does, and depends on how many tenants move or search. These are the times that ten years have taken, in cities of 10,000 parcels and 190,000 tenants:

| The city | Seconds |
|-|-|
| A promenade prices everyone out. | About 0.3 |
| Every parcel is cleared and none reopens. Nobody has a right of return, so everyone leaves. | About 0.2 |
| The same happens with a rise limit and the right of return, so everyone searches to the end. | About 0.6 |
| Rents and budgets vary, and every parcel is rebuilt, with no protection. | 0.2 to 0.4 |
| The same happens with a rise limit and the right of return. | 0.3 to 1.4 |
| Turnover is heavy: leases last one quarter, patience is 40, and appeal swings up and down. | 0.6 to 2.3 |

When many works or buildings open in one quarter, their time grows with the number of parcels in and around their reach. In a city of 190,000 parcels, opening a building on each, which reaches about 200 of them, takes 0.6 to 1 second. It takes about as long in a city of 10,000 where each reaches all of the others.

**A process that plays many large cities keeps the memory that they've freed,** which can come to gigabytes. To stop that, set `MALLOC_ARENA_MAX=1` in its environment.

## What's proved
These hold of the Stet library, for any calls in any order. The steps are those of "How a quarter goes". The claims are in waterfront.stet and proved.stet, and their terms are in promises/.

**Leases**
- A tenant keeps its unit and its rent until its lease ends, and no quarter finishes with a renewal overdue.
- A lease that ends is renewed, for the same unit, whenever the tenant can pay the renewal rent and the parcel isn't being cleared.
- Every lease that the library signs or renews lasts `LeaseQuarters`, and is within the parcel's cap and the tenant's budget. A lease that you give to `AddResident` is taken as it is, even if its rent is over either.
- A seeker pays that quarter's asking rent. A tenant who renews, or returns by right, pays the renewal rent.
- Under a rise limit, no renewal or return by right raises a rent by more than that percentage. A displaced tenant who has no right is a seeker, and pays the asking rent even for its old unit.
- Only the caller changes a protection.
- A household is only ever in homes, and a workshop or a boatyard in workspace. A boatyard is never on a parcel without water access.
- Every tenant is in exactly one unit that exists, is searching or has left. No unit has two tenants, no tenant is dropped or invented, and one that has left never returns.
- A seeker or a resident gets the unit with the lowest number that's vacant in its building at the time.

**The right of return**
- A displaced tenant is given a right just when step 2 says so. Until its offer, it loses the right only by taking a unit elsewhere.
- While it holds the right, a tenant is searching, and is never recorded as having left. The building that it's waiting for is one that it can use.
- Each holder has one offer, in the order of step 3. That comes in the quarter that the new building opens. If the plan is called off, it comes in the next quarter and is for the old building, unless `SetPlan` has the clearing go on.
- A holder returns to the lowest unit that's vacant at its offer, unless there's none or the renewal rent is over its budget. Then its entry says which, its right ends, and it may have to leave in that same quarter.
- Anyone who moves into that building without a right to it, as a seeker or as a resident, comes after every holder's offer.

**Searches**
- Every seeker that hasn't just returned has one turn a quarter, in the order of step 4, and gets the best parcel that has a vacancy at that turn and that it can use and afford.
- One that gets nothing had no such vacancy. It leaves if its patience is spent and it holds no right of return, and never sooner. Its reason is true of the vacancies at that turn: none suited it, or the rent that's named is the lowest of those that did, and is over its budget.
- No quarter ends with someone still searching, or just gone, while a unit that it could use and afford is to let.

**The history**
- A tenant that loses its unit gets exactly one entry, with the quarter, the lease, the parcel's appeal and the cause. Either the building was being cleared, or it wasn't, and the entry names the renewal rent, which was over the budget.
- A `Rehoused` outcome names the lease that was signed and the quarter. A `Left` one has the same quarter and reason as the tenant's status.
- Entries are never lost. All that's added to one later is how the search ended, and what became of a right of return.
- `Displacements` returns every entry once, by quarter and then by tenant.

**Appeal and rebuilding**
- Each work and each finished building changes appeal once, in the quarter that it opens, by the formula of step 1. Nothing else changes appeal, and asking rents follow that step's formula too.
- A parcel starts clearing only if its plan's gain is above zero and meets the required return, at the parcel's appeal and cap in that quarter, and every such plan has started by the end of a quarter. It's never cleared for a building that has neither more units nor a higher base rent.
- While a building is being cleared, no lease is signed or renewed in it, and only `CallOffPlan` calls that off. Construction starts in the quarter that the building is empty, and takes as long as the plan says.
- A building is replaced only by the one in its plan, which opens with all of its units.

**Calling off**
- `CallOffPlan` leaves its parcel settled, and changes nothing else about it. It changes no tenant, lease or entry in the history, and no other parcel.
- Until `SetPlan` is called on it again, that parcel stays settled, keeps its building and adds no influence, and nobody is displaced from it for rebuilding.
- A `SetPlan` that's accepted leaves its parcel clearing just when a holder is waiting there, and the plan pays today and keeps the use. Otherwise it leaves it planned. It changes nothing else about it, no tenant or right, and no other parcel.
- While a holder waits, calling off a clearing and at once setting the same plan leaves the district exactly as it was, so long as that plan still pays.

**Reports and calls**
- `Tenants` gives each tenant's status. `Parcels` gives each parcel's stage, use, units, appeal, asking rent and protections, and its occupancy and rent roll are those of the tenants' leases.
- `Summary` and `Advance` count every tenant once, and their vacant units are the standing units less the housed tenants.
- A call that's refused names a true reason, and changes nothing. Any call is refused for an unknown parcel, or for a lease or a plan of 0 quarters. The only other refusals are:
  - `AddResident`, if the parcel doesn't suit the tenant, is full, is being cleared or built, or has a holder waiting for its offer.
  - `SetPlan`, if the parcel is being cleared or built.
  - `CallOffPlan`, if the parcel is under construction.

## What's only tested
The proofs are about calls that return. Arithmetic overflow, some indexes and ranges, and three internal assumptions are checked at run time. The only input that's known to fail a check is millions of the strongest works on one spot, which overflow a rent. If a check fails or memory runs out, the call returns `ErrStopped` and that district is closed.

Tests, and no proofs, check the following:
- The work of a year grows about as fast as the district, whatever its shape, if it has few works and plans or each reaches few parcels.
- A whole city returns within the same limit on work as it leaves, whether its plans are built or called off.
- The Go wrapper converts values correctly, refuses unknown constants, and can be called and closed from several goroutines at once. Every report reads back from JSON.
- The program in "Call it from Go" builds from a vendored copy alone, and prints what it says.
- The demo gives its results, and a district the size of a city plays to the end.

The whole library is also tested against a plain model, on generated districts. The claims and the model both follow this page, so neither says that its formulas are realistic.
