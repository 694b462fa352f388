# Notes

README.md defines the terms that are used here.

## Rules that must always hold
1. **Leases.** My rent changes only when my lease is renewed, and nobody puts me out before it ends. If I can pay the renewal rent and my parcel isn't being cleared, my lease is renewed at that rent, for the full term.
2. **Rents.** The library never signs me up for a rent that's over my budget or my parcel's cap. Under a rise limit, no renewal or return raises my rent by more than that percentage.
3. **Buildings.** I'm only put in a building that's for my kind of tenant, and never in one that's being cleared. A boatyard is never put on a parcel without water access.
4. **Tenants.** Every tenant occupies exactly one unit, is searching or is recorded as having left. No unit is let twice.
5. **Leaving.** I leave only when my patience is spent and no vacancy fits, and the reason that's recorded is true.
6. **Reports.** The reports agree with the tenants' leases. Whenever I lose my unit, the history says when and why.
7. **Appeal.** Each work and each finished building changes appeal once, by exactly the formula in README.md.
8. **Clearing.** Clearing starts only when the new building would out-earn the standing one by the required return, both fully let at asking rents.
9. **The right of return.** While I hold one I'm never recorded as having left, and nobody without one gets a unit in that building before my offer.
10. **Calling off.** Calling off a plan changes no running lease, and no other parcel. Nobody more is displaced for that plan, and its building never goes up, unless it's planned again. While a holder waits, calling off a clearing and at once setting the same plan changes no answer, so long as that plan still pays.
11. **Time.** A whole city never stalls the library. No tenant's turn reads all of the vacancies, or all of a building's units, even when everyone is searching. A city with a rise limit and the right of return on every parcel plays about as fast as one with neither. The time that openings take grows with the number of parcels within their reach, so rebuilding every parcel takes seconds.

## Other rules that a user would notice
**Parcels and appeal**
- A parcel has one use, and its units are all alike. For mixed use, put two parcels on one spot.
- Appeal has no limit. A building's influence, like a work's, lasts for good, even if the parcel is rebuilt again.

**Rents**
- Budgets never change, and an owner doesn't cut the rent of a vacant unit, so a street can stay empty.
- A rent that's above a new cap, or above an asking rent that has fallen, comes down at its next renewal.
- A cap isn't adjusted when its parcel is rebuilt for another use.
- A rise limit is only a yearly limit if leases last four quarters. A return counts as one renewal, however long the wait was.
- A very low rent may never rise under a limit, since it's rounded down each time: 19 stays 19 under a limit of 5%.

**Rebuilding and returning**
- A lease that's signed or renewed in the quarter that clearing starts runs its full term, and construction waits for it.
- If a plan doesn't pay when it's set while a holder waits, it isn't judged again until after the offers, even if a cap is lifted in between.
- A clearing goes on under a plan that pays even if it has fewer units than there are holders, or rents that they can't afford.
- Calling off a plan gives nobody a right of return. So a boatyard that had none, because homes were planned, has no priority for its old shed.
- A holder can't turn down a unit elsewhere that it can use and afford, even one that's dearer than its offer would be.

**Reports**
- `VacantUnits` includes the empty units of a building that's being cleared, or that's held for offers of return, though they aren't to let.
- A newcomer who never finds a unit is recorded as having left, but has no displacement.
