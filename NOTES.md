# Notes

## Open questions about the spec
None.

## Rules that must always hold
1. My rent changes only when my lease is renewed, and nobody puts me out before it ends.
2. If my parcel has a cap, my rent never rises beyond it.
3. A boatyard is never put on a parcel without water access.
4. Every tenant occupies exactly one unit, is searching or is recorded as having left. No unit is let twice.
5. Whenever I lose my unit, the history says when and why.
6. The library never signs me up for a rent that's more than I can pay.
7. Clearing starts only when the new building would out-earn the standing one by the required return, both fully let at asking rents.
8. If I can pay the renewal rent and my parcel isn't being cleared, my lease is renewed, at that rent and for the full term. That's the asking rent, or less if a rise limit holds it down.
9. I'm only put in a building that's for my kind of tenant, and never in one that's being cleared.
10. I leave only when my patience is spent and no vacancy fits, and the reason that's recorded is true.
11. The reports agree with the tenants' leases.
12. A district where everyone is searching doesn't stall: no tenant's turn reads all of the vacancies, or all of a building's units.
13. Under a rise limit, no renewal or return raises my rent by more than that percentage, or beyond the cap or my budget.
14. While I hold a right of return I'm never recorded as having left, and nobody without one gets a unit in that building before my offer.
15. A city with a rise limit and the right of return on every parcel plays about as fast as one with neither.
16. Once a plan is called off, nobody more is displaced for it, and its building never goes up unless it's planned again.
17. Calling off a plan changes no running lease, and no other parcel.
18. While a holder waits, calling off a clearing and at once setting the same plan changes no answer, so long as that plan still pays.
19. Each work and each finished building changes appeal once, by exactly the formula in README.md.
20. The time that openings take grows with the number of parcels within their reach, so rebuilding a whole city takes seconds.

## Other rules that a user would notice
- A parcel has one use, and its units are all alike. For mixed use, put two parcels on one spot.
- A cap is one amount for the parcel, not a percentage. It binds seekers who move in and a rebuilt building too, and isn't adjusted when the parcel is rebuilt for another use.
- A rent that's above a new cap stays until renewal, and then comes down.
- Budgets never change, and an owner doesn't cut the rent of a vacant unit, so a street can stay empty.
- A renewal can lower a rent as well as raise it.
- A rise limit is for each renewal, so it's a yearly limit only if leases last four quarters. A return counts as one renewal, however long the wait was.
- A limited rent is rounded down each time, so a very low one may never rise: 19 stays 19 under a limit of 5%.
- `AddResident` takes a rent as it's given, in any quarter, even if it's over the cap or the budget. A rise limit starts from that rent.
- A lease that's signed or renewed in the quarter that clearing starts runs its full term, and construction waits for it.
- Only the caller can call off a clearing, and only while the old building stands. A later cap doesn't, and the parcel takes no other plan until it has been called off or has reopened.
- A holder's offer in the old building is for the lowest vacant unit, which may not be the one that it lost.
- A plan is only judged at once by `SetPlan` itself. One that didn't pay then waits until after the offers, even if a cap is lifted in between.
- A clearing goes on under a plan that pays even if it has fewer units than there are holders, or rents that they can't afford.
- Calling off a plan gives nobody a right of return. So a boatyard that had none, because homes were planned, has no priority for its old shed.
- A tenant who is priced out gets no right of return, and turning the protection on gives none to those who were displaced before.
- A holder of a right of return has no priority anywhere but in its own building, beyond the length of its search. It can't turn down a unit elsewhere that it can use and afford, even one that's dearer than its offer would be.
- A building's influence, like a work's, lasts for good, even if the parcel is rebuilt again.
- Appeal has no limit.
- `VacantUnits` includes the empty units of a building that's being cleared, or that's held for offers of return, though they aren't to let.
- A newcomer who never finds a unit is recorded as having left, but has no displacement.
