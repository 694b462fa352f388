# Notes

## Open questions about the spec
- **Should `AddResident` refuse a rent that's over the parcel's cap, or the tenant's budget?** It doesn't, since it records a lease that already exists. The rent comes down, or the tenant is priced out, at the first renewal. But it can be called in any quarter, so a vacant unit that's capped at 800 can be let for 5000. It could refuse that after quarter 0, or always, which would make a caller add its residents before its caps.
- **Should a building's influence end when it's pulled down?** It lasts for good, like a work's. So a parcel that's rebuilt three times with a lift of 20 has an appeal of 60, and a building that's gone can price out its neighbors. It could end at demolition.
- **Should there be a limit on appeal?** There's none, so 6.6 million of the strongest works on one spot overflow the highest base rent, even under a cap, and that closes the district. `AddWork` and `SetPlan` could refuse a total lift beyond some limit.

## Rules that must always hold
1. My rent changes only when my lease is renewed, and nobody puts me out before it ends.
2. If my parcel is protected, my rent never rises beyond its cap.
3. A boatyard is never put on a parcel without water access.
4. Every tenant occupies exactly one unit, is searching or is recorded as having left. No unit is let twice.
5. Whenever I lose my unit, the history says when and why.
6. The library never signs me up for a rent that's more than I can pay.
7. Clearing starts only when the new building would out-earn the standing one by the required return, both fully let.
8. If I can pay the asking rent and my parcel isn't being cleared, my lease is renewed, at that rent and for the full term.
9. I'm only put in a building that's for my kind of tenant, and never in one that's being cleared.
10. I leave only when my patience is spent and no vacancy fits, and the reason that's recorded is true.
11. The reports agree with the tenants' leases.
12. A district where everyone is searching doesn't stall: no tenant's turn reads all of the vacancies, or all of a building's units.

## Other rules that a user would notice
- A parcel has one use, and its units are all alike. For mixed use, put two parcels on one spot.
- A cap is one amount for the parcel, not a percentage. It binds seekers who move in and a rebuilt building too, and isn't adjusted when the parcel is rebuilt for another use.
- A rent that's above a new cap stays until renewal, and then comes down.
- Budgets never change, and an owner doesn't cut the rent of a vacant unit, so a street can stay empty.
- A renewal can lower a rent as well as raise it.
- A lease that's signed or renewed in the quarter that clearing starts runs its full term, and construction waits for it.
- Clearing can't be called off, even by a later cap, and the parcel takes no other plan until it has reopened.
- Tenants who are displaced by rebuilding have no right to return, and no priority over other seekers.
- A building's influence, like a work's, lasts for good, even if the parcel is rebuilt again.
- `VacantUnits` includes the empty units of a building that's being cleared, though they aren't to let.
- A newcomer who never finds a unit is recorded as having left, but has no displacement.
