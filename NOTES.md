# Notes

## Open questions about the spec
None.

## Rules that must always hold
1. My rent changes only when my lease is renewed, and nobody puts me out before it ends.
2. If my parcel is protected, my rent never rises beyond its cap.
3. A boatyard is never put on a parcel without water access.
4. Every tenant occupies exactly one unit, is searching or is recorded as having left. No unit is let twice.
5. Whenever I lose my unit, the history says when and why.
6. I'm never signed up for a rent that's more than I can pay.
7. Clearing starts only when the new building would out-earn the standing one by the required return, both fully let.
8. If I can pay the asking rent and my parcel isn't being cleared, my lease is renewed, at that rent and for the full term.
9. I'm only put in a building that's for my kind of tenant, and never in one that's being cleared.
10. I leave only when my patience is spent and no vacancy fits, and the reason that's recorded is true.
11. The reports agree with the tenants' leases.

## Other rules that a user would notice
- A parcel has one use, and its units are all alike. For mixed use, put two parcels on one spot.
- A cap is one amount for the parcel, not a percentage. It binds new tenants and a rebuilt building too, and isn't adjusted when the parcel is rebuilt for another use.
- A rent that's above a new cap stays until renewal, and then comes down.
- Budgets never change, and an owner doesn't cut the rent of a vacant unit, so a street can stay empty.
- A renewal can lower a rent as well as raise it.
- A tenant takes the vacant unit with the lowest number.
- A lease that's signed or renewed in the quarter that clearing starts runs its full term, and construction waits for it.
- Clearing can't be called off, even by a later cap, and the parcel takes no other plan until it has reopened.
- Tenants who are displaced by rebuilding have no right to return, and no priority over other seekers.
- A building's influence, like a work's, lasts for good, even if the parcel is rebuilt again.
- `VacantUnits` includes the empty units of a building that's being cleared, though they aren't to let.
- A newcomer who never finds a unit is recorded as having left, but has no displacement.
