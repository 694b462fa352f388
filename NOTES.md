# Notes

## Open questions about the spec
- **Is a cap an amount or a percentage?** Here it's an amount: the most that any unit on a parcel may be let for. It binds new tenants and a rebuilt building too, so an owner can't escape it by emptying the place. A tool that wants a yearly percentage can set a new cap each year.
- **What if a rent is already above a new cap?** Rent changes only at renewal, so it stays until then, and then comes down to the cap.
- **May rebuilding break a lease?** Here it may not. Rebuilding starts with a notice, tenants go as their leases end, and the building comes down once it's empty.
- **The spec has no formulas** for appeal, rent, matching or the expected return. Those in README.md are our own, and haven't been fitted to a real city.

## Rules that must always hold
1. My rent changes only when my lease is renewed, and nobody puts me out before it ends.
2. If my parcel is protected, my rent never rises beyond its cap.
3. A boatyard is never put on a parcel without water access.
4. Every tenant occupies exactly one unit, is searching or is recorded as having left. No unit is let twice.
5. Whenever I lose my unit, the history says when and why.
6. I'm never signed up for a rent that's more than I can pay.

## Other rules that a user would notice
- A parcel has one use, and its units are all alike. For mixed use, put two parcels on one spot.
- A cap is one amount for the parcel, and isn't adjusted when the parcel is rebuilt for another use.
- Budgets never change, and an owner doesn't cut the rent of a vacant unit, so a street can stay empty.
- A renewal can lower a rent as well as raise it.
- A tenant takes the vacant unit with the lowest number.
- Clearing can't be called off, even by a later cap, and the parcel takes no other plan until it has reopened.
- Tenants who are displaced by rebuilding have no right to return, and no priority over other seekers.
- A building's influence, like a work's, lasts for good, even if the parcel is rebuilt again.
- `VacantUnits` includes the empty units of a building that's being cleared, though they aren't to let.
- A newcomer who never finds a unit is recorded as having left, but has no displacement.
