# Notes

## Open questions about the spec
- **Is a cap an amount or a percentage?** Here it's an amount: the most that any unit on a parcel may be let for. It binds new tenants and a rebuilt building too, so an owner can't escape it by emptying the place. A tool that wants a yearly percentage can set a new cap each year.
- **What if a rent is already above a new cap?** Rent changes only at renewal, so it stays until then, and then comes down to the cap.
- **May rebuilding break a lease?** Here it may not. Rebuilding starts with a notice, tenants go as their leases end, and the building comes down once it's empty.
- **The spec has no formulas** for appeal, rent, matching or the expected return. Those in README.md are our own, and haven't been fitted to a real city.

## Rules that must always hold
1. My rent changes only when my lease is renewed, and nobody puts me out before it ends.
2. If my parcel is protected, my rent never rises beyond its cap.
3. A boatyard is never put on a parcel without water access.
4. Every tenant occupies exactly one unit, is searching or is recorded as having left. No unit is let twice.
5. Whenever I lose my unit, the history says when and why.
6. I'm never signed up for a rent that's more than I can pay.
