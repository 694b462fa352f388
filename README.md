# Who Stays on the Waterfront

A library, written in Stet and called from Go, that advances a redeveloping harbor district a quarter at a time.

## How a quarter goes
Money is in whole units of your currency, rents and budgets are for one quarter, and distances are in meters. There's no chance in it, so the same calls always give the same district.

1. **Appeal.** Buildings and public works that are due open. Each adds `lift × (reach − distance) / reach` to the appeal of the parcels within its reach, with the distance and the result rounded toward zero. A parcel's *asking rent* is `base rent × (100 + appeal) / 100`, rounded down, but never below 0 or above its cap.
2. **Renewal.** A lease that ends is renewed at the asking rent. If the parcel is being cleared, or that rent is over the tenant's budget, the tenant is displaced and starts searching at once.
3. **Matching.** Seekers take turns, longest search first and then by id. Each takes the most appealing vacancy that it can use and afford, with ties going to the cheapest and then by id. Households need homes, workshops need workspace, and boatyards need workspace with water access. A seeker who finds nothing tries for `Patience` more quarters, and then leaves for good.
4. **Rebuilding.** An owner with a plan compares the new building, fully let at today's appeal and under today's cap, with the rents that are being paid now. If there's a gain, and a year of it is at least `RequiredReturn` percent of the cost, the parcel starts *clearing*: no lease is signed or renewed. Once it's empty, which may be at once, construction starts.
