# Reviews

## 2027-01-07, at 8075b78
**No bug found.**

### What I tried
All of it went through the Go wrapper and a release build, from a module of its own.
- A new model, written in Go, on 40,000 generated districts of 160 calls each. Every error and all four reports agreed after every call. The districts had many ties, empty lots, no parcels, unknown ids, nuisances, the largest and smallest numbers, and plans that were called off and set again, under every mix of protections. The model follows README.md, so it can't show that a rule is a bad one.
- Ten years with about 190,000 tenants, in 3, 10,000 and 190,000 parcels, and with 760,000 in 40,000: left alone, priced out, waiting, rebuilt, called off, and called off again and again. Only the case in 6, below, was slow.
- 16 goroutines on one district, and 32 on districts of their own, also under the race detector. 20,000 districts open at once, 300,000 made and closed, and 120 cities in a row. Memory leveled off.
- README.md's example and the demo, which print what it says.
- Seven slips in a copy of the code, such as a call-off that keeps the plan's influence, or a boatyard let inland. The prover refused each. The generated C header lists the `every pub method` claims as "not proved", but they are: three of the slips broke only those.

### For the owner to decide
Each of these follows README.md or NOTES.md, but could hurt a tenant or mislead a workshop. The rules and "the six" are those of the ticket on calling off: leases of 4 quarters, a patience of 2, and six households who pay 1000 and have budgets of 1300.

1. **Calling off a plan and setting it again can cost holders their homes.** Take the six with the right of return, a plan for twelve homes at a base rent of 900, for nothing, in 2 quarters, and a lift of 40 that opens in quarter 2. Left alone, all six return in quarter 7, at 1260. Now call off the plan after quarter 3, and set the same one at once. Households 1, 5 and 2 have their one offer in quarter 4, for the old building, at 1400. That's too dear, so their rights end and they leave for good, as does household 3, who is priced out. The new building still opens in quarter 7, with ten homes empty that they could afford. This is also the only way to swap a plan during a clearing. Should a right carry over when the parcel is planned again before the offer?
2. **A rise limit doesn't protect a tenant who was displaced for a plan that's then called off,** unless it has a right of return. Take the six with a 5% limit and a lift of 40 from quarter 1, and call off after quarter 2. Their neighbors renew at 1050, but households 1 and 5 are asked 1400 for their own empty homes, and leave in quarter 4. With budgets of 1500 they move back into the same units, and pay 40% more.
3. **A boatyard can lose the shed that was saved.** Two boatyards fill two sheds, until quarters 2 and 8, with the right of return and a plan for homes. A workshop seeks from quarter 1. Call off after quarter 2. The first boatyard was given no right, so the workshop takes its shed in quarter 3, and it leaves in quarter 4.
4. **`AddResident` is refused after a call-off, though the ticket has the units to let again.** Take the six, turn on the right of return after quarter 2, and call off after quarter 3. Three units are vacant and only one tenant holds a right, but a resident gets `ErrHeldForReturn`. This is the open question in NOTES.md.
5. **A holder has to take any unit that it can afford.** One that paid 1000, with a budget of 2000, is moved to a home at 2000 and gives up its right, a quarter before it would have been offered its own parcel at 1000.
6. **Rebuilding a very large district is slow,** even if the plans have no influence. A building opening on every parcel takes 3 seconds for 50,000 parcels, 10 for 100,000 and 45 for 190,000. README.md warns of this, and it only matters if a parcel is a single house in a whole city.

I also tried these, which the owner's tickets or NOTES.md settle, and they behave as written: a resident's rent over the cap and the budget, a cap that's set during a clearing, a rent of 19 that never rises under a 5% limit, and a seeker who signs in the quarter that clearing starts.
