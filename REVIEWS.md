# Reviews

The owner has decided every case in the two reviews of 2027-01-07. Cases 1 and 6 of the first, and 1 and 9 of the second, have been mended. The others stand as built.

## 2027-01-07, at 8075b78
**No bug found.**

### What I tried
All of it went through the Go wrapper and a release build, from a module of its own.
- A new model, written in Go, on 40,000 generated districts of 160 calls each. Every error and all four reports agreed after every call. The districts had many ties, empty lots, no parcels, unknown ids, nuisances, the largest and smallest numbers, and plans that were called off and set again, under every mix of protections. The model follows README.md, so it can't show that a rule is a bad one.
- Ten years with about 190,000 tenants, in 3, 10,000 and 190,000 parcels, and with 760,000 in 40,000: left alone, priced out, waiting, rebuilt, called off, and called off again and again. Only the case in 6, below, was slow.
- 16 goroutines on one district, and 32 on districts of their own, also under the race detector. 20,000 districts open at once, 300,000 made and closed, and 120 cities in a row. Memory leveled off.
- README.md's example and the demo, which print what it says.
- Seven slips in a copy of the code, such as a call-off that keeps the plan's influence, or a boatyard let inland. The prover refused each. The generated C header lists the `every pub method` claims as "not proved", but they are: three of the slips broke only those.

### For the owner to decide
Each of these follows README.md or NOTES.md, but could hurt a tenant or mislead a workshop. The rules and "the six" are those of the ticket on calling off: leases of 4 quarters, a patience of 2, and six households who pay 1000 and have budgets of 1300.

1. **Calling off a plan and setting it again can cost holders their homes.** Take the six with the right of return, a plan for twelve homes at a base rent of 900, for nothing, in 2 quarters, and a lift of 40 that opens in quarter 2. Left alone, all six return in quarter 7, at 1260. Now call off the plan after quarter 3, and set the same one at once. Households 1, 5 and 2 have their one offer in quarter 4, for the old building, at 1400. That's too dear, so their rights end and they leave for good, as does household 3, who is priced out. The new building still opens in quarter 7, with ten homes empty that they could afford. This is also the only way to swap a plan during a clearing. Should a right carry over when the parcel is planned again before the offer?
2. **A rise limit doesn't protect a tenant who was displaced for a plan that's then called off,** unless it has a right of return. Take the six with a 5% limit and a lift of 40 from quarter 1, and call off after quarter 2. Their neighbors renew at 1050, but households 1 and 5 are asked 1400 for their own empty homes, and leave in quarter 4. With budgets of 1500 they move back into the same units, and pay 40% more.
3. **A boatyard can lose the shed that was saved.** Two boatyards fill two sheds, until quarters 2 and 8, with the right of return and a plan for homes. A workshop seeks from quarter 1. Call off after quarter 2. The first boatyard was given no right, so the workshop takes its shed in quarter 3, and it leaves in quarter 4.
4. **`AddResident` is refused after a call-off, though the ticket has the units to let again.** Take the six, turn on the right of return after quarter 2, and call off after quarter 3. Three units are vacant and only one tenant holds a right, but a resident gets `ErrHeldForReturn`. This is the open question in NOTES.md.
5. **A holder has to take any unit that it can afford.** One that paid 1000, with a budget of 2000, is moved to a home at 2000 and gives up its right, a quarter before it would have been offered its own parcel at 1000.
6. **Rebuilding a very large district is slow,** even if the plans have no influence. A building opening on every parcel takes 3 seconds for 50,000 parcels, 10 for 100,000 and 45 for 190,000. README.md warns of this, and it only matters if a parcel is a single house in a whole city.

I also tried these, which the owner's tickets or NOTES.md settle, and they behave as written: a resident's rent over the cap and the budget, a cap that's set during a clearing, a rent of 19 that never rises under a 5% limit, and a seeker who signs in the quarter that clearing starts.

## 2027-01-07, again, at b8db64b
**No bug found.** I looked where the review above didn't.

### What I tried
All of it went through the Go wrapper and a release build.
- Seven changes that mustn't alter an answer, on each of 10,000 generated districts, with no model: the map moved to its far corner, the map turned, works added in reverse, works added at the last moment, protections too loose to bind, refused calls and overwritten reports, and empty lots with works that cancel out. The tenants, parcels and history stayed the same.
- The boundary with C: 1,000 memory limits, which stopped five different calls; one district used from 5,000 threads in turn; the address sanitizer, cgo's pointer checks and the profiler; and static, PIE and unoptimized builds. The demo runs on a stack of 96 KB. Too little memory or stack gave `ErrStopped`, and never a wrong answer.
- Three million quarters, the longest patience, and a holder who returns after a wait of 131,068 quarters.
- Cities whose rents and budgets vary, and whose appeal swings each quarter, with up to 8 million displacements.
- Every story in the demo, and the demo played for up to 30 years.
- Small districts played twice, with one thing changed, which gave most of the cases below.

### For the owner to decide
Each could hurt a tenant or mislead a workshop, though you could fairly have wanted it. Leases last 4 quarters, patience is 2 and the required return is 8%. "The promenade" is on the parcel's spot, with a lift of 40 and a reach of 200, from quarter 1.

1. **The demo stops just before its lesson on rise limits turns round.** After its 24 quarters, 12 households are gone with no protection, and none with the 3% limit and the right of return. After 40 quarters it's 14 with no protection and 15 with both, and after 80 it's 14 and 20. With caps it stays at none. Should the demo say so, or play longer?
2. **A cap can cause a demolition.** Two boatyards with budgets of 3000 fill two sheds at a base rent of 1800, until quarter 4, with the promenade. The plan is three homes at 1200, for 50,000. With no cap the plan waits, and both renew at 2520. With a cap of 1800, both are put out in quarter 4 and leave in quarter 6. That's your formula for the gain, but nothing warns of it.
3. **Who leaves can depend on the order in which tenants were added.** Two homes of equal appeal are to let at 1000 and 2000, and two seekers have budgets of 1000 and 3000. Add the poorer first, and both are housed. Add the richer first, and it takes the cheap home, and the other leaves in quarter 3. A tool that lists its tenants by income would tilt its answers. A newcomer who has searched for a quarter also goes before a resident who has just been priced out.
4. **A long promenade's lift depends on how finely it's drawn.** The Go comments say to make one of several works in a row. Along 400 meters, works like the promenade give the middle an appeal of 40 if they're 200 meters apart, and 400 if they're 20 apart. Sharing out the lift loses it to rounding: 60 meters away, one work of 40 adds 28, ten works of 4 add 20, and forty works of 1 add nothing. A reach of 0 is accepted, and adds nothing even on its own spot.
5. **One more vacant home can cost a holder its place in the district.** A household with a budget of 1300 pays 1000 until quarter 2, under a 5% limit and the right of return. Its parcel's plan is twelve homes at 1500, for 300,000, in 6 quarters, and it returns in quarter 8 at 1050. Now give an unprotected parcel a vacant home at 1000, and the same plan after quarter 1. The holder has to take that home in the quarter that its clearing starts, and so gives up its right. It's put out again in quarter 6, and leaves in quarter 8, as its own building opens empty.
6. **A tenant who is priced out in the quarter that clearing starts has no right of return,** as NOTES.md implies. Two households with budgets of 1300 fill two homes at 1000, until quarters 1 and 2, with the promenade and the right of return. The plan is that of 5, but at a base rent of 900. The first is priced out, and leaves in quarter 3. The second returns in quarter 8 at 1260, beside eleven empty homes.
7. **A process that plays many cities keeps much more memory than one needs.** With 190,000 tenants and 2 million displacements each, it holds 226 MB after the first is closed, and levels off near 2.9 GB. With 760,000 tenants it held 7.5 GB after four rounds, and was still growing. It isn't a leak, since malloc counts under 1 MB as in use. With `MALLOC_ARENA_MAX=1`, or the caller locked to one thread, the first case stays at 218 MB.
8. **README.md's times don't hold for every city of that size.** With varied rents and budgets, and every parcel rebuilt, ten years take 0.6 to 1.4 seconds with both protections, against 0.3 to 0.4 with neither. Is that "about as fast"? With leases of one quarter, a patience of 40 and appeal that swings, they take 1.1 to 2.3 seconds.
9. **A tool can't vendor the library, or read back a history that it saved as JSON.** README.md promises neither. After `go mod vendor`, its example no longer builds, for want of waterfront.h. `json.Marshal` writes the cause `Rebuilding` as `{}`, and `json.Unmarshal` refuses it.
