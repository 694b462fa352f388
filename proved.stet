// Claims about several calls in a row.
//
// A claim can't make a call that edits a district, so each is a function that makes the real calls
// and claims that its result is true. Nothing runs it. It's `pub` so that it's proved for every
// input that meets its requirements, and its result is `ProofOnly` because only a proof can use
// `identical`.

part of waterfront

// While a holder waits, calling off a clearing and at once setting the same plan leaves the whole
// district as it was, so long as that plan still pays. So it can change no later answer.
pub fn planning_again_changes_nothing(
  district: District,
  parcel: ParcelId,
  plan: Plan,
) -> ProofOnly<Bool> {
  proved require parcel < district.sites.size and is_awaited(parcel, district.records)
  proved require district.sites[parcel].stage == :clearing(plan) and plan.quarters > 0
  proved require pays(plan, district.sites[parcel].building, district.sites[parcel], district.rules)
  claim succeeds and result

  var after = district
  after.call_off_plan(parcel)
  after.set_plan(parcel, plan)
  proof_only(identical(after, district))
}
