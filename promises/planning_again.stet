// What setting a plan does while a holder of a right of return is waiting for its offer.

part of waterfront

// The plan is judged at once, and has to keep the use of the standing building.
spec fn clearing_goes_on(
  parcel: Int,
  plan: Plan,
  sites: [Site],
  records: [Record],
  rules: Rules,
) -> Bool {
  0 <= parcel < sites.size
    and is_awaited(parcel, records)
    and plan.building.use == sites[parcel].building.use
    and pays(plan, sites[parcel].building, sites[parcel], rules)
}

// While a holder waits, calling off a clearing and at once setting the same plan leaves the whole
// district as it was, so long as that plan still pays. So it can change no later answer.
pub fn planning_again_changes_nothing(
  district: District,
  parcel: ParcelId,
  plan: Plan,
) -> ProofOnly<Bool> {
  proved require parcel < district.sites.size and is_awaited(parcel, district.records)
  proved require district.sites[parcel].stage == :clearing(plan) and plan.quarters > 0
  proved require pays(plan, district.sites[parcel].building, district.sites[parcel], district.rules)
  claim succeeds and result

  var after = district
  after.call_off_plan(parcel)
  after.set_plan(parcel, plan)
  proof_only(identical(after, district))
}
