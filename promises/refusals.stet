// When a call is refused. A library that refused everything would keep all of its other promises.

part of waterfront

spec fn refusal_of_resident(
  kind: Kind,
  tenancy: Tenancy,
  sites: [Site],
  records: [Record],
) -> Refusal? {
  if not 0 <= tenancy.parcel < sites.size { return :unknown_parcel }
  if tenancy.quarters_left == 0 { return :zero_quarters }
  if not suits(kind, sites[tenancy.parcel]) { return :unsuitable_parcel }
  if not is_to_let(sites[tenancy.parcel]) { return :no_vacant_unit }
  if is_awaited(tenancy.parcel, records) { return :held_for_return }
  none
}

spec fn refusal_of_plan(parcel: Int, plan: Plan, sites: [Site]) -> Refusal? {
  if not 0 <= parcel < sites.size { return :unknown_parcel }
  if plan.quarters == 0 { return :zero_quarters }
  if sites[parcel].stage is :clearing(_) | :under_construction(_) { return :already_rebuilding }
  none
}

spec fn refusal_of_calling_off(parcel: Int, sites: [Site]) -> Refusal? {
  if not 0 <= parcel < sites.size { return :unknown_parcel }
  if sites[parcel].stage is :under_construction(_) { return :already_demolished }
  none
}
