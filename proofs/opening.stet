// Lemmas about the offers that are made to those who hold a right of return.

part of waterfront

proof fn an_offer_keeps_the_leases(
  id: TenantId,
  parcel: ParcelId,
  records: [Record],
  sites: [Site],
  new_records: [Record],
  new_sites: [Site],
) {
  require id < records.size, new_records.size == records.size
  require parcel < sites.size, new_sites.size == sites.size
  require leases_are_honored(records, sites), occupants_have_leases(records, sites)
  require records[id].status is :searching(_)
  require every other, record in records { other == id or identical(new_records[other], record) }
  require every other, site in sites { other == parcel or identical(new_sites[other], site) }
  require if new_records[id].status is :housed(lease) {
    lease.parcel == parcel
      and lease.unit < sites[parcel].occupants.size
      and sites[parcel].occupants[lease.unit] is none
      and new_sites[parcel].occupants == sites[parcel].occupants.with_item_at(lease.unit, id)
  } else {
    new_sites[parcel].occupants == sites[parcel].occupants
  }

  claim leases_are_honored(new_records, new_sites)
  claim occupants_have_leases(new_records, new_sites)
}
