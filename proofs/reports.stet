// Lemmas for the reports. Adding up by unit gives the same totals as adding up by tenant, and the
// sort of the history keeps its ties in the order of the tenants.

part of waterfront

spec fn rent_of_occupant(occupant: TenantId?, records: [Record]) -> Int {
  id = occupant else return 0
  if id < records.size and records[id].status is :housed(lease) { lease.rent } else { 0 }
}

spec fn is_in_first_units(record: Record, parcel: Int, units: Int) -> Bool {
  record.status is :housed(lease) and lease.parcel == parcel and lease.unit < units
}

spec fn rent_in_first_units(record: Record, parcel: Int, units: Int) -> Int {
  if is_in_first_units(record, parcel, units) { rent_paid_on(record, parcel) } else { 0 }
}

proof fn first_units_add_up(records: [Record], sites: [Site], parcel: Int, units: Int) {
  require leases_are_honored(records, sites), occupants_have_leases(records, sites)
  require 0 <= parcel < sites.size, 0 <= units <= sites[parcel].occupants.size
  claim units - sites[parcel].occupants[..units].count(occupant => occupant is none)
    == records.count(record => is_in_first_units(record, parcel, units))
  claim sites[parcel].occupants[..units].sum(occupant => rent_of_occupant(occupant, records))
    == records.sum(record => rent_in_first_units(record, parcel, units))
  decreases units

  if units == 0 { return }
  first_units_add_up(records, sites, parcel, units - 1)
  if sites[parcel].occupants[units - 1] is some(id) {
    sum_differs_at(
      records,
      id,
      record => rent_in_first_units(record, parcel, units),
      record => rent_in_first_units(record, parcel, units - 1),
    )
  }
}

proof fn parcel_adds_up(records: [Record], sites: [Site], parcel: Int) {
  require leases_are_honored(records, sites), occupants_have_leases(records, sites)
  require 0 <= parcel < sites.size
  claim sites[parcel].occupants.size - sites[parcel].occupants.count(occupant => occupant is none)
    == records.count(record => rents_on(record, parcel))
  claim sites[parcel].occupants.sum(occupant => rent_of_occupant(occupant, records))
    == records.sum(record => rent_paid_on(record, parcel))

  first_units_add_up(records, sites, parcel, sites[parcel].occupants.size)
}

proof fn first_parcels_add_up(records: [Record], sites: [Site], parcels: Int) {
  require leases_are_honored(records, sites), occupants_have_leases(records, sites)
  require 0 <= parcels <= sites.size
  claim sites[..parcels].sum(site => site.occupants.size)
    == sites[..parcels].sum(site => site.occupants.count(occupant => occupant is none))
      + records.count(record => record.status is :housed(lease) and lease.parcel < parcels)
  decreases parcels

  if parcels == 0 { return }
  first_parcels_add_up(records, sites, parcels - 1)
  parcel_adds_up(records, sites, parcels - 1)
}

proof fn histories_go_by_tenant(records: [Record], now: Int) {
  spec all = records.flat_map(record => record.history)

  require every id, record in records { history_is_in_order(id, record, now) }

  claim every entry in all { entry.tenant < records.size }
  claim every j in 0..all.size, i in 0..j {
    all[i].quarter != all[j].quarter or all[i].tenant < all[j].tenant
  }

  decreases records.size

  if records.size > 0 { histories_go_by_tenant(records[..records.size - 1], now) }
}
