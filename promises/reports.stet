// What the reports say. Occupancy and rents are counted from the tenants' own leases.

part of waterfront

spec fn describes_parcel(report: ParcelReport, parcel: Int, site: Site, records: [Record]) -> Bool {
  report.stage == site.stage
    and report.use == site.building.use
    and report.units == standing_units(site)
    and report.occupied == records.count(record => rents_on(record, parcel))
    and report.rent_roll == records.sum(record => rent_paid_on(record, parcel))
    and report.appeal == site.appeal
    and report.asking_rent == unit_rent(site.building, site)
    and report.cap == site.cap
    and report.rise_limit == site.rise_limit
    and report.has_right_of_return == site.has_right_of_return
}

spec fn rents_on(record: Record, parcel: Int) -> Bool {
  record.status is :housed(lease) and lease.parcel == parcel
}

spec fn rent_paid_on(record: Record, parcel: Int) -> Int {
  if record.status is :housed(lease) and lease.parcel == parcel { lease.rent } else { 0 }
}

// Every tenant is counted once, and every unit is either let or vacant.
spec fn describes_district(summary: Summary, now: Int, records: [Record], sites: [Site]) -> Bool {
  summary.quarter == now
    and summary.housed == records.count(record => record.status is :housed(_))
    and summary.searching == records.count(record => record.status is :searching(_))
    and summary.left == records.count(record => record.status is :left(_))
    and summary.housed + summary.searching + summary.left == records.size
    and summary.housed + summary.vacant_units == sites.sum(site => standing_units(site))
}

// The history goes by quarter and then by tenant, and no entry is repeated.
spec fn is_listed_before(a: Displacement, b: Displacement) -> Bool {
  a.quarter < b.quarter or (a.quarter == b.quarter and a.tenant < b.tenant)
}
