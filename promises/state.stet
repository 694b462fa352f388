// What's true of a district between any two calls.
//
// The files in this folder hold the terms of the district's claims. They're worded from NOTES.md
// and README.md, and call none of the code that they check.

part of waterfront

// Each lease is for a unit that exists, and that has this tenant in it.
spec fn leases_are_honored(records: [Record], sites: [Site]) -> Bool {
  every id, record in records {
    if record.status is :housed(lease) {
      lease.parcel < sites.size
        and lease.unit < sites[lease.parcel].occupants.size
        and sites[lease.parcel].occupants[lease.unit] == some(id)
    }
  }
}

// Whoever is in a unit has a lease for that unit, and so is in no other.
spec fn occupants_have_leases(records: [Record], sites: [Site]) -> Bool {
  every parcel, site in sites {
    every unit, occupant in site.occupants {
      if occupant is some(id) {
        id < records.size
          and records[id].status is :housed(lease)
          and lease.parcel == parcel
          and lease.unit == unit
      }
    }
  }
}

spec fn boatyards_are_on_the_water(records: [Record], sites: [Site]) -> Bool {
  every record in records {
    if record.kind is :boatyard and record.status is :housed(lease) {
      lease.parcel < sites.size and sites[lease.parcel].has_water_access
    }
  }
}

spec fn tenants_are_in_suitable_buildings(records: [Record], sites: [Site]) -> Bool {
  every record in records {
    if record.status is :housed(lease) {
      lease.parcel < sites.size and suits(record.kind, sites[lease.parcel])
    }
  }
}

// Households need homes, workshops need workspace, and boatyards need workspace with water access.
spec fn suits(kind: Kind, site: Site) -> Bool { would_suit(kind, site.building, site) }

spec fn would_suit(kind: Kind, building: Building, site: Site) -> Bool {
  (kind is :household) == (building.use is :homes)
    and if kind is :boatyard { site.has_water_access }
}

// A building that stands has all of its units, and one that's being built has none yet.
spec fn standing_units(site: Site) -> Int {
  if site.stage is :under_construction(_) { 0 } else { site.building.units }
}

spec fn has_its_units(site: Site) -> Bool { site.occupants.size == standing_units(site) }

spec fn knows_its_first_vacancy(site: Site) -> Bool {
  first = site.first_vacant
  first <= site.occupants.size
    and every unit in 0..first { site.occupants[unit] is not none }
    and if first < site.occupants.size { site.occupants[first] is none }
}

spec fn is_lowest_vacancy(lease: Lease, sites: [Site]) -> Bool {
  lease.parcel < sites.size
    and sites[lease.parcel].occupants.find_where(occupant => occupant is none) == some(lease.unit)
}

spec fn is_to_let(site: Site) -> Bool {
  site.stage is :settled | :planned(_) and any occupant in site.occupants { occupant is none }
}

// The outcome of a tenant's last displacement agrees with where it is now.
spec fn history_is_up_to_date(record: Record) -> Bool {
  if record.history.size > 0 {
    match record.history[record.history.size - 1].outcome {
      :still_searching => record.status is :searching(_)
      :rehoused(_) => record.status is :housed(_)
      :left(departure) => record.status == :left(departure)
    }
  } else {
    true
  }
}

// A tenant's entries are its own, at most one a quarter, and oldest first. The latest isn't in the
// future, and came before the end of any lease that it has now.
spec fn history_is_in_order(id: Int, record: Record, now: Int) -> Bool {
  history = record.history
  every j in 0..history.size, i in 0..j { history[i].quarter < history[j].quarter }
    and every entry in history {
      entry.tenant == id
        and entry.quarter <= now
        and if record.status is :housed(lease) { entry.quarter < lease.ends }
    }
}

spec fn is_not_overdue(record: Record, now: Int) -> Bool {
  if record.status is :housed(lease) { lease.ends > now }
}
