// Lemmas about the offers that are made to those who hold a right of return.

part of waterfront

// An offer changes one holder, and at most the first vacant unit of its parcel.
spec fn is_one_offer(
  id: TenantId,
  parcel: ParcelId,
  records: [Record],
  sites: [Site],
  new_records: [Record],
  new_sites: [Site],
) -> Bool {
  id < records.size
    and new_records.size == records.size
    and parcel < sites.size
    and new_sites.size == sites.size
    and records[id].status is :searching(_)
    and knows_its_first_vacancy(sites[parcel])
    and every other, record in records { other == id or identical(new_records[other], record) }
    and every other, site in sites { other == parcel or identical(new_sites[other], site) }
    and new_sites[parcel].building == sites[parcel].building
    and if new_records[id].status is :housed(lease) {
      lease.parcel == parcel
        and lease.unit < sites[parcel].occupants.size
        and lease.unit == sites[parcel].first_vacant
        and new_sites[parcel].occupants == sites[parcel].occupants.with_item_at(lease.unit, id)
    } else {
      new_sites[parcel].occupants == sites[parcel].occupants
    }
}

proof fn an_offer_keeps_the_leases(
  id: TenantId,
  parcel: ParcelId,
  records: [Record],
  sites: [Site],
  new_records: [Record],
  new_sites: [Site],
) {
  require is_one_offer(id, parcel, records, sites, new_records, new_sites)
  require leases_are_honored(records, sites), occupants_have_leases(records, sites)

  claim leases_are_honored(new_records, new_sites)
  claim occupants_have_leases(new_records, new_sites)
}

// An offer is made in its turn, and changes nothing for those who went before.
proof fn an_offer_goes_in_turn(
  id: TenantId,
  parcel: ParcelId,
  done: [TenantId],
  start: [Record],
  start_sites: [Site],
  records: [Record],
  sites: [Site],
  new_records: [Record],
  new_sites: [Site],
) {
  require is_one_offer(id, parcel, records, sites, new_records, new_sites),
    start.size == records.size,
    start_sites.size == sites.size
  require start[id].status is :searching(_)
  require held_right(start[id]) is some(loss) and loss.lease.parcel == parcel
  require sites[parcel].occupants.size == start_sites[parcel].building.units
  require every occupant in sites[parcel].occupants {
    if occupant is some(other) {
      other < records.size
        and (keeps_its_unit(start[other], records[other])
          or (is_offered_before(other, id, start) and last_right(records[other]) is :used))
    }
  }

  require every other in done {
    is_offered_before(other, id, start)
      and is_offered_in_turn(other, start, records, start_sites, sites)
  }

  require (last_right(new_records[id]) is :no_unit_left)
    == (sites[parcel].first_vacant == sites[parcel].occupants.size)
  require (last_right(new_records[id]) is :used) == (new_records[id].status is :housed(_))

  claim is_offered_in_turn(id, start, new_records, start_sites, new_sites)
  claim every other in done {
    is_offered_in_turn(other, start, new_records, start_sites, new_sites)
  }
}

// Who returned, and to which unit, can be read from the district before and after the whole
// quarter.
proof fn offers_show_at_the_end(
  start: District,
  renewed: District,
  opened: District,
  end: District,
) {
  spec now = end.quarter

  require renewed.records.size == start.records.size,
    opened.records.size == start.records.size,
    end.records.size == start.records.size
  require renewed.sites.size == start.sites.size,
    opened.sites.size == start.sites.size,
    end.sites.size == start.sites.size
  require every parcel, site in start.sites {
    renewed.sites[parcel].stage == site.stage and renewed.sites[parcel].building == site.building
  }

  require every id, record in renewed.records {
    (record.status is :housed(_)) == keeps_its_unit(start.records[id], end.records[id])
      and if record.status is :housed(_) {
        identical(opened.records[id], record) and identical(end.records[id], record)
      }
  }

  require every id, record in opened.records {
    if last_right(record) is :used and record.status is :housed(_) {
      identical(end.records[id], record)
    }
  }

  require every id, record in renewed.records {
    if last_right(record) is :held and last_right(opened.records[id]) is :used {
      is_due_an_offer(start.records[id], now, start.sites)
        and opened.records[id].status is :housed(_)
    }
  }

  require every id, record in start.records {
    if last_right(record) is :held { identical(renewed.records[id], record) }
  }

  require every id, record in opened.records {
    (last_right(record) is :held and last_right(end.records[id]) is :given_up)
      or last_right(end.records[id]) == last_right(record)
  }

  require every id, record in start.records {
    if is_due_an_offer(record, now, start.sites) { last_right(opened.records[id]) is not :held }
  }

  require offers_go_in_turn(renewed.records, opened.records, now, renewed.sites, opened.sites)

  claim offers_go_in_turn(start.records, end.records, now, start.sites, end.sites)

  prove every id, record in start.records {
    if is_due_an_offer(record, now, start.sites) {
      is_offered_in_turn(id, start.records, end.records, start.sites, end.sites)
    }
  } by {
    prove every parcel, site in opened.sites {
      every unit: Int {
        is_taken_before_offer(unit, end.sites[parcel], id, start.records, end.records)
          == is_taken_before_offer(unit, site, id, renewed.records, opened.records)
      }
    }
  }
}

// `rent_renewed`, for code that has only the one site.
spec fn renewal_in(site: Site, rent: Int) -> Int {
  asked = unit_rent(site.building, site)
  if site.rise_limit is some(limit) { min(asked, raised_by(rent, limit)) } else { asked }
}
