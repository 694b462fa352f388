// Lemmas about the offers that are made to those who hold a right of return.

part of waterfront

// An offer changes one holder, and at most the first vacant unit of its parcel.
spec fn is_one_offer(id: TenantId, before: District, after: District) -> Bool {
  if id >= before.records.size or after.records.size != before.records.size { return false }
  loss = held_right(before.records[id]) else return false
  parcel = loss.lease.parcel
  if parcel >= before.sites.size or after.sites.size != before.sites.size { return false }

  holder = after.records[id]
  site = before.sites[parcel]
  every other, record in before.records { other == id or identical(after.records[other], record) }
    and every other, same in before.sites { other == parcel or identical(after.sites[other], same) }
    and (last_right(holder) is :no_unit_left) == (site.first_vacant == site.occupants.size)
    and (last_right(holder) is :used) == (holder.status is :housed(_))
    and if holder.status is :housed(lease) {
      lease.parcel == parcel
        and lease.unit < site.occupants.size
        and lease.unit == site.first_vacant
        and after.sites[parcel].occupants == site.occupants.with_item_at(lease.unit, id)
    } else {
      after.sites[parcel].occupants == site.occupants
    }
}

// `start` is the district before any parcel reopens. By `now`, the holders in `done` have had their
// offers in turn, and no other tenant has changed.
spec fn are_offered_so_far(done: [TenantId], start: District, now: District) -> Bool {
  now.records.size == start.records.size
    and every id, before in start.records {
      if done.has(id) {
        had_its_offer(id, before, now.records[id], start.quarter, start.rules, start.sites)
      } else {
        identical(now.records[id], before)
      }
    }
    and every id in done {
      is_offered_in_turn(id, start.records, now.records, start.sites, now.sites)
    }
}

// An offer is made in its turn, and changes nothing for those who went before.
proof fn an_offer_goes_in_turn(
  id: TenantId,
  done: [TenantId],
  start: District,
  before: District,
  after: District,
) {
  spec now = start.quarter

  require are_offered_so_far(done, start, before), is_one_offer(id, before, after)
  require has_reopened(start.sites, before.sites, now)
  require is_due_an_offer(start.records[id], now, start.sites)
  require every other in done { is_offered_before(other, id, start.records) }
  require had_its_offer(id, before.records[id], after.records[id], now, start.rules, before.sites)

  claim had_its_offer(id, start.records[id], after.records[id], now, start.rules, start.sites)
  claim is_offered_in_turn(id, start.records, after.records, start.sites, after.sites)
  claim every other in done {
    is_offered_in_turn(other, start.records, after.records, start.sites, after.sites)
  }

  prove identical(before.records[id], start.records[id])

  // Whoever has a unit never lost it, or has just returned.
  prove every other, record in before.records {
    if record.status is :housed(_) {
      keeps_its_unit(start.records[other], record)
        or (is_offered_before(other, id, start.records) and last_right(record) is :used)
    }
  }
}

// Who returned, and to which unit, can be read from the district before and after the whole
// quarter.
proof fn offers_show_at_the_end(
  start: District,
  renewed: District,
  opened: District,
  end: District,
) {
  spec now = end.quarter

  require renewed.records.size == start.records.size,
    opened.records.size == start.records.size,
    end.records.size == start.records.size
  require renewed.sites.size == start.sites.size,
    opened.sites.size == start.sites.size,
    end.sites.size == start.sites.size
  require every parcel, site in start.sites {
    renewed.sites[parcel].stage == site.stage and renewed.sites[parcel].building == site.building
  }

  require every id, record in renewed.records {
    (record.status is :housed(_)) == keeps_its_unit(start.records[id], end.records[id])
      and if record.status is :housed(_) {
        identical(opened.records[id], record) and identical(end.records[id], record)
      }
  }

  require every id, record in opened.records {
    if last_right(record) is :used and record.status is :housed(_) {
      identical(end.records[id], record)
    }
  }

  require every id, record in renewed.records {
    if last_right(record) is :held and last_right(opened.records[id]) is :used {
      is_due_an_offer(start.records[id], now, start.sites)
        and opened.records[id].status is :housed(_)
    }
  }

  require every id, record in start.records {
    if last_right(record) is :held { identical(renewed.records[id], record) }
  }

  require every id, record in opened.records {
    (last_right(record) is :held and last_right(end.records[id]) is :given_up)
      or last_right(end.records[id]) == last_right(record)
  }

  require every id, record in start.records {
    if is_due_an_offer(record, now, start.sites) { last_right(opened.records[id]) is not :held }
  }

  require offers_go_in_turn(renewed.records, opened.records, now, renewed.sites, opened.sites)

  claim offers_go_in_turn(start.records, end.records, now, start.sites, end.sites)

  prove every id, record in start.records {
    if is_due_an_offer(record, now, start.sites) {
      is_offered_in_turn(id, start.records, end.records, start.sites, end.sites)
    }
  } by {
    prove every parcel, site in opened.sites {
      every unit: Int {
        is_taken_before_offer(unit, end.sites[parcel], id, start.records, end.records)
          == is_taken_before_offer(unit, site, id, renewed.records, opened.records)
      }
    }
  }
}
