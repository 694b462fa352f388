// Who holds a right of return, and what becomes of it.

part of waterfront

// What became of the right that came with a tenant's last displacement.
spec fn last_right(record: Record) -> Right {
  if record.history.size > 0 { record.history[record.history.size - 1].right } else { :never_given }
}

// The displacement that gave a tenant its right, if it still holds one.
spec fn held_right(record: Record) -> Displacement? {
  if last_right(record) is :held { record.history[record.history.size - 1] } else { none }
}

spec fn has_returned(before: Record, after: Record) -> Bool {
  last_right(before) is :held and last_right(after) is :used
}

// Whoever holds a right is searching, so it's never recorded as having left.
spec fn searches_while_it_holds_a_right(record: Record) -> Bool {
  every at, entry in record.history {
    if entry.right is :held {
      at == record.history.size - 1 and record.status is :searching(_)
    }
  }
}

spec fn knows_its_right(record: Record) -> Bool {
  match held_right(record) {
    some(loss) => record.returns_to == some(loss.lease.parcel)
    none => record.returns_to is none
  }
}

spec fn knows_its_holders(parcel: Int, site: Site, records: [Record]) -> Bool {
  site.holders == records.count(record => record.returns_to is some(own) and own == parcel)
}

spec fn is_awaited(parcel: Int, records: [Record]) -> Bool {
  any record in records {
    held_right(record) is some(loss) and loss.lease.parcel == parcel
  }
}

// A holder can use the building that it will be offered, whether or not the plan is called off.
spec fn can_use_its_building(record: Record, sites: [Site]) -> Bool {
  parcel = record.returns_to else return true
  parcel < sites.size
    and suits(record.kind, sites[parcel])
    and if sites[parcel].stage is :clearing(plan) {
      would_suit(record.kind, plan.building, sites[parcel])
    }
}

// A right is to a building that's yet to open. That's so after every quarter, and until a plan is
// called off.
spec fn awaits_its_building(record: Record, sites: [Site]) -> Bool {
  parcel = record.returns_to else return true
  parcel < sites.size and sites[parcel].stage is :clearing(_) | :under_construction(_)
}

// Says whether a tenant holds a right to a building that's open in the quarter `now`. Either it's
// new, or its plan has just been called off.
spec fn is_due_an_offer(record: Record, now: Int, sites: [Site]) -> Bool {
  held_right(record) is some(loss)
    and loss.lease.parcel < sites.size
    and is_open(sites[loss.lease.parcel], now)
}

// A holder's one offer ends its right. It returns if there's a unit and it can pay the rent.
spec fn answers_its_offer(
  before: Record,
  after: Record,
  now: Int,
  start: [Site],
  end: [Site],
) -> Bool {
  loss = held_right(before) else return false
  match last_right(after) {
    :used => after.status is :housed(lease) and is_rehoused(after, lease, now)
    :too_dear(rent) => rent == rent_renewed(loss.lease, start, end) and rent > before.budget
    :no_unit_left => true
    :never_given | :held | :given_up => false
  }
}

// A right is given just when it's owed. Until its offer, it's only lost by taking a unit.
spec fn gets_and_keeps_its_right(before: Record, after: Record, now: Int, sites: [Site]) -> Bool {
  if is_due_an_offer(before, now, sites) { return true }
  is_displaced = after.history.size > before.history.size
  has_right = if is_displaced {
    is_owed_a_right(before, sites)
  } else {
    last_right(before) is :held
  }

  if has_right {
    last_right(after) == if after.status is :housed(_) { :given_up } else { :held }
  } else {
    last_right(after) == if is_displaced { :never_given } else { last_right(before) }
  }
}

spec fn is_owed_a_right(record: Record, sites: [Site]) -> Bool {
  record.status is :housed(lease)
    and lease.parcel < sites.size
    and sites[lease.parcel].has_right_of_return
    and sites[lease.parcel].stage is :clearing(plan)
    and would_suit(record.kind, plan.building, sites[lease.parcel])
}

// Of two holders, the earlier displaced has its offer first, with ties going by id.
spec fn is_offered_before(other: Int, id: Int, records: [Record]) -> Bool {
  0 <= other < records.size
    and 0 <= id < records.size
    and held_right(records[other]) is some(theirs)
    and held_right(records[id]) is some(own)
    and (theirs.quarter < own.quarter or (theirs.quarter == own.quarter and other < id))
}

// Only an old building can have such tenants when its offers are made.
spec fn keeps_its_unit(before: Record, after: Record) -> Bool {
  before.status is :housed(_) and after.history.size == before.history.size
}

// Says whether a unit was kept by its tenant, or went to a holder whose offer came before this
// one's.
spec fn is_taken_before_offer(
  unit: Int,
  site: Site,
  id: Int,
  before: [Record],
  after: [Record],
) -> Bool {
  0 <= unit < site.occupants.size
    and site.occupants[unit] is some(other)
    and other < min(before.size, after.size)
    and (keeps_its_unit(before[other], after[other])
      or (is_offered_before(other, id, before) and last_right(after[other]) is :used))
}

// A holder is offered the lowest unit that sitting tenants and earlier holders have left, if any.
spec fn is_offered_in_turn(
  id: Int,
  before: [Record],
  after: [Record],
  start: [Site],
  end: [Site],
) -> Bool {
  if not (0 <= id < before.size and id < after.size) { return false }
  loss = held_right(before[id]) else return false
  if loss.lease.parcel >= min(start.size, end.size) { return false }
  units = Int(start[loss.lease.parcel].building.units)
  site = end[loss.lease.parcel]
  if after[id].status is :housed(lease) and last_right(after[id]) is :used {
    every unit in 0..lease.unit { is_taken_before_offer(unit, site, id, before, after) }
  } else if last_right(after[id]) is :no_unit_left {
    every unit in 0..units { is_taken_before_offer(unit, site, id, before, after) }
  } else {
    any unit in 0..units { not is_taken_before_offer(unit, site, id, before, after) }
  }
}

spec fn offers_go_in_turn(
  before: [Record],
  after: [Record],
  now: Int,
  start: [Site],
  end: [Site],
) -> Bool {
  every id, record in before {
    if is_due_an_offer(record, now, start) { is_offered_in_turn(id, before, after, start, end) }
  }
}

// Whoever moves into a unit in a holder's building, with no right to it, comes after the holder's
// offer: the holder has a lower unit there, or couldn't pay.
spec fn nobody_goes_before(id: Int, before: [Record], after: [Record]) -> Bool {
  if not 0 <= id < before.size or after.size != before.size { return false }
  loss = held_right(before[id]) else return true
  every other, record in after {
    if record.status is :housed(theirs)
        and theirs.parcel == loss.lease.parcel
        and not keeps_its_unit(before[other], record)
        and held_right(before[other])?.lease.parcel != some(theirs.parcel) {
      last_right(after[id]) is :too_dear(_)
        or (after[id].status is :housed(own)
          and own.parcel == theirs.parcel
          and own.unit < theirs.unit)
    }
  }
}
