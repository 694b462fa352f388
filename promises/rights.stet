// Who holds a right of return, and what becomes of it.

part of waterfront

// What became of the right that came with a tenant's last displacement.
spec fn last_right(record: Record) -> Right {
  if record.history.size > 0 { record.history[record.history.size - 1].right } else { :never_given }
}

// The displacement that gave a tenant its right, if it still holds one.
spec fn held_right(record: Record) -> Displacement? {
  if last_right(record) is :held { record.history[record.history.size - 1] } else { none }
}

spec fn has_returned(before: Record, after: Record) -> Bool {
  last_right(before) is :held and last_right(after) is :used
}

// Whoever holds a right is searching, so it's never recorded as having left.
spec fn searches_while_it_holds_a_right(record: Record) -> Bool {
  every at, entry in record.history {
    if entry.right is :held {
      at == record.history.size - 1 and record.status is :searching(_)
    }
  }
}

spec fn knows_its_right(record: Record) -> Bool {
  match held_right(record) {
    some(loss) => record.returns_to == some(loss.lease.parcel)
    none => record.returns_to is none
  }
}

// A right is to a building that's yet to open, and that its holder can use.
spec fn awaits_its_building(record: Record, sites: [Site]) -> Bool {
  parcel = record.returns_to else return true
  parcel < sites.size and match sites[parcel].stage {
    :clearing(plan) => would_suit(record.kind, plan.building, sites[parcel])
    :under_construction(_) => suits(record.kind, sites[parcel])
    :settled | :planned(_) => false
  }
}

// Says whether a tenant holds a right to a building that opens in the quarter `now`.
spec fn is_due_an_offer(record: Record, now: Int, sites: [Site]) -> Bool {
  held_right(record) is some(loss)
    and loss.lease.parcel < sites.size
    and is_due_to_open(sites[loss.lease.parcel], now)
}

// A holder's one offer ends its right. It returns if there's a unit and it can pay the rent.
spec fn answers_its_offer(
  before: Record,
  after: Record,
  now: Int,
  start: [Site],
  end: [Site],
) -> Bool {
  loss = held_right(before) else return false
  match last_right(after) {
    :used => after.status is :housed(lease) and is_rehoused(after, lease, now)
    :too_dear(rent) => rent == rent_renewed(loss.lease, start, end) and rent > before.budget
    :no_unit_left => true
    :never_given | :held | :given_up => false
  }
}
