// What a call may do to a tenant, its lease and its history.

part of waterfront

// Compares one tenant before and after a call. `now` is the quarter after the call, and `sites` are
// the parcels before it.
spec fn is_treated_fairly(id: Int, before: Record, after: Record, now: Int, sites: [Site]) -> Bool {
  stays_the_same_tenant(before, after)
    and keeps_a_running_lease(before, after, now)
    and signs_within_limits(before, after, sites)
    and signs_nothing_where_clearing(before, after, sites)
    and keeps_its_history(before, after)
    and is_told_why(id, before, after, now, sites)
}

spec fn keeps_a_running_lease(before: Record, after: Record, now: Int) -> Bool {
  if before.status is :housed(lease) and lease.ends > now { identical(after, before) }
}

// A lease that's new or renewed is within the tenant's budget and the parcel's cap.
spec fn signs_within_limits(before: Record, after: Record, sites: [Site]) -> Bool {
  if after.status is :housed(lease) and after.status != before.status {
    lease.rent <= before.budget and is_within_cap(lease.rent, lease.parcel, sites)
  }
}

spec fn signs_nothing_where_clearing(before: Record, after: Record, sites: [Site]) -> Bool {
  if after.status is :housed(lease) and after.status != before.status {
    lease.parcel < sites.size and sites[lease.parcel].stage is not :clearing(_)
  }
}

spec fn is_within_cap(rent: Int, parcel: Int, sites: [Site]) -> Bool {
  0 <= parcel < sites.size and if sites[parcel].cap is some(cap) { rent <= cap }
}

spec fn stays_the_same_tenant(before: Record, after: Record) -> Bool {
  after.kind == before.kind
    and after.budget == before.budget
    and if before.status is :left(_) { identical(after, before) }
}

// No entry is lost, and all that can change is the outcome of a search that was going on, and a
// right that was held.
spec fn keeps_its_history(before: Record, after: Record) -> Bool {
  after.history.size >= before.history.size and every at, entry in before.history {
    after.history[at] == entry
      or (entry.outcome is :still_searching
        and is_same_loss(after.history[at], entry)
        and (entry.right is :held or after.history[at].right == entry.right))
  }
}

spec fn is_same_loss(a: Displacement, b: Displacement) -> Bool {
  a.tenant == b.tenant
    and a.quarter == b.quarter
    and a.lease == b.lease
    and a.appeal == b.appeal
    and a.cause == b.cause
}

// A tenant either keeps its unit, or gets one new entry that names the lease and a true cause.
spec fn is_told_why(id: Int, before: Record, after: Record, now: Int, sites: [Site]) -> Bool {
  :housed(lease) = before.status else return after.history.size == before.history.size
  if after.history.size == before.history.size {
    return after.status is :housed(kept) and kept.parcel == lease.parcel and kept.unit == lease.unit
  }

  if after.history.size != before.history.size + 1 { return false }
  entry = after.history[before.history.size]
  entry.tenant == id and entry.quarter == now and entry.lease == lease and match entry.cause {
    :priced_out(rent) => rent > before.budget and is_within_cap(rent, lease.parcel, sites)
    :rebuilding => lease.parcel < sites.size and sites[lease.parcel].stage is :clearing(_)
  }
}

spec fn is_spared_where_settled(before: Record, after: Record, sites: [Site]) -> Bool {
  every at, entry in after.history {
    if at >= before.history.size and entry.cause is :rebuilding {
      entry.lease.parcel < sites.size and sites[entry.lease.parcel].stage is not :settled
    }
  }
}

// Compares one tenant at the start and the end of the quarter `now`.
spec fn is_renewed_or_told_why(
  before: Record,
  after: Record,
  now: Int,
  start: [Site],
  end: [Site],
) -> Bool {
  :housed(lease) = before.status else return true
  if lease.ends > now { return true }
  if lease.parcel >= start.size or lease.parcel >= end.size { return false }

  rent = rent_renewed(lease, start, end)
  is_clearing = start[lease.parcel].stage is :clearing(_)
  if rent <= before.budget and not is_clearing {
    return after.history == before.history
      and after.status is :housed(kept)
      and kept.parcel == lease.parcel
      and kept.unit == lease.unit
  }

  if after.history.size != before.history.size + 1 { return false }
  entry = after.history[before.history.size]
  entry.appeal == end[lease.parcel].appeal and match entry.cause {
    :priced_out(asked) => asked == rent and not is_clearing
    :rebuilding => is_clearing
  }
}

// A lease that's new or renewed is for the full term. A seeker pays the asking rent, and a renewal
// or a return costs one renewal of the old lease.
spec fn signs_on_the_usual_terms(
  before: Record,
  after: Record,
  ends: Int,
  start: [Site],
  end: [Site],
) -> Bool {
  if after.status is :housed(lease) and after.status != before.status {
    lease.ends == ends
      and if before.status is :housed(ended) and after.history.size == before.history.size {
        lease.rent == rent_renewed(ended, start, end)
      } else if has_returned(before, after) and held_right(before) is some(loss) {
        lease.parcel == loss.lease.parcel and lease.rent == rent_renewed(loss.lease, start, end)
      } else {
        lease.rent == rent_asked(lease.parcel, start, end)
      }
  }
}

// However it came about, nobody who stays on a parcel, or comes back to it while holding a right,
// pays more than the limit above its last rent there.
spec fn rises_within_the_limit(before: Record, after: Record, sites: [Site]) -> Bool {
  :housed(lease) = after.status else return true
  last = lease_to_protect(before) else return true
  if lease.parcel == last.parcel
      and lease.parcel < sites.size
      and sites[lease.parcel].rise_limit is some(limit) {
    lease.rent <= last.rent or 100 * (lease.rent - last.rent) <= limit * last.rent
  }
}

spec fn lease_to_protect(record: Record) -> Lease? {
  if record.status is :housed(lease) { lease } else { held_right(record)?.lease }
}
