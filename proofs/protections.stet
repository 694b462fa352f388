// Lemmas that the rules of a quarter keep a protected tenant from harm.

part of waterfront

// The claims of `advance` that the lemmas below start from.
spec fn follows_the_rules(start: District, end: District) -> Bool {
  now = end.quarter
  end.records.size == start.records.size
    and end.sites.size == start.sites.size
    and offers_go_in_turn(start.records, end.records, now, start.sites, end.sites)
    and every parcel, site in start.sites { builds_on_time(site, end.sites[parcel], now) }
    and every id, before in start.records {
      after = end.records[id]
      is_treated_fairly(id, before, after, now, start.sites)
        and is_renewed_or_told_why(before, after, now, start.sites, end.sites)
        and signs_on_the_usual_terms(
          before,
          after,
          now + end.rules.lease_quarters,
          start.sites,
          end.sites,
        )
        and if is_due_an_offer(before, now, start.sites) {
          answers_its_offer(before, after, now, start.sites, end.sites)
        }
    }
}

proof fn raises_by_no_more(rent: Int, percent: Int) {
  require percent >= 0
  claim raised_by(rent, percent) <= rent
    or 100 * (raised_by(rent, percent) - rent) <= percent * rent
}

// A tenant that was priced out, or had no unit or too dear an offer, can't come back as a seeker.
proof fn the_limit_holds(id: Int, start: District, end: District) {
  require 0 <= id < start.records.size, follows_the_rules(start, end)
  claim rises_within_the_limit(start.records[id], end.records[id], start.sites)

  spec before = start.records[id]
  spec after = end.records[id]
  :housed(lease) = after.status else return
  last = lease_to_protect(before) else return
  if lease.parcel != last.parcel or after.status == before.status { return }
  limit = start.sites[lease.parcel].rise_limit else return
  if before.status is not :housed(_) {
    prove is_due_an_offer(before, end.quarter, start.sites)
    prove is_offered_in_turn(id, start.records, end.records, end.sites)
    prove not went_to_an_earlier_holder(
      lease.unit,
      end.sites[lease.parcel],
      id,
      start.records,
      end.records,
    )
    prove last_right(after) is :used
  }

  prove lease.rent == rent_renewed(last, start.sites, end.sites)
  raises_by_no_more(last.rent, limit)
}

proof fn holders_go_first(id: Int, start: District, end: District) {
  require 0 <= id < start.records.size, follows_the_rules(start, end)
  claim nobody_goes_before(id, start.records, end.records)

  loss = held_right(start.records[id]) else return
  spec parcel = loss.lease.parcel
  prove every other, record in end.records {
    if record.status is :housed(theirs)
        and theirs.parcel == parcel
        and record.status != start.records[other].status
        and held_right(start.records[other])?.lease.parcel != some(parcel) {
      is_due_an_offer(start.records[id], end.quarter, start.sites)
        and not went_to_an_earlier_holder(
          theirs.unit,
          end.sites[parcel],
          id,
          start.records,
          end.records,
        )
    }
  }
}
