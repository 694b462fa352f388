// Lemmas that the rules of a quarter keep a protected tenant from harm.

part of waterfront

// The claims of `advance` that the lemmas below start from.
spec fn follows_the_rules(start: District, end: District) -> Bool {
  now = end.quarter
  end.records.size == start.records.size
    and end.sites.size == start.sites.size
    and offers_go_in_turn(start.records, end.records, now, start.sites, end.sites)
    and every parcel, site in start.sites {
      builds_on_time(site, end.sites[parcel], now)
        and builds_only_what_was_planned(site, end.sites[parcel])
    }
    and every id, before in start.records {
      after = end.records[id]
      is_treated_fairly(id, before, after, now, start.sites)
        and is_renewed_or_told_why(before, after, now, start.sites, end.sites)
        and signs_on_the_usual_terms(
          before,
          after,
          now + end.rules.lease_quarters,
          start.sites,
          end.sites,
        )
        and if is_due_an_offer(before, now, start.sites) {
          answers_its_offer(before, after, now, start.sites, end.sites)
        }
    }
}

// A tenant that was priced out, or had no unit or too dear an offer, can't come back as a seeker.
proof fn the_limit_holds(id: Int, start: District, end: District) {
  require 0 <= id < start.records.size, follows_the_rules(start, end)
  claim rises_within_the_limit(start.records[id], end.records[id], start.sites)
}

proof fn holders_go_first(id: Int, start: District, end: District) {
  require 0 <= id < start.records.size, follows_the_rules(start, end)
  claim nobody_goes_before(id, start.records, end.records)
}
