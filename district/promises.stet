// The terms of the district's claims. They're worded from NOTES.md, and call none of the rules.

part of waterfront

// Each lease is for a unit that exists, and that has this tenant in it.
spec fn leases_are_honored(records: [Record], sites: [Site]) -> Bool {
  every id, record in records {
    if record.status is :housed(lease) {
      lease.parcel < sites.size
        and lease.unit < sites[lease.parcel].occupants.size
        and sites[lease.parcel].occupants[lease.unit] == some(id)
    }
  }
}

// Whoever is in a unit has a lease for that unit, and so is in no other.
spec fn occupants_have_leases(records: [Record], sites: [Site]) -> Bool {
  every parcel, site in sites {
    every unit, occupant in site.occupants {
      if occupant is some(id) {
        id < records.size
          and records[id].status is :housed(lease)
          and lease.parcel == parcel
          and lease.unit == unit
      }
    }
  }
}

spec fn boatyards_are_on_the_water(records: [Record], sites: [Site]) -> Bool {
  every record in records {
    if record.kind is :boatyard and record.status is :housed(lease) {
      lease.parcel < sites.size and sites[lease.parcel].has_water_access
    }
  }
}

// The outcome of a tenant's last displacement agrees with where it is now.
spec fn history_is_up_to_date(record: Record) -> Bool {
  if record.history.size > 0 {
    match record.history[record.history.size - 1].outcome {
      :still_searching => record.status is :searching(_)
      :rehoused(_) => record.status is :housed(_)
      :left(departure) => record.status == :left(departure)
    }
  } else {
    true
  }
}

spec fn is_not_overdue(record: Record, now: Int) -> Bool {
  if record.status is :housed(lease) { lease.ends > now }
}

spec fn has_same_shoreline(before: [Site], after: [Site]) -> Bool {
  after.size == before.size
    and every parcel, site in before { after[parcel].has_water_access == site.has_water_access }
}

spec fn has_same_caps(before: [Site], after: [Site]) -> Bool {
  after.size == before.size and every parcel, site in before { after[parcel].cap == site.cap }
}

// Nothing differs that decides whether a lease is renewed, or for how much.
spec fn has_same_terms(before: [Site], after: [Site]) -> Bool {
  after.size == before.size and every parcel, site in before {
    after[parcel].cap == site.cap
      and after[parcel].stage == site.stage
      and after[parcel].building == site.building
      and after[parcel].appeal == site.appeal
  }
}

// Compares one tenant before and after a call. `now` is the quarter after the call, and `sites` are
// the parcels before it.
spec fn is_treated_fairly(id: Int, before: Record, after: Record, now: Int, sites: [Site]) -> Bool {
  stays_the_same_tenant(before, after)
    and keeps_a_running_lease(before, after, now)
    and signs_within_limits(before, after, sites)
    and keeps_its_history(before, after)
    and is_told_why(id, before, after, now, sites)
}

spec fn keeps_a_running_lease(before: Record, after: Record, now: Int) -> Bool {
  if before.status is :housed(lease) and lease.ends > now { identical(after, before) }
}

// A lease that's new or renewed is within the tenant's budget and the parcel's cap.
spec fn signs_within_limits(before: Record, after: Record, sites: [Site]) -> Bool {
  if after.status is :housed(lease) and after.status != before.status {
    lease.rent <= before.budget and is_within_cap(lease.rent, lease.parcel, sites)
  }
}

spec fn is_within_cap(rent: Int, parcel: Int, sites: [Site]) -> Bool {
  0 <= parcel < sites.size and if sites[parcel].cap is some(cap) { rent <= cap }
}

spec fn stays_the_same_tenant(before: Record, after: Record) -> Bool {
  after.kind == before.kind
    and after.budget == before.budget
    and if before.status is :left(_) { identical(after, before) }
}

// No entry is lost, and only the outcome of a search that was going on can change.
spec fn keeps_its_history(before: Record, after: Record) -> Bool {
  after.history.size >= before.history.size and every at, entry in before.history {
    after.history[at] == entry
      or (entry.outcome is :still_searching and is_same_loss(after.history[at], entry))
  }
}

spec fn is_same_loss(a: Displacement, b: Displacement) -> Bool {
  a.tenant == b.tenant
    and a.quarter == b.quarter
    and a.lease == b.lease
    and a.appeal == b.appeal
    and a.cause == b.cause
}

// A tenant either keeps its unit, or gets one new entry that names the lease and a true cause.
spec fn is_told_why(id: Int, before: Record, after: Record, now: Int, sites: [Site]) -> Bool {
  :housed(lease) = before.status else return after.history.size == before.history.size
  if after.history.size == before.history.size {
    return after.status is :housed(kept) and kept.parcel == lease.parcel and kept.unit == lease.unit
  }

  if after.history.size != before.history.size + 1 { return false }
  entry = after.history[before.history.size]
  entry.tenant == id and entry.quarter == now and entry.lease == lease and match entry.cause {
    :priced_out(rent) => rent > before.budget and is_within_cap(rent, lease.parcel, sites)
    :rebuilding => lease.parcel < sites.size and sites[lease.parcel].stage is :clearing(_)
  }
}

// What a building would earn in a quarter if it were fully let, at this site's appeal and cap.
spec fn earnings(building: Building, site: Site) -> Int {
  market = building.base_rent * max(100 + site.appeal, 0) / 100
  building.units * if site.cap is some(cap) and cap < market { cap } else { market }
}

spec fn pays(plan: Plan, standing: Building, site: Site, rules: Rules) -> Bool {
  yearly_gain = 4 * (earnings(plan.building, site) - earnings(standing, site))
  yearly_gain > 0 and 100 * yearly_gain >= rules.required_return * plan.cost
}

// This and those below compare one parcel before and after a call. An empty building goes from
// planned to under construction in one call, which counts as clearing too.
spec fn starts_clearing(before: Site, after: Site) -> Bool {
  after.stage is :clearing(_) | :under_construction(_) and before.stage is :settled | :planned(_)
}

spec fn clears_only_if_it_pays(before: Site, after: Site, rules: Rules) -> Bool {
  if starts_clearing(before, after) {
    before.stage is :planned(plan) and pays(plan, before.building, after, rules)
  }
}

spec fn clears_if_it_pays(before: Site, after: Site, rules: Rules) -> Bool {
  if before.stage is :planned(plan) and pays(plan, before.building, after, rules) {
    starts_clearing(before, after)
  }
}

// Whatever the formulas, nobody is put out for a building that has neither more units nor dearer.
spec fn is_not_cleared_for_less(before: Site, after: Site) -> Bool {
  if starts_clearing(before, after) and before.stage is :planned(plan) {
    plan.building.units > before.building.units
      or plan.building.base_rent > before.building.base_rent
  }
}

// The plan that was judged is the one that's carried out, and nothing else replaces a building.
spec fn builds_only_what_was_planned(before: Site, after: Site) -> Bool {
  match after.stage {
    :settled | :planned(_) => after.building == before.building
    :clearing(plan) => after.building == before.building and has_plan(before, plan)
    :under_construction(_) => match before.stage {
      :planned(plan) | :clearing(plan) => after.building == plan.building
      else => after.building == before.building
    }
  }
}

spec fn has_plan(site: Site, plan: Plan) -> Bool {
  site.stage is :planned(own) | :clearing(own) and own == plan
}
