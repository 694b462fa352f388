// What a call may do to a parcel.

part of waterfront

spec fn has_same_map(before: [Site], after: [Site]) -> Bool {
  after.size == before.size and every parcel, site in before {
    after[parcel].at == site.at and after[parcel].has_water_access == site.has_water_access
  }
}

spec fn has_same_caps(before: [Site], after: [Site]) -> Bool {
  after.size == before.size and every parcel, site in before { after[parcel].cap == site.cap }
}

spec fn is_protected_alike(before: Site, after: Site) -> Bool {
  after.cap == before.cap
    and after.rise_limit == before.rise_limit
    and after.has_right_of_return == before.has_right_of_return
}

spec fn has_same_protections(before: [Site], after: [Site]) -> Bool {
  after.size == before.size
    and every parcel, site in before { is_protected_alike(site, after[parcel]) }
}

// Nothing differs that decides whether a lease is renewed, or for how much.
spec fn has_same_terms(before: [Site], after: [Site]) -> Bool {
  after.size == before.size and every parcel, site in before {
    is_protected_alike(site, after[parcel])
      and after[parcel].stage == site.stage
      and after[parcel].building == site.building
      and after[parcel].appeal == site.appeal
  }
}

// What one unit of a building would be let for, at this site's appeal and cap.
spec fn unit_rent(building: Building, site: Site) -> Int {
  rent_formula(building.base_rent, site.appeal, site.cap)
}

spec fn rent_formula(base_rent: Int, appeal: Int, limit: u32?) -> Int {
  opaque
  market = base_rent * max(100 + appeal, 0) / 100
  if limit is some(cap) and cap < market { cap } else { market }
}

// What a building would earn in a quarter if it were fully let.
spec fn earnings(building: Building, site: Site) -> Int {
  building.units * unit_rent(building, site)
}

// A parcel's asking rent in the quarter between `start` and `end`. Works open before any lease is
// signed, and buildings come down after, so the appeal is the end's and the building the start's.
spec fn rent_asked(parcel: Int, start: [Site], end: [Site]) -> Int {
  if not (0 <= parcel < start.size and parcel < end.size) { return 0 }
  unit_rent(start[parcel].building, end[parcel])
}

// What one renewal of a lease costs in the quarter between `start` and `end`.
spec fn rent_renewed(lease: Lease, start: [Site], end: [Site]) -> Int {
  asked = rent_asked(lease.parcel, start, end)
  if lease.parcel < start.size and start[lease.parcel].rise_limit is some(limit) {
    min(asked, raised_by(lease.rent, limit))
  } else {
    asked
  }
}

spec fn raised_by(rent: Int, percent: Int) -> Int {
  opaque
  rent * (100 + percent) / 100
}

spec fn pays(plan: Plan, standing: Building, site: Site, rules: Rules) -> Bool {
  yearly_gain = 4 * (earnings(plan.building, site) - earnings(standing, site))
  yearly_gain > 0 and 100 * yearly_gain >= rules.required_return * plan.cost
}

// This and those below compare one parcel before and after a call. An empty building goes from
// planned to under construction in one call, which counts as clearing too.
spec fn starts_clearing(before: Site, after: Site) -> Bool {
  after.stage is :clearing(_) | :under_construction(_) and before.stage is :settled | :planned(_)
}

spec fn clears_only_if_it_pays(before: Site, after: Site, rules: Rules) -> Bool {
  if starts_clearing(before, after) {
    before.stage is :planned(plan) and pays(plan, before.building, after, rules)
  }
}

spec fn clears_if_it_pays(before: Site, after: Site, rules: Rules) -> Bool {
  if before.stage is :planned(plan) and pays(plan, before.building, after, rules) {
    starts_clearing(before, after)
  }
}

// Whatever the formulas, nobody is put out for a building that has neither more units nor dearer.
spec fn is_not_cleared_for_less(before: Site, after: Site) -> Bool {
  if starts_clearing(before, after) and before.stage is :planned(plan) {
    is_larger_or_dearer(plan.building, before.building)
  }
}

spec fn is_larger_or_dearer(building: Building, standing: Building) -> Bool {
  building.units > standing.units or building.base_rent > standing.base_rent
}

// The plan that was judged is the one that's carried out, and nothing else replaces a building.
spec fn builds_only_what_was_planned(before: Site, after: Site) -> Bool {
  match after.stage {
    :settled | :planned(_) => after.building == before.building
    :clearing(plan) => after.building == before.building and has_plan(before, plan)
    :under_construction(_) => match before.stage {
      :planned(plan) | :clearing(plan) => after.building == plan.building
      else => after.building == before.building
    }
  }
}

spec fn stays_settled(before: Site, after: Site) -> Bool {
  if before.stage is :settled {
    after.stage is :settled and after.building == before.building
  }
}

spec fn has_plan(site: Site, plan: Plan) -> Bool {
  site.stage is :planned(own) | :clearing(own) and own == plan
}

spec fn is_due_to_open(site: Site, now: Int) -> Bool {
  site.stage is :under_construction(opens) and opens <= now
}

// An empty building may come down.
spec fn has_same_occupants(before: Site, after: Site) -> Bool {
  after.occupants == before.occupants
    or (after.occupants.size == 0 and every occupant in before.occupants { occupant is none })
}

spec fn is_as_given(site: Site, parcel: Parcel) -> Bool {
  site.at == parcel.at
    and site.has_water_access == parcel.has_water_access
    and site.building == parcel.building
    and site.appeal == 0
    and site.cap is none
    and site.rise_limit is none
    and not site.has_right_of_return
    and site.stage is :settled
}

// Compares one parcel at the start and the end of the quarter `now`. No owner calls off a
// clearing, construction starts as soon as the parcel is empty, and it takes just as long as the
// plan says.
spec fn builds_on_time(before: Site, after: Site, now: Int) -> Bool {
  match before.stage {
    :settled => after.stage is :settled
    :planned(plan) => after.stage == before.stage or is_under_way(plan, after, now)
    :clearing(plan) => is_under_way(plan, after, now)
    :under_construction(opens) => after.stage == if opens <= now { :settled } else { before.stage }
  }
}

spec fn is_under_way(plan: Plan, site: Site, now: Int) -> Bool {
  match site.stage {
    :clearing(_) => any occupant in site.occupants { occupant is not none }
    :under_construction(opens) => opens == now + plan.quarters
    else => false
  }
}
