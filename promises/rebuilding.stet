// The rules of rebuilding. `before` and `after` are one parcel, on either side of a call.

part of waterfront

// Whether a plan pays.

spec fn pays(plan: Plan, standing: Building, site: Site, rules: Rules) -> Bool {
  yearly_gain = 4 * (earnings(plan.building, site) - earnings(standing, site))
  yearly_gain > 0 and 100 * yearly_gain >= rules.required_return * plan.cost
}

// What a building would earn in a quarter if it were fully let.
spec fn earnings(building: Building, site: Site) -> Int {
  building.units * unit_rent(building, site)
}

// When clearing starts.

// An empty building goes from planned to under construction in one call, which counts as clearing
// too.
spec fn starts_clearing(before: Site, after: Site) -> Bool {
  after.stage is :clearing(_) | :under_construction(_) and before.stage is :settled | :planned(_)
}

spec fn clears_only_if_it_pays(before: Site, after: Site, rules: Rules) -> Bool {
  if starts_clearing(before, after) {
    before.stage is :planned(plan) and pays(plan, before.building, after, rules)
  }
}

spec fn clears_if_it_pays(before: Site, after: Site, rules: Rules) -> Bool {
  if before.stage is :planned(plan) and pays(plan, before.building, after, rules) {
    starts_clearing(before, after)
  }
}

// Whatever the formulas, nobody is put out for a building that has neither more units nor dearer.
spec fn is_not_cleared_for_less(before: Site, after: Site) -> Bool {
  if starts_clearing(before, after) and before.stage is :planned(plan) {
    is_larger_or_dearer(plan.building, before.building)
  }
}

spec fn is_larger_or_dearer(building: Building, standing: Building) -> Bool {
  building.units > standing.units or building.base_rent > standing.base_rent
}

// A plan that's set while a holder waits for its offer is judged at once, and has to keep the use
// of the standing building.
spec fn clearing_goes_on(
  parcel: Int,
  plan: Plan,
  sites: [Site],
  records: [Record],
  rules: Rules,
) -> Bool {
  0 <= parcel < sites.size
    and is_awaited(parcel, records)
    and plan.building.use == sites[parcel].building.use
    and pays(plan, sites[parcel].building, sites[parcel], rules)
}

// What's built, and when.

spec fn stays_settled(before: Site, after: Site) -> Bool {
  if before.stage is :settled {
    after.stage is :settled and after.building == before.building
  }
}

// The plan that was judged is the one that's carried out, and nothing else replaces a building.
spec fn builds_only_what_was_planned(before: Site, after: Site) -> Bool {
  match after.stage {
    :settled | :planned(_) => after.building == before.building
    :clearing(plan) => after.building == before.building and has_plan(before, plan)
    :under_construction(_) => match before.stage {
      :planned(plan) | :clearing(plan) => after.building == plan.building
      else => after.building == before.building
    }
  }
}

spec fn has_plan(site: Site, plan: Plan) -> Bool {
  site.stage is :planned(own) | :clearing(own) and own == plan
}

// Compares one parcel at the start and the end of the quarter `now`. No owner calls off a
// clearing, construction starts as soon as the parcel is empty, and it takes just as long as the
// plan says.
spec fn builds_on_time(before: Site, after: Site, now: Int) -> Bool {
  match before.stage {
    :settled => after.stage is :settled
    :planned(plan) => after.stage == before.stage or is_under_way(plan, after, now)
    :clearing(plan) => is_under_way(plan, after, now)
    :under_construction(opens) => after.stage == if opens <= now { :settled } else { before.stage }
  }
}

spec fn is_under_way(plan: Plan, site: Site, now: Int) -> Bool {
  match site.stage {
    :clearing(_) => any occupant in site.occupants { occupant is not none }
    :under_construction(opens) => opens == now + plan.quarters
    else => false
  }
}

spec fn is_due_to_open(site: Site, now: Int) -> Bool {
  site.stage is :under_construction(opens) and opens <= now
}
