// Rebuilding: the owner's decision, the clearing of the old building and the work on the new one.

part of waterfront

const quarters_per_year = 4

// All that the last step of a quarter may do to a parcel.
spec fn is_rebuilt_by_the_rules(before: Site, after: Site, now: Int, rules: Rules) -> Bool {
  is_protected_alike(before, after)
    and after.appeal == before.appeal
    and has_same_occupants(before, after)
    and clears_only_if_it_pays(before, after, rules)
    and clears_if_it_pays(before, after, rules)
    and builds_only_what_was_planned(before, after)
    and builds_on_time(before, after, now)
}

fn District.start_rebuilding(edit self) {
  proved require every site in @sites { not is_due_to_open(site, @quarter) }
  proved require every record in @records { awaits_its_building(record, @sites) }
  claim identical(@records, old @records) and @quarter == old @quarter
  claim every parcel, before in old @sites {
    is_rebuilt_by_the_rules(before, @sites[parcel], @quarter, @rules)
  }

  claim @unopened_works == old @unopened_works + works_begun(old @sites, @sites)

  for parcel in 0..@sites.size {
    invariant every other, before in old @sites {
      if other < parcel {
        is_rebuilt_by_the_rules(before, @sites[other], @quarter, @rules)
      } else {
        identical(@sites[other], before)
      }
    }

    @rebuild(parcel)
  }
}

fn District.rebuild(edit self, parcel: ParcelId) {
  proved require parcel < @sites.size and not is_due_to_open(@sites[parcel], @quarter)
  proved require every record in @records { awaits_its_building(record, @sites) }
  claim identical(@records, old @records) and @quarter == old @quarter
  claim every other, before in old @sites { other == parcel or identical(@sites[other], before) }
  claim is_rebuilt_by_the_rules((old @sites)[parcel], @sites[parcel], @quarter, @rules)
  claim @unopened_works == old @unopened_works + work_begun((old @sites)[parcel], @sites[parcel])

  @give_notice_if_worthwhile(parcel)
  @demolish_if_cleared(parcel)
}

fn District.give_notice_if_worthwhile(edit self, parcel: ParcelId) {
  proved require every record in @records { awaits_its_building(record, @sites) }

  :planned(plan) = @sites[parcel].stage else return
  if would_pay(plan, @sites[parcel], @rules) { @sites[parcel].stage = :clearing(plan) }
}

// Judges a plan at the site's appeal and cap today.
fn would_pay(plan: Plan, site: Site, rules: Rules) -> Bool {
  gain = site.fully_let_rent(plan.building) - site.fully_let_rent(site.building)
  is_worthwhile(gain, plan.cost, rules.required_return)
}

// Says whether a year of the extra rent is at least the required percentage of the cost.
fn is_worthwhile(quarterly_gain: i128, cost: u64, required_return: u16) -> Bool {
  quarterly_gain > 0 and quarterly_gain * quarters_per_year * 100 >= i128(cost) * required_return
}

fn District.demolish_if_cleared(edit self, parcel: ParcelId) {
  edit site = @sites[parcel]
  :clearing(plan) = site.stage else return
  if site.occupants.any(occupant => occupant is not none) { return }

  ready = @quarter + plan.quarters
  site.occupants.clear()
  site.building = plan.building
  site.stage = :under_construction(ready)

  // The finished building changes its surroundings just as a public work does.
  @unopened_works.push(Work { at: site.at, influence: plan.influence, opens: ready })
}
