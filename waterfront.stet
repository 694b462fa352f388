// Advances a redeveloping harbor district a quarter at a time, and records who has to move and why.

part district/matching, district/opening, district/quarter, district/rebuilding
part promises/appeal, promises/rebuilding, promises/refusals, promises/rents, promises/reports
part promises/rights, promises/sameness, promises/seekers, promises/state, promises/tenants
part proofs/matching, proofs/opening, proofs/protections, proofs/reports
part proved

import ./district/appeal { Point, Work, lift_from }
import ./district/lifts { add_lifts }
import ./district/parcels { Building, Parcel, ParcelId, Plan, Site, Stage, TenantId, Use }
import ./district/rent_tree { RentTree }
import ./district/tenants {
  Departure, Displacement, Kind, Lease, Record, Right, Shortage, Status, Tenant,
}

// The terms that apply to the whole district.
pub data Rules {
  // How long a new or renewed lease lasts. It can't be 0.
  lease_quarters: u16,
  // How many more quarters a seeker tries after the first. Then it leaves the district for good,
  // unless it holds a right of return.
  patience: u16,
  // Owners rebuild if a year of the extra rent is at least this percentage of the cost.
  required_return: u16,
}

pub type District {
  rules: Rules,
  // The last quarter that has been played. It's 0 at the start.
  quarter: Size = 0,
  sites: List<Site>,
  records: List<Record> = [],
  unopened_works: List<Work> = [],
}
  // The brief's rules.
  //
  // Rent changes only at renewal, and never rises beyond its cap. This also covers budgets, and the
  // entry that each displacement gets.
  claim every pub method {
    @records.size >= old @records.size and every id, before in old @records {
      is_treated_fairly(id, before, @records[id], @quarter, old @sites)
    }
  }
  // A boatyard is never on a parcel without water access.
  claim boatyards_are_on_the_water(@records, @sites)
  // A tenant that isn't searching and hasn't left is in exactly one unit.
  claim leases_are_honored(@records, @sites)
  claim occupants_have_leases(@records, @sites)

  // Leases and buildings.
  claim @rules.lease_quarters > 0
  claim tenants_are_in_suitable_buildings(@records, @sites)
  claim every site in @sites { has_its_units(site) }

  // Rebuilding.
  //
  // `set_plan` judges the plan that it's given, and its own claims say the same of that one.
  claim every pub method except [set_plan] {
    every parcel, before in old @sites {
      clears_only_if_it_pays(before, @sites[parcel], @rules)
        and is_not_cleared_for_less(before, @sites[parcel])
        and builds_only_what_was_planned(before, @sites[parcel])
    }
  }
  // A plan that's called off leaves its parcel settled. From then until it's planned again, its
  // building stands and nobody is put out of it for rebuilding.
  claim every pub method except [set_plan] {
    every parcel, before in old @sites { stays_settled(before, @sites[parcel]) }
  }
  claim every pub method {
    every id, before in old @records { is_spared_where_settled(before, @records[id], old @sites) }
  }
  // Not even the caller can put a new tenant in a building that's being cleared, or that a holder
  // is waiting for.
  claim every pub method {
    every id, record in @records {
      if id >= old @records.size and record.status is :housed(lease) {
        lease.parcel < old @sites.size
          and (old @sites)[lease.parcel].stage is not :clearing(_)
          and not is_awaited(lease.parcel, old @records)
      }
    }
  }

  // The right of return.
  claim every record in @records { searches_while_it_holds_a_right(record) }
  claim every record in @records { can_use_its_building(record, @sites) }

  // The history.
  claim every record in @records { history_is_up_to_date(record) }
  claim every id, record in @records { history_is_in_order(id, record, @quarter) }

  // What's cached for speed agrees with what it stands for.
  claim every record in @records { knows_its_right(record) }
  claim every parcel, site in @sites { knows_its_holders(parcel, site, @records) }
  claim every site in @sites { knows_its_first_vacancy(site) }

  // What each call leaves alone.
  claim every pub method { has_same_map(old @sites, @sites) }
  claim every pub method { @rules == old @rules }
  claim every pub method except [advance] { @quarter == old @quarter }
  claim every pub method except [advance] { (old @records).is_prefix_of(@records) }
  // The claims on leases only compare tenants who were there before, so no other call may add one.
  claim every pub method except [add_seeker, add_resident] { @records.size == old @records.size }
  claim every pub method except [advance] {
    every parcel, before in old @sites { @sites[parcel].appeal == before.appeal }
  }
  claim every pub method except [advance, add_work] { @unopened_works == old @unopened_works }
  claim every pub method except [advance, set_plan, call_off_plan] {
    every parcel, before in old @sites { @sites[parcel].stage == before.stage }
  }
  claim every pub method except [set_cap] { has_same_caps(old @sites, @sites) }
  claim every pub method except [set_rise_limit] {
    every parcel, before in old @sites { @sites[parcel].rise_limit == before.rise_limit }
  }
  claim every pub method except [set_right_of_return] {
    every parcel, before in old @sites {
      @sites[parcel].has_right_of_return == before.has_right_of_return
    }
  }

// Why a call was refused. A call that's refused changes nothing.
pub type Refusal =
  | unknown_parcel
  | zero_quarters
  | unsuitable_parcel
  | no_vacant_unit
  | already_rebuilding
  | already_demolished
  | held_for_return

// The lease of a tenant who already lives or works in the district.
pub data Tenancy { parcel: Int, rent: u32, quarters_left: u16 }

pub data ParcelReport {
  stage: Stage,
  // During construction there are no units, and the use and the asking rent are the new building's.
  use: Use,
  units: Size,
  occupied: Size,
  // The total of the rents that its tenants pay.
  rent_roll: Int,
  // The percentage that nearby works add to the base rent.
  appeal: Int,
  // The rent of a lease that a seeker signs now, and the most that one is renewed for.
  asking_rent: Int,
  cap: u32?,
  rise_limit: u16?,
  has_right_of_return: Bool,
}

// The state of the district at the end of a quarter.
pub data Summary { quarter: Size, housed: Size, searching: Size, left: Size, vacant_units: Size }

export fn District.new(rules: Rules, parcels: [Parcel]) -> District fails Refusal {
  claim if rules.lease_quarters == 0 { fails :zero_quarters } else { succeeds }
  claim if succeeds {
    result.sites.size == parcels.size
      and every id, parcel in parcels { is_as_given(result.sites[id], parcel) }
  }

  claim if succeeds {
    result.rules == rules
      and result.quarter == 0
      and result.records.size == 0
      and result.unopened_works.size == 0
  }

  if rules.lease_quarters == 0 { fail :zero_quarters }
  District { rules, sites: parcels.map(parcel => Site(parcel)) }
}

// Adds a tenant who starts looking for a unit in the next quarter.
export fn District.add_seeker(edit self, tenant: Tenant) -> TenantId {
  claim result == old @records.size
  claim @records
    == old @records
      + [Record { kind: tenant.kind, budget: tenant.budget, status: :searching(0), history: [] }]

  @records.push(Record { kind: tenant.kind, budget: tenant.budget })
  @records.size - 1
}

// Adds a tenant who already has a lease. Its rent is taken as it is, even if it's over the budget
// or the cap.
export fn District.add_resident(edit self, tenant: Tenant, tenancy: Tenancy) -> TenantId
    fails Refusal {
  claim match refusal_of_resident(tenant.kind, tenancy, old @sites, old @records) {
    some(refusal) => fails Refusal(reason) and reason == refusal
    none => succeeds
  }

  claim if fails { identical(self, old self) }
  claim if succeeds {
    result == old @records.size
      and @records.size == result + 1
      and @records[result].kind == tenant.kind
      and @records[result].budget == tenant.budget
      and @records[result].history.size == 0
      and @records[result].status is :housed(signed)
      and signed.parcel == tenancy.parcel
      and is_lowest_vacancy(signed, old @sites)
      and signed.rent == tenancy.rent
      and signed.ends == @quarter + tenancy.quarters_left
  }

  parcel = @known_parcel(tenancy.parcel)
  if tenancy.quarters_left == 0 { fail :zero_quarters }
  if not tenant.kind.can_use(@sites[parcel]) { fail :unsuitable_parcel }
  unit = @sites[parcel].unit_to_let() else fail :no_vacant_unit
  if @sites[parcel].is_held_for_return() { fail :held_for_return }

  id = @records.size
  lease = Lease { parcel, unit, rent: tenancy.rent, ends: @quarter + tenancy.quarters_left }
  @records.push(Record { kind: tenant.kind, budget: tenant.budget, status: :housed(lease) })
  @sites[parcel].occupy(unit, id)
  id
}

export fn District.add_work(edit self, work: Work) {
  claim @unopened_works == old @unopened_works + [work]

  @unopened_works.push(work)
}

// Sets the most that any lease on a parcel may be signed or renewed for, or with none, lifts its
// cap. A lease that's running keeps its rent.
export fn District.set_cap(edit self, parcel: Int, cap: u32?) fails Refusal {
  claim if 0 <= parcel < @sites.size { succeeds } else { fails :unknown_parcel }
  claim if succeeds { @sites[parcel].cap == cap } else { identical(self, old self) }
  claim every other, site in old @sites { other == parcel or @sites[other].cap == site.cap }

  id = @known_parcel(parcel)
  @sites[id].cap = cap
}

// Sets the percentage by which one renewal may raise a rent on a parcel, or with none, lifts its
// limit.
export fn District.set_rise_limit(edit self, parcel: Int, limit: u16?) fails Refusal {
  claim if 0 <= parcel < @sites.size { succeeds } else { fails :unknown_parcel }
  claim if succeeds { @sites[parcel].rise_limit == limit } else { identical(self, old self) }
  claim every other, site in old @sites {
    other == parcel or @sites[other].rise_limit == site.rise_limit
  }

  id = @known_parcel(parcel)
  @sites[id].rise_limit = limit
}

// Says whether those who are displaced for rebuilding on a parcel are given a right of return.
// Turning it off takes away no right that has been given.
export fn District.set_right_of_return(edit self, parcel: Int, is_on: Bool) fails Refusal {
  claim if 0 <= parcel < @sites.size { succeeds } else { fails :unknown_parcel }
  claim if succeeds {
    @sites[parcel].has_right_of_return == is_on
  } else {
    identical(self, old self)
  }

  claim every other, site in old @sites {
    other == parcel or @sites[other].has_right_of_return == site.has_right_of_return
  }

  id = @known_parcel(parcel)
  @sites[id].has_right_of_return = is_on
}

// Says what a parcel's owner would build, in place of any plan that hasn't been started. Where a
// holder of a right of return is waiting, a plan that pays and keeps the use starts clearing at
// once.
export fn District.set_plan(edit self, parcel: Int, plan: Plan) fails Refusal {
  claim match refusal_of_plan(parcel, plan, old @sites) {
    some(refusal) => fails Refusal(reason) and reason == refusal
    none => succeeds
  }

  claim if succeeds {
    goes_on = clearing_goes_on(parcel, plan, old @sites, old @records, @rules)
    stage: Stage = if goes_on { :clearing(plan) } else { :planned(plan) }
    identical(@sites[parcel], Site { ..(old @sites)[parcel], stage })
  } else {
    identical(self, old self)
  }

  claim if succeeds and @sites[parcel].stage is :clearing(_) {
    is_larger_or_dearer(plan.building, @sites[parcel].building)
  }

  claim identical(@records, old @records)
  claim every other, site in old @sites { other == parcel or identical(@sites[other], site) }

  id = @known_parcel(parcel)
  if plan.quarters == 0 { fail :zero_quarters }
  edit site = @sites[id]
  if site.is_rebuilding() { fail :already_rebuilding }

  // If this plan were judged in the next quarter, the holders would first spend their one offer on
  // a building that's about to come down. They couldn't return to one that has another use.
  can_go_on = site.is_held_for_return() and plan.building.use == site.building.use
  site.stage = if can_go_on and would_pay(plan, site, @rules) {
    :clearing(plan)
  } else {
    :planned(plan)
  }
}

// Drops a parcel's plan, if it has one, while the old building still stands. It moves nobody.
// Those who hold a right of return there have their offers in the next quarter, unless `set_plan`
// has the clearing go on.
export fn District.call_off_plan(edit self, parcel: Int) fails Refusal {
  claim match refusal_of_calling_off(parcel, old @sites) {
    some(refusal) => fails Refusal(reason) and reason == refusal
    none => succeeds
  }

  claim if succeeds {
    identical(@sites[parcel], Site { ..(old @sites)[parcel], stage: :settled })
  } else {
    identical(self, old self)
  }

  claim identical(@records, old @records)
  claim every other, site in old @sites { other == parcel or identical(@sites[other], site) }

  id = @known_parcel(parcel)
  if @sites[id].stage is :under_construction(_) { fail :already_demolished }
  @sites[id].stage = :settled
}

// Plays the next quarter.
export fn District.advance(edit self) -> Summary {
  claim @quarter == old @quarter + 1 and @records.size == old @records.size
  claim describes_district(result, @quarter, @records, @sites)

  // No renewal is skipped, so a rent that's above its cap can't outlast its lease.
  claim every record in @records { is_not_overdue(record, @quarter) }

  // Whoever can pay stays, unless the parcel is being cleared.
  claim every id, before in old @records {
    is_renewed_or_told_why(before, @records[id], @quarter, old @sites, @sites)
  }

  claim every id, before in old @records {
    signs_on_the_usual_terms(
      before,
      @records[id],
      @quarter + @rules.lease_quarters,
      old @sites,
      @sites,
    )
  }

  claim every id, before in old @records {
    rises_within_the_limit(before, @records[id], old @sites)
  } by {
    the_limit_holds(id, old self, self)
  }

  // Each holder of a right of return has one offer, in the quarter that its building opens, or the
  // first after its plan is called off.
  claim every record in @records { awaits_its_building(record, @sites) }
  claim every id, before in old @records {
    if is_due_an_offer(before, @quarter, old @sites) {
      answers_its_offer(before, @records[id], @quarter, old @sites, @sites)
    }
  }

  claim offers_go_in_turn(old @records, @records, @quarter, old @sites, @sites)
  claim every id in 0..@records.size { nobody_goes_before(id, old @records, @records) } by {
    holders_go_first(id, old self, self)
  }

  claim every id, before in old @records {
    gets_and_keeps_its_right(before, @records[id], @quarter, old @sites)
  }

  // Each seeker has one turn, and gets the best vacancy that there is then.
  claim every id, before in old @records { ends_its_turn(before, @records[id], @quarter, @rules) }
  claim serves_every_seeker(old @records, @records, @quarter, old @sites, @sites)
  claim gives_the_lowest_units(old @records, @records, @sites)
  claim every id, before in old @records { is_not_passed_over(before, @records[id], @sites) } by {
    no_vacancy_is_left_over(id, old self, self)
  }

  // No plan that pays is kept waiting, and nor is its construction.
  claim every parcel, before in old @sites { clears_if_it_pays(before, @sites[parcel], @rules) }
  claim every parcel, before in old @sites { builds_on_time(before, @sites[parcel], @quarter) }

  // Each work lifts its surroundings once, in the quarter that it's due.
  claim every parcel, before in old @sites {
    @sites[parcel].appeal == before.appeal + lift_due(old @unopened_works, before.at, @quarter)
  }

  claim @unopened_works
    == (old @unopened_works).filter(work => work.opens > @quarter) + works_begun(old @sites, @sites)

  @quarter += 1
  @open_works()
  @renew_leases()
  spec renewed = self
  @reopen_and_make_offers()
  spec opened = self
  @match_seekers()
  spec matched = self
  @start_rebuilding()
  prove every id, before in old @records {
    if is_due_an_offer(before, @quarter, old @sites) {
      identical(renewed.records[id], before)
    } else {
      identical(opened.records[id], renewed.records[id])
    }
  }

  prove every id, before in old @records {
    is_treated_fairly(id, before, opened.records[id], @quarter, old @sites)
  }

  prove every id, before in old @records {
    is_treated_fairly(id, before, @records[id], @quarter, old @sites)
  }

  prove every id, before in old @records {
    if has_returned(before, @records[id]) { @records[id].status is :housed(_) }
  }

  proof offers_show_at_the_end(old self, renewed, opened, self)
  proof serving_shows_at_the_end(old self, opened, matched, self)
  @summary()
}

export fn District.summary(self) -> Summary {
  claim describes_district(result, @quarter, @records, @sites)

  proof first_parcels_add_up(@records, @sites, @sites.size)
  housed = @records.count(record => record.status is :housed(_))
  searching = @records.count(record => record.status is :searching(_))
  Summary {
    quarter: @quarter,
    housed,
    searching,
    left: @records.size - housed - searching,
    vacant_units: @sites.sum(site => site.vacancies()),
  }
}

// Returns each tenant's status, in the order of their ids.
export fn District.tenants(self) -> List<Status> {
  claim result.size == @records.size
    and every id, record in @records { result[id] == record.status }

  @records.map(record => record.status)
}

// Returns each parcel's state, in the order of their ids.
export fn District.parcels(self) -> List<ParcelReport> {
  claim result.size == @sites.size
  claim every parcel, site in @sites {
    describes_parcel(result[parcel], parcel, site, @records)
  } by {
    parcel_adds_up(@records, @sites, parcel)
  }

  @sites.map(site => ParcelReport {
    stage: site.stage,
    use: site.building.use,
    units: site.occupants.size,
    occupied: site.occupants.size - site.vacancies(),
    rent_roll: @rent_roll(site),
    appeal: site.appeal,
    asking_rent: site.asking_rent(),
    cap: site.cap,
    rise_limit: site.rise_limit,
    has_right_of_return: site.has_right_of_return,
  })
}

// Returns every displacement so far, by quarter and then by tenant.
export fn District.displacements(self) -> List<Displacement> {
  claim is_permutation(result, @records.flat_map(record => record.history))
  claim every j in 0..result.size, i in 0..j { is_listed_before(result[i], result[j]) }

  proof histories_go_by_tenant(@records, @quarter)
  @records.flat_map(record => record.history).sorted_by(displacement => displacement.quarter)
}

fn District.known_parcel(self, parcel: Int) -> ParcelId fails Refusal {
  if not 0 <= parcel < @sites.size { fail :unknown_parcel }
  parcel
}

fn District.rent_roll(self, site: Site) -> Int {
  claim result == site.occupants.sum(occupant => rent_of_occupant(occupant, @records))

  site.occupants.sum(occupant => {
    id = occupant else return 0
    :housed(lease) = @records[id].status else panic("an occupant has a lease")
    lease.rent
  })
}
