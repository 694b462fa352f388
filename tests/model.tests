// A slow, plain model of the library, written from README.md. It shares the library's data types,
// but calls none of its functions. tests/generated.tests compares the two.

import ../district/appeal { Work }
import ../district/parcels { Building, Parcel, Plan, Stage }
import ../district/tenants {
  Cause, Departure, Displacement, Kind, Lease, Move, Outcome, Right, Shortage, Status, Tenant,
}
import ../waterfront { ParcelReport, Refusal, Rules, Summary, Tenancy }

pub type Model {
  rules: Rules,
  pub readonly parcels: List<Parcel>,
  caps: List<u32?>,
  limits: List<u16?>,
  gives_rights: List<Bool>,
  pub readonly stages: List<Stage>,
  pub readonly now: Int = 0,
  works: List<Work> = [],
  tenants: List<Tenant> = [],
  pub readonly statuses: List<Status> = [],
  pub readonly history: List<Displacement> = [],
}

pub fn Model.new(rules: Rules, parcels: [Parcel]) -> Model {
  Model {
    rules,
    parcels,
    caps: List.filled(parcels.size, none),
    limits: List.filled(parcels.size, none),
    gives_rights: List.filled(parcels.size, false),
    stages: List.filled(parcels.size, Stage.settled),
  }
}

pub fn Model.add_seeker(edit self, tenant: Tenant) {
  @tenants.push(tenant)
  @statuses.push(:searching(0))
}

pub fn Model.add_resident(edit self, tenant: Tenant, tenancy: Tenancy) fails Refusal {
  Tenancy { parcel, rent, quarters_left } = tenancy
  if not suits(@parcels[parcel], tenant.kind) { fail :unsuitable_parcel }
  if @history.any(entry => entry.lease.parcel == parcel and @is_due_an_offer(entry)) {
    fail :held_for_return
  }

  unit = @free_unit(parcel) else fail :no_vacant_unit
  @tenants.push(tenant)
  @statuses.push(:housed(Lease { parcel, unit, rent, ends: @now + quarters_left }))
}

pub fn Model.add_work(edit self, work: Work) {
  @works.push(Work { ..work, opens: max(work.opens, @now + 1) })
}

pub fn Model.set_cap(edit self, parcel: Int, cap: u32?) { @caps[parcel] = cap }

pub fn Model.set_rise_limit(edit self, parcel: Int, limit: u16?) { @limits[parcel] = limit }

pub fn Model.set_right_of_return(edit self, parcel: Int, is_on: Bool) {
  @gives_rights[parcel] = is_on
}

pub fn Model.set_plan(edit self, parcel: Int, plan: Plan) fails Refusal {
  if @stages[parcel] is :clearing(_) | :under_construction(_) { fail :already_rebuilding }
  has_same_use = plan.building.use == @parcels[parcel].building.use
  goes_on = @is_awaited(parcel) and @pays(parcel, plan) and has_same_use
  @stages[parcel] = if goes_on { :clearing(plan) } else { :planned(plan) }
}

pub fn Model.call_off_plan(edit self, parcel: Int) fails Refusal {
  if @stages[parcel] is :under_construction(_) { fail :already_demolished }
  @stages[parcel] = :settled
}

fn Model.appeal(self, parcel: Int) -> Int {
  place = @parcels[parcel].at
  @works.filter(work => work.opens <= @now).sum(work => {
    squared = Int(place.x - work.at.x).pow(2) + Int(place.y - work.at.y).pow(2)
    var distance = 0
    while (distance + 1).pow(2) <= squared { distance += 1 }
    reach = Int(work.influence.reach)
    if distance < reach { work.influence.lift * (reach - distance) / reach } else { 0 }
  })
}

fn Model.rent(self, parcel: Int, building: Building) -> Int {
  market = max(building.base_rent * (100 + @appeal(parcel)) / 100, 0)
  if @caps[parcel] is some(cap) and cap < market { cap } else { market }
}

fn Model.asking(self, parcel: Int) -> Int { @rent(parcel, @parcels[parcel].building) }

fn Model.renewal(self, lease: Lease) -> Int {
  asking = @asking(lease.parcel)
  limit = @limits[lease.parcel] else return asking
  min(asking, lease.rent + lease.rent * limit / 100)
}

fn Model.leases(self, parcel: Int) -> List<Lease> {
  @statuses.filter_map(status => if status is :housed(lease) and lease.parcel == parcel {
    lease
  } else {
    none
  })
}

fn Model.units(self, parcel: Int) -> Int {
  if @stages[parcel] is :under_construction(_) { 0 } else { @parcels[parcel].building.units }
}

fn Model.free_unit(self, parcel: Int) -> Int? {
  if @stages[parcel] is :clearing(_) { return none }
  for unit in 0..@units(parcel) {
    if @leases(parcel).all(lease => lease.unit != unit) { return unit }
  }

  none
}

pub fn suits(parcel: Parcel, kind: Kind) -> Bool {
  (kind == :household) == (parcel.building.use == :homes)
    and (kind != :boatyard or parcel.has_water_access)
}

pub fn Model.advance(edit self) {
  @now += 1
  for parcel in 0..@parcels.size {
    if @stages[parcel] == :under_construction(@now) { @stages[parcel] = :settled }
  }

  for id in 0..@tenants.size { @renew(id) }

  // The history is already by quarter and then by tenant.
  for at in 0..@history.size {
    if @is_due_an_offer(@history[at]) { @offer(at) }
  }

  before = copy @statuses
  for waited in reverse 0..=@now {
    for id, status in before {
      if status == :searching(waited) { @search(id, waited) }
    }
  }

  for parcel in 0..@parcels.size { @rebuild(parcel) }
}

fn Model.renew(edit self, id: Int) {
  :housed(lease) = @statuses[id] else return
  if lease.ends != @now { return }
  rent = @renewal(lease)
  is_clearing = @stages[lease.parcel] is :clearing(_)
  if is_clearing or rent > @tenants[id].budget {
    cause: Cause = if is_clearing { :rebuilding } else { :priced_out(rent) }
    has_right = @gives_rights[lease.parcel]
      and @stages[lease.parcel] is :clearing(plan)
      and suits(Parcel { ..@parcels[lease.parcel], building: plan.building }, @tenants[id].kind)

    @history.push(Displacement {
      tenant: id,
      quarter: @now,
      lease,
      appeal: @appeal(lease.parcel),
      cause,
      right: if has_right { :held } else { :never_given },
    })

    @statuses[id] = :searching(0)
  } else {
    @statuses[id] = :housed(Lease { ..lease, rent, ends: @now + @rules.lease_quarters })
  }
}

// Either the new building has just opened, or the plan has been called off.
fn Model.is_due_an_offer(self, entry: Displacement) -> Bool {
  entry.right == :held and @stages[entry.lease.parcel] is :settled | :planned(_)
}

fn Model.offer(edit self, at: Int) {
  Displacement { tenant, lease, .. } = @history[at]
  rent = @renewal(lease)
  @history[at].right = match @free_unit(lease.parcel) {
    none => :no_unit_left
    some(_) if rent > @tenants[tenant].budget => :too_dear(rent)
    some(unit) => {
      signed = Lease { parcel: lease.parcel, unit, rent, ends: @now + @rules.lease_quarters }
      @statuses[tenant] = :housed(signed)
      @history[at].outcome = :rehoused(Move { quarter: @now, lease: signed })
      Right.used
    }
  }
}

fn Model.search(edit self, id: Int, waited: Int) {
  tenant = @tenants[id]
  usable = List
    .filled_by(@parcels.size, parcel => parcel)
    .filter(parcel => suits(@parcels[parcel], tenant.kind) and @free_unit(parcel) is not none)
  affordable = usable.filter(parcel => @asking(parcel) <= tenant.budget)

  is_holder = @history.any(entry => entry.tenant == id and entry.right == :held)

  var outcome = Outcome.still_searching
  if affordable.min_by(parcel => (-@appeal(parcel), @asking(parcel), parcel)) is some(parcel) {
    unit = @free_unit(parcel) else panic("it's usable")
    lease = Lease { parcel, unit, rent: @asking(parcel), ends: @now + @rules.lease_quarters }
    @statuses[id] = :housed(lease)
    outcome = :rehoused(Move { quarter: @now, lease })
  } else if waited >= @rules.patience and not is_holder {
    lowest = usable.map(parcel => @asking(parcel)).min()
    reason: Shortage = if lowest is some(rent) {
      :nothing_affordable(rent)
    } else {
      :nothing_suitable
    }

    @statuses[id] = :left(Departure { quarter: @now, reason })
    outcome = :left(Departure { quarter: @now, reason })
  } else {
    @statuses[id] = :searching(waited + 1)
  }

  for edit entry in @history {
    if entry.tenant == id and entry.outcome == :still_searching { entry.outcome = outcome }
    if entry.tenant == id and entry.right == :held and outcome is :rehoused(_) {
      entry.right = :given_up
    }
  }
}

pub fn Model.is_awaited(self, parcel: Int) -> Bool {
  @history.any(entry => entry.right == :held and entry.lease.parcel == parcel)
}

pub fn Model.pays(self, parcel: Int, plan: Plan) -> Bool {
  gain = plan.building.units * @rent(parcel, plan.building) - @units(parcel) * @asking(parcel)
  gain > 0 and 400 * gain >= Int(plan.cost) * @rules.required_return
}

fn Model.rebuild(edit self, parcel: Int) {
  if @stages[parcel] is :planned(plan) and @pays(parcel, plan) { @stages[parcel] = :clearing(plan) }

  if @stages[parcel] is :clearing(plan) and @leases(parcel).is_empty() {
    opens = @now + plan.quarters
    @parcels[parcel].building = plan.building
    @works.push(Work { at: @parcels[parcel].at, influence: plan.influence, opens })
    @stages[parcel] = :under_construction(opens)
  }
}

pub fn Model.report(self, parcel: Int) -> ParcelReport {
  ParcelReport {
    stage: @stages[parcel],
    use: @parcels[parcel].building.use,
    units: @units(parcel),
    occupied: @leases(parcel).size,
    rent_roll: @leases(parcel).sum(lease => lease.rent),
    appeal: @appeal(parcel),
    asking_rent: @asking(parcel),
    cap: @caps[parcel],
    rise_limit: @limits[parcel],
    has_right_of_return: @gives_rights[parcel],
  }
}

pub fn Model.summary(self) -> Summary {
  Summary {
    quarter: @now,
    housed: @statuses.count(status => status is :housed(_)),
    searching: @statuses.count(status => status is :searching(_)),
    left: @statuses.count(status => status is :left(_)),
    vacant_units: List.filled_by(@parcels.size, id => @units(id) - @leases(id).size).sum(),
  }
}
