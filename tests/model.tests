// Compares the library with a slow, plain model that's written from README.md. The model shares the
// library's data types, but calls none of its functions.

import random
import ../district/appeal { Influence, Point, Work }
import ../district/parcels { Building, Parcel, Plan, Stage }
import ../district/tenants {
  Cause, Departure, Displacement, Kind, Lease, Move, Outcome, Right, Shortage, Status, Tenant,
}
import ../waterfront { District, ParcelReport, Refusal, Rules, Summary, Tenancy }

type Model {
  rules: Rules,
  parcels: List<Parcel>,
  caps: List<u32?>,
  limits: List<u16?>,
  gives_rights: List<Bool>,
  stages: List<Stage>,
  now: Int = 0,
  works: List<Work> = [],
  tenants: List<Tenant> = [],
  statuses: List<Status> = [],
  history: List<Displacement> = [],
}

fn Model.new(rules: Rules, parcels: [Parcel]) -> Model {
  Model {
    rules,
    parcels,
    caps: List.filled(parcels.size, none),
    limits: List.filled(parcels.size, none),
    gives_rights: List.filled(parcels.size, false),
    stages: List.filled(parcels.size, Stage.settled),
  }
}

fn Model.add_seeker(edit self, tenant: Tenant) {
  @tenants.push(tenant)
  @statuses.push(:searching(0))
}

fn Model.add_resident(edit self, tenant: Tenant, tenancy: Tenancy) fails Refusal {
  Tenancy { parcel, rent, quarters_left } = tenancy
  if not suits(@parcels[parcel], tenant.kind) { fail :unsuitable_parcel }
  if @history.any(entry => entry.lease.parcel == parcel and @is_due_an_offer(entry)) {
    fail :held_for_return
  }

  unit = @free_unit(parcel) else fail :no_vacant_unit
  @tenants.push(tenant)
  @statuses.push(:housed(Lease { parcel, unit, rent, ends: @now + quarters_left }))
}

fn Model.add_work(edit self, work: Work) {
  @works.push(Work { ..work, opens: max(work.opens, @now + 1) })
}

fn Model.set_cap(edit self, parcel: Int, cap: u32?) { @caps[parcel] = cap }

fn Model.set_rise_limit(edit self, parcel: Int, limit: u16?) { @limits[parcel] = limit }

fn Model.set_right_of_return(edit self, parcel: Int, is_on: Bool) { @gives_rights[parcel] = is_on }

fn Model.set_plan(edit self, parcel: Int, plan: Plan) fails Refusal {
  if @stages[parcel] is :clearing(_) | :under_construction(_) { fail :already_rebuilding }
  has_same_use = plan.building.use == @parcels[parcel].building.use
  goes_on = @is_awaited(parcel) and @pays(parcel, plan) and has_same_use
  @stages[parcel] = if goes_on { :clearing(plan) } else { :planned(plan) }
}

fn Model.call_off_plan(edit self, parcel: Int) fails Refusal {
  if @stages[parcel] is :under_construction(_) { fail :already_demolished }
  @stages[parcel] = :settled
}

fn Model.appeal(self, parcel: Int) -> Int {
  place = @parcels[parcel].at
  @works.filter(work => work.opens <= @now).sum(work => {
    squared = Int(place.x - work.at.x).pow(2) + Int(place.y - work.at.y).pow(2)
    var distance = 0
    while (distance + 1).pow(2) <= squared { distance += 1 }
    reach = Int(work.influence.reach)
    if distance < reach { work.influence.lift * (reach - distance) / reach } else { 0 }
  })
}

fn Model.rent(self, parcel: Int, building: Building) -> Int {
  market = max(building.base_rent * (100 + @appeal(parcel)) / 100, 0)
  if @caps[parcel] is some(cap) and cap < market { cap } else { market }
}

fn Model.asking(self, parcel: Int) -> Int { @rent(parcel, @parcels[parcel].building) }

fn Model.renewal(self, lease: Lease) -> Int {
  asking = @asking(lease.parcel)
  limit = @limits[lease.parcel] else return asking
  min(asking, lease.rent + lease.rent * limit / 100)
}

fn Model.leases(self, parcel: Int) -> List<Lease> {
  @statuses.filter_map(status => if status is :housed(lease) and lease.parcel == parcel {
    lease
  } else {
    none
  })
}

fn Model.units(self, parcel: Int) -> Int {
  if @stages[parcel] is :under_construction(_) { 0 } else { @parcels[parcel].building.units }
}

fn Model.free_unit(self, parcel: Int) -> Int? {
  if @stages[parcel] is :clearing(_) { return none }
  for unit in 0..@units(parcel) {
    if @leases(parcel).all(lease => lease.unit != unit) { return unit }
  }

  none
}

fn suits(parcel: Parcel, kind: Kind) -> Bool {
  (kind == :household) == (parcel.building.use == :homes)
    and (kind != :boatyard or parcel.has_water_access)
}

fn Model.advance(edit self) {
  @now += 1
  for parcel in 0..@parcels.size {
    if @stages[parcel] == :under_construction(@now) { @stages[parcel] = :settled }
  }

  for id in 0..@tenants.size { @renew(id) }

  // The history is already by quarter and then by tenant.
  for at in 0..@history.size {
    if @is_due_an_offer(@history[at]) { @offer(at) }
  }

  before = copy @statuses
  for waited in reverse 0..=@now {
    for id, status in before {
      if status == :searching(waited) { @search(id, waited) }
    }
  }

  for parcel in 0..@parcels.size { @rebuild(parcel) }
}

fn Model.renew(edit self, id: Int) {
  :housed(lease) = @statuses[id] else return
  if lease.ends != @now { return }
  rent = @renewal(lease)
  is_clearing = @stages[lease.parcel] is :clearing(_)
  if is_clearing or rent > @tenants[id].budget {
    cause: Cause = if is_clearing { :rebuilding } else { :priced_out(rent) }
    has_right = @gives_rights[lease.parcel]
      and @stages[lease.parcel] is :clearing(plan)
      and suits(Parcel { ..@parcels[lease.parcel], building: plan.building }, @tenants[id].kind)

    @history.push(Displacement {
      tenant: id,
      quarter: @now,
      lease,
      appeal: @appeal(lease.parcel),
      cause,
      right: if has_right { :held } else { :never_given },
    })

    @statuses[id] = :searching(0)
  } else {
    @statuses[id] = :housed(Lease { ..lease, rent, ends: @now + @rules.lease_quarters })
  }
}

// Either the new building has just opened, or the plan has been called off.
fn Model.is_due_an_offer(self, entry: Displacement) -> Bool {
  entry.right == :held and @stages[entry.lease.parcel] is :settled | :planned(_)
}

fn Model.offer(edit self, at: Int) {
  Displacement { tenant, lease, .. } = @history[at]
  rent = @renewal(lease)
  @history[at].right = match @free_unit(lease.parcel) {
    none => :no_unit_left
    some(_) if rent > @tenants[tenant].budget => :too_dear(rent)
    some(unit) => {
      signed = Lease { parcel: lease.parcel, unit, rent, ends: @now + @rules.lease_quarters }
      @statuses[tenant] = :housed(signed)
      @history[at].outcome = :rehoused(Move { quarter: @now, lease: signed })
      Right.used
    }
  }
}

fn Model.search(edit self, id: Int, waited: Int) {
  tenant = @tenants[id]
  usable = List
    .filled_by(@parcels.size, parcel => parcel)
    .filter(parcel => suits(@parcels[parcel], tenant.kind) and @free_unit(parcel) is not none)
  affordable = usable.filter(parcel => @asking(parcel) <= tenant.budget)

  is_holder = @history.any(entry => entry.tenant == id and entry.right == :held)

  var outcome = Outcome.still_searching
  if affordable.min_by(parcel => (-@appeal(parcel), @asking(parcel), parcel)) is some(parcel) {
    unit = @free_unit(parcel) else panic("it's usable")
    lease = Lease { parcel, unit, rent: @asking(parcel), ends: @now + @rules.lease_quarters }
    @statuses[id] = :housed(lease)
    outcome = :rehoused(Move { quarter: @now, lease })
  } else if waited >= @rules.patience and not is_holder {
    lowest = usable.map(parcel => @asking(parcel)).min()
    reason: Shortage = if lowest is some(rent) {
      :nothing_affordable(rent)
    } else {
      :nothing_suitable
    }

    @statuses[id] = :left(Departure { quarter: @now, reason })
    outcome = :left(Departure { quarter: @now, reason })
  } else {
    @statuses[id] = :searching(waited + 1)
  }

  for edit entry in @history {
    if entry.tenant == id and entry.outcome == :still_searching { entry.outcome = outcome }
    if entry.tenant == id and entry.right == :held and outcome is :rehoused(_) {
      entry.right = :given_up
    }
  }
}

fn Model.is_awaited(self, parcel: Int) -> Bool {
  @history.any(entry => entry.right == :held and entry.lease.parcel == parcel)
}

fn Model.pays(self, parcel: Int, plan: Plan) -> Bool {
  gain = plan.building.units * @rent(parcel, plan.building) - @units(parcel) * @asking(parcel)
  gain > 0 and 400 * gain >= Int(plan.cost) * @rules.required_return
}

fn Model.rebuild(edit self, parcel: Int) {
  if @stages[parcel] is :planned(plan) and @pays(parcel, plan) { @stages[parcel] = :clearing(plan) }

  if @stages[parcel] is :clearing(plan) and @leases(parcel).is_empty() {
    opens = @now + plan.quarters
    @parcels[parcel].building = plan.building
    @works.push(Work { at: @parcels[parcel].at, influence: plan.influence, opens })
    @stages[parcel] = :under_construction(opens)
  }
}

fn Model.report(self, parcel: Int) -> ParcelReport {
  ParcelReport {
    stage: @stages[parcel],
    use: @parcels[parcel].building.use,
    units: @units(parcel),
    occupied: @leases(parcel).size,
    rent_roll: @leases(parcel).sum(lease => lease.rent),
    appeal: @appeal(parcel),
    asking_rent: @asking(parcel),
    cap: @caps[parcel],
    rise_limit: @limits[parcel],
    has_right_of_return: @gives_rights[parcel],
  }
}

fn Model.summary(self) -> Summary {
  Summary {
    quarter: @now,
    housed: @statuses.count(status => status is :housed(_)),
    searching: @statuses.count(status => status is :searching(_)),
    left: @statuses.count(status => status is :left(_)),
    vacant_units: List.filled_by(@parcels.size, id => @units(id) - @leases(id).size).sum(),
  }
}

// A district and its model. A method that's named after a call makes it on both, and expects the
// same answer or the same refusal.
type Twins { district: District, model: Model }

fn Twins.new(rules: Rules, parcels: [Parcel]) -> Twins {
  Twins { district: District(rules, parcels), model: Model(rules, parcels) }
}

fn Twins.add_seeker(edit self, tenant: Tenant) {
  expect @district.add_seeker(tenant) == @model.statuses.size
  @model.add_seeker(tenant)
}

fn Twins.add_resident(edit self, tenant: Tenant, tenancy: Tenancy) {
  refusal = refusal_of(() => {
    id = @district.add_resident(tenant, tenancy)
    expect id == @model.statuses.size
  })

  expect refusal == refusal_of(() => @model.add_resident(tenant, tenancy))
}

fn Twins.add_work(edit self, work: Work) {
  @district.add_work(work)
  @model.add_work(work)
}

fn Twins.set_cap(edit self, parcel: Int, cap: u32?) {
  @district.set_cap(parcel, cap)
  @model.set_cap(parcel, cap)
}

fn Twins.set_rise_limit(edit self, parcel: Int, limit: u16?) {
  @district.set_rise_limit(parcel, limit)
  @model.set_rise_limit(parcel, limit)
}

fn Twins.set_right_of_return(edit self, parcel: Int, is_on: Bool) {
  @district.set_right_of_return(parcel, is_on)
  @model.set_right_of_return(parcel, is_on)
}

fn Twins.set_plan(edit self, parcel: Int, plan: Plan) {
  refusal = refusal_of(() => @district.set_plan(parcel, plan))
  expect refusal == refusal_of(() => @model.set_plan(parcel, plan))
}

fn Twins.call_off_plan(edit self, parcel: Int) {
  refusal = refusal_of(() => @district.call_off_plan(parcel))
  expect refusal == refusal_of(() => @model.call_off_plan(parcel))
}

fn Twins.advance(edit self) {
  @model.advance()
  expect @district.advance() == @model.summary()
}

// Calls off and sets again each plan that a holder is waiting for, if it still pays. That should
// change nothing, so the model isn't told.
fn Twins.plan_again(edit self) {
  for parcel, stage in @model.stages {
    if stage is :clearing(plan) and @model.is_awaited(parcel) and @model.pays(parcel, plan) {
      @district.call_off_plan(parcel)
      @district.set_plan(parcel, plan)
    }
  }
}

fn Twins.expect_same_reports(self) {
  expect @district.tenants() == @model.statuses
  expect @district.displacements() == @model.history
  expect @district.parcels() == List.filled_by(@model.parcels.size, parcel => @model.report(parcel))
}

fn refusal_of(call: fn() fails Refusal) -> Refusal? {
  call() catch refusal { return refusal }
  none
}

// The values are few and round, so that ties and exact fits are common.

fn any_money(edit rng: random.Rng) -> u32 { u32(rng.below(7) * 50) }

fn any_point(edit rng: random.Rng) -> Point {
  Point { x: i32(rng.between(-2, 2) * 10), y: i32(rng.below(2) * 10) }
}

fn any_building(edit rng: random.Rng) -> Building {
  Building {
    use: if rng.chance(0.5) { :homes } else { :workspace },
    units: u16(rng.below(4)),
    base_rent: any_money(edit rng),
  }
}

fn any_influence(edit rng: random.Rng) -> Influence {
  Influence { lift: i16(rng.between(-2, 3) * 50), reach: u16(rng.below(4) * 20) }
}

fn any_plan(edit rng: random.Rng) -> Plan {
  Plan {
    building: any_building(edit rng),
    cost: u64(rng.below(8) * 2000),
    quarters: u16(rng.between(1, 3)),
    influence: any_influence(edit rng),
  }
}

fn any_tenant(edit rng: random.Rng, kinds: [Kind]) -> Tenant {
  Tenant { kind: kinds[rng.below(kinds.size)], budget: any_money(edit rng) }
}

fn any_tenancy(edit rng: random.Rng, parcel: Int, shortest: Int) -> Tenancy {
  Tenancy { parcel, rent: any_money(edit rng), quarters_left: u16(rng.between(shortest, 4)) }
}

fn any_work(edit rng: random.Rng, now: Int) -> Work {
  opens = now + rng.between(-1, 3)
  Work { at: any_point(edit rng), influence: any_influence(edit rng), opens }
}

fn any_cap(edit rng: random.Rng) -> u32? {
  if rng.chance(0.5) { any_money(edit rng) } else { none }
}

fn any_rise_limit(edit rng: random.Rng) -> u16? {
  if rng.chance(0.75) { [u16(0), 3, 50, 100, 65535][rng.below(5)] } else { none }
}

fn any_twins(edit rng: random.Rng) -> Twins {
  rules = Rules {
    lease_quarters: u16(rng.between(1, 4)),
    patience: u16(rng.below(3)),
    required_return: u16(rng.below(3) * 10),
  }

  var parcels = List<Parcel>()
  for _ in 0..rng.between(1, 6) {
    at = any_point(edit rng)
    parcels.push(Parcel { at, has_water_access: rng.chance(0.5), building: any_building(edit rng) })
  }

  Twins(rules, parcels)
}

// A call's weight says how often it's drawn, compared with the others.
table Call            | weight: Size {
  add_seeker          | 2
  add_resident        | 3
  add_work            | 1
  set_cap             | 1
  set_plan            | 1
  set_rise_limit      | 1
  set_right_of_return | 1
  advance             | 4
  call_off_plan       | 2
}

const all_calls = Call.all.flat_map(call => List.filled(call.weight, call))

// With these, every clearing ends in a new building.
const all_but_call_offs = all_calls.filter(call => call != :call_off_plan)

fn make_any_call(edit twins: Twins, edit rng: random.Rng, calls: [Call]) {
  parcel = rng.below(twins.model.parcels.size)
  tenant = any_tenant(edit rng, Kind.all)
  match calls[rng.below(calls.size)] {
    :add_seeker => twins.add_seeker(tenant)
    :add_resident => twins.add_resident(tenant, any_tenancy(edit rng, parcel, shortest: 1))
    :add_work => twins.add_work(any_work(edit rng, twins.model.now))
    :set_cap => twins.set_cap(parcel, any_cap(edit rng))
    :set_plan => twins.set_plan(parcel, any_plan(edit rng))
    :set_rise_limit => twins.set_rise_limit(parcel, any_rise_limit(edit rng))
    :set_right_of_return => twins.set_right_of_return(parcel, rng.chance(0.75))
    :advance => twins.advance()
    :call_off_plan => call_off_and_maybe_plan(edit twins, parcel, edit rng)
  }
}

// Another plan would seldom be drawn for the same parcel before its offers are made.
fn call_off_and_maybe_plan(edit twins: Twins, parcel: Int, edit rng: random.Rng) {
  twins.call_off_plan(parcel)
  has_offers_due = twins.model.stages[parcel] is :settled and twins.model.is_awaited(parcel)
  if has_offers_due and rng.chance(0.5) { twins.set_plan(parcel, any_plan(edit rng)) }
}

// Fills a parcel with tenants, and gives it the right of return and a plan that's likely to pay.
fn prepare_rebuilding(edit twins: Twins, parcel: Int, edit rng: random.Rng) {
  standing = twins.model.parcels[parcel].building
  kinds = Kind.all.filter(kind => suits(twins.model.parcels[parcel], kind))
  for _ in 0..standing.units {
    tenant = any_tenant(edit rng, kinds)
    twins.add_resident(tenant, any_tenancy(edit rng, parcel, shortest: 2))
  }

  twins.set_plan(parcel, Plan {
    building: Building { ..standing, units: u16(rng.between(1, 3)), base_rent: 500 },
    cost: 0,
    quarters: u16(rng.between(1, 3)),
    influence: any_influence(edit rng),
  })

  twins.set_rise_limit(parcel, 3)
  twins.set_right_of_return(parcel, true)
}

// Checks a generated district after every step, and returns its history. Calls alone seldom lead
// to a contested return, so a share of the parcels can start out ready for one.
fn compare_with_model(
  seed: u64,
  share_prepared: F64,
  step: fn(edit Twins, edit random.Rng) fails Refusal,
) -> List<Displacement> {
  var rng = random.new(seed)
  var twins = any_twins(edit rng)
  for parcel in 0..twins.model.parcels.size {
    if rng.chance(share_prepared) { prepare_rebuilding(edit twins, parcel, edit rng) }
  }

  for _ in 0..100 {
    step(edit twins, edit rng)
    twins.expect_same_reports()
  }

  twins.model.history
}

fn keeping_plans(edit twins: Twins, edit rng: random.Rng) {
  make_any_call(edit twins, edit rng, all_but_call_offs)
}

fn calling_off_plans(edit twins: Twins, edit rng: random.Rng) {
  make_any_call(edit twins, edit rng, all_calls)
}

fn planning_again(edit twins: Twins, edit rng: random.Rng) {
  keeping_plans(edit twins, edit rng)
  twins.plan_again()
}

test "the library agrees with a plain model after every call" (seed: u64) {
  _ = compare_with_model(seed, share_prepared: 0.0, step: keeping_plans)
}

test "it agrees when most parcels are being rebuilt with the right of return" (seed: u64) {
  _ = compare_with_model(seed, share_prepared: 0.8, step: keeping_plans)
}

test "those districts show everything that can become of a right" {
  var rights = List<Right>()
  for seed in 0..50 {
    history = compare_with_model(u64(seed), share_prepared: 0.8, step: keeping_plans)
    rights.append(history.map(entry => entry.right))
  }

  expect rights.has(
    each(Right.never_given, Right.held, Right.used, Right.given_up, Right.no_unit_left)
  )
  expect rights.any(right => right is :too_dear(_))
}

test "it agrees when plans are called off, with and without holders waiting" (seed: u64) {
  _ = compare_with_model(seed, share_prepared: each(0.0, 0.8), step: calling_off_plans)
}

test "calling off a clearing and setting it again changes no answer for a holder" (seed: u64) {
  _ = compare_with_model(seed, share_prepared: 0.8, step: planning_again)
}
