// Compares the library with its model, on generated districts and calls.

import random
import ../district/appeal { Influence, Point, Work }
import ../district/parcels { Building, Parcel, Plan }
import ../district/tenants { Displacement, Kind, Right, Tenant }
import ../waterfront { Refusal, Rules, Tenancy }
import ./model { suits }
import ./twins { Twins }

// The values are few and round, so that ties and exact fits are common.

fn any_money(edit rng: random.Rng) -> u32 { u32(rng.below(7) * 50) }

fn any_point(edit rng: random.Rng) -> Point {
  Point { x: i32(rng.between(-2, 2) * 10), y: i32(rng.below(2) * 10) }
}

fn any_building(edit rng: random.Rng) -> Building {
  Building {
    use: if rng.chance(0.5) { :homes } else { :workspace },
    units: u16(rng.below(4)),
    base_rent: any_money(edit rng),
  }
}

fn any_influence(edit rng: random.Rng) -> Influence {
  Influence { lift: i16(rng.between(-2, 3) * 50), reach: u16(rng.below(4) * 20) }
}

fn any_plan(edit rng: random.Rng) -> Plan {
  Plan {
    building: any_building(edit rng),
    cost: u64(rng.below(8) * 2000),
    quarters: u16(rng.between(1, 3)),
    influence: any_influence(edit rng),
  }
}

fn any_tenant(edit rng: random.Rng, kinds: [Kind]) -> Tenant {
  Tenant { kind: kinds[rng.below(kinds.size)], budget: any_money(edit rng) }
}

fn any_tenancy(edit rng: random.Rng, parcel: Int, shortest: Int) -> Tenancy {
  Tenancy { parcel, rent: any_money(edit rng), quarters_left: u16(rng.between(shortest, 4)) }
}

fn any_work(edit rng: random.Rng, now: Int) -> Work {
  opens = now + rng.between(-1, 3)
  Work { at: any_point(edit rng), influence: any_influence(edit rng), opens }
}

fn any_cap(edit rng: random.Rng) -> u32? {
  if rng.chance(0.5) { any_money(edit rng) } else { none }
}

fn any_rise_limit(edit rng: random.Rng) -> u16? {
  if rng.chance(0.75) { [u16(0), 3, 50, 100, 65535][rng.below(5)] } else { none }
}

fn any_twins(edit rng: random.Rng) -> Twins {
  rules = Rules {
    lease_quarters: u16(rng.between(1, 4)),
    patience: u16(rng.below(3)),
    required_return: u16(rng.below(3) * 10),
  }

  var parcels = List<Parcel>()
  for _ in 0..rng.between(1, 6) {
    at = any_point(edit rng)
    parcels.push(Parcel { at, has_water_access: rng.chance(0.5), building: any_building(edit rng) })
  }

  Twins(rules, parcels)
}

// A call's weight says how often it's drawn, compared with the others.
table Call            | weight: Size {
  add_seeker          | 2
  add_resident        | 3
  add_work            | 1
  set_cap             | 1
  set_plan            | 1
  set_rise_limit      | 1
  set_right_of_return | 1
  advance             | 4
  call_off_plan       | 2
}

const all_calls = Call.all.flat_map(call => List.filled(call.weight, call))

// With these, every clearing ends in a new building.
const all_but_call_offs = all_calls.filter(call => call != :call_off_plan)

fn make_any_call(edit twins: Twins, edit rng: random.Rng, calls: [Call]) {
  parcel = rng.below(twins.model.parcels.size)
  tenant = any_tenant(edit rng, Kind.all)
  match calls[rng.below(calls.size)] {
    :add_seeker => twins.add_seeker(tenant)
    :add_resident => twins.add_resident(tenant, any_tenancy(edit rng, parcel, shortest: 1))
    :add_work => twins.add_work(any_work(edit rng, twins.model.now))
    :set_cap => twins.set_cap(parcel, any_cap(edit rng))
    :set_plan => twins.set_plan(parcel, any_plan(edit rng))
    :set_rise_limit => twins.set_rise_limit(parcel, any_rise_limit(edit rng))
    :set_right_of_return => twins.set_right_of_return(parcel, rng.chance(0.75))
    :advance => twins.advance()
    :call_off_plan => call_off_and_maybe_plan(edit twins, parcel, edit rng)
  }
}

// Another plan would seldom be drawn for the same parcel before its offers are made.
fn call_off_and_maybe_plan(edit twins: Twins, parcel: Int, edit rng: random.Rng) {
  twins.call_off_plan(parcel)
  has_offers_due = twins.model.stages[parcel] is :settled and twins.model.is_awaited(parcel)
  if has_offers_due and rng.chance(0.5) { twins.set_plan(parcel, any_plan(edit rng)) }
}

// Fills a parcel with tenants, and gives it the right of return and a plan that's likely to pay.
fn prepare_rebuilding(edit twins: Twins, parcel: Int, edit rng: random.Rng) {
  standing = twins.model.parcels[parcel].building
  kinds = Kind.all.filter(kind => suits(twins.model.parcels[parcel], kind))
  for _ in 0..standing.units {
    tenant = any_tenant(edit rng, kinds)
    twins.add_resident(tenant, any_tenancy(edit rng, parcel, shortest: 2))
  }

  twins.set_plan(parcel, Plan {
    building: Building { ..standing, units: u16(rng.between(1, 3)), base_rent: 500 },
    cost: 0,
    quarters: u16(rng.between(1, 3)),
    influence: any_influence(edit rng),
  })

  twins.set_rise_limit(parcel, 3)
  twins.set_right_of_return(parcel, true)
}

// Checks a generated district after every step, and returns its history. Calls alone seldom lead
// to a contested return, so a share of the parcels can start out ready for one.
fn compare_with_model(
  seed: u64,
  share_prepared: F64,
  step: fn(edit Twins, edit random.Rng) fails Refusal,
) -> List<Displacement> {
  var rng = random.new(seed)
  var twins = any_twins(edit rng)
  for parcel in 0..twins.model.parcels.size {
    if rng.chance(share_prepared) { prepare_rebuilding(edit twins, parcel, edit rng) }
  }

  for _ in 0..100 {
    step(edit twins, edit rng)
    twins.expect_same_reports()
  }

  twins.model.history
}

fn keeping_plans(edit twins: Twins, edit rng: random.Rng) {
  make_any_call(edit twins, edit rng, all_but_call_offs)
}

fn calling_off_plans(edit twins: Twins, edit rng: random.Rng) {
  make_any_call(edit twins, edit rng, all_calls)
}

fn planning_again(edit twins: Twins, edit rng: random.Rng) {
  keeping_plans(edit twins, edit rng)
  twins.plan_again()
}

test "the library agrees with a plain model after every call" (seed: u64) {
  _ = compare_with_model(seed, share_prepared: 0.0, step: keeping_plans)
}

test "it agrees when most parcels are being rebuilt with the right of return" (seed: u64) {
  _ = compare_with_model(seed, share_prepared: 0.8, step: keeping_plans)
}

test "those districts show everything that can become of a right" {
  var rights = List<Right>()
  for seed in 0..50 {
    history = compare_with_model(u64(seed), share_prepared: 0.8, step: keeping_plans)
    rights.append(history.map(entry => entry.right))
  }

  expect rights.has(
    each(Right.never_given, Right.held, Right.used, Right.given_up, Right.no_unit_left)
  )
  expect rights.any(right => right is :too_dear(_))
}

test "it agrees when plans are called off, with and without holders waiting" (seed: u64) {
  _ = compare_with_model(seed, share_prepared: each(0.0, 0.8), step: calling_off_plans)
}

test "calling off a clearing and setting it again changes no answer for a holder" (seed: u64) {
  _ = compare_with_model(seed, share_prepared: 0.8, step: planning_again)
}
