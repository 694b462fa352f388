// When an owner rebuilds. Each test has one parcel, on the water.

import ../district/appeal { Influence, Point, Work }
import ../district/parcels { Building, Parcel, Plan, Stage }
import ../district/tenants { Tenant }
import ../waterfront { District, ParcelReport, Rules, Tenancy }

const spot = Point { x: 0, y: 0 }

fn homes(units: u16, base_rent: u32) -> Building { Building { use: :homes, units, base_rent } }

fn plan(building: Building, cost: u64) -> Plan {
  Plan { building, cost, quarters: 4, influence: Influence { lift: 0, reach: 0 } }
}

fn promenade(opens: Int) -> Work {
  Work { at: spot, influence: Influence { lift: 40, reach: 200 }, opens }
}

fn district_with(building: Building, proposal: Plan) -> District {
  rules = Rules { lease_quarters: 4, patience: 2, required_return: 8 }
  var district = District(rules, [Parcel { at: spot, has_water_access: true, building }])
  district.set_plan(0, proposal)
  district
}

// Ten households fill ten homes at 1000, and the promenade is about to lift that to 1400.
fn ten_households(proposal: Plan) -> District {
  var district = district_with(homes(10, 1000), proposal)
  district.add_work(promenade(opens: 1))
  for id in 0..10 {
    tenancy = Tenancy { parcel: 0, rent: 1000, quarters_left: u16(id % 4 + 1) }
    _ = district.add_resident(Tenant { kind: :household, budget: 2000 }, tenancy)
  }

  district
}

// Plays to the end of a quarter, and returns the parcel as it is then.
fn play_to(edit district: District, quarter: Int) -> ParcelReport {
  while district.summary().quarter < quarter { _ = district.advance() }
  district.parcels()[0]
}

test "leases that lag behind the market don't make a smaller building pay" {
  var district = ten_households(plan(homes(9, 1000), cost: 50_000))
  expect play_to(edit district, 12)
    is ParcelReport { stage: :planned(_), occupied: 10, rent_roll: 14_000, .. }
  expect district.displacements().is_empty()
}

test "a gain of exactly the required return is enough" {
  var district = ten_households(plan(homes(10, 1100), cost: 70_000))
  expect play_to(edit district, each(1, 4)).stage is :clearing(_)
  expect play_to(edit district, 5).stage == :under_construction(9)
}

test "a gain just short of the required return puts nobody out" {
  var district = ten_households(plan(homes(10, 1100), cost: 70_001))
  expect play_to(edit district, 12).stage is :planned(_)
  expect district.displacements().is_empty()
}

test "vacancies don't make a smaller building pay" {
  var district = district_with(homes(20, 1000), plan(homes(5, 1000), cost: 200_000))
  expect play_to(edit district, 12) is ParcelReport { stage: :planned(_), units: 20, .. }
}

test "an empty lot earns nothing, whatever its base rent" {
  var district = district_with(homes(0, each(u32(0), 9000)), plan(homes(5, 1000), cost: 250_000))
  expect play_to(edit district, each(1, 4)).stage == :under_construction(5)
  expect play_to(edit district, 5) is ParcelReport { stage: :settled, units: 5, .. }
}

test "a promenade tips a plan in the same quarter, whether the sheds are let or vacant" {
  is_let = each(false, true)
  sheds = Building { use: :workspace, units: 2, base_rent: 1800 }
  var district = district_with(sheds, plan(homes(6, 1500), cost: 378_000))
  district.add_work(promenade(opens: 3))
  if is_let {
    tenancy = Tenancy { parcel: 0, rent: 1800, quarters_left: 4 }
    for _ in 0..2 {
      _ = district.add_resident(Tenant { kind: :boatyard, budget: 1800 }, tenancy)
    }
  }

  expect play_to(edit district, 2).stage is :planned(_)
  if is_let {
    expect play_to(edit district, 3).stage is :clearing(_)
    expect play_to(edit district, 4).stage == :under_construction(8)
  } else {
    expect play_to(edit district, 3).stage == :under_construction(7)
  }
}

test "a cap that levels both buildings holds back even a free plan, until it's lifted" {
  var district = ten_households(plan(homes(10, 1100), cost: 0))
  district.set_cap(0, 1200)
  expect play_to(edit district, 4).stage is :planned(_)
  district.set_cap(0, none)
  expect play_to(edit district, 5).stage is :clearing(_)
}

test "leases above the market don't hold back a plan, and they run to their end" {
  var district = district_with(homes(2, 1000), plan(homes(3, 1000), cost: 50_000))
  tenancy = Tenancy { parcel: 0, rent: 3000, quarters_left: 8 }
  for _ in 0..2 {
    _ = district.add_resident(Tenant { kind: :household, budget: 3000 }, tenancy)
  }

  expect play_to(edit district, each(1..=7))
    is ParcelReport { stage: :clearing(_), occupied: 2, rent_roll: 6000, .. }
  expect play_to(edit district, 8).stage == :under_construction(12)
  expect district.displacements().map(entry => (entry.quarter, entry.cause))
    == [(8, :rebuilding), (8, :rebuilding)]
}

// A unit's 1401.4 and 1402.8 round down to a gain of 10 on the ten, and not 14.
test "each unit's rent is rounded before the units are added up" {
  (cost, pays) = each((u64(500), true), (u64(501), false))
  var district = district_with(homes(10, 1001), plan(homes(10, 1002), cost))
  district.add_work(promenade(opens: 1))
  expect (play_to(edit district, 1).stage is :under_construction(_)) == pays
}
