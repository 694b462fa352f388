// When an owner rebuilds, and how the old building gives way to the new one.

import ../district/appeal { Influence }
import ../district/parcels { Plan }
import ../district/tenants { Departure, Displacement }
import ../waterfront { District, ParcelReport, Rules, Tenancy }
import ./harbor {
  boatyard, harbor, harbor_with_plan, homes, house, housed, household, inland, lease_of, left,
  on_the_water, plan, play_to, promenade, rents_after, rules, sheds, stage,
}

// Ten households fill ten homes at 1000, and the promenade is about to lift that to 1400.
fn ten_households(proposal: Plan) -> District {
  var district = harbor_with_plan([homes(10, 1000)], proposal)
  district.add_work(promenade())
  for id in 0..10 {
    house(edit district, household(2000), rent: 1000, until: u16(id % 4 + 1))
  }

  district
}

// Plays to the end of a quarter, and returns the first parcel as it is then.
fn parcel_after(edit district: District, quarter: Int) -> ParcelReport {
  _ = play_to(edit district, quarter)
  district.parcels()[0]
}

// Says whether an owner builds for this much more rent a quarter.
fn is_built(gain: i32, cost: u64, required_return: u16) -> Bool {
  var district = District(Rules { ..rules, required_return }, [inland(homes(1, 1000))])
  district.set_plan(0, plan(homes(1, u32(1000 + gain)), cost, quarters: 4))
  parcel_after(edit district, 1).stage is :under_construction(_)
}

test is_built {
  5000, 200_000, 10 => true
  5000, 200_001, 10 => false
  1, 0, 65535       => true
  0, 0, 0           => false
  -1, 0, 0          => false
}

test "leases that lag behind the market don't make a smaller building pay" {
  var district = ten_households(plan(homes(9, 1000), cost: 50_000, quarters: 4))
  expect parcel_after(edit district, 12)
    is ParcelReport { stage: :planned(_), occupied: 10, rent_roll: 14_000, .. }
  expect district.displacements().is_empty()
}

test "a gain of exactly the required return is enough" {
  var district = ten_households(plan(homes(10, 1100), cost: 70_000, quarters: 4))
  expect parcel_after(edit district, each(1, 4)).stage is :clearing(_)
  expect parcel_after(edit district, 5).stage == :under_construction(9)
}

test "a gain just short of the required return puts nobody out" {
  var district = ten_households(plan(homes(10, 1100), cost: 70_001, quarters: 4))
  expect parcel_after(edit district, 12).stage is :planned(_)
  expect district.displacements().is_empty()
}

test "vacancies don't make a smaller building pay" {
  var district = harbor([homes(20, 1000)])
  district.set_plan(0, plan(homes(5, 1000), cost: 200_000, quarters: 4))
  expect parcel_after(edit district, 12) is ParcelReport { stage: :planned(_), units: 20, .. }
}

test "an empty lot earns nothing, whatever its base rent" {
  var district = harbor([homes(0, each(u32(0), 9000))])
  district.set_plan(0, plan(homes(5, 1000), cost: 250_000, quarters: 4))
  expect parcel_after(edit district, each(1, 4)).stage == :under_construction(5)
  expect parcel_after(edit district, 5) is ParcelReport { stage: :settled, units: 5, .. }
}

test "a promenade tips a plan in the same quarter, whether the sheds are let or vacant" {
  is_let = each(false, true)
  var district = harbor([sheds(2, 1800)])
  district.set_plan(0, plan(homes(6, 1500), cost: 378_000, quarters: 4))
  district.add_work(promenade(opens: 3))
  if is_let {
    for _ in 0..2 { house(edit district, boatyard(1800), rent: 1800, until: 4) }
  }

  expect parcel_after(edit district, 2).stage is :planned(_)
  if is_let {
    expect parcel_after(edit district, 3).stage is :clearing(_)
    expect parcel_after(edit district, 4).stage == :under_construction(8)
  } else {
    expect parcel_after(edit district, 3).stage == :under_construction(7)
  }
}

test "a cap that levels both buildings holds back even a free plan, until it's lifted" {
  var district = ten_households(plan(homes(10, 1100), cost: 0, quarters: 4))
  district.set_cap(0, 1200)
  expect parcel_after(edit district, 4).stage is :planned(_)
  district.set_cap(0, none)
  expect parcel_after(edit district, 5).stage is :clearing(_)
}

// The cap holds the sheds down from 2520, and leaves the homes at 1680.
test "a cap can make a plan pay, and so put out the tenants that it was to protect" {
  var district = harbor([sheds(2, 1800)])
  district.set_plan(0, plan(homes(3, 1200), cost: 50_000, quarters: 6))
  district.add_work(promenade())
  for _ in 0..2 { house(edit district, boatyard(3000), rent: 1800, until: 4) }

  var capped = copy district
  expect play_to(edit district, 4) == [housed(0, 8, rent: 2520), housed(1, 8, rent: 2520)]
  expect stage(district) is :planned(_)

  capped.set_cap(0, 1800)
  expect parcel_after(edit capped, 1).stage is :clearing(_)
  expect play_to(edit capped, 6) == List.filled(2, left(6, :nothing_suitable))
  expect capped.displacements().map(entry => (entry.quarter, entry.cause))
    == [(4, :rebuilding), (4, :rebuilding)]
}

test "leases above the market don't hold back a plan, and they run to their end" {
  var district = harbor([homes(2, 1000)])
  district.set_plan(0, plan(homes(3, 1000), cost: 50_000, quarters: 4))
  for _ in 0..2 { house(edit district, household(3000), rent: 3000, until: 8) }

  expect parcel_after(edit district, each(1..=7))
    is ParcelReport { stage: :clearing(_), occupied: 2, rent_roll: 6000, .. }
  expect parcel_after(edit district, 8).stage == :under_construction(12)
  expect district.displacements().map(entry => (entry.quarter, entry.cause))
    == [(8, :rebuilding), (8, :rebuilding)]
}

// A unit's 1401.4 and 1402.8 round down to a gain of 10 on the ten, and not 14.
test "each unit's rent is rounded before the units are added up" {
  (cost, pays) = each((u64(500), true), (u64(501), false))
  var district = harbor([homes(10, 1001)])
  district.set_plan(0, plan(homes(10, 1002), cost, quarters: 4))
  district.add_work(promenade())
  expect (parcel_after(edit district, 1).stage is :under_construction(_)) == pays
}

// Let in full at an appeal of zero, they bring in 6000 a quarter. So in place of one unit at 1000,
// they're worth a cost of up to 250,000.
const three_homes = Plan {
  building: homes(3, 2000),
  cost: 0,
  quarters: 2,
  influence: Influence { lift: 20, reach: 200 },
}

test "a promenade tips a plan into paying, unless the parcel is capped" {
  is_capped = each(false, true)
  var district = harbor_with_plan([homes(1, 1000)], Plan { ..three_homes, cost: 250_001 })
  house(edit district, household(1000), rent: 1000, until: 9)
  district.add_work(promenade(opens: 2, lift: 50))
  if is_capped { district.set_cap(0, 2000) }
  expect parcel_after(edit district, 1).stage is :planned(_)
  expect (parcel_after(edit district, 2).stage is :clearing(_)) == not is_capped
}

test "rebuilding waits for the last lease, lets nothing meanwhile, and then lifts the street" {
  var district = District(rules, [on_the_water(sheds(1, 1000)), inland(homes(0, 1000), x: 100)])
  house(edit district, boatyard(9000), rent: 1000, until: 3)
  district.set_plan(0, Plan { ..three_homes, cost: 250_000 })
  expect rents_after(edit district, 2) == [1000] and stage(district) is :clearing(_)

  newcomer = district.add_seeker(household(9000))
  _ = play_to(edit district, 3)
  expect district.displacements()[0] is Displacement { quarter: 3, cause: :rebuilding, .. }
  expect parcel_after(edit district, 4)
    is ParcelReport { stage: :under_construction(5), units: 0, .. }
  expect district.tenants()[newcomer] == :searching(2)

  expect parcel_after(edit district, 5)
    is ParcelReport { stage: :settled, use: :homes, units: 3, .. }
  expect district.parcels().map(parcel => parcel.asking_rent) == [2400, 1100]
  expect lease_of(district, newcomer).rent == 2400 and district.tenants()[0] is :left(_)
}

test "a building that's being cleared takes nobody new, and no other plan" {
  var district = harbor_with_plan([homes(2, 1000)], three_homes)
  house(edit district, household(1000), rent: 1000, until: 9)
  _ = play_to(edit district, 1)
  seeker = district.add_seeker(household(9000))
  expect play_to(edit district, 2)[seeker] == :searching(1)
  tenancy = Tenancy { parcel: 0, rent: 1000, quarters_left: 1 }
  expect district.add_resident(household(1000), tenancy) fails :no_vacant_unit
  expect district.set_plan(0, Plan { ..three_homes, cost: 1 }) fails :already_rebuilding
}

test "an empty lot is built on at once, and its cap binds the new building" {
  var district = harbor([homes(0, 1000)])
  expect district.set_plan(1, three_homes) fails :unknown_parcel
  expect district.set_plan(0, Plan { ..three_homes, quarters: 0 }) fails :zero_quarters
  district.set_plan(0, three_homes)
  district.set_cap(0, 800)
  _ = district.add_seeker(household(9000))
  expect parcel_after(edit district, 1).stage == :under_construction(3)
  expect rents_after(edit district, 3) == [800]
}

test "the history names the rent of the old building, though it comes down in that quarter" {
  var district = District(Rules { ..rules, patience: 0 }, [inland(homes(1, 1000))])
  house(edit district, household(999), rent: 900, until: 1)
  district.set_plan(0, three_homes)
  expect parcel_after(edit district, 1)
    is ParcelReport { stage: :under_construction(3), asking_rent: 2000, .. }
  entry = district.displacements()[0]
  expect entry.cause == :priced_out(1000)
  expect entry.outcome == :left(Departure { quarter: 1, reason: :nothing_affordable(1000) })
}

test "a lease that's renewed in the quarter that clearing starts runs its full term" {
  var district = harbor_with_plan([homes(1, 1000)], three_homes)
  house(edit district, household(1000), rent: 1000, until: 1)
  expect parcel_after(edit district, 4).stage is :clearing(_) and lease_of(district, 0).ends == 5
  _ = play_to(edit district, 5)
  expect district.displacements().map(entry => (entry.quarter, entry.cause)) == [(5, :rebuilding)]
}

test "a building that has been pulled down still lifts its street" {
  var district = District(rules, [inland(homes(0, 1000)), inland(homes(1, 1000), x: 100)])
  district.set_plan(0, three_homes)
  _ = play_to(edit district, 3)
  district.set_plan(0, Plan { ..three_homes, building: homes(4, 2000) })
  expect parcel_after(edit district, 4).stage is :under_construction(_)
  expect district.parcels()[1].appeal == 10
  _ = play_to(edit district, 6)
  expect district.parcels()[1].appeal == 20
}
