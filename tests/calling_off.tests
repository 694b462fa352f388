// Calling off a plan while the old building still stands.

import ../district/appeal { Influence }
import ../district/parcels { Building, Plan }
import ../district/tenants { Lease, Move, Outcome, Status, Tenant }
import ../waterfront { District, ParcelReport, Tenancy }
import ./harbor { harbor, homes, house, household, left, play_to, promenade }

const the_plan = Plan {
  building: homes(12, 1500),
  cost: 300_000,
  quarters: 6,
  influence: Influence { lift: 20, reach: 200 },
}

// Six households fill six homes, which start clearing in quarter 1. They're displaced in the order
// 1, 5, 2, 3, 0, 4, from quarter 2 to quarter 5.
fn the_six() -> District {
  var district = harbor([homes(6, 1000)])
  district.set_plan(0, the_plan)
  for id in 0..6 {
    house(edit district, household(1300), rent: 1000, until: u16(id % 4 + 1))
  }

  district
}

// Plays to the end of a quarter and calls off the first parcel's plan, which has to move nobody.
fn call_off_after(edit district: District, quarter: Int) {
  tenants = play_to(edit district, quarter)
  history = district.displacements()
  parcels = district.parcels()
  district.call_off_plan(0)
  expect district.tenants() == tenants and district.displacements() == history
  expect district.parcels()[0] == ParcelReport { ..parcels[0], stage: :settled }
  expect district.parcels()[1..] == parcels[1..]
}

fn lease(unit: Size, ends: Size, rent: Int = 1000) -> Lease {
  Lease { parcel: 0, unit, rent, ends }
}

fn housed(unit: Size, ends: Size, rent: Int = 1000) -> Status { :housed(lease(unit, ends, rent)) }

test "a plan that's called off in time puts nobody out, and its influence never arrives" {
  var district = the_six()
  call_off_after(edit district, each(0, 1))
  expect play_to(edit district, 12)
    == [housed(0, 13), housed(1, 14), housed(2, 15), housed(3, 16), housed(4, 13), housed(5, 14)]
  expect district.parcels()[0] is ParcelReport { stage: :settled, units: 6, appeal: 0, .. }
  expect district.displacements().is_empty()
}

test "those who are still searching find the old units to let, and their entries stay" {
  var district = the_six()
  call_off_after(edit district, 3)
  expect play_to(edit district, 4)
    == [housed(0, 5), housed(1, 8), housed(5, 8), housed(3, 8), housed(4, 5), housed(2, 8)]

  history = district.displacements()
  expect history.map(entry => (entry.tenant, entry.cause))
    == [(1, :rebuilding), (5, :rebuilding), (2, :rebuilding)]
  expect history.map(entry => entry.outcome)
    == [1, 2, 5].map(unit => Outcome.rehoused(Move { quarter: 4, lease: lease(Size(unit), 8) }))
}

test "those who have left stay gone" {
  var district = the_six()
  call_off_after(edit district, 4)
  gone = left(4, :nothing_suitable)
  expect play_to(edit district, 5)
    == [housed(0, 9), gone, housed(1, 9), housed(2, 9), housed(4, 9), gone]
  expect district.parcels()[0] is ParcelReport { units: 6, occupied: 4, .. }
}

test "a new resident can have a vacant unit at once" {
  var district = the_six()
  _ = play_to(edit district, 2)
  tenancy = Tenancy { parcel: 0, rent: 1000, quarters_left: 4 }
  expect district.add_resident(household(1300), tenancy) fails :no_vacant_unit
  call_off_after(edit district, 2)
  id = district.add_resident(household(1300), tenancy)
  expect district.tenants()[id] == housed(1, 6)

  tenants = play_to(edit district, 3)
  expect tenants[1] == housed(5, 7) and tenants[5] == :searching(2)
}

test "it's too late once the building is down, and there's nothing to call off once it's rebuilt" {
  var district = the_six()
  _ = play_to(edit district, each(5, 10))
  expect district.call_off_plan(0) fails :already_demolished
  expect district.call_off_plan(each(1, -1)) fails :unknown_parcel
  expect district.parcels()[0].stage == :under_construction(11)

  _ = play_to(edit district, 11)
  expect district.parcels()[0] is ParcelReport { stage: :settled, units: 12, appeal: 20, .. }
  call_off_after(edit district, 11)
}

test "the same plan can be set again, and is judged afresh" {
  var district = the_six()
  call_off_after(edit district, 1)
  tenants = play_to(edit district, 2)
  expect tenants[1] == housed(1, 6) and tenants[5] == housed(5, 6)

  district.set_plan(0, the_plan)
  expect play_to(edit district, 3)[2] == housed(2, 7)
  expect district.parcels()[0].stage == :clearing(the_plan)
  _ = play_to(edit district, 12)
  expect district.displacements().map(entry => (entry.tenant, entry.quarter))
    == [(3, 4), (0, 5), (4, 5), (1, 6), (5, 6), (2, 7)]
  expect district.parcels()[0] is ParcelReport { stage: :under_construction(13), appeal: 0, .. }
  _ = play_to(edit district, 13)
  expect district.parcels()[0] is ParcelReport { stage: :settled, units: 12, appeal: 20, .. }
}

test "the old building keeps its appeal and its protections" {
  has_limit = each(false, true)
  var district = harbor([Building { use: :workspace, units: 1, base_rent: 1800 }])
  district.set_plan(0, the_plan)
  district.add_work(promenade)
  house(edit district, Tenant { kind: :boatyard, budget: 2000 }, rent: 1800, until: 4)
  if has_limit { district.set_rise_limit(0, 5) }
  call_off_after(edit district, 3)

  tenants = play_to(edit district, 4)
  if has_limit {
    expect tenants == [housed(0, 8, rent: 1890)]
  } else {
    expect district.displacements().map(entry => (entry.quarter, entry.cause))
      == [(4, :priced_out(2520))]
  }
}
