// Calling off a plan while the old building still stands.

import ../district/appeal { Influence }
import ../district/parcels { Plan }
import ../district/tenants { Move, Outcome, Right }
import ../waterfront { District, ParcelReport, Tenancy }
import ./harbor {
  boatyard, harbor_with_plan, homes, house, housed, household, lease, left, lofts, play_to,
  promenade, protected, rents_after, rights, sheds, the_six, workshop,
}

const the_plan = Plan { ..lofts, influence: Influence { lift: 20, reach: 200 } }

// Plays to the end of a quarter and calls off the first parcel's plan, which has to move nobody.
fn call_off_after(edit district: District, quarter: Int) {
  tenants = play_to(edit district, quarter)
  history = district.displacements()
  parcels = district.parcels()
  district.call_off_plan(0)
  expect district.tenants() == tenants and district.displacements() == history
  expect district.parcels()[0] == ParcelReport { ..parcels[0], stage: :settled }
  expect district.parcels()[1..] == parcels[1..]
}

test "a plan that's called off in time puts nobody out, and its influence never arrives" {
  var district = the_six(the_plan)
  call_off_after(edit district, each(0, 1))
  expect play_to(edit district, 12)
    == [housed(0, 13), housed(1, 14), housed(2, 15), housed(3, 16), housed(4, 13), housed(5, 14)]
  expect district.parcels()[0] is ParcelReport { stage: :settled, units: 6, appeal: 0, .. }
  expect district.displacements().is_empty()
}

test "those who are still searching find the old units to let, and their entries stay" {
  var district = the_six(the_plan)
  call_off_after(edit district, 3)
  expect play_to(edit district, 4)
    == [housed(0, 5), housed(1, 8), housed(5, 8), housed(3, 8), housed(4, 5), housed(2, 8)]

  history = district.displacements()
  expect history.map(entry => (entry.tenant, entry.cause))
    == [(1, :rebuilding), (5, :rebuilding), (2, :rebuilding)]
  expect history.map(entry => entry.outcome)
    == [1, 2, 5].map(unit => Outcome.rehoused(Move { quarter: 4, lease: lease(Size(unit), 8) }))
}

test "those who have left stay gone" {
  var district = the_six(the_plan)
  call_off_after(edit district, 4)
  gone = left(4, :nothing_suitable)
  expect play_to(edit district, 5)
    == [housed(0, 9), gone, housed(1, 9), housed(2, 9), housed(4, 9), gone]
  expect district.parcels()[0] is ParcelReport { units: 6, occupied: 4, .. }
}

test "a new resident can have a vacant unit at once" {
  var district = the_six(the_plan)
  _ = play_to(edit district, 2)
  tenancy = Tenancy { parcel: 0, rent: 1000, quarters_left: 4 }
  expect district.add_resident(household(1300), tenancy) fails :no_vacant_unit
  call_off_after(edit district, 2)
  id = district.add_resident(household(1300), tenancy)
  expect district.tenants()[id] == housed(1, 6)

  tenants = play_to(edit district, 3)
  expect tenants[1] == housed(5, 7) and tenants[5] == :searching(2)
}

test "it's too late once the building is down, and there's nothing to call off once it's rebuilt" {
  var district = the_six(the_plan)
  _ = play_to(edit district, each(5, 10))
  expect district.call_off_plan(0) fails :already_demolished
  expect district.call_off_plan(each(1, -1)) fails :unknown_parcel
  expect district.parcels()[0].stage == :under_construction(11)

  _ = play_to(edit district, 11)
  expect district.parcels()[0] is ParcelReport { stage: :settled, units: 12, appeal: 20, .. }
  call_off_after(edit district, 11)
}

test "the same plan can be set again, and is judged afresh" {
  var district = the_six(the_plan)
  call_off_after(edit district, 1)
  tenants = play_to(edit district, 2)
  expect tenants[1] == housed(1, 6) and tenants[5] == housed(5, 6)

  district.set_plan(0, the_plan)
  expect play_to(edit district, 3)[2] == housed(2, 7)
  expect district.parcels()[0].stage == :clearing(the_plan)
  _ = play_to(edit district, 12)
  expect district.displacements().map(entry => (entry.tenant, entry.quarter))
    == [(3, 4), (0, 5), (4, 5), (1, 6), (5, 6), (2, 7)]
  expect district.parcels()[0] is ParcelReport { stage: :under_construction(13), appeal: 0, .. }
  _ = play_to(edit district, 13)
  expect district.parcels()[0] is ParcelReport { stage: :settled, units: 12, appeal: 20, .. }
}

test "the old building keeps its appeal and its protections" {
  has_limit = each(false, true)
  var district = harbor_with_plan([sheds(1, 1800)], the_plan)
  district.add_work(promenade())
  house(edit district, boatyard(2000), rent: 1800, until: 4)
  if has_limit { district.set_rise_limit(0, 5) }
  call_off_after(edit district, 3)

  tenants = play_to(edit district, 4)
  if has_limit {
    expect tenants == [housed(0, 8, rent: 1890)]
  } else {
    expect district.displacements().map(entry => (entry.quarter, entry.cause))
      == [(4, :priced_out(2520))]
  }
}

test "a rise limit doesn't cover those who were displaced with no right of return" {
  budget = each(u32(1300), 1500)
  var district = the_six(lofts, budget: budget)
  district.add_work(promenade())
  district.set_rise_limit(0, 5)
  call_off_after(edit district, 2)
  if budget == 1300 {
    expect rents_after(edit district, 4) == List.filled(4, 1050)
    tenants = district.tenants()
    expect tenants[1] == left(4, :nothing_affordable(1400)) and tenants[5] == tenants[1]
  } else {
    tenants = play_to(edit district, 3)
    expect tenants[1] == housed(1, 7, rent: 1400) and tenants[5] == housed(5, 7, rent: 1400)
  }
}

test "a boatyard that was given no right can lose the shed that's saved" {
  var district = harbor_with_plan([sheds(2, 1800)], lofts)
  district.set_right_of_return(0, true)
  for until in [u16(2), 8] {
    house(edit district, boatyard(2000), rent: 1800, until: until)
  }

  seeker = district.add_seeker(workshop(2000))
  call_off_after(edit district, 2)
  expect play_to(edit district, 3)[seeker] == housed(0, 7, rent: 1800)
  expect play_to(edit district, 4)[0] == left(4, :nothing_suitable)
  expect rights(district) == [:never_given]
}

// The six, with the right of return and a 5% limit. The promenade has put the asking rent beyond
// their budgets, and by the end of quarter 4 households 1, 5, 2 and 3 hold rights.
fn the_six_with_rights() -> District {
  var district = protected(the_six(the_plan))
  district.add_work(promenade())
  district
}

test "holders return to the old building in the next quarter, even if a new plan is waiting" {
  var district = the_six_with_rights()
  call_off_after(edit district, 4)
  if each(false, true) { district.set_plan(0, Plan { ..the_plan, cost: 900_000 }) }
  if each(false, true) { district.set_right_of_return(0, false) }
  expect play_to(edit district, 5) == [
    housed(0, 9, rent: 1102),
    housed(1, 9, rent: 1050),
    housed(3, 9, rent: 1050),
    housed(5, 9, rent: 1050),
    housed(4, 9, rent: 1102),
    housed(2, 9, rent: 1050),
  ]
  expect rights(district) == List.filled(4, :used)
}

test "neither a resident nor a seeker who has searched longer goes before a holder" {
  var district = the_six_with_rights()
  _ = play_to(edit district, 1)
  seeker = district.add_seeker(household(5000))
  district.set_right_of_return(0, false)
  _ = play_to(edit district, 2)
  district.set_right_of_return(0, true)
  call_off_after(edit district, 3)

  // Three units are vacant, and only household 2 holds a right.
  tenancy = Tenancy { parcel: 0, rent: 1000, quarters_left: 4 }
  expect district.add_resident(household(1300), tenancy) fails :held_for_return
  tenants = play_to(edit district, 4)
  expect tenants[2] == housed(1, 8, rent: 1050) and tenants[seeker] == housed(2, 8, rent: 1400)
  id = district.add_resident(household(1300), tenancy)
  expect district.tenants()[id] == housed(5, 8)
}

test "an offer in the old building may be too dear, which ends the right" {
  var district = the_six_with_rights()
  call_off_after(edit district, 4)
  district.set_rise_limit(0, none)
  tenants = play_to(edit district, 5)
  expect rights(district)[..4] == List.filled(4, Right.too_dear(1400))
  expect tenants[1] == left(5, :nothing_affordable(1400)) and tenants[3] == :searching(2)
}

test "a right that has been given up holds no unit back" {
  var district = harbor_with_plan([homes(2, 1000), homes(1, 1000)], the_plan)
  district.set_right_of_return(0, true)
  house(edit district, household(1300), rent: 1000, until: 2)
  house(edit district, household(1300), rent: 900, until: 9)
  call_off_after(edit district, 2)
  expect rights(district) == [:given_up]
  house(edit district, household(1300), rent: 800, until: 4)
  expect rents_after(edit district, 3) == [1000, 900, 800]
}
