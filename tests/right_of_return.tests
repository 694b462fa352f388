// The right of those who are displaced for rebuilding to come back.

import ../district/parcels { Building, Plan }
import ../district/tenants { Lease, Move, Right, Status, Tenant }
import ../waterfront { District, ParcelReport }
import ./harbor { harbor, homes, house, household, left, plan, play_to, rents_after }

const twelve_homes = homes(12, 1500)

// The first parcel has a 5% limit, the right of return and a plan.
fn protected(buildings: [Building], proposal: Plan) -> District {
  var district = harbor(buildings)
  district.set_rise_limit(0, 5)
  district.set_right_of_return(0, true)
  district.set_plan(0, proposal)
  district
}

// Six households fill six homes. They're displaced in the order 1, 5, 2, 3, 0, 4, and the new
// building opens in quarter 11.
fn the_six(planned: Building, others: [Building] = []) -> District {
  var district = protected([homes(6, 1000)] + others, plan(planned, cost: 300_000, quarters: 6))
  for id in 0..6 {
    house(edit district, household(1300), rent: 1000, until: u16(id % 4 + 1))
  }

  district
}

fn returned(unit: Size, rent: Int, ends: Size = 15) -> Status {
  :housed(Lease { parcel: 0, unit, rent, ends })
}

// Returns what became of each right, in the order of the history.
fn rights(district: District) -> List<Right> { district.displacements().map(entry => entry.right) }

test "holders outwait their patience, and return in the order that they were displaced" {
  var district = the_six(twelve_homes)
  expect play_to(edit district, 10) == [6, 9, 8, 7, 6, 9].map(wait => Status.searching(Size(wait)))
  expect district.displacements().map(entry => (entry.tenant, entry.quarter))
    == [(1, 2), (5, 2), (2, 3), (3, 4), (0, 5), (4, 5)]
  expect rights(district) == List.filled(6, :held)

  expect play_to(edit district, 11) == [4, 0, 2, 3, 5, 1].map(unit => returned(Size(unit), 1050))
  expect rights(district) == List.filled(6, :used)
  expect district.displacements()[0].outcome
    == :rehoused(Move { quarter: 11, lease: Lease { parcel: 0, unit: 0, rent: 1050, ends: 15 } })
  expect rents_after(edit district, 15) == List.filled(6, 1102)
}

test "the last to be displaced leave if the new building has too few units" {
  var district = the_six(homes(4, 3000))
  gone = left(11, :nothing_suitable)
  expect play_to(edit district, 11)
    == [gone, returned(0, 1050), returned(2, 1050), returned(3, 1050), gone, returned(1, 1050)]
  expect rights(district) == [:used, :used, :used, :used, :no_unit_left, :no_unit_left]
}

test "with no limit the offer is the asking rent, which may be too dear" {
  var district = the_six(twelve_homes)
  _ = play_to(edit district, each(0, 10))
  district.set_rise_limit(0, none)
  expect play_to(edit district, 11) == List.filled(6, left(11, :nothing_affordable(1500)))
  expect rights(district) == List.filled(6, :too_dear(1500))
}

test "a cap binds the offer" {
  (limit, cap) = each<(u16?, u32)>((none, 1200), (5, 1020))
  var district = the_six(twelve_homes)
  district.set_rise_limit(0, limit)
  district.set_cap(0, cap)
  expect rents_after(edit district, 11) == List.filled(6, Int(cap))
  expect rights(district) == List.filled(6, :used)
}

test "a unit elsewhere ends a right, and lifting the protection doesn't" {
  var district = the_six(twelve_homes, [homes(1, 1200)])
  expect play_to(edit district, 2)[1] == :housed(Lease { parcel: 1, unit: 0, rent: 1200, ends: 6 })
  _ = play_to(edit district, 3)
  district.set_right_of_return(0, false)
  expect play_to(edit district, 11) == [
    left(7, :nothing_suitable),
    :housed(Lease { parcel: 1, unit: 0, rent: 1200, ends: 14 }),
    returned(1, 1050),
    left(6, :nothing_suitable),
    left(7, :nothing_suitable),
    returned(0, 1050),
  ]
  expect rights(district) == [:given_up, :used, :used, :never_given, :never_given, :never_given]
}

test "a holder goes before a seeker who has searched longer" {
  var district = protected([homes(1, 1000)], plan(homes(1, 2000), cost: 0, quarters: 1))
  house(edit district, household(1300), rent: 1000, until: 2)
  _ = district.add_seeker(household(5000))
  expect play_to(edit district, 3) == [returned(0, 1050, ends: 7), left(3, :nothing_suitable)]
}

test "a boatyard has a right only to a building that it can use" {
  (planned, quarter, status, right) = each(
    (homes(6, 1500), 4, left(4, :nothing_suitable), Right.never_given),
    (Building { use: :workspace, units: 2, base_rent: 2400 }, 6, returned(0, 1890, 10), Right.used),
  )

  shed = Building { use: :workspace, units: 1, base_rent: 1800 }
  var district = protected([shed], plan(planned, cost: 0, quarters: 4))
  house(edit district, Tenant { kind: :boatyard, budget: 2000 }, rent: 1800, until: 2)
  expect play_to(edit district, quarter) == [status]
  expect rights(district) == [right]
}

test "a unit that's too dear goes to the next holder, and a full building makes no offer" {
  var district = protected([homes(3, 1000)], plan(homes(1, 9000), cost: 0, quarters: 1))
  for budget in [u32(1049), 1050, 1049] {
    house(edit district, household(budget), rent: 1000, until: 2)
  }

  // Their patience isn't spent, so those whose rights end go on searching.
  expect play_to(edit district, 3) == [:searching(2), returned(0, 1050, ends: 7), :searching(2)]
  expect rights(district) == [:too_dear(1050), :used, :no_unit_left]
}

test "a holder takes its offer over a cheaper unit, and one with no offer takes its ordinary turn" {
  var district = the_six(homes(4, 3000), [homes(6, 1400)])
  _ = play_to(edit district, 10)
  district.set_cap(1, 500)
  expect rents_after(edit district, 11) == [500, 1050, 1050, 1050, 500, 1050]
  expect rights(district) == [:used, :used, :used, :used, :no_unit_left, :no_unit_left]
}

test "a tenant who is priced out, or displaced before the protection, has no right" {
  var district = protected([homes(3, 1000)], plan(twelve_homes, cost: 0, quarters: 1))
  for until in 1..=3 {
    house(edit district, household(900), rent: 900, until: u16(until))
  }

  _ = play_to(edit district, 1)
  district.set_right_of_return(0, false)
  _ = play_to(edit district, 2)
  district.set_right_of_return(0, true)
  _ = play_to(edit district, 3)
  expect district.displacements().map(entry => (entry.cause, entry.right))
    == [(:priced_out(945), :never_given), (:rebuilding, :never_given), (:rebuilding, :held)]
}

test "both protections outlast the building, so a tenant can return twice" {
  var district = protected([homes(1, 1000)], plan(homes(1, 2000), cost: 0, quarters: 1))
  house(edit district, household(1300), rent: 1000, until: 2)
  _ = play_to(edit district, 3)
  expect district.parcels()[0]
    is ParcelReport { rise_limit: some(5), has_right_of_return: true, .. }
  district.set_plan(0, plan(homes(1, 3000), cost: 0, quarters: 1))
  expect play_to(edit district, 8) == [returned(0, 1102, ends: 12)]
  expect rights(district) == [:used, :used]
}

test "the right of return needs a parcel" {
  var district = harbor([homes(1, 1000)])
  expect district.set_right_of_return(each(-1, 1), true) fails :unknown_parcel
  expect not district.parcels()[0].has_right_of_return
}
