// The right of those who are displaced for rebuilding to come back.

import ../district/parcels { Plan }
import ../district/tenants { Lease, Move, Right, Status }
import ../waterfront { ParcelReport }
import ./harbor {
  boatyard, harbor, homes, house, housed, household, lease, left, lofts, plan, play_to, protected,
  rents_after, rights, sheds, the_six,
}

// Like the lofts, they open in quarter 11 where the six lived.
const four_homes = Plan { ..lofts, building: homes(4, 3000) }

test "holders outwait their patience, and return in the order that they were displaced" {
  var district = protected(the_six(lofts))
  expect play_to(edit district, 10) == [6, 9, 8, 7, 6, 9].map(wait => Status.searching(Size(wait)))
  expect district.displacements().map(entry => (entry.tenant, entry.quarter))
    == [(1, 2), (5, 2), (2, 3), (3, 4), (0, 5), (4, 5)]
  expect rights(district) == List.filled(6, :held)

  expect play_to(edit district, 11)
    == [4, 0, 2, 3, 5, 1].map(unit => housed(Size(unit), 15, rent: 1050))
  expect rights(district) == List.filled(6, :used)
  expect district.displacements()[0].outcome
    == :rehoused(Move { quarter: 11, lease: lease(0, 15, rent: 1050) })
  expect rents_after(edit district, 15) == List.filled(6, 1102)
}

test "the last to be displaced leave if the new building has too few units" {
  var district = protected(the_six(four_homes))
  gone = left(11, :nothing_suitable)
  expect play_to(edit district, 11) == [
    gone,
    housed(0, 15, rent: 1050),
    housed(2, 15, rent: 1050),
    housed(3, 15, rent: 1050),
    gone,
    housed(1, 15, rent: 1050),
  ]
  expect rights(district) == [:used, :used, :used, :used, :no_unit_left, :no_unit_left]
}

test "with no limit the offer is the asking rent, which may be too dear" {
  var district = protected(the_six(lofts))
  _ = play_to(edit district, each(0, 10))
  district.set_rise_limit(0, none)
  expect play_to(edit district, 11) == List.filled(6, left(11, :nothing_affordable(1500)))
  expect rights(district) == List.filled(6, :too_dear(1500))
}

test "a cap binds the offer" {
  (limit, cap) = each<(u16?, u32)>((none, 1200), (5, 1020))
  var district = protected(the_six(lofts))
  district.set_rise_limit(0, limit)
  district.set_cap(0, cap)
  expect rents_after(edit district, 11) == List.filled(6, Int(cap))
  expect rights(district) == List.filled(6, :used)
}

test "a unit elsewhere ends a right, and lifting the protection doesn't" {
  var district = protected(the_six(lofts, [homes(1, 1200)]))
  expect play_to(edit district, 2)[1] == :housed(Lease { parcel: 1, unit: 0, rent: 1200, ends: 6 })
  _ = play_to(edit district, 3)
  district.set_right_of_return(0, false)
  expect play_to(edit district, 11) == [
    left(7, :nothing_suitable),
    :housed(Lease { parcel: 1, unit: 0, rent: 1200, ends: 14 }),
    housed(1, 15, rent: 1050),
    left(6, :nothing_suitable),
    left(7, :nothing_suitable),
    housed(0, 15, rent: 1050),
  ]
  expect rights(district) == [:given_up, :used, :used, :never_given, :never_given, :never_given]
}

test "a holder goes before a seeker who has searched longer" {
  var district = protected(harbor([homes(1, 1000)]))
  district.set_plan(0, plan(homes(1, 2000), cost: 0, quarters: 1))
  house(edit district, household(1300), rent: 1000, until: 2)
  _ = district.add_seeker(household(5000))
  expect play_to(edit district, 3) == [housed(0, 7, rent: 1050), left(3, :nothing_suitable)]
}

test "a boatyard has a right only to a building that it can use" {
  (planned, quarter, status, right) = each(
    (homes(6, 1500), 4, left(4, :nothing_suitable), Right.never_given),
    (sheds(2, 2400), 6, housed(0, 10, rent: 1890), Right.used),
  )

  var district = protected(harbor([sheds(1, 1800)]))
  district.set_plan(0, plan(planned, cost: 0, quarters: 4))
  house(edit district, boatyard(2000), rent: 1800, until: 2)
  expect play_to(edit district, quarter) == [status]
  expect rights(district) == [right]
}

test "a unit that's too dear goes to the next holder, and a full building makes no offer" {
  var district = protected(harbor([homes(3, 1000)]))
  district.set_plan(0, plan(homes(1, 9000), cost: 0, quarters: 1))
  for budget in [u32(1049), 1050, 1049] {
    house(edit district, household(budget), rent: 1000, until: 2)
  }

  // Their patience isn't spent, so those whose rights end go on searching.
  expect play_to(edit district, 3) == [:searching(2), housed(0, 7, rent: 1050), :searching(2)]
  expect rights(district) == [:too_dear(1050), :used, :no_unit_left]
}

test "a holder takes its offer over a cheaper unit, and one with no offer takes its ordinary turn" {
  var district = protected(the_six(four_homes, [homes(6, 1400)]))
  _ = play_to(edit district, 10)
  district.set_cap(1, 500)
  expect rents_after(edit district, 11) == [500, 1050, 1050, 1050, 500, 1050]
  expect rights(district) == [:used, :used, :used, :used, :no_unit_left, :no_unit_left]
}

test "a tenant who is priced out, or displaced before the protection, has no right" {
  var district = protected(harbor([homes(3, 1000)]))
  district.set_plan(0, plan(homes(12, 1500), cost: 0, quarters: 1))
  for until in 1..=3 {
    house(edit district, household(900), rent: 900, until: u16(until))
  }

  _ = play_to(edit district, 1)
  district.set_right_of_return(0, false)
  _ = play_to(edit district, 2)
  district.set_right_of_return(0, true)
  _ = play_to(edit district, 3)
  expect district.displacements().map(entry => (entry.cause, entry.right))
    == [(:priced_out(945), :never_given), (:rebuilding, :never_given), (:rebuilding, :held)]
}

test "both protections outlast the building, so a tenant can return twice" {
  var district = protected(harbor([homes(1, 1000)]))
  district.set_plan(0, plan(homes(1, 2000), cost: 0, quarters: 1))
  house(edit district, household(1300), rent: 1000, until: 2)
  _ = play_to(edit district, 3)
  expect district.parcels()[0]
    is ParcelReport { rise_limit: some(5), has_right_of_return: true, .. }
  district.set_plan(0, plan(homes(1, 3000), cost: 0, quarters: 1))
  expect play_to(edit district, 8) == [housed(0, 12, rent: 1102)]
  expect rights(district) == [:used, :used]
}

test "the right of return needs a parcel" {
  var district = harbor([homes(1, 1000)])
  expect district.set_right_of_return(each(-1, 1), true) fails :unknown_parcel
  expect not district.parcels()[0].has_right_of_return
}
