// Setting a plan after a call-off, while holders of a right of return are waiting for their offers.

import ../district/parcels { Plan }
import ../district/tenants { Cause, Right, Status }
import ../waterfront { District }
import ./harbor {
  homes, housed, left, lofts, plan, play_to, promenade, protected, rights, sheds, stage, the_six,
}

const twelve_homes = plan(homes(12, 900), cost: 0, quarters: 2)

// It only just pays, once the promenade has opened.
const eight_homes = plan(homes(8, 800), cost: 28_000, quarters: 3)

// The six, whose plan is called off after quarter 3. By then households 1, 5 and 2 have been
// displaced, and the old homes are beyond their budgets.
fn the_six_called_off(has_right_of_return: Bool = true) -> District {
  var district = the_six(twelve_homes)
  district.set_right_of_return(0, has_right_of_return)
  district.add_work(promenade(opens: 2))
  _ = play_to(edit district, 3)
  district.call_off_plan(0)
  district
}

fn losses(district: District) -> List<(Size, Size, Cause)> {
  district.displacements().map(entry => (entry.tenant, entry.quarter, entry.cause))
}

// Households 1, 5, 2, 3, 0 and 4 have units 0 to 5, in that order.
fn all_returned(rent: Int, ends: Size) -> List<Status> {
  [4, 0, 2, 3, 5, 1].map(unit => housed(Size(unit), ends, rent))
}

// In quarter 4 the old homes are let for 1400, which nobody can pay.
fn expect_the_old_building_to_be_too_dear(edit district: District, right: Right) {
  tenants = play_to(edit district, 4)
  expect rights(district) == [right, right, right, :never_given]
  expect tenants[1] == left(4, :nothing_affordable(1400)) and tenants[5] == tenants[1]
  expect losses(district)[3] == (3, 4, :priced_out(1400))
}

test "the same plan goes on clearing, and every holder returns to the new building" {
  var district = the_six_called_off()
  district.set_plan(0, twelve_homes)
  expect stage(district) == :clearing(twelve_homes)
  expect play_to(edit district, 6).all(status => status is :searching(_))
  expect losses(district)[3..] == [(3, 4, :rebuilding), (0, 5, :rebuilding), (4, 5, :rebuilding)]
  expect play_to(edit district, 7) == all_returned(rent: 1260, ends: 11)
  expect rights(district) == List.filled(6, :used)
}

test "so does another plan that only just pays, even after one that doesn't" {
  var district = the_six_called_off()
  if each(false, true) { district.set_plan(0, Plan { ..eight_homes, cost: 28_001 }) }
  district.set_plan(0, eight_homes)
  expect stage(district) == :clearing(eight_homes)
  expect play_to(edit district, 7).all(status => status is :searching(_))
  expect play_to(edit district, 8) == all_returned(rent: 1120, ends: 12)
  expect rights(district) == List.filled(6, :used)
}

test "so does a plan with too few units for the holders, or rents that they can't afford" {
  var district = protected(the_six(lofts))
  has_limit = each(true, false)
  if not has_limit { district.set_rise_limit(0, none) }
  _ = play_to(edit district, 3)
  district.call_off_plan(0)
  district.set_plan(0, plan(homes(2, 4000), cost: 0, quarters: 2))
  expect stage(district) is :clearing(_)

  tenants = play_to(edit district, 7)
  if has_limit {
    gone = left(7, :nothing_suitable)
    expect tenants == [gone, housed(0, 11, rent: 1050), gone, gone, gone, housed(1, 11, rent: 1050)]
    expect rights(district) == List.filled(2, Right.used) + List.filled(4, Right.no_unit_left)
  } else {
    expect tenants == List.filled(6, left(7, :nothing_affordable(4000)))
    expect rights(district) == List.filled(6, :too_dear(4000))
  }
}

test "a plan that doesn't pay waits, and the holders are offered the old building" {
  var district = the_six_called_off()
  too_costly = Plan { ..eight_homes, cost: 28_001 }
  district.set_plan(0, too_costly)
  expect stage(district) == :planned(too_costly)
  expect_the_old_building_to_be_too_dear(edit district, :too_dear(1400))
  expect stage(district) == :planned(too_costly)
}

test "a plan is judged under today's cap" {
  var district = the_six_called_off()
  district.set_cap(0, 1119)
  tight = plan(homes(8, 800), cost: 112_000, quarters: 3)
  district.set_plan(0, tight)
  expect stage(district) == :planned(tight)
  district.set_cap(0, 1120)
  expect stage(district) == :planned(tight)
  district.set_plan(0, tight)
  expect stage(district) == :clearing(tight)
}

test "a plan for another use only starts clearing after the offers" {
  var district = the_six_called_off()
  studios = plan(sheds(12, 900), cost: 0, quarters: 2)
  district.set_plan(0, studios)
  expect stage(district) == :planned(studios)
  expect_the_old_building_to_be_too_dear(edit district, :too_dear(1400))
  expect stage(district) == :clearing(studios)
}

test "a clearing that has gone on can be called off once more" {
  var district = the_six_called_off()
  district.set_plan(0, twelve_homes)
  district.call_off_plan(0)
  expect_the_old_building_to_be_too_dear(edit district, :too_dear(1400))
  expect stage(district) == :settled
}

test "where no holder is waiting, a plan is judged in the next quarter" {
  var district = the_six_called_off(has_right_of_return: false)
  district.set_plan(0, twelve_homes)
  expect stage(district) == :planned(twelve_homes)
  expect_the_old_building_to_be_too_dear(edit district, :never_given)
  expect stage(district) == :clearing(twelve_homes)
}
