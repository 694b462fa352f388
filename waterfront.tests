// Works, leases, caps and searches. The other rules each have a file in tests/.

import ./district/tenants { Move }
import ./tests/harbor {
  boatyard, harbor, homes, housed, household, inland, lease_of, left, on_the_water, play_to,
  promenade, rules, sheds, workshop,
}

const one_home = homes(1, 1000)

fn tenancy(parcel: Int, quarters_left: u16, rent: u32 = 1000) -> Tenancy {
  Tenancy { parcel, rent, quarters_left }
}

fn asking_rents(district: District) -> List<Int> {
  district.parcels().map(parcel => parcel.asking_rent)
}

test "a work raises nearby asking rents once, in the quarter that it opens" {
  var district =
    District(rules, [inland(one_home), inland(one_home, x: 100), inland(one_home, x: 500)])
  district.add_work(promenade(opens: 2, lift: 50))
  expect district.advance().quarter == 1
  expect asking_rents(district) == [1000, 1000, 1000]
  _ = play_to(edit district, 2)
  expect asking_rents(district) == [1500, 1250, 1000]
  _ = play_to(edit district, 5)
  expect district.parcels().map(parcel => parcel.appeal) == [50, 25, 0]
}

test "works add up, and one that's overdue opens in the next quarter" {
  var district = District(rules, [inland(one_home)])
  _ = play_to(edit district, 3)
  district.add_work(promenade(opens: 1, lift: 50))
  district.add_work(promenade(opens: 4, lift: -20))
  expect asking_rents(district) == [1000]
  _ = play_to(edit district, 4)
  expect asking_rents(district) == [1300]
}

test "each work's lift is rounded by itself, whether few open or many" {
  (works, lift, appeal, asking_rent) = each<(Int, i16, Int, Int)>(
    (1, 40, 28, 1280),
    (10, 4, 20, 1200),
    (40, 1, 0, 1000),
    (64, 4, 128, 2280),
    (65, 4, 130, 2300),
    (65, -4, -130, 0),
  )

  var district = harbor([one_home])
  for _ in 0..works {
    district.add_work(Work { ..promenade(1, lift), at: Point { x: 60, y: 0 } })
  }

  _ = play_to(edit district, each(1, 2))
  expect district.parcels()[0].appeal == appeal and asking_rents(district) == [asking_rent]
}

test "residents take a unit each, and seekers take none" {
  var district = District(rules, [inland(homes(3, 1000))])
  expect district.add_resident(household(1200), tenancy(0, 2, rent: 900)) == 0
  expect district.add_seeker(household(1200)) == 1
  expect district.add_resident(household(1200), tenancy(0, 3)) == 2
  expect district.tenants() == [
    :housed(Lease { parcel: 0, unit: 0, rent: 900, ends: 2 }),
    :searching(0),
    :housed(Lease { parcel: 0, unit: 1, rent: 1000, ends: 3 }),
  ]
  expect district.parcels()[0] is ParcelReport { units: 3, occupied: 2, rent_roll: 1900, .. }
  expect district.summary() is Summary { housed: 2, searching: 1, vacant_units: 1, .. }
}

test "a resident who can't be where the caller says is refused" {
  var district = District(rules, [inland(one_home), inland(sheds(1, 1000)), inland(homes(0, 1000))])
  expect district.add_resident(household(1200), tenancy(each(-1, 3), 1)) fails :unknown_parcel
  expect district.add_resident(household(1200), tenancy(0, 0)) fails :zero_quarters
  expect district.add_resident(household(1200), tenancy(1, 1)) fails :unsuitable_parcel
  expect district.add_resident(boatyard(1200), tenancy(1, 1)) fails :unsuitable_parcel
  expect district.add_resident(household(1200), tenancy(2, 1)) fails :no_vacant_unit
  expect district.add_resident(household(1200), tenancy(0, 1)) == 0
  expect district.add_resident(household(1200), tenancy(0, 1)) fails :no_vacant_unit
}

expect District(Rules { ..rules, lease_quarters: 0 }, []) fails :zero_quarters

test "a rent waits for renewal, whether the market rises or falls" {
  (lift, rent) = each((i16(50), 1500), (i16(-50), 500))
  var district = District(rules, [inland(one_home)])
  id = district.add_resident(household(1500), tenancy(0, 3))
  district.add_work(promenade(opens: 1, lift: lift))
  _ = play_to(edit district, 2)
  expect lease_of(district, id) == Lease { parcel: 0, unit: 0, rent: 1000, ends: 3 }
  _ = play_to(edit district, 3)
  expect lease_of(district, id) == Lease { parcel: 0, unit: 0, rent, ends: 7 }
  expect district.displacements().is_empty()
}

test "a promenade empties its own street as the leases end, and the history says why" {
  var district = District(rules, [inland(homes(2, 1000))])
  late = district.add_resident(household(1499), tenancy(0, 2))
  early = district.add_resident(household(1000), tenancy(0, 1, rent: 900))
  district.add_work(promenade(opens: 1, lift: 50))
  expect district.advance() is Summary { housed: 1, searching: 1, vacant_units: 1, .. }
  expect district.advance() is Summary { housed: 0, searching: 2, vacant_units: 2, .. }

  history = district.displacements()
  expect history.map(each => (each.tenant, each.quarter)) == [(early, 1), (late, 2)]
  expect history[0].lease == Lease { parcel: 0, unit: 1, rent: 900, ends: 1 }
  expect history[0] is Displacement { appeal: 50, cause: :priced_out(1500), .. }
}

test "a cap keeps a tenant who would have been priced out, until it's lifted" {
  var district = District(rules, [inland(one_home)])
  id = district.add_resident(household(1200), tenancy(0, 1))
  district.add_work(promenade(opens: 1, lift: 50))
  district.set_cap(0, 1100)
  _ = play_to(edit district, 1)
  expect lease_of(district, id).rent == 1100
  district.set_cap(0, none)
  _ = play_to(edit district, 4)
  expect lease_of(district, id).rent == 1100
  _ = play_to(edit district, 5)
  expect district.displacements().map(each => each.cause) == [:priced_out(1500)]
}

test "a rent that's above a new cap comes down at renewal, and a high cap raises nothing" {
  (cap, rent) = each((u32(0), 0), (u32(800), 800), (u32(5000), 1000))
  var district = District(rules, [inland(one_home)])
  id = district.add_resident(household(1200), tenancy(0, 2))
  district.set_cap(0, cap)
  _ = play_to(edit district, 1)
  expect lease_of(district, id).rent == 1000
  _ = play_to(edit district, 2)
  expect lease_of(district, id).rent == rent and district.parcels()[0].cap == cap
}

test "a cap needs a parcel" {
  var district = District(rules, [inland(one_home)])
  expect district.set_cap(each(-1, 1), 800) fails :unknown_parcel
}

test "a displaced household moves to a street that it can afford, in the same quarter" {
  var district = District(rules, [inland(one_home), inland(one_home, x: 500)])
  id = district.add_resident(household(1000), tenancy(0, 1))
  district.add_work(promenade(opens: 1, lift: 50))
  _ = play_to(edit district, 1)
  lease = Lease { parcel: 1, unit: 0, rent: 1000, ends: 5 }
  expect lease_of(district, id) == lease
  expect district.displacements()[0].outcome == :rehoused(Move { quarter: 1, lease })
}

test "a seeker takes the most appealing unit within its budget, then the cheapest, then by id" {
  var district = District(rules, [
    inland(one_home, x: 500),
    inland(one_home, x: 500),
    inland(homes(1, 900), x: 500),
    inland(one_home, x: 100),
    inland(one_home),
  ])
  district.add_work(promenade(opens: 1, lift: 50))
  ids = List.filled_by(4, _ => district.add_seeker(household(1499)))
  _ = play_to(edit district, 1)
  expect ids.map(id => lease_of(district, id).parcel) == [3, 2, 0, 1]
}

test "whoever has searched longest goes first" {
  var district = District(rules, [inland(one_home)])
  resident = district.add_resident(household(900), tenancy(0, 2))
  newcomer = district.add_seeker(household(900))
  _ = play_to(edit district, 2)
  district.set_cap(0, 900)
  _ = play_to(edit district, 3)
  expect lease_of(district, newcomer).rent == 900
  expect district.tenants()[resident] == :searching(2)
}

test "the order in which seekers were added can decide who leaves" {
  in_the_dearer_home = Status.housed(Lease { parcel: 1, unit: 0, rent: 2000, ends: 5 })
  (first_budget, second_budget, second_status) = each<(u32, u32, Status)>(
    (1000, 3000, in_the_dearer_home),
    (3000, 1000, left(3, :nothing_affordable(2000))),
  )

  var district = harbor([one_home, homes(1, 2000)])
  _ = district.add_seeker(household(first_budget))
  _ = district.add_seeker(household(second_budget))
  expect play_to(edit district, 3) == [housed(0, 5), second_status]
}

test "a boatyard leaves rather than go inland, and a workshop may take the water" {
  var district = District(rules, [on_the_water(sheds(1, 1000)), inland(sheds(1, 1000))])
  shop = district.add_seeker(workshop(1000))
  yard = district.add_seeker(boatyard(9000))
  _ = play_to(edit district, 2)
  expect lease_of(district, shop).parcel == 0 and district.tenants()[yard] == :searching(2)
  expect district.advance() is Summary { housed: 1, searching: 0, left: 1, vacant_units: 1, .. }
  expect district.tenants()[yard] == :left(Departure { quarter: 3, reason: :nothing_suitable })
}

test "a tenant who has left stays away, and each displacement keeps its own outcome" {
  var district =
    District(Rules { ..rules, patience: 0 }, [inland(one_home), inland(homes(1, 900), x: 100)])
  id = district.add_resident(household(1200), tenancy(0, 1))
  district.add_work(promenade(opens: 1, lift: 50))
  district.add_work(promenade(opens: 2, lift: 50))
  _ = play_to(edit district, 5)
  district.set_cap(0, 1)
  _ = play_to(edit district, 6)

  move = Move { quarter: 1, lease: Lease { parcel: 1, unit: 0, rent: 1125, ends: 5 } }
  departure = Departure { quarter: 5, reason: :nothing_affordable(1350) }
  expect district.displacements().map(each => each.outcome) == [:rehoused(move), :left(departure)]
  expect district.tenants()[id] == :left(departure)
}

test "a reason for leaving names no unit that was taken at an earlier turn" {
  is_first = each(false, true)
  var district =
    District(Rules { ..rules, patience: 0 }, [inland(homes(1, 600)), inland(homes(1, 900))])
  if not is_first { _ = district.add_seeker(household(600)) }
  id = district.add_seeker(household(599))
  if is_first { _ = district.add_seeker(household(600)) }
  _ = play_to(edit district, 1)
  reason: Shortage = :nothing_affordable(if is_first { 600 } else { 900 })
  expect district.tenants()[id] == :left(Departure { quarter: 1, reason })
}

test "a work at the end of time never opens, and one from its start opens once" {
  var district = District(rules, [inland(one_home)])
  district.add_work(promenade(opens: Int.max_value(), lift: 50))
  district.add_work(promenade(opens: Int.min_value(), lift: 10))
  _ = play_to(edit district, each(1, 9))
  expect asking_rents(district) == [1100]
}

test "a tenant with no money keeps a unit that a nuisance has made free" {
  var district = District(Rules { ..rules, lease_quarters: 1 }, [inland(one_home)])
  district.add_work(promenade(opens: 1, lift: -32768))
  id = district.add_seeker(household(0))
  _ = play_to(edit district, 3)
  expect lease_of(district, id) == Lease { parcel: 0, unit: 0, rent: 0, ends: 4 }
}

test "a resident's rent may be over the cap and the budget, but only until its first renewal" {
  var district = District(rules, [inland(one_home)])
  district.set_cap(0, 800)
  start = each(0, 3)
  _ = play_to(edit district, start)
  id = district.add_resident(household(900), tenancy(0, 2, rent: 5000))
  _ = play_to(edit district, start + 1)
  expect lease_of(district, id).rent == 5000
  _ = play_to(edit district, start + 2)
  expect lease_of(district, id).rent == 800
}
