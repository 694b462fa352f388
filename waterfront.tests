import ./district/appeal { Influence, Point }
import ./district/parcels { Building }
import ./district/tenants { Move }

const rules = Rules { lease_quarters: 4, patience: 2, required_return: 10 }

// Parcels lie along one street, x meters from the promenade.
fn homes(x: i32, units: u16 = 1, base_rent: u32 = 1000) -> Parcel {
  building = Building { use: :homes, units, base_rent }
  Parcel { at: Point { x, y: 0 }, has_water_access: false, building }
}

fn sheds(x: i32, has_water_access: Bool, base_rent: u32 = 1000) -> Parcel {
  building = Building { use: :workspace, units: 1, base_rent }
  Parcel { at: Point { x, y: 0 }, has_water_access, building }
}

fn household(budget: u32) -> Tenant { Tenant { kind: :household, budget } }

fn boatyard(budget: u32) -> Tenant { Tenant { kind: :boatyard, budget } }

fn tenancy(parcel: Int, quarters_left: u16, rent: u32 = 1000) -> Tenancy {
  Tenancy { parcel, rent, quarters_left }
}

fn promenade(opens: Int, lift: i16 = 50) -> Work {
  Work { at: Point { x: 0, y: 0 }, influence: Influence { lift, reach: 200 }, opens }
}

fn District.skip(edit self, quarters: Int) {
  for _ in 0..quarters { _ = @advance() }
}

fn District.lease(self, id: TenantId) -> Lease {
  :housed(lease) = @tenants()[id] else panic("the tenant has no unit")
  lease
}

fn District.asking_rents(self) -> List<Int> { @parcels().map(parcel => parcel.asking_rent) }

test "a work raises nearby asking rents once, in the quarter that it opens" {
  var district = District(rules, [homes(0), homes(100), homes(500)])
  district.add_work(promenade(opens: 2))
  expect district.advance().quarter == 1
  expect district.asking_rents() == [1000, 1000, 1000]
  district.skip(1)
  expect district.asking_rents() == [1500, 1250, 1000]
  district.skip(3)
  expect district.parcels().map(parcel => parcel.appeal) == [50, 25, 0]
}

test "works add up, and one that's overdue opens in the next quarter" {
  var district = District(rules, [homes(0)])
  district.skip(3)
  district.add_work(promenade(opens: 1))
  district.add_work(promenade(opens: 4, lift: -20))
  expect district.asking_rents() == [1000]
  district.skip(1)
  expect district.asking_rents() == [1300]
}

test "residents take a unit each, and seekers take none" {
  var district = District(rules, [homes(0, units: 3)])
  expect district.add_resident(household(1200), tenancy(0, 2, rent: 900)) == 0
  expect district.add_seeker(household(1200)) == 1
  expect district.add_resident(household(1200), tenancy(0, 3)) == 2
  expect district.tenants() == [
    :housed(Lease { parcel: 0, unit: 0, rent: 900, ends: 2 }),
    :searching(0),
    :housed(Lease { parcel: 0, unit: 1, rent: 1000, ends: 3 }),
  ]
  expect district.parcels()[0] is ParcelReport { units: 3, occupied: 2, rent_roll: 1900, .. }
  expect district.summary() is Summary { housed: 2, searching: 1, vacant_units: 1, .. }
}

test "a resident who can't be where the caller says is refused" {
  var district = District(rules, [homes(0), sheds(0, has_water_access: false), homes(0, units: 0)])
  expect district.add_resident(household(1200), tenancy(each(-1, 3), 1)) fails :unknown_parcel
  expect district.add_resident(household(1200), tenancy(0, 0)) fails :zero_quarters
  expect district.add_resident(household(1200), tenancy(1, 1)) fails :unsuitable_parcel
  expect district.add_resident(boatyard(1200), tenancy(1, 1)) fails :unsuitable_parcel
  expect district.add_resident(household(1200), tenancy(2, 1)) fails :no_vacant_unit
  expect district.add_resident(household(1200), tenancy(0, 1)) == 0
  expect district.add_resident(household(1200), tenancy(0, 1)) fails :no_vacant_unit
}

expect District(Rules { ..rules, lease_quarters: 0 }, []) fails :zero_quarters

test "a rent waits for renewal, whether the market rises or falls" {
  (lift, rent) = each((i16(50), 1500), (i16(-50), 500))
  var district = District(rules, [homes(0)])
  id = district.add_resident(household(1500), tenancy(0, 3))
  district.add_work(promenade(opens: 1, lift: lift))
  district.skip(2)
  expect district.lease(id) == Lease { parcel: 0, unit: 0, rent: 1000, ends: 3 }
  district.skip(1)
  expect district.lease(id) == Lease { parcel: 0, unit: 0, rent, ends: 7 }
  expect district.displacements().is_empty()
}

test "a promenade empties its own street as the leases end, and the history says why" {
  var district = District(rules, [homes(0, units: 2)])
  late = district.add_resident(household(1499), tenancy(0, 2))
  early = district.add_resident(household(1000), tenancy(0, 1, rent: 900))
  district.add_work(promenade(opens: 1))
  expect district.advance() is Summary { housed: 1, searching: 1, vacant_units: 1, .. }
  expect district.advance() is Summary { housed: 0, searching: 2, vacant_units: 2, .. }

  history = district.displacements()
  expect history.map(each => (each.tenant, each.quarter)) == [(early, 1), (late, 2)]
  expect history[0].lease == Lease { parcel: 0, unit: 1, rent: 900, ends: 1 }
  expect history[0] is Displacement { appeal: 50, cause: :priced_out(1500), .. }
}

test "a cap keeps a tenant who would have been priced out, until it's lifted" {
  var district = District(rules, [homes(0)])
  id = district.add_resident(household(1200), tenancy(0, 1))
  district.add_work(promenade(opens: 1))
  district.set_cap(0, 1100)
  district.skip(1)
  expect district.lease(id).rent == 1100
  district.set_cap(0, none)
  district.skip(3)
  expect district.lease(id).rent == 1100
  district.skip(1)
  expect district.displacements().map(each => each.cause) == [:priced_out(1500)]
}

test "a rent that's above a new cap comes down at renewal, and a high cap raises nothing" {
  (cap, rent) = each((u32(0), 0), (u32(800), 800), (u32(5000), 1000))
  var district = District(rules, [homes(0)])
  id = district.add_resident(household(1200), tenancy(0, 2))
  district.set_cap(0, cap)
  district.skip(1)
  expect district.lease(id).rent == 1000
  district.skip(1)
  expect district.lease(id).rent == rent and district.parcels()[0].cap == cap
}

test "a cap needs a parcel" {
  var district = District(rules, [homes(0)])
  expect district.set_cap(each(-1, 1), 800) fails :unknown_parcel
}

test "a displaced household moves to a street that it can afford, in the same quarter" {
  var district = District(rules, [homes(0), homes(500)])
  id = district.add_resident(household(1000), tenancy(0, 1))
  district.add_work(promenade(opens: 1))
  district.skip(1)
  lease = Lease { parcel: 1, unit: 0, rent: 1000, ends: 5 }
  expect district.lease(id) == lease
  expect district.displacements()[0].outcome == :rehoused(Move { quarter: 1, lease })
}

test "a seeker takes the most appealing unit within its budget, then the cheapest, then by id" {
  var district = District(rules, [homes(500), homes(500), homes(500, 1, 900), homes(100), homes(0)])
  district.add_work(promenade(opens: 1))
  ids = List.filled_by(4, _ => district.add_seeker(household(1499)))
  district.skip(1)
  expect ids.map(id => district.lease(id).parcel) == [3, 2, 0, 1]
}

test "whoever has searched longest goes first" {
  var district = District(rules, [homes(0)])
  resident = district.add_resident(household(900), tenancy(0, 2))
  newcomer = district.add_seeker(household(900))
  district.skip(2)
  district.set_cap(0, 900)
  district.skip(1)
  expect district.lease(newcomer).rent == 900
  expect district.tenants()[resident] == :searching(2)
}

test "a boatyard leaves rather than go inland, and a workshop may take the water" {
  var district =
    District(rules, [sheds(0, has_water_access: true), sheds(0, has_water_access: false)])
  workshop = district.add_seeker(Tenant { kind: :workshop, budget: 1000 })
  yard = district.add_seeker(boatyard(9000))
  district.skip(2)
  expect district.lease(workshop).parcel == 0 and district.tenants()[yard] == :searching(2)
  expect district.advance() is Summary { housed: 1, searching: 0, left: 1, vacant_units: 1, .. }
  expect district.tenants()[yard] == :left(Departure { quarter: 3, reason: :nothing_suitable })
}

test "a tenant who has left stays away, and each displacement keeps its own outcome" {
  var district = District(Rules { ..rules, patience: 0 }, [homes(0), homes(100, base_rent: 900)])
  id = district.add_resident(household(1200), tenancy(0, 1))
  district.add_work(promenade(opens: 1))
  district.add_work(promenade(opens: 2))
  district.skip(5)
  district.set_cap(0, 1)
  district.skip(1)

  move = Move { quarter: 1, lease: Lease { parcel: 1, unit: 0, rent: 1125, ends: 5 } }
  departure = Departure { quarter: 5, reason: :nothing_affordable(1350) }
  expect district.displacements().map(each => each.outcome) == [:rehoused(move), :left(departure)]
  expect district.tenants()[id] == :left(departure)
}

test "a reason for leaving names no unit that was taken at an earlier turn" {
  is_first = each(false, true)
  var district = District(Rules { ..rules, patience: 0 }, [homes(0, 1, 600), homes(0, 1, 900)])
  if not is_first { _ = district.add_seeker(household(600)) }
  id = district.add_seeker(household(599))
  if is_first { _ = district.add_seeker(household(600)) }
  district.skip(1)
  reason: Shortage = :nothing_affordable(if is_first { 600 } else { 900 })
  expect district.tenants()[id] == :left(Departure { quarter: 1, reason })
}

test "a work at the end of time never opens, and one from its start opens once" {
  var district = District(rules, [homes(0)])
  district.add_work(promenade(opens: Int.max_value()))
  district.add_work(promenade(opens: Int.min_value(), lift: 10))
  district.skip(each(1, 9))
  expect district.asking_rents() == [1100]
}

test "a tenant with no money keeps a unit that a nuisance has made free" {
  var district = District(Rules { ..rules, lease_quarters: 1 }, [homes(0)])
  district.add_work(promenade(opens: 1, lift: -32768))
  id = district.add_seeker(household(0))
  district.skip(3)
  expect district.lease(id) == Lease { parcel: 0, unit: 0, rent: 0, ends: 4 }
}

test "a resident's rent may be over the cap and the budget, but only until its first renewal" {
  var district = District(rules, [homes(0)])
  district.set_cap(0, 800)
  district.skip(each(0, 3))
  id = district.add_resident(household(900), tenancy(0, 2, rent: 5000))
  district.skip(1)
  expect district.lease(id).rent == 5000
  district.skip(1)
  expect district.lease(id).rent == 800
}
