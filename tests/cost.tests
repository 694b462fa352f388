// The work of playing a district has to grow about as fast as its size does. A test counts CPU time
// in steps, so these end the same way on any machine.

import random
import tasks
import ../district/appeal { Influence, Point, Work }
import ../district/parcels { Building, Parcel, Plan, Use }
import ../district/tenants { Kind, Tenant }
import ../waterfront { District, Refusal, Rules, Summary, Tenancy }
import ./harbor { homes, household, inland, plan, promenade, rules, spot }

// Fails the test if `play` does more than a fixed amount of work for each unit in the district.
fn in_linear_time(units: Int, play: concurrent fn() -> Summary fails Refusal) -> Summary {
  tasks.isolated(limits: tasks.Limits { cpu: :total(10us * units) }, play)
}

// Its 20,000 homes are shared evenly among its parcels, which are on one spot.
fn vacant_city(parcels: Int) -> District {
  District(rules, List.filled(parcels, inland(homes(u16(20_000 / parcels), 1000))))
}

fn play_a_year(take district: District) -> Summary {
  for _ in 0..4 { _ = district.advance() }
  district.summary()
}

fn emptied_city() -> Summary {
  var district = vacant_city(parcels: 2000)
  for id in 0..20_000 {
    tenancy = Tenancy { parcel: id / 10, rent: 1000, quarters_left: 1 }
    _ = district.add_resident(household(1200), tenancy)
  }

  district.add_work(promenade())
  play_a_year(district)
}

fn filled_tower() -> Summary {
  var district = vacant_city(parcels: 1)
  tenant = household(1200)
  for _ in 0..10_000 {
    _ = district.add_resident(tenant, Tenancy { parcel: 0, rent: 1000, quarters_left: 1 })
    _ = district.add_seeker(tenant)
  }

  play_a_year(district)
}

// A full city, where every parcel starts clearing in quarter 1. Half of each building's leases end
// in quarter 2, and the rest in `last_lease_ends`.
fn condemned_city(parcels: Int, last_lease_ends: u16, has_right_of_return: Bool) -> District {
  var district = vacant_city(parcels)
  for id in 0..20_000 {
    quarters_left: u16 = if id < 10_000 { 2 } else { last_lease_ends }
    tenancy = Tenancy { parcel: id % parcels, rent: 1000, quarters_left }
    _ = district.add_resident(household(1200), tenancy)
  }

  dearer_homes = plan(homes(u16(20_000 / parcels), 1500), cost: 0, quarters: 2)
  for parcel in 0..parcels {
    district.set_plan(parcel, dearer_homes)
    district.set_right_of_return(parcel, has_right_of_return)
  }

  district
}

// Every building is cleared in quarter 2, and opens again in quarter 4.
fn rebuilt_city(parcels: Int, is_protected: Bool) -> Summary {
  var district = condemned_city(parcels, last_lease_ends: 2, has_right_of_return: is_protected)
  if is_protected {
    for parcel in 0..parcels { district.set_rise_limit(parcel, 5) }
  }

  play_a_year(district)
}

test "a whole city returns within the same limit on work as it leaves" {
  parcels = each(1, 1000)
  expect in_linear_time(20_000, () => rebuilt_city(parcels, is_protected: false)).left == 20_000
  expect in_linear_time(20_000, () => rebuilt_city(parcels, is_protected: true)).housed == 20_000
}

// Half of each building is displaced with a right of return before its plan is called off.
fn reprieved_city(parcels: Int) -> Summary {
  var district = condemned_city(parcels, last_lease_ends: 3, has_right_of_return: true)
  for _ in 0..2 { _ = district.advance() }
  expect district.summary().searching == 10_000
  for parcel in 0..parcels {
    district.call_off_plan(parcel)
    tenancy = Tenancy { parcel, rent: 1000, quarters_left: 1 }
    expect district.add_resident(household(1200), tenancy) fails :held_for_return
  }

  district.advance()
}

test "calling off every plan in a city doesn't stall it" {
  parcels = each(1, 10_000)
  expect in_linear_time(20_000, () => reprieved_city(parcels)).housed == 20_000
}

test "a promenade that prices out a whole city doesn't stall it" {
  expect in_linear_time(20_000, emptied_city)
    == Summary { quarter: 4, housed: 0, searching: 0, left: 20_000, vacant_units: 20_000 }
}

test "filling one large building doesn't stall it" {
  expect in_linear_time(20_000, filled_tower)
    == Summary { quarter: 4, housed: 20_000, searching: 0, left: 0, vacant_units: 0 }
}

// Rents and budgets are drawn from ranges that may or may not overlap.
fn any_money(edit rng: random.Rng, least: Int) -> u32 { u32(least + rng.below(500)) }

fn any_building(edit rng: random.Rng, units: u16, share_of_homes: F64) -> Building {
  use: Use = if rng.chance(share_of_homes) { :homes } else { :workspace }
  Building { use, units, base_rent: any_money(edit rng, 1000) }
}

fn any_share(edit rng: random.Rng) -> F64 { F64(rng.below(3)) / 2.0 }

// Plays a year of a district that has 20,000 units and as many tenants, and reads its reports. The
// units may be in one building or in thousands, and few, half or all may suit a tenant or its
// budget. It has only a few works and plans, since each of those may reach every parcel.
fn any_district(seed: u64) -> Summary {
  var rng = random.new(seed)
  units = [u16(1), 4, 20, 1000, 20_000][rng.below(5)]
  share_of_homes = any_share(edit rng)
  share_on_water = any_share(edit rng)
  var parcels = List<Parcel>()
  for id in 0..20_000 / Int(units) {
    parcels.push(Parcel {
      at: Point { x: i32(id % 200), y: 0 },
      has_water_access: rng.chance(share_on_water),
      building: any_building(edit rng, units, share_of_homes),
    })
  }

  var district = District(Rules { ..rules, lease_quarters: u16(rng.between(1, 4)) }, parcels)
  least_budget = rng.between(1, 4) * 500
  share_of_residents = any_share(edit rng)
  for _ in 0..20_000 {
    parcel = rng.below(parcels.size)
    budget = any_money(edit rng, least_budget)
    if rng.chance(share_of_residents) {
      kind: Kind = if parcels[parcel].building.use is :homes { :household } else { :workshop }
      tenancy = Tenancy { parcel, rent: budget, quarters_left: u16(rng.between(1, 2)) }
      _ = district.add_resident(Tenant { kind, budget }, tenancy) catch :no_vacant_unit { continue }
    } else {
      _ = district.add_seeker(Tenant { kind: Kind.all[rng.below(3)], budget })
    }
  }

  share_protected = any_share(edit rng)
  for parcel in 0..parcels.size {
    if rng.chance(share_protected) { district.set_rise_limit(parcel, u16(rng.below(10))) }
    district.set_right_of_return(parcel, rng.chance(share_protected))
  }

  for _ in 0..rng.below(4) {
    influence = Influence { lift: i16(rng.between(-1, 2) * 40), reach: 200 }
    district.add_work(Work { at: spot, influence, opens: rng.between(1, 3) })
    building = any_building(edit rng, units, share_of_homes)
    district.set_plan(rng.below(parcels.size), Plan { building, cost: 0, quarters: 1, influence })
    district.set_cap(rng.below(parcels.size), any_money(edit rng, 1000))
  }

  for _ in 0..4 { _ = district.advance() }
  _ = (district.parcels(), district.tenants(), district.displacements())
  district.summary()
}

test "no shape of district stalls the library" (seed: u64) {
  set_time_limit(120s)
  expect in_linear_time(20_000, () => any_district(seed)).quarter == 4
}

// Each parcel has one home and a plan for two, which opens in quarter 2.
fn rebuild_everywhere(places: [Point], influence: Influence) -> District {
  var district = District(rules, places.map(at => inland(homes(1, 1000), at.x, at.y)))
  two_homes = Plan { building: homes(2, 1000), cost: 0, quarters: 1, influence }
  for parcel in 0..places.size { district.set_plan(parcel, two_homes) }
  for _ in 0..2 { _ = district.advance() }
  district
}

fn in_rows(width: Int, gap: Int) -> List<Point> {
  List.filled_by(20_000, id => Point { x: i32(id % width * gap), y: i32(id / width * gap) })
}

test "rebuilding every parcel of a city doesn't stall it" {
  influence = each(Influence { lift: 8, reach: 160 }, Influence { lift: 0, reach: 0 })

  // Each building reaches about 200 parcels, so it's allowed the work of five.
  summary = in_linear_time(5 * 20_000, () => {
    rebuild_everywhere(in_rows(width: 141, gap: 20), influence).summary()
  })

  expect summary.vacant_units == 40_000
}

// Returns a map of 20,000 parcels, and an influence that changes the appeal of only a few of them
// from any one.
fn any_map(edit rng: random.Rng) -> (List<Point>, Influence) {
  gap = [1, 20, 30_000][rng.below(3)]
  var places = match rng.below(4) {
    0 => in_rows(width: [1, 3, 141, 20_000][rng.below(4)], gap)
    1 => List.filled_by(20_000, id => Point { x: i32(id * gap), y: i32(-id * gap) })
    2 => List.filled_by(20_000, _ => Point {
      x: i32(rng.between(-70, 70) * gap),
      y: i32(rng.between(-70, 70) * gap),
    })
    // Small towns, each twice as far out as the one before.
    else => List.filled_by(20_000, id => Point {
      x: i32(2.pow(id % 31) + id / 31 % 25 * gap),
      y: i32(id / 31 / 25 * gap + id % 31 * 30 * gap),
    })
  }

  if rng.chance(0.5) { places[0] = Point { x: i32.min_value(), y: i32.max_value() } }
  if rng.chance(0.5) { rng.shuffle(edit places) }
  influence = match rng.below(4) {
    0 => Influence { lift: 0, reach: 65_535 }
    1 => Influence { lift: 8, reach: 0 }
    else => Influence { lift: -8, reach: u16(2 * gap) }
  }

  (places, influence)
}

test "on any map, openings that reach few parcels don't stall the library" (seed: u64) {
  set_time_limit(120s)
  var rng = random.new(seed)
  (places, influence) = any_map(edit rng)
  expect in_linear_time(20_000, () => rebuild_everywhere(places, influence).summary()).quarter == 2
}

// The parcels are on two spots, and the works are between them, 100 meters from each.
fn crowd_beside_works(reach: u16) -> Summary {
  var district = District(rules, List.filled_by(20_000, id => {
    side = i32(id % 2 * 2 - 1)
    inland(homes(1, 1000), x: 60 * side, y: 80 * side)
  }))

  for _ in 0..20_000 {
    district.add_work(Work { at: spot, influence: Influence { lift: 8, reach }, opens: 1 })
  }

  district.advance()
}

test "a crowd of parcels that's just out of reach doesn't stall it" {
  expect in_linear_time(20_000, () => crowd_beside_works(reach: 100)).quarter == 1
}
