// What the tests share. A helper that names no parcel is about the first one.

import ../district/appeal { Influence, Point, Work }
import ../district/parcels { Building, Parcel, Plan, Stage, TenantId }
import ../district/tenants { Departure, Lease, Right, Shortage, Status, Tenant }
import ../waterfront { District, Rules, Tenancy }

// The parts of a district.

pub const rules = Rules { lease_quarters: 4, patience: 2, required_return: 8 }
pub const spot = Point { x: 0, y: 0 }
pub const lofts = plan(homes(12, 1500), cost: 300_000, quarters: 6)

pub fn homes(units: u16, base_rent: u32) -> Building { Building { use: :homes, units, base_rent } }

pub fn sheds(units: u16, base_rent: u32) -> Building {
  Building { use: :workspace, units, base_rent }
}

pub fn on_the_water(building: Building) -> Parcel {
  Parcel { at: spot, has_water_access: true, building }
}

// x and y are in meters from the spot.
pub fn inland(building: Building, x: i32 = 0, y: i32 = 0) -> Parcel {
  Parcel { at: Point { x, y }, has_water_access: false, building }
}

pub fn household(budget: u32) -> Tenant { Tenant { kind: :household, budget } }

pub fn workshop(budget: u32) -> Tenant { Tenant { kind: :workshop, budget } }

pub fn boatyard(budget: u32) -> Tenant { Tenant { kind: :boatyard, budget } }

pub fn promenade(opens: Int = 1, lift: i16 = 40) -> Work {
  Work { at: spot, influence: Influence { lift, reach: 200 }, opens }
}

pub fn plan(building: Building, cost: u64, quarters: u16) -> Plan {
  Plan { building, cost, quarters, influence: Influence { lift: 0, reach: 0 } }
}

// Setting a district up.

// Every parcel is on the water, on one spot.
pub fn harbor(buildings: [Building]) -> District { District(rules, buildings.map(on_the_water)) }

pub fn harbor_with_plan(buildings: [Building], proposal: Plan) -> District {
  var district = harbor(buildings)
  district.set_plan(0, proposal)
  district
}

// Adds a resident whose lease ends `until` quarters from now.
pub fn house(edit district: District, tenant: Tenant, rent: u32, until: u16) {
  _ = district.add_resident(tenant, Tenancy { parcel: 0, rent, quarters_left: until })
}

// Six households fill six homes. If clearing starts in quarter 1, they're displaced in the order
// 1, 5, 2, 3, 0, 4, from quarter 2 to quarter 5.
pub fn the_six(proposal: Plan, others: [Building] = [], budget: u32 = 1300) -> District {
  var district = harbor_with_plan([homes(6, 1000)] + others, proposal)
  for id in 0..6 {
    house(edit district, household(budget), rent: 1000, until: u16(id % 4 + 1))
  }

  district
}

// Adds a 5% limit and the right of return.
pub fn protected(take district: District) -> District {
  district.set_rise_limit(0, 5)
  district.set_right_of_return(0, true)
  district
}

// Playing it, and reading what happened.

// Plays to the end of a quarter, and returns where each tenant is then.
pub fn play_to(edit district: District, quarter: Int) -> List<Status> {
  while district.summary().quarter < quarter { _ = district.advance() }
  district.tenants()
}

// Plays to the end of a quarter, and returns the rents of those who have a unit then.
pub fn rents_after(edit district: District, quarter: Int) -> List<Int> {
  play_to(edit district, quarter)
    .filter_map(status => if status is :housed(signed) { signed.rent } else { none })
}

pub fn stage(district: District) -> Stage { district.parcels()[0].stage }

pub fn lease_of(district: District, id: TenantId) -> Lease {
  :housed(signed) = district.tenants()[id] else panic("the tenant has no unit")
  signed
}

// Returns what became of each right, in the order of the history.
pub fn rights(district: District) -> List<Right> {
  district.displacements().map(entry => entry.right)
}

// The answers that tests expect.

pub fn lease(unit: Size, ends: Size, rent: Int = 1000) -> Lease {
  Lease { parcel: 0, unit, rent, ends }
}

pub fn housed(unit: Size, ends: Size, rent: Int = 1000) -> Status {
  :housed(lease(unit, ends, rent))
}

pub fn left(quarter: Size, reason: Shortage) -> Status { :left(Departure { quarter, reason }) }
