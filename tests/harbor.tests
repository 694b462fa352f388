// What the tests of tenants' protections share. Every parcel is on the water, on one spot.

import ../district/appeal { Influence, Point, Work }
import ../district/parcels { Building, Parcel, Plan }
import ../district/tenants { Departure, Shortage, Status, Tenant }
import ../waterfront { District, Rules, Tenancy }

const spot = Point { x: 0, y: 0 }

pub const promenade = Work { at: spot, influence: Influence { lift: 40, reach: 200 }, opens: 1 }

pub fn homes(units: u16, base_rent: u32) -> Building { Building { use: :homes, units, base_rent } }

pub fn household(budget: u32) -> Tenant { Tenant { kind: :household, budget } }

pub fn plan(building: Building, cost: u64, quarters: u16) -> Plan {
  Plan { building, cost, quarters, influence: Influence { lift: 0, reach: 0 } }
}

pub fn harbor(buildings: [Building]) -> District {
  rules = Rules { lease_quarters: 4, patience: 2, required_return: 8 }
  District(rules, buildings.map(building => Parcel { at: spot, has_water_access: true, building }))
}

// Puts a tenant on the first parcel, before the first quarter.
pub fn house(edit district: District, tenant: Tenant, rent: u32, until: u16) {
  _ = district.add_resident(tenant, Tenancy { parcel: 0, rent, quarters_left: until })
}

// Plays to the end of a quarter, and returns where each tenant is then.
pub fn play_to(edit district: District, quarter: Int) -> List<Status> {
  while district.summary().quarter < quarter { _ = district.advance() }
  district.tenants()
}

// Plays to the end of a quarter, and returns the rents of those who have a unit then.
pub fn rents_after(edit district: District, quarter: Int) -> List<Int> {
  play_to(edit district, quarter)
    .filter_map(status => if status is :housed(lease) { lease.rent } else { none })
}

pub fn left(quarter: Size, reason: Shortage) -> Status { :left(Departure { quarter, reason }) }
