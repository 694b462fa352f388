// Parcels, the buildings on them and the rents that their owners ask.

import ./appeal { Point, market_rent }

// A parcel's position in the list that the district was made from.
pub type ParcelId = Size

// Tenants are numbered from 0, in the order that they were added.
pub type TenantId = Size

pub type Use = homes | workspace

// A building's units are all alike.
pub data Building {
  use: Use,
  units: u16,
  // The rent of one unit for a quarter, at an appeal of zero.
  base_rent: u32,
}

pub data Parcel { at: Point, has_water_access: Bool, building: Building }

// A parcel as it is now.
pub data Site {
  at: Point,
  has_water_access: Bool,
  building: Building,
  // Who is in each unit.
  occupants: List<TenantId?>,
  appeal: Int = 0,
  cap: u32? = none,
}

pub fn Site.new(parcel: Parcel) -> Site {
  Parcel { at, has_water_access, building } = parcel
  Site { at, has_water_access, building, occupants: List.filled(building.units, none) }
}

pub fn Site.vacant_unit(self) -> Size? { @occupants.find_where(occupant => occupant is none) }

pub fn Site.vacancies(self) -> Size { @occupants.count(occupant => occupant is none) }

// Returns the rent of a lease that's signed or renewed now.
pub fn Site.asking_rent(self) -> Int {
  rent = market_rent(@building.base_rent, @appeal)
  if @cap is some(cap) { min(rent, cap) } else { rent }
}
