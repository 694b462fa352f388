// Parcels, the buildings on them and the rents that their owners ask.

import ./appeal { Influence, Point, market_rent }

// A parcel's position in the list that the district was made from.
pub type ParcelId = Size

// Tenants are numbered from 0, in the order that they were added.
pub type TenantId = Size

pub type Use = homes | workspace

// A building's units are all alike.
pub data Building {
  use: Use,
  units: u16,
  // The rent of one unit for a quarter, at an appeal of zero.
  base_rent: u32,
}

pub data Parcel { at: Point, has_water_access: Bool, building: Building }

// What a parcel's owner would build, if it paid.
pub data Plan {
  building: Building,
  cost: u64,
  // The time from demolition to opening. It can't be 0.
  quarters: u16,
  // What the finished building does for the appeal of its surroundings, its own parcel included.
  influence: Influence,
}

pub type Stage =
  | settled
  | planned(Plan)
  // No lease is signed or renewed, and the building comes down when the last one has ended.
  | clearing(Plan)
  // It holds the quarter in which the new building opens.
  | under_construction(Size)

// A parcel as it is now.
pub data Site {
  at: Point,
  has_water_access: Bool,
  building: Building,
  // Who is in each unit.
  occupants: List<TenantId?>,
  // The lowest vacant unit, or the number of units if it's full. `occupy` and `vacate` keep it so.
  first_vacant: Size = 0,
  appeal: Int = 0,
  cap: u32? = none,
  // The percentage by which one renewal may raise a rent.
  rise_limit: u16? = none,
  // Whether a tenant who is displaced for rebuilding now is given a right of return.
  has_right_of_return: Bool = false,
  // How many tenants hold a right of return to it, so that no call has to read them all to tell.
  holders: Size = 0,
  stage: Stage = :settled,
}

pub fn Site.new(parcel: Parcel) -> Site {
  Parcel { at, has_water_access, building } = parcel
  Site { at, has_water_access, building, occupants: List.filled(building.units, none) }
}

pub fn Site.is_rebuilding(self) -> Bool { @stage is :clearing(_) | :under_construction(_) }

// Returns the first vacant unit, unless the parcel is being rebuilt.
pub fn Site.unit_to_let(self) -> Size? {
  if @is_rebuilding() or @first_vacant == @occupants.size { none } else { @first_vacant }
}

pub fn Site.occupy(edit self, unit: Size, tenant: TenantId) {
  @occupants[unit] = tenant
  while @first_vacant < @occupants.size and @occupants[@first_vacant] is not none {
    @first_vacant += 1
  }
}

pub fn Site.vacate(edit self, unit: Size) {
  @occupants[unit] = none
  @first_vacant = min(@first_vacant, unit)
}

pub fn Site.vacancies(self) -> Size { @occupants.count(occupant => occupant is none) }

// Returns the rent of a lease that a seeker signs now.
pub fn Site.asking_rent(self) -> Int { @rent_in(@building) }

// Returns what a lease at this rent would be renewed for now.
pub fn Site.renewal_rent(self, old_rent: Int) -> Int {
  limit = @rise_limit else return @asking_rent()
  min(@asking_rent(), old_rent * (100 + Int(limit)) / 100)
}

// Returns what a unit would be let for, if this building stood here now.
fn Site.rent_in(self, building: Building) -> Int {
  rent = market_rent(building.base_rent, @appeal)
  if @cap is some(cap) { min(rent, cap) } else { rent }
}

// Returns what this building would earn in a quarter, if it stood here now with every unit let.
pub fn Site.fully_let_rent(self, building: Building) -> i128 {
  i128(@rent_in(building)) * building.units
}

fn Site.is_ready(self, now: Size) -> Bool { @stage is :under_construction(ready) and ready <= now }

// Says whether a plan has been called off here, and its holders have yet to have their offers.
pub fn Site.is_held_for_return(self) -> Bool { @holders > 0 and not @is_rebuilding() }

// Says whether the parcel reopens now, with a new building or with an old one that's held for
// return. Either way, any holders are due their offers.
pub fn Site.is_reopening(self, now: Size) -> Bool { @is_ready(now) or @is_held_for_return() }

pub fn Site.finish_if_ready(edit self, now: Size) {
  if @is_ready(now) {
    @occupants.grow_by(@building.units, none)
    @stage = :settled
  }
}
