// Tenants, their leases and what has become of them.

import ./parcels { ParcelId, Site }

pub type Kind = household | workshop | boatyard

pub data Tenant {
  kind: Kind,
  // The most that it can pay for a quarter.
  budget: u32,
}

pub data Lease {
  parcel: ParcelId,
  // The unit's number in its building, from 0.
  unit: Size,
  rent: Int,
  // The quarter in which it comes up for renewal.
  ends: Size,
}

pub type Status =
  | housed(Lease)
  // It holds the number of quarters in which the search has found nothing.
  | searching(Size)

// All that the district knows of one tenant.
pub data Record { kind: Kind, budget: u32, status: Status = :searching(0) }

// Says whether the building is one that this kind of tenant can use, whatever the rent.
pub fn Kind.can_use(self, site: Site) -> Bool {
  match self {
    :household => site.building.use is :homes
    :workshop => site.building.use is :workspace
    :boatyard => site.building.use is :workspace and site.has_water_access
  }
}
