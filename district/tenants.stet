// Tenants, their leases and what has become of them.

import ./parcels { Building, ParcelId, Site, TenantId }

pub type Kind = household | workshop | boatyard

pub data Tenant {
  kind: Kind,
  // The most that it can pay for a quarter.
  budget: u32,
}

pub data Lease {
  parcel: ParcelId,
  // The unit's number in its building, from 0.
  unit: Size,
  rent: Int,
  // The quarter in which it comes up for renewal.
  ends: Size,
}

pub type Status =
  | housed(Lease)
  // It holds the number of quarters in which the search has found nothing.
  | searching(Size)
  | left(Departure)

// Why a search was given up, going by the vacancies at the seeker's last turn.
pub type Shortage =
  | nothing_suitable
  // It holds the lowest rent among the units that the seeker could have used.
  | nothing_affordable(Int)

pub data Departure { quarter: Size, reason: Shortage }

pub data Move { quarter: Size, lease: Lease }

// What came of the search that followed a displacement.
pub type Outcome = still_searching | rehoused(Move) | left(Departure)

// Why a lease wasn't renewed.
pub type Cause =
  // It holds the rent of the renewal, which was over the tenant's budget.
  | priced_out(Int)
  | rebuilding

// What became of a displaced tenant's right to return to the parcel, once it's rebuilt or its plan
// is called off.
pub type Right =
  | never_given
  | held
  | used
  // The tenant took a unit elsewhere.
  | given_up
  | no_unit_left
  // It holds the rent that was offered, which was over the tenant's budget.
  | too_dear(Int)

// One loss of a unit.
pub data Displacement {
  tenant: TenantId,
  quarter: Size,
  // The lease that wasn't renewed.
  lease: Lease,
  // The parcel's appeal at the time.
  appeal: Int,
  cause: Cause,
  outcome: Outcome = :still_searching,
  right: Right,
}

// All that the district knows of one tenant.
pub data Record {
  kind: Kind,
  budget: u32,
  status: Status = :searching(0),
  // Oldest first.
  history: List<Displacement> = [],
  // The parcel that it holds a right of return to. Its last entry says so too, but a whole city may
  // wait for years, and reading their histories in each quarter would slow it severalfold.
  returns_to: ParcelId? = none,
}

// Says why the tenant can't renew its lease on this site, or returns none if it can.
pub fn Record.obstacle_to_renewal(self, lease: Lease, site: Site) -> Cause? {
  if site.is_rebuilding() { return :rebuilding }
  rent = site.renewal_rent(lease.rent)
  if rent > @budget { :priced_out(rent) } else { none }
}

// Says whether a tenant who loses its unit on this site now is given a right of return.
pub fn Record.is_owed_a_return(self, site: Site) -> Bool {
  site.has_right_of_return
    and site.stage is :clearing(plan)
    and @kind.can_use_building(plan.building, site.has_water_access)
}

pub fn Record.displace(edit self, entry: Displacement) {
  @history.push(entry)
  @status = :searching(0)
  if entry.right is :held { @returns_to = entry.lease.parcel }
}

pub fn Record.last_displacement(self) -> Displacement { @history[@history.size - 1] }

pub fn Record.end_right(edit self, right: Right) {
  @history[@history.size - 1].right = right
  @returns_to = none
}

pub fn Record.quarters_searched(self) -> Size {
  :searching(quarters) = @status else panic("only a seeker is asked")
  quarters
}

pub fn Record.move_in(edit self, lease: Lease, quarter: Size) {
  @status = :housed(lease)
  @end_search(:rehoused(Move { quarter, lease }))
}

pub fn Record.leave(edit self, departure: Departure) {
  @status = :left(departure)
  @end_search(:left(departure))
}

// A seeker with no history is a newcomer, who has no displacement to close.
fn Record.end_search(edit self, outcome: Outcome) {
  if @history.size > 0 { @history[@history.size - 1].outcome = outcome }
}

// Says whether the building is one that this kind of tenant can use, whatever the rent.
pub fn Kind.can_use(self, site: Site) -> Bool {
  @can_use_building(site.building, site.has_water_access)
}

fn Kind.can_use_building(self, building: Building, has_water_access: Bool) -> Bool {
  match self {
    :household => building.use is :homes
    :workshop => building.use is :workspace
    :boatyard => building.use is :workspace and has_water_access
  }
}
