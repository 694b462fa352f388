// Advances a redeveloping harbor district a quarter at a time, and records who has to move and why.

import ./district/appeal { Work }
import ./district/parcels { Parcel, Site, Use }

pub type District {
  // The last quarter that has been played. It's 0 at the start.
  quarter: Size = 0,
  sites: List<Site>,
  unopened_works: List<Work> = [],
}

pub data ParcelReport {
  use: Use,
  units: Size,
  // The percentage that nearby works add to the base rent.
  appeal: Int,
  // The rent of a lease that's signed or renewed now.
  asking_rent: Int,
}

// The state of the district at the end of a quarter.
pub data Summary { quarter: Size }

export fn District.new(parcels: [Parcel]) -> District {
  District { sites: parcels.map(parcel => Site(parcel)) }
}

export fn District.add_work(edit self, work: Work) { @unopened_works.push(work) }

// Plays the next quarter.
export fn District.advance(edit self) -> Summary {
  @quarter += 1
  @open_works()
  Summary { quarter: @quarter }
}

// Returns each parcel's state, in the order of their ids.
export fn District.parcels(self) -> List<ParcelReport> {
  @sites.map(site => ParcelReport {
    use: site.building.use,
    units: site.building.units,
    appeal: site.appeal,
    asking_rent: site.asking_rent(),
  })
}

fn District.open_works(edit self) {
  now = @quarter
  for work in @unopened_works {
    if work.opens > now { continue }
    for edit site in @sites { site.appeal += work.lift_at(site.at) }
  }

  @unopened_works.retain(work => work.opens > now)
}
