// The work of playing a district has to grow about as fast as its size does. A test counts CPU time
// in steps, so these end the same way on any machine.

import tasks
import ../district/appeal { Influence, Point, Work }
import ../district/parcels { Building, Parcel }
import ../district/tenants { Tenant }
import ../waterfront { District, Refusal, Rules, Summary, Tenancy }

const rules = Rules { lease_quarters: 4, patience: 2, required_return: 8 }
const spot = Point { x: 0, y: 0 }

// Fails the test if `play` does more than a fixed amount of work for each unit in the district.
fn in_linear_time(units: Int, play: concurrent fn() -> Summary fails Refusal) -> Summary {
  tasks.isolated(limits: tasks.Limits { cpu: :total(10us * units) }, play)
}

fn homes(parcels: Int, units: u16) -> District {
  building = Building { use: :homes, units, base_rent: 1000 }
  District(rules, List.filled(parcels, Parcel { at: spot, has_water_access: false, building }))
}

fn play_a_year(take district: District) -> Summary {
  for _ in 0..4 { _ = district.advance() }
  district.summary()
}

fn emptied_city() -> Summary {
  var district = homes(parcels: 2000, units: 10)
  for id in 0..20_000 {
    tenancy = Tenancy { parcel: id / 10, rent: 1000, quarters_left: 1 }
    _ = district.add_resident(Tenant { kind: :household, budget: 1200 }, tenancy)
  }

  district.add_work(Work { at: spot, influence: Influence { lift: 40, reach: 200 }, opens: 1 })
  play_a_year(district)
}

fn filled_tower() -> Summary {
  var district = homes(parcels: 1, units: 20_000)
  tenant = Tenant { kind: :household, budget: 1200 }
  for _ in 0..10_000 {
    _ = district.add_resident(tenant, Tenancy { parcel: 0, rent: 1000, quarters_left: 1 })
    _ = district.add_seeker(tenant)
  }

  play_a_year(district)
}

test "a promenade that prices out a whole city doesn't stall it" {
  expect in_linear_time(20_000, emptied_city)
    == Summary { quarter: 4, housed: 0, searching: 0, left: 20_000, vacant_units: 20_000 }
}

test "filling one large building doesn't stall it" {
  expect in_linear_time(20_000, filled_tower)
    == Summary { quarter: 4, housed: 20_000, searching: 0, left: 0, vacant_units: 0 }
}
