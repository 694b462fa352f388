// The limit on how far a renewal may raise a rent.

import ../district/tenants { Cause }
import ../waterfront { ParcelReport }
import ./harbor { harbor, homes, house, household, left, plan, play_to, promenade, rents_after }

test "each rent rises by the limit from its own level, until it's over the budget" {
  var district = harbor([homes(5, 1000)])
  district.add_work(promenade())
  district.set_rise_limit(0, 5)
  for rent in [u32(600), 700, 800, 900, 1000] {
    house(edit district, household(rent * 5 / 4), rent, until: 4)
  }

  expect rents_after(edit district, 3) == [600, 700, 800, 900, 1000]
  expect rents_after(edit district, 4) == [630, 735, 840, 945, 1050]
  expect rents_after(edit district, 8) == [661, 771, 882, 992, 1102]
  expect play_to(edit district, 21) == List.filled(5, :searching(2))
  expect district.displacements().map(entry => (entry.quarter, entry.cause))
    == [764, 891, 1020, 1147, 1274].map(rent => (Size(20), Cause.priced_out(rent)))
  expect play_to(edit district, 22) == List.filled(5, left(22, :nothing_affordable(1400)))
}

test "a seeker pays the asking rent, and renewals follow the limit and the cap as they change" {
  var district = harbor([homes(2, 1000)])
  district.add_work(promenade())
  district.set_rise_limit(0, 10)
  house(edit district, household(5000), rent: 1000, until: 1)
  _ = district.add_seeker(household(5000))
  expect rents_after(edit district, 1) == [1100, 1400]

  district.set_cap(0, 1150)
  expect rents_after(edit district, 5) == [1150, 1150]

  district.set_cap(0, none)
  district.set_rise_limit(0, 0)
  expect rents_after(edit district, 9) == [1150, 1150]

  district.set_rise_limit(0, none)
  expect rents_after(edit district, 13) == [1400, 1400]
}

test "a limited rent can fall, is rounded down, and may take the whole budget" {
  (limit, rent, renewed) = each(
    (u16(5), u32(1200), 1000),
    (u16(5), u32(19), 19),
    (u16(65535), u32(0), 0),
    (u16(65535), u32(1), 656),
    (u16(65535), u32.max_value(), 1000),
  )

  var district = harbor([homes(1, 1000)])
  district.set_rise_limit(0, limit)
  house(edit district, household(u32(renewed)), rent, until: 1)
  expect rents_after(edit district, 1) == [renewed]
}

test "a limit doesn't hold back a plan, and outlasts the building" {
  var district = harbor([homes(1, 1000)])
  district.set_rise_limit(0, 0)
  district.set_plan(0, plan(homes(1, 2000), cost: 50_000, quarters: 1))
  _ = play_to(edit district, 2)
  expect district.parcels()[0] is ParcelReport { asking_rent: 2000, rise_limit: some(0), .. }
}

test "a limit needs a parcel" {
  var district = harbor([homes(1, 1000)])
  expect district.set_rise_limit(each(-1, 1), 5) fails :unknown_parcel
  expect district.parcels()[0].rise_limit is none
}
