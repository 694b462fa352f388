// The formulas for asking rents and renewal rents.

part of waterfront

// What one unit of a building would be let for, at this site's appeal and cap.
spec fn unit_rent(building: Building, site: Site) -> Int {
  rent_formula(building.base_rent, site.appeal, site.cap)
}

spec fn rent_formula(base_rent: Int, appeal: Int, limit: u32?) -> Int {
  opaque
  market = base_rent * max(100 + appeal, 0) / 100
  if limit is some(cap) and cap < market { cap } else { market }
}

// A parcel's asking rent in the quarter between `start` and `end`. Works open before any lease is
// signed, and buildings come down after, so the appeal is the end's and the building the start's.
spec fn rent_asked(parcel: Int, start: [Site], end: [Site]) -> Int {
  if not (0 <= parcel < start.size and parcel < end.size) { return 0 }
  unit_rent(start[parcel].building, end[parcel])
}

// What one renewal of a lease costs in the quarter between `start` and `end`.
spec fn rent_renewed(lease: Lease, start: [Site], end: [Site]) -> Int {
  asked = rent_asked(lease.parcel, start, end)
  if lease.parcel < start.size and start[lease.parcel].rise_limit is some(limit) {
    min(asked, raised_by(lease.rent, limit))
  } else {
    asked
  }
}

spec fn raised_by(rent: Int, percent: Int) -> Int {
  opaque
  rent * (100 + percent) / 100
}
