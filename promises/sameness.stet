// Ways to say that some part of a parcel is the same as it was.

part of waterfront

spec fn is_as_given(site: Site, parcel: Parcel) -> Bool {
  site.at == parcel.at
    and site.has_water_access == parcel.has_water_access
    and site.building == parcel.building
    and site.appeal == 0
    and site.cap is none
    and site.rise_limit is none
    and not site.has_right_of_return
    and site.stage is :settled
}

spec fn has_same_map(before: [Site], after: [Site]) -> Bool {
  after.size == before.size and every parcel, site in before {
    after[parcel].at == site.at and after[parcel].has_water_access == site.has_water_access
  }
}

spec fn has_same_caps(before: [Site], after: [Site]) -> Bool {
  after.size == before.size and every parcel, site in before { after[parcel].cap == site.cap }
}

spec fn is_protected_alike(before: Site, after: Site) -> Bool {
  after.cap == before.cap
    and after.rise_limit == before.rise_limit
    and after.has_right_of_return == before.has_right_of_return
}

spec fn has_same_protections(before: [Site], after: [Site]) -> Bool {
  after.size == before.size
    and every parcel, site in before { is_protected_alike(site, after[parcel]) }
}

// Nothing differs that decides whether a lease is renewed, or for how much.
spec fn has_same_terms(before: [Site], after: [Site]) -> Bool {
  after.size == before.size and every parcel, site in before {
    is_protected_alike(site, after[parcel])
      and after[parcel].stage == site.stage
      and after[parcel].building == site.building
      and after[parcel].appeal == site.appeal
  }
}

// An empty building may come down.
spec fn has_same_occupants(before: Site, after: Site) -> Bool {
  after.occupants == before.occupants
    or (after.occupants.size == 0 and every occupant in before.occupants { occupant is none })
}
