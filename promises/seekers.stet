// What a quarter does for those who look for a unit in it.

part of waterfront

// For how many quarters a tenant had searched when its turn came, or none if it had no turn. One
// that's displaced has its first turn in the same quarter, and one that returns by right needs
// none.
spec fn wait_before_turn(before: Record, after: Record) -> Size? {
  if has_returned(before, after) { return none }
  if before.status is :searching(quarters) { return quarters }
  if after.history.size > before.history.size { 0 } else { none }
}

spec fn waits_before_turns(before: [Record], after: [Record]) -> [Size?] {
  range_list(0, min(before.size, after.size)).map(id => wait_before_turn(before[id], after[id]))
}

// A seeker who finds nothing leaves just when its patience is spent, unless it holds a right of
// return. The entry of one who moves in names the lease that it signed.
spec fn ends_its_turn(before: Record, after: Record, now: Int, rules: Rules) -> Bool {
  waited = wait_before_turn(before, after) else return true
  match after.status {
    :searching(quarters) =>
      (waited < rules.patience or held_right(after) is not none) and quarters == waited + 1
    :left(departure) => waited >= rules.patience and departure.quarter == now
    :housed(lease) => is_rehoused(after, lease, now)
  }
}

spec fn is_rehoused(record: Record, lease: Lease, now: Int) -> Bool {
  if record.history.size > 0 {
    record.history[record.history.size - 1].outcome is :rehoused(move)
      and move.quarter == now
      and move.lease == lease
  }
}

// Says whether another tenant had its unit before this seeker's turn. Either it kept its old one
// or returned by right, or it had searched longer, or as long and has a lower id.
spec fn is_ahead(other: Int, id: Int, waits: [Size?]) -> Bool {
  if not (0 <= other < waits.size and 0 <= id < waits.size) { return true }
  theirs = waits[other] else return true
  own = waits[id] else return true
  theirs > own or (theirs == own and other < id)
}

// Says whether a parcel had a unit to let at this seeker's turn, going by who is in it at the end
// of the quarter. It's only demolished in that quarter if nobody is.
spec fn had_a_vacancy(id: Int, waits: [Size?], now: Int, start: Site, end: Site) -> Bool {
  is_open(start, now) and any unit in 0..Int(start.building.units) {
    not (unit < end.occupants.size
      and end.occupants[unit] is some(other)
      and is_ahead(other, id, waits))
  }
}

// Says whether a parcel signs leases in the quarter that it starts like this.
spec fn is_open(site: Site, now: Int) -> Bool {
  match site.stage {
    :settled | :planned(_) => true
    :clearing(_) => false
    :under_construction(opens) => opens <= now
  }
}

// Says of each parcel whether it had a unit to let at this seeker's turn.
spec fn vacancies_at_turn(id: Int, waits: [Size?], now: Int, start: [Site], end: [Site]) -> [Bool] {
  opaque
  range_list(0, min(start.size, end.size))
    .map(parcel => had_a_vacancy(id, waits, now, start[parcel], end[parcel]))
}

spec fn serves_every_seeker(
  before: [Record],
  after: [Record],
  now: Int,
  start: [Site],
  end: [Site],
) -> Bool {
  waits = waits_before_turns(before, after)
  every id, wait in waits {
    if wait is not none {
      is_well_served(after[id], vacancies_at_turn(id, waits, now, start, end), start, end)
    }
  }
}

// A seeker got the best vacancy that it could use and afford. If it got none there was none, and if
// it left, its reason is true.
spec fn is_well_served(seeker: Record, vacancies: [Bool], start: [Site], end: [Site]) -> Bool {
  opaque
  match seeker.status {
    :housed(lease) => could_use(seeker.kind, lease.parcel, vacancies, start)
      and every parcel in 0..start.size {
        if could_use(seeker.kind, parcel, vacancies, start)
            and rent_asked(parcel, start, end) <= seeker.budget {
          not is_preferred(parcel, lease.parcel, start, end)
        }
      }
    :searching(_) => every parcel in 0..start.size {
      if could_use(seeker.kind, parcel, vacancies, start) {
        rent_asked(parcel, start, end) > seeker.budget
      }
    }
    :left(departure) => match departure.reason {
      :nothing_suitable => every parcel in 0..start.size {
        not could_use(seeker.kind, parcel, vacancies, start)
      }
      :nothing_affordable(lowest) => lowest > seeker.budget
        and every parcel in 0..start.size {
          if could_use(seeker.kind, parcel, vacancies, start) {
            rent_asked(parcel, start, end) >= lowest
          }
        }
        and any parcel in 0..start.size {
          could_use(seeker.kind, parcel, vacancies, start)
            and rent_asked(parcel, start, end) == lowest
        }
    }
  }
}

spec fn could_use(kind: Kind, parcel: Int, vacancies: [Bool], sites: [Site]) -> Bool {
  0 <= parcel < min(vacancies.size, sites.size) and vacancies[parcel] and suits(kind, sites[parcel])
}

// The most appealing parcel is preferred, then the cheapest, and then the one with the lowest id.
spec fn is_preferred(parcel: Int, other: Int, start: [Site], end: [Site]) -> Bool {
  if not (0 <= parcel < end.size and 0 <= other < end.size) { return false }
  if end[parcel].appeal != end[other].appeal { return end[parcel].appeal > end[other].appeal }
  rent = rent_asked(parcel, start, end)
  other_rent = rent_asked(other, start, end)
  rent < other_rent or (rent == other_rent and parcel < other)
}

// A seeker that moves in gets the lowest vacant unit, so those below it were let before its turn.
spec fn has_the_lowest_unit(id: Int, seeker: Record, waits: [Size?], sites: [Site]) -> Bool {
  if seeker.status is :housed(lease) {
    lease.parcel < sites.size
      and lease.unit < sites[lease.parcel].occupants.size
      and every unit in 0..lease.unit {
        sites[lease.parcel].occupants[unit] is some(other) and is_ahead(other, id, waits)
      }
  }
}

spec fn gives_the_lowest_units(before: [Record], after: [Record], sites: [Site]) -> Bool {
  waits = waits_before_turns(before, after)
  every id, wait in waits {
    if wait is not none { has_the_lowest_unit(id, after[id], waits, sites) }
  }
}

// Whatever the order of the turns, nobody is left searching, or gives up, while a unit that it
// could use and afford stays to let.
spec fn is_not_passed_over(before: Record, after: Record, sites: [Site]) -> Bool {
  if before.status is not :left(_) and after.status is not :housed(_) {
    every site in sites {
      if is_to_let(site) and suits(after.kind, site) {
        unit_rent(site.building, site) > after.budget
      }
    }
  }
}
