// Lemmas that tie the vacancies at a seeker's turn to what the district shows after the quarter.

part of waterfront

spec fn only_moves_in(id: Int, before: [Site], after: [Site]) -> Bool {
  after.size == before.size and every parcel, site in before {
    after[parcel].occupants.size == site.occupants.size and every unit, occupant in site.occupants {
      after[parcel].occupants[unit] == occupant
        or (occupant is none and after[parcel].occupants[unit] is some(mover) and mover == id)
    }
  }
}

// When a seeker's turn comes, its vacancies are the units that are empty then.
proof fn vacancies_are_current(id: Int, waits: [Size?], now: Int, start: [Site], sites: [Site]) {
  require has_same_terms(start, sites)
  require every site in sites { has_its_units(site) and not is_due_to_open(site, now) }
  require every site in sites {
    every occupant in site.occupants {
      if occupant is some(other) { is_ahead(other, id, waits) }
    }
  }

  claim vacancies_at_turn(id, waits, now, start, sites) == vacancies_now(sites)
}

proof fn later_moves_change_nothing(
  id: Int,
  mover: Int,
  waits: [Size?],
  now: Int,
  start: [Site],
  before: [Site],
  after: [Site],
) {
  require only_moves_in(mover, before, after),
    not is_ahead(mover, id, waits),
    start.size == before.size
  claim vacancies_at_turn(id, waits, now, start, after)
    == vacancies_at_turn(id, waits, now, start, before)
}

// The steps of a quarter before and after matching don't change what was vacant at a turn.
proof fn vacancies_show_at_the_end(
  id: Int,
  waits: [Size?],
  now: Int,
  opened: [Site],
  matched: [Site],
  start: [Site],
  end: [Site],
) {
  require opened.size == start.size, matched.size == start.size, end.size == start.size
  require every parcel, site in start {
    is_open(site, now) == is_open(opened[parcel], now)
      and site.building == opened[parcel].building
      and has_same_occupants(matched[parcel], end[parcel])
  }

  claim vacancies_at_turn(id, waits, now, start, end)
    == vacancies_at_turn(id, waits, now, opened, matched)
}

proof fn served_on_the_same_terms(
  seeker: Record,
  vacancies: [Bool],
  start: [Site],
  end: [Site],
  other_start: [Site],
  other_end: [Site],
) {
  require has_same_map(start, other_start), has_same_caps(end, other_end), start.size == end.size
  require every parcel, site in start {
    other_start[parcel].building == site.building and other_end[parcel].appeal == end[parcel].appeal
  }

  require is_well_served(seeker, vacancies, start, end)
  claim is_well_served(seeker, vacancies, other_start, other_end)
}

// `start` is the district as matching begins, and `now` is the district after some turns.
spec fn is_served_so_far(id: Int, start: District, now: District) -> Bool {
  waits = waits_before_turns(start.records, start.records)
  vacancies = vacancies_at_turn(id, waits, start.quarter, start.sites, now.sites)
  0 <= id < now.records.size
    and is_well_served(now.records[id], vacancies, start.sites, start.sites)
}

// A turn serves its own seeker, and those who went before stay served.
proof fn a_turn_serves(
  id: Int,
  done: [TenantId],
  start: District,
  before: District,
  after: District,
) {
  spec now = start.quarter
  spec waits = waits_before_turns(start.records, start.records)

  require 0 <= id < before.records.size, after.records.size == before.records.size
  require has_same_terms(start.sites, before.sites), has_same_map(start.sites, before.sites)
  require every site in start.sites { not is_due_to_open(site, now) }
  require every other, record in before.records {
    if record.status is :housed(_) { is_ahead(other, id, waits) }
  }

  require every other in done {
    other != id and not is_ahead(id, other, waits) and is_served_so_far(other, start, before)
  }

  require every other, record in before.records {
    other == id or identical(after.records[other], record)
  }

  require only_moves_in(id, before.sites, after.sites), not is_ahead(id, id, waits)
  require is_well_served(after.records[id], vacancies_now(before.sites), before.sites, before.sites)

  claim is_served_so_far(id, start, after)
  claim every other in done { is_served_so_far(other, start, after) } by {
    later_moves_change_nothing(other, id, waits, now, start.sites, before.sites, after.sites)
  }

  vacancies_are_current(id, waits, now, start.sites, before.sites)
  later_moves_change_nothing(id, id, waits, now, start.sites, before.sites, after.sites)
  served_on_the_same_terms(
    after.records[id],
    vacancies_now(before.sites),
    before.sites,
    before.sites,
    start.sites,
    start.sites,
  )
}

proof fn all_turns_serve(start: District, end: District) {
  spec waits = waits_before_turns(start.records, start.records)

  require has_same_terms(start.sites, end.sites)
  require waits_before_turns(start.records, end.records) == waits
  require every id, wait in waits {
    if wait is not none { is_served_so_far(id, start, end) }
  }

  claim serves_every_seeker(start.records, end.records, start.quarter, start.sites, end.sites)

  prove every id, wait in waits {
    if wait is not none {
      is_well_served(
        end.records[id],
        vacancies_at_turn(id, waits, start.quarter, start.sites, end.sites),
        start.sites,
        end.sites,
      )
    }
  }
}

// What matching did can be read from the district before and after the whole quarter.
proof fn serving_shows_at_the_end(
  start: District,
  opened: District,
  matched: District,
  end: District,
) {
  spec now = end.quarter
  spec waits = waits_before_turns(start.records, end.records)

  require identical(end.records, matched.records)
  require waits == waits_before_turns(opened.records, matched.records)
  require has_same_map(opened.sites, start.sites), has_same_caps(matched.sites, end.sites)
  require matched.sites.size == start.sites.size
  require every parcel, site in start.sites {
    is_open(site, now) == is_open(opened.sites[parcel], now)
      and site.building == opened.sites[parcel].building
      and has_same_occupants(matched.sites[parcel], end.sites[parcel])
      and matched.sites[parcel].appeal == end.sites[parcel].appeal
  }

  require serves_every_seeker(opened.records, matched.records, now, opened.sites, matched.sites)

  claim serves_every_seeker(start.records, end.records, now, start.sites, end.sites)

  prove every id, wait in waits {
    if wait is not none {
      is_well_served(
        end.records[id],
        vacancies_at_turn(id, waits, now, start.sites, end.sites),
        start.sites,
        end.sites,
      )
    }
  } by {
    vacancies_show_at_the_end(id, waits, now, opened.sites, matched.sites, start.sites, end.sites)
    spec vacancies = vacancies_at_turn(id, waits, now, start.sites, end.sites)
    served_on_the_same_terms(
      end.records[id],
      vacancies,
      opened.sites,
      matched.sites,
      start.sites,
      end.sites,
    )
  }
}

// A unit that's still to let when the quarter ends was vacant at every turn.
proof fn no_vacancy_is_left_over(id: Int, start: District, end: District) {
  require 0 <= id < start.records.size, end.records.size == start.records.size
  require has_same_map(start.sites, end.sites)
  require every parcel, site in start.sites {
    if is_to_let(end.sites[parcel]) {
      is_open(site, end.quarter) and end.sites[parcel].building == site.building
    }
  }

  require is_treated_fairly(id, start.records[id], end.records[id], end.quarter, start.sites)
  require serves_every_seeker(start.records, end.records, end.quarter, start.sites, end.sites)
  require if has_returned(start.records[id], end.records[id]) {
    end.records[id].status is :housed(_)
  }

  claim is_not_passed_over(start.records[id], end.records[id], end.sites)
}
