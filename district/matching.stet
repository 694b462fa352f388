// Matches seekers to vacancies.

part of waterfront

// A parcel that had a unit to let when matching began.
type Offer { parcel: ParcelId, rent: Int }

// What's to let. A promenade can leave a whole city searching among vacancies that it can't afford,
// so a turn mustn't read all of the offers.
type Market {
  offers: List<Offer>,
  // For each kind of tenant, the rent of each offer that it can use and that isn't full yet.
  by_kind: List<RentTree>,
}

spec fn vacancies_now(sites: [Site]) -> [Bool] { sites.map(site => is_to_let(site)) }

// There's one offer for each parcel that has a unit to let, and the best comes first.
spec fn are_ranked(offers: [Offer], sites: [Site]) -> Bool {
  every offer in offers {
    offer.parcel < sites.size and offer.rent == rent_asked(offer.parcel, sites, sites)
  }
    and every parcel, site in sites {
      if is_to_let(site) {
        any offer in offers { offer.parcel == parcel }
      }
    }
    and every j in 0..offers.size, i in 0..j {
      is_preferred(offers[i].parcel, offers[j].parcel, sites, sites)
    }
}

spec fn are_open_to(kind: Kind, rents: [Int?], offers: [Offer], sites: [Site]) -> Bool {
  rents.size == offers.size and every at, offer in offers {
    offer.parcel < sites.size
      and rents[at]
        == if is_to_let(sites[offer.parcel]) and suits(kind, sites[offer.parcel]) {
          some(offer.rent)
        } else {
          none
        }
  }
}

spec fn is_current(market: Market, sites: [Site]) -> Bool {
  are_ranked(market.offers, sites) and market.by_kind.size == Kind.all.size and every kind: Kind {
    are_open_to(kind, market.by_kind[Int(kind)].rents, market.offers, sites)
  }
}

// All that a turn may do to a seeker, whatever is on offer.
spec fn had_its_turn(
  id: Int,
  before: Record,
  after: Record,
  now: Int,
  rules: Rules,
  sites: [Site],
) -> Bool {
  is_treated_fairly(id, before, after, now, sites)
    and is_not_overdue(after, now)
    and signs_on_the_usual_terms(before, after, now + rules.lease_quarters, sites, sites)
    and ends_its_turn(before, after, now, rules)
    and last_right(after)
      == if last_right(before) is :held and after.status is :housed(_) {
        :given_up
      } else {
        last_right(before)
      }
}

// Gives each seeker one turn.
fn District.match_seekers(edit self) {
  proved require every site in @sites { not is_due_to_open(site, @quarter) }
  claim @records.size == old @records.size and @quarter == old @quarter
  claim has_same_terms(old @sites, @sites)
  claim every id, before in old @records {
    if before.status is :searching(_) {
      had_its_turn(id, before, @records[id], @quarter, @rules, old @sites)
    } else {
      identical(@records[id], before)
    }
  }

  claim serves_every_seeker(old @records, @records, @quarter, old @sites, @sites)
  claim gives_the_lowest_units(old @records, @records, @sites)

  var market = @market()
  queue = @queue()
  for turn, id in queue {
    // The offers are only listed once, so each turn has to keep them up to date for the next.
    invariant is_current(market, @sites)
    invariant every other, before in old @records {
      if queue[..turn].has(other) {
        had_its_turn(other, before, @records[other], @quarter, @rules, old @sites)
      } else {
        identical(@records[other], before)
      }
    }

    invariant every done in queue[..turn] { is_served_so_far(done, old self, self) }
    invariant every done in queue[..turn] {
      has_the_lowest_unit(
        done,
        @records[done],
        waits_before_turns(old @records, old @records),
        @sites,
      )
    }

    spec before_turn = self
    @take_turn(id, edit market)
    proof a_turn_serves(id, queue[..turn], old self, before_turn, self)
  }

  proof all_turns_serve(old self, self)
}

// Moves a seeker into the first offer that it can use and afford, if there is one.
fn District.take_turn(edit self, id: TenantId, edit market: Market) {
  proved require id < @records.size and @records[id].status is :searching(_)
  proved require is_current(market, @sites)
  claim @records.size == old @records.size and @quarter == old @quarter
  claim has_same_terms(old @sites, @sites)
  claim is_current(market, @sites)
  claim only_moves_in(id, old @sites, @sites)
  claim every other, before in old @records { other == id or identical(@records[other], before) }
  claim had_its_turn(id, (old @records)[id], @records[id], @quarter, @rules, old @sites)
  claim is_well_served(@records[id], vacancies_now(old @sites), old @sites, old @sites)
  claim if @records[id].status is :housed(lease) { is_lowest_vacancy(lease, old @sites) }

  Record { kind, budget, .. } = @records[id]
  if market.by_kind[Int(kind)].first_within(budget) is some(at) {
    parcel = market.offers[at].parcel
    @move_in(id, parcel)
    if @sites[parcel].unit_to_let() is none { market.withdraw(at) }
  } else {
    @wait_or_leave(id, market.by_kind[Int(kind)])
  }
}

fn Market.withdraw(edit self, at: Size) {
  proved require every tree in @by_kind { at < tree.rents.size }
  claim @offers == old @offers and @by_kind.size == old @by_kind.size
  claim every kind, before in old @by_kind {
    @by_kind[kind].rents.size == before.rents.size and every other, rent in before.rents {
      @by_kind[kind].rents[other] == if other == at { none } else { rent }
    }
  }

  for edit tree in @by_kind { tree.set(at, none) }
}

// Returns the seekers, starting with those who have searched longest. Ties go by id.
fn District.queue(self) -> List<TenantId> {
  claim every id in result { id < @records.size and @records[id].status is :searching(_) }
  claim every id, record in @records {
    if record.status is :searching(_) { result.has(id) }
  }

  claim every i in 0..result.size, j in 0..i { result[i] != result[j] }
  claim every j in 0..result.size, i in 0..j {
    is_ahead(result[i], result[j], waits_before_turns(@records, @records))
  }

  var seekers = List<TenantId>()
  for id, record in @records {
    invariant every j in 0..seekers.size, i in 0..j { seekers[i] < seekers[j] }

    if record.status is :searching(_) { seekers.push(id) }
  }

  seekers.sorted_by(id => -@records[id].quarters_searched())
}

fn District.market(self) -> Market {
  claim is_current(result, @sites)

  offers = @offers()
  by_kind = Kind.all.map(kind => RentTree(offers.map(offer => {
    if kind.can_use(@sites[offer.parcel]) { some(offer.rent) } else { none }
  })))

  Market { offers, by_kind }
}

// Returns the offers, starting with the most appealing. Ties go to the cheapest, and then by id.
fn District.offers(self) -> List<Offer> {
  claim are_ranked(result, @sites)
  claim every offer in result { is_to_let(@sites[offer.parcel]) }

  var offers = List<Offer>()
  for parcel, site in @sites {
    invariant every j in 0..offers.size, i in 0..j { offers[i].parcel < offers[j].parcel }

    if site.unit_to_let() is not none { offers.push(Offer { parcel, rent: site.asking_rent() }) }
  }

  offers.sorted_by(offer => (-@sites[offer.parcel].appeal, offer.rent))
}

fn District.move_in(edit self, id: TenantId, parcel: ParcelId) {
  proved require id < @records.size and @records[id].status is :searching(_)
  proved require parcel < @sites.size and @records[id].kind.can_use(@sites[parcel])

  edit site = @sites[parcel]
  unit = site.unit_to_let() else panic("an offer is withdrawn when its parcel is full")
  ends = @quarter + @rules.lease_quarters
  site.occupy(unit, id)
  edit record = @records[id]
  record.move_in(Lease { parcel, unit, rent: site.asking_rent(), ends }, @quarter)
  if record.returns_to is some(awaited) {
    record.end_right(:given_up)
    @sites[awaited].holders -= 1
  }
}

// Ends the turn of a seeker who could take none of the offers.
fn District.wait_or_leave(edit self, id: TenantId, usable: RentTree) {
  edit record = @records[id]
  quarters = record.quarters_searched()
  if quarters < @rules.patience or record.returns_to is not none {
    record.status = :searching(quarters + 1)
    return
  }

  reason: Shortage = if usable.lowest() is some(rent) {
    :nothing_affordable(rent)
  } else {
    :nothing_suitable
  }

  record.leave(Departure { quarter: @quarter, reason })
}
