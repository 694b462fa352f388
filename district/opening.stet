// Opens new buildings, and offers their units to those who hold a right of return. An old building
// whose plan has been called off is offered in the same way.

part of waterfront

// Each building that's due has opened, and no parcel's terms have changed otherwise.
spec fn has_reopened(before: [Site], after: [Site], now: Int) -> Bool {
  has_same_protections(before, after) and every parcel, site in before {
    after[parcel].appeal == site.appeal
      and after[parcel].building == site.building
      and after[parcel].stage == if is_due_to_open(site, now) { :settled } else { site.stage }
  }
}

// All that an offer may do to a holder.
spec fn had_its_offer(
  id: Int,
  before: Record,
  after: Record,
  now: Int,
  rules: Rules,
  sites: [Site],
) -> Bool {
  is_treated_fairly(id, before, after, now, sites)
    and is_not_overdue(after, now)
    and signs_on_the_usual_terms(before, after, now + rules.lease_quarters, sites, sites)
    and answers_its_offer(before, after, now, sites, sites)
    and (has_returned(before, after) or after.status == before.status)
}

// The offers are part of this step, so that no seeker finds a building that a holder is waiting
// for.
fn District.reopen_and_make_offers(edit self) {
  claim @records.size == old @records.size and @quarter == old @quarter
  claim has_reopened(old @sites, @sites, @quarter)
  claim every id, before in old @records {
    if is_due_an_offer(before, @quarter, old @sites) {
      had_its_offer(id, before, @records[id], @quarter, @rules, old @sites)
    } else {
      identical(@records[id], before)
    }
  }

  claim every record in @records { awaits_its_building(record, @sites) }
  claim offers_go_in_turn(old @records, @records, @quarter, old @sites, @sites)

  // This saves a pass over the tenants in most quarters.
  if not @sites.any(site => site.is_reopening(@quarter)) { return }

  holders = @holders_due()
  @finish_buildings()
  for turn, id in holders {
    invariant has_reopened(old @sites, @sites, @quarter)
    invariant are_offered_so_far(holders[..turn], old self, self)

    spec before_offer = self
    @offer_return(id)
    proof an_offer_goes_in_turn(id, holders[..turn], old self, before_offer, self)
  }
}

// Returns the holders whose buildings are open now, earliest displaced first. Ties go by id.
fn District.holders_due(self) -> List<TenantId> {
  claim every id in result {
    id < @records.size and is_due_an_offer(@records[id], @quarter, @sites)
  }

  claim every id, record in @records {
    if is_due_an_offer(record, @quarter, @sites) { result.has(id) }
  }

  claim every i in 0..result.size, j in 0..i { result[i] != result[j] }
  claim every j in 0..result.size, i in 0..j { is_offered_before(result[i], result[j], @records) }

  var holders = List<TenantId>()
  for id, record in @records {
    invariant every j in 0..holders.size, i in 0..j { holders[i] < holders[j] }

    parcel = record.returns_to else continue
    if @sites[parcel].is_reopening(@quarter) { holders.push(id) }
  }

  holders.sorted_by(id => @records[id].last_displacement().quarter)
}

fn District.finish_buildings(edit self) {
  claim identical(@records, old @records) and @quarter == old @quarter
  claim has_reopened(old @sites, @sites, @quarter)

  for parcel in 0..@sites.size { @sites[parcel].finish_if_ready(@quarter) }
}

// Makes a holder its one offer, which ends its right whatever comes of it.
fn District.offer_return(edit self, id: TenantId) {
  proved require id < @records.size and is_due_an_offer(@records[id], @quarter, @sites)
  proved require every site in @sites { not is_due_to_open(site, @quarter) }
  claim @records.size == old @records.size and @quarter == old @quarter
  claim has_same_terms(old @sites, @sites)
  claim had_its_offer(id, (old @records)[id], @records[id], @quarter, @rules, old @sites)
  claim is_one_offer(id, old self, self)

  edit holder = @records[id]
  lost = holder.last_displacement().lease
  edit site = @sites[lost.parcel]
  site.holders -= 1
  unit = site.unit_to_let() else return holder.end_right(:no_unit_left)
  rent = site.renewal_rent(lost.rent)
  if rent > holder.budget { return holder.end_right(:too_dear(rent)) }

  site.occupy(unit, id)
  holder.end_right(:used)
  ends = @quarter + @rules.lease_quarters
  holder.move_in(Lease { parcel: lost.parcel, unit, rent, ends }, @quarter)
}
