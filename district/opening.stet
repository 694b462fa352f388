// Opens new buildings, and offers their units to those who hold a right of return. An old building
// whose plan has been called off is offered in the same way.

part of waterfront

// All that an offer may do to a holder.
spec fn had_its_offer(
  id: Int,
  before: Record,
  after: Record,
  now: Int,
  rules: Rules,
  sites: [Site],
) -> Bool {
  is_treated_fairly(id, before, after, now, sites)
    and is_not_overdue(after, now)
    and signs_on_the_usual_terms(before, after, now + rules.lease_quarters, sites, sites)
    and answers_its_offer(before, after, now, sites, sites)
    and (has_returned(before, after) or after.status == before.status)
}

// The offers are part of this step, so that no seeker finds a building that a holder is waiting
// for.
fn District.reopen_and_make_offers(edit self) {
  claim @records.size == old @records.size and @quarter == old @quarter
  claim has_same_protections(old @sites, @sites)
  claim every parcel, before in old @sites {
    @sites[parcel].appeal == before.appeal
      and @sites[parcel].building == before.building
      and @sites[parcel].stage
        == if is_due_to_open(before, @quarter) { :settled } else { before.stage }
  }

  claim every id, before in old @records {
    if is_due_an_offer(before, @quarter, old @sites) {
      had_its_offer(id, before, @records[id], @quarter, @rules, old @sites)
    } else {
      identical(@records[id], before)
    }
  }

  claim every record in @records { awaits_its_building(record, @sites) }
  claim offers_go_in_turn(old @records, @records, @quarter, old @sites, @sites)

  // This saves a pass over the tenants in most quarters.
  if not @sites.any(site => site.is_reopening(@quarter)) { return }

  holders = @holders_due()
  for parcel in 0..@sites.size { @sites[parcel].finish_if_ready(@quarter) }
  for turn, id in holders {
    invariant every other, before in old @records {
      if holders[..turn].has(other) {
        had_its_offer(other, before, @records[other], @quarter, @rules, old @sites)
      } else {
        identical(@records[other], before)
      }
    }

    // A later offer changes nothing for those who went before.
    invariant every done in holders[..turn] {
      is_offered_in_turn(done, old @records, @records, old @sites, @sites)
    }

    parcel = @records[id].last_displacement().lease.parcel
    prove identical(@records[id], (old @records)[id])
    prove is_due_an_offer(@records[id], @quarter, old @sites)

    // The building is open, so it has all of its units.
    prove not @sites[parcel].is_rebuilding()
    prove @sites[parcel].occupants.size == (old @sites)[parcel].building.units

    // Whoever is in the building never lost its unit, or has just returned.
    prove every occupant in @sites[parcel].occupants {
      if occupant is some(other) {
        keeps_its_unit((old @records)[other], @records[other])
          or (holders[..turn].has(other) and last_right(@records[other]) is :used)
      }
    }

    prove every done in holders[..turn] { is_offered_before(done, id, old @records) }
    spec lost = @records[id].last_displacement().lease
    prove renewal_in(@sites[parcel], lost.rent) == rent_renewed(lost, old @sites, old @sites)
    spec records = @records
    spec sites = @sites
    offer_return(id, edit @records[id], edit @sites[parcel], @quarter, @rules)
    prove is_treated_fairly(id, records[id], @records[id], @quarter, old @sites)

    // The proof only just passes without this step, and the one after the loop.
    prove had_its_offer(id, records[id], @records[id], @quarter, @rules, old @sites)
    proof an_offer_goes_in_turn(
      id,
      parcel,
      holders[..turn],
      old @records,
      old @sites,
      records,
      sites,
      @records,
      @sites,
    )
    proof an_offer_keeps_the_leases(id, parcel, records, sites, @records, @sites)
  }

  // Every holder that was due an offer has had it.
  prove every id, before in old @records {
    holders[..holders.size].has(id) == is_due_an_offer(before, @quarter, old @sites)
  }
}

// Returns the holders whose buildings are open now, earliest displaced first. Ties go by id.
fn District.holders_due(self) -> List<TenantId> {
  claim every id in result {
    id < @records.size and is_due_an_offer(@records[id], @quarter, @sites)
  }

  claim every id, record in @records {
    if is_due_an_offer(record, @quarter, @sites) { result.has(id) }
  }

  claim every i in 0..result.size, j in 0..i { result[i] != result[j] }
  claim every j in 0..result.size, i in 0..j { is_offered_before(result[i], result[j], @records) }

  var holders = List<TenantId>()
  for id, record in @records {
    invariant every j in 0..holders.size, i in 0..j { holders[i] < holders[j] }

    parcel = record.returns_to else continue
    if @sites[parcel].is_reopening(@quarter) { holders.push(id) }
  }

  holders.sorted_by(id => @records[id].last_displacement().quarter)
}

// Makes a holder its one offer, which ends its right whatever comes of it.
fn offer_return(id: TenantId, edit holder: Record, edit site: Site, now: Size, rules: Rules) {
  proved require knows_its_first_vacancy(site) and holder.status is :searching(_)
  proved require history_is_up_to_date(holder)
  claim knows_its_first_vacancy(site) and history_is_up_to_date(holder)
  claim holder.returns_to is none and last_right(holder) is not :held
  claim if held_right(old holder) is some(loss) {
    renewal = renewal_in(old site, loss.lease.rent)
    if holder.status is :housed(lease) {
      lease.rent == renewal
    } else {
      last_right(holder) is :no_unit_left
        or (last_right(holder) is :too_dear(offered) and offered == renewal)
    }
  }

  claim site.occupants.size == old site.occupants.size and site.holders == old site.holders - 1
  claim if not site.is_rebuilding() {
    (last_right(holder) is :no_unit_left) == (old site.first_vacant == site.occupants.size)
  }

  claim (holder.status is :housed(_)) == (last_right(holder) is :used)
  claim if holder.status is :housed(lease) {
    lease.unit < site.occupants.size
      and lease.unit == old site.first_vacant
      and site.occupants == (old site.occupants).with_item_at(lease.unit, id)
  } else {
    site.occupants == old site.occupants
  }

  site.holders -= 1
  lost = holder.last_displacement().lease
  unit = site.unit_to_let() else return holder.end_right(:no_unit_left)
  rent = site.renewal_rent(lost.rent)
  if rent > holder.budget { return holder.end_right(:too_dear(rent)) }

  site.occupy(unit, id)
  holder.end_right(:used)
  holder.move_in(Lease { parcel: lost.parcel, unit, rent, ends: now + rules.lease_quarters }, now)
}
