// Opens new buildings, and offers their units to those who hold a right of return.

part of waterfront

fn District.open_buildings(edit self) {
  claim @records.size == old @records.size and @quarter == old @quarter
  claim has_same_caps(old @sites, @sites)
  claim every parcel, before in old @sites {
    @sites[parcel].appeal == before.appeal
      and @sites[parcel].building == before.building
      and @sites[parcel].stage
        == if is_due_to_open(before, @quarter) { :settled } else { before.stage }
  }

  if not @sites.any(site => site.is_ready(@quarter)) { return }

  holders = @holders_due()
  for parcel in 0..@sites.size { @sites[parcel].finish_if_ready(@quarter) }
  for id in holders {
    parcel = @records[id].last_displacement().lease.parcel
    offer_return(id, edit @records[id], edit @sites[parcel], @quarter, @rules)
  }
}

// Returns the holders whose buildings open now, earliest displaced first. Ties go by id.
fn District.holders_due(self) -> List<TenantId> {
  var holders = List<TenantId>()
  for id, record in @records {
    if record.returns_to is some(parcel) and @sites[parcel].is_ready(@quarter) { holders.push(id) }
  }

  holders.sorted_by(id => @records[id].last_displacement().quarter)
}

// Makes a holder its one offer, which ends its right whatever comes of it.
fn offer_return(id: TenantId, edit holder: Record, edit site: Site, now: Size, rules: Rules) {
  lost = holder.last_displacement().lease
  unit = site.unit_to_let() else return holder.end_right(:no_unit_left)
  rent = site.renewal_rent(lost.rent)
  if rent > holder.budget { return holder.end_right(:too_dear(rent)) }

  site.occupy(unit, id)
  holder.end_right(:used)
  holder.move_in(Lease { parcel: lost.parcel, unit, rent, ends: now + rules.lease_quarters }, now)
}
