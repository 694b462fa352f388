// The steps of a quarter.

part of waterfront

fn District.open_works(edit self) {
  claim identical(@records, old @records) and @quarter == old @quarter
  claim has_same_protections(old @sites, @sites)
  claim every parcel, before in old @sites {
    @sites[parcel].stage == before.stage and @sites[parcel].building == before.building
  }

  claim every parcel, before in old @sites {
    @sites[parcel].appeal == before.appeal + lift_due(old @unopened_works, before.at, @quarter)
  }

  claim @unopened_works == (old @unopened_works).filter(work => work.opens > @quarter)

  now = @quarter
  add_lifts(edit @sites, @unopened_works.filter(work => work.opens <= now))
  @unopened_works.retain(work => work.opens > now)
}

fn District.renew_leases(edit self) {
  claim @records.size == old @records.size and @quarter == old @quarter
  claim has_same_terms(old @sites, @sites)
  claim every id, before in old @records {
    is_treated_fairly(id, before, @records[id], @quarter, old @sites)
      and is_not_overdue(@records[id], @quarter)
      and if before.status is not :housed(_) { identical(@records[id], before) }
  }

  claim every id, before in old @records {
    if @records[id].history.size > before.history.size {
      @records[id].status == :searching(0)
        and last_right(@records[id])
          == if is_owed_a_right(before, old @sites) { :held } else { :never_given }
    }
  }

  claim every id, before in old @records {
    is_renewed_or_told_why(before, @records[id], @quarter, old @sites, old @sites)
  }

  claim every id, before in old @records {
    signs_on_the_usual_terms(
      before,
      @records[id],
      @quarter + @rules.lease_quarters,
      old @sites,
      old @sites,
    )
  }

  for id in 0..@records.size { @renew_if_due(id) }
}

// Renews a lease that has ended, or else displaces its tenant.
fn District.renew_if_due(edit self, id: TenantId) {
  :housed(lease) = @records[id].status else return
  if lease.ends > @quarter { return }

  edit record = @records[id]
  edit site = @sites[lease.parcel]
  if record.obstacle_to_renewal(lease, site) is some(cause) {
    is_owed = record.is_owed_a_return(site)
    record.displace(Displacement {
      tenant: id,
      quarter: @quarter,
      lease,
      appeal: site.appeal,
      cause,
      right: if is_owed { :held } else { :never_given },
    })

    site.vacate(lease.unit)
    if is_owed { site.holders += 1 }
  } else {
    ends = @quarter + @rules.lease_quarters
    record.status = :housed(Lease { ..lease, rent: site.renewal_rent(lease.rent), ends })
  }
}
