// Keeps a district and its model in step.

import ../district/appeal { Work }
import ../district/parcels { Parcel, Plan }
import ../district/tenants { Tenant }
import ../waterfront { District, Refusal, Rules, Tenancy }
import ./model { Model }

// A method that's named after a call makes it on both, and expects the same answer or refusal.
pub type Twins { district: District, pub readonly model: Model }

pub fn Twins.new(rules: Rules, parcels: [Parcel]) -> Twins {
  Twins { district: District(rules, parcels), model: Model(rules, parcels) }
}

pub fn Twins.add_seeker(edit self, tenant: Tenant) {
  expect @district.add_seeker(tenant) == @model.statuses.size
  @model.add_seeker(tenant)
}

pub fn Twins.add_resident(edit self, tenant: Tenant, tenancy: Tenancy) {
  refusal = refusal_of(() => {
    id = @district.add_resident(tenant, tenancy)
    expect id == @model.statuses.size
  })

  expect refusal == refusal_of(() => @model.add_resident(tenant, tenancy))
}

pub fn Twins.add_work(edit self, work: Work) {
  @district.add_work(work)
  @model.add_work(work)
}

pub fn Twins.set_cap(edit self, parcel: Int, cap: u32?) {
  @district.set_cap(parcel, cap)
  @model.set_cap(parcel, cap)
}

pub fn Twins.set_rise_limit(edit self, parcel: Int, limit: u16?) {
  @district.set_rise_limit(parcel, limit)
  @model.set_rise_limit(parcel, limit)
}

pub fn Twins.set_right_of_return(edit self, parcel: Int, is_on: Bool) {
  @district.set_right_of_return(parcel, is_on)
  @model.set_right_of_return(parcel, is_on)
}

pub fn Twins.set_plan(edit self, parcel: Int, plan: Plan) {
  refusal = refusal_of(() => @district.set_plan(parcel, plan))
  expect refusal == refusal_of(() => @model.set_plan(parcel, plan))
}

pub fn Twins.call_off_plan(edit self, parcel: Int) {
  refusal = refusal_of(() => @district.call_off_plan(parcel))
  expect refusal == refusal_of(() => @model.call_off_plan(parcel))
}

pub fn Twins.advance(edit self) {
  @model.advance()
  expect @district.advance() == @model.summary()
}

// Calls off and sets again each plan that a holder is waiting for, if it still pays. That should
// change nothing, so the model isn't told.
pub fn Twins.plan_again(edit self) {
  for parcel, stage in @model.stages {
    if stage is :clearing(plan) and @model.is_awaited(parcel) and @model.pays(parcel, plan) {
      @district.call_off_plan(parcel)
      @district.set_plan(parcel, plan)
    }
  }
}

pub fn Twins.expect_same_reports(self) {
  expect @district.tenants() == @model.statuses
  expect @district.displacements() == @model.history
  expect @district.parcels() == List.filled_by(@model.parcels.size, parcel => @model.report(parcel))
}

fn refusal_of(call: fn() fails Refusal) -> Refusal? {
  call() catch refusal { return refusal }
  none
}
