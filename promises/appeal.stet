// How works and finished buildings change a parcel's appeal.

part of waterfront

// What the works that are due by the quarter `now` add to the appeal of a place.
spec fn lift_due(works: [Work], place: Point, now: Int) -> Int {
  works.sum(work => if work.opens <= now { lift_from(work, place) } else { 0 })
}

// Each building that's begun between `start` and `end` counts as one work, which opens with it.
spec fn works_begun(start: [Site], end: [Site]) -> [Work] {
  last = min(start.size, end.size) - 1
  if last < 0 { return [] }
  works_begun(start[..last], end[..last]) + work_begun(start[last], end[last])
}

spec fn work_begun(before: Site, after: Site) -> [Work] {
  :under_construction(opens) = after.stage else return []
  match before.stage {
    :planned(plan) | :clearing(plan) => [Work { at: before.at, influence: plan.influence, opens }]
    else => []
  }
}
