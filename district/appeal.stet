// How public works change the appeal of the places around them, and what that does to rents.

// A place on the caller's map, in meters.
pub data Point { x: i32, y: i32 }

// What something does for the appeal of its surroundings.
pub data Influence {
  // The percentage that it adds to rents on its own spot. A nuisance has a negative one.
  lift: i16,
  // The distance in meters at which the lift has faded to nothing.
  reach: u16,
}

// A public work, such as a promenade or a freight road. A long one is several works in a row.
pub data Work {
  at: Point,
  influence: Influence,
  // The quarter in which it opens. If that has passed, it opens in the next one.
  opens: Int,
}

// A lift fades in a straight line to nothing at its reach. Both it and the distance are rounded
// toward zero.
pub spec fn lift_from(work: Work, place: Point) -> Int {
  opaque
  reach = Int(work.influence.reach)
  east = Int(place.x) - work.at.x
  north = Int(place.y) - work.at.y
  squared = east * east + north * north
  if squared >= reach * reach { return 0 }
  work.influence.lift * (reach - squared.isqrt()) / reach
}

// Returns the percentage that a work adds to rents at a place.
pub fn Work.lift_at(self, place: Point) -> Int {
  claim result == lift_from(self, place)
  claim min(@influence.lift, 0) <= result <= max(@influence.lift, 0)

  reach = Int(@influence.reach)
  east = (Int(place.x) - @at.x).abs()
  north = (Int(place.y) - @at.y).abs()

  // This also keeps the squares below from overflowing.
  if east >= reach or north >= reach { return 0 }
  distance = (east * east + north * north).isqrt()
  if distance >= reach { return 0 }
  @influence.lift * (reach - distance) / reach
}

// Returns what the market would pay for a unit. No nuisance makes an owner pay the tenant.
pub fn market_rent(base_rent: u32, appeal: Int) -> Int {
  claim result >= 0

  Int(i128(base_rent) * max(100 + appeal, 0) / 100)
}
