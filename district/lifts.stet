// Adds the lifts of the works that open in a quarter to the parcels' appeal.

import ./appeal { Point, Work, lift_from }
import ./parcels { Site }

const few_works = 64

// Halving a part of the map saves nothing once it has no more places, or works in reach, than this.
const small_part = 64

// A rectangle on the map, with its edges.
data Area { west: i32, east: i32, south: i32, north: i32 }

spec fn total_lift(works: [Work], place: Point) -> Int { works.sum(work => lift_from(work, place)) }

spec fn is_inside(place: Point, area: Area) -> Bool {
  area.west <= place.x <= area.east and area.south <= place.y <= area.north
}

pub fn add_lifts(edit sites: [Site], works: [Work]) {
  claim has_added_lifts(old sites, sites, works)

  // Most quarters have few openings or none. Trying each on every parcel, in place, then costs less
  // than copying and dividing the map. But a whole city may be rebuilt in one quarter, and trying
  // every pair would take minutes.
  if works.size <= few_works {
    for at, work in works {
      invariant has_added_lifts(old sites, sites, works[..at])

      for edit site in sites { site.appeal += work.lift_at(site.at) }
    }
  } else {
    lifts = total_lifts(works, sites.map(site => site.at))
    for parcel, edit site in sites { site.appeal += lifts[parcel] }
  }
}

// Nothing but appeal changes.
pub spec fn has_added_lifts(before: [Site], after: [Site], works: [Work]) -> Bool {
  after.size == before.size and every parcel, site in before {
    appeal = after[parcel].appeal
    appeal == site.appeal + total_lift(works, site.at)
      and identical(after[parcel], Site { ..site, appeal })
  }
}

// Returns the percentage that the works together add to rents at each place.
fn total_lifts(works: [Work], places: [Point]) -> List<Int> {
  claim result.size == places.size
  claim every id, place in places { result[id] == works.sum(work => lift_from(work, place)) }

  var lifts = List.filled(places.size, 0)
  set_lifts(edit lifts, List.filled_by(places.size, id => id), works, places)
  lifts
}

// Sets the lifts of the places that have these ids. It halves the area that they cover again and
// again, and each part keeps only the works that reach it. No map can be halved over 64 times.
fn set_lifts(edit lifts: [Int], ids: [Int], works: [Work], places: [Point]) {
  proved require lifts.size == places.size and every id in ids { 0 <= id < places.size }
  claim has_set_lifts(old lifts, lifts, ids, works, places)

  if ids.is_empty() { return }

  area = area_around(ids, places)
  near = works.filter(work => may_change(work, area))
  prove every id in ids {
    total_lift(near, places[id]) == total_lift(works, places[id])
  } by {
    the_rest_add_nothing(works, area, places[id])
  }

  if min(ids.size, near.size) <= small_part or area.is_one_spot() {
    return try_each_pair(edit lifts, ids, near, places)
  }

  set_lifts(edit lifts, ids.filter(id => area.is_in_first_half(places[id])), near, places)
  set_lifts(edit lifts, ids.filter(id => not area.is_in_first_half(places[id])), near, places)
}

spec fn has_set_lifts(
  before: [Int],
  after: [Int],
  ids: [Int],
  works: [Work],
  places: [Point],
) -> Bool {
  before.size == places.size and after.size == places.size and every id, place in places {
    after[id] == if ids.has(id) { total_lift(works, place) } else { before[id] }
  }
}

fn try_each_pair(edit lifts: [Int], ids: [Int], works: [Work], places: [Point]) {
  proved require lifts.size == places.size and every id in ids { 0 <= id < places.size }
  claim has_set_lifts(old lifts, lifts, ids, works, places)

  for id in ids {
    place = places[id]
    lifts[id] = works.sum(work => work.lift_at(place))
  }
}

fn area_around(ids: [Int], places: [Point]) -> Area {
  proved require ids.size > 0 and every id in ids { 0 <= id < places.size }
  claim every id in ids { is_inside(places[id], result) }

  first = places[ids[0]]
  var area = Area { west: first.x, east: first.x, south: first.y, north: first.y }
  for id in ids {
    Point { x, y } = places[id]
    area = Area {
      west: min(area.west, x),
      east: max(area.east, x),
      south: min(area.south, y),
      north: max(area.north, y),
    }
  }

  area
}

// Says whether a work has a lift, and reaches the nearest point of an area.
fn may_change(work: Work, area: Area) -> Bool {
  reach = Int(work.influence.reach)
  east = gap(work.at.x, area.west, area.east)
  north = gap(work.at.y, area.south, area.north)

  // Testing each way first keeps the squares from overflowing.
  work.influence.lift != 0
    and east < reach
    and north < reach
    and east * east + north * north < reach * reach
}

// Returns how far a coordinate is outside a range.
fn gap(at: i32, low: i32, high: i32) -> Int { max(max(Int(low) - at, Int(at) - high), 0) }

fn Area.is_one_spot(self) -> Bool { @west == @east and @south == @north }

// The cut goes across the longer side.
fn Area.is_in_first_half(self, place: Point) -> Bool {
  width = Int(@east) - @west
  height = Int(@north) - @south
  if width >= height { place.x <= @west + width / 2 } else { place.y <= @south + height / 2 }
}

proof fn squares_grow(a: Int, b: Int) {
  require 0 <= a and (a <= b or a <= -b)
  claim a * a <= b * b
}

// No place in an area is closer to a work than its nearest point is.
proof fn adds_nothing(work: Work, area: Area, place: Point) {
  require is_inside(place, area), not may_change(work, area)
  claim lift_from(work, place) == 0

  spec east = gap(work.at.x, area.west, area.east)
  spec north = gap(work.at.y, area.south, area.north)
  squares_grow(east, Int(place.x) - work.at.x)
  squares_grow(north, Int(place.y) - work.at.y)
}

proof fn the_rest_add_nothing(works: [Work], area: Area, place: Point) {
  require is_inside(place, area)
  claim total_lift(works.filter(work => may_change(work, area)), place) == total_lift(works, place)

  prove every work in works { may_change(work, area) or lift_from(work, place) == 0 } by {
    if not may_change(work, area) { adds_nothing(work, area, place) }
  }
}
