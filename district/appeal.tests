fn work(lift: i16, reach: u16) -> Work {
  Work { at: Point { x: 100, y: 100 }, influence: Influence { lift, reach }, opens: 1 }
}

test "a lift fades in a straight line with distance" {
  promenade = work(40, 200)
  expect promenade.lift_at(Point { x: 100, y: 100 }) == 40
  expect promenade.lift_at(Point { x: 40, y: 180 }) == 20
  expect promenade.lift_at(Point { x: 300, y: 100 }) == 0
  expect promenade.lift_at(Point { x: 290, y: 290 }) == 0
}

test "a lift is rounded toward zero" {
  expect work(5, 200).lift_at(Point { x: 200, y: 100 }) == 2
  expect work(-5, 200).lift_at(Point { x: 200, y: 100 }) == -2
}

test "a work with no reach changes nothing" {
  expect work(40, 0).lift_at(Point { x: 100, y: 100 }) == 0
}

test "opposite corners of the largest map are out of reach" {
  far = Work { ..work(32767, 65535), at: Point { x: -2147483648, y: -2147483648 } }
  expect far.lift_at(Point { x: 2147483647, y: 2147483647 }) == 0
}

test market_rent {
  1000, 0                => 1000
  999, 50                => 1498
  1000, -30              => 700
  1000, -250             => 0
  4_294_967_295, 999_900 => 42_949_672_950_000
}
