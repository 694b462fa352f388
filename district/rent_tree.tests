// With few amounts, ties and exact fits are common.
type Amount = Int where 0 <= it <= 4

test "a tree agrees with a plain list" (start: List<Amount?>, changes: List<(u8, Amount?)>) {
  var rents: List<Int?> = start.map(rent => rent.map(amount => Int(amount)))
  var tree = RentTree(rents)
  for (place, rent) in changes {
    if rents.is_empty() { break }
    at = Int(place) % rents.size
    rents[at] = rent
    tree.set(at, rent)
    expect tree.lowest() == rents.filter_map(each => each).min()
    for budget in -1..=4 {
      expect tree.first_within(budget) == rents.find_where(each => (each else 5) <= budget)
    }
  }
}

test "a tree with nothing on offer finds nothing" {
  tree = RentTree(List.filled(each(0..=5), none))
  expect tree.lowest() is none and tree.first_within(Int.max_value()) is none
}

test "the last rent is found, however large it is and however long the list" {
  size = each(1..=17)
  var tree = RentTree(List.filled(size, none))
  tree.set(size - 1, Int.max_value())
  expect tree.lowest() == Int.max_value() and tree.first_within(Int.max_value()) == size - 1
}
