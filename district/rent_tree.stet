// Finds the first rent in a list that's within a budget, without reading the whole list.

// A list of rents, with none where nothing is on offer. Each search or change takes about log n
// steps.
pub type RentTree {
  pub readonly rents: List<Int?>,
  // The lower rent of each pair of neighbors, in a tree of half the size.
  pairs: Box<RentTree>?,
}
  claim match @pairs {
    some(pairs) => are_lower_of_pairs(pairs.value.rents, @rents)
    none => @rents.size <= 1
  }

spec fn are_lower_of_pairs(lower: [Int?], rents: [Int?]) -> Bool {
  lower.size == (rents.size + 1) / 2 and every pair, rent in lower {
    is_lower_of(rent, rents[2 * pair], rents.get(2 * pair + 1) else none)
  }
}

spec fn is_lower_of(lower: Int?, a: Int?, b: Int?) -> Bool {
  some(first) = a else return lower == b
  some(second) = b else return lower == a
  lower is some(rent) and rent == min(first, second)
}

spec fn is_at_most(rent: Int?, limit: Int) -> Bool { rent is some(amount) and amount <= limit }

pub fn RentTree.new(take rents: List<Int?>) -> RentTree {
  claim result.rents == old rents

  if rents.size <= 1 { return RentTree { rents, pairs: none } }
  lower = List.filled_by((rents.size + 1) / 2, pair => lower_of_pair(rents, pair))
  RentTree { rents, pairs: Box.of(RentTree(lower)) }
}

// Returns the position of the first rent that's at most the budget.
pub fn RentTree.first_within(self, budget: Int) -> Size? {
  claim if result is some(at) { at < @rents.size and is_at_most(@rents[at], budget) }
  claim every at in 0..(result else @rents.size) { not is_at_most(@rents[at], budget) }

  some(pairs) = @pairs else return @rents.find_where(rent => is_within(rent, budget))
  left = 2 * (try pairs.value.first_within(budget))
  if is_within(@rents[left], budget) { left } else { left + 1 }
}

pub fn RentTree.lowest(self) -> Int? {
  claim if result is not none { @rents.has(result) }
  claim every rent in @rents {
    if rent is some(amount) { is_at_most(result, amount) }
  }

  some(pairs) = @pairs else return try @rents.first()
  pairs.value.lowest()
}

pub fn RentTree.set(edit self, at: Size, rent: Int?) {
  require at < @rents.size
  claim @rents.size == old @rents.size and @rents[at] == rent
  claim every other, before in old @rents { other == at or @rents[other] == before }

  @rents[at] = rent
  if edit @pairs is some(pairs) { pairs.value.set(at / 2, lower_of_pair(@rents, at / 2)) }
}

fn is_within(rent: Int?, budget: Int) -> Bool { rent is some(amount) and amount <= budget }

// The last pair of an odd list has only one rent.
fn lower_of_pair(rents: [Int?], pair: Int) -> Int? {
  left = 2 * pair
  if left + 1 < rents.size { lower_of(rents[left], rents[left + 1]) } else { rents[left] }
}

fn lower_of(a: Int?, b: Int?) -> Int? {
  if a is some(rent) and not is_within(b, rent) { a } else { b }
}
