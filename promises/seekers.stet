// What a quarter does for those who look for a unit in it.

part of waterfront

// For how many quarters a tenant had searched when its turn came, or none if it had no turn. One
// that's displaced has its first turn in the same quarter.
spec fn wait_before_turn(before: Record, after: Record) -> Size? {
  if before.status is :searching(quarters) { return quarters }
  if after.history.size > before.history.size { 0 } else { none }
}

// A seeker who finds nothing leaves just when its patience is spent, and the entry of one who moves
// in names the lease that it signed.
spec fn ends_its_turn(before: Record, after: Record, now: Int, rules: Rules) -> Bool {
  waited = wait_before_turn(before, after) else return true
  match after.status {
    :searching(quarters) => waited < rules.patience and quarters == waited + 1
    :left(departure) => waited >= rules.patience and departure.quarter == now
    :housed(lease) => if after.history.size > 0 {
      after.history[after.history.size - 1].outcome is :rehoused(move)
        and move.quarter == now
        and move.lease == lease
    } else {
      true
    }
  }
}
