// The terms of the claims about jolts, and the lemmas that prove them. None of this is compiled.
part of soups

// Where a Stretch keeps one lane's jolt.
pub spec fn slot_of(tick: Int, lane: Int, axis: Axis) -> Int {
  2 * lanes * tick + (if axis is :north { lanes } else { 0 }) + lane
}

// What these changes have for one slot, in order.
pub spec fn amounts(changes: [Change], slot: Int) -> [F64] {
  last = changes.last() else return []
  earlier = amounts(changes[..changes.size - 1], slot)
  if slot == last.slot { return earlier + [last.east] }
  if slot == last.slot + lanes { earlier + [last.north] } else { earlier }
}

// Whether these are just the one amount, which may be left out if it's 0.
pub spec fn come_to(found: [F64], amount: Int) -> Bool {
  (found.size == 0 and amount == 0)
    or (found.size == 1
      and amount.abs() <= 2 * motion.top_speed
      and identical(found[0], F64(amount)))
}
