// The terms of the claims about jolts, and the lemmas that prove them. None of this is compiled.
part of soups

// Where a Stretch keeps one lane's jolt.
pub spec fn slot_of(tick: Int, lane: Int, axis: Axis) -> Int {
  2 * lanes * tick + (if axis is :north { lanes } else { 0 }) + lane
}

// What these changes have for one slot, in order.
pub spec fn amounts(changes: [Change], slot: Int) -> [F64] {
  last = changes.last() else return []
  earlier = amounts(changes[..changes.size - 1], slot)
  if slot == last.slot { return earlier + [last.east] }
  if slot == last.slot + lanes { earlier + [last.north] } else { earlier }
}

// Whether these are just the one amount, which may be left out if it's 0.
pub spec fn come_to(found: [F64], amount: Int) -> Bool {
  (found.size == 0 and amount == 0)
    or (found.size == 1
      and amount.abs() <= 2 * motion.top_speed
      and identical(found[0], F64(amount)))
}

pub spec fn Stretch.is_clear_until(self, tick: Int) -> Bool {
  every slot in 0..min(2 * lanes * tick, @jolts.size) { @jolts[slot] == 0.0 }
}

pub spec fn Stretch.is_clear(self) -> Bool { @is_clear_until(@ticks) }

// A jolt, with a share of each amount added to it.
pub spec fn pushed(jolt: F64, kick: F64, weight: Weight, found: [F64]) -> F64 {
  last = found.last() else return jolt
  (kick * F64(weight) / F64(fine)).mul_add(
    last,
    pushed(jolt, kick, weight, found[..found.size - 1]),
  )
}

pub spec fn Stretch.is_pushed_from(
  self,
  earlier: Stretch,
  kick: F64,
  weight: Weight,
  changes: [Change],
) -> Bool {
  @ticks == earlier.ticks and every slot in 0..@jolts.size {
    identical(@jolts[slot], pushed(earlier.jolts[slot], kick, weight, amounts(changes, slot)))
  }
}

// The most that a Velocity can change by, along one axis.
const max_change = 2 * motion.top_speed * fine

pub spec fn ideal_jolt(kick: F64, change: Int) -> F64 {
  require change.abs() <= 1 << 32

  kick * F64(change) / F64(fine)
}

// Whether a jolt is the one for this change in a Velocity. It's rounded a few times, but by far
// less than the 1e-6 that the smallest change makes.
pub spec fn is_jolt_for(jolt: F64, kick: F64, change: Int) -> Bool {
  opaque
  change.abs() <= 1 << 32 and (jolt - ideal_jolt(kick, change)).abs() <= 1e-10
}

proof fn one_push(jolt: F64, kick: Kick, weight: Weight, found: [F64], amount: Int) {
  require come_to(found, amount), jolt.abs() <= 5000.0

  spec after = pushed(jolt, kick, weight, found)
  claim (weight * amount).abs() <= max_change
  claim (after - jolt - ideal_jolt(kick, weight * amount)).abs() <= 1e-11
  claim after.abs() <= jolt.abs() + 2401.0

  if found.size == 1 {
    prove identical(after, (kick * F64(weight) / F64(fine)).mul_add(F64(amount), jolt))
  } else {
    prove identical(after, jolt)
  }
}

pub proof fn one_impulse(zero: F64, kick: Kick, found: [F64], amount: Int) {
  require zero == 0.0, come_to(found, amount)
  claim is_jolt_for(pushed(zero, kick, fine, found), kick, fine * amount)

  one_push(zero, kick, fine, found, amount)
}

pub proof fn three_impulses(
  zero: F64,
  kick: Kick,
  impulses: shaper.Impulses,
  latest: [F64],
  a: Int,
  earlier: [F64],
  b: Int,
  earliest: [F64],
  c: Int,
) {
  require zero == 0.0, come_to(latest, a), come_to(earlier, b), come_to(earliest, c)

  spec once = pushed(zero, kick, impulses.first, latest)
  spec twice = pushed(once, kick, impulses.middle, earlier)
  claim is_jolt_for(
    pushed(twice, kick, impulses.last, earliest),
    kick,
    impulses.first * a + impulses.middle * b + impulses.last * c,
  )

  one_push(zero, kick, impulses.first, latest, a)
  one_push(once, kick, impulses.middle, earlier, b)
  one_push(twice, kick, impulses.last, earliest, c)
  spec thrice = pushed(twice, kick, impulses.last, earliest)
  spec x = impulses.first * a
  spec y = impulses.middle * b
  spec z = impulses.last * c
  jolts_add_up(kick, x, y, z)
  errors_add_up(
    zero,
    once,
    twice,
    thrice,
    ideal_jolt(kick, x),
    ideal_jolt(kick, y),
    ideal_jolt(kick, z),
    ideal_jolt(kick, x + y + z),
  )
}

proof fn jolts_add_up(kick: F64, x: Int, y: Int, z: Int) {
  require -1.0 <= kick, kick <= 0.0
  require -max_change <= x <= max_change,
    -max_change <= y <= max_change,
    -max_change <= z <= max_change
  claim (
    ideal_jolt(kick, x + y + z) - (ideal_jolt(kick, x) + ideal_jolt(kick, y) + ideal_jolt(kick, z))
  ).abs() <= 4e-11
  claim ideal_jolt(kick, x).abs() <= 1e4 and ideal_jolt(kick, y).abs() <= 1e4
  claim ideal_jolt(kick, z).abs() <= 1e4 and ideal_jolt(kick, x + y + z).abs() <= 1e4
}

proof fn errors_add_up(
  zero: F64,
  once: F64,
  twice: F64,
  thrice: F64,
  x: F64,
  y: F64,
  z: F64,
  total: F64,
) {
  require zero.abs() <= 0.0, once.abs() <= 1e4, twice.abs() <= 1e4, thrice.abs() <= 1e4
  require x.abs() <= 1e4, y.abs() <= 1e4, z.abs() <= 1e4, total.abs() <= 1e4
  require (once - zero - x).abs() <= 1e-11, (twice - once - y).abs() <= 1e-11
  require (thrice - twice - z).abs() <= 1e-11, (total - (x + y + z)).abs() <= 4e-11
  claim (thrice - total).abs() <= 1e-10
}
