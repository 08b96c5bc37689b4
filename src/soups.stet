// Many bowls of soup side by side, one in each lane of a vector.
//
// A lane loses exactly the drops that a `bowl.Soup` would, or else it's marked as doubtful, and the
// caller has to ask a Soup. Its arithmetic is cheaper and rounds differently, so before it decides
// anything, it checks that the largest error couldn't have changed the answer.
part soups_spec

import masks
import ./bowl { Bowl }
import ./motion { fine, ticks_per_second }
import ./shaper { Axis, Weight }

pub const lanes = 32

pub type Lane = Int where 0 <= it < lanes
pub type Wide = [F64; lanes]
pub type Narrow = [F32; lanes]

// These bound how far a lane's wave can be from a Soup's, in mm. An error fades as a wave does, so
// at most 326 ticks' worth of them add up.
// - Both round a few times in each tick. A crest of 1,600 mm would empty any bowl, and below that
//   the roundings come to 2.6e-9.
// - A Soup also sets a calm wave to zero. On the two axes, that's an error of `calm_error`, once
//   and then at most once more for each jolt.
const base_error = 1e-8
const calm_error = 1.42 * bowl.calm
const max_error = 1e-6

// A spill is first worked out in F32. That's off by less than six roundings of the crest's height.
const narrow_error = F32(6.0 / F64(1 << 24))

// A wave this small is set to zero, before its square can become subnormal and slow.
const negligible = 1e-12

// The claims about jolts are in multiples of this, so they'd say nothing if it were near 0.
pub type Kick = F64 where -1.0 <= it <= -0.1

// A bowl's constants. Heights are in a unit that makes a tick's spill just its head to the 1.5.
pub type Physics {
  pub readonly millimeter: F64,
  // The height that a change of 1 mm/s has added a tick later.
  pub readonly kick: Kick,
  // Each height is `pull` times the last one, plus `drag` times the one before that.
  pull: F64,
  drag: F64,
  turn: bowl.Turn,
  // The log of what a wave's size is divided by in each tick.
  pub readonly decay: F64,
  pub readonly rim: F64,
  // How far the level falls for each microliter that's lost.
  fall: F64,
  pub readonly served: Size,
}

pub fn Physics.new(bowl: Bowl) -> Physics {
  claim result.served == bowl.serving()

  millimeter = (bowl.weir() / F64(ticks_per_second)).powi(2).cbrt()
  turn = bowl.turn()
  fade_squared = turn.cos.mul_add(turn.cos, turn.sin * turn.sin)
  Physics {
    millimeter,
    kick: -bowl.sensitivity() * turn.sin * millimeter,
    pull: 2.0 * turn.cos,
    drag: -fade_squared,
    turn,
    decay: -0.5 * fade_squared.ln(),
    rim: bowl.rim * millimeter,
    fall: millimeter / bowl.area(),
    served: bowl.serving(),
  }
}

// While there's soup left, no lane's crest or slosh is further than this from a Soup's.
pub inline fn Physics.max_error(self) -> F64 { max_error * @millimeter }

// The same, for a lane that has had this much stir.
inline fn Physics.error(self, stir: F64) -> F64 { (base_error + calm_error * stir) * @millimeter }

inline fn Physics.headroom(self, lost: F32) -> F64 { @rim + F64(lost) * @fall }

// The size of a wave, from its last two heights.
inline fn Physics.size_squared(self, now: F64, before: F64) -> F64 {
  swing = (@turn.cos * now + @drag * before) * (1.0 / @turn.sin)
  now * now + swing * swing
}

type Heights { east: Wide = [0.0; lanes], north: Wide = [0.0; lanes] }

// Copying a lane at a time lets the compiler keep a local copy in registers.
inline fn Heights.assign(edit self, from: Heights) {
  for k in 0..lanes { (@east[k], @north[k]) = (from.east[k], from.north[k]) }
}

// Turns the heights from a tick before `now` into those from a tick after it.
inline fn Heights.leap_over(edit self, now: Heights, jolts: [F64], physics: Physics) {
  (pull, drag) = (physics.pull, physics.drag)
  for k in 0..lanes {
    @east[k] = pull.mul_add(now.east[k], drag.mul_add(@east[k], jolts[k]))
    @north[k] = pull.mul_add(now.north[k], drag.mul_add(@north[k], jolts[lanes + k]))
  }
}

pub const max_stretch = 64

pub type Ticks = Int where 1 <= it < max_stretch

// A stretch of time for Soups to go through. Each array has a row for each tick.
pub type Stretch {
  // What's to be added to the lanes' east heights and then their north ones. A run clears these.
  pub readonly jolts: [F64; max_stretch * 2 * lanes] = [0.0; max_stretch * 2 * lanes],
  pub readonly crests_squared: [Wide; max_stretch] = [[0.0; lanes]; max_stretch],
  // A bit for each lane that spilled.
  pub readonly spills: [u32; max_stretch] = [0; max_stretch],
  pub readonly ticks: Ticks,
}

pub fn Stretch.new(ticks: Ticks) -> Stretch { Stretch { ticks } }

// A change of one bowl's velocity, in mm/s, at some tick of a stretch.
pub type Change {
  pub readonly east: F64,
  pub readonly north: F64,
  pub readonly slot: u16 where it < (2 * max_stretch - 1) * lanes,
}

pub inline fn Change.new(tick: Size, lane: Lane, east: F64, north: F64) -> Change {
  Change { east, north, slot: u16(2 * lanes * tick + lane) }
}

// The changes in one stretch. A lane has at most one in each tick.
pub type Changes {
  room: [Change; max_stretch * lanes] =
    [Change { east: 0.0, north: 0.0, slot: 0 }; max_stretch * lanes],
  size: Int where 0 <= it <= max_stretch * lanes = 0,
}

pub fn Changes.new() -> Changes { Changes {} }

pub inline fn Changes.all(self) -> [Change] { @room[..@size] }

pub inline fn Changes.clear(edit self) { @size = 0 }

pub inline fn Changes.push(edit self, change: Change) {
  claim identical(@all(), old @all() + [change])

  @room[@size] = change
  @size += 1
}

// `kick` is `Physics.kick`, times the share of the change that's made.
pub inline fn Stretch.jolt(edit self, change: Change, kick: F64) {
  (east, north) = (Int(change.slot), change.slot + lanes)
  @jolts[east] = kick.mul_add(change.east, @jolts[east])
  @jolts[north] = kick.mul_add(change.north, @jolts[north])
}

// Jolts the bowls by a share of each change. A `weight` of `fine` stands for all of it.
pub inline fn Stretch.add_impulse(edit self, changes: Changes, physics: Physics, weight: Weight) {
  claim @is_pushed_from(old self, physics.kick, weight, changes.all())

  kick = physics.kick * F64(weight) / F64(fine)
  for change in changes.all() { @jolt(change, kick) }
}

// Runs one tick, and returns its bit if some lane's crest is over `safe_squared`.
inline fn Stretch.step(
  edit self,
  tick: Size,
  edit older: Heights,
  newer: Heights,
  physics: Physics,
  safe_squared: Wide,
) -> u64 {
  claim @ticks == old @ticks
  claim if (old self).is_clear_until(tick) { @is_clear_until(tick + 1) }

  edit jolts = @jolts[2 * lanes * tick..2 * lanes * (tick + 1)]
  older.leap_over(newer, jolts, physics)
  for k in 0..2 * lanes { jolts[k] = 0.0 }
  var squared = [0.0; lanes]
  for k in 0..lanes {
    squared[k] = older.east[k].mul_add(older.east[k], older.north[k] * older.north[k])
  }

  (@crests_squared[tick], @spills[tick]) = (squared, 0)

  // A mask of all 32 lanes would take several times as many instructions.
  var safe: u8 = 0
  for k in 0..8 {
    are_safe = (squared[k] <= safe_squared[k])
      & (squared[k + 8] <= safe_squared[k + 8])
      & (squared[k + 16] <= safe_squared[k + 16])
      & (squared[k + 24] <= safe_squared[k + 24])
    safe |= if are_safe { u8(1) << k } else { 0 }
  }

  u64(safe != 0xff) << tick
}

pub type Soups {
  now: Heights = Heights {},
  before: Heights = Heights {},
  // Whole microliters, which an F32 holds exactly. It's infinite once the bowl is empty.
  lost: Narrow = [0.0; lanes],
  // The tick in which each empty bowl lost its last drop, counting from 1.
  last_drops: [Size; lanes] = [0; lanes],
  pub readonly ticks: Size = 0,
  // These have a bit for each lane.
  pub readonly empty: u32 = 0,
  pub readonly doubtful: u32 = 0,
}

pub fn Soups.new() -> Soups { Soups {} }

// Lets a stretch pass. `stir` gives at least the count of a lane's jolts, with each faded by its
// age as a wave would be.
pub inline fn Soups.run(edit self, physics: Physics, edit stretch: Stretch, stir: fn(Lane) -> F64) {
  claim stretch.ticks == old stretch.ticks and stretch.is_clear()
  claim @ticks == old @ticks + stretch.ticks

  // A spill doesn't change the wave, so all of the waves can come first.
  var risky = @swing(physics, edit stretch)
  while risky != 0 {
    (tick, unsure) = @spill(physics, edit stretch, edit risky)
    each_lane(unsure, lane => @spill_closely(physics, edit stretch, tick, lane, stir(lane)))
  }

  @ticks += stretch.ticks

  // No wave can fade from negligible to subnormal between two of these.
  if @ticks % 1024 < stretch.ticks { @calm_down() }
}

// Returns a bit for each tick in which some lane may spill.
simd fn Soups.swing(edit self, physics: Physics, edit stretch: Stretch) -> u64 {
  claim stretch.ticks == old stretch.ticks and stretch.is_clear()

  var safe_squared = [0.0; lanes], now = Heights {}, before = Heights {}, risky: u64 = 0
  for k in 0..lanes { safe_squared[k] = @safe_squared(physics, k) }
  now.assign(@now)
  before.assign(@before)

  // The two sets of heights take turns, so that neither has to be copied.
  for pair in 0..stretch.ticks / 2 {
    invariant stretch.ticks == old stretch.ticks and stretch.is_clear_until(2 * pair)

    risky |= stretch.step(2 * pair, edit before, now, physics, safe_squared)
    risky |= stretch.step(2 * pair + 1, edit now, before, physics, safe_squared)
  }

  if stretch.ticks % 2 == 1 {
    risky |= stretch.step(stretch.ticks - 1, edit before, now, physics, safe_squared)
    @now.assign(before)
    @before.assign(now)
  } else {
    @now.assign(now)
    @before.assign(before)
  }

  risky
}

// The level only falls, so from now on nothing spills from a crest whose square is below this.
inline fn Soups.safe_squared(self, physics: Physics, lane: Lane) -> F64 {
  safe = @headroom(physics, lane) - physics.max_error()
  safe * safe
}

// Takes ticks from `risky` and spills their soup. It stops at one that an F32 can't call, or that
// empties a bowl, and returns that tick and the lanes that it has left undone.
simd fn Soups.spill(
  edit self,
  physics: Physics,
  edit stretch: Stretch,
  edit risky: u64,
) -> (Size, u32) {
  (rim, fall, served) = (F32(physics.rim), F32(physics.fall), F32(physics.served))
  var lost = [F32(0); lanes], tick: Size = 0
  for k in 0..lanes { lost[k] = @lost[k] }
  while risky != 0 {
    tick = masks.first_set_bit(risky)
    risky = masks.clear_first_set_bit(risky)

    // The crest is taken at its highest. The true flow is then at most `flow`, and at least that
    // less its slope times twice the error. If `slack` is negative, a whole number is in between.
    var head = [F32(0); lanes], slack = [F32(0); lanes], after = [F32(0); lanes]
    for k in 0..lanes {
      crest = F32(stretch.crests_squared[tick][k]).sqrt()
      head[k] = lost[k].mul_add(-fall, crest.mul_add(1.0 + narrow_error, -rim))
      root = head[k].sqrt()
      flow = head[k] * root
      whole = flow.floor()
      slack[k] = root.mul_add(crest * (-3.0 * narrow_error), flow - whole)
      drops = if whole > 1.0 { whole } else { 1.0 }
      after[k] = if head[k] > 0.0 { lost[k] + drops } else { lost[k] }
    }

    unsure = masks.bitmask_x32(k => (head[k] > 0.0) & ((slack[k] < 0.0) | (after[k] >= served)))
    stretch.spills[tick] = masks.bitmask_x32(k => head[k] > 0.0)
    if unsure != 0 {
      for k in 0..lanes {
        @lost[k] = if (unsure >> k) & 1 == 1 { lost[k] } else { after[k] }
      }

      return (tick, unsure)
    }

    lost = after
  }

  for k in 0..lanes { @lost[k] = lost[k] }
  (tick, 0)
}

// Works out one lane's spill in F64.
inline fn Soups.spill_closely(
  edit self,
  physics: Physics,
  edit stretch: Stretch,
  tick: Size,
  lane: Lane,
  stir: F64,
) {
  error = physics.error(stir)
  head = stretch.crests_squared[tick][lane].sqrt() - @headroom(physics, lane)
  drops = drops_over(head - error)
  if drops_over(head + error) != drops { @doubtful |= u32(1) << lane }
  if drops == 0.0 { stretch.spills[tick] &= ~(u32(1) << lane) }
  @lost[lane] += F32(drops)
  if @lost[lane] >= F32(physics.served) {
    (@lost[lane], @last_drops[lane]) = (F32.infinity(), @ticks + tick + 1)
    @empty |= u32(1) << lane
  }
}

inline fn drops_over(head: F64) -> F64 {
  if head > 0.0 { max((head * head.sqrt()).floor(), 1.0) } else { 0.0 }
}

simd fn Soups.calm_down(edit self) {
  calm_axis(edit @now.east, edit @before.east)
  calm_axis(edit @now.north, edit @before.north)
}

inline fn calm_axis(edit now: Wide, edit before: Wide) {
  for k in 0..lanes {
    is_calm = now[k].abs() + before[k].abs() < negligible
    now[k] = if is_calm { 0.0 } else { now[k] }
    before[k] = if is_calm { 0.0 } else { before[k] }
  }
}

inline fn Soups.slosh_squared(self, physics: Physics, lane: Lane) -> F64 {
  physics.size_squared(@now.east[lane], @before.east[lane])
    + physics.size_squared(@now.north[lane], @before.north[lane])
}

pub inline fn Soups.slosh(self, physics: Physics, lane: Lane) -> F64 {
  @slosh_squared(physics, lane).sqrt()
}

pub inline fn Soups.headroom(self, physics: Physics, lane: Lane) -> F64 {
  physics.headroom(@lost[lane])
}

// Whether it's certain that no lane can spill without another jolt.
pub simd fn Soups.have_settled(self, physics: Physics) -> Bool {
  masks.bitmask_x32(k => @slosh_squared(physics, k) > @safe_squared(physics, k)) == 0
}

// The tick in which the bowl lost its last drop, counting from 1, or none if it has soup left.
pub inline fn Soups.emptied_in(self, lane: Lane) -> Size? {
  if (@empty >> lane) & 1 == 1 { @last_drops[lane] } else { none }
}

// In microliters.
pub inline fn Soups.lost_in(self, physics: Physics, lane: Lane) -> Size {
  if @emptied_in(lane) is not none { return physics.served }
  @lost[lane].to_int(0, physics.served - 1) else panic("a bowl that isn't empty has soup left")
}

// Calls `visit` for each lane whose bit is set.
pub inline fn each_lane(mask: u32, visit: fn(Lane)) {
  var left = mask
  while left != 0 {
    visit(left.trailing_zeros())
    left &= left - 1
  }
}
