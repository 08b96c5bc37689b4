// Runs trips side by side, one in each lane, with a raw and a shaped robot for each.
//
// The soup only feels changes of velocity, and the changes of a convolution are the convolution of
// the changes. So this shaper's history is just the joystick's changes. Time passes in stretches of
// one gap, which makes a stretch's three impulses the changes from the latest three stretches.
part convoy_spec

import masks
import ./batch { Batch }
import ./chart { Scale }
import ./course { Steering }
import ./joysticks { Joysticks, Plan, are_the_changes, moves_in, never_due }
import ./motion { Move, fine }
import ./outcome { Outcome, Score }
import ./shaper { Axis, Impulses }
import ./soups { Change, Changes, Kick, Lane, Physics, Soups, Stretch, each_lane, lanes }
import ./strips { Ruler, Strips }
import ./trip { Setup }

// How much a robot's soup is stirred by each change of its joystick.
type Stirring { scale: F64 }

// At least the count of one robot's jolts, with each faded by its age as a wave would be.
inline fn Stirring.of(self, joysticks: Joysticks, lane: Lane) -> F64 {
  F64(joysticks.stir[lane]) * @scale
}

// One robot in each lane.
type Robots {
  soups: Soups = Soups(),
  // The slosh at each one's last stop.
  slosh_left: [F64; lanes] = [0.0; lanes],
  stirring: Stirring,
  steering: ProofOnly<Steering>,
}

// Whether there's any soup left in these lanes.
inline fn Robots.have_soup(self, in_use: u32) -> Bool { in_use & ~@soups.empty != 0 }

// Carries the soups through a stretch, once it has their jolts.
inline fn Robots.carry(
  edit self,
  physics: Physics,
  edit stretch: Stretch,
  joysticks: Joysticks,
  batch: Batch,
  plans: ProofOnly<List<Plan>>,
) {
  // In every lane and tick, a soup's jolt is the change in its own robot's velocity.
  proved require has_jolts(stretch, physics.kick, @steering, batch, plans, @soups.ticks)
  claim stretch.ticks == old stretch.ticks and stretch.is_clear()
  claim @soups.ticks == old @soups.ticks + stretch.ticks and @steering == old @steering

  @soups.run(physics, edit stretch, lane => @stirring.of(joysticks, lane))
}

// How far a convoy has got with its trips.
type Progress {
  joysticks: Joysticks,
  ruler: Ruler,
  raw: Robots,
  shaped: Robots,
  // When each raw robot last stops, and when the last shaped one does.
  stops: [i32; lanes],
  last_tick: Int,
  // A bit for each lane that has a trip.
  in_use: u32,
  now: Size = 0,
  // The history's slot for the latest stretch.
  latest: Slot = 0,
}

type Slot = Int where 0 <= it < 3

inline fn slot_after(slot: Slot) -> Slot {
  if slot == 2 { 0 } else { slot + 1 }
}

inline fn Progress.is_over(self, physics: Physics) -> Bool {
  @now > @last_tick
    and @ruler.is_done()
    and @raw.soups.have_settled(physics)
    and @shaped.soups.have_settled(physics)
}

pub type Convoy {
  stretch: Stretch,
  raw_strips: Strips = Strips(),
  shaped_strips: Strips = Strips(),
  is_charted: Bool,
  pub readonly physics: Physics,
  // The last impulse is what stops a shaped robot, so it can't be nothing.
  pub readonly impulses: Impulses where it.last > 0,
  // What a wave's size is divided by over each number of ticks, up to a gap.
  fades: List<F64>,
  // The changes in this stretch and the two before it, as a ring.
  history: [Changes; 3] = [Changes(); 3],
}
  claim @stretch.ticks == @impulses.gap and @stretch.is_clear()

pub fn Convoy.new(setup: Setup, is_charted: Bool) -> Convoy {
  claim result.impulses == setup.impulses() and result.physics.served == setup.bowl.serving()

  (physics, impulses) = (Physics(setup.bowl), setup.impulses())
  fades = List.filled_by(impulses.gap + 1, ticks => (physics.decay * F64(ticks)).exp())
  Convoy { stretch: Stretch(impulses.gap), is_charted, physics, impulses, fades }
}

// Makes up to a trip for each lane, and puts each outcome at its trip's place in `outcomes`.
// Returns a bit for each lane that was too close to call, whose outcome has yet to be worked out.
// It's not a `simd fn`, so that those that it calls aren't inlined, and each has every register.
pub fn Convoy.run(edit self, batch: Batch, plans: [Plan], edit outcomes: [Outcome]) -> u32 {
  require plans.size <= lanes
  proved require every plan in plans { plan.fits(batch) }
  claim never allocates
  claim never uses Soups.run except [Robots.carry]
  claim @has_same_setup(old self) and outcomes.size == old outcomes.size

  // Each outcome that it's sure of is true to its trip, and it spoils none that was.
  claim every lane, plan in plans {
    has_bit32(result, lane) or @is_true(batch, outcomes, plan.trip)
  }

  claim @spoils_none(batch, old outcomes, outcomes)

  var progress = @set_off(batch, plans)
  while not progress.is_over(@physics) {
    // The history has the changes of the last two stretches, and the soups have kept up.
    invariant @is_under_way(progress, batch, plans)

    @pass_stretch(edit progress, batch, proof_only(plans))
  }

  var doubtful = progress.raw.soups.doubtful | progress.shaped.soups.doubtful
  for lane, plan in plans {
    invariant @spoils_none(batch, old outcomes, outcomes)

    is_sure = @finish(edit outcomes[plan.trip], batch, plan, progress.raw, progress.shaped, lane)
    if not is_sure { doubtful |= u32(1) << lane }
  }

  doubtful
}

inline fn Convoy.set_off(edit self, batch: Batch, plans: [Plan]) -> Progress {
  proved require every plan in plans { plan.fits(batch) }
  claim @has_same_setup(old self) and @is_under_way(result, batch, plans)

  var stops = [never_due; lanes], last_tick = 0, ruler = Ruler(), in_use: u32 = 0
  for lane, plan in plans {
    invariant waits_for(plans[..lane], @impulses, in_use, last_tick)

    in_use |= u32(1) << lane
    if plan.last_stop > 0 { stops[lane] = i32(plan.last_stop) }
    last_tick = max(last_tick, plan.last_stop + @impulses.span())
    if @is_charted { ruler.begin(lane, Scale(@impulses, plan.ticks)) }
  }

  @raw_strips.clear()
  @shaped_strips.clear()
  for slot in 0..3 { @history[slot].clear() }
  prove every slot in 0..3 { @history[slot].all().size == 0 }

  // A change's stir fades from the start of its stretch, but its jolt can come one stretch after
  // that. For the shaped robot, it makes three jolts, up to three stretches after.
  fade = @fades[@impulses.gap]
  raw = Robots { stirring: Stirring { scale: fade }, steering: proof_only(:raw) }
  shaped = Robots {
    stirring: Stirring { scale: 3.0 * fade.powi(3) },
    steering: proof_only(:shaped(@impulses)),
  }

  Progress { joysticks: Joysticks(batch, plans), ruler, raw, shaped, stops, last_tick, in_use }
}

inline fn Convoy.pass_stretch(
  edit self,
  edit progress: Progress,
  batch: Batch,
  plans: ProofOnly<List<Plan>>,
) {
  proved require @is_under_way(progress, batch, plans)
  claim @has_same_setup(old self) and @is_under_way(progress, batch, plans)

  (gap, now, earlier) = (@impulses.gap, progress.now, progress.latest)
  latest = slot_after(earlier)
  earliest = slot_after(latest)
  progress.joysticks.fade_stir(F32(1.0 / @fades[gap]))
  progress.joysticks.read(batch, plans, now, gap, edit @history[latest])

  // Nothing more can happen to bowls that are all empty.
  if progress.raw.have_soup(progress.in_use) {
    spec clear = @stretch
    @stretch.add_impulse(@history[latest], @physics, fine)
    proof raw_jolts_are_right(
      clear,
      @stretch,
      @physics.kick,
      @history[latest].all(),
      batch,
      plans,
      now,
    )
    progress.raw.carry(@physics, edit @stretch, progress.joysticks, batch, plans)
    if @is_charted { @raw_strips.watch(@stretch, progress.ruler, now) }
  }

  if progress.shaped.have_soup(progress.in_use) {
    spec clear = @stretch
    @stretch.add_impulse(@history[latest], @physics, @impulses.first)
    spec once = @stretch
    @stretch.add_impulse(@history[earlier], @physics, @impulses.middle)
    spec twice = @stretch
    @stretch.add_impulse(@history[earliest], @physics, @impulses.last)
    proof shaped_jolts_are_right(
      [clear, once, twice, @stretch],
      @physics.kick,
      @impulses,
      [@history[latest], @history[earlier], @history[earliest]],
      batch,
      plans,
      now,
    )
    progress.shaped.carry(@physics, edit @stretch, progress.joysticks, batch, plans)
    if @is_charted { @shaped_strips.watch(@stretch, progress.ruler, now) }
  }

  progress.ruler.each_ended_bar(now, gap, (lane, bar, tick) => {
    @raw_strips.end_bar(lane, bar, tick)
    @shaped_strips.end_bar(lane, bar, tick)
  })

  (progress.now, progress.latest) = (now + gap, latest)
  @note_stops(edit progress.raw, progress.stops, progress.now)
  @note_stops(edit progress.shaped, progress.stops, progress.now - @impulses.span())
}

// Notes the slosh of the robots that stopped in the stretch before `end`. It has only faded since.
simd fn Convoy.note_stops(self, edit robots: Robots, stops: [i32; lanes], end: Int) {
  (from, to) = (i32(end - @impulses.gap), i32(end))
  each_lane(masks.bitmask_x32(k => (from <= stops[k]) & (stops[k] < to)), lane => {
    robots.slosh_left[lane] = robots.soups.slosh(@physics, lane) * @fades[end - stops[lane]]
  })
}

// Returns false if the outcome is too close to call.
inline fn Convoy.finish(
  self,
  edit made: Outcome,
  batch: Batch,
  plan: Plan,
  raw: Robots,
  shaped: Robots,
  lane: Lane,
) -> Bool {
  proved require plan.fits(batch)
  spec moves = batch.moves_of(plan.trip)

  // Each soup has been carried past its robot's last jolt, unless it was gone before that.
  proved require raw.steering is :raw and raw.have_passed(lane, plan.last_stop)
  proved require shaped.steering == :shaped(@impulses)
    and shaped.have_passed(lane, plan.last_stop + 2 * @impulses.gap)
  claim made.is_true_to(moves, @impulses, @physics.served) or (not result and made == old made)

  proof course.shaped_stops_after(@impulses, moves, plan.last_stop)
  last_impulse = plan.last_stop + @impulses.span()
  shaped_stop = if plan.last_stop == 0 { 0 } else { last_impulse }
  (raw_score, raw_end) = @score(raw, lane, plan.last_stop) else return false
  (shaped_score, shaped_end) = @score(shaped, lane, shaped_stop) else return false
  made.ticks = max(max(plan.ticks, last_impulse + 1), max(raw_end, shaped_end))
  (made.position, made.raw, made.shaped) = (plan.position, raw_score, shaped_score)
  if not @is_charted { return true }

  scale = Scale(@impulses, plan.ticks)
  @raw_strips.draw(edit made.raw_bars, lane, scale, @physics, raw.soups.emptied_in(lane))
    and @shaped_strips.draw(
      edit made.shaped_bars,
      lane,
      scale,
      @physics,
      shaped.soups.emptied_in(lane),
    )
}

// Returns a robot's score, and the tick after which it can't spill. That's when its bowl is empty,
// or its slosh has faded to its final headroom, which it can't do before its last spill.
inline fn Convoy.score(self, robots: Robots, lane: Lane, travel_ticks: Size) -> (Score, Size)? {
  lost = robots.soups.lost_in(@physics, lane)
  if robots.soups.emptied_in(lane) is some(tick) {
    return (Score { travel_ticks, lost, slosh_left: none }, tick)
  }

  (slosh, error) = (robots.slosh_left[lane], @physics.max_error())
  hundredth = 100.0 / @physics.millimeter
  slosh_left = try sure_floor(slosh * hundredth + 0.5, error * hundredth)
  score = Score { travel_ticks, lost, slosh_left }

  headroom = robots.soups.headroom(@physics, lane)
  if slosh + error <= headroom { return (score, 0) }
  fading = (slosh / headroom).ln() / @physics.decay
  (score, travel_ticks + try sure_floor(fading + 1.0, 2.0 * error / headroom / @physics.decay))
}

// Rounds a positive number down, unless an error of this size could change the result.
inline fn sure_floor(number: F64, error: F64) -> Size? {
  whole = (number - error).floor()
  if whole == (number + error).floor() { whole.to_int(0, 1 << 52) } else { none }
}
