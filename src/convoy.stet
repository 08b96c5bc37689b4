// Runs trips side by side, one in each lane, with a raw and a shaped robot for each.
//
// The soup only feels changes of velocity, and the changes of a convolution are the convolution of
// the changes. So this shaper's history is just the joystick's changes. Time passes in stretches of
// one gap, which makes a stretch's three impulses the changes from the latest three stretches.
import masks
import ./batch { Batch }
import ./chart { Scale }
import ./joysticks { Joysticks, Plan, never_due }
import ./motion { fine }
import ./outcome { Outcome, Score }
import ./shaper { Impulses }
import ./soups { Changes, Lane, Physics, Soups, Stretch, each_lane, lanes }
import ./strips { Ruler, Strips }
import ./trip { Setup }

// One robot in each lane.
type Robots {
  soups: Soups = Soups(),
  // The slosh at each one's last stop.
  slosh_left: [F64; lanes] = [0.0; lanes],
}

pub type Convoy {
  stretch: Stretch,
  raw_strips: Strips = Strips(),
  shaped_strips: Strips = Strips(),
  is_charted: Bool,
  physics: Physics,
  impulses: Impulses,
  // What a wave's size is divided by over each number of ticks, up to a gap.
  fades: List<F64>,
  // The changes in this stretch and the two before it, as a ring.
  history: [Changes; 3] = [Changes(); 3],
}

pub fn Convoy.new(setup: Setup, is_charted: Bool) -> Convoy {
  (physics, impulses) = (Physics(setup.bowl), setup.impulses())
  fades = List.filled_by(impulses.gap + 1, ticks => (physics.decay * F64(ticks)).exp())
  Convoy { stretch: Stretch(impulses.gap), is_charted, physics, impulses, fades }
}

// Makes up to a trip for each lane, and puts each outcome at its trip's place in `outcomes`.
// Returns a bit for each lane that was too close to call, whose outcome has yet to be worked out.
// It's not a `simd fn`, so that those that it calls aren't inlined, and each has every register.
pub fn Convoy.run(edit self, batch: Batch, plans: [Plan], edit outcomes: [Outcome]) -> u32 {
  require plans.size <= lanes
  proved require every plan in plans { plan.fits(batch) }
  claim never allocates

  gap = @impulses.gap
  var stops = [never_due; lanes], last_tick = 0, ruler = Ruler()
  for lane, plan in plans {
    if plan.last_stop > 0 { stops[lane] = i32(plan.last_stop) }
    last_tick = max(last_tick, plan.last_stop + @impulses.span())
    if @is_charted { ruler.begin(lane, Scale(@impulses, plan.ticks)) }
  }

  @raw_strips.clear()
  @shaped_strips.clear()
  for edit changes in @history { changes.clear() }
  var joysticks = Joysticks(batch, plans), raw = Robots {}, shaped = Robots {}
  var now: Size = 0, latest = 0, earlier = 1, earliest = 2
  while now <= last_tick
      or not ruler.is_done()
      or not (raw.soups.have_settled(@physics) and shaped.soups.have_settled(@physics)) {
    invariant joysticks.are_at(batch, plans, now)

    (latest, earlier, earliest) = (earliest, latest, earlier)
    joysticks.fade_stir(F32(1.0 / @fades[gap]))
    joysticks.read(batch, proof_only(plans), now, gap, edit @history[latest])

    // Nothing more can happen to bowls that are all empty. A change's stir fades from the start of
    // its stretch, but its jolt can come one stretch after that, or three for the shaped robot.
    if raw.soups.empty.count_ones() < plans.size {
      @add_impulse(latest, fine)
      raw.soups.run(@physics, edit @stretch, k => F64(joysticks.stir[k]) * @fades[gap])
      if @is_charted { @raw_strips.watch(@stretch, ruler, now) }
    }

    if shaped.soups.empty.count_ones() < plans.size {
      @add_impulse(latest, @impulses.first)
      @add_impulse(earlier, @impulses.middle)
      @add_impulse(earliest, @impulses.last)
      shaped.soups.run(@physics, edit @stretch, k => {
        3.0 * F64(joysticks.stir[k]) * @fades[gap].powi(3)
      })

      if @is_charted { @shaped_strips.watch(@stretch, ruler, now) }
    }

    ruler.each_ended_bar(now, gap, (lane, bar, tick) => {
      @raw_strips.end_bar(lane, bar, tick)
      @shaped_strips.end_bar(lane, bar, tick)
    })

    now += gap
    @note_stops(edit raw, stops, now)
    @note_stops(edit shaped, stops, now - @impulses.span())
  }

  var doubtful = raw.soups.doubtful | shaped.soups.doubtful
  for lane, plan in plans {
    if not @finish(edit outcomes[plan.trip], plan, raw, shaped, lane) { doubtful |= u32(1) << lane }
  }

  doubtful
}

// Jolts the bowls by a share of one stretch's changes. A `weight` of `fine` stands for all of each.
inline fn Convoy.add_impulse(edit self, slot: Int, weight: Int) {
  kick = @physics.kick * F64(weight) / F64(fine)
  for change in @history[slot].all() { @stretch.jolt(change, kick) }
}

// Notes the slosh of the robots that stopped in the stretch before `end`. It has only faded since.
simd fn Convoy.note_stops(self, edit robots: Robots, stops: [i32; lanes], end: Int) {
  (from, to) = (i32(end - @impulses.gap), i32(end))
  each_lane(masks.bitmask_x32(k => (from <= stops[k]) & (stops[k] < to)), lane => {
    robots.slosh_left[lane] = robots.soups.slosh(@physics, lane) * @fades[end - stops[lane]]
  })
}

// Returns false if the outcome is too close to call.
inline fn Convoy.finish(
  self,
  edit made: Outcome,
  plan: Plan,
  raw: Robots,
  shaped: Robots,
  lane: Lane,
) -> Bool {
  last_impulse = plan.last_stop + @impulses.span()
  shaped_stop = if plan.last_stop == 0 { 0 } else { last_impulse }
  (raw_score, raw_end) = @score(raw, lane, plan.last_stop) else return false
  (shaped_score, shaped_end) = @score(shaped, lane, shaped_stop) else return false
  made.ticks = max(max(plan.ticks, last_impulse + 1), max(raw_end, shaped_end))
  (made.position, made.raw, made.shaped) = (plan.position, raw_score, shaped_score)
  if not @is_charted { return true }

  scale = Scale(@impulses, plan.ticks)
  @raw_strips.draw(edit made.raw_bars, lane, scale, @physics, raw.soups.emptied_in(lane))
    and @shaped_strips.draw(
      edit made.shaped_bars,
      lane,
      scale,
      @physics,
      shaped.soups.emptied_in(lane),
    )
}

// Returns a robot's score, and the tick after which it can't spill. That's when its bowl is empty,
// or its slosh has faded to its final headroom, which it can't do before its last spill.
inline fn Convoy.score(self, robots: Robots, lane: Lane, travel_ticks: Size) -> (Score, Size)? {
  lost = robots.soups.lost_in(@physics, lane)
  if robots.soups.emptied_in(lane) is some(tick) {
    return (Score { travel_ticks, lost, slosh_left: none }, tick)
  }

  (slosh, error) = (robots.slosh_left[lane], @physics.max_error())
  hundredth = 100.0 / @physics.millimeter
  slosh_left = try sure_floor(slosh * hundredth + 0.5, error * hundredth)
  score = Score { travel_ticks, lost, slosh_left }

  headroom = robots.soups.headroom(@physics, lane)
  if slosh + error <= headroom { return (score, 0) }
  fading = (slosh / headroom).ln() / @physics.decay
  (score, travel_ticks + try sure_floor(fading + 1.0, 2.0 * error / headroom / @physics.decay))
}

// Rounds a positive number down, unless an error of this size could change the result.
inline fn sure_floor(number: F64, error: F64) -> Size? {
  whole = (number - error).floor()
  if whole == (number + error).floor() { whole.to_int(0, 1 << 52) } else { none }
}
