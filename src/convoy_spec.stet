// The terms of a convoy's claims, and the lemmas that prove them. None of this is compiled.
part of convoy

// Whether the stretch that begins at `now` has the jolts that each lane's course calls for.
spec fn has_jolts(
  stretch: Stretch,
  kick: F64,
  steering: Steering,
  batch: Batch,
  plans: [Plan],
  now: Int,
) -> Bool {
  every lane in 0..lanes {
    every tick in 0..stretch.ticks {
      has_jolt(stretch, kick, steering, moves_in(batch, plans, lane), lane, now, tick, :east)
        and has_jolt(stretch, kick, steering, moves_in(batch, plans, lane), lane, now, tick, :north)
    }
  }
}

spec fn has_jolt(
  stretch: Stretch,
  kick: F64,
  steering: Steering,
  trip: [Move],
  lane: Int,
  now: Int,
  tick: Int,
  axis: Axis,
) -> Bool {
  stretch.jolts.get(soups.slot_of(tick, lane, axis)) is some(jolt)
    and soups.is_jolt_for(jolt, kick, course.jolt(steering, trip, now + tick, axis))
}

// Whether the soups have been through every tick so far, or else are all gone.
spec fn Robots.keep_up(self, progress: Progress) -> Bool {
  @soups.ticks == progress.now or not @have_soup(progress.in_use)
}

spec fn Robots.have_passed(self, lane: Lane, tick: Int) -> Bool {
  @soups.ticks > tick or has_bit32(@soups.empty, lane)
}

// Whether each of these trips has its lane in use, and its last impulse by `last_tick`.
spec fn waits_for(plans: [Plan], impulses: Impulses, in_use: u32, last_tick: Int) -> Bool {
  plans.size <= lanes and every lane, plan in plans {
    has_bit32(in_use, lane) and plan.last_stop + 2 * impulses.gap <= last_tick
  }
}

pub spec fn Convoy.has_same_setup(self, other: Convoy) -> Bool {
  @impulses == other.impulses and @physics.served == other.physics.served
}

// Whether the outcome at a trip's place is true to that trip.
pub spec fn Convoy.is_true(self, batch: Batch, outcomes: [Outcome], trip: Int) -> Bool {
  0 <= trip < min(batch.trips(), outcomes.size)
    and outcomes[trip].is_true_to(batch.moves_of(trip), @impulses, @physics.served)
}

pub spec fn Convoy.spoils_none(self, batch: Batch, earlier: [Outcome], later: [Outcome]) -> Bool {
  every trip in 0..batch.trips() {
    if @is_true(batch, earlier, trip) { @is_true(batch, later, trip) }
  }
}

// What holds between one stretch and the next.
spec fn Convoy.is_under_way(self, progress: Progress, batch: Batch, plans: [Plan]) -> Bool {
  (gap, now) = (@impulses.gap, progress.now)
  earlier = slot_after(slot_after(progress.latest))
  progress.joysticks.are_at(batch, plans, now)
    and are_the_changes(@history[progress.latest].all(), batch, plans, now - gap, gap)
    and are_the_changes(@history[earlier].all(), batch, plans, now - 2 * gap, gap)
    and progress.raw.steering is :raw
    and progress.shaped.steering == :shaped(@impulses)
    and waits_for(plans, @impulses, progress.in_use, progress.last_tick)
    and progress.raw.keep_up(progress)
    and progress.shaped.keep_up(progress)
}

proof fn raw_jolts_are_right(
  clear: Stretch,
  stretch: Stretch,
  kick: Kick,
  changes: [Change],
  batch: Batch,
  plans: [Plan],
  now: Int,
) {
  require clear.is_clear(), stretch.is_pushed_from(clear, kick, fine, changes)
  require are_the_changes(changes, batch, plans, now, clear.ticks)
  claim has_jolts(stretch, kick, :raw, batch, plans, now)

  prove every lane in 0..lanes {
    every tick in 0..stretch.ticks {
      every axis: Axis {
        has_jolt(stretch, kick, :raw, moves_in(batch, plans, lane), lane, now, tick, axis)
      }
    }
  } by {
    spec slot = soups.slot_of(tick, lane, axis)
    spec trip = moves_in(batch, plans, lane)
    soups.one_impulse(
      clear.jolts[slot],
      kick,
      soups.amounts(changes, slot),
      course.nudge(trip, now + tick, axis),
    )
  }
}

// `steps` is the stretch before each impulse and after the last, and `history` has the latest
// first.
proof fn shaped_jolts_are_right(
  steps: [Stretch; 4],
  kick: Kick,
  impulses: Impulses,
  history: [Changes; 3],
  batch: Batch,
  plans: [Plan],
  now: Int,
) {
  spec gap = impulses.gap

  require steps[0].is_clear(), steps[0].ticks == gap
  require steps[1].is_pushed_from(steps[0], kick, impulses.first, history[0].all())
  require steps[2].is_pushed_from(steps[1], kick, impulses.middle, history[1].all())
  require steps[3].is_pushed_from(steps[2], kick, impulses.last, history[2].all())
  require are_the_changes(history[0].all(), batch, plans, now, gap)
  require are_the_changes(history[1].all(), batch, plans, now - gap, gap)
  require are_the_changes(history[2].all(), batch, plans, now - 2 * gap, gap)

  claim has_jolts(steps[3], kick, :shaped(impulses), batch, plans, now)

  prove every lane in 0..lanes {
    every tick in 0..gap {
      every axis: Axis {
        has_jolt(
          steps[3],
          kick,
          :shaped(impulses),
          moves_in(batch, plans, lane),
          lane,
          now,
          tick,
          axis,
        )
      }
    }
  } by {
    spec slot = soups.slot_of(tick, lane, axis)
    spec trip = moves_in(batch, plans, lane)

    // This is why a convoy needs only the joystick's changes.
    course.jolts_are_convolved(impulses, trip, now + tick, axis)
    soups.three_impulses(
      steps[0].jolts[slot],
      kick,
      impulses,
      soups.amounts(history[0].all(), slot),
      course.nudge(trip, now + tick, axis),
      soups.amounts(history[1].all(), slot),
      course.nudge(trip, now + tick - gap, axis),
      soups.amounts(history[2].all(), slot),
      course.nudge(trip, now + tick - 2 * gap, axis),
    )
  }
}
