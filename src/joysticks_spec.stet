// The terms of the joysticks' claims, and the lemmas that prove them. None of this is compiled.
part of joysticks

// Whether a plan tells the truth about its trip.
pub spec fn Plan.fits(self, batch: Batch) -> Bool {
  @trip < batch.trips()
    and @ticks == duration(batch.moves_of(@trip))
    and course.leads_to(batch.moves_of(@trip), @position)
    and course.stops_after(:raw, batch.moves_of(@trip), @last_stop)
}

// A lane with no trip has no moves.
pub spec fn moves_in(batch: Batch, plans: [Plan], lane: Int) -> [Move] {
  if plans.get(lane) is some(plan) and plan.trip < batch.trips() {
    batch.moves_of(plan.trip)
  } else {
    []
  }
}

// Whether these are all of the joysticks' changes in the stretch that begins at `now`, and no more.
pub spec fn are_the_changes(
  changes: [Change],
  batch: Batch,
  plans: [Plan],
  now: Int,
  ticks: Int,
) -> Bool {
  every lane in 0..lanes {
    every tick in 0..ticks {
      has_change(changes, moves_in(batch, plans, lane), lane, now, tick)
    }
  }
}

pub spec fn has_change(changes: [Change], trip: [Move], lane: Int, now: Int, tick: Int) -> Bool {
  come_to(amounts(changes, slot_of(tick, lane, :east)), nudge(trip, now + tick, :east))
    and come_to(amounts(changes, slot_of(tick, lane, :north)), nudge(trip, now + tick, :north))
}

spec fn has_nothing(changes: [Change], lane: Int, tick: Int) -> Bool {
  amounts(changes, slot_of(tick, lane, :east)).size == 0
    and amounts(changes, slot_of(tick, lane, :north)).size == 0
}

// Whether every lane has played its trip up to `now`.
pub spec fn Joysticks.are_at(self, batch: Batch, plans: [Plan], now: Int) -> Bool {
  every lane in 0..lanes { @lane_is_at(batch, moves_in(batch, plans, lane), lane, now) }
}

spec fn Joysticks.lane_is_at(self, batch: Batch, trip: [Move], lane: Lane, now: Int) -> Bool {
  @cursors[lane].is_at(batch.all_moves(), trip, @due[lane], now)
}

// The cursor's command has held since before `now`, and its moves take over when they're `due`.
spec fn Cursor.is_at(self, moves: [Move], trip: [Move], due: Int, now: Int) -> Bool {
  @next <= @end <= moves.size
    and 0 <= now <= due
    and (every tick in now - 1..due { command_at(trip, tick) == @command })
    and every tick in due..never_due {
      command_at(trip, tick) == command_at(moves[@next..@end], tick - due)
    }
}

spec fn is_same_course(a: [Move], b: [Move]) -> Bool {
  every tick in 0..never_due { command_at(a, tick) == command_at(b, tick) }
}

// Partway through a stretch, `changes` has just those of the lane's changes that are before `due`.
spec fn Joysticks.has_read(
  self,
  batch: Batch,
  trip: [Move],
  lane: Lane,
  now: Int,
  ticks: Int,
  changes: [Change],
) -> Bool {
  due = @due[lane]
  now <= due
    and @lane_is_at(batch, trip, lane, min(Int(due), now + ticks))
    and every tick in 0..ticks {
      if now + tick < due {
        has_change(changes, trip, lane, now, tick)
      } else {
        has_nothing(changes, lane, tick)
      }
    }
}

// Whether one lane has gone on to its next move, and `change` is the step from the last one.
spec fn Joysticks.has_changed(
  self,
  earlier: Joysticks,
  lane: Lane,
  moves: [Move],
  now: Int,
  change: Change,
) -> Bool {
  (was, cursor, start) = (earlier.cursors[lane], @cursors[lane], Int(earlier.due[lane]))
  (every k in 0..lanes {
    k == lane or (@cursors[k] == earlier.cursors[k] and @due[k] == earlier.due[k])
  })
    and change.slot == slot_of(start - now, lane, :east)
    and identical(change.east, F64(cursor.command.east - was.command.east))
    and identical(change.north, F64(cursor.command.north - was.command.north))
    and was.next <= was.end <= moves.size
    and cursor.next <= cursor.end <= moves.size
    and (start < @due[lane] or start == never_due)
    and (every tick in start..@due[lane] {
      command_at(moves[was.next..was.end], tick - start) == cursor.command
    })
    and every tick in @due[lane]..never_due {
      command_at(moves[was.next..was.end], tick - start)
        == command_at(moves[cursor.next..cursor.end], tick - @due[lane])
    }
}

proof fn reads_on(
  earlier: Joysticks,
  later: Joysticks,
  batch: Batch,
  trip: [Move],
  lane: Lane,
  now: Int,
  ticks: Ticks,
  changes: [Change],
  changed: Lane,
  change: Change,
) {
  require now <= earlier.due[changed] < now + ticks <= never_due
  require earlier.has_read(batch, trip, lane, now, ticks, changes)
  require later.has_changed(earlier, changed, batch.all_moves(), now, change)
  claim later.has_read(batch, trip, lane, now, ticks, changes + [change])
}
