// The terms of a trip's claims, and the lemmas that prove them. None of this is compiled.
part of trip

// A soup after one tick, at the start of which its robot's velocity went `from` one `to` another.
pub spec fn carried(soup: Soup, from: Velocity, to: Velocity) -> Soup {
  var after = soup
  if to != from {
    after.jolt(F64(to.east - from.east) / F64(fine), F64(to.north - from.north) / F64(fine))
  }

  after.advance()
  after
}

pub spec fn Trip.has_same_gear(self, other: Trip) -> Bool {
  @shaper.impulses == other.shaper.impulses
    and @raw.soup.served == other.raw.soup.served
    and @shaped.soup.served == other.shaped.soup.served
}

// Its travel time changes only as it stops.
spec fn Robot.notes_a_stop(self, earlier: Robot, tick: Int) -> Bool {
  @travel_ticks
    == if earlier.is_moving() and not @is_moving() { tick } else { earlier.travel_ticks }
}

pub spec fn Trip.is_a_tick_after(self, earlier: Trip) -> Bool {
  @ticks == earlier.ticks + 1
    and @has_same_gear(earlier)
    and @raw.notes_a_stop(earlier.raw, earlier.ticks)
    and @shaped.notes_a_stop(earlier.shaped, earlier.ticks)
}

// Whether its velocity, and the time of the stop that it's at, are right after this many ticks.
spec fn Robot.follows(self, steering: Steering, moves: [Move], ticks: Int) -> Bool {
  @velocity.east == course.velocity(steering, moves, ticks - 1, :east)
    and @velocity.north == course.velocity(steering, moves, ticks - 1, :north)
    and (@is_moving()
      or ((every tick in @travel_ticks..ticks { course.is_still(steering, moves, tick) })
        and (@travel_ticks == 0 or not course.is_still(steering, moves, @travel_ticks - 1))))
}

// Whether every tick so far has had the command that the moves call for.
pub spec fn Trip.follows(self, moves: [Move]) -> Bool {
  (every tick, command in @shaper.commands { command == command_at(moves, tick) })
    and @raw.follows(:raw, moves, @ticks)
    and @shaped.follows(:shaped(@shaper.impulses), moves, @ticks)
}

pub spec fn Trip.has_timed_stops(self, moves: [Move]) -> Bool {
  course.stops_after(:raw, moves, @raw.travel_ticks)
    and course.stops_after(:shaped(@shaper.impulses), moves, @shaped.travel_ticks)
}

proof fn keeps_following(earlier: Trip, now: Trip, moves: [Move]) {
  require earlier.follows(moves), now.is_a_tick_after(earlier)
  require now.shaper.commands == earlier.shaper.commands + [command_at(moves, earlier.ticks)]
  claim now.follows(moves)

  spec gap = now.shaper.impulses.gap

  // The shaper's history has the two earlier commands that the course blends.
  prove ago(now.shaper.commands, 1 + gap) == command_at(moves, earlier.ticks - gap)
  prove ago(now.shaper.commands, 1 + 2 * gap) == command_at(moves, earlier.ticks - 2 * gap)
}

proof fn stays_at_rest(trip: Trip, moves: [Move]) {
  require trip.follows(moves), trip.ticks >= duration(moves)
  require not trip.raw.is_moving(), not trip.shaped.is_moving()
  require trip.ticks > trip.raw.travel_ticks + 2 * trip.shaper.impulses.gap
  claim trip.has_timed_stops(moves)

  course.shaped_rests_later(trip.shaper.impulses, moves, trip.raw.travel_ticks)
}
