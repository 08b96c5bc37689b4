// One trip, made by two robots that get the same commands: one raw, and one through the shaper.
part trip_spec

import ./bowl { Bowl, Soup }
import ./course { Steering, command_at, destination, duration }
import ./motion { Command, Move, Position, Velocity, fine, ticks_per_second }
import ./shaper { Impulses, Shaper, ago, backlog }

// The period that the shaper is built for, as a percentage of the bowl's real one.
pub type Tuning = Int where 50 <= it <= 200

pub data Setup { bowl: Bowl = :bowl, tuning: Tuning = 100 }

pub fn Setup.impulses(self) -> Impulses {
  half_period = @bowl.period() / 2.0
  ticks = (half_period * F64(ticks_per_second * @tuning) / 100.0).round()
  gap = ticks.to_int() else panic("every bowl has a period")
  Impulses(gap, @bowl.fade(half_period))
}

pub type Robot {
  pub readonly soup: Soup,
  pub readonly position: Position,
  pub readonly velocity: Velocity = Velocity {},
  // The ticks from the start of the trip to its latest stop, and the slosh at that moment, in mm.
  pub readonly travel_ticks: Size = 0,
  pub readonly slosh_left: F64 = 0.0,
}

pub fn Robot.is_moving(self) -> Bool { @velocity != Velocity {} }

// The wheels follow their orders exactly and at once.
inline fn Robot.drive(edit self, velocity: Velocity, tick: Size) {
  if velocity != @velocity {
    @soup.jolt(
      F64(velocity.east - @velocity.east) / F64(fine),
      F64(velocity.north - @velocity.north) / F64(fine),
    )
    @velocity = velocity
    if not @is_moving() { (@travel_ticks, @slosh_left) = (tick, @soup.slosh()) }
  }

  @position = @position.after_tick(velocity)
  @soup.advance()
}

pub type Trip {
  pub readonly raw: Robot,
  pub readonly shaped: Robot,
  pub readonly ticks: Size = 0,
  shaper: Shaper,
}
  // The shaped robot trails the raw one by just what the shaper still has to send.
  claim @raw.position.east - @shaped.position.east
    == backlog(@shaper.impulses, @shaper.commands, :east)
  claim @raw.position.north - @shaped.position.north
    == backlog(@shaper.impulses, @shaper.commands, :north)

  // One robot drives at the latest command's velocity, and the other at the shaper's.
  claim @shaper.commands.size == @ticks
  claim @raw.velocity == ago(@shaper.commands, 1).velocity()
  claim @shaped.velocity.east == shaper.convolution(@shaper.impulses, @shaper.commands, :east)
  claim @shaped.velocity.north == shaper.convolution(@shaper.impulses, @shaper.commands, :north)
  claim @raw.travel_ticks <= @ticks and @shaped.travel_ticks <= @ticks

  // While the raw robot stands still, every command since it stopped has been a stop.
  claim if not @raw.is_moving() {
    every back in 1..=@ticks - @raw.travel_ticks { ago(@shaper.commands, back) == motion.stop }
  }

// Both robots start at rest, each with a fresh bowl.
pub fn Trip.new(setup: Setup, start: Position) -> Trip {
  proof shaper.backlog_drains(setup.impulses(), [])
  robot = Robot { soup: Soup(setup.bowl), position: start }
  Trip { raw: robot, shaped: robot, shaper: Shaper(setup.impulses()) }
}

pub inline fn Trip.tick(edit self, command: Command) {
  // One robot drives at the commanded velocity, and the other at the shaper's.
  claim @shaper.commands == old @shaper.commands + [command]
  claim @raw.velocity.east == fine * command.east and @raw.velocity.north == fine * command.north
  claim @shaped.velocity.east == shaper.convolution(@shaper.impulses, @shaper.commands, :east)
  claim @shaped.velocity.north == shaper.convolution(@shaper.impulses, @shaper.commands, :north)

  // Each robot moves by its velocity.
  claim @raw.position == (old @raw.position).after_tick(@raw.velocity)
  claim @shaped.position == (old @shaped.position).after_tick(@shaped.velocity)

  // Each soup is jolted by the change in its own robot's velocity, and then a tick passes.
  claim identical(@raw.soup, carried(old @raw.soup, old @raw.velocity, @raw.velocity))
  claim identical(@shaped.soup, carried(old @shaped.soup, old @shaped.velocity, @shaped.velocity))
  claim @is_a_tick_after(old self)

  proof shaper.nothing_is_dropped(@shaper.impulses, @shaper.commands, command, :east)
  proof shaper.nothing_is_dropped(@shaper.impulses, @shaper.commands, command, :north)
  @raw.drive(command.velocity(), @ticks)
  @shaped.drive(@shaper.shape(command), @ticks)
  @ticks += 1
}

// Whether both robots have stopped, with no command left in the shaper. The shaped robot can also
// stand still between two impulses, so its own velocity doesn't tell.
pub fn Trip.is_at_rest(self) -> Bool {
  claim if result { @shaped.position == @raw.position }
  claim if result { not @raw.is_moving() and not @shaped.is_moving() }

  not @raw.is_moving() and @ticks > @raw.travel_ticks + @shaper.impulses.span()
}

// Soup can go on spilling after a robot stops, and that counts toward the trip.
pub fn Trip.is_over(self) -> Bool {
  @is_at_rest() and not @raw.soup.may_spill() and not @shaped.soup.may_spill()
}

// Makes the moves, and then lets go of the joystick until the trip is over. Calls `watch` after
// each tick.
pub inline fn Trip.run<E>(edit self, moves: [Move], watch: fn(Trip) fails E) {
  // Both robots have stopped, at the spot where the moves lead.
  claim if succeeds { not @raw.is_moving() and not @shaped.is_moving() }
  claim if succeeds { @shaped.position == @raw.position }
  claim if succeeds {
    @raw.position.east == old @raw.position.east + destination(moves, :east)
      and @raw.position.north == old @raw.position.north + destination(moves, :north)
  }

  // A new trip gets each tick's command from the moves, and notes when each robot last stops.
  claim if succeeds and old @ticks == 0 { @follows(moves) and @has_timed_stops(moves) }
  claim @has_same_gear(old self)

  for index, move in moves {
    invariant @has_same_gear(old self) and @ticks == old @ticks + duration(moves[..index])
    invariant @raw.position.east == old @raw.position.east + destination(moves[..index], :east)
    invariant @raw.position.north == old @raw.position.north + destination(moves[..index], :north)
    invariant if old @ticks == 0 { @follows(moves) }

    spec start = self
    for tick in 0..move.ticks {
      invariant @has_same_gear(old self) and @ticks == start.ticks + tick
      invariant @raw.position.east == start.raw.position.east + fine * tick * move.command.east
      invariant @raw.position.north == start.raw.position.north + fine * tick * move.command.north

      // A new trip is on its course at every tick, which is what `watch` sees.
      invariant if old @ticks == 0 { @follows(moves) }

      spec earlier = self
      @tick(move.command)
      prove if old @ticks == 0 { @follows(moves) } by {
        course.during_move(moves, index, earlier.ticks)
        keeps_following(earlier, self, moves)
      }

      watch(self)
    }
  }

  spec released = self
  while not @is_over() {
    invariant @has_same_gear(old self) and @ticks >= released.ticks
    invariant if old @ticks == 0 { @follows(moves) }

    spec earlier = self
    @tick(motion.stop)
    prove if old @ticks == 0 { @follows(moves) } by {
      // The course calls for a stop from here on.
      course.after_moves(moves, earlier.ticks)
      keeps_following(earlier, self, moves)
    }

    watch(self)
  }

  prove if old @ticks == 0 { @has_timed_stops(moves) } by { stays_at_rest(self, moves) }
}
