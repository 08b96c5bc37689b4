// The course that a trip's moves call for, tick by tick. The plain code and the convoys are both
// proved to follow it. None of this is compiled.
import ./motion { Command, Move, Position, fine }
import ./shaper { Axis, Impulses, along, speed_squared }

pub spec fn duration(moves: [Move]) -> Int { moves.sum(move => Int(move.ticks)) }

// Ticks count from 0. The joystick is released before the first move and after the last.
pub spec fn command_at(moves: [Move], tick: Int) -> Command {
  if tick < 0 or moves.size == 0 { return Command {} }
  if tick < moves[0].ticks {
    moves[0].command
  } else {
    command_at(moves[1..], tick - moves[0].ticks)
  }
}

pub spec fn commanded(moves: [Move], tick: Int, axis: Axis) -> Int {
  along(axis, command_at(moves, tick))
}

// How much the joystick moves at the start of a tick.
pub spec fn nudge(moves: [Move], tick: Int, axis: Axis) -> Int {
  commanded(moves, tick, axis) - commanded(moves, tick - 1, axis)
}

// What's between the joystick and a robot's wheels.
pub spec type Steering = raw | shaped(Impulses)

// The shaped robot's is the convolution of the commands with the impulses.
pub spec fn velocity(steering: Steering, moves: [Move], tick: Int, axis: Axis) -> Int {
  match steering {
    :raw => fine * commanded(moves, tick, axis)
    :shaped(impulses) => impulses.first * commanded(moves, tick, axis)
      + impulses.middle * commanded(moves, tick - impulses.gap, axis)
      + impulses.last * commanded(moves, tick - 2 * impulses.gap, axis)
  }
}

// The change in a robot's velocity at the start of a tick, which is what its soup feels.
pub spec fn jolt(steering: Steering, moves: [Move], tick: Int, axis: Axis) -> Int {
  velocity(steering, moves, tick, axis) - velocity(steering, moves, tick - 1, axis)
}

// The changes of a convolution are the convolution of the changes.
pub proof fn jolts_are_convolved(impulses: Impulses, moves: [Move], tick: Int, axis: Axis) {
  claim jolt(:shaped(impulses), moves, tick, axis)
    == impulses.first * nudge(moves, tick, axis)
      + impulses.middle * nudge(moves, tick - impulses.gap, axis)
      + impulses.last * nudge(moves, tick - 2 * impulses.gap, axis)
}

pub spec fn is_still(steering: Steering, moves: [Move], tick: Int) -> Bool {
  velocity(steering, moves, tick, :east) == 0 and velocity(steering, moves, tick, :north) == 0
}

// How far a robot gets in its first `ticks` ticks.
pub spec fn distance(steering: Steering, moves: [Move], ticks: Int, axis: Axis) -> Int {
  if ticks <= 0 { return 0 }
  distance(steering, moves, ticks - 1, axis) + velocity(steering, moves, ticks - 1, axis)
}

// Where the moves lead, which is the sum of each one's velocity times its time.
pub spec fn destination(moves: [Move], axis: Axis) -> Int {
  fine * moves.sum(move => Int(move.ticks) * along(axis, move.command))
}

pub spec fn leads_to(moves: [Move], spot: Position) -> Bool {
  spot.east == destination(moves, :east) and spot.north == destination(moves, :north)
}

// The ticks by which a robot may trail the joystick.
pub spec fn delay(steering: Steering) -> Int {
  if steering is :shaped(impulses) { 2 * impulses.gap } else { 0 }
}

// Whether the robot never moves again, once this many ticks have passed.
pub spec fn rests_from(steering: Steering, moves: [Move], start: Int) -> Bool {
  every tick in start..duration(moves) + delay(steering) { is_still(steering, moves, tick) }
}

// Whether the robot's last stop comes after just this many ticks. That's 0 if it never sets off.
pub spec fn stops_after(steering: Steering, moves: [Move], ticks: Int) -> Bool {
  rests_from(steering, moves, ticks) and (ticks == 0 or not is_still(steering, moves, ticks - 1))
}

// Once either robot has come to rest, it stays where the moves lead.
pub proof fn rests_at_destination(
  steering: Steering,
  moves: [Move],
  start: Int,
  ticks: Int,
  axis: Axis,
) {
  require rests_from(steering, moves, start), ticks >= start
  claim is_still(steering, moves, ticks)
  claim distance(steering, moves, ticks, axis) == destination(moves, axis)

  spec end = max(ticks + 1, duration(moves) + delay(steering))
  prove every tick in ticks..end { is_still(steering, moves, tick) } by {
    still_after_moves(steering, moves, tick)
  }

  goes_nowhere(steering, moves, ticks, end, axis)
  match steering {
    :raw => covers_the_moves(moves, end, axis)
    :shaped(impulses) => {
      distance_is_convolved(impulses, moves, end, axis)
      covers_the_moves(moves, end, axis)                     // The first impulse has finished,
      covers_the_moves(moves, end - impulses.gap, axis)      // and so has the middle one,
      covers_the_moves(moves, end - 2 * impulses.gap, axis)  // and the last.
    }
  }
}

// The shaped robot keeps to any speed limit that all of the moves keep to.
pub proof fn never_faster(impulses: Impulses, moves: [Move], tick: Int, limit_squared: Int) {
  require limit_squared >= 0
  require every move in moves {
    speed_squared(move.command.east, move.command.north) <= limit_squared
  }

  claim speed_squared(
    velocity(:shaped(impulses), moves, tick, :east),
    velocity(:shaped(impulses), moves, tick, :north),
  ) <= fine * fine * limit_squared

  was_commanded(moves, tick)  // The prover repeats this for the two earlier commands.
  shaper.blend_is_no_faster(
    impulses,
    command_at(moves, tick),
    command_at(moves, tick - impulses.gap),
    command_at(moves, tick - 2 * impulses.gap),
  )
}

pub proof fn shaped_rests_later(impulses: Impulses, moves: [Move], start: Int) {
  require rests_from(:raw, moves, start)
  claim rests_from(:shaped(impulses), moves, start + 2 * impulses.gap)

  prove every tick in start..duration(moves) + 2 * impulses.gap {
    command_at(moves, tick) == Command {}
  } by {
    after_moves(moves, tick)
  }
}

// The shaped robot last stops two gaps after the raw one, if they set off at all.
pub proof fn shaped_stops_after(impulses: Impulses, moves: [Move], raw_stop: Size) {
  require impulses.last > 0, stops_after(:raw, moves, raw_stop)

  spec gap = impulses.gap
  claim stops_after(:shaped(impulses), moves, if raw_stop == 0 { 0 } else { raw_stop + 2 * gap })

  shaped_rests_later(impulses, moves, raw_stop)
  prove every tick in raw_stop..max(duration(moves), raw_stop) + 2 * gap {
    command_at(moves, tick) == Command {}
  } by {
    after_moves(moves, tick)
  }

  prove command_at(moves, raw_stop + gap - 1) == Command {}
  prove command_at(moves, raw_stop + 2 * gap - 1) == Command {}
}

// The raw robot last stops at the end of the last move that takes it anywhere.
pub proof fn raw_stops_after(moves: [Move], count: Int) {
  require 0 <= count <= moves.size
  require every move in moves[count..] { move.ticks == 0 or move.command == Command {} }
  require count == 0 or (moves[count - 1].ticks > 0 and moves[count - 1].command != Command {})
  claim stops_after(:raw, moves, duration(moves[..count]))

  spec stop = duration(moves[..count])
  if count > 0 { during_move(moves, count - 1, stop - 1) }
  prove every tick in stop..duration(moves) { is_still(:raw, moves, tick) } by {
    only_waits_from(moves, count, tick)
  }
}

proof fn only_waits_from(moves: [Move], count: Int, tick: Int) {
  require 0 <= count <= moves.size, tick >= duration(moves[..count])
  require every move in moves[count..] { move.ticks == 0 or move.command == Command {} }
  claim command_at(moves, tick) == Command {}

  if moves.size > 0 and tick >= moves[0].ticks {
    only_waits_from(moves[1..], max(count - 1, 0), tick - moves[0].ticks)
  }
}

pub proof fn was_commanded(moves: [Move], tick: Int) {
  claim command_at(moves, tick) == Command {}
    or any move in moves { move.command == command_at(moves, tick) }

  if moves.size > 0 { was_commanded(moves[1..], tick - moves[0].ticks) }
}

pub proof fn during_move(moves: [Move], index: Int, tick: Int) {
  require 0 <= index < moves.size
  require 0 <= tick - duration(moves[..index]) < moves[index].ticks
  claim command_at(moves, tick) == moves[index].command

  if index > 0 { during_move(moves[1..], index - 1, tick - moves[0].ticks) }
}

pub proof fn after_moves(moves: [Move], tick: Int) {
  claim if tick >= duration(moves) { command_at(moves, tick) == Command {} }

  if moves.size > 0 { after_moves(moves[1..], tick - moves[0].ticks) }
}

proof fn still_after_moves(steering: Steering, moves: [Move], tick: Int) {
  claim if tick >= duration(moves) + delay(steering) { is_still(steering, moves, tick) }

  after_moves(moves, tick)  // The prover repeats this for the two earlier commands.
}

proof fn goes_nowhere(steering: Steering, moves: [Move], from: Int, to: Int, axis: Axis) {
  require from <= to, every tick in from..to { is_still(steering, moves, tick) }
  decreases to - from
  claim distance(steering, moves, to, axis) == distance(steering, moves, from, axis)

  if from < to { goes_nowhere(steering, moves, from, to - 1, axis) }
}

proof fn distance_is_convolved(impulses: Impulses, moves: [Move], ticks: Int, axis: Axis) {
  claim fine * distance(:shaped(impulses), moves, ticks, axis)
    == impulses.first * distance(:raw, moves, ticks, axis)
      + impulses.middle * distance(:raw, moves, ticks - impulses.gap, axis)
      + impulses.last * distance(:raw, moves, ticks - 2 * impulses.gap, axis)

  if ticks > 0 { distance_is_convolved(impulses, moves, ticks - 1, axis) }
}

proof fn first_move_splits_off(moves: [Move], ticks: Int, axis: Axis) {
  require moves.size > 0, ticks >= 0
  claim distance(:raw, moves, ticks, axis)
    == fine * min(ticks, Int(moves[0].ticks)) * along(axis, moves[0].command)
      + distance(:raw, moves[1..], ticks - moves[0].ticks, axis)

  if ticks > 0 { first_move_splits_off(moves, ticks - 1, axis) }
}

proof fn covers_the_moves(moves: [Move], ticks: Int, axis: Axis) {
  require ticks >= duration(moves)
  claim distance(:raw, moves, ticks, axis) == destination(moves, axis)

  if moves.size == 0 {
    goes_nowhere(:raw, moves, 0, ticks, axis)
  } else {
    first_move_splits_off(moves, ticks, axis)
    covers_the_moves(moves[1..], ticks - moves[0].ticks, axis)
  }
}
