// The terms of the claims about slowing, and the lemmas that prove them. None of this is compiled.
part of slowing

// The square of a command's speed, whatever its direction.
spec fn squared(command: Command) -> Int { speed_squared(command.east, command.north) }

// The same for the fastest move that takes any time, or 0 if there's none.
spec fn fastest(moves: [Move]) -> Int {
  claim result >= 0
  claim every move in moves { move.ticks == 0 or squared(move.command) <= result }

  last = moves.last() else return 0
  max(fastest(moves[..moves.size - 1]), if last.ticks == 0 { 0 } else { squared(last.command) })
}

// The square of the limit or of the fastest move, whichever is lower, in mm/s.
spec fn allowed(moves: [Move], limit: Limit) -> Int { min(100 * limit * limit, fastest(moves)) }

// Where the slowed moves will lead once the leg has ended.
spec fn Leg.reach(self, slowed: [Move], axis: Axis) -> Int {
  destination(slowed, axis) + fine * along(axis, @bearing.at(@left_over))
}

proof fn lower_pace_is_slower(bearing: Bearing, low: Speed, high: Speed) {
  require low <= high
  claim squared(bearing.at(low)) <= squared(bearing.at(high))
}

proof fn top_pace_is_within(bearing: Bearing, limit: Limit) {
  claim squared(bearing.at(bearing.top_pace(limit))) <= 100 * limit * limit by { cases limit }
}

// A pace is allowed if it's no higher than the limit's, or than that of one of the given moves.
proof fn is_allowed(
  moves: [Move],
  limit: Limit,
  index: Int,
  bearing: Bearing,
  pace: Speed,
  lower: Speed,
) {
  require 0 <= index < moves.size, moves[index].ticks > 0, moves[index].command == bearing.at(pace)
  require lower <= pace, lower <= bearing.top_pace(limit)
  claim squared(bearing.at(lower)) <= allowed(moves, limit)

  lower_pace_is_slower(bearing, lower, pace)
  lower_pace_is_slower(bearing, lower, bearing.top_pace(limit))
  top_pace_is_within(bearing, limit)
}

// Neither robot is ever faster than the limit, or than the fastest of the given moves.
pub proof fn keeps_to_the_limit(steering: Steering, moves: [Move], limit: Limit, tick: Int) {
  spec slowed = slow(moves, limit)
  claim speed_squared(
    course.velocity(steering, slowed, tick, :east),
    course.velocity(steering, slowed, tick, :north),
  ) <= fine * fine * allowed(moves, limit)

  match steering {
    :raw => course.was_commanded(slowed, tick)
    :shaped(impulses) => course.never_faster(impulses, slowed, tick, allowed(moves, limit))
  }
}
