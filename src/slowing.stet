// Slows a trip's moves to a speed limit, and keeps their route.
part slowing_spec

import ./course { Steering, destination, duration }
import ./long_move
import ./motion { Command, Heading, Move, Speed, fine }
import ./shaper { Axis, along, speed_squared }

pub const highest = motion.top_speed / 10

// In cm/s.
pub type Limit = Int where 1 <= it <= highest

// One limit for everything, or the best one for each robot on each trip.
pub type Policy = fixed(Limit) | best

pub Policy is Shown {
  fn text(self) -> Text {
    match self {
      :fixed(limit) => "{limit}"
      :best => "best"
    }
  }
}

pub Policy is FromText {
  misfit = "must be 1 to 120, or best"

  fn read(text: Str) -> Policy? {
    if text == "best" { :best } else { :fixed(try Limit.of(try text.to_int())) }
  }
}

type Sign = Int where -1 <= it <= 1

// A heading, as the way that it goes along each axis. A wait goes along neither.
data Bearing { east: Sign = 0, north: Sign = 0 }

// A pace is the speed along each axis that's moved on, in mm/s.
fn Bearing.at(self, pace: Speed) -> Command {
  Command { east: i16(@east * pace), north: i16(@north * pace) }
}

// The pace of a move that's typed at the limit.
fn Bearing.top_pace(self, limit: Limit) -> Speed {
  heading: Heading = if @east != 0 and @north != 0 { :northeast } else { :east }
  heading.at(10 * limit).east
}

fn bearing_and_pace(command: Command) -> (Bearing, Speed) {
  (east, north) = (Int(command.east), Int(command.north))
  (bearing, pace) =
    (Bearing { east: east.sign(), north: north.sign() }, max(east.abs(), north.abs()))
  if bearing.at(pace) != command { panic("the joystick only has eight headings") }
  (bearing, pace)
}

// An unbroken run of ticks in one heading.
type Leg {
  bearing: Bearing = Bearing {},
  // The distance that its faster moves have yet to cover, as the pace that would take one tick.
  left_over: Speed = 0,
}

// Adds a move that's faster than `top_pace`, as more ticks at that pace.
fn Leg.add_fast(edit self, edit slowed: List<Move>, pace: Speed, ticks: u32, top_pace: Speed) {
  proved require top_pace > 0
  claim @bearing == old @bearing and @left_over < top_pace
  claim @reach(slowed, :east)
    == (old self).reach(old slowed, :east) + fine * ticks * @bearing.at(pace).east
  claim @reach(slowed, :north)
    == (old self).reach(old slowed, :north) + fine * ticks * @bearing.at(pace).north
  claim every move in slowed {
    move.command == @bearing.at(top_pace) or (old slowed).has(move)
  }

  distance = @left_over + pace * ticks
  long_move.push(edit slowed, @bearing.at(top_pace), distance / top_pace)
  @left_over = distance % top_pace
}

fn Leg.end(self, edit slowed: List<Move>) {
  claim destination(slowed, :east) == @reach(old slowed, :east)
  claim destination(slowed, :north) == @reach(old slowed, :north)
  claim every move in slowed {
    move.command == @bearing.at(@left_over) or (old slowed).has(move)
  }

  if @left_over > 0 {
    slowed.push(Move { command: @bearing.at(@left_over), ticks: 1 })
  }
}

// Moves that take no time are left out.
pub fn slow(moves: [Move], limit: Limit) -> List<Move> {
  // The slowed moves lead to the same spot.
  claim destination(result, :east) == destination(moves, :east)
  claim destination(result, :north) == destination(moves, :north)

  // None is faster than the limit, or than the fastest of the given ones that takes any time.
  claim every made in result { squared(made.command) <= allowed(moves, limit) }

  var slowed = List<Move>(), leg = Leg {}
  for index, move in moves {
    invariant leg.reach(slowed, :east) == destination(moves[..index], :east)
    invariant leg.reach(slowed, :north) == destination(moves[..index], :north)
    invariant every made in slowed { squared(made.command) <= allowed(moves, limit) }
    invariant squared(leg.bearing.at(leg.left_over)) <= allowed(moves, limit)

    if move.ticks == 0 { continue }
    (bearing, pace) = bearing_and_pace(move.command)
    if bearing != leg.bearing {
      leg.end(edit slowed)
      leg = Leg { bearing }
    }

    top_pace = bearing.top_pace(limit)
    proof is_allowed(moves, limit, index, bearing, pace, min(pace, top_pace))
    if pace <= top_pace {
      slowed.push(move)
    } else {
      leg.add_fast(edit slowed, pace, move.ticks, top_pace)
      proof is_allowed(moves, limit, index, bearing, pace, leg.left_over)
    }
  }

  leg.end(edit slowed)
  slowed
}
