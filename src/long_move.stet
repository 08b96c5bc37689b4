// A Move lasts up to 16 months, so a command that's held for longer is cut into several.
import ./course { destination }
import ./motion { Command, Move, fine }

const longest = Int(u32.max_value())

// This adds a Move even for a time of 0. A typed trip needs that, since one with no Moves is
// skipped, but one whose lines all take no time is reported.
pub inline fn push(edit moves: List<Move>, command: Command, ticks: Size) {
  claim moves.size > old moves.size
  claim destination(moves, :east) == destination(old moves, :east) + fine * ticks * command.east
  claim destination(moves, :north) == destination(old moves, :north) + fine * ticks * command.north
  claim every move in moves { move.command == command or (old moves).has(move) }

  var left = ticks
  while left > longest {
    invariant destination(moves, :east)
      == destination(old moves, :east) + fine * (ticks - left) * command.east
    invariant destination(moves, :north)
      == destination(old moves, :north) + fine * (ticks - left) * command.north

    moves.push(Move { command, ticks: u32(longest) })
    left -= longest
  }

  moves.push(Move { command, ticks: u32(left) })
}
