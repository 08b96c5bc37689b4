// Builds the moves and trips that tests run.
import ./batch { Batch }
import ./motion { Command, CommandPart, Heading, Move }
import ./slowing { Limit }

// Speeds are in mm/s.
pub fn move(eastward: CommandPart, northward: CommandPart, ticks: u32) -> Move {
  Move { command: Command { east: eastward, north: northward }, ticks }
}

pub fn east(speed: CommandPart, ticks: u32) -> Move { move(speed, 0, ticks) }
pub fn north(speed: CommandPart, ticks: u32) -> Move { move(0, speed, ticks) }
pub fn wait(ticks: u32) -> Move { move(0, 0, ticks) }

// Its time is small, so that a generated trip is quick to run.
pub data ShortMove { command: Command, ticks: u8 }

pub fn moves_of(short: [ShortMove]) -> List<Move> {
  short.first_items(20).map(held => Move { command: held.command, ticks: held.ticks })
}

pub fn ticks_of(moves: [Move]) -> List<Command> {
  moves.flat_map(held => List.filled(held.ticks, held.command))
}

// A line that could be typed. With no heading it's a wait, and its speed is in cm/s.
pub data Typed { heading: Heading?, speed: Limit, ticks: Int where 0 <= it <= 60 }

pub fn Typed.move(self) -> Move {
  Move { command: @heading?.at(10 * @speed) else motion.stop, ticks: u32(@ticks) }
}

pub fn batch_of(trips: [List<Move>]) -> Batch {
  var batch = Batch()
  for moves in trips {
    for held in moves { batch.add_move(held) }
    batch.end_trip()
  }

  batch
}
