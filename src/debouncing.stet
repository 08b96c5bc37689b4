// Cleans a joystick's twitches out of a trip's moves, and keeps their time.
import ./motion { Command, Move }
import ./script { Seconds }

// How many ticks a move or a wait has to last, to be no twitch.
pub type Threshold = Int where 1 <= it <= motion.ticks_per_second

// The same in seconds, as it's typed. Its units are ticks.
pub type Debounce = Seconds where 0.01 <= it <= 1, "must be 0.01 to 1"

// An unbroken run of ticks with one command, however many Moves it was typed as.
data Run {
  command: Command,
  ticks: Size,
  // Where its Moves end in the trip's.
  end: Size,
}

// A Move that takes no time doesn't break the run.
fn run_from(moves: [Move], start: Size) -> Run {
  command = moves[start].command
  var ticks: Size = 0, end = start
  while end < moves.size and (moves[end].command == command or moves[end].ticks == 0) {
    ticks += moves[end].ticks
    end += 1
  }

  Run { command, ticks, end }
}

// Through a twitch, the last command that wasn't one is held.
pub fn clean(moves: [Move], threshold: Threshold) -> List<Move> {
  var cleaned = List<Move>(), held = motion.stop, start: Size = 0
  while start < moves.size {
    run = run_from(moves, start)
    is_last_wait = run.command == motion.stop and run.end == moves.size
    if run.ticks < threshold and not is_last_wait {
      cleaned.push(Move { command: held, ticks: u32(run.ticks) })
    } else {
      cleaned.extend(moves[start..run.end])
      held = run.command
    }

    start = run.end
  }

  cleaned
}
