// Cleans a joystick's twitches out of a trip's moves, and keeps their time. A trip with too many
// of them in a row is refused.
part debouncing_spec

import ./course { command_at, duration }
import ./motion { Command, Move, Seconds, ticks_per_second }

// How long a move or a wait has to last, to be no twitch. Its units are ticks.
pub type Debounce = Seconds where 0.01 <= it <= 1, "must be 0.01 to 1"

// Nobody can tell what a stick meant if it twitches for more ticks in a row than this. It *wavers*.
const max_twitching = ticks_per_second

// A trip that can't be cleaned. Trips count from 1, and `from` is in ticks.
pub data Wavering { trip: Size, from: Size }

pub fn Wavering.message(self) -> LogLine {
  (limit, from) = (max_twitching / ticks_per_second, Seconds.units(@from))
  "trip {@trip}: the joystick twitches for over {limit} s, from {from} s into the trip"
}

// An unbroken run of ticks with one command, however many Moves it was typed as.
data Run {
  command: Command,
  ticks: Size,
  // Where its Moves end in the trip's.
  end: Size,
}

// A Move that takes no time doesn't break the run.
fn run_from(moves: [Move], start: Size) -> Run {
  claim start < result.end <= moves.size and result.command == moves[start].command
  claim result.ticks == duration(moves[..result.end]) - duration(moves[..start])
  claim every move in moves[start..result.end] { move.ticks == 0 or move.command == result.command }
  claim if moves.get(result.end) is some(next) { next.ticks > 0 and next.command != result.command }

  command = moves[start].command
  var ticks: Size = 0, end = start
  while end < moves.size and (moves[end].command == command or moves[end].ticks == 0) {
    ticks += moves[end].ticks
    end += 1
  }

  Run { command, ticks, end }
}

// Through a twitch, the last command that wasn't one is held.
pub fn clean(moves: [Move], debounce: Debounce) -> List<Move> {
  spec threshold = debounce.units

  // The trip takes as long, and each tick has the latest command that's no twitch's.
  claim duration(result) == duration(moves)
  claim every tick in 0..duration(moves) {
    command_at(result, tick) == steady_at(moves, threshold, tick)
  }

  var cleaned = List<Move>(), held = motion.stop, start: Size = 0
  spec var now = 0
  while start < moves.size {
    invariant start <= moves.size and now == duration(moves[..start]) and now == duration(cleaned)
    invariant every tick in 0..now {
      command_at(cleaned, tick) == steady_at(moves, threshold, tick)
    }

    invariant if start < moves.size {
      held == steady_at(moves, threshold, now - 1)
        and (now == 0
          or (moves[start].ticks > 0 and moves[start].command != command_at(moves, now - 1)))
    }

    run = run_from(moves, start)
    proof run_in_ticks(moves, start, run)
    spec so_far = cleaned

    is_last_wait = run.command == motion.stop and run.end == moves.size
    if run.ticks < debounce.units and not is_last_wait {
      cleaned.push(Move { command: held, ticks: u32(run.ticks) })
      proof short_run_is_ignored(moves, threshold, run, now, now + run.ticks - 1)
    } else {
      cleaned.extend(moves[start..run.end])
      held = run.command
      proof steady_run_is_kept(moves, threshold, run, now)
    }

    proof adds_a_run(so_far, cleaned, held)
    spec now += run.ticks
    start = run.end
  }

  cleaned
}

// Call this on each trip before it's cleaned.
pub fn refuse_wavering(moves: [Move], debounce: Debounce, trip: Size) {
  if find_wavering(moves, debounce) is some(from) { fail Wavering { trip, from } }
}

// The tick at which the stick first begins to waver, if it ever does. Every move of a log goes
// through this on one core, so it doesn't use `run_from`, whose loop the processor can't predict.
fn find_wavering(moves: [Move], debounce: Debounce) -> Size? {
  spec threshold = debounce.units

  claim if result is some(first) { wavers_from(moves, threshold, first) }
  claim every tick in 0..(result else duration(moves)) { not wavers_from(moves, threshold, tick) }

  // The ticks from `from` up to the start of the current run are all twitches.
  var now: Size = 0, from: Size = 0, run_start: Size = 0, command = motion.stop
  for index, move in moves {
    invariant now == duration(moves[..index]) and from <= now
    invariant is_run(moves, command, run_start, now) and (now == 0 or run_start < now)
    invariant if now - run_start >= threshold { from == now } else { from <= run_start }
    invariant run_start - from <= max_twitching
    invariant every tick in from..run_start { is_twitch(moves, threshold, tick) }

    // So a stretch that's found is the first.
    invariant every tick in 0..from { not wavers_from(moves, threshold, tick) }

    prove every tick in now..now + move.ticks { command_at(moves, tick) == move.command } by {
      course.during_move(moves, index, tick)
    }

    if move.ticks == 0 { continue }
    if move.command != command { run_start = now }
    if run_start - from > max_twitching { return from }
    (command, now) = (move.command, now + move.ticks)
    if now - run_start >= debounce.units {
      proof steady_run_ends_wavering(moves, threshold, command, run_start, now)
      from = now
    }
  }

  prove every tick in now..now + threshold + max_twitching + 1 {
    command_at(moves, tick) == motion.stop
  } by {
    course.after_moves(moves, tick)
  }

  prove every tick in from..now {
    if command == motion.stop or now - from <= max_twitching {
      not wavers_from(moves, threshold, tick)
    }
  } by {
    prove if command == motion.stop { not is_twitch(moves, threshold, max(tick, run_start)) }
    prove not is_twitch(moves, threshold, now)
  }

  if command != motion.stop and now - from > max_twitching { from } else { none }
}
