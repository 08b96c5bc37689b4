// The terms of the claims about twitches, and the lemmas that prove them. None of this is compiled.
// The terms go by each tick's command, and never by how the ticks are cut into Moves.
// A `threshold` is how many ticks the debounce lasts.
part of debouncing

// Whether the stick is elsewhere on both sides of this tick, with fewer than `threshold` ticks in
// between. It stays released after a trip, so a wait that ends one is never a twitch.
spec fn is_twitch(moves: [Move], threshold: Int, tick: Int) -> Bool {
  any earlier in -1..tick {
    (earlier == -1 or command_at(moves, earlier) != command_at(moves, tick))
      and any later in tick + 1..earlier + threshold + 1 {
        command_at(moves, later) != command_at(moves, tick)
      }
  }
}

// Whether this tick begins more than a second of nothing but twitches.
spec fn wavers_from(moves: [Move], threshold: Int, first: Int) -> Bool {
  every tick in first..=first + motion.ticks_per_second { is_twitch(moves, threshold, tick) }
}

// The command of the latest tick so far that's no twitch, or a stop if there's none.
spec fn steady_at(moves: [Move], threshold: Int, tick: Int) -> Command {
  if tick < 0 { return Command {} }
  if is_twitch(moves, threshold, tick) {
    steady_at(moves, threshold, tick - 1)
  } else {
    command_at(moves, tick)
  }
}

// Whether these ticks all have the command, and the one before them doesn't.
spec fn is_run(moves: [Move], command: Command, from: Int, to: Int) -> Bool {
  0 <= from <= to
    and (from == 0 or command_at(moves, from - 1) != command)
    and every tick in from..to { command_at(moves, tick) == command }
}

proof fn short_run_is_ignored(moves: [Move], threshold: Int, run: Run, from: Int, tick: Int) {
  require is_run(moves, run.command, from, from + run.ticks), tick < from + run.ticks
  require run.ticks < threshold, command_at(moves, from + run.ticks) != run.command
  claim every at in from..=tick {
    steady_at(moves, threshold, at) == steady_at(moves, threshold, from - 1)
  }

  if tick >= from { short_run_is_ignored(moves, threshold, run, from, tick - 1) }
}

proof fn steady_run_is_kept(moves: [Move], threshold: Int, run: Run, from: Int) {
  spec to = from + run.ticks

  require is_run(moves, run.command, from, to)
  require run.ticks >= threshold or (run.command == Command {} and to == duration(moves))

  claim every tick in from..to { steady_at(moves, threshold, tick) == run.command }

  prove every later in from..from + threshold { command_at(moves, later) == run.command } by {
    course.after_moves(moves, later)
  }
}

// No wavering begins in a steady run, or in the second before it.
proof fn steady_run_ends_wavering(
  moves: [Move],
  threshold: Int,
  command: Command,
  from: Int,
  to: Int,
) {
  require is_run(moves, command, from, to), 1 <= threshold <= to - from
  claim every tick in from..to { not is_twitch(moves, threshold, tick) }
  claim every tick in from - motion.ticks_per_second..to { not wavers_from(moves, threshold, tick) }
}

// A run's ticks all have its command. Then comes the next Move's, or the stick is released.
proof fn run_in_ticks(moves: [Move], start: Int, run: Run) {
  require 0 <= start <= run.end <= moves.size
  require every move in moves[start..run.end] { move.ticks == 0 or move.command == run.command }
  require run.end == moves.size or moves[run.end].ticks > 0

  spec to = duration(moves[..run.end])
  claim every tick in duration(moves[..start])..to { command_at(moves, tick) == run.command } by {
    during_run(moves, run.command, start, run.end, tick)
  }

  claim command_at(moves, to)
    == if run.end < moves.size { moves[run.end].command } else { Command {} }

  if run.end < moves.size { course.during_move(moves, run.end, to) }
  course.after_moves(moves, to)
}

proof fn one_after_another(first: [Move], second: [Move], tick: Int) {
  claim command_at(first + second, tick)
    == if tick < duration(first) {
      command_at(first, tick)
    } else {
      command_at(second, tick - duration(first))
    }

  if first.size > 0 { one_after_another(first[1..], second, tick - first[0].ticks) }
}

proof fn during_run(moves: [Move], command: Command, start: Int, end: Int, tick: Int) {
  require 0 <= start <= end <= moves.size
  require duration(moves[..start]) <= tick < duration(moves[..end])
  require every move in moves[start..end] { move.ticks == 0 or move.command == command }
  decreases end - start
  claim command_at(moves, tick) == command

  if tick < duration(moves[..end - 1]) {
    during_run(moves, command, start, end - 1, tick)
  } else {
    course.during_move(moves, end - 1, tick)
  }
}

proof fn adds_a_run(shorter: [Move], longer: [Move], command: Command) {
  require shorter.size <= longer.size, longer[..shorter.size] == shorter
  require every move in longer[shorter.size..] { move.ticks == 0 or move.command == command }
  claim every tick in 0..duration(shorter) {
    command_at(longer, tick) == command_at(shorter, tick)
  } by {
    one_after_another(shorter, longer[shorter.size..], tick)
  }

  claim every tick in duration(shorter)..duration(longer) {
    command_at(longer, tick) == command
  } by {
    during_run(longer, command, shorter.size, longer.size, tick)
  }
}

// A robot is never sent a way, or at a speed, that the driver hasn't already meant.
pub proof fn invents_no_command(moves: [Move], threshold: Int, tick: Int) {
  claim steady_at(moves, threshold, tick) == Command {} or any meant in 0..=tick {
    not is_twitch(moves, threshold, meant)
      and command_at(moves, meant) == steady_at(moves, threshold, tick)
  }

  if tick >= 0 { invents_no_command(moves, threshold, tick - 1) }
}

// Unless the stick wavers, any stretch of over a second keeps a tick as it was typed.
pub proof fn replaces_a_second_at_most(moves: [Move], threshold: Int, first: Size) {
  require not wavers_from(moves, threshold, first)
  claim any tick in first..=first + motion.ticks_per_second {
    steady_at(moves, threshold, tick) == command_at(moves, tick)
  }
}

// A trip with no twitch keeps every tick's command.
pub proof fn keeps_a_steady_trip(moves: [Move], threshold: Int, tick: Int) {
  require every other in 0..duration(moves) { not is_twitch(moves, threshold, other) }
  require 0 <= tick < duration(moves)
  claim steady_at(moves, threshold, tick) == command_at(moves, tick)
}

// Two trips that only differ in their twitches' headings and speeds are cleaned to the same ticks.
pub proof fn twitches_have_no_say(one: [Move], other: [Move], threshold: Int, tick: Int) {
  require 0 <= tick < duration(one), duration(one) == duration(other)
  require every at in 0..duration(one) {
    is_twitch(one, threshold, at) == is_twitch(other, threshold, at)
      and (is_twitch(one, threshold, at) or command_at(one, at) == command_at(other, at))
  }

  claim steady_at(one, threshold, tick) == steady_at(other, threshold, tick)

  if tick > 0 { twitches_have_no_say(one, other, threshold, tick - 1) }
}

// So are two that only differ in how their moves are split.
pub proof fn splitting_has_no_say(one: [Move], other: [Move], threshold: Int, tick: Int) {
  require 0 <= tick < duration(one), duration(one) == duration(other)
  require every at in 0..duration(one) { command_at(one, at) == command_at(other, at) }
  claim steady_at(one, threshold, tick) == steady_at(other, threshold, tick)

  prove every at in 0..duration(one) + threshold {
    command_at(one, at) == command_at(other, at)
  } by {
    course.after_moves(one, at)  // The prover repeats this for the other trip.
  }

  twitches_have_no_say(one, other, threshold, tick)
}
