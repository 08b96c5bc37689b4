// Finds the highest speed limit at which each robot loses no soup.
import ./course
import ./motion { Move, Position }
import ./outcome { Outcome }
import ./slowing { Limit, slow }
import ./trip { Setup, Trip }

type Side = raw | shaped

// A robot that needs no limit has none.
pub data Limits { raw: Limit?, shaped: Limit? }

type Spill {}

// Whether that robot loses any soup, even after it stops. The trip is given up at the first drop,
// so most limits are ruled out in a few ticks.
fn spills(setup: Setup, moves: [Move], side: Side) -> Bool {
  var trip = Trip(setup, Position {})
  trip.run(moves, now => {
    lost = match side {
      :raw => now.raw.soup.lost
      :shaped => now.shaped.soup.lost
    }

    if lost > 0 { fail Spill {} }
  }) catch Spill(_) {
    return true
  }

  false
}

fn limit_for(setup: Setup, moves: [Move], side: Side) -> Limit? {
  claim (result is none) == not spills(setup, moves, side)

  // Every higher limit spills, and this one doesn't, unless it's the lowest of all.
  claim if result is some(found) {
    (found == 1 or not spills(setup, slow(moves, found), side))
      and every higher in found + 1..=120 { spills(setup, slow(moves, higher), side) }
  }

  if not spills(setup, moves, side) { return none }

  // Slower isn't always safer, so no limit says anything about the next one. But those that are
  // above the fastest move all give the same trip.
  var tried = moves.list()
  for limit in reverse 2..slowing.highest + 1 {
    invariant spills(setup, tried, side)

    // Every limit that has been passed over spills.
    invariant every higher in limit..=120 { spills(setup, slow(moves, higher), side) }

    slowed = slow(moves, limit)
    if slowed != tried and not spills(setup, slowed, side) { return limit }
    tried = slowed
  }

  1
}

pub fn Limits.new(setup: Setup, moves: [Move]) -> Limits {
  Limits { raw: limit_for(setup, moves, :raw), shaped: limit_for(setup, moves, :shaped) }
}

fn moves_under(moves: [Move], limit: Limit?) -> List<Move> {
  if limit is some(known) { slow(moves, known) } else { moves.list() }
}

// Whether each robot's score is true to the trip under its own limit, and the spot is where the
// moves lead with none.
pub spec fn Limits.lead_to(self, made: Outcome, setup: Setup, moves: [Move]) -> Bool {
  course.leads_to(moves, made.position)
    and made.raw.is_true_to(moves_under(moves, @raw), :raw, setup.bowl.serving())
    and made.shaped.is_true_to(
      moves_under(moves, @shaped),
      :shaped(setup.impulses()),
      setup.bowl.serving(),
    )
}

// Each robot's score and bars are from the trip under its own limit, on one time scale. The two
// trips have no count of ticks in common, so that's left out.
pub fn Limits.outcome(self, setup: Setup, moves: [Move], is_charted: Bool) -> Outcome {
  claim @lead_to(result, setup, moves)

  (raw_moves, shaped_moves) = (moves_under(moves, @raw), moves_under(moves, @shaped))
  longest = max(motion.ticks_in(raw_moves), motion.ticks_in(shaped_moves))
  raw = outcome.of_moves(setup, raw_moves, is_charted, longest)
  shaped = outcome.of_moves(setup, shaped_moves, is_charted, longest)
  Outcome {
    position: raw.position,
    raw: raw.raw,
    raw_bars: raw.raw_bars,
    shaped: shaped.shaped,
    shaped_bars: shaped.shaped_bars,
  }
}
