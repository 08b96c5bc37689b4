// What `drive` or `tour` was asked to do with each trip, and what comes of it.
import ./batch { Batch }
import ./best { Limits }
import ./course { destination }
import ./debouncing { Debounce, clean }
import ./detail { Detail }
import ./fleet
import ./motion { Move }
import ./outcome { Outcome }
import ./slowing { Policy, slow }
import ./trip { Setup }

pub data Job { setup: Setup, detail: Detail, limit: Policy? = none, debounce: Debounce? = none }

// Whether each robot gets its own best limit, so that the two make different trips.
pub fn Job.has_own_limits(self) -> Bool { @limit is some(:best) }

// A trip's moves as the debounce leaves them, and then as a fixed limit does too.
pub spec fn Job.cleaned(self, moves: [Move]) -> List<Move> {
  if @debounce is some(debounce) { clean(moves, debounce) } else { moves.list() }
}

spec fn Job.prepared(self, moves: [Move]) -> List<Move> {
  if @limit is some(:fixed(limit)) { slow(@cleaned(moves), limit) } else { @cleaned(moves) }
}

// Rewrites the trips' moves as both robots are to get them. Cleaning comes first, since slowing
// lengthens a twitch, and can end a leg with a single tick.
pub fn Job.prepare(self, take given: Batch) -> Batch {
  claim result.earlier == (old given).earlier and result.trips() == (old given).trips()
  claim every trip in 0..result.trips() {
    result.moves_of(trip) == @prepared((old given).moves_of(trip))
      and result.route_of(trip) == (old given).route_of(trip)
  }

  // So each leads to the same spot as it would with no limit.
  claim every trip in 0..result.trips() {
    spec cleaned = @cleaned((old given).moves_of(trip))
    destination(result.moves_of(trip), :east) == destination(cleaned, :east)
      and destination(result.moves_of(trip), :north) == destination(cleaned, :north)
  }

  debounced = if @debounce is some(debounce) {
    given.rewritten(keeps_time: true, moves => clean(moves, debounce))
  } else {
    take given
  }

  some(:fixed(limit)) = @limit else return debounced
  debounced.rewritten(keeps_time: false, moves => slow(moves, limit))
}

// Each list has an item for each trip, but `limits` is empty unless the robots have their own.
pub data Results { outcomes: List<Outcome>, limits: List<Limits> = [] }

// Whether an outcome is true to a prepared trip, under the robots' own limits if they have those.
pub spec fn Job.is_true(self, moves: [Move], made: Outcome, limits: Limits?) -> Bool {
  if @limit is some(:best) {
    limits is some(own) and own.lead_to(made, @setup, moves)
  } else {
    limits is none and made.is_true_to(moves, @setup.impulses(), @setup.bowl.serving())
  }
}

// Makes the trips of a prepared batch.
pub fn Job.make_trips(self, batch: Batch) -> Results {
  is_charted = @detail is :trips
  if not @has_own_limits() {
    return Results { outcomes: fleet.outcomes(@setup, batch, is_charted) }
  }

  limits = List.filled_by(batch.trips(), trip => Limits(@setup, batch.moves_of(trip)))
  outcomes = List.filled_by(batch.trips(), trip => {
    limits[trip].outcome(@setup, batch.moves_of(trip), is_charted)
  })

  Results { outcomes, limits }
}
