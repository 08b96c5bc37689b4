// What `drive` or `tour` was asked to do with each trip, and what comes of it.
import ./batch { Batch }
import ./best { Limits }
import ./course
import ./debouncing { Debounce }
import ./detail { Detail }
import ./fleet
import ./motion { Move, Position }
import ./outcome { Outcome }
import ./slowing { Policy }
import ./trip { Setup }

pub data Job { setup: Setup, detail: Detail, limit: Policy? = none, debounce: Debounce? = none }

// Whether each robot gets its own best limit, so that the two make different trips.
pub fn Job.has_own_limits(self) -> Bool { @limit is some(:best) }

// Whether a trip with these moves should end at this spot. No limit has a say in that.
pub spec fn Job.leads_to(self, moves: [Move], spot: Position) -> Bool {
  debounce = @debounce else return course.leads_to(moves, spot)
  course.leads_to(debouncing.clean(moves, debounce), spot)
}

// Rewrites the trips' moves as both robots are to get them. Cleaning comes first, since slowing
// lengthens a twitch, and can end a leg with a single tick.
pub fn Job.prepare(self, take given: Batch) -> Batch {
  cleaned = if @debounce is some(debounce) { given.cleaned(debounce) } else { take given }
  if @limit is some(:fixed(limit)) { cleaned.slowed(limit) } else { take cleaned }
}

// Each list has an item for each trip, but `limits` is empty unless the robots have their own.
pub data Results { outcomes: List<Outcome>, limits: List<Limits> = [] }

// Whether an outcome is true to a prepared trip, under the robots' own limits if they have those.
pub spec fn Job.is_true(self, moves: [Move], made: Outcome, limits: Limits?) -> Bool {
  if @has_own_limits() {
    limits is some(own) and own.lead_to(made, @setup, moves)
  } else {
    limits is none and made.is_true_to(moves, @setup.impulses(), @setup.bowl.serving())
  }
}

// Makes the trips of a prepared batch.
pub fn Job.make_trips(self, batch: Batch) -> Results {
  is_charted = @detail is :trips
  if not @has_own_limits() {
    return Results { outcomes: fleet.outcomes(@setup, batch, is_charted) }
  }

  limits = List.filled_by(batch.trips(), trip => Limits(@setup, batch.moves_of(trip)))
  outcomes = List.filled_by(batch.trips(), trip => {
    limits[trip].outcome(@setup, batch.moves_of(trip), is_charted)
  })

  Results { outcomes, limits }
}
