// What `drive` or `tour` was asked to do with each trip.
import ./batch { Batch }
import ./course
import ./debouncing { Debounce }
import ./detail { Detail }
import ./motion { Move, Position }
import ./slowing { Policy }
import ./trip { Setup }

pub data Job { setup: Setup, detail: Detail, limit: Policy? = none, debounce: Debounce? = none }

// Whether a trip with these moves should end at this spot. No limit has a say in that.
pub spec fn Job.leads_to(self, moves: [Move], spot: Position) -> Bool {
  seconds = @debounce else return course.leads_to(moves, spot)
  course.leads_to(debouncing.clean(moves, seconds.units), spot)
}

// Rewrites the trips' moves as both robots are to get them. Cleaning comes first, since slowing
// lengthens a twitch, and can end a leg with a single tick.
pub fn Job.prepare(self, take given: Batch) -> Batch {
  cleaned = if @debounce is some(seconds) { given.cleaned(seconds.units) } else { take given }
  if @limit is some(:fixed(limit)) { cleaned.slowed(limit) } else { take cleaned }
}
