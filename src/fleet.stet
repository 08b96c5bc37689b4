// Works out a batch's outcomes, by sending trips of about the same length together as convoys.
import ./batch { Batch }
import ./convoy { Convoy }
import ./joysticks { Plan }
import ./outcome { Outcome }
import ./soups { lanes }
import ./trip { Setup }

// A convoy takes as long as its longest trip would take this many times by itself.
const convoy_cost = 3

// Each trip's outcome is the one that `outcome.of_moves` gives. Beyond the claims, that's tested.
pub fn outcomes(setup: Setup, batch: Batch, is_charted: Bool) -> List<Outcome> {
  claim result.size == batch.trips()
  claim every trip, made in result {
    made.is_true_to(batch.moves_of(trip), setup.impulses(), setup.bowl.serving())
  }

  var plans = List.filled_by(batch.trips(), trip => Plan(batch, trip))
  spec unsorted = plans
  plans.sort_by_int(plan => plan.ticks)

  var made = List.filled(plans.size, Outcome {})
  var convoy = Convoy(setup, is_charted)
  var end: Size = plans.size
  spec fresh = convoy
  while end > 0 {
    invariant every plan in plans[end..] { fresh.is_true(batch, made, plan.trip) }

    group = plans[max(end - lanes, 0)..end]
    (taken, undone) = if is_worth_a_convoy(group) {
      (group, convoy.run(batch, group, edit made))
    } else {
      (group.last_items(1), u32(1))
    }

    // The plain code makes a trip that goes alone, or that was too close for its convoy to call.
    spec sure = made
    for lane, plan in taken {
      invariant made.size == plans.size and fresh.spoils_none(batch, sure, made)
      invariant every done in taken[..lane] { fresh.is_true(batch, made, done.trip) }

      if (undone >> lane) & 1 == 1 {
        made[plan.trip] = outcome.of_moves(setup, batch.moves_of(plan.trip), is_charted)
      }
    }

    end -= taken.size
  }

  prove every trip in 0..batch.trips() {
    unsorted[trip].trip == trip and fresh.is_true(batch, made, trip)
  }

  made
}

// The longest trip comes last.
fn is_worth_a_convoy(group: [Plan]) -> Bool {
  longest = group[group.size - 1].ticks
  longest <= joysticks.max_ticks and group.sum(plan => Int(plan.ticks)) >= convoy_cost * longest
}
