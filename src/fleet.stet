// Works out a batch's outcomes, by sending trips of about the same length together as convoys.
import ./batch { Batch }
import ./convoy { Convoy }
import ./joysticks { Plan }
import ./outcome { Outcome }
import ./soups { lanes }
import ./trip { Setup }

// A convoy takes as long as its longest trip would take this many times by itself.
const convoy_cost = 3

// Each trip's outcome is the one that `outcome.of_moves` gives.
pub fn outcomes(setup: Setup, batch: Batch, is_charted: Bool) -> List<Outcome> {
  var plans = List.filled_by(batch.trips(), trip => Plan(batch, trip))
  plans.sort_by_int(plan => plan.ticks)

  var made = List.filled(plans.size, Outcome {})
  var convoy = Convoy(setup, is_charted)
  var end: Size = plans.size
  while end > 0 {
    group = plans[max(end - lanes, 0)..end]
    (taken, undone) = if is_worth_a_convoy(group) {
      (group, convoy.run(batch, group, edit made))
    } else {
      (group.last_items(1), u32(1))
    }

    // The plain code makes a trip that goes alone, or that was too close for its convoy to call.
    for lane, plan in taken {
      if (undone >> lane) & 1 == 1 {
        made[plan.trip] = outcome.of_moves(setup, batch.moves_of(plan.trip), is_charted)
      }
    }

    end -= taken.size
  }

  made
}

// The longest trip comes last.
fn is_worth_a_convoy(group: [Plan]) -> Bool {
  longest = group[group.size - 1].ticks
  longest <= joysticks.max_ticks and group.sum(plan => Int(plan.ticks)) >= convoy_cost * longest
}
