// How much is printed about each trip, and so how large a batch of trips should be.
import ./batch { Batch }

pub type Detail = trips | totals | ticks

// Larger batches are quicker, and smaller ones take less memory.
const batch_trips = 512
const batch_moves = 1 << 16
const batch_rows = 2048

const max_held_rows = 1 << 14

// About how many rows of CSV a batch makes. A trip goes on for a while after its moves.
fn rows_in(batch: Batch) -> Int { batch.ticks + 100 * batch.trips() }

// Whether a batch has enough work to hand to a core.
pub fn Detail.is_full(self, batch: Batch) -> Bool {
  batch.trips() >= batch_trips
    or (batch.trips() > 0 and batch.move_count() >= batch_moves)
    or (self is :ticks and rows_in(batch) >= batch_rows)
}

// Whether a batch has to be printed as it runs, so that its rows needn't fit in memory.
pub fn Detail.is_too_long_to_hold(self, batch: Batch) -> Bool {
  self is :ticks and rows_in(batch) > max_held_rows
}
