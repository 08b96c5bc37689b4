import ./samples { batch_of, east, wait }
import ./trip { Setup }

// Ten minutes of rows take a few megabytes.
test "a long trip's rows aren't held in memory" with Pages = SparePages() {
  (ticks, is_held) = each((u32(1000), true), (u32(60_000), false))
  batch = batch_of([[wait(ticks)]])
  work = work_on(Job { setup: Setup {}, detail: :ticks }, batch)
  expect (work is :done(_, _)) == is_held
}

test "nor are those of a short trip that a limit makes long" with Pages = SparePages() {
  batch = batch_of([[east(600, 1000)]])
  work = work_on(Job { setup: Setup {}, detail: :ticks, limit: :fixed(1) }, batch)
  expect work is :too_long_to_hold(_)
}
