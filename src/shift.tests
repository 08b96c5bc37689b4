import ./motion { Move }
import ./plain { batch_of }

// Ten minutes of rows take a few megabytes.
test "a long trip's rows aren't held in memory" with Pages = SparePages() {
  (ticks, is_held) = each((u32(1000), true), (u32(60_000), false))
  batch = batch_of([[Move { command: motion.stop, ticks }]])
  work = Shift { setup: Setup {}, detail: :ticks }.work_on(batch)
  expect (work is :done(_, _)) == is_held
}

test "nor are those of a short trip that a limit makes long" with Pages = SparePages() {
  batch = batch_of([[Move { command: motion.Command { east: 600 }, ticks: 1000 }]])
  work = Shift { setup: Setup {}, detail: :ticks, limit: :fixed(1) }.work_on(batch)
  expect work is :too_long_to_hold(_)
}
