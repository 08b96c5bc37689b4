import ./samples { east }

test "a time is cut into as few Moves as hold it, and never into none" {
  most = u32.max_value()
  (ticks, expected) = each(
    (0, [east(600, 0)].list()),
    (longest, [east(600, most)].list()),
    (longest + 1, [east(600, most), east(600, 1)].list()),
    (2 * longest, [east(600, most), east(600, most)].list()),
  )
  var moves = List<Move>()
  push(edit moves, Command { east: 600 }, ticks)
  expect moves == expected
}
