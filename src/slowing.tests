import ./plain
import ./samples { Typed, move, ticks_of }

test "waits, and moves at or under the limit, stay as they are" {
  moves = [move(300, 0, 7), move(0, 0, 5), move(0, -10, 1), move(-212, 212, 3)]
  expect slow(moves, 30) == moves.list()
}

test "what's left over passes a slow move, and joins the leg's next faster one" {
  expect slow([move(500, 0, 2), move(200, 0, 1), move(550, 0, 1), move(20, 0, 4)], 30)
    == [move(300, 0, 3), move(200, 0, 1), move(300, 0, 2), move(20, 0, 4), move(50, 0, 1)]
}

test "a wait or a turn ends a leg, unless it takes no time" {
  between = each(motion.stop, Command { east: -100 }, Command { east: 100, north: 100 })
  (fast, pause) = (move(500, 0, 1), Move { command: between, ticks: 1 })
  expect slow([fast, pause, fast], 30)
    == [move(300, 0, 1), move(200, 0, 1), pause, move(300, 0, 1), move(200, 0, 1)]
  expect slow([fast, Move { ..pause, ticks: 0 }, fast], 30)
    == [move(300, 0, 1), move(300, 0, 2), move(100, 0, 1)]
}

test "a diagonal's limit is what a move typed at it would command" {
  expect slow([move(-282, 282, 1)], 30) == [move(-212, 212, 1), move(-70, 70, 1)]
}

test "a slowed move can be too long for one Move" {
  longest = u32.max_value()
  expect slow([move(0, 25, longest)], 1)
    == [move(0, 10, longest), move(0, 10, longest), move(0, 10, longest / 2), move(0, 5, 1)]
}

test "every heading and speed is slowed as the plain rule says" {
  (heading, limit) = (each(Heading.all), each(1, 2, 37, 119, 120))
  for speed in 1..=120 {
    line = Typed { heading, speed, ticks: 3 }
    expect ticks_of(slow([line.move()], limit)) == plain.slowed_ticks([line], limit)
  }
}

// With few headings, most legs have several lines.
test "any lines are slowed as the plain rule says" (typed: List<Typed>, limit: Limit) {
  kept = each(1, 2, 8)
  lines = typed.first_items(12).map(line => {
    Typed { ..line, heading: line.heading.map(heading => Heading.all[Int(heading) % kept]) }
  })

  expect ticks_of(slow(lines.map(line => line.move()), limit)) == plain.slowed_ticks(lines, limit)
}

test "splitting moves changes no tick" (typed: List<(Typed, u8)>, limit: Limit) {
  var whole = List<Move>(), split = List<Move>()
  for (line, cut) in typed.first_items(12) {
    first = cut % (line.ticks + 1)
    whole.push(line.move())
    for ticks in [first, line.ticks - first] { split.push(Typed { ..line, ticks }.move()) }
  }

  expect ticks_of(slow(split, limit)) == ticks_of(slow(whole, limit))
}
