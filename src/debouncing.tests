import ./plain { ticks_of }

fn east(ticks: u32) -> Move { Move { command: Command { east: 600 }, ticks } }
fn north(ticks: u32) -> Move { Move { command: Command { north: 600 }, ticks } }
fn wait(ticks: u32) -> Move { Move { command: motion.stop, ticks } }

test "a move or a wait is a twitch just when it's under the threshold" {
  between = each(north(5), wait(5), Move { command: Command { east: 610 }, ticks: 5 })
  expect clean([east(9), between, east(9)], 5) == [east(9), between, east(9)]
  expect clean([east(9), between, east(9)], 6) == [east(9), east(5), east(9)]
}

test "twitches in a row all hold the last move or wait that wasn't one" {
  expect clean([east(5), north(4), wait(4), north(4), wait(5), east(1), north(5)], 5)
    == [east(5), east(4), east(4), east(4), wait(5), wait(1), north(5)]
}

test "the robots stand still until something isn't a twitch" {
  expect clean([east(4), north(4), east(5)], 5) == [wait(4), wait(4), east(5)]
}

test "a wait that ends a trip is never a twitch, but a short move is" {
  expect clean([east(5), north(1)], 5) == [east(5), east(1)]
  expect clean([east(5), north(1), wait(1)], 5) == [east(5), east(1), wait(1)]
  last = each(wait(1), north(0))
  expect clean([east(5), wait(1), last], 5) == [east(5), wait(1), last]
}

test "a move is judged whole, even across lines that take no time" {
  moves = [east(2), each(east(0), wait(0), north(0)), east(2), east(1)]
  expect clean(moves, 5) == moves.list()
  expect clean(moves, 6) == [wait(5)]
}

test "a run can be too long for one Move" {
  moves = [east(1), east(u32.max_value()), east(1)]
  expect clean(moves, 100) == moves.list()
}

// With few commands and short times, many lines match their neighbors, and many are twitches.
data Line { east: Int where 0 <= it <= 2, is_northward: Bool, ticks: Int where 0 <= it <= 6 }

fn Line.move(self) -> Move {
  Move { command: Command { east: i16(@east), north: i16(Int(@is_northward)) }, ticks: u32(@ticks) }
}

test "any lines are cleaned as the plain rule says" (lines: List<Line>) {
  (moves, threshold) = (lines.map(line => line.move()), each(1, 2, 3, 5, 8, 100))
  expect ticks_of(clean(moves, threshold)) == plain.cleaned_ticks(ticks_of(moves), threshold)
}

test "splitting moves changes no tick" (lines: List<(Line, u8)>) {
  var whole = List<Move>(), split = List<Move>()
  for (line, cut) in lines {
    first = cut % (line.ticks + 1)
    whole.push(line.move())
    for ticks in [first, line.ticks - first] { split.push(Line { ..line, ticks }.move()) }
  }

  threshold = each(2, 3, 5, 8)
  expect ticks_of(clean(split, threshold)) == ticks_of(clean(whole, threshold))
}

test "the stick wavers from the first twitches that last over a second in a row" {
  second = [east(40), wait(20), north(40)].list()
  expect find_wavering(second + [wait(50)] + second + [wait(49), east(0)], 50) is none
  expect find_wavering(second + [east(1)], 50) == 0
  expect find_wavering(second + [wait(50)] + second + [east(1), wait(50)] + second + second, 50)
    == 150
}

test "wavering is found as the plain rule says" (lines: List<Line>) {
  moves = lines.map(line => line.move()).repeat(each(1, 10))
  threshold = each(1, 5, 8, 13, 100)
  expect find_wavering(moves, threshold) == plain.wavering_start(ticks_of(moves), threshold)
}
