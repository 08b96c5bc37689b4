import ./plain
import ./samples { east, north, ticks_of, wait }

test "a move or a wait is a twitch just when it's under the threshold" {
  between = each(north(600, 5), wait(5), east(610, 5))
  moves = [east(600, 9), between, east(600, 9)]
  expect clean(moves, 0.05) == moves.list()
  expect clean(moves, 0.06) == [east(600, 9), east(600, 5), east(600, 9)]
}

test "twitches in a row all hold the last move or wait that wasn't one" {
  moves = [
    east(600, 5),
    north(600, 4),
    wait(4),
    north(600, 4),
    wait(5),
    east(600, 1),
    north(600, 5),
  ]
  expect clean(moves, 0.05)
    == [east(600, 5), east(600, 4), east(600, 4), east(600, 4), wait(5), wait(1), north(600, 5)]
}

test "the robots stand still until something isn't a twitch" {
  expect clean([east(600, 4), north(600, 4), east(600, 5)], 0.05)
    == [wait(4), wait(4), east(600, 5)]
}

test "a wait that ends a trip is never a twitch, but a short move is" {
  expect clean([east(600, 5), north(600, 1)], 0.05) == [east(600, 5), east(600, 1)]
  expect clean([east(600, 5), north(600, 1), wait(1)], 0.05)
    == [east(600, 5), east(600, 1), wait(1)]
  last = each(wait(1), north(600, 0))
  expect clean([east(600, 5), wait(1), last], 0.05) == [east(600, 5), wait(1), last]
}

test "a move is judged whole, even across lines that take no time" {
  moves = [east(600, 2), each(east(600, 0), wait(0), north(600, 0)), east(600, 2), east(600, 1)]
  expect clean(moves, 0.05) == moves.list()
  expect clean(moves, 0.06) == [wait(5)]
}

test "a run can be too long for one Move" {
  moves = [east(600, 1), east(600, u32.max_value()), east(600, 1)]
  expect clean(moves, 1) == moves.list()
}

// With few commands and short times, many lines match their neighbors, and many are twitches.
data Line { east: Int where 0 <= it <= 2, is_northward: Bool, ticks: Int where 0 <= it <= 6 }

fn Line.move(self) -> Move {
  Move { command: Command { east: i16(@east), north: i16(Int(@is_northward)) }, ticks: u32(@ticks) }
}

test "any lines are cleaned as the plain rule says" (lines: List<Line>) {
  moves = lines.map(line => line.move())
  debounce: Debounce = each(0.01, 0.02, 0.03, 0.05, 0.08, 1)
  expect ticks_of(clean(moves, debounce)) == plain.cleaned_ticks(ticks_of(moves), debounce.units)
}

test "splitting moves changes no tick" (lines: List<(Line, u8)>) {
  var whole = List<Move>(), split = List<Move>()
  for (line, cut) in lines {
    first = cut % (line.ticks + 1)
    whole.push(line.move())
    for ticks in [first, line.ticks - first] { split.push(Line { ..line, ticks }.move()) }
  }

  debounce: Debounce = each(0.02, 0.03, 0.05, 0.08)
  expect ticks_of(clean(split, debounce)) == ticks_of(clean(whole, debounce))
}

test "the stick wavers from the first twitches that last over a second in a row" {
  second = [east(600, 40), wait(20), north(600, 40)].list()
  expect find_wavering(second + [wait(50)] + second + [wait(49), east(600, 0)], 0.5) is none
  expect find_wavering(second + [east(600, 1)], 0.5) == 0
  expect find_wavering(
    second + [wait(50)] + second + [east(600, 1), wait(50)] + second + second,
    0.5,
  ) == 150
}

test "wavering is found as the plain rule says" (lines: List<Line>) {
  moves = lines.map(line => line.move()).repeat(each(1, 10))
  debounce: Debounce = each(0.01, 0.05, 0.08, 0.13, 1)
  expect find_wavering(moves, debounce) == plain.wavering_start(ticks_of(moves), debounce.units)
}
