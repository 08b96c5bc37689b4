import ./motion { Heading }
import ./outcome { Score }
import ./plain
import ./samples { Typed }

fn held(heading: Heading, speed: Limit, ticks: u32) -> Move {
  Move { command: heading.at(10 * speed), ticks }
}

fn score(setup: Setup, moves: [Move], side: Side) -> Score {
  made = outcome.of_moves(setup, moves, is_charted: false)
  if side is :raw { made.raw } else { made.shaped }
}

test "the best limit can be above one that spills" {
  moves = [held(:east, 60, 100)]
  expect Limits(Setup {}, moves) == Limits { raw: 23, shaped: none }
  for limit in [20, 21] { expect score(Setup {}, slow(moves, limit), :raw).lost > 0 }
}

test "soup that spills after the stop rules a limit out" {
  moves = [held(:east, 20, 27)]
  var trip = Trip(Setup {}, Position {})
  for _ in 0..27 { trip.tick(moves[0].command) }
  expect trip.raw.soup.lost == 0 and spills(Setup {}, moves, :raw)
}

test "a robot that spills at every limit gets 1" {
  moves = [held(:east, 1, 16), held(:west, 1, 16)].repeat(20)
  limits = Limits(Setup { bowl: :cup }, moves)
  expect limits == Limits { raw: 1, shaped: none }
  expect limits.outcome(Setup { bowl: :cup }, moves, is_charted: false).raw.lost > 0
}

test "a trip that goes nowhere needs no limit" {
  expect Limits(Setup {}, [Move { command: motion.stop, ticks: each(0, 100) }])
    == Limits { raw: none, shaped: none }
}

// This slows the lines by the plain rule, and runs each trip to its end.
fn plain_best(setup: Setup, lines: [Typed], side: Side) -> (Limit?, Score) {
  var limit: Limit? = none, made = score(setup, lines.map(line => line.move()), side)
  for next in reverse 1..121 {
    if made.lost == 0 { break }
    moves = plain.slowed_ticks(lines, next).map(command => Move { command, ticks: 1 })
    (limit, made) = (next, score(setup, moves, side))
  }

  (limit, made)
}

test "each robot gets the highest clean limit, and its score under it" (
  setup: Setup,
  lines: [Typed; 3],
) {
  set_time_limit(120s)
  moves = lines.map(line => line.move())
  limits = Limits(setup, moves)
  made = limits.outcome(setup, moves, is_charted: true)
  expect (limits.raw, made.raw) == plain_best(setup, lines, :raw)
  expect (limits.shaped, made.shaped) == plain_best(setup, lines, :shaped)
  expect made.position == outcome.of_moves(setup, moves, is_charted: false).position
}

// Waiting at the end changes nothing about a robot's soup, but gives its chart the other's scale.
test "both charts take the time scale of the longer moves" {
  (fast, crawl) = ([held(:east, 60, 100)].list(), [held(:east, 20, 300)].list())
  padded = fast + [Move { command: motion.stop, ticks: 200 }]
  (limits, raw, shaped) = each(
    (Limits { raw: 20, shaped: none }, crawl, padded),
    (Limits { raw: none, shaped: 20 }, padded, crawl),
  )
  made = limits.outcome(Setup {}, fast, is_charted: true)
  expect made.raw_bars == outcome.of_moves(Setup {}, raw, is_charted: true).raw_bars
  expect made.shaped_bars == outcome.of_moves(Setup {}, shaped, is_charted: true).shaped_bars
}
