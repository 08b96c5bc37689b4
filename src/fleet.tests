import random
import ./bowl
import ./motion { Heading, Move }
import ./samples { ShortMove, batch_of, east }
import ./tour { Tour }

fn expect_plain_outcomes(setup: Setup, batch: Batch) {
  for is_charted in [false, true] {
    for trip, made in outcomes(setup, batch, is_charted) {
      expect made == outcome.of_moves(setup, batch.moves_of(trip), is_charted)
    }
  }
}

test "a tour's outcomes are the plain ones" (setup: Setup, seed: Int) {
  var tour = Tour(seed), batch = Batch()
  for _ in 0..8 {
    batch.end_trip(tour.next_delivery(move => batch.add_move(move)))
  }

  expect_plain_outcomes(setup, batch)
}

// There are enough trips for a second convoy. Some moves take no time.
test "a joystick log's outcomes are the plain ones" (setup: Setup, seed: Int) {
  var rng = random.new(seed), batch = Batch()
  for _ in 0..40 {
    top_speed = rng.between(0, motion.top_speed)
    for _ in 0..rng.between(1, 12) {
      speed = if rng.below(5) == 0 { 0 } else { rng.between(0, top_speed) }
      batch.add_move(Move {
        command: Heading.all[rng.below(8)].at(speed),
        ticks: u32(rng.below(30)),
      })
    }

    batch.end_trip()
  }

  expect_plain_outcomes(setup, batch)
}

test "any commands' outcomes are the plain ones" (setup: Setup, short: List<ShortMove>) {
  moves = samples.moves_of(short.first_items(6))
  expect_plain_outcomes(setup, batch_of([moves, moves.reversed(), moves, moves.last_items(2)]))
}

test "trips that stand still, end with a wait or spill after their stop" {
  moves: List<Move> = each(
    [east(0, 0)],
    [east(900, 0), east(0, 70)],
    [east(300, 20), east(0, 400)],
    [east(1200, 27)],
    [east(600, 27), east(-600, 27)],
    [east(1, 1)],
  )
  expect_plain_outcomes(Setup { bowl: each(bowl.Bowl.all) }, batch_of(List.filled(4, moves)))
}

test "a convoy has room for a change in every lane at every tick" {
  moves = List.filled_by(200, tick => east(if tick % 2 == 0 { 90 } else { -70 }, 1))
  expect_plain_outcomes(Setup { bowl: :tureen, tuning: 200 }, batch_of(List.filled(lanes, moves)))
}

test "a wave that a Soup sets to zero, and then a spill" {
  expect_plain_outcomes(
    Setup { bowl: :cup },
    batch_of(List.filled(4, [east(7, 5000), east(700, 50)].list())),
  )
}

test "a trip that's much longer than the rest runs by itself" {
  batch =
    batch_of([[east(500, 3000)], [east(500, 30)], [east(-500, 31)], [east(50, 32)], [east(5, 33)]])
  plans = List.filled_by(5, trip => Plan(batch, trip)).sorted_by(plan => plan.ticks)
  expect not is_worth_a_convoy(plans) and is_worth_a_convoy(plans[..4])
  expect_plain_outcomes(Setup {}, batch)
}

test "trips that are too long for a lane's clock run by themselves" {
  (ticks, is_a_convoy) = each((u32(1) << 30, true), (u32(1) << 31, false))
  batch = batch_of(List.filled(4, [east(500, ticks)].list()))
  expect is_worth_a_convoy(List.filled_by(4, trip => Plan(batch, trip))) == is_a_convoy
}

// The other tests would pass even if every trip were left to the plain code.
test "a convoy is sure of ordinary trips" {
  var tour = Tour(1), batch = Batch(), convoy = Convoy(Setup {}, is_charted: true)
  for _ in 0..lanes {
    batch.end_trip(tour.next_delivery(move => batch.add_move(move)))
  }

  var made = List.filled(lanes, Outcome {})
  expect convoy.run(batch, List.filled_by(lanes, trip => Plan(batch, trip)), edit made) == 0
}

test "a trip that's too close to call is left to the plain code" {
  close = [east(833, 21)].list()
  batch = batch_of([[east(500, 30)], close, [east(-500, 31)], [east(50, 32)], [east(5, 33)]])
  var convoy = Convoy(Setup {}, is_charted: false), made = List.filled(5, Outcome {})
  expect convoy.run(batch, List.filled_by(5, trip => Plan(batch, trip)), edit made) == 1 << 1
  expect_plain_outcomes(Setup {}, batch)
}

// A search found these. A Soup sets the crawl's wave to zero and a lane doesn't, and that's enough
// to change a drop later on, so a convoy with no bound on its error gets each of them wrong.
test "trips in which a calmed wave decides a drop" {
  (dish, moves) = each(
    (bowl.Bowl.bowl, [east(10, 5929), east(200, 5), east(910, 5)]),
    (bowl.Bowl.bowl, [east(10, 5917), east(360, 26), east(200, 1)]),
    (bowl.Bowl.tureen, [east(10, 6789), east(730, 37), east(910, 40)]),
    (bowl.Bowl.tureen, [east(10, 6784), east(870, 7), east(460, 24)]),
  )
  expect_plain_outcomes(Setup { bowl: dish }, batch_of(List.filled(4, moves.list())))
}
