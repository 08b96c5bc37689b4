import ./samples { ShortMove, east, moves_of }

fn finished(setup: Setup, moves: [Move]) -> Trip {
  var trip = Trip(setup, Position {})
  trip.run(moves, _ => {})
  trip
}

test "at a walk, shaping saves all of the soup and costs one period" {
  trip = finished(Setup {}, [east(600, 300)])
  expect trip.raw.travel_ticks == 300 and trip.shaped.travel_ticks == 354
  expect trip.raw.soup.lost > 100_000 and trip.shaped.soup.lost == 0
  expect trip.shaped.position == Position { east: 1800 * motion.millimeter }
}

test "at top speed, even the shaped robot spills during the move" {
  trip = finished(Setup {}, [east(1200, 300)])
  expect 0 < trip.shaped.soup.lost < trip.raw.soup.lost
  expect trip.shaped.slosh_left < 0.1
}

test "soup that spills after the stop is counted" {
  trip = finished(Setup {}, [east(1200, 10)])
  var waited = copy trip
  for _ in 0..1000 { waited.tick(motion.stop) }
  expect waited.raw.soup.lost == trip.raw.soup.lost > 0
}

test "a trip isn't at rest between a tap's impulses" {
  var trip = Trip(Setup {}, Position {})
  trip.tick(Command { east: 100 })
  for _ in 0..54 {
    trip.tick(motion.stop)
    expect not trip.is_at_rest()
  }

  trip.tick(motion.stop)
  expect trip.is_at_rest() and trip.shaped.travel_ticks == 55
}

test "a trip with no moves takes no time" {
  trip = finished(Setup {}, [Move { command: motion.stop, ticks: each(0, 500) }])
  expect trip.raw.travel_ticks == 0 and trip.shaped.travel_ticks == 0
}

test "every tuning fits in the shaper's history" {
  for bowl in Bowl.all {
    for tuning in 50..=200 { expect 8 <= Setup { bowl, tuning }.impulses().gap <= 61 }
  }
}

test "every tuning's last impulse has some weight, as a convoy needs" {
  for bowl in Bowl.all {
    for tuning in 50..=200 { expect Setup { bowl, tuning }.impulses().last > 0 }
  }
}

test "both robots come to rest where the commands lead" (setup: Setup, short: List<ShortMove>) {
  moves = moves_of(short)
  trip = finished(setup, moves)
  expect not trip.raw.is_moving() and not trip.shaped.is_moving()
  expect trip.shaped.position == trip.raw.position
  expect trip.raw.position.east == fine * moves.sum(move => Int(move.ticks) * move.command.east)
  expect trip.raw.position.north == fine * moves.sum(move => Int(move.ticks) * move.command.north)
}

test "a tuned shaper leaves under 1% of the slosh" (bowl: Bowl, short: List<ShortMove>) {
  moves = moves_of(short)
  trip = finished(Setup { bowl }, moves)

  // Each change of speed leaves a little, and at worst those add up.
  var changes = 0.0, previous = motion.stop
  for command in moves.map(move => move.command) + [motion.stop] {
    changes += F64(command.east - previous.east).hypot(F64(command.north - previous.north))
    previous = command
  }

  expect trip.shaped.slosh_left <= 0.01 * bowl.sensitivity() * changes
}

// The share of the raw slosh that's left once the shaped robot is up to speed.
fn share_left(setup: Setup) -> F64 {
  var trip = Trip(setup, Position {})
  for _ in 0..150 { trip.tick(Command { north: 1000 }) }
  trip.shaped.soup.slosh() / trip.raw.soup.slosh()
}

test "the shaper forgives a small error in the period, but not a large one" {
  bowl = each(Bowl.all)
  expect share_left(Setup { bowl }) < 0.002
  expect share_left(Setup { bowl, tuning: 90 }) < 0.05
  expect share_left(Setup { bowl, tuning: 110 }) < 0.05
  expect share_left(Setup { bowl, tuning: 200 }) > 0.95
}
