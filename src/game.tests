fn Game.wait(edit self, ticks: Int) {
  for _ in 0..ticks { @tick() }
}

// Drives from the kitchen until the bumper stops the robots at the table that has ordered.
fn Game.deliver(edit self) {
  top = room.top_of(@order)
  @steer(:east)
  while @trip.raw.position.east < top.west * millimeter { @tick() }
  @steer(if top.south > room.main_aisle { :north } else { :south })
  @wait(1000)
}

test "nothing happens before the first move" {
  var game = Game(Setup {}, 1)
  game.wait(100)
  expect game.trip.ticks == 0 and game.final_totals() == Totals {}
}

test "stopping at the table serves it once, and brings a new order" (seed: Int) {
  var game = Game(Setup {}, seed)
  first = game.order
  game.deliver()
  expect game.served == first and game.order != first and game.heading is none
  expect game.totals.trips == 1 and game.final_totals() == game.totals
  expect game.totals.raw.lost == game.trip.raw.soup.lost > game.totals.shaped.lost
  expect game.raw.puddles.size > game.shaped.puddles.size
}

// At top speed both robots spill as they set off, and the shaped one's wave is soon gone.
test "a robot leaves puddles only while its own soup spills" {
  var game = Game(Setup {}, 1), raw = Set<Point>(), shaped = Set<Point>()
  for _ in 0..6 { game.speed_up() }
  game.steer(:east)
  for _ in 0..400 {
    earlier = copy game.trip
    game.tick()
    raw.extend(puddle_since(earlier.raw, game.trip.raw))
    shaped.extend(puddle_since(earlier.shaped, game.trip.shaped))
  }

  expect game.raw.puddles == raw and game.shaped.puddles == shaped
  expect raw.size > shaped.size > 0
}

fn puddle_since(earlier: Robot, now: Robot) -> List<Point> {
  if now.soup.lost == earlier.soup.lost { return [] }
  [Point { east: snap(now.position.east), north: snap(now.position.north) }]
}

test "the next move starts a trip with fresh bowls" {
  var game = Game(Setup {}, 1)
  game.deliver()
  game.steer(:west)
  game.tick()
  expect game.served is none and game.trip.ticks == 1 and game.trip.raw.soup.lost == 0
  expect game.raw.puddles.is_empty() and game.final_totals().trips == 2
}

// The game's own trips start wherever the last one ended, and `drive`'s at the origin.
test "a later trip goes on from the table, and scores what `drive` would" (
  setup: Setup,
  seed: Int,
) {
  var game = Game(setup, seed)
  game.deliver()
  (at_table, first) = (game.trip.raw.position, game.totals)
  away: Heading = if at_table.north > room.main_aisle * millimeter { :south } else { :north }
  game.steer(away)
  game.wait(50)
  game.steer(none)
  game.wait(500)

  made = outcome.of_moves(setup, [motion.Move { command: away.at(600), ticks: 50 }], false)
  var expected = copy first
  expected.add(made)
  totals = game.final_totals()
  expect totals.trips == 2 and totals.raw == expected.raw and totals.shaped == expected.shaped
  expect game.trip.shaped.position
    == motion.Position { east: at_table.east, north: at_table.north + made.position.north }
}

test "stopping anywhere else serves nobody" {
  var game = Game(Setup {}, 1)
  game.steer(:east)
  game.wait(2000)
  expect game.heading is none and game.trip.is_over() and game.totals.trips == 0
}

test "the speed stays between a crawl and the top speed" {
  var game = Game(Setup {}, 1)
  for _ in 0..20 { game.speed_up() }
  expect game.speed == 1200
  for _ in 0..20 { game.slow_down() }
  expect game.speed == 100
}

data Step { heading: Heading?, is_faster: Bool, ticks: u8 }

test "however I drive, neither robot hits anything" (setup: Setup, steps: List<Step>) {
  var game = Game(setup, 1)
  for step in steps.first_items(40) {
    game.steer(step.heading)
    if step.is_faster { game.speed_up() } else { game.slow_down() }
    for _ in 0..step.ticks {
      game.tick()
      expect room.is_clear(game.trip.raw.position)
      expect room.is_clear(game.trip.shaped.position, margin: 0)
    }
  }

  game.steer(none)
  game.wait(200)
  expect game.trip.shaped.position == game.trip.raw.position
}

// The shaped robot cuts corners, most of all when it's fast and its impulses are far apart.
test "the shaped robot clears a table's corner at top speed" {
  var game = Game(Setup { bowl: :tureen, tuning: 200 }, 1), has_cut_corner = false
  for _ in 0..6 { game.speed_up() }
  route: List<(Heading, Int)> = [(:north, 37), (:east, 201), (:north, 100)]
  for (heading, ticks) in route {
    game.steer(heading)
    for _ in 0..ticks {
      game.tick()
      has_cut_corner = has_cut_corner or not room.is_clear(game.trip.shaped.position)
      expect room.is_clear(game.trip.shaped.position, margin: 100)
    }
  }

  expect has_cut_corner
}
