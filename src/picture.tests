import ./trip { Setup }

fn lines_of(game: Game) -> List<Text> {
  var frame = Frame((columns, rows))
  draw(edit frame, game)
  frame.text().lines().map(line => Text(line))
}

fn driven_east(ticks: Int) -> Game {
  var game = Game(Setup {}, 1)
  game.steer(:east)
  for _ in 0..ticks { game.tick() }
  game
}

test "at first both robots are at the kitchen, with level soup" {
  game = driven_east(0)
  lines = lines_of(game)
  expect lines[0].contains("Drive up to table {game.order}")
  expect lines.count(line => line.contains(">{game.order}<")) == 1
  expect lines[9].starts_with("C   @ ")
  expect lines[4].ends_with("│▅▅▅▅▅▅▅▅▅▅▅│  │▅▅▅▅▅▅▅▅▅▅▅│")
}

test "on setting off, the raw soup goes over the back of its bowl" {
  lines = lines_of(driven_east(13))
  expect lines[2].char_list()[53] == '█' and lines[6].char_list()[63] == ' '
  expect lines[11].char_list()[50..].all(cell => cell == ' ')
}

test "the shaped robot trails the raw one, over the raw one's puddles" {
  lines = lines_of(driven_east(100))

  // The raw robot has just reached a cell, and the shaped one is a little over a cell behind.
  expect lines[9].contains("~~S~R") and not lines[9].contains("*")
  expect lines[19].contains("!") and not lines[21].contains("!")
}

test "the clock runs while a robot moves" {
  expect lines_of(driven_east(100))[20].starts_with("shaped  1.00 s, 0.0 mL lost")
}

test "each robot's line has its own loss on finished trips" {
  var game = Game(Setup {}, 1)
  top = room.top_of(game.order)
  game.steer(:east)
  while game.trip.raw.position.east < top.west * millimeter { game.tick() }
  game.steer(if top.south > room.main_aisle { :north } else { :south })
  for _ in 0..1000 { game.tick() }

  lines = lines_of(game)
  (raw, shaped) = (game.trip.raw.soup.lost, game.trip.shaped.soup.lost)
  expect lines[0].contains("is served") and raw > shaped + 100
  expect lines[18].contains("(on finished trips: {report.milliliters(raw)})")
  expect lines[20].contains("(on finished trips: {report.milliliters(shaped)})")
}
