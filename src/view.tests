import ./trip { Setup }

fn render(edit session: ui.Session, edit game: Game) -> Text {
  session.render((edit provider) => with ui.View = edit provider { show(edit game) }).text()
}

test "each key moves the joystick" {
  (keys, expected) = each(
    ("w", "north, 60"),
    ("a", "west, 60"),
    ("s+", "south, 70"),
    ("d--", "east, 40"),
    ("\x1b[A", "north, 60"),
    ("\x1b[B", "south, 60"),
    ("\x1b[C=", "east, 70"),
    ("\x1b[D", "west, 60"),
    ("d ", "released, 60"),
  )
  var game = Game(Setup {}, 1), session = ui.Session.new((80, 24))
  _ = render(edit session, edit game)
  session.send_keys(keys)
  expect render(edit session, edit game).contains("Joystick {expected} cm/s")
}

test "the game runs in real time, unless the terminal is too small to show it" {
  (size, ticks) = each(((80, 24), 90), ((79, 24), 0), ((80, 23), 0))
  var game = Game(Setup {}, 1), session = ui.Session.new(size)
  game.steer(:east)
  expect render(edit session, edit game).contains("Paused") == (ticks == 0)
  for _ in 0..90 {
    session.advance(10ms)
    _ = render(edit session, edit game)
  }

  expect game.trip.ticks == ticks
}
