// What's reported about a trip, in the units that it's reported in.
import ./chart { Bars, Chart }
import ./digits { fixed_units }
import ./motion { Move, Position }
import ./trip { Robot, Setup, Trip }

// How one robot did.
pub data Score {
  travel_ticks: Size = 0,
  lost: Size = 0,
  // In hundredths of a mm. It's none if all of the soup is lost.
  slosh_left: Size? = 0,
}

fn score_of(robot: Robot) -> Score {
  Score {
    travel_ticks: robot.travel_ticks,
    lost: robot.soup.lost,
    slosh_left: if robot.soup.is_gone() { none } else { fixed_units(robot.slosh_left, 2) },
  }
}

pub data Outcome {
  ticks: Size = 0,
  // Where both robots stop.
  position: Position = Position {},
  raw: Score = Score {},
  shaped: Score = Score {},
  // These are empty unless the trip was charted.
  raw_bars: Bars = Bars {},
  shaped_bars: Bars = Bars {},
}

pub fn Outcome.of(trip: Trip) -> Outcome {
  proved require trip.shaped.position == trip.raw.position

  Outcome {
    ticks: trip.ticks,
    position: trip.raw.position,
    raw: score_of(trip.raw),
    shaped: score_of(trip.shaped),
  }
}

// Makes a trip from the origin, a tick at a time.
pub fn of_moves(setup: Setup, moves: [Move], is_charted: Bool) -> Outcome {
  var trip = Trip(setup, Position {})
  if not is_charted {
    trip.run(moves, _ => {})
    return Outcome.of(trip)
  }

  var chart = Chart(setup, moves)
  trip.run(moves, now => chart.watch(now))
  (raw_bars, shaped_bars) = chart.finish(trip)
  Outcome { ..Outcome.of(trip), raw_bars, shaped_bars }
}
