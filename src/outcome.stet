// What's reported about a trip, in the units that it's reported in.
import ./chart { Bars, Chart }
import ./course { Steering }
import ./digits { fixed_units }
import ./motion { Move, Position }
import ./shaper { Impulses }
import ./trip { Robot, Setup, Trip }

// How one robot did.
pub data Score {
  travel_ticks: Size = 0,
  lost: Size = 0,
  // In hundredths of a mm. It's none if all of the soup is lost.
  slosh_left: Size? = 0,
}

fn score_of(robot: Robot) -> Score {
  Score {
    travel_ticks: robot.travel_ticks,
    lost: robot.soup.lost,
    slosh_left: if robot.soup.is_gone() { none } else { fixed_units(robot.slosh_left, 2) },
  }
}

pub data Outcome {
  // Until the trip is over. This is 0 if each robot had its own limit.
  ticks: Size = 0,
  // Where both robots stop.
  position: Position = Position {},
  raw: Score = Score {},
  shaped: Score = Score {},
  // These are empty unless the trip was charted.
  raw_bars: Bars = Bars {},
  shaped_bars: Bars = Bars {},
}

// Whether the robot's travel time is when it last stops, and it has lost no more than was served.
pub spec fn Score.is_true_to(self, moves: [Move], steering: Steering, served: Int) -> Bool {
  course.stops_after(steering, moves, @travel_ticks) and @lost <= served
}

// What's proved of every trip that `drive` or `tour` reports.
pub spec fn Outcome.is_true_to(self, moves: [Move], impulses: Impulses, served: Int) -> Bool {
  course.leads_to(moves, @position)
    and @raw.is_true_to(moves, :raw, served)
    and @shaped.is_true_to(moves, :shaped(impulses), served)
}

// "Both robots stop" at the reported spot: each has driven just that far in its own travel time.
pub proof fn both_stop_there(made: Outcome, moves: [Move], impulses: Impulses, served: Int) {
  require made.is_true_to(moves, impulses, served)

  spec raw_time = made.raw.travel_ticks
  spec shaped_time = made.shaped.travel_ticks
  claim course.distance(:raw, moves, raw_time, :east) == made.position.east
  claim course.distance(:raw, moves, raw_time, :north) == made.position.north
  claim course.distance(:shaped(impulses), moves, shaped_time, :east) == made.position.east
  claim course.distance(:shaped(impulses), moves, shaped_time, :north) == made.position.north

  course.rests_at_destination(:raw, moves, raw_time, raw_time, :east)
  course.rests_at_destination(:raw, moves, raw_time, raw_time, :north)
  course.rests_at_destination(:shaped(impulses), moves, shaped_time, shaped_time, :east)
  course.rests_at_destination(:shaped(impulses), moves, shaped_time, shaped_time, :north)
}

pub fn Outcome.of(trip: Trip) -> Outcome {
  proved require trip.shaped.position == trip.raw.position

  Outcome {
    ticks: trip.ticks,
    position: trip.raw.position,
    raw: score_of(trip.raw),
    shaped: score_of(trip.shaped),
  }
}

// Makes a trip from the origin, a tick at a time. Its chart is drawn as if the moves took at least
// `min_ticks`.
pub fn of_moves(setup: Setup, moves: [Move], is_charted: Bool, min_ticks: Int = 0) -> Outcome {
  claim result.is_true_to(moves, setup.impulses(), setup.bowl.serving())

  var trip = Trip(setup, Position {})
  if not is_charted {
    trip.run(moves, _ => {})
    return Outcome.of(trip)
  }

  var chart = Chart(setup, moves, min_ticks)
  trip.run(moves, now => chart.watch(now))
  (raw_bars, shaped_bars) = chart.finish(trip)
  Outcome { ..Outcome.of(trip), raw_bars, shaped_bars }
}
