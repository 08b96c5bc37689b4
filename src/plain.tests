// Slow, plain models for tests to compare the program with: of speed limits, of twitches, and of
// the tuned code that writes reports and CSV. It also has helpers for those comparisons.
// Keep each model apart from the code that it checks, or one slip would change both.
import ./chart { Bars, Chart }
import ./motion { Command, Move, Position, millimeter }
import ./page { Page }
import ./report
import ./samples { Typed }
import ./slowing { Limit }
import ./tour { Route }
import ./trip { Robot, Setup, Trip }

// Returns each tick's command under a speed limit. A leg's faster ticks add to the distance that's
// owed, which is paid in ticks at the limit, and then in one slower tick at the leg's end.
pub fn slowed_ticks(lines: [Typed], limit: Limit) -> List<Command> {
  var slowed = List<Command>()
  for leg in lines.flat_map(line => List.filled(line.ticks, line)).chunks_by(tick => tick.heading) {
    top = leg[0].heading?.at(10 * limit) else motion.stop
    var owed = motion.stop
    for tick in leg {
      command = tick.move().command
      if tick.speed <= limit or tick.heading is none {
        slowed.push(command)
        continue
      }

      var east = Int(owed.east) + command.east, north = Int(owed.north) + command.north
      while east.abs() >= Int(top.east).abs() and north.abs() >= Int(top.north).abs() {
        slowed.push(top)
        (east, north) = (east - top.east, north - top.north)
      }

      owed = Command { east: i16(east), north: i16(north) }
    }

    if owed != motion.stop { slowed.push(owed) }
  }

  slowed
}

// A run of one command that's under `threshold` ticks is a twitch, unless it's a wait that ends the
// trip. Its ticks get the command before them, or a stop if there's none.
pub fn cleaned_ticks(commands: [Command], threshold: Int) -> List<Command> {
  var cleaned = List<Command>()
  for run in commands.chunks_by(command => command) {
    is_last_wait = run[0] == motion.stop and cleaned.size + run.size == commands.size
    is_twitch = run.size < threshold and not is_last_wait
    cleaned.grow_by(run.size, if is_twitch { cleaned.last() else motion.stop } else { run[0] })
  }

  cleaned
}

// The first tick that begins more than a second of nothing but twitches, if any does.
pub fn wavering_start(commands: [Command], threshold: Int) -> Int? {
  var twitches = List<Bool>()
  for run in commands.chunks_by(command => command) {
    is_last_wait = run[0] == motion.stop and twitches.size + run.size == commands.size
    twitches.grow_by(run.size, run.size < threshold and not is_last_wait)
  }

  for tick in 0..twitches.size - 100 {
    if not twitches[tick..tick + 101].has(false) { return tick }
  }

  none
}

// The furthest that a lane's wave may be from a Soup's, in mm, which soups.tests checks. The tests
// of what a convoy decides use this, and not the convoy's own bound.
pub const worst_error = 4.7e-7

// Offsets on both sides of 0, from `largest` down to a ten-billionth of it.
pub fn closing_in(largest: F64) -> List<F64> {
  List.filled_by(34, halvings => largest * 0.5.powi(halvings)).flat_map(size => [-size, size])
}

// What `write` puts on a page, which starts with room for a report.
pub fn written(write: fn(edit Page)) -> Text {
  var page = Page()
  page.make_room(1024)
  write(edit page)
  page.text().utf8_lossy()
}

fn csv_fields(robot: Robot) -> Text {
  east = F64(robot.velocity.east) / F64(motion.fine)
  north = F64(robot.velocity.north) / F64(motion.fine)
  "{east},{north},{robot.soup.crest().to_fixed(3)},{robot.soup.lost}"
}

pub fn csv_row(trip_number: Int, trip: Trip) -> Text {
  "{trip_number},{trip.ticks},{csv_fields(trip.raw)},{csv_fields(trip.shaped)}\n"
}

fn distance(units: Int, ahead: Str, behind: Str) -> Text {
  meters = (F64(units) / F64(1000 * millimeter)).abs()
  "{meters.to_fixed(2)} m {if units < 0 { behind } else { ahead }}"
}

pub fn displacement(to: Position) -> Text {
  east = distance(to.east, "east", "west")
  north = distance(to.north, "north", "south")
  "{east} and {north}"
}

fn robot_row(name: Str, robot: Robot) -> Text {
  slosh = if robot.soup.is_gone() { "no soup" } else { "{robot.slosh_left.to_fixed(2)} mm" }
  report.row(name, report.seconds(robot.travel_ticks), report.milliliters(robot.soup.lost), slosh)
}

fn symbols(bars: Bars) -> Text { Text.from_chars(bars.all[..bars.size].map(chart.symbol)) }

pub fn chart_rows(raw: Bars, shaped: Bars) -> Text {
  "  raw    |{symbols(raw)}|\n  shaped |{symbols(shaped)}|\n"
}

fn title(number: Int, route: Route?) -> Text {
  Route { from, to } = route else return "Trip {number}"
  start = if from is some(served) { "table {served}" } else { "kitchen" }
  "Trip {number}, {start} to table {to}"
}

pub fn trip_report(setup: Setup, number: Int, route: Route?, moves: [Move]) -> Text {
  var trip = Trip(setup, Position {}), waves = Chart(setup, moves)
  trip.run(moves, now => waves.watch(now))
  (raw, shaped) = waves.finish(trip)
  "\n{title(number, route)}: both robots stop {displacement(trip.raw.position)}\n"
    + report.row("", "travel time", "soup lost", "slosh left")
    + robot_row("raw", trip.raw)
    + robot_row("shaped", trip.shaped)
    + chart_rows(raw, shaped)
}
