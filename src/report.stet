// Puts a trip's results into words.
import ./motion { Position, millimeter, ticks_per_second }
import ./shaper
import ./trip { Robot, Setup, Trip }

pub fn seconds(ticks: Int) -> Text { "{(F64(ticks) / F64(ticks_per_second)).to_fixed(2)} s" }

// Rounds up, so that a few drops never show as nothing.
pub fn milliliters(microliters: Int) -> Text {
  tenths = microliters.ceil_div(100)
  "{(tenths / 10).with_commas()}.{tenths % 10} mL"
}

fn percent(weight: shaper.Weight) -> Text {
  "{(100.0 * F64(weight) / F64(motion.fine)).to_fixed(1)}%"
}

fn distance(units: Int, ahead: Str, behind: Str) -> Text {
  meters = (F64(units) / F64(1000 * millimeter)).abs()
  "{meters.to_fixed(2)} m {if units < 0 { behind } else { ahead }}"
}

fn displacement(to: Position) -> Text {
  east = distance(to.east, "east", "west")
  north = distance(to.north, "north", "south")
  "{east} and {north}"
}

pub fn describe_setup(setup: Setup) -> Text {
  (bowl, impulses) = (setup.bowl, setup.impulses())
  "The {bowl.name} holds {milliliters(bowl.serving())}, {bowl.rim} mm below its rim, "
    + "and sloshes every {bowl.period().to_fixed(2)} s.\n"
    + "The shaper sends {percent(impulses.first)} of a command now, "
    + "{percent(impulses.middle)} after {seconds(impulses.gap)}, "
    + "{percent(impulses.last)} after {seconds(impulses.span())}.\n"
}

fn row(name: Str, time: Str, lost: Str, last: Str) -> Text {
  "  {name.pad_end(6)} {time.pad_start(12)} {lost.pad_start(15)} {last.pad_start(11)}\n"
}

fn robot_row(name: Str, robot: Robot) -> Text {
  slosh = if robot.soup.is_gone() { "no soup" } else { "{robot.slosh_left.to_fixed(2)} mm" }
  row(name, seconds(robot.travel_ticks), milliliters(robot.soup.lost), slosh)
}

// The trip has to have started at the origin.
pub fn describe_trip(title: Str, trip: Trip) -> Text {
  proved require trip.shaped.position == trip.raw.position

  "\n{title}: both robots stop {displacement(trip.raw.position)}\n"
    + row("", "travel time", "soup lost", "slosh left")
    + robot_row("raw", trip.raw)
    + robot_row("shaped", trip.shaped)
}

// One robot's results, added up over its trips.
pub data Tally { travel_ticks: Int = 0, lost: Int = 0, clean_trips: Int = 0 }

fn Tally.add(edit self, robot: Robot) {
  @travel_ticks += robot.travel_ticks
  @lost += robot.soup.lost
  @clean_trips += Int(robot.soup.lost == 0)
}

fn Tally.row(self, name: Str) -> Text {
  row(name, seconds(@travel_ticks), milliliters(@lost), @clean_trips.with_commas())
}

pub data Totals { trips: Int = 0, ticks: Int = 0, raw: Tally = Tally {}, shaped: Tally = Tally {} }

pub fn Totals.add(edit self, trip: Trip) {
  @trips += 1
  @ticks += trip.ticks
  @raw.add(trip.raw)
  @shaped.add(trip.shaped)
}

pub fn Totals.describe(self) -> Text {
  "\nIn all: {@trips.with_noun("trip")}, {@ticks.with_noun("tick")}\n"
    + row("", "travel time", "soup lost", "clean trips")
    + @raw.row("raw")
    + @shaped.row("shaped")
}
