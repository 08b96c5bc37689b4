// Puts the setup and the totals into words.
import ./debouncing { Debounce }
import ./motion { ticks_per_second }
import ./outcome { Outcome, Score }
import ./shaper
import ./slowing { Policy }
import ./trip { Setup }

pub fn seconds(ticks: Int) -> Text { "{(F64(ticks) / F64(ticks_per_second)).to_fixed(2)} s" }

// Rounds up, so that a few drops never show as nothing.
pub fn milliliters(microliters: Int) -> Text {
  tenths = microliters.ceil_div(100)
  "{(tenths / 10).with_commas()}.{tenths % 10} mL"
}

fn percent(weight: shaper.Weight) -> Text {
  "{(100.0 * F64(weight) / F64(motion.fine)).to_fixed(1)}%"
}

pub fn describe_setup(setup: Setup) -> Text {
  (bowl, impulses) = (setup.bowl, setup.impulses())
  "The {bowl.name} holds {milliliters(bowl.serving())}, {bowl.rim} mm below its rim, "
    + "and sloshes every {bowl.period().to_fixed(2)} s.\n"
    + "The shaper sends {percent(impulses.first)} of a command now, "
    + "{percent(impulses.middle)} after {seconds(impulses.gap)}, "
    + "{percent(impulses.last)} after {seconds(impulses.span())}.\n"
}

pub fn describe_limit(policy: Policy) -> Text {
  match policy {
    :fixed(limit) => "The speed limit is {limit} cm/s.\n"
    :best => "Each robot has its own best speed limit for each trip.\n"
  }
}

pub fn describe_debounce(debounce: Debounce) -> Text {
  "Twitches under {debounce} s are ignored.\n"
}

// How wide the columns of figures are.
pub data Widths { time: Size = 12, lost: Size = 15, last: Size = 11 }

pub fn row(name: Str, time: Str, lost: Str, last: Str, widths: Widths = Widths {}) -> Text {
  "  {name.pad_end(6)} {time.pad_start(widths.time)} {lost.pad_start(widths.lost)} "
    + "{last.pad_start(widths.last)}\n"
}

// One robot's results, added up over its trips.
pub data Tally { travel_ticks: Int = 0, lost: Int = 0, clean_trips: Int = 0 }

fn Tally.add(edit self, score: Score) {
  @travel_ticks += score.travel_ticks
  @lost += score.lost
  @clean_trips += Int(score.lost == 0)
}

fn Tally.add_all(edit self, more: Tally) {
  @travel_ticks += more.travel_ticks
  @lost += more.lost
  @clean_trips += more.clean_trips
}

fn Tally.figures(self) -> (Text, Text, Text) {
  (seconds(@travel_ticks), milliliters(@lost), @clean_trips.with_commas())
}

fn Tally.row(self, name: Str, widths: Widths) -> Text {
  (time, lost, last) = @figures()
  row(name, time, lost, last, widths)
}

fn Widths.widened_for(self, tally: Tally) -> Widths {
  (time, lost, last) = tally.figures()
  Widths { time: max(@time, time.size), lost: max(@lost, lost.size), last: max(@last, last.size) }
}

pub data Totals { trips: Int = 0, ticks: Int = 0, raw: Tally = Tally {}, shaped: Tally = Tally {} }

pub fn Totals.add(edit self, outcome: Outcome) {
  @trips += 1
  @ticks += outcome.ticks
  @raw.add(outcome.raw)
  @shaped.add(outcome.shaped)
}

pub fn Totals.add_all(edit self, more: Totals) {
  @trips += more.trips
  @ticks += more.ticks
  @raw.add_all(more.raw)
  @shaped.add_all(more.shaped)
}

// Robots with their own limits don't share a count of ticks.
pub fn Totals.describe(self, has_ticks: Bool = true) -> Text {
  ticks = if has_ticks { ", {@ticks.with_noun("tick")}" } else { "" }
  widths = Widths {}.widened_for(@raw).widened_for(@shaped)
  "\nIn all: {@trips.with_noun("trip")}{ticks}\n"
    + row("", "travel time", "soup lost", "clean trips", widths)
    + @raw.row("raw", widths)
    + @shaped.row("shaped", widths)
}
