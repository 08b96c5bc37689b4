// Reads typed joystick moves, one on each line:
//
//   HEADING SECONDS [CM_PER_SECOND]
//   wait SECONDS
//   serve
//
// `serve` ends a trip, and so does the end of the input. A # begins a comment.
import ./motion { Heading, Move, Speed, fine, ticks_per_second, top_speed }

// A trip that's any longer, at top speed, would overflow a Position. This is about 37 years.
const max_trip_ticks = Int.max_value() / (top_speed * fine)

// A hundredth of a second is a tick.
type Seconds = Decimal(2)

claim ticks_per_second == 100

pub table Problem | message: LogLine {
  unknown_command | "expected a heading such as north or southwest, or wait, or serve"
  bad_seconds     | "expected a time in seconds, such as 2 or 0.25, with at most two decimals"
  bad_speed       | "expected a whole speed from 1 to 120 cm/s"
  extra_words     | "there are too many words"
  too_long        | "the trip is too long for the odometer, which holds 37 years"
}

type Line = blank | move(Move) | serve

fn parse_ticks(word: Str) -> Size {
  seconds = Seconds.read(word) else fail Problem.bad_seconds
  if seconds < 0 { fail Problem.bad_seconds }
  Size.of(seconds.units) else fail Problem.too_long
}

fn parse_speed(word: Str) -> Speed {
  cm_per_second = word.to_int() else fail Problem.bad_speed
  if not (1 <= cm_per_second <= top_speed / 10) { fail Problem.bad_speed }
  cm_per_second * 10
}

fn parse_line(line: [u8]) -> Line {
  (code, _) = line.cut('#')
  text = code.utf8() else fail Problem.unknown_command
  words = text.words().list()
  match words {
    [] => :blank
    ["serve"] => :serve
    ["wait"] => fail Problem.bad_seconds
    ["wait", seconds] => :move(Move { command: motion.stop, ticks: parse_ticks(seconds) })
    ["serve", ..] | ["wait", ..] => fail Problem.extra_words
    [name, ..] => :move(parse_move(name, words[1..]))
  }
}

fn parse_move(name: Str, arguments: [Str]) -> Move {
  heading = Heading.from_name(name) else fail Problem.unknown_command
  match arguments {
    [] => fail Problem.bad_seconds
    [seconds] => Move { command: heading.at(motion.walking_speed), ticks: parse_ticks(seconds) }
    [seconds, speed] => Move {
      ticks: parse_ticks(seconds),
      command: heading.at(parse_speed(speed)),
    }
    else => fail Problem.extra_words
  }
}

// Gathers lines into trips.
pub type Reader { moves: List<Move> = [], ticks: Size = 0 }

pub fn Reader.new() -> Reader { Reader {} }

// Returns a trip's moves, if this line ends one.
pub fn Reader.add_line(edit self, line: [u8]) -> List<Move>? {
  match parse_line(line) {
    :blank => none
    :serve => @end_trip()
    :move(move) => {
      if move.ticks > max_trip_ticks - @ticks { fail Problem.too_long }
      @ticks += move.ticks
      @moves.push(move)
      none
    }
  }
}

// Returns the moves since the last trip, unless there are none.
pub fn Reader.end_trip(edit self) -> List<Move>? {
  @ticks = 0
  if @moves.is_empty() { none } else { replace(edit @moves, []) }
}
