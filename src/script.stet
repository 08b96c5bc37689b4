// Reads typed joystick moves, one on each line:
//
//   HEADING SECONDS [CM_PER_SECOND]
//   wait SECONDS
//   serve
//
// `serve` ends a trip, and so does the end of the input. A # begins a comment.
import ./batch { Batch }
import ./debouncing { Debounce }
import ./motion { Command, Heading, Move, Seconds, Speed, fine, top_speed }
import ./usual { Block }

// A trip that's any longer, at top speed, would overflow a Position. This is about 37 years.
const max_trip_ticks = Int.max_value() / (top_speed * fine)

pub table Problem | message: LogLine {
  unknown_command | "expected a heading such as north or southwest, or wait, or serve"
  bad_seconds     | "expected a time in seconds, such as 2 or 0.25, with at most two decimals"
  bad_speed       | "expected a whole speed from 1 to 120 cm/s"
  extra_words     | "there are too many words"
  too_long        | "the trip is too long for the odometer, which holds 37 years"
  bare_return     | "lines must end in LF or CR LF"
}

type Line = blank | move(Command, ticks: Size) | serve

fn parse_ticks(word: Str) -> Size {
  claim every ticks: u32 {
    if usual.is_time(word, ticks) { succeeds and result == ticks }
  }

  seconds = Seconds.read(word) else fail Problem.bad_seconds
  if seconds < 0 { fail Problem.bad_seconds }
  Size.of(seconds.units) else fail Problem.too_long
}

fn parse_speed(word: Str) -> Speed {
  claim if usual.is_speed(word) { succeeds and result == 10 * usual.number_in(word) }

  cm_per_second = word.to_int() else fail Problem.bad_speed
  if not (1 <= cm_per_second <= top_speed / 10) { fail Problem.bad_speed }
  cm_per_second * 10
}

fn parse_line(line: [u8]) -> Line {
  claim every move: Move {
    if usual.is_usual_for(line, move) { succeeds and result == :move(move.command, move.ticks) }
  }

  prove every move: Move {
    if usual.is_usual_for(line, move) { not line.trim().has('\r') and line.trim() != "serve" }
  } by {
    usual.trims_to_a_move(line, move)
  }

  // A usual log only comes here for its `serve` lines, so those take a shortcut.
  trimmed = line.trim()
  if trimmed == "serve" { return :serve }

  // What follows a CR was meant as another line, which a comment would hide.
  if trimmed.has('\r') { fail Problem.bare_return }

  (code, _) = line.cut('#')
  text = code.utf8() else fail Problem.unknown_command
  words = text.words().list()
  match words {
    [] => :blank
    ["serve"] => :serve
    ["wait"] => fail Problem.bad_seconds
    ["wait", seconds] => :move(motion.stop, parse_ticks(seconds))
    ["serve", ..] | ["wait", ..] => fail Problem.extra_words
    [name, ..] => parse_move(name, words[1..])
  }
}

fn parse_move(name: Str, arguments: [Str]) -> Line {
  heading = Heading.from_name(name) else fail Problem.unknown_command
  match arguments {
    [] => fail Problem.bad_seconds
    [seconds] => :move(heading.at(motion.walking_speed), parse_ticks(seconds))
    [seconds, speed] => {
      ticks = parse_ticks(seconds)
      :move(heading.at(parse_speed(speed)), ticks)
    }
    else => fail Problem.extra_words
  }
}

// Gathers lines into trips.
pub type Reader {
  debounce: Debounce?,
  pub readonly batch: Batch = Batch(),
  // How many good lines it has read.
  pub readonly lines: Size = 0,
  // How long the unfinished trip is.
  ticks: Size = 0,
}

pub fn Reader.new(debounce: Debounce? = none) -> Reader { Reader { debounce } }

// Reads the whole lines at the start of `text`, and returns their size. It stops early if a line
// leaves the batch with enough in it.
pub fn Reader.add_lines(edit self, text: [u8], is_enough: fn(Batch) -> Bool) -> Size {
  claim if succeeds { result == 0 or text.get(result - 1) == '\n' }

  var at: Size = 0, block = Block()
  loop {
    block.read(text, at)
    if block.count == 0 {
      size = text[at..].find('\n') else return at
      @add(parse_line(text[at..at + size]))
      at += size + 1
      if is_enough(@batch) { return at }
      continue
    }

    var line = 0
    while line < block.count {
      end = min(line + (~(block.usual >> line)).trailing_zeros(), block.count)

      if end > line { @add_usual(text, block, line, end) }
      if end == block.count { break }
      line = end + 1
      @add(parse_line(text[block.starts[end]..block.starts[line] - 1]))
      if is_enough(@batch) { return block.starts[line] }
    }

    at = block.starts[block.count]
  }
}

// Adds the moves of a run of a block's lines.
inline fn Reader.add_usual(edit self, text: [u8], block: Block, first: Int, end: Int) {
  // `parse_line` would have read each of them as the same move.
  proved require every line in first..end { block.is_right(text, line) }
  claim if succeeds {
    @batch.all_moves() == old @batch.all_moves() + block.moves[first..end]
  }

  moves = block.moves[first..end]
  ticks = moves.sum(move => Int(move.ticks))
  if ticks > max_trip_ticks - @ticks {
    @lines += count_within(moves, max_trip_ticks - @ticks)  // The next line is the bad one.
    fail Problem.too_long
  }

  @batch.add_moves(moves)
  (@ticks, @lines) = (@ticks + ticks, @lines + moves.size)
}

// How many of the first moves fit in this many ticks.
fn count_within(moves: [Move], ticks: Int) -> Size {
  var left = ticks
  for count, move in moves {
    if move.ticks > left { return count }
    left -= move.ticks
  }

  moves.size
}

// Reads what comes after the last line's end, and ends the last trip.
pub fn Reader.finish(edit self, rest: [u8]) {
  @add(parse_line(rest))
  @end_trip()
}

inline fn Reader.add(edit self, line: Line) {
  match line {
    :blank => {}
    :serve => @end_trip()
    :move(command, ticks) => {
      if ticks > max_trip_ticks - @ticks { fail Problem.too_long }
      @ticks += ticks
      @batch.add_long_move(command, ticks)
    }
  }

  @lines += 1
}

fn Reader.end_trip(edit self) {
  if @debounce is some(debounce) {
    debouncing.refuse_wavering(@batch.unfinished(), debounce, @batch.earlier + @batch.trips() + 1)
  }

  @ticks = 0
  @batch.end_trip()
}

pub fn Reader.take_trips(edit self) -> Batch? { @batch.take_trips() }
