// What a usual line means, and the lemmas that prove that a Block reads it so. None of this is
// compiled.
part of usual

// Whether a line is the usual way to write this move.
pub spec fn is_usual_for(line: [u8], move: Move) -> Bool {
  any word_size in 4..=9 {
    any time_size in 1..=4 { is_usual_with(line, word_size, time_size, move) }
  }
}

// It's a word, a space and a time, then maybe a space and a speed, and then maybe a carriage
// return.
pub spec fn is_usual_with(line: [u8], word_size: Int, time_size: Int, move: Move) -> Bool {
  (time_end, end) = (word_size + 1 + time_size, size_without_return(line))
  if word_size < 1 or time_size < 1 or time_end > end { return false }
  word = line[..word_size]
  line[word_size] == ' '
    and is_time(line[word_size + 1..time_end], move.ticks)
    and if time_end == end {
      (word == "wait" and move.command == motion.stop)
        or is_command(word, motion.walking_speed, move.command)
    } else {
      speed = line[time_end + 1..end]
      line[time_end] == ' '
        and is_speed(speed)
        and is_command(word, 10 * number_in(speed), move.command)
    }
}

pub spec fn size_without_return(line: [u8]) -> Int {
  if line.size > 0 and line[line.size - 1] == '\r' { line.size - 1 } else { line.size }
}

// The full parser neither refuses a usual line for its carriage return, nor takes it for `serve`.
pub proof fn trims_to_a_move(line: [u8], move: Move) {
  require is_usual_for(line, move)
  claim not line.trim().has('\r') and line.trim() != "serve"
}

spec fn is_digit(byte: u8) -> Bool { '0' <= byte <= '9' }

// A digit, which may have a point and one or two more after it.
pub spec fn is_time(time: [u8], ticks: Int) -> Bool {
  if time.size == 0 or not is_digit(time[0]) { return false }
  if time.size == 1 { return ticks == 100 * (time[0] - '0') }
  if time.size < 3 or time[1] != '.' or not is_digit(time[2]) { return false }
  if time.size == 3 { return ticks == 100 * (time[0] - '0') + 10 * (time[2] - '0') }
  time.size == 4
    and is_digit(time[3])
    and ticks == 100 * (time[0] - '0') + 10 * (time[2] - '0') + (time[3] - '0')
}

pub spec fn is_speed(speed: [u8]) -> Bool {
  1 <= speed.size <= 3
    and (every byte in speed { is_digit(byte) })
    and 1 <= number_in(speed) <= top_speed / 10
}

pub spec fn number_in(digits: [u8]) -> Int {
  match digits {
    [a] => a - '0'
    [a, b] => 10 * (a - '0') + (b - '0')
    [a, b, c] => 100 * (a - '0') + 10 * (b - '0') + (c - '0')
    else => 0
  }
}

pub spec fn is_command(word: [u8], speed: Int, command: Command) -> Bool {
  0 <= speed <= top_speed
    and any heading: Heading { word == heading.name and command == heading.at(speed) }
}

// Whether the first `count` lines are whole ones, with none left out between them.
pub spec fn are_lines(text: [u8], starts: [Size], count: Int) -> Bool {
  0 <= count < starts.size
    and every line in 0..count { is_line(text, starts[line], starts[line + 1] - 1) }
}

pub spec fn is_line(text: [u8], start: Int, end: Int) -> Bool {
  0 <= start <= end < text.size and text[end] == '\n' and has_no_end(text, start, end)
}

spec fn has_no_end(text: [u8], from: Int, to: Int) -> Bool {
  every at in from..to { text.get(at) != '\n' }
}

// Whether `count` lines have been found, and `ends` has the other lines' ends in this step.
spec fn is_partway(text: [u8], starts: [Size], count: Int, at: Int, ends: u64) -> Bool {
  are_lines(text, starts, count)
    and 0 <= at <= text.size - step
    and starts[count] <= at + step
    and has_no_end(text, starts[count], at)
    and every k in 0..64 {
      has_bit(ends, k) == (at + k >= starts[count] and text[at + k] == '\n')
    }
}

spec fn Block.line(self, text: [u8], line: Int) -> [u8] {
  if not (0 <= line < max_lines) { return [] }
  (start, end) = (@starts[line], @starts[line + 1] - 1)
  if start <= end <= text.size { text[start..end] } else { [] }
}

// Whether this line is the usual way to write the move that the block has for it.
pub spec fn Block.is_right(self, text: [u8], line: Int) -> Bool {
  0 <= line < max_lines and is_usual_for(@line(text, line), @moves[line])
}

spec fn is_right_move(text: [u8], east: Int, north: Int, ticks: Int) -> Bool {
  every move: Move {
    if move.command.east == east and move.command.north == north and move.ticks == ticks {
      is_usual_for(text, move)
    }
  }
}

proof fn loads_are_the_line(
  text: [u8],
  start: Size,
  end: Size,
  first: u64,
  second: u64,
  last: u64,
) {
  require start <= end, 8 <= end <= text.size, start + margin <= text.size
  require first == text.load_le64(start),
    second == text.load_le64(start + 8),
    last == text.load_le64(end - 8)

  spec line = line_of(first, second, last, end - start)
  claim line.is_of(text[start..end])
}

spec fn byte_in(word: u32, index: Int) -> u8 { u8.wrap(word >> (8 * (index & 3))) }

// One of the line's first 16 bytes.
spec fn Line.at(self, index: Int) -> u8 {
  byte_in(
    if index < 4 {
      @head[0]
    } else if index < 8 {
      @head[1]
    } else if index < 12 {
      @head[2]
    } else {
      @head[3]
    },
    index,
  )
}

// One of its last 8, of which the very last is 1 back.
spec fn Line.back(self, count: Int) -> u8 {
  byte_in(if count <= 4 { @tail[1] } else { @tail[0] }, 8 - count)
}

spec fn Line.is_of(self, text: [u8]) -> Bool {
  @size == min(text.size, 255)
    and (every index in 0..min(text.size, 16) { @at(index) == text[index] })
    and every count in 1..=min(text.size, 8) { @back(count) == text[text.size - count] }
}

spec fn Line.has(self, at: Int, a: u8, b: u8, c: u8, d: u8) -> Bool {
  @at(at) == a and @at(at + 1) == b and @at(at + 2) == c and @at(at + 3) == d
}

// What the lanes make of a line. A direction is -1, 0 or 1, and `return_size` is 0 or 1.
spec data Reading {
  word_size: Int,
  eastward: Int,
  northward: Int,
  time_size: Int,
  ticks: Int,
  return_size: Int,
  left: Int,
  speed: Int,
}

spec fn Line.direction(self, at: Int) -> Int {
  if @has(at, 'e', 'a', 's', 't') { 1 } else if @has(at, 'w', 'e', 's', 't') { -1 } else { 0 }
}

spec fn Line.has_word(self, size: Int, eastward: Int, northward: Int) -> Bool {
  is_long = @at(4) == 'h'
    and ((northward == 1 and @has(0, 'n', 'o', 'r', 't'))
      or (northward == -1 and @has(0, 's', 'o', 'u', 't')))
  (size == 4
      and @at(4) == ' '
      and northward == 0
      and eastward == @direction(0)
      and (eastward != 0 or @has(0, 'w', 'a', 'i', 't')))
    or (size == 5 and @at(5) == ' ' and is_long and eastward == 0)
    or (size == 9 and @at(9) == ' ' and is_long and eastward == @direction(5) and eastward != 0)
}

spec fn is_mask(bits: u32) -> Bool { bits == 0 or bits == u32.max_value() }

// Whether a time of this size begins these four bytes.
spec fn spells_time(
  whole: u8,
  point: u8,
  tenths: u8,
  hundredths: u8,
  size: Int,
  ticks: Int,
) -> Bool {
  has_tenths = point == '.' and is_digit(tenths)
  is_digit(whole)
    and ((size == 1 and ticks == 100 * (whole - '0'))
      or (size == 3 and has_tenths and ticks == 100 * (whole - '0') + 10 * (tenths - '0'))
      or (size == 4
        and has_tenths
        and is_digit(hundredths)
        and ticks == 100 * (whole - '0') + 10 * (tenths - '0') + (hundredths - '0')))
}

spec fn Line.has_time(self, at: Int, size: Int, ticks: Int) -> Bool {
  spells_time(@at(at), @at(at + 1), @at(at + 2), @at(at + 3), size, ticks)
}

// Whether the last `left` of these four bytes give this speed.
spec fn spells_speed(first: u8, hundreds: u8, tens: u8, ones: u8, left: Int, speed: Int) -> Bool {
  1 <= speed <= top_speed / 10
    and ((left == 0 and 10 * speed == motion.walking_speed)
      or (left == 2 and tens == ' ' and is_digit(ones) and speed == ones - '0')
      or (left == 3
        and hundreds == ' '
        and is_digit(tens)
        and is_digit(ones)
        and speed == 10 * (tens - '0') + (ones - '0'))
      or (left == 4
        and first == ' '
        and is_digit(hundreds)
        and is_digit(tens)
        and is_digit(ones)
        and speed == 100 * (hundreds - '0') + 10 * (tens - '0') + (ones - '0')))
}

// `left` is how many bytes there are between the time and any carriage return.
spec fn Line.has_speed(self, return_size: Int, left: Int, speed: Int) -> Bool {
  return_size == Int(@back(1) == '\r')
    and spells_speed(
      @back(return_size + 4),
      @back(return_size + 3),
      @back(return_size + 2),
      @back(return_size + 1),
      left,
      speed,
    )
}

// Whether these are its last four bytes, apart from any carriage return.
spec fn Line.ends_with(self, return_size: Int, bytes: u32) -> Bool {
  return_size == Int(@back(1) == '\r')
    and byte_in(bytes, 0) == @back(return_size + 4)
    and byte_in(bytes, 1) == @back(return_size + 3)
    and byte_in(bytes, 2) == @back(return_size + 2)
    and byte_in(bytes, 3) == @back(return_size + 1)
}

spec fn Line.reads_as(self, reading: Reading, parsed: Parsed) -> Bool {
  Reading { word_size, eastward, northward, time_size, ticks, return_size, left, speed } = reading
  part = if word_size == 9 { speed * 7071 / 1000 } else { 10 * speed }
  @has_word(word_size, eastward, northward)
    and @has_time(word_size + 1, time_size, ticks)
    and @has_speed(return_size, left, speed)
    and @size == word_size + 1 + time_size + left + return_size
    and (left == 0 or eastward != 0 or northward != 0)
    and parsed.ticks == ticks
    and i32.wrap(parsed.east) == eastward * part
    and i32.wrap(parsed.north) == northward * part
}

spec fn Parsed.is_move(self, move: Move) -> Bool {
  move.ticks == @ticks
    and move.command.east == i32.wrap(@east)
    and move.command.north == i32.wrap(@north)
}

// Whether it's the right move for the text, if it says that the line is usual.
spec fn Parsed.is_right_for(self, text: [u8]) -> Bool {
  @usual == 0 or is_right_move(text, i32.wrap(@east), i32.wrap(@north), @ticks)
}

proof fn readings_are_right(line: Line, reading: Reading, parsed: Parsed) {
  require parsed.usual == 0 or line.reads_as(reading, parsed)
  claim every text: List<u8> {
    if line.is_of(text) { parsed.is_right_for(text) }
  }

  prove every text: List<u8> {
    every move: Move {
      if parsed.usual != 0 and line.is_of(text) and parsed.is_move(move) {
        is_usual_for(text, move)
      }
    }
  } by {
    reading_is_right(line, text, reading, parsed, move)
  }
}

proof fn reading_is_right(line: Line, text: [u8], reading: Reading, parsed: Parsed, move: Move) {
  require line.is_of(text), line.reads_as(reading, parsed), parsed.is_move(move)
  claim is_usual_for(text, move)

  spec word_size = reading.word_size
  if reading.left > 0 {
    speed_is_right(line, text, reading.return_size, reading.left, reading.speed)
  }

  word_is_right(
    line, text, word_size, reading.eastward, reading.northward, reading.speed, move.command,
  )
  prove is_usual_with(text, word_size, reading.time_size, move)
}

proof fn speed_is_right(line: Line, text: [u8], return_size: Int, left: Int, speed: Int) {
  require line.is_of(text),
    line.has_speed(return_size, left, speed),
    0 < left <= text.size - return_size

  spec end = text.size - return_size
  claim text[end - left] == ' '
  claim is_speed(text[end - left + 1..end]) and number_in(text[end - left + 1..end]) == speed
}

proof fn word_is_right(
  line: Line,
  text: [u8],
  size: Int,
  eastward: Int,
  northward: Int,
  speed: Int,
  command: Command,
) {
  spec part = if size == 9 { speed * 7071 / 1000 } else { 10 * speed }

  require line.is_of(text), line.has_word(size, eastward, northward), size < text.size
  require 1 <= speed <= top_speed / 10,
    command.east == eastward * part,
    command.north == northward * part

  claim if eastward == 0 and northward == 0 {
    text[..size] == "wait" and command == motion.stop
  } else {
    is_command(text[..size], 10 * speed, command)
  }

  if eastward != 0 or northward != 0 {
    spec heading = heading_for(eastward, northward)
    prove text[..size] == heading.name
  }
}

spec fn heading_for(eastward: Int, northward: Int) -> Heading {
  if northward > 0 {
    return if eastward > 0 { :northeast } else if eastward < 0 { :northwest } else { :north }
  }

  if northward < 0 {
    return if eastward > 0 { :southeast } else if eastward < 0 { :southwest } else { :south }
  }

  if eastward > 0 { :east } else { :west }
}
