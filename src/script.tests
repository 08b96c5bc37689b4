import ./samples { move }

fn trips_in(text: [u8]) -> List<List<Move>> {
  var reader = Reader()
  reader.finish(text[reader.add_lines(text, _ => false)..])
  List.filled_by(reader.batch.trips(), trip => reader.batch.moves_of(trip).list())
}

test "moves, waits, comments and blank lines" {
  expect trips_in("east 2\n\n  # Mind the cat.\nwait 0.5\nsouth\t0.01 120 # Hurry!")
    == [[move(600, 0, 200), move(0, 0, 50), move(0, -1200, 1)]]
}

test "serve ends a trip, and makes no empty one" {
  expect trips_in("serve\nwest 1 1\nserve\nserve\nnorthwest 1 100\nserve\n")
    == [[move(-10, 0, 100)], [move(-707, 707, 100)]]
  expect trips_in("").is_empty()
}

test "each mistake has its own message" {
  expect trips_in(each("up 1", "East 1", "1 east")) fails :unknown_command
  expect trips_in([0xff, ' ', '1']) fails :unknown_command
  expect trips_in(each("east", "wait", "east -1", "east 0.001", "wait nan")) fails :bad_seconds
  expect trips_in(each("east 1 0", "east 1 121", "east 1 6.5", "east 1 -5")) fails :bad_speed
  expect trips_in(each("serve 1", "wait 1 2", "east 1 60 60")) fails :extra_words
}

test "the odometer limits each trip, and not the whole script" {
  expect trips_in("east 1172812402.96 120")[0].sum(move => Int(move.ticks)) == max_trip_ticks
  expect trips_in("east 1172812402.96 120\nwait 0.01") fails :too_long
  expect trips_in("wait 90000000000000000") fails :too_long
  expect trips_in("east 1000000000\nserve\neast 1000000000").size == 2
}

test "no heading is faster than the speed that was typed" (heading: Heading, speed: Speed) {
  command = heading.at(speed)
  actual = F64(command.east).hypot(F64(command.north))
  expect F64(speed) - 2.0 < actual <= F64(speed)
}

test "damaged input is read or refused" (position: u8, byte: u8) {
  var input = copy "east 2.25 80 # go\nwait 1\nserve\n".bytes
  input[Int(position) % input.size] = byte
  _ = trips_in(input) catch _ { return }
}

// Reads each line with the full parser. It returns the count of good lines too.
fn plain_reading(text: [u8]) -> (Batch, Size, Problem?) {
  var reader = Reader()
  for line in text.split('\n') {
    reader.add(parse_line(line)) catch Problem(problem) {
      return (reader.batch, reader.lines, problem)
    }
  }

  reader.end_trip()
  (reader.batch, reader.lines, none)
}

fn quick_reading(text: [u8]) -> (Batch, Size, Problem?) {
  var reader = Reader()
  reader.finish(text[reader.add_lines(text, _ => false)..]) catch Problem(problem) {
    return (reader.batch, reader.lines, problem)
  }

  (reader.batch, reader.lines, none)
}

// The quick reader only takes lines that are well inside the text.
fn padded(lines: [u8]) -> List<u8> {
  concat(["wait 1.25\n", lines, "\n", "west 1 2\n".repeat(20)])
}

fn expect_plain_reading(lines: [u8]) {
  text = padded(lines)
  (quick, plain) = (quick_reading(text), plain_reading(text))
  expect quick.0.all_moves() == plain.0.all_moves() and quick.0.trips() == plain.0.trips()
  expect quick.1 == plain.1 and quick.2 == plain.2
}

fn is_usual(line: Str) -> Bool {
  var block = Block()
  block.read(padded(line), 10)
  block.usual & 1 == 1
}

test "the quick reader takes every heading at every speed" {
  heading = each(Heading.all)
  lines = List.filled_by(120, speed => "{heading.name} 0.25 {speed + 1}")
  expect lines.all(line => is_usual(line))
  expect_plain_reading(lines.join("\n"))
}

test "the quick reader takes the usual ways to write a time" {
  line = each("east ", "south ", "northwest ", "wait ")
    + each("2", "0.5", "0.05", "9.99")
    + each("", "\r")
  expect is_usual(line)
  expect_plain_reading(line)
}

test "a usual line with any one byte changed, added or removed is read as the full parser does" {
  line = each("northeast 0.25 120", "south 2.5 8\r", "wait 1.50", "west 3")
  for at in 0..=line.size {
    (before, after) = (line.bytes[..at], line.bytes[at..])
    for byte in concat(["0159 .:/-+e#\t\r\n", [u8(0), 0xcf, 0xff]]) {
      expect_plain_reading(concat([before, [byte], after]))
      if at < line.size { expect_plain_reading(concat([before, [byte], after[1..]])) }
    }

    if at < line.size { expect_plain_reading(concat([before, after[1..]])) }
  }
}

test "any digits, points and spaces after a word" (word: u8, picks: [u8; 9], size: u8) {
  name = ["wait", "east", "north", "southwest", "serve", "eastnorth"][word % 6]
  rest = picks[..size % 10].map(pick => "00129..  \r".bytes[pick % 10])
  expect_plain_reading(concat([name, " ", rest]))
}

test "usual and other lines in any order" (picks: List<u8>) {
  kinds = [
    "east 0.1 45", "wait 2", "serve", "", "# a comment", " north  1e1", "south 0 9", "wait 0",
  ]
  expect_plain_reading(picks.flat_map(pick => [kinds[pick % 8]].repeat(pick / 8)).join("\n"))
}

test "however a log's lines end, it's refused or none of its moves is lost" (
  picks: List<(u8, u8)>,
) {
  kinds = ["east 0.1 45", "wait 2", "serve", "", "# a comment", "north 1 # go", "#", " \t"]
  endings = ["\n", "\n", "\r\n", "\r\n", "\r", "\r\r\n", "\n\r", "\r \n"]
  for count in 0..=picks.size {
    lines = picks[..count].map(((kind, _)) => kinds[kind % 8])
    log = picks[..count].map(((kind, ending)) => "{kinds[kind % 8]}{endings[ending % 8]}").join("")
    (batch, _, problem) = quick_reading(padded(log))
    expect problem == Problem.bare_return
      or (problem is none and batch == plain_reading(padded(lines.join("\n"))).0)
  }
}

fn has_text(part: [u8]) -> Bool { part.any(byte => not byte.is_space()) }

test "a line is refused for its ending just when a CR has text on both sides" (picks: [u8; 4]) {
  bytes: [u8; 8] = ['1', '#', 0xff, '\r', '\r', ' ', '\t', 0x0c]
  line = concat([each("", "east 1 ", "serve"), picks.map(pick => bytes[pick % 8])])
  var is_bad = false
  for at, byte in line {
    if byte == '\r' and has_text(line[..at]) and has_text(line[at..]) { is_bad = true }
  }

  (_, _, problem) = quick_reading(padded(line))
  expect (problem == Problem.bare_return) == is_bad
}

test "a usual line can be the one that overflows the odometer" {
  text = padded("east 1172812400 120\n" + "east 1\n".repeat(5))
  (_, lines, problem) = quick_reading(text)
  expect lines == 3 and problem == Problem.too_long
}

test "usual lines can fill the odometer exactly" {
  text = padded("east 1172812399.71 120\n" + "east 1\n".repeat(2) + "wait 0\nwait 0.01")
  (_, lines, problem) = quick_reading(text)
  expect lines == 5 and problem == Problem.too_long
}
