fn trips_in(text: [u8]) -> List<List<Move>> {
  var reader = Reader(), at: Size = 0
  while text[at..].has('\n') { at += reader.add_lines(text[at..]) }
  reader.finish(text[at..])
  List.filled_by(reader.batch.trips(), trip => reader.batch.moves_of(trip).list())
}

fn move(east: motion.CommandPart, north: motion.CommandPart, ticks: Size) -> Move {
  Move { command: motion.Command { east, north }, ticks }
}

test "moves, waits, comments and blank lines" {
  expect trips_in("east 2\n\n  # Mind the cat.\nwait 0.5\nsouth\t0.01 120 # Hurry!")
    == [[move(600, 0, 200), move(0, 0, 50), move(0, -1200, 1)]]
}

test "serve ends a trip, and makes no empty one" {
  expect trips_in("serve\nwest 1 1\nserve\nserve\nnorthwest 1 100\nserve\n")
    == [[move(-10, 0, 100)], [move(-707, 707, 100)]]
  expect trips_in("").is_empty()
}

test "each mistake has its own message" {
  expect trips_in(each("up 1", "East 1", "1 east")) fails :unknown_command
  expect trips_in([0xff, ' ', '1']) fails :unknown_command
  expect trips_in(each("east", "wait", "east -1", "east 0.001", "wait nan")) fails :bad_seconds
  expect trips_in(each("east 1 0", "east 1 121", "east 1 6.5", "east 1 -5")) fails :bad_speed
  expect trips_in(each("serve 1", "wait 1 2", "east 1 60 60")) fails :extra_words
}

test "the odometer limits each trip, and not the whole script" {
  expect trips_in("east 1172812402.96 120")[0][0].ticks == max_trip_ticks
  expect trips_in("east 1172812402.96 120\nwait 0.01") fails :too_long
  expect trips_in("wait 90000000000000000") fails :too_long
  expect trips_in("east 1000000000\nserve\neast 1000000000").size == 2
}

test "no heading is faster than the speed that was typed" (heading: Heading, speed: Speed) {
  command = heading.at(speed)
  actual = F64(command.east).hypot(F64(command.north))
  expect F64(speed) - 2.0 < actual <= F64(speed)
}

test "damaged input is read or refused" (position: u8, byte: u8) {
  var input = copy "east 2.25 80 # go\nwait 1\nserve\n".bytes
  input[Int(position) % input.size] = byte
  _ = trips_in(input) catch _ { return }
}
