import ./samples { ShortMove }

// Lists a command for each tick, and then enough stops for the shaper to finish. Holding each
// command lets a short generated list go around the ring many times.
fn commands_of(holds: [ShortMove], impulses: Impulses) -> List<Command> {
  held = holds.first_items(12).flat_map(hold => List.filled(hold.ticks, hold.command))
  held + List.filled(impulses.span(), motion.stop)
}

fn streamed(impulses: Impulses, commands: [Command]) -> List<Velocity> {
  var shaper = Shaper(impulses)
  commands.map(command => shaper.shape(command))
}

// The textbook's sum, over a kernel that has a weight for every delay.
fn convolved(impulses: Impulses, signal: [Int]) -> List<Int> {
  silence = List.filled(impulses.gap - 1, 0)
  kernel = [Int(impulses.first)] + silence + [Int(impulses.middle)] + silence + [Int(impulses.last)]
  List.filled_by(signal.size, tick => {
    var total = 0
    for delay, weight in kernel {
      if delay <= tick { total += weight * signal[tick - delay] }
    }

    total
  })
}

fn squared(east: Int, north: Int) -> Int { east * east + north * north }

test "the weights are the textbook's" {
  undamped = Impulses(27, 1.0)
  expect (undamped.first, undamped.middle, undamped.last) == (fine / 4, fine / 2, fine / 4)

  // They're 1, 2K and K squared, over their sum. For K = 0.6 that's 1, 1.2 and 0.36 over 2.56.
  damped = Impulses(27, 0.6)
  expect (damped.first, damped.middle, damped.last) == (25_600, 30_720, 9216)
}

test "one tick's command comes out as three impulses" {
  commands = [Command { east: 4, north: -8 }] + List.filled(300, motion.stop)
  output = streamed(Impulses(2, 1.0), commands)
  expect output[..5].map(velocity => velocity.east / fine) == [1, 0, 2, 0, 1]
  expect output[..5].map(velocity => velocity.north / fine) == [-2, 0, -4, 0, -2]
  expect output[5..].all(velocity => velocity == Velocity {})
}

test "the stream matches a plain convolution" (gap: Gap, early: Share, holds: List<ShortMove>) {
  impulses = Impulses.from_pair(gap, early)
  commands = commands_of(holds, impulses)
  output = streamed(impulses, commands)
  expect output.map(v => Int(v.east)) == convolved(impulses, commands.map(c => Int(c.east)))
  expect output.map(v => Int(v.north)) == convolved(impulses, commands.map(c => Int(c.north)))
}

test "shaping covers the same ground, and no faster" (
  gap: Gap,
  early: Share,
  holds: List<ShortMove>,
) {
  impulses = Impulses.from_pair(gap, early)
  commands = commands_of(holds, impulses)
  output = streamed(impulses, commands)
  expect output.sum(v => Int(v.east)) == fine * commands.sum(c => Int(c.east))
  expect output.sum(v => Int(v.north)) == fine * commands.sum(c => Int(c.north))

  var fastest = 0
  for tick, command in commands {
    fastest = max(fastest, squared(command.east, command.north))
    expect squared(output[tick].east, output[tick].north) <= fastest * fine * fine
  }
}
