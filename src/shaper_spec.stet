// The terms of the shaper's claims, and the lemmas that prove them. None of this is compiled.
part of shaper

// The command from this many ticks before the next one. The robot stood still before the first.
pub spec fn ago(commands: [Command], ticks: Int) -> Command {
  if 1 <= ticks <= commands.size { commands[commands.size - ticks] } else { Command {} }
}

pub spec type Axis = east | north

pub spec fn along(axis: Axis, command: Command) -> Int {
  match axis {
    :east => command.east
    :north => command.north
  }
}

// The output for the latest of these commands.
pub spec fn convolution(impulses: Impulses, commands: [Command], axis: Axis) -> Int {
  impulses.first * along(axis, ago(commands, 1))
    + impulses.middle * along(axis, ago(commands, 1 + impulses.gap))
    + impulses.last * along(axis, ago(commands, 1 + 2 * impulses.gap))
}

pub spec fn speed_squared(east: Int, north: Int) -> Int { east * east + north * north }

pub spec fn fastest_squared(a: Command, b: Command, c: Command) -> Int {
  max(
    speed_squared(a.east, a.north),
    max(speed_squared(b.east, b.north), speed_squared(c.east, c.north)),
  )
}

// The square of a weighted mean is at most the weighted mean of the squares.
proof fn square_of_mean(p: Int, q: Int, r: Int, a: Int, b: Int, c: Int) {
  require p >= 0, q >= 0, r >= 0
  claim (p * a + q * b + r * c) * (p * a + q * b + r * c)
    <= (p + q + r) * (p * a * a + q * b * b + r * c * c)

  // The two sides differ by the sum of these three terms.
  prove p * q * ((a - b) * (a - b)) >= 0
    and p * r * ((a - c) * (a - c)) >= 0
    and q * r * ((b - c) * (b - c)) >= 0
}

pub proof fn blend_is_no_faster(impulses: Impulses, a: Command, b: Command, c: Command) {
  spec p = impulses.first
  spec q = impulses.middle
  spec r = impulses.last
  spec limit = fastest_squared(a, b, c)
  claim speed_squared(p * a.east + q * b.east + r * c.east, p * a.north + q * b.north + r * c.north)
    <= fine * fine * limit

  square_of_mean(p, q, r, a.east, b.east, c.east)
  square_of_mean(p, q, r, a.north, b.north, c.north)
  prove p * speed_squared(a.east, a.north) <= p * limit
  prove q * speed_squared(b.east, b.north) <= q * limit
  prove r * speed_squared(c.east, c.north) <= r * limit
}

// The sum of the latest `ticks` commands.
pub spec fn recent(commands: [Command], ticks: Int, axis: Axis) -> Int {
  if ticks <= 0 {
    0
  } else {
    recent(commands, ticks - 1, axis) + along(axis, ago(commands, ticks))
  }
}

// The distance that has been commanded, but that later impulses have yet to cover.
pub spec fn backlog(impulses: Impulses, commands: [Command], axis: Axis) -> Int {
  impulses.middle * recent(commands, impulses.gap, axis)
    + impulses.last * recent(commands, 2 * impulses.gap, axis)
}

proof fn recent_slides(commands: [Command], command: Command, ticks: Int, axis: Axis) {
  require ticks >= 0
  claim recent(commands + [command], ticks, axis)
      + along(axis, ago(commands + [command], ticks + 1))
    == recent(commands, ticks, axis) + along(axis, command)

  if ticks > 0 { recent_slides(commands, command, ticks - 1, axis) }
}

// What a tick doesn't send of its command joins the backlog, because the weights sum to one.
pub proof fn nothing_is_dropped(
  impulses: Impulses,
  commands: [Command],
  command: Command,
  axis: Axis,
) {
  claim backlog(impulses, commands + [command], axis)
      + convolution(impulses, commands + [command], axis)
    == backlog(impulses, commands, axis) + fine * along(axis, command)

  recent_slides(commands, command, impulses.gap, axis)      // What the middle impulse owes.
  recent_slides(commands, command, 2 * impulses.gap, axis)  // What the last one owes.
}

proof fn stops_add_nothing(commands: [Command], ticks: Int, axis: Axis) {
  require every back in 1..=ticks { ago(commands, back) == Command {} }
  claim recent(commands, ticks, axis) == 0

  if ticks > 0 { stops_add_nothing(commands, ticks - 1, axis) }
}

pub proof fn backlog_drains(impulses: Impulses, commands: [Command]) {
  claim if every back in 1..=2 * impulses.gap { ago(commands, back) == Command {} } {
    backlog(impulses, commands, :east) == 0 and backlog(impulses, commands, :north) == 0
  }

  if every back in 1..=2 * impulses.gap { ago(commands, back) == Command {} } {
    // The prover repeats this for the last impulse, and for the other axis.
    stops_add_nothing(commands, impulses.gap, :east)
  }
}
