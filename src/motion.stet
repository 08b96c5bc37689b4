// The units of motion. They're all integers, so that no rounding can make two robots drift apart.

pub const ticks_per_second = 100

// A time as it's typed. Its units are hundredths of a second, which are ticks.
pub type Seconds = Decimal(2)

claim ticks_per_second == 100

// In mm/s.
pub const top_speed = 1200

// A Velocity is this many times finer than a Command, so it can hold a weighted mean of them.
pub const fine = 1 << 16

pub type CommandPart = i16 where -top_speed <= it <= top_speed
pub type VelocityPart = Int where -top_speed * fine <= it <= top_speed * fine

// What the joystick asks for during one tick, in mm/s.
pub data Command { east: CommandPart = 0, north: CommandPart = 0 }

// What the wheels do during one tick, in mm/s times `fine`.
pub data Velocity { east: VelocityPart = 0, north: VelocityPart = 0 }

pub const stop = Command {}

// The joystick, held still for a while.
pub data Move { command: Command, ticks: u32 }

pub inline fn ticks_in(moves: [Move]) -> Int { moves.sum(move => Int(move.ticks)) }

// A sum of Velocities, one for each tick.
pub data Position { east: Int = 0, north: Int = 0 }

// How many of a Position's units make a millimeter.
pub const millimeter = fine * ticks_per_second

pub inline fn Command.velocity(self) -> Velocity {
  Velocity { east: Int(@east) * fine, north: Int(@north) * fine }
}

pub inline fn Position.after_tick(self, velocity: Velocity) -> Position {
  Position { east: @east + velocity.east, north: @north + velocity.north }
}

// In mm/s.
pub type Speed = Int where 0 <= it <= top_speed

// The speed that a robot keeps unless it's told otherwise.
pub const walking_speed = 600

// The columns are in ten-thousandths. A diagonal's are rounded down, so it's never too fast.
pub table Heading | eastward: Int | northward: Int {
  north           | 0             | 10_000
  northeast       | 7071          | 7071
  east            | 10_000        | 0
  southeast       | 7071          | -7071
  south           | 0             | -10_000
  southwest       | -7071         | -7071
  west            | -10_000       | 0
  northwest       | -7071         | 7071
}

pub fn Heading.at(self, speed: Speed) -> Command {
  Command { east: i16(speed * @eastward / 10_000), north: i16(speed * @northward / 10_000) }
}
