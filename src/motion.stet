// The units of motion. They're all integers, so that no rounding can make two robots drift apart.

pub const ticks_per_second = 100

// In mm/s.
pub const top_speed = 1200

// A Velocity is this many times finer than a Command, so it can hold a weighted mean of them.
pub const fine = 1 << 16

pub type CommandPart = i16 where -top_speed <= it <= top_speed
pub type VelocityPart = Int where -top_speed * fine <= it <= top_speed * fine

// What the joystick asks for during one tick, in mm/s.
pub data Command { east: CommandPart = 0, north: CommandPart = 0 }

// What the wheels do during one tick, in mm/s times `fine`.
pub data Velocity { east: VelocityPart = 0, north: VelocityPart = 0 }

pub const stop = Command {}
