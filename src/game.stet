// The rules of live driving. It knows nothing of the screen or the clock.
import random { Rng }
import ./chart { Strip }
import ./motion { Command, Heading, Speed, millimeter, top_speed }
import ./outcome { Outcome }
import ./report { Totals }
import ./room { Point, Table }
import ./tour
import ./trip { Robot, Setup, Trip }

const speed_step = 100
const ticks_per_bar = 10

// Spills are remembered to the nearest square of this size, in mm.
const puddle_size = 150

// What one robot has left behind it since this trip began.
pub type Trail { pub readonly waves: Strip = Strip(), pub readonly puddles: Set<Point> = Set() }

fn Trail.watch(edit self, robot: Robot, lost_before: Int, ticks: Int) {
  @waves.watch(robot.soup)
  if ticks % ticks_per_bar == 0 { @waves.scroll(robot.soup) }
  if robot.soup.lost > lost_before {
    @puddles.add(Point { east: snap(robot.position.east), north: snap(robot.position.north) })
  }
}

fn snap(units: Int) -> Int {
  units / (puddle_size * millimeter) * puddle_size + puddle_size / 2
}

pub type Game {
  pub readonly trip: Trip,
  // The table that's waiting for soup.
  pub readonly order: Table,
  // The table that this trip has served. Its results stay on show until the next move.
  pub readonly served: Table? = none,
  // Where the joystick points. A terminal doesn't report a key's release, so it stays there.
  pub readonly heading: Heading? = none,
  pub readonly speed: Speed = motion.walking_speed,
  pub readonly raw: Trail = Trail {},
  pub readonly shaped: Trail = Trail {},
  pub readonly totals: Totals = Totals {},
  setup: Setup,
  rng: Rng,
}
  // The raw robot keeps its distance from the tables and the walls.
  claim room.is_clear(@trip.raw.position)

pub fn Game.new(setup: Setup, seed: Int) -> Game {
  var rng = random.new(seed)
  order = tour.next_table(edit rng, none)
  Game { trip: Trip(setup, room.kitchen.position()), order, setup, rng }
}

pub fn Game.steer(edit self, heading: Heading?) { @heading = heading }

pub fn Game.speed_up(edit self) { @speed = min(@speed + speed_step, top_speed) }

pub fn Game.slow_down(edit self) { @speed = max(@speed - speed_step, speed_step) }

// The bumper releases the joystick before the raw robot would hit something. It acts ahead of the
// shaper, so both robots still get the same commands.
fn Game.read_joystick(edit self) -> Command {
  heading = @heading else return motion.stop
  command = heading.at(@speed)
  if room.is_clear(@trip.raw.position.after_tick(command.velocity())) { return command }
  @heading = none
  motion.stop
}

pub fn Game.tick(edit self) {
  // It only gets anywhere by driving there, even from one trip to the next.
  claim @trip.raw.position == (old @trip.raw.position).after_tick(@trip.raw.velocity)

  command = @read_joystick()
  if command == motion.stop and @trip.ticks == 0 { return }  // The clock starts at the first move.
  if command != motion.stop and @served is not none { @begin_trip() }

  (raw_lost, shaped_lost) = (@trip.raw.soup.lost, @trip.shaped.soup.lost)
  @trip.tick(command)
  @raw.watch(@trip.raw, raw_lost, @trip.ticks)
  @shaped.watch(@trip.shaped, shaped_lost, @trip.ticks)
  if @served is none and @is_at_table() and @trip.is_over() { @serve() }
}

pub fn Game.is_at_table(self) -> Bool { room.can_serve(@order, @trip.raw.position) }

fn Game.serve(edit self) {
  proved require @trip.shaped.position == @trip.raw.position

  @totals.add(Outcome.of(@trip))
  @served = @order
  @order = tour.next_table(edit @rng, @served)
}

fn Game.begin_trip(edit self) {
  @trip = Trip(@setup, @trip.raw.position)
  (@served, @raw, @shaped) = (none, Trail {}, Trail {})
}

// Lets go of the joystick, and returns the totals with the trip that's under way.
pub fn Game.final_totals(self) -> Totals {
  var totals = @totals
  if @served is none and @trip.ticks > 0 {
    var last = copy @trip
    last.run([], _ => {})
    totals.add(Outcome.of(last))
  }

  totals
}
