import ./bowl
import ./motion { Command, Move, Position }
import ./plain
import ./samples { ShortMove }
import ./trip { Robot, Trip }

// The count of one robot's jolts, with each faded by its age.
type TrueStir { count: F64 = 0.0, velocity: motion.Velocity = motion.Velocity {} }

fn TrueStir.watch(edit self, robot: Robot) {
  @count = @count * robot.soup.bowl.fade(0.01) + if robot.velocity != @velocity { 1.0 } else { 0.0 }
  @velocity = robot.velocity
}

// Runs a trip in a convoy, beside the plain code.
fn expect_enough_stir(setup: Setup, moves: [Move]) {
  batch = samples.batch_of([moves.list() + [Move { command: motion.stop, ticks: 300 }]])
  commands = batch.all_moves().flat_map(move => List.filled(move.ticks, move.command))
  plans = [Plan(batch, 0)].list()
  var convoy = Convoy(setup, is_charted: false), progress = convoy.set_off(batch, plans)
  var trip = Trip(setup, Position {}), raw = TrueStir {}, shaped = TrueStir {}
  for command in commands {
    if trip.ticks == progress.now { convoy.pass_stretch(edit progress, batch, proof_only(plans)) }
    trip.tick(command)
    raw.watch(trip.raw)
    shaped.watch(trip.shaped)
    expect progress.raw.stirring.of(progress.joysticks, 0) >= raw.count
    expect progress.shaped.stirring.of(progress.joysticks, 0) >= shaped.count
  }
}

test "the stir is never less than a robot's faded count of jolts" (
  setup: Setup,
  short: List<ShortMove>,
) {
  expect_enough_stir(setup, samples.moves_of(short))
}

// A jolt in a stretch's last tick has faded the least, so this is where the stir is tightest.
test "there's enough stir for a tap at any tick of a stretch" {
  setup = Setup { bowl: each(bowl.Bowl.all), tuning: each(50, 200) }
  for wait in 0..setup.impulses().gap {
    tap = Move { command: Command { east: 100 }, ticks: 1 }
    expect_enough_stir(setup, [Move { command: motion.stop, ticks: u32(wait) }, tap])
  }
}

test "there's enough stir for a jolt in every tick" {
  moves = List.filled_by(1500, tick => Move { command: Command { east: i16(tick % 7) }, ticks: 1 })
  expect_enough_stir(Setup { bowl: each(bowl.Bowl.all), tuning: each(50, 200) }, moves)
}

// The score of a robot that stopped at tick 0 with this slosh, in mm, and a full bowl.
fn score_with(convoy: Convoy, slosh: F64) -> (Score, Size)? {
  var robots = Robots { stirring: Stirring { scale: 1.0 }, steering: proof_only(:raw) }
  robots.slosh_left[0] = slosh * convoy.physics.millimeter
  convoy.score(robots, 0, 0)
}

test "a slosh that's within the error of another digit is too close to call" {
  convoy = Convoy(Setup { bowl: each(bowl.Bowl.all) }, is_charted: false)
  (edge, units) = each((0.005, 1), (12.345, 1235))
  expect plain.closing_in(plain.worst_error)
    .all(offset => score_with(convoy, edge + offset) is none)
  expect score_with(convoy, edge - 1e-4)?.0.slosh_left == units - 1
  expect score_with(convoy, edge + 1e-4)?.0.slosh_left == units
}

test "a slosh that fades to within the error of the rim is too close to call" {
  (dish, ticks) = (each(bowl.Bowl.all), each(0, 1, 200))
  convoy = Convoy(Setup { bowl: dish }, is_charted: false)
  edge = dish.rim / dish.fade(F64(ticks) / 100.0)
  expect plain.closing_in(plain.worst_error)
    .all(offset => score_with(convoy, edge + offset) is none)
  expect score_with(convoy, edge - 1e-4)?.1 == ticks
  expect score_with(convoy, edge + 1e-4)?.1 == ticks + 1
}
