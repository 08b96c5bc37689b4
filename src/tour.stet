// Generates orders, and the joystick moves that deliver them.
import random { Rng }
import ./motion { Heading, Move, Speed, ticks_per_second }
import ./room { Point, Table }

// Picks any table but the one that was just served.
pub fn next_table(edit rng: Rng, served: Table?) -> Table {
  last = served else return 1 + rng.below(room.tables.size)
  other = 1 + rng.below(room.tables.size - 1)
  other + Int(other >= last)
}

// `from` is none for the kitchen.
pub data Route { from: Table?, to: Table }

pub type Tour { rng: Rng, served: Table? = none }

pub fn Tour.new(seed: Int) -> Tour { Tour { rng: random.new(seed) } }

// Passes `add` the next trip's moves. The driver keeps to the aisles, picks a pace for each leg and
// hesitates at each corner.
pub inline fn Tour.next_delivery(edit self, add: fn(Move)) -> Route {
  from = @served
  to = next_table(edit @rng, from)
  @served = to

  start = if from is some(number) { room.spot_for(number) } else { room.kitchen }
  var has_set_off = false
  for (heading, distance) in legs(start, room.spot_for(to)) {
    if distance == 0 { continue }
    if has_set_off {
      add(Move { command: motion.stop, ticks: u32(@rng.between(0, 50)) })
    }

    has_set_off = true
    for move in cover(heading, distance, 10 * @rng.between(25, 90)) { add(move) }
  }

  Route { from, to }
}

// Returns each straight stretch's heading and length, which may be 0.
fn legs(start: Point, end: Point) -> [(Heading, Int); 3] {
  turn = if start.east == end.east { end.north } else { room.main_aisle }
  [
    leg(turn - start.north, :north, :south),
    leg(end.east - start.east, :east, :west),
    leg(end.north - turn, :north, :south),
  ]
}

fn leg(change: Int, ahead: Heading, behind: Heading) -> (Heading, Int) {
  (if change < 0 { behind } else { ahead }, change.abs())
}

// A last, slower tick makes the distance exact.
fn cover(heading: Heading, distance: Size, speed: Speed) -> [Move; 2] {
  require speed > 0

  total = distance * ticks_per_second
  [
    Move { command: heading.at(speed), ticks: u32(total / speed) },
    Move { command: heading.at(total % speed), ticks: 1 },
  ]
}
