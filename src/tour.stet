// Generates orders, and the joystick moves that deliver them.
import random { Rng }
import ./motion { Heading, Move, Speed, ticks_per_second }
import ./room { Point, Table }

// Picks any table but the one that was just served.
pub fn next_table(edit rng: Rng, served: Table?) -> Table {
  rng.choice(room.tables.filter(number => number != served)) else panic("there are other tables")
}

// `from` is none for the kitchen.
pub data Route { from: Table?, to: Table }
pub data Delivery { route: Route, moves: List<Move> }

pub type Tour { rng: Rng, served: Table? = none }

pub fn Tour.new(seed: Int) -> Tour { Tour { rng: random.new(seed) } }

// The driver keeps to the aisles, picks a pace for each leg and hesitates at each corner.
pub fn Tour.next_delivery(edit self) -> Delivery {
  from = @served
  to = next_table(edit @rng, from)
  @served = to

  start = if from is some(number) { room.spot_for(number) } else { room.kitchen }
  var moves = List<Move>()
  for (heading, distance) in legs(start, room.spot_for(to)) {
    if not moves.is_empty() {
      moves.push(Move { command: motion.stop, ticks: @rng.between(0, 50) })
    }

    moves.extend(cover(heading, distance, 10 * @rng.between(25, 90)))
  }

  Delivery { route: Route { from, to }, moves }
}

// Returns each straight stretch's heading and length.
fn legs(start: Point, end: Point) -> List<(Heading, Int)> {
  if start.east == end.east { return [leg(end.north - start.north, :north, :south)] }
  [
    leg(room.main_aisle - start.north, :north, :south),
    leg(end.east - start.east, :east, :west),
    leg(end.north - room.main_aisle, :north, :south),
  ].filter(((_, distance)) => distance > 0)
}

fn leg(change: Int, ahead: Heading, behind: Heading) -> (Heading, Int) {
  (if change < 0 { behind } else { ahead }, change.abs())
}

// A last, slower tick makes the distance exact.
fn cover(heading: Heading, distance: Size, speed: Speed) -> [Move; 2] {
  require speed > 0

  total = distance * ticks_per_second
  [
    Move { command: heading.at(speed), ticks: total / speed },
    Move { command: heading.at(total % speed), ticks: 1 },
  ]
}
