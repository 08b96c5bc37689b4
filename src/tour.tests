import ./trip { Setup, Trip }

test "both robots miss the furniture, and stop just at the table" (seed: Int, setup: Setup) {
  var tour = Tour(seed), position = room.kitchen.position()
  for _ in 0..5 {
    var moves = List<Move>()
    route = tour.next_delivery(move => moves.push(move))
    expect route.from != route.to

    var trip = Trip(setup, position)
    trip.run(moves, now => {
      expect room.is_clear(now.raw.position) and room.is_clear(now.shaped.position)
    })

    position = trip.shaped.position
    expect position == room.spot_for(route.to).position()
  }
}

test "a tour visits every table" {
  var tour = Tour(1), visited = Set<Int>()
  for _ in 0..100 {
    visited.add(tour.next_delivery(_ => {}).to)
  }

  expect visited.size == 6
}

fn plain_legs(start: Point, end: Point) -> List<(Heading, Int)> {
  if start.east == end.east { return [leg(end.north - start.north, :north, :south)] }
  [
    leg(room.main_aisle - start.north, :north, :south),
    leg(end.east - start.east, :east, :west),
    leg(end.north - room.main_aisle, :north, :south),
  ].filter(((_, distance)) => distance > 0)
}

fn plain_delivery(edit rng: Rng, from: Table?) -> (Table, List<Move>) {
  to = rng.choice(room.tables.filter(number => number != from)) else panic("there are others")
  start = if from is some(number) { room.spot_for(number) } else { room.kitchen }
  var moves = List<Move>()
  for (heading, distance) in plain_legs(start, room.spot_for(to)) {
    if not moves.is_empty() {
      moves.push(Move { command: motion.stop, ticks: u32(rng.between(0, 50)) })
    }

    moves.extend(cover(heading, distance, 10 * rng.between(25, 90)))
  }

  (to, moves)
}

test "a seed gives the plain version's tour" (seed: Int) {
  var tour = Tour(seed), rng = random.new(seed)
  for _ in 0..50 {
    var moves = List<Move>()
    route = tour.next_delivery(move => moves.push(move))
    expect (route.to, moves) == plain_delivery(edit rng, route.from)
  }
}
