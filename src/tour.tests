import ./trip { Setup, Trip }

test "both robots miss the furniture, and stop just at the table" (seed: Int, setup: Setup) {
  var tour = Tour(seed), position = room.kitchen.position()
  for _ in 0..5 {
    delivery = tour.next_delivery()
    expect delivery.route.from != delivery.route.to

    var trip = Trip(setup, position)
    trip.run(delivery.moves, now => {
      expect room.is_clear(now.raw.position) and room.is_clear(now.shaped.position)
    })

    position = trip.shaped.position
    expect position == room.spot_for(delivery.route.to).position()
  }
}

test "a tour visits every table" {
  var tour = Tour(1), visited = Set<Int>()
  for _ in 0..100 { visited.add(tour.next_delivery().route.to) }
  expect visited.size == 6
}
