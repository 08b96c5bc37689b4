test "a robot may stand at the kitchen and at each table's spot, but not on a table or a wall" {
  expect is_clear(kitchen.position())
    and tables.all(number => is_clear(spot_for(number).position()))
  expect is_clear(Point { east: 300, north: 4200 }.position())
  expect not is_clear(Point { east: 299, north: 4200 }.position())
  expect not is_clear(Point { east: 300, north: 4201 }.position())
  expect not is_clear(Point { east: 2000, north: 3400 }.position())
}

test "each spot serves its own table alone" {
  (at, other) = (tables[each(0..6)], tables[each(0..6)])
  expect can_serve(other, spot_for(at).position()) == (at == other)
  expect not can_serve(other, kitchen.position())
}

test "a table is served from up to 45 cm along each axis" {
  number = tables[each(0..6)]
  top = top_of(number)
  (west, south) = (top.west - 450, top.south - 450)
  (east, north) = (top.east + 450, top.north + 450)
  expect can_serve(number, Point { east: west, north: south }.position())
  expect can_serve(number, Point { east, north }.position())
  beyond = each(
    Point { east: west - 1, north: top.south },
    Point { east: east + 1, north: top.south },
    Point { east: top.west, north: south - 1 },
    Point { east: top.west, north: north + 1 },
  )
  expect not can_serve(number, beyond.position())
}
