test "a robot may stand at the kitchen and at each table's spot, but not on a table or a wall" {
  expect is_clear(kitchen.position())
    and tables.all(number => is_clear(spot_for(number).position()))
  expect is_clear(Point { east: 300, north: 4200 }.position())
  expect not is_clear(Point { east: 299, north: 4200 }.position())
  expect not is_clear(Point { east: 300, north: 4201 }.position())
  expect not is_clear(Point { east: 2000, north: 3400 }.position())
}

test "each spot serves its own table alone" {
  (at, other) = (tables[each(0..6)], tables[each(0..6)])
  expect can_serve(other, spot_for(at).position()) == (at == other)
  expect not can_serve(other, kitchen.position())
}
