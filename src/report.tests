test "a drop of soup isn't reported as none" {
  expect [0, 1, 100, 101].map(n => milliliters(n)) == ["0.0 mL", "0.1 mL", "0.1 mL", "0.2 mL"]
  expect milliliters(1_234_500) == "1,234.5 mL"
}

test "a displacement names its directions" {
  from = Position { east: 1000 * millimeter }
  to = Position { east: -500 * millimeter, north: 250 * millimeter }
  expect displacement(from, to) == "1.50 m west and 0.25 m north"
  expect displacement(to, from) == "1.50 m east and 0.25 m south"
}
