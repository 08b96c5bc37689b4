test "a drop of soup isn't reported as none" {
  expect [0, 1, 100, 101].map(n => milliliters(n)) == ["0.0 mL", "0.1 mL", "0.1 mL", "0.2 mL"]
  expect milliliters(1_234_500) == "1,234.5 mL"
}
