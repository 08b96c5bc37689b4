test "a drop of soup isn't reported as none" {
  expect [0, 1, 100, 101].map(n => milliliters(n)) == ["0.0 mL", "0.1 mL", "0.1 mL", "0.2 mL"]
  expect milliliters(1_234_500) == "1,234.5 mL"
}

// These are the totals of `tour --trips 200000`.
test "a total that doesn't fit widens its column" {
  raw = Tally { travel_ticks: 191_977_345, lost: 127_189_208_600, clean_trips: 0 }
  shaped = Tally { travel_ticks: 202_777_345, lost: 106_042_800, clean_trips: 128_782 }
  expect Totals { trips: 200_000, ticks: 209_557_901, raw, shaped }.describe() == """

    In all: 200,000 trips, 209,557,901 ticks
              travel time        soup lost clean trips
      raw    1919773.45 s 127,189,208.6 mL           0
      shaped 2027773.45 s     106,042.8 mL     128,782

    """
}
