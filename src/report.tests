test "a drop of soup isn't reported as none" {
  expect [0, 1, 100, 101].map(n => milliliters(n)) == ["0.0 mL", "0.1 mL", "0.1 mL", "0.2 mL"]
  expect milliliters(1_234_500) == "1,234.5 mL"
}

// These are the totals of `tour --trips 200000`.
test "a total that doesn't fit widens its column" {
  raw = Tally { travel_ticks: 191_977_345, lost: 127_189_208_600, clean_trips: 0 }
  shaped = Tally { travel_ticks: 202_777_345, lost: 106_042_800, clean_trips: 128_782 }
  expect Totals { trips: 200_000, ticks: 209_557_901, raw, shaped }.describe() == """

    In all: 200,000 trips, 209,557,901 ticks
              travel time        soup lost clean trips
      raw    1919773.45 s 127,189,208.6 mL           0
      shaped 2027773.45 s     106,042.8 mL     128,782

    """
}

// A count that's as likely to have few digits as many.
data Figure { bits: Size, shift: Int where 0 <= it <= 56 }

fn tally_of(figures: [Figure; 3]) -> Tally {
  counts = figures.map(figure => figure.bits >> figure.shift)
  Tally { travel_ticks: counts[0], lost: counts[1], clean_trips: counts[2] }
}

fn cells_of(tally: Tally) -> [Text; 3] {
  [seconds(tally.travel_ticks), milliliters(tally.lost), tally.clean_trips.with_commas()]
}

test "totals of any size end under their headings, in columns no wider than they need" (
  raw: [Figure; 3],
  shaped: [Figure; 3],
) {
  totals = Totals { raw: tally_of(raw), shaped: tally_of(shaped) }
  text = totals.describe()
  [_, _, heading, raw_row, shaped_row] = text.lines() else panic("the table has three rows")

  var start = "  shaped".size
  for column, (title, usual_width) in [
    ("travel time", 12),
    ("soup lost", 15),
    ("clean trips", 11),
  ] {
    (raw_cell, shaped_cell) = (cells_of(totals.raw)[column], cells_of(totals.shaped)[column])
    end = start + 1 + max(usual_width, max(raw_cell.size, shaped_cell.size))
    expect heading.slice(start, end)?.trim_start() == title
    expect raw_row.slice(start, end)?.trim_start() == raw_cell
    expect shaped_row.slice(start, end)?.trim_start() == shaped_cell
    start = end
  }

  expect heading.size == start and raw_row.size == start and shaped_row.size == start
}
