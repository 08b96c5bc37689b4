import ./motion { Position }
import ./plain
import ./samples { ShortMove }
import ./trip { Setup }

test "each row is the plain one" (setup: Setup, number: Size, short: List<ShortMove>) {
  var trip = Trip(setup, Position {}), rows = TickRows(number), expected = ""
  actual = plain.written((edit page) => {
    trip.run(samples.moves_of(short), now => {
      rows.watch(edit page, now)
      expected.add(plain.csv_row(number, now))
    })

    rows.flush(edit page)
  })

  expect actual == expected
}

test "a crest that's on a tie is rounded as to_fixed rounds it" {
  var columns = Columns {}
  for row, crest in [0.0625, 0.1875, 0.0005, 1.0005, 2.0] {
    columns.crests_squared[row] = crest * crest
  }

  expect columns.waves(5)[..5] == [63, 188, 1, 1000, 2000]
}
