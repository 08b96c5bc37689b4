import ./motion { Position }
import ./plain { ShortMove }
import ./trip { Setup }

test "each row is the plain one" (setup: Setup, number: Size, short: List<ShortMove>) {
  var trip = Trip(setup, Position {}), rows = TickRows(number), page = Page()
  trip.run(plain.moves_of(short), now => {
    page.clear()
    rows.write(edit page, now)
    expect page.text().utf8() == plain.csv_row(number, now)
  })
}
