// Runs one trip after another, and prints as much about them as the user asked for.
import io
import ./chart
import ./motion { Move, Position }
import ./outcome { Outcome }
import ./page { Page }
import ./report { Totals }
import ./tick_rows { TickRows }
import ./tour { Route }
import ./trip { Setup, Trip }
import ./trip_report

pub type Detail = trips | totals | ticks

// Rows are printed once there are this many bytes of them.
const page_size = 1 << 16

pub type Shift { setup: Setup, detail: Detail, totals: Totals = Totals {}, page: Page = Page() }

pub fn Shift.begin(setup: Setup, detail: Detail, print: fn([u8]) fails io.Error) -> Shift {
  print(match detail {
    :trips => report.describe_setup(setup) + chart.legend
    :totals => report.describe_setup(setup)
    :ticks => tick_rows.header
  })

  Shift { setup, detail }
}

// `route` says where the trip goes, if that's known.
pub fn Shift.run(edit self, route: Route?, moves: [Move], print: fn([u8]) fails io.Error) {
  number = @totals.trips + 1
  if @detail is :ticks {
    var trip = Trip(@setup, Position {}), rows = TickRows(number)
    trip.run(moves, now => {
      rows.write(edit @page, now)
      if @page.size >= page_size { @print_page(print) }
    })

    @totals.add(Outcome.of(trip))
  } else {
    made = outcome.of_moves(@setup, moves, is_charted: @detail is :trips)
    if @detail is :trips { trip_report.write(edit @page, number, route, made) }
    @totals.add(made)
  }

  @print_page(print)
}

fn Shift.print_page(edit self, print: fn([u8]) fails io.Error) {
  print(@page.text())
  @page.clear()
}

pub fn Shift.end(self, print: fn([u8]) fails io.Error) {
  if @detail is not :ticks { print(@totals.describe()) }
}
