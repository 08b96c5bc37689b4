// Runs one trip after another, and prints as much about them as the user asked for.
import io
import ./chart { Chart }
import ./motion { Move, Position }
import ./page { Page }
import ./report { Totals }
import ./tick_rows { TickRows }
import ./trip { Setup, Trip }

pub type Detail = trips | totals | ticks

// Rows are printed once there are this many bytes of them.
const page_size = 1 << 16

pub type Shift { setup: Setup, detail: Detail, totals: Totals = Totals {}, page: Page = Page() }

pub fn Shift.begin(setup: Setup, detail: Detail, print: fn([u8]) fails io.Error) -> Shift {
  print(match detail {
    :trips => report.describe_setup(setup) + chart.legend
    :totals => report.describe_setup(setup)
    :ticks => tick_rows.header
  })

  Shift { setup, detail }
}

// `label` says where the trip goes, if that's known.
pub fn Shift.run(edit self, label: Str?, moves: [Move], print: fn([u8]) fails io.Error) {
  number = @totals.trips + 1
  var trip = Trip(@setup, Position {})
  match @detail {
    :trips => {
      var waves = Chart(@setup, moves)
      trip.run(moves, now => waves.watch(now))
      title = if label is some(text) { "Trip {number}, {text}" } else { "Trip {number}" }
      print(report.describe_trip(title, trip) + waves.finish(trip))
    }
    :totals => trip.run(moves, _ => {})
    :ticks => {
      var rows = TickRows(number)
      trip.run(moves, now => {
        rows.write(edit @page, now)
        if @page.size >= page_size { @print_page(print) }
      })

      @print_page(print)
    }
  }

  @totals.add(trip)
}

fn Shift.print_page(edit self, print: fn([u8]) fails io.Error) {
  print(@page.text())
  @page.clear()
}

pub fn Shift.end(self, print: fn([u8]) fails io.Error) {
  if @detail is not :ticks { print(@totals.describe()) }
}
