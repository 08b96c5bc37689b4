// Runs one trip after another, and prints as much about them as the user asked for.
import io
import ./chart { Chart }
import ./motion { Move, Position }
import ./report { Totals }
import ./trip { Setup, Trip }

pub type Detail = trips | totals | ticks

pub type Shift { setup: Setup, detail: Detail, totals: Totals = Totals {} }

pub fn Shift.begin(setup: Setup, detail: Detail, print: fn([u8]) fails io.Error) -> Shift {
  print(match detail {
    :trips => report.describe_setup(setup) + chart.legend
    :totals => report.describe_setup(setup)
    :ticks => report.csv_header
  })

  Shift { setup, detail }
}

// `label` says where the trip goes, if that's known.
pub fn Shift.run(edit self, label: Str?, moves: [Move], print: fn([u8]) fails io.Error) {
  number = @totals.trips + 1
  var trip = Trip(@setup, Position {})
  match @detail {
    :trips => {
      var waves = Chart(@setup, moves)
      trip.run(moves, now => waves.watch(now))
      title = if label is some(text) { "Trip {number}, {text}" } else { "Trip {number}" }
      print(report.describe_trip(title, trip) + waves.finish(trip))
    }
    :totals => trip.run(moves, _ => {})
    :ticks => trip.run(moves, now => print(report.csv_row(number, now)))
  }

  @totals.add(trip)
}

pub fn Shift.end(self, print: fn([u8]) fails io.Error) {
  if @detail is not :ticks { print(@totals.describe()) }
}
