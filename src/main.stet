// The command line, which connects the other modules to files and the terminal.
import cli
import io
import screen_io { ScreenIo }
import terminal
import extra/term_ui as ui
import ./batch { Batch }
import ./bowl { Bowl }
import ./debouncing { Debounce }
import ./detail { Detail }
import ./failure { Failure }
import ./game { Game }
import ./intake { Intake }
import ./job { Job }
import ./printout
import ./report
import ./shift
import ./slowing { Policy }
import ./tour { Tour }
import ./trip { Setup, Tuning }
import ./trip_report
import ./view

// Reports are only written by the function that has a claim about their figures.
claim never uses trip_report.write except [printout.write_reports]

// A robot waiter carries soup with and without input shaping, and compares the spills.
data Options {
  bowl: Bowl = :bowl,    // what the soup is served in
  tuning: Tuning = 100,  // the shaper's period, as a percentage of the bowl's
  command: Command,
}

type Command =
  | play  // drive the robot yourself, from the keyboard
  // make the moves in FILE or standard input, such as "east 2.5"
  | drive(file: cli.File?, DriveOptions)
  | tour(TourOptions)  // serve random tables, with generated moves

data DriveOptions {
  print: Detail = :trips,  // a report on each trip, just the totals, or every tick as CSV
  limit: Policy?,          // a speed limit of 1 to 120 cm/s, or best for the highest with no spill
  debounce: Debounce?,     // ignore any move or wait that's shorter than this, from 0.01 to 1
} where can_print(print, limit), "--limit best can't be used with --print ticks"

data TourOptions {
  trips: Size = 4,         // how many bowls to deliver
  seed: Int = 1,           // picks the tables and the driver's pace
  print: Detail = :trips,  // a report on each trip, just the totals, or every tick as CSV
  limit: Policy?,          // a speed limit of 1 to 120 cm/s, or best for the highest with no spill
} where can_print(print, limit), "--limit best can't be used with --print ticks"

// A row of CSV is a tick of one trip, and with their best limits the robots make different ones.
fn can_print(detail: Detail, limit: Policy?) -> Bool {
  not (detail is :ticks and limit is some(:best))
}

Options is cli.Cli {
  bowl as "--bowl", tuning as "--tuning PERCENT", command as "COMMAND"
}

DriveOptions is cli.Cli {
  print as "--print", limit as "--limit LIMIT", debounce as "--debounce SECONDS"
}

TourOptions is cli.Cli { print as "--print", limit as "--limit LIMIT" }

// Each trip is reported as soon as it's been typed.
fn drive(setup: Setup, file: cli.File?, options: DriveOptions) {
  intake = Intake(file?.path(), options.print, options.debounce)
  job = Job { setup, detail: options.print, limit: options.limit, debounce: options.debounce }
  shift.run(job, intake, Intake.next)
}

fn serve_tables(setup: Setup, options: TourOptions) {
  job = Job { setup, detail: options.print, limit: options.limit }
  shift.run(job, Orders { tour: Tour(options.seed) }, (edit orders) => orders.next(options))
}

type Orders { tour: Tour, batch: Batch = Batch() }

fn Orders.next(edit self, options: TourOptions) -> Batch? {
  while @batch.earlier + @batch.trips() < options.trips and not options.print.is_full(@batch) {
    route = @tour.next_delivery(move => @batch.add_move(move))
    @batch.end_trip(route)
  }

  @batch.take_trips()
}

fn play(setup: Setup) {
  var game = Game(setup, Random.below(1 << 32))
  (_, received) = terminal.full_screen(2s, screen => with ScreenIo = screen.io() {
    ui.run(edit game, ui.Options { uses_mouse: false }, (edit draft, edit provider) => {
      with ui.View = edit provider { view.show(edit draft) }
    })
  }) catch e {
    fail Failure.unusable("can't play: {e}")
  }

  if received is some(signal) { Signals.exit_with_signal(signal) }
  io.write_stdout(report.describe_setup(setup) + game.final_totals().describe())
}

fn main() -> u8 {
  options = cli.read<Options>("soup") catch e { return cli.report(e) }
  setup = Setup { bowl: options.bowl, tuning: options.tuning }
  match options.command {
    :play => play(setup)
    :drive(file, given) => drive(setup, file, given)
    :tour(given) => serve_tables(setup, given)
  } catch e {
    return match e {
      Failure(failure) => io.report(failure.exit_code, "soup: {failure.message}")
      io.Error(reason) => io.report(2, "soup: {reason}")
    }
  }

  0
}
