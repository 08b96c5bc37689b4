// The command line, which connects the other modules to files and the terminal.
import cli
import io
import screen_io { ScreenIo }
import terminal
import extra/term_ui as ui
import ./batch { Batch }
import ./bowl { Bowl }
import ./debouncing { Debounce }
import ./detail { Detail }
import ./failure { Failure }
import ./game { Game }
import ./intake { Intake }
import ./job { Job }
import ./printout
import ./report
import ./shift
import ./slowing { Policy }
import ./tour { Tour }
import ./trip { Setup, Tuning }
import ./trip_report
import ./view

// Reports are only written by the function that has a claim about their figures.
claim never uses trip_report.write except [printout.write_reports]

// A robot waiter carries soup with and without input shaping, and compares the spills.
data Options {
  bowl: Bowl = :bowl,    // what the soup is served in
  tuning: Tuning = 100,  // the shaper's period, as a percentage of the bowl's
  command: Command,
} where can_print(command), "--limit best can't be used with --print ticks"

type Command =
  | play  // drive the robot yourself, from the keyboard
  // make the moves in FILE or standard input, such as "east 2.5"
  | drive(file: cli.File?, JobOptions, DriveOptions)
  | tour(TourOptions, JobOptions)  // serve random tables, with generated moves

// Both `drive` and `tour` take these.
data JobOptions {
  print: Detail = :trips,  // a report on each trip, just the totals, or every tick as CSV
  limit: Policy?,          // a speed limit of 1 to 120 cm/s, or best for the highest with no spill
}

data DriveOptions {
  debounce: Debounce?,  // ignore any move or wait that's shorter than this, from 0.01 to 1
}

data TourOptions {
  trips: Size = 4,  // how many bowls to deliver
  seed: Int = 1,    // picks the tables and the driver's pace
}

// A row of CSV is a tick of one trip, and with their best limits the robots make different ones.
// This is a rule of the whole command line, so that any bad value is reported ahead of it.
fn can_print(command: Command) -> Bool {
  match command {
    :play => true
    :drive(_, common, _) | :tour(_, common) =>
      not (common.print is :ticks and common.limit is some(:best))
  }
}

Options is cli.Cli {
  bowl as "--bowl", tuning as "--tuning PERCENT", command as "COMMAND"
}

JobOptions is cli.Cli { print as "--print", limit as "--limit LIMIT" }
DriveOptions is cli.Cli { debounce as "--debounce SECONDS" }

fn JobOptions.job(self, setup: Setup, debounce: Debounce? = none) -> Job {
  Job { setup, detail: @print, limit: @limit, debounce }
}

// Each trip is reported as soon as it's been typed.
fn drive(job: Job, file: cli.File?) {
  shift.run(job, Intake(file?.path(), job.detail, job.debounce), Intake.next)
}

fn serve_tables(job: Job, options: TourOptions) {
  orders = Orders { tour: Tour(options.seed), trips: options.trips }
  shift.run(job, orders, (edit rest) => rest.next(job.detail))
}

type Orders { tour: Tour, trips: Size, batch: Batch = Batch() }

fn Orders.next(edit self, detail: Detail) -> Batch? {
  while @batch.earlier + @batch.trips() < @trips and not detail.is_full(@batch) {
    route = @tour.next_delivery(move => @batch.add_move(move))
    @batch.end_trip(route)
  }

  @batch.take_trips()
}

fn play(setup: Setup) {
  var game = Game(setup, Random.below(1 << 32))
  (_, received) = terminal.full_screen(2s, screen => with ScreenIo = screen.io() {
    ui.run(edit game, ui.Options { uses_mouse: false }, (edit draft, edit provider) => {
      with ui.View = edit provider { view.show(edit draft) }
    })
  }) catch e {
    fail Failure.unusable("can't play: {e}")
  }

  if received is some(signal) { Signals.exit_with_signal(signal) }
  io.write_stdout(report.describe_setup(setup) + game.final_totals().describe())
}

fn main() -> u8 {
  options = cli.read<Options>("soup") catch e { return cli.report(e) }
  setup = Setup { bowl: options.bowl, tuning: options.tuning }
  match options.command {
    :play => play(setup)
    :drive(file, common, own) => drive(common.job(setup, own.debounce), file)
    :tour(own, common) => serve_tables(common.job(setup), own)
  } catch e {
    return match e {
      Failure(failure) => io.report(failure.exit_code, "soup: {failure.message}")
      io.Error(reason) => io.report(2, "soup: {reason}")
    }
  }

  0
}
