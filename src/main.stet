// The command line. This is the only module that reads or prints.
import cli
import io
import ./bowl { Bowl }
import ./chart { Chart }
import ./motion { Move, Position }
import ./report { Totals }
import ./script
import ./trip { Setup, Trip, Tuning }

// A robot waiter carries soup with and without input shaping, and compares the spills.
data Options {
  bowl: Bowl = :bowl,    // what the soup is served in
  tuning: Tuning = 100,  // the shaper's period, as a percentage of the bowl's
  command: Command,
}

type Command =
  | drive(file: cli.File?)  // make the moves in FILE or standard input, such as "east 2.5"

Options is cli.Cli {
  bowl as "--bowl", tuning as "--tuning PERCENT", command as "COMMAND"
}

type BadLine { number: Int, problem: script.Problem }

fn run_trip(setup: Setup, moves: [Move], edit totals: Totals, print: fn([u8]) fails io.Error) {
  var trip = Trip(setup, Position {}), waves = Chart(setup, moves)
  trip.run(moves, now => waves.watch(now))
  totals.add(trip)
  print(report.describe_trip("Trip {totals.trips}", Position {}, trip) + waves.finish(trip))
}

// Each trip is reported as soon as it's been typed.
fn drive(setup: Setup, file: cli.File?) {
  io.with_stdout(print => {
    input = io.reader_or_stdin(file?.path())
    print(report.describe_setup(setup) + chart.legend)
    var reader = script.Reader(), totals = Totals {}, number = 0
    input.each_line(line => {
      number += 1
      ended = reader.add_line(line) catch problem { fail BadLine { number, problem } }
      if ended is some(moves) { run_trip(setup, moves, edit totals, print) }
    })

    if reader.end_trip() is some(moves) { run_trip(setup, moves, edit totals, print) }
    print(totals.describe())
  })
}

fn main() -> u8 {
  options = cli.read<Options>("soup") catch e { return cli.report(e) }
  setup = Setup { bowl: options.bowl, tuning: options.tuning }
  match options.command {
    :drive(file) => drive(setup, file)
  } catch e {
    return match e {
      BadLine(bad) => io.report(1, "soup: line {bad.number}: {bad.problem.message}")
      io.Error(reason) => io.report(2, "soup: {reason}")
    }
  }

  0
}
