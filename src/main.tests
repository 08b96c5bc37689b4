// These tests run the real main on a simulated machine.
import tasks
import extra/tui
import server/scenarios { CommandResult, HostProcess, becomes_true, run_command, start_command }

const two_trips = "east 3\nnorth 1.5 40\nserve\nwest 1 20\n"

fn with_tool(scene: fn()) {
  scenarios.run(main, autostart: false, files: [("moves", two_trips)], scene)
}

test "drive reports each trip, and the totals" with scenarios {
  stdout = """
    The bowl holds 1,017.9 mL, 20 mm below its rim, and sloshes every 0.54 s.
    The shaper sends 27.4% of a command now, 49.9% after 0.27 s, 22.7% after 0.54 s.
    In the charts, █ is a wave up to the rim, ! a spill and · an empty bowl.

    Trip 1: both robots stop 1.80 m east and 0.60 m north
              travel time       soup lost  slosh left
      raw          4.50 s        557.3 mL    57.34 mm
      shaped       5.04 s          0.0 mL     0.00 mm
      raw    |!!!!!!!!!!!!!!!!!██!█████████▇▇█▆!!!!!!!!!!!!█!!█!!█!!██████████████|
      shaped |▅▆▄▄▅▄                           ▄▇▆▄▆▆▁          ▃▄▃▃▃▃            |

    Trip 2: both robots stop 0.20 m west and 0.00 m north
              travel time       soup lost  slosh left
      raw          1.00 s          0.0 mL    14.58 mm
      shaped       1.54 s          0.0 mL     0.00 mm
      raw    |▃▆▇▇▆▄▂▃▅▆▆▅▃▁▄▅▆▆▄▂▂▄▅▅▅▅▆▅▄▂▂▄▅▅▅▃▁▂▄▅▅▄▃▁▃▄▄▄▄▂▁▃▄▄▄▃▁▁▃▃▄▃▂▁|
      shaped |▁▂▂▂▂▁ ▁▁▂▂▁▁            ▁▂▂▂▂▁ ▁▁▂▂▁▁                          |

    In all: 2 trips, 695 ticks
              travel time       soup lost clean trips
      raw          5.50 s        557.3 mL           1
      shaped       6.58 s          0.0 mL           2

    """
  with_tool(() => {
    expect run_command("drive moves") == CommandResult { stdout }
    expect run_command("drive", input: two_trips) == CommandResult { stdout }
  })
}

test "a trip is reported before the input ends" with scenarios {
  with_tool(() => {
    process = start_command("drive")
    process.type_text("east 1\nserve\n")
    expect becomes_true(1s, () => process.stdout().contains("Trip 1: both robots stop 0.60 m east"))
  })
}

test "a bad line is reported before the input ends, after the trips before it" with scenarios {
  with_tool(() => {
    process = start_command("drive")
    process.type_text("east 1\nserve\nwest 1\nwest\n")
    expect process.wait_for_exit(1s) == 1
    expect process.stdout().contains("Trip 1") and not process.stdout().contains("Trip 2")
  })
}

test "lines may come in pieces, with a byte-order mark and CR LF" with scenarios {
  with_tool(() => {
    process = start_command("drive")
    for piece in ["\u{feff}ea", "st 3\r", "\nnorth 1.5 40\r\nser", "ve\r\nwest 1 2", "0\r"] {
      process.type_text(piece)
      _ = tasks.sleep(1s)
    }

    process.close_input()
    expect process.wait_for_exit(1s) == 0
    expect process.stdout() == run_command("drive moves").stdout
  })
}

test "trips are numbered in order across batches, and so are lines" with scenarios {
  with_tool(() => {
    result = run_command("drive", input: "wait 0\nserve\n".repeat(1100) + "oops")
    titles = result.stdout.lines().filter_map(line => line.strip_prefix("Trip ")?.cut(':').0)
    expect titles.map(title => title.to_int()) == List.filled_by(1100, index => some(index + 1))
    expect result.exit_code == 1 and result.stderr.starts_with("soup: line 2201: ")
  })
}

test "a long trip's rows are printed in their turn" with scenarios {
  with_tool(() => {
    csv = run_command(
      "drive --print ticks",
      input: "wait 30\nserve\nwait 200\nserve\nwait 1",
    ).stdout
    var expected = ""
    for index, ticks in [3000, 20_000, 100] {
      for tick in 1..=ticks { expected.add("{index + 1},{tick},0,0,0.000,0,0,0,0.000,0\n") }
    }

    expect csv.cut('\n').1 == expected
  })
}

test "the bowl and the tuning set the shaper's timing" with scenarios {
  with_tool(() => {
    expect run_command("drive --bowl cup").stdout.contains("after 0.16 s, 22.7% after 0.32 s")
    expect run_command("drive --tuning 200").stdout.contains("after 0.54 s, 22.7% after 1.08 s")
  })
}

test "a bad line exits with 1, and a bad file or option with 2" with scenarios {
  with_tool(() => {
    bad = run_command("drive", input: "east 1\n\neast 1 500\n")
    expect bad.exit_code == 1 and not bad.stdout.contains("Trip")
    expect bad.stderr == "soup: line 3: expected a whole speed from 1 to 120 cm/s\n"
    expect run_command("drive x")
      == CommandResult { exit_code: 2, stderr: "soup: \"x\": no such file or folder\n" }
    expect run_command("drive --tuning 49")
      == CommandResult { exit_code: 2, stderr: "soup: --tuning must be 50 to 200 (see --help)\n" }
  })
}

test "--print totals gives the same totals, and no trips" with scenarios {
  with_tool(() => {
    (_, totals) = run_command("drive moves").stdout.cut_text("In all")
    brief = run_command("drive moves --print totals").stdout
    expect brief.cut_text("In all").1 == totals and not brief.contains("Trip")
  })
}

test "--print ticks gives a row for each tick" with scenarios {
  with_tool(() => {
    csv = run_command("drive moves --print ticks").stdout
    rows = csv.lines()
    expect rows.size == 1 + 695
    expect rows[1] == "1,1,600,0,6.196,0,164.39208984375,0,1.698,0"
    expect rows[695].starts_with("2,155,0,0,")
  })
}

test "a seed repeats its tour" with scenarios {
  with_tool(() => {
    first = run_command("tour --trips 3 --seed 7")
    expect first.stdout.contains("Trip 1, kitchen to table")
      and first.stdout.contains("all: 3 trips")
    expect run_command("tour --trips 3 --seed 7") == first
    expect run_command("tour --trips 3 --seed 8") != first
  })
}

test "an empty bowl shows no slosh" with scenarios {
  with_tool(() => {
    stdout = run_command("drive", input: "east 3\nnorth 1.5 100\n").stdout
    expect stdout.contains("1,017.9 mL     no soup\n") and stdout.contains("·····|\n  shaped |")
  })
}

fn screen(process: HostProcess) -> Text {
  var pane = tui.Pane.new(80, 24, 0)
  _ = pane.push(process.terminal_output().bytes)
  pane.frame(0).text()
}

test "play drives the robots, and prints the totals on quitting" with scenarios {
  with_tool(() => {
    process = start_command("play", has_terminal: true)
    expect becomes_true(1s, () => screen(process).contains("Drive up to table"))
    process.type_text("d")

    // The east wall is 10.75 s away, and the shaper adds a period.
    _ = tasks.sleep(12s)
    shown = screen(process)
    expect shown.contains("raw     10.75 s") and shown.contains("shaped  11.29 s")
    process.type_text("q")
    expect process.wait_for_exit(1s) == 0
    expect process.terminal_output().contains("In all: 1 trip")
  })
}

test "play uses the bowl and the tuning that I chose" with scenarios {
  with_tool(() => {
    process = start_command("play --bowl cup --tuning 200", has_terminal: true)
    expect becomes_true(1s, () => screen(process).contains("raw  318.1 mL left"))
    process.type_text("d")
    _ = tasks.sleep(12s)
    shown = screen(process)
    expect shown.contains("raw     10.75 s") and shown.contains("shaped  11.39 s")
  })
}

test "play needs a terminal" with scenarios {
  with_tool(() => {
    result = run_command("play")
    expect result.exit_code == 2 and result.stderr.starts_with("soup: can't play: ")
  })
}
