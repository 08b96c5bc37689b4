// Runs `drive` on logs that come slowly, end their lines oddly, or change as they're read.
import io
import system { FsError }
import tasks
import server/scenarios { CommandResult, HostProcess, becomes_true, run_command, start_command }
import ./main { bowl_opening, expect_output, titles_in, tureen_opening, with_tool }

// It has several batches of trips, and takes several reads.
const long_log = "wait 0.01 # This comment only makes the file longer.\nserve\n".repeat(3000)

const shrunk_message = "soup: \"log\": it got shorter while it was being read\n"

// Returns once the first of the long log's trips have been reported.
fn start_on_long_log() -> HostProcess {
  scenarios.write_file("log", long_log)
  process = start_command("drive log")
  while not process.stdout().contains("Trip 1:") { expect process.wait_for_exit(10us) is none }
  process
}

test "a trip is reported before the input ends" with scenarios {
  with_tool(() => {
    process = start_command("drive")
    process.type_text("east 1\nserve\n")
    expect becomes_true(1s, () => process.stdout().contains("Trip 1: both robots stop 0.60 m east"))
  })
}

test "a bad line is reported before the input ends, after the trips before it" with scenarios {
  with_tool(() => {
    process = start_command("drive")
    process.type_text("east 1\nserve\nwest 1\nwest\n")
    expect process.wait_for_exit(1s) == 1
    expect process.stdout().contains("Trip 1") and not process.stdout().contains("Trip 2")
  })
}

test "lines may come in pieces, with a byte-order mark and CR LF" with scenarios {
  with_tool(() => {
    process = start_command("drive")
    for piece in ["\u{feff}ea", "st 3\r", "\nnorth 1.5 40\r\nser", "ve\r\nwest 1 2", "0\r"] {
      process.type_text(piece)
      _ = tasks.sleep(1s)
    }

    process.close_input()
    expect process.wait_for_exit(1s) == 0
    expect process.stdout() == run_command("drive moves").stdout
  })
}

test "a CR between two texts makes a bad line, whatever else is wrong with it" with scenarios {
  stdout = """
    {bowl_opening}
    In the charts, █ is a wave near or over 20 mm, ! a spill and · an empty bowl.

    """
  input = each("# log\reast 1\rnorth 1\r", "east 1 # go\rnorth 1\r", "east\r1\n", "up 1 500\r#")
  with_tool(() => {
    expect run_command("drive", input: input) == CommandResult {
      exit_code: 1,
      stdout,
      stderr: "soup: line 1: lines must end in LF or CR LF\n",
    }
  })
}

test "a line with a bare CR is refused after the trips before it" with scenarios {
  stdout = """
    {bowl_opening}
    In the charts, █ is a wave near or over 20 mm, ! a spill and · an empty bowl.

    Trip 1: both robots stop 0.10 m east and 0.00 m north
              travel time       soup lost  slosh left
      raw          1.00 s          0.0 mL     7.29 mm
      shaped       1.54 s          0.0 mL     0.00 mm
      raw    |▂▃▃▃▃▂▁▂▃▃▃▃▂▁▂▃▃▃▂▁▁▂▂▃▂▃▃▃▂▁▁▂▃▃▂▂▁▁▂▂▂▂▁ ▁▂▂▂▂▁▁▁▂▂▂▁▁▁▁▂▂▂▁ |
      shaped | ▁▁▁▁▁  ▁▁▁▁              ▁▁▁▁▁  ▁▁▁▁                           |

    """
  with_tool(() => {
    expect run_command("drive", input: "east 1 10\r\nserve\r\neast 1 # go\rnorth 1\r\n")
      == CommandResult {
        exit_code: 1,
        stdout,
        stderr: "soup: line 3: lines must end in LF or CR LF\n",
      }
  })
}

test "a CR with text on just one side of it is white space" with scenarios {
  stdout = """
    {tureen_opening}
    In the charts, █ is a wave near or over 30 mm, ! a spill and · an empty bowl.

    Trip 1: both robots stop 0.60 m east and 0.20 m north
              travel time       soup lost  slosh left
      raw          2.00 s      1,443.5 mL    87.68 mm
      shaped       2.62 s          0.0 mL     0.03 mm
      raw    |!!!!!█!!!█▇!!!█▆!!!!!!!!!!█!!!!█!!!!█!!!!██!!!██!!███████████|
      shaped |▃▅▅▄▃▂▄▄▄▃      ▁▄▅▅▄▂▃▄▅▄▂      ▁▁▂▂▁ ▁▁▁▁                  |

    In all: 1 trip, 339 ticks
              travel time       soup lost clean trips
      raw          2.00 s      1,443.5 mL           0
      shaped       2.62 s          0.0 mL           1

    """
  byte_order_mark = each("", "\u{feff}\r")
  input = "# log\r\neast 1 # go\r\r\n\rnorth 1 20\r"
  expect_output("drive --bowl tureen", byte_order_mark + input, stdout)
}

test "trips are numbered in order across batches, and so are lines" with scenarios {
  with_tool(() => {
    result = run_command("drive", input: "wait 0\nserve\n".repeat(1100) + "oops")
    titles = result.stdout.lines().filter_map(line => line.strip_prefix("Trip ")?.cut(':').0)
    expect titles.map(title => title.to_int()) == List.filled_by(1100, index => some(index + 1))
    expect result.exit_code == 1 and result.stderr.starts_with("soup: line 2201: ")
  })
}

test "a file that's cut as it's read is said to be shorter, after its trips" with scenarios {
  with_tool(() => {
    process = start_on_long_log()
    scenarios.write_file("log", long_log[..100])
    expect process.wait_for_exit(1s) == 2 and process.stderr() == shrunk_message

    trips = "wait 0.01\nserve\n".repeat(titles_in(process.stdout()).size)
    expect process.stdout() == run_command("drive", input: trips + "oops").stdout
  })
}

test "a log that's cut anywhere, at any time, is said to be shorter or was all read" (
  cut: u16,
  pause: u8,
) with scenarios {
  with_tool(() => {
    process = start_on_long_log()
    _ = tasks.sleep(10us * pause)
    scenarios.write_file("log", long_log[..Int(cut) * long_log.size / 65_536])
    ending = (process.wait_for_exit(1s), process.stderr())
    is_whole = process.stdout().contains("In all: 3,000 trips")
    expect ending == if is_whole { (some(0), Text("")) } else { (some(2), Text(shrunk_message)) }
  })
}

test "a failed read of a log that's no shorter is given its own reason" with scenarios {
  reason = each(FsError.busy, FsError.denied, FsError.other)
  added = each("", "wait 1\n")
  with_tool(() => {
    process = start_on_long_log()
    scenarios.write_file("log", long_log + added)
    Disk.read_at_yielding.answer_next(:failed(reason))
    expect process.wait_for_exit(1s) == 2
    expect process.stderr() == "soup: {io.error("log", reason)}\n"
  })
}

test "a file with comments, tabs and an empty trip is read whole" with scenarios {
  stdout = """
    The bowl holds 1,017.9 mL, 20 mm below its rim, and sloshes every 0.54 s.
    The shaper sends 27.4% of a command now, 49.9% after 0.41 s, 22.7% after 0.82 s.
    In the charts, █ is a wave near or over 20 mm, ! a spill and · an empty bowl.

    Trip 1: both robots stop 0.38 m east and 0.10 m south
              travel time       soup lost  slosh left
      raw          2.30 s        499.2 mL    77.50 mm
      shaped       3.12 s         77.6 mL    35.38 mm
      raw    |!!!█!!!▆!!!▄!!!▅!!!!!█!!!█!!██!!█!!!█!!!█!!!█!!!█!!██!!██!!|
      shaped |▃▄▄▂▃▄▄!!▇▅▇▇▃▆▇▆▆!!▇▅▇▆!!!▅▇██▄▇!█▃▇█▇!!!!!!!▇!!!▇!!█▇!!▆█|

    Trip 2: both robots stop 0.60 m west and 0.00 m north
              travel time       soup lost  slosh left
      raw          2.00 s         36.8 mL    33.37 mm
      shaped       2.82 s          0.0 mL    15.23 mm
      raw    |!!!▅!!▅█!▇▆█▇▃▇▇▄▆▆▅▄▆▆▃▅!!!!!!▆!!▅!!▇▇!█▄██▅▇▇▆▅▇▆▃▆▆▄▅▆▅▃▅▅|
      shaped |▂▃▃▁▃▃▆▆▄▄▅▃▄▄▄▃▄▄▂▄▄▃▃▃▃▁ ▁▁▁▅▆▆▃▅▅▃▆▆▃▅▅▄▃▅▄▂▄▄▃▃▄▃▂▄▃▂▃▃▂▂|

    In all: 2 trips, 762 ticks
              travel time       soup lost clean trips
      raw          4.30 s        536.0 mL           0
      shaped       5.94 s         77.6 mL           1

    """
  log = "\u{feff}# lunch\nnortheast 1.2 45\nwait 0.3\nsouth\t0.8   # back\n\nserve\nserve\n"
    + "west 2 30\nwait 1"
  with_tool(() => {
    scenarios.write_file("logs/lunch", log)
    expect run_command("drive logs/lunch --tuning 150") == CommandResult { stdout }
  })
}

test "only LF ends a comment, and no other separator does" with scenarios {
  stdout = """
    {bowl_opening}
    In the charts, █ is a wave near or over 20 mm, ! a spill and · an empty bowl.

    In all: 0 trips, 0 ticks
              travel time       soup lost clean trips
      raw          0.00 s          0.0 mL           0
      shaped       0.00 s          0.0 mL           0

    """
  separator = each("\u{c}", "\u{b}", "\u{85}", "\u{2028}")
  expect_output("drive", "# log{separator}east 1\nserve\n", stdout)
}

test "a bad line leaves out its own trip, the later ones and the totals" with scenarios {
  stdout = """
    {bowl_opening}
    In the charts, █ is a wave near or over 20 mm, ! a spill and · an empty bowl.

    Trip 1: both robots stop 0.20 m west and 0.00 m north
              travel time       soup lost  slosh left
      raw          1.00 s          0.0 mL    14.58 mm
      shaped       1.54 s          0.0 mL     0.00 mm
      raw    |▃▆▇▇▆▄▂▃▅▆▆▅▃▁▄▅▆▆▄▂▂▄▅▅▅▅▆▅▄▂▂▄▅▅▅▃▁▂▄▅▅▄▃▁▃▄▄▄▄▂▁▃▄▄▄▃▁▁▃▃▄▃▂▁|
      shaped |▁▂▂▂▂▁ ▁▁▂▂▁▁            ▁▂▂▂▂▁ ▁▁▂▂▁▁                          |

    """
  stderr = "soup: line 5: expected a whole speed from 1 to 120 cm/s\n"
  with_tool(() => {
    expect run_command("drive", input: "west 1 20\nserve\nnorth 1\n\nnorth 1 121\nserve\neast 1\n")
      == CommandResult { exit_code: 1, stdout, stderr }
  })
}

test "the line that overflows the odometer is a bad line" with scenarios {
  stderr = "soup: line 2: the trip is too long for the odometer, which holds 37 years\n"
  with_tool(() => {
    expect run_command("drive --print totals", input: "east 1172812402.96 120\nwait 0.01\n")
      == CommandResult { exit_code: 1, stdout: "{bowl_opening}\n", stderr }
  })
}

test "standard input doesn't stand in for a missing file" with scenarios {
  with_tool(() => {
    expect run_command("drive missing", input: "east 1\n")
      == CommandResult { exit_code: 2, stderr: "soup: \"missing\": no such file or folder\n" }
  })
}
