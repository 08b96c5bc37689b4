// These tests run the real main on a simulated machine. This file has the reports, the general
// options and the shared helpers. Each other topic has a file whose name begins with main_.
import server/scenarios { CommandResult, run_command }
import ./motion { Heading }

const two_trips = "east 3\nnorth 1.5 40\nserve\nwest 1 20\n"

// The two lines that the output begins with, for each dish with a shaper that's tuned to it.
pub const bowl_opening = """
  The bowl holds 1,017.9 mL, 20 mm below its rim, and sloshes every 0.54 s.
  The shaper sends 27.4% of a command now, 49.9% after 0.27 s, 22.7% after 0.54 s.
  """

pub const cup_opening = """
  The cup holds 318.1 mL, 15 mm below its rim, and sloshes every 0.32 s.
  The shaper sends 27.4% of a command now, 49.9% after 0.16 s, 22.7% after 0.32 s.
  """

pub const tureen_opening = """
  The tureen holds 3,716.6 mL, 30 mm below its rim, and sloshes every 0.61 s.
  The shaper sends 27.4% of a command now, 49.9% after 0.31 s, 22.7% after 0.62 s.
  """

pub fn with_tool(scene: fn()) {
  scenarios.run(main, autostart: false, files: [("moves", two_trips)], scene)
}

pub fn expect_output(arguments: Str, input: Str, stdout: Str) {
  with_tool(() => {
    expect run_command(arguments, input: input) == CommandResult { stdout }
  })
}

pub fn titles_in(stdout: Str) -> List<Text> {
  stdout.lines().filter(line => line.starts_with("Trip ")).map(line => Text(line))
}

test "drive reports each trip, and the totals" with scenarios {
  stdout = """
    {bowl_opening}
    In the charts, █ is a wave near or over 20 mm, ! a spill and · an empty bowl.

    Trip 1: both robots stop 1.80 m east and 0.60 m north
              travel time       soup lost  slosh left
      raw          4.50 s        557.3 mL    57.34 mm
      shaped       5.04 s          0.0 mL     0.00 mm
      raw    |!!!!!!!!!!!!!!!!!██!█████████▇▇█▆!!!!!!!!!!!!█!!█!!█!!██████████████|
      shaped |▅▆▄▄▅▄                           ▄▇▆▄▆▆▁          ▃▄▃▃▃▃            |

    Trip 2: both robots stop 0.20 m west and 0.00 m north
              travel time       soup lost  slosh left
      raw          1.00 s          0.0 mL    14.58 mm
      shaped       1.54 s          0.0 mL     0.00 mm
      raw    |▃▆▇▇▆▄▂▃▅▆▆▅▃▁▄▅▆▆▄▂▂▄▅▅▅▅▆▅▄▂▂▄▅▅▅▃▁▂▄▅▅▄▃▁▃▄▄▄▄▂▁▃▄▄▄▃▁▁▃▃▄▃▂▁|
      shaped |▁▂▂▂▂▁ ▁▁▂▂▁▁            ▁▂▂▂▂▁ ▁▁▂▂▁▁                          |

    In all: 2 trips, 695 ticks
              travel time       soup lost clean trips
      raw          5.50 s        557.3 mL           1
      shaped       6.58 s          0.0 mL           2

    """
  with_tool(() => {
    expect run_command("drive moves") == CommandResult { stdout }
    expect run_command("drive", input: two_trips) == CommandResult { stdout }
  })
}

test "a long trip's rows are printed in their turn" with scenarios {
  with_tool(() => {
    csv = run_command(
      "drive --print ticks",
      input: "wait 30\nserve\nwait 200\nserve\nwait 1",
    ).stdout
    var expected = ""
    for index, ticks in [3000, 20_000, 100] {
      for tick in 1..=ticks { expected.add("{index + 1},{tick},0,0,0.000,0,0,0,0.000,0\n") }
    }

    expect csv.cut('\n').1 == expected
  })
}

test "the bowl and the tuning set the shaper's timing" with scenarios {
  with_tool(() => {
    expect run_command("drive --bowl cup").stdout.contains("after 0.16 s, 22.7% after 0.32 s")
    expect run_command("drive --tuning 200").stdout.contains("after 0.54 s, 22.7% after 1.08 s")
  })
}

test "a bad line exits with 1, and a bad file or option with 2" with scenarios {
  with_tool(() => {
    bad = run_command("drive", input: "east 1\n\neast 1 500\n")
    expect bad.exit_code == 1 and not bad.stdout.contains("Trip")
    expect bad.stderr == "soup: line 3: expected a whole speed from 1 to 120 cm/s\n"
    expect run_command("drive x")
      == CommandResult { exit_code: 2, stderr: "soup: \"x\": no such file or folder\n" }
    expect run_command("drive --tuning 49")
      == CommandResult { exit_code: 2, stderr: "soup: --tuning must be 50 to 200 (see --help)\n" }
  })
}

test "--print totals gives the same totals, and no trips" with scenarios {
  with_tool(() => {
    (_, totals) = run_command("drive moves").stdout.cut_text("In all")
    brief = run_command("drive moves --print totals").stdout
    expect brief.cut_text("In all").1 == totals and not brief.contains("Trip")
  })
}

test "--print totals adds up more trips than one convoy takes" with scenarios {
  stdout = """
    {tureen_opening}

    In all: 40 trips, 8,462 ticks
              travel time       soup lost clean trips
      raw         47.80 s     32,173.9 mL           6
      shaped      72.60 s         78.2 mL          31

    """
  var input = ""
  for trip in 0..40 {
    (first, second) = (Heading.all[trip % 8], Heading.all[(3 * trip + 2) % 8])
    input.add("{first.name} {F64(40 + trip) / 100.0} {3 * (trip + 1)}\nwait 0.1\n")
    input.add("{second.name} 0.5 {5 + trip}\nserve\n")
  }

  expect_output("drive --bowl tureen --print totals", input, stdout)
}

test "--print ticks gives a row for each tick" with scenarios {
  with_tool(() => {
    csv = run_command("drive moves --print ticks").stdout
    rows = csv.lines()
    expect rows.size == 1 + 695
    expect rows[1] == "1,1,600,0,6.196,0,164.39208984375,0,1.698,0"
    expect rows[695].starts_with("2,155,0,0,")
  })
}

test "a seed repeats its tour" with scenarios {
  with_tool(() => {
    first = run_command("tour --trips 3 --seed 7")
    expect first.stdout.contains("Trip 1, kitchen to table")
      and first.stdout.contains("all: 3 trips")
    expect run_command("tour --trips 3 --seed 7") == first
    expect run_command("tour --trips 3 --seed 8") != first
  })
}

test "an empty bowl shows no slosh" with scenarios {
  with_tool(() => {
    stdout = run_command("drive", input: "east 3\nnorth 1.5 100\n").stdout
    expect stdout.contains("1,017.9 mL     no soup\n") and stdout.contains("·····|\n  shaped |")
  })
}

// The raw robot's 28th bar is for a wave of 20.6 mm, when the rim is 52.6 mm above the soup.
test "the legend is still true after a spill" with scenarios {
  stdout = """
    {bowl_opening}
    In the charts, █ is a wave near or over 20 mm, ! a spill and · an empty bowl.

    Trip 1: both robots stop 12.00 m east and 0.00 m north
              travel time       soup lost  slosh left
      raw         10.00 s      1,017.9 mL     no soup
      shaped      10.54 s         22.4 mL     0.00 mm
      raw    |!!!!!!!!!█!!████████████████▇▇▇▇▆▅▆▅▄▅▄▄▄▃▄▃▂▃▃▂▂▂▂▂▂▂▂▁▂▁█!!·······|
      shaped |!!!▂                                                      ▄!!!      |

    In all: 1 trip, 1,055 ticks
              travel time       soup lost clean trips
      raw         10.00 s      1,017.9 mL           0
      shaped      10.54 s         22.4 mL           0

    """
  expect_output("drive", "east 10 120\n", stdout)
}
