// Runs `drive --debounce` on a stick that twitches for about a second in a row, or longer.
import server/scenarios { CommandResult, run_command, start_command }
import ./main { bowl_opening, cup_opening, expect_output, with_tool }
import ./motion
import ./plain

fn wavering_message(trip: Int, seconds: Str) -> Text {
  "soup: trip {trip}: the joystick twitches for over 1 s, from {seconds} s into the trip\n"
}

const wavering_west = "west 0.02 40\nwest 0.02 41\n".repeat(250)

// The stick is held west, released or held east.
data Push { way: Int where -1 <= it <= 1, ticks: Int where 0 <= it <= 60 }

test "--debounce refuses a wavering stick, even if the trip has nothing else" with scenarios {
  stdout = """
    {bowl_opening}
    Twitches under 0.05 s are ignored.
    In the charts, █ is a wave near or over 20 mm, ! a spill and · an empty bowl.

    """
  (first_line, from) = each(("east 1 120\n", "1.00"), ("", "0.00"))
  with_tool(() => {
    expect run_command("drive --debounce 0.05", input: first_line + wavering_west)
      == CommandResult { exit_code: 1, stdout, stderr: wavering_message(1, from) }
  })
}

test "--debounce takes twitches that last exactly 1 s in a row" with scenarios {
  stdout = """
    {bowl_opening}
    Twitches under 0.50 s are ignored.
    In the charts, █ is a wave near or over 20 mm, ! a spill and · an empty bowl.

    Trip 1: both robots stop 0.45 m east and 0.00 m north
              travel time       soup lost  slosh left
      raw          3.50 s          0.0 mL    13.65 mm
      shaped       4.04 s          0.0 mL     0.00 mm
      raw    |▄▅▅▃▅▅▂▄▄▃▃▄▄▂▃▄▂▃▃▃▂▃▃▁▃▄▃▁▃▃▂▃▃▃▂▃▃▁▂▂▂▂▂▂▄▅▅▃▅▅▃▄▄▃▃▄▄▂▄▄▂▃▃▃▂▃▃|
      shaped |▁▁▁▁▁▁▁                                     ▁▁▁▁▁▁                 |

    Trip 2: both robots stop 0.00 m east and 0.00 m north
              travel time       soup lost  slosh left
      raw          0.00 s          0.0 mL     0.00 mm
      shaped       0.00 s          0.0 mL     0.00 mm
      raw    |                                                                |
      shaped |                                                                |

    In all: 2 trips, 505 ticks
              travel time       soup lost clean trips
      raw          3.50 s          0.0 mL           2
      shaped       4.04 s          0.0 mL           2

    """
  input = "east 1 15\nwest 0.4\nwait 0.2\nsouth 0.4\neast 0.25 10\neast 0.25 10\n"
    + "north 0.4\nwest 0.4\nsouth 0.2\nwait 0.3\nserve\n"
    + "east 0.4\nwest 0.4\nnorth 0.2\n"
  expect_output("drive --debounce 0.5", input, stdout)
}

test "a wavering trip is refused after those before it, with its time as typed" with scenarios {
  stdout = """
    {cup_opening}
    The speed limit is 10 cm/s.
    Twitches under 0.50 s are ignored.
    In the charts, █ is a wave near or over 15 mm, ! a spill and · an empty bowl.

    Trip 1: both robots stop 0.00 m east and 0.20 m north
              travel time       soup lost  slosh left
      raw          2.00 s          0.0 mL     8.17 mm
      shaped       2.32 s          0.0 mL     0.00 mm
      raw    |▃▄▃▃▄▃▂▃▃▁▃▃▁▃▃▂▂▂▂▂▂▂▁▂▂▁▂▂▁▂▂▁▁▁▁▁▁▁▁▁▃▄▄▂▄▄▂▃▃▂▃▃▂▂▃▂▂▃▂▁▂▂▁▂▂▁▂|
      shaped |▁▁▁▁▁▁                                  ▁▁▁▁▁▁                     |

    """
  input = "north 1 20\nserve\n"
    + "east 2 15\nwest 0.4\nwait 0.2\neast 0\nsouth 0.41\neast 1 15\nserve\n"
    + "west 1\n"
  with_tool(() => {
    expect run_command("drive --bowl cup --limit 10 --debounce 0.5", input: input)
      == CommandResult { exit_code: 1, stdout, stderr: wavering_message(2, "2.00") }
  })
}

test "a wavering trip stops drive as a bad line does, with any options" with scenarios {
  options = each("trips", "totals", "ticks", "ticks --limit 13", "trips --limit best")
  count = each(0, 512, 1100)
  (command, earlier) =
    ("drive --debounce 0.05 --print {options}", "wait 0.01\nserve\nserve\n".repeat(count))
  with_tool(() => {
    at_bad_line = run_command(command, input: earlier + "oops\n")
    expect run_command(command, input: earlier + wavering_west + "serve\neast 1\nserve\noops\n")
      == CommandResult { ..at_bad_line, stderr: wavering_message(count + 1, "0.00") }
  })
}

test "a wavering trip is judged when it ends, so a bad line in it comes first" with scenarios {
  (last_line, stderr) = each(
    ("serve\n", wavering_message(1, "0.00")),
    ("serve 1\n", Text("soup: line 501: there are too many words\n")),
  )
  with_tool(() => {
    process = start_command("drive --debounce 0.05")
    process.type_text(wavering_west)
    expect process.wait_for_exit(1s) is none
    process.type_text(last_line)
    expect process.wait_for_exit(1s) == 1 and process.stderr() == stderr
  })
}

test "a log is refused just when it wavers, and else no more than 1 s on end is replaced" (
  pushes: [Push; 12],
) with scenarios {
  set_time_limit(120s)
  var log = "", typed = List<motion.Command>()
  for Push { way, ticks } in pushes {
    word = ["west", "wait", "east"][way + 1]
    log.add("{word} {ticks}e-2\n")
    typed.grow_by(ticks, motion.Command { east: i16(600 * way) })
  }

  threshold = each(35, 61, 100)
  with_tool(() => {
    result = run_command("drive --print ticks --debounce {threshold}e-2", input: log)
    rows = result.stdout.lines()[1..]
    if plain.wavering_start(typed, threshold) is some(from) {
      expect result.exit_code == 1 and rows.is_empty()
      expect result.stderr == wavering_message(1, "{from / 100}.{(from % 100).zero_pad(2)}")
      return
    }

    expect result.exit_code == 0
    var replaced = 0
    for tick, command in typed {
      is_kept = rows[tick].starts_with("1,{tick + 1},{command.east},")
      replaced = if is_kept { 0 } else { replaced + 1 }
      expect replaced <= 100
    }
  })
}
