// Runs `drive --debounce` on logs that it can clean. Those that it refuses are in main_wavering.
import server/scenarios { CommandResult, becomes_true, run_command, start_command }
import ./main { bowl_opening, expect_output, with_tool }

// Expects `--debounce 0.05` to make of one log just what `drive` makes of the other without it.
fn expect_cleaned(twitchy: Str, by_hand: Str) {
  options = each("trips", "ticks", "trips --limit 13", "ticks --limit 13", "trips --limit best")
  with_tool(() => {
    cleaned = run_command("drive --debounce 0.05 --print {options}", input: twitchy)
    stdout = cleaned.stdout.replace("Twitches under 0.05 s are ignored.\n", "")
    expect run_command("drive --print {options}", input: by_hand) == CommandResult { stdout }
    expect cleaned.exit_code == 0
  })
}

test "--debounce reports the cleaned trips" with scenarios {
  stdout = """
    {bowl_opening}
    Twitches under 0.05 s are ignored.
    In the charts, █ is a wave near or over 20 mm, ! a spill and · an empty bowl.

    Trip 1: both robots stop 0.60 m east and 0.00 m north
              travel time       soup lost  slosh left
      raw          4.03 s          0.0 mL    16.59 mm
      shaped       4.57 s          0.0 mL     0.00 mm
      raw    |▄▅▄▄▅▄▄▄▃▃▄▃▃▄▃▃▃▃▃▃▂▂▃▂▂▂▂▂▂▂▂▂▂▂▂▁▁▂▁▁▁▁▁▁▁▆▆▄▅▆▄▅▅▄▅▅▃▄▄▃▄▄|
      shaped |▁▁▁▁▁▁                                       ▁▁▁▁▁▁           |

    Trip 2: both robots stop 0.00 m east and 2.04 m north
              travel time       soup lost  slosh left
      raw          2.04 s        882.4 mL    93.20 mm
      shaped       2.58 s          3.6 mL     0.00 mm
      raw    |!!!!█!!!!!!!!█!!!██!!!▇!!!██!!█▆█!!!!█!!!!█!!!██!!██!!!██!!█|
      shaped |▆!!▇▃▇!!▅                         ▆!!▇▃▇!!▅                 |

    Trip 3: both robots stop 0.00 m east and 2.00 m north
              travel time       soup lost  slosh left
      raw          2.05 s      1,017.9 mL     no soup
      shaped       2.59 s          3.6 mL     0.00 mm
      raw    |!!!!█!!!!!!!!█!!!!█!!!!!!!!█!!!██!!!························|
      shaped |▆!!▇▃▇!!▅       ▂▅▄▂▅▅▅▂▄▅▂       ▅!!█▃▇!!▅                 |

    In all: 3 trips, 1,075 ticks
              travel time       soup lost clean trips
      raw          8.12 s      1,900.3 mL           1
      shaped       9.74 s          7.2 mL           1

    """
  input = "east 2 15\nwest 0.03 120\neast 2 15\nserve\n"
    + "north 1 100\nwait 0.04\nnorth 1 100\nserve\n"
    + "north 1 100\nwait 0.05\nnorth 1 100\n"
  expect_output("drive --debounce 0.05", input, stdout)
}

test "--debounce at a trip's start and end, and on a trip of nothing but twitches" with scenarios {
  stdout = """
    {bowl_opening}
    Twitches under 0.10 s are ignored.
    In the charts, █ is a wave near or over 20 mm, ! a spill and · an empty bowl.

    Trip 1: both robots stop 0.45 m east and 0.11 m north
              travel time       soup lost  slosh left
      raw          1.77 s         44.3 mL    17.08 mm
      shaped       2.31 s          0.0 mL     0.00 mm
      raw    | ▂!!!!▇▆!!!!▃█!!!▅▆!!!▇▃▅▆!!!▇▄▇█!▇▄▂▅▆▆▅▂▄▆▆▅▃▂▅▅▅▄▁▄▅▅▄▂▂▄▄▄▃▁▃▄▄|
      shaped |  ▂▄▄▃▂▂▃▃▃▂▁           ▁▃▄▄▃▁▃▄▄▃▂▁▂▂▂▁▁▁▂▂▂▁                     |

    Trip 2: both robots stop 0.00 m east and 0.00 m north
              travel time       soup lost  slosh left
      raw          0.00 s          0.0 mL     0.00 mm
      shaped       0.00 s          0.0 mL     0.00 mm
      raw    |                                                       |
      shaped |                                                       |

    Trip 3: both robots stop 1.00 m west and 0.00 m north
              travel time       soup lost  slosh left
      raw          1.00 s        682.2 mL    72.88 mm
      shaped       1.54 s          3.6 mL     0.00 mm
      raw    |!!!!!!█!!!!!!▇!!!!!██!!!!!!!!██!!!!█▇█!!!!█▄█!!!██▆██!!█▇▇█████▅██|
      shaped |▄█!!!▆▂▅▇!!▇▅▁           ▄█!!!▆▂▅▇!!▇▅▁                           |

    In all: 3 trips, 514 ticks
              travel time       soup lost clean trips
      raw          2.77 s        726.4 mL           1
      shaped       3.85 s          3.6 mL           2

    """
  input =
    "south 0.09 120\neast 1 40\nnorth 0.06\nwest 0.07 90\nnorth 0.5 20\nsouthwest 0.05\nserve\n"
      + "east 0.02\nnorth 0.09 30\nserve\n"
      + "west 1 100\nwait 0.08\n"
  expect_output("drive --debounce 0.1", input, stdout)
}

test "--debounce gives the cleaned trip's ticks, with no line about twitches" with scenarios {
  stdout = """
    trip,tick,raw_east,raw_north,raw_wave,raw_lost,shaped_east,shaped_north,shaped_wave,shaped_lost
    1,1,0,0,0.000,0,0,0,0.000,0
    1,2,100,0,1.472,0,27.398681640625,0,0.403,0
    1,3,100,0,2.870,0,27.398681640625,0,0.786,0
    1,4,100,0,4.141,0,27.398681640625,0,1.134,0
    1,5,100,0,5.237,0,27.398681640625,0,1.435,0
    1,6,100,0,6.120,0,27.398681640625,0,1.677,0
    1,7,0,0,5.285,0,0,0,1.448,0
    1,8,0,0,4.256,0,0,0,1.166,0
    1,9,0,0,3.076,0,0,0,0.843,0
    1,10,0,0,1.792,0,0,0,0.491,0
    1,11,70,70,1.806,0,19.1790771484375,19.1790771484375,0.495,0
    1,12,70,70,2.301,0,19.1790771484375,19.1790771484375,0.630,0
    1,13,70,70,2.987,0,19.1790771484375,19.1790771484375,0.818,0
    1,14,70,70,3.678,0,19.1790771484375,19.1790771484375,1.008,0
    1,15,0,0,3.455,0,0,0,0.947,0
    1,16,0,0,3.737,0,0,0,1.024,0
    1,17,0,0,4.376,0,0,0,1.199,0
    1,18,0,0,5.155,0,49.89013671875,0,0.732,0
    1,19,0,0,5.916,0,49.89013671875,0,0.250,0
    1,20,0,0,6.562,0,49.89013671875,0,0.271,0
    1,21,0,0,7.035,0,49.89013671875,0,0.741,0
    1,22,0,0,7.300,0,49.89013671875,0,1.184,0
    1,23,0,0,7.341,0,0,0,0.944,0
    1,24,0,0,7.156,0,0,0,0.823,0
    1,25,0,0,6.759,0,0,0,0.883,0
    1,26,0,0,6.176,0,0,0,1.083,0
    1,27,0,0,5.453,0,34.923095703125,34.923095703125,0.613,0
    1,28,0,0,4.658,0,34.923095703125,34.923095703125,0.217,0
    1,29,0,0,3.896,0,34.923095703125,34.923095703125,0.470,0
    1,30,0,0,3.328,0,34.923095703125,34.923095703125,0.924,0
    1,31,0,0,3.146,0,0,0,0.862,0
    1,32,0,0,3.422,0,0,0,0.927,0
    1,33,0,0,4.014,0,0,0,1.083,0
    1,34,0,0,4.725,0,22.711181640625,0,0.961,0
    1,35,0,0,5.414,0,22.711181640625,0,0.824,0
    1,36,0,0,5.996,0,22.711181640625,0,0.691,0
    1,37,0,0,6.418,0,22.711181640625,0,0.588,0
    1,38,0,0,6.650,0,22.711181640625,0,0.549,0
    1,39,0,0,6.677,0,0,0,0.776,0
    1,40,0,0,6.499,0,0,0,0.970,0
    1,41,0,0,6.129,0,0,0,1.125,0
    1,42,0,0,5.592,0,0,0,1.235,0
    1,43,0,0,4.929,0,15.8978271484375,15.8978271484375,0.965,0
    1,44,0,0,4.204,0,15.8978271484375,15.8978271484375,0.661,0
    1,45,0,0,3.515,0,15.8978271484375,15.8978271484375,0.335,0
    1,46,0,0,3.011,0,15.8978271484375,15.8978271484375,0.000,0
    1,47,0,0,2.866,0,0,0,0.000,0

    """
  input = "north 0.01 90\neast 0.03 10\nsouth 0.02 120\nwait 0.03\nwest 0.01\nnortheast 0.04 10\nwait 0.02\n"
  expect_output("drive --bowl cup --print ticks --debounce 0.03", input, stdout)
}

test "--debounce works with the other options, and its line follows the limit's" with scenarios {
  stdout = """
    The tureen holds 3,716.6 mL, 30 mm below its rim, and sloshes every 0.61 s.
    The shaper sends 27.4% of a command now, 49.9% after 0.37 s, 22.7% after 0.74 s.
    The speed limit is 30 cm/s.
    Twitches under 1.00 s are ignored.

    In all: 1 trip, 924 ticks
              travel time       soup lost clean trips
      raw          8.49 s          5.7 mL           0
      shaped       9.23 s          0.0 mL           1

    """
  input = "east 1.5 20\nsouth 0.99 25\nnorth 2 90\n"
  expect_output(
    "drive --bowl tureen --tuning 120 --limit 30 --print totals --debounce 1",
    input,
    stdout,
  )
}

test "--limit best judges the cleaned trips" with scenarios {
  stdout = """
    {bowl_opening}
    Each robot has its own best speed limit for each trip.
    Twitches under 0.05 s are ignored.
    In the charts, █ is a wave near or over 20 mm, ! a spill and · an empty bowl.

    Trip 1: both robots stop 1.03 m east and 1.00 m north
              travel time       soup lost  slosh left  speed limit
      raw         12.69 s          0.0 mL    15.86 mm      16 cm/s
      shaped       3.93 s          0.0 mL     0.00 mm      60 cm/s
      raw    |▅▅▅▅▄▄▃▃▃▃▃▂▂▂▂▂▂▂▁▁▁▁▁▁▁▁▁▁▁▁▆▇▇▆▅▆▅▅▄▄▄▃▃▃▃▃▂▂▂▂▂▂▁▁▁▁▁▁▁▁▆▆▆▅▅▄▄▄|
      shaped |▆▅▅     █▇▇     ▆▅▅                                                 |

    Trip 2: both robots stop 0.00 m east and 0.16 m south
              travel time       soup lost  slosh left  speed limit
      raw          2.02 s          0.0 mL     8.21 mm         none
      shaped       2.56 s          0.0 mL     0.00 mm         none
      raw    |▂▃▃▂▁▂▂▂▁▁▂▂▂▁▂▂▂▁▁▂▂▁▁▁▂▂▁▁▂▂▁ ▁▂▃▃▃▁▃▃▃▂▂▃▃▂▁▂▂▂▁▁▂▂▂▁▂▂▂▁|
      shaped | ▁▁▁ ▁▁▁                          ▁▁▁  ▁▁▁                  |

    In all: 2 trips
              travel time       soup lost clean trips
      raw         14.71 s          0.0 mL           2
      shaped       6.49 s          0.0 mL           2

    """
  input = "east 1 100\nwest 0.03 120\nnorth 0.5 100\nnorth 0.5 100\nserve\n"
    + "south 1 8\nwait 0.02\nsouth 1 8\n"
  expect_output("drive --debounce 0.05 --limit best", input, stdout)
}

// At 13 cm/s the twitch would last 0.28 s, and each leg ends with one slower tick.
test "a limit neither saves a twitch nor makes one" with scenarios {
  expect_cleaned("east 2 15\nwest 0.03 120\neast 2 15\nnorth 1\n", "east 4.03 15\nnorth 1\n")
}

test "a log with a line for each tick is cleaned as its whole moves are" with scenarios {
  twitchy = "east 0.01\nwait 0\n".repeat(5) + "west 0.01\n".repeat(4) + "wait 0.01\n".repeat(3)
  expect_cleaned(twitchy, "east 0.09\nwait 0.03\n")
}

test "a trip with no twitch is the same with --debounce" with scenarios {
  steady = "west 0\neast 0.05\nwait 0.05\nnorth 1.5 40\nwait 0.01\nserve\nwest 0\n"
  expect_cleaned(steady, steady)
}

test "each trip is cleaned by itself" with scenarios {
  expect_cleaned(
    "north 1\neast 0.03\nserve\neast 0.03\nwest 1\nwait 0.01\nserve\n".repeat(3),
    "north 1.03\nserve\nwait 0.03\nwest 1\nwait 0.01\nserve\n".repeat(3),
  )
}

test "a trip that's too long to hold its rows is cleaned too" with scenarios {
  expect_cleaned("east 170 1\nwest 0.04\n", "east 170.04 1\n")
}

test "--debounce reports a trip before the input ends, and a bad twitch is bad" with scenarios {
  with_tool(() => {
    process = start_command("drive --debounce 0.05")
    process.type_text("east 1 100\nwest 0.04\nserve\n")
    expect becomes_true(1s, () => process.stdout().contains("Trip 1: both robots stop 1.04 m east"))
    process.type_text("west 0.01 121\n")
    expect process.wait_for_exit(1s) == 1
    expect process.stderr() == "soup: line 4: expected a whole speed from 1 to 120 cm/s\n"
  })
}

test "--debounce is written as a move's time is" with scenarios {
  (typed, shown) =
    each(("0.01", "0.01"), (".5", "0.50"), ("+1.", "1.00"), ("0.050", "0.05"), ("5e-2", "0.05"))
  with_tool(() => {
    result = run_command("drive --limit best --debounce {typed}", input: "east {typed}\n")
    expect result.exit_code == 0
    expect result.stdout.contains("for each trip.\nTwitches under {shown} s are ignored.\nIn the")
  })
}

test "any other --debounce is a bad option, and tour and play take none" with scenarios {
  with_tool(() => {
    bad = ["0", "1.01", "0.025", "-0.05", "50ms", "nan", "1e99"].map(
      time => "drive --debounce {time}"
    )
    others: List<Text> = [
      "drive --debounce",
      "drive --debounce=",
      "tour --debounce 0.05",
      "play --debounce 0.05",
    ]
    for arguments in bad + others {
      result = run_command(arguments, input: "east 1\n")
      expect result.exit_code == 2 and result.stdout == "" and result.stderr.contains("--debounce")
    }
  })
}
