// Runs `drive` and `tour` with `--limit`.
import server/scenarios { CommandResult, becomes_true, run_command, start_command }
import ./main { bowl_opening, cup_opening, expect_output, titles_in, with_tool }

test "--limit N reports the slowed trip" with scenarios {
  stdout = """
    {bowl_opening}
    The speed limit is 21 cm/s.
    In the charts, █ is a wave near or over 20 mm, ! a spill and · an empty bowl.

    Trip 1: both robots stop 1.80 m east and 0.66 m north
              travel time       soup lost  slosh left
      raw         12.24 s          1.7 mL    18.63 mm
      shaped      12.78 s          0.0 mL     0.00 mm
      raw    |▇▇▆▆▅▅▄▄▄▄▃▃▃▃▃▂▂▂▂▂▂▂▁▁▁▁▁▁▁▁▁▁▁▁▁▁▁   ▃▇!!!█▇▆▆▆▅▅▄▄▄▄▅▄▇▇▆▆▅▅▅▄|
      shaped |▂▂▂                                     ▁▂▃▂▂           ▁▁▁▁▁     |

    In all: 1 trip, 1,279 ticks
              travel time       soup lost clean trips
      raw         12.24 s          1.7 mL           0
      shaped      12.78 s          0.0 mL           1

    """
  expect_output("drive --limit 21", "east 3\nwait 0.3\nnorth 1.5 40\nnorth 0.5 12\n", stdout)
}

test "--limit N gives the slowed trip's ticks, with no line about the limit" with scenarios {
  stdout = """
    trip,tick,raw_east,raw_north,raw_wave,raw_lost,shaped_east,shaped_north,shaped_wave,shaped_lost
    1,1,300,0,4.415,0,82.196044921875,0,1.210,0
    1,2,300,0,8.609,0,82.196044921875,0,2.359,0
    1,3,300,0,12.422,0,82.196044921875,0,3.403,0
    1,4,200,0,14.241,0,54.79736328125,0,3.902,0
    1,5,300,0,16.962,66,82.196044921875,0,4.647,0
    1,6,250,0,18.263,208,68.4967041015625,0,5.004,0
    1,7,-212,212,12.444,208,-58.085205078125,58.085205078125,3.410,0
    1,8,-70,70,8.524,208,-19.1790771484375,19.1790771484375,2.335,0
    1,9,0,0,5.290,208,0,0,1.449,0
    1,10,0,0,3.215,208,0,0,0.881,0
    1,11,0,0,4.625,208,0,0,1.267,0
    1,12,0,0,7.646,208,0,0,2.095,0
    1,13,0,0,10.722,208,0,0,2.938,0
    1,14,0,0,13.474,208,0,0,3.692,0
    1,15,0,0,15.734,222,0,0,4.311,0
    1,16,0,0,17.397,310,0,0,4.767,0
    1,17,0,0,18.397,458,149.67041015625,0,2.857,0
    1,18,0,0,18.698,625,149.67041015625,0,1.031,0
    1,19,0,0,18.296,763,149.67041015625,0,1.494,0
    1,20,0,0,17.215,836,99.7802734375,0,2.649,0
    1,21,0,0,15.507,841,149.67041015625,0,4.449,0
    1,22,0,0,13.256,841,124.725341796875,0,5.727,0
    1,23,0,0,10.571,841,-105.76708984375,105.76708984375,3.346,0
    1,24,0,0,7.613,841,-34.923095703125,34.923095703125,2.167,0
    1,25,0,0,4.685,841,0,0,1.356,0
    1,26,0,0,2.909,841,0,0,0.810,0
    1,27,0,0,4.327,841,0,0,1.123,0
    1,28,0,0,7.094,841,0,0,1.871,0
    1,29,0,0,9.885,841,0,0,2.641,0
    1,30,0,0,12.370,841,0,0,3.333,0
    1,31,0,0,14.403,841,0,0,3.903,0
    1,32,0,0,15.889,857,0,0,4.326,0
    1,33,0,0,16.769,907,68.133544921875,0,3.587,0
    1,34,0,0,17.013,969,68.133544921875,0,2.740,0
    1,35,0,0,16.617,1012,68.133544921875,0,1.848,0
    1,36,0,0,15.604,1019,45.42236328125,0,1.304,0
    1,37,0,0,14.025,1019,68.133544921875,0,0.915,0
    1,38,0,0,11.954,1019,56.7779541015625,0,1.340,0
    1,39,0,0,9.496,1019,-48.147705078125,48.147705078125,0.335,0
    1,40,0,0,6.797,1019,-15.8978271484375,15.8978271484375,0.000,0
    1,41,0,0,4.147,1019,0,0,0.000,0
    1,42,0,0,2.640,1019,0,0,0.000,0
    1,43,0,0,4.047,1019,0,0,0.000,0
    1,44,0,0,6.580,1019,0,0,0.000,0
    1,45,0,0,9.111,1019,0,0,0.000,0
    1,46,0,0,11.356,1019,0,0,0.000,0
    1,47,0,0,13.183,1019,0,0,0.000,0
    1,48,0,0,14.510,1019,0,0,0.000,0
    1,49,0,0,15.284,1020,0,0,0.000,0
    1,50,0,0,15.478,1024,0,0,0.000,0
    1,51,0,0,15.090,1024,0,0,0.000,0
    1,52,0,0,14.143,1024,0,0,0.000,0
    1,53,0,0,12.683,1024,0,0,0.000,0
    1,54,0,0,10.779,1024,0,0,0.000,0
    1,55,0,0,8.528,1024,0,0,0.000,0
    1,56,0,0,6.067,1024,0,0,0.000,0

    """
  input = "east 0.02 50\nwait 0\neast 0.01 20\neast 0.01 45\nnorthwest 0.01 40\n"
  expect_output("drive --bowl cup --print ticks --limit 30", input, stdout)
}

test "--limit N on a tour" with scenarios {
  stdout = """
    {cup_opening}
    The speed limit is 25 cm/s.
    In the charts, █ is a wave near or over 15 mm, ! a spill and · an empty bowl.

    Trip 1, kitchen to table 5: both robots stop 2.70 m east and 1.20 m south
              travel time       soup lost  slosh left
      raw         16.02 s          2.6 mL    17.87 mm
      shaped      16.34 s          0.0 mL     0.00 mm
      raw    |!█▇▆▅▅▄▃▃▂▂▂▁▁▁▁▁▁▁▁                     !!!!█▇▆▅▄▄▃▃▂▂▂▁▁▁▁▁!!█▆▅▅|
      shaped |▃▂                                       ▃▂▃▂                ▃▂    |

    Trip 2, table 5 to table 6: both robots stop 2.10 m east and 0.00 m north
              travel time       soup lost  slosh left
      raw         18.24 s          8.8 mL    17.88 mm
      shaped      18.56 s          0.0 mL     0.00 mm
      raw    |!█▇▆▅▄▃▃▂▂▂▁▁▁▁▁!!!!▇▆▅▄▄▃▃▂▂▂▁▁▁▁▁▁         !!!█▇▆▅▄▄▃▃▂▂▂▁▁▁▅!█▆▅▅|
      shaped |▃▁              ▄▃                           ▃▃▂              ▂▃    |

    In all: 2 trips, 3,492 ticks
              travel time       soup lost clean trips
      raw         34.26 s         11.4 mL           0
      shaped      34.90 s          0.0 mL           2

    """
  expect_output("tour --trips 2 --seed 7 --bowl cup --limit 25", "", stdout)
}

test "a leg ends with its trip, and a trip that takes no time is still reported" with scenarios {
  with_tool(() => {
    limited =
      run_command("drive --limit 30", input: "east 0.01 50\nserve\nwest 0\nserve\n".repeat(300))
    by_hand =
      run_command("drive", input: "east 0.01 30\neast 0.01 20\nserve\nwest 0\nserve\n".repeat(300))
    expect limited.stdout.replace("The speed limit is 30 cm/s.\n", "") == by_hand.stdout
    expect by_hand.stdout.contains("In all: 600 trips")
  })
}

test "--limit best reports each robot under its own limit" with scenarios {
  stdout = """
    {bowl_opening}
    Each robot has its own best speed limit for each trip.
    In the charts, █ is a wave near or over 20 mm, ! a spill and · an empty bowl.

    Trip 1: both robots stop 0.60 m east and 0.00 m north
              travel time       soup lost  slosh left  speed limit
      raw          2.61 s          0.0 mL    18.20 mm      23 cm/s
      shaped       1.54 s          0.0 mL     0.00 mm         none
      raw    |▆██▄▆▇▇▃▆▆▆▂▅▆▅▂▅▅▄▃▅▅▄▃▄▄▃▃▄▄▂▃▄▄▂▃▃▆▇▆▃▆▆▆▂▆▆▅▃▅▅▄▃▅▅▃▃▄▄▃|
      shaped |▄▆▅▃▄▅▅▂      ▃▆▆▄▃▅▅▃                                      |

    Trip 2: both robots stop 1.00 m east and 1.00 m north
              travel time       soup lost  slosh left  speed limit
      raw         11.78 s          0.0 mL    13.84 mm      17 cm/s
      shaped       3.88 s          0.0 mL     0.00 mm      60 cm/s
      raw    |▆▅▅▅▄▄▄▄▃▃▃▃▂▂▂▂▂▂▂▂▁▁▁▁▁▁▁▁▁██▇▆▆▆▅▅▄▄▄▄▃▃▃▃▃▃▂▂▂▂▂▂▂▁▁▁▁▂▅▅▄▄▄▄▃▃|
      shaped |▆▅▅     ██▇     ▄▆▅▃                                               |

    Trip 3: both robots stop 0.00 m east and 0.08 m south
              travel time       soup lost  slosh left  speed limit
      raw          1.00 s          0.0 mL     5.83 mm         none
      shaped       1.54 s          0.0 mL     0.00 mm         none
      raw    |▁▂▃▃▂▂▁▁▂▂▂▂▁▁▁▂▂▂▂▁▁▂▂▂▂▂▂▂▂▁▁▂▂▂▂▁▁▁▂▂▂▂▁ ▁▂▂▂▁▁ ▁▁▂▂▁▁▁▁▁▁▁▁ |
      shaped | ▁▁▁▁   ▁▁▁▁              ▁▁▁▁   ▁▁▁▁                           |

    Trip 4: both robots stop 0.00 m east and 0.00 m north
              travel time       soup lost  slosh left  speed limit
      raw          0.00 s          0.0 mL     0.00 mm         none
      shaped       0.00 s          0.0 mL     0.00 mm         none
      raw    |                                                                |
      shaped |                                                                |

    In all: 4 trips
              travel time       soup lost clean trips
      raw         15.39 s          0.0 mL           4
      shaped       6.96 s          0.0 mL           4

    """
  input = "east 1\nserve\neast 1 100\nnorth 1 100\nserve\nsouth 1 8\nserve\nwait 1\n"
  expect_output("drive --limit best", input, stdout)
}

test "--limit best shows the loss of a robot that spills at every limit" with scenarios {
  stdout = """
    {cup_opening}
    Each robot has its own best speed limit for each trip.
    In the charts, █ is a wave near or over 15 mm, ! a spill and · an empty bowl.

    Trip 1: both robots stop 0.00 m east and 0.00 m north
              travel time       soup lost  slosh left  speed limit
      raw          6.40 s          0.1 mL    15.60 mm       1 cm/s
      shaped       6.72 s          0.0 mL     0.00 mm         none
      raw    | ▁▁▂▂▃▃▃▄▄▄▅▅▅▅▆▆▆▆▆▇▇▆▇▇▇▇▇▇▇▇███▇█████!!█!!!█!!!█!!██▇▇▆▆▅▅▅▄▄▄|
      shaped |                                                                 |

    In all: 1 trip
              travel time       soup lost clean trips
      raw          6.40 s          0.1 mL           0
      shaped       6.72 s          0.0 mL           1

    """
  input = "east 0.16 1\nwest 0.16 1\n".repeat(20)
  expect_output("drive --bowl cup --limit best", input, stdout)
}

test "--limit best uses the dish and the tuning, and can print just the totals" with scenarios {
  stdout = """
    The tureen holds 3,716.6 mL, 30 mm below its rim, and sloshes every 0.61 s.
    The shaper sends 27.4% of a command now, 49.9% after 0.46 s, 22.7% after 0.92 s.
    Each robot has its own best speed limit for each trip.

    In all: 2 trips
              travel time       soup lost clean trips
      raw         25.33 s          0.0 mL           2
      shaped      10.73 s          0.0 mL           2

    """
  input = "southwest 1 110\nsouthwest 0.2 30\neast 1.2 120\nserve\nnorth 2 90\n"
  expect_output("drive --bowl tureen --tuning 150 --limit best --print totals", input, stdout)
}

test "--limit best on a tour" with scenarios {
  stdout = """
    {bowl_opening}
    Each robot has its own best speed limit for each trip.
    In the charts, █ is a wave near or over 20 mm, ! a spill and · an empty bowl.

    Trip 1, kitchen to table 5: both robots stop 2.70 m east and 1.20 m south
              travel time       soup lost  slosh left  speed limit
      raw         23.24 s          0.0 mL    14.03 mm      17 cm/s
      shaped       7.81 s          0.0 mL     0.00 mm         none
      raw    |▆▅▄▄▄▃▃▂▂▂▂▁▁▁▁▁▁▁▁                       ▂██▆▆▅▄▄▃▃▃▂▂▂▂▁▁▁▁▁▄▅▄▄▄|
      shaped |▆▅          ▆▇▄    ▅▅▁                                             |

    Trip 2, table 5 to table 4: both robots stop 2.10 m west and 0.00 m north
              travel time       soup lost  slosh left  speed limit
      raw         26.96 s          0.0 mL    14.02 mm      17 cm/s
      shaped      10.72 s          0.0 mL     0.00 mm         none
      raw    |▆▅▄▄▃▃▂▂▂▂▁▁▁▁▁▁▅█▆▆▅▄▄▃▃▂▂▂▂▁▁▁▁▁▁▁          ▆▇▆▆▅▄▃▃▃▂▂▂▁▁▁▁▁▁▅▅▄▄|
      shaped |▃▃      ▆▅        ▅▆▅   ▆▅                                          |

    Trip 3, table 4 to table 6: both robots stop 4.20 m east and 0.00 m north
              travel time       soup lost  slosh left  speed limit
      raw         39.60 s          0.0 mL    14.03 mm      17 cm/s
      shaped      11.49 s          0.0 mL     0.00 mm      65 cm/s
      raw    |▆▅▄▃▂▂▂▁▁▁▁▅▇▆▅▄▃▃▂▂▁▁▁▁▁                           ▅█▇▅▄▄▃▂▂▂▁▁▃▅▄▃|
      shaped |▆  ▆▆         ▆█ ▂▆                                                 |

    Trip 4, table 6 to table 1: both robots stop 4.20 m west and 2.40 m north
              travel time       soup lost  slosh left  speed limit
      raw         39.09 s          0.0 mL    14.03 mm      17 cm/s
      shaped      19.50 s          0.0 mL     0.00 mm         none
      raw    |▆▅▄▃▂▂▂▁▁▁▁██▆▅▄▃▃▂▂▁▁▁▁▁▁                          ▁█▇▆▄▄▃▂▂▂▁▁▁▅▄▄|
      shaped |▅  ▆▅                      ▃▆  ▅▅                                   |

    In all: 4 trips
              travel time       soup lost clean trips
      raw        128.89 s          0.0 mL           4
      shaped      49.52 s          0.0 mL           4

    """
  expect_output("tour --limit best", "", stdout)
}

test "--limit best reports a trip before the input ends" with scenarios {
  with_tool(() => {
    process = start_command("drive --limit best")
    process.type_text("east 1\nserve\n")
    expect becomes_true(1s, () => process.stdout().contains("18.20 mm      23 cm/s\n"))
  })
}

test "--limit best can't print ticks" with scenarios {
  stderr = "soup: --limit best can't be used with --print ticks (see --help)\n"
  command = each("drive", "tour")
  with_tool(() => {
    expect run_command("{command} --limit best --print ticks", input: "east 1\n")
      == CommandResult { exit_code: 2, stderr }
  })
}

test "a bad value is reported ahead of that clash" with scenarios {
  with_tool(() => {
    expect run_command("drive --limit best --print ticks --debounce 2") == CommandResult {
      exit_code: 2,
      stderr: "soup: --debounce: must be 0.01 to 1 (see --help)\n",
    }
  })
}

test "a tour visits the same tables and spots with any limit" with scenarios {
  limit = each("1", "33", "120", "best")
  with_tool(() => {
    (free, limited) = (run_command("tour --seed 5"), run_command("tour --seed 5 --limit {limit}"))
    expect titles_in(limited.stdout) == titles_in(free.stdout) and titles_in(free.stdout).size == 4
    expect (limited.stdout.cut_text("In all").1 == free.stdout.cut_text("In all").1)
      == (limit == "120")
  })
}

test "any other limit is a bad option, and play takes none" with scenarios {
  with_tool(() => {
    bad = ["0", "121", "-1", "2.5", "none", "Best", "99999999999999999999"].flat_map(limit => [
      "drive --limit {limit}",
      "tour --limit {limit}",
    ])
    for arguments in bad + ["tour --limit", "tour --limit=", "play --limit 20"] {
      result = run_command(arguments, input: "east 1\n")
      expect result.exit_code == 2 and result.stdout == "" and result.stderr.contains("--limit")
    }
  })
}
