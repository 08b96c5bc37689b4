# Steady Soup

A robot waiter carries soup, and every change of speed makes it slosh. An *input shaper* splits each
joystick command into three smaller ones, half a slosh period apart, so that their waves cancel.
Each trip is run both raw and shaped, to show what that saves and what it costs.

    stet build                                        # writes tmp/main
    tmp/main play                                     # drive it yourself, in an 80 by 24 terminal
    tmp/main tour                                     # four generated trips between the tables
    tmp/main tour --tuning 150                        # the same, with a badly tuned shaper
    tmp/main tour --trips 100000 --print totals       # 100 million ticks, in about 2 seconds
    printf 'east 3\nnorth 1.5 40\n' | tmp/main drive  # typed moves

The last one reports:

    Trip 1: both robots stop 1.80 m east and 0.60 m north
              travel time       soup lost  slosh left
      raw          4.50 s        557.3 mL    57.34 mm
      shaped       5.04 s          0.0 mL     0.00 mm
      raw    |!!!!!!!!!!!!!!!!!██!█████████▇▇█▆!!!!!!!!!!!!█!!█!!█!!██████████████|
      shaped |▅▆▄▄▅▄                           ▄▇▆▄▆▆▁          ▃▄▃▃▃▃            |

The bars are the wave's height over time, and `!` is a spill.

## Controls
In `play`, the arrows or `w a s d` steer, space stops, `+` and `-` set the speed, and `q` quits. You
drive both robots at once: `R` is raw, `S` is shaped, and `@` is both. Stop at the marked table to
serve it. Try taking a corner at 100 cm/s, where even the shaped robot spills.

`drive` reads a file or standard input, with one move on each line. A `#` begins a comment.

| Line | Meaning |
|-|-|
| `east 2.5` | Drive for 2.5 s at 60 cm/s. The headings are `north`, `northeast`, `east` and so on |
| `south 1 90` | Drive for 1 s at 90 cm/s. The top speed is 120 |
| `wait 0.25` | Stand still. Times go in steps of 0.01 s, which is one tick |
| `serve` | End the trip, as the end of the input does |

| Option | Meaning |
|-|-|
| `--bowl cup\|bowl\|tureen` | The dish, which sets the slosh period |
| `--tuning 50..200` | The period that the shaper assumes, as a percentage of the real one |
| `--print trips\|totals\|ticks` | For `drive` and `tour`. `ticks` is CSV, in mm/s, mm and microliters |
| `--trips N`, `--seed N` | For `tour` |

## How it works
The shaper (src/shaper.stet) is a ZVD shaper in integers, so nothing is rounded as it runs. A tick
takes three multiplications for each axis, and one ring buffer of 512 bytes. The soup
(src/bowl.stet) is the slowest wave of a round bowl, with 3% damping, and pours over the rim as
water does over a weir.

## What's proved
- The three weights are never negative, and sum to exactly one.
- At every tick, the shaped robot's velocity is the convolution of the commands with the impulses.
- That velocity is never faster than the fastest of the three commands that it blends.
- Once the joystick is released and the shaper has finished, both robots are at exactly the same spot.
- A tick of the shaper allocates no memory.
- No more soup is lost than was served.

## What's only tested
- The impulses suit the bowl: a tuned shaper leaves under 1% of the slosh.
- The wave follows the oscillator's equation, and soup spills just when it tops the rim.
- Neither robot hits a table or a wall in `play` or `tour`.
- Reading moves, the reports, the screen and the speed. A script also checks the CSV against a
  convolution of its own.
