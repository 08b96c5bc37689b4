# Steady Soup

Steady Soup is a terminal simulation that shows why control engineers use input shaping. A robot
waiter carries soup, and every change of speed makes it slosh. An *input shaper* splits each
joystick command into three smaller ones, half a slosh period apart, so that their waves cancel.
Each trip is made by a *raw* robot, which gets your commands as they are, and by a *shaped* one, so
you can see how much soup shaping saves and how much time it costs.

## Run a trip
Run `stet build` in this folder, which writes the program to tmp/main. Then give its `drive` command
some moves. These go east for 3 s at the usual 60 cm/s, and then north for 1.5 s at 40 cm/s. Every
example with a `$` shows all that its command prints.

    $ printf 'east 3\nnorth 1.5 40\n' | tmp/main drive
    The bowl holds 1,017.9 mL, 20 mm below its rim, and sloshes every 0.54 s.
    The shaper sends 27.4% of a command now, 49.9% after 0.27 s, 22.7% after 0.54 s.
    In the charts, █ is a wave near or over 20 mm, ! a spill and · an empty bowl.

    Trip 1: both robots stop 1.80 m east and 0.60 m north
              travel time       soup lost  slosh left
      raw          4.50 s        557.3 mL    57.34 mm
      shaped       5.04 s          0.0 mL     0.00 mm
      raw    |!!!!!!!!!!!!!!!!!██!█████████▇▇█▆!!!!!!!!!!!!█!!█!!█!!██████████████|
      shaped |▅▆▄▄▅▄                           ▄▇▆▄▆▆▁          ▃▄▃▃▃▃            |

    In all: 1 trip, 540 ticks
              travel time       soup lost clean trips
      raw          4.50 s        557.3 mL           0
      shaped       5.04 s          0.0 mL           1

The raw robot loses over half of its soup. The shaped one loses none, and arrives 0.54 s later.
The bars are the wave's height over time, and `!` is a spill. `█` is a wave near or over the rim of
a full dish: 15 mm for the cup, 20 for the bowl and 30 for the tureen. A spill doesn't change that.

You can also steer the robots yourself with `play`, or have `tour` generate trips between the tables
of a dining room.

    tmp/main play                                # This needs a terminal of at least 80 by 24.
    tmp/main tour                                # This makes four trips.
    tmp/main tour --tuning 150                   # These have a badly tuned shaper.
    tmp/main tour --trips 100000 --print totals  # That's 100 million ticks, in under a second.

## Controls and options
In `play`, the arrows or `w a s d` steer, space stops, `+` and `-` set the speed, and `q` quits. You
drive both robots at once: `R` is raw, `S` is shaped, and `@` is both. Stop at the marked table to
serve it. Try taking a corner at 100 cm/s, where even the shaped robot spills.

`drive` reads a file or standard input, with one move on each line. A `#` begins a comment. Lines
end in LF or CR LF, and one with text on both sides of a CR is a bad line.

| Line | Meaning |
|-|-|
| `east 2.5` | Drive for 2.5 s at 60 cm/s. The headings are `north`, `northeast`, `east` and so on |
| `south 1 90` | Drive for 1 s at 90 cm/s. The top speed is 120 |
| `wait 0.25` | Stand still. Times go in steps of 0.01 s, which is one tick |
| `serve` | End the trip, as the end of the input does |

| Option | Meaning |
|-|-|
| `--bowl cup\|bowl\|tureen` | The dish, which sets the slosh period |
| `--tuning 50..200` | The period that the shaper assumes, as a percentage of the real one |
| `--print trips\|totals\|ticks` | For `drive` and `tour`. `ticks` is CSV, in mm/s, mm and microliters |
| `--limit 1..120` | For `drive` and `tour`. Slows any faster move to this many cm/s, and keeps the route |
| `--limit best` | Gives each robot the highest limit that spills nothing, for each trip. Not with `--print ticks` |
| `--debounce 0.01..1` | For `drive`. Ignores any move or wait that lasts less than this many seconds |
| `--trips N`, `--seed N` | For `tour` |

## Why not just drive slower?
`--limit best` finds the highest speed limit at which each robot loses no soup.

    $ printf 'east 1 100\nnorth 1 100\n' | tmp/main drive --limit best
    The bowl holds 1,017.9 mL, 20 mm below its rim, and sloshes every 0.54 s.
    The shaper sends 27.4% of a command now, 49.9% after 0.27 s, 22.7% after 0.54 s.
    Each robot has its own best speed limit for each trip.
    In the charts, █ is a wave near or over 20 mm, ! a spill and · an empty bowl.

    Trip 1: both robots stop 1.00 m east and 1.00 m north
              travel time       soup lost  slosh left  speed limit
      raw         11.78 s          0.0 mL    13.84 mm      17 cm/s
      shaped       3.88 s          0.0 mL     0.00 mm      60 cm/s
      raw    |▆▅▅▅▄▄▄▄▃▃▃▃▂▂▂▂▂▂▂▂▁▁▁▁▁▁▁▁▁██▇▆▆▆▅▅▄▄▄▄▃▃▃▃▃▃▂▂▂▂▂▂▂▁▁▁▁▂▅▅▄▄▄▄▃▃|
      shaped |▆▅▅     ██▇     ▄▆▅▃                                               |

    In all: 1 trip
              travel time       soup lost clean trips
      raw         11.78 s          0.0 mL           1
      shaped       3.88 s          0.0 mL           1

Both charts have the same time scale, so they show who arrives first. A robot that loses nothing on
the trip as given shows `none`, and one that spills at every limit gets 1. Slower isn't always
safer: on `east 1`, the raw robot spills at 20 and 21 cm/s, but not at 23.

## A twitchy joystick
A worn joystick bounces for a tick or two. This log loses the raw robot 158.6 mL as it is, and none
with `--debounce`:

    $ printf 'east 2 15\nwest 0.03 120\neast 2 15\n' | tmp/main drive --debounce 0.05 --print totals
    The bowl holds 1,017.9 mL, 20 mm below its rim, and sloshes every 0.54 s.
    The shaper sends 27.4% of a command now, 49.9% after 0.27 s, 22.7% after 0.54 s.
    Twitches under 0.05 s are ignored.

    In all: 1 trip, 458 ticks
              travel time       soup lost clean trips
      raw          4.03 s          0.0 mL           1
      shaped       4.57 s          0.0 mL           1

A move or a wait that's shorter than the `--debounce` time is a *twitch*. It still takes its time,
but both robots keep getting the last move or wait that wasn't one, or stand still if the trip has
had none. A wait that ends a trip is never a twitch. Lines in a row with the same heading and speed
are one move, so a log can have a line for each tick. A speed limit applies to the cleaned trip.

If twitches in a row last more than 1 s in all, nobody can tell what the stick meant. `drive` then
stops as it does at a bad line, with nothing of that trip, no totals and exit code 1. Its message
looks like this:

    soup: trip 1: the joystick twitches for over 1 s, from 1.00 s into the trip

## Limits
- Lines in a row with one heading and speed are one move, so two short lines that match may be no
  twitch.
- `--debounce` doesn't suit a stick whose speed keeps changing, since each short-lived speed is a
  twitch. It turns a short ramp into a step, which can spill more.
- A spill lowers the soup, but changes neither the wave nor its period. So "slosh left" can then be
  more than the dish could hold.
- Only the totals widen their columns, by just enough for a figure that doesn't fit. A trip of over
  115 days pushes its own row to the right.
- Only LF and CR LF end a line. A form feed or another separator ends none, so a comment runs on
  past it.
- A clean trip is one that lost no soup, even if `play` was quit before serving.
- Finish a log before `drive` reads it. Lines that are added, written over or cut short may go
  unnoticed. If `drive` does find that the file got shorter, it says so after the trips that it has
  read, and exits with 2.

## What's proved and what's only tested
`stet prove --thorough` checks the proofs, which hold for every input. `stet test --thorough
--scripts` runs the tests, which try just some. In short, it's proved where and when the robots
stop, and how fast they go. The figures for soup lost and slosh left are only tested.

The proofs are about calls that return, so they don't rule out a panic. They cover a report's
figures before those are rounded and laid out. A robot's *course* is the velocity that its moves
call for at each tick: the command for the raw robot, and the convolution of the commands with the
impulses for the shaped one (src/course.stet). *Convoys* and the *plain code* are the two ways of
making a trip, which "How it works" describes.

| Check | Shaping and soup |
|-|-|
| Proved | The three weights are never negative, and sum to exactly one. |
| Proved | Both robots come to rest at exactly the spot where the moves lead. |
| Proved | The shaped robot's course is never faster than the fastest move. |
| Proved | In the plain code, the shaper's output is the convolution at every tick. |
| Proved | A tick of the shaper allocates no memory, and nor does a convoy as it drives. |
| Proved | In the plain code, each soup is jolted by the change in its own robot's velocity. |
| Proved | There, soup spills just when some is left and it tops the rim, to within 0.001 mm. |
| Proved | There, no more soup is lost than was served. A convoy checks that on every trip instead. |
| Tested | A tuned shaper leaves under 1% of the slosh. |
| Tested | The waves follow the oscillator's equation, and spill the right amount. |
| Tested | Nothing more could spill once a trip is over. |

| Check | The output of `drive` and `tour` |
|-|-|
| Proved | The reported spot is where the moves lead after any cleaning, and no limit changes it. |
| Proved | Each travel time is when that robot last stops, on the course of the moves it was given. |
| Proved | The number writers give a count's digits, with commas or as hundredths or thousandths. |
| Proved | A convoy's soup gets each change in its robot's velocity, scaled, until it's empty.¹ |
| Tested | A convoy gives the same losses, slosh, ticks and bars as the plain code.² |
| Tested | The options that you type are used, and each robot is given the cleaned and slowed moves. |
| Tested | Every trip is reported once and in order, with the same answer on one core as on all. |
| Tested | The rounding, layout, charts, totals and CSV are right, and millions of ticks are quick. |

| Check | Speed limits |
|-|-|
| Proved | On a slowed course, neither robot is faster than the limit or than the fastest move. |
| Proved | With `best`, each robot's travel time is the one for the limit that's shown beside it. |
| Proved | The search gives no limit just when its trial of the trip finds no spill. |
| Proved | Otherwise it gives the highest limit whose trial finds none, or 1 if they all spill. |
| Tested | A trial agrees with the report about spills, and each robot gets its own search's answer. |
| Tested | `--limit N` gives the same figures as a `best` of N. |
| Tested | Slowing keeps the route, takes no longer than it must, and ignores how a move is split. |

| Check | Twitches |
|-|-|
| Proved | Cleaning keeps a trip's time, and gives each tick the latest command that's no twitch's. |
| Proved | It changes no tick of a trip with no twitch, and ignores how a move is split into lines. |
| Proved | A twitch's heading and speed change no cleaned tick, if the same ticks stay twitches. |
| Proved | The search for over 1 s of twitches in a row finds the first, just when there is one. |
| Proved | If it finds none, cleaning replaces no more than 1 s of the trip at a stretch. |
| Tested | `drive` searches every trip, and refuses it if that finds anything. |

| Check | Reading a log |
|-|-|
| Proved | The quick parser takes whole lines, and reads each of its moves as the full parser would. |
| Proved | The reader says that there are no more trips only after it has noted the input's end. |
| Tested | The full parser reads each line rightly, and the lines are gathered into the right trips. |
| Tested | A failed read is never noted as the end, and is reported after the trips before it. |
| Tested | No move is lost to a stray CR, and a file that shrinks is said to be shorter. |

| Check | The dining room |
|-|-|
| Proved | In `play`, both robots have stopped at exactly the same spot when a trip is over. |
| Proved | There, the raw robot only moves by driving, and only to spots that the bumper calls clear. |
| Tested | Neither robot hits a table or a wall, in `play` or `tour`. |
| Tested | `play` draws the right screen, and gives each trip the chosen bowl and tuning. |

¹ Rounding moves each by under a ten-thousandth of the smallest. The proofs about convoys need the
last impulse to have some weight, and the scale to be from 0.1 to 1, which are checked as a convoy
is set up. That the scale suits the bowl is only tested.

² That rests on bounds on a convoy's errors, which were worked out by hand and aren't proved. The
tests push waves to the edge of a drop, a digit or a bar, and errors as far as they can go.

## How it works
The shaper (src/shaper.stet) is a ZVD shaper in integers, so nothing is rounded as it runs. A tick
takes three multiplications for each axis, and one ring buffer of 512 bytes. The soup
(src/bowl.stet) is the slowest wave of a round bowl, with 3% damping, and pours over the rim as
water does over a weir. A spill lowers the soup and leaves the wave alone, so large losses are
rough.

That plain code, a tick at a time (src/trip.stet), defines every answer. It runs `play`, the CSV,
`--limit best` and any trip that has too few others of its length beside it. The rest of `drive` and
`tour` goes faster, and prints the same:
- Trips are cut into batches, which run on all cores and are printed in order (src/shift.stet).
  src/job.stet says what's done with each batch, and src/printout.stet writes its text.
- A *convoy* runs 32 trips side by side in vector lanes (src/convoy.stet). It convolves the
  joystick's changes with the same impulses, and keeps only the latest of them, in arrays.
- A convoy's soup uses cheaper arithmetic, with a bound on its error (src/soups.stet). If a drop, a
  bar or a printed digit is within that bound of changing, the trip is made again by the plain
  code. That's about one trip in a thousand on a tour, and one in a hundred in a rough log.
- Lines such as `east 0.25 40` are parsed 64 at a time (src/usual.stet).

`--debounce` (src/debouncing.stet) and then a limit (src/slowing.stet) rewrite a trip's moves before
either robot gets them. `best` tries each limit from 120 down, and gives one up at its first drop
(src/best.stet).

Most modules have their tests beside them, and src/main*.tests run the whole command. They share
the slow models in src/plain.tests and the moves in src/samples.tests. The scripts in test/ run the
built program at full size.

## Speed
These are for four cores with AVX-512, with the output thrown away. They took up to twice as
long when the machine was busy. Writing the CSV's 500 MB to a file doubles its time.

| Load | Time | Memory |
|-|-|-|
| `tour --trips 200000 --print totals` | 0.07 s | 5 MB |
| `tour --trips 200000` | 0.10 s | 7 MB |
| `tour --trips 10000 --print ticks` | 0.07 s | 5 MB |
| `drive`, with 5 million lines in 20,000 trips | 0.06 s | 9 MB |

One long trip uses one core, at about 15 ns a tick. `STET_CORES=1` keeps any run to one core.
`drive` holds a trip's moves until it ends, at 8 bytes each, and a limit makes slowed copies of
them.

`--debounce` adds about 0.1 s or less to a log of 5 million lines. Its copies triple the memory that
one huge trip takes.

`tour --trips 1000 --limit best` takes about 0.3 s. A trip that's calm for a long time before it
spills is much slower, since that part is run again for each limit below its fastest move.
