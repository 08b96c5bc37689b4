# Steady Soup

A robot waiter carries soup, and every change of speed makes it slosh. An *input shaper* splits each
joystick command into three smaller ones, half a slosh period apart, so that their waves cancel.
Each trip is run both raw and shaped, to show what that saves and what it costs.

    stet build                                        # writes tmp/main
    tmp/main play                                     # drive it yourself, in an 80 by 24 terminal
    tmp/main tour                                     # four generated trips between the tables
    tmp/main tour --tuning 150                        # the same, with a badly tuned shaper
    tmp/main tour --trips 100000 --print totals       # 100 million ticks, in about 0.04 seconds
    printf 'east 3\nnorth 1.5 40\n' | tmp/main drive  # typed moves

The last one reports:

    Trip 1: both robots stop 1.80 m east and 0.60 m north
              travel time       soup lost  slosh left
      raw          4.50 s        557.3 mL    57.34 mm
      shaped       5.04 s          0.0 mL     0.00 mm
      raw    |!!!!!!!!!!!!!!!!!██!█████████▇▇█▆!!!!!!!!!!!!█!!█!!█!!██████████████|
      shaped |▅▆▄▄▅▄                           ▄▇▆▄▆▆▁          ▃▄▃▃▃▃            |

The bars are the wave's height over time, and `!` is a spill. `█` is a wave near or over the rim of
a full dish: 15 mm for the cup, 20 for the bowl and 30 for the tureen. A spill doesn't change that.

## Why not just drive slower?
`--limit best` finds the highest speed limit at which each robot loses no soup.

    printf 'east 1 100\nnorth 1 100\n' | tmp/main drive --limit best

    Trip 1: both robots stop 1.00 m east and 1.00 m north
              travel time       soup lost  slosh left  speed limit
      raw         11.78 s          0.0 mL    13.84 mm      17 cm/s
      shaped       3.88 s          0.0 mL     0.00 mm      60 cm/s
      raw    |▆▅▅▅▄▄▄▄▃▃▃▃▂▂▂▂▂▂▂▂▁▁▁▁▁▁▁▁▁██▇▆▆▆▅▅▄▄▄▄▃▃▃▃▃▃▂▂▂▂▂▂▂▁▁▁▁▂▅▅▄▄▄▄▃▃|
      shaped |▆▅▅     ██▇     ▄▆▅▃                                               |

Both charts have the same time scale, so they show who arrives first. A robot that loses nothing on
the trip as given shows `none`, and one that spills at every limit gets 1. Slower isn't always
safer: on `east 1`, the raw robot spills at 20 and 21 cm/s, but not at 23.

## Controls
In `play`, the arrows or `w a s d` steer, space stops, `+` and `-` set the speed, and `q` quits. You
drive both robots at once: `R` is raw, `S` is shaped, and `@` is both. Stop at the marked table to
serve it. Try taking a corner at 100 cm/s, where even the shaped robot spills.

`drive` reads a file or standard input, with one move on each line. A `#` begins a comment. Lines
end in LF or CR LF, and one with text on both sides of a CR is a bad line.

| Line | Meaning |
|-|-|
| `east 2.5` | Drive for 2.5 s at 60 cm/s. The headings are `north`, `northeast`, `east` and so on |
| `south 1 90` | Drive for 1 s at 90 cm/s. The top speed is 120 |
| `wait 0.25` | Stand still. Times go in steps of 0.01 s, which is one tick |
| `serve` | End the trip, as the end of the input does |

| Option | Meaning |
|-|-|
| `--bowl cup\|bowl\|tureen` | The dish, which sets the slosh period |
| `--tuning 50..200` | The period that the shaper assumes, as a percentage of the real one |
| `--print trips\|totals\|ticks` | For `drive` and `tour`. `ticks` is CSV, in mm/s, mm and microliters |
| `--limit 1..120` | For `drive` and `tour`. Slows any faster move to this many cm/s, and keeps the route |
| `--limit best` | Gives each robot the highest limit that spills nothing, for each trip. Not with `--print ticks` |
| `--debounce 0.01..1` | For `drive`. Ignores any move or wait that lasts less than this many seconds |
| `--trips N`, `--seed N` | For `tour` |

## A twitchy joystick
A worn joystick bounces for a tick or two. This log loses the raw robot 158.6 mL as it is, and none
with `--debounce`:

    printf 'east 2 15\nwest 0.03 120\neast 2 15\n' | tmp/main drive --debounce 0.05

A move or a wait that lasts less than that many seconds is a *twitch*. It still takes its time, but
both robots keep getting the last move or wait that wasn't one, or stand still if the trip has had
none. A wait that ends a trip is never a twitch. Lines in a row with the same heading and speed are
one move, so a log can have a line for each tick. A speed limit applies to the cleaned trip.

If twitches in a row last more than 1 s in all, nobody can tell what the stick meant. `drive` then
stops as it does at a bad line, with nothing of that trip, no totals and exit code 1:

    soup: trip 1: the joystick twitches for over 1 s, from 1.00 s into the trip

## Limits
- Lines in a row with one heading and speed are one move, so two short lines that match may be no
  twitch.
- `--debounce` doesn't suit a stick whose speed keeps changing, since each short-lived speed is a
  twitch. It turns a short ramp into a step, which can spill more.
- A spill lowers the soup, but changes neither the wave nor its period. So "slosh left" can then be
  more than the dish could hold.
- Only the totals widen their columns, by just enough for a figure that doesn't fit. A trip of over
  115 days pushes its own row to the right.
- Only LF and CR LF end a line. A form feed or another separator ends none, so a comment runs on
  past it.
- A clean trip is one that lost no soup, even if `play` was quit before serving.
- Finish a log before `drive` reads it. Lines that are added, written over or cut short may go
  unnoticed. If `drive` does find that the file got shorter, it says so after the trips that it has
  read, and exits with 2.

## How it works
The shaper (src/shaper.stet) is a ZVD shaper in integers, so nothing is rounded as it runs. A tick
takes three multiplications for each axis, and one ring buffer of 512 bytes. The soup
(src/bowl.stet) is the slowest wave of a round bowl, with 3% damping, and pours over the rim as
water does over a weir. A spill lowers the soup and leaves the wave alone, so large losses are
rough.

That plain code, a tick at a time (src/trip.stet), defines every answer. It runs `play`, the CSV,
`--limit best` and any trip that has too few others of its length beside it. The rest of `drive` and
`tour` goes faster, and prints the same:
- Trips are cut into batches, which run on all cores and are printed in order (src/shift.stet).
- A *convoy* runs 32 trips side by side in vector lanes (src/convoy.stet). It convolves the
  joystick's changes with the same impulses, and keeps only the latest of them, in arrays.
- A convoy's soup uses cheaper arithmetic, with a bound on its error (src/soups.stet). If a drop, a
  bar or a printed digit is within that bound of changing, the trip is made again by the plain
  code. That's about one trip in a thousand on a tour, and one in a hundred in a rough log.
- Lines such as `east 0.25 40` are parsed 64 at a time (src/usual.stet).

`--debounce` (src/debouncing.stet) and then a limit (src/slowing.stet) rewrite a trip's moves before
either robot gets them. `best` tries each limit from 120 down, and gives one up at its first drop
(src/best.stet).

## Speed
These are for four cores with AVX-512, with the output thrown away. They took up to twice as
long when the machine was busy. Writing the CSV's 500 MB to a file doubles its time.

| Load | Time | Memory |
|-|-|-|
| `tour --trips 200000 --print totals` | 0.07 s | 5 MB |
| `tour --trips 200000` | 0.10 s | 7 MB |
| `tour --trips 10000 --print ticks` | 0.07 s | 5 MB |
| `drive`, with 5 million lines in 20,000 trips | 0.06 s | 9 MB |

One long trip uses one core, at about 15 ns a tick. `STET_CORES=1` keeps any run to one core.
`drive` holds a trip's moves until it ends, at 8 bytes each, and a limit makes slowed copies of
them.

`--debounce` adds about 0.1 s or less to a log of 5 million lines. Its copies triple the memory that
one huge trip takes.

`tour --trips 1000 --limit best` takes about 0.3 s. A trip that's calm for a long time before it
spills is much slower, since that part is run again for each limit below its fastest move.

## What's proved
A robot's *course* is the velocity that a trip's moves call for at each tick (src/course.stet). For
the raw robot that's the command, and for the shaped one it's the convolution of the commands with
the impulses.

These gaps apply throughout:
- The proofs cover where and when the robots stop, and how fast they go. The figures for soup lost
  and slosh left, and the charts, are only tested, apart from the rules about soup below.
- They cover a report's figures before those are rounded and laid out. That every trip is reported,
  once and in order, is only tested. So are the totals and the CSV.
- That the options you type are the ones that get used is only tested.
- They're about calls that return, so they don't rule out a panic.

**The course**
- The three weights are never negative, and sum to exactly one.
- So both robots come to rest at exactly the spot where the moves lead.
- The shaped robot is never faster than the fastest move.

**Each report from `drive` or `tour`,** whether or not a convoy made the trip
- The reported spot is exactly where the trip's moves lead, and no speed limit changes it. With
  `--debounce`, it's where the cleaned moves lead.
- Each travel time is when that robot last stops on the course of the moves that it was given, and
  by then it has driven exactly to that spot. That it's given the cleaned or slowed moves, and not
  others that end at the same spot, is only tested.
- No more soup is lost than was served. In a convoy that's checked on every trip, with a panic if
  it fails.

**Speed limits**
- On the course of the slowed moves, neither robot is ever faster than the limit, or than the
  fastest move that takes any time. That slowing keeps the route, takes no longer than it must and
  isn't changed by splitting a move is only tested.
- With `best`, each robot's travel time is the one for the limit that's shown beside it.
- The search for `best` gives no limit just when its trial of the trip finds no spill. Otherwise it
  gives the highest limit whose trial finds none, or 1 if every limit spills. That a trial agrees
  with the report about spills, and that each robot gets its own search's answer, are only tested.
  So is that `--limit N` gives the same figures as a `best` of N.

**Twitches**
- A cleaned trip lasts as long as the typed one. Each of its ticks has the command of the latest
  tick so far that's not in a twitch, or a stop if there's none.
- So cleaning changes no tick of a trip that has no twitch, and it doesn't matter how a move is
  split into lines.
- A twitch's heading and speed change no cleaned tick, so long as the same ticks are still twitches.
  A twitch that's changed to match its neighbor joins that move, and may then count.
- The search for over 1 s of twitches in a row finds the start of the first such stretch, and finds
  nothing just when there's none. Then cleaning replaces no more than 1 s of the trip at a stretch.
  That `drive` searches every trip, and refuses it if that finds anything, is only tested.

**A convoy** keeps no velocities or positions. It gives each soup a *jolt* when its robot's velocity
changes.
- At every tick, a soup's jolt is the change in its own robot's velocity on the course, times a
  scale. Rounding moves it by under a ten-thousandth of the smallest jolt. That the scale suits the
  bowl, and what the soup does with its jolts, are only tested.
- A soup gets all of its robot's jolts, unless its bowl is empty first.
- A convoy allocates no memory as it drives, however long its trips are.

Those proofs need the last impulse to have some weight, and the scale to be from 0.1 to 1. Both are
checked as a convoy is set up, and the tests try every bowl's scale and every tuning.

**The plain code**
- At every tick, the shaped robot's velocity is the convolution of the commands with the impulses,
  and is no faster than the fastest of the three that it blends. A tick of the shaper allocates no
  memory.
- When a trip is over, in `play` too, both robots have stopped at exactly the same spot.
- Each soup is jolted by the change in its own robot's velocity. The size of the wave that this
  raises is only tested.
- Soup spills in a tick just when its crest tops the rim and there's some left, and no more is lost
  than was served. The rim's height above the soup is right to 0.001 mm, for the dish and the soup
  that's left. How much spills is only tested.
- In `play`, the raw robot only gets anywhere by driving there, and is always at a spot that the
  bumper counts as clear. Which spots those are is only tested.

**Reading and writing**
- `drive`'s reader says that there are no more trips only after it has noted the input's end. That a
  failed read is never noted as the end, and is reported after the trips before it, is only tested.
- The quick parser cuts the text into whole lines, and each move that it supplies is the one that
  the full parser would read from that line. Gathering the lines into trips is only tested.
- The number writers give the decimal digits of a count, with its commas, or as hundredths or
  thousandths. Rounding a float to such a count is only tested.

## What's only tested
- A convoy's soup lost, slosh left, count of ticks and bars are just what the plain code gives. That
  includes spilling just when the soup tops the rim.
- Its bounds on errors were worked out by hand, and aren't proved. The tests set each against a
  count of its worst roundings, drive a lane as far from a plain soup as calming can, and steer
  waves to the edge of a drop, a digit or a bar. They also check the count of jolts that feeds the
  bound, at every tick.
- A script checks long runs against what the program printed before it was tuned, on one core and
  on all of them.
- A script checks the best limits of 2,000 toured trips against runs at all 120 fixed ones.
- With `best`, each chart is from its own robot's trip, and both have the longer one's time scale.
- The impulses suit the bowl: a tuned shaper leaves under 1% of the slosh.
- The wave follows the oscillator's equation, and nothing more could spill once a trip is over.
- The shaped robot hits no table or wall in `play`, and neither robot does in `tour`.
- Each trip in `play` has the bowl and the tuning that were chosen.
- No move is lost to the way that a log's lines end, and a file that shrinks is said to be shorter.
- Reading the other lines, the reports, the screen and the speed. A script also checks the CSV
  against a convolution of its own.
