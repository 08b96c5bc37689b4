# Notes

## Rules that must always hold
1. The shaped robot and the raw one come to rest at exactly the same spot, and no speed limit
   changes that spot.
2. Neither robot ever goes faster than my fastest move, or than its speed limit.
3. The shaper's output, tick by tick, is the plain convolution of my commands with its impulses,
   whose weights sum to one. Those are the commands as `--debounce` and a speed limit leave them.
4. With the shaper tuned to the bowl, almost no slosh is left when a move ends: under 1% of the wave
   that the same change of speed raises without it.
5. Soup spills whenever it tops the rim and never otherwise, and no more is lost than was served.
6. Millions of ticks run in seconds, and the shaper needs no more memory for a longer trip.
7. A trip's report is exactly what running it alone, a tick at a time, would give. It doesn't depend
   on how its moves are split over lines, the trips around it, the number of cores or the processor.
8. A best limit is the highest that spills nothing, if any does, and `--limit N` with that number
   gives that robot the same time, loss and slosh.
9. `--debounce` replaces twitches and nothing else, and never more than 1 s of a reported trip at a
   stretch. A twitch's heading and speed never affect either robot.
10. No move is silently dropped because of how the log's lines end, with LF, CR or both.

## Other rules
**Trips and reports**
- A robot takes up a new velocity at once, with no limit on its acceleration.
- Each trip starts with full, still bowls. Soup that spills after the stop counts toward the trip.
- Travel time runs from the start of a trip to that robot's last stop, so a wait before a move
  counts and one at the end doesn't. "Slosh left" is the size of the wave at that stop.
- An empty bowl shows "no soup" and no waves. The CSV still gives its oscillator's height.
- Soup lost is rounded up to 0.1 mL, so a spill never shows as none. A distance that's exactly
  between two centimeters may show as either.
- `drive` runs on an open floor, with no tables or walls. `play` and `tour` are in the dining room.
- `tour` drives each leg at 25 to 90 cm/s, and waits up to half a second at each corner.

**Reading a log**
- `drive` reports each trip as it ends, after waiting up to 5 ms for more from a pipe or a terminal.
  It skips a trip with no lines, and stops at the first bad line or failed read, after the trips
  before it and with no totals.
- A file that's found to have shrunk gets `it got shorter while it was being read`, and so does one
  that standard input is redirected from.
- A line with text both before and after a CR gets `lines must end in LF or CR LF`, whatever else is
  wrong with it. Comments are text. Spaces, tabs, form feeds, CRs and the log's byte-order mark
  aren't.
- A typed trip can last up to about 37 years, which is what the exact odometer holds at top speed.
  A speed limit may stretch it past that. A line has no longest size.

**Speed limits**
- `--limit N` slows each *leg*, which is an unbroken run of ticks in one heading within a trip.
  Lines that take no time don't break it. A move that's over the limit becomes as many whole ticks
  at the limit as its distance allows, and what's left over joins the leg's next such move, or else
  makes one last, slower tick at the leg's end.
- That's counted in whole mm/s along each axis. On a diagonal, the limit is what a move typed at
  N cm/s would command. A tour visits the same tables with any limit.
- With `--limit best`, the charts' time scale is that of the robot whose moves last longer, waits
  included. The totals give no count of ticks.

**Twitches**
- A line that takes no time doesn't break a move or a wait, or keep a wait from ending its trip.
- Twitches are found in each trip as typed, in one pass, so a twitch's time never counts toward the
  moves around it, and no speed limit makes a twitch or saves one.
- A trip with over 1 s of twitches in a row is refused even if it has nothing else, and with any
  `--print` or `--limit`. The message gives when the first such stretch begins, as typed. A trip is
  judged when it ends, so a bad line or a failed read in it is reported instead.
- Except in CSV, `Twitches under 0.05 s are ignored.`, always with two decimals, follows the
  shaper's line and any line about the speed limit.

**Playing**
- A bumper releases the joystick when the raw robot comes within 30 cm of anything. A table is
  served once both robots have stopped within 45 cm of it and no more can spill. Both distances are
  along each axis, so they're 42 and 64 cm on the diagonal from a table's corner. An empty bowl
  still serves a table.
- `play` pauses while the terminal is too small. Quitting prints the totals, with the trip under
  way.

**Exit codes**
- The exit code is 1 for a bad line or a refused trip, and 2 for a bad option, input that can't be
  read, output that can't be written or no terminal. A closed output pipe ends it quietly, with 141.
