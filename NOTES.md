# Notes

## Open questions
- Should a trip's own report widen its columns, as the totals do? Only the totals were asked for,
  and every other answer was to stay. So a travel time of over 115 days still pushes its row right.
- Should other line separators be refused, as a bare CR is? Only CR was asked for. So a form feed,
  a vertical tab, U+0085 or U+2028 ends no line, and in a comment it hides what follows. Rule 14 is
  taken to be about LF and CR.

## Rules that must always hold
1. The shaped robot and the raw one come to rest at exactly the same spot.
2. Shaping never drives faster than the fastest speed that I commanded.
3. The shaper's output, tick by tick, is the plain convolution of my commands with its impulses,
   whose weights sum to one. Those are the commands as `--debounce` and a speed limit leave them.
4. With the shaper tuned to the bowl, almost no slosh is left when a move ends: under 1% of the wave
   that the same change of speed raises without it.
5. Soup spills whenever it tops the rim and never otherwise, and no more is lost than was served.
6. Millions of ticks run in seconds, and the shaper needs no more memory for a longer trip.
7. A trip's report is exactly what running it alone, a tick at a time, would give. It doesn't depend
   on the trips around it, the number of cores or the processor.
8. Under any speed limit, both robots stop exactly where they would without it, and neither goes
   faster than its limit or my fastest move.
9. A best limit is the highest that spills nothing, if any does, and `--limit N` with that number
   gives that robot the same time, loss and slosh.
10. Splitting a move over several lines changes no answer.
11. With `--debounce`, a twitch's heading and speed never affect either robot.
12. A trip with no twitch gets the same answer with `--debounce` as without.
13. In a reported trip, `--debounce` never replaces more than 1 s of my log at a stretch.
14. No move is silently dropped because of how the log's lines end.

## Other rules
- A robot takes up a new velocity at once, with no limit on its acceleration.
- Each trip starts with full, still bowls. Soup that spills after the stop counts toward the trip.
- A spill lowers the soup, and changes neither the wave nor its period.
- Travel time runs from the start of a trip to that robot's last stop, so a wait before a move
  counts and one at the end doesn't. "Slosh left" is the size of the wave at that stop.
- A total that doesn't fit widens its column just enough, in the heading and both rows.
- An empty bowl shows "no soup" and no waves. The CSV still gives its oscillator's height.
- Soup lost is rounded up to 0.1 mL, so a spill never shows as none. A distance that's exactly
  between two centimeters may show as either.
- `drive` runs on an open floor, with no tables or walls. `play` and `tour` are in the dining room.
- `drive` reports each trip as it ends, after waiting up to 5 ms for more from a pipe or a terminal.
  It skips a trip with no lines, and stops at the first bad line or failed read, after the trips
  before it and with no totals.
- A file that's found to have shrunk gets `it got shorter while it was being read`, and so does one
  that standard input is redirected from. Any other failed read keeps its own reason.
- A line with text both before and after a CR gets `lines must end in LF or CR LF`, whatever else is
  wrong with it. Comments are text. Spaces, tabs, form feeds, CRs and the log's byte-order mark
  aren't.
- A typed trip can last up to about 37 years, which is what the exact odometer holds at top speed.
  A speed limit may stretch it past that. A line has no longest size.
- `tour` drives each leg at 25 to 90 cm/s, and waits up to half a second at each corner.
- `--limit N` slows each *leg*, which is an unbroken run of ticks in one heading within a trip.
  Lines that take no time don't break it. Waits, and moves at or under the limit, stay as they are.
  A faster move becomes as many whole ticks at the limit as its distance allows, and what's left
  over joins the leg's next faster move, or else makes one last, slower tick at the leg's end.
- That's counted in whole mm/s along each axis. On a diagonal, the limit is what a move typed at
  N cm/s would command. A tour visits the same tables with any limit.
- With `--limit best`, a robot that loses no soup on the trip as given has no limit, and one that
  spills at every limit gets 1. Both charts take the time scale of the robot whose moves last
  longer, waits included. The totals give no count of ticks, and `--print ticks` is a bad option.
- For `--debounce`, a move or a wait is an unbroken run of ticks with one heading and speed within a
  trip. Lines that take no time don't break it, and don't keep a wait from ending its trip.
- Twitches are found in the trip as typed, in one pass, so a twitch's time never counts toward the
  moves around it. A speed limit then slows the cleaned trip, and `best` judges that trip. A limit
  neither makes a twitch nor saves one.
- A trip is refused if twitches in a row last more than 1 s, even if it has nothing else, and with
  any `--print` or `--limit`. The message gives when the first such stretch begins, as typed. A trip
  is judged when it ends, so a bad line or a failed read in it is reported instead.
- Except in CSV, `Twitches under 0.05 s are ignored.`, always with two decimals, follows the
  shaper's line and any line about the speed limit.
- In `play`, a bumper releases the joystick when the raw robot comes within 30 cm of anything. A
  table is served once both robots have stopped within 45 cm of it and no more can spill. Both
  distances are along each axis, so they're 42 and 64 cm on the diagonal from a table's corner.
  An empty bowl still serves a table.
- `play` pauses while the terminal is too small. Quitting prints the totals, with the trip under
  way.
- The exit code is 1 for a bad line or a refused trip, and 2 for a bad option, input that can't be
  read, output that can't be written or no terminal. A closed output pipe ends it quietly, with 141.
