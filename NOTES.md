# Notes

## Open questions
- SPEC.md calls the soup a linear oscillator, but doesn't say what a spill does to it. Here a spill
  lowers the soup, and changes neither the wave nor its period. So rough raw driving can raise a
  wave that's taller than the soup is deep, and empty the bowl. The other choice is for a spill to
  take energy from the wave, which would lower the losses, most of all the raw robot's.
- Should an empty bowl serve a table? In `play` it does. The other choice is to send the robots back
  to the kitchen.
- Should a line have a longest size? It has none, so `drive` holds a whole line before it judges it,
  and an endless input with no line ends uses up memory. A limit would also refuse a huge comment.

## Rules that must always hold
1. The shaped robot and the raw one come to rest at exactly the same spot.
2. Shaping never drives faster than the fastest speed that I commanded.
3. The shaper's output, tick by tick, is the plain convolution of my commands with its impulses,
   whose weights sum to one.
4. With the shaper tuned to the bowl, almost no slosh is left when a move ends: under 1% of the wave
   that the same change of speed raises without it.
5. Soup spills whenever it tops the rim and never otherwise, and no more is lost than was served.
6. Millions of ticks run in seconds, and the shaper needs no more memory for a longer trip.
7. A trip's report is exactly what running it alone, a tick at a time, would give. It doesn't depend
   on the trips around it, the number of cores or the processor.

## Other rules
- A robot takes up a new velocity at once, with no limit on its acceleration.
- Each trip starts with full, still bowls. Soup that spills after the stop counts toward the trip.
- Travel time runs from the start of a trip to that robot's last stop, so a wait before a move counts
  and one at the end doesn't. "Slosh left" is the size of the wave at that stop.
- An empty bowl shows "no soup" and no waves. The CSV still gives its oscillator's height.
- Soup lost is rounded up to 0.1 mL, so a spill never shows as none. A distance that's exactly
  between two centimeters may show as either.
- `drive` runs on an open floor, with no tables or walls. `play` and `tour` are in the dining room.
- `drive` reports each trip as it ends, after waiting up to 5 ms for more from a pipe or a terminal.
  It skips a trip with no lines, and stops at the first bad line or failed read, after the trips
  before it and with no totals.
- A typed trip can last up to about 37 years, which is what the exact odometer holds at top speed.
- `tour` drives each leg at 25 to 90 cm/s, and waits up to half a second at each corner.
- In `play`, a bumper releases the joystick when the raw robot comes within 30 cm of anything. A
  table is served once both robots have stopped within 45 cm of it and no more can spill. Both
  distances are along each axis, so they're 42 and 64 cm on the diagonal from a table's corner.
- `play` pauses while the terminal is too small. Quitting prints the totals, with the trip under way.
- The exit code is 1 for a bad line, and 2 for a bad option, input that can't be read, output that
  can't be written or no terminal. A closed output pipe ends it quietly, with 141.
