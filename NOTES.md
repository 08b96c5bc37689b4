# Notes

## Open questions
- SPEC.md calls the soup a linear oscillator, but doesn't say what a spill does to it. Here a spill
  lowers the soup, and changes neither the wave nor its period.

## Rules that must always hold
1. The shaped robot and the raw one come to rest at exactly the same spot.
2. Shaping never drives faster than the fastest speed that I commanded.
3. The shaper's output, tick by tick, is the plain convolution of my commands with its impulses,
   whose weights sum to one.
4. With the shaper tuned to the bowl, almost no slosh is left when a move ends: under 1% of the wave
   that the same change of speed raises without it.
5. Soup spills whenever it tops the rim and never otherwise, and no more is lost than was served.
6. Millions of ticks run in seconds, and the shaper needs no more memory for a longer trip.
