# Reviews

## 2027-01-06, of e9f5479
**No bug found.**

### What I tried
- A separate tick-by-tick model, against 69,818 random trips in 3,000 runs of `drive`, over bowls,
  tunings, `--limit N`, `--limit best` and `--debounce`. Every spot, time, loss, slosh, limit, chart
  and total matched. So did the losses of 60,000 toured trips, between their reports and their CSV.
- Odd times, speeds and options, comments, tabs, CR LF, a byte-order mark, a 300 MB line, and trips
  of 2^30 ticks, which is the longest that a convoy takes.
- Input dribbled through pipes and sockets, or typed at a terminal. Each trip was reported as it
  ended, on 1, 2 and 4 cores, and a bad line came after the trips before it.
- A file that's linked, replaced, emptied or added to while it's read, the program's output as its
  input, a full disk and closed streams.
- `play` in a real terminal: serving, the bumper, the speed's limits, resizing and quitting.

### For the owner to decide
Each of these follows the rules as they're written, but could hurt a user.

1. **Two short lines that match are no twitch.** This is the open question in NOTES.md. Under
   `--debounce 0.05`, `east 2 15`, `west 0.03 120`, `west 0.03 119`, `east 2 15` loses no soup.
   Change the 119 to 120, and the raw robot loses 605.2 mL and stops 8 cm short. If you meant each
   line to be judged by itself, that breaks "a twitch's heading and speed never affect either robot".
2. **A stick whose speed wavers is ignored altogether, with no warning.** Take `east 0.02 40` and
   `east 0.02 41` in turn for 10 s. That goes 4.05 m and loses 85.9 mL. With `--debounce 0.05` it's
   all twitches, so it's reported as a clean trip of 0.00 m. Nothing says how much was ignored.
3. **`--limit best` is slow on a long, calm trip that spills late,** as README.md warns. Repeat
   `east 3 5`, `wait 1`, `west 3 5`, `wait 1`, and end with `east 1 120`. A day of that takes 15 s,
   and a week takes 82 s, against 0.5 s with no limit.
4. **Five million lines with `--debounce` can take more than "a second or two".** In 20,000 trips
   they took 0.09 s, but 4.6 s with `--limit best`. One 14-hour trip took 0.2 s, but 11 s with
   `--limit best`. One trip of a billion ticks took 8 s with no limit.
5. **Lines that end in a bare CR are one line.** That's usually a bad line, but a `#` hides all that
   follows it: `# log\reast 1\rnorth 1\r` gives 0 trips and exits with 0.
6. **A log that changes as it's read can give a partial or mixed answer, with exit code 0.** Lines
   that were added after the start were left out, and a file that was written over in place gave
   some trips from each version. One that shrinks does fail, but says only "it's busy".
