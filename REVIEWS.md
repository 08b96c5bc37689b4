# Reviews

## 2027-01-06, of e9f5479
**No bug found.**

### What I tried
- A separate tick-by-tick model, against 69,818 random trips in 3,000 runs of `drive`, over bowls,
  tunings, `--limit N`, `--limit best` and `--debounce`. Every spot, time, loss, slosh, limit, chart
  and total matched. So did the losses of 60,000 toured trips, between their reports and their CSV.
- Odd times, speeds and options, comments, tabs, CR LF, a byte-order mark, a 300 MB line, and trips
  of 2^30 ticks, which is the longest that a convoy takes.
- Input dribbled through pipes and sockets, or typed at a terminal. Each trip was reported as it
  ended, on 1, 2 and 4 cores, and a bad line came after the trips before it.
- A file that's linked, replaced, emptied or added to while it's read, the program's output as its
  input, a full disk and closed streams.
- `play` in a real terminal: serving, the bumper, the speed's limits, resizing and quitting.

### For the owner to decide
Each of these follows the rules as they're written, but could hurt a user.

1. **Two short lines that match are no twitch.** This is the open question in NOTES.md. Under
   `--debounce 0.05`, `east 2 15`, `west 0.03 120`, `west 0.03 119`, `east 2 15` loses no soup.
   Change the 119 to 120, and the raw robot loses 605.2 mL and stops 8 cm short. If you meant each
   line to be judged by itself, that breaks "a twitch's heading and speed never affect either robot".
2. **A stick whose speed wavers is ignored altogether, with no warning.** Take `east 0.02 40` and
   `east 0.02 41` in turn for 10 s. That goes 4.05 m and loses 85.9 mL. With `--debounce 0.05` it's
   all twitches, so it's reported as a clean trip of 0.00 m. Nothing says how much was ignored.
3. **`--limit best` is slow on a long, calm trip that spills late,** as README.md warns. Repeat
   `east 3 5`, `wait 1`, `west 3 5`, `wait 1`, and end with `east 1 120`. A day of that takes 15 s,
   and a week takes 82 s, against 0.5 s with no limit.
4. **Five million lines with `--debounce` can take more than "a second or two".** In 20,000 trips
   they took 0.09 s, but 4.6 s with `--limit best`. One 14-hour trip took 0.2 s, but 11 s with
   `--limit best`. One trip of a billion ticks took 8 s with no limit.
5. **Lines that end in a bare CR are one line.** That's usually a bad line, but a `#` hides all that
   follows it: `# log\reast 1\rnorth 1\r` gives 0 trips and exits with 0.
6. **A log that changes as it's read can give a partial or mixed answer, with exit code 0.** Lines
   that were added after the start were left out, and a file that was written over in place gave
   some trips from each version. One that shrinks does fail, but says only "it's busy".

## 2027-01-06, of e5ec942
**No bug found.** I looked where the review above didn't. The code is the same, so its six points
still stand.

### What I tried
- Every cell of 4 million rows of CSV, from 4,847 random trips, against a separate model, over
  bowls, tunings, `--limit N` and `--debounce`. All matched, as did the tick at which each trip ends.
- Another processor. Six runs of `drive` and `tour` under Valgrind, which has no AVX-512, printed
  the same bytes. So did a log of 60,000 lines that was respaced to miss the quick parser.
- A tuned shaper in each bowl. One change of speed leaves under 0.04% of its wave, and driving back
  and forth 100 times, with moves of 0.01 to 1.99 s, leaves at most 0.88 mm.
- Tours of 400 trips, traced through the room from their CSV. Both robots reach the table that's
  named, and the shaped one keeps 40 cm from the tables, even with `--bowl tureen --tuning 200`.
- Extreme seeds, repeated and misplaced options, FIFOs, a folder, UTF-16, a file that's partly read
  already, pipes that don't block, and a run that's stopped and resumed as it reads.
- A reader that stalls after 500 MB of a tour: memory stayed under 10 MB. Five million lines that
  are one-tick trips, take no time or each have a comment took about half a second at most.
- `play` with held, mashed, pasted and split keys, Ctrl-C, Ctrl-Z, signals, and terminals from 1 by 1
  to 1,000 by 300. It always printed its totals and gave the terminal back.

### For the owner to decide
Each of these looks deliberate, or follows the rules as they're written, but could mislead a user.

1. **Under `--debounce`, a wavering stick can send the robots the wrong way, for any length of
   time.** This is a worse case of point 2 above. Take `east 1 120`, and then `west 0.02 40` and
   `west 0.02 41` in turn for 10 s. That stops 2.85 m west. With `--debounce 0.05` it stops 13.20 m
   east, with no warning.
2. **After a spill, the charts' legend is no longer true.** It says that "█ is a wave up to the
   rim", but the bars keep the scale of a full bowl, which neither README.md nor NOTES.md says. On
   `east 10 120`, the raw robot's 28th bar is █ for a wave of 20.6 mm, when the rim is 52.6 mm above
   the soup.
3. **"Slosh left" can be more than the dish could hold.** A spill leaves the wave alone, and
   README.md warns of that only for the losses. On `east 0.27`, the raw robot has 102.39 mm of slosh
   left, in a bowl that's 60 mm tall, and loses 78% of its soup. On `east 0.27 120` it loses every
   drop. This flatters the shaper, since it's mostly the raw robot that spills.
4. **In `play`, soup that's never delivered can count as a clean trip.** Slow to 10 cm/s, drive east
   for 0.3 s and quit. The totals give each robot one clean trip, though no table was served.
5. **A log that's cut short within a number passes for a whole one,** since the last line needs no
   line end. `east 1 120` loses the raw robot 932.0 mL. Cut to `east 1 12`, it's a clean trip.
6. **A very long wait is slow, though nothing happens in it.** `east 1` and then ten weeks,
   `wait 6048000`, takes 7 s. With a year, `wait 31536000`, it takes 39 s, and a trip may last 37.
