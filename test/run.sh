#!/bin/sh
# Runs millions of ticks through the built program, $PROGRAM. Each run takes well under a second.
set -eu

expect_text() {
  grep -qF -- "$1" out || { echo "expected '$1', but got: $(cat out)"; exit 1; }
}

# Ten million ticks in one move, nearly all of them after the wave has died away.
echo 'east 100000 120' | timeout 10 "$PROGRAM" drive > out
expect_text 'both robots stop 120000.00 m east and 0.00 m north'

# A million moves in one trip, so the shaper and the soup never get a rest.
awk 'BEGIN { for (i = 0; i < 500000; i++) print "north 0.07 100\nwest 0.03 50" }' > moves
timeout 10 "$PROGRAM" drive moves > out
expect_text 'both robots stop 7500.00 m west and 35000.00 m north'

# Some twenty million ticks of generated trips.
timeout 20 "$PROGRAM" tour --trips 20000 --print totals > out
expect_text 'In all: 20,000 trips'
