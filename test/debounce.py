#!/usr/bin/env python3
"""Checks the built program's --debounce against logs that are cleaned here, at a real size."""
import os
import random
import subprocess

HEADINGS = "north northeast east southeast south southwest west northwest".split()
STICKS = [f"{heading} {{}} {speed}\n" for heading in HEADINGS for speed in (5, 20, 60)]
WAIT = "wait {}\n"
rng = random.Random(1)


def trip(moves):
    """Returns a trip's lines, with each move split in two, and the same trip cleaned."""
    twitchy, cleaned, stick, held = "", "", None, WAIT
    for left in reversed(range(moves)):
        stick = rng.choice([other for other in STICKS + [WAIT] * 6 if other != stick])
        ticks = rng.randint(1, 12)
        first = rng.randint(0, ticks)
        twitchy += stick.format(first / 100) + stick.format((ticks - first) / 100)
        if ticks >= 5 or (stick == WAIT and left == 0):
            held = stick
        cleaned += held.format(ticks / 100)
    return twitchy, cleaned


def run(arguments, moves):
    command = [os.environ["PROGRAM"], "drive", *arguments.split()]
    options = {"stdout": subprocess.PIPE, "encoding": "utf-8", "check": True, "timeout": 10}
    return subprocess.run(command, input=moves, **options).stdout


def check(arguments, trips, between="serve\n"):
    twitchy, cleaned = (between.join(log) for log in zip(*trips))
    before, after = run(f"{arguments} --debounce 0.05", twitchy).split(
        "Twitches under 0.05 s are ignored.\n"
    )
    assert before + after == run(arguments, cleaned), (arguments, between)


trips = [trip(moves) for moves in range(1, 251)]
check("--limit 17 --bowl cup", trips * 4)
check("--limit best", trips * 4)

# Five million lines, in 20,000 trips and then in one, where a steady wait keeps the parts apart.
check("", trips * 80)
check("", trips * 80, between="wait 0.05\n")
