#!/usr/bin/env python3
"""Checks long runs against digests of what the program printed before it was tuned.

That version made every trip a tick at a time, on one core. These runs are long enough that all of
the cores take part, and that hundreds of trips are too close for a convoy to call. Where the
wording or the layout has changed since, that output was edited to match before it was digested.
"""
import hashlib
import os
import subprocess

HEADINGS = "north northeast east southeast south southwest west northwest".split()
state = 1


def between(low, high):
    global state
    state = (state * 6364136223846793005 + 1442695040888963407) % 2**64
    return low + (state >> 33) % (high - low + 1)


def move():
    seconds = between(1, 30) / 100
    if between(1, 7) == 1:
        return f"wait {seconds}\n"
    return f"{HEADINGS[between(0, 7)]} {seconds} {between(10, 90)}\n"


def write_log(name, trips):
    with open(name, "w") as log:
        for _ in range(trips):
            log.write("".join(move() for _ in range(between(100, 400))) + "serve\n")


write_log("long", 2000)
write_log("short", 50)

RUNS = {
    "tour --trips 200000 --print totals": "d38efdc8f3e2f323",
    "tour --trips 200000": "53f6773dceb0434c",
    "tour --trips 30000 --seed 2 --bowl cup --tuning 50": "f00fdb745d14c16e",
    "tour --trips 30000 --seed 3 --bowl tureen --tuning 200": "8f696093ca216b09",
    "tour --trips 1000 --print ticks": "895a7eeeed9c2b85",
    "drive long": "1eb82c64a3296033",
    "drive long --bowl cup --tuning 90": "0316d52248d5a700",
    "drive long --bowl tureen": "6fc9cfeefb744ebd",
    "drive short --print ticks": "2cc9d62230d34acc",
}


def check(arguments, expected, **options):
    command = [os.environ["PROGRAM"], *arguments.split()]
    output = subprocess.run(command, stdout=subprocess.PIPE, check=True, **options).stdout
    digest = hashlib.sha256(output).hexdigest()[:16]
    assert digest == expected, (arguments, digest)


for arguments, expected in RUNS.items():
    check(arguments, expected)

# A pipe cuts the log into other batches, and one core takes them in turn.
with open("long", "rb") as log:
    check("drive", RUNS["drive long"], input=log.read())
check("drive long", RUNS["drive long"], env={**os.environ, "STET_CORES": "1"})
