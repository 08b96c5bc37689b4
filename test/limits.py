#!/usr/bin/env python3
"""Checks the built program's best limits against every fixed one, and runs them at a real size."""
import os
import re
import subprocess
import threading

PROGRAM = os.environ["PROGRAM"]
ROW = re.compile(r"^  (?:raw   |shaped) ([ \d.]+ s +([\d,.]+) mL +(?:[\d.]+ mm|no soup)) *(.*)$", re.M)


def run(arguments, moves=""):
    command = [PROGRAM, *arguments.split()]
    options = {"stdout": subprocess.PIPE, "encoding": "utf-8", "check": True, "timeout": 20}
    return subprocess.run(command, input=moves, **options).stdout


def titles(output):
    return re.findall(r"^Trip .*", output, re.M)


# The fixed limits go through the convoys, and the best ones through the plain code.
for setup in ("", "--bowl cup --tuning 70"):
    tour = f"tour --trips 1000 {setup}"
    outputs = {"none": run(tour)}
    outputs.update({f"{n} cm/s": run(f"{tour} --limit {n}") for n in range(120, 0, -1)})
    best = run(f"{tour} --limit best")
    assert all(titles(output) == titles(best) for output in outputs.values())

    rows = {limit: ROW.findall(output) for limit, output in outputs.items()}
    assert len(ROW.findall(best)) == 2000
    for at, (figures, _, shown) in enumerate(ROW.findall(best)):
        highest = next((limit for limit in rows if rows[limit][at][1] == "0.0"), "1 cm/s")
        assert (shown, figures) == (highest, rows[highest][at][0]), (setup, at, shown, highest)

# A million ticks in one move, and a hundred thousand moves in one trip.
assert "stop 12000.00 m east and 0.00 m north" in run("drive --limit best", "east 10000 120")
zigzag = "north 0.07 100\nwest 0.03 50\n" * 50_000
for limit in ("1", "best"):
    assert "stop 750.00 m west and 3500.00 m north" in run(f"drive --limit {limit}", zigzag)

# Trips are reported while the pipe is still open, even once all of the cores have been started.
pipes = {"stdin": subprocess.PIPE, "stdout": subprocess.PIPE, "encoding": "utf-8"}
with subprocess.Popen([PROGRAM, "drive", "--limit", "best"], **pipes) as process:
    watchdog = threading.Timer(20, process.kill)
    watchdog.start()
    sent = 0
    try:
        for count in (1, 600, 1):
            process.stdin.write("east 1\nserve\n" * count)
            process.stdin.flush()
            sent += count
            assert any(line.startswith(f"Trip {sent}:") for line in process.stdout), sent
        assert "In all: 602 trips\n" in process.communicate()[0]
    finally:
        watchdog.cancel()
assert process.returncode == 0
