#!/usr/bin/env python3
"""Checks the built program's stream of ticks against a convolution that's worked out here."""
import csv
import math
import os
import random
import subprocess

HEADINGS = "north northeast east southeast south southwest west northwest".split()
BOWLS = {"cup": (0.045, 0.05), "bowl": (0.09, 0.04), "tureen": (0.13, 0.07)}
DAMPING = 0.03


def zvd_kernel(radius, depth):
    """The textbook's shaper, with its leading share rounded to a 256th as the program's is."""
    damped = math.sqrt(1 - DAMPING**2)
    wavenumber = 1.8412 / radius
    omega = math.sqrt(9.81 * wavenumber * math.tanh(wavenumber * depth)) * damped
    share = round(256 / (1 + math.exp(-DAMPING * math.pi / damped))) / 256
    silence = [0] * (round(100 * math.pi / omega) - 1)
    return [share**2, *silence, 2 * share * (1 - share), *silence, (1 - share) ** 2]


rng = random.Random(1)
moves = "".join(
    f"{rng.choice(HEADINGS)} {rng.randint(1, 90) / 100} {rng.randint(1, 120)}\n" for _ in range(300)
)

for bowl, shape in BOWLS.items():
    command = [os.environ["PROGRAM"], "drive", "--bowl", bowl, "--print", "ticks"]
    output = subprocess.run(command, input=moves, stdout=subprocess.PIPE, text=True, check=True)
    rows = list(csv.DictReader(output.stdout.splitlines()))
    assert len(rows) > 10_000
    kernel = zvd_kernel(*shape)
    for axis in ("east", "north"):
        raw = [float(row[f"raw_{axis}"]) for row in rows]
        shaped = [float(row[f"shaped_{axis}"]) for row in rows]
        for tick, actual in enumerate(shaped):
            expected = sum(w * raw[tick - delay] for delay, w in enumerate(kernel[: tick + 1]))
            assert actual == expected, (bowl, axis, tick, actual, expected)
        assert sum(shaped) == sum(raw), (bowl, axis)
