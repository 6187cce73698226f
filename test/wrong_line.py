#!/usr/bin/env python3
"""Runs the built program, $PROGRAM, on the largest logs whose near misses have to be found.

Each has 40 sightings to +- 10m in two years, one of them an hour off, and 900 quiet lines.
"""
import datetime
import os
import random
import subprocess
from fractions import Fraction

DAY = 86_400
HOUR = 3600


def at(seconds):
    return datetime.datetime(2025, 1, 1, 12) + datetime.timedelta(seconds=seconds)


def check(seed):
    draw = random.Random(seed)
    period = draw.choice([DAY // 2, DAY, 10 * DAY, draw.randrange(DAY // 2, 10 * DAY)])
    last = 730 * DAY // period

    # A long first gap is the most work.
    cycles = [0] + sorted(draw.sample(range(draw.choice([1, last // 3]), last), 39))
    wrong = draw.choice([0, 1, 39, draw.randrange(40)])
    times = [cycle * period + draw.randint(-300, 300) for cycle in cycles]
    times[wrong] += draw.choice([-HOUR, HOUR])
    lines = [f"seen {at(time)} +- 10m" for time in times]
    wrong_line = lines[wrong]
    length = draw.choice([60, HOUR, 8 * HOUR])
    for _ in range(900):
        start = draw.randrange(last) * period + draw.randrange(1, period - length)
        lines.append(f"quiet {at(start)} to {at(start + length)}")

    draw.shuffle(lines)
    lines = ["zone UTC", "period 12h to 10d"] + lines
    command = [os.environ["PROGRAM"], "-", "--now", "2027-01-07T12:00:00Z"]
    ran = subprocess.run(command, input="\n".join(lines), text=True, capture_output=True)
    parts = ran.stdout.split("\n\n")
    assert ran.returncode == 1 and parts[1].startswith("Leaving out"), (seed, ran)
    assert "upcoming windows" in parts[3], (seed, ran)

    first = cycles[1 if wrong == 0 else 0]
    numbers = ["-" if index == wrong else str(cycle - first) for index, cycle in enumerate(cycles)]
    rows = [row.split() for row in parts[2].splitlines()[1:]]

    # A quiet stretch can cut one numbering into several rows.
    days = Fraction(period, DAY)
    rows = [row for row in rows if Fraction(row[-43]) <= days <= Fraction(row[-41])]
    [row] = [row for row in rows if row[-40:] == numbers]
    assert int(row[1]) == lines.index(wrong_line) + 1, (seed, row)


for seed in range(30):
    check(seed)
