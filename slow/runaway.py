#!/usr/bin/env python3
"""Checks that no log of up to 1,000 lines takes more than a minute or 1 GB.

    stet build -o tmp/eclipses && slow/runaway.py tmp/eclipses [KIND...]

Each kind of log is costly in its own way. It's scaled up until the program gives up, and then the
search closes in on that point, since the dearest runs are on either side of it. That's done again
with --doubt, to find where it gives up on near misses. This needs Linux.
"""
import datetime
import os
import random
import signal
import subprocess
import sys
import tempfile
import time

MAX_SECONDS = 60
MAX_MB = 1000


def at(seconds):
    moment = datetime.datetime(2025, 1, 12, 22, 44) + datetime.timedelta(seconds=seconds)
    return moment.isoformat(" ", "milliseconds")


def length(seconds):
    return f"{max(1, round(seconds * 1000))}ms"


def period(shortest, longest=8_640_000):
    return [f"period {length(shortest)} to {length(longest)}"]


def seen(second, margin=0):
    return [f"seen {at(second)} +- {round(margin * 1000)}ms"]


def series(count, gap, margin=lambda index: 0):
    return [seen(index * gap, margin(index))[0] for index in range(count)]


def looks(count, seconds, seed=1):
    starts = random.Random(seed).sample(range(10_000, 55_000_000), count)
    return [f"quiet {at(start)} to {at(start + seconds)}" for start in starts]


def windows(count, seconds=28_800, start=62_800_000):
    return [f"window {at(start)} to {at(start + seconds)}"] * min(count, 990)


def alike(seconds, vague):
    """3 ** vague candidates, which differ only in their cycle numbers."""
    return period(seconds, seconds) + seen(0) * (vague + 2) + seen(seconds, seconds) * vague


def long_numbers(count):
    """Nearly 100,000 candidates, each with that many cycle numbers of 10 digits."""
    return period(25.3, 25.301) + ["seen 0001-01-01 00:00 +- 0s"] + seen(0) * count


def drawn(seed, scale):
    """A star's true log, of a random shape."""
    draw = random.Random(seed)
    truth = draw.randrange(20_000, 800_000)
    margin = draw.choice([0, 1, 60, 3600])
    lines = period(truth / scale, truth * draw.choice([1, 10]))
    for _ in range(draw.choice([1, 2, 3, 6, 40, 400])):
        lines += seen(truth * draw.randrange(55_000_000 // truth), margin * draw.random())
    for _ in range(draw.choice([0, 5, 500])):
        start = truth * (draw.randrange(55_000_000 // truth) + draw.uniform(0.1, 0.8))
        lines.append(f"quiet {at(start)} to {at(start + 0.002 + truth / scale / 300)}")
    return lines, draw.choice([1, 30, 3650])


def blurred(seed, scale):
    """A star's true log, whose usual timing may be too vague to tell sharp candidates apart."""
    draw = random.Random(seed)
    truth = draw.choice([600, 900, 3600])
    last = 55_000_000 // truth
    lines = period(truth / (1 + scale / last), truth)
    lines += seen(0) + seen(truth * last, draw.choice([0, 0.001]))
    margin = truth * draw.uniform(0.45, 0.7)
    for _ in range(draw.choice([2, 3])):
        lines += seen(truth * draw.randrange(1, last), margin)
    return lines, draw.choice([3, 30, 365])


# No period fits with this line, so all that fits without it is a near miss.
BLOCK = [f"quiet {at(-2e7)} to {at(-1e7)}"]

TWO = seen(0, 10) + seen(55_991_880, 5)

# Each takes a scale, and gives the log's lines and the number of nights.
KINDS = {
    "two-sightings": lambda n: (period(86_400 / n) + TWO, 30),
    "late-cut": lambda n: (period(86_400 / n) + seen(0) + seen(5e7) + seen(5.1e7 + 1), 1),
    "vague": lambda n: (period(864_000 / n) + series(12, 4_954_670, lambda i: 3600), 30),
    "long-rows": lambda n: (period(50_000 / n) + series(998, 50_000), 0),
    "long-list": lambda n: (period(500_000 / n) + series(100, 500_000) + windows(3, 200), 0),
    "long-numbers": lambda n: (long_numbers(min(n, 990)) + windows(2, 1000), 0),
    "many-bounds": lambda n: (
        period(50_000 / n) + series(998, 50_000, lambda i: 1 + (i - 500) ** 2 / 80_000), 30),
    "many-looks": lambda n: (period(864_000 / n) + seen(0, 10) + looks(997, 600), 30),
    "many-regions": lambda n: (period(4_000_000 / n) + seen(0, 1800) + looks(997, 60), 365),
    "idle-looks": lambda n: (period(864_000 / n) + TWO + looks(996, 0.001), 3650),
    "both-halves": lambda n: (period(3000) + TWO + looks(700, 0.001) + windows(min(n, 290)), 0),
    "many-nights": lambda n: (period(3600) + TWO, 30 * n),
    "wide": lambda n: (period(86_400) + seen(0, 600), 30 * n),
    "far-window": lambda n: (period(8_000_000 / n) + seen(0, 600) + windows(1, 60, 2e11), 0),
    "ties": lambda n: (period(600) + TWO + windows(n), 0),
    "fast-lone": lambda n: (alike(10 / n, 0), 2),
    "fast-alike": lambda n: (alike(10 / n, 1), 3),
    "slow-alike": lambda n: (alike(86_400, 10), n),
    "never-dims": lambda n: (alike(86_400, 10) + ["nightly 01:00 to 02:00"], n),
    "vague-future": lambda n: (
        period(1e8, 1e8) + series(997, 0.001, lambda i: 4e7 - i) + ["nightly 01:00 to 02:00"],
        30 * n),
    "many-misses": lambda n: (period(864_000 / n) + TWO + seen(30_000_000, 10), 30),
    "long-misses": lambda n: (
        period(500_000 / n) + series(60, 500_000) + seen(0.001) + windows(3, 200), 0),
    "blocked": lambda n: (period(86_400 / n) + TWO + BLOCK, 30),
    "blocked-numbers": lambda n: (long_numbers(min(n, 990)) + BLOCK + windows(2, 1000), 0),
    "blocked-vague": lambda n: (alike(86_400, min(n, 20)) + BLOCK, 30),
    "blocked-looks": lambda n: (period(864_000 / n) + TWO + looks(995, 0.001) + BLOCK, 3650),
    "each-a-miss": lambda n: (period(864_000 / n) + looks(996, 1) + seen(0) + seen(1), 1),
    "late-split": lambda n: (period(864_000 / n) + seen(0) * 20 + seen(5e7), 1),
    "last-look": lambda n: (
        period(864_000 / n) + seen(0) + [f"quiet {at(5e7)} to {at(5e7 + 1)}"] * 997, 1),
    "bent-offsets": lambda n: (
        period(50_000 / n) + series(200, 50_000, lambda i: 1 + (i - 100) ** 2 / 3000), 0),
    **{f"drawn-{seed}": lambda n, seed=seed: drawn(seed, n) for seed in range(12)},
    **{f"blurred-{seed}": lambda n, seed=seed: blurred(seed, n) for seed in range(8)},
}


def resident_mb(pid):
    with open(f"/proc/{pid}/statm") as statm:
        return int(statm.read().split()[1]) * os.sysconf("SC_PAGE_SIZE") // 10**6


def run(program, kind, scale, options):
    """Returns whether it gave up, the seconds that it took, and its peak memory."""
    lines, nights = KINDS[kind](scale)
    assert len(lines) < 1000
    with tempfile.TemporaryFile("w+") as log, tempfile.TemporaryFile("w+") as out:
        log.write("\n".join(["zone UTC"] + lines))
        log.seek(0)
        command = [program, "-", "--now", "2027-01-07T12:00:00Z", "--nights", str(nights)]
        command += options
        start = time.monotonic()
        child = subprocess.Popen(command, stdin=log, stdout=out, stderr=subprocess.DEVNULL)
        while not (ended := os.wait4(child.pid, os.WNOHANG))[0]:
            if time.monotonic() - start > MAX_SECONDS or resident_mb(child.pid) > MAX_MB:
                os.kill(child.pid, signal.SIGKILL)
            time.sleep(0.02)

        seconds, mb = time.monotonic() - start, ended[2].ru_maxrss * 1024 // 10**6
        code = os.waitstatus_to_exitcode(ended[1])
        if code not in (0, 1, 3) or mb > MAX_MB:
            sys.exit(f"FAILED {kind} {options} at {scale}: exit {code}, {seconds:.0f} s, {mb} MB")

        out.seek(0)
        return code == 3 or any(line.startswith("There's too much") for line in out), seconds, mb


def check(program, kind, options):
    answered, refused, scale, runs = 0, None, 1, []
    while answered < scale <= 10**9 and (refused is None or refused > answered * 1.15):
        runs.append(run(program, kind, scale, options))
        if runs[-1][0]:
            refused = scale
        else:
            answered = scale
        scale = scale * 4 if refused is None else (answered + refused) // 2
        if refused is None and KINDS[kind](scale) == KINDS[kind](answered):
            break

    seconds, mb = max(each[1] for each in runs), max(each[2] for each in runs)
    name = " ".join([kind] + options)
    print(f"{name}: answered to scale {answered}, at most {seconds:.0f} s and {mb} MB", flush=True)
    return answered


for name in sys.argv[2:] or KINDS:
    largest = check(sys.argv[1], name, [])
    check(sys.argv[1], name, ["--doubt"])

    # The dearest list and advice, with a search for near misses between them.
    _, seconds, mb = run(sys.argv[1], name, max(largest, 1), ["--doubt"])
    print(f"{name} --doubt at scale {largest}: {seconds:.0f} s and {mb} MB", flush=True)
