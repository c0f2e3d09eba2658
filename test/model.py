#!/usr/bin/env python3
"""Compares the built program, $PROGRAM, with the single-sine formulas in their textbook form."""
import datetime
import math
import os
import random
import re
import subprocess

SLACK = 1e-6  # The model adds up floats.


def textbook_heat(low, high, base, cutoff):
    mean, amplitude = (low + high) / 2, (high - low) / 2
    if high <= base:
        return 0
    if low >= cutoff:
        return cutoff - base
    if base <= low and high <= cutoff:
        return mean - base
    start = math.asin((base - mean) / amplitude) if low < base else -math.pi / 2
    end = math.asin((cutoff - mean) / amplitude) if high > cutoff else math.pi / 2
    between = (mean - base) * (end - start) + amplitude * (math.cos(start) - math.cos(end))
    return (between + (cutoff - base) * (math.pi / 2 - end)) / math.pi


def check_figure(cell, lower, upper):
    shown = [float(number) for number in cell.split(" to ")]
    assert lower - 0.01 - SLACK < shown[0] <= lower + SLACK, (cell, lower)
    if upper - lower > SLACK:
        assert upper - SLACK <= shown[-1] < upper + 0.01 + SLACK, (cell, upper)
    else:
        assert len(shown) == 1, cell


def check_season(rng, base, cutoff, coldest, warmest):
    rows, expected, lower, upper = [], [], 0, 0
    for offset in range(250):
        date = datetime.date(2027, 10, 1) + datetime.timedelta(offset)
        low, high = sorted(rng.randrange(coldest * 10 + 1, warmest * 10) / 10 for _ in range(2))
        cells, coolest, hottest = rng.choices(
            [
                (f"{low},{high}", (low, high), (low, high)),
                (f"{low},", (low, low), (low, warmest)),
                (f"-9999,{high}", (coldest, high), (high, high)),
                (None, (coldest, coldest), (warmest, warmest)),
            ],
            weights=[30, 1, 1, 1],
        )[0]
        if cells:
            rows.append(f"{date},{cells}")
        day = (textbook_heat(*coolest, base, cutoff), textbook_heat(*hottest, base, cutoff))
        lower, upper = lower + day[0], upper + day[1]
        expected.append((str(date), day, (lower, upper)))

    rng.shuffle(rows)
    options = (
        f"--base {base} --cutoff {cutoff} --coldest {coldest} --warmest {warmest} "
        f"--from {expected[0][0]} --to {expected[-1][0]} --stage a={lower - 0.01:.3f} "
        f"--stage b={lower + 0.01:.3f} --stage c={upper - 0.01:.3f} --stage d={upper + 0.01:.3f}"
    )
    output = subprocess.check_output(
        [os.environ["PROGRAM"], "-", *options.split()],
        input="\n".join(["date,low,high", *rows]),
        text=True,
    )
    _, days, _, stages = [
        [re.split(" {2,}", line) for line in section.splitlines()[1:]]
        for section in output.split("\n\n")
    ]
    assert len(days) == len(expected)
    for cells, (date, day, total) in zip(days, expected):
        assert cells[0] == date
        check_figure(cells[3], *day)
        check_figure(cells[4], *total)
    verdicts = [cells[2].split()[0] for cells in stages]
    assert verdicts == ["reached", "possible,", "possible,", "not"], stages


for seed in range(25):
    check_season(random.Random(seed), base=10, cutoff=30, coldest=-5, warmest=42)
    check_season(random.Random(seed), base=50, cutoff=86, coldest=25, warmest=108)
