#!/usr/bin/env python3
"""Compares the built program, $PROGRAM, with the single-sine formulas in their textbook form,
and with a plain reading of the rules for --limits and --summary."""
import collections
import datetime
import math
import os
import random
import re
import subprocess

SLACK = 1e-6  # The model adds up floats.


def textbook_heat(low, high, base, cutoff):
    mean, amplitude = (low + high) / 2, (high - low) / 2
    if high <= base:
        return 0
    if low >= cutoff:
        return cutoff - base
    if base <= low and high <= cutoff:
        return mean - base
    start = math.asin((base - mean) / amplitude) if low < base else -math.pi / 2
    end = math.asin((cutoff - mean) / amplitude) if high > cutoff else math.pi / 2
    between = (mean - base) * (end - start) + amplitude * (math.cos(start) - math.cos(end))
    return (between + (cutoff - base) * (math.pi / 2 - end)) / math.pi


def check_figure(cell, lower, upper):
    shown = [float(number) for number in cell.split(" to ")]
    assert lower - 0.01 - SLACK < shown[0] <= lower + SLACK, (cell, lower)
    if upper - lower > SLACK:
        assert upper - SLACK <= shown[-1] < upper + 0.01 + SLACK, (cell, upper)
    else:
        assert len(shown) == 1, cell


def check_season(rng, base, cutoff, coldest, warmest):
    rows, expected, lower, upper = [], [], 0, 0
    for offset in range(250):
        date = datetime.date(2027, 10, 1) + datetime.timedelta(offset)
        low, high = sorted(rng.randrange(coldest * 10 + 1, warmest * 10) / 10 for _ in range(2))
        cells, coolest, hottest = rng.choices(
            [
                (f"{low},{high}", (low, high), (low, high)),
                (f"{low},", (low, low), (low, warmest)),
                (f"-9999,{high}", (coldest, high), (high, high)),
                (None, (coldest, coldest), (warmest, warmest)),
            ],
            weights=[30, 1, 1, 1],
        )[0]
        if cells:
            rows.append(f"{date},{cells}")
        day = (textbook_heat(*coolest, base, cutoff), textbook_heat(*hottest, base, cutoff))
        lower, upper = lower + day[0], upper + day[1]
        expected.append((str(date), day, (lower, upper)))

    rng.shuffle(rows)
    options = (
        f"--base {base} --cutoff {cutoff} --coldest {coldest} --warmest {warmest} "
        f"--from {expected[0][0]} --to {expected[-1][0]} --stage a={lower - 0.01:.3f} "
        f"--stage b={lower + 0.01:.3f} --stage c={upper - 0.01:.3f} --stage d={upper + 0.01:.3f}"
    )
    output = subprocess.check_output(
        [os.environ["PROGRAM"], "-", *options.split()],
        input="\n".join(["date,low,high", *rows]),
        text=True,
    )
    _, days, _, stages = [
        [re.split(" {2,}", line) for line in section.splitlines()[1:]]
        for section in output.split("\n\n")
    ]
    assert len(days) == len(expected)
    for cells, (date, day, total) in zip(days, expected):
        assert cells[0] == date
        check_figure(cells[3], *day)
        check_figure(cells[4], *total)
    verdicts = [cells[2].split()[0] for cells in stages]
    assert verdicts == ["reached", "possible,", "possible,", "not"], stages


# `first` and `last` are as they're written, and `low` and `high` are (minimum, maximum).
Row = collections.namedtuple("Row", "first last low high")


def draw_rows(rng, dates, coldest, warmest):
    dated = sorted(rng.sample(dates, 30))
    yearly = sorted(rng.sample(sorted({date[5:] for date in dates}), 16))
    if rng.random() < 0.5:
        yearly = yearly[1:] + yearly[:1]  # The last row runs over New Year.
    ends, rows = dated + yearly, []
    for first, last in zip(ends[::2], ends[1::2]):
        least, *middle, most = sorted(rng.randint(coldest, warmest) for _ in range(4))
        rng.shuffle(middle)
        rows.append(Row(first, last, (least, middle[0]), (middle[1], most)))
    rng.shuffle(rows)
    return rows


def row_for(rows, date):
    """Gives the row that covers the date, and its line."""
    for day in (date, date[5:]):
        for line, row in enumerate(rows, 2):
            tests = (row.first <= day, day <= row.last)
            if len(row.first) == len(day) and (any if row.last < row.first else all)(tests):
                return row, line
    return None, None


def expected_day(low, high, row, line, usual_note):
    """Gives the day's note, and the ranges of its low and its high if it uses the row."""
    notes = usual_note.split("; ") if usual_note else []
    if row is None:
        return usual_note, None
    for reading, (least, most) in ((low, row.low), (high, row.high)):
        if reading is not None and not least <= reading <= most:
            return "; ".join([*notes, f"outside limits line {line}"]), None
    if low is not None and high is not None:
        return usual_note, None

    if low is not None:
        lows, highs = (low, low), (max(low, row.high[0]), row.high[1])
    elif high is not None:
        lows, highs = (row.low[0], min(high, row.low[1])), (high, high)
    else:
        lows, highs = row.low, row.high
    ranges = " and ".join(
        f"{name} {least:.1f} to {most:.1f}"
        for name, reading, (least, most) in (("low", low, lows), ("high", high, highs))
        if reading is None
    )
    others = [note for note in notes[1:] if not note.endswith("instead")]
    return "; ".join([notes[0], f"{ranges} by limits line {line}", *others]), (lows, highs)


def usual_ranges(low, high, coldest, warmest):
    if low is None and high is None:
        return (coldest, warmest), (coldest, warmest)
    if high is None:
        return (low, low), (low, warmest if low < warmest else 140)
    if low is None:
        return (coldest if high > coldest else -90, high), (high, high)
    return (low, low), (high, high)


def run(arguments):
    return subprocess.check_output([os.environ["PROGRAM"], *arguments.split()], text=True)


def read_report(arguments):
    """Gives each day's heat, total and note, and the lines that sum them up."""
    _, days, summary = [section.splitlines() for section in run(arguments).split("\n\n")]
    return [(re.split(" {2,}", line) + [""])[3:6] for line in days[1:]], summary


def check_limits(rng, base, cutoff, coldest, warmest):
    dates = [str(datetime.date(2027, 10, 1) + datetime.timedelta(at)) for at in range(600)]
    rows = draw_rows(rng, dates, coldest, warmest)
    with open("limits.csv", "w") as file:
        print("from,to,low_min,low_max,high_min,high_max", file=file)
        for row in rows:
            print(row.first, row.last, *row.low, *row.high, sep=",", file=file)

    # Readings are whole degrees, so they often land on a limit, and some aren't plausible.
    readings = []
    with open("weather.csv", "w") as file:
        print("date,low,high", file=file)
        for date in dates:
            pair = sorted(rng.randint(coldest - 2, warmest + 2) for _ in range(2))
            pair = [rng.choice([reading, None]) for reading in pair]
            readings.append(pair)
            cells = [rng.choice(["", "M"]) if reading is None else reading for reading in pair]
            if cells != ["", ""] or rng.random() < 0.5:
                print(date, *cells, sep=",", file=file)

    arguments = (
        f"weather.csv --base {base} --cutoff {cutoff} --coldest {coldest} --warmest {warmest} "
        f"--from {dates[0]} --to {dates[-1]}"
    )
    usual_days, usual_summary = read_report(arguments)
    days, summary = read_report(f"{arguments} --limits limits.csv")
    assert len(days) == len(usual_days) == len(dates)

    lower = upper = outside = 0
    for date, (low, high), usual, (heat, total, note) in zip(dates, readings, usual_days, days):
        expected_note, ranges = expected_day(low, high, *row_for(rows, date), usual[2])
        assert note == expected_note, (date, note, expected_note)
        outside += "outside limits" in note
        if ranges is None:
            assert heat == usual[0], date
            ranges = usual_ranges(low, high, coldest, warmest)
        day = [textbook_heat(*wave, base, cutoff) for wave in zip(*ranges)]
        lower, upper = lower + day[0], upper + day[1]
        check_figure(heat, *day)
        check_figure(total, lower, upper)

    warning = f"Warning: {outside} days have a reading outside the limits, which may be too tight."
    total_line = re.sub(r"[\d.]+ to [\d.]+", total, usual_summary[0])
    assert summary == [total_line, *usual_summary[1:], warning], summary


def farthest_warning(rows, coldest, warmest):
    """Gives a line for the table's first reading that no other is farther outside than, if any."""
    lines, farthest = [], 0
    for row in rows:
        date, low, high, *_ = row.split()
        for name, cell in (("low", low), ("high", high)):
            distance = 0 if cell == "?" else max(coldest - float(cell), float(cell) - warmest)
            if distance > farthest:
                farthest = distance
                lines = [
                    "Warning: the reading farthest outside the plausible range is "
                    f"the {name} of {cell} on {date}."
                ]
    return lines


def expected_short_report(full, coldest, warmest):
    """Cuts the table out of a full report, and warns of the notes that mustn't be lost."""
    heading, table, total, *stages = full.removesuffix("\n").split("\n\n")
    rows = table.splitlines()[1:]
    added = farthest_warning(rows, coldest, warmest)
    for row in rows:
        if found := re.search(r"(low|high) missing; (taken to be .*? instead)", row):
            added.append(f"Warning: the missing {found[1]} on {row[:10]} was {found[2]}.")
    for note, warning in (
        ("by limits", "missing reading that was taken to be within the limits for its date instead"),
        (r"line \d+: ", "suspect reading, which was treated as missing"),
    ):
        if count := sum(bool(re.search(note, row)) for row in rows):
            added.append(f"Warning: {count} {'day has' if count == 1 else 'days have'} a {warning}.")
    if added:
        added.append("Run without --summary to see each day's note.")
    return "\n\n".join([heading, "\n".join([total, *added]), *stages]) + "\n"


def check_summary(rng, lows, highs):
    # Seasons are short, so that many have just one thing to warn of, or none.
    dates = [f"2026-05-{day:02}" for day in range(1, rng.randint(2, 7))]
    with open("weather.csv", "w") as file:
        print("date,low,high", file=file)
        for date in ["2026-04-30", *dates]:
            if rng.random() < 0.8:
                print(date, rng.choice(lows), rng.choice(highs), sep=",", file=file)
    with open("limits.csv", "w") as file:
        print("from,to,low_min,low_max,high_min,high_max\n05-02,05-04,2,18,14,30", file=file)

    options = ["weather.csv", "--base 10", "--cutoff 30", "--coldest 2", "--warmest 30"]
    options += [f"--from {dates[0]}", f"--to {dates[-1]}", rng.choice(["", "--limits limits.csv"])]
    options += [f"--stage {name}={rng.randint(1, 50)}" for name in "abc"[: rng.randint(0, 3)]]
    full = run(" ".join(options))
    options.insert(rng.randint(0, len(options)), "--summary")
    short = run(" ".join(options))
    assert short == expected_short_report(full, coldest=2, warmest=30), (full, short)


USUAL_CELLS = ["", "", "M", 1, 2, 12, 12, 20, 20, 30, 36]
WILD_CELLS = ["", -9999, -90, -4, 1.5, 12, 30.5, 36, 122]  # These often tie for the farthest.

for seed in range(400):
    check_summary(random.Random(seed), lows=USUAL_CELLS[:-2], highs=USUAL_CELLS)
    check_summary(random.Random(seed), lows=WILD_CELLS, highs=WILD_CELLS)

for seed in range(25):
    check_season(random.Random(seed), base=10, cutoff=30, coldest=-5, warmest=42)
    check_season(random.Random(seed), base=50, cutoff=86, coldest=25, warmest=108)
    check_limits(random.Random(seed), base=10, cutoff=30, coldest=2, warmest=35)
    check_limits(random.Random(seed), base=10, cutoff=16, coldest=8, warmest=18)
