#!/usr/bin/env python3
"""Compares the built program, $PROGRAM, with the single-sine formulas in their textbook form,
and with a plain reading of the rules for --limits and --summary."""
import collections
import datetime
import math
import os
import random
import re
import subprocess

SLACK = 1e-6  # The model adds up floats.

Settings = collections.namedtuple("Settings", "base cutoff coldest warmest")

# `first` and `last` are as they're written, and `low` and `high` are (minimum, maximum).
Row = collections.namedtuple("Row", "first last low high")

# Each part is a list of lines. `days` leaves out its table's header, and `stages` may be empty.
Report = collections.namedtuple("Report", "heading days total stages")


# Writing the files, running the program and reading its report


def csv_text(header, rows):
    return "\n".join([header, *(",".join(map(str, row)) for row in rows)])


def weather_text(rows):
    """Takes a (date, low, high) for each row."""
    return csv_text("date,low,high", rows)


def limits_text(rows):
    cells = [(row.first, row.last, *row.low, *row.high) for row in rows]
    return csv_text("from,to,low_min,low_max,high_min,high_max", cells)


def save(name, text):
    with open(name, "w") as file:
        print(text, file=file)


def dates_from(first, count):
    return [str(datetime.date.fromisoformat(first) + datetime.timedelta(at)) for at in range(count)]


def season_options(settings, dates):
    options = [f"--{name} {degrees}" for name, degrees in settings._asdict().items()]
    return [*options, f"--from {dates[0]}", f"--to {dates[-1]}"]


def run(options, stdin=None):
    arguments = " ".join(options).split()
    return subprocess.check_output([os.environ["PROGRAM"], *arguments], input=stdin, text=True)


def split_report(full):
    sections = [section.split("\n") for section in full.removesuffix("\n").split("\n\n")]
    heading, table, total, stages = sections + [[]] if len(sections) == 3 else sections
    return Report(heading, table[1:], total, stages)


def cells_of(line):
    """Splits a line of a table, and adds an empty cell in case it has no note."""
    return re.split(" {2,}", line) + [""]


# A day's heat


def textbook_heat(low, high, base, cutoff):
    mean, amplitude = (low + high) / 2, (high - low) / 2
    if high <= base:
        return 0
    if low >= cutoff:
        return cutoff - base
    if base <= low and high <= cutoff:
        return mean - base
    start = math.asin((base - mean) / amplitude) if low < base else -math.pi / 2
    end = math.asin((cutoff - mean) / amplitude) if high > cutoff else math.pi / 2
    between = (mean - base) * (end - start) + amplitude * (math.cos(start) - math.cos(end))
    return (between + (cutoff - base) * (math.pi / 2 - end)) / math.pi


def usual_ranges(low, high, settings):
    """Gives the ranges of the day's low and its high, if it uses no row of limits."""
    coldest, warmest = settings.coldest, settings.warmest
    if low is None and high is None:
        return (coldest, warmest), (coldest, warmest)
    if high is None:
        return (low, low), (low, warmest if low < warmest else 140)
    if low is None:
        return (coldest if high > coldest else -90, high), (high, high)
    return (low, low), (high, high)


def heat_bounds(ranges, settings):
    """Gives the heat of the coolest and of the warmest day that those two ranges allow."""
    return [textbook_heat(low, high, settings.base, settings.cutoff) for low, high in zip(*ranges)]


def check_figure(cell, lower, upper):
    shown = [float(number) for number in cell.split(" to ")]
    assert lower - 0.01 - SLACK < shown[0] <= lower + SLACK, (cell, lower)
    if upper - lower > SLACK:
        assert upper - SLACK <= shown[-1] < upper + 0.01 + SLACK, (cell, upper)
    else:
        assert len(shown) == 1, cell


# A season without limits


def check_season(rng, settings):
    dates = dates_from("2027-10-01", 250)
    rows, expected, lower, upper = [], [], 0, 0
    for date in dates:
        tenths = (rng.randrange(settings.coldest * 10 + 1, settings.warmest * 10) for _ in range(2))
        low, high = sorted(reading / 10 for reading in tenths)
        cells, readings = rng.choices(
            [
                ((low, high), (low, high)),
                ((low, ""), (low, None)),
                ((-9999, high), (None, high)),
                (None, (None, None)),
            ],
            weights=[30, 1, 1, 1],
        )[0]
        if cells:
            rows.append((date, *cells))
        day = heat_bounds(usual_ranges(*readings, settings), settings)
        lower, upper = lower + day[0], upper + day[1]
        expected.append((date, day, (lower, upper)))

    rng.shuffle(rows)
    targets = {"a": lower - 0.01, "b": lower + 0.01, "c": upper - 0.01, "d": upper + 0.01}
    stages = [f"--stage {name}={target:.3f}" for name, target in targets.items()]
    report = split_report(run(["-", *season_options(settings, dates), *stages], weather_text(rows)))
    assert len(report.days) == len(expected)
    for cells, (date, day, total) in zip(map(cells_of, report.days), expected):
        assert cells[0] == date
        check_figure(cells[3], *day)
        check_figure(cells[4], *total)
    verdicts = [cells_of(line)[2].split()[0] for line in report.stages[1:]]
    assert verdicts == ["reached", "possible,", "possible,", "not"], report.stages


# Limits by date


def draw_rows(rng, dates, coldest, warmest):
    dated = sorted(rng.sample(dates, 30))
    yearly = sorted(rng.sample(sorted({date[5:] for date in dates}), 16))
    if rng.random() < 0.5:
        yearly = yearly[1:] + yearly[:1]  # The last row runs over New Year.
    ends, rows = dated + yearly, []
    for first, last in zip(ends[::2], ends[1::2]):
        least, *middle, most = sorted(rng.randint(coldest, warmest) for _ in range(4))
        rng.shuffle(middle)
        rows.append(Row(first, last, (least, middle[0]), (middle[1], most)))
    rng.shuffle(rows)
    return rows


def row_for(rows, date):
    """Gives the row that covers the date, and its line."""
    for day in (date, date[5:]):
        for line, row in enumerate(rows, 2):
            tests = (row.first <= day, day <= row.last)
            if len(row.first) == len(day) and (any if row.last < row.first else all)(tests):
                return row, line
    return None, None


def expected_day(low, high, row, line, usual_note):
    """Gives the day's note, and the ranges of its low and its high if it uses the row."""
    notes = usual_note.split("; ") if usual_note else []
    if row is None:
        return usual_note, None
    for reading, (least, most) in ((low, row.low), (high, row.high)):
        if reading is not None and not least <= reading <= most:
            return "; ".join([*notes, f"outside limits line {line}"]), None
    if low is not None and high is not None:
        return usual_note, None

    if low is not None:
        lows, highs = (low, low), (max(low, row.high[0]), row.high[1])
    elif high is not None:
        lows, highs = (row.low[0], min(high, row.low[1])), (high, high)
    else:
        lows, highs = row.low, row.high
    ranges = " and ".join(
        f"{name} {least:.1f} to {most:.1f}"
        for name, reading, (least, most) in (("low", low, lows), ("high", high, highs))
        if reading is None
    )
    others = [note for note in notes[1:] if not note.endswith("instead")]
    return "; ".join([notes[0], f"{ranges} by limits line {line}", *others]), (lows, highs)


def check_limits(rng, settings):
    dates = dates_from("2027-10-01", 600)
    rows = draw_rows(rng, dates, settings.coldest, settings.warmest)
    save("limits.csv", limits_text(rows))

    # Readings are whole degrees, so they often land on a limit, and some aren't plausible.
    readings, weather = [], []
    for date in dates:
        pair = sorted(rng.randint(settings.coldest - 2, settings.warmest + 2) for _ in range(2))
        pair = [rng.choice([reading, None]) for reading in pair]
        readings.append(pair)
        cells = [rng.choice(["", "M"]) if reading is None else reading for reading in pair]
        if cells != ["", ""] or rng.random() < 0.5:
            weather.append((date, *cells))
    save("weather.csv", weather_text(weather))

    options = ["weather.csv", *season_options(settings, dates)]
    usual = split_report(run(options))
    limited = split_report(run([*options, "--limits limits.csv"]))
    assert len(limited.days) == len(usual.days) == len(dates)
    assert limited.stages == usual.stages == []

    lower = upper = outside = 0
    for date, (low, high), usual_line, line in zip(dates, readings, usual.days, limited.days):
        usual_heat, _, usual_note = cells_of(usual_line)[3:6]
        heat, total, note = cells_of(line)[3:6]
        expected_note, ranges = expected_day(low, high, *row_for(rows, date), usual_note)
        assert note == expected_note, (date, note, expected_note)
        outside += "outside limits" in note
        if ranges is None:
            assert heat == usual_heat, date
            ranges = usual_ranges(low, high, settings)
        day = heat_bounds(ranges, settings)
        lower, upper = lower + day[0], upper + day[1]
        check_figure(heat, *day)
        check_figure(total, lower, upper)

    warning = f"Warning: {outside} days have a reading outside the limits, which may be too tight."
    total_line = re.sub(r"[\d.]+ to [\d.]+", total, usual.total[0])
    assert limited.total == [total_line, *usual.total[1:], warning], limited.total


# The short report


def farthest_warning(rows, coldest, warmest):
    """Gives a line for the table's first reading that no other is farther outside than, if any."""
    lines, farthest = [], 0
    for row in rows:
        date, low, high, *_ = row.split()
        for name, cell in (("low", low), ("high", high)):
            distance = 0 if cell == "?" else max(coldest - float(cell), float(cell) - warmest)
            if distance > farthest:
                farthest = distance
                lines = [
                    "Warning: the reading farthest outside the plausible range is "
                    f"the {name} of {cell} on {date}."
                ]
    return lines


def expected_short_report(full, coldest, warmest):
    """Cuts the table out of a full report, and warns of the notes that mustn't be lost."""
    heading, rows, total, stages = split_report(full)
    added = farthest_warning(rows, coldest, warmest)
    for row in rows:
        if found := re.search(r"(low|high) missing; (taken to be .*? instead)", row):
            added.append(f"Warning: the missing {found[1]} on {row[:10]} was {found[2]}.")
    for note, warning in (
        ("by limits", "missing reading that was taken to be within the limits for its date instead"),
        (r"line \d+: ", "suspect reading, which was treated as missing"),
    ):
        if count := sum(bool(re.search(note, row)) for row in rows):
            added.append(f"Warning: {count} {'day has' if count == 1 else 'days have'} a {warning}.")
    if added:
        added.append("Run without --summary to see each day's note.")
    sections = [heading, total + added, stages]
    return "\n\n".join("\n".join(lines) for lines in sections if lines) + "\n"


def check_summary(rng, lows, highs):
    # Seasons are short, so that many have just one thing to warn of, or none.
    day_before, *dates = dates_from("2026-04-30", rng.randint(2, 7))
    weather = [
        (date, rng.choice(lows), rng.choice(highs))
        for date in [day_before, *dates]
        if rng.random() < 0.8
    ]
    save("weather.csv", weather_text(weather))
    save("limits.csv", limits_text([Row("05-02", "05-04", low=(2, 18), high=(14, 30))]))

    settings = Settings(base=10, cutoff=30, coldest=2, warmest=30)
    options = ["weather.csv", *season_options(settings, dates)]
    options.append(rng.choice(["", "--limits limits.csv"]))
    options += [f"--stage {name}={rng.randint(1, 50)}" for name in "abc"[: rng.randint(0, 3)]]
    full = run(options)
    options.insert(rng.randint(0, len(options)), "--summary")
    short = run(options)
    assert short == expected_short_report(full, settings.coldest, settings.warmest), (full, short)


# Only a high gets the two hottest readings. As lows they'd usually be above their high, and so
# would leave fewer seasons without a suspect reading.
USUAL_LOWS = ["", "", "M", 1, 2, 12, 12, 20, 20]
USUAL_HIGHS = [*USUAL_LOWS, 30, 36]
WILD_CELLS = ["", -9999, -90, -4, 1.5, 12, 30.5, 36, 122]  # These often tie for the farthest.

for seed in range(400):
    check_summary(random.Random(seed), lows=USUAL_LOWS, highs=USUAL_HIGHS)
    check_summary(random.Random(seed), lows=WILD_CELLS, highs=WILD_CELLS)

for seed in range(25):
    check_season(random.Random(seed), Settings(base=10, cutoff=30, coldest=-5, warmest=42))
    check_season(random.Random(seed), Settings(base=50, cutoff=86, coldest=25, warmest=108))
    check_limits(random.Random(seed), Settings(base=10, cutoff=30, coldest=2, warmest=35))
    check_limits(random.Random(seed), Settings(base=10, cutoff=16, coldest=8, warmest=18))
