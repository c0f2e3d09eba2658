# vineheat

Totals a vineyard's growing degree-days from daily low and high temperatures, and carries lower and
upper bounds through days with missing readings. Each day is one sine wave between its low and its
high, and counts for the area that's above the base and below the cutoff.

## Running it

Build it with `stet build`, which writes `tmp/main`. Then:

```sh
cat > may.csv <<END
date,low,high
2026-05-01,5,15
2026-05-02,12,24
2026-05-03,18,34
2026-05-05,13,
2026-05-06,8,33
END
tmp/main may.csv --base 10 --cutoff 30 --coldest 2 --warmest 35 \
  --stage budburst=9.5 --stage shoots=35 --stage flowering=60 --stage veraison=1100
```

```text
Degree-days from 2026-05-01 to 2026-05-06, with base 10.0 and cutoff 30.0.
A missing reading is taken to be between 2.0 and 35.0.

date         low  high            day           total  note
2026-05-01   5.0  15.0           1.59            1.59
2026-05-02  12.0  24.0           8.00            9.59
2026-05-03  18.0  34.0          15.12           24.71
2026-05-04     ?     ?  0.00 to 20.00  24.71 to 44.72  not in the file
2026-05-05  13.0     ?  3.00 to 12.97  27.71 to 57.69  high missing
2026-05-06   8.0  33.0          10.29  38.01 to 67.98

Total: 38.01 to 67.98 degree-days over 6 days, 2 with missing readings.

stage      target  status
budburst      9.5  reached on 2026-05-02
shoots         35  reached between 2026-05-04 and 2026-05-06
flowering      60  possible, on 2026-05-06 at the earliest
veraison     1100  not yet
```

- `--coldest` and `--warmest` say what a missing reading could plausibly have been. The bounds are
  only as good as these two.
- The season runs from the file's earliest date to its latest. **If the file starts late or ends
  early, give `--from DATE` or `--to DATE`,** so that those days count as missing.
- Use Celsius or Fahrenheit, but the same one for everything, including the targets.
- A stage is *reached* when the lower bound meets its target, and *possible* when only the upper
  bound does.
- Ranges are rounded outward to hundredths, and single figures are rounded down, so a total never
  seems to meet a target that it's short of.

It exits with 0 after a report, even one with missing or suspect readings, with 1 for a mistake in
the file, and with 2 for a wrong option, a file that can't be read or output that can't be written.

## The file

It's CSV in UTF-8, with a header that names `date`, `low` and `high` once each, in any order. Other
columns are ignored. Dates are YYYY-MM-DD, and rows can be in any order. Give `-` as the file to
read standard input.

| The file has | What happens |
|-|-|
| No row for a date | The day could have been anything from steadily coldest to steadily warmest. |
| An empty cell, or `NA` | That reading is missing. The day's other reading narrows the range. |
| A reading that isn't a number from -90 to 140, such as `M` or `-9999` | It's treated as missing, and the note gives its line. |
| A low above its high | Both are treated as missing, and the note gives their line. |
| A reading outside the plausible range | It's used as written, with a warning. |
| Only one reading, which is at or past an end of the plausible range | The missing one may be allowed outside that range too. If so, the note says how far. |
| A date twice | It counts once if the rows agree. Otherwise the file is refused. |
| A date that can't be read, a row with the wrong number of cells, or a stray quote | The file is refused. |
| A quoted cell that spans lines and has a date in it | The file is refused, and the message gives the line on which that row begins. |

**A logger's code such as 99.9 counts as heat,** since it's a number from -90 to 140. It can get a
stage called reached, until you empty that cell or write `NA`.

A last line with no line break is trusted, so **a file that's cut short inside its last reading can't
be told from a whole one.** A high of 25 could be read as 2.

The table's last rule is for ditto marks (`"`). CSV reads everything between two of them as one cell,
which would hide rows. A date here is four digits, a hyphen, two digits, a hyphen and two digits,
anywhere in the cell, whether or not the calendar has that day. The rule goes for every column, for
the header, and for rows outside the season.

Its cost is that **a real remark of several lines with such a date in it is refused too.** Put that
remark on one line, or write its date another way. A remark of several lines with no date is fine.
So two ditto marks can still go unnoticed if no date falls between them, as when a row's date is
left out or typed as `2026-5-3`. The two rows are then read as one, which can have the wrong readings.

## What's proved, and what's tested

Here a day's heat means its area as this program works it out, to a billionth. The proofs are about
runs that finish, and don't rule out a crash.

**Proved:**
- Once a row's two cells are read, no reading is changed, and sound ones are dropped just when the
  low is above the high. Each fault is recorded just when it's there.
- The season runs between the dates that were asked for. An end that wasn't given is the file's
  earliest or latest date. It's refused only if it would end before it starts, or there's no date to
  take an end from.
- Every date of the season is tallied once, in order, with the readings that were kept for it. A
  date that wasn't recorded is a day with no readings. The running bounds are the exact sums of the
  daily bounds.
- A day that crosses neither threshold gets its exact area.
- A day with no readings ranges from the heat of a steady coldest day to that of a steady warmest.
- A day with only a low ranges from a steady day at that low to one whose high is `--warmest`, or
  140 if the low is already that warm. A day with only a high ranges from one whose low is
  `--coldest`, or -90 if the high is already that cold, to a steady day at that high.
- A stage is reached exactly when the final lower bound meets its target, and possible exactly when
  only the upper bound does. Its dates are the first on which each bound met the target.
- The text for a range has its lower bound rounded down and its upper bound rounded up, each by less
  than a hundredth. It's a single figure, rounded down, just when the bounds are equal.
- A day that lacks a reading always has a note, and its notes give each recorded fault and its line.

**Checked on every call:** a day's heat is between that of a steady day at its low and one at its
high. If it weren't, the program would stop without a report.

**Proved, given that check,** for any real weather that agrees with the readings that were kept, and
was plausible where there's none:
- The real running total is within the bounds on every day of the season.
- The real total has met the target of a stage that's reached, and is short of one that's "not yet".

If the season has a day with just one reading, these two also assume that a warmer day never has
less heat, with bounds rounded as NOTES.md says. That is only tested.

**Only tested:**
- The area of a day that crosses a threshold. It comes from a closed formula in floating point, and
  is compared with a sum of thin slices, and to the nearest billionth with the textbook formulas.
- That a warmer day never has less heat, including at the points where rounding is about to tip.
- Reading the options, and reading the file: its cells, dates, line numbers and repeated rows.
- That ditto marks in a column of remarks never lose a row or move its readings, if every row has its
  date, and just which cells are refused for spanning lines. Both are tested on generated files.
- The warning about a reading outside the plausible range, and the note on a missing one that's
  allowed outside it.
- The report's wording, and putting each figure, note and verdict in its place.
