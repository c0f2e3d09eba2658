# vineheat

Totals a vineyard's growing degree-days from daily low and high temperatures, and carries lower and
upper bounds through days with missing readings. Each day is one sine wave between its low and its
high, and counts for the area that's above the base and below the cutoff.

## Running it

Build it with `stet build`, which writes `tmp/main`. Then:

```sh
cat > may.csv <<END
date,low,high
2026-05-01,5,15
2026-05-02,12,24
2026-05-03,18,34
2026-05-05,13,
2026-05-06,8,33
END
tmp/main may.csv --base 10 --cutoff 30 --coldest 2 --warmest 35 \
  --stage budburst=9.5 --stage shoots=35 --stage flowering=60 --stage veraison=1100
```

```text
Degree-days from 2026-05-01 to 2026-05-06, with base 10.0 and cutoff 30.0.
A missing reading is taken to be between 2.0 and 35.0.

date         low  high            day           total  note
2026-05-01   5.0  15.0           1.59            1.59
2026-05-02  12.0  24.0           8.00            9.59
2026-05-03  18.0  34.0          15.12           24.71
2026-05-04     ?     ?  0.00 to 20.00  24.71 to 44.72  not in the file
2026-05-05  13.0     ?  3.00 to 12.97  27.71 to 57.69  high missing
2026-05-06   8.0  33.0          10.29  38.01 to 67.98

Total: 38.01 to 67.98 degree-days over 6 days, 2 with missing readings.

stage      target  status
budburst      9.5  reached on 2026-05-02
shoots         35  reached between 2026-05-04 and 2026-05-06
flowering      60  possible, on 2026-05-06 at the earliest
veraison     1100  not yet
```

- `--coldest` and `--warmest` say what a missing reading could plausibly have been. The bounds are
  only as good as these two, and any [limits by date](#limits-by-date).
- The season runs from the file's earliest date to its latest. **If the file starts late or ends
  early, give `--from DATE` or `--to DATE`,** so that those days count as missing.
- If you repeat an option, the last one counts, with two exceptions. Each `--stage` adds a stage, and
  a second `--limits` is a wrong option, even for the same file.
- Use Celsius or Fahrenheit, but the same one for everything, including the targets.
- A stage is *reached* when the lower bound meets its target, and *possible* when only the upper
  bound does.
- A report doesn't depend on the day that you run it, so **days to come can't be told from days
  unrecorded.** Both count as missing, and limits or a warm `--coldest` can make them sure of some heat.
  If the lower bound first meets a target after the file's latest date with a usable reading, "reached"
  ends with *but only by counting days after the last reading*. One usable reading is enough for that
  date, which may be outside the season. Blank and suspect readings don't count, and if the file has no
  usable one, every reached stage gets that ending.
- Ranges are rounded outward to hundredths, and single figures are rounded down, so a total never
  seems to meet a target that it's short of.

It exits with 0 after a report, even one with missing or suspect readings, with 1 for a mistake in
either file, and with 2 for a wrong option, a file that can't be read or output that can't be written.

## A short report

`--summary` leaves out the daily table. The total and the stages are the same as without it. With the
same `may.csv`:

```sh
tmp/main may.csv --base 10 --cutoff 30 --coldest 2 --warmest 35 \
  --stage budburst=9.5 --stage shoots=35 --summary
```

```text
Degree-days from 2026-05-01 to 2026-05-06, with base 10.0 and cutoff 30.0.
A missing reading is taken to be between 2.0 and 35.0.

Total: 38.01 to 67.98 degree-days over 6 days, 2 with missing readings.

stage     target  status
budburst     9.5  reached on 2026-05-02
shoots        35  reached between 2026-05-04 and 2026-05-06
```

The table's notes go with it, so the short report adds a warning under the total for what you'd
otherwise miss. Run without `--summary` to see the notes themselves.
- If any of the season's usable readings is outside the plausible range, the farthest is named, with
  its date. That's the one most degrees below `--coldest` or above `--warmest`. A tie goes to the
  earliest date, and then to the low. It's still used, so check that it isn't a logger's code.
- A day whose missing reading was allowed outside the plausible range is named, with the range it took.
- Days that took their range from [limits by date](#limits-by-date) are counted.
- Days with a suspect reading that was treated as missing, such as `-9999`, are counted.

## The file

It's CSV in UTF-8, with a header that names `date`, `low` and `high` once each, in any order. Other
columns are ignored. Dates are YYYY-MM-DD, and rows can be in any order. Give `-` as the file to
read standard input.

| The file has | What happens |
|-|-|
| No row for a date | The day could have been anything from steadily coldest to steadily warmest. |
| An empty cell, or `NA` | That reading is missing. The day's other reading narrows the range. |
| A reading that isn't a number from -90 to 140, such as `M` or `-9999` | It's treated as missing, and the note gives its line. |
| A low above its high | Both are treated as missing, and the note gives their line. |
| A reading outside the plausible range | It's used as written, with a warning. |
| Only one reading, which is at or past an end of the plausible range | The missing one may be allowed outside that range too. If so, the note says how far. |
| A date twice | It counts once if the rows agree. Otherwise the file is refused. |
| A date that can't be read, a row with the wrong number of cells, or a stray quote | The file is refused. |
| A quoted cell that spans lines and has a date in it | The file is refused, and the message gives the line on which that row begins. |

**A logger's code such as 99.9 counts as heat,** since it's a number from -90 to 140. It can get a
stage called reached, until you empty that cell or write `NA`. The short report names just the farthest
reading outside the plausible range, so there may be others.

A last line with no line break is trusted, so **a file that's cut short inside its last reading can't
be told from a whole one.** A high of 25 could be read as 2.

The table's last rule is for ditto marks (`"`). CSV reads everything between two of them as one cell,
which would hide rows. A date here is four digits, a hyphen, two digits, a hyphen and two digits,
anywhere in the cell, whether or not the calendar has that day. The rule goes for every column, for
the header, and for rows outside the season. In either file, a cell spans lines if it holds a line
feed or a carriage return, even a lone one.

Its cost is that **a real remark of several lines with such a date in it is refused too.** Put that
remark on one line, or write its date another way. A remark of several lines with no date is fine.
So two ditto marks can still go unnoticed if no date falls between them, as when a row's date is
left out or typed as `2026-5-3`. The two rows are then read as one, which can have the wrong readings.

## Limits by date

One plausible range has to serve the whole season. `--limits FILE` gives closer limits for the dates
that you know more about. With the same `may.csv`:

```sh
cat > limits.csv <<END
from,to,low_min,low_max,high_min,high_max,source
05-01,05-31,4,18,14,33,past years
2026-05-04,2026-05-04,13,17,26,30,neighbor
END
tmp/main may.csv --base 10 --cutoff 30 --coldest 2 --warmest 35 --limits limits.csv
```

```text
Degree-days from 2026-05-01 to 2026-05-06, with base 10.0 and cutoff 30.0.
A missing reading is taken to be between 2.0 and 35.0, unless its note says otherwise.

date         low  high            day           total  note
2026-05-01   5.0  15.0           1.59            1.59
2026-05-02  12.0  24.0           8.00            9.59
2026-05-03  18.0  34.0          15.12           24.71  outside limits line 2
2026-05-04     ?     ?  9.50 to 13.50  34.21 to 38.22  not in the file; low 13.0 to 17.0 and high 26.0 to 30.0 by limits line 3
2026-05-05  13.0     ?  3.50 to 12.50  37.71 to 50.72  high missing; high 14.0 to 33.0 by limits line 2
2026-05-06   8.0  33.0          10.29  48.01 to 61.02

Total: 48.01 to 61.02 degree-days over 6 days, 2 with missing readings.
Warning: 1 day has a reading outside the limits, which may be too tight.
```

**Wrong limits give wrong bounds.** If a missing reading was really outside them, your real total may
be outside the range, and a stage may be called reached too soon. The warning only covers readings
that you have, so a day with none can't raise it.

The header names those six columns once each. It, other columns, blank rows, spaces and numbers are
read as in the weather file. There may be no rows, or thousands in any order. The file can't be `-`.
`--limits` can only be given once, so put all of your rows in one file.

A row covers `from` through `to`. Both are YYYY-MM-DD, for a *dated* row, or both are MM-DD, for a
*yearly* one, which runs over New Year if `to` comes before `from`. A row that ends on 02-28 doesn't
cover 02-29. A dated row beats a yearly one, and a date with no row is treated as usual. Every limit
includes its ends.

| A covered day has | What happens |
|-|-|
| No usable reading | It ranges from `low_min` and `high_min` to `low_max` and `high_max`. |
| One reading, inside its own two limits | The missing one lies within its own, except that a high is never below the low. |
| One reading, outside its own limits | It's treated as if no row covered it, dated or yearly, with a note and a warning. |
| Both readings | Its heat doesn't change. If either is outside its limits, it gets that note and warning. |

A day that lacks a reading still counts as missing, even if its limits leave a single figure.

These refuse the limits file, even outside the season. The message gives the line on which the first
bad row begins.
- A bad header, bad CSV, or any quoted cell that spans lines.
- A date that no calendar has, mixed forms in one row, or a dated row that runs backward.
- A limit that's empty, isn't a number, or lies outside `--coldest` to `--warmest`.
- A minimum above its maximum, `low_min` above `high_min`, or `low_max` above `high_max`.
- A row that shares a day with an earlier row of the same kind, even if they agree.

## What's proved, and what's tested

The proofs are about the figures that this program works out, once your files and options are read.
Three gaps go for all of them:
- Reading what you give it, handing that on, and printing the results are only tested.
- A day's *heat* is the program's own figure for its area, to a billionth, and a total is the sum of
  those. If a day crosses the base or the cutoff, it's only tested that this figure is right. Its
  rounding can also tip a stage whose true total is right on the target.
- They're about runs that finish, and don't rule out a crash.

**Proved:**
- No usable reading is changed. One is left out just when the day's low is above its high. Every
  suspect reading is recorded with its reason, and no other is.
- The season runs between the dates that you asked for. An end that you didn't give is the file's
  earliest or latest date. It's refused only if it would end before it starts, or there's no date to
  take an end from.
- Every date of the season counts once, in order, with its usable readings. A date that isn't in the
  file is a day with no readings. The running bounds are the exact sums of the daily bounds.
- A measured day that crosses neither the base nor the cutoff gets its exact area.
- Without limits, a day with no readings ranges from the heat of a whole day at `--coldest` to that
  of a whole day at `--warmest`.
- Without limits, a missing high ranges from the day's low up to `--warmest`, or to 140 if the low is
  already that warm. A missing low ranges from the day's high down to `--coldest`, or to -90 if the
  high is already that cold.
- Each date gets the dated row of limits that covers it, or else the yearly one, or else none. No row
  is accepted that shares a date with another of its kind.
- Limits only ever narrow: each day's range lies inside the one that it has without them. They change
  nothing on a measured day, on one with no row, or on one whose lone reading is outside its limits.
- A stage is reached exactly when the final lower bound meets its target, and possible exactly when
  only the upper bound does. Its dates are the first on which each bound met the target.
- A reached stage is marked as counting days after the last reading exactly when its lower bound first
  met the target after the file's latest date with a usable reading, or there's no such date. Printing
  that mark as the status's ending is only tested.
- A range is shown with its lower bound rounded down and its upper bound rounded up, each by less
  than a hundredth. It's a single figure, rounded down, just when the bounds are equal.
- In the full report, a day that lacks a reading always has a note. The note gives the reason and the
  line for each suspect reading. If a usable reading is outside its limits, the note names that row.
- The short report has no notes. It gets at least one extra line whenever a day of the season has a
  suspect reading, has a usable one outside the plausible range, or takes its range from limits. That
  the line gives the right warning is only tested.
- A farthest reading is found just when one of the season's usable readings is outside the plausible
  range. It's one of those, with its own date, and none is farther out. Ties are only tested.

**Checked on every call:** a day's heat is between that of a whole day at its low and a whole day at
its high, and a day that uses limits has its lower bound no higher than its upper. If not, the program
would stop without a report.

**Proved, given those checks,** if your usable readings are right, and the missing ones were really
in the plausible range and within any limits that their days use:
- The real running total is within the bounds on every day of the season.
- The real total has met the target of a stage that's reached, and is short of one that's "not yet".

If any day has just one reading or uses limits, these two also assume that a warmer day never has
less heat. That is only tested.

**Only tested:**
- The area of a day that crosses the base or the cutoff. It comes from a formula in floating point,
  and is compared with a sum of thin slices, and to the nearest billionth with the textbook formulas.
- That a warmer day never has less heat, including at the points where rounding is about to tip.
- Reading the options, and reading the file: its cells, dates, line numbers and repeated rows.
- That a second `--limits` is refused before any file is read, on generated command lines.
- That ditto marks in a column of remarks never lose a row or move its readings, if every row has its
  date, and just which cells are refused for spanning lines. Both are tested on generated files.
  Small weather and limits files are also tried with every mix of ditto marks and line endings.
- The warning about a reading outside the plausible range, and the note on a missing one that's
  allowed outside it.
- Reading the limits file: its cells, dates, line numbers and mistakes, and that a sound one is
  never refused.
- That a day's note gives the ranges that it took from its limits, that its figures follow from
  those, and the warning about readings outside them. These are compared with a model on generated
  files.
- That the short report has the full one's opening lines, total, warnings and stages, and just which
  warnings it adds. The two are compared on generated files.
- The report's wording, and putting each figure, note and verdict in its place.
