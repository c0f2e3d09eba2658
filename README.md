# vineheat

vineheat is a command that tells a grower how much warmth a vineyard has had this season, and whether
that's enough for the vines to have reached a *stage* of growth, such as budburst or flowering.

Warmth is counted in *degree-days*. Vines don't grow below a *base* temperature, and a whole day at one
degree above the base is one degree-day. Heat above a *cutoff* adds nothing more. You give the program
each day's low and high, and a *target* total for each stage. It draws each day as a smooth curve, one
sine wave, between the low and the high, and adds up the area between the base and the cutoff.

A missing reading is never counted as zero. It turns the total into a range, from the least heat that
you could have had (the *lower bound*) to the most (the *upper bound*).

## Totaling a season

Build the program, write your readings in a CSV file, and run it:

```sh
stet build
cat > may.csv <<END
date,low,high
2026-05-01,5,15
2026-05-02,12,24
2026-05-03,18,34
2026-05-05,13,
2026-05-06,8,33
END
tmp/main may.csv --base 10 --cutoff 30 --coldest 2 --warmest 35 \
  --stage budburst=9.5 --stage shoots=35 --stage flowering=60 --stage veraison=1100
```

```text
Degree-days from 2026-05-01 to 2026-05-06, with base 10.0 and cutoff 30.0.
A missing reading is taken to be between 2.0 and 35.0.

date         low  high            day           total  note
2026-05-01   5.0  15.0           1.59            1.59
2026-05-02  12.0  24.0           8.00            9.59
2026-05-03  18.0  34.0          15.12           24.71
2026-05-04     ?     ?  0.00 to 20.00  24.71 to 44.72  not in the file
2026-05-05  13.0     ?  3.00 to 12.97  27.71 to 57.69  high missing
2026-05-06   8.0  33.0          10.29  38.01 to 67.98

Total: 38.01 to 67.98 degree-days over 6 days, 2 with missing readings.

stage      target  status
budburst      9.5  reached on 2026-05-02
shoots         35  reached between 2026-05-04 and 2026-05-06
flowering      60  possible, on 2026-05-06 at the earliest
veraison     1100  not yet
```

`--coldest` and `--warmest` give the *plausible range*, which is what a missing reading could have
been. Here May 4 isn't in the file and May 5 has no high, so the total is a range from May 4 on. A
reading that can't be right, such as `-9999`, is *suspect*, and counts as missing too. The rest are
*usable*.

Each `--stage` gives a name and a target. A stage is *reached* when the lower bound meets its target,
and *possible* when only the upper bound does. The dates say when that could have happened.

Use Celsius or Fahrenheit, but the same one for everything, including the targets. Before you act on a
report, read [how it can mislead you](#how-a-report-can-mislead-you).

## A short report

`--summary` leaves out the daily table. The total and the stages are the same as without it. With the
same `may.csv`:

```sh
tmp/main may.csv --base 10 --cutoff 30 --coldest 2 --warmest 35 \
  --stage budburst=9.5 --stage shoots=35 --summary
```

```text
Degree-days from 2026-05-01 to 2026-05-06, with base 10.0 and cutoff 30.0.
A missing reading is taken to be between 2.0 and 35.0.

Total: 38.01 to 67.98 degree-days over 6 days, 2 with missing readings.

stage     target  status
budburst     9.5  reached on 2026-05-02
shoots        35  reached between 2026-05-04 and 2026-05-06
```

The table's notes go with it, so the short report adds [warnings](#the-short-reports-warnings) under
the total for what you'd otherwise miss.

## Limits by date

One plausible range has to serve the whole season. `--limits FILE` gives closer limits for the dates
that you know more about. With the same `may.csv`:

```sh
cat > limits.csv <<END
from,to,low_min,low_max,high_min,high_max,source
05-01,05-31,4,18,14,33,past years
2026-05-04,2026-05-04,13,17,26,30,neighbor
END
tmp/main may.csv --base 10 --cutoff 30 --coldest 2 --warmest 35 --limits limits.csv
```

```text
Degree-days from 2026-05-01 to 2026-05-06, with base 10.0 and cutoff 30.0.
A missing reading is taken to be between 2.0 and 35.0, unless its note says otherwise.

date         low  high            day           total  note
2026-05-01   5.0  15.0           1.59            1.59
2026-05-02  12.0  24.0           8.00            9.59
2026-05-03  18.0  34.0          15.12           24.71  outside limits line 2
2026-05-04     ?     ?  9.50 to 13.50  34.21 to 38.22  not in the file; low 13.0 to 17.0 and high 26.0 to 30.0 by limits line 3
2026-05-05  13.0     ?  3.50 to 12.50  37.71 to 50.72  high missing; high 14.0 to 33.0 by limits line 2
2026-05-06   8.0  33.0          10.29  48.01 to 61.02

Total: 48.01 to 61.02 degree-days over 6 days, 2 with missing readings.
Warning: 1 day has a reading outside the limits, which may be too tight.
```

Here the first row is for May of any year, and the second is for one date. May 3 was hotter than its
row allows, so the report warns that the limits may be too tight.

## How a report can mislead you

- **A plausible range or limits that are wrong give wrong bounds.** If a missing reading was really
  outside them, as when `--coldest` is too warm, a stage may be called reached too soon. The warnings
  only cover readings that you have.
- **Days before the file's earliest date or after its latest count for nothing,** with no warning.
  Give `--from DATE` or `--to DATE`, so that they count as missing.
- **Days to come can't be told from days unrecorded.** Both count as missing, and limits or a warm
  `--coldest` can make them sure of some heat. A stage that needs days after your last usable reading
  is still called reached, *but only by counting days after the last reading*.
- **A mistyped year stretches the season,** and the extra days can add heat in the same way. Check the
  dates on the report's first line. A reading whose year is mistyped into the future also counts as
  the last reading, even outside the season, so a stage can lose that ending.
- **Mixed units can go unnoticed.** A Celsius row in a Fahrenheit file can count for nothing, with no
  warning. A Fahrenheit row in a Celsius file counts for too much, and no warning mentions units.
- **A logger's code such as 99.9 counts as heat,** and can get a stage called reached, until you empty
  that cell or write `NA`. The short report names just the farthest reading outside the plausible
  range, so there may be others.
- **A file that's cut short inside its last reading looks whole,** since a last line with no line break
  is trusted. A high of 25 could be read as 2.
- **Two ditto marks (`"`) can go unnoticed if no date falls between them,** as when a row's date is left
  out or typed as `2026-5-3`. The two rows are then read as one, which can have the wrong readings.
- **A total that's exactly on a target can fall a billionth short of it,** or rounding can tip it the
  other way, since each day's heat is rounded to a billionth before it's added.

## What's proved, and what's only tested

The proofs are about the figures that the program works out once your files and options are read. They
take a day's heat to be the program's own figure for it, and they don't rule out a crash.

**These are proved:**
- The season runs between the dates that you asked for, or else the file's. Each of its dates counts
  once, with its usable readings unchanged, and the running bounds are the exact sums of the daily ones.
- A measured day that crosses neither the base nor the cutoff gets its exact area.
- Each date gets the dated row of limits that covers it, or else the yearly one. Limits only ever narrow
  a day's range, and never change a measured day.
- A stage is reached exactly when the final lower bound meets its target, and possible exactly when
  only the upper bound does. Its dates are the first on which each bound met the target. It's marked as
  counting days after the last reading exactly when the lower bound hadn't met it by then.
- Rounding for display never narrows a range, or rounds a single figure up.
- A day that lacks a reading, has a suspect one or has one outside its limits gets a note. The short
  report gets an extra line if a day has a suspect reading, has a usable one outside the plausible
  range, or takes its range from limits. The search for the usable reading that's farthest outside that
  range never misses a farther one.

It's also proved that your real total is within the bounds on every day, so that it has met the target
of a stage that's reached, and is short of one that's "not yet". That holds if your usable readings are
right, and the missing ones were in the plausible range and within any limits that their days use. If
a day has just one reading or uses limits, it also assumes that a warmer day never has less heat. And
it rests on two rules that are checked on every call, where a failure would stop the program without a
report: a day's heat is between that of a whole day at its low and one at its high, and limits never
put a lower bound above the upper.

**These are only tested:**
- The area of a day that crosses the base or the cutoff is compared with a sum of thin slices, and with
  the textbook formulas. That a warmer day never has less heat is tested too.
- Reading the options and both files, and handing on what was read, are tested with examples and with
  generated input. That includes dates, line numbers, repeated rows, ditto marks and a second `--limits`.
- Everything else about the report is tested with examples, and much of it against a model: its wording
  and layout, the ranges in its notes, which warnings it gives, ties for the farthest reading, and that
  the short report agrees with the full one.

To check all of this yourself, run `stet prove --thorough` and `stet test --thorough --scripts`.

## The fine print

### Options, figures and exit codes

- The season runs from the file's earliest date to its latest, unless you give `--from` or `--to`.
- If you repeat an option, the last one counts, with two exceptions. Each `--stage` adds a stage, and
  a second `--limits` is a wrong option, even for the same file.
- A reached stage ends with *but only by counting days after the last reading* if the lower bound first
  meets its target after the file's latest date with a usable reading. One usable reading is enough for
  that date, which may be outside the season. Blank and suspect readings don't count, and if the file
  has no usable one, every reached stage gets that ending.
- Ranges are rounded outward to hundredths, and single figures are rounded down, so a total never
  seems to meet a target that it's short of.

The program exits with 0 after a report, even one with missing or suspect readings, with 1 for a
mistake in either file, and with 2 for a wrong option, a file that can't be read or output that can't
be written.

### The weather file

The file is CSV in UTF-8, with a header that names `date`, `low` and `high` once each, in any order.
Other columns are ignored. Dates are YYYY-MM-DD, and rows can be in any order. Give `-` as the file to
read standard input.

| The file has | What happens |
|-|-|
| No row for a date | The day could have been anything from steadily coldest to steadily warmest. |
| An empty cell, or `NA` | That reading is missing. A missing high is between the day's low and `--warmest`, and a missing low is between `--coldest` and the day's high. |
| A reading that isn't a number from -90 to 140, such as `M` or `-9999` | It's suspect, so it's treated as missing, and the note gives its line. |
| A low above its high | Both are suspect, so they're treated as missing, and the note gives their line. |
| A reading outside the plausible range | It's used as written, with a warning. |
| Only one reading, which is at or past an end of the plausible range | The missing one may be allowed outside that range too. If so, the note says how far. |
| A date twice | It counts once if the rows agree. Otherwise the file is refused. |
| A date that can't be read, a row with the wrong number of cells, or a stray quote | The file is refused. |
| A quoted cell that spans lines and has a date in it | The file is refused, and the message gives the line on which that row begins. |

The table's last rule is for ditto marks (`"`). CSV reads everything between two of them as one cell,
which would hide rows. A date here is four digits, a hyphen, two digits, a hyphen and two digits,
anywhere in the cell, whether or not the calendar has that day. The rule goes for every column, for
the header, and for rows outside the season. In either file, a cell spans lines if it holds a line
feed or a carriage return, even a lone one.

Its cost is that **a real remark of several lines with such a date in it is refused too.** Put that
remark on one line, or write its date another way. A remark of several lines with no date is fine.

### The limits file

The header names `from`, `to`, `low_min`, `low_max`, `high_min` and `high_max` once each. It, other
columns, blank rows, spaces and numbers are read as in the weather file. There may be no rows, or
thousands in any order. The file can't be `-`. `--limits` can only be given once, so put all of your
rows in one file.

A row covers `from` through `to`. Both are YYYY-MM-DD, for a *dated* row, or both are MM-DD, for a
*yearly* one, which runs over New Year if `to` comes before `from`. A row that ends on 02-28 doesn't
cover 02-29. A dated row beats a yearly one, and a date with no row is treated as usual. Every limit
includes its ends.

| A covered day has | What happens |
|-|-|
| No usable reading | It ranges from `low_min` and `high_min` to `low_max` and `high_max`. |
| One reading, inside its own two limits | The missing one lies within its own, except that a high is never below the low. |
| One reading, outside its own limits | It's treated as if no row covered it, dated or yearly, with a note and a warning. |
| Both readings | Its heat doesn't change. If either is outside its limits, it gets that note and warning. |

A day that lacks a reading still counts as missing, even if its limits leave a single figure.

These refuse the limits file, even outside the season. The message gives the line on which the first
bad row begins.
- A bad header, bad CSV, or any quoted cell that spans lines.
- A date that no calendar has, mixed forms in one row, or a dated row that runs backward.
- A limit that's empty, isn't a number, or lies outside `--coldest` to `--warmest`.
- A minimum above its maximum, `low_min` above `high_min`, or `low_max` above `high_max`.
- A row that shares a day with an earlier row of the same kind, even if they agree.

### The short report's warnings

These stand in for the daily table's notes. Run without `--summary` to see the notes themselves.
- If any of the season's usable readings is outside the plausible range, the farthest is named, with
  its date. That's the one most degrees below `--coldest` or above `--warmest`. A tie goes to the
  earliest date, and then to the low. It's still used, so check that it isn't a logger's code.
- A day whose missing reading was allowed outside the plausible range is named, with the range it took.
- Days that took their range from [limits by date](#limits-by-date) are counted.
- Days with a suspect reading that was treated as missing, such as `-9999`, are counted.
