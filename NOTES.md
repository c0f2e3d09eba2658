# Notes

## Open questions
None.

## Rules that must always hold
1. A day counts for the area under its sine wave that's above the base and below the cutoff.
2. Every date of the season counts exactly once, whether or not it's in my file.
3. A missing reading is never taken as zero. A day's figures follow from what the report says that
   its missing reading was taken to be. If my missing readings were within that, my real total is
   inside the range that I'm shown.
4. I'm told that a stage is reached only when the lower bound meets its target, and that it's
   possible when only the upper bound does. It's never plainly "reached" if that takes days after my
   last usable reading.
5. Rounding for display never narrows a range, or shows more heat than I'm sure to have had.
6. If a reading in the season is left out as suspect, I'm told.
7. If any reading that's used is outside the plausible range, the short report names the farthest,
   with its date.
8. Whatever the line endings, ditto marks in a column of remarks never cost me a dated row or a row
   of limits, or give one date another's readings. Either every row counts, or the file is refused.
   In the weather file, this relies on the marked rows having their dates, as YYYY-MM-DD.
9. A properly quoted remark gets my weather file refused only if it both spans lines and has a date
   in it.
10. Limits only ever narrow: each day's range lies inside the one that it has without them, and a
    measured day's heat never changes.
11. If a usable reading in the season is outside its own limits, I'm told, and that day uses no row.
12. A mistake anywhere in my limits file gets me no report, so no date has two rows of one kind.
13. No limits file that I give is silently ignored: a second `--limits` is refused before any file is
    read.
14. The total and every stage's status are the same with `--summary` as without it.
15. A report doesn't depend on the day that I run it.

## Other rules
- Unless the day uses a row of limits, a lone low that's at or above the warmest may have a high of
  anything up to 140. If it's below the coldest, its high may be too. The same goes for a lone high,
  the other way round, down to -90.
- Two rows for one date agree if they leave the same readings and are suspect in the same way, as `M`
  and `-9999` are, or `14,3` and `25,9`. The note names the first one's line.
- The base has to be below the cutoff, the coldest below the warmest, and a target above 0.
- A temperature in either file is rounded to six decimal places. One in an option can't have more.
- A day's area is rounded to the nearest billionth, except that a bound within a trillionth of halfway
  is rounded outward. Stages are judged on the sum of those, not on the printed figures.
- A missing day shows a single figure if every plausible temperature gives the same heat, as in
  winter. It's still marked, and counted as missing.
- Blank lines and rows of empty cells are skipped, even above the header.
- A mistake that refuses the weather file does so even if its row is outside the season.
- Line numbers count LF and CR LF, but not a lone CR. One outside quotes gets the file refused.
- Stages are listed in the order that they were given.
- A limits file needs its header even if it has no rows, and has to be UTF-8. `NA` isn't a limit.
- `--limits -` exits with 2.
- If both files have something wrong, only the weather file's problem is given.
- The short report's extra warnings come after the usual ones, starting with the reading that's
  farthest outside the plausible range.
