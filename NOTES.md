# Notes

## Open questions
- **Should a reading outside the plausible range be believed?** The spec gives that range "for days
  with missing readings", so a grower may choose it to suit a gap in April, and July's real heat
  mustn't be thrown away. Such a reading is therefore used, and flagged. The cost is that a typo,
  such as 85 for 8.5, or a logger's 99.9 in a Celsius file, counts until the grower mends it, and
  can get a stage called reached. The alternative is to treat it as missing.
- **What limits a missing high when that day's low is already at or above the warmest plausible
  temperature?** Taking the range at its word would leave the day no room to warm up. So the high
  may then be anything up to the highest possible temperature. And if the low is below the coldest,
  the high may be too. The same goes for a missing low, the other way round. The cost is a wider
  range: with base 10, cutoff 30 and warmest 25, a low of 24.9 gives 14.90 to 14.95, but one of 25
  gives 15.00 to 19.56. The alternative is to keep to the plausible range wherever a day can.
- **Should a last line with no line break be trusted?** It is, since many files end that way. But a
  file that's cut short can turn a high of 25 into 2, with no warning. The alternative is to warn.
- **Do two rows for one date agree if they're suspect in the same way?** They do if their usable
  readings match, even if one says `M` and the other `-9999`, or `14,3` and `25,9`. The total is the
  same either way, but the note gives only the first one's line. The alternative is to refuse the
  file.

## Rules that must always hold
1. A day counts for the area under its sine wave that's above the base and below the cutoff.
2. Every date of the season counts exactly once, whether or not it's in my file.
3. A missing reading is never taken as zero. If the real weather was plausible, my real total is
   inside the range that I'm shown.
4. I'm told that a stage is reached only when the lower bound meets its target, and that it's
   possible when only the upper bound does.
5. Rounding for display never narrows a range, or shows more heat than I'm sure to have had.
6. If a reading in the season is left out as suspect, I'm told.
7. A day's figures follow from what the report says that its missing reading was taken to be.
8. Ditto marks in a column of remarks never cost me a dated row, or give one date another's
   readings. Either every row counts, or the file is refused. This relies on the marked rows having
   their dates, as YYYY-MM-DD.
9. A properly quoted remark gets my file refused only if it both spans lines and has a date in it.

## Other rules
- The base has to be below the cutoff, the coldest below the warmest, and a target above 0.
- A temperature in the file is rounded to six decimal places. One in an option can't have more.
- Each day's area is kept to a billionth of a degree-day, and stages are judged on the sum of
  those, not on the printed figures. It's rounded to the nearest, except that a bound within a
  trillionth of halfway is rounded outward.
- A missing day shows a single figure if every plausible temperature gives the same heat, as in
  winter. It's still marked, and counted as missing.
- Blank lines and rows of empty cells are skipped, even above the header. A mistake that refuses the
  file does so even if its row is outside the season.
- A line ends with LF or CR LF, so a lone CR inside quotes doesn't make a cell span lines.
- Stages are listed in the order that they were given.
