# Notes

## Open questions
- **Should a reading outside the plausible range be believed?** The spec gives that range "for days
  with missing readings", so a grower may choose it to suit a gap in April, and July's real heat
  mustn't be thrown away. Such a reading is therefore used, and flagged. The cost is that a typo,
  such as 85 for 8.5, counts until the grower mends it.
- **What limits a missing high when that day's low is already at or above the warmest plausible
  temperature?** Taking the range at its word would leave no room for the missing reading. So it
  may then be anything up to the highest possible temperature. The same goes for a missing low
  under a high that's at or below the coldest.

## Rules that must always hold
1. A day counts for the area under its sine wave that's above the base and below the cutoff.
2. Every date of the season counts exactly once, whether or not it's in my file.
3. A missing reading is never taken as zero. If the real weather was plausible, my real total is
   inside the range that I'm shown.
4. I'm told that a stage is reached only when the lower bound meets its target, and that it's
   possible when only the upper bound does.
5. Rounding for display never narrows a range, or shows more heat than I'm sure to have had.
6. If a reading in the season is left out as suspect, I'm told.

## Other rules
- The base has to be below the cutoff, the coldest below the warmest, and a target above 0.
- A temperature in the file is rounded to six decimal places. One in an option can't have more.
- Each day's area is kept to a billionth of a degree-day, and stages are judged on the sum of
  those, not on the printed figures. It's rounded to the nearest, except that a bound within a
  trillionth of halfway is rounded outward.
- A missing day shows a single figure if every plausible temperature gives the same heat, as in
  winter. It's still marked, and counted as missing.
- Blank lines and rows of empty cells are skipped. A mistake that refuses the file does so even if
  its row is outside the season.
- Two rows for one date agree if they have the same usable readings and are suspect in the same
  way, even if one says `M` and the other `-9999`. The note gives the first one's line.
- Stages are listed in the order that they were given.
