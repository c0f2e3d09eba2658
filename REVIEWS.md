# Reviews

## 2027-01-06, at 723033f

**No bug found.**

### What was tried
- 6,000 generated seasons against a new model with the textbook formula: gaps, suspect readings,
  shuffled and repeated rows, readings on each threshold, leap days, and dated and yearly limits.
  In 4,925, each day's figures, the running totals, the stages and the short report's counts agreed.
  The others had overlapping limits, and were refused at the right line.
- Odd text: a byte-order mark, CR LF, lone CRs, `nan`, `1e400`, a decimal comma, ditto marks, remarks
  of several lines, two files joined, bad dates, and stage names with control characters.
- Links, slow pipes, the report piped back in, closed streams and a full disk.
- 3.65 million shuffled rows with a million rows of limits (9 s), and a million columns (0.2 s).

### Known gaps, for the owner to decide
README.md or NOTES.md names each of these, so none counts as a bug, but each could mislead a grower.
The worst is first. Unless it says otherwise, each has the header `date,low,high`, and was run with
`--base 10 --cutoff 30 --coldest 2 --warmest 35`.

1. **Ditto marks beside a mistyped date give one day another's readings, with no warning.** With the
   header `date,r,low,high`, the rows `2026-05-01,",1,2` and `2026-5-2,",18,30` give May 1 a heat of
   14.00, where its own is 0, and a target of 9.5 is "reached on 2026-05-01". Without the marks, that
   date would get the file refused.
2. **A file that's cut inside its last reading gives a wrong total, with no warning.**
   `2026-05-01,2,25` gives 5.58, and reaches a target of 5. Cut to `2026-05-01,2,2`, it gives 0.00,
   "0 with missing readings" and "not yet".
3. **A logger's code counts as heat.** `2026-05-01,10,99.9` gives 15.90, and reaches a target of 15.
   There's a warning, but the short report doesn't name the day or point to the full report, and it
   reads the same as for a real reading just outside the plausible range.
4. **One mistyped year stretches the season.** Take three days of `12,20`, dated 2026-05-01,
   2025-05-02 and 2026-05-03. With `--coldest 11`, a target of 350 is "reached", though the three days
   have 18. Only the dates and "364 with missing readings" show it. A false "reached" needs
   `--coldest`, or limits, warm enough that a missing day is sure of some heat.
5. **Wrong limits can get a stage called reached.** With `12,24` on May 1 and May 3, and limits of
   `20,22,30,32` for May 2 alone, a target of 30 is "reached". If May 2 was like its neighbors, the
   real total is 24. Nothing can warn that those limits are wrong.
6. **A total that lands exactly on a target can fall a billionth short.** Two days of `6,11` and one
   of `22,32` have exactly 17, since the two crests above the base equal the one above the cutoff.
   The report gives 16.99, and "not yet" for a target of 17, as each day is rounded before the sum.
   It takes such a coincidence, and the next warm day mends it.

## 2027-01-06, second review, at ea7710c

**No bug found.** This one looked where the first didn't.

### What was tried
- The options: repeated, misspelled and empty ones, odd numbers and dates, targets at the largest
  that fits, names that aren't UTF-8, and seasons that lie wholly outside the file.
- 8,000 seasons against a 60-digit model, with the base, cutoff, readings and limits at -90, at 140
  and a millionth apart, in years from 1 to 9999. None panicked. Every running total agreed, and so
  did every stage, with targets 0.00000003 to either side of each bound.
- 40,000 damaged weather and limits files against a CSV reader of my own. Both refused the same
  36,487. In the rest, each day had the right readings and row of limits. The line numbers agreed
  too, though they weren't compared for a bad header, or for bad CSV in the weather file.
- A file replaced again and again during 300 runs, both files as pipes, UTF-16, semicolons, and a
  report appended to its own input.
- 5,000 stages over 100 years (1 s), and cells of 20 MB (0.1 s). A year mistyped as 9026 takes 2 s and
  1.3 GB for the full report.

### More gaps, for the owner to decide
None counts as a bug: the documents name it, or an owner could fairly want it. They carry on from the
list above, with the same header and options, and the worst of them is first. Limits are given as
`from,to,low_min,low_max,high_min,high_max`.

7. **A stage can be "reached" on a day that hasn't come yet.** A future date is just a missing day,
   and limits can make it sure of heat. On 2027-01-06, with the row `2027-01-05,12,24`, limits of
   `12-01,02-28,10,14,20,26` and `--to 2027-01-31`, a target of 100 is "reached between 2027-01-15 and
   2027-01-24", though just 8 is measured. A sheet with its dates filled in ahead does the same
   without `--to`. The spec's rule is kept, but no document mentions future dates.
8. **A second `--limits` replaces the first, with no warning.** Take `12,24` on 2026-05-01 and
   2026-05-03, `2026-05-02,2026-05-02,4,6,8,10` in neighbor.csv, and `05-01,05-31,10,14,20,26` in
   yearly.csv. `--limits neighbor.csv --limits yearly.csv` gives 21.00 to 26.00, and a target of 20 is
   "reached". By the dated row, the total is 16.00 and it's "not yet". The first file isn't read, and
   needn't even exist. It's usual for the last of an option to win, but no document says so, and the
   report doesn't name the file that it used.
9. **A day that's absent from either end of the file counts for nothing, with no warning.** For a
   season that began on May 1, `12,24` on May 2 and May 3 gives 16.00, "0 with missing readings", and
   "not yet" for a target of 20. With `--from 2026-05-01`, it's 16.00 to 36.00, and "possible". Only
   the first line's dates show it.
10. **A `--coldest` that's too warm can get a stage called reached,** as wrong limits can. With `14,26`
    on May 1 and May 3 and `--coldest 14`, a target of 24 is "reached", with no warning. If May 2 stayed
    below the base, the real total is 20.
11. **Mixed units can give a wrong total, and the warning never suggests them.** A Fahrenheit row,
    `2026-07-02,68,84`, in a Celsius file counts for the most that a day can, and the warning points to
    `--coldest` and `--warmest`. A Celsius row, `2026-07-01,22,34`, with `--base 50 --cutoff 86
    --coldest 20 --warmest 105` counts for 0.00, with no warning at all.
12. **Ditto marks hide a row if the line between them ends with a lone CR.** With the header
    `date,low,high,r` and an LF, `2026-05-01,12,24,"` CR `2026-05-02,12,24,"` gives 8.00 over 1 day, with
    no warning, where the two rows have 16. A row of limits can be hidden in the same way. It takes a
    file of mixed line endings, since a lone CR outside quotes is refused.

## The owner's decision

Gaps 8 and 12 are closed: both inputs are refused. For gap 3, the code still counts as heat, but the
short report names the farthest such reading. For gap 7, the status says that it counts days after the
last reading. The other gaps stay as they are.
