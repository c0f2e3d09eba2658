# Reviews

## 2027-01-06, at 723033f

**No bug found.**

### What was tried
- 6,000 generated seasons against a new model with the textbook formula: gaps, suspect readings,
  shuffled and repeated rows, readings on each threshold, leap days, and dated and yearly limits.
  In 4,925, each day's figures, the running totals, the stages and the short report's counts agreed.
  The others had overlapping limits, and were refused at the right line.
- Odd text: a byte-order mark, CR LF, lone CRs, `nan`, `1e400`, a decimal comma, ditto marks, remarks
  of several lines, two files joined, bad dates, and stage names with control characters.
- Links, slow pipes, the report piped back in, closed streams and a full disk.
- 3.65 million shuffled rows with a million rows of limits (9 s), and a million columns (0.2 s).

### Known gaps, for the owner to decide
README.md or NOTES.md names each of these, so none counts as a bug, but each could mislead a grower.
The worst is first. Unless it says otherwise, each has the header `date,low,high`, and was run with
`--base 10 --cutoff 30 --coldest 2 --warmest 35`.

1. **Ditto marks beside a mistyped date give one day another's readings, with no warning.** With the
   header `date,r,low,high`, the rows `2026-05-01,",1,2` and `2026-5-2,",18,30` give May 1 a heat of
   14.00, where its own is 0, and a target of 9.5 is "reached on 2026-05-01". Without the marks, that
   date would get the file refused.
2. **A file that's cut inside its last reading gives a wrong total, with no warning.**
   `2026-05-01,2,25` gives 5.58, and reaches a target of 5. Cut to `2026-05-01,2,2`, it gives 0.00,
   "0 with missing readings" and "not yet".
3. **A logger's code counts as heat.** `2026-05-01,10,99.9` gives 15.90, and reaches a target of 15.
   There's a warning, but the short report doesn't name the day or point to the full report, and it
   reads the same as for a real reading just outside the plausible range.
4. **One mistyped year stretches the season.** Take three days of `12,20`, dated 2026-05-01,
   2025-05-02 and 2026-05-03. With `--coldest 11`, a target of 350 is "reached", though the three days
   have 18. Only the dates and "364 with missing readings" show it. A false "reached" needs
   `--coldest`, or limits, warm enough that a missing day is sure of some heat.
5. **Wrong limits can get a stage called reached.** With `12,24` on May 1 and May 3, and limits of
   `20,22,30,32` for May 2 alone, a target of 30 is "reached". If May 2 was like its neighbors, the
   real total is 24. Nothing can warn that those limits are wrong.
6. **A total that lands exactly on a target can fall a billionth short.** Two days of `6,11` and one
   of `22,32` have exactly 17, since the two crests above the base equal the one above the cutoff.
   The report gives 16.99, and "not yet" for a target of 17, as each day is rounded before the sum.
   It takes such a coincidence, and the next warm day mends it.
