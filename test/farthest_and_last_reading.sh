#!/bin/sh
# Runs the built program, $PROGRAM, on a row for every day of a thousand years, latest first. It has
# to find the reading that's farthest outside the plausible range, and the last one.
set -e

python3 - > weather.csv <<'END'
import datetime
print("date,low,high")
for at in reversed(range(365_243)):
    print(f"{datetime.date(2000, 1, 1) + datetime.timedelta(at)},30,{40 + at % 60}")
END
"$PROGRAM" weather.csv --base 10 --cutoff 30 --coldest 30 --warmest 35 --to 3000-01-01 \
  --stage a=7304860 --stage b=7304861 --summary | tail -n 6 > out

# Every day has 20 degree-days, even the missing one at the end.
diff - out <<'END'
Warning: the reading farthest outside the plausible range is the high of 99.0 on 2000-02-29.
Run without --summary to see each day's note.

stage   target  status
a      7304860  reached on 2999-12-31
b      7304861  reached on 3000-01-01, but only by counting days after the last reading
END
