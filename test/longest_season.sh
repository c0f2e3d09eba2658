#!/bin/sh
# Runs the built program, $PROGRAM, on every date that there is, with the most heat that a day can have.
set -e

printf 'date,low,high\n2026-05-01,140,140\n' > weather.csv
report() {
  "$PROGRAM" weather.csv --base -90 --cutoff 140 --coldest -90 --warmest 140 \
    --from 0000-01-01 --to 9999-12-31 --stage last=840057750 "$@"
}
report | tail -n 4 > out

# 3,652,425 days of 230 degree-days each make 840,057,750.
diff - out <<'END'
Total: 230.00 to 840057750.00 degree-days over 3,652,425 days, 3,652,424 with missing readings.

stage     target  status
last   840057750  possible, on 9999-12-31 at the earliest
END

# The short report has just that after its opening lines.
report --summary | tail -n +4 | diff out -

# The farthest reading and the last one are found among every day of a thousand years.
python3 - > weather.csv <<'END'
import datetime
print("date,low,high")
for at in reversed(range(365_243)):
    print(f"{datetime.date(2000, 1, 1) + datetime.timedelta(at)},30,{40 + at % 60}")
END
"$PROGRAM" weather.csv --base 10 --cutoff 30 --coldest 30 --warmest 35 --to 3000-01-01 \
  --stage a=7304860 --stage b=7304861 --summary | tail -n 6 > out

# Every day has 20 degree-days, even the missing one at the end.
diff - out <<'END'
Warning: the reading farthest outside the plausible range is the high of 99.0 on 2000-02-29.
Run without --summary to see each day's note.

stage   target  status
a      7304860  reached on 2999-12-31
b      7304861  reached on 3000-01-01, but only by counting days after the last reading
END
