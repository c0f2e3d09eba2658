#!/bin/sh
# Runs the built program, $PROGRAM, on every date that there is, with the most heat that a day can have.
set -e

printf 'date,low,high\n2026-05-01,140,140\n' > weather.csv
report() {
  "$PROGRAM" weather.csv --base -90 --cutoff 140 --coldest -90 --warmest 140 \
    --from 0000-01-01 --to 9999-12-31 --stage last=840057750 "$@"
}
report | tail -n 4 > out

# 3,652,425 days of 230 degree-days each make 840,057,750.
diff - out <<'END'
Total: 230.00 to 840057750.00 degree-days over 3,652,425 days, 3,652,424 with missing readings.

stage     target  status
last   840057750  possible, on 9999-12-31 at the earliest
END

# The short report has just that after its opening lines.
report --summary | tail -n +4 | diff out -
