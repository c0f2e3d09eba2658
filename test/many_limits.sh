#!/bin/sh
# Runs the built program, $PROGRAM, with a row of limits for each of 100,000 days, latest first.
set -e

python3 - > limits.csv <<'END'
import datetime
print("from,to,low_min,low_max,high_min,high_max")
for at in reversed(range(100_000)):
    date = datetime.date(2000, 1, 1) + datetime.timedelta(at)
    print(f"{date},{date},10,12,20,22")
print("2273-10-16,9999-12-31,20,20,30,30")
END

echo date,low,high > weather.csv
"$PROGRAM" weather.csv --base 10 --cutoff 30 --coldest 2 --warmest 35 --limits limits.csv \
  --from 2000-01-01 --to 2273-10-16 | tail -n 1 > out

# Each of those days has from 5 to 7 degree-days, and the day after them has 15.
diff - out <<'END'
Total: 500015.00 to 700015.00 degree-days over 100,001 days, 100,001 with missing readings.
END
