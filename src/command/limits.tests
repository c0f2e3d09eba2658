// How limits by date change a report, and what gets their file refused.
import server/scenarios { CommandResult, run_command }
import ../main { limits_header, may, refusal, run_on, run_with_limits, settings, with_tool }

test "a day with no readings takes its range from a dated row, or else a yearly one"
    with scenarios {
  with_tool(() => {
    log = """
      date,low,high
      2026-05-28,12,20
      2026-05-31,,
      2026-06-02,14,24
      """
    limits = """
      {limits_header}
      05-01,05-31,4,16,14,28
      2026-05-30,2026-05-31,11,13,21,25
      """
    expected = """
      Degree-days from 2026-05-28 to 2026-06-02, with base 10.0 and cutoff 30.0.
      A missing reading is taken to be between 2.0 and 35.0, unless its note says otherwise.

      date         low  high            day           total  note
      2026-05-28  12.0  20.0           6.00            6.00
      2026-05-29     ?     ?  1.12 to 12.00   7.12 to 18.00  not in the file; low 4.0 to 16.0 and high 14.0 to 28.0 by limits line 2
      2026-05-30     ?     ?   6.00 to 9.00  13.12 to 27.00  not in the file; low 11.0 to 13.0 and high 21.0 to 25.0 by limits line 3
      2026-05-31     ?     ?   6.00 to 9.00  19.12 to 36.00  both missing; low 11.0 to 13.0 and high 21.0 to 25.0 by limits line 3
      2026-06-01     ?     ?  0.00 to 20.00  19.12 to 56.00  not in the file
      2026-06-02  14.0  24.0           9.00  28.12 to 65.00

      Total: 28.12 to 65.00 degree-days over 6 days, 4 with missing readings.

      stage      target  status
      shoots         18  reached between 2026-05-29 and 2026-05-31
      flowering      60  possible, on 2026-06-02 at the earliest
      veraison       70  not yet

      """
    expect run_with_limits(
      log,
      limits,
      "{settings} --stage shoots=18 --stage flowering=60 --stage veraison=70",
    ) == CommandResult { stdout: expected }
  })
}

test "a day with one reading gives the range that its other was really taken to be in"
    with scenarios {
  with_tool(() => {
    log = """
      date,low,high
      2026-05-01,12,
      2026-05-02,17,M
      2026-05-03,,22
      2026-05-04,NA,16
      2026-05-05,18,
      2026-05-06,20,15
      """
    limits = """
      {limits_header}
      2026-05-01,2026-05-06,10,18,14,26
      """
    expected = """
      Degree-days from 2026-05-01 to 2026-05-06, with base 10.0 and cutoff 30.0.
      A missing reading is taken to be between 2.0 and 35.0, unless its note says otherwise.

      date         low  high            day           total  note
      2026-05-01  12.0     ?   3.00 to 9.00    3.00 to 9.00  high missing; high 14.0 to 26.0 by limits line 2
      2026-05-02  17.0     ?  7.00 to 11.50  10.00 to 20.50  high missing; high 17.0 to 26.0 by limits line 2; line 3: the high isn't a possible temperature
      2026-05-03     ?  22.0  6.00 to 10.00  16.00 to 30.50  low missing; low 10.0 to 18.0 by limits line 2
      2026-05-04     ?  16.0   3.00 to 6.00  19.00 to 36.50  low missing; low 10.0 to 16.0 by limits line 2
      2026-05-05  18.0     ?  8.00 to 12.00  27.00 to 48.50  high missing; high 18.0 to 26.0 by limits line 2
      2026-05-06     ?     ?  2.00 to 12.00  29.00 to 60.50  both missing; low 10.0 to 18.0 and high 14.0 to 26.0 by limits line 2; line 7: the low is above the high

      Total: 29.00 to 60.50 degree-days over 6 days, 6 with missing readings.

      """
    expect run_with_limits(log, limits, settings) == CommandResult { stdout: expected }
  })
}

test "limits can run over New Year, skip a leap day and leave a single figure" with scenarios {
  with_tool(() => {
    log = """
      date,low,high
      2028-02-27,14,26
      """
    limits = """
      High_Max,source,from,to,low_min,low_max,high_min

      30,summer,12-01,02-28,12,18,22
      24,neighbor,2028-03-01,2028-03-01,12,12,24
      28,last year,2027-02-01,2027-03-31,12,14,24
      """
    expected = """
      Degree-days from 2028-02-27 to 2028-03-01, with base 10.0 and cutoff 30.0.
      A missing reading is taken to be between 2.0 and 35.0, unless its note says otherwise.

      date         low  high            day           total  note
      2028-02-27  14.0  26.0          10.00           10.00
      2028-02-28     ?     ?  7.00 to 14.00  17.00 to 24.00  not in the file; low 12.0 to 18.0 and high 22.0 to 30.0 by limits line 3
      2028-02-29     ?     ?  0.00 to 20.00  17.00 to 44.00  not in the file
      2028-03-01     ?     ?           8.00  25.00 to 52.00  not in the file; low 12.0 to 12.0 and high 24.0 to 24.0 by limits line 4

      Total: 25.00 to 52.00 degree-days over 4 days, 3 with missing readings.

      """
    expect run_with_limits(log, limits, "{settings} --to 2028-03-01")
      == CommandResult { stdout: expected }
  })
}

test "a limits file with no rows changes only the second line" with scenarios {
  with_tool(() => {
    usual = run_command("may {settings}").stdout
    expected = usual.replace("and 35.0.\n", "and 35.0, unless its note says otherwise.\n")
    expect run_with_limits(may, limits_header, settings) == CommandResult { stdout: expected }
    expect run_with_limits(may, "", settings) == refusal(
      1,
      "limits: the first line has to name the columns from, to, low_min, low_max, high_min and high_max",
    )
  })
}

test "a reading outside its limits is flagged, and its day uses no row, not even a yearly one"
    with scenarios {
  with_tool(() => {
    log = """
      date,low,high
      2026-05-01,15,
      2026-05-02,12,28
      2026-05-03,M,1
      2026-05-04,14,20
      2026-05-05,10,
      2026-05-06,5,9
      """
    limits = """
      {limits_header}
      05-01,05-31,2,18,8,30
      2026-05-01,2026-05-04,10,14,20,26
      """
    expected = """
      Degree-days from 2026-05-01 to 2026-05-05, with base 10.0 and cutoff 30.0.
      A missing reading is taken to be between 2.0 and 35.0, unless its note says otherwise.

      date         low  high            day           total  note
      2026-05-01  15.0     ?  5.00 to 13.92   5.00 to 13.92  high missing; outside limits line 3
      2026-05-02  12.0  28.0          10.00  15.00 to 23.92  outside limits line 3
      2026-05-03     ?   1.0           0.00  15.00 to 23.92  low missing; taken to be between -90.0 and 1.0 instead; line 4: the low isn't a possible temperature; outside the plausible range; outside limits line 3
      2026-05-04  14.0  20.0           7.00  22.00 to 30.92
      2026-05-05  10.0     ?  0.00 to 10.00  22.00 to 40.92  high missing; high 10.0 to 30.0 by limits line 2

      Total: 22.00 to 40.92 degree-days over 5 days, 3 with missing readings.
      Warning: 1 day has a reading outside the plausible range, which was used as written.
      If it's right, --coldest and --warmest may be too close together for the missing readings.
      Warning: 3 days have a reading outside the limits, which may be too tight.

      stage     target  status
      budburst      22  reached between 2026-05-02 and 2026-05-04

      """
    expect run_with_limits(log, limits, "{settings} --to 2026-05-05 --stage budburst=22")
      == CommandResult { stdout: expected }
  })
}

test "a row limits the high of a low at --warmest, and a measured day can be flagged"
    with scenarios {
  with_tool(() => {
    log = """
      date,low,high
      2026-07-01,26,
      2026-07-02,26,
      2026-07-03,20,26
      """
    limits = """
      {limits_header}
      2026-07-01,2026-07-01,20,26,22,26
      2026-07-03,2026-07-03,21,24,24,26
      """
    expected = """
      Degree-days from 2026-07-01 to 2026-07-03, with base 10.0 and cutoff 30.0.
      A missing reading is taken to be between 2.0 and 26.0, unless its note says otherwise.

      date         low  high             day           total  note
      2026-07-01  26.0     ?           16.00           16.00  high missing; high 26.0 to 26.0 by limits line 2
      2026-07-02  26.0     ?  16.00 to 19.69  32.00 to 35.69  high missing; taken to be between 26.0 and 140.0 instead
      2026-07-03  20.0  26.0           13.00  45.00 to 48.69  outside limits line 3

      Total: 45.00 to 48.69 degree-days over 3 days, 2 with missing readings.
      Warning: 1 day has a reading outside the limits, which may be too tight.

      """
    expect run_with_limits(log, limits, "--base 10 --cutoff 30 --coldest 2 --warmest 26")
      == CommandResult { stdout: expected }
  })
}

test "a lone reading that uses no row can take the missing one outside the plausible range"
    with scenarios {
  with_tool(() => {
    log = """
      date,low,high
      2026-07-01,27,
      2026-07-02,,1
      2026-07-03,12,M
      2026-07-04,,28
      2026-07-05,15,22
      """
    full = """
      Degree-days from 2026-07-01 to 2026-07-05, with base 10.0 and cutoff 30.0.
      A missing reading is taken to be between 2.0 and 26.0, unless its note says otherwise.

      date         low  high             day           total  note
      2026-07-01  27.0     ?  17.00 to 19.80  17.00 to 19.80  high missing; taken to be between 27.0 and 140.0 instead; outside the plausible range
      2026-07-02     ?   1.0            0.00  17.00 to 19.80  low missing; taken to be between -90.0 and 1.0 instead; outside the plausible range; outside limits line 2
      2026-07-03  12.0     ?    6.00 to 9.00  23.00 to 28.80  high missing; high 20.0 to 26.0 by limits line 2; line 4: the high isn't a possible temperature
      2026-07-04     ?  28.0   6.94 to 18.00  29.94 to 46.80  low missing; taken to be between 2.0 and 28.0 instead; outside the plausible range
      2026-07-05  15.0  22.0            8.50  38.44 to 55.30

      Total: 38.44 to 55.30 degree-days over 5 days, 4 with missing readings.
      Warning: 3 days have a reading outside the plausible range, which was used as written.
      If it's right, --coldest and --warmest may be too close together for the missing readings.
      Warning: 1 day has a reading outside the limits, which may be too tight.

      stage  target  status
      set        40  possible, on 2026-07-04 at the earliest

      """
    short = """
      Degree-days from 2026-07-01 to 2026-07-05, with base 10.0 and cutoff 30.0.
      A missing reading is taken to be between 2.0 and 26.0, unless its note says otherwise.

      Total: 38.44 to 55.30 degree-days over 5 days, 4 with missing readings.
      Warning: 3 days have a reading outside the plausible range, which was used as written.
      If it's right, --coldest and --warmest may be too close together for the missing readings.
      Warning: 1 day has a reading outside the limits, which may be too tight.
      Warning: the reading farthest outside the plausible range is the high of 28.0 on 2026-07-04.
      Warning: the missing high on 2026-07-01 was taken to be between 27.0 and 140.0 instead.
      Warning: the missing low on 2026-07-02 was taken to be between -90.0 and 1.0 instead.
      Warning: the missing low on 2026-07-04 was taken to be between 2.0 and 28.0 instead.
      Warning: 1 day has a missing reading that was taken to be within the limits for its date instead.
      Warning: 1 day has a suspect reading, which was treated as missing.
      Run without --summary to see each day's note.

      stage  target  status
      set        40  possible, on 2026-07-04 at the earliest

      """
    scenarios.write_file("limits.csv", "{limits_header}\n07-02,07-03,10,14,20,26\n")
    options = "--base 10 --cutoff 30 --coldest 2 --warmest 26 --limits=limits.csv --stage set=40"
    expect run_on(log, options) == CommandResult { stdout: full }
    expect run_on(log, "{options} --summary") == CommandResult { stdout: short }
  })
}

test "two yearly rows can't share a day" with scenarios {
  with_tool(() => {
    log = """
      date,low,high
      2026-05-01,12,20
      """
    limits = """
      {limits_header}
      12-01,01-15,12,18,22,30
      2026-01-15,2026-01-15,12,18,22,30
      01-15,02-29,12,18,22,30
      """
    expect run_with_limits(log, limits, settings)
      == refusal(1, "limits line 4: the row shares a day with the one on line 2")
  })
}

test "the first bad row of limits is named, even outside the season" with scenarios {
  with_tool(() => {
    log = """
      date,low,high
      2026-05-01,12,20
      """
    limits = """
      {limits_header}
      05-01,05-31,2,16,14,35
      06-01,06-30,8,18,16,35.1
      07-01,07-32,8,18,16,35
      """
    expect run_with_limits(log, limits, settings)
      == refusal(1, "limits line 3: high_max has to be from --coldest to --warmest")
  })
}

test "if both files have a mistake, only the weather file's is given" with scenarios {
  with_tool(() => {
    log = "date,low,high\n2026-05-01,12,24\n2026-02-29,12,24\n"
    limits = "{limits_header}\n05-01,05-32,10,14,20,26\n"
    expect run_with_limits(log, limits, settings)
      == refusal(1, "line 3: expected a date, written as YYYY-MM-DD")
  })
}

test "a limits file that can't be read exits with 2, and so does standard input" with scenarios {
  with_tool(() => {
    expect run_command("may {settings} --limits june")
      == refusal(2, `"june": no such file or folder`)
    expect run_command("may {settings} --limits -", input: limits_header) == refusal(
      2,
      "--limits: - isn't accepted in place of a file. For a file with that name, write ./- (see --help)",
    )
  })
}
