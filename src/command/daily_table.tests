// The figures for each day, and the notes on missing and doubtful readings.
import server/scenarios { CommandResult, run_command }
import ../main { may, run_on, settings, with_tool }

test "prints daily and running totals" with scenarios {
  with_tool(() => {
    expected = """
      Degree-days from 2026-05-01 to 2026-05-07, with base 10.0 and cutoff 30.0.
      A missing reading is taken to be between 2.0 and 35.0.

      date         low  high            day           total  note
      2026-05-01   5.0  15.0           1.59            1.59
      2026-05-02  12.0  24.0           8.00            9.59
      2026-05-03  18.0  34.0          15.12           24.71
      2026-05-04     ?     ?  0.00 to 20.00  24.71 to 44.72  not in the file
      2026-05-05  13.0     ?  3.00 to 12.97  27.71 to 57.69  high missing
      2026-05-06   8.0  33.0          10.29  38.01 to 67.98
      2026-05-07     ?  21.5  4.02 to 11.50  42.04 to 79.48  low missing; line 2: the low isn't a possible temperature

      Total: 42.04 to 79.48 degree-days over 7 days, 3 with missing readings.

      """
    expect run_command("may {settings}") == CommandResult { stdout: expected }
    expect run_command("- {settings}", input: may) == CommandResult { stdout: expected }
  })
}

test "a day counts whether it crosses the base, the cutoff, both or neither" with scenarios {
  with_tool(() => {
    log = """
      date,low,high
      2026-04-28,-2,9
      2026-04-29,5,15
      2026-04-30,25,35
      2026-05-01,4,38
      2026-05-02,31,39
      2026-05-03,17,17
      """
    expected = """
      Degree-days from 2026-04-28 to 2026-05-03, with base 10.0 and cutoff 30.0.
      A missing reading is taken to be between -5.0 and 40.0.

      date         low  high    day  total  note
      2026-04-28  -2.0   9.0   0.00   0.00
      2026-04-29   5.0  15.0   1.59   1.59
      2026-04-30  25.0  35.0  18.40  20.00
      2026-05-01   4.0  38.0  10.40  30.40
      2026-05-02  31.0  39.0  20.00  50.40
      2026-05-03  17.0  17.0   7.00  57.40

      Total: 57.40 degree-days over 6 days, 0 with missing readings.

      stage     target  status
      veraison    1100  not yet
      budburst      20  reached on 2026-04-30

      """
    options = "--base 10 --cutoff 30 --coldest -5 --warmest 40"
    expect run_on(log, "{options} --stage veraison=1100 --stage budburst=20")
      == CommandResult { stdout: expected }
  })
}

test "a missing day is pointed out even if it can't have had any heat" with scenarios {
  with_tool(() => {
    input = "date,low,high\n2026-01-01,3,-3"
    output = run_command("- --base 10 --cutoff 30 --coldest -15 --warmest 8", input: input).stdout
    expect output.contains("0.00  both missing; line 2: the low is above the high\n")
    expect output.ends_with("Total: 0.00 degree-days over 1 day, 1 with missing readings.\n")
  })
}

test "every kind of missing or suspect reading gets its note" with scenarios {
  with_tool(() => {
    // The first row is outside the season.
    input = """
      date,low,high
      2026-04-30,M,M
      2026-05-01,12,20
      2026-05-02,12,
      2026-05-03,12,999
      2026-05-04,,20
      2026-05-05,,
      2026-05-06,,999
      2026-05-07,M,20
      2026-05-08,M,
      2026-05-09,M,999
      2026-05-10,20,12
      2026-05-11,10,999
      """
    expected = """
      Degree-days from 2026-05-01 to 2026-05-11, with base 10.0 and cutoff 30.0.
      A missing reading is taken to be between 11.0 and 28.0.

      date         low  high            day            total  note
      2026-05-01  12.0  20.0           6.00             6.00
      2026-05-02  12.0     ?  2.00 to 10.00    8.00 to 16.00  high missing
      2026-05-03  12.0     ?  2.00 to 10.00   10.00 to 26.00  high missing; line 5: the high isn't a possible temperature
      2026-05-04     ?  20.0  5.50 to 10.00   15.50 to 36.00  low missing
      2026-05-05     ?     ?  1.00 to 18.00   16.50 to 54.00  both missing
      2026-05-06     ?     ?  1.00 to 18.00   17.50 to 72.00  both missing; line 8: the high isn't a possible temperature
      2026-05-07     ?  20.0  5.50 to 10.00   23.00 to 82.00  low missing; line 9: the low isn't a possible temperature
      2026-05-08     ?     ?  1.00 to 18.00  24.00 to 100.00  both missing; line 10: the low isn't a possible temperature
      2026-05-09     ?     ?  1.00 to 18.00  25.00 to 118.00  both missing; line 11: the low isn't a possible temperature; line 11: the high isn't a possible temperature
      2026-05-10     ?     ?  1.00 to 18.00  26.00 to 136.00  both missing; line 12: the low is above the high
      2026-05-11  10.0     ?   0.00 to 9.00  26.00 to 145.00  high missing; taken to be between 10.0 and 28.0 instead; line 13: the high isn't a possible temperature; outside the plausible range

      Total: 26.00 to 145.00 degree-days over 11 days, 10 with missing readings.
      Warning: 1 day has a reading outside the plausible range, which was used as written.
      If it's right, --coldest and --warmest may be too close together for the missing readings.

      """
    options = "--base 10 --cutoff 30 --coldest 11 --warmest 28 --from 2026-05-01"
    expect run_command("- {options}", input: input) == CommandResult { stdout: expected }
  })
}

test "a reading outside the plausible range is used, with a warning" with scenarios {
  with_tool(() => {
    input = "date,low,high\n2026-07-01,12,28\n2026-07-02,11,20\n2026-07-03,,29"
    expected = """
      date         low  high             day           total  note
      2026-07-01  12.0  28.0           10.00           10.00
      2026-07-02  11.0  20.0            5.50           15.50  outside the plausible range
      2026-07-03     ?  29.0  10.50 to 19.00  26.00 to 34.50  low missing; taken to be between 12.0 and 29.0 instead; outside the plausible range

      Total: 26.00 to 34.50 degree-days over 3 days, 1 with missing readings.
      Warning: 2 days have a reading outside the plausible range, which was used as written.
      If it's right, --coldest and --warmest may be too close together for the missing readings.

      """
    expect run_command("- --base 10 --cutoff 30 --coldest 12 --warmest 28", input: input).stdout
      .ends_with(expected)
  })
}

test "a day says so if its missing reading wasn't kept to the plausible range" with scenarios {
  with_tool(() => {
    input = "date,low,high\n2026-07-01,25,\n2026-07-02,,15"
    expected = """
      A missing reading is taken to be between 15.0 and 25.0.

      date         low  high             day           total  note
      2026-07-01  25.0     ?  15.00 to 19.56  15.00 to 19.56  high missing; taken to be between 25.0 and 140.0 instead
      2026-07-02     ?  15.0    0.46 to 5.00  15.46 to 24.56  low missing; taken to be between -90.0 and 15.0 instead

      Total: 15.46 to 24.56 degree-days over 2 days, 2 with missing readings.

      """
    expect run_command("- --base 10 --cutoff 30 --coldest 15 --warmest 25", input: input).stdout
      .ends_with(expected)
  })
}

test "a logger's code counts as heat, and can get a stage called reached" with scenarios {
  with_tool(() => {
    input = """
      date,low,high
      2026-05-01,12,20
      2026-05-02,99.9,99.9
      2026-05-03,14,3
      2026-05-04,10,18

      """
    expected = """
      Degree-days from 2026-05-01 to 2026-05-04, with base 10.0 and cutoff 30.0.
      A missing reading is taken to be between 2.0 and 35.0.

      date         low  high            day           total  note
      2026-05-01  12.0  20.0           6.00            6.00
      2026-05-02  99.9  99.9          20.00           26.00  outside the plausible range
      2026-05-03     ?     ?  0.00 to 20.00  26.00 to 46.00  both missing; line 4: the low is above the high
      2026-05-04  10.0  18.0           4.00  30.00 to 50.00

      Total: 30.00 to 50.00 degree-days over 4 days, 1 with missing readings.
      Warning: 1 day has a reading outside the plausible range, which was used as written.
      If it's right, --coldest and --warmest may be too close together for the missing readings.

      stage     target  status
      budburst      25  reached on 2026-05-02

      """
    expect run_command("- {settings} --stage budburst=25", input: input)
      == CommandResult { stdout: expected }
  })
}
