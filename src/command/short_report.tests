// What --summary leaves out, what it keeps, and the warnings that it adds.
import server/scenarios { CommandResult, run_command }
import ../main { limits_header, refusal, run_on, run_with_limits, settings, with_tool }

test "--summary leaves out the daily table" with scenarios {
  with_tool(() => {
    log = """
      date,low,high
      2026-05-01,5,15
      2026-05-02,12,24
      2026-05-03,18,34
      2026-05-05,13,
      2026-05-06,8,33
      """
    expected = """
      Degree-days from 2026-05-01 to 2026-05-06, with base 10.0 and cutoff 30.0.
      A missing reading is taken to be between 2.0 and 35.0.

      Total: 38.01 to 67.98 degree-days over 6 days, 2 with missing readings.

      stage     target  status
      budburst     9.5  reached on 2026-05-02
      shoots        35  reached between 2026-05-04 and 2026-05-06

      """
    expect run_on(log, "{settings} --stage budburst=9.5 --stage shoots=35 --summary")
      == CommandResult { stdout: expected }
  })
}

test "--summary can come first, and leaves out even a table of one day" with scenarios {
  with_tool(() => {
    log = """
      date,low,high
      2026-06-10,12,24
      """
    expected = """
      Degree-days from 2026-06-10 to 2026-06-10, with base 10.0 and cutoff 30.0.
      A missing reading is taken to be between 2.0 and 35.0.

      Total: 8.00 degree-days over 1 day, 0 with missing readings.

      """
    scenarios.write_file("log.csv", log)
    expect run_command("--summary log.csv {settings}") == CommandResult { stdout: expected }
  })
}

test "--summary works with standard input, and keeps the warnings" with scenarios {
  with_tool(() => {
    log = """
      date,low,high
      2026-07-01,14,26
      2026-07-02,22,38
      2026-07-03,16,28
      """
    expected = """
      Degree-days from 2026-07-01 to 2026-07-03, with base 10.0 and cutoff 30.0.
      A missing reading is taken to be between 2.0 and 35.0.

      Total: 39.45 degree-days over 3 days, 0 with missing readings.
      Warning: 1 day has a reading outside the plausible range, which was used as written.
      If it's right, --coldest and --warmest may be too close together for the missing readings.
      Warning: the reading farthest outside the plausible range is the high of 38.0 on 2026-07-02.
      Run without --summary to see each day's note.

      stage    target  status
      set          10  reached on 2026-07-01
      closure     500  not yet

      """
    options = "--base 10 --cutoff 30 --summary --coldest 2 --warmest 35"
    expect run_command("- {options} --stage set=10 --stage closure=500", input: log)
      == CommandResult { stdout: expected }
  })
}

test "--summary works with a chosen season, and gives each kind of status" with scenarios {
  with_tool(() => {
    log = """
      date,low,high
      2026-04-02,52,70
      2026-04-03,54,76
      2026-04-20,55,80
      """
    expected = """
      Degree-days from 2026-04-01 to 2026-04-04, with base 50.0 and cutoff 86.0.
      A missing reading is taken to be between 35.0 and 80.0.

      Total: 26.00 to 86.00 degree-days over 4 days, 2 with missing readings.

      stage      target  status
      budburst       26  reached between 2026-04-01 and 2026-04-03
      shoots         86  possible, on 2026-04-04 at the earliest
      flowering   86.01  not yet

      """
    options = "--base 50 --cutoff 86 --coldest 35 --warmest 80 --from 2026-04-01 --to 2026-04-04"
    targets = "--stage budburst=26 --stage shoots=86 --stage flowering=86.01"
    expect run_on(log, "{options} {targets} --summary") == CommandResult { stdout: expected }
  })
}

test "what's refused without --summary is refused in the same way with it" with scenarios {
  with_tool(() => {
    options = settings + each("", " --summary")
    log = "date,low,high\n2026-05-01,5,15\n"
    expect run_command("- {options}", input: "{log}2026-05-02,12,24\n2026-05-01,6,15\n")
      == refusal(1, "line 4: the readings for 2026-05-01 differ from those on line 2")

    limits = """
      {limits_header}
      05-01,05-31,4,18,14,33
      05-31,06-30,6,20,16,35
      """
    expect run_with_limits(log, limits, options)
      == refusal(1, "limits line 3: the row shares a day with the one on line 2")
    expect run_command("june {options}") == refusal(2, `"june": no such file or folder`)
    expect run_command("may {options} --from 2026-06-01")
      == refusal(2, "the season would start on 2026-06-01, after it ends on 2026-05-07")
  })
}

test "--summary is in the help, and takes no value" with scenarios {
  with_tool(() => {
    expect run_command("--help").stdout
      .contains("  --summary           leave out the daily table\n")
    expect run_command("may {settings} --summary=yes")
      == refusal(2, "--summary doesn't take a value (see --help)")
  })
}

test "the short report tells of each kind of suspect reading, if it's in the season"
    with scenarios {
  with_tool(() => {
    cells = each("M,20", "12,-9999", "M,999", "M,", "20,12")
    log = "date,low,high\n2026-05-01,{cells}\n2026-05-02,12,NA\n2026-05-03,,"
    expected = """
      3 with missing readings.
      Warning: 1 day has a suspect reading, which was treated as missing.
      Run without --summary to see each day's note.

      """
    expect run_command("- {settings} --summary", input: log).stdout.ends_with(expected)
    expect run_command("- {settings} --summary --from 2026-05-02", input: log).stdout
      .ends_with("2 with missing readings.\n")
  })
}

test "the short report says when a missing reading isn't taken to be what its heading says"
    with scenarios {
  with_tool(() => {
    // The first two days use the row, and the next two are outside it.
    log = """
      date,low,high
      2026-07-01,26,
      2026-07-03,M,1
      2026-07-04,15,
      2026-07-05,26,
      """
    limits = """
      {limits_header}
      07-01,07-04,20,26,22,26
      """
    expected = """
      Degree-days from 2026-07-01 to 2026-07-05, with base 10.0 and cutoff 30.0.
      A missing reading is taken to be between 2.0 and 26.0, unless its note says otherwise.

      Total: 48.00 to 62.19 degree-days over 5 days, 5 with missing readings.
      Warning: 1 day has a reading outside the plausible range, which was used as written.
      If it's right, --coldest and --warmest may be too close together for the missing readings.
      Warning: 2 days have a reading outside the limits, which may be too tight.
      Warning: the reading farthest outside the plausible range is the high of 1.0 on 2026-07-03.
      Warning: the missing low on 2026-07-03 was taken to be between -90.0 and 1.0 instead.
      Warning: the missing high on 2026-07-05 was taken to be between 26.0 and 140.0 instead.
      Warning: 2 days have a missing reading that was taken to be within the limits for its date instead.
      Warning: 1 day has a suspect reading, which was treated as missing.
      Run without --summary to see each day's note.

      stage  target  status
      set        40  reached between 2026-07-04 and 2026-07-05

      """
    options = "--base 10 --cutoff 30 --coldest 2 --warmest 26 --stage set=40 --summary"
    expect run_with_limits(log, limits, options) == CommandResult { stdout: expected }
  })
}

test "the short report adds nothing for limits that no day uses" with scenarios {
  with_tool(() => {
    log = "date,low,high\n2026-04-29,12,\n2026-05-01,12,24"
    limits = "{limits_header}\n05-01,05-31,4,18,14,33"
    expect run_with_limits(log, limits, "{settings} --summary").stdout
      .ends_with("over 3 days, 2 with missing readings.\n")
  })
}

test "the short report names a logger's code, and its day" with scenarios {
  with_tool(() => {
    log = "date,low,high\n2026-04-30,12,36\n2026-05-01,10,99.9\n2026-05-02,12,M\n"
    expected = """
      Degree-days from 2026-04-30 to 2026-05-02, with base 10.0 and cutoff 30.0.
      A missing reading is taken to be between 2.0 and 35.0.

      Total: 30.59 to 41.08 degree-days over 3 days, 1 with missing readings.
      Warning: 2 days have a reading outside the plausible range, which was used as written.
      If it's right, --coldest and --warmest may be too close together for the missing readings.
      Warning: the reading farthest outside the plausible range is the high of 99.9 on 2026-05-01.
      Warning: 1 day has a suspect reading, which was treated as missing.
      Run without --summary to see each day's note.

      stage     target  status
      budburst      25  reached on 2026-05-01

      """
    expect run_command("- {settings} --stage budburst=25 --summary", input: log)
      == CommandResult { stdout: expected }
  })
}

test "a tie for the farthest reading goes to the earliest date, and then to the low"
    with scenarios {
  with_tool(() => {
    log = "date,low,high\n2026-05-02,12,38\n2026-05-01,-1,38\n"
    expected = """
      Degree-days from 2026-05-01 to 2026-05-02, with base 10.0 and cutoff 30.0.
      A missing reading is taken to be between 2.0 and 35.0.

      Total: 22.53 degree-days over 2 days, 0 with missing readings.
      Warning: 2 days have a reading outside the plausible range, which was used as written.
      If it's right, --coldest and --warmest may be too close together for the missing readings.
      Warning: the reading farthest outside the plausible range is the low of -1.0 on 2026-05-01.
      Run without --summary to see each day's note.

      """
    expect run_command("- {settings} --summary", input: log) == CommandResult { stdout: expected }
  })
}
