// Which weather files are accepted, and which are refused.
import server/scenarios { CommandResult, run_command }
import ../main { may, refusal, run_on, settings, with_tool }

test "a spreadsheet's readings count to six places, and stages are judged on the unprinted total"
    with scenarios {
  with_tool(() => {
    log = """
      \u{feff},,
       High ,qc,DATE,low,qc
      10.2,Y,2026-05-01, 10 ,Y
      10.4,,2026-05-02,+10,
      10.40,N,2026-05-02,10.0,
      12.777777777777779,"a, b",2026-05-03,10.1234567,

      """
    expected = """
      Degree-days from 2026-05-01 to 2026-05-03, with base 10.0 and cutoff 30.0.
      A missing reading is taken to be between 2.0 and 35.0.

      date              low       high   day  total  note
      2026-05-01       10.0       10.2  0.10   0.10
      2026-05-02       10.0       10.4  0.20   0.30
      2026-05-03  10.123457  12.777778  1.45   1.75

      Total: 1.75 degree-days over 3 days, 0 with missing readings.

      stage       target  status
      a              0.3  reached on 2026-05-02
      b        1.7506175  reached on 2026-05-03
      c      1.750617501  not yet

      """
    targets = "--stage a=0.3 --stage b=1.7506175 --stage c=1.750617501"
    expect run_on(log.replace("\n", "\r\n"), "{settings} {targets}")
      == CommandResult { stdout: expected }
  })
}

test "two rows for a date that are suspect in the same way count as the first" with scenarios {
  with_tool(() => {
    input = "date,low,high\n2026-05-03,14,3\n2026-05-03,25,9\n2026-05-04,10,18\n"
    expected = """
      Degree-days from 2026-05-03 to 2026-05-04, with base 10.0 and cutoff 30.0.
      A missing reading is taken to be between 2.0 and 35.0.

      date         low  high            day          total  note
      2026-05-03     ?     ?  0.00 to 20.00  0.00 to 20.00  both missing; line 2: the low is above the high
      2026-05-04  10.0  18.0           4.00  4.00 to 24.00

      Total: 4.00 to 24.00 degree-days over 2 days, 1 with missing readings.

      """
    expect run_command("- {settings}", input: input) == CommandResult { stdout: expected }
  })
}

test "a last line with no line break is trusted" with scenarios {
  with_tool(() => {
    expected = """
      Degree-days from 2026-05-04 to 2026-05-04, with base 10.0 and cutoff 30.0.
      A missing reading is taken to be between 2.0 and 35.0.

      date         low  high   day  total  note
      2026-05-04  10.0  18.0  4.00   4.00

      Total: 4.00 degree-days over 1 day, 0 with missing readings.

      """
    expect run_command("- {settings}", input: "date,low,high\n2026-05-04,10,18")
      == CommandResult { stdout: expected }
  })
}

test "a mistake in the file exits with 1" with scenarios {
  with_tool(() => {
    scenarios.write_file("utf16", [0xff, 0xfe])
    expect run_command("utf16 {settings}") == refusal(1, "the file isn't UTF-8 text")
    expect run_command("- {settings}", input: "day,min,max")
      == refusal(1, "the first line has to name the columns date, low and high")
    expect run_command("- {settings}", input: "date,low,high")
      == refusal(1, "the file has no days, so give both --from and --to")
    expect run_command("- {settings} --from 2026-05-01", input: "date,low,high")
      == refusal(1, "the file has no days, so give both --from and --to")
    expect run_command("- {settings}", input: "{may}\n8 May,1,2")
      == refusal(1, "line 8: expected a date, written as YYYY-MM-DD")
    expect run_command("- {settings}", input: "{may}\n2026-05-01,1,2")
      == refusal(1, "line 8: the readings for 2026-05-01 differ from those on line 3")
    expect run_command("- {settings}", input: "{may}\n2026-05-08,1")
      == refusal(1, "line 8: a row has a different number of cells than the header")
  })
}
