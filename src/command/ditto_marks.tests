// Ditto marks (") can't hide a row of either file, and sound remarks are still accepted.
import server/scenarios { CommandResult, run_command }
import ../main { limits_header, refusal, run_with_limits, settings, with_tool }

fn hidden_rows_refusal(line: Int) -> CommandResult {
  refusal(1, "line {line}: a quoted cell spans lines and holds a date, so it may hide rows")
}

test "two ditto marks don't swallow a row" with scenarios {
  with_tool(() => {
    input = """
      date,low,high,remark
      2026-05-01,12,20,sun
      2026-05-02,12,24,"
      2026-05-03,18,30,"

      """
    expect run_command("- {settings} --stage budburst=15", input: input) == hidden_rows_refusal(3)
  })
}

test "ditto marks before the readings don't give one date another's" with scenarios {
  with_tool(() => {
    input = """
      date,remark,low,high
      2026-05-01,frost,2,8

      2026-05-02,",3,9
      2026-05-03,",18,30
      2026-05-04,sun,12,20

      """
    expect run_command("- {settings}", input: input.replace("\n", "\r\n")) == hidden_rows_refusal(4)
  })
}

test "ditto marks refuse the file even outside the season" with scenarios {
  with_tool(() => {
    input = """
      remark,date,low,high
      "frost,
      then sun",2026-05-01,2,8
      ",2026-05-02,3,9
      ",2026-05-03,18,30
      sun,2026-05-04,12,20

      """
    expect run_command("- {settings} --from 2026-05-04", input: input) == hidden_rows_refusal(4)
  })
}

test "a ditto mark in the header doesn't swallow a row" with scenarios {
  with_tool(() => {
    input = """
      date,low,high,"
      2026-05-01,12,20,"
      2026-05-02,12,24,sun

      """
    expect run_command("- {settings}", input: input) == hidden_rows_refusal(1)
  })
}

test "ditto marks don't swallow a row at a lone CR" with scenarios {
  with_tool(() => {
    input = "date,low,high,r\n2026-05-01,12,24,\"\r2026-05-02,12,24,\"\n"
    expect run_command("- {settings}", input: input) == hidden_rows_refusal(2)
  })
}

test "a remark can span lines, hold a date, or be a properly quoted ditto mark" with scenarios {
  with_tool(() => {
    ditto = `""""`
    input = """
      date,low,high,remark
      2026-05-01,12,20,"sun,
      then hail at 16-30"
      2026-05-02,12,24,"sprayed, next on 2026-05-12"
      2026-05-03,18,30,{ditto}
      2026-05-04,30,18,{ditto}

      """
    expected = """
      Degree-days from 2026-05-01 to 2026-05-04, with base 10.0 and cutoff 30.0.
      A missing reading is taken to be between 2.0 and 35.0.

      date         low  high            day           total  note
      2026-05-01  12.0  20.0           6.00            6.00
      2026-05-02  12.0  24.0           8.00           14.00
      2026-05-03  18.0  30.0          14.00           28.00
      2026-05-04     ?     ?  0.00 to 20.00  28.00 to 48.00  both missing; line 6: the low is above the high

      Total: 28.00 to 48.00 degree-days over 4 days, 1 with missing readings.

      stage     target  status
      budburst      15  reached on 2026-05-03

      """
    expect run_command("- {settings} --stage budburst=15", input: input)
      == CommandResult { stdout: expected }
  })
}

test "ditto marks don't swallow a row of limits" with scenarios {
  with_tool(() => {
    log = """
      date,low,high
      2026-05-01,12,20
      """
    limits = """
      {limits_header},source
      04-01,04-30,2,12,8,26,station
      05-01,05-31,4,16,14,28,"
      06-01,06-30,8,18,16,32,"
      """
    expect run_with_limits(log, limits, settings)
      == refusal(1, "limits line 3: a quoted cell spans lines, so it may hide rows")
  })
}

test "ditto marks don't swallow a row of limits at a lone CR" with scenarios {
  with_tool(() => {
    log = "date,low,high\n2026-05-01,12,24\n2026-05-03,12,24\n"
    limits = "{limits_header},r\n05-01,05-01,10,14,20,26,\"\r05-02,05-02,10,14,20,26,\"\n"
    expect run_with_limits(log, limits, settings)
      == refusal(1, "limits line 2: a quoted cell spans lines, so it may hide rows")
  })
}
