// The status that each stage is given.
import server/scenarios { CommandResult, run_command }
import ../main { limits_header, refusal, run_with_limits, settings, with_tool }

test "gives a verdict on each stage" with scenarios {
  with_tool(() => {
    targets = "--stage budburst=9.5 --stage shoots=40 --stage flowering=60 --stage véraison=1100"
    expected = """
      3 with missing readings.

      stage      target  status
      budburst      9.5  reached on 2026-05-02
      shoots         40  reached between 2026-05-04 and 2026-05-07
      flowering      60  possible, on 2026-05-06 at the earliest
      véraison     1100  not yet

      """
    expect run_command("may {settings} {targets}").stdout.ends_with(expected)
  })
}

test "stages are listed in the order that they were given" with scenarios {
  with_tool(() => {
    expected = """
      stage  target  status
      b           9  reached on 2026-05-02
      c         100  not yet
      a           1  reached on 2026-05-01

      """
    output = run_command("may {settings} --stage b=9 --stage c=100 --stage a=1").stdout
    expect output.ends_with(expected)
  })
}

test "a stage needs a name and a target" with scenarios {
  with_tool(() => {
    expect run_command("may {settings} --stage 350")
      == refusal(2, "--stage takes NAME=VALUE (see --help)")
    expect run_command("may {settings} --stage =350")
      == refusal(2, "--stage takes NAME=VALUE (see --help)")
    expect run_command("may {settings} --stage bud=0")
      == refusal(2, "--stage: a target has to be above 0 (see --help)")
  })
}

test "a stage isn't plainly reached on days that haven't come" with scenarios {
  with_tool(() => {
    log = "date,low,high\n2027-01-05,12,24\n"
    limits = "{limits_header}\n12-01,02-28,10,14,20,26\n"
    expected = """
      Degree-days from 2027-01-05 to 2027-01-31, with base 10.0 and cutoff 30.0.
      A missing reading is taken to be between 2.0 and 35.0, unless its note says otherwise.

      Total: 138.00 to 268.00 degree-days over 27 days, 26 with missing readings.
      Warning: 26 days have a missing reading that was taken to be within the limits for its date instead.
      Run without --summary to see each day's note.

      stage     target  status
      set            8  reached on 2027-01-05
      closure      100  reached between 2027-01-15 and 2027-01-24, but only by counting days after the last reading
      veraison     200  possible, on 2027-01-25 at the earliest
      harvest      300  not yet

      """
    targets = "--stage set=8 --stage closure=100 --stage veraison=200 --stage harvest=300"
    expect run_with_limits(log, limits, "{settings} --to 2027-01-31 {targets} --summary")
      == CommandResult { stdout: expected }
  })
}

test "the last reading can be a lone one, but not a blank or a suspect one" with scenarios {
  with_tool(() => {
    log = """
      date,low,high
      2026-05-01,12,24
      2026-05-02,12,
      2026-05-03,M,-9999
      2026-05-04,25,9
      2026-05-05,,
      """
    limits = "{limits_header}\n05-01,05-31,10,14,20,26\n"
    expected = """
      Degree-days from 2026-05-01 to 2026-05-05, with base 10.0 and cutoff 30.0.
      A missing reading is taken to be between 2.0 and 35.0, unless its note says otherwise.

      date         low  high            day           total  note
      2026-05-01  12.0  24.0           8.00            8.00
      2026-05-02  12.0     ?   6.00 to 9.00  14.00 to 17.00  high missing; high 20.0 to 26.0 by limits line 2
      2026-05-03     ?     ?  5.00 to 10.00  19.00 to 27.00  both missing; low 10.0 to 14.0 and high 20.0 to 26.0 by limits line 2; line 4: the low isn't a possible temperature; line 4: the high isn't a possible temperature
      2026-05-04     ?     ?  5.00 to 10.00  24.00 to 37.00  both missing; low 10.0 to 14.0 and high 20.0 to 26.0 by limits line 2; line 5: the low is above the high
      2026-05-05     ?     ?  5.00 to 10.00  29.00 to 47.00  both missing; low 10.0 to 14.0 and high 20.0 to 26.0 by limits line 2

      Total: 29.00 to 47.00 degree-days over 5 days, 4 with missing readings.

      stage     target  status
      budburst      14  reached on 2026-05-02
      shoots        18  reached on 2026-05-03, but only by counting days after the last reading
      leaves        29  reached between 2026-05-04 and 2026-05-05, but only by counting days after the last reading

      """
    targets = "--stage budburst=14 --stage shoots=18 --stage leaves=29"
    expect run_with_limits(log, limits, "{settings} {targets}")
      == CommandResult { stdout: expected }
  })
}

test "the last reading can be outside the season" with scenarios {
  with_tool(() => {
    log = "date,low,high,r\n2026-05-01,12,24,\"frost,\rthen sun\"\n2026-05-09,10,99.9,\n"
    limits = "{limits_header}\n05-01,05-31,10,14,20,26\n"
    expected = """
      Degree-days from 2026-05-01 to 2026-05-03, with base 10.0 and cutoff 30.0.
      A missing reading is taken to be between 2.0 and 35.0, unless its note says otherwise.

      Total: 18.00 to 28.00 degree-days over 3 days, 2 with missing readings.
      Warning: 2 days have a missing reading that was taken to be within the limits for its date instead.
      Run without --summary to see each day's note.

      stage   target  status
      shoots      13  reached on 2026-05-02

      """
    expect run_with_limits(log, limits, "{settings} --to 2026-05-03 --stage shoots=13 --summary")
      == CommandResult { stdout: expected }
  })
}

test "with no usable reading, no stage is plainly reached, even without limits" with scenarios {
  with_tool(() => {
    log = "date,low,high\n" + each("", "2026-05-09,M,")
    options = "--base 10 --cutoff 30 --coldest 14 --warmest 35 --from 2026-05-01 --to 2026-05-02"
    expect run_command("- {options} --stage set=4", input: log).stdout
      .ends_with("reached on 2026-05-01, but only by counting days after the last reading\n")
  })
}
