// These tests run the real main on a simulated machine.
import server/scenarios { CommandResult, run_command, start_command }

pub const settings = "--base 10 --cutoff 30 --coldest 2 --warmest 35"
pub const limits_header = "from,to,low_min,low_max,high_min,high_max"

// The rows are out of order, and May 4 is absent.
pub const may = """
  date,low,high
  2026-05-07,-99,21.5
  2026-05-01,5,15
  2026-05-02,12,24
  2026-05-03,18,34
  2026-05-05,13,
  2026-05-06,8,33
  """

pub fn with_tool(scene: fn()) {
  scenarios.run(main, autostart: false, files: [("may", may)], scene)
}

// Runs the tool on a weather file that holds `log`.
pub fn run_on(log: Str, options: Str) -> CommandResult {
  scenarios.write_file("log.csv", log)
  run_command("log.csv {options}")
}

pub fn run_with_limits(log: Str, limits: Str, options: Str) -> CommandResult {
  scenarios.write_file("limits.csv", limits)
  run_on(log, "--limits limits.csv {options}")
}

pub fn refusal(exit_code: u8, message: Str) -> CommandResult {
  CommandResult { exit_code, stderr: "vineheat: {message}\n" }
}

test "prints daily and running totals" with scenarios {
  with_tool(() => {
    expected = """
      Degree-days from 2026-05-01 to 2026-05-07, with base 10.0 and cutoff 30.0.
      A missing reading is taken to be between 2.0 and 35.0.

      date         low  high            day           total  note
      2026-05-01   5.0  15.0           1.59            1.59
      2026-05-02  12.0  24.0           8.00            9.59
      2026-05-03  18.0  34.0          15.12           24.71
      2026-05-04     ?     ?  0.00 to 20.00  24.71 to 44.72  not in the file
      2026-05-05  13.0     ?  3.00 to 12.97  27.71 to 57.69  high missing
      2026-05-06   8.0  33.0          10.29  38.01 to 67.98
      2026-05-07     ?  21.5  4.02 to 11.50  42.04 to 79.48  low missing; line 2: the low isn't a possible temperature

      Total: 42.04 to 79.48 degree-days over 7 days, 3 with missing readings.

      """
    expect run_command("may {settings}") == CommandResult { stdout: expected }
    expect run_command("- {settings}", input: may) == CommandResult { stdout: expected }
  })
}

test "the season can be shorter or longer than the file" with scenarios {
  with_tool(() => {
    expect run_command("may {settings} --from 2026-05-02 --to 2026-05-02").stdout
      .ends_with("Total: 8.00 degree-days over 1 day, 0 with missing readings.\n")
    expect run_command("may {settings} --from 2026-04-30 --to 2026-05-09").stdout
      .ends_with("Total: 42.04 to 139.48 degree-days over 10 days, 6 with missing readings.\n")
    expect run_command(
      "- {settings} --from 2026-05-01 --to 2026-05-02",
      input: "date,low,high",
    ).stdout.ends_with("Total: 0.00 to 40.00 degree-days over 2 days, 2 with missing readings.\n")
  })
}

test "a missing day is pointed out even if it can't have had any heat" with scenarios {
  with_tool(() => {
    input = "date,low,high\n2026-01-01,3,-3"
    output = run_command("- --base 10 --cutoff 30 --coldest -15 --warmest 8", input: input).stdout
    expect output.contains("0.00  both missing; line 2: the low is above the high\n")
    expect output.ends_with("Total: 0.00 degree-days over 1 day, 1 with missing readings.\n")
  })
}

test "every kind of missing or suspect reading gets its note" with scenarios {
  with_tool(() => {
    // The first row is outside the season.
    input = """
      date,low,high
      2026-04-30,M,M
      2026-05-01,12,20
      2026-05-02,12,
      2026-05-03,12,999
      2026-05-04,,20
      2026-05-05,,
      2026-05-06,,999
      2026-05-07,M,20
      2026-05-08,M,
      2026-05-09,M,999
      2026-05-10,20,12
      2026-05-11,10,999
      """
    expected = """
      Degree-days from 2026-05-01 to 2026-05-11, with base 10.0 and cutoff 30.0.
      A missing reading is taken to be between 11.0 and 28.0.

      date         low  high            day            total  note
      2026-05-01  12.0  20.0           6.00             6.00
      2026-05-02  12.0     ?  2.00 to 10.00    8.00 to 16.00  high missing
      2026-05-03  12.0     ?  2.00 to 10.00   10.00 to 26.00  high missing; line 5: the high isn't a possible temperature
      2026-05-04     ?  20.0  5.50 to 10.00   15.50 to 36.00  low missing
      2026-05-05     ?     ?  1.00 to 18.00   16.50 to 54.00  both missing
      2026-05-06     ?     ?  1.00 to 18.00   17.50 to 72.00  both missing; line 8: the high isn't a possible temperature
      2026-05-07     ?  20.0  5.50 to 10.00   23.00 to 82.00  low missing; line 9: the low isn't a possible temperature
      2026-05-08     ?     ?  1.00 to 18.00  24.00 to 100.00  both missing; line 10: the low isn't a possible temperature
      2026-05-09     ?     ?  1.00 to 18.00  25.00 to 118.00  both missing; line 11: the low isn't a possible temperature; line 11: the high isn't a possible temperature
      2026-05-10     ?     ?  1.00 to 18.00  26.00 to 136.00  both missing; line 12: the low is above the high
      2026-05-11  10.0     ?   0.00 to 9.00  26.00 to 145.00  high missing; taken to be between 10.0 and 28.0 instead; line 13: the high isn't a possible temperature; outside the plausible range

      Total: 26.00 to 145.00 degree-days over 11 days, 10 with missing readings.
      Warning: 1 day has a reading outside the plausible range, which was used as written.
      If it's right, --coldest and --warmest may be too close together for the missing readings.

      """
    options = "--base 10 --cutoff 30 --coldest 11 --warmest 28 --from 2026-05-01"
    expect run_command("- {options}", input: input) == CommandResult { stdout: expected }
  })
}

test "a reading outside the plausible range is used, with a warning" with scenarios {
  with_tool(() => {
    input = "date,low,high\n2026-07-01,12,28\n2026-07-02,11,20\n2026-07-03,,29"
    expected = """
      date         low  high             day           total  note
      2026-07-01  12.0  28.0           10.00           10.00
      2026-07-02  11.0  20.0            5.50           15.50  outside the plausible range
      2026-07-03     ?  29.0  10.50 to 19.00  26.00 to 34.50  low missing; taken to be between 12.0 and 29.0 instead; outside the plausible range

      Total: 26.00 to 34.50 degree-days over 3 days, 1 with missing readings.
      Warning: 2 days have a reading outside the plausible range, which was used as written.
      If it's right, --coldest and --warmest may be too close together for the missing readings.

      """
    expect run_command("- --base 10 --cutoff 30 --coldest 12 --warmest 28", input: input).stdout
      .ends_with(expected)
  })
}

test "a day says so if its missing reading wasn't kept to the plausible range" with scenarios {
  with_tool(() => {
    input = "date,low,high\n2026-07-01,25,\n2026-07-02,,15"
    expected = """
      A missing reading is taken to be between 15.0 and 25.0.

      date         low  high             day           total  note
      2026-07-01  25.0     ?  15.00 to 19.56  15.00 to 19.56  high missing; taken to be between 25.0 and 140.0 instead
      2026-07-02     ?  15.0    0.46 to 5.00  15.46 to 24.56  low missing; taken to be between -90.0 and 15.0 instead

      Total: 15.46 to 24.56 degree-days over 2 days, 2 with missing readings.

      """
    expect run_command("- --base 10 --cutoff 30 --coldest 15 --warmest 25", input: input).stdout
      .ends_with(expected)
  })
}

test "a logger's code counts as heat, and can get a stage called reached" with scenarios {
  with_tool(() => {
    input = """
      date,low,high
      2026-05-01,12,20
      2026-05-02,99.9,99.9
      2026-05-03,14,3
      2026-05-04,10,18

      """
    expected = """
      Degree-days from 2026-05-01 to 2026-05-04, with base 10.0 and cutoff 30.0.
      A missing reading is taken to be between 2.0 and 35.0.

      date         low  high            day           total  note
      2026-05-01  12.0  20.0           6.00            6.00
      2026-05-02  99.9  99.9          20.00           26.00  outside the plausible range
      2026-05-03     ?     ?  0.00 to 20.00  26.00 to 46.00  both missing; line 4: the low is above the high
      2026-05-04  10.0  18.0           4.00  30.00 to 50.00

      Total: 30.00 to 50.00 degree-days over 4 days, 1 with missing readings.
      Warning: 1 day has a reading outside the plausible range, which was used as written.
      If it's right, --coldest and --warmest may be too close together for the missing readings.

      stage     target  status
      budburst      25  reached on 2026-05-02

      """
    expect run_command("- {settings} --stage budburst=25", input: input)
      == CommandResult { stdout: expected }
  })
}

test "two rows for a date that are suspect in the same way count as the first" with scenarios {
  with_tool(() => {
    input = "date,low,high\n2026-05-03,14,3\n2026-05-03,25,9\n2026-05-04,10,18\n"
    expected = """
      Degree-days from 2026-05-03 to 2026-05-04, with base 10.0 and cutoff 30.0.
      A missing reading is taken to be between 2.0 and 35.0.

      date         low  high            day          total  note
      2026-05-03     ?     ?  0.00 to 20.00  0.00 to 20.00  both missing; line 2: the low is above the high
      2026-05-04  10.0  18.0           4.00  4.00 to 24.00

      Total: 4.00 to 24.00 degree-days over 2 days, 1 with missing readings.

      """
    expect run_command("- {settings}", input: input) == CommandResult { stdout: expected }
  })
}

test "a last line with no line break is trusted" with scenarios {
  with_tool(() => {
    expected = """
      Degree-days from 2026-05-04 to 2026-05-04, with base 10.0 and cutoff 30.0.
      A missing reading is taken to be between 2.0 and 35.0.

      date         low  high   day  total  note
      2026-05-04  10.0  18.0  4.00   4.00

      Total: 4.00 degree-days over 1 day, 0 with missing readings.

      """
    expect run_command("- {settings}", input: "date,low,high\n2026-05-04,10,18")
      == CommandResult { stdout: expected }
  })
}

test "a mistake in the file exits with 1" with scenarios {
  with_tool(() => {
    scenarios.write_file("utf16", [0xff, 0xfe])
    expect run_command("utf16 {settings}") == refusal(1, "the file isn't UTF-8 text")
    expect run_command("- {settings}", input: "day,min,max")
      == refusal(1, "the first line has to name the columns date, low and high")
    expect run_command("- {settings}", input: "date,low,high")
      == refusal(1, "the file has no days, so give both --from and --to")
    expect run_command("- {settings} --from 2026-05-01", input: "date,low,high")
      == refusal(1, "the file has no days, so give both --from and --to")
    expect run_command("- {settings}", input: "{may}\n8 May,1,2")
      == refusal(1, "line 8: expected a date, written as YYYY-MM-DD")
    expect run_command("- {settings}", input: "{may}\n2026-05-01,1,2")
      == refusal(1, "line 8: the readings for 2026-05-01 differ from those on line 3")
    expect run_command("- {settings}", input: "{may}\n2026-05-08,1")
      == refusal(1, "line 8: a row has a different number of cells than the header")
  })
}

test "a mistake on the command line exits with 2" with scenarios {
  with_tool(() => {
    expect run_command("june {settings}") == refusal(2, `"june": no such file or folder`)
    expect run_command("may {settings} --from 2026-06-01")
      == refusal(2, "the season would start on 2026-06-01, after it ends on 2026-05-07")
    expect run_command("may --base 10 --cutoff 30 --coldest 2")
      == refusal(2, "--warmest is needed (see --help)")
    expect run_command("may --base 10 --cutoff 10 --coldest 2 --warmest 35")
      == refusal(2, "--base has to be below --cutoff (see --help)")
    expect run_command("may --base 10 --cutoff 30 --coldest 35 --warmest 2")
      == refusal(2, "--coldest has to be below --warmest (see --help)")
    expect run_command("may --base 10 --cutoff 300 --coldest 2 --warmest 35")
      == refusal(2, "--cutoff: has to be from -90 to 140 (see --help)")
  })
}

test "a reader that goes away ends the tool quietly" with scenarios {
  with_tool(() => {
    process = start_command("may {settings}")
    process.close_output()
    expect process.wait_for_exit(1m) == 141
  })
}

fn repeated_limits_refusal() -> CommandResult {
  refusal(2, "--limits can only be given once (see --help)")
}

test "a second limits file doesn't replace the first" with scenarios {
  with_tool(() => {
    scenarios.write_file("log.csv", "date,low,high\n2026-05-01,12,24\n2026-05-03,12,24\n")
    scenarios.write_file("neighbor.csv", "{limits_header}\n2026-05-02,2026-05-02,4,6,8,10\n")
    scenarios.write_file("yearly.csv", "{limits_header}\n05-01,05-31,10,14,20,26\n")
    options = "{settings} --limits neighbor.csv --limits yearly.csv --stage shoots=20"
    expect run_command("log.csv {options}") == repeated_limits_refusal()
  })
}

table LimitsFile | rows: Str {
  neighbor       | "2026-05-04,2026-05-04,4,6,8,10"
  yearly         | "05-01,05-31,10,14,20,26"
  mistaken       | "05-01,05-32,10,14,20,26"
}

data LimitsOption { file: LimitsFile, is_joined: Bool, position: u8 }

test "every limits file that's given is used, or the command is refused before any file is read" (
  given: List<LimitsOption>,
  is_short: Bool,
) with scenarios {
  with_tool(() => {
    for file in LimitsFile.all {
      scenarios.write_file(file.name, "{limits_header}\n{file.rows}")
    }

    scenarios.write_file("headless", "2026-05-01,12,24")
    var words: List<Text> = ["LOG", settings]
    if is_short { words.push("--summary") }
    for option in given {
      separator = if option.is_joined { "=" } else { " " }
      words.insert(Int(option.position) % (words.size + 1), "--limits{separator}{option.file.name}")
    }

    command = words.join(" ")
    outcome = run_command(command.replace("LOG", "may"))
    match given.map(option => option.file) {
      [] => expect outcome.stdout.contains("Total: 42.04 to 79.48")
      [:neighbor] => expect outcome.stdout.contains("Total: 42.04 to 59.48")
      [:yearly] => expect outcome.stdout.contains("Total: 52.26 to 62.27")
      [:mistaken] => expect outcome.exit_code == 1 and outcome.stdout == ""
      else => for log in ["may", "headless", "absent"] {
        expect run_command(command.replace("LOG", log)) == repeated_limits_refusal()
      }
    }
  })
}

test "a stage or a weather file that's named --limits isn't a second limits file" with scenarios {
  with_tool(() => {
    scenarios.write_file("--limits", may)
    scenarios.write_file("limits.csv", limits_header)
    expect run_command("{settings} --limits limits.csv --stage=--limits=1 -- --limits").stdout
      .ends_with("--limits       1  reached on 2026-05-01\n")
  })
}

test "the last of any other repeated option counts, and so does every --stage" with scenarios {
  with_tool(() => {
    earlier = "--base 5 --cutoff 20 --coldest 0 --warmest 40 --from 2026-04-01 --to 2026-06-01"
    later = "{settings} --from 2026-05-02 --to 2026-05-06 --summary --stage a=8 --stage a=99"
    outcome = run_command("may {earlier} --summary {later}")
    expect outcome == run_command("may {later}")
    expect outcome.stdout.ends_with("8  reached on 2026-05-02\na          99  not yet\n")
  })
}

test "a day counts whether it crosses the base, the cutoff, both or neither" with scenarios {
  with_tool(() => {
    log = """
      date,low,high
      2026-04-28,-2,9
      2026-04-29,5,15
      2026-04-30,25,35
      2026-05-01,4,38
      2026-05-02,31,39
      2026-05-03,17,17
      """
    expected = """
      Degree-days from 2026-04-28 to 2026-05-03, with base 10.0 and cutoff 30.0.
      A missing reading is taken to be between -5.0 and 40.0.

      date         low  high    day  total  note
      2026-04-28  -2.0   9.0   0.00   0.00
      2026-04-29   5.0  15.0   1.59   1.59
      2026-04-30  25.0  35.0  18.40  20.00
      2026-05-01   4.0  38.0  10.40  30.40
      2026-05-02  31.0  39.0  20.00  50.40
      2026-05-03  17.0  17.0   7.00  57.40

      Total: 57.40 degree-days over 6 days, 0 with missing readings.

      stage     target  status
      veraison    1100  not yet
      budburst      20  reached on 2026-04-30

      """
    options = "--base 10 --cutoff 30 --coldest -5 --warmest 40"
    expect run_on(log, "{options} --stage veraison=1100 --stage budburst=20")
      == CommandResult { stdout: expected }
  })
}

test "a spreadsheet's readings count to six places, and stages are judged on the unprinted total"
    with scenarios {
  with_tool(() => {
    log = """
      \u{feff},,
       High ,qc,DATE,low,qc
      10.2,Y,2026-05-01, 10 ,Y
      10.4,,2026-05-02,+10,
      10.40,N,2026-05-02,10.0,
      12.777777777777779,"a, b",2026-05-03,10.1234567,

      """
    expected = """
      Degree-days from 2026-05-01 to 2026-05-03, with base 10.0 and cutoff 30.0.
      A missing reading is taken to be between 2.0 and 35.0.

      date              low       high   day  total  note
      2026-05-01       10.0       10.2  0.10   0.10
      2026-05-02       10.0       10.4  0.20   0.30
      2026-05-03  10.123457  12.777778  1.45   1.75

      Total: 1.75 degree-days over 3 days, 0 with missing readings.

      stage       target  status
      a              0.3  reached on 2026-05-02
      b        1.7506175  reached on 2026-05-03
      c      1.750617501  not yet

      """
    targets = "--stage a=0.3 --stage b=1.7506175 --stage c=1.750617501"
    expect run_on(log.replace("\n", "\r\n"), "{settings} {targets}")
      == CommandResult { stdout: expected }
  })
}

test "the last --coldest and --to count, even for a file with no rows" with scenarios {
  with_tool(() => {
    expected = """
      Degree-days from 2028-02-28 to 2028-03-01, with base 10.0 and cutoff 30.0.
      A missing reading is taken to be between 14.0 and 35.0.

      date        low  high            day           total  note
      2028-02-28    ?     ?  4.00 to 20.00   4.00 to 20.00  not in the file
      2028-02-29    ?     ?  4.00 to 20.00   8.00 to 40.00  not in the file
      2028-03-01    ?     ?  4.00 to 20.00  12.00 to 60.00  not in the file

      Total: 12.00 to 60.00 degree-days over 3 days, 3 with missing readings.

      stage    target  status
      set           8  reached between 2028-02-28 and 2028-02-29, but only by counting days after the last reading
      closure      60  possible, on 2028-03-01 at the earliest

      """
    earlier = "--coldest 2 --to 2028-12-31"
    later = "--base 10 --cutoff 30 --coldest 14 --warmest 35 --from 2028-02-28 --to 2028-03-01"
    expect run_on("date,low,high\n", "{earlier} {later} --stage set=8 --stage closure=60")
      == CommandResult { stdout: expected }
  })
}

test "a season can't start after the file's only date" with scenarios {
  with_tool(() => {
    expect run_on("date,low,high\n2026-05-01,12,24\n", "{settings} --from 2026-06-01")
      == refusal(2, "the season would start on 2026-06-01, after it ends on 2026-05-01")
  })
}

test "even the same limits file can't be given twice" with scenarios {
  with_tool(() => {
    scenarios.write_file("limits.csv", "{limits_header}\n")
    expect run_command("absent.csv {settings} --limits=limits.csv --limits limits.csv")
      == repeated_limits_refusal()
  })
}
