// Wrong options, the dates of the season, and options that are given twice.
import server/scenarios { CommandResult, run_command }
import ../main { limits_header, may, refusal, run_on, settings, with_tool }

table LimitsFile | rows: Str {
  neighbor       | "2026-05-04,2026-05-04,4,6,8,10"
  yearly         | "05-01,05-31,10,14,20,26"
  mistaken       | "05-01,05-32,10,14,20,26"
}

data LimitsOption { file: LimitsFile, is_joined: Bool, position: u8 }

fn repeated_limits_refusal() -> CommandResult {
  refusal(2, "--limits can only be given once (see --help)")
}

test "a mistake on the command line exits with 2" with scenarios {
  with_tool(() => {
    expect run_command("june {settings}") == refusal(2, `"june": no such file or folder`)
    expect run_command("may {settings} --from 2026-06-01")
      == refusal(2, "the season would start on 2026-06-01, after it ends on 2026-05-07")
    expect run_command("may --base 10 --cutoff 30 --coldest 2")
      == refusal(2, "--warmest is needed (see --help)")
    expect run_command("may --base 10 --cutoff 10 --coldest 2 --warmest 35")
      == refusal(2, "--base has to be below --cutoff (see --help)")
    expect run_command("may --base 10 --cutoff 30 --coldest 35 --warmest 2")
      == refusal(2, "--coldest has to be below --warmest (see --help)")
    expect run_command("may --base 10 --cutoff 300 --coldest 2 --warmest 35")
      == refusal(2, "--cutoff: has to be from -90 to 140 (see --help)")
  })
}

test "the season can be shorter or longer than the file" with scenarios {
  with_tool(() => {
    expect run_command("may {settings} --from 2026-05-02 --to 2026-05-02").stdout
      .ends_with("Total: 8.00 degree-days over 1 day, 0 with missing readings.\n")
    expect run_command("may {settings} --from 2026-04-30 --to 2026-05-09").stdout
      .ends_with("Total: 42.04 to 139.48 degree-days over 10 days, 6 with missing readings.\n")
    expect run_command(
      "- {settings} --from 2026-05-01 --to 2026-05-02",
      input: "date,low,high",
    ).stdout.ends_with("Total: 0.00 to 40.00 degree-days over 2 days, 2 with missing readings.\n")
  })
}

test "a season can't start after the file's only date" with scenarios {
  with_tool(() => {
    expect run_on("date,low,high\n2026-05-01,12,24\n", "{settings} --from 2026-06-01")
      == refusal(2, "the season would start on 2026-06-01, after it ends on 2026-05-01")
  })
}

test "the last of any other repeated option counts, and so does every --stage" with scenarios {
  with_tool(() => {
    earlier = "--base 5 --cutoff 20 --coldest 0 --warmest 40 --from 2026-04-01 --to 2026-06-01"
    later = "{settings} --from 2026-05-02 --to 2026-05-06 --summary --stage a=8 --stage a=99"
    outcome = run_command("may {earlier} --summary {later}")
    expect outcome == run_command("may {later}")
    expect outcome.stdout.ends_with("8  reached on 2026-05-02\na          99  not yet\n")
  })
}

test "the last --coldest and --to count, even for a file with no rows" with scenarios {
  with_tool(() => {
    expected = """
      Degree-days from 2028-02-28 to 2028-03-01, with base 10.0 and cutoff 30.0.
      A missing reading is taken to be between 14.0 and 35.0.

      date        low  high            day           total  note
      2028-02-28    ?     ?  4.00 to 20.00   4.00 to 20.00  not in the file
      2028-02-29    ?     ?  4.00 to 20.00   8.00 to 40.00  not in the file
      2028-03-01    ?     ?  4.00 to 20.00  12.00 to 60.00  not in the file

      Total: 12.00 to 60.00 degree-days over 3 days, 3 with missing readings.

      stage    target  status
      set           8  reached between 2028-02-28 and 2028-02-29, but only by counting days after the last reading
      closure      60  possible, on 2028-03-01 at the earliest

      """
    earlier = "--coldest 2 --to 2028-12-31"
    later = "--base 10 --cutoff 30 --coldest 14 --warmest 35 --from 2028-02-28 --to 2028-03-01"
    expect run_on("date,low,high\n", "{earlier} {later} --stage set=8 --stage closure=60")
      == CommandResult { stdout: expected }
  })
}

test "a second limits file doesn't replace the first" with scenarios {
  with_tool(() => {
    scenarios.write_file("log.csv", "date,low,high\n2026-05-01,12,24\n2026-05-03,12,24\n")
    scenarios.write_file("neighbor.csv", "{limits_header}\n2026-05-02,2026-05-02,4,6,8,10\n")
    scenarios.write_file("yearly.csv", "{limits_header}\n05-01,05-31,10,14,20,26\n")
    options = "{settings} --limits neighbor.csv --limits yearly.csv --stage shoots=20"
    expect run_command("log.csv {options}") == repeated_limits_refusal()
  })
}

test "even the same limits file can't be given twice" with scenarios {
  with_tool(() => {
    scenarios.write_file("limits.csv", "{limits_header}\n")
    expect run_command("absent.csv {settings} --limits=limits.csv --limits limits.csv")
      == repeated_limits_refusal()
  })
}

test "every limits file that's given is used, or the command is refused before any file is read" (
  given: List<LimitsOption>,
  is_short: Bool,
) with scenarios {
  with_tool(() => {
    for file in LimitsFile.all {
      scenarios.write_file(file.name, "{limits_header}\n{file.rows}")
    }

    scenarios.write_file("headless", "2026-05-01,12,24")
    var words: List<Text> = ["LOG", settings]
    if is_short { words.push("--summary") }
    for option in given {
      separator = if option.is_joined { "=" } else { " " }
      words.insert(Int(option.position) % (words.size + 1), "--limits{separator}{option.file.name}")
    }

    command = words.join(" ")
    outcome = run_command(command.replace("LOG", "may"))
    match given.map(option => option.file) {
      [] => expect outcome.stdout.contains("Total: 42.04 to 79.48")
      [:neighbor] => expect outcome.stdout.contains("Total: 42.04 to 59.48")
      [:yearly] => expect outcome.stdout.contains("Total: 52.26 to 62.27")
      [:mistaken] => expect outcome.exit_code == 1 and outcome.stdout == ""
      else => for log in ["may", "headless", "absent"] {
        expect run_command(command.replace("LOG", log)) == repeated_limits_refusal()
      }
    }
  })
}

test "a stage or a weather file that's named --limits isn't a second limits file" with scenarios {
  with_tool(() => {
    scenarios.write_file("--limits", may)
    scenarios.write_file("limits.csv", limits_header)
    expect run_command("{settings} --limits limits.csv --stage=--limits=1 -- --limits").stdout
      .ends_with("--limits       1  reached on 2026-05-01\n")
  })
}
