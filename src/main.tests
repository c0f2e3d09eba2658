// The helpers here run the real main on a simulated machine. The tests that use them are in
// command/, with a file for each subject.
import server/scenarios { CommandResult, run_command, start_command }

pub const settings = "--base 10 --cutoff 30 --coldest 2 --warmest 35"
pub const limits_header = "from,to,low_min,low_max,high_min,high_max"

// The rows are out of order, and May 4 is absent.
pub const may = """
  date,low,high
  2026-05-07,-99,21.5
  2026-05-01,5,15
  2026-05-02,12,24
  2026-05-03,18,34
  2026-05-05,13,
  2026-05-06,8,33
  """

pub fn with_tool(scene: fn()) {
  scenarios.run(main, autostart: false, files: [("may", may)], scene)
}

// Runs the tool on a weather file that holds `log`.
pub fn run_on(log: Str, options: Str) -> CommandResult {
  scenarios.write_file("log.csv", log)
  run_command("log.csv {options}")
}

pub fn run_with_limits(log: Str, limits: Str, options: Str) -> CommandResult {
  scenarios.write_file("limits.csv", limits)
  run_on(log, "--limits limits.csv {options}")
}

pub fn refusal(exit_code: u8, message: Str) -> CommandResult {
  CommandResult { exit_code, stderr: "vineheat: {message}\n" }
}

test "a reader that goes away ends the tool quietly" with scenarios {
  with_tool(() => {
    process = start_command("may {settings}")
    process.close_output()
    expect process.wait_for_exit(1m) == 141
  })
}
