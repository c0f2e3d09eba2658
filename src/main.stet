// The command: it reads the options and the file, and prints the report.
import cli
import io
import system
import time { Date }
import ./bounds { Plausible }
import ./calendar { Calendar }
import ./findings { Findings, Request }
import ./limits_file
import ./report
import ./season { Season }
import ./stages { Stage, Target }
import ./units { Temperature }
import ./wave { Thresholds }
import ./weather_file { WeatherFile }

// Totals growing degree-days, with lower and upper bounds where readings are missing.
// Give every temperature in the same unit, either Celsius or Fahrenheit.
data Options {
  file: cli.FileOrDash,  // a CSV file with the columns date, low and high, or - for standard input
  base: Temperature,     // growth stops below this
  cutoff: Temperature,   // heat above this adds nothing more
  coldest: Temperature,  // the coldest that a missing reading could plausibly be
  warmest: Temperature,  // the warmest that a missing reading could plausibly be
  // a CSV file with the columns from, to, low_min, low_max, high_min and high_max
  limits: cli.File?,
  stages: List<(Text, Target)>,  // a stage and its target total, such as flowering=350
  first: Date?,                  // the season's first day (default: the file's earliest)
  last: Date?,                   // the season's last day (default: the file's latest)
  summary: Bool,                 // leave out the daily table
}
  where base < cutoff, "--base has to be below --cutoff",
    coldest < warmest, "--coldest has to be below --warmest"

Options is cli.Cli {
  file as "FILE",
  base as "--base DEGREES",
  cutoff as "--cutoff DEGREES",
  coldest as "--coldest DEGREES",
  warmest as "--warmest DEGREES",
  limits as "--limits FILE",
  stages as "--stage NAME=TOTAL",
  first as "--from DATE",
  last as "--to DATE"
}

// cli keeps just the last value of a repeated option, which would drop a whole file of limits. A
// List would keep them all, but --help would then say that --limits can be repeated.
fn read_options() -> Options {
  options = cli.read<Options>("vineheat")

  // cli has refused any value that looks like an option, and only operands come after "--".
  words = Env.args()
  end = words.find_where(word => word == "--") else words.size
  if words[..end].count(word => word == "--limits" or word.starts_with("--limits=")) > 1 {
    fail cli.invalid("vineheat", "--limits can only be given once")
  }

  options
}

type SeasonError = no_dates | backward(first: Date, last: Date)

spec fn Options.allows(self, date: Date) -> Bool {
  (if @first is some(from) { from.day_number() <= date.day_number() })
    and (if @last is some(to) { date.day_number() <= to.day_number() })
}

fn choose_season(options: Options, file: WeatherFile) -> Season {
  // Each end is the date that was asked for, or else one of the file's that leaves out no row.
  claim if succeeds {
    if options.first is some(asked) {
      result.first == asked
    } else {
      file.entries.has(result.first)
        and every date, _ in file.entries { result.first.day_number() <= date.day_number() }
    }
  }

  claim if succeeds {
    if options.last is some(asked) {
      result.last == asked
    } else {
      file.entries.has(result.last)
        and every date, _ in file.entries { date.day_number() <= result.last.day_number() }
    }
  }

  // It's refused only if it's backward, or has an open end and none of the file's dates.
  claim if options.first is some(from) and options.last is some(to) {
    succeeds == (from.day_number() <= to.day_number())
  }

  claim if options.first is none or options.last is none {
    succeeds == any date, _ in file.entries { options.allows(date) }
  }

  dates = file.entries.keys()
  first = options.first else dates.min() else fail SeasonError.no_dates
  last = options.last else dates.max() else fail SeasonError.no_dates
  if last.day_number() < first.day_number() { fail SeasonError.backward(first, last) }
  Season { first, last }
}

fn read_limits(file: cli.File?, plausible: Plausible) -> Calendar? {
  limits_file.parse(io.reader(try file?.path()).read_all(), plausible)
}

fn run(options: Options) {
  file = weather_file.parse(io.reader_or_stdin(options.file.path()).read_all())
  plausible = Plausible { coldest: options.coldest, warmest: options.warmest }
  calendar = read_limits(options.limits, plausible)
  request = Request {
    season: choose_season(options, file),
    thresholds: Thresholds { base: options.base, cutoff: options.cutoff },
    plausible,
    calendar,
    stages: options.stages.map(((name, target)) => Stage { name, target }),
  }

  text = report.write(Findings(file, request), if options.summary { :short } else { :full })
  io.with_stdout(add => add(text))
}

fn complain(exit_code: u8, message: Str) -> u8 {
  io.report(exit_code, "vineheat: {system.unquoted_line(message)}")
}

fn main() -> u8 {
  options = read_options() catch e { return cli.report(e) }
  run(options) catch e {
    return match e {
      weather_file.Problem(problem) => complain(1, problem.message())
      limits_file.Problem(problem) => complain(1, problem.message())
      SeasonError(:no_dates) => complain(1, "the file has no days, so give both --from and --to")
      SeasonError(:backward(first, last)) =>
        complain(2, "the season would start on {first}, after it ends on {last}")
      io.Error(error) => complain(2, "{error}")
    }
  }

  0
}
