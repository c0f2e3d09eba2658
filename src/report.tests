import time { Date }
import ./bounds { Bounds }
import ./limits_file
import ./season { Season }
import ./units { DegreeDays, Degrees }
import ./wave { Thresholds, Wave }
import ./weather_file

// A change in any reading changes the day's heat.
const widest = Thresholds { base: -90, cutoff: 140 }

// The day's row or warning gives its own range if it has one, and otherwise the heading's applies.
fn stated_range(report: Str) -> (Temperature, Temperature) {
  sentence = report.split_text("taken to be between ").last() else panic("a split has a part")
  [least, "and", most, ..] = sentence.words().list() else panic("it gives two temperatures")
  (read_temperature(least), read_temperature(most.trim_chars(ascii_set(".;"))))
}

fn read_temperature(text: Str) -> Temperature {
  Degrees.read(text) else panic("that's a temperature")
}

test "a day's figures follow from what the report says about its missing reading" {
  plausible = Plausible { coldest: 5, warmest: 25 }
  reading: Temperature = each(-90, 0, 4.999999, 5, 5.000001, 15, 24.999999, 25, 25.000001, 40, 140)
  is_low = each(true, false)
  cells = if is_low { "{reading}," } else { ",{reading}" }
  file = weather_file.parse("date,low,high\n2026-05-01,{cells}")
  date = file.entries.keys()[0]
  request = Request { season: Season { first: date, last: date }, thresholds: widest, plausible }
  report = write(Findings(file, request), each(Length.all))

  (least, most) = stated_range(report)
  (coolest, warmest) = if is_low {
    (Wave { low: reading, high: max(least, reading) }, Wave { low: reading, high: most })
  } else {
    (Wave { low: least, high: reading }, Wave { low: min(most, reading), high: reading })
  }

  heat = Bounds { lower: coolest.heat(widest), upper: warmest.heat(widest) }
  expect report.contains("Total: {figures.heat(heat)} degree-days")

  // A day has a range of its own only if that goes beyond the plausible one.
  expect report.contains("instead") == (least < plausible.coldest or most > plausible.warmest)
}

const vines = Thresholds { base: 10, cutoff: 30 }
const year_round = Plausible { coldest: 2, warmest: 35 }

type Offset = Int where 0 <= it < 8

fn date_at(offset: Int) -> Date {
  Date { year: 2026, month: 12, day: 28 }.plus_days(offset) else panic("an offset is small")
}

fn season_between(a: Offset, b: Offset) -> Season {
  Season { first: date_at(min(a, b)), last: date_at(max(a, b)) }
}

// What a row can hold, and its day's heat if lows are from 10 to 14 and highs from 20 to 26.
table Row     | cells: Str | is_usable: Bool | lower: Int | upper: Int {
  mild        | "12,24"    | true            | 8          | 8
  cold        | "3,9"      | true            | 0          | 0
  implausible | "40,40"    | true            | 20         | 20
  lone_low    | "12,"      | true            | 6          | 9
  suspect_low | "M,24"     | true            | 7          | 9
  blank       | "NA,"      | false           | 5          | 10
  suspect     | "M,-9999"  | false           | 5          | 10
  upside_down | "25,9"     | false           | 5          | 10
}

test "a stage is plainly reached just when the days up to the last reading are enough" (
  rows: Map<Offset, Row>,
  ends: (Offset, Offset),
  length: Length,
) {
  lines = rows.map((offset, row) => "\n{date_at(offset)},{row.cells}")
  file = weather_file.parse("date,low,high{lines.join("")}")
  limits = "from,to,low_min,low_max,high_min,high_max\n01-01,12-31,10,14,20,26"
  calendar = limits_file.parse(limits, year_round)

  // `recorded` is the heat that's sure without any day after the last reading.
  var recorded = 0, lower = 0, upper = 0
  for offset in min(ends.0, ends.1)..=max(ends.0, ends.1) {
    row = rows.get(offset) else :blank
    if rows.any((other, each) => other >= offset and each.is_usable) { recorded += row.lower }
    lower += row.lower
    upper += row.upper
  }

  for total in [recorded, recorded + 1, lower, lower + 1, upper + 1].filter(total => total > 0) {
    target = DegreeDays.read("{total}") else panic("that's a number")
    request = Request {
      season: season_between(ends.0, ends.1),
      thresholds: vines,
      plausible: year_round,
      calendar,
      stages: [Stage { name: "set", target }],
    }

    report = write(Findings(file, request), length)
    expect report.contains("reached") == (total <= lower)
    expect report.ends_with(", but only by counting days after the last reading\n")
      == (recorded < total <= lower)
  }
}
