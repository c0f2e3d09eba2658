import ./bounds { Bounds }
import ./units { Degrees }
import ./wave { Wave }

// A change in any reading changes the day's heat.
const widest = Thresholds { base: -90, cutoff: 140 }

// The day's row or warning gives its own range if it has one, and otherwise the heading's applies.
fn stated_range(report: Str) -> (Temperature, Temperature) {
  sentence = report.split_text("taken to be between ").last() else panic("a split has a part")
  [least, "and", most, ..] = sentence.words().list() else panic("it gives two temperatures")
  (read_temperature(least), read_temperature(most.trim_chars(ascii_set(".;"))))
}

fn read_temperature(text: Str) -> Temperature {
  Degrees.read(text) else panic("that's a temperature")
}

test "a day's figures follow from what the report says about its missing reading" {
  plausible = Plausible { coldest: 5, warmest: 25 }
  reading: Temperature = each(-90, 0, 4.999999, 5, 5.000001, 15, 24.999999, 25, 25.000001, 40, 140)
  is_low = each(true, false)
  cells = if is_low { "{reading}," } else { ",{reading}" }
  file = weather_file.parse("date,low,high\n2026-05-01,{cells}")
  date = file.entries.keys()[0]
  is_short = each(false, true)
  report = write(file, Season { first: date, last: date }, none, plausible, widest, [], is_short)

  (least, most) = stated_range(report)
  (coolest, warmest) = if is_low {
    (Wave { low: reading, high: max(least, reading) }, Wave { low: reading, high: most })
  } else {
    (Wave { low: least, high: reading }, Wave { low: min(most, reading), high: reading })
  }

  heat = Bounds { lower: coolest.heat(widest), upper: warmest.heat(widest) }
  expect report.contains("Total: {figures.heat(heat)} degree-days")

  // A day has a range of its own only if that goes beyond the plausible one.
  expect report.contains("instead") == (least < plausible.coldest or most > plausible.warmest)
}
