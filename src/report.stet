// The text that the grower reads.
import time { Date }
import unicode
import ./bounds { Plausible }
import ./calendar { Calendar }
import ./figures
import ./limits { Limits }
import ./outliers
import ./season { Day, Season }
import ./stages { Stage, Verdict }
import ./units { Temperature }
import ./wave { Thresholds }
import ./weather_file { WeatherFile }

pub fn write(
  file: WeatherFile,
  dates: Season,
  calendar: Calendar?,
  plausible: Plausible,
  thresholds: Thresholds,
  targets: [Stage],
  is_short: Bool = false,
) -> Text {
  days = dates.tally(file, calendar, plausible, thresholds)
  var sections: List<Text> = [heading(dates, calendar is not none, plausible, thresholds)]
  total = season_total(days, plausible)
  if is_short {
    sections.push(total + in_place_of_notes(days, plausible).join(""))
  } else {
    sections.push(daily_table(days, plausible))
    sections.push(total)
  }

  if not targets.is_empty() {
    sections.push(stage_table(days, targets, file.last_reading()))
  }

  sections.join("\n")
}

fn heading(dates: Season, has_limits: Bool, plausible: Plausible, thresholds: Thresholds) -> Text {
  (base, cutoff) = (figures.temperature(thresholds.base), figures.temperature(thresholds.cutoff))
  exception = if has_limits { ", unless its note says otherwise" } else { "" }
  "Degree-days from {dates.first} to {dates.last}, with base {base} and cutoff {cutoff}.\n"
    + "A missing reading is {taken_to_be(plausible.coldest, plausible.warmest)}{exception}.\n"
}

fn taken_to_be(least: Temperature, most: Temperature) -> Text {
  "taken to be between {figures.temperature(least)} and {figures.temperature(most)}"
}

fn daily_table(days: [Day], plausible: Plausible) -> Text {
  var rows: List<List<Text>> = [["date", "low", "high", "day", "total", "note"]]
  for day in days {
    rows.push([
      "{day.date}",
      reading_cell(day.readings.low()),
      reading_cell(day.readings.high()),
      figures.heat(day.heat),
      figures.heat(day.total),
      notes(day, plausible).join("; "),
    ])
  }

  unicode.format_table(rows, [:left, :right, :right, :right, :right, :left])
}

fn reading_cell(reading: Temperature?) -> Text {
  if reading is some(degrees) { figures.temperature(degrees) } else { "?" }
}

fn notes(day: Day, plausible: Plausible) -> List<Text> {
  // A day that lacks a reading is always marked, and every fault is given with its line.
  claim if day.readings is not :both(_) { not result.is_empty() }
  claim if day.entry is some(entry) {
    every fault in entry.faults { result.has("line {entry.line}: {fault.note}") }
  }

  // A reading that's outside its own limits is always flagged, by the last note.
  claim if day.limits is some(row) {
    if (day.readings.low() is some(low) and (low < row.low_min or low > row.low_max))
        or (day.readings.high() is some(high) and (high < row.high_min or high > row.high_max)) {
      result.last() == "outside limits line {row.line}"
    }
  }

  var found = List<Text>()
  match day.readings {
    :both(_) => {}
    :low_only(_) => found.push("high missing")
    :high_only(_) => found.push("low missing")
    :neither => found.push(if day.entry is none { "not in the file" } else { "both missing" })
  }

  if ranges_by_limits(day) is some(ranges) {
    found.push(ranges)
  } else if day.readings.unusual_range(plausible) is some((least, most)) {
    found.push("{taken_to_be(least, most)} instead")
  }

  if day.entry is some(entry) {
    for fault in entry.faults { found.push("line {entry.line}: {fault.note}") }
  }

  if day.readings.has_implausible(plausible) { found.push("outside the plausible range") }
  if broken_limits(day) is some(limits) { found.push("outside limits line {limits.line}") }
  found
}

// The row that covers the day, if a reading is outside it.
fn broken_limits(day: Day) -> Limits? {
  limits = try day.limits
  if limits.excludes(day.readings) { limits } else { none }
}

// What each missing reading is taken to be, if the day uses a row of limits.
fn ranges_by_limits(day: Day) -> Text? {
  limits = try day.limits
  (coolest, warmest) = try limits.extremes(day.readings)
  var ranges = List<Text>()
  if day.readings.low() is none { ranges.push("low {range(coolest.low, warmest.low)}") }
  if day.readings.high() is none { ranges.push("high {range(coolest.high, warmest.high)}") }
  "{ranges.join(" and ")} by limits line {limits.line}"
}

fn range(least: Temperature, most: Temperature) -> Text {
  "{figures.temperature(least)} to {figures.temperature(most)}"
}

fn season_total(days: [Day], plausible: Plausible) -> Text {
  last = days.last() else panic("a season has at least one day")
  incomplete = days.count(day => day.readings is not :both(_))
  var text =
    "Total: {figures.heat(last.total)} degree-days over {days.size.with_noun("day", "days")}, "
      + "{incomplete.with_commas()} with missing readings.\n"

  implausible = days.count(day => day.readings.has_implausible(plausible))
  if implausible > 0 {
    text += "Warning: {implausible.with_noun("day has", "days have")} a reading outside the plausible range, which was used as written.\n"
    text += "If it's right, --coldest and --warmest may be too close together for the missing readings.\n"
  }

  outside = days.count(day => broken_limits(day) is not none)
  if outside > 0 {
    text += "Warning: {outside.with_noun("day has", "days have")} a reading outside the limits, which may be too tight.\n"
  }

  text
}

// The short report has no notes, so these lines say what the grower mustn't miss of them: that a
// reading may be a logger's code or was left out, or that a missing one wasn't taken to be what the
// heading says.
fn in_place_of_notes(days: [Day], plausible: Plausible) -> List<Text> {
  // A suspect reading is never passed over, and nor is a day that takes its range from the limits.
  claim every day in days {
    if day.entry is some(entry) and entry.faults.size > 0 { not result.is_empty() }
  }

  claim every day in days {
    if day.limits is some(row) and day.readings is not :both(_) and not row.excludes(day.readings) {
      not result.is_empty()
    }
  }

  // Nor is a reading that's used although it's outside the plausible range.
  claim every day in days {
    if day.readings.has_implausible(plausible) { not result.is_empty() }
  }

  var lines = List<Text>()
  if outliers.farthest(days, plausible) is some(reading) {
    lines.push(
      "Warning: the reading farthest outside the plausible range is the {reading.side.name} of {figures.temperature(reading.degrees)} on {reading.date}.\n"
    )
  }

  for day in days {
    if not uses_limits(day) and day.readings.unusual_range(plausible) is some((least, most)) {
      missing = if day.readings.low() is none { "low" } else { "high" }
      lines.push(
        "Warning: the missing {missing} on {day.date} was {taken_to_be(least, most)} instead.\n"
      )
    }
  }

  limited = days.count(day => uses_limits(day))
  if limited > 0 {
    lines.push(
      "Warning: {limited.with_noun("day has", "days have")} a missing reading that was taken to be within the limits for its date instead.\n"
    )
  }

  suspect = days.count(day => day.entry is some(entry) and not entry.faults.is_empty())
  if suspect > 0 {
    lines.push(
      "Warning: {suspect.with_noun("day has", "days have")} a suspect reading, which was treated as missing.\n"
    )
  }

  if not lines.is_empty() {
    lines.push("Run without --summary to see each day's note.\n")
  }

  lines
}

fn uses_limits(day: Day) -> Bool { day.limits?.extremes(day.readings) is not none }

fn stage_table(days: [Day], targets: [Stage], last_reading: Date?) -> Text {
  var rows: List<List<Text>> = [["stage", "target", "status"]]
  for stage in targets {
    target = stage.target.text().without_trailing_zeros()
    rows.push([stage.name, target, status(stages.judge(days, stage.target, last_reading))])
  }

  unicode.format_table(rows, [:left, :right, :left])
}

fn status(verdict: Verdict) -> Text {
  match verdict {
    :reached(earliest, latest, is_after_readings) => {
      var text = if earliest == latest {
        "reached on {latest}"
      } else {
        "reached between {earliest} and {latest}"
      }

      if is_after_readings { text += ", but only by counting days after the last reading" }
      text
    }
    :possible(earliest) => "possible, on {earliest} at the earliest"
    :not_reached => "not yet"
  }
}
