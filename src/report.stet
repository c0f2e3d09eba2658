// The text that the grower reads.
import unicode
import ./bounds { Plausible }
import ./figures
import ./findings { Findings, Request }
import ./outliers
import ./season { Day }
import ./stages { Stage, Verdict }
import ./story { Assumption, Gap, Range }
import ./units { Temperature }

// A short report leaves out the daily table.
pub type Length = full | short

pub fn write(findings: Findings, length: Length) -> Text {
  days = findings.days
  plausible = findings.request.plausible
  var sections: List<Text> = [heading(findings.request)]
  var totals = season_total(days, plausible)
  match length {
    :full => sections.push(daily_table(days, plausible))
    :short => totals += in_place_of_notes(days, plausible)
  }

  sections.push(totals.join(""))
  if not findings.verdicts.is_empty() { sections.push(stage_table(findings.verdicts)) }
  sections.join("\n")
}

fn heading(request: Request) -> Text {
  Request { season: dates, thresholds, plausible, calendar, .. } = request
  (base, cutoff) = (figures.temperature(thresholds.base), figures.temperature(thresholds.cutoff))
  usual = Range { least: plausible.coldest, most: plausible.warmest }
  exception = if calendar is none { "" } else { ", unless its note says otherwise" }
  "Degree-days from {dates.first} to {dates.last}, with base {base} and cutoff {cutoff}.\n"
    + "A missing reading is {taken_to_be(usual)}{exception}.\n"
}

fn taken_to_be(range: Range) -> Text {
  "taken to be between {figures.temperature(range.least)} and {figures.temperature(range.most)}"
}

fn daily_table(days: [Day], plausible: Plausible) -> Text {
  var rows: List<List<Text>> = [["date", "low", "high", "day", "total", "note"]]
  for day in days {
    rows.push([
      "{day.date}",
      reading_cell(day.readings.low()),
      reading_cell(day.readings.high()),
      figures.heat(day.heat),
      figures.heat(day.total),
      notes(day, plausible).join("; "),
    ])
  }

  unicode.format_table(rows, [:left, :right, :right, :right, :right, :left])
}

fn reading_cell(reading: Temperature?) -> Text {
  if reading is some(degrees) { figures.temperature(degrees) } else { "?" }
}

fn notes(day: Day, plausible: Plausible) -> List<Text> {
  // A day that lacks a reading is always marked, and every fault is given with its line.
  claim if day.readings is not :both(_) { not result.is_empty() }
  claim if day.entry is some(entry) {
    every fault in entry.faults { result.has("line {entry.line}: {fault.note}") }
  }

  // A reading that's outside its own limits is always flagged, by the last note.
  claim if day.limits is some(limits) {
    if (day.readings.low() is some(low) and (low < limits.low_min or low > limits.low_max))
        or (day.readings.high() is some(high)
          and (high < limits.high_min or high > limits.high_max)) {
      result.last() == "outside limits line {limits.line}"
    }
  }

  var found = List<Text>()
  if story.gap(day) is some(gap) { found.push(gap_note(gap)) }
  if story.assumption(day, plausible) is some(assumption) {
    found.push(assumption_note(assumption))
  }

  if day.entry is some(entry) {
    for fault in entry.faults { found.push("line {entry.line}: {fault.note}") }
  }

  if story.has_implausible_reading(day, plausible) { found.push("outside the plausible range") }
  if story.broken_limits(day) is some(limits) { found.push("outside limits line {limits.line}") }
  found
}

table gap_note(gap: Gap) -> Str {
  :low         => "low missing"
  :high        => "high missing"
  :both        => "both missing"
  :whole_entry => "not in the file"
}

fn assumption_note(assumption: Assumption) -> Text {
  match assumption {
    :by_limits(low, high, line) => {
      var ranges = List<Text>()
      if low is some(range) { ranges.push("low {from_to(range)}") }
      if high is some(range) { ranges.push("high {from_to(range)}") }
      "{ranges.join(" and ")} by limits line {line}"
    }
    :unusual(_, range) => "{taken_to_be(range)} instead"
  }
}

fn from_to(range: Range) -> Text {
  "{figures.temperature(range.least)} to {figures.temperature(range.most)}"
}

// The total, and the warnings that both reports give.
fn season_total(days: [Day], plausible: Plausible) -> List<Text> {
  last = days.last() else panic("a season has at least one day")
  incomplete = days.count(day => story.gap(day) is not none)
  var lines: List<Text> = [
    "Total: {figures.heat(last.total)} degree-days over {days.size.with_noun("day", "days")}, "
      + "{incomplete.with_commas()} with missing readings.\n",
  ]

  implausible = days.count(day => story.has_implausible_reading(day, plausible))
  lines += days_warning(
    implausible,
    "a reading outside the plausible range, which was used as written",
  )
  if implausible > 0 {
    lines.push(
      "If it's right, --coldest and --warmest may be too close together for the missing readings.\n"
    )
  }

  outside = days.count(day => story.broken_limits(day) is not none)
  lines += days_warning(outside, "a reading outside the limits, which may be too tight")
  lines
}

// A line that says how many days have something, or no line if none has.
fn days_warning(count: Size, what: Str) -> List<Text> {
  if count == 0 { return [] }
  ["Warning: {count.with_noun("day has", "days have")} {what}.\n"]
}

// The short report has no notes, so these lines say what the grower mustn't miss of them: that a
// reading may be a logger's code or was left out, or that a missing one wasn't taken to be what the
// heading says.
fn in_place_of_notes(days: [Day], plausible: Plausible) -> List<Text> {
  // A suspect reading is never passed over, and nor is a day that takes its range from the limits.
  claim every day in days {
    if day.entry is some(entry) and entry.faults.size > 0 { not result.is_empty() }
  }

  claim every day in days {
    if day.limits is some(limits)
        and day.readings is not :both(_)
        and not limits.excludes(day.readings) {
      not result.is_empty()
    }
  }

  // Nor is a reading that's used although it's outside the plausible range.
  claim every day in days {
    if day.readings.has_implausible(plausible) { not result.is_empty() }
  }

  var lines = List<Text>()
  if outliers.farthest(days, plausible) is some(reading) {
    lines.push(
      "Warning: the reading farthest outside the plausible range is the {reading.side.name} of {figures.temperature(reading.degrees)} on {reading.date}.\n"
    )
  }

  var limited: Size = 0
  for at, day in days {
    invariant every earlier in days[..at] {
      if story.assumption(earlier, plausible) is some(:by_limits(_, _, _)) { limited > 0 }
    }

    match story.assumption(day, plausible) {
      some(:by_limits(_, _, _)) => limited += 1
      some(:unusual(side, range)) => lines.push(
        "Warning: the missing {side.name} on {day.date} was {taken_to_be(range)} instead.\n"
      )
      none => {}
    }
  }

  lines += days_warning(
    limited,
    "a missing reading that was taken to be within the limits for its date instead",
  )

  suspect = days.count(day => story.has_suspect_reading(day))
  lines += days_warning(suspect, "a suspect reading, which was treated as missing")

  if not lines.is_empty() {
    lines.push("Run without --summary to see each day's note.\n")
  }

  lines
}

fn stage_table(verdicts: [(Stage, Verdict)]) -> Text {
  var rows: List<List<Text>> = [["stage", "target", "status"]]
  for (stage, verdict) in verdicts {
    target = stage.target.text().without_trailing_zeros()
    rows.push([stage.name, target, status(verdict)])
  }

  unicode.format_table(rows, [:left, :right, :left])
}

fn status(verdict: Verdict) -> Text {
  match verdict {
    :reached(earliest, latest, timing) => {
      var text = if earliest == latest {
        "reached on {latest}"
      } else {
        "reached between {earliest} and {latest}"
      }

      if timing is :after_last_reading {
        text += ", but only by counting days after the last reading"
      }

      text
    }
    :possible(earliest) => "possible, on {earliest} at the earliest"
    :not_reached => "not yet"
  }
}
