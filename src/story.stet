// What the grower should know about a day, besides its heat. report.stet has the words for it.
import ./bounds { Extremes, Plausible, Side }
import ./limits { Limits }
import ./season { Day }
import ./units { Temperature }

// What a day lacks.
pub type Gap = low | high | both | whole_entry

pub fn gap(day: Day) -> Gap? {
  match day.readings {
    :both(_) => none
    :low_only(_) => :high
    :high_only(_) => :low
    :neither => if day.entry is none { :whole_entry } else { :both }
  }
}

pub data Range { least: Temperature, most: Temperature }

// What a missing reading is taken to be, in place of the plausible range.
pub type Assumption =
  | by_limits(low: Range?, high: Range?, line: Int)  // Only a missing reading has a range.
  | unusual(Side, Range)  // The day's other reading takes this one outside the plausible range.

// A row of limits that the day uses beats an unusual range.
pub fn assumption(day: Day, plausible: Plausible) -> Assumption? {
  (low, high) = (day.readings.low(), day.readings.high())
  if day.limits is some(limits) and limits.extremes(day.readings) is some(extremes) {
    Extremes { coolest, warmest } = extremes
    return :by_limits(
      if low is none { Range { least: coolest.low, most: warmest.low } } else { none },
      if high is none { Range { least: coolest.high, most: warmest.high } } else { none },
      limits.line,
    )
  }

  (least, most) = try day.readings.unusual_range(plausible)
  :unusual(if low is none { :low } else { :high }, Range { least, most })
}

// Whether a reading that's in the file was left out. The day's entry says why.
pub fn has_suspect_reading(day: Day) -> Bool {
  day.entry is some(entry) and not entry.faults.is_empty()
}

// Whether a reading that's used is outside the plausible range.
pub fn has_implausible_reading(day: Day, plausible: Plausible) -> Bool {
  day.readings.has_implausible(plausible)
}

// The row that covers the day, if a reading is outside it.
pub fn broken_limits(day: Day) -> Limits? {
  limits = try day.limits
  if limits.excludes(day.readings) { limits } else { none }
}
