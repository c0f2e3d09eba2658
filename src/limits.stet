// How a row of the grower's limits narrows a day that lacks a reading.
import ./bounds {
  Bounds, Extremes, Plausible, Readings, assumptions_hold_without_limits, day_is_bounded,
  is_in_order,
}
import ./units { Temperature }
import ./wave { Thresholds, Wave }

// `line` is where the row is in the limits file.
pub data Limits {
  low_min: Temperature,
  low_max: Temperature,
  high_min: Temperature,
  high_max: Temperature,
  line: Int,
} where low_min <= low_max, high_min <= high_max, low_min <= high_min, low_max <= high_max

// Whether either reading is outside its own two limits.
pub fn Limits.excludes(self, readings: Readings) -> Bool {
  (readings.low() is some(low) and not (@low_min <= low <= @low_max))
    or (readings.high() is some(high) and not (@high_min <= high <= @high_max))
}

// This is none if the day doesn't use the row. If its one reading is outside the row, the row was
// wrong for this day, and can't limit the other.
pub fn Limits.extremes(self, readings: Readings) -> Extremes? {
  claim (result is not none) == @apply_to(readings)

  // The days between the two are just those that have these readings and that the row allows.
  claim if result is some(Extremes { coolest, warmest }) {
    every real: Wave {
      (coolest.low <= real.low <= warmest.low and coolest.high <= real.high <= warmest.high)
        == (@allow(real) and has_readings(real, readings))
    }
  }

  claim if result is some(Extremes { coolest, warmest }) { @allow(coolest) and @allow(warmest) }

  if @excludes(readings) { return none }
  (coolest, warmest) = match readings {
    :both(_) => return none
    :low_only(low) => (Wave { low, high: max(@high_min, low) }, Wave { low, high: @high_max })
    :high_only(high) => (Wave { low: @low_min, high }, Wave { low: min(@low_max, high), high })
    :neither => (Wave { low: @low_min, high: @high_min }, Wave { low: @low_max, high: @high_max })
  }

  Extremes { coolest, warmest }
}

// A day's heat, given the row that covers its date, if any. That has to be in the plausible range.
pub fn limited_heat(
  readings: Readings,
  limits: Limits?,
  plausible: Plausible,
  thresholds: Thresholds,
) -> Bounds {
  // Limits only ever narrow, and change nothing on a day that's measured or doesn't use them.
  spec without = readings.heat(plausible, thresholds)
  claim without.lower <= result.lower <= result.upper <= without.upper
  claim if readings is :both(wave) { result.lower == wave.heat(thresholds) == result.upper }
  claim if not (limits is some(row) and row.apply_to(readings)) { result == without }

  // They narrow it at least as far as the coolest and the warmest day that they allow.
  claim if limits?.extremes(readings) is some(Extremes { coolest, warmest })
      and coolest != warmest {
    coolest.heat(thresholds, :down) <= result.lower
      and result.upper <= warmest.heat(thresholds, :up)
  }

  usual = readings.heat(plausible, thresholds)
  extremes = limits?.extremes(readings) else return usual
  narrowed = extremes.heat(thresholds)

  // Float error can round a cooler day a billionth above a warmer one, so even a row that's inside
  // the plausible range could give the looser bound. Both bounds are sound, so this takes the
  // tighter.
  heat = Bounds { lower: max(narrowed.lower, usual.lower), upper: min(narrowed.upper, usual.upper) }

  // Stages are judged on this, and proofs can't follow the trigonometry.
  if heat.lower > heat.upper { panic("a warmer day never has less heat") }
  heat
}

// Whether a day uses this row: it lacks a reading, and any that it has is inside its own limits.
spec fn Limits.apply_to(self, readings: Readings) -> Bool {
  match readings {
    :both(_) => false
    :low_only(low) => @low_min <= low <= @low_max
    :high_only(high) => @high_min <= high <= @high_max
    :neither => true
  }
}

spec fn Limits.allow(self, real: Wave) -> Bool {
  @low_min <= real.low <= @low_max and @high_min <= real.high <= @high_max
}

spec fn has_readings(real: Wave, readings: Readings) -> Bool {
  (if readings.low() is some(low) { real.low == low })
    and (if readings.high() is some(high) { real.high == high })
}

// All that a day's bounds take for granted about its real weather, given its row of limits, if any.
// A day that uses the row also has to have been within it.
pub spec fn assumptions_hold_with_limits(
  real: Wave,
  readings: Readings,
  limits: Limits?,
  plausible: Plausible,
  thresholds: Thresholds,
) -> Bool {
  assumptions_hold_without_limits(real, readings, plausible, thresholds)
    and if limits is some(row) and row.apply_to(readings) {
      row.allow(real) and is_in_order(real, thresholds)
    }
}

// Whichever readings were lost, a day's real heat is within its bounds.
pub proof fn limited_day_is_bounded(
  real: Wave,
  readings: Readings,
  limits: Limits?,
  plausible: Plausible,
  thresholds: Thresholds,
) {
  require assumptions_hold_with_limits(real, readings, limits, plausible, thresholds)

  claim if limited_heat(readings, limits, plausible, thresholds) returns bounds {
    if real.heat(thresholds) returns heat { bounds.lower <= heat <= bounds.upper }
  }

  day_is_bounded(real, readings, plausible, thresholds)
}
