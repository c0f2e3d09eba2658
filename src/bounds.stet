// What's known about an amount of heat, and how a day's readings decide that.
import ./units { DegreeDays, Temperature, highest_possible, lowest_possible }
import ./wave { Thresholds, Wave }

pub data Bounds { lower: DegreeDays, upper: DegreeDays }

pub fn Bounds.plus(self, other: Bounds) -> Bounds {
  Bounds { lower: @lower + other.lower, upper: @upper + other.upper }
}

// The coolest and the warmest that a day could have been.
pub data Extremes { coolest: Wave, warmest: Wave }

// Extremes that leave just one wave give its one figure, as for a measured day. Others lean
// outward.
pub fn Extremes.heat(self, thresholds: Thresholds) -> Bounds {
  if @coolest == @warmest {
    heat = @coolest.heat(thresholds)
    return Bounds { lower: heat, upper: heat }
  }

  Bounds { lower: @coolest.heat(thresholds, :down), upper: @warmest.heat(thresholds, :up) }
}

pub type Side = low | high

// The usable readings for one day.
pub type Readings = both(Wave) | low_only(Temperature) | high_only(Temperature) | neither

pub fn Readings.low(self) -> Temperature? {
  match self {
    :both(wave) => wave.low
    :low_only(low) => low
    :high_only(_) | :neither => none
  }
}

pub fn Readings.high(self) -> Temperature? {
  match self {
    :both(wave) => wave.high
    :high_only(high) => high
    :low_only(_) | :neither => none
  }
}

// The range that a missing reading is taken to be in, from --coldest to --warmest.
pub data Plausible { coldest: Temperature, warmest: Temperature } where coldest < warmest

pub fn Plausible.has(self, temperature: Temperature) -> Bool { @coldest <= temperature <= @warmest }

pub fn Readings.has_implausible(self, plausible: Plausible) -> Bool {
  (@low() is some(low) and not plausible.has(low))
    or (@high() is some(high) and not plausible.has(high))
}

// If the day's one reading leaves the other no room in the plausible range, that range was wrong
// for this day, and can't be what bounds it.
fn Readings.extremes(self, plausible: Plausible) -> Extremes {
  claim every real: Wave {
    if is_plausible_for(real, self, plausible) {
      is_no_warmer(result.coolest, real) and is_no_warmer(real, result.warmest)
    }
  }

  (coolest, warmest) = match self {
    :both(wave) => (wave, wave)
    :low_only(low) => {
      high = if low < plausible.warmest { plausible.warmest } else { highest_possible }
      (steady(low), Wave { low, high })
    }
    :high_only(high) => {
      low = if high > plausible.coldest { plausible.coldest } else { lowest_possible }
      (Wave { low, high }, steady(high))
    }
    :neither => (steady(plausible.coldest), steady(plausible.warmest))
  }

  Extremes { coolest, warmest }
}

// The least and the most that a day's one missing reading is taken to be, if that goes beyond the
// plausible range.
pub fn Readings.unusual_range(self, plausible: Plausible) -> (Temperature, Temperature)? {
  Extremes { coolest, warmest } = @extremes(plausible)
  (least, most) = match self {
    :low_only(_) => (coolest.high, warmest.high)
    :high_only(_) => (coolest.low, warmest.low)
    :both(_) | :neither => return none
  }

  if plausible.has(least) and plausible.has(most) { none } else { (least, most) }
}

fn steady(temperature: Temperature) -> Wave { Wave { low: temperature, high: temperature } }

pub fn Readings.heat(self, plausible: Plausible, thresholds: Thresholds) -> Bounds {
  claim 0 <= result.lower <= result.upper
  claim if self is :both(wave) { result.lower == wave.heat(thresholds) == result.upper }
  claim if self is :neither {
    result.lower == thresholds.steady_heat(plausible.coldest)
      and result.upper == thresholds.steady_heat(plausible.warmest)
  }

  // With one reading, one bound is a steady day. The other has the missing reading at the end of
  // the plausible range, or of the possible range if that would leave it no room.
  claim if self is :low_only(low) {
    high: Temperature = if low >= plausible.warmest { 140 } else { plausible.warmest }
    result.lower == thresholds.steady_heat(low)
      and result.upper == Wave { low, high }.heat(thresholds, :up)
  }

  claim if self is :high_only(high) {
    low: Temperature = if high <= plausible.coldest { -90 } else { plausible.coldest }
    result.lower == Wave { low, high }.heat(thresholds, :down)
      and result.upper == thresholds.steady_heat(high)
  }

  @extremes(plausible).heat(thresholds)
}

// Whether the real day agrees with the readings that there are, and was plausible where there's
// none. A missing reading that has no plausible room could be anything.
spec fn is_plausible_for(real: Wave, readings: Readings, plausible: Plausible) -> Bool {
  match readings {
    :both(wave) => real == wave
    :low_only(low) => real.low == low
      and (plausible.coldest <= real.high <= plausible.warmest or low >= plausible.warmest)
    :high_only(high) => real.high == high
      and (plausible.coldest <= real.low <= plausible.warmest or high <= plausible.coldest)
    :neither => plausible.coldest <= real.low and real.high <= plausible.warmest
  }
}

spec fn is_no_warmer(a: Wave, b: Wave) -> Bool { a.low <= b.low and a.high <= b.high }

// Whether no cooler day has more heat than `real`, and no warmer day has less, when those are
// rounded as bounds are. Proofs can't follow the trigonometry, so wave.tests and bounds.tests
// check this instead.
pub spec fn is_in_order(real: Wave, thresholds: Thresholds) -> Bool {
  if real.heat(thresholds) returns heat {
    is_above_cooler_days = every other: Wave {
      if is_no_warmer(other, real) and other.heat(thresholds, :down) returns less { less <= heat }
    }

    is_below_warmer_days = every other: Wave {
      if is_no_warmer(real, other) and other.heat(thresholds, :up) returns more { heat <= more }
    }

    is_above_cooler_days and is_below_warmer_days
  }
}

// All that a day's bounds take for granted about its real weather, if it has no row of limits. It
// was plausible, and if it has just one reading, a warmer day never has less heat.
pub spec fn assumptions_hold_without_limits(
  real: Wave,
  readings: Readings,
  plausible: Plausible,
  thresholds: Thresholds,
) -> Bool {
  is_plausible_for(real, readings, plausible)
    and (readings is :both(_) | :neither or is_in_order(real, thresholds))
}

// Whichever readings were lost, a day's real heat is within its bounds.
pub proof fn day_is_bounded(
  real: Wave,
  readings: Readings,
  plausible: Plausible,
  thresholds: Thresholds,
) {
  require assumptions_hold_without_limits(real, readings, plausible, thresholds)

  claim if readings.heat(plausible, thresholds) returns bounds {
    if real.heat(thresholds) returns heat { bounds.lower <= heat <= bounds.upper }
  }
}
