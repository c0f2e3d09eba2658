// The heat in one day, whose temperature follows one sine wave between its low and its high.
import math { pi }
import ./units { DegreeDays, Degrees, Temperature, for_one_day }

pub data Wave { low: Temperature, high: Temperature } where low <= high
pub data Thresholds { base: Temperature, cutoff: Temperature } where base < cutoff

// The heat from a day that stays at one temperature.
pub fn Thresholds.steady_heat(self, temperature: Temperature) -> DegreeDays {
  claim if temperature <= @base { result == 0 }
  claim if @base <= temperature <= @cutoff { result == for_one_day(temperature - @base) }
  claim if temperature >= @cutoff { result == for_one_day(@cutoff - @base) }

  for_one_day(temperature.clamp(@base, @cutoff) - @base)
}

// Which way to round an area that's almost halfway between two billionths. Float error, about
// 1e-14, can round such an area down and that of a slightly cooler day up. A bound has to cover
// both days, so it leans outward by far more than that error.
pub table Lean | nudge: F64 {
  down         | -1e-12
  nearest      | 0.0
  up           | 1e-12
}

// The area under the wave that's above the base and below the cutoff.
pub fn Wave.heat(self, thresholds: Thresholds, lean: Lean = :nearest) -> DegreeDays {
  claim thresholds.steady_heat(@low) <= result <= thresholds.steady_heat(@high)
  claim if thresholds.base <= @low and @high <= thresholds.cutoff {
    result * 2 == for_one_day(@low + @high - thresholds.base * 2)
  }

  heat = @area_above(thresholds.base).minus(@area_above(thresholds.cutoff), lean)

  // The bounds for a missing day rest on this, and proofs can't follow the trigonometry.
  if not (thresholds.steady_heat(@low) <= heat <= thresholds.steady_heat(@high)) {
    panic("a day's heat is between that of its low and that of its high")
  }

  heat
}

// The sum of a part that's exact and a part that takes trigonometry.
data Area { exact: DegreeDays = 0, tip: F64 = 0.0 }

// This rounds once, to a billionth. Rounding each tip could give a warmer day a billionth less
// heat.
fn Area.minus(self, other: Area, lean: Lean) -> DegreeDays {
  if @tip == other.tip { return @exact - other.exact }
  tips = DegreeDays.from_float(@tip - other.tip + lean.nudge, :half_even)
    else panic("a tip's area is less than its depth")
  @exact - other.exact + tips
}

// A level that crosses the wave cuts off a crest above it or a trough below it, and this always
// measures the smaller of the two. Mirror images then round alike, so their errors cancel exactly
// in a wave that's centered between the base and the cutoff.
fn Wave.area_above(self, level: Temperature) -> Area {
  above = @high - level
  below = level - @low
  mean_above = for_one_day(above - below).div(2, :down)  // DegreeDays has places to spare.
  if above <= 0 { return Area {} }
  if below <= 0 { return Area { exact: mean_above } }
  if above <= below { return Area { tip: tip_area(above, below) } }
  Area { exact: mean_above, tip: tip_area(below, above) }
}

// The area of a crest or a trough that's cut off `depth` from its peak, where `rest` is the
// remainder of the wave's height.
//
// With amplitude a, and the cut at `offset` from the mean, the tip spans the angles within
// t = acos(offset / a) of the peak, so its area is (a sin t - offset t) / pi. Here a sin t is
// sqrt(depth * rest), and t comes from atan2, which unlike acos stays accurate for a thin tip.
fn tip_area(depth: Degrees, rest: Degrees) -> F64 {
  offset = F64(rest - depth) / 2.0
  half_chord = (F64(depth) * F64(rest)).sqrt()
  (half_chord - offset * half_chord.atan2(offset)) / pi
}
