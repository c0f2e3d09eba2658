import random
import ./units { Degrees }

const vines = Thresholds { base: 10, cutoff: 30 }
const spring = Plausible { coldest: 5, warmest: 25 }

fn spring_heat(readings: Readings) -> Bounds { readings.heat(spring, vines) }

expect spring_heat(:both(Wave { low: 12, high: 20 })) == Bounds { lower: 6, upper: 6 }
expect spring_heat(:neither) == Bounds { lower: 0, upper: 15 }

expect Readings.neither.heat(Plausible { coldest: 14, warmest: 45 }, vines)
  == Bounds { lower: 4, upper: 20 }

// One reading narrows the range.
expect spring_heat(:low_only(13)) == Bounds { lower: 3, upper: 9 }
expect spring_heat(:high_only(15)) == Bounds { lower: 1.591549431, upper: 5 }

test "a reading that leaves the other no plausible room still gives a range" {
  expect spring_heat(:low_only(25)).lower == 15
  expect spring_heat(:low_only(25)).upper == Wave { low: 25, high: 140 }.heat(vines)

  summer = Plausible { coldest: 15, warmest: 40 }
  expect Readings.high_only(15).heat(summer, vines)
    == Bounds { lower: Wave { low: -90, high: 15 }.heat(vines), upper: 5 }
}

test "the range covers any possible reading just when there's no plausible room" {
  expect spring_heat(:low_only(24.999999)).upper == 14.9999995
  expect spring_heat(:low_only(27))
    == Bounds { lower: 17, upper: Wave { low: 27, high: 140 }.heat(vines) }

  summer = Plausible { coldest: 15, warmest: 40 }
  expect Readings.high_only(15.000001).heat(summer, vines).lower == 5.0000005
  expect Readings.high_only(12).heat(summer, vines)
    == Bounds { lower: Wave { low: -90, high: 12 }.heat(vines), upper: 2 }
}

test "a lone reading at the end of the possible range leaves one wave, which no lean changes" (
  plausible: Plausible,
  thresholds: Thresholds,
) {
  (readings, wave) =
    each((Readings.low_only(140), steady(140)), (Readings.high_only(-90), steady(-90)))
  expect readings.heat(plausible, thresholds)
    == Bounds { lower: wave.heat(thresholds, :down), upper: wave.heat(thresholds, :up) }
}

test "either reading is implausible when it's past either end of the range" {
  cases: List<(Temperature, Bool)> = [(4.999999, true), (5, false), (25, false), (25.000001, true)]
  for (reading, is_outside) in cases {
    expect Readings.low_only(reading).has_implausible(spring) == is_outside
    expect Readings.high_only(reading).has_implausible(spring) == is_outside
  }
}

test "losing any readings leaves the real heat within the bounds" (
  real: Wave,
  thresholds: Thresholds,
  other: Plausible,
) {
  plausible = Plausible {
    coldest: min(other.coldest, real.low),
    warmest: max(other.warmest, real.high),
  }

  cases: List<Readings> = [:both(real), :low_only(real.low), :high_only(real.high), :neither]
  for readings in cases {
    bounds = readings.heat(plausible, thresholds)
    expect bounds.lower <= real.heat(thresholds) <= bounds.upper
  }
}

fn Bounds.has(self, heat: DegreeDays) -> Bool { @lower <= heat <= @upper }

test "float error doesn't leave a plausible day outside its bounds" {
  narrow = Thresholds { base: 10, cutoff: 10.000001 }
  plausible = Plausible { coldest: -24.557042, warmest: 82.552767 }
  expect Readings.low_only(-6)
    .heat(plausible, narrow)
    .has(Wave { low: -6, high: 82.552766 }.heat(narrow))
  expect Readings.high_only(77)
    .heat(plausible, narrow)
    .has(Wave { low: -24.557041, high: 77 }.heat(narrow))
}

// The temperatures on either side of a point where `heat` steps up from its value at `first`.
fn around_a_step(
  first: Temperature,
  last: Temperature,
  heat: fn(Temperature) -> DegreeDays,
) -> List<Temperature> {
  var below = first.units, above = last.units
  while above - below > 1 {
    middle = below + (above - below) / 2
    if heat(Degrees.units(middle)) > heat(first) { above = middle } else { below = middle }
  }

  var nearby = List<Temperature>()
  for at in max(below - 4, first.units)..=min(above + 4, last.units) {
    nearby.push(Degrees.units(at))
  }

  nearby
}

// Float error only shows where a day's rounded heat steps by a billionth, and most in a narrow
// band. Generated days almost never land there, so this searches for such steps.
test "the bounds hold where a day's heat is about to round the other way" (seed: u64) {
  narrow = Thresholds { base: 10, cutoff: 10.000001 }
  var rng = random.new(seed)
  low: Temperature = Degrees.units(-rng.below(89_000_000))
  high: Temperature = Degrees.units(20_000_000 + rng.below(119_000_000))

  highs = around_a_step(high, 140, other => Wave { low, high: other }.heat(narrow))
  for at, warmest in highs {
    bounds = Readings.low_only(low).heat(Plausible { coldest: low, warmest }, narrow)
    for real in highs[..at + 1] { expect bounds.has(Wave { low, high: real }.heat(narrow)) }
  }

  lows = around_a_step(low, 10, other => Wave { low: other, high }.heat(narrow))
  for at, coldest in lows {
    bounds = Readings.high_only(high).heat(Plausible { coldest, warmest: high }, narrow)
    for real in lows[at..] { expect bounds.has(Wave { low: real, high }.heat(narrow)) }
  }
}
