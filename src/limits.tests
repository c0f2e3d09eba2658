const vines = Thresholds { base: 10, cutoff: 30 }
const year_round = Plausible { coldest: 2, warmest: 35 }
const may = Limits { low_min: 10, low_max: 18, high_min: 14, high_max: 26, line: 2 }

fn may_heat(readings: Readings) -> Bounds { limited_heat(readings, may, year_round, vines) }

expect may_heat(:neither) == Bounds { lower: 2, upper: 12 }
expect may_heat(:low_only(12)) == Bounds { lower: 3, upper: 9 }
expect may_heat(:high_only(22)) == Bounds { lower: 6, upper: 10 }

// A high is never below the low.
expect may_heat(:low_only(17)) == Bounds { lower: 7, upper: 11.5 }
expect may_heat(:high_only(16)) == Bounds { lower: 3, upper: 6 }

test "a lone reading uses the row right up to the ends of its own limits" {
  inside: List<Readings> = [:low_only(10), :low_only(18), :high_only(14), :high_only(26)]
  for readings in inside {
    expect not may.excludes(readings)
    expect may_heat(readings) != readings.heat(year_round, vines)
  }

  outside: List<Readings> = [
    :low_only(9.999999),
    :low_only(18.000001),
    :high_only(13.999999),
    :high_only(26.000001),
  ]
  for readings in outside {
    expect may.excludes(readings)
    expect may_heat(readings) == readings.heat(year_round, vines)
  }
}

// Any four temperatures make a row, whose two ranges may or may not overlap.
fn row_of(temperatures: [Temperature; 4], overlaps: Bool) -> Limits {
  [low_min, second, third, high_max] = temperatures.sorted() else panic("there are four")
  (low_max, high_min) = if overlaps { (third, second) } else { (second, third) }
  Limits { low_min, low_max, high_min, high_max, line: 2 }
}

fn Plausible.widened_for(self, limits: Limits) -> Plausible {
  Plausible { coldest: min(@coldest, limits.low_min), warmest: max(@warmest, limits.high_max) }
}

fn ways_to_record(real: Wave) -> List<Readings> {
  [:both(real), :low_only(real.low), :high_only(real.high), :neither]
}

fn Bounds.is_inside(self, other: Bounds) -> Bool { other.lower <= @lower <= @upper <= other.upper }

test "limits only ever narrow, whether or not they're right" (
  real: Wave,
  temperatures: [Temperature; 4],
  overlaps: Bool,
  other: Plausible,
  thresholds: Thresholds,
) {
  limits = row_of(temperatures, overlaps)
  plausible = other.widened_for(limits)
  for readings in ways_to_record(real) {
    expect limited_heat(readings, limits, plausible, thresholds)
      .is_inside(readings.heat(plausible, thresholds))
  }
}

test "a real day within its limits is within its bounds, whatever is lost" (
  real: Wave,
  temperatures: [Temperature; 4],
  overlaps: Bool,
  other: Plausible,
  thresholds: Thresholds,
) {
  row = row_of(temperatures, overlaps)
  limits = Limits {
    low_min: min(row.low_min, real.low),
    low_max: max(row.low_max, real.low),
    high_min: min(row.high_min, real.high),
    high_max: max(row.high_max, real.high),
    line: 2,
  }

  for readings in ways_to_record(real) {
    bounds = limited_heat(readings, limits, other.widened_for(limits), thresholds)
    expect bounds.lower <= real.heat(thresholds) <= bounds.upper
  }
}

// A search found these days, where a millionth of a degree less rounds to a billionth more heat.
test "float error doesn't let limits widen a day's range" {
  narrow = Thresholds { base: 10, cutoff: 10.000001 }
  plausible = Plausible { coldest: -80.020688, warmest: 80.52483 }
  limits = Limits { low_min: -80.020687, low_max: 0, high_min: 0, high_max: 80.524829, line: 2 }
  readings = each(Readings.low_only(-36), Readings.high_only(52))
  expect limited_heat(readings, limits, plausible, narrow)
    .is_inside(readings.heat(plausible, narrow))
}

test "limits that leave one wave give one figure, even if it could round either way" {
  wave = Wave { low: 5.4, high: 18 }
  expect wave.heat(vines, :down) < wave.heat(vines, :up)

  limits = Limits { low_min: 5.4, low_max: 5.4, high_min: 18, high_max: 18, line: 2 }
  for readings in ways_to_record(wave) {
    expect limited_heat(readings, limits, year_round, vines)
      == Readings.both(wave).heat(year_round, vines)
  }
}
