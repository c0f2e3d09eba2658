const vines = Thresholds { base: 10, cutoff: 30 }
const spring = Plausible { coldest: 5, warmest: 25 }

fn spring_heat(readings: Readings) -> Bounds { readings.heat(spring, vines) }

expect spring_heat(:both(Wave { low: 12, high: 20 })) == Bounds { lower: 6, upper: 6 }
expect spring_heat(:neither) == Bounds { lower: 0, upper: 15 }

expect Readings.neither.heat(Plausible { coldest: 14, warmest: 45 }, vines)
  == Bounds { lower: 4, upper: 20 }

// One reading narrows the range.
expect spring_heat(:low_only(13)) == Bounds { lower: 3, upper: 9 }
expect spring_heat(:high_only(15)) == Bounds { lower: 1.591549431, upper: 5 }

test "a reading that leaves the other no plausible room still gives a range" {
  expect spring_heat(:low_only(25)).lower == 15
  expect spring_heat(:low_only(25)).upper == Wave { low: 25, high: 140 }.heat(vines)

  summer = Plausible { coldest: 15, warmest: 40 }
  expect Readings.high_only(15).heat(summer, vines)
    == Bounds { lower: Wave { low: -90, high: 15 }.heat(vines), upper: 5 }
}

test "losing any readings leaves the real heat within the bounds" (
  real: Wave,
  thresholds: Thresholds,
  other: Plausible,
) {
  plausible = Plausible {
    coldest: min(other.coldest, real.low),
    warmest: max(other.warmest, real.high),
  }

  cases: List<Readings> = [:both(real), :low_only(real.low), :high_only(real.high), :neither]
  for readings in cases {
    bounds = readings.heat(plausible, thresholds)
    expect bounds.lower <= real.heat(thresholds) <= bounds.upper
  }
}
