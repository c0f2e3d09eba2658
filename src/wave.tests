const vines = Thresholds { base: 10, cutoff: 30 }

// Neither threshold is crossed.
expect Wave { low: -5, high: 10 }.heat(vines) == 0
expect Wave { low: 12.1, high: 25.2 }.heat(vines) == 8.65
expect Wave { low: 10, high: 30 }.heat(vines) == 10
expect Wave { low: 17, high: 17 }.heat(vines) == 7
expect Wave { low: 30, high: 41 }.heat(vines) == 20

// The base is crossed: 5 / pi, and (10 sin 60° - 5 pi / 3) / pi.
expect Wave { low: 5, high: 15 }.heat(vines) == 1.591549431
expect Wave { low: -5, high: 15 }.heat(vines) == 1.089977810

// The cutoff is crossed: 20 - 5 / pi.
expect Wave { low: 25, high: 35 }.heat(vines) == 18.408450569

// Both are crossed. What a centered wave loses above the cutoff, it gains below the base.
expect Wave { low: 3.3, high: 36.7 }.heat(vines) == 10

fn wave_between(a: Temperature, b: Temperature) -> Wave { Wave { low: min(a, b), high: max(a, b) } }

// Adds up the day in thin slices, straight from the spec's words.
fn sliced_heat(wave: Wave, thresholds: Thresholds) -> F64 {
  slices = 20_000
  (low, high) = (F64(wave.low), F64(wave.high))
  var sum = 0.0
  for slice in 0..slices {
    angle = 2.0 * pi * (F64(slice) + 0.5) / F64(slices)
    temperature = (low + high) / 2.0 + (high - low) / 2.0 * angle.sin()
    sum += max(min(temperature, F64(thresholds.cutoff)) - F64(thresholds.base), 0.0)
  }

  sum / F64(slices)
}

fn matches_slices(wave: Wave, thresholds: Thresholds) -> Bool {
  (F64(wave.heat(thresholds)) - sliced_heat(wave, thresholds)).abs() < 1e-6
}

test "every way to cross or touch the thresholds matches a sum of slices" {
  temperatures: List<Temperature> = [-90, 0, 9.999999, 10, 10.000001, 14, 20, 27, 30, 30.1, 38, 140]
  for low in temperatures {
    for high in temperatures {
      if low <= high { expect matches_slices(Wave { low, high }, vines) }
    }
  }
}

test "any wave matches a sum of slices" (wave: Wave, thresholds: Thresholds) {
  expect matches_slices(wave, thresholds)
}

// Integrates the rising half of the wave between the angles at which it meets the two thresholds.
fn textbook_heat(wave: Wave, thresholds: Thresholds) -> F64 {
  (base, cutoff) = (F64(thresholds.base), F64(thresholds.cutoff))
  mean = F64(wave.low + wave.high) / 2.0
  amplitude = F64(wave.high - wave.low) / 2.0
  if wave.low == wave.high { return mean.clamp(base, cutoff) - base }
  start = ((base - mean) / amplitude).clamp(-1.0, 1.0).asin()
  end = ((cutoff - mean) / amplitude).clamp(-1.0, 1.0).asin()
  between = (mean - base) * (end - start) + amplitude * (start.cos() - end.cos())
  (between + (cutoff - base) * (pi / 2.0 - end)) / pi
}

// Slices are only good to a millionth, but stages are judged to a billionth.
test "any wave's heat is right to the nearest billionth" (wave: Wave, thresholds: Thresholds) {
  // This is half a billionth, and a trillionth each for a lean and for float error.
  allowed = 0.502e-9
  for lean in Lean.all {
    expect (F64(wave.heat(thresholds, lean)) - textbook_heat(wave, thresholds)).abs() <= allowed
  }
}

// The bounds for a day with one reading rest on this.
test "a warmer day never has less heat" (a: Wave, b: Wave, thresholds: Thresholds) {
  cooler = Wave { low: min(a.low, b.low), high: min(a.high, b.high) }
  expect cooler.heat(thresholds, :down) <= a.heat(thresholds)
  expect cooler.heat(thresholds) <= a.heat(thresholds, :up)

  // With no lean, this holds except at the rare near-ties that bounds.tests searches for.
  expect cooler.heat(thresholds) <= a.heat(thresholds)
}

test "the thinnest tips and the narrowest bands stay in order" {
  levels: List<Temperature> = [
    -90, -89.999999, -89.999998, 25, 25.000001, 139.999998, 139.999999, 140,
  ]
  for at, base in levels {
    for cutoff in levels[at + 1..] {
      for fixed in levels {
        heats = levels.map(other => wave_between(fixed, other).heat(Thresholds { base, cutoff }))
        expect heats.is_sorted()
      }
    }
  }
}

test "rounding doesn't give a warmer day less heat" {
  narrow = Thresholds { base: 0.000011, cutoff: 0.000012 }
  expect Wave { low: 0, high: 90.063282 }.heat(narrow)
    <= Wave { low: 0.000006, high: 90.063282 }.heat(narrow)

  at_zero = Thresholds { base: 0, cutoff: 0.000001 }
  expect Wave { low: -89.428077, high: 112.283111 }.heat(at_zero)
    <= Wave { low: -89.195441, high: 112.283111 }.heat(at_zero)
}
