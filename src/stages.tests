import ./bounds { Bounds, Plausible, Readings }
import ./season { Season }
import ./wave { Thresholds, Wave }
import ./weather_file { file_of }

fn may(day: Int) -> Date { Date.of(2026, 5, day) else panic("that's a day in May") }

// Judges a stage on these readings, which start on May 1. A day with none adds from 0 to 15.
fn verdict(readings: [Readings], target: Target) -> Verdict {
  var recorded = Map<Date, Readings>()
  for at, each in readings { recorded[may(at + 1)] = each }
  file = file_of(recorded)
  days = Season { first: may(1), last: may(readings.size) }.tally(
    file,
    none,
    Plausible { coldest: 5, warmest: 25 },
    Thresholds { base: 10, cutoff: 30 },
  )
  judge(days, target, may(readings.size))
}

test "each verdict holds right up to its boundary" {
  mild = Readings.both(Wave { low: 12, high: 20 })
  days = [mild, :neither, mild, mild]  // The totals are 6, 6 to 21, 12 to 27 and 18 to 33.
  expect verdict(days, 6) == :reached(may(1), may(1), :by_last_reading)
  expect verdict(days, 18) == :reached(may(2), may(4), :by_last_reading)
  expect verdict(days, 18.000000001) == :possible(may(2))
  expect verdict(days, 33) == :possible(may(4))
  expect verdict(days, 33.000000001) == :not_reached
}

test "tenths that add up to the target meet it, which as floats they wouldn't" {
  days = List.filled(10, Readings.both(Wave { low: 10, high: 10.2 }))
  expect verdict(days, 1) == :reached(may(10), may(10), :by_last_reading)
}

test "crossing days whose areas add up to the target meet it" {
  days = [Readings.both(Wave { low: 4, high: 17 }), :both(Wave { low: 23, high: 36 })]
  expect verdict(days, 20) == :reached(may(2), may(2), :by_last_reading)
}
