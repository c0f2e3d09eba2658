import ./bounds { Bounds, Plausible, Readings }
import ./season { Season }
import ./wave { Thresholds, Wave }

fn may(day: Int) -> Date { Date.of(2026, 5, day) else panic("that's a day in May") }

// Tallies these readings from May 1. A day with none adds from 0 to 15.
fn tally(readings: [Readings]) -> List<Day> {
  var recorded = Map<Date, Readings>()
  for at, each in readings { recorded[may(at + 1)] = each }
  Season { first: may(1), last: may(readings.size) }.tally(
    recorded,
    none,
    Plausible { coldest: 5, warmest: 25 },
    Thresholds { base: 10, cutoff: 30 },
  )
}

test "each verdict holds right up to its boundary" {
  mild = Readings.both(Wave { low: 12, high: 20 })
  days = tally([mild, :neither, mild, mild])  // The totals are 6, 6 to 21, 12 to 27 and 18 to 33.
  expect judge(days, 6, may(4)) == :reached(may(1), may(1), false)
  expect judge(days, 18, may(4)) == :reached(may(2), may(4), false)
  expect judge(days, 18.000000001, may(4)) == :possible(may(2))
  expect judge(days, 33, may(4)) == :possible(may(4))
  expect judge(days, 33.000000001, may(4)) == :not_reached
}

test "tenths that add up to the target meet it, which as floats they wouldn't" {
  days = tally(List.filled(10, Readings.both(Wave { low: 10, high: 10.2 })))
  expect judge(days, 1, may(10)) == :reached(may(10), may(10), false)
}

test "crossing days whose areas add up to the target meet it" {
  days = tally([:both(Wave { low: 4, high: 17 }), :both(Wave { low: 23, high: 36 })])
  expect judge(days, 20, may(2)) == :reached(may(2), may(2), false)
}
