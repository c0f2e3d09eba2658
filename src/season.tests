import ./units { DegreeDays }
import ./weather_file { file_of }

const vines = Thresholds { base: 10, cutoff: 30 }
const spring = Plausible { coldest: 5, warmest: 25 }

fn date(text: Str) -> Date { Date.read(text) else panic("that's a date") }

test "absent dates widen the total, and dates outside the season add nothing" {
  mild = Readings.both(Wave { low: 12, high: 20 })
  file = file_of(Map.of(["2028-03-01", "2028-02-28", "2028-02-01"], text => (date(text), mild)))
  days =
    Season { first: date("2028-02-27"), last: date("2028-03-02") }.tally(file, none, spring, vines)
  expect days.map(day => "{day.date} {F64(day.total.lower)} {F64(day.total.upper)}") == [
    "2028-02-27 0 15",
    "2028-02-28 6 21",
    "2028-02-29 6 36",
    "2028-03-01 12 42",
    "2028-03-02 12 57",
  ]
}

type Lost = nothing | low | high | both | row

test "the real total stays in range, whatever is lost" (
  weather: List<(Wave, Lost)>,
  thresholds: Thresholds,
  other: Plausible,
) {
  if weather.is_empty() { return }
  first = date("2026-12-25")
  var recorded = Map<Date, Readings>(), plausible = other, last = first
  for at, (wave, lost) in weather {
    last = Date.from_day_number(first.day_number() + at)
    plausible.coldest = min(plausible.coldest, wave.low)
    plausible.warmest = max(plausible.warmest, wave.high)
    match lost {
      :nothing => recorded[last] = :both(wave)
      :low => recorded[last] = :high_only(wave.high)
      :high => recorded[last] = :low_only(wave.low)
      :both => recorded[last] = :neither
      :row => {}
    }
  }

  file = file_of(recorded)
  var real: DegreeDays = 0
  for at, day in Season { first, last }.tally(file, none, plausible, thresholds) {
    real += weather[at].0.heat(thresholds)
    expect day.total.lower <= real <= day.total.upper
  }
}
