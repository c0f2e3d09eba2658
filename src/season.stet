// Running totals over every date of a season.
import time { Date }
import ./bounds { Bounds, Plausible, Readings }
import ./calendar { Calendar }
import ./limits { Limits, assumptions_hold_with_limits, limited_day_is_bounded, limited_heat }
import ./wave { Thresholds, Wave }
import ./weather_file { Entry, WeatherFile }

// It includes both dates.
pub data Season { first: Date, last: Date } where first.day_number() <= last.day_number()

pub data Day {
  date: Date,
  entry: read Entry?,  // This is none if the date isn't in the weather file.
  readings: Readings,
  limits: Limits?,  // This is the row that covers the date, whether or not the day uses it.
  heat: Bounds,
  total: Bounds,  // This runs from the start of the season to the end of this day.
}

pub fn Season.tally(
  self,
  file: WeatherFile,
  calendar: Calendar?,
  plausible: Plausible,
  thresholds: Thresholds,
) -> List<Day> {
  // Every date is there once, in order.
  claim result.size == @last.day_number() - @first.day_number() + 1
  claim every at, day in result { day.date.day_number() == @first.day_number() + at }

  // A date that isn't in the file is a day with neither reading.
  claim every day in result { day.entry == file.entries.get(day.date) }
  claim every day in result {
    day.readings == (file.entries.get(day.date)?.readings else :neither)
  }

  claim every day in result { day.limits == calendar?.row_for(day.date) }
  claim every day in result {
    limited_heat(day.readings, day.limits, plausible, thresholds) returns _
  }

  claim every day in result {
    day.heat == limited_heat(day.readings, day.limits, plausible, thresholds)
  }

  claim every at, day in result {
    day.total.lower == result[..at + 1].sum(each => each.heat.lower)
      and day.total.upper == result[..at + 1].sum(each => each.heat.upper)
  }

  claim every day in result { 0 <= day.total.lower <= day.total.upper }

  var days = List<Day>(), total = Bounds { lower: 0, upper: 0 }
  for date in @first.through(@last) {
    invariant total.lower == days.sum(day => day.heat.lower)
    invariant total.upper == days.sum(day => day.heat.upper)
    invariant 0 <= total.lower <= total.upper

    entry: read Entry? = file.entries.get(date)
    readings = entry?.readings else :neither
    limits = calendar?.row_for(date)
    heat = limited_heat(readings, limits, plausible, thresholds)
    total = total.plus(heat)
    days.push(Day { date, entry, readings, limits, heat, total })
  }

  days
}

// Whether `weather` has a wave for each of `days`, which is as that day's bounds take for granted.
pub spec fn assumptions_hold_all_season(
  weather: [Wave],
  days: [Day],
  plausible: Plausible,
  thresholds: Thresholds,
) -> Bool {
  weather.size == days.size and every at, day in days {
    assumptions_hold_with_limits(weather[at], day.readings, day.limits, plausible, thresholds)
  }
}

// Whatever was lost, the real running total is within the bounds on every day of the season.
pub proof fn real_total_is_bounded(
  weather: [Wave],
  season: Season,
  file: WeatherFile,
  calendar: Calendar?,
  plausible: Plausible,
  thresholds: Thresholds,
) {
  require every wave in weather { wave.heat(thresholds) returns _ }

  claim if season.tally(file, calendar, plausible, thresholds) returns days {
    if assumptions_hold_all_season(weather, days, plausible, thresholds) {
      every at, day in days {
        day.total.lower <= weather[..at + 1].sum(wave => wave.heat(thresholds)) <= day.total.upper
      }
    }
  }

  if season.tally(file, calendar, plausible, thresholds) returns days {
    if assumptions_hold_all_season(weather, days, plausible, thresholds) {
      // Each day's real heat is within that day's bounds, so their sums are in the same order.
      prove every at, day in days {
        day.heat.lower <= weather[at].heat(thresholds) <= day.heat.upper
      } by {
        limited_day_is_bounded(weather[at], day.readings, day.limits, plausible, thresholds)
      }

      prove every at, day in days {
        day.total.lower <= weather[..at + 1].sum(wave => wave.heat(thresholds)) <= day.total.upper
      } by {
        bounds_add_up(weather[..at + 1], days[..at + 1], thresholds)
      }
    }
  }
}

proof fn bounds_add_up(weather: [Wave], days: [Day], thresholds: Thresholds) {
  require weather.size == days.size
  require every wave in weather { wave.heat(thresholds) returns _ }
  require every at, day in days {
    day.heat.lower <= weather[at].heat(thresholds) <= day.heat.upper
  }

  claim days.sum(day => day.heat.lower)
    <= weather.sum(wave => wave.heat(thresholds))
    <= days.sum(day => day.heat.upper)

  if days.size > 0 {
    bounds_add_up(weather[..days.size - 1], days[..days.size - 1], thresholds)
  }
}
