// Whether the vines have had enough heat for a stage, such as flowering.
import time { Date }
import ./bounds { Plausible }
import ./calendar { Calendar }
import ./season { Day, Season, assumptions_hold_all_season, real_total_is_bounded }
import ./units { DegreeDays }
import ./wave { Thresholds, Wave }
import ./weather_file { WeatherFile }

pub type Target = DegreeDays where it > 0, "a target has to be above 0"
pub data Stage { name: Text, target: Target }

// `earliest` is the first day whose upper bound meets the target, and `latest` is the first whose
// lower bound does.
pub type Verdict =
  | reached(earliest: Date, latest: Date, Timing)
  | possible(earliest: Date)
  | not_reached

// When the lower bound first met the target. After the last reading, or with no reading at all,
// that may be a day that hasn't come yet.
pub type Timing = by_last_reading | after_last_reading

// Judges a stage at the end of the last of `days`. `last_reading` needn't be one of their dates.
pub fn judge(days: [Day], target: Target, last_reading: Date?) -> Verdict {
  require days.size > 0
  require every day in days { day.total.lower <= day.total.upper }

  spec final = days[days.size - 1].total
  claim (result is :reached(_, _, _)) == (final.lower >= target)
  claim (result is :possible(_)) == (final.lower < target <= final.upper)
  claim if result is :reached(_, latest, _) {
    any at, day in days {
      day.date == latest
        and day.total.lower >= target
        and every before in days[..at] { before.total.lower < target }
    }
  }

  claim if result is :reached(earliest, _, _) | :possible(earliest) {
    any at, day in days {
      day.date == earliest
        and day.total.upper >= target
        and every before in days[..at] { before.total.upper < target }
    }
  }

  claim if result is :reached(_, latest, timing) {
    (timing is :after_last_reading)
      == (if last_reading is some(last) { last.day_number() < latest.day_number() })
  }

  total = days[days.size - 1].total
  if total.upper < target { return :not_reached }
  earliest = days.find_where(day => day.total.upper >= target) else panic("the last day meets it")
  if total.lower < target { return :possible(days[earliest].date) }
  latest = days.find_where(day => day.total.lower >= target) else panic("the last day meets it")
  timing: Timing = match last_reading {
    some(last) if days[latest].date <= last => :by_last_reading
    else => :after_last_reading
  }

  :reached(days[earliest].date, days[latest].date, timing)
}

// A stage that's plainly reached was sure of its heat on a day that has come, since the file has a
// usable reading for that day or a later one.
pub proof fn plain_verdict_needs_no_day_to_come(days: [Day], target: Target, file: WeatherFile) {
  require days.size > 0
  require every day in days { day.total.lower <= day.total.upper }

  claim if file.last_reading() returns last
      and judge(days, target, last) returns :reached(_, _, :by_last_reading) {
    any day in days {
      day.total.lower >= target and any date, entry in file.entries {
        entry.readings is not :neither and day.date.day_number() <= date.day_number()
      }
    }
  }
}

// The vines have really had the heat for a stage that's called reached, and really haven't for one
// that's called not reached.
pub proof fn verdict_is_true_of_real_weather(
  weather: [Wave],
  season: Season,
  file: WeatherFile,
  calendar: Calendar?,
  plausible: Plausible,
  thresholds: Thresholds,
  target: Target,
  last_reading: Date?,
) {
  require every wave in weather { wave.heat(thresholds) returns _ }

  claim if season.tally(file, calendar, plausible, thresholds) returns days {
    if assumptions_hold_all_season(weather, days, plausible, thresholds)
        and judge(days, target, last_reading) returns verdict {
      real_total = weather.sum(wave => wave.heat(thresholds))
      match verdict {
        :reached(_, _, _) => real_total >= target
        :possible(_) => true
        :not_reached => real_total < target
      }
    }
  }

  real_total_is_bounded(weather, season, file, calendar, plausible, thresholds)
}
