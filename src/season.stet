// Running totals over every date of a season.
import time { Date }
import ./bounds { Bounds, Plausible, Readings }
import ./wave { Thresholds }

// It includes both dates.
pub data Season { first: Date, last: Date } where first.day_number() <= last.day_number()

// `total` is the heat from the start of the season to the end of this day.
pub data Day { date: Date, readings: Readings, heat: Bounds, total: Bounds }

pub fn Season.tally(
  self,
  recorded: Map<Date, Readings>,
  plausible: Plausible,
  thresholds: Thresholds,
) -> List<Day> {
  // Every date is there once, in order.
  claim result.size == @last.day_number() - @first.day_number() + 1
  claim every at, day in result { day.date.day_number() == @first.day_number() + at }

  // A date that wasn't recorded is a day with neither reading.
  claim every day in result { day.readings == (recorded.get(day.date) else :neither) }
  claim every day in result { day.heat == day.readings.heat(plausible, thresholds) }

  claim every at, day in result {
    day.total.lower == result[..at + 1].sum(each => each.heat.lower)
      and day.total.upper == result[..at + 1].sum(each => each.heat.upper)
  }

  claim every day in result { 0 <= day.total.lower <= day.total.upper }

  var days = List<Day>(), total = Bounds { lower: 0, upper: 0 }
  for date in @first.through(@last) {
    invariant total.lower == days.sum(day => day.heat.lower)
    invariant total.upper == days.sum(day => day.heat.upper)
    invariant 0 <= total.lower <= total.upper
    invariant every day in days { 0 <= day.total.lower <= day.total.upper }

    readings = recorded.get(date) else :neither
    heat = readings.heat(plausible, thresholds)
    total = total.plus(heat)
    days.push(Day { date, readings, heat, total })
  }

  days
}
