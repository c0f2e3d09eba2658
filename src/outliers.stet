// Which usable reading is farthest outside the plausible range, as a logger's code would be.
import time { Date }
import ./bounds { Plausible, Side }
import ./season { Day }
import ./units { Degrees, Temperature }

pub data Reading { date: Date, side: Side, degrees: Temperature }

// A tie goes to the first of `days`, and then to the low.
pub fn farthest(days: [Day], plausible: Plausible) -> Reading? {
  // There's one just when a reading is outside the range, and it's given as it was recorded.
  claim (result is none) == every day in days { is_within(day, plausible, 0) }
  claim if result is some(found) {
    any day in days { is_from(found, day) }
  }

  // It's outside the range, and no reading is farther out.
  claim if result is some(found) {
    not (plausible.coldest <= found.degrees <= plausible.warmest)
  }

  claim if result is some(found) {
    every day in days {
      is_within(day, plausible, distance(found.degrees, plausible))
    }
  }

  days
    .filter_map(day => farthest_on(day, plausible))
    .max_by(reading => distance(reading.degrees, plausible))
}

fn farthest_on(day: Day, plausible: Plausible) -> Reading? {
  (side, degrees) = match day.readings {
    :both(wave) if distance(wave.high, plausible) > distance(wave.low, plausible) =>
      (Side.high, wave.high)
    :both(wave) => (Side.low, wave.low)
    :low_only(low) => (Side.low, low)
    :high_only(high) => (Side.high, high)
    :neither => return none
  }

  if plausible.has(degrees) { none } else { Reading { date: day.date, side, degrees } }
}

// How far it is below the coldest or above the warmest. That's above 0 only outside the range.
fn distance(degrees: Temperature, plausible: Plausible) -> Degrees {
  claim if degrees < plausible.coldest { degrees + result == plausible.coldest }
  claim if degrees > plausible.warmest { degrees - result == plausible.warmest }

  max(plausible.coldest - degrees, degrees - plausible.warmest)
}

spec fn is_from(reading: Reading, day: Day) -> Bool {
  reading.date == day.date and match reading.side {
    :low => day.readings.low() == reading.degrees
    :high => day.readings.high() == reading.degrees
  }
}

// Whether neither reading is more than `margin` outside the plausible range.
spec fn is_within(day: Day, plausible: Plausible, margin: Degrees) -> Bool {
  (least, most) = (plausible.coldest - margin, plausible.warmest + margin)
  (if day.readings.low() is some(low) { least <= low <= most })
    and (if day.readings.high() is some(high) { least <= high <= most })
}
