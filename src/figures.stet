// How numbers are shown. Heat is shown in hundredths of a degree-day.
import ./bounds { Bounds }
import ./units { DegreeDays, Temperature }

type Figure = Decimal(2)

const hundredth = 10_000_000  // This is in billionths, the units of DegreeDays.

spec fn exact(figure: Figure) -> Int { figure.units * hundredth }

fn rounded_down(heat: DegreeDays) -> Figure {
  claim exact(result) <= heat.units < exact(result + 0.01)

  Figure.from_decimal(heat, :floor) else panic("fewer places always fit")
}

fn rounded_up(heat: DegreeDays) -> Figure {
  claim exact(result - 0.01) < heat.units <= exact(result)

  Figure.from_decimal(heat, :ceiling) else panic("fewer places always fit")
}

// Whether `text` gives the nearest hundredths that hold `bounds` between them, or just the lower
// one if there's no range.
spec fn shows(text: Str, bounds: Bounds) -> Bool {
  any lower: Figure {
    exact(lower) <= bounds.lower.units < exact(lower) + hundredth
      and if bounds.lower == bounds.upper {
        text == "{lower}"
      } else {
        any upper: Figure {
          exact(upper) - hundredth < bounds.upper.units <= exact(upper)
            and text == "{lower} to {upper}"
        }
      }
  }
}

// A range is rounded outward. A single figure is rounded down like a lower bound, so that a total
// never seems to meet a target that it's short of.
pub fn heat(bounds: Bounds) -> Text {
  claim shows(result, bounds)

  lower = rounded_down(bounds.lower)
  if bounds.lower == bounds.upper { "{lower}" } else { "{lower} to {rounded_up(bounds.upper)}" }
}

expect heat(Bounds { lower: 349.999, upper: 349.999 }) == "349.99"
expect heat(Bounds { lower: 1.009, upper: 2.001 }) == "1.00 to 2.01"
expect heat(Bounds { lower: 0, upper: 0.000000001 }) == "0.00 to 0.01"
expect heat(Bounds { lower: 0, upper: 15 }) == "0.00 to 15.00"

// It keeps at least one decimal place, so that a column of ordinary readings lines up.
pub fn temperature(degrees: Temperature) -> Text {
  text = degrees.text().without_trailing_zeros()
  if text.has('.') { text } else { "{text}.0" }
}

expect temperature(10) == "10.0"
expect temperature(-0.25) == "-0.25"
