// The two quantities that the program works in. Both are exact decimals, so that sums don't drift
// and a total that lands exactly on a target meets it.

pub type Degrees = Decimal(6)
pub type DegreeDays = Decimal(9)

// Every air temperature on record is in this range, in both Celsius and Fahrenheit. The marks that
// loggers write for a failed reading, such as -99 and 999, are outside it.
pub const lowest_possible: Degrees = -90
pub const highest_possible: Degrees = 140

pub type Temperature = Degrees
  where lowest_possible <= it <= highest_possible, "has to be from -90 to 140"

// The heat from a whole day that's this many degrees above some level.
pub fn for_one_day(degrees: Degrees) -> DegreeDays {
  claim DegreeDays.from_decimal(degrees, :floor) == result

  DegreeDays.units(degrees.units * 1000)
}

expect for_one_day(2.5) == 2.5
