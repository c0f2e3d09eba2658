fn date(text: Str) -> Date { Date.read(text) else panic("that's a date") }

fn row(line: Int) -> Limits {
  Limits { low_min: 1, low_max: 2, high_min: 3, high_max: 4, line }
}

// The first period is on line 2.
fn calendar_of(periods: [Period]) -> Calendar {
  var calendar = Calendar()
  for at, period in periods { calendar.add(period, row(at + 2)) }
  calendar
}

fn Calendar.line_for(self, text: Str) -> Int? { @row_for(date(text))?.line }

test "a dated row beats a yearly one, on just its own dates" {
  calendar = calendar_of([:dated(date("2026-05-30"), date("2026-06-01")), :yearly(501, 531)])
  expect calendar.line_for("2026-04-30") is none
  expect calendar.line_for("2026-05-01") == 3
  expect calendar.line_for("2026-05-29") == 3
  expect calendar.line_for("2026-05-30") == 2
  expect calendar.line_for("2026-06-01") == 2
  expect calendar.line_for("2026-06-02") is none
  expect calendar.line_for("2027-05-31") == 3
}

test "a row that ends on 02-28 runs over New Year, but doesn't cover 02-29" {
  calendar = calendar_of([:yearly(1201, 228)])
  for text in ["2027-12-01", "2027-12-31", "2028-01-01", "2028-02-28"] {
    expect calendar.line_for(text) == 2
  }

  for text in ["2027-11-30", "2028-02-29", "2027-03-01"] { expect calendar.line_for(text) is none }
}

test "a row for 02-29 covers no day of a common year" {
  calendar = calendar_of([:yearly(229, 229)])
  expect calendar.line_for("2028-02-29") == 2
  expect calendar.line_for("2027-02-28") is none
  expect calendar.line_for("2027-03-01") is none
}

expect calendar_of([:yearly(1201, 115), :yearly(115, 229)]) fails Overlap { line: 2 }
expect calendar_of([:yearly(301, 228), :yearly(229, 229)]).line_for("2028-02-29") == 3

// These are few, so that rows often touch, and they're around New Year and a leap day.
const ends: List<Text> = [
  "2027-02-28", "2027-03-01", "2027-12-30", "2027-12-31", "2028-01-01", "2028-01-02", "2028-02-27",
  "2028-02-28", "2028-02-29", "2028-03-01", "2028-03-02", "2028-12-31",
]

type End = Int where 0 <= it < ends.size
data DrawnRow { is_yearly: Bool, from: End, to: End }

// A slow model of the README's rule for the dates that a row covers. It compares them as text.
fn DrawnRow.covers(self, day: Str) -> Bool {
  if not @is_yearly {
    return ends[min(@from, @to)] <= day and day <= ends[max(@from, @to)]
  }

  (from, to, today) = (ends[@from][5..], ends[@to][5..], day[5..])
  if to < from { from <= today or today <= to } else { from <= today and today <= to }
}

fn DrawnRow.period(self) -> Period {
  if @is_yearly {
    return :yearly(month_day(date(ends[@from])), month_day(date(ends[@to])))
  }

  :dated(date(ends[min(@from, @to)]), date(ends[max(@from, @to)]))
}

test "rows are refused and found as a slow model says" (drawn: List<DrawnRow>) {
  days = ends + ["2027-01-01", "2027-02-27", "2027-07-15", "2028-07-15", "2029-01-01"]
  var kept = List<DrawnRow>()
  for next in drawn {
    periods = (kept + [next]).map(each => each.period())
    clashes = kept.any(earlier => {
      earlier.is_yearly == next.is_yearly
        and days.any(day => earlier.covers(day) and next.covers(day))
    })

    if clashes { expect calendar_of(periods) fails Overlap { .. } } else { kept.push(next) }
  }

  calendar = calendar_of(kept.map(each => each.period()))
  for day in days {
    dated = kept.find_where(each => not each.is_yearly and each.covers(day))
    yearly = kept.find_where(each => each.is_yearly and each.covers(day))
    expect calendar.line_for(day) == (dated else yearly).map(at => at + 2)
  }
}
