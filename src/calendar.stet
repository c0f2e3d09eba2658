// Which row of limits covers each date.
import sorted { SortedMap }
import time { Date }
import ./limits { Limits }

// A month and a day as MMDD, so that 229 is February 29.
pub type MonthDay = Int where 101 <= it <= 1231

pub fn month_day(date: Date) -> MonthDay {
  claim result / 100 == date.month and result % 100 == date.day

  Int(date.month) * 100 + date.day
}

// Both ends are included. A yearly period runs over New Year if `to` comes before `from`.
pub type Period = dated(from: Date, to: Date) | yearly(from: MonthDay, to: MonthDay)

spec fn Period.covers(self, date: Date) -> Bool {
  day = month_day(date)
  match self {
    :dated(from, to) => from.day_number() <= date.day_number() <= to.day_number()
    :yearly(from, to) => if from <= to { from <= day <= to } else { not (to < day < from) }
  }
}

// A row shares a day with the one of its kind that's on this line.
pub data Overlap { line: Int }

pub type Calendar { dated: Spans, yearly: Spans }

spec type Kind = dated | yearly

// Whether `row` is a row of this kind that covers `date`.
spec fn Calendar.has(self, kind: Kind, date: Date, row: Limits) -> Bool {
  match kind {
    :dated => @dated.has(date.day_number(), row)
    :yearly => @yearly.has(month_day(date), row)
  }
}

pub fn Calendar.new() -> Calendar {
  claim every date: Date { result.row_for(date) is none }

  Calendar { dated: Spans(), yearly: Spans() }
}

pub fn Calendar.add(edit self, period: Period, limits: Limits) {
  spec new_kind = if period is :dated(_, _) { Kind.dated } else { Kind.yearly }

  // The row covers just the dates of its period, and the other rows stay as they were.
  claim if succeeds {
    every date: Date, row: Limits, kind: Kind {
      @has(kind, date, row)
        == ((old self).has(kind, date, row)
          or (kind == new_kind and period.covers(date) and row == limits))
    }
  }

  // No earlier row of its kind has any of those dates.
  claim if succeeds {
    every date: Date, row: Limits {
      not (period.covers(date) and (old self).has(new_kind, date, row))
    }
  }

  match period {
    :dated(from, to) => @dated.add(from.day_number(), to.day_number(), limits)
    :yearly(from, to) if from <= to => @yearly.add(from, to, limits)
    :yearly(from, to) => {
      @yearly.add(from, 1231, limits)
      @yearly.add(101, to, limits)
    }
  }
}

// A dated row beats a yearly one.
pub fn Calendar.row_for(self, date: Date) -> Limits? {
  claim every row: Limits {
    (result == row)
      == (@has(:dated, date, row)
        or (@has(:yearly, date, row) and every other: Limits { not @has(:dated, date, other) }))
  }

  @dated.find(date.day_number(), date.day_number())
    else @yearly.find(month_day(date), month_day(date))
}

// Runs of days that don't overlap, so their last days put them in order.
type Spans { by_last: SortedMap<Int, Span> }
  claim @by_last.is_valid()
  claim every span in @by_last.entries() { span.value.first <= span.key }
  claim every a in @by_last.entries() {
    every b in @by_last.entries() {
      if a.key < b.key { a.key < b.value.first }
    }
  }

data Span { first: Int, limits: Limits }

fn Spans.new() -> Spans { Spans { by_last: SortedMap.new() } }

spec fn Spans.has(self, day: Int, row: Limits) -> Bool {
  any span in @by_last.entries() {
    span.value.first <= day <= span.key and span.value.limits == row
  }
}

// A row that covers any day from `first` through `last`.
fn Spans.find(self, first: Int, last: Int) -> Limits? {
  require first <= last

  claim (result is none)
    == every span in @by_last.entries() { span.key < first or last < span.value.first }
  claim if first == last {
    every row: Limits { (result == row) == @has(first, row) }
  }

  next = try @by_last.iter().at_least(first).first()
  if next.value.first <= last { next.value.limits } else { none }
}

fn Spans.add(edit self, first: Int, last: Int, limits: Limits) {
  require first <= last

  claim succeeds
    == every span in (old self).by_last.entries() { span.key < first or last < span.value.first }
  claim if succeeds {
    every day: Int {
      every row: Limits {
        @has(day, row) == ((old self).has(day, row) or (first <= day <= last and row == limits))
      }
    }
  }

  if @find(first, last) is some(earlier) { fail Overlap { line: earlier.line } }
  _ = @by_last.put(last, Span { first, limits })
}
