// Which row of limits covers each date.
import sorted { SortedMap }
import time { Date }
import ./limits { Limits }

// A month and a day as MMDD, so that 229 is February 29.
pub type MonthDay = Int where 101 <= it <= 1231

pub fn month_day(date: Date) -> MonthDay { Int(date.month) * 100 + date.day }

// Both ends are included. A yearly period runs over New Year if `to` comes before `from`.
pub type Period = dated(from: Date, to: Date) | yearly(from: MonthDay, to: MonthDay)

// A row shares a day with the one of its kind that's on this line.
pub data Overlap { line: Int }

pub type Calendar { dated: Spans, yearly: Spans }

pub fn Calendar.new() -> Calendar { Calendar { dated: Spans(), yearly: Spans() } }

pub fn Calendar.add(edit self, period: Period, limits: Limits) {
  match period {
    :dated(from, to) => @dated.add(from.day_number(), to.day_number(), limits)
    :yearly(from, to) if from <= to => @yearly.add(from, to, limits)
    :yearly(from, to) => {
      @yearly.add(from, 1231, limits)
      @yearly.add(101, to, limits)
    }
  }
}

// A dated row beats a yearly one.
pub fn Calendar.row_for(self, date: Date) -> Limits? {
  @dated.find(date.day_number(), date.day_number())
    else @yearly.find(month_day(date), month_day(date))
}

// Runs of days that don't overlap, so their last days put them in order.
type Spans { by_last: SortedMap<Int, Span> }
data Span { first: Int, limits: Limits }

fn Spans.new() -> Spans { Spans { by_last: SortedMap.new() } }

// A row that covers any day from `first` through `last`.
fn Spans.find(self, first: Int, last: Int) -> Limits? {
  next = try @by_last.iter().at_least(first).first()
  if next.value.first <= last { next.value.limits } else { none }
}

fn Spans.add(edit self, first: Int, last: Int, limits: Limits) {
  require first <= last

  if @find(first, last) is some(earlier) { fail Overlap { line: earlier.line } }
  _ = @by_last.put(last, Span { first, limits })
}
