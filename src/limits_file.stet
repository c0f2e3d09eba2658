// Reads the grower's CSV file of limits by date.
import csv
import time { Date }
import ./bounds { Plausible }
import ./calendar { Calendar, MonthDay, Overlap, Period, month_day }
import ./limits { Limits }
import ./sheet { Header }
import ./units { Temperature }

type Column = from | to | low_min | low_max | high_min | high_max

// Any of these refuses the whole file. `line` is where the first bad row begins.
pub type Problem = not_utf8 | no_header | bad_row(line: Int, Mistake)

type Mistake =
  | bad_csv(csv.ErrorKind)
  | spans_lines
  | bad_date(Column)
  | mixed_forms
  | backward
  | not_a_number(Column)
  | implausible(Column)
  | above(Column, Column)
  | overlap(earlier_line: Int)

pub fn Problem.message(self) -> Text {
  match self {
    :not_utf8 => "limits: the file isn't UTF-8 text"
    :no_header => "limits: the first line has to name the columns from, to, low_min, low_max, high_min and high_max"
    :bad_row(line, mistake) => "limits line {line}: {mistake.message()}"
  }
}

fn Mistake.message(self) -> Text {
  match self {
    :bad_csv(kind) => "{kind.message()}"
    :spans_lines => "a quoted cell spans lines, so it may hide rows"
    :bad_date(column) =>
      "the {column.name} date has to be a real one, written as YYYY-MM-DD or MM-DD"
    :mixed_forms => "the two dates have to be both YYYY-MM-DD or both MM-DD"
    :backward => "the row ends before it starts"
    :not_a_number(column) => "{column.name} has to be a number"
    :implausible(column) => "{column.name} has to be from --coldest to --warmest"
    :above(lesser, greater) => "{lesser.name} is above {greater.name}"
    :overlap(earlier_line) => "the row shares a day with the one on line {earlier_line}"
  }
}

pub fn parse(bytes: [u8], plausible: Plausible) -> Calendar {
  text = bytes.utf8() else fail Problem.not_utf8
  var rows = csv.reader(text, ',')

  // The reader's line is where the row begins, though a ParseError's can be further down.
  parse_rows(edit rows, plausible) catch e {
    fail match e {
      Problem(problem) => problem
      Mistake(mistake) => Problem.bad_row(rows.line, mistake)
      csv.ParseError(error) => Problem.bad_row(rows.line, :bad_csv(error.kind))
      Overlap(earlier) => Problem.bad_row(rows.line, :overlap(earlier.line))
    }
  }
}

fn parse_rows(edit rows: csv.Reader, plausible: Plausible) -> Calendar {
  if not sheet.next_row(edit rows, refuse_line_break) { fail Problem.no_header }
  header = Header(rows)
  positions = Column.all.map(column => header.find(column.name) else fail Problem.no_header)

  var calendar = Calendar()
  while sheet.next_row(edit rows, refuse_line_break) {
    header.check_width(rows)
    row = Row { cells: rows.row, positions, line: rows.line }
    period = read_period(row)
    calendar.add(period, build_limits(row, plausible))
  }

  calendar
}

// Two ditto marks (") make one cell of the rows between them, and a yearly row has no full date to
// know it by.
fn refuse_line_break(cell: Str, _line: Size) {
  if sheet.spans_lines(cell) { fail Mistake.spans_lines }
}

// `positions` says where each column is, in the order of `Column.all`.
data Row { cells: [Text], positions: [Size], line: Int }

fn Row.cell(self, column: Column) -> Str { @cells[@positions[Int(column)]].trim() }

type End = dated(Date) | yearly(MonthDay)

fn read_end(row: Row, column: Column) -> End {
  text = row.cell(column)
  if Date.read(text) is some(date) { return :dated(date) }

  // 2000 was a leap year, so it has every month and day.
  :yearly(month_day(Date.read("2000-{text}") else fail Mistake.bad_date(column)))
}

fn read_period(row: Row) -> Period {
  match (read_end(row, :from), read_end(row, :to)) {
    (:dated(first), :dated(last)) if first <= last => :dated(first, last)
    (:dated(_), :dated(_)) => fail Mistake.backward
    (:yearly(first), :yearly(last)) => :yearly(first, last)
    else => fail Mistake.mixed_forms
  }
}

fn read_limit(row: Row, column: Column, plausible: Plausible) -> Temperature {
  claim if succeeds { plausible.coldest <= result <= plausible.warmest }

  number = row.cell(column).to_float() else fail Mistake.not_a_number(column)
  if sheet.to_temperature(number) is some(limit) and plausible.has(limit) { return limit }
  fail Mistake.implausible(column)
}

fn build_limits(row: Row, plausible: Plausible) -> Limits {
  low_min = read_limit(row, :low_min, plausible)
  low_max = read_limit(row, :low_max, plausible)
  high_min = read_limit(row, :high_min, plausible)
  high_max = read_limit(row, :high_max, plausible)

  if low_min > low_max { fail Mistake.above(:low_min, :low_max) }
  if high_min > high_max { fail Mistake.above(:high_min, :high_max) }
  if low_min > high_min { fail Mistake.above(:low_min, :high_min) }
  if low_max > high_max { fail Mistake.above(:low_max, :high_max) }
  Limits { low_min, low_max, high_min, high_max, line: row.line }
}
