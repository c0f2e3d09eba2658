// What the grower's CSV files have in common: their headers, blank rows and numbers.
import csv
import ./units { Degrees, Temperature }

// Skips rows with nothing in them, which spreadsheets and editors leave behind.
// `check` sees every cell, even in a row that's skipped, and is given its row's first line.
pub fn next_row<E>(edit rows: csv.Reader, check: fn(Str, Size) fails E) -> Bool {
  while rows.next() {
    for cell in rows.row { check(cell, rows.line) }
    if rows.row.any(cell => not cell.is_blank()) { return true }
  }

  false
}

// Only a quoted cell can. A lone CR counts, since it may have ended a row of the grower's.
pub fn spans_lines(cell: Str) -> Bool { cell.has('\n') or cell.has('\r') }

// This matches columns to names itself, since csv.named_reader has rules for the ignored ones too.
pub type Header { names: List<Text>, line: Size }

// Takes the current row as the header.
pub fn Header.new(rows: csv.Reader) -> Header {
  Header { names: rows.row.map(name => name.trim().lower_ascii()), line: rows.line }
}

pub fn Header.find(self, name: Str) -> Size? {
  if @names.count(each => each == name) > 1 {
    fail csv.ParseError { line: @line, kind: :duplicate_column }
  }

  @names.find(name)
}

pub fn Header.check_width(self, rows: csv.Reader) {
  if rows.row.size != @names.size {
    fail csv.ParseError { line: rows.line, kind: :wrong_cell_count }
  }
}

// This is none if the number isn't a possible temperature.
pub fn to_temperature(number: F64) -> Temperature? {
  // Converted readings can have a long tail of digits, as in 12.777777777777779.
  Temperature.of(try Degrees.from_float(number, :half_even))
}
