// Reads the grower's CSV file of daily lows and highs.
import csv
import time { Date }
import ./bounds { Readings }
import ./sheet { Header }
import ./units { Temperature }
import ./wave { Wave }

// Why a reading that's in the file was left out.
pub table Fault  | note: Str {
  bad_low        | "the low isn't a possible temperature"
  bad_high       | "the high isn't a possible temperature"
  low_above_high | "the low is above the high"
}

pub data Entry { readings: Readings, faults: List<Fault>, line: Int }
pub data WeatherFile { entries: Map<Date, Entry> }

// The latest date with a usable reading, even just one.
pub fn WeatherFile.last_reading(self) -> Date? {
  claim if result is some(last) {
    @entries.get(last) is some(entry) and entry.readings is not :neither
  }

  claim every date, entry in @entries {
    if entry.readings.low() is not none or entry.readings.high() is not none {
      result is some(last) and date.day_number() <= last.day_number()
    }
  }

  @entries.filter_map((date, entry) => if entry.readings is :neither { none } else { date }).max()
}

// A mistake that can't be confined to one known date, so the whole file is refused.
pub type Problem =
  | not_utf8
  | bad_csv(csv.ParseError)
  | hidden_rows(line: Int)
  | no_header
  | bad_date(line: Int)
  | conflict(date: Date, earlier_line: Int, line: Int)

pub fn Problem.message(self) -> Text {
  match self {
    :not_utf8 => "the file isn't UTF-8 text"
    :bad_csv(error) => "line {error.line}: {error.kind.message()}"
    :hidden_rows(line) =>
      "line {line}: a quoted cell spans lines and holds a date, so it may hide rows"
    :no_header => "the first line has to name the columns date, low and high"
    :bad_date(line) => "line {line}: expected a date, written as YYYY-MM-DD"
    :conflict(date, earlier_line, line) =>
      "line {line}: the readings for {date} differ from those on line {earlier_line}"
  }
}

pub fn parse(bytes: [u8]) -> WeatherFile {
  text = bytes.utf8() else fail Problem.not_utf8
  parse_rows(text) catch csv.ParseError(error) { fail Problem.bad_csv(error) }
}

fn parse_rows(text: Str) -> WeatherFile {
  var rows = csv.reader(text, ',')
  if not sheet.next_row(edit rows, refuse_hidden_rows) { fail Problem.no_header }
  header = Header(rows)
  date_column = header.find("date") else fail Problem.no_header
  low_column = header.find("low") else fail Problem.no_header
  high_column = header.find("high") else fail Problem.no_header

  var entries = Map<Date, Entry>()
  while sheet.next_row(edit rows, refuse_hidden_rows) {
    header.check_width(rows)
    date = Date.read(rows.row[date_column].trim()) else fail Problem.bad_date(rows.line)
    entry = screen(read_cell(rows.row[low_column]), read_cell(rows.row[high_column]), rows.line)
    earlier = entries.get_or_insert(date, entry)
    if earlier.readings != entry.readings or earlier.faults != entry.faults {
      fail Problem.conflict(date, earlier.line, entry.line)
    }
  }

  WeatherFile { entries }
}

// CSV reads two ditto marks (") as the ends of one cell, with the rows between them inside it.
// The date needn't be one that the calendar has.
fn refuse_hidden_rows(cell: Str, line: Size) {
  if not sheet.spans_lines(cell) { return }
  shape = cell.bytes.map(byte => if byte.is_digit() { '0' } else { byte })
  if shape.contains("0000-00-00") { fail Problem.hidden_rows(line) }
}

type Cell = measured(Temperature) | blank | unusable

fn read_cell(cell: Str) -> Cell {
  text = cell.trim()
  if text.is_empty() or text.equals_no_case_ascii("NA") { return :blank }
  number = text.to_float() else return :unusable
  :measured(sheet.to_temperature(number) else return :unusable)
}

// Decides which of a row's readings to use.
fn screen(low: Cell, high: Cell, line: Int) -> Entry {
  // No reading is made up or changed.
  claim if result.readings.low() is some(used) { low == :measured(used) }
  claim if result.readings.high() is some(used) { high == :measured(used) }

  // None is left out quietly.
  claim if low is not :blank and result.readings.low() is none { not result.faults.is_empty() }
  claim if high is not :blank and result.readings.high() is none { not result.faults.is_empty() }

  // A sound pair is used, and so is a sound reading whose partner is blank or unusable.
  claim if low is :measured(a) and high is :measured(b) and a <= b { result.readings is :both(_) }
  claim if low is :measured(a) and high is not :measured(_) { result.readings == :low_only(a) }
  claim if high is :measured(b) and low is not :measured(_) { result.readings == :high_only(b) }

  // Neither of a pair that's upside down is trusted.
  claim if low is :measured(a) and high is :measured(b) and a > b { result.readings == :neither }

  // Each fault is named just when it's there, once, and with the row's line.
  claim result.faults.has(:bad_low) == (low is :unusable)
  claim result.faults.has(:bad_high) == (high is :unusable)
  claim result.faults.has(:low_above_high)
    == (low is :measured(a) and high is :measured(b) and a > b)
  claim every fault in result.faults { result.faults.count(each => each == fault) == 1 }
  claim result.line == line

  var faults = List<Fault>()
  if low is :unusable { faults.push(:bad_low) }
  if high is :unusable { faults.push(:bad_high) }
  readings: Readings = match (low, high) {
    (:measured(a), :measured(b)) if a <= b => :both(Wave { low: a, high: b })
    (:measured(_), :measured(_)) => {
      faults.push(:low_above_high)  // Either one could be the wrong one.
      :neither
    }
    (:measured(a), _) => :low_only(a)
    (_, :measured(b)) => :high_only(b)
    else => :neither
  }

  Entry { readings, faults, line }
}
