const april_first = Date { year: 2026, month: 4, day: 1 }

// Makes a file with these readings, and nothing suspect.
pub fn file_of(recorded: Map<Date, Readings>) -> WeatherFile {
  entries = recorded.map((date, readings) => (date, Entry { readings, faults: [], line: 2 }))
  WeatherFile { entries: Map.of_pairs(entries) }
}

fn WeatherFile.readings(self) -> Map<Date, Readings> {
  Map.of_pairs(@entries.map((date, entry) => (date, entry.readings)))
}

fn read_row(cells: Str) -> (Readings, List<Fault>) {
  file = parse("date,low,high\n2026-04-01,{cells}\n")
  entry = file.entries.get(april_first) else panic("the row has that date")
  (entry.readings, entry.faults)
}

test "readings are read as they're written" {
  expect read_row("-2.5,14") == (:both(Wave { low: -2.5, high: 14 }), [])
  expect read_row(" 0 , +0 ") == (:both(Wave { low: 0, high: 0 }), [])
  expect read_row("0.1,12.777777777777779") == (:both(Wave { low: 0.1, high: 12.777778 }), [])
  expect read_row("0.1,12.222222222222221") == (:both(Wave { low: 0.1, high: 12.222222 }), [])
}

test "any pair of temperatures reads back exactly" (wave: Wave) {
  expect read_row("{wave.low},{wave.high}") == (:both(wave), [])
}

test "an empty cell is missing, and isn't zero" {
  blank = each("", "  ", "NA", "na")
  expect read_row("{blank},14") == (:high_only(14), [])
  expect read_row("3,{blank}") == (:low_only(3), [])
  expect read_row("{blank},{blank}") == (:neither, [])
}

test "a suspect reading is left out, with the reason" {
  bad = each("-99", "999.9", "140.1", "M", "12C", "NaN", "inf", "1e300", `"1,5"`)
  expect read_row("{bad},14") == (:high_only(14), [:bad_low])
  expect read_row("3,{bad}") == (:low_only(3), [:bad_high])
  expect read_row("{bad},{bad}") == (:neither, [:bad_low, :bad_high])
  expect read_row("14,3") == (:neither, [:low_above_high])
}

test "the possible range includes its ends, and nothing past them" {
  expect read_row("-90,140") == (:both(Wave { low: -90, high: 140 }), [])
  expect read_row("-90.000001,140.000001") == (:neither, [:bad_low, :bad_high])
}

test "a row's line counts the blank lines and quoted line breaks above it" {
  file = parse("date,low,high,remark\n\n2026-03-31,1,2,\"a\nb\"\n,,,\n2026-04-01,M,14,\n")
  expect file.entries.get(april_first)?.line == 6
}

test "a lone CR in a remark doesn't count toward a later row's line" {
  file = parse("date,low,high,remark\n2026-03-31,1,2,\"a\rb\"\n2026-04-01,M,14,\n")
  expect file.entries.get(april_first)?.line == 3
}

test "a spreadsheet's file is accepted" {
  file = parse("\u{feff}High,Rain, DATE ,Low\r\n14,\"a, b\",2026-04-01,3\r\n\r\n,,,\r\n")
  expect file.entries.map((date, entry) => (date, entry.readings))
    == [(april_first, :both(Wave { low: 3, high: 14 }))]
}

test "a last line that holds only a space is skipped" {
  expect parse("date,low,high\n2026-04-01,3,14\n \n").entries.keys() == [april_first]
}

test "an empty spreadsheet row above the header is skipped" {
  expect parse(",,\ndate,low,high\n2026-04-01,3,14\n").entries.keys() == [april_first]
}

table BlankCell | written: Str {
  empty         | ""
  spaces        | "  "
  tab           | "\t"
  quoted        | `""`
}

data BlankLine { position: u8, cells: List<BlankCell> }

test "blank lines change only line numbers, wherever they are and however wide" (
  blanks: List<BlankLine>,
  is_crlf: Bool,
) {
  row = "2026-04-01,M,14"
  var lines: List<Text> = ["date,low,high", "2026-03-31,1,2", row]
  plain = parse(lines.join("\n"))
  for blank in blanks {
    at = Int(blank.position) % (lines.size + 1)
    lines.insert(at, blank.cells.map(cell => cell.written).join(","))
  }

  file = parse(lines.join(if is_crlf { "\r\n" } else { "\n" }))
  expect file.readings() == plain.readings()
  expect file.entries.get(april_first)?.line == lines.find(row).map(at => at + 1)
}

test "other columns are ignored even if they share a name" {
  file = parse("date,low,qc,high,qc\n2026-04-01,3,Y,14,Y\n")
  expect file.readings().get(april_first) == :both(Wave { low: 3, high: 14 })
}

table OtherName | heading: Str {
  empty         | ""
  space         | " "
  flag          | "qc"
  capitals      | "QC"
  low_flag      | "low qc"
}

data OtherColumn { position: u8, name: OtherName, cell: Text }

test "other columns change nothing, unless a cell may hide rows" (others: List<OtherColumn>) {
  var header: List<Text> = ["date", "low", "high"], row: List<Text> = ["2026-04-01", "3", "14"]
  for other in others {
    at = Int(other.position) % (header.size + 1)
    header.insert(at, other.name.heading)
    row.insert(at, other.cell)
  }

  var writer = csv.Writer.for_programs(',')
  writer.write_row(header)
  writer.write_row(row)
  text = writer.take_text()
  if others.any(other => should_be_refused(other.cell)) {
    expect refusal_of(text) == hidden_rows_message(2)
  } else {
    expect parse(text) == parse("date,low,high\n2026-04-01,3,14")
  }
}

// A slow model of the README's rule for a cell that spans lines.
fn should_be_refused(cell: Str) -> Bool {
  if not (cell.contains("\n") or cell.contains("\r")) { return false }
  for at in 0..cell.size {
    stretch = cell.bytes[at..].first_items(10)
    if stretch.split('-').map(part => part.size) == [4, 2, 2]
        and stretch.count(byte => byte is '0'..='9') == 8 {
      return true
    }
  }

  false
}

fn refusal_of(text: Str) -> Text? {
  _ = parse(text) catch problem { return problem.message() }
  none
}

fn hidden_rows_message(line: Int) -> Text {
  "line {line}: a quoted cell spans lines and holds a date, so it may hide rows"
}

table Remark    | written: Str {
  empty         | ""
  word          | "sun"
  ditto         | `"`
  spaced_ditto  | `" `
  doubled_ditto | `""`
  quoted_ditto  | `""""`
  dated         | `"sprayed, next on 2026-05-12"`
  two_lines     | "\"frost,\nthen sun\""
}

type Column = date | low | high | remark
data RemarkedDay { wave: Wave, remark: Remark }

test "either every row counts with its own readings, or a ditto mark gets the file refused" (
  order: [u8; 4],
  heading: Remark,
  days: List<RemarkedDay>,
  is_crlf: Bool,
) {
  columns = Column.all.sorted_by(column => order[Int(column)])
  header = columns.map(column => if column is :remark { heading.written } else { column.name })
  var text = header.join(","), expected = Map<Date, Readings>()
  for at, day in days {
    date = april_first.plus_days(at) else panic("the list of days is short")
    expected[date] = :both(day.wave)
    cells = columns.map(column => match column {
      :date => "{date}"
      :low => "{day.wave.low}"
      :high => "{day.wave.high}"
      :remark => "{day.remark.written}"
    })

    text.add("\n{cells.join(",")}")
  }

  file = parse(if is_crlf { text.replace("\n", "\r\n") } else { text }) catch _ {
    remarks = [heading] + days.map(day => day.remark)
    expect remarks.has(:ditto) or remarks.has(:spaced_ditto)
    return
  }

  expect file.readings() == expected
}

test "no mix of line endings lets ditto marks lose a row or move its readings" {
  position = each(0..=3)
  lines = ["date,low,high", "2026-04-01,1,11", "2026-04-02,2,12", "2026-04-03,3,13"]
  var text = ""
  for at, line in lines {
    if at > 0 { text.add(each("\n", "\r\n", "\r")) }
    var cells = line.split(',').list()
    cells.insert(position, each("sun", `"`))
    text.add(cells.join(","))
  }

  file = parse(text) catch _ {
    expect text.has('"') or text.replace("\r\n", "").has('\r')
    return
  }

  expect file == parse(lines.join("\n"))
}

// Pieces of a cell, which can also make a date between them.
table Piece       | written: Str {
  date            | "2026-05-03"
  impossible_date | "0000-99-99"
  short_year      | "026-05-03"
  short_month     | "2026-5-03"
  short_day       | "2026-05-3"
  slashes         | "2026/05/03"
  letters         | "YYYY-MM-DD"
  digit           | "7"
  hyphen          | "-"
  accent          | "é"
  comma           | ","
  quote           | `""`
  lf              | "\n"
  crlf            | "\r\n"
  lone_cr         | "\r"
}

test "a remark is refused just when it spans lines and holds a date" (
  pieces: List<Piece>,
  is_heading: Bool,
) {
  cell = pieces.map(piece => piece.written).join("")
  (heading, remark) = if is_heading { (cell[..], "") } else { ("", cell[..]) }
  text = "\ndate,low,\"{heading}\",high\n2026-04-01,3,\"{remark}\",14\n"
  if should_be_refused(cell) {
    expect refusal_of(text) == hidden_rows_message(if is_heading { 2 } else { 3 })
  } else {
    expect parse(text).readings() == parse("date,low,high\n2026-04-01,3,14").readings()
  }
}

test "the date, the low and the high can't hide rows either" {
  cell = each("\"2026-04-01\n\"", "\"\r\n2026-04-01\"", "\"2026-04-01\r\"")
  row = each("{cell},3,14", "2026-04-01,{cell},14", "2026-04-01,3,{cell}")
  expect refusal_of("date,low,high\n{row}") == hidden_rows_message(2)
}

test "a column that's read can't be there twice" {
  name = each("date", "Low", " high")
  expect parse("\ndate,low,high,{name}\n") fails Problem.bad_csv(csv.ParseError {
    line: 2,
    kind: :duplicate_column,
  })
}

test "a repeated date counts once, and has to agree" {
  start = "date,low,high\n2026-04-01,3,14\n2026-03-01,1,2\n"
  expect parse("{start}2026-04-01,3.0,14").entries.size == 2
  expect parse("{start}2026-04-01,3,15") fails Problem.conflict(_, 2, 4)
}

test "a repeated date can't hide a suspect reading behind a blank" {
  (blank, suspect) = each(("3,", "3,M"), (",14", "M,14"), (",", "14,3"), ("M,", "M,M"))
  (first, second) = each((blank, suspect), (suspect, blank))
  expect parse("date,low,high\n2026-04-01,{first}\n2026-04-01,{second}") fails Problem.conflict(
    _,
    2,
    3,
  )
}

test "repeated rows that are suspect in the same way agree, and the first is named" {
  file = parse("date,low,high\n2026-04-01,M,14\n2026-04-01,-9999,14")
  expect file.entries.values() == [Entry { readings: :high_only(14), faults: [:bad_low], line: 2 }]
}

expect parse("low, high, date\n3, 14, 2026-04-01 ").entries.keys() == [april_first]

expect parse("") fails Problem.no_header
expect parse("2026-04-01,3,14") fails Problem.no_header
expect parse("date,low,high\n2026-02-29,3,14") fails Problem.bad_date(2)
expect parse("date,low,high\n,3,14") fails Problem.bad_date(2)
expect parse("date,low,high\n2026-04-01,3,5,14,5") fails Problem.bad_csv(_)
expect parse("date,low,high,LOW\n") fails Problem.bad_csv(_)
expect parse([0xff]) fails Problem.not_utf8

test "a damaged file is read or refused, and never panics" (position: u16, new_byte: u8?) {
  var input = copy "date,low,high\n2026-04-01,-3.5,\"14\"\r\n2026-04-02,NA,\n".bytes
  index = Int(position) % input.size
  if new_byte is some(byte) { input[index] = byte } else { input.truncate(index) }
  _ = parse(input) catch _ { return }
}
