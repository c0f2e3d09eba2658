const year_round = Plausible { coldest: 2, warmest: 35 }
const heading = "from,to,low_min,low_max,high_min,high_max"
const may_first = Date { year: 2026, month: 5, day: 1 }

fn may_row(text: Str) -> Limits? { parse(text, year_round).row_for(may_first) }

fn refusal_of(text: [u8]) -> Text? {
  _ = parse(text, year_round) catch problem { return problem.message() }
  none
}

expect may_row(heading) is none

test "any row of limits reads back exactly" (limits: Limits, is_yearly: Bool) {
  dates = if is_yearly { "05-01,05-01" } else { "2026-05-01,2026-05-01" }
  text = "{heading}\n{dates},{limits.low_min},{limits.low_max},{limits.high_min},{limits.high_max}"
  expect parse(text, Plausible { coldest: -90, warmest: 140 }).row_for(may_first)
    == Limits { ..limits, line: 2 }
}

test "a spreadsheet's file is read as a weather file is" {
  text = "\u{feff},,\r\n High_Max ,qc,TO,from,qc,low_min,low_max,high_min\r\n\r\n \r\n"
    + "35.0000001,\"a, b\", 05-31 ,\" 02-29\",\"a b\", +2 ,12.777777777777779,1.4e1\r\n,,,\r\n"
  expect may_row(text)
    == Limits { low_min: 2, low_max: 12.777778, high_min: 14, high_max: 35, line: 5 }
}

test "the header has to name each column once" {
  text = each("", " \n,,\n", "05-01,05-31,4,16,14,28", "from,to,low_min,low_max,high_min")
  expect parse(text, year_round) fails Problem.no_header
  expect refusal_of("\n{heading}, To")
    == "limits line 2: {csv.ErrorKind.duplicate_column.message()}"
}

expect refusal_of([0xff]) == "limits: the file isn't UTF-8 text"

// The row goes between a sound one and another bad one.
fn expect_refused(row: Str, reason: Str) {
  expect refusal_of("{heading}\n12-01,01-15,4,16,14,28\n\n{row}\nx,x,x,x,x,x")
    == "limits line 4: {reason}"
}

test "a date has to be one that a calendar has" {
  bad = each(
    "",
    "02-30",
    "04-31",
    "13-01",
    "00-10",
    "5-1",
    "0501",
    "2026-02-29",
    "26-05-01",
    "May 1",
  )
  reason = "date has to be a real one, written as YYYY-MM-DD or MM-DD"
  expect_refused("{bad},05-31,4,16,14,28", "the from {reason}")
  expect_refused("2026-01-01,{bad},4,16,14,28", "the to {reason}")
}

test "a row's dates have one form, and a dated row runs forward" {
  mixed = each("05-01,2026-05-31", "2026-05-01,05-31")
  expect_refused("{mixed},4,16,14,28", "the two dates have to be both YYYY-MM-DD or both MM-DD")
  expect_refused("2026-05-02,2026-05-01,4,16,14,28", "the row ends before it starts")
}

test "each limit has to be a plausible number" {
  at = each(0..4)
  name = ["low_min", "low_max", "high_min", "high_max"][at]
  var cells: List<Text> = ["4", "16", "14", "28"]
  for bad in ["", " ", "NA", "M", "12C"] {
    cells[at] = bad
    expect_refused("05-01,05-31,{cells.join(",")}", "{name} has to be a number")
  }

  for bad in ["1.999999", "35.000001", "-9999", "1e300"] {
    cells[at] = bad
    expect_refused("05-01,05-31,{cells.join(",")}", "{name} has to be from --coldest to --warmest")
  }
}

test "limits have to be in order, though they may be equal" {
  expect_refused("05-01,05-31,10.000001,10,20,30", "low_min is above low_max")
  expect_refused("05-01,05-31,5,10,20.000001,20", "high_min is above high_max")
  expect_refused("05-01,05-31,10.000001,15,10,30", "low_min is above high_min")
  expect_refused("05-01,05-31,5,20.000001,10,20", "low_max is above high_max")
  expect may_row("{heading}\n05-01,05-31,9,9,9,9") is not none
}

test "a row can't share a day with an earlier one of its kind, even if they agree" {
  dates = each("12-01,01-15", "01-15,02-29", "11-01,12-01", "01-01,01-01", "11-01,03-01")
  expect_refused("{dates},4,16,14,28", "the row shares a day with the one on line 2")
}

test "bad CSV is refused at the line where its row begins" {
  cases: List<(Text, csv.ErrorKind)> = [
    ("05-01,05-31,4,16,14", :wrong_cell_count),
    ("05-01,05-31,4,16,14,28,", :wrong_cell_count),
    ("05-01,05-31,4,16,14,2\"8", :bare_quote),
    ("05-01,05-31,4,16,14,\"28", :unclosed_quote),
    ("05-01,05-31,4,16,14,\"\n06-01,06-30,4,16,14,\"28\"", :text_after_quote),
    ("05-01,05-31,\"4\n\",16,14,\"28", :unclosed_quote),
  ]
  for (row, kind) in cases { expect_refused(row, "{kind.message()}") }
}

test "no cell can span lines, even in the header or a blank row" {
  cell = each("\"\n\"", "\"\r\n\"", "\"\r\"", "\"a\rb\"")
  reason = "a quoted cell spans lines, so it may hide rows"
  expect_refused("{cell},,", reason)
  expect_refused("05-01,05-31,4,16,14,\"28{cell[1..]}", reason)
  expect refusal_of("{heading},{cell}") == "limits line 1: {reason}"
  expect refusal_of("{heading},source\n05-01,05-31,4,16,14,28,{cell}") == "limits line 2: {reason}"
}

test "no mix of line endings lets ditto marks lose a row or move its limits" {
  position = each(0..=6)
  lines = [heading, "05-01,05-01,4,16,14,21", "05-02,05-02,4,16,14,22", "05-03,05-03,4,16,14,23"]
  var text = ""
  for at, line in lines {
    if at > 0 { text.add(each("\n", "\r\n", "\r")) }
    var cells = line.split(',').list()
    cells.insert(position, each("station", `"`))
    text.add(cells.join(","))
  }

  calendar = parse(text, year_round) catch _ {
    expect text.has('"') or text.replace("\r\n", "").has('\r')
    return
  }

  plain = parse(lines.join("\n"), year_round)
  for date in may_first.through(Date { year: 2026, month: 5, day: 3 }) {
    expect calendar.row_for(date) == plain.row_for(date)
  }
}

test "a damaged file is read or refused, and never panics" (position: u16, new_byte: u8?) {
  var input = copy "{heading}\n12-01,02-29,4,16,14,\"28\"\r\n2026-05-01,2026-05-03,2,9,9,35\n".bytes
  index = Int(position) % input.size
  if new_byte is some(byte) { input[index] = byte } else { input.truncate(index) }
  if refusal_of(input) is some(message) { expect message.starts_with("limits") }
}
