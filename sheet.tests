// How rows and headings are read, which is the same in every kind of file.

import system { FakeDisk }
import ./book_helpers { one_date_answer, report_on, sample_meetings, write_book, write_sample_book }
import ./helpers { change, date, loan_header, meeting_header, write }
import ./input { Malformed }
import ./input_helpers {
  book_error, holiday_error, holidays_in, line_break, loan_error, loans_in, meeting_error,
}
import ./loan { Loan }

with Fs, Disk, FileInfo, FileControl = FakeDisk.new()

test "a calendar may be written as a spreadsheet would" {
  expect holidays_in("\u{feff} Date \r\n\r\n 2027-01-18 \r\n") == [date("2027-01-18")]
}

test "a broken row is refused, with its line" {
  expect holiday_error("date\n2027-01-01,2027-01-18\n")
    == "holidays.csv, line 2: a row has a different number of cells than the header"
  expect holiday_error("date\n2027-01-01\n\"2027-01-18\n")
    == "holidays.csv, line 3: a quote isn't closed"
}

test "a row of blank cells is a blank line" {
  loans = loans_in("{loan_header}\n,,,,\nL1,Ash,ACME,5,1\n, ,,,\n")
  expect loans.map(loan => loan.id) == ["L1"]
}

fn blank_row() -> Str {
  each("   ", "\t", ",,", ",,,,", " , ,,,,,,", `"",""`, "\u{a0},")
}

test "a blank row of any width is ignored, wherever it is" {
  (blank, end) = (blank_row(), each("\n", "\r\n"))
  loans = loans_in(
    [blank, loan_header, blank, "L1,Ash,ACME,5,1", blank, "L2,Ash,ACME,5,1", blank].join(end)
  )
  expect loans.map(loan => loan.id) == ["L1", "L2"]
  expect holidays_in("\u{feff}" + [blank, "date", blank, "2027-01-18", blank].join(end))
    == [date("2027-01-18")]
}

test "blank rows count as lines, and are no header" {
  blank = blank_row()
  expect holiday_error("{blank}\n{blank}\n")
    == "holidays.csv, line 1: the header has no column date"
  expect holiday_error("{blank}\nday\n") == "holidays.csv, line 2: the header has no column date"
  expect holiday_error("{blank}\ndate,name\n{blank}\n2027-01-01,\"a b\"\nsoon,c\n")
    == "holidays.csv, line 5: date: must be a date, such as 2026-01-02"
}

test "a row with anything in it has to be as wide as the header" {
  row = each("L1", ",,x", "L1,Ash,ACME,5", "L1,Ash,ACME,5,1,", "L1,Ash,ACME,1,000,1", ",,,,,x")
  expect loan_error("{loan_header}\n{row}\n")
    == "loans.csv, line 2: a row has a different number of cells than the header"
}

test "a row isn't blank if an unused column has something" {
  expect loan_error("{loan_header},note\n,,,,,call Ash\n")
    == "loans.csv, line 2: loan_id: can't be blank"
}

test "unused columns may have the same name" {
  names = each("note,note", "Note, note", ",")
  expect loans_in("{names},{loan_header}\na,b,L1,Ash,ACME,5,1\n")
    == [Loan { id: "L1", borrower: "Ash", security: "ACME", shares: 5, settlement_days: 1 }]
  expect holidays_in("date,{names}\n2027-01-18,a,b\n") == [date("2027-01-18")]
}

test "a column that's used can't be there twice" {
  name = each("loan_id", "borrower", "security", "shares", "settlement_days")
  expect loan_error("{loan_header}, {name.upper_ascii()}\n")
    == "loans.csv, line 1: the header has more than one column {name}"
  expect holiday_error("date,name,date\n2027-01-01,a,2027-01-18\n")
    == "holidays.csv, line 1: the header has more than one column date"
}

test "a line break is refused in any column" {
  var cells: List<Text> = ["L1", "Ash", "ACME", "5", "1", "2027-01-18", "note"]
  at = each(0..7)
  cells[at] = "\"{each(cells[at], "")}{each("\n", "\n6", "\r", "\r\n")}\""
  text = "{loan_header},date,note\n{cells.join(",")}\n"
  expect loan_error(text) == "loans.csv, line 2: {line_break}"
  expect holiday_error(text) == "holidays.csv, line 2: {line_break}"
}

test "a line break is refused in the header, and in a row that's otherwise blank" {
  cell = "\"{each("\n", "\r", " \r\n ")}\""
  header = "{loan_header},date"
  (text, line) =
    each(("\n{header},{cell}\n", 2), ("{cell}\n{header}\n", 1), ("{header}\n\n,{cell}", 3))
  expect loan_error(text) == "loans.csv, line {line}: {line_break}"
  expect holiday_error(text) == "holidays.csv, line {line}: {line_break}"
}

test "a row with a line break is refused at its first line, whatever else is wrong further on" {
  rest = each(`"x"`, `",x"y`, `","x`, "\",x\ry", `",x,y`)
  expect holiday_error("date,name\n\n2027-01-01,\"\n2027-01-18,{rest}\n")
    == "holidays.csv, line 3: {line_break}"
}

test "a space outside a cell's quotes is refused" {
  expect loan_error("{loan_header}\nL1, \"Ash\",ACME,5,1\n")
    == "loans.csv, line 2: an unquoted cell contains a quote"
  expect loan_error("{loan_header}\nL1,\"Ash\" ,ACME,5,1\n")
    == "loans.csv, line 2: there's text after a cell's closing quote"
}

test "a bad row at the end of a long file is refused, with its line" {
  (bad, reason) = each(
    ("L2,Ash,ACME,x,1", "shares: must be a whole number"),
    ("L2,Ash,ACME,5", "a row has a different number of cells than the header"),
    ("\"L2,Ash,ACME,5,1", "a quote isn't closed"),
  )

  rows = "L1,Ash,ACME,5,1\n".repeat(2000)
  expect loan_error("{loan_header}\n{rows}{bad}") == "loans.csv, line 2002: {reason}"
}

table Note | text: Str        | is_whole: Bool {
  plain    | "x"              | true
  empty    | ""               | true
  quoted   | `"see ""x"", y"` | true
  ditto    | `"`              | false
  opening  | `"x`             | false
  closing  | `x"`             | false
  with_cr  | "\"x\ry\""       | false
}

type Line = empty | blank | row(Note)

// The claims count rows as the csv package splits them, so this test counts the lines themselves.
test "each line that isn't blank is one loan and one date, or the first broken one is refused" (
  lines: List<Line>,
) {
  end = each("\n", "\r\n")
  var text = "{loan_header},note,date", ids = List<Text>(), dates = List<Date>()
  for n, line in lines {
    day = date("2027-01-01").plus_days(n) else panic("the list is short")
    text.add(
      end + match line {
        :empty => ""
        :blank => `"", ,`
        :row(note) => "L{n},Ash,ACME,5,1,{note.text},{day}"
      }
    )

    if line is :row(_) {
      ids.push("L{n}")
      dates.push(day)
    }
  }

  if lines.find_where(line => line is :row(note) and not note.is_whole) is some(n) {
    expect loan_error(text).starts_with("loans.csv, line {n + 2}: ")
    expect holiday_error(text).starts_with("holidays.csv, line {n + 2}: ")
  } else {
    expect loans_in(text).map(loan => loan.id) == ids
    expect holidays_in(text) == dates
  }
}

const odd_heading = "a heading has a control character or an unusual line end"

test "any file is refused exactly if a heading has a character that could end a line" {
  code = if each(true, false) { each(0..=0xa0) } else { each(0x2027..=0x202a) }
  if code is 10 | 13 { return }  // Those are line breaks, which no cell may have.

  char = Char.of(u32(code)) else panic("that's a character")
  cell = "\"{each("{char}note", "no{char}te", "note{char}").replace("\"", "\"\"")}\""
  is_refused = code is 0..=8 | 11..=0x1f | 0x7f..=0x9f | 0x2028 | 0x2029
  expected = if is_refused { "line 2: {odd_heading}" } else { "accepted" }

  // The form feed is a blank row, and no header.
  header = "\u{c}\n{loan_header},date,meeting_id,record_date"
  row = "L1,Ash,ACME,5,1,2027-01-18,M1,2027-01-20"
  for error in errors_of("{header},{cell}\n{row},x") { expect error.ends_with(expected) }
  for error in errors_of("{header},note\n{row},{cell}") { expect error == "accepted" }
}

fn errors_of(text: Str) -> [Text; 4] {
  [loan_error(text), book_error(text), holiday_error(text), meeting_error(text)]
}

test "a file with unusual line ends is refused, and isn't read as all header" {
  write_sample_book()
  end = each("\u{85}", "\u{2028}", "\u{2029}", "\u{b}", "\u{c}", "\u{1e}")
  change("loans.csv", "\n", end)
  expect report_on("2027-01-14") fails Malformed { file: "loans.csv", line: 1, .. }
  expect one_date_answer() fails Malformed { file: "loans.csv", line: 1, .. }

  write("meetings.csv", ["{meeting_header},note{end}M1,ACME,2027-01-20,x{end}"])
  expect report_on("2027-01-14") fails Malformed { file: "meetings.csv", line: 1, .. }
  write("holidays.csv", ["date,name{end}2027-01-01,x{end}"])
  expect report_on("2027-01-14") fails Malformed { file: "holidays.csv", line: 1, .. }
}

test "a heading may have a tab, and a cell below it any control character" {
  write_book(sample_meetings, ["A\u{85}1,Ash,ACME,5,1"], loan_header.replace("shares", "shares\t"))
  expect "{report_on("2027-01-14").to_send[0]}"
    == `A\u{85}1, 5 ACME with Ash: recall by 2027-01-15 for M1`
}
