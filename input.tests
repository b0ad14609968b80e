import csv
import system { FakeDisk }
import ./book_helpers {
  answers_on, error_on, listed, one_date_answer, report_on, sample_meetings, write_book,
}
import ./helpers { change, date, loan_header, meeting_header, recalled_header }
import ./input_helpers {
  book_error, book_in, holiday_error, holidays_in, line_break, loan_error, loans_in, meeting_error,
  meetings_in,
}

with Fs, Disk, FileInfo, FileControl = FakeDisk.new()

test "a calendar is read by its date column" {
  expect holidays_in("name,date\nNew Year,2027-01-01\n\"King, Jr.\",2027-01-18\n")
    == [date("2027-01-01"), date("2027-01-18")]
}

test "a calendar with only a header has no holidays" { expect holidays_in("date\n").is_empty() }

test "holidays that are written out are read back" (days: List<time.DayNumber>) {
  holidays = days.map(day => Date.from_day_number(day))
  expect holidays_in("date\n" + holidays.map(day => "{day}").join("\n")) == holidays
}

test "a calendar without its header is refused" {
  expect holiday_error(each("", "\n", "2027-01-18\n", "day\n2027-01-18\n"))
    == "holidays.csv, line 1: the header has no column date"
}

test "a bad date is refused, with its line" {
  bad = each("2027-02-30", "01/18/2027", "")
  expect holiday_error("date,name\n2027-01-01,a\n\n{bad},b\n")
    == "holidays.csv, line 4: date: must be a date, such as 2026-01-02"
}

test "a file that's missing or isn't text is unreadable" {
  expect read_holidays("gone.csv") fails Unreadable { file: "gone.csv", reason: "missing" }
  expect holidays_in([0xff]) fails Unreadable { file: "holidays.csv", reason: "not_utf8" }
}

test "a loan's columns are found by name, and others are ignored" {
  text = "Shares,fee,settlement_days,borrower,security,loan_id\n500,0.2,1,\"Ash, Inc.\",ACME, 007\n"
  expect loans_in(text) == [
    Loan { id: "007", borrower: "Ash, Inc.", security: "ACME", shares: 500, settlement_days: 1 },
  ]
}

test "a loan file needs every column, even if it has no loans" {
  expect loans_in(loan_header).is_empty()
  expect loan_error("\nloan_id,borrower,security,shares\n")
    == "loans.csv, line 2: the header has no column settlement_days"
}

test "a loan with a blank name is refused" {
  expect loan_error("{loan_header}\n ,Ash,ACME,5,1\n")
    == "loans.csv, line 2: loan_id: can't be blank"
  expect loan_error("{loan_header}\nL1,,ACME,5,1\n")
    == "loans.csv, line 2: borrower: can't be blank"
}

test "a name of no-break or zero-width spaces is blank too" {
  blank = each("\u{a0}", "\u{200b}", "\"\u{2028}\"")
  expect loan_error("{loan_header}\n{blank},Ash,ACME,5,1\n")
    == "loans.csv, line 2: loan_id: can't be blank"
  expect loan_error("{loan_header}\nL1,{blank},ACME,5,1\n")
    == "loans.csv, line 2: borrower: can't be blank"
}

test "loans that are written out are read back, unless one has a line break" (
  rows: List<(Text, Size, Size)>,
) {
  // The brackets keep a name from being blank or having spaces around it.
  loans = rows.map(((name, shares, settlement_days)) => {
    Loan { id: "[{name}]", borrower: "({name})", security: "<{name}>", shares, settlement_days }
  })

  if loans.find_where(loan => has_line_break(loan.id)) is some(n) {
    expect loan_error(written(loans)) == "loans.csv, line {n + 2}: {line_break}"
  }

  unbroken = loans.filter(loan => not has_line_break(loan.id))
  expect loans_in(written(unbroken)) == unbroken
}

fn has_line_break(text: Str) -> Bool { text.has('\n') or text.has('\r') }

fn written(loans: [Loan]) -> Text {
  var out = csv.Writer.for_programs(',')
  out.write_row(loan_header.split(',').map(name => "{name}"))
  for loan in loans {
    out.write_row([
      loan.id,
      loan.borrower,
      loan.security,
      "{loan.shares}",
      "{loan.settlement_days}",
    ])
  }

  out.take_text()
}

test "any bytes are read or refused, without a panic" (bytes: List<u8>) {
  _ = loan_error(concat([each("", "{loan_header}\n"), bytes]))
  _ = holiday_error(concat(["date\n", bytes]))
  _ = book_error(concat(["{recalled_header}\n", bytes]))
  _ = meeting_error(concat(["{meeting_header}\n", bytes]))
}

test "meetings are read by the other files' rules" {
  text = "\u{feff}Record_Date,note,security,meeting_id\r\n"
    + "2027-02-10 00:00:00,\"a, b\", ACME ,M1\r\n,,\r\n2027-01-20Z,,ACME,m1\r\n"
  expect meetings_in(text) == [
    Meeting { id: "M1", security: "ACME", record_date: date("2027-02-10") },
    Meeting { id: "m1", security: "ACME", record_date: date("2027-01-20") },
  ]
}

test "a meetings file needs each column once, even if it has no meetings" {
  expect meetings_in(meeting_header).is_empty()
  name = each("meeting_id", "security", "record_date")
  expect meeting_error(meeting_header.replace(name, "note"))
    == "meetings.csv, line 1: the header has no column {name}"
  expect meeting_error("{meeting_header},{name}")
    == "meetings.csv, line 1: the header has more than one column {name}"
}

test "a meeting's first bad row is refused, with its line" {
  blank = each("", " ", "\u{a0}")
  (row, reason) = each(
    ("{blank},BOLT,2027-02-01", "meeting_id: can't be blank"),
    ("M2,{blank},2027-02-01", "security: can't be blank"),
    ("M2,BOLT,{blank}", "record_date: must be a date, such as 2026-01-02"),
    ("M2,BOLT,2027-02-30", "record_date: must be a date, such as 2026-01-02"),
    (" M0 ,BOLT,2027-02-01", "meeting_id: is the same as an earlier row's"),
    ("M1,ACME,2027-01-20", "meeting_id: is the same as an earlier row's"),
    ("M2,\"BOLT\n\",2027-02-01", line_break),
  )

  expect meeting_error("{meeting_header}\nM0,CORE,2020-01-01\nM1,ACME,2027-01-20\n\n{row}\nbad\n")
    == "meetings.csv, line 5: {reason}"
}

const ash_loan = Loan { id: "L1", borrower: "Ash", security: "ACME", shares: 5, settlement_days: 1 }

test "a loan isn't recalled if its recalled_on is blank or absent" {
  (heading, cell) = each(("", ""), (",recalled_on", ","), (",recalled_on", ", \u{a0}"))
  expect book_in("{loan_header}{heading}\nL1,Ash,ACME,5,1{cell}\n")
    == [BookLoan { loan: ash_loan, recalled_on: none }]
}

test "a recall's date is written as a holiday's is, and may be today" {
  day = each("0000-01-01", "2027-01-12", "2027-01-13")
  expect book_in("Recalled_On,{loan_header}\n {day}{each("", " 00:00:00", "Z")},L1,Ash,ACME,5,1\n")
    == [BookLoan { loan: ash_loan, recalled_on: date(day) }]
}

test "the book needs each loan's security and a recall date that has come, unlike one record date" {
  (row, reason) = each(
    ("L2,Ash,,5,1,", "security: can't be blank"),
    ("L2,Ash,\u{200b},5,1,", "security: can't be blank"),
    ("L2,Ash,ACME,5,1,2027-01-14", "recalled_on: can't be after today"),
    ("L2,Ash,ACME,5,1,soon", "recalled_on: must be a date, such as 2026-01-02"),
  )

  text = "{recalled_header}\nL1,Ash,ACME,5,1,\n{row}\n"
  expect book_error(text) == "loans.csv, line 3: {reason}"
  expect loan_error(text) == "accepted"
}

test "only the book refuses two recalled_on columns" {
  text = "{loan_header},recalled_on,RECALLED_ON\n"
  expect book_error(text) == "loans.csv, line 1: the header has more than one column recalled_on"
  expect loan_error(text) == "accepted"
}

type Gap = Int where 0 <= it <= 10

test "a recall under a heading with the letters of recalled_on is read or refused, and never lost" (
  capitals: [Bool; 10],
  extras: List<(Gap, Char)>,
) {
  var heading = ""
  for at in 0..=10 {
    for (gap, char) in extras {
      if gap == at and char is not 'A'..='Z' | 'a'..='z' { heading.push_char(char) }
    }

    letter = "recalledon".slice(at, at + 1) else break
    heading.add(if capitals[at] { letter.upper_ascii() } else { letter.lower_ascii() })
    if at == 7 { heading.add(each("", "_")) }
  }

  // With one more letter, it's another name.
  other = each("", "s")
  text = "{loan_header},\"{heading.replace("\"", "\"\"")}{other}\"\nL1,Ash,ACME,5,1,2027-01-12"
  if loan_error(text) != "accepted" {
    expect book_error(text) == loan_error(text)
  } else if other != "" {
    expect book_in(text)[0].recalled_on is none
  } else if heading.trim().lower_ascii() == "recalled_on" {
    expect book_in(text)[0].recalled_on == date("2027-01-12")
  } else {
    expect book_in(text) fails Malformed { line: 1, .. }
  }
}

fn write_recall_under(heading: Str) {
  write_book(sample_meetings, ["A,Ash,ACME,5,1,2027-01-13"], "{loan_header},{heading}")
}

test "the book refuses a heading that's nearly recalled_on, and one record date ignores it" {
  heading = each("Recalled On", "recalledOn", "recalled-on", "recalled_on\u{a0}")
  write_recall_under(heading)
  if each(false, true) {
    change("loans.csv", "settlement_days", "settlement_days,recalled_on")
    change("loans.csv", "2027-01-13", "2027-01-13,2027-01-13")
  }

  expect error_on("2027-01-14")
    == "loans.csv, line 1: the heading \"{heading}\" has to be spelled recalled_on"
  expect one_date_answer() == "recall by 2027-01-15"
}

test "recalled_on is read in any case, and a column with another name is ignored" {
  write_recall_under("RECALLED_ON")
  expect answers_on("2027-01-14") == "A on its way for M1, A on its way for M3"
  write_recall_under("recall_date")
  expect listed(report_on("2027-01-14").to_send) == "A recall by 2027-01-15 for M1"
}
