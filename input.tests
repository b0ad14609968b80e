import system { FakeDisk }
import ./helpers { date }

with Fs, Disk, FileInfo, FileControl = FakeDisk.new()

fn holidays_in(contents: [u8]) -> List<Date> {
  Fs.files["holidays.csv"] = contents
  read_holidays("holidays.csv")
}

fn holiday_error(contents: [u8]) -> Text {
  _ = holidays_in(contents) catch e { return "{e}" }
  "accepted"
}

test "a calendar is read by its date column" {
  expect holidays_in("name,date\nNew Year,2027-01-01\n\"King, Jr.\",2027-01-18\n")
    == [date("2027-01-01"), date("2027-01-18")]
}

test "a calendar may be written as a spreadsheet would" {
  expect holidays_in("\u{feff} Date \r\n\r\n 2027-01-18 \r\n") == [date("2027-01-18")]
}

test "a calendar with only a header has no holidays" { expect holidays_in("date\n").is_empty() }

test "holidays that are written out are read back" (days: List<time.DayNumber>) {
  holidays = days.map(day => Date.from_day_number(day))
  expect holidays_in("date\n" + holidays.map(day => "{day}").join("\n")) == holidays
}

test "a calendar without its header is refused" {
  expect holiday_error(each("", "\n", "2027-01-18\n", "day\n2027-01-18\n"))
    == "holidays.csv, line 1: the header has no column date"
}

test "a bad date is refused, with its line" {
  bad = each("2027-02-30", "01/18/2027", "")
  expect holiday_error("date,name\n2027-01-01,a\n\n{bad},b\n")
    == "holidays.csv, line 4: date: must be a date, such as 2026-01-02"
}

test "a broken row is refused, with its line" {
  expect holiday_error("date\n2027-01-01,2027-01-18\n")
    == "holidays.csv, line 2: a row has a different number of cells than the header"
  expect holiday_error("date\n2027-01-01\n\"2027-01-18\n")
    == "holidays.csv, line 3: a quote isn't closed"
}

test "a file that's missing or isn't text is unreadable" {
  expect read_holidays("gone.csv") fails Unreadable { file: "gone.csv", reason: "missing" }
  expect holidays_in([0xff]) fails Unreadable { file: "holidays.csv", reason: "not_utf8" }
}

const loan_header = "loan_id,borrower,security,shares,settlement_days"

fn loans_in(contents: [u8]) -> List<Loan> {
  Fs.files["loans.csv"] = contents
  read_loans("loans.csv")
}

fn loan_error(contents: [u8]) -> Text {
  _ = loans_in(contents) catch e { return "{e}" }
  "accepted"
}

test "a loan's columns are found by name, and others are ignored" {
  text = "Shares,fee,settlement_days,borrower,security,loan_id\n500,0.2,1,\"Ash, Inc.\",ACME, 007\n"
  expect loans_in(text) == [
    Loan { id: "007", borrower: "Ash, Inc.", security: "ACME", shares: 500, settlement_days: 1 },
  ]
}

test "a loan file needs every column, even if it has no loans" {
  expect loans_in(loan_header).is_empty()
  expect loan_error("\nloan_id,borrower,security,shares\n")
    == "loans.csv, line 2: the header has no column settlement_days"
}

test "a row of blank cells is a blank line" {
  loans = loans_in("{loan_header}\n,,,,\nL1,Ash,ACME,5,1\n, ,,,\n")
  expect loans.map(loan => loan.id) == ["L1"]
}

test "a loan with a blank name is refused" {
  expect loan_error("{loan_header}\n ,Ash,ACME,5,1\n")
    == "loans.csv, line 2: loan_id: can't be blank"
  expect loan_error("{loan_header}\nL1,,ACME,5,1\n")
    == "loans.csv, line 2: borrower: can't be blank"
}

test "a number that isn't a count is refused" {
  bad = each("", "-1", "1.5", "T+1", "99999999999999999999")
  expect loan_error("{loan_header}\nL1,Ash,ACME,5,1\nL2,Ash,ACME,5,{bad}\n")
    .starts_with("loans.csv, line 3: settlement_days: ")
  expect loan_error("{loan_header}\nL1,Ash,ACME,{bad},1\n")
    .starts_with("loans.csv, line 2: shares: ")
}

test "loans that are written out are read back" (rows: List<(Text, Size, Size)>) {
  // The brackets keep a name from being blank or having spaces around it.
  loans = rows.map(((name, shares, settlement_days)) => {
    Loan { id: "[{name}]", borrower: "({name})", security: "<{name}>", shares, settlement_days }
  })

  var out = csv.Writer.for_programs(',')
  out.write_row(loan_header.split(',').map(name => "{name}"))
  for loan in loans {
    out.write_row([
      loan.id,
      loan.borrower,
      loan.security,
      "{loan.shares}",
      "{loan.settlement_days}",
    ])
  }

  expect loans_in(out.take_text()) == loans
}

test "any bytes are read or refused, without a panic" (bytes: List<u8>) {
  _ = loan_error(concat([each("", "{loan_header}\n"), bytes]))
  _ = holiday_error(concat(["date\n", bytes]))
}
