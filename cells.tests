// How sheet.stet reads a count or a date from one cell.

import csv
import system { FakeDisk }
import time { Date }
import ./book_helpers { error_on, report_on, sample_meetings, write_book }
import ./helpers { change, date, loan_header }
import ./input_helpers { holiday_error, holidays_in, loan_error, loans_in }

with Fs, Disk, FileInfo, FileControl = FakeDisk.new()

// Stet's own decoder is the reference for how a cell may be spelled.
data Count { shares: Size }
Count is csv.Csv
data Day { date: Date }
Day is csv.Csv

test "a count is read as the csv package reads it" {
  cell = each("", " ", "+", "-", "\u{feff}")
    + each("", "0", "5", "007", "1234", "72057594037927937")
    + each(
      "",
      "\t",
      ".",
      ".0",
      ".00",
      ".000",
      ".0000",
      ".5",
      "e3",
      "e+05",
      ".e+9",
      ".00638E+11",
      " 0",
    )
  text = "{loan_header}\nL1,Ash,ACME,{cell},1\n"
  expected = csv.decode<Count>(text, ',', csv.RecordOptions {
    trim_cells: true,
  }) catch csv.RecordError(e) {
    expect loan_error(text) == "loans.csv, line 2: shares: {e.message}"
    return
  }

  expect loans_in(text).map(loan => loan.shares) == [expected[0].shares]
}

test "a zero fraction and midnight are accepted, and what's ambiguous isn't" {
  expect loans_in("{loan_header}\nL1,Ash,ACME,5.0,1\n")[0].shares == 5
  expect loan_error("{loan_header}\nL1,Ash,ACME,5.000,1\n")
    == "loans.csv, line 2: shares: must be a whole number"
  expect holidays_in("date\n2027-01-18 00:00:00\n") == [date("2027-01-18")]
  expect holiday_error("date\n2027-01-18 23:00:00\n")
    == "holidays.csv, line 2: date: must be a date, such as 2026-01-02"
}

type Whole = Int where 0 <= it < 10_000_000
type Places = Int where 1 <= it <= 9
type Exponent = Int where 0 <= it <= 9

// The tests above would share a mistake of the csv package's, so this one does its own arithmetic.
test "a count with a point or an exponent is read exactly, or refused" (
  whole: Whole,
  fraction: Whole,
  places: Places,
  exponent: Exponent,
) {
  scale = 10.pow(places)
  digits = each(0, fraction % scale)
  (suffix, factor) = each(("", 1), ("e+0{exponent}", 10.pow(exponent)))
  cell = "{whole}.{digits.zero_pad(places)}{suffix}"
  loans = loans_in("{loan_header}\nL1,Ash,ACME,5,{cell}\n") catch e {
    expect "{e}".starts_with("loans.csv, line 2: settlement_days: ")
    expect cell != "{whole}.0"
    return
  }

  expect i128(loans[0].settlement_days) * scale == (i128(whole) * scale + digits) * factor
}

test "a count in Excel's short form is refused, since it may have been rounded" {
  expect loan_error("{loan_header}\nL1,Ash,ACME,{each("1.2E+07", "1.00638E+11")},1\n")
    == "loans.csv, line 2: shares: must be a whole number"
}

test "a count with a small e goes into the totals as it's written" {
  write_book(sample_meetings, ["A,Ash,ACME,1.2e+07,1"])
  expect report_on("2027-01-14").meetings[0].still_to_recall == 12_000_000
  change("loans.csv", "e+07", "E+07")
  expect error_on("2027-01-14") == "loans.csv, line 2: shares: must be a whole number"
}

test "a range of holidays isn't read as its first day" {
  rest = each("-19", "-01-19", "/2027-01-19", " 2027-01-19", " to 2027-01-19", "..19", "+1")
  expect holiday_error("date\n2027-01-18{rest}\n")
    == "holidays.csv, line 2: date: must be a date, such as 2026-01-02"
}

test "a time zone doesn't move a holiday" {
  expect holidays_in("date\n2027-01-18{each("Z", "+14:00", "-12:00")}\n") == [date("2027-01-18")]
}

test "a date is read as the csv package reads it" {
  cell = each("2027-01-18", " 2028-02-29", "2027-02-29", "2027-1-18")
    + each("", " ", "Z", "-05:00", "0", " 00:00:00", "T00:00:00.000", "T00:00:00Z", "T23:00:00")
  text = "date\n{cell}\n"
  expected = csv.decode<Day>(text, ',', csv.RecordOptions {
    trim_cells: true,
  }) catch csv.RecordError(e) {
    expect holiday_error(text) == "holidays.csv, line 2: date: {e.message}"
    return
  }

  expect holidays_in(text) == [expected[0].date]
}

test "a cell with a comma or a quote isn't read in part" {
  rest = each(",0", ",", "\"\"")
  expect loan_error("{loan_header}\nL1,Ash,ACME,\"5{rest}\",1\n")
    == "loans.csv, line 2: shares: must be a whole number"
  expect holiday_error("date\n\"2027-01-18{rest}\"\n")
    == "holidays.csv, line 2: date: must be a date, such as 2026-01-02"
}

test "a number that isn't a count is refused" {
  bad = each("", "-1", "1.5", "T+1", "99999999999999999999")
  expect loan_error("{loan_header}\nL1,Ash,ACME,5,1\nL2,Ash,ACME,5,{bad}\n")
    .starts_with("loans.csv, line 3: settlement_days: ")
  expect loan_error("{loan_header}\nL1,Ash,ACME,{bad},1\n")
    .starts_with("loans.csv, line 2: shares: ")
}
