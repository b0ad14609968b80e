// Says what a file's text holds, for the claims of the code that reads it. Nothing here is built.
// Text is split into cells by the csv package's own definition of RFC 4180.

import csv
import system
import time { Date }
import ./loan { BookLoan, Loan }
import ./meeting { Meeting }
import ./spelling { Spellings }

// Each record of a calendar gives one holiday, in order.
pub spec fn has_holidays(text: [u8], holidays: [Date]) -> Bool {
  is_sheet(text)
    and has_column(header(text), "date")
    and holidays.size == records(text).size
    and every i, holiday in holidays {
      spells_date(cell(header(text), records(text)[i], "date"), holiday)
    }
}

// Each record of a loan file gives one loan, in order.
pub spec fn has_loans(text: [u8], loans: [Loan]) -> Bool {
  is_sheet(text)
    and has_loan_columns(header(text))
    and loans.size == records(text).size
    and every i, loan in loans { is_loan(header(text), records(text)[i], loan) }
}

pub spec fn is_loan(header: [List<u8>], record: [List<u8>], loan: Loan) -> Bool {
  loan.id == cell(header, record, "loan_id")
    and loan.borrower == cell(header, record, "borrower")
    and loan.security == cell(header, record, "security")
    and spells_count(cell(header, record, "shares"), loan.shares)
    and spells_count(cell(header, record, "settlement_days"), loan.settlement_days)
}

// Nothing is wrong with this calendar, and its dates are written as YYYY-MM-DD.
pub spec fn is_good_calendar(text: [u8]) -> Bool {
  is_sheet(text) and has_column(header(text), "date") and every record in records(text) {
    time.parsed_date(cell(header(text), record, "date")) is not none
  }
}

// Nothing is wrong with this loan file, and its counts are written in digits.
pub spec fn is_good_loan_file(text: [u8]) -> Bool {
  is_sheet(text)
    and has_loan_columns(header(text))
    and every record in records(text) { is_good_loan(header(text), record) }
}

pub spec fn is_good_loan(header: [List<u8>], record: [List<u8>]) -> Bool {
  not is_blank(cell(header, record, "loan_id"))
    and not is_blank(cell(header, record, "borrower"))
    and is_count(cell(header, record, "shares"))
    and is_count(cell(header, record, "settlement_days"))
}

// Each record of a loan file gives one loan for the whole book, in order.
pub spec fn has_book_loans(text: [u8], loans: [BookLoan], today: Date) -> Bool {
  is_sheet(text)
    and has_book_columns(header(text))
    and loans.size == records(text).size
    and every i, entry in loans { is_book_loan(header(text), records(text)[i], entry, today) }
}

pub spec fn is_book_loan(
  header: [List<u8>],
  record: [List<u8>],
  entry: BookLoan,
  today: Date,
) -> Bool {
  is_loan(header, record, entry.loan)
    and not is_blank(entry.loan.security)
    and spells_recall(cell(header, record, "recalled_on"), entry.recalled_on, today)
}

pub spec fn spells_recall(cell: [u8], recalled_on: Date?, today: Date) -> Bool {
  if recalled_on is some(date) { spells_date(cell, date) and date <= today } else { is_blank(cell) }
}

// Nothing is wrong with this loan file for the whole book, and it's written in the plain ways.
pub spec fn is_good_book_file(text: [u8], today: Date, spellings: Spellings) -> Bool {
  is_good_loan_file(text) and has_book_columns(header(text)) and every record in records(text) {
    not is_blank(cell(header(text), record, "security"))
      and not spellings.has_near_miss(cell(header(text), record, "security"))
      and is_good_recall(cell(header(text), record, "recalled_on"), today)
  }
}

pub spec fn is_good_recall(cell: [u8], today: Date) -> Bool {
  is_blank(cell) or (time.parsed_date(cell) is some(date) and date <= today)
}

// Each record of a meetings file gives one meeting, in order, and no two have the same id.
pub spec fn has_meetings(text: [u8], meetings: [Meeting]) -> Bool {
  is_sheet(text)
    and has_meeting_columns(header(text))
    and meetings.size == records(text).size
    and (every i, meeting in meetings { is_meeting(header(text), records(text)[i], meeting) })
    and every i, meeting in meetings {
      every j in 0..i { meetings[j].id != meeting.id }
    }
}

pub spec fn is_meeting(header: [List<u8>], record: [List<u8>], meeting: Meeting) -> Bool {
  meeting.id == cell(header, record, "meeting_id")
    and meeting.security == cell(header, record, "security")
    and spells_date(cell(header, record, "record_date"), meeting.record_date)
}

// Nothing is wrong with this meetings file, and its dates are written as YYYY-MM-DD.
pub spec fn is_good_meetings_file(text: [u8]) -> Bool {
  is_sheet(text) and has_meeting_columns(header(text)) and every i, record in records(text) {
    is_good_meeting(header(text), record) and every j in 0..i {
      cell(header(text), records(text)[j], "meeting_id") != cell(header(text), record, "meeting_id")
    }
  }
}

spec fn is_good_meeting(header: [List<u8>], record: [List<u8>]) -> Bool {
  not is_blank(cell(header, record, "meeting_id"))
    and not is_blank(cell(header, record, "security"))
    and time.parsed_date(cell(header, record, "record_date")) is not none
}

spec fn has_meeting_columns(header: [List<u8>]) -> Bool {
  has_column(header, "meeting_id")
    and has_column(header, "security")
    and has_column(header, "record_date")
}

spec fn has_book_columns(header: [List<u8>]) -> Bool {
  has_loan_columns(header)
    and (has_column(header, "recalled_on") or lacks_column(header, "recalled_on"))
    and not misspells_column(header, "recalled_on")
}

pub spec fn has_loan_columns(header: [List<u8>]) -> Bool {
  has_column(header, "loan_id")
    and has_column(header, "borrower")
    and has_column(header, "security")
    and has_column(header, "shares")
    and has_column(header, "settlement_days")
}

// The text is CSV to its end, its header hides no other line, and each record is as wide as that.
spec fn is_sheet(text: [u8]) -> Bool {
  is_one_line_csv(csv.without_bom(text, true))
    and hides_no_line(header(text))
    and every record in records(text) { record.size == header(text).size }
}

pub spec fn hides_no_line(header: [List<u8>]) -> Bool {
  every heading in header { has_no_line_end(heading) }
}

pub spec fn has_no_line_end(heading: [u8]) -> Bool {
  every n in utf8_chars(heading) { not may_end_a_line(n) }
}

// A line or paragraph separator, or any control character but a tab.
spec fn may_end_a_line(n: Int) -> Bool {
  n == 0x2028 or n == 0x2029 or (n <= 0x1f and n != 9) or 0x7f <= n <= 0x9f
}

// The text is the CSV that we accept, in which each row is one line, even if it's blank.
pub spec fn is_one_line_csv(text: [u8]) -> Bool {
  csv.is_table(text, ',', system.no_limit)
    and every row in csv.table_of(text, ',') { is_one_line(row) }
}

pub spec fn is_one_line(row: [List<u8>]) -> Bool {
  every cell in row { not cell.has('\n') and not cell.has('\r') }
}

// The rows that have something in them.
pub spec fn filled_rows(text: [u8]) -> List<List<List<u8>>> {
  csv.table_of(text, ',').filter(row => not is_blank_row(row))
}

pub spec fn is_blank_row(row: [List<u8>]) -> Bool {
  every cell in row { is_blank(cell) }
}

pub spec fn is_blank(cell: [u8]) -> Bool {
  every n in utf8_chars(cell) { is_blank_char(n) }
}

// A file's header is the first of those, and its records are the others.
pub spec fn header(text: [u8]) -> List<List<u8>> {
  filled_rows(csv.without_bom(text, true)).first() else []
}

pub spec fn records(text: [u8]) -> List<List<List<u8>>> {
  rows = filled_rows(csv.without_bom(text, true))
  rows[min(1, rows.size)..]
}

pub spec fn is_named(heading: [u8], name: [u8]) -> Bool {
  heading.trim().equals_no_case_ascii(name)
}

pub spec fn has_column(header: [List<u8>], name: [u8]) -> Bool {
  header.count(heading => is_named(heading, name)) == 1
}

pub spec fn lacks_column(header: [List<u8>], name: [u8]) -> Bool {
  every heading in header { not is_named(heading, name) }
}

// A heading has the letters of `name`, but isn't read as it, so its cells would be passed over.
pub spec fn misspells_column(header: [List<u8>], name: [u8]) -> Bool {
  any heading in header {
    letters(heading) == letters(name) and not is_named(heading, name)
  }
}

// Just the letters A to Z, in lower case.
pub spec fn letters(text: [u8]) -> List<u8> {
  text.filter(byte => byte is 'A'..='Z' | 'a'..='z').map(byte => byte.lower_ascii())
}

// The cell of `record` that's under the heading `name`, without the spaces around it.
pub spec fn cell(header: [List<u8>], record: [List<u8>], name: [u8]) -> [u8] {
  index = header.find_where(heading => is_named(heading, name)) else return []
  (record.get(index) else []).trim_chars(ascii_set(" \t"))
}

pub spec fn is_count(cell: [u8]) -> Bool {
  parsed_int(cell) is some(number) and 0 <= number <= 1 << 56
}

// Plain digits that fit in an Int mean what they say. Any other cell, such as 5.0, is left to
// tests.
pub spec fn spells_count(cell: [u8], count: Int) -> Bool {
  if parsed_int(cell) is some(number) and number.abs() < 1 << 63 { count == number } else { true }
}

// The cell begins with this date, as YYYY-MM-DD.
pub spec fn spells_date(cell: [u8], date: Date) -> Bool { cell.starts_with(time.date_text(date)) }
