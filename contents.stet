// Says what a file's text holds, for the claims of the code that reads it. Nothing here is built.
// Text is split into cells by the csv package's own definition of RFC 4180.

import csv
import system
import time { Date }
import ./schedule { Loan }

// Each record of a calendar gives one holiday, in order.
pub spec fn has_holidays(text: [u8], holidays: [Date]) -> Bool {
  is_sheet(text)
    and has_column(header(text), "date")
    and holidays.size == records(text).size
    and every i, holiday in holidays {
      spells_date(cell(header(text), records(text)[i], "date"), holiday)
    }
}

// Each record of a loan file gives one loan, in order.
pub spec fn has_loans(text: [u8], loans: [Loan]) -> Bool {
  is_sheet(text)
    and has_loan_columns(header(text))
    and loans.size == records(text).size
    and every i, loan in loans { is_loan(header(text), records(text)[i], loan) }
}

pub spec fn is_loan(header: [List<u8>], record: [List<u8>], loan: Loan) -> Bool {
  loan.id == cell(header, record, "loan_id")
    and loan.borrower == cell(header, record, "borrower")
    and loan.security == cell(header, record, "security")
    and spells_count(cell(header, record, "shares"), loan.shares)
    and spells_count(cell(header, record, "settlement_days"), loan.settlement_days)
}

// Nothing is wrong with this calendar, and its dates are written as YYYY-MM-DD.
pub spec fn is_good_calendar(text: [u8]) -> Bool {
  is_sheet(text) and has_column(header(text), "date") and every record in records(text) {
    time.parsed_date(cell(header(text), record, "date")) is not none
  }
}

// Nothing is wrong with this loan file, and its counts are written in digits.
pub spec fn is_good_loan_file(text: [u8]) -> Bool {
  is_sheet(text)
    and has_loan_columns(header(text))
    and every record in records(text) { is_good_loan(header(text), record) }
}

pub spec fn is_good_loan(header: [List<u8>], record: [List<u8>]) -> Bool {
  not is_blank(cell(header, record, "loan_id"))
    and not is_blank(cell(header, record, "borrower"))
    and is_count(cell(header, record, "shares"))
    and is_count(cell(header, record, "settlement_days"))
}

spec fn has_loan_columns(header: [List<u8>]) -> Bool {
  has_column(header, "loan_id")
    and has_column(header, "borrower")
    and has_column(header, "security")
    and has_column(header, "shares")
    and has_column(header, "settlement_days")
}

// The text is CSV to its end, and each record is as wide as the header.
spec fn is_sheet(text: [u8]) -> Bool {
  is_csv(csv.without_bom(text, true))
    and every record in records(text) { record.size == header(text).size }
}

// The text is the CSV that we accept, in which each row is one line, even if it's blank.
pub spec fn is_csv(text: [u8]) -> Bool {
  csv.is_table(text, ',', system.no_limit)
    and every row in csv.table_of(text, ',') { is_one_line(row) }
}

pub spec fn is_one_line(row: [List<u8>]) -> Bool {
  every cell in row { not cell.has('\n') and not cell.has('\r') }
}

// The rows that have something in them.
pub spec fn filled_rows(text: [u8]) -> List<List<List<u8>>> {
  csv.table_of(text, ',').filter(row => not is_blank_row(row))
}

pub spec fn is_blank_row(row: [List<u8>]) -> Bool {
  every cell in row { is_blank(cell) }
}

pub spec fn is_blank(cell: [u8]) -> Bool {
  every n in utf8_chars(cell) { is_blank_char(n) }
}

// A file's header is the first of those, and its records are the others.
pub spec fn header(text: [u8]) -> List<List<u8>> {
  filled_rows(csv.without_bom(text, true)).first() else []
}

pub spec fn records(text: [u8]) -> List<List<List<u8>>> {
  rows = filled_rows(csv.without_bom(text, true))
  rows[min(1, rows.size)..]
}

pub spec fn is_named(heading: [u8], name: [u8]) -> Bool {
  heading.trim().equals_no_case_ascii(name)
}

pub spec fn has_column(header: [List<u8>], name: [u8]) -> Bool {
  header.count(heading => is_named(heading, name)) == 1
}

// The cell of `record` that's under the heading `name`, without the spaces around it.
pub spec fn cell(header: [List<u8>], record: [List<u8>], name: [u8]) -> [u8] {
  index = header.find_where(heading => is_named(heading, name)) else return []
  (record.get(index) else []).trim_chars(ascii_set(" \t"))
}

pub spec fn is_count(cell: [u8]) -> Bool {
  parsed_int(cell) is some(number) and 0 <= number <= 1 << 56
}

// Plain digits that fit in an Int mean what they say. Any other cell, such as 5.0, is left to
// tests.
pub spec fn spells_count(cell: [u8], count: Int) -> Bool {
  if parsed_int(cell) is some(number) and number.abs() < 1 << 63 { count == number } else { true }
}

// The cell begins with this date, as YYYY-MM-DD.
pub spec fn spells_date(cell: [u8], date: Date) -> Bool { cell.starts_with(time.date_text(date)) }
