// Reads the fund's CSV files.

must only panic explicitly

import io
import system
import time { Date }
import ./contents
import ./loan { BookLoan, Loan }
import ./meeting { Meeting }
import ./message { printable }
import ./sheet { BadLine, Column, Sheet }
import ./spelling { Spellings }

// A file couldn't be read as UTF-8 text. The reason is a word such as "missing" or "denied".
pub data Unreadable { file: Text, reason: Text }

Unreadable is Shown {
  fn text(self) -> Text { "can't read {printable(@file)}: {@reason}" }
}

// A file's header or one of its rows is wrong. Lines are counted from 1.
pub data Malformed { file: Text, line: Int, reason: Text }

Malformed is Shown {
  fn text(self) -> Text { "{printable(@file)}, line {@line}: {printable(@reason)}" }
}

// Each reader returns all that its file holds, and refuses only a file that has something wrong.
pub fn read_holidays(file: Str) -> List<Date> fails Unreadable | Malformed {
  claim if succeeds {
    was_read(file) and contents.has_holidays(text_read(), result)
  }

  claim if fails {
    is_at_fault(file, is_good: contents.is_good_calendar(text_read()))
  }

  parse_file(file, parse_holidays)
}

pub fn read_loans(file: Str) -> List<Loan> fails Unreadable | Malformed {
  claim if succeeds { was_read(file) and contents.has_loans(text_read(), result) }
  claim if fails {
    is_at_fault(file, is_good: contents.is_good_loan_file(text_read()))
  }

  parse_file(file, parse_loans)
}

// Reads a loan file for the whole book, where each loan needs a security and may have been
// recalled. No security may be a near miss of one of the meetings' `spellings`.
pub fn read_book_loans(file: Str, today: Date, spellings: Spellings) -> List<BookLoan>
    fails Unreadable | Malformed {
  claim if succeeds {
    was_read(file) and contents.has_book_loans(text_read(), result, today)
  }

  claim if succeeds {
    every entry in result { not spellings.has_near_miss(entry.loan.security) }
  }

  claim if fails {
    is_at_fault(file, is_good: contents.is_good_book_file(text_read(), today, spellings))
  }

  parse_file(file, text => parse_book_loans(text, today, spellings))
}

pub fn read_meetings(file: Str) -> List<Meeting> fails Unreadable | Malformed {
  claim if succeeds {
    was_read(file) and contents.has_meetings(text_read(), result)
  }

  claim if fails {
    is_at_fault(file, is_good: contents.is_good_meetings_file(text_read()))
  }

  parse_file(file, parse_meetings)
}

// What a reader's one read returned.
spec fn text_read() -> [u8] { io.read_text.calls.first()?.result else "" }

// That read was of this file, and succeeded.
spec fn was_read(file: Str) -> Bool {
  any io.read_text(path, _) returned text { path == system.any_path(file) and text == text_read() }
}

// The file's text isn't good. Or its read failed, and not for a limit of our own on its size.
spec fn is_at_fault(file: Str, is_good: Bool) -> Bool {
  (was_read(file) and not is_good) or any io.read_text(path, max_bytes) failed _ {
    path == system.any_path(file) and max_bytes == system.no_limit
  }
}

// Reads the file and parses its text, and names the file in either one's error.
fn parse_file<Row: Owned>(file: Str, parse: fn(Str) -> List<Row> fails BadLine) -> List<Row>
    fails Unreadable | Malformed {
  text = io.read_text(system.any_path(file)) catch e {
    fail Unreadable { file, reason: e.reason.name }
  }

  parse(text) catch e { fail Malformed { file, line: e.line, reason: e.reason } }
}

fn parse_holidays(text: Str) -> List<Date> fails BadLine {
  claim terminates
  claim if succeeds { contents.has_holidays(text, result) }
  claim if contents.is_good_calendar(text) { succeeds }

  var rows = Sheet.open(text), holidays = List<Date>()
  date = rows.column("date")
  spec (header, records) = (contents.header(text), contents.records(text))
  while rows.next() {
    invariant rows.has_passed(text, holidays.size)

    // Each record that has been passed gave the holiday at its position.
    invariant every i, holiday in holidays {
      contents.spells_date(contents.cell(header, records[i], "date"), holiday)
    }

    holidays.push(rows.date(date))
  }

  holidays
}

fn parse_loans(text: Str) -> List<Loan> fails BadLine {
  claim terminates
  claim if succeeds { contents.has_loans(text, result) }
  claim if contents.is_good_loan_file(text) { succeeds }

  var rows = Sheet.open(text), loans = List<Loan>()
  columns = LoanColumns.find(rows)

  spec (header, records) = (contents.header(text), contents.records(text))
  while rows.next() {
    invariant rows.has_passed(text, loans.size)

    // Each record that has been passed gave the loan at its position.
    invariant every i, loan in loans { contents.is_loan(header, records[i], loan) }

    loans.push(columns.loan(rows))
  }

  loans
}

fn parse_book_loans(text: Str, today: Date, spellings: Spellings) -> List<BookLoan> fails BadLine {
  claim terminates
  claim if succeeds { contents.has_book_loans(text, result, today) }
  claim if succeeds {
    every entry in result { not spellings.has_near_miss(entry.loan.security) }
  }

  claim if contents.is_good_book_file(text, today, spellings) { succeeds }

  var rows = Sheet.open(text), loans = List<BookLoan>()
  columns = LoanColumns.find(rows)
  recalled_on = rows.optional_column("recalled_on")

  spec (header, records) = (contents.header(text), contents.records(text))
  while rows.next() {
    invariant rows.has_passed(text, loans.size)

    // Each record that has been passed gave the loan at its position.
    invariant every i, entry in loans { contents.is_book_loan(header, records[i], entry, today) }

    prove loans.size < records.size and rows.row() == records[loans.size]
    loan = columns.loan(rows)
    check_security(rows, columns.security, spellings)
    loans.push(BookLoan { loan, recalled_on: recall_date(rows, recalled_on, today) })
  }

  loans
}

// The columns that every loan file has.
type LoanColumns {
  id: Column,
  borrower: Column,
  security: Column,
  shares: Column,
  settlement_days: Column,
}

spec fn LoanColumns.are_in(self, headings: [List<u8>]) -> Bool {
  @id.is_named_in("loan_id", headings)
    and @borrower.is_named_in("borrower", headings)
    and @security.is_named_in("security", headings)
    and @shares.is_named_in("shares", headings)
    and @settlement_days.is_named_in("settlement_days", headings)
}

fn LoanColumns.find(rows: Sheet) -> LoanColumns fails BadLine {
  claim succeeds == contents.has_loan_columns(rows.headings())
  claim if succeeds { result.are_in(rows.headings()) }

  LoanColumns {
    id: rows.column("loan_id"),
    borrower: rows.column("borrower"),
    security: rows.column("security"),
    shares: rows.column("shares"),
    settlement_days: rows.column("settlement_days"),
  }
}

// Reads the loan on the current row.
fn LoanColumns.loan(self, rows: Sheet) -> Loan fails BadLine {
  proved require @are_in(rows.headings()) and rows.row().size == rows.headings().size
  claim if succeeds { contents.is_loan(rows.headings(), rows.row(), result) }
  claim if contents.is_good_loan(rows.headings(), rows.row()) { succeeds }

  Loan {
    id: rows.filled_text(@id),
    borrower: rows.filled_text(@borrower),
    security: rows.text(@security),
    shares: rows.count(@shares),
    settlement_days: rows.count(@settlement_days),
  }
}

// Refuses a security that's blank, or that would leave the loan out of a meeting that's likely its
// own.
fn check_security(rows: Sheet, column: Column, spellings: Spellings) fails BadLine {
  proved require rows.has_cell(column)
  claim fails
    == (contents.is_blank(rows.cell(column)) or spellings.has_near_miss(rows.cell(column)))

  security = rows.filled_text(column)
  meeting = spellings.near_miss(security) else return
  fail rows.bad_cell(
    column,
    "\"{security}\" differs from meeting {meeting.id}'s \"{meeting.security}\" "
      + "only in case or in blanks, which may be invisible",
  )
}

// Reads when the current row's loan was recalled, or returns none if it hasn't been.
fn recall_date(rows: Sheet, recalled_on: Column?, today: Date) -> Date? fails BadLine {
  proved require if recalled_on is some(column) {
    column.name == "recalled_on" and rows.has_cell(column)
  } else {
    contents.lacks_column(rows.headings(), "recalled_on")
  }

  spec cell = contents.cell(rows.headings(), rows.row(), "recalled_on")
  claim if succeeds { contents.spells_recall(cell, result, today) }
  claim if contents.is_good_recall(cell, today) { succeeds }

  column = try recalled_on
  if rows.text(column).is_blank() { return none }
  date = rows.date(column)
  if date > today { fail rows.bad_cell(column, "can't be after today") }
  date
}

fn parse_meetings(text: Str) -> List<Meeting> fails BadLine {
  claim terminates
  claim if succeeds { contents.has_meetings(text, result) }
  claim if contents.is_good_meetings_file(text) { succeeds }

  var rows = Sheet.open(text), meetings = List<Meeting>(), ids = Set<Text>()
  id = rows.column("meeting_id")
  security = rows.column("security")
  record_date = rows.column("record_date")

  spec (header, records) = (contents.header(text), contents.records(text))
  while rows.next() {
    invariant rows.has_passed(text, meetings.size)

    // Each record that has been passed gave the meeting at its position, with an id of its own.
    invariant every i, meeting in meetings { contents.is_meeting(header, records[i], meeting) }
    invariant every i, meeting in meetings {
      every j in 0..i { meetings[j].id != meeting.id }
    }

    invariant every name: Text {
      ids.has(name) == any meeting in meetings { meeting.id == name }
    }

    prove meetings.size < records.size and rows.row() == records[meetings.size]
    meeting = Meeting {
      id: rows.filled_text(id),
      security: rows.filled_text(security),
      record_date: rows.date(record_date),
    }

    // Only an id that an earlier record has is refused.
    prove if ids.has(meeting.id) { not contents.is_good_meetings_file(text) } by {
      spec j = meetings.find_where(each => each.id == meeting.id) else 0
      prove j < meetings.size and contents.is_meeting(header, records[j], meetings[j])
    }

    if ids.has(meeting.id) { fail rows.bad_cell(id, "is the same as an earlier row's") }
    ids.add(meeting.id)
    meetings.push(meeting)
  }

  meetings
}
