// Writes a book's files, plans it and sums up its report, for the tests of `plan_book`.

import system { FakeDisk }
import time { Date }
import ./helpers {
  after, date, error_of, loan_header, meeting_header, notice_periods, recalled_header,
  sample_holidays, write, write_calendar,
}
import ./loan { BookLoan, Loan }
import ./meeting { Meeting }
import ./recall
import ./report { BookReport, Standing }

with Fs, Disk, FileInfo, FileControl = FakeDisk.new()

pub fn write_book(meetings: [Text], loans: [Text], header: Str = loan_header) {
  write_calendar(sample_holidays)
  write("meetings.csv", [meeting_header] + meetings)
  write("loans.csv", [header] + loans)
}

// As in sample/meetings.csv.
pub const sample_meetings: List<Text> = [
  "M3,ACME,2027-02-10",
  "M2,BOLT,2027-02-01",
  "M1,ACME,2027-01-20",
  "M0,CORE,2027-01-12",
  "M4,DUNE,2027-01-20",
]

// The sample's loans A to F, with these cells for `recalled_on`, or else without that column.
pub fn write_six_loans(recalled_on: [Str] = []) {
  var loans: List<Text> = [
    "A,Ash,ACME,12000,1",
    "B,Elm,ACME,5000,2",
    "C,Elm,ACME,800,1",
    "D,Ash,BOLT,300,1",
    "E,Ash,CORE,50,1",
    "F,Ash,AMCE,70,1",
  ]

  for n, day in recalled_on { loans[n].add(",{day}") }
  header = if recalled_on.is_empty() { loan_header } else { recalled_header }
  write_book(sample_meetings, loans, header)
}

// As in sample/book.csv.
pub fn write_sample_book() {
  write_six_loans(["", "2027-01-13", "2027-01-13", "", "", ""])
}

pub fn report_on(
  today: Str,
  loan_files: [Text] = ["loans.csv"],
  margin: u64? = none,
) -> BookReport {
  recall.plan_book(
    loan_files,
    "holidays.csv",
    "meetings.csv",
    notice_periods(),
    date(today),
    margin,
  )
}

pub fn error_on(today: Str) -> Text { error_of(() => report_on(today)) }

// Each meeting's id, answers and four totals.
pub fn outline(report: BookReport) -> List<Text> {
  report.meetings.map(plan => {
    answers = plan.loans.map(each => "{each.loan.loan.id} {each.answer}").join(", ")
    totals = "{plan.on_their_way} {plan.still_to_recall} {plan.too_late} {plan.overdue}"
    "{plan.meeting.id}: {answers}; {totals}"
  })
}

pub fn listed(standings: [Standing]) -> Text {
  standings.map(each => "{each.loan.loan.id} {each.answer} for {each.meeting_id}").join(", ")
}

pub fn answers_on(today: Str) -> Text {
  listed(report_on(today).meetings.flat_map(plan => plan.loans))
}

pub fn lines_to_send(today: Str, margin: u64) -> List<Text> {
  report_on(today, margin: margin).to_send.map(entry => "{entry}")
}

// What the call for one record date says of the first loan.
pub fn one_date_answer() -> Text {
  (record_date, today) = (date("2027-01-20"), date("2027-01-14"))
  report = recall.plan_recalls(["loans.csv"], "holidays.csv", record_date, notice_periods(), today)
  "{report.recalls[0].deadline}"
}

// A drawn book's days lie on either side of today.
pub type Offset = Int where -4 <= it <= 20
pub type DaysAgo = Int where 0 <= it <= 9
pub type Period = Int where 0 <= it <= 4

pub table Security | symbol: Str {
  acme             | "ACME"
  swapped          | "AMCE"
  bolt             | "BOLT"
}

pub data LoanRow {
  is_elm: Bool,
  security: Security,
  shares: Size,
  settlement: Period,
  sent: DaysAgo?,
}

pub fn write_meetings(rows: [(Security, Offset)], today: Date) -> List<Meeting> {
  // The ids run backward, so that sorting by them wouldn't pass for the file's order.
  meetings = List.filled_by(rows.size, n => {
    Meeting { id: "M{999 - n}", security: rows[n].0.symbol, record_date: after(today, rows[n].1) }
  })

  lines = meetings.map(meeting => "{meeting.id},{meeting.security},{meeting.record_date}")
  write("meetings.csv", [meeting_header] + lines)
  meetings
}

pub fn write_loans(file: Str, rows: [LoanRow], today: Date) -> List<BookLoan> {
  var loans = List<BookLoan>(), lines: List<Text> = [recalled_header]
  for row in rows {
    loan = Loan {
      id: "L{row.shares % 3}",
      borrower: if row.is_elm { "Elm" } else { "Ash" },
      security: row.security.symbol,
      shares: row.shares,
      settlement_days: row.settlement,
    }

    recalled_on = row.sent.map(days => after(today, -days))
    sent = recalled_on.map(day => "{day}") else ""
    lines.push("{loan.id},{loan.borrower},{loan.security},{loan.shares},{row.settlement},{sent}")
    loans.push(BookLoan { loan, recalled_on })
  }

  write(file, lines)
  loans
}
